// Draws random entries and calls.

import random { Rng }
import ../labelsets { Label, Limits, Registry, RetiredStream, ServiceId, SetLimitsError, StreamId }
import ./helpers { limits_for }

// There are few of these, so that entries often overlap. The long ones differ only in the middle.
pub const sample_names: List<Text> = ["a", "", "é", "12345678-x-12345678", "12345678-y-12345678"]
pub const sample_values: List<Text> = sample_names + ["level"]

pub data Entry { service: Int, labels: List<(Text, Text)> }

pub fn Entry.names(self) -> List<Text> { @labels.map(label => label.0) }

pub fn record_entry(edit registry: Registry, entry: Entry) -> StreamId {
  labels = entry.labels.map(label => Label { name: label.0, value: label.1 })
  registry.record(ServiceId(entry.service), labels)
}

pub fn random_entry(edit rng: Rng, service_count: Int) -> Entry {
  var labels = List<(Text, Text)>()
  for _ in 0..rng.below(4) {
    labels.push((sample_names[rng.below(5)], sample_values[rng.below(1 + rng.below(6))]))
  }

  Entry { service: rng.below(service_count), labels }
}

// Half of the entries repeat the one before, so that values return, often within a batch.
pub fn recurring_entries(edit rng: Rng, count: Int) -> List<Entry> {
  var entries = List<Entry>()
  for _ in 0..count {
    is_repeated = rng.below(2) == 0
    entries.push(
      if is_repeated and entries.last() is some(last) { last } else { random_entry(edit rng, 1) }
    )
  }

  entries
}

// These have more names than a service has places.
pub fn crowded_labels(edit rng: Rng) -> List<(Text, Text)> {
  List.filled_by(rng.below(8), _ => ("label-{rng.below(45)}", "{rng.below(4)}"))
}

pub fn random_limits(edit rng: Rng, values_below: Int = 5, streams_below: Int = 12) -> Limits {
  limits_for(rng.below(values_below), rng.below(streams_below))
}

// The calls that change a service between its entries.
pub type Call = retire_idle | set_limits(Limits) | mark_label(Text) | lift_mark(Text) | nothing

// `tight_limits` are close to the streams that the service has used.
pub type Kind = retire | any_limits | tight_limits | mark | lift | nothing

// Each kind is drawn in proportion to its number.
pub type Mix = List<(Kind, Int)>

// Every kind of call, though most often none.
pub const occasional_calls: Mix = [
  (:retire, 3),
  (:any_limits, 3),
  (:mark, 2),
  (:lift, 4),
  (:nothing, 20),
]

// Draws a call for this service. A mark or a lift is for one of these names, marked or not.
pub fn random_call(
  edit rng: Rng,
  mix: Mix,
  registry: Registry,
  service: ServiceId,
  names: [Text] = sample_names,
) -> Call {
  kinds = mix.flat_map(((kind, weight)) => List.filled(weight, kind))
  match kinds[rng.below(kinds.size)] {
    :retire => :retire_idle
    :any_limits => :set_limits(random_limits(edit rng))
    :tight_limits => {
      streams = max(registry.streams_used(service) + rng.below(6) - 1, 0)
      :set_limits(limits_for(rng.below(5), streams))
    }
    :mark => :mark_label(rng.choice(names) else return :nothing)
    :lift => :lift_mark(rng.choice(names) else return :nothing)
    :nothing => :nothing
  }
}

// What a call did. Lifting a mark that's there counts as changing the limits.
pub type Effect = retired(List<RetiredStream>) | refused(SetLimitsError) | new_limits | same_limits

pub fn make_call(edit registry: Registry, service: ServiceId, call: Call) -> Effect {
  (limits, mark_count) = (registry.limits_of(service), registry.marked_labels(service).size)
  match call {
    :retire_idle => return :retired(registry.retire_idle(service))
    :set_limits(wanted) => registry.set_limits(service, wanted) catch e { return :refused(e) }
    :mark_label(name) => registry.mark_label(service, name)
    :lift_mark(name) => registry.lift_mark(service, name)
    :nothing => {}
  }

  is_lifted = registry.marked_labels(service).size < mark_count
  if is_lifted or registry.limits_of(service) != limits { :new_limits } else { :same_limits }
}
