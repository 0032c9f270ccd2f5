// A registry and the plain model side by side. Each step is taken in both, and has to agree.

import random { Rng }
import ../labelsets {
  Alert, Limits, Registry, ServiceId, StreamId, colliding_registry, waiting_alerts,
}
import ./model { Model, Warning }
import ./traffic { Entry, Mix, make_call, random_call, record_entry, sample_values }

pub type Twins { registry: Registry, pub readonly plain: Model = Model {} }

// Starts them with a service for each of these limits. If `collides`, every hash is the same.
pub fn Twins.new(seed: u64, services: [Limits], collides: Bool = false) -> Twins {
  var twins = Twins { registry: if collides { colliding_registry() } else { Registry.new(seed) } }
  for limits in services { twins.add_service(limits) }
  twins
}

// Services are named by their numbers.
pub fn Twins.add_service(edit self, limits: Limits) {
  _ = @registry.add_service("{@service_count()}", limits)
  @plain.add_service(limits.values_per_label, limits.streams)
}

pub fn Twins.service_count(self) -> Size { @plain.limits.size }

// The alerts are compared at the end, so this checks that the right entry raised each.
pub fn Twins.record(edit self, entry: Entry) {
  expect Int(record_entry(edit @registry, entry)) == @plain.record(entry.service, entry.labels)
  expect waiting_alerts(@registry).size == @plain.warnings.size
}

// Retires the idle streams of one of the services, or changes its limits.
pub fn Twins.recover(edit self, edit rng: Rng) {
  service = rng.below(@service_count())
  @make_random_call(edit rng, [(:retire, 1), (:tight_limits, 1)], service, [])
}

// Marks one of an entry's labels, or lifts its mark, whether or not it has one.
pub fn Twins.mark_or_lift(edit self, edit rng: Rng, entry: Entry) {
  @make_random_call(edit rng, [(:mark, 1), (:lift, 1)], entry.service, entry.names())
}

fn Twins.make_random_call(edit self, edit rng: Rng, mix: Mix, service: Int, names: [Text]) {
  call = random_call(edit rng, mix, @registry, ServiceId(service), names)
  effect = make_call(edit @registry, ServiceId(service), call)
  match call {
    :retire_idle => {
      :retired(retired) = effect else panic("retiring returns a list")
      expected = @plain.retire_idle(service)
      expect retired.map(one => Int(one.stream)) == expected.map(one => one.0)
      for at, (_, stream) in expected {
        expect retired[at].labels.map(label => (label.name, label.value)) == stream.labels
        expect retired[at].entry_count == stream.entries
      }
    }
    :set_limits(limits) => match @plain.set_limits(
      service, limits.values_per_label, limits.streams,
    ) {
      some(:streams) => expect effect == :refused(:too_few_streams)
      some(:values(label)) => expect effect == :refused(:too_few_values(label))
      none => expect effect is not :refused(_)
    }
    :mark_label(name) => @plain.mark_label(service, name)
    :lift_mark(name) => @plain.lift_mark(service, name)
    :nothing => {}
  }
}

pub fn Twins.expect_same_state(edit self) {
  expect @registry.take_alerts().map(as_warning) == @plain.warnings
  expect @registry.stream_count() == @plain.streams.size
  for number, expected in @plain.streams {
    stream = StreamId(number)
    labels =
      @registry.labels_of(stream).map(label => (Text(label.name), label.value.map(v => Text(v))))
    expect labels == (expected.labels else [])
    expect @registry.is_overflow(stream)
      == ((expected.labels is none and not expected.is_vacant)
        or labels.any(label => label.1 is none))
    expect @registry.is_vacant(stream) == expected.is_vacant
    expect @registry.entry_count(stream) == expected.entries
    expect Int(@registry.service_of(stream)) == expected.service
  }

  for service in 0..@service_count() {
    usage = @registry.label_usage(ServiceId(service))
    used = usage.map(label => Text(label.name))
    for name in sample_values + used {
      expect @registry.value_count(ServiceId(service), name) == @plain.values(service, name).size
    }

    expect used.sorted() == @plain.names(service)
    for label in usage {
      expect label.is_folding == @plain.is_folding(service, label.name)
    }

    expect @registry.streams_used(ServiceId(service)) == @plain.streams_used(service)
    expect @registry.marked_labels(ServiceId(service)) == @plain.marked_labels(service)
    limits = @registry.limits_of(ServiceId(service))
    expect (Int(limits.values_per_label), Int(limits.streams)) == @plain.limits[service]
  }
}

fn as_warning(alert: Alert) -> (Int, Warning) {
  warning: Warning = match alert.problem {
    :too_many_values(label, _) => :values(label)
    :too_many_streams(label, _, _) => :streams(label)
    :conflicting_values(label) => :conflict(label)
    :runaway_label(label, limit) => :runaway(label, limit)
  }

  (alert.service.to_int() else panic("these services are named by number"), warning)
}
