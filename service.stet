// One service's tables. Services share nothing but the run of stream numbers.

import ./alerts { Alert }
import ./tables/dictionary { Dictionary, Label }
import ./tables/hash { Hasher }
import ./tables/index { Id }
import ./tables/sets { Sets }

pub type StreamId = distinct u32

// A label as a stream has it.
pub data StreamLabel { name: Str, value: Str }

pub type Service {
  pub readonly name: Text,
  // Takes the entries that can't have any other stream.
  pub readonly catch_all: StreamId,
  dictionary: Dictionary,
  sets: Sets,
  has_reported_conflict: Bool = false,
}

pub fn Service.new(name: Str, catch_all: StreamId, hasher: Hasher) -> Service {
  Service { name, catch_all, dictionary: Dictionary.new(hasher), sets: Sets.new(hasher) }
}

// Returns the stream that these labels belong in, if there already is one.
pub fn Service.recognize(edit self, labels: [Label]) -> StreamId? {
  claim never allocates

  var search = @sets.begin(labels.size)
  for position, label in labels {
    term = try @dictionary.find(label)
    _ = @sets.pick(edit search, term, position)
  }

  StreamId(try @sets.find(search))
}

// Makes a stream for labels that weren't recognized, and returns where its set is stored. Returns
// none, and stores nothing, if they belong in the catch-all.
pub fn Service.admit(
  edit self,
  labels: [Label],
  stream: StreamId,
  edit alerts: List<Alert>,
) -> Id? {
  var sorted = labels.sorted_by(label => (label.name, label.value))
  sorted.dedup()
  if repeated_name(sorted) is some(name) {
    // Keeping either the first value or the last would let the order of labels choose the stream.
    if not replace(edit @has_reported_conflict, true) {
      alerts.push(Alert { service: @name, problem: :conflicting_values(name) })
    }

    return none
  }

  terms = sorted.map(label => @dictionary.intern(label))
  @sets.add(terms, u32(stream))
}

fn repeated_name(sorted: [Label]) -> Str? {
  for at in 1..sorted.size {
    if sorted[at].name == sorted[at - 1].name { return sorted[at].name }
  }

  none
}

pub fn Service.labels_of(self, set: Id) -> List<StreamLabel> {
  @sets.terms_of(set)
    .map(term => StreamLabel { name: @dictionary.name_of(term), value: @dictionary.value_of(term) })
}

pub fn Service.value_count(self, label: Str) -> Size { @dictionary.value_count(label) }
