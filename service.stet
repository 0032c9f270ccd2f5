// One service's tables. Services share nothing but the run of stream numbers.

import ./tables/dictionary { Dictionary, Label }
import ./tables/hash { Hasher }
import ./tables/index { Id }
import ./tables/sets { Sets }

pub type StreamId = distinct u32

// A label as a stream has it.
pub data StreamLabel { name: Str, value: Str }

pub type Service { dictionary: Dictionary, sets: Sets }

pub fn Service.new(hasher: Hasher) -> Service {
  Service { dictionary: Dictionary.new(hasher), sets: Sets.new(hasher) }
}

// Returns the stream that these labels belong in, if there already is one.
pub fn Service.recognize(edit self, labels: [Label]) -> StreamId? {
  claim never allocates

  var search = @sets.begin(labels.size)
  for position, label in labels {
    term = try @dictionary.find(label)
    _ = @sets.pick(edit search, term, position)
  }

  StreamId(try @sets.find(search))
}

// Makes a stream for labels that weren't recognized, and returns where its set is stored.
pub fn Service.admit(edit self, labels: [Label], stream: StreamId) -> Id {
  var sorted = labels.sorted_by(label => (label.name, label.value))
  sorted.dedup()
  terms = sorted.map(label => @dictionary.intern(label))
  @sets.add(terms, u32(stream))
}

pub fn Service.labels_of(self, set: Id) -> List<StreamLabel> {
  @sets.terms_of(set)
    .map(term => StreamLabel { name: @dictionary.name_of(term), value: @dictionary.value_of(term) })
}

pub fn Service.value_count(self, label: Str) -> Size { @dictionary.value_count(label) }
