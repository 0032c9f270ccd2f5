// One service's tables. Services share nothing but the run of stream numbers.

import ./alerts { Alert, Problem }
import ./tables/codes { Code }
import ./tables/dictionary { Dictionary, LabelUsage }
import ./tables/hash { Hasher }
import ./tables/packed_sets { PackedSets }
import ./tables/rows { Label, is_short }
import ./tables/sets { Sets }
import ./tables/steady as steady_labels {
  Positions, Steady, all_positions, has_position, take_position, with_position, without,
}
import ./tables/terms { Term }

pub type StreamId = distinct u32

// A label as a stream has it. The value is none if it was folded, so no real value can be mistaken
// for overflow.
pub data StreamLabel { name: Str, value: Str? }

// One service's allowance.
pub data Limits {
  // How many different values each label can take. Later ones are folded.
  values_per_label: Size = 1000,
  // How many streams it can have, besides its catch-all. Streams with folded labels count too.
  streams: Size = 10_000,
}

pub type Service {
  pub readonly name: Text,
  // Takes the entries that can't have any other stream.
  pub readonly catch_all: StreamId,
  dictionary: Dictionary,
  packed_sets: PackedSets,
  // The sets that have a term with no bits.
  sets: Sets,
  pub readonly max_streams: Size,
  pub readonly stream_count: Size = 0,
  // An entry whose set isn't packed is usually followed by more, so they skip the packed lookup.
  expects_unpacked: Bool = false,
  has_reported_full: Bool = false,
  has_reported_conflict: Bool = false,
}
  claim @stream_count <= @max_streams
  claim every method { @limits() == (old self).limits() }

pub spec fn Service.limits(self) -> Limits {
  Limits { values_per_label: @dictionary.max_values, streams: @max_streams }
}

pub fn Service.new(name: Str, limits: Limits, catch_all: StreamId, hasher: Hasher) -> Service {
  claim result.limits() == limits and result.stream_count == 0

  dictionary = Dictionary.new(hasher, limits.values_per_label)
  Service {
    name,
    catch_all,
    dictionary,
    packed_sets: PackedSets.new(hasher),
    sets: Sets.new(hasher),
    max_streams: limits.streams,
  }
}

// - `known`: the labels belong in this stream.
// - `new_set`: they have this Code and no stream has it. Each has a term, and no name is repeated.
// - `unknown`: no stream has them, for some other reason.
pub type Recognition = known(StreamId) | new_set(Code) | unknown

// Has `steady` remember the labels of an entry that begins a batch.
pub simd fn Service.begin_batch(self, labels: [Label], edit steady: Steady) {
  claim never allocates

  terms = @dictionary.terms
  steady.forget_all()
  for at, label in labels.first_items(steady_labels.max_labels) {
    invariant every later in at..steady_labels.max_labels {
      not has_position(steady.positions, later)
    }

    if not is_short(label) { continue }
    term = terms.find_near(label) else @dictionary.find(label) else continue
    steady.remember(at, label, terms.code(term))
  }
}

// Finds the stream that these labels belong in, if there already is one. The last batch that
// `steady` began has to be this service's.
pub inline fn Service.recognize(edit self, labels: [Label], edit steady: Steady) -> Recognition {
  claim never allocates

  if labels.size > steady_labels.max_labels or @expects_unpacked {
    return :known(StreamId(@find_stream(labels) else return :unknown))
  }

  // The lookups come first, so that the processor can compare the steady labels while it waits.
  terms = @dictionary.terms
  all = all_positions(labels.size)
  var code = Code.start(labels.size), missed: Positions = 0, left = without(all, steady.positions)
  while left != 0 {
    at = take_position(edit left)
    if terms.find_near(labels[at]) is some(term) {
      code = code.plus(terms.code(term))
    } else {
      missed = with_position(missed, at)
    }
  }

  missed |= steady.forget_changed(labels) & all
  code = code.plus(steady.code)
  if missed != 0 {
    code = code.plus(@code_at(missed, labels) else return :unknown)
  }

  if @packed_sets.find(code) is some(number) { return :known(StreamId(number)) }
  if code.is_packed() and @dictionary.count_names(code) == labels.size { return :new_set(code) }
  :known(StreamId(@find_stream(labels) else return :unknown))
}

fn Service.code_at(self, positions: Positions, labels: [Label]) -> Code? {
  var code = Code {}
  for at, label in labels {
    if ((positions >> at) & 1) == 1 {
      code = code.plus(@dictionary.terms.code(try @dictionary.find(label)))
    }
  }

  code
}

// The general lookup, which copes with repeated names and with sets that aren't packed.
simd fn Service.find_stream(edit self, labels: [Label]) -> u32? {
  var search = @sets.begin(labels.size), code = Code {}
  for position, label in labels {
    term = try (@dictionary.terms.find_near(label) else @dictionary.find(label))
    code = code.plus(@dictionary.terms.code(term))
    earlier = @sets.pick(edit search, @dictionary.terms.name_id(term), term, position) else continue

    // Two values are a conflict, even if they fold into the same term.
    if labels[earlier].value != label.value { return none }
  }

  @expects_unpacked = not code.is_packed()
  if code.is_packed() { return @packed_sets.find(code.plus(Code.start(search.size))) }
  @sets.find(search, term => @dictionary.terms.name_id(term))
}

// Finds a stream's set again, given its number too. It's the hash of a packed set, and the Id of
// any other.
pub type Bookmark = u32

// Makes a stream for labels that weren't recognized, whose Code may be known. Returns none, and
// stores nothing, if they belong in the catch-all.
pub fn Service.admit(
  edit self,
  labels: [Label],
  known_code: Code?,
  number: Size,
  edit alerts: List<Alert>,
) -> Bookmark? {
  // Once every service is full, there may be no number left.
  proved require @stream_count == @max_streams or number <= u32.max_value()
  claim @stream_count == old @stream_count + Int(result is not none)
  claim if result is none {
    identical(@dictionary, old @dictionary)
      and identical(@packed_sets, old @packed_sets)
      and identical(@sets, old @sets)
  }

  if @stream_count >= @max_streams {
    if not replace(edit @has_reported_full, true) { alerts.push(@full_alert()) }
    return none
  }

  if known_code is some(code) {
    @stream_count += 1
    return @packed_sets.add(code, u32(number))
  }

  var sorted = labels.sorted_by(label => (label.name, label.value))
  sorted.dedup()
  if repeated_name(sorted) is some(name) {
    // Keeping either the first value or the last would let the order of labels choose the stream.
    if not replace(edit @has_reported_conflict, true) {
      alerts.push(Alert { service: @name, problem: :conflicting_values(name) })
    }

    return none
  }

  terms = sorted.map(label => @intern(label, edit alerts))
  @stream_count += 1
  @sets.allow_names(@dictionary.name_count())
  var code = Code.start(terms.size)
  for term in terms { code = code.plus(@dictionary.terms.code(term)) }
  if code.is_packed() { @packed_sets.add(code, u32(number)) } else { @sets.add(terms, u32(number)) }
}

// The entry that found the service full may be innocent, so this looks at what filled it.
fn Service.full_alert(self) -> Alert {
  usage = @label_usage()
  problem = Problem.too_many_streams(usage.first()?.name, @max_streams, usage.size)
  Alert { service: @name, problem }
}

fn Service.intern(edit self, label: Label, edit alerts: List<Alert>) -> Term {
  if @dictionary.find(label) is some(known) { return known }

  term = @dictionary.add(label)
  if @dictionary.terms.is_folded(term) {
    problem = Problem.too_many_values(label.name, @dictionary.max_values)
    alerts.push(Alert { service: @name, problem })
  }

  term
}

fn repeated_name(sorted: [Label]) -> Str? {
  for at in 1..sorted.size {
    if sorted[at].name == sorted[at - 1].name { return sorted[at].name }
  }

  none
}

pub fn Service.labels_of(self, stream: StreamId, bookmark: Bookmark) -> List<StreamLabel> {
  var labels = List<StreamLabel>()
  labels.reserve(min(@dictionary.name_count(), 16))
  @visit_terms(stream, bookmark, term => {
    labels.push(StreamLabel {
      name: @dictionary.name_of(term),
      value: @dictionary.terms.value_of(term),
    })
  })

  labels
}

// Makes a later `labels_of` quicker.
pub fn Service.prefetch(self, bookmark: Bookmark) { @packed_sets.prefetch(bookmark) }

pub fn Service.is_overflow(self, stream: StreamId, bookmark: Bookmark) -> Bool {
  var is_overflow = stream == @catch_all
  @visit_terms(stream, bookmark, term => { is_overflow |= @dictionary.terms.is_folded(term) })
  is_overflow
}

// The terms come in order of name.
inline fn Service.visit_terms(self, stream: StreamId, bookmark: Bookmark, visit: fn(Term)) {
  if stream == @catch_all { return }
  if @packed_sets.code_of(u32(stream), bookmark) is some(code) {
    @dictionary.unpack(code, visit)
  } else {
    for term in @sets.terms_of(bookmark) { visit(term) }
  }
}

pub fn Service.value_count(self, label: Str) -> Size { @dictionary.value_count(label) }

pub fn Service.label_usage(self) -> List<LabelUsage> { @dictionary.usage() }
