// One service's tables, limits and marks. Services share nothing but the run of stream numbers.
// Each of a service's other jobs has a part in service/.

part service/lookup, service/admitting, service/reporting, service/retiring, service/reading
part service/specs, proofs/service

import masks
import ./alerts {
  Alert, Problem, adds_no_runaway, count_conflict_alerts, count_runaway_alerts, count_stream_alerts,
  count_value_alerts, runaways_come_last, tells_of_stream_limit, tells_of_value_limit,
}
import ./reported as reports { Reported }
import ./tables/codes { Code, bit_count, constants_have_bits, same_bits_are_equal }
import ./tables/counts { Counts }
import ./tables/dictionary as dictionaries { Cause, Dictionary, LabelUsage, names_have_one_id }
import ./tables/entries {
  a_set_has_no_conflict, distinct_names_make_a_set, gain_no_old_term, old_set_gains_nothing,
  has_conflict, is_set_for, is_set_of_its_terms, knows_all, one_more_name, same_labels,
  same_labels_have_one_set, set_never_changes, terms_for,
}
import ./tables/hash { Hasher }
import ./tables/index { Id }
import ./tables/members { fills_exactly, has_no_repeats, same_members }
import ./tables/packed_sets { PackedSets }
import ./tables/rows { Label, is_short }
import ./tables/runaways { a_place_has_a_value, is_new_value, known_labels_add_nothing }
import ./tables/set_codes {
  any_has_bit, code_is_exact, code_never_changes, code_of, count_shows_a_set, has_all, is_set,
  order_is_ignored, start_of,
}
import ./tables/sets { Search, Sets }
import ./tables/steady {
  Positions, Steady, all_positions, both, either, has_position, max_positions, take_position,
  with_position, without,
}
import ./tables/terms { Term }
import ./vacancies { Vacancies }

pub type StreamId = distinct u32

// A label as a stream has it. The value is none if it was folded, so no real value can be mistaken
// for overflow.
pub data StreamLabel { name: Str, value: Str? }

// One service's allowance.
pub data Limits {
  // How many different values each label can take. Later ones are folded.
  values_per_label: Size = 1000,
  // How many streams it can have, besides its catch-all. Streams with folded labels count too.
  streams: Size = 10_000,
}

// A label has run away once it has had more values than this.
fn runaway_limit(limits: Limits) -> Size { min(limits.values_per_label, limits.streams) }

// Finds a stream's set again, given its number too. It's the hash of a packed set, and the Id of
// any other.
pub type Bookmark = u32

// A stream's terms, and where they're stored.
data Stream { terms: List<Term>, bookmark: Bookmark }

// One of a service's streams, other than its catch-all.
pub data Member { number: u32, bookmark: Bookmark }

pub type Service {
  // The streams that the tables hold, by number, for claims to speak of.
  streams: ProofOnly<SpecMap<u32, Stream>> = proof_only(SpecMap<u32, Stream>()),
  pub readonly name: Text,
  // Takes the entries that can't have any other stream.
  pub readonly catch_all: StreamId,
  dictionary: Dictionary,
  packed_sets: PackedSets,
  // The sets that have a term with no bits.
  sets: Sets,
  pub readonly max_streams: Size,
  pub readonly stream_count: Size = 0,
  // The oldest come first, so that they keep their place in line for a Code's bits.
  pub readonly members: List<Member> = [],
  pub readonly vacancies: Vacancies = Vacancies.new(),
  // An entry whose set isn't packed is usually followed by more, so they skip the packed lookup.
  expects_unpacked: Bool = false,
  reported: Reported,
}
  claim @stream_count <= @max_streams
  claim @dictionary.is_closed == (@stream_count == @max_streams)
  claim if @reported.has_stream_alert { @stream_count == @max_streams }
  claim @reported.fits(@dictionary)
  claim @reported.runaways.limit == min(@dictionary.max_values, @max_streams)
  // No value is both counted toward a runaway alert and in a stream.
  claim every label: Label {
    if @reported.runaways.has_counted(label) { is_new_value(label, @dictionary) }
  }
  claim every method { @catch_all == old @catch_all and @name == old @name }
  claim every method except [set_limits] { @limits() == (old self).limits() }
  claim every method except [mark_label, lift_mark] { @has_same_marks(old self) }
  claim every method except [mark_label, lift_mark, retire_idle, restore] {
    @honors_marks(old self)
  }
  // The tables hold those streams, and no others.
  claim every _, stream in @streams { is_set(@dictionary, stream.terms) }
  claim every number, stream in @streams {
    code = code_of(@dictionary, stream.terms)
    if code.is_packed() {
      @packed_sets.has(code, number) and stream.bookmark == @packed_sets.hash_of(code)
    } else {
      @sets.contents.get(stream.bookmark) is some(set)
        and set.number == number
        and set.terms == stream.terms
    }
  }
  claim every code: Code {
    every number: u32 {
      if @packed_sets.has(code, number) {
        code.is_packed()
          and @streams.get(number) is some(stream)
          and code_of(@dictionary, stream.terms) == code
      }
    }
  }
  claim every _, set in @sets.contents { @streams.get(set.number)?.terms == set.terms }
  claim @members.size == @stream_count and are_members(@members, @streams)
  claim every number, _ in @streams { not @vacancies.has(number) }
  // No set has two streams.
  claim every number, stream in @streams {
    every other, its_stream in @streams {
      number == other or not is_same_set(stream.terms, its_stream.terms)
    }
  }

pub fn Service.new(
  name: Str,
  limits: Limits,
  catch_all: StreamId,
  hasher: Hasher,
  take marks: Set<Text> = Set(),
) -> Service {
  claim result.limits() == limits and result.stream_count == 0 and result.catch_all == catch_all
  claim result.name == name and every label: Str { not result.is_folding(label) }
  claim every number: u32 { not result.has(number) and not result.vacancies.has(number) }
  claim result.remembers_nothing()
  claim result.number_count() == 0 and identical(result.dictionary.marks, marks)

  dictionary =
    Dictionary.new(hasher, limits.values_per_label, is_closed: limits.streams == 0, marks: marks)
  Service {
    name,
    catch_all,
    dictionary,
    packed_sets: PackedSets.new(hasher),
    sets: Sets.new(hasher),
    max_streams: limits.streams,
    reported: Reported.new(runaway_limit(limits)),
  }
}

pub fn Service.limits(self) -> Limits {
  Limits { values_per_label: @dictionary.max_values, streams: @max_streams }
}

// How many stream numbers belong to it, besides its catch-all's.
pub fn Service.number_count(self) -> Int { @stream_count + @vacancies.size() }

// How many it could come to have under this stream limit, with its catch-all's.
pub fn Service.numbers_needed(self, max_streams: Size) -> Int {
  claim result > max_streams and result > @stream_count + @vacancies.size()
  claim result - 1 == max_streams or result - 1 == @stream_count + @vacancies.size()

  max(max_streams, @number_count()) + 1
}

// Replaces the limits with ones that its streams and values fit in.
internal fn Service.set_limits(edit self, limits: Limits) {
  proved require @stream_count <= limits.streams
  claim @limits() == limits
  claim if limits == (old self).limits() { identical(self, old self) } else { @remembers_nothing() }

  claim identical(@streams, old @streams)
    and @stream_count == old @stream_count
    and identical(@vacancies, old @vacancies)
  claim @keeps_streams(old self) and @dictionary.has_same_terms(old @dictionary)

  if limits == @limits() { return }

  // allow(slow-guard): it's one more pass over the names, in a call that's seldom made.
  @dictionary.set_room(limits.values_per_label, is_closed: @stream_count == limits.streams)
  @max_streams = limits.streams
  @reported.forget_all(runaway_limit(limits))
  proof labels_are_kept(old self, self)
}

pub fn Service.marked_labels(self) -> List<Text> {
  claim every label: Str { result.has(label) == @is_marked(label) }
  claim every j in 0..result.size {
    every i in 0..j { result[i] < result[j] }
  }

  @dictionary.marks.keys().sorted()
}

internal fn Service.mark_label(edit self, label: Str) {
  claim @sets_mark(old self, label, true) and @has_reported_the_same(old self)
  claim if (old self).is_marked(label) { identical(self, old self) }

  @dictionary.mark(label)
  proof labels_are_kept(old self, self)
}

// Lifts a mark if it's there, and then forgets what a change of limits does.
internal fn Service.lift_mark(edit self, label: Str) {
  claim @sets_mark(old self, label, false)
  claim if (old self).is_marked(label) { @remembers_nothing() } else { identical(self, old self) }

  if not @dictionary.is_marked(label) { return }

  @reported.forget_all(runaway_limit(@limits()))
  @dictionary.lift_mark(label)
  proof codes_are_kept(old self, @dictionary)
  proof labels_are_kept(old self, self)
}

pub fn Service.value_count(self, label: Str) -> Size {
  claim result == @values_taken(label) and result <= @limits().values_per_label

  @dictionary.value_count(label)
}

// Of the labels that have more values than this, the one that sorts first.
pub fn Service.first_label_over(self, limit: Size) -> Str? {
  claim if result is some(label) { @values_taken(label) > limit }
  claim every label: Str {
    if @values_taken(label) > limit { result is some(first) and first <= label }
  }

  @dictionary.first_name_over(limit)
}

pub fn Service.label_usage(self) -> List<LabelUsage> { @dictionary.usage() }
