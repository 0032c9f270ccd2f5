// One service's tables. Services share nothing but the run of stream numbers.

part service/lookup, service/reading
part service/specs, proofs/service

import masks
import ./alerts {
  Alert, Problem, adds_no_runaway, count_conflicts, count_folding, count_full, count_runaway,
  runaways_come_last, tells_of_folding, tells_of_full,
}
import ./reported as reports { Reported }
import ./tables/codes { Code, bit_count, constants_have_bits, same_bits_are_equal, unpacked }
import ./tables/counts { Counts }
import ./tables/dictionary as dictionaries { Cause, Dictionary, LabelUsage, names_have_one_id }
import ./tables/entries {
  a_set_has_no_conflict, distinct_names_make_a_set, gain_no_old_term, old_set_gains_nothing,
  has_conflict, is_set_for, is_set_of_its_terms, knows_all, one_more_name, same_labels,
  same_labels_have_one_set, set_never_changes, terms_for,
}
import ./tables/hash { Hasher }
import ./tables/index { Id }
import ./tables/members { fills_exactly, has_no_repeats, same_members }
import ./tables/packed_sets { PackedSets }
import ./tables/rows { Label, is_short }
import ./tables/runaways { Runaways, a_place_has_a_value, is_new_value, known_labels_add_nothing }
import ./tables/set_codes {
  any_has_bit, code_is_exact, code_never_changes, code_of, count_shows_a_set, has_all, is_set,
  order_is_ignored, start_of,
}
import ./tables/sets { Search, Sets }
import ./tables/steady as steady_labels {
  Positions, Steady, all_positions, both, either, has_position, is_among, take_position,
  with_position, without,
}
import ./tables/terms { Term }
import ./vacancies { Vacancies }

pub type StreamId = distinct u32

// A label as a stream has it. The value is none if it was folded, so no real value can be mistaken
// for overflow.
pub data StreamLabel { name: Str, value: Str? }

// One service's allowance.
pub data Limits {
  // How many different values each label can take. Later ones are folded.
  values_per_label: Size = 1000,
  // How many streams it can have, besides its catch-all. Streams with folded labels count too.
  streams: Size = 10_000,
}

// A stream's terms, and where they're stored.
data Stream { terms: List<Term>, bookmark: Bookmark }

// One of a service's streams, other than its catch-all.
pub data Member { number: u32, bookmark: Bookmark }

pub type Service {
  // The streams that the tables hold, by number, for claims to speak of.
  streams: ProofOnly<SpecMap<u32, Stream>> = proof_only(SpecMap<u32, Stream>()),
  pub readonly name: Text,
  // Takes the entries that can't have any other stream.
  pub readonly catch_all: StreamId,
  dictionary: Dictionary,
  packed_sets: PackedSets,
  // The sets that have a term with no bits.
  sets: Sets,
  pub readonly max_streams: Size,
  pub readonly stream_count: Size = 0,
  // The oldest come first, so that they keep their place in line for a Code's bits.
  pub readonly members: List<Member> = [],
  pub readonly vacancies: Vacancies = Vacancies.new(),
  // An entry whose set isn't packed is usually followed by more, so they skip the packed lookup.
  expects_unpacked: Bool = false,
  reported: Reported = Reported {},
  runaways: Runaways,
}
  claim @stream_count <= @max_streams
  claim @dictionary.is_closed == (@stream_count == @max_streams)
  claim if @reported.full { @stream_count == @max_streams }
  claim @reported.fits(@dictionary)
  // Nothing is counted before the stream alert, and no value is both counted and in a stream.
  claim @runaways.limit == min(@dictionary.max_values, @max_streams)
  claim @reported.full or @runaways.is_empty()
  claim every label: Label {
    if @runaways.has_counted(label) { is_new_value(label, @dictionary) }
  }
  claim every method { @catch_all == old @catch_all and @name == old @name }
  claim every method except [set_limits] { @limits() == (old self).limits() }
  claim every method except [mark_label, lift_mark] { @has_same_marks(old self) }
  claim every method except [mark_label, lift_mark, retire_idle, restore] {
    @honors_marks(old self)
  }
  // The tables hold those streams, and no others.
  claim every _, stream in @streams { is_set(@dictionary, stream.terms) }
  claim every number, stream in @streams {
    code = code_of(@dictionary, stream.terms)
    if code.is_packed() {
      @packed_sets.has(code, number) and stream.bookmark == @packed_sets.hash_of(code)
    } else {
      @sets.contents.get(stream.bookmark) is some(set)
        and set.number == number
        and set.terms == stream.terms
    }
  }
  claim every code: Code {
    every number: u32 {
      if @packed_sets.has(code, number) {
        code.is_packed()
          and @streams.get(number) is some(stream)
          and code_of(@dictionary, stream.terms) == code
      }
    }
  }
  claim every _, set in @sets.contents { @streams.get(set.number)?.terms == set.terms }
  claim @members.size == @stream_count and are_members(@members, @streams)
  claim every number, _ in @streams { not @vacancies.has(number) }
  // No set has two streams.
  claim every number, stream in @streams {
    every other, its_stream in @streams {
      number == other or not is_same_set(stream.terms, its_stream.terms)
    }
  }

pub fn Service.limits(self) -> Limits {
  Limits { values_per_label: @dictionary.max_values, streams: @max_streams }
}

// How many stream numbers belong to it, besides its catch-all's.
pub fn Service.number_count(self) -> Int { @stream_count + @vacancies.size() }

// How many it could come to have under this stream limit, with its catch-all's.
pub fn Service.numbers_needed(self, max_streams: Size) -> Int {
  claim result > max_streams and result > @stream_count + @vacancies.size()
  claim result - 1 == max_streams or result - 1 == @stream_count + @vacancies.size()

  max(max_streams, @number_count()) + 1
}

pub fn Service.new(
  name: Str,
  limits: Limits,
  catch_all: StreamId,
  hasher: Hasher,
  take marks: Set<Text> = Set(),
) -> Service {
  claim result.limits() == limits and result.stream_count == 0 and result.catch_all == catch_all
  claim result.name == name and every label: Str { not result.is_folding(label) }
  claim every number: u32 { not result.has(number) and not result.vacancies.has(number) }
  claim result.remembers_nothing()
  claim result.number_count() == 0 and identical(result.dictionary.marks, marks)

  dictionary =
    Dictionary.new(hasher, limits.values_per_label, is_closed: limits.streams == 0, marks: marks)
  Service {
    name,
    catch_all,
    dictionary,
    packed_sets: PackedSets.new(hasher),
    sets: Sets.new(hasher),
    max_streams: limits.streams,
    runaways: Runaways.new(min(limits.values_per_label, limits.streams)),
  }
}

// Replaces the limits with ones that its streams and values fit in.
internal fn Service.set_limits(edit self, limits: Limits) {
  proved require @stream_count <= limits.streams
  claim @limits() == limits
  claim if limits == (old self).limits() { identical(self, old self) } else { @remembers_nothing() }

  claim identical(@streams, old @streams)
    and @stream_count == old @stream_count
    and identical(@vacancies, old @vacancies)
  claim @keeps_streams(old self) and @dictionary.has_same_terms(old @dictionary)

  if limits == @limits() { return }

  // allow(slow-guard): it's one more pass over the names, in a call that's seldom made.
  @dictionary.set_room(limits.values_per_label, is_closed: @stream_count == limits.streams)
  @max_streams = limits.streams
  @reported = Reported {}
  @runaways = Runaways.new(min(limits.values_per_label, limits.streams))
  proof labels_are_kept(old self, self)
}

pub fn Service.marked_labels(self) -> List<Text> {
  claim every label: Str { result.has(label) == @is_marked(label) }
  claim every j in 0..result.size {
    every i in 0..j { result[i] < result[j] }
  }

  @dictionary.marks.keys().sorted()
}

internal fn Service.mark_label(edit self, label: Str) {
  claim @sets_mark(old self, label, true) and @has_reported_the_same(old self)
  claim if (old self).is_marked(label) { identical(self, old self) }

  @dictionary.mark(label)
  proof labels_are_kept(old self, self)
}

// Lifts a mark if it's there, and then forgets what a change of limits does.
internal fn Service.lift_mark(edit self, label: Str) {
  claim @sets_mark(old self, label, false)
  claim if (old self).is_marked(label) { @remembers_nothing() } else { identical(self, old self) }

  if not @dictionary.is_marked(label) { return }

  @dictionary.lift_mark(label)
  @reported = Reported {}
  @runaways = Runaways.new(@runaways.limit)
  proof codes_are_kept(old self, @dictionary)
  proof labels_are_kept(old self, self)
}

internal fn Service.forget_conflict(edit self) {
  claim @forgets_only_conflict(old self)

  @reported.conflict = false
}

// The numbers of the streams that `counts` says are idle, in order.
pub fn Service.idle_numbers(self, counts: Counts) -> List<u32> {
  claim every number: u32 { result.has(number) == @is_idle(number, counts) }
  claim every j in 0..result.size {
    every i in 0..j { result[i] < result[j] }
  }

  claim result.size == @members.count(member => counts.recent(member.number) == 0)

  @members.filter(member => counts.is_idle(member.number)).map(member => member.number).sorted()
}

// Drops the idle streams, and forgets its alerts, apart from the value alerts of labels that are
// still folding. The other streams get new bookmarks.
internal fn Service.retire_idle(edit self, counts: Counts, hasher: Hasher) {
  claim @retires(old self, counts) and @keeps_only_value_alerts(old self) and @has_no_leftovers()

  active = @members.filter(member => not counts.is_idle(member.number))
  proof members_are_its_streams(self)
  prove every number: u32 {
    (any member in active { member.number == number })
      == (@has(number) and not @is_idle(number, counts))
  }

  prove active.size == @members.count(member => counts.recent(member.number) != 0)
  prove active.size + @members.count(member => counts.recent(member.number) == 0) == @stream_count
  var kept = @with_only(active, hasher)
  spec rebuilt = kept
  kept.reported = @reported.after_retiring(@dictionary, kept.dictionary)
  kept.vacancies = @vacancies
  kept.vacancies.add_all(@idle_numbers(counts))
  proof labels_are_kept(rebuilt, kept)
  self = kept
}

// Finds a stream's set again, given its number too. It's the hash of a packed set, and the Id of
// any other.
pub type Bookmark = u32

// Makes a stream for labels that weren't recognized, whose Code may be known. Returns none, and
// stores nothing, if they belong in the catch-all.
internal fn Service.admit(
  edit self,
  labels: [Label],
  known_code: Code?,
  number: Size,
  edit alerts: List<Alert>,
) -> Bookmark? {
  // Once every service is full, there may be no number left.
  proved require @stream_count == @max_streams or number <= u32.max_value()
  proved require number > u32.max_value() or not @has(u32(number))
  proved require @vacancies.lowest() is not some(lowest) or lowest == number
  proved require @lacks(labels)
    and if known_code is some(code) { @have_code(labels, code) and not @has_due(labels) }
  claim (result is none) == (old @stream_count == @max_streams or has_conflict(labels))
  claim @stream_count == old @stream_count + Int(result is not none)
  claim @extends(old self) and @fills_before_folding(old self)
  claim if result is not none {
    @fills_vacancy(old self, u32(number)) and @folds_only_full_labels(labels)
  }

  claim @reports_folding(old self, labels, result is none, alerts, old alerts)
  claim @reports_catch_all(old self, labels, result is none, alerts, old alerts)
  claim identical(@runaways, old @runaways) and adds_no_runaway(alerts, old alerts)
  claim if result is not none { @bookmark_of(u32(number)) == result }
  claim if result is none { @stores_the_same(old self) } else { @holds(u32(number), labels) }
  claim every other: u32 {
    @has(other) == ((old self).has(other) or (result is not none and other == number))
  }

  claim if result is none {
    identical(@dictionary, old @dictionary)
      and identical(@packed_sets, old @packed_sets)
      and identical(@sets, old @sets)
  }

  // A service that has run out reports no conflicts, so its entries needn't be sorted.
  if @reported.full { return none }

  is_full = @stream_count >= @max_streams
  if not is_full and known_code is some(code) {
    spec terms = terms_for(@dictionary, labels)
    proof a_set_has_no_conflict(@dictionary, labels)
    proof is_set_of_its_terms(@dictionary, terms, labels)
    proof is_another_set(self, terms, labels)
    proof only_full_labels_fold(self, terms, labels)
    return @store(code, [], u32(number), proof_only(terms))
  }

  sorted = sorted_labels(labels)
  proof same_labels_have_one_set(@dictionary, [], labels, sorted)
  if repeated_name(sorted) is some(name) {
    // Keeping either the first value or the last would let the order of labels choose the stream.
    if not replace(edit @reported.conflict, true) {
      alerts.push(Alert { service: @name, problem: :conflicting_values(name) })
    }

    return none
  }

  if is_full {
    @reported.full = true
    alerts.push(@full_alert())
    return none
  }

  terms = @intern_all(sorted)
  proof same_labels_have_one_set(@dictionary, terms, labels, sorted)
  proof terms_tell_the_folds(self, terms, labels)
  proof value_alerts_are_kept(old self, self)
  @report_values(terms, edit alerts)
  prove @reports_folding(old self, labels, false, alerts, old alerts)
  proof still_lacks(old self, self, labels)
  proof only_full_labels_fold(self, terms, labels)
  proof is_another_set(self, terms, labels)
  spec before = self
  bookmark = @store(set_code(@dictionary, terms), terms, u32(number), proof_only(terms))
  proof value_alerts_are_kept(before, self)
  proof folds_are_kept(before, self, labels)
  bookmark
}

// Raises the alerts that are due for an entry whose stream was already there.
internal fn Service.report_folds(edit self, labels: [Label], edit alerts: List<Alert>) {
  proved require not @lacks(labels)
  claim identical(self, Service { ..old self, reported: @reported })
  claim @reports_folding(old self, labels, false, alerts, old alerts)
  claim @reports_catch_all(old self, labels, false, alerts, old alerts)
  claim adds_no_runaway(alerts, old alerts)

  terms = sorted_labels(labels).filter_map(label => @dictionary.find(label))
  prove is_set_for(@dictionary, terms, labels)
  proof terms_tell_the_folds(self, terms, labels)
  proof only_full_labels_fold(self, terms, labels)
  if not @reported.full and terms.any(term => @dictionary.cause_of(term) == :stream_limit) {
    @reported.full = true
    alerts.push(@full_alert())
  }

  @report_values(terms, edit alerts)
}

// Raises the value alerts that are due for an entry's terms, which are in order of name.
fn Service.report_values(edit self, terms: [Term], edit alerts: List<Alert>) {
  proved require has_all(@dictionary, terms)
  claim identical(self, Service {
    ..old self,
    reported: Reported { ..old @reported, folds: @reported.folds },
  })

  claim @reports_new_values(old self, alerts, old alerts)
  claim every name: Str {
    @has_value_alert(name)
      == ((old self).has_value_alert(name) or @folds_term(terms, name, :value_limit))
  }

  claim count_full(alerts) == count_full(old alerts)
    and count_conflicts(alerts) == count_conflicts(old alerts)
    and adds_no_runaway(alerts, old alerts)

  for done, term in terms {
    invariant identical(self, Service {
      ..old self,
      reported: Reported { ..old @reported, folds: @reported.folds },
    })

    invariant @reported.fits(@dictionary) and @reports_new_values(old self, alerts, old alerts)
    invariant every name: Str {
      @has_value_alert(name)
        == ((old self).has_value_alert(name) or @folds_term(terms[..done], name, :value_limit))
    }

    invariant count_full(alerts) == count_full(old alerts)
      and count_conflicts(alerts) == count_conflicts(old alerts)
      and adds_no_runaway(alerts, old alerts)

    proof reports.one_term_has_the_alert(@reported, term, @dictionary)
    if @dictionary.cause_of(term) != :value_limit or @reported.folds.has(term) { continue }

    @reported.folds.add(term)
    problem = Problem.too_many_values(@dictionary.name_of(term), @dictionary.max_values)
    alerts.push(Alert { service: @name, problem })
  }
}

// The entry that found the service full may be innocent, so this looks at what filled it.
fn Service.full_alert(self) -> Alert {
  claim result.service == @name and result.problem is :too_many_streams(_, _, _)

  usage = @label_usage()
  problem = Problem.too_many_streams(usage.first()?.name, @max_streams, usage.size)
  Alert { service: @name, problem }
}

// Counts the values of an entry that went to the catch-all, if the stream alert has been raised.
internal fn Service.look_for_runaways(edit self, labels: [Label], edit alerts: List<Alert>) {
  claim identical(self, Service { ..old self, runaways: @runaways })
  claim @reports_runaways(old self, labels, true, alerts, old alerts)
  claim @reports_new_values(old self, alerts, old alerts)
  claim count_full(alerts) == count_full(old alerts)
    and count_conflicts(alerts) == count_conflicts(old alerts)

  if not @reported.full { return }

  names = @runaways.count(labels, @dictionary)
  for done, name in names {
    invariant alerts.size == old alerts.size + done and every at in old alerts.size..alerts.size {
      alerts[at].problem is :runaway_label(label, limit)
        and label == names[at - old alerts.size]
        and limit == @runaways.limit
    }

    invariant every label: Str {
      count_runaway(alerts, label)
        == count_runaway(old alerts, label) + Int(names[..done].has(label))
    }

    alerts.push(Alert { service: @name, problem: :runaway_label(name, @runaways.limit) })
  }
}

// Stores a new set, under the lowest vacant number if there is one. A set that isn't packed needs
// its terms in `listed`.
fn Service.store(
  edit self,
  code: Code,
  listed: [Term],
  number: u32,
  terms: ProofOnly<List<Term>>,
) -> Bookmark {
  proved require @is_new(number, terms) and code == code_of(@dictionary, terms)
  proved require code.is_packed() or listed == terms
  proved require @vacancies.lowest() is not some(lowest) or lowest == number
  claim @adds(old self, number, Stream { terms, bookmark: result })
    and @fills_vacancy(old self, number)
  claim @has_reported_the_same(old self)

  bookmark = if code.is_packed() {
    @packed_sets.add(code, number)
  } else {
    @sets.add(listed, number)
  }

  @streams = proof_only(@streams.with_entry(number, Stream { terms, bookmark }))
  @members.push(Member { number, bookmark })
  @vacancies.fill_lowest()
  @stream_count += 1

  // Once the service is full, the lookups fold every unknown value of a label that's folding.
  if @stream_count == @max_streams { @dictionary.close() }
  prove every _, stream in @streams {
    is_set(@dictionary, stream.terms)
      and code_of(@dictionary, stream.terms) == code_of(old @dictionary, stream.terms)
  } by {
    code_never_changes(old @dictionary, @dictionary, stream.terms)
  }

  bookmark
}

// Returns a service with just these of its streams. Its tables are made afresh, so they keep
// nothing of the others: no value, no name, and none of the bits that sets are packed into.
fn Service.with_only(self, members: [Member], hasher: Hasher) -> Service {
  proved require members.size <= @max_streams and members.all_distinct(member => member.number)
  proved require every member in members { @bookmark_of(member.number) == member.bookmark }
  claim result.has_only(members, self) and result.has_no_leftovers()

  var kept = Service.new(@name, @limits(), @catch_all, hasher, @dictionary.marks)
  for done, member in members {
    invariant kept.has_only(members[..done], self) and kept.uses_every_term()

    labels = @labels_of(StreamId(member.number), member.bookmark)
    proof streams_differ(self, member.number, labels)
    kept.restore(labels, member.number)
  }

  proof used_terms_are_no_leftovers(kept)

  kept
}

fn Service.restore(edit self, labels: [StreamLabel], number: u32) {
  proved require @stream_count < @max_streams and not @has(number) and @vacancies.size() == 0
  proved require labels.all_distinct(label => label.name)
  proved require every other: u32 {
    if @has(other) { not @has_just(other, labels) }
  }

  claim @stream_count == old @stream_count + 1
    and @vacancies.size() == 0
    and @has_reported_the_same(old self)
  claim every other: u32 { @has(other) == ((old self).has(other) or other == number) }
  claim @has_just(number, labels) and @keeps_streams(old self)
  claim if (old self).uses_every_term() { @uses_every_term() }

  terms = restore_terms(edit @dictionary, labels)
  proof codes_are_kept(old self, @dictionary)
  @sets.allow_names(@dictionary.name_count())
  proof labels_are_kept(old self, self)
  proof other_labels_are_another_set(self, terms, labels)
  spec before = self
  _ = @store(set_code(@dictionary, terms), terms, number, proof_only(terms))
  proof labels_are_kept(before, self)
}

fn restore_terms(edit dictionary: Dictionary, labels: [StreamLabel]) -> List<Term> {
  proved require labels.all_distinct(label => label.name)
  claim is_set(dictionary, result) and are_terms_for(dictionary, result, labels)
  claim dictionary.keeps_terms(old dictionary)
    and dictionary.max_values == old dictionary.max_values
    and dictionary.is_closed == old dictionary.is_closed
    and identical(dictionary.marks, old dictionary.marks)
  claim every term: Term {
    dictionary.terms.has(term) == ((old dictionary).terms.has(term) or result.has(term))
  }

  var terms = List<Term>()
  terms.reserve(labels.size)
  for done, label in labels {
    invariant are_terms_for(dictionary, terms, labels[..done])
    invariant dictionary.keeps_terms(old dictionary)
      and dictionary.max_values == old dictionary.max_values
      and dictionary.is_closed == old dictionary.is_closed
      and identical(dictionary.marks, old dictionary.marks)

    terms.push(dictionary.restore(label.name, label.value))
  }

  terms
}

fn set_code(dictionary: Dictionary, terms: [Term]) -> Code {
  proved require has_all(dictionary, terms)
  claim result == code_of(dictionary, terms)

  var code = Code.start(terms.size)
  for done, term in terms {
    invariant every bit in 0..bit_count {
      code.has(bit) == (start_of(terms).has(bit) or any_has_bit(dictionary, terms[..done], bit))
    }

    code = code.plus(dictionary.terms.code(term))
  }

  proof same_bits_are_equal(code, code_of(dictionary, terms))
  code
}

fn Service.intern_all(edit self, labels: [Label]) -> List<Term> {
  proved require not @reported.full
  proved require labels.all_distinct(label => label.name)
  claim is_set(@dictionary, result) and is_set_for(@dictionary, result, labels)
  claim gain_no_old_term(labels, old @dictionary, @dictionary) and @fills_before_folding(old self)
  claim @dictionary.extends(old @dictionary)
    and identical(@streams, old @streams)
    and @stream_count == old @stream_count
    and @has_reported_the_same(old self)

  var terms = List<Term>()
  terms.reserve(labels.size)
  for done, label in labels {
    invariant @dictionary.extends(old @dictionary)
      and identical(@streams, old @streams)
      and @stream_count == old @stream_count
    invariant terms.size == done
      and every at in 0..done { @dictionary.term_for(labels[at]) == terms[at] }

    // The names differ, so filling one up can't make a later label fold into an old stream's term.
    invariant every at in done..labels.size {
      @dictionary.term_for(labels[at]) == (old @dictionary).term_for(labels[at])
    }

    terms.push(@intern(label))
  }

  @sets.allow_names(@dictionary.name_count())
  proof distinct_names_make_a_set(@dictionary, terms, labels)
  terms
}

fn Service.intern(edit self, label: Label) -> Term {
  proved require not @reported.full
  claim @dictionary.term_for(label) == result
  claim (old @dictionary).term_for(label) == result or not (old @dictionary).terms.has(result)
  claim @dictionary.changes_only(label.name, old @dictionary) and @fills_before_folding(old self)
  claim @dictionary.extends(old @dictionary)
    and identical(@streams, old @streams)
    and @stream_count == old @stream_count
    and @has_reported_the_same(old self)

  term = @dictionary.find_or_add(label)
  proof codes_are_kept(old self, @dictionary)
  term
}

fn sorted_labels(labels: [Label]) -> List<Label> {
  claim same_labels(labels, result) and is_in_order(result)

  var sorted = labels.sorted_by(label => (label.name, label.value))
  sorted.dedup()
  sorted
}

fn repeated_name(sorted: [Label]) -> Str? {
  proved require is_in_order(sorted)
  claim if result is none { sorted.all_distinct(label => label.name) } else { has_conflict(sorted) }

  for at in 1..sorted.size {
    if sorted[at].name == sorted[at - 1].name { return sorted[at].name }
  }

  none
}

pub fn Service.value_count(self, label: Str) -> Size {
  claim result == @values_taken(label) and result <= @limits().values_per_label

  @dictionary.value_count(label)
}

// Of the labels that have more values than this, the one that sorts first.
pub fn Service.first_label_over(self, limit: Size) -> Str? {
  claim if result is some(label) { @values_taken(label) > limit }
  claim every label: Str {
    if @values_taken(label) > limit { result is some(first) and first <= label }
  }

  @dictionary.first_name_over(limit)
}

pub fn Service.label_usage(self) -> List<LabelUsage> { @dictionary.usage() }
