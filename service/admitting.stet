// Makes a stream for an entry that has none, or else turns the entry away to the catch-all.

part of service

// What becomes of an entry that no stream has.
type Fate =
  // It gets a stream with this Code, and needs no new term.
  | stream_with_code(Code)
  // It gets a stream with these labels, which are in order of name, with none repeated.
  | stream_with_labels(List<Label>)
  // It goes to the catch-all, since it gives this label two values.
  | conflict(Str)
  // It goes to the catch-all, since the service is full.
  | no_room

// Makes a stream for labels that weren't recognized, whose Code may be known, and raises their
// alerts. Returns none, and stores nothing, if they belong in the catch-all.
internal fn Service.admit(
  edit self,
  labels: [Label],
  known_code: Code?,
  number: Size,
  edit alerts: List<Alert>,
) -> Bookmark? {
  // Once every service is full, there may be no number left.
  proved require @stream_count == @max_streams or number <= u32.max_value()
  proved require number > u32.max_value() or not @has(u32(number))
  proved require @vacancies.lowest() is not some(lowest) or lowest == number
  proved require @lacks(labels)
    and if known_code is some(code) { @have_code(labels, code) and not @has_due(labels) }
  claim (result is none) == (old @stream_count == @max_streams or has_conflict(labels))
  claim @extends(old self) and @reaches_limit_before_folding(old self)
  claim if result is some(bookmark) {
    @gives_stream(old self, labels, u32(number), bookmark)
  } else {
    @changes_only_reported(old self)
  }

  claim @reports_entry(old self, labels, alerts, old alerts, is_turned_away: result is none)

  match @fate_of(labels, known_code) {
    :stream_with_code(code) => return @add_with_code(labels, code, u32(number))
    :stream_with_labels(sorted) => {
      stream = @add_with_labels(sorted, u32(number))
      proof same_labels_have_one_set(@dictionary, stream.terms, labels, sorted)
      proof terms_tell_the_folds(self, stream.terms, labels)
      @report_values(stream.terms, edit alerts)
      return stream.bookmark
    }
    :conflict(name) => @report_conflict(name, edit alerts)
    :no_room => @report_stream_limit(edit alerts)
  }

  // Labels that have a Code bring no new value, so they needn't be looked up again to be counted.
  proof if known_code is some(code) { known_code_adds_nothing(self, labels, code) }
  if known_code is none { @report_runaways(labels, edit alerts) }
  none
}

inline fn Service.fate_of(self, labels: [Label], known_code: Code?) -> Fate {
  from labels
  proved require if known_code is some(code) { @have_code(labels, code) }
  claim @allows(result, labels, known_code)

  // The stream alert silences conflicts, so from then on an entry needn't be sorted to find one.
  if @reported.has_stream_alert { return :no_room }

  is_full = @stream_count == @max_streams
  if known_code is some(code) {
    proof a_set_has_no_conflict(@dictionary, labels)
    return if is_full { :no_room } else { :stream_with_code(code) }
  }

  sorted = sorted_labels(labels)

  // Keeping either the first value or the last would let the order of labels choose the stream.
  if repeated_name(sorted) is some(name) { return :conflict(name) }
  if is_full { :no_room } else { :stream_with_labels(sorted) }
}

inline fn Service.add_with_code(edit self, labels: [Label], code: Code, number: u32) -> Bookmark {
  proved require @can_add(labels, number) and @have_code(labels, code)
  claim @gives_stream(old self, labels, number, result) and @has_reported_the_same(old self)
  claim @dictionary.has_same_terms(old @dictionary)

  spec terms = terms_for(@dictionary, labels)
  proof a_set_has_no_conflict(@dictionary, labels)
  proof is_set_of_its_terms(@dictionary, terms, labels)
  proof is_another_set(self, terms, labels)
  proof set_leaves_no_room_unused(self, terms, labels)
  @store(code, [], number, proof_only(terms))
}

// The stream's terms are in the order of the labels.
inline fn Service.add_with_labels(edit self, labels: [Label], number: u32) -> Stream {
  proved require @can_add(labels, number) and labels.all_distinct(label => label.name)
  claim @gives_stream(old self, labels, number, result.bookmark)
    and @has_reported_the_same(old self)
  claim is_set_for(@dictionary, result.terms, labels)
  claim every name: Str { @has_value_alert(name) == (old self).has_value_alert(name) }

  terms = @intern_all(labels)
  proof still_lacks(old self, self, labels)
  proof set_leaves_no_room_unused(self, terms, labels)
  proof is_another_set(self, terms, labels)
  bookmark = @store(set_code(@dictionary, terms), terms, number, proof_only(terms))
  proof value_alerts_are_kept(old self, self)
  Stream { terms, bookmark }
}

fn sorted_labels(labels: [Label]) -> List<Label> {
  claim same_labels(labels, result) and is_in_order(result)

  var sorted = labels.sorted_by(label => (label.name, label.value))
  sorted.dedup()
  sorted
}

fn repeated_name(sorted: [Label]) -> Str? {
  proved require is_in_order(sorted)
  claim if result is none { sorted.all_distinct(label => label.name) } else { has_conflict(sorted) }

  for at in 1..sorted.size {
    if sorted[at].name == sorted[at - 1].name { return sorted[at].name }
  }

  none
}

fn Service.intern_all(edit self, labels: [Label]) -> List<Term> {
  proved require not @reported.has_stream_alert
  proved require labels.all_distinct(label => label.name)
  claim is_set(@dictionary, result) and is_set_for(@dictionary, result, labels)
  claim gain_no_old_term(labels, old @dictionary, @dictionary)
    and @reaches_limit_before_folding(old self)
  claim @dictionary.extends(old @dictionary)
    and identical(@streams, old @streams)
    and @stream_count == old @stream_count
    and @has_reported_the_same(old self)

  var terms = List<Term>()
  terms.reserve(labels.size)
  for done, label in labels {
    invariant @dictionary.extends(old @dictionary)
      and identical(@streams, old @streams)
      and @stream_count == old @stream_count
    invariant terms.size == done
      and every at in 0..done { @dictionary.term_for(labels[at]) == terms[at] }

    // The names differ, so filling one up can't make a later label fold into an old stream's term.
    invariant every at in done..labels.size {
      @dictionary.term_for(labels[at]) == (old @dictionary).term_for(labels[at])
    }

    terms.push(@intern(label))
  }

  @sets.allow_names(@dictionary.name_count())
  proof distinct_names_make_a_set(@dictionary, terms, labels)
  terms
}

fn Service.intern(edit self, label: Label) -> Term {
  proved require not @reported.has_stream_alert
  claim @dictionary.term_for(label) == result
  claim (old @dictionary).term_for(label) == result or not (old @dictionary).terms.has(result)
  claim @dictionary.changes_only(label.name, old @dictionary)
    and @reaches_limit_before_folding(old self)
  claim @dictionary.extends(old @dictionary)
    and identical(@streams, old @streams)
    and @stream_count == old @stream_count
    and @has_reported_the_same(old self)

  term = @dictionary.find_or_add(label)
  proof codes_are_kept(old self, @dictionary)
  term
}

fn set_code(dictionary: Dictionary, terms: [Term]) -> Code {
  proved require has_all(dictionary, terms)
  claim result == code_of(dictionary, terms)

  var code = Code.start(terms.size)
  for done, term in terms {
    invariant every bit in 0..bit_count {
      code.has(bit) == (start_of(terms).has(bit) or any_has_bit(dictionary, terms[..done], bit))
    }

    code = code.plus(dictionary.terms.code(term))
  }

  proof same_bits_are_equal(code, code_of(dictionary, terms))
  code
}

// Stores a new set, under the lowest vacant number if there is one. A set that isn't packed needs
// its terms in `listed`.
fn Service.store(
  edit self,
  code: Code,
  listed: [Term],
  number: u32,
  terms: ProofOnly<List<Term>>,
) -> Bookmark {
  proved require @is_new(number, terms) and code == code_of(@dictionary, terms)
  proved require code.is_packed() or listed == terms
  proved require @vacancies.lowest() is not some(lowest) or lowest == number
  claim @adds(old self, number, Stream { terms, bookmark: result })
    and @fills_vacancy(old self, number)
  claim @has_reported_the_same(old self)

  bookmark = if code.is_packed() {
    @packed_sets.add(code, number)
  } else {
    @sets.add(listed, number)
  }

  @streams = proof_only(@streams.with_entry(number, Stream { terms, bookmark }))
  @members.push(Member { number, bookmark })
  @vacancies.fill_lowest()
  @stream_count += 1

  // Once the service is full, the lookups fold every unknown value of a label that's folding.
  if @stream_count == @max_streams { @dictionary.close() }
  prove every _, stream in @streams {
    is_set(@dictionary, stream.terms)
      and code_of(@dictionary, stream.terms) == code_of(old @dictionary, stream.terms)
  } by {
    code_never_changes(old @dictionary, @dictionary, stream.terms)
  }

  bookmark
}
