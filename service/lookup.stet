// Finds the stream that an entry belongs in, if there already is one. Every entry comes this way,
// and none of it allocates.

part of service

// - `known`: the labels belong in this stream, and raise no alert.
// - `due`: they belong in this stream, but an alert is due for a value that it folds.
// - `new_set`: they have this Code and no stream has it. Each has a term, no name is repeated, and
//   no alert is due for any.
// - `unknown`: no stream has them, for some other reason.
pub type Recognition = known(StreamId) | due(StreamId) | new_set(Code) | unknown

// Has `steady` remember the labels of an entry that begins a batch, unless an alert is due for
// them.
pub simd fn Service.begin_batch(self, labels: [Label], edit steady: Steady) {
  claim never allocates
  claim @agrees_with(steady)

  terms = @dictionary.terms
  steady.forget_all()
  for at, label in labels.first_items(max_positions) {
    if not is_short(label) { continue }
    found = find_term(@dictionary, @reported, label) else continue
    if not found.is_due { steady.remember(at, label, terms.code(found.term)) }
  }
}

// Finds the stream that these labels belong in, if there already is one.
internal inline fn Service.recognize(
  edit self,
  labels: [Label],
  edit steady: Steady,
) -> Recognition {
  proved require @agrees_with(steady)
  claim never allocates
  claim @stores_the_same(old self) and @has_reported_the_same(old self) and @agrees_with(steady)
  claim @bears_out(result, labels)

  if labels.size <= max_positions and not @expects_unpacked {
    // For speed, this makes two copies of the lookups, so that most services never test for a mark.
    sum = if @dictionary.hides_values {
      @code_for(labels, edit steady, tests_marks: true)
    } else {
      @code_for(labels, edit steady, tests_marks: false)
    }

    match sum {
      :code(code) => {
        proof if code.is_packed() { packed_lookup_is_exact(self, labels, code) }
        if @packed_sets.find(code) is some(number) { return :known(StreamId(number)) }
        if code.is_packed() and @dictionary.count_names(code) == labels.size {
          return :new_set(code)
        }
      }
      :no_term => return :unknown
      :alert_due => {}  // That's rare, so it's left to the general lookup.
    }
  }

  @find_stream(labels)
}

// An entry's Code, or why its labels weren't added up: one has no term, or an alert is due for one.
type Sum = code(Code) | no_term | alert_due

// Works out an entry's Code, from its steady labels, the others that `find_near` finds, and the far
// ones that it misses. An alert can only be due for a far one, and most entries have none.
inline fn Service.code_for(self, labels: [Label], edit steady: Steady, tests_marks: Bool) -> Sum {
  require labels.size <= max_positions
  proved require @agrees_with(steady) and (tests_marks or not @dictionary.hides_values)
  claim @agrees_with(steady) and @is_right_sum(result, labels)

  // For speed, the lookups come first, so that the processor can compare the steady labels while it
  // waits for them. That leaves any which have changed to be looked up afterwards.
  all = all_positions(labels.size)
  var sum = PartialSum { code: Code.start(labels.size) }
  @add_near(edit sum, without(all, steady.positions), labels, tests_marks)
  changed = both(steady.forget_changed(labels), all)
  if changed != 0 { @add_near(edit sum, changed, labels, tests_marks) }

  proof steady_code_is_sum(self, steady, labels)
  proof sums_add_up(self, labels, sum.code, sum.added, steady.code, steady.positions)
  sum.code = sum.code.plus(steady.code)
  sum.added = proof_only(either(sum.added, steady.positions))
  proof if sum.far == 0 { whole_sum_is_the_code(self, labels, sum.code, sum.added) }

  // `add_far` would give the same for no labels, but the usual entry is quicker if it's skipped.
  if sum.far == 0 { :code(sum.code) } else { @add_far(sum, labels) }
}

// An entry's number of labels with the Codes of those that have been added, and the labels that
// `find_near` has missed.
data PartialSum { code: Code, added: ProofOnly<Positions> = proof_only(0), far: Positions = 0 }

// Adds the labels at these positions that `find_near` finds. It doesn't use `find_term`, since a
// loop that makes no calls is quicker.
inline fn Service.add_near(
  self,
  edit sum: PartialSum,
  positions: Positions,
  labels: [Label],
  tests_marks: Bool,
) {
  proved require @is_partial_sum(sum, labels) and are_within(positions, labels)
  proved require tests_marks or not @dictionary.hides_values
  claim @is_partial_sum(sum, labels)
  claim every at in 0..max_positions {
    sum.covers(at) == ((old sum).covers(at) or has_position(positions, at))
  }

  var left = positions
  while left != 0 {
    invariant @is_partial_sum(sum, labels)
    invariant every at in 0..max_positions {
      (sum.covers(at) or has_position(left, at))
        == ((old sum).covers(at) or has_position(positions, at))
    }

    at = take_position(edit left)
    if @dictionary.find_near(labels[at], tests_marks) is some(term) {
      proof sums_one_more(self, sum.code, Code.start(labels.size), sum.added, labels, at)
      sum.code = sum.code.plus(@dictionary.terms.code(term))
      sum.added = proof_only(with_position(sum.added, at))
    } else {
      sum.far = with_position(sum.far, at)
    }
  }
}

// Finishes a sum, by adding its far labels.
inline fn Service.add_far(self, sum: PartialSum, labels: [Label]) -> Sum {
  proved require labels.size <= max_positions and @is_partial_sum(sum, labels)
  proved require every at in 0..labels.size { sum.covers(at) }
  claim @is_right_sum(result, labels)

  var code = sum.code, left = sum.far
  spec var added: Positions = sum.added
  while left != 0 {
    invariant @is_sum(code, Code.start(labels.size), added, labels)
    invariant every at in 0..labels.size { has_position(added, at) or has_position(left, at) }
    invariant every at in 0..max_positions {
      has_position(sum.far, at) or not has_position(left, at)
    }

    at = take_position(edit left)
    found = find_far_term(@dictionary, @reported, labels[at]) else return :no_term
    if found.is_due { return :alert_due }

    proof sums_one_more(self, code, Code.start(labels.size), added, labels, at)
    code = code.plus(@dictionary.terms.code(found.term))
    spec added = with_position(added, at)
  }

  proof whole_sum_is_the_code(self, labels, code, added)
  :code(code)
}

// The general lookup, which copes with repeated names, sets that aren't packed and alerts that are
// due.
simd fn Service.find_stream(edit self, labels: [Label]) -> Recognition {
  claim @stores_the_same(old self) and @has_reported_the_same(old self)
  claim @bears_out(result, labels)

  picked = pick_all(@dictionary, @reported, edit @sets, labels) else return :unknown
  search = picked.search
  @expects_unpacked = not picked.code.is_packed()
  code = picked.code.plus(Code.start(search.size))
  proof same_bits_are_equal(code, code_of(@dictionary, search.terms))
  proof finds_its_set(self, search.terms, labels)
  proof if not code.is_packed() { list_lookup_is_exact(self, search, labels) }
  found = if code.is_packed() {
    @packed_sets.find(code)
  } else {
    @sets.find(search, @dictionary.terms)
  }

  stream = StreamId(found else return :unknown)
  if picked.is_due { :due(stream) } else { :known(stream) }
}

// An entry's terms, their Codes together, and whether an alert is due for any.
data Picked { search: Search, code: Code, is_due: Bool }

// Picks each label's term. It's none if one has no term, or two conflict.
inline fn pick_all(
  dictionary: Dictionary,
  reported: Reported,
  edit sets: Sets,
  labels: [Label],
) -> Picked? {
  proved require reported.fits(dictionary)
  claim identical(sets.contents, old sets.contents)
  claim if result is some(picked) {
    picked.is_due == any label in labels { reported.lacks_alert(label, dictionary) }
  }

  claim if result is some(Picked { search, code, .. }) {
    sets.is_current(search, labels.size)
      and has_picked(dictionary, sets, search)
      and is_set(dictionary, search.terms)
      and is_set_for(dictionary, search.terms, labels)
      and every bit in 0..bit_count { code.has(bit) == any_has_bit(dictionary, search.terms, bit) }
  } else {
    has_conflict(labels) or not knows_all(dictionary, labels)
  }

  var search = sets.begin(labels.size), code = Code {}, is_due = false
  for position, label in labels {
    invariant has_picked(dictionary, sets, search) and is_set(dictionary, search.terms)

    // One label's due alert is enough, whichever labels follow it.
    invariant is_due == any done in labels[..position] { reported.lacks_alert(done, dictionary) }

    invariant every name: Id {
      if sets.picked_position(search, name) is some(at) {
        0 <= at < position and dictionary.term_for(labels[at]) == sets.picked_term(search, name)
      }
    }

    found = try find_term(dictionary, reported, label)
    if found.is_due { is_due = true }

    term = found.term
    spec terms = search.terms
    if sets.pick(edit search, dictionary.terms.name_id(term), term, position) is some(earlier) {
      // Two values are a conflict, even if they fold into the same term.
      proof names_have_one_id(dictionary, term, dictionary.term_for(labels[earlier]) else term)
      if labels[earlier].value != label.value { return none }
      proof same_labels_have_one_set(dictionary, terms, labels[..position], labels[..position + 1])
    } else {
      code = code.plus(dictionary.terms.code(term))
      proof one_more_name(dictionary, terms, labels[..position], label, term)
    }
  }

  Picked { search, code, is_due }
}

// A label's term, and whether an entry that goes to a stream with it has to raise an alert.
data Found { term: Term, is_due: Bool }

inline fn find_term(dictionary: Dictionary, reported: Reported, label: Label) -> Found? {
  proved require reported.fits(dictionary)
  claim is_found_for(result, dictionary, reported, label)

  // No limit folds a value that `find_near` finds, so the usual label isn't slowed by asking.
  term = dictionary.find_near(label) else return find_far_term(dictionary, reported, label)
  Found { term, is_due: false }
}

// The rest of `find_term`, for a label that `find_near` missed.
inline fn find_far_term(dictionary: Dictionary, reported: Reported, label: Label) -> Found? {
  proved require reported.fits(dictionary) and dictionary.is_far(label)
  claim is_found_for(result, dictionary, reported, label)

  term = try dictionary.find_far(label)
  Found { term, is_due: reported.is_due(term, dictionary) }
}
