part of service

spec fn is_same_set(a: [Term], b: [Term]) -> Bool {
  opaque
  same_members(a, b)
}

pub proof fn homes_are_kept(before: Service, now: Service) {
  require now.follows(before)
  claim now.keeps_homes(before)

  prove every stream: StreamId {
    every labels: List<Label> {
      if before.is_home(stream, labels) { now.is_home(stream, labels) }
    }
  } by {
    if not now.stores_the_same(before) {
      if before.streams.get(u32(stream)) is some(own) and before.holds(u32(stream), labels) {
        set_never_changes(before.dictionary, now.dictionary, own.terms, labels)
      }
    }
  }
}

// Two entries with the same labels can't have different homes.
pub proof fn has_one_home(
  service: Service,
  first: StreamId,
  a: [Label],
  second: StreamId,
  b: [Label],
) {
  require same_labels(a, b), service.is_home(first, a)
  claim service.is_home(second, b) == (first == second)

  same_labels_have_one_set(service.dictionary, [], a, b)

  if service.streams.get(u32(first)) is some(one)
      and service.streams.get(u32(second)) is some(other)
      and service.holds(u32(first), a)
      and service.holds(u32(second), a) {
    one_entry_has_one_set(service, one.terms, other.terms, a)
  }
}

proof fn one_entry_has_one_set(service: Service, a: [Term], b: [Term], labels: [Label]) {
  require is_set_for(service.dictionary, a, labels), is_set_for(service.dictionary, b, labels)
  claim is_same_set(a, b)
}

proof fn packed_lookup_is_exact(service: Service, labels: [Label], code: Code) {
  spec dictionary = service.dictionary
  spec terms = terms_for(dictionary, labels)

  require knows_all(dictionary, labels), code == code_of(dictionary, terms)

  claim every number: u32 {
    if service.packed_sets.has(code, number) { service.holds(number, labels) }
  }

  claim if code.is_packed() and dictionary.names_in(code).size == labels.size {
    service.have_code(labels, code)
      and (service.lacks(labels) or any number: u32 { service.packed_sets.has(code, number) })
  }

  is_set_of_its_terms(dictionary, terms, labels)
  prove every number, stream in service.streams {
    if service.packed_sets.has(code, number) { is_set_for(dictionary, stream.terms, labels) }
  } by {
    if service.packed_sets.has(code, number) {
      code_is_exact(dictionary, stream.terms, terms)
      a_set_has_no_conflict(dictionary, labels)
      is_set_of_its_terms(dictionary, stream.terms, labels)
    }
  }

  if code.is_packed() and dictionary.names_in(code).size == labels.size {
    count_shows_a_set(dictionary, terms)
    prove every number, stream in service.streams {
      if is_set_for(dictionary, stream.terms, labels) { service.packed_sets.has(code, number) }
    } by {
      is_set_of_its_terms(dictionary, stream.terms, labels)
      if is_set_for(dictionary, stream.terms, labels) {
        order_is_ignored(dictionary, stream.terms, terms)
      }
    }
  }
}

// Whether `code` is `start` together with the Codes of the labels at these positions, and no alert
// is due for those.
spec fn Service.is_sum(
  self,
  code: Code,
  start: Code,
  positions: Positions,
  labels: [Label],
) -> Bool {
  opaque
  (every at in 0..max_positions {
    if has_position(positions, at) {
      at < labels.size and @dictionary.term_for(labels[at]) is not none and not @is_due(labels[at])
    }
  })
    and every bit in 0..bit_count {
      code.has(bit)
        == (start.has(bit) or any at, label in labels {
          has_position(positions, at) and @label_code(label).has(bit)
        })
    }
}

spec fn are_within(positions: Positions, labels: [Label]) -> Bool {
  every at in 0..max_positions {
    if has_position(positions, at) { at < labels.size }
  }
}

// Whether its Code is that of the labels that it has added, and `find_near` misses its far ones.
spec fn Service.is_partial_sum(self, sum: PartialSum, labels: [Label]) -> Bool {
  @is_sum(sum.code, Code.start(labels.size), sum.added, labels) and every at in 0..max_positions {
    if has_position(sum.far, at) { at < labels.size and @dictionary.is_far(labels[at]) }
  }
}

spec fn PartialSum.covers(self, at: Int) -> Bool {
  has_position(@added, at) or has_position(@far, at)
}

spec fn Service.is_right_sum(self, sum: Sum, labels: [Label]) -> Bool {
  match sum {
    :code(code) => knows_all(@dictionary, labels)
      and code == code_of(@dictionary, terms_for(@dictionary, labels))
      and not @has_due(labels)
    :no_term => not knows_all(@dictionary, labels)
    :alert_due => @has_due(labels)
  }
}

spec fn is_found_for(
  found: Found?,
  dictionary: Dictionary,
  reported: Reported,
  label: Label,
) -> Bool {
  found?.term == dictionary.term_for(label)
    and if found is some(own) { own.is_due == reported.lacks_alert(label, dictionary) }
}

spec fn Service.label_code(self, label: Label) -> Code {
  @dictionary.terms.code_of(@dictionary.term_for(label) else 0)
}

proof fn sums_one_more(
  service: Service,
  code: Code,
  start: Code,
  positions: Positions,
  labels: [Label],
  at: masks.Lane32,
) {
  require service.is_sum(code, start, positions, labels),
    at < labels.size,
    service.dictionary.term_for(labels[at]) is not none,
    not service.is_due(labels[at])
  claim service.is_sum(
    code.plus(service.label_code(labels[at])),
    start,
    with_position(positions, at),
    labels,
  )
}

proof fn steady_code_is_sum(service: Service, steady: Steady, labels: [Label]) {
  require service.agrees_with(steady)
  require every at in 0..max_positions {
    if has_position(steady.positions, at) { at < labels.size and steady.remembers(at, labels[at]) }
  }

  claim service.is_sum(steady.code, Code {}, steady.positions, labels)
}

proof fn sums_add_up(
  service: Service,
  labels: [Label],
  a: Code,
  in_a: Positions,
  b: Code,
  in_b: Positions,
) {
  require service.is_sum(a, Code.start(labels.size), in_a, labels),
    service.is_sum(b, Code {}, in_b, labels)
  claim service.is_sum(a.plus(b), Code.start(labels.size), either(in_a, in_b), labels)

  constants_have_bits()
}

proof fn whole_sum_is_the_code(service: Service, labels: [Label], code: Code, added: Positions) {
  spec dictionary = service.dictionary
  spec terms = terms_for(dictionary, labels)

  require labels.size <= max_positions, service.is_sum(code, Code.start(labels.size), added, labels)
  require every at in 0..labels.size { has_position(added, at) }

  claim service.is_right_sum(:code(code), labels)

  prove every bit in 0..bit_count {
    any_has_bit(dictionary, terms, bit)
      == any label in labels { service.label_code(label).has(bit) }
  }

  prove start_of(terms) == Code.start(labels.size)
  same_bits_are_equal(code, code_of(dictionary, terms))
}

proof fn list_lookup_is_exact(service: Service, search: Search, labels: [Label]) {
  spec dictionary = service.dictionary

  require is_set(dictionary, search.terms), is_set_for(dictionary, search.terms, labels)
  require has_picked(dictionary, service.sets, search),
    not code_of(dictionary, search.terms).is_packed()

  claim every _, set in service.sets.contents { has_all(dictionary, set.terms) }
  claim every _, set in service.sets.contents {
    if set.terms.size == search.size
        and service.sets.are_picked(search, set.terms, dictionary.terms) {
      service.holds(set.number, labels)
    }
  }

  claim service.lacks(labels) or any _, set in service.sets.contents {
    has_no_repeats(set.terms) and same_members(set.terms, search.terms)
  }

  finds_its_set(service, search.terms, labels)
  prove every _, set in service.sets.contents {
    if set.terms.size == search.size
        and service.sets.are_picked(search, set.terms, dictionary.terms) {
      same_members(set.terms, search.terms)
    }
  } by {
    if set.terms.size == search.size
        and service.sets.are_picked(search, set.terms, dictionary.terms) {
      fills_exactly(set.terms, search.terms)
    }
  }
}

proof fn finds_its_set(service: Service, set: [Term], labels: [Label]) {
  spec dictionary = service.dictionary

  require is_set(dictionary, set), is_set_for(dictionary, set, labels)

  claim every _, stream in service.streams {
    is_set_for(dictionary, stream.terms, labels) == same_members(stream.terms, set)
  }

  claim every _, stream in service.streams {
    if is_set_for(dictionary, stream.terms, labels) {
      code_of(dictionary, stream.terms) == code_of(dictionary, set)
    }
  }

  claim every number: u32 {
    if service.packed_sets.has(code_of(dictionary, set), number) { service.holds(number, labels) }
  }

  is_set_of_its_terms(dictionary, set, labels)
  prove every _, stream in service.streams {
    is_set_for(dictionary, stream.terms, labels) == same_members(stream.terms, set)
  } by {
    is_set_of_its_terms(dictionary, stream.terms, labels)
  }

  prove every _, stream in service.streams {
    if same_members(stream.terms, set) {
      code_of(dictionary, stream.terms) == code_of(dictionary, set)
    }
  } by {
    if same_members(stream.terms, set) { order_is_ignored(dictionary, stream.terms, set) }
  }

  prove every number, stream in service.streams {
    if service.packed_sets.has(code_of(dictionary, set), number) { same_members(stream.terms, set) }
  } by {
    if service.packed_sets.has(code_of(dictionary, set), number) {
      code_is_exact(dictionary, stream.terms, set)
    }
  }
}

// Whether the search has picked just its terms, each for its name.
spec fn has_picked(dictionary: Dictionary, sets: Sets, search: Search) -> Bool {
  sets.are_picked(search, search.terms, dictionary.terms) and every name: Id {
    if sets.picked_term(search, name) is some(term) {
      search.terms.has(term) and dictionary.terms.name_id_of(term) == name
    }
  }
}

pub proof fn still_agrees(before: Service, now: Service, steady: Steady) {
  require now.follows(before),
    now.extends(before),
    now.honors_marks(before),
    now.reaches_limit_before_folding(before)
  require every name: Str {
    if before.has_value_alert(name) { now.has_value_alert(name) }
  }

  require now.has_stream_alert() or not before.has_stream_alert()
  claim if before.agrees_with(steady) { now.agrees_with(steady) }

  prove every label: Label {
    if before.dictionary.term_for(label) is not none and not before.is_due(label) {
      not now.is_due(label)
    }
  } by {
    dictionaries.term_tells_the_label(before.dictionary, label)
    dictionaries.term_tells_the_label(now.dictionary, label)
  }

  prove every term: Term {
    if before.dictionary.terms.has(term) {
      now.dictionary.terms.code_of(term) == before.dictionary.terms.code_of(term)
    }
  }
}

// Whether one of these terms folds this name, for this cause.
spec fn Service.folds_term(self, terms: [Term], name: Str, cause: Cause) -> Bool {
  @dictionary.cause_for(name) == cause and any term in terms {
    @dictionary.is_folded_term(term) and @dictionary.name_text(term) == name
  }
}

proof fn terms_tell_the_folds(service: Service, terms: [Term], labels: [Label]) {
  require is_set_for(service.dictionary, terms, labels)
  claim has_all(service.dictionary, terms)
  claim every name: Str {
    service.folds_term(terms, name, :value_limit) == service.folds(labels, name, :value_limit)
  }

  claim (any label in labels { service.dictionary.why_folded(label) == :stream_limit })
    == any term in terms {
      service.dictionary.is_folded_term(term)
        and service.dictionary.cause_for(service.dictionary.name_text(term)) == :stream_limit
    }

  prove every label in labels {
    service.dictionary.term_for(label) is some(term)
      and service.dictionary.is_folded_term(term) == not service.keeps_value(label)
  }
}

pub proof fn value_alerts_are_kept(before: Service, now: Service) {
  require now.dictionary.keeps_terms(before.dictionary), identical(now.reported, before.reported)
  claim every name: Str { now.has_value_alert(name) == before.has_value_alert(name) }
}

pub proof fn known_entry_raises_nothing(
  before: Service,
  now: Service,
  labels: [Label],
  alerts: [Alert],
) {
  require now.stores_the_same(before), now.has_reported_the_same(before)
  require not now.lacks(labels), not now.has_due(labels)
  claim now.reports_entry(before, labels, alerts, alerts, is_turned_away: false)
}

pub proof fn due_alert_is_raised(
  before: Service,
  now: Service,
  labels: [Label],
  alerts: [Alert],
  earlier: [Alert],
) {
  require before.has_due(labels), not before.lacks(labels), now.stores_the_same(before)
  require now.reports_value_limits(before, labels, alerts, earlier, is_turned_away: false)
  require now.reports_streams_and_conflicts(before, labels, alerts, earlier, is_turned_away: false)
  claim alerts.size > earlier.size
}

pub proof fn new_alerts_are_told(
  before: Service,
  now: Service,
  labels: [Label],
  alerts: [Alert],
  earlier: [Alert],
  is_turned_away: Bool,
) {
  require now.name == before.name, before.remembers_only(earlier)
  require now.reports_value_limits(before, labels, alerts, earlier, is_turned_away)
  require now.reports_streams_and_conflicts(before, labels, alerts, earlier, is_turned_away)
  claim now.remembers_only(alerts)

  added = alerts[earlier.size..]
  prove if count_stream_alerts(added) > 0 { tells_of_stream_limit(added, now.name) }
}

proof fn still_lacks(before: Service, now: Service, labels: [Label]) {
  require gain_no_old_term(labels, before.dictionary, now.dictionary),
    identical(now.streams, before.streams),
    before.lacks(labels)
  claim now.lacks(labels)

  prove every _, stream in now.streams { not is_set_for(now.dictionary, stream.terms, labels) } by {
    if is_set_for(now.dictionary, stream.terms, labels) {
      old_set_gains_nothing(before.dictionary, now.dictionary, stream.terms, labels)
    }
  }
}

// Whether there's room for a stream with this number and this set, and none has either.
spec fn Service.is_new(self, number: u32, terms: [Term]) -> Bool {
  @stream_count < @max_streams
    and not @has(number)
    and is_set(@dictionary, terms)
    and every _, stream in @streams {
      not is_same_set(stream.terms, terms) and not is_same_set(terms, stream.terms)
    }
}

spec fn Service.adds(self, before: Service, number: u32, stream: Stream) -> Bool {
  @dictionary.extends(before.dictionary)
    and @dictionary.has_same_terms(before.dictionary)
    and @stream_count == before.stream_count + 1
    and identical(@streams, before.streams.with_entry(number, stream))
}

proof fn is_another_set(service: Service, set: [Term], labels: [Label]) {
  require service.lacks(labels),
    is_set(service.dictionary, set),
    is_set_for(service.dictionary, set, labels)
  claim every _, stream in service.streams {
    not is_same_set(stream.terms, set) and not is_same_set(set, stream.terms)
  }

  finds_its_set(service, set, labels)
}

spec fn is_in_order(labels: [Label]) -> Bool {
  every j in 0..labels.size {
    every i in 0..j { labels[i].name <= labels[j].name and labels[i] != labels[j] }
  }
}

spec fn Service.terms_of(self, stream: StreamId) -> [Term] {
  @streams.get(u32(stream))?.terms else []
}

spec fn Service.term_as_shown(self, term: Term) -> StreamLabel {
  opaque
  StreamLabel { name: @dictionary.name_text(term), value: @dictionary.terms.label_of(term)?.value }
}

proof fn terms_show_the_entry(service: Service, stream: StreamId, entry: [Label]) {
  spec terms = service.terms_of(stream)

  require service.holds(u32(stream), entry)

  claim every label in entry {
    any term in terms { service.term_as_shown(term) == service.as_shown(label) }
  }

  claim every term in terms {
    any label in entry { service.term_as_shown(term) == service.as_shown(label) }
  }

  prove every label in entry {
    if service.dictionary.term_for(label) is some(term) {
      service.term_as_shown(term) == service.as_shown(label)
    }
  }
}

proof fn shows_every_entry(service: Service, stream: StreamId, shown: [StreamLabel]) {
  spec terms = service.terms_of(stream)

  require every label in shown {
    any term in terms { service.term_as_shown(term) == label }
  }

  require every term in terms { shown.has(service.term_as_shown(term)) }

  claim every entry: List<Label> {
    if service.holds(u32(stream), entry) { service.shows(shown, entry) }
  } by {
    if service.holds(u32(stream), entry) { terms_show_the_entry(service, stream, entry) }
  }
}

pub proof fn stream_explains_its_folds(service: Service, number: u32, entry: [Label]) {
  require service.holds(number, entry)
  claim every label in entry { service.keeps_value(label) or service.is_folding(label.name) } by {
    dictionaries.folded_value_has_a_cause(service.dictionary, label)
  }

  claim service.stream_count == service.max_streams or service.takes_values_with_room(entry)
}

proof fn set_leaves_no_room_unused(service: Service, set: [Term], entry: [Label]) {
  require is_set_for(service.dictionary, set, entry)
  claim service.stream_count == service.max_streams or service.takes_values_with_room(entry)
}

proof fn known_code_adds_nothing(service: Service, labels: [Label], code: Code) {
  require service.have_code(labels, code)
  claim service.reports_runaways(service, labels, [], [], is_turned_away: true)

  known_labels_add_nothing(service.reported.runaways, labels, service.dictionary)
}

pub proof fn folding_is_no_runaway(service: Service, name: Str) {
  claim service.is_folding(name) or not service.has_value_alert(name)
  claim not (service.is_folding(name) and service.is_runaway(name))

  a_place_has_a_value(service.reported.runaways, name)
}

proof fn codes_are_kept(before: Service, now: Dictionary) {
  require now.keeps_terms(before.dictionary)
  claim every _, stream in before.streams {
    is_set(now, stream.terms)
      and code_of(now, stream.terms) == code_of(before.dictionary, stream.terms)
  } by {
    code_never_changes(before.dictionary, now, stream.terms)
  }
}

pub proof fn labels_are_kept(before: Service, now: Service) {
  require now.dictionary.keeps_terms(before.dictionary)
  require every number, stream in before.streams { now.streams.get(number) == stream }
  claim now.keeps_streams(before)

  prove every _, stream in before.streams {
    every term in stream.terms { now.term_as_shown(term) == before.term_as_shown(term) }
  }
}

pub proof fn members_are_its_streams(service: Service) {
  claim service.members.all_distinct(member => member.number)
  claim every member in service.members { service.bookmark_of(member.number) == member.bookmark }
  claim every number: u32 {
    if service.has(number) {
      any member in service.members { member.number == number }
    }
  }
}

// Whether it has just these streams of another's, and nothing else but its name, limits and
// marks.
spec fn Service.has_only(self, members: [Member], other: Service) -> Bool {
  @name == other.name
    and @catch_all == other.catch_all
    and @limits() == other.limits()
    and @has_same_marks(other)
    and @stream_count == members.size
    and @vacancies.size() == 0
    and not @reported.has_stream_alert
    and (every number: u32 {
      @has(number) == any member in members { member.number == number }
    })
    and every number: u32 {
      if @has(number) { @keeps_stream(number, other) }
    }
}

spec fn Service.uses_every_term(self) -> Bool {
  every term: Term {
    if @dictionary.terms.has(term) {
      any _, stream in @streams { stream.terms.has(term) }
    }
  }
}

proof fn used_terms_are_no_leftovers(service: Service) {
  require service.uses_every_term()
  claim service.has_no_leftovers()

  prove every number, stream in service.streams {
    every term in stream.terms { service.has_label(number, service.term_as_shown(term)) }
  }

  prove every term: Term {
    if service.dictionary.terms.has(term) {
      any number: u32 { service.has_label(number, service.term_as_shown(term)) }
    }
  }
}

pub proof fn retiring_adds_no_value(before: Service, now: Service, counts: Counts) {
  require now.retires(before, counts), now.has_no_leftovers()
  claim every name: Str { now.values_taken(name) <= before.values_taken(name) } by {
    prove every label: Label {
      if now.has_value(label) { before.has_value(label) }
    }

    dictionaries.fewer_values_count_less(before.dictionary, now.dictionary, name)
  }
}

spec fn are_terms_for(dictionary: Dictionary, terms: [Term], labels: [StreamLabel]) -> Bool {
  terms.size == labels.size and every at, term in terms {
    dictionary.terms.has(term)
      and dictionary.name_text(term) == labels[at].name
      and dictionary.terms.label_of(term)?.value == labels[at].value
  }
}

proof fn shown_names_differ(service: Service, terms: [Term]) {
  spec known = service.dictionary.terms

  require is_set(service.dictionary, terms)

  claim every a in terms {
    every b in terms {
      (service.term_as_shown(a).name == service.term_as_shown(b).name)
        == (known.name_id_of(a) == known.name_id_of(b))
    }
  }

  claim terms.all_distinct(term => known.name_id_of(term))
}

// No other stream has the same labels as this one.
proof fn streams_differ(service: Service, number: u32, labels: [StreamLabel]) {
  require service.has(number), service.has_just(number, labels)
  claim every other: u32 {
    if service.has(other) and service.has_just(other, labels) { other == number }
  } by {
    if service.has(other) and service.has_just(other, labels) {
      labels_tell_the_terms(service, number, other)
      labels_tell_the_terms(service, other, number)
      prove is_same_set(service.terms_of(StreamId(number)), service.terms_of(StreamId(other)))
    }
  }
}

proof fn labels_tell_the_terms(service: Service, a: u32, b: u32) {
  spec some_terms = service.terms_of(StreamId(a))
  spec more_terms = service.terms_of(StreamId(b))

  require service.has(a), service.has(b)
  require every label: StreamLabel {
    if service.has_label(a, label) { service.has_label(b, label) }
  }

  claim every term in some_terms { more_terms.has(term) } by {
    prove service.has_label(a, service.term_as_shown(term))
    prove every other in more_terms {
      if service.term_as_shown(other) == service.term_as_shown(term) { other == term }
    } by {
      dictionaries.text_tells_the_term(service.dictionary, term, other)
    }
  }
}

proof fn other_labels_are_another_set(service: Service, terms: [Term], labels: [StreamLabel]) {
  require are_terms_for(service.dictionary, terms, labels)
  require every other: u32 {
    if service.has(other) { not service.has_just(other, labels) }
  }

  claim every number, stream in service.streams {
    not is_same_set(stream.terms, terms) and not is_same_set(terms, stream.terms)
  } by {
    prove every at, term in terms { service.term_as_shown(term) == labels[at] }
    if same_members(stream.terms, terms) { prove service.has_just(number, labels) }
  }
}

// A stream holds an entry with none folded just if it has those labels and none of them is marked.
pub proof fn exact_labels_are_held(service: Service, number: u32, entry: [Label]) {
  spec dictionary = service.dictionary
  spec terms = service.terms_of(StreamId(number))
  spec is_unmarked = every label in entry { not service.is_marked(label.name) }

  claim (service.has_exactly(number, entry) and is_unmarked)
    == (service.holds(number, entry) and every label in entry { service.keeps_value(label) })

  if service.holds(number, entry) { terms_show_the_entry(service, StreamId(number), entry) }
  if service.has_exactly(number, entry) and is_unmarked {
    prove every label in entry {
      any term in terms { dictionary.terms.label_of(term) == label }
    } by {
      prove service.has_label(number, StreamLabel { name: label.name, value: label.value })
    }

    prove every term in terms {
      any label in entry { dictionary.terms.label_of(term) == label }
    } by {
      prove service.has_label(number, service.term_as_shown(term))
    }

    shown_names_differ(service, terms)
    prove not has_conflict(entry)
    prove is_set_for(dictionary, terms, entry)
  }
}

pub proof fn shown_entry_is_held(
  service: Service,
  number: u32,
  shown: [StreamLabel],
  entry: [Label],
) {
  spec dictionary = service.dictionary
  spec terms = service.terms_of(StreamId(number))

  require service.stream_count == service.max_streams,
    service.has(number),
    service.has_just(number, shown)
  require not has_conflict(entry), service.shows(shown, entry)

  claim service.holds(number, entry)

  prove every term in terms {
    every label in entry {
      if service.term_as_shown(term) == service.as_shown(label) {
        dictionary.term_for(label) == term
      }
    }
  } by {
    dictionaries.closed_text_tells_the_term(dictionary, term, label)
  }

  prove every label in entry {
    any term in terms { dictionary.term_for(label) == term }
  } by {
    prove service.has_label(number, service.as_shown(label))
  }

  prove every term in terms {
    any label in entry { dictionary.term_for(label) == term }
  } by {
    prove service.has_label(number, service.term_as_shown(term))
  }
}
