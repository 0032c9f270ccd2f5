// The terms in which a service's claims are stated. None of this runs.

part of service

// Streams and their labels.

// Whether this is one of the service's streams, other than its catch-all.
pub spec fn Service.has(self, number: u32) -> Bool { @streams.has(number) }

pub spec fn Service.bookmark_of(self, number: u32) -> Bookmark? { @streams.get(number)?.bookmark }

// Whether these list each stream once, with its bookmark.
spec fn are_members(members: [Member], streams: SpecMap<u32, Stream>) -> Bool {
  opaque
  members.all_distinct(member => member.number)
    and (every member in members { streams.get(member.number)?.bookmark == member.bookmark })
    and every number, stream in streams {
      members.has(Member { number, bookmark: stream.bookmark })
    }
}

// Whether this is one of a stream's labels.
pub spec fn Service.has_label(self, number: u32, label: StreamLabel) -> Bool {
  opaque
  @streams.get(number) is some(stream)
    and any term in stream.terms { @term_as_shown(term) == label }
}

pub spec fn Service.has_folded_label(self, number: u32) -> Bool {
  any label: StreamLabel { @has_label(number, label) and label.value is none }
}

// Whether these are all of a stream's labels.
pub spec fn Service.has_just(self, number: u32, labels: [StreamLabel]) -> Bool {
  every label: StreamLabel { @has_label(number, label) == labels.has(label) }
}

// Whether a stream has just these labels, with none folded.
pub spec fn Service.has_exactly(self, number: u32, labels: [Label]) -> Bool {
  @has(number) and every label: StreamLabel {
    @has_label(number, label)
      == (label.value is some(value) and labels.has(Label { name: label.name, value }))
  }
}

// Whether a stream's labels are an entry's, without the values that are folded.
pub spec fn Service.shows(self, shown: [StreamLabel], entry: [Label]) -> Bool {
  (every label in entry { shown.has(@as_shown(label)) }) and every label in shown {
    any own in entry { @as_shown(own) == label }
  }
}

pub spec fn Service.as_shown(self, label: Label) -> StreamLabel {
  StreamLabel { name: label.name, value: if @keeps_value(label) { label.value } else { none } }
}

// Values and marks.

// Whether this value is one of those that its label has taken.
pub spec fn Service.has_value(self, label: Label) -> Bool { @dictionary.has_value(label) }

// Whether it is, and its label isn't marked, so that it isn't folded.
pub spec fn Service.keeps_value(self, label: Label) -> Bool { @dictionary.keeps_value(label) }

pub spec fn Service.values_taken(self, label: Str) -> Int { @dictionary.values_taken(label) }

// Whether some stream has this label folded.
pub spec fn Service.is_folding(self, label: Str) -> Bool { @dictionary.is_folding(label) }

pub spec fn Service.is_marked(self, label: Str) -> Bool { @dictionary.marks.has(label) }

// Whether an entry's stream has this label folded, for this cause.
pub spec fn Service.folds(self, labels: [Label], name: Str, cause: Cause) -> Bool {
  any label in labels {
    label.name == name and @dictionary.why_folded(label) == cause
  }
}

// Whether each of these values has been taken, unless its label is at its limit or marked.
pub spec fn Service.takes_values_with_room(self, labels: [Label]) -> Bool {
  every label in labels {
    @has_value(label) or @dictionary.is_at_limit_or_marked(label.name)
  }
}

// Whether each label that was at its limit still is, and so is each that has begun to fold without
// a mark.
pub spec fn Service.reaches_limit_before_folding(self, before: Service) -> Bool {
  @dictionary.reaches_limit_before_folding(before.dictionary)
}

pub spec fn Service.has_same_marks(self, before: Service) -> Bool {
  identical(@dictionary.marks, before.dictionary.marks)
}

// Whether it has an earlier one's marks, and each marked label has just the values that it had.
pub spec fn Service.honors_marks(self, before: Service) -> Bool {
  @dictionary.honors_marks(before.dictionary)
}

// Whether this label is marked or not, as given, and it has an earlier one's other marks, limits,
// streams and values.
pub spec fn Service.sets_mark(self, before: Service, label: Str, is_marked: Bool) -> Bool {
  (every name: Str {
    @is_marked(name) == if name == label { is_marked } else { before.is_marked(name) }
  })
    and @limits() == before.limits()
    and identical(@streams, before.streams)
    and @stream_count == before.stream_count
    and identical(@vacancies, before.vacancies)
    and @dictionary.has_same_terms(before.dictionary)
    and @keeps_streams(before)
}

// Where an entry belongs, and what a lookup says of that.

// Whether this stream has these labels, apart from any values that are folded.
pub spec fn Service.holds(self, number: u32, labels: [Label]) -> Bool {
  @streams.get(number) is some(stream) and is_set_for(@dictionary, stream.terms, labels)
}

pub spec fn Service.lacks(self, labels: [Label]) -> Bool {
  every _, stream in @streams { not is_set_for(@dictionary, stream.terms, labels) }
}

// Whether an entry with these labels belongs in this stream, and needs no new one.
pub spec fn Service.is_home(self, stream: StreamId, labels: [Label]) -> Bool {
  @holds(u32(stream), labels)
    or (stream == @catch_all
      and @lacks(labels)
      and (@stream_count == @max_streams or has_conflict(labels)))
}

// Whether these labels repeat no name, and have this packed Code.
pub spec fn Service.have_code(self, labels: [Label], code: Code) -> Bool {
  terms = terms_for(@dictionary, labels)
  knows_all(@dictionary, labels)
    and is_set(@dictionary, terms)
    and code_of(@dictionary, terms) == code
    and code.is_packed()
}

// Whether each label that `steady` remembers has the Code that this service gives it, and no alert
// is due for it.
pub spec fn Service.agrees_with(self, steady: Steady) -> Bool {
  every at in 0..max_positions {
    every label: Label {
      if steady.remembers(at, label) {
        @dictionary.term_for(label) is some(term)
          and @dictionary.terms.code_of(term) == steady.codes[at]
          and not @is_due(label)
      }
    }
  }
}

pub spec fn Service.bears_out(self, recognition: Recognition, labels: [Label]) -> Bool {
  match recognition {
    :known(stream) => @holds(u32(stream), labels) and not @has_due(labels)
    :due(stream) => @holds(u32(stream), labels) and @has_due(labels)
    :new_set(code) => @lacks(labels) and @have_code(labels, code) and not @has_due(labels)
    :unknown => @lacks(labels)
  }
}

// What recording an entry can change.

// Whether it has the same streams and terms.
pub spec fn Service.stores_the_same(self, before: Service) -> Bool {
  identical(@streams, before.streams)
    and identical(@dictionary, before.dictionary)
    and @stream_count == before.stream_count
    and identical(@vacancies, before.vacancies)
}

// Whether this has all of an earlier one's streams and terms.
pub spec fn Service.extends(self, before: Service) -> Bool {
  @dictionary.extends(before.dictionary)
    and every number, stream in before.streams { @streams.get(number) == stream }
}

// Whether this can be what an earlier one has become. It only grows while it has room.
pub spec fn Service.follows(self, before: Service) -> Bool {
  @name == before.name
    and @catch_all == before.catch_all
    and @limits() == before.limits()
    and (@stores_the_same(before)
      or (before.stream_count < before.max_streams and @extends(before)))
}

// Whether it has this stream of an earlier one's, with the same labels.
pub spec fn Service.keeps_stream(self, number: u32, before: Service) -> Bool {
  @has(number)
    and every label: StreamLabel { @has_label(number, label) == before.has_label(number, label) }
}

pub spec fn Service.keeps_streams(self, before: Service) -> Bool {
  every number: u32 {
    if before.has(number) { @keeps_stream(number, before) }
  }
}

// Whether every entry that had a home in an earlier one has the same home here.
pub spec fn Service.keeps_homes(self, before: Service) -> Bool {
  opaque
  every stream: StreamId {
    every labels: List<Label> {
      if before.is_home(stream, labels) { @is_home(stream, labels) }
    }
  }
}

// Whether this number is no longer vacant, if it was, and the other vacant ones still are.
pub spec fn Service.fills_vacancy(self, before: Service, number: u32) -> Bool {
  @vacancies.size() == max(before.vacancies.size() - 1, 0) and every other: u32 {
    @vacancies.has(other) == (before.vacancies.has(other) and other != number)
  }
}

// Whether there's room for a stream with these labels, none has them, and it can take this number.
spec fn Service.can_add(self, labels: [Label], number: u32) -> Bool {
  @stream_count < @max_streams
    and @lacks(labels)
    and not @has(number)
    and (@vacancies.lowest() is not some(lowest) or lowest == number)
}

// Whether an entry that no stream has can have this fate.
spec fn Service.allows(self, fate: Fate, labels: [Label], known_code: Code?) -> Bool {
  gets_stream = @stream_count < @max_streams and not has_conflict(labels)
  match fate {
    :stream_with_code(code) => gets_stream and known_code == code
    :stream_with_labels(sorted) =>
      gets_stream and same_labels(labels, sorted) and sorted.all_distinct(label => label.name)
    :conflict(_) => has_conflict(labels)
    :no_room =>
      @stream_count == @max_streams and (@reported.has_stream_alert or not has_conflict(labels))
  }
}

// Whether this is an earlier one with one more stream, which holds these labels.
pub spec fn Service.gives_stream(
  self,
  before: Service,
  labels: [Label],
  number: u32,
  bookmark: Bookmark,
) -> Bool {
  @stream_count == before.stream_count + 1
    and @extends(before)
    and @fills_vacancy(before, number)
    and @bookmark_of(number) == bookmark
    and @holds(number, labels)
    and @takes_values_with_room(labels)
    and @reaches_limit_before_folding(before)
    and every other: u32 { @has(other) == (before.has(other) or other == number) }
}

// Retiring.

pub spec fn Service.is_idle(self, number: u32, counts: Counts) -> Bool {
  @has(number) and counts.recent(number) == 0
}

// Whether this is an earlier one without its idle streams, whose numbers are now vacant.
pub spec fn Service.retires(self, before: Service, counts: Counts) -> Bool {
  @name == before.name
    and @catch_all == before.catch_all
    and @limits() == before.limits()
    and @has_same_marks(before)
    and @number_count() == before.number_count()
    and every number: u32 {
      @has(number) == (before.has(number) and not before.is_idle(number, counts))
        and @vacancies.has(number)
          == (before.vacancies.has(number) or before.is_idle(number, counts))
        and if @has(number) { @keeps_stream(number, before) }
    }
}

// Whether each value that counts, and each label that's folding, is in some stream.
pub spec fn Service.has_no_leftovers(self) -> Bool {
  (every label: Label {
    if @has_value(label) {
      any number: u32 {
        @has_label(number, StreamLabel { name: label.name, value: label.value })
      }
    }
  })
    and every name: Str {
      if @is_folding(name) {
        any number: u32 { @has_label(number, StreamLabel { name, value: none }) }
      }
    }
}

// The alerts that it remembers.

pub spec fn Service.has_value_alert(self, label: Str) -> Bool {
  @reported.has_value_alert(label, @dictionary)
}

pub spec fn Service.has_stream_alert(self) -> Bool { @reported.has_stream_alert }

pub spec fn Service.is_runaway(self, label: Str) -> Bool {
  @reported.runaways.is_runaway(label, @dictionary)
}

// Whether an entry that goes to a stream with this label has to raise an alert.
pub spec fn Service.is_due(self, label: Label) -> Bool { @reported.lacks_alert(label, @dictionary) }

pub spec fn Service.has_due(self, labels: [Label]) -> Bool {
  any label in labels { @is_due(label) }
}

pub spec fn Service.has_reported_the_same(self, before: Service) -> Bool {
  identical(@reported, before.reported)
}

pub spec fn Service.changes_only_reported(self, before: Service) -> Bool {
  identical(self, Service { ..before, reported: @reported })
}

// Whether it remembers no alert, and has counted nothing toward a runaway alert.
pub spec fn Service.remembers_nothing(self) -> Bool { @reported.is_empty() }

// Whether each value alert or stream alert that it remembers is among these.
pub spec fn Service.remembers_only(self, alerts: [Alert]) -> Bool {
  (not @reported.has_stream_alert or tells_of_stream_limit(alerts, @name)) and every label: Str {
    if @has_value_alert(label) { tells_of_value_limit(alerts, @name, label) }
  }
}

// Whether all that it remembers is an earlier one's value alerts, for labels that are still
// folding.
pub spec fn Service.keeps_only_value_alerts(self, before: Service) -> Bool {
  @reported.has_only_value_alerts() and every label: Str {
    @has_value_alert(label) == (before.has_value_alert(label) and @is_folding(label))
  }
}

// Whether this is an earlier one that has only forgotten its conflict alert.
pub spec fn Service.forgets_only_conflict(self, before: Service) -> Bool {
  @changes_only_reported(before) and @reported.forgets_only_conflict(before.reported)
}

// The alerts that an entry raises.

// Whether an entry has raised just the alerts that it should, and the service remembers them.
// `alerts` has those after the `earlier` ones.
pub spec fn Service.reports_entry(
  self,
  before: Service,
  labels: [Label],
  alerts: [Alert],
  earlier: [Alert],
  is_turned_away: Bool,
) -> Bool {
  @reports_value_limits(before, labels, alerts, earlier, is_turned_away)
    and @reports_streams_and_conflicts(before, labels, alerts, earlier, is_turned_away)
    and @reports_runaways(before, labels, alerts, earlier, is_turned_away)
}

// Whether there's one more alert for each label whose value alert it has begun to remember, and no
// more for any other label or service.
pub spec fn Service.reports_new_values(
  self,
  before: Service,
  alerts: [Alert],
  earlier: [Alert],
) -> Bool {
  earlier.is_prefix_of(alerts)
    and (every at in earlier.size..alerts.size { alerts[at].service == @name })
    and every label: Str {
      count_value_alerts(alerts, @name, label)
        == count_value_alerts(earlier, @name, label)
          + Int(@has_value_alert(label) and not before.has_value_alert(label))
    }
}

// Whether the labels that get a value alert are just those that the value limit folds in an entry's
// stream, apart from any whose alert was remembered.
pub spec fn Service.reports_value_limits(
  self,
  before: Service,
  labels: [Label],
  alerts: [Alert],
  earlier: [Alert],
  is_turned_away: Bool,
) -> Bool {
  @reports_new_values(before, alerts, earlier) and every name: Str {
    @has_value_alert(name)
      == (before.has_value_alert(name)
        or (not is_turned_away and @folds(labels, name, :value_limit)))
  }
}

// Whether the operators hear, once for each reason, why an entry went to the catch-all or was
// folded for lack of streams. The stream limit is never blamed for a conflict, since no limit would
// give that entry a stream.
pub spec fn Service.reports_streams_and_conflicts(
  self,
  before: Service,
  labels: [Label],
  alerts: [Alert],
  earlier: [Alert],
  is_turned_away: Bool,
) -> Bool {
  is_folded = any label in labels { @dictionary.why_folded(label) == :stream_limit }
  runs_out = (is_turned_away or is_folded)
    and not has_conflict(labels)
    and not before.reported.has_stream_alert
  conflicts = has_conflict(labels)
    and not before.reported.has_conflict_alert
    and not before.reported.has_stream_alert
  count_stream_alerts(alerts) == count_stream_alerts(earlier) + Int(runs_out)
    and count_conflict_alerts(alerts) == count_conflict_alerts(earlier) + Int(conflicts)
    and @reported.has_stream_alert == (before.reported.has_stream_alert or runs_out)
    and @reported.has_conflict_alert == (before.reported.has_conflict_alert or conflicts)
}

// Whether an entry's values are counted just if it's turned away to the catch-all with or after the
// stream alert, and there's one more alert for each label that has run away, and none for any
// other.
pub spec fn Service.reports_runaways(
  self,
  before: Service,
  labels: [Label],
  alerts: [Alert],
  earlier: [Alert],
  is_turned_away: Bool,
) -> Bool {
  (if is_turned_away and @reported.has_stream_alert {
    @reported.runaways.adds(before.reported.runaways, labels, @dictionary)
  } else {
    identical(@reported.runaways, before.reported.runaways)
  })
    and runaways_come_last(alerts, earlier.size, min(@limits().values_per_label, @limits().streams))
    and every label: Str {
      count_runaway_alerts(alerts, label)
          == count_runaway_alerts(earlier, label)
            + Int(@is_runaway(label))
            - Int(before.is_runaway(label))
        and (@is_runaway(label) or not before.is_runaway(label))
    }
}
