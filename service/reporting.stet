// Raises a service's alerts. reported.stet remembers them, so that each comes once.

part of service

// Raises the alerts that are due for an entry whose stream was already there.
internal fn Service.report_folds(edit self, labels: [Label], edit alerts: List<Alert>) {
  proved require not @lacks(labels)
  claim @changes_only_reported(old self)
  claim @reports_entry(old self, labels, alerts, old alerts, is_turned_away: false)

  terms = sorted_labels(labels).filter_map(label => @dictionary.find(label))
  prove is_set_for(@dictionary, terms, labels)
  proof terms_tell_the_folds(self, terms, labels)
  proof set_leaves_no_room_unused(self, terms, labels)
  if terms.any(term => @dictionary.cause_of(term) == :stream_limit) {
    @report_stream_limit(edit alerts)
  }

  @report_values(terms, edit alerts)
  prove @reports_value_limits(old self, labels, alerts, old alerts, is_turned_away: false)
  prove @reports_streams_and_conflicts(old self, labels, alerts, old alerts, is_turned_away: false)
  prove adds_no_runaway(alerts, old alerts)
}

// Raises the value alerts that are due for an entry's terms, which are in order of name.
fn Service.report_values(edit self, terms: [Term], edit alerts: List<Alert>) {
  proved require has_all(@dictionary, terms)
  claim @changes_only_reported(old self) and @reported.changes_only_value_alerts(old @reported)
  claim @reports_new_values(old self, alerts, old alerts)
  claim every name: Str {
    @has_value_alert(name)
      == ((old self).has_value_alert(name) or @folds_term(terms, name, :value_limit))
  }

  claim count_stream_alerts(alerts) == count_stream_alerts(old alerts)
    and count_conflict_alerts(alerts) == count_conflict_alerts(old alerts)
    and adds_no_runaway(alerts, old alerts)

  for done, term in terms {
    invariant @changes_only_reported(old self)
      and @reported.changes_only_value_alerts(old @reported)
    invariant @reported.fits(@dictionary) and @reports_new_values(old self, alerts, old alerts)
    invariant every name: Str {
      @has_value_alert(name)
        == ((old self).has_value_alert(name) or @folds_term(terms[..done], name, :value_limit))
    }

    invariant count_stream_alerts(alerts) == count_stream_alerts(old alerts)
      and count_conflict_alerts(alerts) == count_conflict_alerts(old alerts)
      and adds_no_runaway(alerts, old alerts)

    proof reports.one_term_has_the_alert(@reported, term, @dictionary)
    if @dictionary.cause_of(term) != :value_limit { continue }
    if not @reported.note_value_limit(term) { continue }

    problem = Problem.too_many_values(@dictionary.name_of(term), @dictionary.max_values)
    alerts.push(Alert { service: @name, problem })
  }
}

// Raises the stream alert, unless the service remembers it.
inline fn Service.report_stream_limit(edit self, edit alerts: List<Alert>) {
  proved require @stream_count == @max_streams

  if @reported.note_stream_limit() { alerts.push(@stream_alert()) }
}

// The entry that found the service full may be innocent, so this looks at what filled it.
fn Service.stream_alert(self) -> Alert {
  claim result.service == @name and result.problem is :too_many_streams(_, _, _)

  usage = @label_usage()
  problem = Problem.too_many_streams(usage.first()?.name, @max_streams, usage.size)
  Alert { service: @name, problem }
}

// Raises the conflict alert, unless the service remembers it or the stream alert.
fn Service.report_conflict(edit self, name: Str, edit alerts: List<Alert>) {
  if @reported.note_conflict() {
    alerts.push(Alert { service: @name, problem: :conflicting_values(name) })
  }
}

// Counts the values of an entry that went to the catch-all, if the stream alert has been raised.
fn Service.report_runaways(edit self, labels: [Label], edit alerts: List<Alert>) {
  claim @changes_only_reported(old self) and @reported.changes_only_runaways(old @reported)
  claim @reports_runaways(old self, labels, alerts, old alerts, is_turned_away: true)
  claim @reports_new_values(old self, alerts, old alerts)
  claim count_stream_alerts(alerts) == count_stream_alerts(old alerts)
    and count_conflict_alerts(alerts) == count_conflict_alerts(old alerts)

  names = @reported.note_turned_away(labels, @dictionary)
  limit = @reported.runaways.limit
  for done, name in names {
    invariant alerts.size == old alerts.size + done and every at in old alerts.size..alerts.size {
      alerts[at].problem is :runaway_label(label, given)
        and label == names[at - old alerts.size]
        and given == limit
    }

    invariant every label: Str {
      count_runaway_alerts(alerts, label)
        == count_runaway_alerts(old alerts, label) + Int(names[..done].has(label))
    }

    alerts.push(Alert { service: @name, problem: :runaway_label(name, limit) })
  }
}

internal fn Service.forget_conflict(edit self) {
  claim @forgets_only_conflict(old self)

  @reported.forget_conflict()
}
