// What the registry tells the operators.

pub type Problem =
  // This label was given one value more than its limit. Its new values are folded while it stays
  // at that limit.
  | too_many_values(label: Text, limit: Size)
  // The service needed one stream more than its limit. While it stays full, new label sets are
  // folded into a stream that it has, or else go to its catch-all. `label` is the one with the most
  // values, if it has any labels. If label_count is huge, it's the names that ran away.
  | too_many_streams(label: Text?, limit: Size, label_count: Size)
  // An entry gave this label two different values, and went to the service's catch-all stream.
  | conflicting_values(label: Text)
  // This label has had more than `limit` values, in a full service's streams and its catch-all
  // together. The limit is the smaller of the service's two.
  | runaway_label(label: Text, limit: Size)

pub data Alert { service: Text, problem: Problem }

Alert is Shown {
  fn text(self) -> LogLine {
    what: LogLine = match @problem {
      :too_many_values(label, limit) =>
        "label {quoted(label)} has reached its limit of {limit} values, so new ones are folded"
      :too_many_streams(label, limit, label_count) => {
        full: LogLine =
          "it has reached its limit of {limit} streams, so new ones go to the catch-all stream"
        if label is some(widest) {
          "{full}; of its {label_count} labels, {quoted(widest)} has the most values"
        } else {
          full
        }
      }
      :conflicting_values(label) =>
        "an entry gave label {quoted(label)} two values, so it went to the catch-all stream"
      :runaway_label(label, limit) => {
        count: LogLine = "label {quoted(label)} has had more than {limit} values"
        "{count}, and its new ones go to the catch-all stream"
      }
    }

    "service {quoted(@service)}: {what}"
  }
}

// Names come from log entries, so they mustn't be able to add a line to an alert. A LogLine escapes
// what's unsafe in a text, and always quotes one that comes first.
pub fn quoted(name: Str) -> LogLine { "{name}" }

// How many of these alerts say that this label of this service is being folded.
pub spec fn count_value_alerts(alerts: [Alert], service: Str, label: Str) -> Int {
  alerts.count(
    alert => alert.service == service
      and alert.problem is :too_many_values(name, _)
      and name == label
  )
}

pub spec fn count_stream_alerts(alerts: [Alert]) -> Int {
  alerts.count(alert => alert.problem is :too_many_streams(_, _, _))
}

pub spec fn tells_of_value_limit(alerts: [Alert], service: Str, label: Str) -> Bool {
  any alert in alerts {
    alert.service == service and alert.problem is :too_many_values(name, _) and name == label
  }
}

pub spec fn tells_of_stream_limit(alerts: [Alert], service: Str) -> Bool {
  any alert in alerts {
    alert.service == service and alert.problem is :too_many_streams(_, _, _)
  }
}

pub spec fn count_conflict_alerts(alerts: [Alert]) -> Int {
  alerts.count(alert => alert.problem is :conflicting_values(_))
}

// How many of these alerts say that this label has run away.
pub spec fn count_runaway_alerts(alerts: [Alert], label: Str) -> Int {
  alerts.count(alert => alert.problem is :runaway_label(name, _) and name == label)
}

// Whether the runaway alerts from this position on give this limit, and come last, in order of
// name.
pub spec fn runaways_come_last(alerts: [Alert], from: Int, limit: Int) -> Bool {
  every at, alert in alerts {
    if at >= from and alert.problem is :runaway_label(name, given) {
      given == limit and every later in at + 1..alerts.size {
        alerts[later].problem is :runaway_label(other, _) and name < other
      }
    }
  }
}

// Whether these have no runaway alerts besides those of some earlier ones.
pub spec fn adds_no_runaway(alerts: [Alert], earlier: [Alert]) -> Bool {
  (every label: Str {
    count_runaway_alerts(alerts, label) == count_runaway_alerts(earlier, label)
  }) and every at in earlier.size..alerts.size { alerts[at].problem is not :runaway_label(_, _) }
}
