// What the registry tells the operators.

import codec

pub type Problem =
  // This label was given one value more than its limit. From now on, its new values are folded.
  | too_many_values(label: Text, limit: Size)
  // An entry gave this label two different values, and went to the service's catch-all stream.
  | conflicting_values(label: Text)

pub data Alert { service: Text, problem: Problem }

Alert is Shown {
  fn text(self) -> Text {
    what = match @problem {
      :too_many_values(label, limit) =>
        "label {quoted(label)} has reached its limit of {limit} values, so new ones are folded"
      :conflicting_values(label) =>
        "an entry gave label {quoted(label)} two values, so it went to the catch-all stream"
    }

    "service {quoted(@service)}: {what}"
  }
}

// Names come from log entries, so they mustn't be able to add a line to an alert.
fn quoted(name: Str) -> Text { "\"{codec.escape_bytes(name)}\"" }
