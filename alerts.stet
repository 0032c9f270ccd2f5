// What the registry tells the operators.

import codec

pub type Problem =
  // An entry gave this label two different values, and went to the service's catch-all stream.
  | conflicting_values(label: Text)

pub data Alert { service: Text, problem: Problem }

Alert is Shown {
  fn text(self) -> Text {
    what = match @problem {
      :conflicting_values(label) =>
        "an entry gave label {quoted(label)} two values, so it went to the catch-all stream"
    }

    "service {quoted(@service)}: {what}"
  }
}

// Names come from log entries, so they mustn't be able to add a line to an alert.
fn quoted(name: Str) -> Text { "\"{codec.escape_bytes(name)}\"" }
