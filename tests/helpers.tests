// What the tests of the public calls share. They write an entry as a line, such as "pod=a zone=x",
// and a folded value as *.

import ../labelsets {
  Label, Limits, Problem, Registry, RetiredStream, ServiceId, StreamId, waiting_alerts,
}

pub fn parse(line: Str) -> List<Label> {
  line.words().map(word => {
    (name, value) = word.cut('=')
    Label { name, value: value else panic("a label needs an =") }
  })
}

const defaults = Limits {}

// The tests write all limits this way: values, and then streams.
pub fn limits_for(
  values: Size = defaults.values_per_label,
  streams: Size = defaults.streams,
) -> Limits {
  Limits { values_per_label: values, streams }
}

pub fn numbered_labels(count: Int) -> Text { List.filled_by(count, n => "label-{n}=1").join(" ") }

// A retired stream's number, labels and entry count.
pub fn show_retired(retired: RetiredStream) -> (Int, Text, Int) {
  labels = retired.labels.map(label => "{label.name}={label.value else "*"}").join(" ")
  (Int(retired.stream), labels, retired.entry_count)
}

// This is a trait because a test file's own methods can't be shared with another.
pub trait Shorthand {
  log(edit self, service: ServiceId, line: Str) -> StreamId

  // Records some entries, and returns their stream numbers. Any alerts are left waiting.
  log_all(edit self, service: ServiceId, lines: [Text]) -> List<Int>

  // Records some entries, and expects that no alert is then waiting.
  log_quietly(edit self, service: ServiceId, lines: [Text])

  // Records an entry, and returns its stream number with the alerts that are then waiting.
  outcome(edit self, service: ServiceId, line: Str) -> (Int, List<Problem>)
  problems(edit self) -> List<Problem>
  alert_texts(edit self) -> List<Text>
  show(self, stream: StreamId) -> Text
  retire(edit self, service: ServiceId) -> List<(Int, Text, Int)>
}

pub Registry is Shorthand {
  fn log(edit self, service: ServiceId, line: Str) -> StreamId { @record(service, parse(line)) }

  fn log_all(edit self, service: ServiceId, lines: [Text]) -> List<Int> {
    lines.map(line => Int(@log(service, line)))
  }

  fn log_quietly(edit self, service: ServiceId, lines: [Text]) {
    _ = @log_all(service, lines)
    expect @problems().is_empty()
  }

  fn outcome(edit self, service: ServiceId, line: Str) -> (Int, List<Problem>) {
    stream = @log(service, line)
    expect waiting_alerts(self).all(alert => alert.service == @service_name(service))
    (Int(stream), @problems())
  }

  fn problems(edit self) -> List<Problem> { @take_alerts().map(alert => alert.problem) }

  fn alert_texts(edit self) -> List<Text> { @take_alerts().map(alert => "{alert}") }

  fn show(self, stream: StreamId) -> Text {
    @labels_of(stream).map(label => "{label.name}={label.value else "*"}").join(" ")
  }

  fn retire(edit self, service: ServiceId) -> List<(Int, Text, Int)> {
    @retire_idle(service).map(show_retired)
  }
}
