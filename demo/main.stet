// Two services log side by side. Then a release of one puts a request number in a label.

import labelsets { Label, Limits, Registry, StreamId }

fn main() {
  var registry = Registry.new(Random.bytes(8).load_le64(0))
  checkout = registry.add_service("checkout", Limits { values_per_label: 3 })
  mail = registry.add_service("mail")

  for n in 0..100_000 {
    level = Label { name: "level", value: if n % 10 == 0 { "error" } else { "info" } }
    _ = registry.record(mail, [level])
    if n < 1000 {
      _ = registry.record(checkout, [level])
    } else {
      request = "{n}"
      _ = registry.record(checkout, [Label { name: "request", value: request }, level])
    }

    for alert in registry.take_alerts() { Console.print("alert: {alert}") }
  }

  for number in 0..registry.stream_count() {
    stream = StreamId(number)
    Console.print(
      "stream {number}: {describe(registry, stream)}, entries: {registry.entry_count(stream)}"
    )
  }
}

fn describe(registry: Registry, stream: StreamId) -> Text {
  service = registry.service_of(stream)
  name = registry.service_name(service)
  if stream == registry.catch_all(service) { return "{name} (catch-all)" }

  labels = registry.labels_of(stream).map(label => "{label.name}={label.value else "(folded)"}")
  "{name} {labels.join(" ")}"
}
