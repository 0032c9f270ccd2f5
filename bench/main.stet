// Times `record` on entries of six labels, beside the usual way of sorting the labels, joining them
// and looking the result up in a Map.

import labelsets { Label, Limits, Registry }
import random

const entry_count = 2_000_000
const labels_per_entry = 6
const levels: List<Text> = ["debug", "info", "warn", "error"]

fn main() {
  pods = List.filled_by(500, n => "checkout-7d9f8b6c5d-{n.zero_pad(5)}")
  requests = List.filled_by(entry_count, n => "{n}")
  roomy = Limits { streams: entry_count }

  compare("2,000 known streams", traffic(pods, requests[..1]), roomy)
  compare("the same, shuffled", traffic(pods, requests[..1], is_shuffled: true), roomy)
  compare("nearly a million known streams", traffic(pods, requests[..500]), roomy)
  runaway = traffic(pods, requests)
  compare("a runaway label, folded", runaway, Limits {})
  compare("a runaway label, in the catch-all", runaway, Limits { streams: 100 })
}

// Returns all of the entries' labels, end to end.
fn traffic(pods: [Text], requests: [Text], is_shuffled: Bool = false) -> List<Label> {
  var rng = random.new(1), labels = List<Label>()
  for n in 0..entry_count {
    var entry = [
      Label { name: "cluster", value: "production" },
      Label { name: "namespace", value: "shop" },
      Label { name: "region", value: "eu-west-1" },
      Label { name: "level", value: levels[rng.below(levels.size)] },
      Label { name: "pod", value: pods[rng.below(pods.size)] },
      Label { name: "request", value: requests[n % requests.size] },
    ]

    if is_shuffled { rng.shuffle(edit entry) }
    labels.extend(entry)
  }

  labels
}

fn compare(title: Str, labels: [Label], limits: Limits) {
  var registry = Registry.new(Random.bytes(8).load_le64(0))
  service = registry.add_service("checkout", limits)
  fast = time(labels, entry => { _ = registry.record(service, entry) })

  var counts = Map<Text, Int>()
  plain = time(labels, entry => {
    var key = ""
    for label in entry.sorted_by(label => label.name) { key.add("{label.name}={label.value}\n") }
    counts.increment(key)
  })

  Console.print(title)
  Console.print("  registry: {fast}, {registry.stream_count()} streams")
  Console.print("  Map:      {plain}, {counts.size} streams")
}

// The first pass makes the streams, and the later ones only recognize them.
fn time(labels: [Label], record: fn([Label])) -> Text {
  var nanoseconds = List<Int>()
  for _ in 0..4 {
    start = Clock.monotonic()
    for entry in labels.chunks(labels_per_entry) { record(entry) }
    nanoseconds.push((Clock.monotonic() - start).micros() * 1000 / entry_count)
  }

  "{nanoseconds[0]} ns an entry at first, then {nanoseconds[1..].sorted()[1]} ns"
}
