// Compares the registry with the plain model, on several kinds of traffic.

import random
import ../labelsets { batch_limit }
import ./helpers { limits_for }
import ./traffic { Entry, crowded_labels, random_entry, random_limits }
import ./twins as side_by_side { Twins }

// Short entries that often overlap.

test "it agrees with the plain model, even if every hash collides" (seed: u64, collides: Bool) {
  var rng = random.new(seed), twins = Twins.new(seed, [], collides)
  for step in 0..180 {
    if step % 40 == 0 and step < 120 {
      twins.add_service(random_limits(edit rng, values_below: 6, streams_below: 40))
    }

    twins.record(random_entry(edit rng, twins.service_count()))
  }

  twins.expect_same_state()
}

test "it agrees with the plain model while services recover" (seed: u64, collides: Bool) {
  var rng = random.new(seed)
  services = List.filled_by(2, _ => random_limits(edit rng, values_below: 4, streams_below: 12))
  var twins = Twins.new(seed, services, collides)
  for _ in 0..30 {
    // An entry is often sent again just after the call, in what would have been the same batch.
    entries = List.filled_by(rng.below(6), _ => random_entry(edit rng, 2))
    for entry in entries { twins.record(entry) }
    twins.recover(edit rng)
    for entry in entries.last_items(rng.below(3)).reversed() { twins.record(entry) }
  }

  twins.expect_same_state()
}

test "it agrees with the plain model while marks come and go" (seed: u64, collides: Bool) {
  var rng = random.new(seed)
  services = List.filled_by(2, _ => random_limits(edit rng))
  var twins = Twins.new(seed, services, collides)
  for _ in 0..100 {
    entry = random_entry(edit rng, 2)
    if rng.below(2) == 0 { twins.record(entry) }
    match rng.below(8) {
      0 => twins.recover(edit rng)
      1..=3 => twins.mark_or_lift(edit rng, entry)
      else => continue
    }

    twins.record(entry)
  }

  twins.expect_same_state()
}

// Batches of similar entries.

// Texts of every size that a lookup might treat differently. Some differ only in one byte, or in a
// zero at their end.
fn awkward_text(edit rng: random.Rng) -> Text {
  sizes = [0, 1, 2, 8, 31, 32, 33, 63, 64, 65, 100]
  size = sizes[rng.below(sizes.size)]
  at = rng.below(size + 1)
  if at == size { return "\0".repeat(size) }
  "a".repeat(at) + "b" + "a".repeat(size - at - 1)
}

// Changes a sender's entry for its next one. Most of it usually stays as it was.
fn next_entry(edit rng: random.Rng, edit entry: Entry, values: [Text]) {
  if entry.labels.is_empty() { return }
  at = rng.below(entry.labels.size)
  value = values[rng.below(values.size)]
  match rng.below(12) {
    0 => rng.shuffle(edit entry.labels)
    1 => { _ = entry.labels.remove(at) }
    2 => entry.labels.push(entry.labels[at])
    3 => entry.labels.insert(at, (value, value))
    4 => entry.labels[at].0 = value
    5..=8 => entry.labels[at].1 = value
    else => {}
  }
}

fn expect_batches_agree(
  seed: u64,
  collides: Bool,
  max_labels: Int,
  batch_count: Int,
  recovers: Bool = false,
  marks: Bool = false,
) {
  var rng = random.new(seed)
  services = List.filled_by(2, _ => random_limits(edit rng, values_below: 9, streams_below: 50))
  var twins = Twins.new(seed, services, collides)
  values = List.filled_by(6, _ => awkward_text(edit rng))
  senders = List.filled_by(3, _ => {
    List.filled_by(rng.below(max_labels + 1), n => ("label-{n}", values[rng.below(values.size)]))
  })

  for _ in 0..batch_count {
    var entry = Entry { service: rng.below(2), labels: senders[rng.below(senders.size)] }
    for _ in 0..rng.below(10) {
      twins.record(entry)
      if recovers and rng.below(4) == 0 { twins.recover(edit rng) }

      if marks and rng.below(2) == 0 { twins.mark_or_lift(edit rng, entry) }

      next_entry(edit rng, edit entry, values)
    }
  }

  twins.expect_same_state()
}

test "it agrees with the plain model on batches of similar entries" (seed: u64, collides: Bool) {
  expect_batches_agree(seed, collides, max_labels: 8, batch_count: 25)
}

test "it agrees with the plain model when calls interrupt those batches" (
  seed: u64,
  collides: Bool,
) {
  expect_batches_agree(seed, collides, max_labels: 8, batch_count: 15, recovers: true)
}

test "it agrees with the plain model when marks interrupt those batches" (seed: u64) {
  expect_batches_agree(seed, false, max_labels: 4, batch_count: 15, recovers: true, marks: true)
}

fn pod_entry(edit rng: random.Rng, pod: Int, request: Int?) -> Entry {
  var labels: List<(Text, Text)> = [
    ("cluster", "production"),
    ("level", if rng.below(5) == 0 { "error" } else { "info" }),
    ("pod", "checkout-7d9f8b6c5d-{pod.zero_pad(5)}"),
    ("app_kubernetes_io_version", "1.{pod % 2}"),
    ("status", "{200 + 300 * rng.below(2)}"),
    ("filename", "/var/log/pods/shop_checkout-7d9f8b6c5d-{pod.zero_pad(5)}/server/0.log"),
  ]

  if request is some(number) { labels.push(("request", number.zero_pad(36))) }
  if pod == 0 { rng.shuffle(edit labels) }
  Entry { service: pod % 2, labels }
}

test "it agrees with the plain model on an ingester's traffic" {
  var rng = random.new(1)
  var twins = Twins.new(1, [20, 40].map(streams => limits_for(5, streams)))

  // One batch is longer than the registry's own. The last ones have a runaway label.
  for batch, size in [1, 30, 5, batch_limit + 10, 20, 20, 2, 40, 40, 40, 40] {
    for _ in 0..size {
      entry = pod_entry(edit rng, batch % 5, if batch >= 7 { rng.below(1_000_000) } else { none })
      twins.record(entry)
    }
  }

  expect twins.plain.warnings.size == 3
  twins.expect_same_state()
}

// Sets that are too large to pack.

// Each new value takes one of the bits that sets are packed into, so these run out of them.
test "it agrees with the plain model on short entries from a service with many names" {
  var rng = random.new(u64(each(0..4)))
  var twins = Twins.new(1, [limits_for(2, 90)], each(false, true))
  var entries = List<Entry>()
  for _ in 0..100 {
    labels = List.filled_by(3, _ => ("label-{rng.below(110)}", "{rng.below(4)}"))
    entries.push(Entry { service: 0, labels })
    var entry = entries[rng.below(entries.size)]
    for _ in 0..2 {
      twins.record(entry)
      entry = entries[entries.size - 1]
    }
  }

  for edit entry in entries {
    rng.shuffle(edit entry.labels)
    entry.labels.push(entry.labels[0])
    twins.record(entry)
  }

  twins.expect_same_state()
}

test "it agrees with the plain model on entries with many labels" {
  expect_batches_agree(u64(each(0..12)), each(false, true), max_labels: 140, batch_count: 7)
}

test "it agrees with the plain model when streams with many labels come and go" {
  seed = u64(each(0..8))
  expect_batches_agree(seed, each(false, true), max_labels: 140, batch_count: 7, recovers: true)
}

test "it agrees with the plain model when some of those many labels are marked" {
  seed = u64(each(0..8))
  expect_batches_agree(seed, false, max_labels: 140, batch_count: 7, recovers: true, marks: true)
}

// More labels than a service has places for.

fn expect_crowds_agree(seed: u64, marks: Bool) {
  var rng = random.new(seed)
  services = List.filled_by(2, _ => random_limits(edit rng, values_below: 4, streams_below: 6))
  var twins = Twins.new(seed, services)
  for _ in 0..70 {
    labels = crowded_labels(edit rng)
    entry = Entry { service: rng.below(2), labels }
    if marks and rng.below(4) == 0 { twins.mark_or_lift(edit rng, entry) }

    twins.record(entry)
  }

  twins.expect_same_state()
}

test "it agrees with the plain model when there are more labels than places" (seed: u64) {
  expect_crowds_agree(seed, marks: false)
}

test "it agrees with the plain model when some of those labels are marked" (seed: u64) {
  expect_crowds_agree(seed, marks: true)
}
