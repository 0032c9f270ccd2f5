// Stream numbers and services. The other rules each have a file in tests/, which sees the package
// as its users do, apart from the three names that this file lends it.

import random
import ./tables/hash { colliding_hasher }
import ./tests/helpers { Shorthand, limits_for }
import ./tests/traffic { random_entry, random_limits, record_entry }

// A registry in which every hash collides.
pub fn colliding_registry() -> Registry { Registry { hasher: colliding_hasher() } }

pub const batch_limit = max_batch_size

// The alerts that `take_alerts` would return, without taking them.
pub fn waiting_alerts(registry: Registry) -> [Alert] { registry.alerts }

// Stream numbers.

test "label order never affects the stream number" {
  orders = [
    "a=1 b=2 c=3", "a=1 c=3 b=2", "b=2 a=1 c=3", "b=2 c=3 a=1", "c=3 a=1 b=2", "c=3 b=2 a=1",
  ]
  var registry = Registry.new(1)
  shop = registry.add_service("shop")
  stream = registry.log(shop, orders[each(0..6)])
  for order in orders { expect registry.log(shop, order) == stream }
  expect registry.show(stream) == "a=1 b=2 c=3" and registry.entry_count(stream) == 7
}

test "different sets get different numbers, with no gaps" {
  var registry = Registry.new(1)
  shop = registry.add_service("shop")
  first = Int(registry.log(shop, "a=1 b=2"))
  for at, line in ["a=2 b=1", "a=1", "a=1 b=2 c=3", "a=1 b=", "=1", "A=1", "a=é", ""] {
    stream = registry.log(shop, line)
    expect Int(stream) == first + at + 1 and registry.show(stream) == line
    expect registry.log(shop, line) == stream
  }

  expect registry.stream_count() == first + 9
}

test "a label that's repeated exactly counts once" {
  var registry = Registry.new(1)
  shop = registry.add_service("shop")
  stream = registry.log(shop, "a=1 b=2 a=1")
  expect registry.log(shop, "a=1 b=2") == stream and registry.log(shop, "b=2 b=2 a=1") == stream
  expect registry.show(stream) == "a=1 b=2" and registry.value_count(shop, "a") == 1
}

test "an entry with no labels isn't mistaken for overflow" {
  var registry = Registry.new(1)
  shop = registry.add_service("shop")
  expect not registry.is_overflow(registry.log(shop, ""))
  expect registry.is_overflow(registry.catch_all(shop))
}

test "an entry that's sent again, shuffled, gets its old number" (seed: u64) {
  var rng = random.new(seed), registry = Registry.new(seed)
  _ = registry.add_service("0", random_limits(edit rng, values_below: 6, streams_below: 60))
  var entries = List.filled_by(100, _ => random_entry(edit rng, 1))
  streams = entries.map(entry => record_entry(edit registry, entry))
  for at, edit entry in entries {
    rng.shuffle(edit entry.labels)
    expect record_entry(edit registry, entry) == streams[at]
  }

  expect List.filled_by(registry.stream_count(), n => registry.entry_count(StreamId(n))).sum()
    == 200
}

// Services and their allowances.

test "a service is found by its name, which can't be taken twice" {
  var registry = Registry.new(1)
  shop = registry.add_service("shop")
  expect registry.find_service("shop") == shop and registry.find_service("mail") is none
  expect registry.service_name(shop) == "shop"
  expect registry.add_service("shop") fails :name_taken
}

test "each service has its own streams, and its own count of a label's values" {
  var registry = Registry.new(1)
  shop = registry.add_service("shop")
  mail = registry.add_service("mail")
  for line in ["pod=a", "pod=b", "pod=a level=info"] { _ = registry.log(shop, line) }
  stream = registry.log(mail, "pod=a")
  expect stream != registry.log(shop, "pod=a") and registry.service_of(stream) == mail
  expect registry.value_count(shop, "pod") == 2 and registry.value_count(mail, "pod") == 1
  expect registry.value_count(mail, "level") == 0
}

test "a service that has used up its allowance leaves all of another's" {
  var registry = Registry.new(1)
  limits = limits_for(5, 5)
  shop = registry.add_service("shop", limits)
  mail = registry.add_service("mail", limits)
  for n in 0..100 { _ = registry.log(shop, "request={n}") }
  for n in 50..55 {
    expect registry.show(registry.log(mail, "request={n}")) == "request={n}"
  }

  expect registry.take_alerts().map(alert => alert.service) == ["shop", "shop"]
}

test "a service's entries land as they would if it were alone" (seed: u64) {
  var rng = random.new(seed), crowded = Registry.new(seed)
  limits = random_limits(edit rng, values_below: 6, streams_below: 40)
  for name in ["0", "1", "2"] { _ = crowded.add_service(name, limits) }
  var alone = Registry.new(0)
  _ = alone.add_service("0", limits)
  for _ in 0..150 {
    entry = random_entry(edit rng, 3)
    stream = record_entry(edit crowded, entry)
    if entry.service == 0 {
      twin = record_entry(edit alone, entry)
      expect crowded.labels_of(stream) == alone.labels_of(twin)
      expect crowded.entry_count(stream) == alone.entry_count(twin)
    }
  }
}

test "a service is refused unless there are numbers for all of its allowance" {
  var registry = Registry.new(1)
  _ = registry.add_service("shop", limits_for(streams: (1 << 32) - 11))
  expect registry.add_service("mail", limits_for(streams: 10)) fails :out_of_stream_numbers
  expect registry.find_service("mail") is none and registry.stream_count() == 1
  expect registry.add_service("mail", limits_for(streams: 9)) succeeds
  expect registry.add_service("post", limits_for(streams: 0)) fails :out_of_stream_numbers
}

test "operators can see how close each label and service is to its limit" {
  var registry = Registry.new(1)
  shop = registry.add_service("shop", limits_for(values: 3))
  mail = registry.add_service("mail")
  for n in 0..9 {
    _ = registry.log(shop, "request={n} level={n % 2} pod={n % 3}")
  }

  expect registry.label_usage(shop) == [
    LabelUsage { name: "pod", value_count: 3, is_folding: false },
    LabelUsage { name: "request", value_count: 3, is_folding: true },
    LabelUsage { name: "level", value_count: 2, is_folding: false },
  ]

  expect registry.streams_used(shop) == 9 and registry.streams_used(mail) == 0
  expect registry.label_usage(mail).is_empty() and registry.service_count() == 2
}
