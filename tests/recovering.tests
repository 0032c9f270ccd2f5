// Retiring idle streams and changing limits. The alerts after those are in alerts.tests.

import random
import ../labelsets { LabelUsage, Registry, StreamId }
import ./helpers { Shorthand, limits_for, show_retired }
import ./traffic { Entry, Mix, make_call, random_call, random_entry, random_limits, record_entry }

// Retiring.

test "idle streams are retired, and only their own service reuses their numbers" {
  var registry = Registry.new(1)
  shop = registry.add_service("shop", limits_for(10, 10))
  cart = registry.add_service("cart", limits_for(10, 10))
  expect registry.log_all(shop, ["pod=a", "pod=a", "pod=b", "pod=c zone=x"]) == [2, 2, 3, 4]
  expect registry.log_all(cart, ["pod=a"]) == [5]
  expect registry.retire(shop).is_empty()

  _ = registry.log(shop, "pod=b")
  retired = registry.retire_idle(shop)
  expected: List<(Int, Text, Int)> = [(2, "pod=a", 2), (4, "pod=c zone=x", 1)]
  expect retired.map(show_retired) == expected
  for number in 0..6 {
    expect registry.is_vacant(StreamId(number)) == (number is 2 | 4)
  }

  for stream in [StreamId(2), StreamId(4)] {
    expect registry.service_of(stream) == shop and not registry.is_overflow(stream)
    expect registry.labels_of(stream).is_empty() and registry.entry_count(stream) == 0
  }

  expect registry.stream_count() == 6 and registry.streams_used(shop) == 1
  expect registry.label_usage(shop)
    == [LabelUsage { name: "pod", value_count: 1, is_folding: false }]

  expect registry.log_all(cart, ["pod=z"]) == [6]
  expect registry.log_all(shop, ["pod=c zone=x", "pod=d", "pod=e"]) == [2, 4, 7]
  expect registry.entry_count(StreamId(2)) == 1 and not registry.is_vacant(StreamId(2))
  expect retired.map(show_retired) == expected and registry.problems().is_empty()
}

test "changing limits, marking and lifting don't affect which streams are idle" {
  var registry = Registry.new(1)
  shop = registry.add_service("shop", limits_for(10, 10))
  expect registry.log_all(shop, ["pod=a", "pod=b"]) == [1, 2] and registry.retire(shop).is_empty()
  expect registry.log_all(shop, ["pod=b"]) == [2]
  registry.set_limits(shop, limits_for(20, 20))
  registry.mark_label(shop, "pod")
  registry.lift_mark(shop, "pod")
  expect registry.retire(shop) == [(1, "pod=a", 1)]
  expect registry.entry_count(StreamId(2)) == 2 and registry.problems().is_empty()
}

test "a service that a bad release filled recovers once its streams are retired" {
  var registry = Registry.new(1)
  shop = registry.add_service("shop")
  for request in 1..=2000 {
    for pod in 0..12 { _ = registry.log(shop, "request={request} pod=bad-{pod}") }
  }

  expect registry.problems()
    == [:too_many_streams("request", 10_000, 2), :runaway_label("request", 1000)]
  expect registry.retire(shop).is_empty()

  healthy = List.filled_by(12, pod => "pod=good-{pod}")
  expect healthy.all(line => registry.log(shop, line) == StreamId(0))
  expect registry.retire_idle(shop).size == 10_000
  for at, line in healthy { expect registry.log(shop, line) == StreamId(at + 1) }

  expect registry.entry_count(StreamId(0)) == 14_012 and registry.stream_count() == 10_001
  expect registry.label_usage(shop)
    == [LabelUsage { name: "pod", value_count: 12, is_folding: false }]
  expect registry.problems().is_empty()
}

// Changing limits.

test "limits can't go below what's used, and only a real change lets the stream alert come again" {
  var registry = Registry.new(1)
  shop = registry.add_service("shop", limits_for(5, 3))
  _ = registry.log_all(shop, ["pod=a level=info", "pod=b level=warn", "pod=c level=info"])
  expect registry.set_limits(shop, limits_for(1, 2)) fails :too_few_streams
  expect registry.set_limits(shop, limits_for(1, 3)) fails :too_few_values("level")
  expect registry.limits_of(shop) == limits_for(5, 3)

  for (values, is_raised) in [(3, true), (3, false), (4, true)] {
    registry.set_limits(shop, limits_for(values, 3))
    expect registry.limits_of(shop) == limits_for(values, 3)
    expect registry.log_all(shop, ["pod=a level=warn"]) == [0]
    expect registry.problems() == if is_raised { [:too_many_streams("pod", 3, 2)] } else { [] }
  }
}

test "a change of limits gives back stream numbers, or is refused if there aren't enough" {
  var registry = Registry.new(1)
  shop = registry.add_service("shop", limits_for(5, 3))
  _ = registry.log(shop, "pod=a")
  cart = registry.add_service("cart", limits_for(5, (1 << 32) - 5))
  expect registry.set_limits(shop, limits_for(0, 4)) fails :too_few_values("pod")
  expect registry.set_limits(shop, limits_for(5, each(4, 1 << 56))) fails :out_of_stream_numbers
  registry.set_limits(cart, limits_for(5, (1 << 32) - 6))
  expect registry.set_limits(shop, limits_for(5, 4)) succeeds
  expect registry.add_service("mail", limits_for(5, 0)) fails :out_of_stream_numbers
}

test "vacant numbers count toward the 2^32, whatever their service's limit" {
  var registry = Registry.new(1)
  shop = registry.add_service("shop", limits_for(5, 3))
  _ = registry.log_all(shop, ["pod=a", "pod=b", "pod=c"])
  for _ in 0..2 { _ = registry.retire(shop) }
  expect [1, 2, 3].all(number => registry.is_vacant(StreamId(number)))

  registry.set_limits(shop, limits_for(5, 1))
  expect registry.add_service("cart", limits_for(5, 4_294_967_292)) fails :out_of_stream_numbers
  expect registry.add_service("cart", limits_for(5, 4_294_967_291)) succeeds
  expect registry.set_limits(shop, limits_for(5, 4)) fails :out_of_stream_numbers
  expect registry.set_limits(shop, limits_for(5, 3)) succeeds
  expect registry.log_all(shop, ["pod=x"]) == [1] and registry.problems().is_empty()
}

// The rest draw their input, and don't use the model, so they don't share its reading of the rules.

test "no entry is lost, and no stream changes or is retired while it's in use" (seed: u64) {
  var rng = random.new(seed), registry = Registry.new(seed)
  shop = registry.add_service("0", random_limits(edit rng))
  var live = Map<StreamId, Text>(), uncounted = 0
  for _ in 0..20 {
    var in_use = Set<StreamId>()
    for _ in 0..rng.below(8) {
      call = random_call(edit rng, [(:any_limits, 1), (:nothing, 5)], registry, shop)
      _ = make_call(edit registry, shop, call)

      stream = record_entry(edit registry, random_entry(edit rng, 1))
      expect live.get_or_insert(stream, registry.show(stream)) == registry.show(stream)
      in_use.add(stream)
      uncounted += 1
    }

    for retired in registry.retire_idle(shop) {
      expect not in_use.has(retired.stream)
      expect live.swap_remove(retired.stream) == show_retired(retired).1
      uncounted -= retired.entry_count
    }

    for stream, labels in live { expect registry.show(stream) == labels }
    expect live.keys().sum(stream => registry.entry_count(stream)) == uncounted
    expect registry.stream_count() <= 12
  }
}

test "after a service recovers, the same labels get the same number until its next call" (
  seed: u64,
) {
  var rng = random.new(seed), registry = Registry.new(seed)
  shop = registry.add_service("0", random_limits(edit rng))
  mail = registry.add_service("1", random_limits(edit rng))
  mix: Mix = [(:retire, 1), (:any_limits, 1)]
  for _ in 0..10 {
    _ = make_call(edit registry, shop, random_call(edit rng, mix, registry, shop))
    var entries = List.filled_by(rng.below(15), _ => random_entry(edit rng, 1))
    streams = entries.map(entry => record_entry(edit registry, entry))
    for at, edit entry in entries {
      _ = record_entry(edit registry, Entry { ..entry, service: 1 })
      _ = make_call(edit registry, mail, random_call(edit rng, mix, registry, mail))
      rng.shuffle(edit entry.labels)
      expect record_entry(edit registry, entry) == streams[at]
    }
  }
}
