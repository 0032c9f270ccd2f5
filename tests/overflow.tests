// Where an entry goes when it's over a limit or has conflicting values.

import ../labelsets { Registry, StreamId }
import ./helpers { Shorthand, limits_for }

// The value limit.

test "a runaway label is folded, and established streams keep their numbers" {
  var registry = Registry.new(1)
  shop = registry.add_service("shop", limits_for(values: 3))
  established = [0, 1, 2].map(n => registry.log(shop, "level=info request={n}"))
  expect registry.problems().is_empty()

  folded = registry.log(shop, "level=info request=3")
  for n in 4..1000 {
    expect registry.log(shop, "request={n} level=info") == folded
  }

  expect registry.show(folded) == "level=info request=*" and registry.is_overflow(folded)
  expect registry.entry_count(folded) == 997 and registry.value_count(shop, "request") == 3
  for n, stream in established {
    expect registry.log(shop, "level=info request={n}") == stream
    expect not registry.is_overflow(stream)
  }

  expect registry.alert_texts()
    == [`service "shop": label "request" has reached its limit of 3 values, so new ones are folded`]
}

test "other labels, and the old values of one at its limit, still make new streams" {
  var registry = Registry.new(1)
  shop = registry.add_service("shop", limits_for(values: 2))
  for n in 0..5 { _ = registry.log(shop, "level=info request={n}") }
  expect registry.show(registry.log(shop, "level=error request=9")) == "level=error request=*"
  expect registry.show(registry.log(shop, "level=error request=1")) == "level=error request=1"
  expect registry.problems().size == 1
}

test "two labels that run away together are both named" {
  var registry = Registry.new(1)
  shop = registry.add_service("shop", limits_for(values: 1))
  for n in 0..5 { _ = registry.log(shop, "trace={n} request={n}") }
  expect registry.problems() == [:too_many_values("request", 1), :too_many_values("trace", 1)]
}

// The stream limit.

test "labels that multiply past the stream limit go to the catch-all" {
  var registry = Registry.new(1)
  shop = registry.add_service("shop", limits_for(streams: 6))
  lines = List.filled_by(6, n => "level={n % 2} user={n / 2}")
  established = lines.map(line => registry.log(shop, line))
  expect registry.problems().is_empty()

  // The entry that's turned away doesn't even have the label that's named.
  for line in ["level=0", "level=2 user=0", "pod=a", ""] {
    expect registry.log(shop, line) == registry.catch_all(shop)
  }

  expect lines.map(line => registry.log(shop, line)) == established
  expect registry.stream_count() == 7 and registry.value_count(shop, "level") == 2
  expect registry.alert_texts() == [
    `service "shop": it has reached its limit of 6 streams, so new ones go to the catch-all stream`
      + `; of its 2 labels, "user" has the most values`,
  ]
}

test "a request number in a label's name is contained too" {
  var registry = Registry.new(1)
  shop = registry.add_service("shop", limits_for(streams: 50))
  for n in 0..1000 { _ = registry.log(shop, "request_{n}=yes") }
  expect registry.stream_count() == 51
  expect registry.problems() == [:too_many_streams("request_0", 50, 50)]
}

test "a service with no allowance has only its catch-all" {
  var registry = Registry.new(1)
  shop = registry.add_service("shop", limits_for(streams: 0))
  expect registry.log(shop, "a=1") == registry.catch_all(shop)
  expect registry.alert_texts() == [
    `service "shop": it has reached its limit of 0 streams, so new ones go to the catch-all stream`,
    `service "shop": label "a" has had more than 0 values, and its new ones go to the catch-all`
      + " stream",
  ]
}

test "a full service folds a value that has room, if that gives a stream that it has, and says why" {
  var registry = Registry.new(1)
  shop = registry.add_service("shop", limits_for(2, 3))
  expect registry.log_all(shop, ["pod=a", "pod=b"]) == [1, 2] and registry.problems().is_empty()
  expect registry.outcome(shop, "pod=c") == (3, [:too_many_values("pod", 2)])
  expect registry.show(StreamId(3)) == "pod=*"

  registry.set_limits(shop, limits_for(5, 3))
  expect registry.outcome(shop, "pod=c") == (3, [:too_many_streams("pod", 3, 1)])
  expect registry.outcome(shop, "pod=d") == (3, [])
  registry.set_limits(shop, limits_for(5, 4))
  expect registry.outcome(shop, "pod=c") == (4, [])
  expect registry.outcome(shop, "pod=d") == (3, [:too_many_streams("pod", 4, 1)])
  expect registry.entry_count(StreamId(3)) == 4

  expect registry.outcome(shop, "pod=a level=info") == (0, [])
  expect registry.log_all(shop, ["pod=d pod=e", "pod=d pod=d"]) == [0, 3]
}

// Conflicting values.

test "an entry that gives a label two values goes to the catch-all, in either order" {
  var registry = Registry.new(1)
  shop = registry.add_service("shop")
  for line in ["a=1 b=1", "a=1 b=2"] { _ = registry.log(shop, line) }
  for line in ["a=1 b=1 b=2", "b=2 a=1 b=1", "c=1 c=2"] {
    expect registry.log(shop, line) == registry.catch_all(shop)
  }

  expect registry.entry_count(registry.catch_all(shop)) == 3
  expect registry.value_count(shop, "c") == 0
  expect registry.alert_texts()
    == [`service "shop": an entry gave label "b" two values, so it went to the catch-all stream`]
  expect registry.problems().is_empty()
}

test "two values of a folded label still conflict, and one that's repeated doesn't" {
  var registry = Registry.new(1)
  shop = registry.add_service("shop", limits_for(values: 0))
  folded = registry.log(shop, "a=1")
  expect registry.log(shop, "a=2 a=2") == folded
  expect registry.log(shop, "a=2 a=3") == registry.catch_all(shop)
}

test "a conflict in a service that's exactly full isn't blamed on the stream limit" {
  var registry = Registry.new(1)
  shop = registry.add_service("shop", limits_for(streams: 2))
  for line in ["pod=a", "pod=b", "pod=a level=info level=INFO"] { _ = registry.log(shop, line) }
  expect registry.problems() == [:conflicting_values("level")]

  // The stream alert is still there for the entry that does need another stream.
  expect registry.log(shop, "pod=c") == registry.catch_all(shop)
  expect registry.problems() == [:too_many_streams("pod", 2, 1), :runaway_label("pod", 2)]
}
