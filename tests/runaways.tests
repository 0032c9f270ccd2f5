// The runaway alert, which names a label that goes on taking values in a full service.

import random
import ../labelsets { Problem, Registry }
import ./helpers { Shorthand, limits_for, numbered_labels }
import ./traffic { random_entry, random_limits, record_entry }

test "a runaway label is named, though it only got the last of its service's streams" {
  var registry = Registry.new(1)
  shop = registry.add_service("shop")
  for pod in 0..600 {
    for route in 0..16 { _ = registry.log(shop, "pod={pod} route={route}") }
  }

  var raised = List<(Int, Text)>()
  for n in 1..=100_000 {
    _ = registry.log(shop, "pod=0 route=0 request={n}")
    for text in registry.alert_texts() { raised.push((n, text)) }
  }

  full = `service "shop": it has reached its limit of 10000 streams, so new ones go to the`
    + ` catch-all stream; of its 3 labels, "pod" has the most values`
  runaway = `service "shop": label "request" has had more than 1000 values, and its new ones go to`
    + " the catch-all stream"
  expect raised == [(401, full), (1001, runaway)]
  expect registry.streams_used(shop) == 10_000 and registry.value_count(shop, "request") == 400
  expect registry.entry_count(registry.catch_all(shop)) == 99_600
}

test "a label runs away at the stream limit, if that's the smaller one" {
  var registry = Registry.new(1)
  shop = registry.add_service("shop", limits_for(1000, 6))
  registry.log_quietly(shop, ["pod=a", "pod=b", "pod=c", "pod=d"])
  registry.log_quietly(shop, [1, 2].map(n => "pod=a request={n}"))
  expect registry.outcome(shop, "pod=a request=3") == (0, [:too_many_streams("pod", 6, 2)])
  registry.log_quietly(shop, [4, 5, 6].map(n => "pod=a request={n}"))
  expect registry.outcome(shop, "pod=a request=7") == (0, [:runaway_label("request", 6)])
  registry.log_quietly(shop, [8, 9, 10, 11].map(n => "pod=a request={n}"))
}

test "a service that was already full counts each value once, and uses no allowance for it" {
  var registry = Registry.new(1)
  shop = registry.add_service("shop", limits_for(3, 3))
  registry.log_quietly(shop, ["pod=a", "pod=b", "pod=c"])
  expect registry.outcome(shop, "request=1") == (0, [:too_many_streams("pod", 3, 1)])
  registry.log_quietly(shop, [1, 2, 3, 1, 3].map(n => "request={n}"))
  expect registry.outcome(shop, "request=4") == (0, [:runaway_label("request", 3)])
  expect registry.value_count(shop, "request") == 0 and registry.streams_used(shop) == 3
  expect registry.label_usage(shop).map(label => label.name) == ["pod"]
}

test "values that streams have aren't counted again, and runaways come in order of name" {
  var registry = Registry.new(1)
  shop = registry.add_service("shop", limits_for(2, 3))
  registry.log_quietly(shop, ["pod=a level=info", "pod=b level=info", "pod=a level=error"])
  expect registry.outcome(shop, "pod=b level=error") == (0, [:too_many_streams("level", 3, 2)])
  registry.log_quietly(shop, List.filled(99, Text("pod=b level=error")))

  line = each("pod=c level=warn", "level=warn pod=c")
  expect registry.outcome(shop, line) == (0, [:runaway_label("level", 2), :runaway_label("pod", 2)])
}

test "a label that has had its value alert gets no runaway alert" {
  var registry = Registry.new(1)
  shop = registry.add_service("shop", limits_for(2, 3))
  registry.log_quietly(shop, ["request=1", "request=2"])
  expect registry.outcome(shop, "request=3") == (3, [:too_many_values("request", 2)])
  expect registry.outcome(shop, "pod=a request=4") == (0, [:too_many_streams("request", 3, 1)])
  registry.log_quietly(shop, List.filled_by(96, n => "pod=a request={n + 5}"))
}

test "conflicting values are counted, but only after the stream alert" {
  var registry = Registry.new(1)
  shop = registry.add_service("shop", limits_for(2, 2))
  registry.log_quietly(shop, ["pod=a", "pod=b"])
  expect registry.outcome(shop, "user=1 user=2") == (0, [:conflicting_values("user")])
  expect registry.outcome(shop, "user=3") == (0, [:too_many_streams("pod", 2, 1)])
  expect registry.outcome(shop, "user=4 user=5") == (0, [:runaway_label("user", 2)])
}

test "a fold's stream alert starts the count for runaways, and silences conflicts" {
  var registry = Registry.new(1)
  shop = registry.add_service("shop", limits_for(1, 2))
  others = numbered_labels(each(0, 40, 130))
  expect registry.log_all(shop, ["pod=a {others}", "pod=b {others}"]) == [1, 2]
  registry.set_limits(shop, limits_for(5, 2))
  _ = registry.take_alerts()
  expect registry.outcome(shop, "pod=c {others}") is (2, [:too_many_streams(_, 2, _)])

  // No conflict alert follows a stream alert, and the conflicting values are counted.
  expect registry.outcome(shop, "user=1 user=2") == (0, [])
  expect registry.retire(shop).is_empty()
  expect registry.outcome(shop, "user=3 user=1") == (0, [:runaway_label("user", 2)])
}

test "retiring a stream restarts the runaway count" {
  var registry = Registry.new(1)
  shop = registry.add_service("shop", limits_for(3, 4))
  stream_alert = Problem.too_many_streams("pod", 4, 2)
  expect registry.log_all(shop, ["pod=a", "pod=b", "pod=c", "request=1"]) == [1, 2, 3, 4]
  expect registry.problems().is_empty()
  expect registry.outcome(shop, "request=2") == (0, [stream_alert])
  expect registry.outcome(shop, "request=3") == (0, [])

  expect registry.retire(shop).is_empty()
  expect registry.log_all(shop, ["pod=a", "pod=b", "pod=c"]) == [1, 2, 3]
  expect registry.retire(shop) == [(4, "request=1", 1)]

  expect registry.outcome(shop, "request=4") == (4, [])
  expect registry.outcome(shop, "request=5") == (0, [stream_alert])
  expect registry.outcome(shop, "request=6") == (0, [])
  expect registry.outcome(shop, "request=7") == (0, [:runaway_label("request", 3)])
}

test "each service has 32 places, and the last goes to the label that sorts first" {
  var registry = Registry.new(1)
  limits = limits_for(5, 1)
  shop = registry.add_service("shop", limits)
  registry.log_quietly(shop, ["pod=a"])
  expect registry.outcome(shop, "n1=x") == (0, [:too_many_streams("pod", 1, 1)])
  registry.log_quietly(shop, List.filled_by(30, n => "n{n + 2}=x"))
  registry.log_quietly(shop, [each("z=1 y=1", "y=1 z=1"), "z=2"])
  expect registry.outcome(shop, "y=2") == (0, [:runaway_label("y", 1)])

  // The alert doesn't free y's place.
  registry.log_quietly(shop, ["z=3", "z=4", "y=3", "y=4"])

  cart = registry.add_service("cart", limits)
  registry.log_quietly(cart, ["z=1"])
  expect registry.outcome(cart, "z=2")
    == (2, [:too_many_streams("z", 1, 1), :runaway_label("z", 1)])
}

test "a marked label isn't given a place, and raises no runaway alert" {
  var registry = Registry.new(1)
  shop = registry.add_service("shop", limits_for(5, 1))
  registry.mark_label(shop, "a")
  registry.log_quietly(shop, ["pod=a"])
  expect registry.outcome(shop, "a=0 n0=x") == (0, [:too_many_streams("pod", 1, 1)])
  registry.log_quietly(shop, List.filled_by(30, n => "a={n + 1} n{n + 1}=x") + ["a=x z=1"])
  expect registry.outcome(shop, "a=y z=2") == (0, [:runaway_label("z", 1)])
}

test "a label that's marked after it got a place keeps it, but is counted no further" {
  var registry = Registry.new(1)
  shop = registry.add_service("shop", limits_for(5, 1))
  registry.log_quietly(shop, ["pod=a"])
  expect registry.outcome(shop, "n0=x") == (0, [:too_many_streams("pod", 1, 1)])
  registry.log_quietly(shop, List.filled_by(31, n => "n{n + 1}=x"))
  registry.mark_label(shop, "n0")
  registry.log_quietly(shop, ["n0=y", "n0=z", "z=1", "z=2"])
  expect registry.outcome(shop, "n1=y") == (0, [:runaway_label("n1", 1)])
}

// This doesn't use the model, so it doesn't share its reading of the rules.
test "a label with endless values is named once, however full its service was" (seed: u64) {
  var rng = random.new(seed), registry = Registry.new(seed)
  limits = random_limits(edit rng, values_below: 12, streams_below: 25)
  _ = registry.add_service("0", limits)
  var entries = List.filled_by(rng.below(40), _ => random_entry(edit rng, 1))
  for n in 0..100 {
    var entry = random_entry(edit rng, 1)
    entry.labels.push(("request", "{n}"))
    entries.push(entry)
  }

  for entry in entries { _ = record_entry(edit registry, entry) }
  blamed = registry.problems().filter_map(problem => match problem {
    :too_many_values(name, limit) | :runaway_label(name, limit) => (name, limit)
    else => none
  })

  expect blamed.count(label => label.0 == "request") == 1

  // No innocent label is named with it.
  sent = Set.of(entries.flat_map(entry => entry.labels))
  for (name, limit) in blamed {
    expect sent.count(label => label.0 == name) > limit
    expect limit == limits.values_per_label or limit == limits.streams
  }
}
