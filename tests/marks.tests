// Folding a label by hand. The alerts after a mark or a lift are in alerts.tests.

import random
import ../labelsets { LabelUsage, Registry, ServiceId, StreamId }
import ./helpers { Shorthand, limits_for }
import ./traffic {
  Entry, Mix, make_call, occasional_calls, random_call, random_entry, random_limits, record_entry,
  recurring_entries, sample_names,
}

test "a marked label is folded at once, with no alert, and only in its own service" {
  var registry = Registry.new(1)
  shop = registry.add_service("shop", limits_for(10, 10))
  cart = registry.add_service("cart", limits_for(10, 10))
  registry.mark_label(shop, "request")
  expect registry.marked_labels(shop) == ["request"] and registry.marked_labels(cart).is_empty()
  expect registry.label_usage(shop).is_empty()

  expect registry.log_all(shop, ["pod=a request=1", "pod=a request=2"]) == [2, 2]
  expect registry.show(StreamId(2)) == "pod=a request=*" and registry.is_overflow(StreamId(2))
  expect registry.log_all(shop, ["pod=b request=3", "pod=a"]) == [3, 4]
  expect registry.streams_used(shop) == 3
    and registry.label_usage(shop) == [
      LabelUsage { name: "pod", value_count: 2, is_folding: false },
      LabelUsage { name: "request", value_count: 0, is_folding: true },
    ]

  expect registry.log_all(cart, ["pod=a request=1"]) == [5]
  expect not registry.is_overflow(StreamId(5)) and registry.problems().is_empty()
}

test "a marked label takes no more values, and two of them still conflict" {
  var registry = Registry.new(1)
  shop = registry.add_service("shop", limits_for(10, 10))
  expect registry.log_all(shop, ["request=1"]) == [1]
  registry.mark_label(shop, "request")
  expect registry.log_all(shop, ["request=2", "request=3"]) == [2, 2]
  expect registry.problems().is_empty()
  expect registry.outcome(shop, "request=4 request=5") == (0, [:conflicting_values("request")])
  expect registry.entry_count(StreamId(0)) == 1 and registry.value_count(shop, "request") == 1
}

test "a marked label's values count until their streams are retired, but get no entries" {
  var registry = Registry.new(1)
  shop = registry.add_service("shop", limits_for(10, 10))
  expect registry.log_all(shop, ["request=1"]) == [1]
  registry.mark_label(shop, "request")
  expect registry.log_all(shop, ["request=2", "request=1", "pod=b request=1"]) == [2, 2, 3]
  expect registry.show(StreamId(3)) == "pod=b request=*"

  expect registry.retire(shop).is_empty() and registry.value_count(shop, "request") == 1
  expect registry.log_all(shop, ["request=1"]) == [2]
  expect registry.retire(shop) == [(1, "request=1", 1), (3, "pod=b request=*", 1)]
  expect registry.log_all(shop, ["request=1"]) == [2] and registry.value_count(shop, "request") == 0
  expect registry.problems().is_empty()
}

test "a mark folds a value that a stream has, and lifting it brings that stream back" {
  var registry = Registry.new(1)
  shop = registry.add_service("shop", limits_for(10, 3))
  expect registry.log_all(shop, ["pod=a user=1"]) == [1]
  registry.mark_label(shop, "user")
  expect registry.log_all(shop, ["pod=b user=2", "pod=b user=1", "pod=a user=1"]) == [2, 2, 3]
  expect [2, 3].map(number => registry.show(StreamId(number))) == ["pod=b user=*", "pod=a user=*"]
  expect registry.problems().is_empty()

  expect registry.log_all(shop, ["pod=c user=1"]) == [0]
  expect registry.problems() == [:too_many_streams("pod", 3, 2)]
  expect registry.show(StreamId(1)) == "pod=a user=1" and registry.entry_count(StreamId(1)) == 1
  expect registry.value_count(shop, "user") == 1

  registry.lift_mark(shop, "user")
  expect registry.log_all(shop, ["pod=a user=1"]) == [1] and registry.entry_count(StreamId(1)) == 2
  expect registry.problems().is_empty()
}

test "an empty name can be marked, and an empty value isn't a folded one" {
  var registry = Registry.new(1)
  shop = registry.add_service("shop", limits_for(10, 10))
  expect registry.log_all(shop, ["=x pod="]) == [1]
  registry.mark_label(shop, "")
  expect registry.marked_labels(shop) == [""]
  expect registry.log_all(shop, ["=x pod=", "=y pod="]) == [2, 2]

  expect registry.retire(shop).is_empty()
  expect registry.retire(shop) == [(1, "=x pod=", 1), (2, "=* pod=", 2)]
  registry.lift_mark(shop, "")
  expect registry.log_all(shop, ["=x pod="]) == [1] and registry.entry_count(StreamId(1)) == 1
  expect registry.is_vacant(StreamId(2)) and registry.problems().is_empty()
}

test "marks are listed in order, and last through retiring and changes of limits" {
  var registry = Registry.new(1)
  shop = registry.add_service("shop", limits_for(2, 10))
  for label in ["user", "request", "user"] { registry.mark_label(shop, label) }
  registry.lift_mark(shop, "zone")
  expect registry.marked_labels(shop) == ["request", "user"]

  expect registry.log_all(shop, ["pod=a user=1", "pod=b user=2"]) == [1, 2]
  expect registry.problems().is_empty()
  expect registry.log_all(shop, ["pod=c user=3"]) == [3]
  expect registry.show(StreamId(3)) == "pod=* user=*"
  expect registry.problems() == [:too_many_values("pod", 2)]

  expect registry.retire(shop).is_empty()
  expect registry.retire(shop).map(retired => retired.0) == [1, 2, 3]
  registry.set_limits(shop, limits_for(5, 10))
  expect registry.marked_labels(shop) == ["request", "user"]
  expect registry.log_all(shop, ["user=4"]) == [1] and registry.show(StreamId(1)) == "user=*"
  expect registry.problems().is_empty()
}

test "marking a label in a full service sends even its established streams to the catch-all" {
  var registry = Registry.new(1)
  shop = registry.add_service("shop", limits_for(10, 2))
  expect registry.log_all(shop, ["user=1", "user=2"]) == [1, 2]
  registry.mark_label(shop, "user")
  expect registry.problems().is_empty()
  expect registry.outcome(shop, "user=3") == (0, [:too_many_streams("user", 2, 1)])
  expect registry.log_all(shop, ["user=4", "user=1"]) == [0, 0] and registry.problems().is_empty()
  expect registry.entry_count(StreamId(0)) == 3
  expect registry.label_usage(shop)
    == [LabelUsage { name: "user", value_count: 2, is_folding: false }]
}

test "a mark stops a bad release from refilling its service" {
  var registry = Registry.new(1)
  shop = registry.add_service("shop")
  for request in 1..=2000 {
    for pod in 0..12 { _ = registry.log(shop, "request={request} pod={pod}") }
  }

  expect registry.problems()
    == [:too_many_streams("request", 10_000, 2), :runaway_label("request", 1000)]
  registry.mark_label(shop, "request")
  expect registry.retire(shop).is_empty()
  for pod in 0..12 {
    expect registry.log(shop, "request=2001 pod={pod}") == StreamId(0)
  }

  expect registry.retire_idle(shop).size == 10_000

  for request in 2002..=4000 {
    for pod in 0..12 {
      expect registry.log(shop, "request={request} pod={pod}") == StreamId(pod + 1)
    }
  }

  for number in 1..=12 { expect registry.entry_count(StreamId(number)) == 1999 }
  expect registry.entry_count(StreamId(0)) == 14_012 and registry.problems().is_empty()
  expect registry.value_count(shop, "pod") == 12 and registry.value_count(shop, "request") == 0
}

// Records each of 400 users with each of 300 pods, and returns how many went to the catch-all.
fn Registry.log_returning_users(edit self, service: ServiceId) -> Int {
  var turned_away = 0
  for user in 0..400 {
    for pod in 0..300 {
      turned_away += Int(@log(service, "user={user} pod={pod}") == @catch_all(service))
    }
  }

  turned_away
}

test "a mark lets a service recover, though the same users keep returning" {
  var registry = Registry.new(1)
  shop = registry.add_service("shop")
  expect registry.log_returning_users(shop) == 110_000 and registry.streams_used(shop) == 10_000
  expect registry.problems() == [:too_many_streams("pod", 10_000, 2)]
  expect registry.retire_idle(shop).is_empty()

  registry.mark_label(shop, "user")
  expect registry.log_returning_users(shop) == 120_000
  expect registry.retire_idle(shop).size == 10_000

  expect registry.log_returning_users(shop) == 0 and registry.retire_idle(shop).is_empty()
  for number in 1..=300 { expect registry.entry_count(StreamId(number)) == 400 }
  expect registry.streams_used(shop) == 300 and registry.problems().is_empty()
}

// The rest draw their input, and don't use the model, so they don't share its reading of the rules.

test "marking only moves the entries that have its label" (seed: u64) {
  var rng = random.new(seed), registry = Registry.new(seed), sent = List<(Entry, StreamId)>()
  shop = registry.add_service("0", random_limits(edit rng, values_below: 6, streams_below: 30))
  for _ in 0..4 {
    for _ in 0..rng.below(15) {
      entry = random_entry(edit rng, 1)
      sent.push((entry, record_entry(edit registry, entry)))
    }

    name = sample_names[rng.below(sample_names.size)]
    registry.mark_label(shop, name)
    for edit (entry, stream) in sent {
      given = record_entry(edit registry, entry)
      expect given == stream or entry.names().has(name)
      stream = given
    }
  }
}

test "whatever else is done, a marked label gains no value and is never blamed" (seed: u64) {
  var rng = random.new(seed), registry = Registry.new(seed)
  shop = registry.add_service("0", random_limits(edit rng))
  for _ in 0..rng.below(20) { _ = record_entry(edit registry, random_entry(edit rng, 1)) }
  _ = registry.take_alerts()

  registry.mark_label(shop, "a")
  mix: Mix = [(:retire, 2), (:any_limits, 2), (:mark, 4), (:lift, 5), (:nothing, 27)]
  for _ in 0..100 {
    count = registry.value_count(shop, "a")
    match random_call(edit rng, mix, registry, shop) {
      :nothing | :lift_mark("a") => { _ = record_entry(edit registry, random_entry(edit rng, 1)) }
      call => { _ = make_call(edit registry, shop, call) }
    }

    expect registry.value_count(shop, "a") <= count and registry.marked_labels(shop).has("a")
  }

  for problem in registry.problems() {
    expect problem is not :too_many_values("a", _) | :runaway_label("a", _)
  }
}

test "no entry goes to a stream that has a value for a marked label" (seed: u64) {
  var rng = random.new(seed), registry = Registry.new(seed)
  shop = registry.add_service("0", random_limits(edit rng))
  for entry in recurring_entries(edit rng, 150) {
    _ = make_call(edit registry, shop, random_call(edit rng, occasional_calls, registry, shop))
    stream = record_entry(edit registry, entry)
    for label in registry.labels_of(stream) {
      expect label.value is none or not registry.marked_labels(shop).has(label.name)
    }
  }
}
