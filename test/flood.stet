// Runs the registry at the sizes of a real incident.

import labelsets { Label, Limits, Problem, Registry, ServiceId, StreamId }
import random

fn main() {
  millions_of_requests()
  a_million_streams()
  one_huge_entry()
  millions_turned_away()
  huge_entries_turned_away()
  twenty_thousand_deploys()
  a_million_streams_retired()
  a_bad_release_marked()
  returning_users_marked()
  runaways_after_a_fold()
  a_raised_limit_in_a_full_service()
  many_marks()
  many_value_alerts()
}

fn check(holds: Bool, what: Str) {
  if not holds { panic("expected that {what}") }
}

fn total_entries(registry: Registry) -> Int {
  List.filled_by(registry.stream_count(), n => registry.entry_count(StreamId(n))).sum()
}

fn take_problems(edit registry: Registry) -> List<Problem> {
  registry.take_alerts().map(alert => alert.problem)
}

fn millions_of_requests() {
  var registry = Registry.new(1)
  shop = registry.add_service("shop")
  level = Label { name: "level", value: "info" }
  established = registry.record(shop, [level])
  for n in 0..5_000_000 {
    request = "{n}"
    _ = registry.record(shop, [level, Label { name: "request", value: request }])
  }

  check(registry.streams_used(shop) == 1 + 1000 + 1, "the flood costs 1,001 streams")
  check(registry.record(shop, [level]) == established, "the established stream keeps its number")
  check(total_entries(registry) == 5_000_002, "every entry is counted")
  problems = take_problems(edit registry)
  check(problems == [:too_many_values("request", 1000)], "the label is named once")
}

// Each of 100 services asks for 10,100 streams, and may have 10,000.
fn a_million_streams() {
  var registry = Registry.new(2)
  services = List.filled_by(100, n => registry.add_service("service-{n}"))
  texts = List.filled_by(101, n => "{n}")
  for is_again in [false, true] {
    for n in 0..10_100 {
      pod = Label { name: "pod", value: texts[n % 101] }
      user = Label { name: "user", value: texts[n / 101] }
      for at, service in services {
        stream = registry.record(service, if is_again { [user, pod] } else { [pod, user] })
        expected = if n < 10_000 {
          StreamId(100 + n * 100 + at)
        } else {
          registry.catch_all(service)
        }

        check(stream == expected, "streams are numbered as they first arrive")
      }
    }
  }

  check(total_entries(registry) == 2_020_000, "every entry is counted")
  check(registry.take_alerts().size == 100, "each service has one alert")
}

fn one_huge_entry() {
  var registry = Registry.new(3)
  shop = registry.add_service("shop", Limits { streams: 1 })
  names = List.filled_by(200_000, n => "label-{n}")
  long_value = "x".repeat(10_000_000)
  var labels = names.map(name => Label { name, value: "1" })
  labels.push(Label { name: "stack", value: long_value })

  stream = registry.record(shop, labels)
  labels.reverse()
  check(registry.record(shop, labels) == stream, "order doesn't matter")
  check(registry.labels_of(stream).size == 200_001, "every label is kept")

  registry.set_limits(shop, Limits { streams: 2 })
  _ = registry.record(shop, [])
  _ = registry.retire_idle(shop)
  _ = registry.record(shop, labels)
  check(registry.retire_idle(shop).size == 1, "the other stream is retired")
  check(registry.record(shop, labels) == stream, "the huge one outlasts it")
  _ = registry.retire_idle(shop)
  check(registry.retire_idle(shop)[0].labels.size == 200_001, "every label is returned")
}

fn millions_turned_away() {
  var registry = Registry.new(4)
  shop = registry.add_service("shop", Limits { values_per_label: 4_000_000_000, streams: 100 })
  for n in 1..=5_000_000 {
    request = "{n}"
    _ = registry.record(shop, [Label { name: "request", value: request }])
    if n == 101 {
      problems = take_problems(edit registry)
      check(
        problems == [:too_many_streams("request", 100, 1), :runaway_label("request", 100)],
        "the first request that's turned away raises both alerts",
      )
    }
  }

  for n in 0..5_000_000 {
    name = "name-{n}"
    _ = registry.record(shop, [Label { name, value: "x" }])
  }

  check(registry.take_alerts().is_empty(), "there's no other alert")
  check(total_entries(registry) == 10_000_000, "every entry is counted")
}

fn huge_entries_turned_away() {
  var registry = Registry.new(5)
  shop = registry.add_service("shop", Limits { streams: 0 })
  texts = List.filled_by(200_000, n => n.zero_pad(6))
  _ = registry.record(shop, [])
  _ = registry.take_alerts()

  _ = registry.record(shop, texts.map(value => Label { name: "user", value }))
  check(take_problems(edit registry) == [:runaway_label("user", 0)], "the label is named once")

  _ = registry.record(shop, texts.map(name => Label { name, value: "x" }).reversed())
  expected = texts[..31].map(name => Problem.runaway_label(name, 0))
  check(take_problems(edit registry) == expected, "the first names get the places that are left")
}

fn twenty_thousand_deploys() {
  var registry = Registry.new(6)
  shop = registry.add_service("shop")
  levels = ["debug", "info", "warn", "error"].map(value => Label { name: "level", value })
  for deploy in 0..20_000 {
    for n in 0..50 {
      pod = "shop-{deploy.zero_pad(5)}-{n.zero_pad(2)}"
      for level in levels {
        stream = registry.record(shop, [Label { name: "pod", value: pod }, level])
        check(not registry.is_overflow(stream), "no entry overflows")
      }
    }

    retired = registry.retire_idle(shop)
    check(retired.size == if deploy == 0 { 0 } else { 200 }, "the deploy before is retired")
    check(retired.all(stream => stream.entry_count == 1), "each of its streams had one entry")
  }

  check(registry.stream_count() == 401, "two deploys' numbers are enough")
  check(registry.streams_used(shop) == 200, "only the last deploy's streams are left")
  check(registry.value_count(shop, "pod") == 50, "only its pods count")
  check(registry.take_alerts().is_empty(), "there's no alert")
}

// Every other stream goes idle, in a service that has a million.
fn a_million_streams_retired() {
  var registry = Registry.new(7)
  shop = registry.add_service("shop", Limits { values_per_label: 1_000_000, streams: 1_000_000 })
  texts = List.filled_by(1_000_000, n => "{n}")
  for value in texts { _ = registry.record(shop, [Label { name: "user", value }]) }
  _ = registry.retire_idle(shop)
  for n in 0..texts.size by 2 {
    _ = registry.record(shop, [Label { name: "user", value: texts[n] }])
  }

  retired = registry.retire_idle(shop)
  check(retired.size == 500_000, "half are retired")
  check(
    total_entries(registry) + retired.sum(stream => stream.entry_count) == 1_500_000,
    "every entry is counted",
  )

  registry.set_limits(shop, Limits { values_per_label: 500_000, streams: 500_000 })
  registry.set_limits(shop, Limits { values_per_label: 1 << 56, streams: (1 << 32) - 1 })
  for n, value in texts {
    stream = registry.record(shop, [Label { name: "user", value }])
    check(
      stream == StreamId(n + 1),
      "the rest keep their numbers, and the gaps are filled in order",
    )
  }
}

// A bad release stays out on 300 pods, and streams are retired on a timer.
fn a_bad_release_marked() {
  var registry = Registry.new(8), turned_away = 0
  shop = registry.add_service("shop")
  pods = List.filled_by(300, n => "shop-{n}")
  for round in 0..50 {
    if round == 1 { registry.mark_label(shop, "request") }
    if round == 2 { turned_away = registry.entry_count(StreamId(0)) }
    for n in 0..100_000 {
      (pod, request) = (Label { name: "pod", value: pods[n % 300] }, "{round}-{n}")
      _ = registry.record(shop, [pod, Label { name: "request", value: request }])
    }

    _ = registry.retire_idle(shop)
    if round == 0 { _ = registry.take_alerts() }
  }

  check(registry.streams_used(shop) == 300, "each pod is left with one stream")
  check(registry.value_count(shop, "request") == 0, "the label has no values left")
  check(registry.entry_count(StreamId(0)) == turned_away, "no later entry is turned away")
  check(registry.take_alerts().is_empty(), "there's no alert after the mark")
}

// The same 1,000 users keep coming back to 300 pods.
fn returning_users_marked() {
  var registry = Registry.new(10), rng = random.new(1)
  shop = registry.add_service("shop")
  texts = List.filled_by(1000, n => "{n}")
  for round in 0..12 {
    if round == 1 { registry.mark_label(shop, "user") }
    for _ in 0..100_000 {
      pod = Label { name: "pod", value: texts[rng.below(300)] }
      stream = registry.record(shop, [pod, Label { name: "user", value: texts[rng.below(1000)] }])
      check(round < 2 or stream != StreamId(0), "one retirement after the mark is enough")
    }

    _ = registry.retire_idle(shop)
  }

  check(registry.streams_used(shop) == 300, "each pod is left with one stream")
}

fn record_values(edit registry: Registry, service: ServiceId, name: Str, from: Int, count: Int) {
  for n in from..from + count {
    value = "{n}"
    _ = registry.record(service, [Label { name, value }])
  }
}

// Each of these labels runs away while a stream already has it folded.
fn runaways_after_a_fold() {
  var registry = Registry.new(11)
  shop = registry.add_service("shop")
  record_values(edit registry, shop, "pod", 0, 1001)
  check(take_problems(edit registry) == [:too_many_values("pod", 1000)], "one too many is reported")
  registry.set_limits(shop, Limits { values_per_label: 2000 })
  record_values(edit registry, shop, "pod", 1001, 100_000)
  check(take_problems(edit registry) == [:too_many_values("pod", 2000)], "so is the runaway")

  registry.mark_label(shop, "request")
  record_values(edit registry, shop, "request", 0, 1)
  registry.lift_mark(shop, "request")
  record_values(edit registry, shop, "request", 1, 100_000)
  check(take_problems(edit registry) == [:too_many_values("request", 2000)], "a lift hides nothing")
}

fn a_raised_limit_in_a_full_service() {
  var registry = Registry.new(12)
  shop = registry.add_service("shop", Limits { values_per_label: 99, streams: 100 })
  record_values(edit registry, shop, "pod", 0, 100)
  _ = registry.take_alerts()
  registry.set_limits(shop, Limits { values_per_label: 1000, streams: 100 })
  for _ in 0..100 {
    record_values(edit registry, shop, "pod", 0, 500)
    _ = registry.retire_idle(shop)
  }

  problems = take_problems(edit registry)
  check(problems == [:too_many_streams("pod", 100, 1)], "the stream limit is blamed, once")
}

fn many_marks() {
  var registry = Registry.new(9)
  shop = registry.add_service("shop")
  names = List.filled_by(200_000, n => n.zero_pad(6))
  for name in names.reversed() { registry.mark_label(shop, name) }
  stream = registry.record(shop, names.map(name => Label { name, value: "1" }))
  check(registry.labels_of(stream).all(label => label.value is none), "every value is folded")
  check(registry.take_alerts().is_empty(), "there's no alert")

  _ = registry.retire_idle(shop)
  check(registry.retire_idle(shop).size == 1, "the stream is retired")
  check(registry.marked_labels(shop) == names, "every mark outlasts it, and they're in order")
  for name in names { registry.lift_mark(shop, name) }
  check(registry.marked_labels(shop).is_empty(), "every mark is lifted")
}

// One entry has 200,000 labels, which are each marked and lifted once a stream has them folded.
fn many_value_alerts() {
  var registry = Registry.new(13)
  shop = registry.add_service("shop", Limits { values_per_label: 0 })
  names = List.filled_by(200_000, n => n.zero_pad(6))
  labels = names.reversed().map(name => Label { name, value: "1" })
  expected = names.map(name => Problem.too_many_values(name, 0))
  stream = registry.record(shop, labels)
  check(take_problems(edit registry) == expected, "each label is named, in order")

  for name in names { registry.mark_label(shop, name) }
  for name in names { registry.lift_mark(shop, name) }
  check(registry.record(shop, labels) == stream, "the entry goes to the same stream")
  check(take_problems(edit registry) == expected, "each label is named again")

  _ = registry.record(shop, [])
  _ = registry.retire_idle(shop)
  _ = registry.record(shop, labels)
  check(registry.retire_idle(shop).size == 1, "the other stream is retired")
  _ = registry.record(shop, labels)
  check(registry.take_alerts().is_empty(), "every value alert is still remembered")
}
