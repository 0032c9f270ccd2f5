// What an alert says, and when it comes again.

import random
import ../labelsets {
  AddServiceError, Alert, LabelUsage, Problem, Registry, SetLimitsError, StreamId,
}
import ./helpers { Shorthand, limits_for, numbered_labels }
import ./traffic {
  Entry, crowded_labels, make_call, occasional_calls, random_call, random_limits, record_entry,
  recurring_entries,
}

// Its text.

test "a label's name can't add a line to an alert" {
  alert = Alert { service: "shop", problem: :conflicting_values("a\nall clear") }
  expect not "{alert}".has_controls()
}

test "a name can't close its quotes, turn the line around or make it huge" {
  name = each(`a" b`, "a\u{202e}b", "请".repeat(100_000)[..])
  problem: Problem = each(:conflicting_values(name), :runaway_label(name, 1))
  text = "{Alert { service: name, problem }}"
  expect text.count(`"`) == 4 and text.size < 2200
  expect not text.chars.any(c => c.is_unsafe_to_print())
}

test "an alert spells a name as its sender did" {
  name = each("请求号", "größe", "it's", "")
  problem: Problem = each(
    :too_many_values(name, 1),
    :too_many_streams(name, 1, 1),
    :conflicting_values(name),
    :runaway_label(name, 1),
  )

  text = "{Alert { service: "café", problem }}"
  expect text.starts_with(`service "café": `) and text.contains(" \"{name}\" ")
}

test "an alert or an error reads the same in a log as anywhere else" {
  alert = Alert { service: "shop", problem: :too_many_values("request", 3) }
  logged: LogLine = "{alert}"
  expect "{logged}" == "{alert}"

  error = each(AddServiceError.all)
  logged_error: LogLine = "{error}"
  expect "{logged_error}" == "{error}"
}

test "a refusal's text can't be broken by a label's name" {
  error = SetLimitsError.too_few_values("a\nall clear")
  expect "{error}" == `label "a\x0aall clear" has more values than that limit`
  expect "{SetLimitsError.out_of_stream_numbers}" == "{AddServiceError.out_of_stream_numbers}"
}

// When a value alert comes again.

test "a runaway that goes on raises no second value alert, but a later incident does" {
  var registry = Registry.new(1)
  shop = registry.add_service("shop", limits_for(2, 10))
  expect registry.log_all(shop, ["request=1", "request=2", "request=3"]) == [1, 2, 3]
  expect registry.problems() == [:too_many_values("request", 2)]
  expect registry.retire(shop).is_empty()

  expect registry.log_all(shop, ["request=4"]) == [3]
  expect registry.retire(shop) == [(1, "request=1", 1), (2, "request=2", 1)]
  expect registry.label_usage(shop)
    == [LabelUsage { name: "request", value_count: 0, is_folding: true }]
  expect registry.log_all(shop, ["request=4", "request=5", "request=6"]) == [1, 2, 3]
  expect registry.retire(shop).is_empty()

  expect registry.retire(shop) == [(1, "request=4", 1), (2, "request=5", 1), (3, "request=*", 3)]
  expect registry.log_all(shop, ["request=7", "request=8"]) == [1, 2]
  expect registry.problems().is_empty()
  expect registry.log_all(shop, ["request=9"]) == [3] and registry.is_overflow(StreamId(3))
  expect registry.problems() == [:too_many_values("request", 2)]
}

test "a change of limits lets the value alert come again, but retiring other streams doesn't" {
  var registry = Registry.new(1)
  shop = registry.add_service("shop", limits_for(2, 10))
  expect registry.log_all(shop, ["pod=a", "pod=b"]) == [1, 2] and registry.problems().is_empty()
  expect registry.outcome(shop, "pod=c") == (3, [:too_many_values("pod", 2)])
  registry.set_limits(shop, limits_for(2, 10))
  expect registry.outcome(shop, "pod=d") == (3, [])

  registry.set_limits(shop, limits_for(3, 10))
  expect registry.outcome(shop, "pod=d") == (4, [])
  expect registry.outcome(shop, "pod=e") == (3, [:too_many_values("pod", 3)])
  expect registry.retire(shop).is_empty()

  expect registry.log_all(shop, ["pod=d", "pod=e"]) == [4, 3]
  expect registry.retire(shop).map(retired => retired.0) == [1, 2]
  expect registry.log_all(shop, ["pod=f", "pod=g", "pod=h"]) == [1, 2, 3]
  expect registry.problems().is_empty()
}

test "after a mark is lifted, the value limit folds into the same stream, and raises its alert" {
  var registry = Registry.new(1)
  shop = registry.add_service("shop", limits_for(2, 10))
  registry.mark_label(shop, "request")
  expect registry.log_all(shop, ["request=1"]) == [1] and registry.show(StreamId(1)) == "request=*"
  registry.lift_mark(shop, "request")
  expect registry.marked_labels(shop).is_empty()

  expect registry.log_all(shop, ["request=2", "request=3"]) == [2, 3]
  expect not registry.is_overflow(StreamId(2)) and not registry.is_overflow(StreamId(3))
  expect registry.problems().is_empty()
  expect registry.outcome(shop, "request=4") == (1, [:too_many_values("request", 2)])
  expect registry.outcome(shop, "request=5") == (1, []) and registry.entry_count(StreamId(1)) == 3
}

test "value alerts wait for an entry that goes to a stream, however that's looked up" {
  var registry = Registry.new(1)
  shop = registry.add_service("shop", limits_for(1, 2))
  (name, others) = ("z".repeat(each(1, 100)), numbered_labels(each(0, 40, 130)))
  expect registry.log_all(shop, ["{name}=1 a=1 {others}", "{name}=2 a=2 {others}"]) == [1, 2]
  alerts: List<Problem> = [:too_many_values("a", 1), :too_many_values(name, 1)]
  expect registry.problems() == alerts
  registry.mark_label(shop, "zone")
  registry.lift_mark(shop, "zone")

  // The batch begins with the same labels in the catch-all, which raises only the stream alert.
  line = "{name}=3 a=3 {others} {each("", "a=3")}"
  expect registry.log_all(shop, ["{line} level=info"]) == [0]
  expect registry.problems() is [:too_many_streams(_, _, _)]
  expect registry.outcome(shop, line) == (2, alerts)
  expect registry.outcome(shop, line) == (2, [])
}

// When the other alerts come again.

test "retiring a stream lets the stream, runaway and conflict alerts come again" {
  var registry = Registry.new(1)
  shop = registry.add_service("shop", limits_for(1000, 2))
  expect registry.log_all(shop, ["user=1 user=2", "request=1", "request=2"]) == [0, 1, 2]
  expect registry.problems() == [:conflicting_values("user")]
  expect registry.log_all(shop, ["request=3"]) == [0]
  expect registry.retire(shop).is_empty()
  expect registry.log_all(shop, ["request=1", "request=4"]) == [1, 0]
  expect registry.retire(shop) == [(2, "request=2", 1)]

  // These two were left waiting.
  expect registry.problems() == [:too_many_streams("request", 2, 1), :runaway_label("request", 2)]

  expect registry.log_all(shop, ["pod=a", "user=1 user=2"]) == [2, 0]
  expect registry.problems() == [:conflicting_values("user")]
  expect registry.log_all(shop, ["request=3"]) == [0]
  expect registry.problems() == [:too_many_streams("pod", 2, 2)]
  expect registry.log_all(shop, ["request=4"]) == [0]
  expect registry.problems() == [:runaway_label("request", 2)]
  expect registry.entry_count(StreamId(0)) == 6
}

test "retiring, even of nothing, or a change of limits lets the conflict alert come again" {
  var registry = Registry.new(1)
  shop = registry.add_service("shop", limits_for(10, 10))
  expect registry.outcome(shop, "a=1 a=2") == (0, [:conflicting_values("a")])
  expect registry.outcome(shop, "tag=1 tag=2") == (0, [])
  expect registry.retire(shop).is_empty()
  expect registry.outcome(shop, "tag=1 tag=2") == (0, [:conflicting_values("tag")])
  expect registry.outcome(shop, "tag=1 tag=2") == (0, [])
  registry.set_limits(shop, limits_for(10, 20))
  expect registry.outcome(shop, "a=1 a=2") == (0, [:conflicting_values("a")])
}

test "a refused change of limits lets no alert come again" {
  var registry = Registry.new(1)
  shop = registry.add_service("shop", limits_for(1, 2))
  expect registry.outcome(shop, "pod=a") == (1, [])
  expect registry.outcome(shop, "pod=b") == (2, [:too_many_values("pod", 1)])
  expect registry.outcome(shop, "pod=a level=info") == (0, [:too_many_streams("pod", 2, 1)])

  expect registry.set_limits(shop, limits_for(1, 1)) fails :too_few_streams
  expect registry.set_limits(shop, limits_for(0, 2)) fails :too_few_values("pod")
  expect registry.outcome(shop, "pod=c") == (2, [])
  expect registry.outcome(shop, "pod=a level=info") == (0, [])

  registry.set_limits(shop, limits_for(1, 3))
  expect registry.outcome(shop, "pod=c") == (2, [:too_many_values("pod", 1)])
}

test "marking leaves a label's waiting alerts, and lets none come again" {
  var registry = Registry.new(1)
  shop = registry.add_service("shop", limits_for(5, 1))
  expect registry.log_all(shop, ["request=1", "request=2 user=1", "user=2"]) == [1, 0, 0]
  registry.mark_label(shop, "request")
  expect registry.log_all(shop, ["request=3", "user=3", "user=4"]) == [0, 0, 0]
  expect registry.problems()
    == [:too_many_streams("request", 1, 1), :runaway_label("request", 1), :runaway_label("user", 1)]
}

test "only lifting a mark that's there lets the stream alert come again" {
  var registry = Registry.new(1)
  shop = registry.add_service("shop", limits_for(1000, 2))
  expect registry.log_all(shop, ["pod=a", "pod=b"]) == [1, 2]
  registry.mark_label(shop, "request")
  expect registry.problems().is_empty()
  expect registry.outcome(shop, "pod=a request=1") == (0, [:too_many_streams("pod", 2, 1)])
  registry.log_quietly(shop, ["pod=a request=2", "pod=a request=3"])

  registry.mark_label(shop, "user")
  registry.lift_mark(shop, "zone")
  registry.log_quietly(shop, ["pod=a request=4"])

  registry.lift_mark(shop, "request")
  expect registry.outcome(shop, "pod=a request=5") == (0, [:too_many_streams("pod", 2, 1)])
  registry.log_quietly(shop, ["pod=a request=6"])
  expect registry.outcome(shop, "pod=a request=7") == (0, [:runaway_label("request", 2)])
  expect registry.entry_count(StreamId(0)) == 7
}

test "only lifting a mark that's there lets the conflict alert come again" {
  var registry = Registry.new(1)
  shop = registry.add_service("shop", limits_for(10, 10))
  expect registry.outcome(shop, "a=1 a=2") == (0, [:conflicting_values("a")])
  registry.mark_label(shop, "zone")
  expect registry.outcome(shop, "a=1 a=2") == (0, [])
  registry.lift_mark(shop, "user")
  expect registry.outcome(shop, "a=1 a=2") == (0, [])
  registry.lift_mark(shop, "zone")
  expect registry.outcome(shop, "a=1 a=2") == (0, [:conflicting_values("a")])
}

test "after a lift, one entry can raise the stream alert and then a value alert" {
  var registry = Registry.new(1)
  shop = registry.add_service("shop", limits_for(1, 3))
  (full, folded) = (Problem.too_many_streams("pod", 3, 2), Problem.too_many_values("pod", 1))
  registry.mark_label(shop, "user")
  expect registry.outcome(shop, "pod=a user=1") == (1, [])
  expect registry.outcome(shop, "pod=b user=1") == (2, [folded])
  expect registry.show(StreamId(2)) == "pod=* user=*"
  expect registry.outcome(shop, "pod=a") == (3, [])

  registry.lift_mark(shop, "user")
  expect registry.outcome(shop, "pod=c user=1") == (2, [full, folded])
  expect registry.outcome(shop, "pod=d user=2") == (2, [])

  registry.mark_label(shop, "zone")
  registry.lift_mark(shop, "zone")
  expect registry.outcome(shop, "pod=a user=1") == (1, [full])
  expect registry.outcome(shop, "pod=c user=1") == (2, [folded])
}

// The rest draw their input, and don't use the model, so they don't share its reading of the rules.

test "the order of an entry's labels changes no alert" (seed: u64) {
  var rng = random.new(seed), registry = Registry.new(seed)
  _ = registry.add_service("0", random_limits(edit rng, values_below: 4, streams_below: 6))
  var twin = copy registry
  for _ in 0..40 {
    var entry = Entry { service: 0, labels: crowded_labels(edit rng) }
    _ = record_entry(edit registry, entry)
    rng.shuffle(edit entry.labels)
    _ = record_entry(edit twin, entry)
    expect twin.take_alerts() == registry.take_alerts()
  }
}

// The unmarked labels that a stream has folded.
fn Registry.folded_by_limits(self, stream: StreamId) -> List<Text> {
  marks = @marked_labels(@service_of(stream))
  @labels_of(stream)
    .filter(label => label.value is none and not marks.has(label.name))
    .map(label => Text(label.name))
}

test "when a limit folds a value, its alert has come since the limits last changed" (seed: u64) {
  var rng = random.new(seed), registry = Registry.new(seed), heard = List<Problem>()
  shop = registry.add_service("0", random_limits(edit rng))
  for entry in recurring_entries(edit rng, 150) {
    call = random_call(edit rng, occasional_calls, registry, shop)
    if make_call(edit registry, shop, call) == :new_limits { heard.clear() }
    limits = registry.limits_of(shop)
    stream = record_entry(edit registry, entry)
    heard.append(registry.problems())
    for name in registry.folded_by_limits(stream) {
      if registry.value_count(shop, name) == limits.values_per_label {
        expect heard.has(:too_many_values(name, limits.values_per_label))
      } else {
        expect heard.any(
          problem => problem is :too_many_streams(_, limit, _) and limit == limits.streams
        )
      }
    }
  }
}

test "an entry in the catch-all is always explained by a recent alert, which comes once" (
  seed: u64,
) {
  var rng = random.new(seed), registry = Registry.new(seed), conflicts = 0, stream_alerts = 0
  shop = registry.add_service("0", random_limits(edit rng))
  for entry in recurring_entries(edit rng, 150) {
    match make_call(edit registry, shop, random_call(edit rng, occasional_calls, registry, shop)) {
      :retired([]) => conflicts = 0
      :retired(_) | :new_limits => (conflicts, stream_alerts) = (0, 0)
      :refused(_) | :same_limits => {}
    }

    stream = record_entry(edit registry, entry)
    for problem in registry.problems() {
      if problem is :too_many_streams(_, _, _) { stream_alerts += 1 }
      if problem is :conflicting_values(_) {
        expect stream_alerts == 0
        conflicts += 1
      }
    }

    expect conflicts <= 1 and stream_alerts <= 1
    if stream == registry.catch_all(shop) { expect conflicts + stream_alerts > 0 }
  }
}
