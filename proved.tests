// The rules are proved for calls that return, so this shows that theirs do.
test "the rules run through a folded label, a full service and a conflict" {
  limits = Limits { values_per_label: 1, streams: 2 }
  level = Label { name: "level", value: "info" }
  requests = ["1", "2", "3"].map(value => Label { name: "request", value })
  labels = [level, requests[each(0..3)]]
  between: List<Call> = [
    :add_service("mail", limits),
    :add_service("mail", limits),
    :record(ServiceId(0), [level, requests[0]]),
    :record(ServiceId(0), requests),
    :record(ServiceId(0), [level, requests[1]]),
    :record(ServiceId(0), []),
    :take_alerts,
  ]

  var registry = Registry.new(1)
  shop = registry.add_service("shop", limits)
  expect number_is_kept(edit registry, shop, labels, between, labels.reversed())
  _ = streams_stay_apart(edit registry, shop, labels, between, shop, labels)
  for entry in [requests, [level, requests[2]]] {
    _ = overflow_has_a_reason(edit registry, shop, entry)
  }

  expect folding_is_reported_once(1, limits, [[level, requests[0]]], labels) succeeds
  flood: List<List<Label>> = [[level], [], [requests[0]], labels, requests]
  expect no_label_is_blamed_twice(1, limits, flood, "request") succeeds
}

test "the rules run through a service that recovers" {
  var registry = Registry.new(1)
  shop = registry.add_service("shop", Limits { values_per_label: 1, streams: 3 })
  pods = ["a", "b", "c"].map(value => Label { name: "pod", value })
  between: List<Call> = [
    :record(shop, []),
    :retire_idle(shop),
    :record(shop, [pods[each(0, 1)]]),
    :record(shop, [pods[2]]),
    :retire_idle(shop),
    :set_limits(shop, Limits { streams: 0 }),
  ]

  expect stream_lasts_until_retired(edit registry, shop, [pods[0]], between, [pods[0]])
  _ = streams_stay_apart(edit registry, shop, [pods[0]], between, shop, [pods[0]])

  folded = registry.record(shop, [pods[2]])
  registry.set_limits(shop, Limits { streams: registry.streams_used(shop) })
  _ = full_service_folds_if_it_can(edit registry, folded, [pods[2]])
}

test "the rules run through a mark" {
  var registry = Registry.new(1)
  shop = registry.add_service("shop", Limits { streams: each(1, 3) })
  requests = ["1", "2", "3"].map(value => Label { name: "request", value })
  marking: List<Call> = [:mark_label(shop, "request"), :record(shop, [requests[1]])]
  expect not number_is_kept(edit registry, shop, [requests[0]], marking, [requests[0]])
  expect number_is_kept(edit registry, shop, [requests[0]], marking[1..], [requests[0]])
  _ = overflow_has_a_reason(edit registry, shop, [requests[2]])
  _ = marked_label_folds_quietly(edit registry, shop, [requests[2]], requests[2])

  between: List<Call> = [
    :retire_idle(shop),
    :record(shop, [requests[1]]),
    :retire_idle(shop),
    :set_limits(shop, Limits {}),
    :lift_mark(shop, "zone"),
    :record(shop, [requests[2]]),
  ]

  expect marked_label_gains_no_value(edit registry, shop, "request", between)
  expect not marked_label_gains_no_value(edit registry, shop, "request", [
    :lift_mark(shop, "request"),
  ])
}

test "the rules run through folds that raise alerts again" {
  var registry = Registry.new(1)
  shop = registry.add_service("shop", Limits { values_per_label: 1, streams: 2 })
  pods = ["a", "b"].map(value => Label { name: "pod", value })
  between: List<Call> = [
    :record(shop, [pods[0]]),
    :record(shop, [pods[1]]),
    :take_alerts,
    :set_limits(shop, each(Limits { values_per_label: 1 }, Limits { streams: 2 })),
  ]

  _ = no_limit_folds_silently(edit registry, shop, between, [pods[1]], "pod")
  expect registry.entry_count(StreamId(2)) == 2
}
