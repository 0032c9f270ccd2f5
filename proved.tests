// The rules are proved for calls that return, so this shows that theirs do.
test "the rules run through a folded label, a full service and a conflict" {
  limits = Limits { values_per_label: 1, streams: 2 }
  level = Label { name: "level", value: "info" }
  requests = ["1", "2", "3"].map(value => Label { name: "request", value })
  labels = [level, requests[each(0..3)]]
  between: List<Call> = [
    :add_service("mail", limits),
    :add_service("mail", limits),
    :record(ServiceId(0), [level, requests[0]]),
    :record(ServiceId(0), requests),
    :record(ServiceId(0), [level, requests[1]]),
    :record(ServiceId(0), []),
    :take_alerts,
  ]

  var registry = Registry.new(1)
  shop = registry.add_service("shop", limits)
  expect number_is_kept(edit registry, shop, labels, between, labels.reversed())
  _ = streams_stay_apart(edit registry, shop, labels, between, shop, labels)
  for entry in [requests, [level, requests[2]]] {
    _ = overflow_has_a_reason(edit registry, shop, entry)
  }

  expect folding_is_reported_once(1, limits, [[level, requests[0]]], labels) succeeds
  flood: List<List<Label>> = [[level], [], [requests[0]], labels, requests]
  expect no_label_is_blamed_twice(1, limits, flood, "request") succeeds
}
