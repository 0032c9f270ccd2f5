// A known stream allocates nothing, and a service's memory is bounded.

import sim
import ../labelsets { Label, Registry, ServiceId, batch_limit }
import ./helpers { Shorthand, limits_for, numbered_labels, parse }

// Counts the heap's use while known entries are sent again: enough of each in a row to fill a
// batch, and then to two services in turn, so that each entry begins one.
fn bytes_to_record_again(edit registry: Registry, line: Str) -> Int {
  labels = parse(line)
  reversed = labels.reversed()
  streams = [0, 1].map(service => registry.record(ServiceId(service), labels))
  var strays = 0
  bytes = sim.bytes_allocated(() => {
    for n in 0..batch_limit + 20 {
      service = if n < 10 { n % 2 } else { 0 }
      stream = registry.record(ServiceId(service), if n % 100 < 3 { reversed } else { labels })
      strays += Int(stream != streams[service])
    }
  })

  expect strays == 0
  bytes
}

test "recording a known stream allocates nothing, however it's found" {
  var registry = Registry.new(1)
  for name in ["0", "1"] {
    service = registry.add_service(name, limits_for(1, 2))
    _ = registry.log(service, "request=1")
  }

  long = "x".repeat(100)
  line = each(
    "",
    "level=info pod=a",
    "level=info pod=a level=info",
    "level=info request=folded",
    "{long}=1 stack={long}",
    numbered_labels(40)[..],   // Too many to remember in a batch.
    numbered_labels(130)[..],  // Too many to pack.
  )

  expect bytes_to_record_again(edit registry, line) == 0

  // The services are now full, so these go to their catch-alls.
  expect bytes_to_record_again(edit registry, "new=1") == 0
  expect bytes_to_record_again(edit registry, line) == 0
}

test "a stream that outlasts a retirement is still recognized without allocating" {
  var registry = Registry.new(1)
  line = "level=info request=folded {numbered_labels(each(0, 40, 130))}"
  for name in ["0", "1"] {
    service = registry.add_service(name, limits_for(1, 3))
    _ = registry.log_all(service, ["request=1", "pod=gone"])
    _ = registry.retire(service)
    _ = registry.log_all(service, ["request=1", line])
    expect registry.retire(service).size == 1
  }

  expect bytes_to_record_again(edit registry, line) == 0
  expect registry.streams_used(ServiceId(0)) == 2
}

test "folding a value because its service is full allocates nothing" {
  var registry = Registry.new(1)
  others = numbered_labels(each(0, 40, 130))
  for name in ["0", "1"] {
    service = registry.add_service(name, limits_for(1, 2))
    for request in 0..2 { _ = registry.log(service, "request={request} {others}") }
    registry.set_limits(service, limits_for(5, 2))
  }

  expect bytes_to_record_again(edit registry, "request=2 {others}") == 0
  expect registry.entry_count(registry.catch_all(ServiceId(0))) == 0
}

test "folding a marked label's value into a known stream allocates nothing" {
  var registry = Registry.new(1)
  (name, others) = ("r".repeat(each(1, 100)), numbered_labels(each(0, 40, 130)))
  for service_name in ["0", "1"] {
    service = registry.add_service(service_name)
    _ = registry.log(service, "{name}=old")
    registry.mark_label(service, name)
    _ = registry.log(service, "{name}=1 {others}")
  }

  expect bytes_to_record_again(edit registry, "{name}=2 {others}") == 0
  expect bytes_to_record_again(edit registry, "{name}=old {others}") == 0
  expect registry.streams_used(ServiceId(0)) == 2
}

test "an alert that's due for one stream doesn't make another's entries allocate" {
  var registry = Registry.new(1)
  others = numbered_labels(each(0, 40, 130))
  for name in ["0", "1"] {
    service = registry.add_service(name, limits_for(1, 3))
    for line in ["pod=a", "pod=b", "pod=a user=1"] { _ = registry.log(service, "{line} {others}") }
    registry.set_limits(service, each(limits_for(1, 4), limits_for(5, 3)))
  }

  _ = registry.take_alerts()
  expect bytes_to_record_again(edit registry, "pod=a {others}") == 0
  expect registry.problems().is_empty()
  expect bytes_to_record_again(edit registry, "pod=c {others}") == 0
  expect registry.problems().size == 2
}

// A copy allocates as much as the registry holds.
fn bytes_held(registry: Registry) -> Int {
  var copies = List<Registry>()
  bytes = sim.bytes_allocated(() => copies.push(registry))
  expect copies[0].stream_count() == registry.stream_count()
  bytes
}

test "streams that come and go leave no values, names or lists of terms behind" {
  var registry = Registry.new(1), early = 0
  shop = registry.add_service("shop", limits_for(20, 30))
  (pod_count, extra) = (each(5, 40), numbered_labels(each(0, 130)))
  for deploy in 0..60 {
    for pod in 0..pod_count {
      name = "{deploy.zero_pad(2)}-{pod.zero_pad(2)}"
      _ = registry.log(shop, "pod={name} name-{name}=x {extra}")
    }

    _ = registry.retire_idle(shop)
    _ = registry.take_alerts()
    if deploy == 9 { early = bytes_held(registry) }
  }

  expect early > 0 and bytes_held(registry) == early
}

test "once a label has run away, or the places are taken, nothing more is kept" {
  var registry = Registry.new(1)
  shop = registry.add_service("shop", limits_for(4_000_000_000, 100))
  texts = List.filled_by(20_000, n => "{n}")
  requests = texts.map(value => Label { name: "request", value })
  names = texts.map(name => Label { name, value: "x" })
  for labels in [requests, names] {
    early = sim.bytes_allocated(() => {
      for label in labels[..1000] { _ = registry.record(shop, [label]) }
    })

    later = sim.bytes_allocated(() => {
      for label in labels[1000..] { _ = registry.record(shop, [label]) }
    })

    expect early < 100_000 and later == 0
  }
}
