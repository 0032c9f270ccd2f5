part of labelsets

internal proof fn overflows_for_a_reason(
  registry: Registry,
  service: ServiceId,
  stream: StreamId,
  entry: [Label],
) {
  spec own = registry.services[Int(service)]

  require registry.is_home(service, stream, entry)

  claim if stream == own.catch_all {
    has_conflict(entry) or own.stream_count == own.max_streams
  } else {
    every label in entry {
      registry.keeps_value(service, label) or registry.is_folding(service, label.name)
    }
  }

  if stream != own.catch_all { services.stream_explains_its_folds(own, u32(stream), entry) }
}

internal proof fn has_one_home(
  registry: Registry,
  service: ServiceId,
  first: StreamId,
  a: [Label],
  second: StreamId,
  b: [Label],
) {
  require registry.is_home(service, first, a)
  claim if same_labels(a, b) { registry.is_home(service, second, b) == (first == second) }

  if same_labels(a, b) {
    services.has_one_home(registry.services[Int(service)], first, a, second, b)
  }
}

internal proof fn own_stream_keeps_labels(
  before: Registry,
  now: Registry,
  service: ServiceId,
  stream: StreamId,
  entry: [Label],
) {
  require before.is_home(service, stream, entry), stream != before.catch_all(service)
  require every label in entry { before.keeps_value(service, label) }
  require any retired: List<StreamId> {
    now.keeps_streams(before, retired) and not retired.has(stream)
  }

  claim now.has_exactly(service, stream, entry)

  services.exact_labels_are_held(before.services[Int(service)], u32(stream), entry)
}

internal proof fn own_stream_is_home(
  registry: Registry,
  service: ServiceId,
  stream: StreamId,
  entry: [Label],
) {
  require registry.has_exactly(service, stream, entry)
  require every label in entry { not registry.is_marked(service, label.name) }
  claim registry.is_home(service, stream, entry)

  services.exact_labels_are_held(registry.services[Int(service)], u32(stream), entry)
}

internal proof fn exact_labels_last(
  before: Registry,
  now: Registry,
  service: ServiceId,
  stream: StreamId,
  entry: [Label],
) {
  require before.has_exactly(service, stream, entry), now.keeps_streams(before, [])
  claim now.has_exactly(service, stream, entry)
  claim now.service_of(stream) == service and stream != now.catch_all(service)
}

internal proof fn shown_entry_is_home(
  registry: Registry,
  stream: StreamId,
  shown: [StreamLabel],
  entry: [Label],
) {
  spec service = registry.service_of(stream)
  spec own = registry.services[Int(service)]

  require Int(stream) < registry.stream_count()
  require own.stream_count == own.max_streams,
    own.has(u32(stream)),
    own.has_just(u32(stream), shown)
  require not has_conflict(entry), own.shows(shown, entry)

  claim registry.is_home(service, stream, entry)

  services.shown_entry_is_held(own, u32(stream), shown, entry)
}

internal proof fn folding_is_no_runaway(registry: Registry, service: ServiceId, name: Str) {
  claim if registry.services.get(Int(service)) is some(own) {
    (own.is_folding(name) or not own.has_value_alert(name))
      and not (own.is_folding(name) and own.is_runaway(name))
  }

  if registry.services.get(Int(service)) is some(own) { services.folding_is_no_runaway(own, name) }
}

internal proof fn recording_keeps_alerts_waiting(
  before: Registry,
  now: Registry,
  service: ServiceId,
  labels: [Label],
  stream: StreamId,
) {
  spec was = before.services[Int(service)]
  spec own = now.services[Int(service)]
  spec is_turned_away = stream == now.catch_all(service)

  require now.changes_only(service, before), own.name == was.name
  require now.reports_entry(service, stream, labels, before)

  claim every id: ServiceId {
    if before.has_waiting(id) { now.has_waiting(id) }
  }

  if before.has_waiting(service) {
    services.new_alerts_are_told(was, own, labels, now.alerts, before.alerts, is_turned_away)
  }
}

internal proof fn folds_have_their_alerts(
  before: Registry,
  now: Registry,
  service: ServiceId,
  labels: [Label],
  stream: StreamId,
) {
  spec own = now.services[Int(service)]

  require now.reports_entry(service, stream, labels, before), now.is_home(service, stream, labels)

  claim stream == own.catch_all or every label in labels {
    own.keeps_value(label)
      or own.is_marked(label.name)
      or if own.values_taken(label.name) == own.limits().values_per_label {
        own.has_value_alert(label.name)
      } else {
        own.has_stream_alert()
      }
  }
}

internal proof fn marking_keeps_alerts_waiting(
  before: Registry,
  now: Registry,
  service: ServiceId,
  label: Str,
) {
  require now.sets_mark(service, label, before, is_marked: true)
  require now.services[Int(service)].has_reported_the_same(before.services[Int(service)])
  claim every id: ServiceId {
    if before.has_waiting(id) { now.has_waiting(id) }
  }

  services.value_alerts_are_kept(before.services[Int(service)], now.services[Int(service)])
}

spec fn have_same_services(streams: [Stream], earlier: [Stream]) -> Bool {
  streams.size == earlier.size
    and every number, stream in streams { stream.service == earlier[number].service }
}

spec fn are_cleared(counts: Counts, before: Counts, numbers: [u32]) -> Bool {
  counts.stream_count() == before.stream_count() and every number: u32 {
    counts.exact(number) == (if numbers.has(number) { 0 } else { before.exact(number) })
      and counts.recent(number) == if numbers.has(number) { 0 } else { before.recent(number) }
  }
}
