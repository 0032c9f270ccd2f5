part of labelsets

internal proof fn overflows_for_a_reason(
  registry: Registry,
  service: ServiceId,
  stream: StreamId,
  entry: [Label],
) {
  spec own = registry.services[Int(service)]

  require registry.is_home(service, stream, entry)

  claim if stream == own.catch_all {
    has_conflict(entry) or own.stream_count == own.max_streams
  } else {
    every label in entry {
      registry.has_value(service, label) or registry.is_folding(service, label.name)
    }
  }

  if stream != own.catch_all { services.only_a_full_label_folds(own, u32(stream), entry) }
}

internal proof fn has_one_home(
  registry: Registry,
  service: ServiceId,
  first: StreamId,
  a: [Label],
  second: StreamId,
  b: [Label],
) {
  require registry.is_home(service, first, a)
  claim if same_labels(a, b) { registry.is_home(service, second, b) == (first == second) }

  if same_labels(a, b) {
    services.has_one_home(registry.services[Int(service)], first, a, second, b)
  }
}

internal proof fn folding_is_no_runaway(registry: Registry, service: ServiceId, name: Str) {
  claim if registry.services.get(Int(service)) is some(own) {
    not (own.is_folding(name) and own.is_runaway(name))
  }

  if registry.services.get(Int(service)) is some(own) { services.folding_is_no_runaway(own, name) }
}

spec fn Registry.changes_only(self, service: ServiceId, before: Registry) -> Bool {
  Int(service) < @services.size
    and @services.size == before.services.size
    and every id, other in @services { id == Int(service) or identical(other, before.services[id]) }
}

spec fn have_same_services(streams: [Stream], earlier: [Stream]) -> Bool {
  streams.size == earlier.size
    and every number, stream in streams { stream.service == earlier[number].service }
}

spec fn are_cleared(counts: Counts, before: Counts, numbers: [u32]) -> Bool {
  counts.stream_count() == before.stream_count() and every number: u32 {
    counts.exact(number) == (if numbers.has(number) { 0 } else { before.exact(number) })
      and counts.recent(number) == if numbers.has(number) { 0 } else { before.recent(number) }
  }
}
