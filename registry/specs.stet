// The terms in which a registry's claims are stated. None of this runs.

part of labelsets

// Streams and their labels.

// Whether an entry with these labels belongs in this stream, and needs no new one.
internal spec fn Registry.is_home(
  self,
  service: ServiceId,
  stream: StreamId,
  labels: [Label],
) -> Bool {
  @services.get(Int(service)) is some(own) and own.is_home(stream, labels)
}

// Whether these labels have a stream, other than the catch-all.
internal spec fn Registry.has_stream_for(self, service: ServiceId, labels: [Label]) -> Bool {
  @services.get(Int(service)) is some(own) and not own.lacks(labels)
}

// Whether a stream has just these labels, with none folded.
internal spec fn Registry.has_exactly(
  self,
  service: ServiceId,
  stream: StreamId,
  labels: [Label],
) -> Bool {
  @services.get(Int(service)) is some(own) and own.has_exactly(u32(stream), labels)
}

// Whether a stream's labels are an entry's, without the values that are folded.
internal spec fn Registry.shows(
  self,
  service: ServiceId,
  shown: [StreamLabel],
  entry: [Label],
) -> Bool {
  @services.get(Int(service)) is some(own) and own.shows(shown, entry)
}

// Whether a stream of this service's has these labels and this count.
spec fn Registry.is_described_by(self, service: ServiceId, retired: RetiredStream) -> Bool {
  retired.entry_count == @counts.exact(Int(retired.stream))
    and @services.get(Int(service)) is some(own)
    and every label: StreamLabel {
      own.has_label(u32(retired.stream), label)
        == any kept in retired.labels { kept.name == label.name and kept.value == label.value }
    }
}

// The number that a service's next stream will take.
spec fn Registry.next_number(self, service: ServiceId) -> Int {
  if @services.get(Int(service)) is some(own) and own.vacancies.lowest() is some(lowest) {
    lowest
  } else {
    @streams.size
  }
}

// Values and marks.

// Whether this value is one of those that its label has taken and the label isn't marked, so that
// it isn't folded.
internal spec fn Registry.keeps_value(self, service: ServiceId, label: Label) -> Bool {
  @services.get(Int(service)) is some(own) and own.keeps_value(label)
}

// Whether some stream has this label folded.
internal spec fn Registry.is_folding(self, service: ServiceId, label: Str) -> Bool {
  @services.get(Int(service)) is some(own) and own.is_folding(label)
}

internal spec fn Registry.is_marked(self, service: ServiceId, label: Str) -> Bool {
  @services.get(Int(service)) is some(own) and own.is_marked(label)
}

// Whether each of these values has been taken, unless its label is at its limit or marked.
internal spec fn Registry.takes_values_with_room(
  self,
  service: ServiceId,
  labels: [Label],
) -> Bool {
  @services.get(Int(service)) is some(own) and own.takes_values_with_room(labels)
}

// Whether a service has no marks, and each label that's folding has as many values as its limit.
internal spec fn Registry.folds_only_at_limit(self, service: ServiceId) -> Bool {
  @services.get(Int(service)) is some(own) and every label: Str {
    not own.is_marked(label)
      and (not own.is_folding(label) or own.values_taken(label) == own.limits().values_per_label)
  }
}

// Whether a label that an earlier registry had marked still is, and has no more values than it had.
internal spec fn Registry.keeps_mark(
  self,
  service: ServiceId,
  label: Str,
  before: Registry,
) -> Bool {
  if before.services.get(Int(service)) is some(was) and was.is_marked(label) {
    @services.get(Int(service)) is some(own)
      and own.is_marked(label)
      and own.values_taken(label) <= was.values_taken(label)
  } else {
    true
  }
}

// What a call can change.

// Whether every other service is just as it was in an earlier registry.
spec fn Registry.changes_only(self, service: ServiceId, before: Registry) -> Bool {
  Int(service) < @services.size
    and @services.size == before.services.size
    and every id, other in @services { id == Int(service) or identical(other, before.services[id]) }
}

// Whether every entry that belonged in a stream of an earlier registry still does.
internal spec fn Registry.keeps_homes(self, before: Registry) -> Bool {
  every service: ServiceId { @keeps_homes_in(service, before) }
}

internal spec fn Registry.keeps_homes_in(self, service: ServiceId, before: Registry) -> Bool {
  every stream: StreamId {
    every labels: List<Label> {
      if before.is_home(service, stream, labels) { @is_home(service, stream, labels) }
    }
  }
}

// Whether each number of an earlier registry's has the same service, and each of its streams but
// these is still there, with the same labels.
internal spec fn Registry.keeps_streams(self, before: Registry, retired: [StreamId]) -> Bool {
  before.services.size <= @services.size
    and (every number, stream in before.streams { @streams.get(number)?.service == stream.service })
    and every id, service in before.services {
      every number: u32 {
        if service.has(number) and not retired.has(StreamId(number)) {
          @services[id].keeps_stream(number, service)
        }
      }
    }
}

spec fn Registry.keeps_counts(self, before: Registry) -> Bool {
  every number in 0..@streams.size {
    @counts.exact(number) == before.counts.exact(number)
      and @counts.recent(number) == before.counts.recent(number)
  }
}

// Whether a service has one more stream than it had, whose number is no longer vacant or is new.
spec fn Registry.adds_stream(self, service: ServiceId, stream: StreamId, before: Registry) -> Bool {
  @streams.size == max(before.streams.size, Int(stream) + 1)
    and @services.get(Int(service)) is some(own)
    and before.services.get(Int(service)) is some(was)
    and own.stream_count == was.stream_count + 1
    and own.fills_vacancy(was, u32(stream))
}

// Whether this label is marked or not, as given, the batch has ended, and nothing else has changed,
// unless it's the alerts that this service remembers.
spec fn Registry.sets_mark(
  self,
  service: ServiceId,
  label: Str,
  before: Registry,
  is_marked: Bool,
) -> Bool {
  identical(self, Registry {
    ..before,
    services: @services,
    batch: Batch { ..before.batch, room: 0 },
  })
    and @changes_only(service, before)
    and @keeps_streams(before, [])
    and @services[Int(service)].sets_mark(before.services[Int(service)], label, is_marked)
}

// Alerts.

// Whether an entry that went to this stream has raised just the alerts that it should:
// - A label gets a value alert when that limit folds it, unless the service remembers one.
// - An entry in the catch-all raises the alert for its own reason, and one that's folded for lack
//   of streams raises the stream alert, unless the service remembers it.
// - From the stream alert on, the catch-all's new values are counted, and a label gets one runaway
//   alert when they take it over the limit.
internal spec fn Registry.reports_entry(
  self,
  service: ServiceId,
  stream: StreamId,
  labels: [Label],
  before: Registry,
) -> Bool {
  @services.get(Int(service)) is some(own)
    and before.services.get(Int(service)) is some(was)
    and own.reports_entry(was, labels, @alerts, before.alerts, stream == own.catch_all)
}

internal spec fn Registry.has_value_alert(self, service: ServiceId, label: Str) -> Bool {
  @services.get(Int(service)) is some(own) and own.has_value_alert(label)
}

internal spec fn Registry.remembers_nothing(self, service: ServiceId) -> Bool {
  @services.get(Int(service)) is some(own) and own.remembers_nothing()
}

// Whether each value alert or stream alert that a service remembers is among those that are
// waiting.
internal spec fn Registry.has_waiting(self, service: ServiceId) -> Bool {
  @services.get(Int(service)) is some(own) and own.remembers_only(@alerts)
}

// Whether the waiting value alerts name each label that a service remembers one for once, and no
// other.
internal spec fn Registry.has_reported(self, service: ServiceId) -> Bool {
  @services.get(Int(service)) is some(own) and every label: Str {
    alerts.count_value_alerts(@alerts, own.name, label) == Int(own.has_value_alert(label))
  }
}

// Whether the waiting runaway alerts name each of a service's runaway labels once, and no other.
internal spec fn Registry.has_reported_runaways(self, service: ServiceId) -> Bool {
  @services.get(Int(service)) is some(own) and every label: Str {
    alerts.count_runaway_alerts(@alerts, label) == Int(own.is_runaway(label))
  }
}
