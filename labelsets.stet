// Turns sets of log labels into compact stream numbers.

pub module

part registry/recording, registry/retiring
part registry/specs, proofs/labelsets

import ./alerts
import ./service as services { Bookmark, Member, Recognition, Service }
import ./tables/codes { Code }
import ./tables/counts { Counts }
import ./tables/dictionary
import ./tables/entries { has_conflict, same_labels }
import ./tables/hash { Hasher }
import ./tables/rows
import ./tables/steady { Steady }

// One label of a log entry, as in `Label { name: "level", value: "info" }`. It borrows its text.
pub type Label = rows.Label

// Streams are numbered from 0, with no gaps, across all services. `u32(stream)` is the number, and
// `StreamId(number)` goes back. Passing one that this registry never gave out is a panic. Once a
// stream is retired, its number is reused for another of the same service.
pub type StreamId = services.StreamId

// Services are numbered in the same way.
pub type ServiceId = distinct u32

pub type StreamLabel = services.StreamLabel
pub type LabelUsage = dictionary.LabelUsage
pub type Limits = services.Limits

// What a stream was when it was retired. It owns its text, so later calls don't affect it.
pub data RetiredStream { stream: StreamId, labels: List<RetiredLabel>, entry_count: Int }

// The value is none if it was folded.
pub data RetiredLabel { name: Text, value: Text? }

pub type Alert = alerts.Alert
pub type Problem = alerts.Problem

pub type AddServiceError = name_taken | out_of_stream_numbers

AddServiceError is Shown {
  fn text(self) -> LogLine {
    match self {
      :name_taken => "there's already a service with that name"
      :out_of_stream_numbers => "the services' stream limits add up to more than 32 bits can number"
    }
  }
}

pub type SetLimitsError =
  // The stream limit is below the streams that the service has used.
  | too_few_streams
  // The value limit is below this label's value count.
  | too_few_values(label: Text)
  | out_of_stream_numbers

SetLimitsError is Shown {
  fn text(self) -> LogLine {
    match self {
      :too_few_streams => "the service has more streams than that limit"
      :too_few_values(label) => "label {alerts.quoted(label)} has more values than that limit"
      :out_of_stream_numbers => "{AddServiceError.out_of_stream_numbers}"
    }
  }
}

const stream_numbers = 1 << 32

// Where a stream's labels are stored. A catch-all has none, and nor does a vacant number.
type Stream { service: ServiceId, bookmark: Bookmark? }

pub type Registry {
  hasher: Hasher,
  service_ids: Map<Text, ServiceId> = Map(),
  services: List<Service> = [],
  // How many stream numbers there would be if every service used all of its allowance.
  promised_streams: Size = 0,
  streams: List<Stream> = [],
  counts: Counts = Counts.new(),
  alerts: List<Alert> = [],
  batch: Batch = Batch {},
}
  claim @counts.stream_count() == @streams.size
  claim every stream in @streams { Int(stream.service) < @services.size }
  // A service's numbers are its streams', its vacant ones and its catch-all's.
  claim every number, service in @services {
    @streams.count(stream => Int(stream.service) == number) == service.number_count() + 1
  }
  // Each stream takes a number that was promised to its service, and all of those numbers exist.
  claim @streams.size == @services.sum(service => service.number_count() + 1)
  claim @promised_streams == @services.sum(service => service.numbers_needed(service.max_streams))
  claim @streams.size <= @promised_streams <= stream_numbers
  // Each number in a service's tables is one of its own.
  claim every id, service in @services {
    @streams.get(Int(service.catch_all)) is some(stream) and Int(stream.service) == id
  }
  claim every id, service in @services {
    every number: u32 {
      if service.has(number) or service.vacancies.has(number) {
        number != u32(service.catch_all)
          and @streams.get(number) is some(stream)
          and Int(stream.service) == id
      }
    }
  }
  claim every number, stream in @streams {
    @services.get(Int(stream.service)) is some(service)
      and service.bookmark_of(u32(number)) == stream.bookmark
      and (stream.bookmark is not none
        or Int(service.catch_all) == number
        or service.vacancies.has(u32(number)))
  }
  // A name leads to the service that has it.
  claim every name, id in @service_ids { @services.get(Int(id))?.name == name }
  claim every id, service in @services {
    @service_ids.get(service.name) is some(own) and Int(own) == id
  }
  // The steady labels are those of the batch's service.
  claim @batch.room == 0
    or (@services.get(Int(@batch.service)) is some(service)
      and service.agrees_with(@batch.steady.value))

// The seed keys the hash tables, so that outsiders can't choose labels that collide. Make it random
// and keep it secret. It never affects a stream's number.
pub fn Registry.new(seed: u64) -> Registry { Registry { hasher: Hasher.new(seed) } }

// Adds a service, along with its catch-all stream. Its whole allowance of stream numbers is set
// aside now, so that no other service can take them. That uses no memory.
pub fn Registry.add_service(edit self, name: Str, limits: Limits = Limits {}) -> ServiceId
    fails AddServiceError {
  claim fails
    == ((old self).find_service(name) is not none
      or old @promised_streams + limits.streams + 1 > stream_numbers)

  claim @stream_count() == (old self).stream_count() + Int(succeeds)
  claim @keeps_counts(old self)

  claim if succeeds {
    @services.get(Int(result)) is some(added)
      and added.name == name
      and added.limits() == limits
      and added.stream_count == 0
      and added.remembers_nothing()
  }

  claim if succeeds {
    every label: Str {
      not @is_folding(result, label) and not @is_marked(result, label)
    }
  }

  claim @keeps_homes(old self)
    and @keeps_streams(old self, [])
    and (old @services).is_prefix_of(@services)
    and @alerts == old @alerts

  if @service_ids.has(name) { fail :name_taken }
  promised = @promised_streams + limits.streams + 1
  if promised > stream_numbers { fail :out_of_stream_numbers }

  @promised_streams = promised
  id = ServiceId(@services.size)
  @service_ids[name] = id
  @services.push(Service.new(name, limits, StreamId(@streams.size), @hasher))
  @streams.push(Stream { service: id, bookmark: none })
  @counts.add_stream()
  id
}

pub fn Registry.find_service(self, name: Str) -> ServiceId? {
  claim if result is some(id) {
    @service_name(id) == name
  } else {
    every service in @services { service.name != name }
  }

  @service_ids.get(name)
}

pub fn Registry.limits_of(self, service: ServiceId) -> Limits { @state_of(service).limits() }

// Replaces a service's limits. If that changes one, the service forgets all of its alerts, so they
// can come again. A refusal changes nothing.
pub fn Registry.set_limits(edit self, service: ServiceId, limits: Limits) fails SetLimitsError {
  spec before = (old self).state_of(service)
  spec has_streams = before.stream_count <= limits.streams
  spec has_values = every label: Str { before.values_taken(label) <= limits.values_per_label }
  spec has_numbers = (old @promised_streams)
      - before.numbers_needed(before.max_streams)
      + before.numbers_needed(limits.streams)
    <= stream_numbers

  // A refusal gives the first reason that applies, and changes nothing.
  claim succeeds == (has_streams and has_values and has_numbers)
  claim (fails :too_few_streams) == not has_streams
  claim (fails :out_of_stream_numbers) == (has_streams and has_values and not has_numbers)
  claim if fails :too_few_values(named) {
    before.values_taken(named) > limits.values_per_label and every label: Str {
      if label < named { before.values_taken(label) <= limits.values_per_label }
    }
  }

  claim if succeeds { @limits_of(service) == limits } else { identical(self, old self) }

  // The service forgets its alerts only if a limit changes. No stream, count or waiting alert does.
  claim if succeeds and limits != before.limits() {
    @remembers_nothing(service)
  } else {
    identical(@services, old @services)
  }

  claim @changes_only(service, old self) and @keeps_streams(old self, [])
  claim identical(@streams, old @streams)
    and identical(@counts, old @counts)
    and @alerts == old @alerts
  claim @state_of(service).honors_marks(before)

  own = @state_of(service)
  if limits.streams < own.stream_count { fail :too_few_streams }
  if own.first_label_over(limits.values_per_label) is some(label) { fail :too_few_values(label) }
  promised =
    @promised_streams - own.numbers_needed(own.max_streams) + own.numbers_needed(limits.streams)
  if promised > stream_numbers { fail :out_of_stream_numbers }

  @promised_streams = promised
  @state_of(service).set_limits(limits)

  // A value that the batch remembers as folded may now have room.
  @batch.end()
}

// Folds every value of a label from now on, with no alert. A stream that has one of its values
// stays until it's retired, but gets no entries while the label is marked.
pub fn Registry.mark_label(edit self, service: ServiceId, label: Str) {
  spec before = (old self).state_of(service)

  // Only the mark changes. No alert is raised or forgotten, and no stream or count changes.
  claim @sets_mark(service, label, old self, is_marked: true)
    and @state_of(service).has_reported_the_same(before)
  claim if before.is_marked(label) { identical(@services, old @services) }

  @state_of(service).mark_label(label)

  // A value that the batch remembers may now be folded.
  @batch.end()
}

// Lets a marked label take new values again. The service forgets all of its alerts, as when its
// limits change. If the label isn't marked, nothing changes.
pub fn Registry.lift_mark(edit self, service: ServiceId, label: Str) {
  spec before = (old self).state_of(service)

  // The service forgets its alerts only if the mark was there. No stream, count or waiting alert
  // changes.
  claim @sets_mark(service, label, old self, is_marked: false)
  claim if before.is_marked(label) {
    @remembers_nothing(service)
  } else {
    identical(@services, old @services)
  }

  @state_of(service).lift_mark(label)

  // A value that the batch remembers as folded may now have room.
  @batch.end()
}

// A service's marked labels, in order of name.
pub fn Registry.marked_labels(self, service: ServiceId) -> List<Text> {
  claim every label: Str { result.has(label) == @is_marked(service, label) }
  claim every j in 0..result.size {
    every i in 0..j { result[i] < result[j] }
  }

  @state_of(service).marked_labels()
}

// Retires each of a service's streams that has had no entry since the last such call, and returns
// them in order of number. The service forgets its conflict alert. If any stream is retired, it
// also forgets its stream alert and its runaway alerts, and later streams will reuse those numbers.
pub fn Registry.retire_idle(edit self, service: ServiceId) -> List<RetiredStream> {
  spec before = (old self).state_of(service)
  spec numbers = result.map(retired => retired.stream)

  // It returns just the streams that have had no entry since their checkpoint, in order of number,
  // each with the labels and the count that it had.
  claim every number: u32 {
    numbers.has(StreamId(number)) == before.is_idle(number, old @counts)
  }

  claim every j in 0..result.size {
    every i in 0..j { u32(result[i].stream) < u32(result[j].stream) }
  }

  claim every retired in result { (old self).is_described_by(service, retired) }

  // Those numbers are vacant, with no entries. Every other stream keeps its labels and its count,
  // and this service's get a new checkpoint.
  claim @state_of(service).retires(before, old @counts) and @keeps_streams(old self, numbers)
  claim @stream_count() == (old self).stream_count()
  claim every number: u32 {
    @counts.exact(number)
        == (if before.is_idle(number, old @counts) { 0 } else { (old @counts).exact(number) })
      and @counts.recent(number)
        == if before.has(number) { 0 } else { (old @counts).recent(number) }
  }

  // The service always forgets its conflict alert. It forgets others only if a stream is retired,
  // and then it keeps no value of theirs.
  claim if result.is_empty() {
    @state_of(service).forgets_only_conflict(before)
  } else {
    @state_of(service).keeps_only_value_alerts(before) and @state_of(service).has_no_leftovers()
  }

  claim every label: Str {
    @state_of(service).values_taken(label) <= before.values_taken(label)
  }

  claim @changes_only(service, old self)
    and @alerts == old @alerts
    and @promised_streams == old @promised_streams

  idle = @state_of(service).idle_numbers(@counts)
  retired = idle.map(number => @as_retired(StreamId(number)))
  if idle.is_empty() {
    @state_of(service).forget_conflict()
    proof services.labels_are_kept(before, @state_of(service))
    proof services.still_agrees(before, @state_of(service), @batch.steady.value)
  } else {
    @vacate(service, idle)
    proof services.retiring_adds_no_value(before, @state_of(service), old @counts)
  }

  proof services.members_are_its_streams(@state_of(service))
  members = @state_of(service).members
  spec earlier = @counts
  for done, member in members {
    invariant every number: u32 {
      is_done = any other in members[..done] { other.number == number }
      @counts.recent(number) == if is_done { 0 } else { earlier.recent(number) }
    }

    @counts.checkpoint(member.number)
  }

  retired
}

// Counts one log entry, and returns its stream. The labels can be in any order.
pub simd fn Registry.record(edit self, service: ServiceId, labels: [Label]) -> StreamId {
  spec before = (old self).state_of(service)

  // The entry is counted in the stream that's returned, and in no other.
  claim Int(result) < @stream_count()
  claim every number in 0..@stream_count() {
    @counts.exact(number) == (old @counts).exact(number) + Int(number == Int(result))
      and @counts.recent(number) == (old @counts).recent(number) + Int(number == Int(result))
  }

  // Only the entry's own stream can be new, and it takes its service's lowest vacant number, or
  // else the next. Any other entry adds no term or set.
  claim if Int(result) == (old self).next_number(service) {
    @adds_stream(service, result, old self)
  } else {
    @stream_count() == (old self).stream_count() and @state_of(service).stores_the_same(before)
  }

  // Unless the service was full, a value is only folded if its label is at its limit or marked.
  // None begins to fold sooner.
  claim has_conflict(labels)
    or before.stream_count == @state_of(service).max_streams
    or @takes_values_with_room(service, labels)
  claim @state_of(service).reaches_limit_before_folding(before)

  // A marked label takes no value.
  claim @state_of(service).honors_marks(before)

  // The stream is one of this service's. These labels belong in it, and whatever belonged in a
  // stream before still does. proved.stet draws the conclusions.
  claim @service_of(result) == service
    and @is_home(service, result, labels)
    and @keeps_homes(old self)
  claim @keeps_streams(old self, [])
  claim @limits_of(service) == (old self).limits_of(service)
  claim @service_name(service) == (old self).service_name(service)

  // It raises each alert that's due for it, and no other.
  claim @reports_entry(service, result, labels, old self)

  // An entry that already has a stream never gets as far as the code that makes one.
  claim if (old self).has_stream_for(service, labels) { Registry.admit never called }

  // Nor does it reach the code that reports a fold, unless it raises an alert.
  claim if @alerts.size == old @alerts.size { Registry.report_folds never called }

  // No other service's tables or allowance change.
  claim @changes_only(service, old self)

  stream = match @recognize(service, labels) {
    :known(known) => {
      proof services.stream_explains_its_folds(@state_of(service), u32(known), labels)
      proof services.known_entry_raises_nothing(before, @state_of(service), labels, @alerts)
      known
    }
    :due(known) => {
      proof services.stream_explains_its_folds(@state_of(service), u32(known), labels)
      @report_folds(service, known, labels)
      known
    }
    :new_set(code) => @admit(service, labels, code)
    :unknown => @admit(service, labels, none)
  }

  prove every id, was in old @services { @services[id].keeps_homes(was) } by {
    services.homes_are_kept(was, @services[id])
  }

  proof services.labels_are_kept(before, @state_of(service))
  @counts.add_entry(u32(stream))
  stream
}

// Returns the alerts that have been raised since the last call, oldest first. They wait until
// they're taken, and a service can raise the same ones again once it has forgotten them.
pub fn Registry.take_alerts(edit self) -> List<Alert> {
  claim result == old @alerts and identical(self, Registry { ..old self, alerts: [] })

  @alerts.take()
}

// The overflow stream that takes a service's entries when they can't have any other.
pub fn Registry.catch_all(self, service: ServiceId) -> StreamId { @state_of(service).catch_all }

pub fn Registry.service_name(self, service: ServiceId) -> Str { @state_of(service).name }

// How many services there are.
pub fn Registry.service_count(self) -> Size { @services.size }

// How many stream numbers there are, in all services. That includes the vacant ones.
pub fn Registry.stream_count(self) -> Size { @streams.size }

// How many entries have been counted in a stream.
pub fn Registry.entry_count(self, stream: StreamId) -> Int {
  claim result == @counts.exact(Int(stream))

  @counts.get(u32(stream))
}

pub fn Registry.service_of(self, stream: StreamId) -> ServiceId { @streams[Int(stream)].service }

// Whether a number's stream has been retired, and no other has taken it yet.
pub fn Registry.is_vacant(self, stream: StreamId) -> Bool {
  claim result == @state_of(@service_of(stream)).vacancies.has(u32(stream))

  Stream { service, bookmark } = @streams[Int(stream)]
  bookmark is none and stream != @catch_all(service)
}

// Whether a stream is a catch-all or has a folded label. Its labels then don't say all that its
// entries' labels did, so keep those with each entry if you need them.
pub fn Registry.is_overflow(self, stream: StreamId) -> Bool {
  claim if @is_vacant(stream) { not result }
  claim result
    == (stream == @catch_all(@service_of(stream))
      or @state_of(@service_of(stream)).has_folded_label(u32(stream)))
  claim every id: ServiceId {
    every entry: List<Label> {
      if @is_home(id, stream, entry) {
        result == (stream == @catch_all(id) or any label in entry { not @keeps_value(id, label) })
      }
    }
  }

  Stream { service, bookmark } = @streams[Int(stream)]
  @state_of(service).is_overflow(stream, bookmark else return stream == @catch_all(service))
}

// A stream's labels, sorted by name. A catch-all has none, and nor does a vacant number.
pub fn Registry.labels_of(self, stream: StreamId) -> List<StreamLabel> {
  claim @state_of(@service_of(stream)).has_just(u32(stream), result)
  claim if @is_vacant(stream) { result.is_empty() }
  claim every id: ServiceId {
    every entry: List<Label> {
      if @is_home(id, stream, entry) {
        if stream == @catch_all(id) { result.is_empty() } else { @shows(id, result, entry) }
      }
    }
  }

  // Callers mostly read the streams in order.
  if @streams.get(Int(stream) + 4) is some(later) and later.bookmark is some(ahead) {
    @state_of(later.service).prefetch(ahead)
  }

  Stream { service, bookmark } = @streams[Int(stream)]
  @state_of(service).labels_of(stream, bookmark else return [])
}

// How many values a label has taken in a service. Those that were folded aren't counted.
pub fn Registry.value_count(self, service: ServiceId, label: Str) -> Size {
  claim result == @state_of(service).values_taken(label)
  claim result <= @limits_of(service).values_per_label

  @state_of(service).value_count(label)
}

// Each of a service's labels, starting with the one that has the most values.
pub fn Registry.label_usage(self, service: ServiceId) -> List<LabelUsage> {
  @state_of(service).label_usage()
}

// How much of its stream limit a service has used.
pub fn Registry.streams_used(self, service: ServiceId) -> Size {
  claim result + @state_of(service).vacancies.size() + 1
    == @streams.count(stream => Int(stream.service) == Int(service))
  claim result <= @limits_of(service).streams

  @state_of(service).stream_count
}

// All that's kept for one service. An id that this registry never gave out is a panic.
inline fn Registry.state_of(self, service: ServiceId) -> edit Service { @services[Int(service)] }
