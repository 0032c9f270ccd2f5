// The steps by which `record` finds an entry's stream, or makes one.

part of labelsets

// A batch is cut off after this many entries, in case the sender has changed.
const max_batch_size = 256

// A run of entries for one service, and the labels that they have all shared.
type Batch {
  service: ServiceId = ServiceId(0),
  // How many more entries it can take.
  room: Size = 0,
  steady: Box<Steady> = Box.of(Steady.new()),
}

// Has the next entry begin a new batch. Call this whenever a label may come to have another Code,
// or an alert that's due, since the batch would go on using what it remembers.
fn Batch.end(edit self) { @room = 0 }

inline fn Registry.recognize(edit self, service: ServiceId, labels: [Label]) -> Recognition {
  spec before = (old self).state_of(service)
  claim never allocates
  claim identical(self, Registry { ..old self, services: @services, batch: @batch })
  claim @batch.service == service
  claim @changes_only(service, old self) and @state_of(service).stores_the_same(before)
  claim @state_of(service).follows(before)
  claim @state_of(service).has_reported_the_same(before)
  claim @state_of(service).bears_out(result, labels)

  if service != @batch.service or @batch.room == 0 { @begin_batch(service, labels) }

  @batch.room -= 1
  @state_of(service).recognize(labels, edit @batch.steady.value)
}

fn Registry.begin_batch(edit self, service: ServiceId, labels: [Label]) {
  @state_of(service).begin_batch(labels, edit @batch.steady.value)
  (@batch.service, @batch.room) = (service, max_batch_size)
}

// Raises the alerts that are due for an entry in a stream that was already there.
fn Registry.report_folds(edit self, service: ServiceId, stream: StreamId, labels: [Label]) {
  spec before = (old self).state_of(service)
  proved require @services.get(Int(service)) is some(own) and own.bears_out(:due(stream), labels)
  claim @alerts.size > old @alerts.size
  claim identical(self, Registry { ..old self, services: @services, alerts: @alerts })
  claim @changes_only(service, old self)
    and @state_of(service).follows(before)
    and @state_of(service).stores_the_same(before)
  claim @reports_entry(service, stream, labels, old self)

  @state_of(service).report_folds(labels, edit @alerts)
  proof services.due_alert_is_raised(before, @state_of(service), labels, @alerts, old @alerts)
  proof services.still_agrees(before, @state_of(service), @batch.steady.value)
}

// Returns a new stream for labels that weren't recognized, or else the catch-all.
fn Registry.admit(edit self, service: ServiceId, labels: [Label], code: Code?) -> StreamId {
  spec before = (old self).state_of(service)
  proved require @services.get(Int(service)) is some(own)
    and own.bears_out(if code is some(known) { :new_set(known) } else { :unknown }, labels)
  claim Int(result) < @stream_count()
    and @service_of(result) == service
    and @changes_only(service, old self)
  claim if result == @catch_all(service) {
    @stream_count() == (old self).stream_count() and @state_of(service).stores_the_same(before)
  } else {
    Int(result) == (old self).next_number(service)
      and @adds_stream(service, result, old self)
      and @takes_values_with_room(service, labels)
  }

  claim @keeps_counts(old self) and @state_of(service).honors_marks(before)
  claim every number, stream in old @streams { @streams.get(number)?.service == stream.service }
  claim @state_of(service).reaches_limit_before_folding(before)
  claim @reports_entry(service, result, labels, old self)
  claim @is_home(service, result, labels) and @state_of(service).follows(before)

  vacant = @state_of(service).vacancies.lowest()
  number = if vacant is some(lowest) { Size(lowest) } else { @streams.size }
  admitted = @state_of(service).admit(labels, code, number, edit @alerts)
  proof services.still_agrees(before, @state_of(service), @batch.steady.value)
  bookmark = admitted else return @catch_all(service)
  if vacant is not none {
    @streams[number].bookmark = bookmark
    return StreamId(number)
  }

  // No service has used more than it was promised, so the new stream's number was promised too.
  proof sum_le(@services, own => own.number_count() + 1, own => own.numbers_needed(own.max_streams))
  @streams.push(Stream { service, bookmark })
  @counts.add_stream()
  StreamId(number)
}
