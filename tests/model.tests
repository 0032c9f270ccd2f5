// A slow, plain registry to compare the real one with. It keeps one list of streams, works out
// everything else by searching that, and uses none of the package's code.

// A catch-all's labels are none, and so are a vacant number's.
pub data Stream {
  service: Int,
  labels: List<(Text, Text?)>?,
  entries: Int = 0,
  is_idle: Bool = false,
  is_vacant: Bool = false,
}

pub type Warning = values(Text) | streams(Text?) | conflict(Text) | runaway(Text, Int)

pub type Refusal = streams | values(Text)

pub data Model {
  // For each service, how many values a label can take and how many streams it can have.
  limits: List<(Int, Int)> = [],
  streams: List<Stream> = [],
  warnings: List<(Int, Warning)> = [],
  // The warnings that their services haven't forgotten.
  remembered: List<(Int, Warning)> = [],
  // Every label that has gone to a service's catch-all since its stream alert.
  turned_away: List<(Int, Text, Text)> = [],
  // The labels that each service counts for.
  places: List<(Int, Text)> = [],
  marks: List<(Int, Text)> = [],
}

pub fn Model.add_service(edit self, max_values: Int, max_streams: Int) {
  @streams.push(Stream { service: @limits.size, labels: none })
  @limits.push((max_values, max_streams))
}

pub fn Model.set_limits(edit self, service: Int, max_values: Int, max_streams: Int) -> Refusal? {
  if max_streams < @streams_used(service) { return :streams }
  for name in @names(service) {
    if max_values < @values(service, name).size { return :values(name) }
  }

  if @limits[service] != (max_values, max_streams) { @forget(service) }
  @limits[service] = (max_values, max_streams)
  none
}

pub fn Model.mark_label(edit self, service: Int, name: Text) { @marks.push_unique((service, name)) }

pub fn Model.lift_mark(edit self, service: Int, name: Text) {
  at = @marks.find((service, name)) else return
  _ = @marks.remove(at)
  @forget(service)
}

pub fn Model.marked_labels(self, service: Int) -> List<Text> {
  @marks.filter(mark => mark.0 == service).map(mark => mark.1).sorted()
}

// Returns the retired streams, each with its number.
pub fn Model.retire_idle(edit self, service: Int) -> List<(Int, Stream)> {
  var retired = List<(Int, Stream)>()
  for number, edit stream in @streams {
    if stream.service != service or stream.labels is none { continue }
    if stream.is_idle {
      retired.push((number, stream))
      stream = Stream { service, labels: none, is_vacant: true }
    } else {
      stream.is_idle = true
    }
  }

  @remembered.retain(warning => warning.0 != service or warning.1 is not :conflict(_))
  if not retired.is_empty() {
    lasting = @remembered.filter(
      warning => warning.0 == service and warning.1 is :values(name) and @is_folding(service, name)
    )
    @forget(service)
    @remembered.extend(lasting)
  }

  retired
}

fn Model.forget(edit self, service: Int) {
  @remembered.retain(warning => warning.0 != service)
  @turned_away.retain(label => label.0 != service)
  @places.retain(place => place.0 != service)
}

fn Model.warn(edit self, service: Int, warning: Warning) {
  @warnings.push((service, warning))
  @remembered.push((service, warning))
}

pub fn Model.record(edit self, service: Int, labels: [(Text, Text)]) -> Int {
  sorted = Set.of(labels).keys().sorted()
  number = @stream_for(service, sorted)
  @streams[number].entries += 1
  @streams[number].is_idle = false
  @warn_of_folds(service, copy (@streams[number].labels else []))
  if @has_run_out(service) and @streams[number].labels is none {
    @look_for_runaways(service, sorted)
  }

  number
}

fn Model.warn_of_folds(edit self, service: Int, labels: [(Text, Text?)]) {
  folded = labels.filter(label => label.1 is none and not @marks.has((service, label.0)))
  if folded.any(label => @values(service, label.0).size < @limits[service].0) {
    @warn_of_streams(service)
  }

  for (name, _) in folded {
    is_at_limit = @values(service, name).size == @limits[service].0
    if is_at_limit and not @remembered.has((service, :values(name))) {
      @warn(service, :values(name))
    }
  }
}

fn Model.warn_of_streams(edit self, service: Int) {
  widest = @names(service).min_by(name => -@values(service, name).size)
  if not @has_run_out(service) { @warn(service, :streams(widest)) }
}

fn Model.has_run_out(self, service: Int) -> Bool {
  @remembered.any(warning => warning.0 == service and warning.1 is :streams(_))
}

fn Model.look_for_runaways(edit self, service: Int, labels: [(Text, Text)]) {
  (max_values, max_streams) = @limits[service]
  limit = min(max_values, max_streams)
  for (name, value) in labels { @turned_away.push((service, name, value)) }

  for (name, value) in labels {
    if @is_folding(service, name) or @marks.has((service, name)) { continue }

    var values = @values(service, name)
    if not values.has(value) and @places.count(place => place.0 == service) < 32 {
      @places.push_unique((service, name))
    }

    if not @places.has((service, name)) { continue }
    for other in @turned_away {
      if other.0 == service and other.1 == name { values.add(other.2) }
    }

    if values.size > limit and not @remembered.has((service, :runaway(name, limit))) {
      @warn(service, :runaway(name, limit))
    }
  }
}

pub fn Model.values(self, service: Int, name: Str) -> Set<Text> {
  Set.of(@labels(service).filter_map(label => if label.0 == name { label.1 } else { none }))
}

pub fn Model.is_folding(self, service: Int, name: Text) -> Bool {
  @labels(service).has((name, none))
}

pub fn Model.names(self, service: Int) -> List<Text> {
  Set.of(@labels(service).map(label => label.0)).keys().sorted()
}

pub fn Model.streams_used(self, service: Int) -> Int {
  @streams.count(stream => stream.service == service and stream.labels is not none)
}

fn Model.labels(self, service: Int) -> List<(Text, Text?)> {
  @streams.filter(stream => stream.service == service).flat_map(stream => stream.labels else [])
}

fn Model.find(self, service: Int, labels: List<(Text, Text?)>?) -> Int? {
  @streams.find_where(
    stream => stream.service == service and stream.labels == labels and not stream.is_vacant
  )
}

fn Model.stream_for(edit self, service: Int, labels: [(Text, Text)]) -> Int {
  (max_values, max_streams) = @limits[service]
  catch_all = @find(service, none) else panic("every service has one")
  conflict = labels.first_where(label => labels.count(other => other.0 == label.0) > 1)

  var kept = List<(Text, Text?)>()
  for (name, value) in labels {
    values = @values(service, name)
    fits = values.has(value) or values.size < max_values
    kept.push((name, if fits and not @marks.has((service, name)) { value } else { none }))
  }

  if conflict is none and @find(service, kept) is some(known) { return known }

  is_full = @streams_used(service) == max_streams
  if conflict is none and is_full {
    var folded = List<(Text, Text?)>()
    for (name, value) in kept {
      is_known = value is some(text) and @values(service, name).has(text)
      folded.push((name, if is_known { value } else { none }))
    }

    if @find(service, folded) is some(known) { return known }
  }

  warned = @remembered.filter(warning => warning.0 == service).map(warning => warning.1)
  if conflict is some((name, _)) {
    if not warned.any(old_one => old_one is :conflict(_) | :streams(_)) {
      @warn(service, :conflict(name))
    }

    return catch_all
  }

  if is_full {
    @warn_of_streams(service)
    return catch_all
  }

  if @streams.find_where(stream => stream.service == service and stream.is_vacant) is some(number) {
    @streams[number] = Stream { service, labels: kept }
    return number
  }

  @streams.push(Stream { service, labels: kept })
  @streams.size - 1
}
