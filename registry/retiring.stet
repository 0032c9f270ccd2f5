// The steps by which `retire_idle` gives up streams.

part of labelsets

fn Registry.as_retired(self, stream: StreamId) -> RetiredStream {
  claim result.stream == stream and @is_described_by(@service_of(stream), result)

  labels = @labels_of(stream)
    .map(label => RetiredLabel { name: label.name, value: label.value.map(value => Text(value)) })

  RetiredStream { stream, labels, entry_count: @entry_count(stream) }
}

fn Registry.vacate(edit self, service: ServiceId, idle: [u32]) {
  spec before = (old self).state_of(service)
  proved require Int(service) < @services.size and every number: u32 {
    idle.has(number) == @state_of(service).is_idle(number, @counts)
  }

  claim @state_of(service).retires(before, old @counts)
  claim @state_of(service).keeps_only_value_alerts(before) and @state_of(service).has_no_leftovers()
  claim @changes_only(service, old self)
    and @alerts == old @alerts
    and @promised_streams == old @promised_streams
  claim have_same_services(@streams, old @streams) and are_cleared(@counts, old @counts, idle)

  @state_of(service).retire_idle(@counts, @hasher)
  proof services.members_are_its_streams(@state_of(service))
  update_bookmarks(edit @streams, @state_of(service).members, idle)
  for number in idle { @counts.clear(number) }

  // The Codes that the batch remembers are those of the old tables.
  @batch.end()
}

fn update_bookmarks(edit streams: [Stream], members: [Member], idle: [u32]) {
  proved require members.all_distinct(member => member.number)
  claim have_same_services(streams, old streams)
  claim every member in members { streams.get(member.number)?.bookmark == member.bookmark }
  claim every number, stream in streams {
    (any member in members { member.number == number })
      or stream.bookmark
        == if any vacant in idle { vacant == number } {
          none
        } else {
          (old streams)[number].bookmark
        }
  }

  for number in idle { streams[number].bookmark = none }
  for member in members { streams[member.number].bookmark = member.bookmark }
}
