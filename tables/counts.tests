test "a count is exact after every entry, including those that are still queued" (picks: List<u8>) {
  var counts = Counts.new(), plain = List<Int>()
  for pick in picks {
    if plain.is_empty() or pick > 240 {
      counts.add_stream()
      plain.push(0)
    }

    stream = Int(pick) % plain.size
    counts.add_entry(u32(stream))
    plain[stream] += 1
    expect List.filled_by(counts.stream_count(), n => counts.get(u32(n))) == plain
  }
}
