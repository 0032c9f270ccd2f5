test "a count is exact after every entry, including those that are still queued" (picks: List<u8>) {
  var counts = Counts.new(), plain = List<Int>()
  for pick in picks {
    if plain.is_empty() or pick > 240 {
      counts.add_stream()
      plain.push(0)
    }

    stream = Int(pick) % plain.size
    counts.add_entry(u32(stream))
    plain[stream] += 1
    expect List.filled_by(counts.stream_count(), n => counts.get(u32(n))) == plain
  }
}

test "a checkpoint and clearing both see the entries that are still queued" (
  steps: List<(u8, u8)>,
) {
  var counts = Counts.new(), plain = [0; 3], is_idle = [true; 3]
  for _ in 0..3 { counts.add_stream() }
  for (kind, pick) in steps {
    stream = u32(pick % 3)
    match kind % 5 {
      0 => counts.checkpoint(stream)
      1 => counts.clear(stream)
      else => counts.add_entry(stream)
    }

    is_idle[stream] = kind % 5 <= 1
    plain[stream] = if kind % 5 == 1 { 0 } else { plain[stream] + Int(not is_idle[stream]) }
    for n in 0..3 {
      expect counts.get(u32(n)) == plain[n] and counts.is_idle(u32(n)) == is_idle[n]
    }
  }
}
