fn hash_of(hasher: Hasher, text: [u8]) -> u32 { hasher.finish(hasher.absorb(hasher.start, text)) }

test "every byte of a short text is in its ends" {
  for size in 1..=short_size {
    plain = List.filled(size, u8('a'))
    for at in 0..size {
      var changed = copy plain
      changed[at] = 'b'
      expect Ends.of(changed) != Ends.of(plain)
    }
  }
}

test "every byte, the size and the seed affect the hash" {
  hasher = Hasher.new(each(0, 1, 99))
  for size in 1..70 {
    plain = List.filled(size, u8(0))
    expect hash_of(hasher, plain) != hash_of(hasher, plain[1..])
    expect hash_of(hasher, plain) != hash_of(Hasher.new(2), plain)
    for at in 0..size {
      var changed = copy plain
      changed[at] = 1
      expect hash_of(hasher, changed) != hash_of(hasher, plain)
    }
  }
}

// Thrown at random, 4,096 hashes hit about 3,223 of 8,192 slots, give or take 21.
test "request numbers spread over a table as random numbers would" {
  hasher = Hasher.new(each(0, 1, 2, 3))
  prefix = each("", "request-", "a-prefix-of-more-than-sixteen-bytes-")
  slots = Set.of(List.filled_by(4096, n => hash_of(hasher, "{prefix}{n}") % 8192))
  expect slots.size > 3100
}

// Terms are small numbers that are close together, so many pairs have equal sums before they're
// scrambled.
test "sets of neighboring numbers have different sums" {
  hasher = Hasher.new(u64(each(0..20)))
  var sums = Set<u64>()
  for a in u64(0)..200 {
    for b in u64(200)..400 { sums.add(hasher.scramble(a) +% hasher.scramble(b)) }
  }

  expect sums.size == 200 * 200
}
