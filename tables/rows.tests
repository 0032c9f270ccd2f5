fn hash_of(seed: u64, name: Str, value: Str) -> u64 {
  RowHasher.new(Hasher.new(seed)).hash(Rows.of(Label { name, value }))
}

test "every byte, the sizes and the seed affect the hash" {
  seed: u64 = each(0, 1, 99)
  for size in 1..=max_value_size {
    plain = "\0".repeat(size)
    expect hash_of(seed, "", plain) != hash_of(seed, "", plain[1..])
    expect hash_of(seed, "", plain) != hash_of(2, "", plain)
    for at in 0..size {
      changed = plain[..at] + "a" + plain[at + 1..]
      expect hash_of(seed, "", changed) != hash_of(seed, "", plain)
      if size <= max_name_size {
        expect hash_of(seed, changed, "") != hash_of(seed, plain, "")
        expect hash_of(seed, changed, "") != hash_of(seed, "", changed)
      }
    }
  }
}

// Thrown at random, 4,096 hashes hit about 3,223 of 8,192 slots, give or take 21.
test "request numbers spread over a table as random numbers would" {
  seed: u64 = each(0, 1, 2, 3)
  prefix = each("", "request-", "a-prefix-of-more-than-sixteen-bytes-")
  slots = Set.of(List.filled_by(4096, n => hash_of(seed, "id", "{prefix}{n}") >> 51))
  expect slots.size > 3100
}
