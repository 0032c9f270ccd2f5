import ./hash { colliding_hasher }

// Many of these share a low half, and the first few have no high half.
fn sample(n: Int) -> Code { Code { low: u64(n % 7) + 1, high: u64(n / 7) } }

test "each set is found by its Code and by its number, as the table grows" {
  var sets = PackedSets.new(each(Hasher.new(1), Hasher.new(2), colliding_hasher()))
  var hashes = List<u32>()
  for n in 0..100 {
    expect sets.find(sample(n)) is none
    hashes.push(sets.add(sample(n), u32(n)))
    expect sets.code_of(u32(n + 1), hashes[n]) is none
    for earlier, hash in hashes {
      expect sets.find(sample(earlier)) == u32(earlier)
      expect sets.code_of(u32(earlier), hash) == sample(earlier)
    }
  }
}

test "a number isn't mistaken for a Code" {
  var sets = PackedSets.new(colliding_hasher())
  _ = sets.add(Code { low: 1 }, 9)
  expect sets.find(Code { low: 9 }) is none
}
