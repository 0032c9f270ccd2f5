fn Index.find(self, hash: u32, matches: fn(Id) -> Bool) -> Id? {
  var probe = @probe(hash)
  while @next(edit probe) is some(id) {
    if matches(id) { return id }
  }

  none
}

test "each id is found under its own hash, and no other" (hashes: List<u32>, other: u32) {
  var index = Index.new()
  for id, hash in hashes { index.add(hash, Id(id)) }
  for id, hash in hashes { expect index.find(hash, found => found == id) == Id(id) }
  expect (index.find(other, _ => true) is not none) == hashes.has(other)
}

test "ids that share the last slot wrap around, and survive growth" {
  var index = Index.new()
  for id in 0..100 { index.add(0xffff_ffff, Id(id)) }
  for id in 0..100 {
    expect index.find(0xffff_ffff, found => found == id) == Id(id)
  }

  expect index.find(0xffff_ffff, _ => false) is none
  expect index.slots.size == 256
}
