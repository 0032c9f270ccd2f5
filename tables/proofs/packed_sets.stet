part of packed_sets

proof fn one_place_is_filled(
  before: PackedSets,
  after: PackedSets,
  at: Int,
  place: Place,
  code: Code,
  number: u32,
) {
  require before.buckets.size == after.buckets.size,
    0 <= at < after.buckets.size,
    after.has_at(at, place, code, number)
  require every other in 0..after.buckets.size {
    every k in 0..bucket_size {
      every stored: Code {
        every its_number: u32 {
          after.has_at(other, k, stored, its_number)
            == (before.has_at(other, k, stored, its_number)
              or (other == at and k == place and stored == code and its_number == number))
        }
      }
    }
  }

  claim after.adds_to(before, code, number)
}
