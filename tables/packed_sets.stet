// A flat hash table from a set's Code to a number. A bucket is one cache line, with five Codes and
// their numbers, so finding a set usually waits for memory only once.

import ./codes { Code }
import ./hash { Hasher }

const bucket_size = 5
const numbers_at = 8 * bucket_size

// The Codes' low halves, and then the numbers. The used places come first, and the rest are 0.
type Bucket = [u8; 64]

type Place = Int where 0 <= it < bucket_size

// The most of the places that can be in use. In a fuller table, more sets miss their own bucket.
const max_load_percent = 70

pub type PackedSets {
  hasher: Hasher,
  buckets: List<Bucket> = [[0; 64]],
  // Most services never use a Code's high half, so this stays empty until one does.
  highs: List<[u64; bucket_size]> = [],
  size: Size = 0,
}

pub fn PackedSets.new(hasher: Hasher) -> PackedSets { PackedSets { hasher } }

pub inline fn PackedSets.find(self, code: Code) -> u32? {
  var at = @home(@hash(code))
  for _ in 0..@buckets.size {
    bucket = @buckets[at]
    var matches: u32 = 0
    for k in 0..8 {
      matches |= if bucket.load_le64(8 * k) == code.low { u32(1) << k } else { 0 }
    }

    while Place.of(matches.trailing_zeros()) is some(place) {
      if @high_at(at, place) == code.high { return number_at(bucket, place) }
      matches &= matches - 1
    }

    if low_at(bucket, bucket_size - 1) == 0 { break }
    at = @after(at)
  }

  none
}

// Stores a set that isn't here yet. Returns its hash, with which `code_of` can find it again.
pub fn PackedSets.add(edit self, code: Code, number: u32) -> u32 {
  require code.low != 0

  if 100 * (@size + 1) > max_load_percent * bucket_size * @buckets.size { @grow() }
  @insert(code, number)
  @size += 1
  @hash(code)
}

// Returns none if no set has this number.
pub fn PackedSets.code_of(self, number: u32, hash: u32) -> Code? {
  var at = @home(hash)
  for _ in 0..@buckets.size {
    for place in 0..bucket_size {
      low = low_at(@buckets[at], place)
      if low == 0 { return none }
      if number_at(@buckets[at], place) == number { return Code { low, high: @high_at(at, place) } }
    }

    at = @after(at)
  }

  none
}

pub fn PackedSets.prefetch(self, hash: u32) { @buckets.prefetch(@home(hash)) }

fn PackedSets.grow(edit self) {
  count = @buckets.size + (@buckets.size + 1) / 2
  var larger = PackedSets { hasher: @hasher, buckets: List.filled(count, [0; 64]), size: @size }

  // The earliest sets tend to be the busiest, so they get the first choice of bucket.
  for place in 0..bucket_size {
    for at, bucket in @buckets {
      low = low_at(bucket, place)
      if low != 0 {
        larger.insert(Code { low, high: @high_at(at, place) }, number_at(bucket, place))
      }
    }
  }

  self = larger
}

fn PackedSets.insert(edit self, code: Code, number: u32) {
  var at = @home(@hash(code))
  while low_at(@buckets[at], bucket_size - 1) != 0 { at = @after(at) }

  edit bucket = @buckets[at]
  var place = 0
  for k in 0..bucket_size - 1 { place += Int(low_at(bucket, k) != 0) }
  bucket.store_le64(8 * place, code.low)
  bucket.store_le32(numbers_at + 4 * place, number)
  if code.high != 0 {
    @highs.grow_to(@buckets.size, [0; bucket_size])
    @highs[at][place] = code.high
  }
}

inline fn PackedSets.hash(self, code: Code) -> u32 { @hasher.hash_pair(code.low, code.high) }

inline fn PackedSets.home(self, hash: u32) -> Size {
  Size((u64(hash) << 32).mul_high(u64(@buckets.size)))
}

inline fn PackedSets.after(self, at: Size) -> Size {
  if at + 1 < @buckets.size { at + 1 } else { 0 }
}

inline fn PackedSets.high_at(self, at: Size, place: Place) -> u64 {
  if @highs.is_empty() { 0 } else { @highs[at][place] }
}

inline fn low_at(bucket: Bucket, place: Place) -> u64 { bucket.load_le64(8 * place) }

inline fn number_at(bucket: Bucket, place: Place) -> u32 {
  bucket.load_le32(numbers_at + 4 * place)
}
