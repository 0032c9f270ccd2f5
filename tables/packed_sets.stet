// A flat hash table from a set's Code to a number. A bucket is one cache line, with five Codes and
// their numbers, so finding a set usually waits for memory only once.

part proofs/packed_sets

import ./codes { Code }
import ./hash { Hasher }
import ./probing { after, distance }

const bucket_size = 5
const numbers_at = 8 * bucket_size

// The Codes' low halves, and then the numbers. The used places come first, and the rest are 0.
type Bucket = [u8; 64]

type Place = Int where 0 <= it < bucket_size

// The most of the places that can be in use. In a fuller table, more sets miss their own bucket.
const max_load_percent = 70

pub type PackedSets {
  hasher: Hasher,
  buckets: List<Bucket> = [[0; 64]],
  // Most services never use a Code's high half, so this stays empty until one does.
  highs: List<[u64; bucket_size]> = [],
  size: Size = 0,
}
  claim @buckets.size > 0 and (@highs.is_empty() or @highs.size == @buckets.size)
  claim every bucket in @buckets { is_filled_in_order(bucket) }
  claim every at in 0..@buckets.size {
    every place in 0..bucket_size {
      code = @code_at(at, place)
      if code.low == 0 {
        code.high == 0
      } else {
        @reaches(@hasher.hash_pair(code.low, code.high), at)
      }
    }
  }
  claim every method { @hasher == old @hasher }

pub spec fn PackedSets.hash_of(self, code: Code) -> u32 { @hasher.hash_pair(code.low, code.high) }

// Whether this Code was added with this number.
pub spec fn PackedSets.has(self, code: Code, number: u32) -> Bool {
  opaque
  any at in 0..@buckets.size {
    any place in 0..bucket_size { @has_at(at, place, code, number) }
  }
}

spec fn PackedSets.has_at(self, at: Int, place: Place, code: Code, number: u32) -> Bool {
  opaque
  0 <= at < @buckets.size
    and code.low != 0
    and @code_at(at, place) == code
    and number_in(@buckets[at], place) == number
}

spec fn PackedSets.code_at(self, at: Int, place: Place) -> Code {
  require 0 <= at < @buckets.size

  Code {
    low: low_in(@buckets[at], place),
    high: if at < @highs.size { @highs[at][place] } else { 0 },
  }
}

// Whether a search gets as far as this bucket, because those before it are full.
spec fn PackedSets.reaches(self, hash: u32, at: Int) -> Bool {
  home = home_of(hash, @buckets.size)
  every passed in 0..@buckets.size {
    if distance(home, passed, @buckets.size) < distance(home, at, @buckets.size) {
      low_in(@buckets[passed], bucket_size - 1) != 0
    }
  }
}

spec fn low_in(bucket: Bucket, place: Place) -> u64 { bucket.load_le64(8 * place) }

spec fn number_in(bucket: Bucket, place: Place) -> u32 { bucket.load_le32(numbers_at + 4 * place) }

spec fn is_filled_in_order(bucket: Bucket) -> Bool {
  every place in 0..bucket_size {
    every earlier in 0..place { low_in(bucket, place) == 0 or low_in(bucket, earlier) != 0 }
  }
}

pub fn PackedSets.new(hasher: Hasher) -> PackedSets {
  claim every code: Code {
    every number: u32 { not result.has(code, number) }
  }

  PackedSets { hasher }
}

pub inline fn PackedSets.find(self, code: Code) -> u32? {
  claim if result is some(number) and code.low != 0 { @has(code, number) }
  claim if result is none {
    every number: u32 { not @has(code, number) }
  }

  var at = @home(@hash(code))
  spec home = at
  for _step in 0..@buckets.size {
    invariant at < @buckets.size
      and (_step == @buckets.size or distance(home, at, @buckets.size) == _step)
    invariant every passed in 0..@buckets.size {
      every place in 0..bucket_size {
        if distance(home, passed, @buckets.size) < _step { @code_at(passed, place) != code }
      }
    }

    bucket = @buckets[at]
    var matches = places_with(bucket, code.low)
    while Place.of(matches.trailing_zeros()) is some(place) {
      invariant every k in 0..bucket_size {
        if has_bit32(matches, k) { low_in(bucket, k) == code.low } else { @code_at(at, k) != code }
      }

      prove has_bit32(matches, place) by bits

      if @high_at(at, place) == code.high { return number_at(bucket, place) }
      matches &= matches - 1
    }

    prove every k in 0..bucket_size { not has_bit32(matches, k) } by bits
    if low_at(bucket, bucket_size - 1) == 0 { break }
    at = after(at, @buckets.size)
  }

  none
}

// Whether this has what `before` had and one more set, and nothing else.
pub spec fn PackedSets.adds_to(self, before: PackedSets, code: Code, number: u32) -> Bool {
  every other: Code {
    every its_number: u32 {
      @has(other, its_number)
        == (before.has(other, its_number) or (other == code and its_number == number))
    }
  }
}

// Stores a set that isn't here yet. Returns its hash, with which `code_of` can find it again.
pub fn PackedSets.add(edit self, code: Code, number: u32) -> u32 {
  require code.low != 0
  claim @adds_to(old self, code, number) and result == @hash_of(code)

  if 100 * (@size + 1) > max_load_percent * bucket_size * @buckets.size { @grow() }
  @insert(code, number)
  @size += 1
  @hash(code)
}

// Returns none if no set has this number.
pub fn PackedSets.code_of(self, number: u32, hash: u32) -> Code? {
  claim if result is some(code) { @has(code, number) }
  claim if result is none {
    every code: Code { @hash_of(code) != hash or not @has(code, number) }
  }

  var at = @home(hash)
  spec home = at
  for _step in 0..@buckets.size {
    invariant at < @buckets.size
      and (_step == @buckets.size or distance(home, at, @buckets.size) == _step)
    invariant every passed in 0..@buckets.size {
      every place in 0..bucket_size {
        if distance(home, passed, @buckets.size) < _step {
          number_in(@buckets[passed], place) != number
        }
      }
    }

    for place in 0..bucket_size {
      invariant every earlier in 0..place { number_in(@buckets[at], earlier) != number }

      low = low_at(@buckets[at], place)
      if low == 0 { return none }
      prove @has_at(at, place, @code_at(at, place), number_in(@buckets[at], place))
      if number_at(@buckets[at], place) == number { return Code { low, high: @high_at(at, place) } }
    }

    at = after(at, @buckets.size)
  }

  none
}

pub fn PackedSets.prefetch(self, hash: u32) { @buckets.prefetch(@home(hash)) }

fn PackedSets.grow(edit self) {
  claim every code: Code {
    every number: u32 { @has(code, number) == (old self).has(code, number) }
  }

  count = @buckets.size + (@buckets.size + 1) / 2
  var larger = PackedSets { hasher: @hasher, buckets: List.filled(count, [0; 64]), size: @size }

  // The earliest sets tend to be the busiest, so they get the first choice of bucket.
  for place in 0..bucket_size {
    invariant every code: Code {
      every number: u32 {
        larger.has(code, number) == @has_before(0, place, code, number)
      }
    }

    for at, bucket in @buckets {
      invariant every code: Code {
        every number: u32 {
          larger.has(code, number) == @has_before(at, place, code, number)
        }
      }

      low = low_at(bucket, place)
      if low != 0 {
        larger.insert(Code { low, high: @high_at(at, place) }, number_at(bucket, place))
      }
    }
  }

  self = larger
}

// Whether `grow` has come to this set by the time that it gets to this place.
spec fn PackedSets.has_before(
  self,
  next_at: Int,
  next_place: Int,
  code: Code,
  number: u32,
) -> Bool {
  any at in 0..@buckets.size {
    any place in 0..bucket_size {
      (place < next_place or (place == next_place and at < next_at))
        and @has_at(at, place, code, number)
    }
  }
}

fn PackedSets.insert(edit self, code: Code, number: u32) {
  proved require code.low != 0
  claim @adds_to(old self, code, number)

  var at = @home(@hash(code))
  while low_at(@buckets[at], bucket_size - 1) != 0 {
    invariant at < @buckets.size and @reaches(@hash(code), at)

    at = after(at, @buckets.size)
  }

  place = append(edit @buckets[at], code.low, number)
  if code.high != 0 {
    @highs.grow_to(@buckets.size, [0; bucket_size])
    @highs[at][place] = code.high
  }

  prove @has_at(at, place, code, number)
  prove every other in 0..@buckets.size {
    every k in 0..bucket_size {
      (other == at and k == place)
        or (@code_at(other, k) == (old self).code_at(other, k)
          and number_in(@buckets[other], k) == number_in((old @buckets)[other], k))
    }
  }

  prove every other in 0..@buckets.size {
    every k in 0..bucket_size {
      every stored: Code {
        every its_number: u32 {
          @has_at(other, k, stored, its_number)
            == ((old self).has_at(other, k, stored, its_number)
              or (other == at and k == place and stored == code and its_number == number))
        }
      }
    }
  }

  prove every hash: u32 {
    every other in 0..@buckets.size {
      if (old self).reaches(hash, other) { @reaches(hash, other) }
    }
  }

  proof one_place_is_filled(old self, self, at, place, code, number)
}

// Fills a bucket's first free place, and returns it.
inline fn append(edit bucket: Bucket, low: u64, number: u32) -> Place {
  proved require low != 0 and is_filled_in_order(bucket) and low_in(bucket, bucket_size - 1) == 0
  claim low_in(old bucket, result) == 0 and is_filled_in_order(bucket)
  claim every k in 0..bucket_size {
    low_in(bucket, k) == (if k == result { low } else { low_in(old bucket, k) })
      and number_in(bucket, k) == (if k == result { number } else { number_in(old bucket, k) })
  }

  var place = 0
  for k in 0..bucket_size - 1 { place += Int(low_at(bucket, k) != 0) }
  bucket.store_le64(8 * place, low)
  bucket.store_le32(numbers_at + 4 * place, number)
  place
}

// Returns a bit for each place that has this low half. The bits above those mean nothing.
inline fn places_with(bucket: Bucket, low: u64) -> u32 {
  claim every k in 0..bucket_size { has_bit32(result, k) == (low_in(bucket, k) == low) }

  var matches: u32 = 0
  for k in 0..8 {
    matches |= if bucket.load_le64(8 * k) == low { u32(1) << k } else { 0 }
  }

  matches
}

inline fn PackedSets.hash(self, code: Code) -> u32 { @hasher.hash_pair(code.low, code.high) }

inline fn PackedSets.home(self, hash: u32) -> Size { home_of(hash, @buckets.size) }

inline fn home_of(hash: u32, bucket_count: Size) -> Size {
  claim bucket_count == 0 or result < bucket_count

  Size((u64(hash) << 32).mul_high(u64(bucket_count)))
}

inline fn PackedSets.high_at(self, at: Size, place: Place) -> u64 {
  if @highs.is_empty() { 0 } else { @highs[at][place] }
}

inline fn low_at(bucket: Bucket, place: Place) -> u64 { bucket.load_le64(8 * place) }

inline fn number_at(bucket: Bucket, place: Place) -> u32 {
  bucket.load_le32(numbers_at + 4 * place)
}
