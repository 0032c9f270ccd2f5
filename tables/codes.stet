// Packs a whole set of terms into 128 bits, exactly, so that finding a set needs no list of them.
//
// Each name owns a Field of those bits, where it writes which of its terms is in the set, or 0 for
// none. A term's Code is that number in that place, and a set's is its terms' Codes or'ed together,
// in any order. A Field takes one more bit whenever it needs one, from wherever the next free one
// is, so no Code ever has to change.
//
// Twelve names with 1,000 values each always fit. A term that needs a bit when none is left gets
// the Code `unpacked`, and the sets that have it are stored as lists (sets.stet).

part proofs/codes

import ./terms { Term }

pub data Code { low: u64 = 0, high: u64 = 0 }

// The lowest seven bits hold one more than the number of labels, so a set's Code is never 0. An
// entry that repeats a name has more labels than fields, so it can't match any set's Code.
const count_bits: u64 = 0x7f
pub const unpacked_place = 7
const unpacked_bit: u64 = 1 << unpacked_place

pub const unpacked = Code { low: unpacked_bit }
pub const field_bits = Code { low: ~(count_bits | unpacked_bit), high: u64.max_value() }

// The most fields that there can be.
pub const max_packed_labels = 120

pub const bit_count = 128

// Claims treat a Code as a set of bits.
pub spec fn Code.has(self, bit: Int) -> Bool {
  opaque

  claim if result { 0 <= bit < bit_count }

  has_bit(@low, bit) or has_bit(@high, bit - 64)
}

pub spec fn Code.is_within(self, other: Code) -> Bool {
  every bit in 0..bit_count {
    if @has(bit) { other.has(bit) }
  }
}

pub spec fn Code.is_apart_from(self, other: Code) -> Bool {
  every bit in 0..bit_count { not (@has(bit) and other.has(bit)) }
}

// Whether all of these bits are lower than all of the other's.
pub spec fn Code.is_below(self, other: Code) -> Bool {
  every low in 0..bit_count {
    every high in 0..bit_count {
      if @has(low) and other.has(high) { low < high }
    }
  }
}

// The Code to which the terms of this many labels are added.
pub inline fn Code.start(label_count: Size) -> Code {
  claim result.is_apart_from(field_bits) and result.low != 0

  if label_count <= max_packed_labels { Code { low: u64(label_count) + 1 } } else { unpacked }
}

pub inline fn Code.plus(self, other: Code) -> Code {
  claim every bit in 0..bit_count { result.has(bit) == (@has(bit) or other.has(bit)) }

  Code { low: @low | other.low, high: @high | other.high }
}

pub inline fn Code.is_packed(self) -> Bool {
  claim result == not @has(unpacked_place)

  (@low & unpacked_bit) == 0
}

pub fn Code.is_empty(self) -> Bool {
  claim result == every bit in 0..bit_count { not @has(bit) }

  (@low | @high) == 0
}

inline fn Code.overlaps(self, other: Code) -> Bool {
  claim result == not @is_apart_from(other)

  both = Code { low: @low & other.low, high: @high & other.high }
  not both.is_empty()
}

pub spec fn Code.lowest_bit(self) -> Int {
  opaque

  claim self == Code {} or @has(result)
  claim every bit in 0..bit_count {
    if @has(bit) { result <= bit }
  }

  if @low != 0 { @low.trailing_zeros() } else { 64 + @high.trailing_zeros() }
}

// Clears the lowest bit that's set, and returns it.
fn Code.take_bit(edit self) -> Code {
  spec lowest = (old self).lowest_bit()
  claim every bit in 0..bit_count { @has(bit) == ((old self).has(bit) and bit != lowest) }
  claim every bit in 0..bit_count { result.has(bit) == ((old self).has(bit) and bit == lowest) }

  proof clears_lowest_bit(@high)
  before = self
  if @low != 0 { @low &= @low - 1 } else { @high &= @high -% 1 }
  Code { low: before.low ^ @low, high: before.high ^ @high }
}

// One name's bits, and the terms that the numbers from 1 up stand for.
pub type Field {
  pub readonly bits: Code = Code {},
  pub readonly terms: List<Term> = [],
  // Each of those terms' Codes, and where the bits are, in order.
  pub readonly codes: ProofOnly<List<Code>> = proof_only([]),
  places: ProofOnly<List<Int>> = proof_only([]),
}
  claim @codes.size == @terms.size and @places.size == @terms.size.bit_width()
  claim are_places_of(@places, @bits)
  claim every at, code in @codes { spells(code, at + 1, @places) }

spec fn is_increasing(places: [Int]) -> Bool {
  every j in 0..places.size {
    every i in 0..j { places[i] < places[j] }
  }
}

spec fn are_places_of(places: [Int], bits: Code) -> Bool {
  is_increasing(places)
    and (every place in places { bits.has(place) })
    and every bit in 0..bit_count {
      if bits.has(bit) { places.has(bit) }
    }
}

// Whether a Code is this number, with its binary digits in these places.
spec fn spells(code: Code, number: Int, places: [Int]) -> Bool {
  opaque
  (every at, place in places { code.has(place) == has_digit(number, at) })
    and every bit in 0..bit_count {
      if code.has(bit) { places.has(bit) }
    }
}

spec fn has_digit(number: Int, at: Int) -> Bool {
  opaque
  0 <= number <= u64.max_value() and has_bit(u64(number), at)
}

// Whether this term was given this Code.
pub spec fn Field.has(self, term: Term, code: Code) -> Bool {
  opaque
  any at, own in @terms { own == term and @codes[at] == code }
}

pub fn Field.new() -> Field {
  claim result.terms.is_empty() and every bit in 0..bit_count { not result.bits.has(bit) }

  Field {}
}

// Chooses a Code for a new term.
internal fn Field.add(edit self, edit free_bits: Code, term: Term) -> Code {
  proved require @bits.is_below(free_bits)
  claim (result == unpacked and old free_bits == Code {} and identical(self, old self))
    or (@terms == old @terms + [term] and @codes == old @codes + [result])

  claim result == unpacked or @has(term, result)
  claim every other: Term {
    every code: Code {
      if (old self).has(other, code) { @has(other, code) }
    }
  }

  claim old free_bits != Code {} or @bits == old @bits

  // A bit can only move from `free_bits` to the field.
  claim @bits.is_below(free_bits)
  claim every bit in 0..bit_count {
    (@bits.has(bit) or free_bits.has(bit)) == ((old @bits).has(bit) or (old free_bits).has(bit))
  }

  claim free_bits.is_within(old free_bits)

  number = @terms.size + 1
  proof next_width(@terms.size)
  if number.is_power_of_two() {
    if free_bits.is_empty() { return unpacked }
    spec place = free_bits.lowest_bit()
    @bits = @bits.plus(free_bits.take_bit())
    prove every at, code in @codes { spells(code, at + 1, @places + [place]) } by {
      no_digits_beyond(at + 1, @terms.size)
      spells_with_zero(code, at + 1, @places, place)
    }

    @places = proof_only(@places + [place])
  }

  code = spell(number, @bits, @places)
  @terms.push(term)
  @codes = proof_only(@codes + [code])
  code
}

fn spell(number: Size, own_bits: Code, places: ProofOnly<List<Int>>) -> Code {
  proved require are_places_of(places, own_bits) and places.size == number.bit_width()
  claim spells(result, number, places)

  var code = Code {}, bits = own_bits
  for at in 0..number.bit_width() {
    invariant every i, place in places {
      bits.has(place) == (i >= at) and code.has(place) == (i < at and has_digit(number, i))
    }

    invariant every bit in 0..bit_count {
      if bits.has(bit) or code.has(bit) { places.has(bit) }
    }

    prove bits.has(places[at])
    bit = bits.take_bit()
    if ((number >> at) & 1) == 1 { code = code.plus(bit) }
  }

  code
}

pub inline fn Field.is_in(self, set: Code) -> Bool { set.overlaps(@bits) }

// Whether this is the part of a set's Code that lies in these bits.
pub spec fn Code.is_part(self, set: Code, bits: Code) -> Bool {
  every bit in 0..bit_count { @has(bit) == (set.has(bit) and bits.has(bit)) }
}

// Returns the term that a stored set has for this name.
pub inline fn Field.term_in(self, set: Code) -> Term? {
  claim if set.is_apart_from(@bits) { result is none }
  claim every term: Term {
    every code: Code {
      if @has(term, code) and code.is_part(set, @bits) { result == term }
    }
  }

  number = gather(set, @bits, @places)
  prove every at, code in @codes {
    if code.is_part(set, @bits) { number == at + 1 }
  } by {
    if code.is_part(set, @bits) { reads_back(self, set, number, code, at + 1) }
  }

  if number == 0 { none } else { @terms[number - 1] }
}

spec fn is_gathered(number: u64, set: Code, places: [Int]) -> Bool {
  every at in 0..64 {
    has_bit(number, at) == (at < places.size and set.has(places[at]))
  }
}

// Moves the bits of `set` that `mask` picks out together, to the low end.
inline fn gather(set: Code, mask: Code, places: ProofOnly<List<Int>>) -> u64 {
  proved require are_places_of(places, mask) and places.size < 64
  claim is_gathered(result, set, places)

  var gathered = Gathered {}
  gathered.add(set.low, mask.low, proof_only(0), proof_only(set), places)
  gathered.add(set.high, mask.high, proof_only(64), proof_only(set), places)

  gathered.number
}

type Gathered { number: u64 = 0, next_digit: u64 = 1, count: ProofOnly<Int> = proof_only(0) }

spec fn Gathered.is_from(self, set: Code, places: [Int]) -> Bool {
  0 <= @count <= places.size < 64
    and is_gathered(@number, set, places[..@count])
    and @next_digit == u64(1) <<% @count
}

// Adds the picked bits of one half of `set`, which starts at bit `base`.
inline fn Gathered.add(
  edit self,
  word: u64,
  mask: u64,
  base: ProofOnly<Int>,
  set: ProofOnly<Code>,
  places: ProofOnly<List<Int>>,
) {
  proved require @is_from(set, places) and is_increasing(places)
  proved require every i, place in places { (i < @count) == (place < base) }
  proved require every bit in 0..64 {
    has_bit(word, bit) == set.has(base + bit) and has_bit(mask, bit) == places.has(base + bit)
  }

  claim @is_from(set, places) and every i, place in places { (i < @count) == (place < base + 64) }

  var left = mask
  while left != 0 {
    invariant @is_from(set, places)
    invariant every i, place in places {
      if i < @count { place < base + 64 } else { base <= place }
    }

    invariant every i, place in places {
      if i >= @count and place < base + 64 { has_bit(left, place - base) }
    }

    invariant every bit in 0..64 {
      if has_bit(left, bit) {
        any i, place in places { i >= @count and place == base + bit }
      }
    }

    proof finds_lowest_bit(left, word)
    prove @count < places.size and places[@count] == base + left.trailing_zeros()
    rest = left & (left - 1)
    is_set = (word & (left ^ rest)) != 0
    @number |= if is_set { @next_digit } else { 0 }
    (left, @next_digit) = (rest, @next_digit <<% 1)
    @count = proof_only(@count + 1)
  }
}
