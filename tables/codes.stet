// Packs a whole set of terms into 128 bits, exactly, so that finding a set needs no list of them.
//
// Each name owns a Field of those bits, where it writes which of its terms is in the set, or 0 for
// none. A term's Code is that number in that place, and a set's is its terms' Codes or'ed together,
// in any order. A Field takes one more bit whenever it needs one, from wherever the next free one
// is, so no Code ever has to change.
//
// Twelve names with 1,000 values each always fit. A term that needs a bit when none is left gets
// the Code `unpacked`, and the sets that have it are stored as lists (sets.stet).

import ./terms { Term }

pub data Code { low: u64 = 0, high: u64 = 0 }

// The lowest seven bits hold one more than the number of labels, so a set's Code is never 0. An
// entry that repeats a name has more labels than fields, so it can't match any set's Code.
const count_bits: u64 = 0x7f
const unpacked_bit: u64 = 0x80

pub const unpacked = Code { low: unpacked_bit }
pub const field_bits = Code { low: ~(count_bits | unpacked_bit), high: u64.max_value() }

// The most fields that there can be.
pub const max_labels = 120

// The Code to which the terms of this many labels are added.
pub inline fn Code.start(label_count: Size) -> Code {
  if label_count <= max_labels { Code { low: u64(label_count) + 1 } } else { unpacked }
}

pub inline fn Code.plus(self, other: Code) -> Code {
  Code { low: @low | other.low, high: @high | other.high }
}

pub inline fn Code.is_packed(self) -> Bool { (@low & unpacked_bit) == 0 }

pub fn Code.is_empty(self) -> Bool { (@low | @high) == 0 }

// Clears the lowest bit that's set, and returns it.
fn Code.take_bit(edit self) -> Code {
  before = self
  if @low != 0 { @low &= @low - 1 } else { @high &= @high -% 1 }
  Code { low: before.low ^ @low, high: before.high ^ @high }
}

// One name's bits, and the terms that the numbers from 1 up stand for.
pub type Field { bits: Code = Code {}, terms: List<Term> = [] }

pub fn Field.new() -> Field { Field {} }

// Chooses a Code for a new term, which `store` makes.
pub fn Field.add(edit self, edit free_bits: Code, store: fn(Code) -> Term) -> Term {
  number = @terms.size + 1
  if number.is_power_of_two() {
    if free_bits.is_empty() { return store(unpacked) }
    @bits = @bits.plus(free_bits.take_bit())
  }

  var code = Code {}, bits = copy @bits
  for place in 0..number.bit_width() {
    bit = bits.take_bit()
    if ((number >> place) & 1) == 1 { code = code.plus(bit) }
  }

  term = store(code)
  @terms.push(term)
  term
}

pub inline fn Field.is_in(self, set: Code) -> Bool {
  ((set.low & @bits.low) | (set.high & @bits.high)) != 0
}

// Returns the term that a stored set has for this name.
pub inline fn Field.term_in(self, set: Code) -> Term? {
  number = gather(set.low, @bits.low) | (gather(set.high, @bits.high) << @bits.low.count_ones())
  if number == 0 { none } else { @terms[number - 1] }
}

// Moves the bits of `word` that `mask` picks out together, to the low end.
inline fn gather(word: u64, mask: u64) -> Int {
  var number: u64 = 0, left = mask, place: u64 = 1
  while left != 0 {
    rest = left & (left - 1)
    number |= if (word & (left ^ rest)) != 0 { place } else { 0 }
    (left, place) = (rest, place <<% 1)
  }

  Int(number)
}
