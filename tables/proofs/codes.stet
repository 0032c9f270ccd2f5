part of codes

pub proof fn same_bits_are_equal(a: Code, b: Code) {
  require every bit in 0..bit_count { a.has(bit) == b.has(bit) }
  claim a == b
}

pub proof fn low_bits_stay(part: Code, whole: Code) {
  require part.is_within(whole), part.low != 0
  claim whole.low != 0
}

pub proof fn constants_have_bits() {
  claim every bit in 0..bit_count { not Code {}.has(bit) }
  claim unpacked.has(unpacked_place) and not field_bits.has(unpacked_place)
}

proof fn clears_lowest_bit(word: u64) {
  claim every bit in 0..64 {
    has_bit(word & (word -% 1), bit) == (has_bit(word, bit) and bit != word.trailing_zeros())
  } by bits
}

// A field's Codes use only its bits, aren't empty, and all differ.
pub proof fn codes_differ(field: Field, term: Term, code: Code, other: Term) {
  require field.has(term, code)
  claim code.is_within(field.bits) and code != Code {}
  claim if field.has(other, code) { other == term }

  prove every a in 0..field.codes.size {
    field.codes[a].is_within(field.bits) and field.codes[a] != Code {}
  } by {
    codes_differ_at(field, a, a)
  }

  prove every a in 0..field.codes.size {
    every b in 0..field.codes.size {
      if field.codes[a] == field.codes[b] { a == b }
    }
  } by {
    codes_differ_at(field, a, b)
  }
}

proof fn codes_differ_at(field: Field, a: Int, b: Int) {
  require 0 <= a < field.codes.size, 0 <= b < field.codes.size
  claim field.codes[a].is_within(field.bits)
  claim field.codes[a] != Code {}
  claim if field.codes[a] == field.codes[b] { a == b }

  spelling_is_exact(field.codes[a], a + 1, Code {}, 0, field.places, field.terms.size)
  spelling_is_exact(field.codes[a], a + 1, field.codes[b], b + 1, field.places, field.terms.size)
}

proof fn spelling_is_exact(a: Code, first: Size, b: Code, second: Size, places: [Int], most: Size) {
  require first <= most, second <= most, places.size == most.bit_width()
  require spells(a, first, places), spells(b, second, places)
  claim if a == b { first == second }

  if a == b {
    no_digits_beyond(first, most)
    no_digits_beyond(second, most)
  }
}

proof fn no_digits_beyond(number: Size, most: Size) {
  require number <= most
  claim every at in 0..64 {
    if at >= most.bit_width() { not has_digit(number, at) }
  }
}

proof fn next_width(number: Size) {
  claim (number + 1).bit_width() == number.bit_width() + Int((number + 1).is_power_of_two()) by bits
}

proof fn spells_with_zero(code: Code, number: Int, places: [Int], place: Int) {
  require spells(code, number, places), not has_digit(number, places.size), not places.has(place)
  claim spells(code, number, places + [place])
}

proof fn reads_back(field: Field, set: Code, number: u64, code: Code, spelled: Size) {
  require is_gathered(number, set, field.places), code.is_part(set, field.bits)
  require spells(code, spelled, field.places), spelled <= field.terms.size
  claim number == spelled

  no_digits_beyond(spelled, field.terms.size)
}

proof fn finds_lowest_bit(mask: u64, word: u64) {
  spec lowest = mask.trailing_zeros()
  spec rest = mask & (mask - 1)

  require mask != 0

  claim has_bit(mask, lowest) and ((word & (mask ^ rest)) != 0) == has_bit(word, lowest) by bits
  claim every bit in 0..64 { has_bit(rest, bit) == (has_bit(mask, bit) and bit > lowest) } by bits
  claim every bit in 0..64 {
    if has_bit(mask, bit) { lowest <= bit }
  } by bits
}
