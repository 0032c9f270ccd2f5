// A fast keyed hash for short text, built on folded multiplication. Outsiders can often choose a
// label's value, so the keys come from a secret seed. It isn't cryptographic, and no answer depends
// on it: the tables compare whatever they find.

import splitmix

// Text up to this long is told apart by its Ends alone.
const short_size = 16

// The size of a text, and up to eight bytes from each of its ends.
data Ends { head: u64, tail: u64, size: Size }

inline fn Ends.of(text: [u8]) -> Ends {
  size = text.size
  if size >= 8 {
    Ends { head: text.load_le64(0), tail: text.load_le64(size - 8), size }
  } else if size >= 4 {
    Ends { head: text.load_le32(0), tail: text.load_le32(size - 4), size }
  } else if size >= 1 {
    Ends { head: u64(text[0]) | (u64(text[size / 2]) << 8), tail: text[size - 1], size }
  } else {
    Ends { head: 0, tail: 0, size }
  }
}

pub data Hasher { start: u64, word_key: u64, second_key: u64, finish_key: u64 }

pub fn Hasher.new(seed: u64) -> Hasher {
  var state = seed
  Hasher {
    start: splitmix.next(edit state),
    word_key: splitmix.next(edit state),
    second_key: splitmix.next(edit state) | 1,
    finish_key: splitmix.next(edit state) | 1,
  }
}

// Adds a text to a hash in progress, which begins as `start`.
pub inline fn Hasher.absorb(self, state: u64, text: [u8]) -> u64 {
  ends = Ends.of(text)
  inner = if text.size > short_size { @absorb_middle(state, text) } else { state }
  fold(ends.head ^ @word_key, ends.tail ^ inner) +% u64(ends.size) *% @second_key
}

// Covers the bytes between the two ends. The last step may overlap the tail.
fn Hasher.absorb_middle(self, state: u64, text: [u8]) -> u64 {
  var mixed = state
  for at in 8..text.size - 8 by 16 {
    second = text.load_le64(min(at + 8, text.size - 8))
    mixed = fold(text.load_le64(at) ^ @word_key, second ^ mixed)
  }

  mixed
}

// Scrambles a number. A sum of these hashes a set of numbers in any order. One fold isn't enough:
// it's so nearly linear that sets such as {1, 4} and {2, 3} sometimes get the same sum.
pub inline fn Hasher.scramble(self, number: u64) -> u64 {
  fold(fold(number ^ @start, @word_key), @second_key)
}

pub inline fn Hasher.hash_pair(self, a: u64, b: u64) -> u32 {
  u32((fold(a ^ @start, b ^ @word_key) *% @finish_key) >> 32)
}

pub inline fn Hasher.finish(self, state: u64) -> u32 { u32.wrap(fold(state, @finish_key)) }

inline fn fold(a: u64, b: u64) -> u64 { (a *% b) ^ a.mul_high(b) }
