// A short label's name and value, each padded to fill a vector. With AVX-512, loading, hashing and
// comparing these takes no branch that depends on the text's size.
//
// The compiler only makes an AVX-512 version of a function that mostly works on 64 bytes at a time.
// That's why a name's row is twice as long as it needs to be. test/vectors.sh checks that it's
// made.

import masks
import splitmix
import ./hash { Hasher }

pub data Label { name: Str, value: Str }

pub const max_name_size = 32
pub const max_value_size = 64

// No UTF-8 text has this byte, so different texts have different rows.
const padding: u8 = 0xff

pub type Row = [u8; 64]

pub data Rows { name: Row, value: Row }

pub inline fn is_short(label: Label) -> Bool {
  label.name.size <= max_name_size and label.value.size <= max_value_size
}

// Whether these are the rows of this label. `rows_are_exact` says that they're no other's.
pub spec fn Rows.are_of(self, label: Label) -> Bool {
  opaque

  claim if result { is_short(label) }

  is_short(label)
    and (every k in 0..64 {
      @name[k] == if k < max_name_size { label.name.get(k) else padding } else { 0 }
    })
    and every k in 0..64 { @value[k] == (label.value.get(k) else padding) }
}

pub proof fn rows_are_exact(a: Rows, first: Label, b: Rows, second: Label) {
  require a.are_of(first), b.are_of(second)
  claim (a == b) == (first == second)

  if a == b {
    padded_text_is_exact(first.name, second.name, max_name_size)
    padded_text_is_exact(first.value, second.value, max_value_size)
  }
}

pub proof fn rows_are_fixed(a: Rows, b: Rows, label: Label) {
  require a.are_of(label)
  claim b.are_of(label) == (a == b)
}

proof fn padded_text_is_exact(a: Str, b: Str, size: Int) {
  require a.size <= size, b.size <= size
  require every k in 0..size { (a.get(k) else padding) == (b.get(k) else padding) }
  claim a == b

  // UTF-8 never has the padding byte, so the padding starts where the text ends.
  prove is_utf8(a) and is_utf8(b)
}

pub inline fn Rows.of(label: Label) -> Rows {
  require label.name.size <= max_name_size, label.value.size <= max_value_size
  claim result.are_of(label)

  var half = [padding; max_name_size], name = [u8(0); 64], value = [padding; 64]
  half[..label.name.size].copy_from(label.name)
  for k in 0..max_name_size { name[k] = half[k] }
  value[..label.value.size].copy_from(label.value)
  Rows { name, value }
}

pub spec fn is_blank(row: Row) -> Bool {
  every k in 0..64 { row[k] == 0 }
}

// Sets bits in `differences` if these aren't the same, so that many can be tested at once.
pub inline fn Rows.add_differences(self, other: Rows, edit differences: Row) {
  claim is_blank(differences) == (is_blank(old differences) and self == other)

  for k in 0..64 { differences[k] |= @name[k] ^ other.name[k] }
  for k in 0..64 { differences[k] |= @value[k] ^ other.value[k] }
}

pub inline fn Rows.is_same(self, other: Rows) -> Bool {
  claim result == (self == other)

  var differences = [u8(0); 64]
  @add_differences(other, edit differences)
  masks.bitmask_x64(k => differences[k] != 0) == 0
}

// Whether `text` starts with the first `size` bytes of the name.
pub inline fn Rows.has_name_of(self, text: [u8], size: Size) -> Bool {
  require text.size >= max_name_size
  claim if size <= max_name_size {
    result == every k in 0..size { @name[k] == text[k] }
  }

  masks.bitmask_x32(k => @name[k] != text[k]).trailing_zeros() >= size
}

pub inline fn Rows.has_value_of(self, text: [u8], size: Size) -> Bool {
  require text.size >= max_value_size
  claim if size <= max_value_size {
    result == every k in 0..size { @value[k] == text[k] }
  }

  masks.bitmask_x64(k => @value[k] != text[k]).trailing_zeros() >= size
}

// The NH hash of UMAC: a sum of products of 32-bit words, each mixed with a secret key.
pub type RowHasher { name_keys: [u64; 8], value_keys: [u64; 8], finish_key: u64 }

pub fn RowHasher.new(hasher: Hasher) -> RowHasher {
  var state = hasher.start, name_keys = [u64(0); 8], value_keys = [u64(0); 8]
  for edit key in name_keys { key = splitmix.next(edit state) }
  for edit key in value_keys { key = splitmix.next(edit state) }
  RowHasher { name_keys, value_keys, finish_key: hasher.finish_key }
}

// The high bits are the well-mixed ones.
pub inline fn RowHasher.hash(self, rows: Rows) -> u64 {
  var name = [u64(0); 8], value = [u64(0); 8], products = [u64(0); 8], sum: u64 = 0
  for k in 0..8 { name[k] = rows.name.load_le64(8 * k) ^ @name_keys[k] }
  for k in 0..8 { value[k] = rows.value.load_le64(8 * k) ^ @value_keys[k] }
  for k in 0..8 {
    products[k] = multiply_halves(name[k]) +% multiply_halves(value[k])
  }

  for k in 0..8 { sum = sum +% products[k] }

  // Without the shift, the hash is so nearly linear that numbered values bunch together.
  (sum ^ (sum >> 32)) *% @finish_key
}

inline fn multiply_halves(word: u64) -> u64 { (word & 0xffff_ffff) * (word >> 32) }
