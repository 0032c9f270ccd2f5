// Remembers the labels that haven't changed since a batch began. Most of an entry's labels say
// where it came from, so they're the same as the last entry's, in the same positions. Comparing one
// with what's remembered costs much less than looking it up.
//
// Nothing is taken on trust: each of those labels is compared in full, in every entry.

import masks
import ./codes { Code, bit_count, constants_have_bits }
import ./rows { Label, Rows, is_blank, is_short, rows_are_exact, rows_are_fixed }

// An entry with more labels than this can't use a Steady.
pub const max_positions = 32

// A bit for each position in an entry.
pub type Positions = u32

pub type Steady {
  rows: [Rows; max_positions] = [Rows { name: [0; 64], value: [0; 64] }; max_positions],
  pub readonly codes: [Code; max_positions] = [Code {}; max_positions],
  pub readonly positions: Positions = 0,
  pub readonly code: Code = Code {},
}
  // `code` is the Codes at those positions, together.
  claim is_sum(@code, @codes, @positions)

spec fn is_sum(code: Code, codes: [Code; max_positions], positions: Positions) -> Bool {
  every bit in 0..bit_count {
    code.has(bit)
      == any at in 0..max_positions { has_position(positions, at) and codes[at].has(bit) }
  }
}

pub spec fn has_position(positions: Positions, at: Int) -> Bool {
  opaque

  claim if result { 0 <= at < max_positions and positions != 0 }

  has_bit32(positions, at)
}

// Whether this label is remembered at this position.
pub spec fn Steady.remembers(self, at: Int, label: Label) -> Bool {
  has_position(@positions, at) and @rows[at].are_of(label)
}

pub fn Steady.new() -> Steady { Steady {} }

pub inline fn all_positions(count: Size) -> Positions {
  require count <= max_positions
  claim every at in 0..max_positions { has_position(result, at) == (at < count) }

  u32((1 << count) - 1)
}

pub inline fn with_position(
  positions: Positions,
  at: masks.Lane32,
  is_wanted: Bool = true,
) -> Positions {
  claim every other in 0..max_positions {
    has_position(result, other) == (has_position(positions, other) or (is_wanted and other == at))
  }

  positions | (u32(Int(is_wanted)) << at)
}

pub inline fn either(a: Positions, b: Positions) -> Positions {
  claim every at in 0..max_positions {
    has_position(result, at) == (has_position(a, at) or has_position(b, at))
  }

  a | b
}

pub inline fn both(a: Positions, b: Positions) -> Positions {
  claim every at in 0..max_positions {
    has_position(result, at) == (has_position(a, at) and has_position(b, at))
  }

  a & b
}

pub inline fn without(positions: Positions, others: Positions) -> Positions {
  claim every at in 0..max_positions {
    has_position(result, at) == (has_position(positions, at) and not has_position(others, at))
  }

  positions & ~others
}

// Removes the lowest position, and returns it.
pub inline fn take_position(edit positions: Positions) -> masks.Lane32 {
  require positions != 0
  claim has_position(old positions, result)
  claim every at in 0..max_positions {
    has_position(positions, at) == (has_position(old positions, at) and at != result)
  }

  at = positions.trailing_zeros()
  positions &= positions - 1
  at
}

pub inline fn Steady.forget_all(edit self) {
  claim @positions == 0

  (@positions, @code) = (0, Code {})
}

pub inline fn Steady.remember(edit self, at: masks.Lane32, label: Label, code: Code) {
  require label.name.size <= rows.max_name_size, label.value.size <= rows.max_value_size
  require ((@positions >> at) & 1) == 0
  claim @positions == with_position(old @positions, at)
    and @codes == (old @codes).with_item_at(at, code)
  claim every other_at in 0..max_positions {
    every other: Label {
      @remembers(other_at, other)
        == if other_at == at { other == label } else { (old self).remembers(other_at, other) }
    }
  }

  @rows[at] = Rows.of(label)
  @codes[at] = code
  @positions = with_position(@positions, at)
  @code = @code.plus(code)
  prove every other: Label {
    if @rows[at].are_of(other) { other == label }
  } by {
    rows_are_exact(@rows[at], other, @rows[at], label)
  }
}

spec fn Steady.finds_at(self, at: Int, labels: [Label]) -> Bool {
  labels.get(at) is some(label) and @remembers(at, label)
}

// Whether this is `before` with just those of its labels that an entry has in the same positions.
pub spec fn Steady.keeps_unchanged(self, before: Steady, labels: [Label]) -> Bool {
  @rows == before.rows
    and @codes == before.codes
    and every at in 0..max_positions { has_position(@positions, at) == before.finds_at(at, labels) }
}

// Forgets the labels that this entry doesn't have in the same positions, and returns those.
pub inline fn Steady.forget_changed(edit self, labels: [Label]) -> Positions {
  claim @keeps_unchanged(old self, labels)
  claim every at in 0..max_positions {
    has_position(result, at)
      == (has_position(old @positions, at) and not has_position(@positions, at))
  }

  if @are_all_in(labels) { 0 } else { @forget_each_changed(labels) }
}

inline fn Steady.are_all_in(self, labels: [Label]) -> Bool {
  claim if result {
    every at in 0..max_positions {
      if has_position(@positions, at) { @finds_at(at, labels) }
    }
  }

  var left = @positions, differences = [u8(0); 64]
  while left != 0 {
    invariant every at in 0..max_positions {
      if has_position(@positions, at) and is_blank(differences) {
        has_position(left, at) or @finds_at(at, labels)
      }
    }

    at = take_position(edit left)
    label = labels.get(at) else return false
    if not is_short(label) { return false }
    Rows.of(label).add_differences(@rows[at], edit differences)
  }

  masks.bitmask_x64(k => differences[k] != 0) == 0
}

simd fn Steady.forget_each_changed(edit self, labels: [Label]) -> Positions {
  claim @keeps_unchanged(old self, labels)
  claim every at in 0..max_positions {
    has_position(result, at)
      == (has_position(old @positions, at) and not has_position(@positions, at))
  }

  var changed: Positions = 0, left = @positions
  while left != 0 {
    invariant every at in 0..max_positions {
      (has_position(@positions, at) or not has_position(left, at))
        and has_position(changed, at)
          == (has_position(@positions, at)
            and not has_position(left, at)
            and not @finds_at(at, labels))
    }

    at = take_position(edit left)
    is_same =
      labels.get(at) is some(label) and is_short(label) and Rows.of(label).is_same(@rows[at])
    prove is_same == @finds_at(at, labels) by {
      if labels.get(at) is some(label) and is_short(label) {
        rows_are_fixed(Rows.of(label), @rows[at], label)
      }
    }

    changed = with_position(changed, at, not is_same)
  }

  @positions = without(@positions, changed)
  @code = sum_at(@codes, @positions)
  changed
}

inline fn sum_at(codes: [Code; max_positions], positions: Positions) -> Code {
  claim is_sum(result, codes, positions)

  var code = Code {}, left = positions
  while left != 0 {
    invariant every at in 0..max_positions {
      has_position(positions, at) or not has_position(left, at)
    }

    invariant every bit in 0..bit_count {
      code.has(bit) == any at in 0..max_positions {
        has_position(positions, at) and not has_position(left, at) and codes[at].has(bit)
      }
    }

    code = code.plus(codes[take_position(edit left)])
  }

  code
}
