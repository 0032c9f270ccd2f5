// Remembers the labels that haven't changed since a batch began. Most of an entry's labels say
// where it came from, so they're the same as the last entry's, in the same positions. Comparing one
// with what's remembered costs much less than looking it up.
//
// Nothing is taken on trust: each of those labels is compared in full, in every entry.

import masks
import ./codes { Code }
import ./rows { Label, Rows, is_short }

// Longer entries can't use this.
pub const max_labels = 32

// A bit for each position in an entry.
pub type Positions = u32

pub type Steady {
  rows: [Rows; max_labels] = [Rows { name: [0; 64], value: [0; 64] }; max_labels],
  codes: [Code; max_labels] = [Code {}; max_labels],
  pub readonly positions: Positions = 0,
  // The Codes at those positions, together.
  pub readonly code: Code = Code {},
}

pub fn Steady.new() -> Steady { Steady {} }

pub inline fn all_positions(count: Size) -> Positions {
  require count <= max_labels

  u32((1 << count) - 1)
}

pub inline fn each_position(positions: Positions, visit: fn(masks.Lane32)) {
  var left = positions
  while left != 0 {
    visit(left.trailing_zeros())
    left &= left - 1
  }
}

// Starts again, with every short label that has a Code.
pub inline fn Steady.learn(edit self, labels: [Label], code_of: fn(Label) -> Code?) {
  (@positions, @code) = (0, Code {})
  for at, label in labels.first_items(max_labels) {
    if not is_short(label) { continue }
    code = code_of(label) else continue
    @rows[at] = Rows.of(label)
    @codes[at] = code
    @positions |= u32(1) << at
    @code = @code.plus(code)
  }
}

// Forgets the labels that this entry doesn't have in the same positions, and returns those.
pub inline fn Steady.forget_changed(edit self, labels: [Label]) -> Positions {
  if @are_all_in(labels) { 0 } else { @forget_each_changed(labels) }
}

inline fn Steady.are_all_in(self, labels: [Label]) -> Bool {
  var left = @positions, differences = [u8(0); 64]
  while left != 0 {
    at = left.trailing_zeros()
    left &= left - 1
    label = labels.get(at) else return false
    if not is_short(label) { return false }
    Rows.of(label).add_differences(@rows[at], edit differences)
  }

  masks.bitmask_x64(k => differences[k] != 0) == 0
}

simd fn Steady.forget_each_changed(edit self, labels: [Label]) -> Positions {
  var changed: Positions = 0
  each_position(@positions, at => {
    is_same =
      labels.get(at) is some(label) and is_short(label) and Rows.of(label).is_same(@rows[at])
    changed |= u32(Int(not is_same)) << at
  })

  @positions &= ~changed
  @code = Code {}
  each_position(@positions, at => { @code = @code.plus(@codes[at]) })
  changed
}
