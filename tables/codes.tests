// Gives a field its next term, which is numbered 100, 101 and so on, and returns its Code.
fn Field.grow(edit self, edit free_bits: Code) -> Code { @add(edit free_bits, 100 + @terms.size) }

test "every term reads back from a set, however the fields' bits are interleaved" (
  turns: List<u8>,
) {
  var free_bits = field_bits, fields = List.filled(12, Field.new())
  var codes = List.filled(12, List<Code>())
  for turn in turns.first_items(40) {
    for _ in 0..turn / 12 {
      codes[turn % 12].push(fields[turn % 12].grow(edit free_bits))
    }
  }

  for choice in 0..30 {
    var set = Code.start(12)
    for own in codes { set = set.plus(own.get(choice) else Code {}) }
    expect set.is_packed()
    for at, field in fields {
      expect field.term_in(set) == if choice < codes[at].size { 100 + choice } else { none }
      expect field.is_in(set) == (choice < codes[at].size)
    }
  }
}

test "twelve names with 1,000 values and a folded one fit, and a thirteenth doesn't" {
  var free_bits = field_bits, fields = List.filled(12, Field.new())
  for choice in 0..1001 {
    var set = Code.start(12)
    for edit field in fields { set = set.plus(field.grow(edit free_bits)) }
    expect set.is_packed() and fields.all(field => field.term_in(set) == 100 + choice)
  }

  var another = Field.new()
  expect another.grow(edit free_bits) == unpacked and not another.is_in(field_bits)
}

test "a field that can't get another bit still fills the ones that it has" {
  var free_bits = Code { high: 0b101 }, field = Field.new()
  codes = List.filled_by(5, _ => field.grow(edit free_bits))
  expect codes == [Code { high: 1 }, Code { high: 4 }, Code { high: 5 }, unpacked, unpacked]
}

expect Code.start(max_packed_labels).is_packed()
  and not Code.start(max_packed_labels + 1).is_packed()
