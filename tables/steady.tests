// Each label is named after its position, and its Code is that position's bit.
const names: List<Text> = ["0", "1", "2", "3"]

fn entry(values: [Str]) -> List<Label> {
  List.filled_by(values.size, at => Label { name: names[at], value: values[at] })
}

fn learned(values: [Str]) -> Steady {
  var steady = Steady.new()
  for at, label in entry(values) { steady.remember(at, label, Code { high: u64(1) << at }) }

  steady
}

test "a label that changes or goes missing is forgotten, and stays so" {
  var steady = learned(["a", "b", "c", "d"])
  expect steady.forget_changed(entry(["a", "b", "c", "d"])) == 0
  expect steady.forget_changed(entry(["a", each("", "c", "b\0", "b".repeat(65)[..]), "c", "d"]))
    == 0b10
  expect steady.forget_changed(entry(["a", "b", "c"])) == 0b1000
  expect steady.forget_changed(entry(["a", "b", "c", "d"])) == 0
  expect steady.positions == 0b101 and steady.code == Code { high: 0b101 }
}

test "the same value under another name is a change" {
  var steady = learned(["a", "a"])
  expect steady.forget_changed(entry(["a", "a"]).reversed()) == 0b11
}
