test "terms that lie beyond what a slot can hold are still found" {
  var terms = Terms { ..Terms.new(Hasher.new(1)), last_near: 300 }
  values = List.filled_by(40, n => "{n}")
  added = values.map(value => terms.add(0, Code {}, Label { name: "a", value }))
  for at, value in values {
    label = Label { name: "a", value }
    expect terms.find(label) == added[at]
    expect (terms.find_near(label) is not none) == (added[at] <= 300)
  }

  expect terms.find(Label { name: "a", value: "40" }) is none
}
