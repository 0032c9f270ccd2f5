import ./hash { colliding_hasher }

fn either_dictionary(max_values: Size = 1_000_000) -> Dictionary {
  Dictionary.new(each(Hasher.new(1), colliding_hasher()), max_values)
}

fn Dictionary.intern(edit self, label: Label) -> Id { @find(label) else @add(label) }

test "terms are numbered as they're first seen, and read back" (pairs: List<(Text, Text)>) {
  var dictionary = either_dictionary(), seen = List<(Text, Text)>()
  for (name, value) in pairs + pairs {
    label = Label { name, value }
    expect (dictionary.find(label) is not none) == seen.has((name, value))
    seen.push_unique((name, value))
    term = dictionary.intern(label)
    expect seen.find((name, value)) == Int(term)
    expect dictionary.name_of(term) == name and dictionary.value_of(term) == value
    expect dictionary.value_count(name) == seen.count(pair => pair.0 == name)
  }
}

test "names and values that differ in one byte, or only in size, are told apart" {
  var dictionary = either_dictionary(), texts = List<Text>()
  for size in 0..=26 {
    texts.push("a".repeat(size))
    for at in 0..size { texts.push("a".repeat(at) + "b" + "a".repeat(size - at - 1)) }
  }

  for text in texts {
    next = dictionary.terms.size
    expect dictionary.intern(Label { name: "-", value: text }) == next
    expect dictionary.intern(Label { name: text, value: "-" }) == next + 1
    expect dictionary.value_count(text) == 1
  }
}

test "it matters where the name ends and the value begins" {
  var dictionary = either_dictionary()
  _ = dictionary.intern(Label { name: "ab", value: "c" })
  expect dictionary.find(Label { name: "a", value: "bc" }) is none
  expect dictionary.find(Label { name: "c", value: "ab" }) is none
}

test "a name is stored once, however many values it takes" {
  var dictionary = either_dictionary()
  for value in ["info", "warn", "info"] { _ = dictionary.intern(Label { name: "level", value }) }
  expect dictionary.buffer.utf8() == "levelinfowarn"
}

test "a full name's new values share one term, and their text isn't kept" {
  var dictionary = either_dictionary(max_values: 2)
  terms = ["a", "", "c", "d", "", "a"].map(value => dictionary.intern(Label { name: "id", value }))
  expect terms == [0, 1, 2, 2, 1, 0]
  expect dictionary.is_folded(2) and not dictionary.is_folded(1)
  expect dictionary.name_of(2) == "id" and dictionary.value_of(2) is none
  expect dictionary.value_count("id") == 2 and dictionary.buffer.utf8() == "ida"
  expect dictionary.find(Label { name: "ip", value: "c" }) is none
}
