import ./hash { colliding_hasher }
import ./terms { holds_text }

fn either_dictionary(max_values: Size = 1_000_000) -> Dictionary {
  Dictionary.new(each(Hasher.new(1), colliding_hasher()), max_values)
}

test "each label has a term of its own, which reads back" (pairs: List<(Text, Text)>) {
  var dictionary = either_dictionary(), seen = List<(Text, Text)>(), terms = List<Term>()
  for (name, value) in pairs + pairs {
    label = Label { name, value }
    expect (dictionary.find(label) is not none) == seen.has((name, value))
    seen.push_unique((name, value))
    term = dictionary.find_or_add(label)
    terms.push_unique(term)
    expect seen.find((name, value)) == terms.find(term)
    expect dictionary.name_of(term) == name and dictionary.terms.value_of(term) == value
    expect dictionary.value_count(name) == seen.count(pair => pair.0 == name)
  }
}

test "names and values that differ in one byte, or only in size, are told apart" {
  var dictionary = either_dictionary(), texts = List<Text>()
  for size in 0..=66 {
    texts.extend(["a".repeat(size), "\0".repeat(size + 1)])
    if size <= 26 or size is 31..=33 | 63..=65 {
      for at in 0..size { texts.push("a".repeat(at) + "b" + "a".repeat(size - at - 1)) }
    }
  }

  for text in texts {
    for label in [Label { name: "-", value: text }, Label { name: text, value: "-" }] {
      expect dictionary.find(label) is none and dictionary.terms.find_near(label) is none
      term = dictionary.add(label)
      expect dictionary.find(label) == term and dictionary.terms.value_of(term) == label.value
      expect (dictionary.terms.find_near(label) else term) == term
    }

    expect dictionary.value_count(text) == 1
  }
}

test "it matters where the name ends and the value begins" {
  var dictionary = either_dictionary()
  rest = each("", "d".repeat(100))
  _ = dictionary.find_or_add(Label { name: "ab", value: "c{rest}" })
  expect dictionary.find(Label { name: "a", value: "bc{rest}" }) is none
  expect dictionary.find(Label { name: "c{rest}", value: "ab" }) is none
}

test "at its limit, a name's new values share one term, and their text isn't kept" {
  var dictionary = either_dictionary(max_values: 2)
  values = ["a", "", "secret", "other secret", "", "a"]
  terms = values.map(value => dictionary.find_or_add(Label { name: "id", value }))
  expect terms.map(term => terms.find(term) else -1) == [0, 1, 2, 2, 1, 0]
  expect dictionary.terms.is_folded(terms[2]) and not dictionary.terms.is_folded(terms[1])
  expect dictionary.name_of(terms[2]) == "id" and dictionary.terms.value_of(terms[2]) is none
  expect dictionary.value_count("id") == 2 and not holds_text(dictionary.terms, "secret")
  expect dictionary.find(Label { name: "ip", value: "secret" }) is none
}
