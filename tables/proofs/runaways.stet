part of runaways

pub proof fn known_labels_add_nothing(runaways: Runaways, labels: [Label], dictionary: Dictionary) {
  require knows_all(dictionary, labels)
  claim runaways.adds(runaways, labels, dictionary)
}

pub proof fn a_place_has_a_value(runaways: Runaways, name: Str) {
  claim if runaways.has_place(name) {
    any label: Label { label.name == name and runaways.has_counted(label) }
  }

  if runaways.places.get(name) is some(values) {
    prove runaways.has_counted(Label { name, value: values.key_at(0) })
  }
}
