part of dictionary

proof fn counts_one_more(contents: SpecMap<Term, Record>, term: Term, record: Record) {
  require not contents.has(term)
  claim every id: Int {
    count_values(contents.with_entry(term, record), id)
      == count_values(contents, id) + Int(record.name_id == id and record.label is not none)
  }
}

proof fn counts_are_right(dictionary: Dictionary, name: Str) {
  claim every known in dictionary.names {
    if known.text == name { known.value_count == dictionary.values_taken(name) }
  }

  claim (any known in dictionary.names { known.text == name }) or dictionary.values_taken(name) == 0

  entries = dictionary.terms.contents.entry_list()
  prove every id, known in dictionary.names {
    if known.text == name {
      count_values(dictionary.terms.contents, id) == dictionary.values_taken(name)
    }
  } by {
    if known.text == name {
      count_same(
        entries,
        entry => entry.value.name_id == id and entry.value.label is not none,
        entry => entry.value.label?.name == name,
      )
    }
  }
}

proof fn one_term_for(dictionary: Dictionary, label: Label, a: Term, b: Term) {
  require dictionary.is_term_for(a, label), dictionary.is_term_for(b, label)
  claim a == b

  cases dictionary.keeps_value(label)
}

proof fn marked_value_is_hidden(dictionary: Dictionary, own: Term) {
  claim if dictionary.terms.label_of(own) is some(label) and dictionary.marks.has(label.name) {
    dictionary.hides_values
  }

  if dictionary.terms.label_of(own) is some(label) { counts_are_right(dictionary, label.name) }
}

pub proof fn term_tells_the_label(dictionary: Dictionary, label: Label) {
  claim if dictionary.term_for(label) is some(term) {
    dictionary.terms.label_of(term) == if dictionary.keeps_value(label) { label } else { none }
  }
}

pub proof fn folded_value_has_a_cause(dictionary: Dictionary, label: Label) {
  claim if dictionary.term_for(label) is not none and not dictionary.keeps_value(label) {
    dictionary.is_folding(label.name)
      and (dictionary.is_closed or dictionary.is_at_limit_or_marked(label.name))
  }
}

// A term stands for a name with a value, or for a folded name, and no other term does.
pub proof fn text_tells_the_term(dictionary: Dictionary, a: Term, b: Term) {
  spec terms = dictionary.terms

  require terms.has(a), terms.has(b)

  claim (a == b)
    == (dictionary.name_text(a) == dictionary.name_text(b)
      and terms.label_of(a)?.value == terms.label_of(b)?.value)
}

proof fn one_more_term(before: Dictionary, now: Dictionary, added: Term, label: Label) {
  require before.term_for(label) is none,
    not before.terms.has(added),
    now.terms.has(added),
    now.name_text(added) == label.name
  require before.names.size <= now.names.size,
    every at, name in before.names { name.text == now.names[at].text }
  require every term: Term {
    term == added or now.terms.contents.get(term) == before.terms.contents.get(term)
  }

  require now.max_values == before.max_values,
    now.is_closed == before.is_closed,
    identical(now.marks, before.marks)
  require now.terms.label_of(added)
    == if before.is_at_limit_or_marked(label.name) { none } else { label }
  require every name: Str {
    now.values_taken(name)
      == before.values_taken(name) + Int(now.terms.label_of(added)?.name == name)
  }

  claim now.term_for(label) == added and now.extends(before)
  claim now.changes_only(label.name, before) and now.reaches_limit_before_folding(before)
  claim now.honors_marks(before)

  prove not before.keeps_value(label)
  prove every other: Label {
    if now.terms.label_of(added) != other { now.has_value(other) == before.has_value(other) }
  }

  // Only the new term can make a name fold, and stating that keeps the search short.
  prove every name: Str {
    now.is_folding(name)
      == (before.is_folding(name) or (now.terms.label_of(added) is none and name == label.name))
  } by {
    prove every term, record in before.terms.contents {
      now.terms.contents.get(term) == record and now.name_text(term) == before.name_text(term)
    }
  }

  prove now.is_term_for(added, label)
  prove every term, _ in before.terms.contents {
    not before.is_term_for(term, label) and now.name_text(term) == before.name_text(term)
  }

  prove every other: Label {
    if before.term_for(other) is some(term) { now.term_for(other) == term }
  } by {
    if before.term_for(other) is some(term) {
      prove before.is_term_for(term, other)
      prove now.is_term_for(term, other)
    }
  }

  prove every other: Label {
    if other.name != label.name and now.term_for(other) is some(term) {
      before.term_for(other) == term
    }
  } by {
    if other.name != label.name and now.term_for(other) is some(term) {
      prove now.is_term_for(term, other)
      prove before.is_term_for(term, other)
    }
  }
}

pub proof fn bits_have_one_owner(dictionary: Dictionary, a: Int, b: Int) {
  claim dictionary.bits_of(a).is_within(codes.field_bits)
  claim a == b or dictionary.bits_of(a).is_apart_from(dictionary.bits_of(b))
}

pub proof fn code_tells_the_term(dictionary: Dictionary, a: Term, b: Term) {
  spec terms = dictionary.terms

  require terms.has(a), terms.has(b), terms.code_of(a) != codes.unpacked

  claim terms.code_of(a) != Code {}
    and terms.code_of(a).is_within(dictionary.bits_of(terms.name_id_of(a)))
  claim if terms.name_id_of(a) == terms.name_id_of(b) and terms.code_of(a) == terms.code_of(b) {
    a == b
  }

  codes.codes_differ(dictionary.names[terms.name_id_of(a)].field, a, terms.code_of(a), b)
}

pub proof fn names_have_one_id(dictionary: Dictionary, a: Term, b: Term) {
  spec terms = dictionary.terms

  require terms.has(a), terms.has(b)

  claim (terms.name_id_of(a) == terms.name_id_of(b))
    == (dictionary.name_text(a) == dictionary.name_text(b))
}

pub proof fn name_is_packed(dictionary: Dictionary, term: Term) {
  require dictionary.terms.has(term), dictionary.terms.code_of(term) != codes.unpacked
  claim dictionary.packed_names.has(dictionary.terms.name_id_of(term))

  code_tells_the_term(dictionary, term, term)
  prove dictionary.bits_of(dictionary.terms.name_id_of(term))
    .has(dictionary.terms.code_of(term).lowest_bit())
}

proof fn takes_one_more(before: Dictionary, now: Dictionary, term: Term, name: Str) {
  require not before.terms.has(term)
  require now.terms.contents.get(term) is some(record)
    and identical(now.terms.contents, before.terms.contents.with_entry(term, record))
  claim now.values_taken(name)
    == before.values_taken(name) + Int(now.terms.label_of(term)?.name == name)

  // The count is far quicker to prove on the bare contents.
  if now.terms.contents.get(term) is some(record) {
    names_one_more(before.terms.contents, term, record, name)
  }
}

proof fn names_one_more(contents: SpecMap<Term, Record>, term: Term, record: Record, name: Str) {
  require not contents.has(term)
  claim contents.with_entry(term, record)
      .entry_list()
      .count(entry => entry.value.label?.name == name)
    == contents.entry_list().count(entry => entry.value.label?.name == name)
      + Int(record.label?.name == name)
}

pub proof fn closed_text_tells_the_term(dictionary: Dictionary, term: Term, label: Label) {
  require dictionary.is_closed, dictionary.terms.has(term)
  claim if dictionary.name_text(term) == label.name
      and dictionary.terms.label_of(term)?.value
        == (if dictionary.keeps_value(label) { label.value } else { none }) {
    dictionary.term_for(label) == term
  }
}

// The terms of the values that a name has taken.
spec fn Dictionary.terms_of(self, name: Str) -> [MapEntry<Term, Record>] {
  @terms.contents.entry_list().filter(entry => entry.value.label?.name == name)
}

proof fn terms_are_listed(dictionary: Dictionary, name: Str) {
  spec listed = dictionary.terms_of(name)

  claim listed.size == dictionary.values_taken(name)
  claim listed.all_distinct(entry => entry.value.label)
  claim every entry in listed { dictionary.terms.label_of(entry.key) == entry.value.label }
  claim every term: Term {
    if dictionary.terms.label_of(term)?.name == name {
      any entry in listed { entry.key == term }
    }
  }

  prove every entry in listed { dictionary.terms.label_of(entry.key) == entry.value.label }
}

pub proof fn fewer_values_count_less(before: Dictionary, now: Dictionary, name: Str) {
  require every label: Label {
    if now.has_value(label) { before.has_value(label) }
  }

  claim now.values_taken(name) <= before.values_taken(name)

  terms_are_listed(before, name)
  terms_are_listed(now, name)
  earlier = before.terms_of(name).map(entry => entry.value.label)
  prove every entry in now.terms_of(name) { earlier.has(entry.value.label) } by {
    if entry.value.label is some(label) {
      prove any term: Term { before.terms.label_of(term) == label }
    }
  }

  pigeonhole(now.terms_of(name), entry => entry.value.label, earlier)
}
