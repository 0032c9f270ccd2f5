// Says which set of terms an entry's labels come to. Nothing here runs.

import ./dictionary { Dictionary, names_have_one_id }
import ./members { same_members }
import ./rows { Label }
import ./set_codes { has_all, is_set }
import ./terms { Term }

// Whether an entry gives some label two different values.
pub spec fn has_conflict(labels: [Label]) -> Bool {
  any a in labels {
    any b in labels { a.name == b.name and a.value != b.value }
  }
}

// Whether two entries have the same labels, in any order and however often.
pub spec fn same_labels(a: [Label], b: [Label]) -> Bool {
  (every label in a { b.has(label) }) and every label in b { a.has(label) }
}

pub spec fn knows_all(dictionary: Dictionary, labels: [Label]) -> Bool {
  every label in labels { dictionary.term_for(label) is not none }
}

pub spec fn terms_for(dictionary: Dictionary, labels: [Label]) -> [Term] {
  opaque

  claim result.size == labels.size
  claim every at, label in labels { result[at] == (dictionary.term_for(label) else 0) }

  labels.map(label => dictionary.term_for(label) else 0)
}

// Whether an entry with these labels belongs in the stream that has this set.
pub spec fn is_set_for(dictionary: Dictionary, set: [Term], labels: [Label]) -> Bool {
  opaque
  not has_conflict(labels)
    and (every label in labels { dictionary.term_for(label) is some(term) and set.has(term) })
    and every term in set {
      any label in labels { dictionary.term_for(label) == term }
    }
}

pub proof fn is_set_of_its_terms(dictionary: Dictionary, set: [Term], labels: [Label]) {
  claim is_set_for(dictionary, set, labels)
    == (not has_conflict(labels)
      and knows_all(dictionary, labels)
      and same_members(set, terms_for(dictionary, labels)))
  claim if knows_all(dictionary, labels) { has_all(dictionary, terms_for(dictionary, labels)) }
}

pub proof fn a_set_has_no_conflict(dictionary: Dictionary, labels: [Label]) {
  spec terms = terms_for(dictionary, labels)

  require knows_all(dictionary, labels), is_set(dictionary, terms)

  claim not has_conflict(labels)
}

pub proof fn set_never_changes(before: Dictionary, now: Dictionary, set: [Term], labels: [Label]) {
  require now.extends(before), is_set_for(before, set, labels)
  claim is_set_for(now, set, labels)
}

pub proof fn same_labels_have_one_set(dictionary: Dictionary, set: [Term], a: [Label], b: [Label]) {
  require same_labels(a, b)
  claim is_set_for(dictionary, set, a) == is_set_for(dictionary, set, b)
    and has_conflict(a) == has_conflict(b)
}

pub proof fn one_more_name(
  dictionary: Dictionary,
  set: [Term],
  labels: [Label],
  label: Label,
  term: Term,
) {
  require is_set(dictionary, set),
    is_set_for(dictionary, set, labels),
    dictionary.term_for(label) == term
  require every other in set {
    dictionary.terms.name_id_of(other) != dictionary.terms.name_id_of(term)
  }

  claim is_set(dictionary, set + [term]) and is_set_for(dictionary, set + [term], labels + [label])

  prove every other in labels { other.name != label.name }
}

// Whether each of these labels has the term that it had, or one that's new.
pub spec fn gain_no_old_term(labels: [Label], before: Dictionary, now: Dictionary) -> Bool {
  every label in labels {
    if now.term_for(label) is some(term) and before.terms.has(term) {
      before.term_for(label) == term
    }
  }
}

// Labels that had no stream don't come to an old one's set when they're added to the dictionary.
pub proof fn old_set_gains_nothing(
  before: Dictionary,
  now: Dictionary,
  set: [Term],
  labels: [Label],
) {
  require gain_no_old_term(labels, before, now), has_all(before, set), is_set_for(now, set, labels)
  claim is_set_for(before, set, labels)
}

pub proof fn distinct_names_make_a_set(dictionary: Dictionary, terms: [Term], labels: [Label]) {
  require labels.all_distinct(label => label.name), terms.size == labels.size
  require every at in 0..labels.size { dictionary.term_for(labels[at]) == terms[at] }
  claim is_set(dictionary, terms)
    and is_set_for(dictionary, terms, labels)
    and not has_conflict(labels)
}
