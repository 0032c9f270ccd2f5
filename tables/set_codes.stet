// Proves that a set's Code is exact. Nothing here runs.

import ./codes {
  Code, bit_count, constants_have_bits, field_bits, same_bits_are_equal, unpacked, unpacked_place,
}
import ./dictionary as dictionaries { Dictionary, bits_have_one_owner, code_tells_the_term }
import ./members { fills_exactly, has_no_repeats, is_subset, same_members }
import ./terms { Term }

pub spec fn has_all(dictionary: Dictionary, terms: [Term]) -> Bool {
  every term in terms { dictionary.terms.has(term) }
}

// A set has at most one term for each name.
pub spec fn is_set(dictionary: Dictionary, terms: [Term]) -> Bool {
  opaque

  claim if result { has_all(dictionary, terms) and has_no_repeats(terms) }

  has_all(dictionary, terms) and every j in 0..terms.size {
    every i in 0..j {
      dictionary.terms.name_id_of(terms[i]) != dictionary.terms.name_id_of(terms[j])
    }
  }
}

spec fn names_of(dictionary: Dictionary, terms: [Term]) -> [Int] {
  terms.map(term => Int(dictionary.terms.name_id_of(term)))
}

pub spec fn any_has_bit(dictionary: Dictionary, terms: [Term], bit: Int) -> Bool {
  any term in terms { dictionary.terms.code_of(term).has(bit) }
}

spec fn sum_codes(dictionary: Dictionary, start: Code, terms: [Term]) -> Code {
  claim every bit in 0..bit_count {
    result.has(bit) == (start.has(bit) or any_has_bit(dictionary, terms, bit))
  }

  last = terms.last() else return start
  sum_codes(dictionary, start, terms[..terms.size - 1]).plus(dictionary.terms.code_of(last))
}

pub spec fn start_of(terms: [Term]) -> Code {
  Code.start(Size(min(terms.size, codes.max_packed_labels + 1)))
}

// The Code of an entry with these terms, which may repeat a name.
pub spec fn code_of(dictionary: Dictionary, terms: [Term]) -> Code {
  opaque

  claim every bit in 0..bit_count {
    result.has(bit) == (start_of(terms).has(bit) or any_has_bit(dictionary, terms, bit))
  }

  claim result.low != 0
  claim if result.is_packed() { terms.size <= codes.max_packed_labels }

  code = sum_codes(dictionary, start_of(terms), terms)
  proof codes.low_bits_stay(start_of(terms), code)
  code
}

pub proof fn order_is_ignored(dictionary: Dictionary, a: [Term], b: [Term]) {
  require has_no_repeats(a), has_no_repeats(b), same_members(a, b)
  claim code_of(dictionary, a) == code_of(dictionary, b)

  fills_exactly(a, b)
  fills_exactly(b, a)
  prove every bit in 0..bit_count {
    any_has_bit(dictionary, a, bit) == any_has_bit(dictionary, b, bit)
  }

  same_bits_are_equal(code_of(dictionary, a), code_of(dictionary, b))
}

pub proof fn code_never_changes(before: Dictionary, now: Dictionary, set: [Term]) {
  require now.keeps_terms(before), is_set(before, set)
  claim is_set(now, set) and code_of(now, set) == code_of(before, set)

  prove every term in set {
    now.terms.has(term)
      and now.terms.code_of(term) == before.terms.code_of(term)
      and now.terms.name_id_of(term) == before.terms.name_id_of(term)
  }
}

// Only a set's own terms, in some order, have its Code.
pub proof fn code_is_exact(dictionary: Dictionary, set: [Term], terms: [Term]) {
  spec code = code_of(dictionary, set)

  require is_set(dictionary, set), has_all(dictionary, terms)
  require code.is_packed(), code_of(dictionary, terms) == code

  claim is_set(dictionary, terms) and same_members(set, terms)

  counts_agree(dictionary, set, terms)
  prove every term in set {
    names_of(dictionary, terms).has(dictionary.terms.name_id_of(term))
  } by {
    bits_are_owned(dictionary, set, term)
    bit = dictionary.terms.code_of(term).lowest_bit()
    prove code.has(bit)
    owner_is_there(dictionary, terms, dictionary.terms.name_id_of(term), bit)
  }

  fills_exactly(names_of(dictionary, set), names_of(dictionary, terms))
  names_make_a_set(dictionary, terms)
  prove every term in set {
    every other in terms {
      if dictionary.terms.name_id_of(other) == dictionary.terms.name_id_of(term) { other == term }
    }
  } by {
    field_is_the_terms(dictionary, set, term)
    field_is_the_terms(dictionary, terms, other)
    bits_are_owned(dictionary, set, term)
    if dictionary.terms.name_id_of(other) == dictionary.terms.name_id_of(term) {
      same_bits_are_equal(dictionary.terms.code_of(term), dictionary.terms.code_of(other))
      code_tells_the_term(dictionary, term, other)
    }
  }

  prove is_subset(set, terms)
}

// An entry that has as many names as labels repeats none.
pub proof fn count_shows_a_set(dictionary: Dictionary, terms: [Term]) {
  spec code = code_of(dictionary, terms)

  require has_all(dictionary, terms), code.is_packed(), dictionary.names_in(code).size == terms.size

  claim is_set(dictionary, terms)

  prove every id in dictionary.names_in(code) {
    every bit in 0..bit_count {
      if code.has(bit) and dictionary.bits_of(id).has(bit) { names_of(dictionary, terms).has(id) }
    }
  } by {
    if code.has(bit) and dictionary.bits_of(id).has(bit) {
      owner_is_there(dictionary, terms, id, bit)
    }
  }

  fills_exactly(dictionary.names_in(code), names_of(dictionary, terms))
}

proof fn names_make_a_set(dictionary: Dictionary, terms: [Term]) {
  require has_all(dictionary, terms), has_no_repeats(names_of(dictionary, terms))
  claim is_set(dictionary, terms)
}

proof fn bits_are_owned(dictionary: Dictionary, terms: [Term], term: Term) {
  spec code = dictionary.terms.code_of(term)

  require has_all(dictionary, terms), terms.has(term), code_of(dictionary, terms).is_packed()

  claim code != unpacked and code != Code {}
  claim code.is_within(dictionary.bits_of(dictionary.terms.name_id_of(term)))
    and code.is_within(field_bits)

  constants_have_bits()
  code_tells_the_term(dictionary, term, term)
}

proof fn counts_agree(dictionary: Dictionary, a: [Term], b: [Term]) {
  require has_all(dictionary, a), has_all(dictionary, b)
  require code_of(dictionary, a).is_packed(), code_of(dictionary, a) == code_of(dictionary, b)
  claim a.size == b.size

  prove every term in a { dictionary.terms.code_of(term).is_within(field_bits) } by {
    bits_are_owned(dictionary, a, term)
  }

  prove every term in b { dictionary.terms.code_of(term).is_within(field_bits) } by {
    bits_are_owned(dictionary, b, term)
  }

  same_bits_are_equal(start_of(a), start_of(b))
}

// If a name's field has a bit set, that came from one of the name's terms.
pub proof fn owner_is_there(dictionary: Dictionary, terms: [Term], id: Int, bit: Int) {
  require has_all(dictionary, terms), code_of(dictionary, terms).is_packed()
  require code_of(dictionary, terms).has(bit), dictionary.bits_of(id).has(bit)
  claim any term in terms {
    dictionary.terms.name_id_of(term) == id and dictionary.terms.code_of(term).has(bit)
  }

  claim names_of(dictionary, terms).has(id)

  prove every term in terms {
    if dictionary.terms.code_of(term).has(bit) { dictionary.terms.name_id_of(term) == id }
  } by {
    bits_are_owned(dictionary, terms, term)
    bits_have_one_owner(dictionary, id, dictionary.terms.name_id_of(term))
  }
}

// A name's field in a set's Code holds its term's Code.
pub proof fn field_is_the_terms(dictionary: Dictionary, set: [Term], term: Term) {
  spec bits = dictionary.bits_of(dictionary.terms.name_id_of(term))

  require is_set(dictionary, set), set.has(term), code_of(dictionary, set).is_packed()

  claim every bit in 0..bit_count {
    dictionary.terms.code_of(term).has(bit) == (code_of(dictionary, set).has(bit) and bits.has(bit))
  }

  bits_are_owned(dictionary, set, term)

  prove every bit in 0..bit_count {
    if code_of(dictionary, set).has(bit) and bits.has(bit) {
      dictionary.terms.code_of(term).has(bit)
    }
  } by {
    if code_of(dictionary, set).has(bit) and bits.has(bit) {
      owner_is_there(dictionary, set, dictionary.terms.name_id_of(term), bit)
    }
  }
}

pub proof fn names_are_packed(dictionary: Dictionary, set: [Term]) {
  require is_set(dictionary, set), code_of(dictionary, set).is_packed()
  claim every term in set {
    dictionary.packed_names.has(dictionary.terms.name_id_of(term))
  } by {
    dictionaries.name_is_packed(dictionary, term)
  }
}

pub proof fn field_tells_the_term(dictionary: Dictionary, set: [Term], name: Int) {
  spec code = code_of(dictionary, set)

  require is_set(dictionary, set), code.is_packed()

  claim every term in set {
    if dictionary.terms.name_id_of(term) == name {
      dictionary.terms.code_of(term) != unpacked
        and dictionary.terms.code_of(term).is_part(code, dictionary.bits_of(name))
    }
  } by {
    field_is_the_terms(dictionary, set, term)
  }

  claim code.is_apart_from(dictionary.bits_of(name))
    or any term in set { dictionary.terms.name_id_of(term) == name }

  prove every bit in 0..bit_count {
    if code.has(bit) and dictionary.bits_of(name).has(bit) {
      any term in set { dictionary.terms.name_id_of(term) == name }
    }
  } by {
    if code.has(bit) and dictionary.bits_of(name).has(bit) {
      owner_is_there(dictionary, set, name, bit)
    }
  }
}
