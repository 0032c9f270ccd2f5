part of sets

proof fn sums_one_more(hasher: Hasher, terms: [Term], term: Term) {
  claim sum_of(hasher, terms + [term]) == sum_of(hasher, terms) +% hasher.scramble(u64(term))
}

proof fn sums_in_any_order(hasher: Hasher, a: [Term], b: [Term]) {
  require has_no_repeats(a), has_no_repeats(b), same_members(a, b)
  claim sum_of(hasher, a) == sum_of(hasher, b)

  are_reordered(a, b)
}
