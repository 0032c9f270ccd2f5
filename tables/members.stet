// Lists of numbers as sets, for claims.

pub spec fn has_no_repeats(items: [Int]) -> Bool {
  every j in 0..items.size {
    every i in 0..j { items[i] != items[j] }
  }
}

pub spec fn is_subset(items: [Int], others: [Int]) -> Bool {
  every item in items { others.has(item) }
}

pub spec fn same_members(a: [Int], b: [Int]) -> Bool { is_subset(a, b) and is_subset(b, a) }

// A list that has all of a set, and is no longer, has nothing else and has nothing twice.
pub proof fn fills_exactly(set: [Int], items: [Int]) {
  require has_no_repeats(set), is_subset(set, items)
  claim set.size <= items.size
  claim if set.size == items.size { has_no_repeats(items) and is_subset(items, set) }

  pigeonhole(set, item => item, items)
}

pub proof fn are_reordered(a: [Int], b: [Int]) {
  require has_no_repeats(a), has_no_repeats(b), same_members(a, b)
  claim is_permutation(a, b)
}
