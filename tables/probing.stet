// A word for claims about linear probing.

// How many steps a search takes from `home` to `at`, in a table that wraps around at `size`.
pub spec fn distance(home: Int, at: Int, size: Int) -> Int {
  if at >= home { at - home } else { at + size - home }
}
