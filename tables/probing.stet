// Linear probing, in a table of any size.

pub inline fn after(at: Size, size: Size) -> Size {
  if at + 1 < size { at + 1 } else { 0 }
}

// How many steps a search takes from `home` to `at`, in a table that wraps around at `size`.
pub spec fn distance(home: Int, at: Int, size: Int) -> Int {
  if at >= home { at - home } else { at + size - home }
}
