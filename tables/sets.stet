// Interns sets of terms, each with a number that the caller gives it.
//
// A set is looked up without sorting or copying it. The caller begins a Search and picks its terms
// in any order. Each pick stamps the term and adds to a sum, which is the set's hash. A stored set
// is the one that was picked if it has the right size and all of its terms have a fresh stamp.

import ./hash { Hasher }
import ./index { Id, Index }

// A set is stored as its number, its size and then its terms. Its Id is where it starts.
const header_size = 2

pub type Sets {
  hasher: Hasher,
  words: List<u32> = [],
  index: Index = Index.new(),
  // For each term that's in some set, when it was last picked. Each search has its own stretch of
  // the clock, so old stamps never need clearing.
  stamps: List<Int> = [],
  clock: Int = 0,
}

// Only the latest search that was begun can be used.
pub type Search { start: Int, size: Size = 0, sum: u64 = 0 }

pub fn Sets.new(hasher: Hasher) -> Sets { Sets { hasher } }

// Begins a search whose picks will have positions in 0..count.
pub inline fn Sets.begin(edit self, count: Size) -> Search {
  search = Search { start: @clock + 1 }
  @clock += count
  search
}

// Adds a term to the search. It has to be in some stored set. If it was already picked, this
// returns its earlier position and adds nothing.
pub inline fn Sets.pick(edit self, edit search: Search, term: Id, position: Size) -> Int? {
  edit stamp = @stamps[term]
  if stamp >= search.start { return stamp - search.start }

  stamp = search.start + position
  search.size += 1
  search.sum = search.sum +% @hasher.scramble(term)
  none
}

// Returns the number of the set that has exactly the picked terms.
pub inline fn Sets.find(self, search: Search) -> u32? {
  set = try @index.find(@hasher.finish(search.sum), id => {
    terms = @terms_of(id)
    terms.size == search.size and terms.all(term => @stamps[term] >= search.start)
  })

  @words[set]
}

// Stores a set that isn't here yet. No term may be given twice.
pub fn Sets.add(edit self, terms: [Id], number: u32) -> Id {
  set = Id.of(@words.size) else panic("one service's label sets take more than 16 GiB")
  @words.extend([number, u32(terms.size)])
  var sum: u64 = 0
  for term in terms {
    @words.push(term)
    @stamps.grow_to(Int(term) + 1, 0)
    sum = sum +% @hasher.scramble(term)
  }

  @index.add(@hasher.finish(sum), set)
  set
}

// The terms are in the order that they were given to `add`.
pub inline fn Sets.terms_of(self, set: Id) -> [u32] {
  start = Int(set) + header_size
  @words[start..start + @words[Int(set) + 1]]
}
