// Interns sets of terms, each with a number that the caller gives it.
//
// A set is looked up without sorting or copying it. The caller begins a Search and picks its terms
// in any order, at most one for each name. Each pick stamps the name and adds to a sum, which is
// the set's hash. A stored set is the one that was picked if it has the right size and each of its
// terms is its name's fresh pick.

import ./hash { Hasher }
import ./index { Id, Index }
import ./terms { Term }

// A set is stored as its number, its size and then its terms. Its Id is where it starts.
const header_size = 2

type Pick { stamp: Int = 0, term: Term = 0 }

pub type Sets {
  hasher: Hasher,
  words: List<Size> = [],
  index: Index = Index.new(),
  // For each name, its last pick. Each search has its own stretch of the clock, so old stamps never
  // need clearing.
  picks: List<Pick> = [],
  clock: Int = 0,
}

// Only the latest search that was begun can be used.
pub type Search { start: Int, pub readonly size: Size = 0, sum: u64 = 0 }

pub fn Sets.new(hasher: Hasher) -> Sets { Sets { hasher } }

// Makes room to pick terms of the names in 0..count.
pub fn Sets.allow_names(edit self, count: Size) { @picks.grow_to(count, Pick {}) }

// Begins a search whose picks will have positions in 0..count.
pub inline fn Sets.begin(edit self, count: Size) -> Search {
  search = Search { start: @clock + 1 }
  @clock += count
  search
}

// Adds a term to the search. If its name already has a pick, this returns that one's position and
// adds nothing.
pub inline fn Sets.pick(
  edit self,
  edit search: Search,
  name: Id,
  term: Term,
  position: Size,
) -> Int? {
  edit pick = @picks[name]
  if pick.stamp >= search.start { return pick.stamp - search.start }

  pick = Pick { stamp: search.start + position, term }
  search.size += 1
  search.sum = search.sum +% @hasher.scramble(u64(term))
  none
}

// Returns the number of the set that has exactly the picked terms.
pub inline fn Sets.find(self, search: Search, name_of: fn(Term) -> Id) -> u32? {
  var probe = @index.probe(@hasher.finish(search.sum))
  while @index.next(edit probe) is some(set) {
    terms = @terms_of(set)
    is_picked = terms.size == search.size and terms.all(term => {
      pick = @picks[name_of(term)]
      pick.stamp >= search.start and pick.term == term
    })

    if is_picked { return u32(@words[set]) }
  }

  none
}

// Stores a set that isn't here yet. No two of its terms may have the same name.
pub fn Sets.add(edit self, terms: [Term], number: u32) -> Id {
  set = Id.of(@words.size) else panic("one service's label sets have more than 2^32 labels")
  @words.extend([Size(number), terms.size])
  var sum: u64 = 0
  for term in terms {
    @words.push(term)
    sum = sum +% @hasher.scramble(u64(term))
  }

  @index.add(@hasher.finish(sum), set)
  set
}

// The terms are in the order that they were given to `add`.
pub inline fn Sets.terms_of(self, set: Id) -> [Term] {
  start = Int(set) + header_size
  @words[start..start + @words[Int(set) + 1]]
}
