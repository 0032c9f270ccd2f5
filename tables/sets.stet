// Interns sets of terms, each with a number that the caller gives it.
//
// A set is looked up without sorting or copying it. The caller begins a Search and picks its terms
// in any order, at most one for each name. Each pick stamps the name and adds to a sum, which is
// the set's hash. A stored set is the one that was picked if it has the right size and each of its
// terms is its name's fresh pick.

part proofs/sets

import ./hash { Hasher }
import ./index { Id, Index }
import ./members { are_reordered, has_no_repeats, same_members }
import ./terms { Term, Terms }

// A set is stored as its number, its size and then its terms. Its Id is where it starts.
const header_size = 2

type Pick { stamp: Int = 0, term: Term = 0 }

pub data StoredSet { number: u32, terms: List<Term> }

pub type Sets {
  // What the words say, for claims to speak of.
  pub readonly contents: ProofOnly<SpecMap<Id, StoredSet>> = proof_only(SpecMap<Id, StoredSet>()),
  hasher: Hasher,
  words: List<Size> = [],
  index: Index = Index.new(),
  // For each name, its last pick. Each search has its own stretch of the clock, so old stamps never
  // need clearing.
  picks: List<Pick> = [],
  clock: Int where it >= 0 = 0,
}
  claim every pick in @picks { pick.stamp <= @clock }
  claim every id, set in @contents {
    is_written(@words, id, set) and @index.has(hash_of(@hasher, set.terms), id)
  }
  claim every hash: u32 {
    every id: Id {
      if @index.has(hash, id) { @contents.has(id) }
    }
  }

spec fn is_written(words: [Size], at: Int, set: StoredSet) -> Bool {
  0 <= at
    and at + header_size + set.terms.size <= words.size
    and words[at] == set.number
    and words[at + 1] == set.terms.size
    and words[at + header_size..at + header_size + set.terms.size] == set.terms
}

spec fn sum_of(hasher: Hasher, terms: [Term]) -> u64 {
  opaque
  u64(terms.sum(term => hasher.scramble(u64(term))) % (1 << 64))
}

spec fn hash_of(hasher: Hasher, terms: [Term]) -> u32 { hasher.finish(sum_of(hasher, terms)) }

// Only the latest search that was begun can be used.
pub type Search {
  start: Int,
  pub readonly size: Size = 0,
  sum: u64 = 0,
  pub readonly terms: ProofOnly<List<Term>> = proof_only([]),
}
  claim @size == @terms.size

// Whether this is the latest search, which was begun with this count.
pub spec fn Sets.is_current(self, search: Search, count: Int) -> Bool {
  search.start + count == @clock + 1 and search.sum == sum_of(@hasher, search.terms)
}

pub spec fn Sets.picked_term(self, search: Search, name: Int) -> Term? {
  if @picks.get(name) is some(pick) and pick.stamp >= search.start { pick.term } else { none }
}

pub spec fn Sets.picked_position(self, search: Search, name: Int) -> Int? {
  if @picks.get(name) is some(pick) and pick.stamp >= search.start {
    pick.stamp - search.start
  } else {
    none
  }
}

pub fn Sets.new(hasher: Hasher) -> Sets {
  claim result.contents.is_empty()

  Sets { hasher }
}

// Makes room to pick terms of the names in 0..count.
pub fn Sets.allow_names(edit self, count: Size) {
  claim identical(@contents, old @contents)

  @picks.grow_to(count, Pick {})
}

// Begins a search whose picks will have positions in 0..count.
pub inline fn Sets.begin(edit self, count: Size) -> Search {
  claim identical(@contents, old @contents)
    and @is_current(result, count)
    and result.terms.is_empty()
  claim every name: Id { @picked_term(result, name) is none }

  search = Search { start: @clock + 1 }
  @clock += count
  search
}

// Adds a term to the search. If its name already has a pick, this returns that one's position and
// adds nothing.
pub inline fn Sets.pick(
  edit self,
  edit search: Search,
  name: Id,
  term: Term,
  position: Size,
) -> Int? {
  require search.start + position <= @clock
  claim identical(@contents, old @contents)
  claim every count: Size {
    if (old self).is_current(old search, count) { @is_current(search, count) }
  }

  claim result == (old self).picked_position(old search, name)
  claim search.terms == if result is none { old search.terms + [term] } else { old search.terms }
  claim every other: Id {
    if other == name and result is none {
      @picked_term(search, other) == term and @picked_position(search, other) == position
    } else {
      @picked_term(search, other) == (old self).picked_term(old search, other)
        and @picked_position(search, other) == (old self).picked_position(old search, other)
    }
  }

  edit pick = @picks[name]
  if pick.stamp >= search.start { return pick.stamp - search.start }

  pick = Pick { stamp: search.start + position, term }
  search.size += 1
  search.sum = search.sum +% @hasher.scramble(u64(term))
  proof sums_one_more(@hasher, search.terms, term)
  search.terms = proof_only(search.terms + [term])
  none
}

// Whether each of these terms is its name's pick.
pub spec fn Sets.are_picked(self, search: Search, terms: [Term], known: Terms) -> Bool {
  every term in terms { @picked_term(search, known.name_id_of(term)) == term }
}

// Returns the number of the set that has exactly the picked terms.
pub inline fn Sets.find(self, search: Search, known: Terms) -> u32? {
  spec are_known = every _, set in @contents {
    every term in set.terms { known.has(term) }
  }

  spec is_whole = are_known
    and search.sum == sum_of(@hasher, search.terms)
    and has_no_repeats(search.terms)
    and @are_picked(search, search.terms, known)

  claim if are_known and result is some(number) {
    any _, set in @contents {
      set.number == number
        and set.terms.size == search.size
        and @are_picked(search, set.terms, known)
    }
  }

  claim every _, set in @contents {
    if is_whole and has_no_repeats(set.terms) and same_members(set.terms, search.terms) {
      result is not none
    }
  }

  prove every _, set in @contents {
    if has_no_repeats(set.terms)
        and has_no_repeats(search.terms)
        and same_members(set.terms, search.terms) {
      set.terms.size == search.size and sum_of(@hasher, set.terms) == sum_of(@hasher, search.terms)
    }
  } by {
    are_reordered(set.terms, search.terms)
    sums_in_any_order(@hasher, set.terms, search.terms)
  }

  var probe = @index.probe(@hasher.finish(search.sum))
  while @index.next(edit probe) is some(id) {
    invariant every other, set in @contents {
      if is_whole and has_no_repeats(set.terms) and same_members(set.terms, search.terms) {
        @index.is_ahead(probe, other)
      }
    }

    terms = @terms_of(id)
    is_picked = terms.size == search.size and terms.all(term => {
      pick = @picks[known.name_id(term)]
      pick.stamp >= search.start and pick.term == term
    })

    if is_picked { return u32(@words[id]) }
  }

  none
}

// Stores a set that isn't here yet. No two of its terms may have the same name.
pub fn Sets.add(edit self, terms: [Term], number: u32) -> Id {
  claim not (old @contents).has(result)
  claim identical(@contents, (old @contents).with_entry(result, StoredSet { number, terms }))

  set = Id.of(@words.size) else panic("one service's label sets have more than 2^32 labels")
  @words.extend([Size(number), terms.size])
  @words.extend(terms)
  var sum: u64 = 0
  for done, term in terms {
    invariant sum == sum_of(@hasher, terms[..done])

    sum = sum +% @hasher.scramble(u64(term))
  }

  @index.add(@hasher.finish(sum), set)
  @contents = proof_only(@contents.with_entry(set, StoredSet { number, terms }))
  set
}

// The terms are in the order that they were given to `add`.
pub inline fn Sets.terms_of(self, set: Id) -> [Term] {
  claim if @contents.get(set) is some(stored) { result == stored.terms }

  start = Int(set) + header_size
  @words[start..start + @words[Int(set) + 1]]
}
