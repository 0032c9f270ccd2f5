import ./codes { Code }
import ./hash { colliding_hasher }

// In these tests, the terms 0 and 5 have name 0, 1 and 6 have name 1, and so on. This returns their
// records, and where each one is.
fn ten_terms() -> (Terms, List<Term>) {
  var known = Terms.new(Hasher.new(1))
  places = List.filled_by(10, n => known.add_folded(Id(n % 5), Code {}))
  (known, places)
}

fn placed(terms: [Term]) -> List<Term> {
  places = ten_terms().1
  terms.map(term => places[term])
}

fn sets_of_five_names(hasher: Hasher) -> Sets {
  var sets = Sets.new(hasher)
  sets.allow_names(5)
  sets
}

fn Sets.look_up(edit self, terms: [Term]) -> u32? {
  known = ten_terms().0
  var search = @begin(terms.size)
  for position, term in terms {
    first = terms.find(term) else panic("it's there")
    expect (@pick(edit search, known.name_id(term), term, position) else position) == first
  }

  @find(search, known)
}

// The terms from 0 to 4 whose bits are set.
fn subset(bits: Int) -> List<Term> {
  placed(List.filled_by(5, n => Term(n)).filter(term => ((bits >> term) & 1) == 1))
}

test "every subset of five terms is told from the others, in any order and with repeats" {
  var sets = sets_of_five_names(each(Hasher.new(1), colliding_hasher()))
  _ = sets.add(subset(31), 31)
  for bits in 0..31 {
    expect sets.look_up(subset(bits)) is none
    expect sets.terms_of(sets.add(subset(bits), u32(bits))) == subset(bits)
  }

  for bits in 0..32 {
    terms = subset(bits)
    expect sets.look_up(terms) == u32(bits)
    expect sets.look_up(terms.reversed()) == u32(bits)
    expect sets.look_up(terms + terms.reversed()) == u32(bits)
  }
}

test "a term that's picked twice doesn't stand in for one from the search before" {
  var sets = sets_of_five_names(colliding_hasher())
  _ = sets.add(placed([0, 1]), 7)
  expect sets.look_up(placed([0, 1])) == 7
  expect sets.look_up(placed([0, 0])) is none
}

test "a term doesn't stand in for another of the same name" {
  var sets = sets_of_five_names(colliding_hasher())
  _ = sets.add(placed([0, 1]), 7)
  expect sets.look_up(placed([0, 6])) is none
}
