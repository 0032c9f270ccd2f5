import ./hash { colliding_hasher }

fn Sets.look_up(edit self, terms: [Id]) -> u32? {
  var search = @begin(terms.size)
  for position, term in terms {
    first = terms.find(term) else panic("it's there")
    expect (@pick(edit search, term, position) else position) == first
  }

  @find(search)
}

// The terms from 0 to 4 whose bits are set.
fn subset(bits: Int) -> List<Id> {
  List.filled_by(5, n => Id(n)).filter(term => ((bits >> Int(term)) & 1) == 1)
}

test "every subset of five terms is told from the others, in any order and with repeats" {
  var sets = Sets.new(each(Hasher.new(1), colliding_hasher()))
  _ = sets.add(subset(31), 31)
  for bits in 0..31 {
    expect sets.look_up(subset(bits)) is none
    expect sets.terms_of(sets.add(subset(bits), u32(bits))) == subset(bits).map(term => u32(term))
  }

  for bits in 0..32 {
    terms = subset(bits)
    expect sets.look_up(terms) == u32(bits)
    expect sets.look_up(terms.reversed()) == u32(bits)
    expect sets.look_up(terms + terms.reversed()) == u32(bits)
  }
}

test "a term that's picked twice doesn't stand in for one from the search before" {
  var sets = Sets.new(colliding_hasher())
  _ = sets.add([0, 1], 7)
  expect sets.look_up([0, 1]) == 7
  expect sets.look_up([0, 0]) is none
}
