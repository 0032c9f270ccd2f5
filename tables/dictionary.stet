// Interns one service's label names and values, and limits how many values each name takes. After
// that, all of a name's new values share one folded term.

import ./codes { Code, Field }
import ./hash { Hasher }
import ./index { Id, Index }
import ./rows { Label }
import ./terms { Term, Terms }

pub data LabelUsage { name: Str, value_count: Size, is_folding: Bool }

type Name { text: Text, value_count: Size = 0, folded: Term? = none, field: Field = Field.new() }

pub type Dictionary {
  pub readonly terms: Terms,
  hasher: Hasher,
  pub readonly max_values: Size,
  names: List<Name> = [],
  name_index: Index = Index.new(),
  // The names whose fields have bits, in order of their text.
  packed_names: List<Id> = [],
  free_bits: Code = codes.field_bits,
}
  claim every name in @names { name.value_count <= @max_values }
  // Each of a Code's field bits is free, or belongs to one name.
  claim @free_bits.is_within(codes.field_bits)
  claim every name in @names {
    name.field.bits.is_within(codes.field_bits) and name.field.bits.is_below(@free_bits)
  }
  claim every id, name in @names {
    every other, its_name in @names {
      id == other or name.field.bits.is_apart_from(its_name.field.bits)
    }
  }

pub fn Dictionary.new(hasher: Hasher, max_values: Size) -> Dictionary {
  Dictionary { terms: Terms.new(hasher), hasher, max_values }
}

// Returns the label's own term, or else its name's folded term if there is one.
pub fn Dictionary.find(self, label: Label) -> Term? {
  @terms.find(label) else @names[try @find_name(label.name)].folded
}

// Adds a term for a label that `find` didn't find. It's the folded term if the name is full.
pub fn Dictionary.add(edit self, label: Label) -> Term {
  id = @intern_name(label.name)
  edit name = @names[id]
  code = name.field.add(edit @free_bits, @terms.next())
  if name.value_count >= @max_values {
    folded = @terms.add_folded(id, code)
    name.folded = folded
    return folded
  }

  name.value_count += 1
  @terms.add(id, code, label)
}

// How many names a packed Code has terms for.
pub fn Dictionary.count_names(self, set: Code) -> Int {
  @packed_names.count(id => @names[id].field.is_in(set))
}

// Calls `visit` with each term of a stored set's Code, in order of name.
pub inline fn Dictionary.unpack(self, set: Code, visit: fn(Term)) {
  for id in @packed_names {
    if @names[id].field.term_in(set) is some(term) { visit(term) }
  }
}

pub fn Dictionary.name_count(self) -> Size { @names.size }

pub fn Dictionary.name_of(self, term: Term) -> Str { @names[@terms.name_id(term)].text }

// How many values a label has taken.
pub fn Dictionary.value_count(self, name: Str) -> Size {
  claim result <= @max_values

  if @find_name(name) is some(id) { @names[id].value_count } else { 0 }
}

// The names with the most values come first, and ties are in order of name.
pub fn Dictionary.usage(self) -> List<LabelUsage> {
  var usage = @names.map(name => LabelUsage {
    name: name.text,
    value_count: name.value_count,
    is_folding: name.folded is not none,
  })

  usage.sort_by(label => (-label.value_count, label.name))
  usage
}

fn Dictionary.find_name(self, name: Str) -> Id? {
  @name_index.find(@name_hash(name), id => @names[id].text == name)
}

fn Dictionary.intern_name(edit self, name: Str) -> Id {
  if @find_name(name) is some(known) { return known }

  id = Id(@names.size)
  @names.push(Name { text: name })
  @name_index.add(@name_hash(name), id)

  // Its first term is about to take a bit, if there's one left.
  if not @free_bits.is_empty() {
    @packed_names.insert(@packed_names.partition_point(other => @names[other].text < name), id)
  }

  id
}

fn Dictionary.name_hash(self, name: Str) -> u32 {
  @hasher.finish(@hasher.absorb(@hasher.start, name))
}
