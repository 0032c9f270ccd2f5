// Interns one service's label names and values, and limits how many values each name takes. After
// that, its new values share one folded term. While the name is marked, all of its values do.

part proofs/dictionary

import ./codes { Code, Field, bit_count }
import ./hash { Hasher }
import ./index { Id, Index }
import ./members { has_no_repeats }
import ./rows { Label }
import ./terms { Record, Term, Terms }

pub data LabelUsage { name: Str, value_count: Size, is_folding: Bool }

// Why a value is folded. It's the stream limit if its name has room, but the dictionary is closed.
pub type Cause = mark | value_limit | stream_limit

type Name {
  text: Text,
  // Whether it's among the marks, which saves a lookup from searching them.
  is_marked: Bool,
  value_count: Size = 0,
  folded: Term? = none,
  field: Field = Field.new(),
}

pub type Dictionary {
  pub readonly terms: Terms,
  hasher: Hasher,
  pub readonly max_values: Size,
  // It's closed while its service is full, when no name can take a new value.
  pub readonly is_closed: Bool,
  // The names that are folded by hand. One isn't among `names` until it has a term.
  pub readonly marks: Set<Text>,
  // Whether a marked name may have values. That usually ends when their streams are retired.
  pub readonly hides_values: Bool = false,
  names: List<Name> = [],
  name_index: Index = Index.new(),
  // The names whose fields have bits, in order of their text.
  pub readonly packed_names: List<Id> = [],
  free_bits: Code = codes.field_bits,
}
  claim every name in @names { name.value_count <= @max_values }
  claim every name in @names { name.is_marked == @marks.has(name.text) }
  claim every name in @names { @hides_values or not name.is_marked or name.value_count == 0 }
  // Each of a Code's field bits is free, or belongs to one name.
  claim @free_bits.is_within(codes.field_bits)
  claim every name in @names {
    name.field.bits.is_within(codes.field_bits) and name.field.bits.is_below(@free_bits)
  }
  claim every id, name in @names {
    every other, its_name in @names {
      id == other or name.field.bits.is_apart_from(its_name.field.bits)
    }
  }
  // Each name is here once, and the index leads to it.
  claim every id, name in @names {
    every other, its_name in @names { id == other or name.text != its_name.text }
  }
  claim every id, name in @names {
    id <= u32.max_value() and @name_index.has(name_hash(@hasher, name.text), u32(id))
  }
  claim every j in 0..@packed_names.size {
    @packed_names[j] < @names.size and every i in 0..j { @packed_names[i] != @packed_names[j] }
  }
  claim every id, name in @names {
    (any packed in @packed_names { packed == id })
      or (@free_bits == Code {} and name.field.bits == Code {})
  }
  // The terms and their names agree, and no label has two terms.
  claim every term, record in @terms.contents {
    @names.get(record.name_id) is some(name) and name.owns(term, record)
  }
  claim every id, name in @names {
    if name.folded is some(term) {
      @terms.contents.get(term) is some(record) and record.name_id == id and record.label is none
    }
  }
  claim every term: Term {
    every other: Term {
      if @terms.label_of(term) is not none and @terms.label_of(term) == @terms.label_of(other) {
        term == other
      }
    }
  }
  // The counts of values are right.
  claim every id, name in @names { name.value_count == count_values(@terms.contents, id) }
  claim every method except [mark, lift_mark] { identical(@marks, old @marks) }

spec fn count_values(contents: SpecMap<Term, Record>, name_id: Int) -> Int {
  opaque
  contents.entry_list()
    .count(entry => entry.value.name_id == name_id and entry.value.label is not none)
}

spec fn Name.owns(self, term: Term, record: Record) -> Bool {
  (if record.label is some(label) { label.name == @text } else { @folded == term })
    and (record.code == codes.unpacked or @field.has(term, record.code))
}

// A label stands for its own term, unless it's marked. If it is, or it has none and can't get one,
// it stands for its name's folded term.
spec fn Dictionary.is_term_for(self, term: Term, label: Label) -> Bool {
  (@terms.label_of(term) == label and not @marks.has(label.name))
    or (@terms.has(term)
      and @terms.label_of(term) is none
      and @name_text(term) == label.name
      and not @keeps_value(label)
      and (@is_closed or @is_at_limit_or_marked(label.name)))
}

// Whether a name has taken as many values as it can.
pub spec fn Dictionary.is_at_limit(self, name: Str) -> Bool { @values_taken(name) == @max_values }

pub spec fn Dictionary.is_at_limit_or_marked(self, name: Str) -> Bool {
  @is_at_limit(name) or @marks.has(name)
}

pub spec fn Dictionary.has_value(self, label: Label) -> Bool {
  opaque
  any term: Term { @terms.label_of(term) == label }
}

// Whether this value has been taken and its name isn't marked, so that it isn't folded.
pub spec fn Dictionary.keeps_value(self, label: Label) -> Bool {
  @has_value(label) and not @marks.has(label.name)
}

pub spec fn Dictionary.cause_for(self, name: Str) -> Cause {
  if @marks.has(name) { :mark } else if @is_at_limit(name) { :value_limit } else { :stream_limit }
}

// Why this value is folded, in a set that has its term. It's none if it isn't.
pub spec fn Dictionary.why_folded(self, label: Label) -> Cause? {
  if @keeps_value(label) { none } else { @cause_for(label.name) }
}

pub spec fn Dictionary.is_folded_term(self, term: Term) -> Bool {
  @terms.has(term) and @terms.label_of(term) is none
}

// How many different values a name has taken.
pub spec fn Dictionary.values_taken(self, name: Str) -> Int {
  opaque
  @terms.contents.entry_list().count(entry => entry.value.label?.name == name)
}

// Whether a name has a folded term.
pub spec fn Dictionary.is_folding(self, name: Str) -> Bool {
  opaque
  any term, record in @terms.contents { record.label is none and @name_text(term) == name }
}

pub spec fn Dictionary.name_text(self, term: Term) -> Str {
  if @names.get(@terms.name_id_of(term)) is some(name) { name.text } else { "" }
}

pub spec fn Dictionary.term_for(self, label: Label) -> Term? {
  opaque

  claim every term: Term { (result == term) == @is_term_for(term, label) }
  claim if result is some(term) { @terms.has(term) and @name_text(term) == label.name }

  found = @terms.contents.keys().first_where(term => @is_term_for(term, label))
  prove every term: Term {
    if @is_term_for(term, label) { found == term }
  } by {
    prove @terms.contents.keys().has(term)
    if found is some(first) { one_term_for(self, label, term, first) }
  }

  found
}

// Whether `find_near` has nothing for this label.
pub spec fn Dictionary.is_far(self, label: Label) -> Bool {
  not @terms.is_near(label) or (@marks.has(label.name) and @term_for(label) is none)
}

pub spec fn Dictionary.keeps_terms(self, before: Dictionary) -> Bool {
  every term, record in before.terms.contents {
    @terms.contents.get(term) == record and @name_text(term) == before.name_text(term)
  }
}

// Whether this has all of an earlier one's terms, for the same labels.
pub spec fn Dictionary.extends(self, before: Dictionary) -> Bool {
  @keeps_terms(before) and every label: Label {
    if before.term_for(label) is some(term) { @term_for(label) == term }
  }
}

// Whether it has the same terms, and so the same values, though its room may have changed.
pub spec fn Dictionary.has_same_terms(self, before: Dictionary) -> Bool {
  identical(@terms, before.terms)
    and @keeps_terms(before)
    and (every label: Label { @has_value(label) == before.has_value(label) })
    and (every name: Str { @values_taken(name) == before.values_taken(name) })
    and every name: Str { @is_folding(name) == before.is_folding(name) }
}

// Whether each name that was at its limit still is, and so is each that has begun to fold without a
// mark.
pub spec fn Dictionary.reaches_limit_before_folding(self, before: Dictionary) -> Bool {
  every name: Str {
    if before.is_at_limit(name)
        or (@is_folding(name) and not before.is_folding(name) and not @marks.has(name)) {
      @is_at_limit(name)
    }
  }
}

// Whether it has an earlier one's marks, and each marked name has just the values that it had.
pub spec fn Dictionary.honors_marks(self, before: Dictionary) -> Bool {
  identical(@marks, before.marks)
    and (every name: Str {
      if @marks.has(name) { @values_taken(name) == before.values_taken(name) }
    })
    and every label: Label {
      if @marks.has(label.name) { @has_value(label) == before.has_value(label) }
    }
}

// Whether the labels with any other name have the terms that they had.
pub spec fn Dictionary.changes_only(self, name: Str, before: Dictionary) -> Bool {
  every label: Label {
    label.name == name or @term_for(label) == before.term_for(label)
  }
}

pub fn Dictionary.new(
  hasher: Hasher,
  max_values: Size,
  is_closed: Bool = false,
  take marks: Set<Text> = Set(),
) -> Dictionary {
  claim result.max_values == max_values and result.is_closed == is_closed
  claim result.terms.contents.is_empty() and identical(result.marks, marks)

  Dictionary { terms: Terms.new(hasher), hasher, max_values, is_closed, marks }
}

pub fn Dictionary.close(edit self) {
  claim @is_closed and @max_values == old @max_values and @extends(old self)
  claim @has_same_terms(old self)

  @is_closed = true
}

// Most services have no marks, and the first test saves them a call.
pub inline fn Dictionary.is_marked(self, name: Str) -> Bool {
  not @marks.is_empty() and @marks.has(name)
}

// Folds all of a name's values. Their own terms are kept, for the sets that have them.
pub fn Dictionary.mark(edit self, name: Str) {
  claim every other: Str {
    @marks.has(other) == ((old @marks).has(other) or other == name)
  }

  claim @max_values == old @max_values and @is_closed == old @is_closed
  claim @has_same_terms(old self)
  claim if (old @marks).has(name) { identical(self, old self) }

  if @find_name(name) is some(id) {
    @names[id].is_marked = true
    if @names[id].value_count > 0 { @hides_values = true }
  }

  @marks.add(name)
}

pub fn Dictionary.lift_mark(edit self, name: Str) {
  claim every other: Str {
    @marks.has(other) == ((old @marks).has(other) and other != name)
  }

  claim @max_values == old @max_values and @is_closed == old @is_closed
  claim @has_same_terms(old self)

  if @find_name(name) is some(id) { @names[id].is_marked = false }
  @marks.swap_remove(name)
  if @marks.is_empty() { @hides_values = false }
}

inline fn Dictionary.has_room(self, name: Name) -> Bool {
  name.value_count < @max_values and not name.is_marked
}

// The term that stands for a value which has its own.
inline fn Dictionary.unless_marked(self, own: Term) -> Term? {
  claim if @terms.label_of(own) is some(label) {
    result == @term_for(label) and if not @marks.has(label.name) { result == own }
  }

  proof marked_value_is_hidden(self, own)
  if not @hides_values { return own }

  name = @names[@terms.name_id(own)]
  if name.is_marked { name.folded } else { own }
}

// Returns the label's own term unless it's marked, or else its name's folded term if it has one and
// can take no new value. A name that has had values folded can get room again, when its service
// recovers.
pub inline fn Dictionary.find(self, label: Label) -> Term? {
  claim result == @term_for(label)

  if @terms.find(label) is some(own) { @unless_marked(own) } else { @find_folded(label) }
}

// The rest of `find`, for a label that `find_near` missed.
pub inline fn Dictionary.find_far(self, label: Label) -> Term? {
  proved require @is_far(label)
  claim result == @term_for(label)

  if @terms.find_other(label) is some(own) { @unless_marked(own) } else { @find_folded(label) }
}

inline fn Dictionary.find_folded(self, label: Label) -> Term? {
  proved require not @keeps_value(label)
  claim result == @term_for(label)

  proof counts_are_right(self, label.name)
  prove if @term_for(label) is some(term) {
    @terms.name_id_of(term) < @names.size
      and @names[@terms.name_id_of(term)].text == label.name
      and @names[@terms.name_id_of(term)].folded == term
  }

  name = @names[try @find_name(label.name)]
  folded = try name.folded
  if not @is_closed and @has_room(name) { return none }

  prove @is_term_for(folded, label)
  folded
}

// A quicker `find` that makes no calls, and may miss a term that's there. A caller that knows that
// no value is hidden can leave out the test for a mark.
pub inline fn Dictionary.find_near(self, label: Label, tests_marks: Bool = true) -> Term? {
  proved require tests_marks or not @hides_values
  claim if result is none {
    @is_far(label)
  } else {
    result == @term_for(label) and @has_value(label)
  }

  own = try @terms.find_near(label)
  proof marked_value_is_hidden(self, own)
  if tests_marks { @unless_marked(own) } else { own }
}

// Why values are given this term, if it's a folded one.
pub inline fn Dictionary.cause_of(self, term: Term) -> Cause? {
  claim if @terms.has(term) {
    result == if @is_folded_term(term) { @cause_for(@name_text(term)) } else { none }
  }

  proof counts_are_right(self, @name_text(term))
  if not @terms.is_folded(term) { return none }

  name = @names[@terms.name_id(term)]
  if name.is_marked { return :mark }
  if name.value_count == @max_values { :value_limit } else { :stream_limit }
}

pub fn Dictionary.folded_term(self, name: Str) -> Term? {
  claim (result is not none) == @is_folding(name)
  claim if result is some(term) { @is_folded_term(term) and @name_text(term) == name }

  @names[try @find_name(name)].folded
}

// Returns a label's term, which is the folded one if the name is at its limit or marked.
pub fn Dictionary.find_or_add(edit self, label: Label) -> Term {
  claim @term_for(label) == result and @extends(old self) and @max_values == old @max_values
  claim @is_closed == old @is_closed
  claim @changes_only(label.name, old self) and @reaches_limit_before_folding(old self)
  claim @honors_marks(old self)
  claim identical(self, old self) or not (old @terms).has(result)

  @find(label) else @add(label)
}

fn Dictionary.add(edit self, label: Label) -> Term {
  proved require @term_for(label) is none
  claim @term_for(label) == result and @extends(old self) and @max_values == old @max_values
  claim @is_closed == old @is_closed and not (old @terms).has(result)
  claim @changes_only(label.name, old self) and @reaches_limit_before_folding(old self)
  claim @honors_marks(old self)

  id = @intern_name(label.name)
  proof counts_are_right(self, label.name)
  prove @names[id].folded is none or @has_room(@names[id]) by {
    if @names[id].folded is some(folded) and not @has_room(@names[id]) {
      prove (old self).is_term_for(folded, label)
    }
  }

  term = @add_term(id, if @has_room(@names[id]) { label } else { none })
  proof one_more_term(old self, self, term, label)
  term
}

// Returns the term for a label that a stream had in an earlier dictionary, and adds it if it's new.
// It's folded just if it has no value, whatever room its name has.
pub fn Dictionary.restore(edit self, name: Str, value: Str?) -> Term {
  claim @terms.has(result)
    and @name_text(result) == name
    and @terms.label_of(result)?.value == value
  claim @keeps_terms(old self) and @max_values == old @max_values and @is_closed == old @is_closed
  claim every term: Term { term == result or @terms.has(term) == (old @terms).has(term) }

  if value is some(text) {
    label = Label { name, value: text }
    return @terms.find(label) else @add_term(@intern_name(name), label)
  }

  id = @intern_name(name)
  @names[id].folded else @add_term(id, none)
}

// Adds a label's term, or with no label, the name's folded term.
fn Dictionary.add_term(edit self, id: Id, label: Label?) -> Term {
  require label is none or @names[id].value_count < @max_values
  proved require @names.get(id) is some(name)
    and if label is some(own) {
      name.text == own.name and every term: Term { @terms.label_of(term) != own }
    } else {
      name.folded is none
    }

  claim @max_values == old @max_values and @names.size == old @names.size
  claim every at, name in @names { name.text == (old @names)[at].text }
  claim not (old @terms).has(result) and @terms.has(result) and @terms.name_id_of(result) == id
  claim every term: Term {
    term == result or @terms.contents.get(term) == (old @terms).contents.get(term)
  }

  claim @terms.label_of(result) == label and @is_closed == old @is_closed
  claim every name: Str {
    @values_taken(name) == (old self).values_taken(name) + Int(label?.name == name)
  } by {
    takes_one_more(old self, self, result, name)
  }

  claim @terms.contents.get(result) is some(record)
    and identical(@terms.contents, (old @terms).contents.with_entry(result, record))

  edit name = @names[id]
  code = name.field.add(edit @free_bits, @terms.next())
  proof counts_one_more(@terms.contents, @terms.next(), Record { name_id: id, code, label })
  own = label else {
    folded = @terms.add_folded(id, code)
    name.folded = folded
    return folded
  }

  name.value_count += 1
  if name.is_marked { @hides_values = true }
  term = @terms.add(id, code, own)
  prove every other: Term {
    @terms.label_of(other) == if other == term { label } else { (old @terms).label_of(other) }
  }

  term
}

pub spec fn Dictionary.bits_of(self, name_id: Int) -> Code {
  opaque
  @names.get(name_id)?.field.bits else Code {}
}

pub spec fn Dictionary.names_in(self, set: Code) -> [Id] {
  opaque

  claim has_no_repeats(result)
  claim every id in result {
    any bit in 0..bit_count { set.has(bit) and @bits_of(id).has(bit) }
  }

  @packed_names.filter(id => @names[id].field.is_in(set))
}

// How many names a packed Code has terms for.
pub fn Dictionary.count_names(self, set: Code) -> Int {
  claim result == @names_in(set).size

  @packed_names.count(id => @names[id].field.is_in(set))
}

// Returns the term that a stored set's Code has for this name.
pub inline fn Dictionary.term_in(self, set: Code, name_id: Id) -> Term? {
  claim if set.is_apart_from(@bits_of(name_id)) { result is none }
  claim every term, record in @terms.contents {
    if record.name_id == name_id
        and record.code != codes.unpacked
        and record.code.is_part(set, @bits_of(name_id)) {
      result == term
    }
  }

  @names[name_id].field.term_in(set)
}

pub fn Dictionary.name_count(self) -> Size { @names.size }

pub fn Dictionary.name_of(self, term: Term) -> Str {
  claim if @terms.has(term) { result == @name_text(term) }

  @names[@terms.name_id(term)].text
}

// How many values a label has taken.
pub fn Dictionary.value_count(self, name: Str) -> Size {
  claim result == @values_taken(name) and result <= @max_values

  proof counts_are_right(self, name)
  if @find_name(name) is some(id) { @names[id].value_count } else { 0 }
}

// Of the names that have more values than this, the one that sorts first.
pub fn Dictionary.first_name_over(self, limit: Size) -> Str? {
  claim if result is some(name) { @values_taken(name) > limit }
  claim every name: Str {
    if @values_taken(name) > limit { result is some(first) and first <= name }
  }

  var first: Str? = none
  for done, name in @names {
    invariant if first is some(text) {
      any own in @names { own.text == text and own.value_count > limit }
    }

    invariant every own in @names[..done] {
      if own.value_count > limit { first is some(text) and text <= own.text }
    }

    if name.value_count > limit and (first is not some(other) or name.text < other) {
      first = name.text[..]
    }
  }

  prove every name: Str {
    (any own in @names { own.text == name and own.value_count == @values_taken(name) })
      or @values_taken(name) == 0
  } by {
    counts_are_right(self, name)
  }

  proof counts_are_right(self, first else "")
  first
}

pub fn Dictionary.set_room(edit self, max_values: Size, is_closed: Bool) {
  require @first_name_over(max_values) is none
  claim @max_values == max_values and @is_closed == is_closed and @has_same_terms(old self)

  prove every name in @names { name.value_count <= max_values } by {
    counts_are_right(self, name.text)
  }

  (@max_values, @is_closed) = (max_values, is_closed)
}

// The names with the most values come first, and ties are in order of name.
pub fn Dictionary.usage(self) -> List<LabelUsage> {
  var usage = @names.map(name => LabelUsage {
    name: name.text,
    value_count: name.value_count,
    is_folding: name.folded is not none,
  })

  usage.sort_by(label => (-label.value_count, label.name))
  usage
}

fn Dictionary.find_name(self, name: Str) -> Id? {
  claim if result is some(id) { id < @names.size and @names[id].text == name }
  claim if result is none {
    every known in @names { known.text != name }
  }

  var probe = @name_index.probe(name_hash(@hasher, name))
  while @name_index.next(edit probe) is some(id) {
    invariant every at, known in @names {
      if known.text == name { @name_index.is_ahead(probe, u32(at)) }
    }

    if @names[id].text == name { return id }
  }

  none
}

fn Dictionary.intern_name(edit self, name: Str) -> Id {
  claim result < @names.size and @names[result].text == name
  claim (old @names).is_prefix_of(@names)
    and (result < old @names.size or @names[result].folded is none)
  claim identical(@terms, old @terms) and @max_values == old @max_values
  claim @is_closed == old @is_closed

  if @find_name(name) is some(known) { return known }

  id = Id(@names.size)
  @names.push(Name { text: name, is_marked: @is_marked(name) })
  @name_index.add(name_hash(@hasher, name), id)

  // Its first term is about to take a bit, if there's one left.
  if not @free_bits.is_empty() {
    @packed_names.insert(@packed_names.partition_point(other => @names[other].text < name), id)
  }

  id
}

fn name_hash(hasher: Hasher, name: Str) -> u32 { hasher.finish(hasher.absorb(hasher.start, name)) }
