// Interns one service's label names and values. A name together with one of its values is a term,
// and has a small id. The text of each name and each term's value is stored once, in one buffer.
//
// A name takes only so many values. After that, all of its new values share one folded term.

import ./hash { Ends, Hasher, short_size }
import ./index { Id, Index }

pub data Label { name: Str, value: Str }

pub data LabelUsage { name: Str, value_count: Size, is_folding: Bool }

// A text in the buffer. If it's short, comparing it doesn't touch the buffer.
type Piece { ends: Ends, start: Size }

type Name { text: Piece, value_count: Size = 0, folded: Id? = none }

// The name's Piece is repeated here, so that finding a term takes one lookup and not two.
// A folded term has no value, and isn't in the index.
type Term { name: Piece, value: Piece? }

pub type Dictionary {
  hasher: Hasher,
  pub readonly max_values: Size,
  buffer: List<u8> = [],
  names: List<Name> = [],
  terms: List<Term> = [],
  name_index: Index = Index.new(),
  term_index: Index = Index.new(),
}
  claim every name in @names { name.value_count <= @max_values }

pub fn Dictionary.new(hasher: Hasher, max_values: Size) -> Dictionary {
  Dictionary { hasher, max_values }
}

// Returns the label's own term, or else its name's folded term if there is one.
pub inline fn Dictionary.find(self, label: Label) -> Id? {
  name = Ends.of(label.name)
  value = Ends.of(label.value)
  own = @term_index.find(@term_hash(label, name, value), id => {
    term = @terms[id]
    @holds(term.name, label.name, name)
      and term.value is some(piece)
      and @holds(piece, label.value, value)
  })

  own else @names[try @find_name(label.name)].folded
}

// Adds a term for a label that `find` didn't find. It's the folded term if the name is full.
pub fn Dictionary.add(edit self, label: Label) -> Id {
  id = Id(@terms.size)
  name_id = @intern_name(label.name)
  name = @names[name_id].text
  if @names[name_id].value_count >= @max_values {
    @terms.push(Term { name, value: none })
    @names[name_id].folded = id
  } else {
    value = @store(label.value)
    @terms.push(Term { name, value })
    @term_index.add(@term_hash(label, name.ends, value.ends), id)
    @names[name_id].value_count += 1
  }

  id
}

pub fn Dictionary.is_folded(self, term: Id) -> Bool { @terms[term].value is none }

pub fn Dictionary.name_of(self, term: Id) -> Str { @text_of(@terms[term].name) }

pub fn Dictionary.value_of(self, term: Id) -> Str? { @text_of(try @terms[term].value) }

// How many values a label has taken.
pub fn Dictionary.value_count(self, name: Str) -> Size {
  claim result <= @max_values

  if @find_name(name) is some(id) { @names[id].value_count } else { 0 }
}

// The names with the most values come first, and ties are in order of name.
pub fn Dictionary.usage(self) -> List<LabelUsage> {
  var usage = @names.map(name => LabelUsage {
    name: @text_of(name.text),
    value_count: name.value_count,
    is_folding: name.folded is not none,
  })

  usage.sort_by(label => (-label.value_count, label.name))
  usage
}

fn Dictionary.find_name(self, name: Str) -> Id? {
  ends = Ends.of(name)
  @name_index.find(@name_hash(name, ends), id => @holds(@names[id].text, name, ends))
}

fn Dictionary.intern_name(edit self, name: Str) -> Id {
  if @find_name(name) is some(known) { return known }

  text = @store(name)
  id = Id(@names.size)
  @names.push(Name { text })
  @name_index.add(@name_hash(name, text.ends), id)
  id
}

inline fn Dictionary.name_hash(self, name: Str, ends: Ends) -> u32 {
  @hasher.finish(@hasher.absorb(@hasher.start, name, ends))
}

inline fn Dictionary.term_hash(self, label: Label, name: Ends, value: Ends) -> u32 {
  after_name = @hasher.absorb(@hasher.start, label.name, name)
  @hasher.finish(@hasher.absorb(after_name, label.value, value))
}

fn Dictionary.store(edit self, text: Str) -> Piece {
  piece = Piece { ends: Ends.of(text), start: @buffer.size }
  @buffer.extend(text)
  piece
}

inline fn Dictionary.holds(self, piece: Piece, text: Str, ends: Ends) -> Bool {
  piece.ends == ends and (text.size <= short_size or @bytes_of(piece) == text.bytes)
}

fn Dictionary.bytes_of(self, piece: Piece) -> [u8] {
  @buffer[piece.start..piece.start + piece.ends.size]
}

fn Dictionary.text_of(self, piece: Piece) -> Str {
  @bytes_of(piece).utf8() else panic("a piece is a whole Str")
}
