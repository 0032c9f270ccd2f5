// Interns one service's label names and values. A name together with one of its values is a term,
// and has a small id. The text of each name and each term's value is stored once, in one buffer.

import ./hash { Ends, Hasher, short_size }
import ./index { Id, Index }

pub data Label { name: Str, value: Str }

// A text in the buffer. If it's short, comparing it doesn't touch the buffer.
type Piece { ends: Ends, start: Size }

type Name { text: Piece, value_count: Size }

// The name's Piece is repeated here, so that finding a term takes one lookup and not two.
type Term { name: Piece, value: Piece }

pub type Dictionary {
  hasher: Hasher,
  buffer: List<u8> = [],
  names: List<Name> = [],
  terms: List<Term> = [],
  name_index: Index = Index.new(),
  term_index: Index = Index.new(),
}

pub fn Dictionary.new(hasher: Hasher) -> Dictionary { Dictionary { hasher } }

pub inline fn Dictionary.find(self, label: Label) -> Id? {
  name = Ends.of(label.name)
  value = Ends.of(label.value)
  @term_index.find(@term_hash(label, name, value), id => {
    term = @terms[id]
    @holds(term.name, label.name, name) and @holds(term.value, label.value, value)
  })
}

// Returns the label's term, which is added if it's new.
pub fn Dictionary.intern(edit self, label: Label) -> Id {
  if @find(label) is some(known) { return known }

  name = @intern_name(label.name)
  value = @store(label.value)
  term = Term { name: @names[name].text, value }
  id = Id(@terms.size)
  @terms.push(term)
  @term_index.add(@term_hash(label, term.name.ends, value.ends), id)
  @names[name].value_count += 1
  id
}

pub fn Dictionary.name_of(self, term: Id) -> Str { @text_of(@terms[term].name) }

pub fn Dictionary.value_of(self, term: Id) -> Str { @text_of(@terms[term].value) }

// How many values a label has taken.
pub fn Dictionary.value_count(self, name: Str) -> Size {
  if @find_name(name) is some(id) { @names[id].value_count } else { 0 }
}

fn Dictionary.find_name(self, name: Str) -> Id? {
  ends = Ends.of(name)
  @name_index.find(@name_hash(name, ends), id => @holds(@names[id].text, name, ends))
}

fn Dictionary.intern_name(edit self, name: Str) -> Id {
  if @find_name(name) is some(known) { return known }

  text = @store(name)
  id = Id(@names.size)
  @names.push(Name { text, value_count: 0 })
  @name_index.add(@name_hash(name, text.ends), id)
  id
}

inline fn Dictionary.name_hash(self, name: Str, ends: Ends) -> u32 {
  @hasher.finish(@hasher.absorb(@hasher.start, name, ends))
}

inline fn Dictionary.term_hash(self, label: Label, name: Ends, value: Ends) -> u32 {
  after_name = @hasher.absorb(@hasher.start, label.name, name)
  @hasher.finish(@hasher.absorb(after_name, label.value, value))
}

fn Dictionary.store(edit self, text: Str) -> Piece {
  piece = Piece { ends: Ends.of(text), start: @buffer.size }
  @buffer.extend(text)
  piece
}

inline fn Dictionary.holds(self, piece: Piece, text: Str, ends: Ends) -> Bool {
  piece.ends == ends and (text.size <= short_size or @bytes_of(piece) == text.bytes)
}

fn Dictionary.bytes_of(self, piece: Piece) -> [u8] {
  @buffer[piece.start..piece.start + piece.ends.size]
}

fn Dictionary.text_of(self, piece: Piece) -> Str {
  @bytes_of(piece).utf8() else panic("a piece is a whole Str")
}
