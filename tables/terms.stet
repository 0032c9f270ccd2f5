// Interns terms. A term is a label's name together with one of its values.
//
// Each term is one record in a buffer of bytes, with its text beside its header, so checking a term
// usually reads a single cache line. A table with linear probing says where the records start.

import hint
import ./codes { Code }
import ./hash { Hasher }
import ./index { Id }
import ./rows { Label, RowHasher, Rows, differing_bytes, max_name_size, max_value_size }

// Where a term's record starts.
pub type Term = Size

// A record's header has its Code, its name's id, and the sizes of the name and value that follow.
const name_id_at = 16
const name_size_at = 20
const value_size_at = 21
const header_size = 22

// These take the place of the name's size. A long label's header is followed by two 64-bit sizes.
const long_mark: u8 = 254
const folded_mark: u8 = 255

// Comparing rows reads this far from a record's start, so the buffer ends with as many spare bytes.
const reach = header_size + max_name_size + max_value_size

// The first record is a dummy that no label matches, so a vacant slot needs no test of its own.
const vacant: Term = 0

// With this many slots for each term, nearly every term is in the first one that's tried.
const slots_per_term = 3

pub type Terms {
  hasher: Hasher,
  row_hasher: RowHasher,
  records: List<u8> = List.filled(header_size + reach, folded_mark),
  slots: List<Term> = List.filled(4, vacant),
  size: Size = 0,
}

pub fn Terms.new(hasher: Hasher) -> Terms { Terms { hasher, row_hasher: RowHasher.new(hasher) } }

// Tries only the likeliest slot, and only for a short label. It may miss a term, but it never
// returns the wrong one.
pub inline fn Terms.find_quickly(self, label: Label) -> Term? {
  if not label.is_short() { return none }

  rows = Rows.of(label)
  term = @slots[@home(@row_hasher.hash(rows))]
  if @has_rows(term, label, rows) { term } else { none }
}

pub simd fn Terms.find(self, label: Label) -> Term? {
  if not label.is_short() {
    return @search(
      @long_hash(label),
      term => @text_of(term) == (label.name.bytes, label.value.bytes),
    )
  }

  rows = Rows.of(label)
  @search(@row_hasher.hash(rows), term => @has_rows(term, label, rows))
}

inline fn Terms.search(self, hash: u64, matches: fn(Term) -> Bool) -> Term? {
  var at = @home(hash)
  for _ in 0..@slots.size {
    term = @slots[at]
    if term == vacant { break }
    if matches(term) { return term }
    at = @after(at)
  }

  none
}

inline fn Terms.has_rows(self, term: Term, label: Label, rows: Rows) -> Bool {
  require label.name.size <= max_name_size, label.value.size <= max_value_size

  record = @records[term..term + reach]
  record[name_size_at] == label.name.size
    and record[value_size_at] == label.value.size
    and (differing_bytes(rows.name, record[header_size..], label.name.size)
        | differing_bytes(rows.value, record[header_size + label.name.size..], label.value.size))
      == 0
}

// Adds a label that isn't here yet.
pub fn Terms.add(edit self, name_id: Id, code: Code, label: Label) -> Term {
  term = @append(name_id, code, (edit record) => {
    if label.is_short() {
      record.extend([u8(label.name.size), u8(label.value.size)])
    } else {
      record.extend([long_mark, 0])
      record.put_le64(u64(label.name.size))
      record.put_le64(u64(label.value.size))
    }

    record.extend(label.name)
    record.extend(label.value)
  })

  @size += 1
  if @size * slots_per_term > @slots.size { @grow() }
  @place(term)
  term
}

// Adds a term that stands for all of a name's folded values. It has no text, so it's never found.
pub fn Terms.add_folded(edit self, name_id: Id, code: Code) -> Term {
  @append(name_id, code, (edit record) => record.extend([folded_mark, 0]))
}

fn Terms.append(edit self, name_id: Id, code: Code, write_rest: fn(edit List<u8>)) -> Term {
  term = Term(@records.size - reach)
  @records.truncate(term)
  @records.put_le64(code.low)
  @records.put_le64(code.high)
  @records.put_le32(name_id)
  write_rest(edit @records)
  @records.grow_by(reach, 0)
  term
}

// The oldest terms are placed first, since they tend to be the commonest.
fn Terms.grow(edit self) {
  terms = @slots.filter(term => term != vacant).sorted()
  @slots = List.filled(@slots.size * 2, vacant)
  for term in terms { @place(term) }
}

fn Terms.place(edit self, term: Term) {
  (name, value) = @text_of(term)
  var at = @home(@hash(Label { name: as_text(name), value: as_text(value) }))
  while @slots[at] != vacant { at = @after(at) }
  @slots[at] = term
}

simd fn Terms.hash(self, label: Label) -> u64 {
  if label.is_short() { @row_hasher.hash(Rows.of(label)) } else { @long_hash(label) }
}

fn Terms.long_hash(self, label: Label) -> u64 {
  hint.no_inline()
  @hasher.absorb(@hasher.absorb(@hasher.start, label.name), label.value) *% @hasher.finish_key
}

inline fn Terms.home(self, hash: u64) -> Size { Size(hash.mul_high(u64(@slots.size))) }

inline fn Terms.after(self, at: Size) -> Size {
  if at + 1 < @slots.size { at + 1 } else { 0 }
}

pub inline fn Terms.code(self, term: Term) -> Code {
  record = @records[term..term + reach]
  Code { low: record.load_le64(0), high: record.load_le64(8) }
}

pub inline fn Terms.name_id(self, term: Term) -> Id { @records.load_le32(term + name_id_at) }

pub fn Terms.is_folded(self, term: Term) -> Bool { @records[term + name_size_at] == folded_mark }

pub fn Terms.value_of(self, term: Term) -> Str? {
  if @is_folded(term) { none } else { as_text(@text_of(term).1) }
}

// The name and the value of a term that isn't folded.
inline fn Terms.text_of(self, term: Term) -> ([u8], [u8]) {
  record = @records[term..]
  rest = record[header_size..]
  (text, name_size, value_size) = if record[name_size_at] == long_mark {
    (rest[16..], Int(rest.load_le64(0)), Int(rest.load_le64(8)))
  } else {
    (rest, Int(record[name_size_at]), Int(record[value_size_at]))
  }

  (text[..name_size], text[name_size..name_size + value_size])
}

fn as_text(bytes: [u8]) -> Str { bytes.utf8() else panic("a record holds whole Strs") }
