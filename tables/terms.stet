// Interns terms. A term is a label's name together with one of its values.
//
// Each term is one record in a buffer of bytes, with its text beside its header, so checking a term
// usually reads a single cache line.

import ./codes { Code }
import ./hash { Hasher }
import ./index { Id, Index }
import ./rows { Label, RowHasher, Rows, is_short, max_name_size, max_value_size }

// Where a term's record starts.
pub type Term = Size

// A record's header has its Code, its name's id, and the sizes of the name and value that follow.
const name_id_at = 16
const name_size_at = 20
const value_size_at = 21
const header_size = 22

// These take the place of the name's size. A long label's header is followed by two 64-bit sizes.
const long_mark: u8 = 254
const folded_mark: u8 = 255

// Comparing rows reads this far from a record's start, so the buffer ends with as many spare bytes.
const reach = header_size + max_name_size + max_value_size

// The first record is a dummy that no label matches, so a slot needn't be tested before it's
// compared.
const vacant: u32 = 0

// With this many slots for each term, nearly every term is in the first one that's tried.
const slots_per_term = 6

// What a record says. A folded term has no label.
pub data Record { name_id: Id, code: Code, label: Label? }

pub type Terms {
  // What the records say, for claims to speak of.
  pub readonly contents: ProofOnly<SpecMap<Term, Record>> = proof_only(SpecMap<Term, Record>()),
  row_hasher: RowHasher,
  records: List<u8> = List.filled(header_size + reach, folded_mark),
  // A table with linear probing, of the short terms up to `last_near`.
  slots: List<u32> = List.filled(8, vacant),
  near_count: Size = 0,
  last_near: u32 = u32.max_value(),
  // The rest: long ones, and any whose place is too large for a slot.
  others: List<Term> = [],
  other_index: Index = Index.new(),
  hasher: Hasher,
}
  claim @records.size >= header_size + reach and @records[name_size_at] == folded_mark
  claim every term, record in @contents { is_written(@records, term, record) }

pub fn Terms.new(hasher: Hasher) -> Terms {
  claim result.contents.is_empty()

  Terms { hasher, row_hasher: RowHasher.new(hasher) }
}

pub spec fn Terms.label_of(self, term: Term) -> Label? { (try @contents.get(term)).label }

spec fn is_written(records: [u8], term: Int, record: Record) -> Bool {
  opaque
  header_size <= term
    and term + header_size + reach <= records.size
    and records.load_le64(term) == record.code.low
    and records.load_le64(term + 8) == record.code.high
    and records.load_le32(term + name_id_at) == record.name_id
    and if record.label is some(label) {
      text_at = term + header_size + if is_short(label) { 0 } else { 16 }
      text_at + label.name.size + label.value.size + reach <= records.size
        and appears_at(records, label.name, text_at)
        and appears_at(records, label.value, text_at + label.name.size)
        and if is_short(label) {
          records[term + name_size_at] == label.name.size
            and records[term + value_size_at] == label.value.size
        } else {
          records[term + name_size_at] == long_mark
            and records.load_le64(term + header_size) == label.name.size
            and records.load_le64(term + header_size + 8) == label.value.size
        }
    } else {
      records[term + name_size_at] == folded_mark
    }
}

proof fn stays_written(before: [u8], after: [u8], term: Int, record: Record) {
  require is_written(before, term, record), before.size <= after.size
  require every at in 0..before.size - reach { after[at] == before[at] }
  claim is_written(after, term, record)
}

pub simd fn Terms.find(self, label: Label) -> Term? { @find_near(label) else @find_other(label) }

// Like `find`, but it only looks in the slots, so it makes no calls.
pub inline fn Terms.find_near(self, label: Label) -> Term? {
  if not is_short(label) { return none }

  rows = Rows.of(label)
  var at = @home(@row_hasher.hash(rows))
  if @has_rows(@slots[at], label, rows) { return @slots[at] }
  while @slots[at] != vacant {
    at = @after(at)
    if @has_rows(@slots[at], label, rows) { return @slots[at] }
  }

  none
}

fn Terms.find_other(self, label: Label) -> Term? {
  if @others.is_empty() { return none }

  text = (label.name.bytes, label.value.bytes)
  @others[try @other_index.find(@other_hash(label), id => @text_of(@others[id]) == text)]
}

inline fn Terms.has_rows(self, term: Term, label: Label, rows: Rows) -> Bool {
  require label.name.size <= max_name_size, label.value.size <= max_value_size
  claim if rows.are_of(label) and (term == vacant or @contents.has(term)) {
    result == (@label_of(term) == label)
  }

  record = @records[term..term + reach]
  record[name_size_at] == label.name.size
    and record[value_size_at] == label.value.size
    and rows.has_name_of(record[header_size..], label.name.size)
    and rows.has_value_of(record[header_size + label.name.size..], label.value.size)
}

// Adds a label that isn't here yet.
pub fn Terms.add(edit self, name_id: Id, code: Code, label: Label) -> Term {
  term = @append(Record { name_id, code, label })
  @contents = proof_only(@contents.with_entry(term, Record { name_id, code, label }))
  if is_short(label) and term <= @last_near {
    @near_count += 1
    if @near_count * slots_per_term > @slots.size { @grow() }
    @place(u32(term))
  } else {
    @other_index.add(@other_hash(label), Id(@others.size))
    @others.push(term)
  }

  term
}

// Adds a term that stands for all of a name's folded values. It has no text, so it's never found.
pub fn Terms.add_folded(edit self, name_id: Id, code: Code) -> Term {
  term = @append(Record { name_id, code, label: none })
  @contents = proof_only(@contents.with_entry(term, Record { name_id, code, label: none }))
  term
}

fn Terms.append(edit self, record: Record) -> Term {
  claim is_written(@records, result, record) and not @contents.has(result)
  claim identical(self, Terms { ..old self, records: @records })

  term = Term(@records.size - reach)
  write_record(edit @records, record)
  prove every other, its_record in @contents { is_written(@records, other, its_record) } by {
    stays_written(old @records, @records, other, its_record)
  }

  term
}

fn write_record(edit records: List<u8>, record: Record) {
  proved require records.size >= header_size + reach
  claim is_written(records, old records.size - reach, record) and records.size >= old records.size
  claim every at in 0..old records.size - reach { records[at] == (old records)[at] }

  records.truncate(records.size - reach)
  records.put_le64(record.code.low)
  records.put_le64(record.code.high)
  records.put_le32(record.name_id)
  if record.label is some(label) {
    if is_short(label) {
      records.extend([u8(label.name.size), u8(label.value.size)])
    } else {
      records.extend([long_mark, 0])
      records.put_le64(u64(label.name.size))
      records.put_le64(u64(label.value.size))
    }

    records.extend(label.name)
    records.extend(label.value)
  } else {
    records.extend([folded_mark, 0])
  }

  records.grow_by(reach, 0)
}

// The oldest terms are placed first, since they tend to be the commonest.
fn Terms.grow(edit self) {
  terms = @slots.filter(term => term != vacant).sorted()
  @slots = List.filled(@slots.size * 2, vacant)
  for term in terms { @place(term) }
}

simd fn Terms.place(edit self, term: u32) {
  (name, value) = @text_of(term)
  var at = @home(@row_hasher.hash(Rows.of(Label { name: as_text(name), value: as_text(value) })))
  while @slots[at] != vacant { at = @after(at) }
  @slots[at] = term
}

fn Terms.other_hash(self, label: Label) -> u32 {
  @hasher.finish(@hasher.absorb(@hasher.absorb(@hasher.start, label.name), label.value))
}

inline fn Terms.home(self, hash: u64) -> Size { Size(hash.mul_high(u64(@slots.size))) }

inline fn Terms.after(self, at: Size) -> Size {
  if at + 1 < @slots.size { at + 1 } else { 0 }
}

pub inline fn Terms.code(self, term: Term) -> Code {
  claim if @contents.get(term) is some(own) { result == own.code }

  record = @records[term..term + reach]
  Code { low: record.load_le64(0), high: record.load_le64(8) }
}

pub inline fn Terms.name_id(self, term: Term) -> Id {
  claim if @contents.get(term) is some(own) { result == own.name_id }

  @records.load_le32(term + name_id_at)
}

pub fn Terms.is_folded(self, term: Term) -> Bool {
  claim if @contents.get(term) is some(own) { result == (own.label is none) }

  @records[term + name_size_at] == folded_mark
}

pub fn Terms.value_of(self, term: Term) -> Str? {
  claim if @contents.get(term) is some(own) { result == own.label?.value }

  if @is_folded(term) { none } else { as_text(@text_of(term).1) }
}

// The name and the value of a term that isn't folded.
inline fn Terms.text_of(self, term: Term) -> ([u8], [u8]) {
  claim if @label_of(term) is some(label) { result.0 == label.name and result.1 == label.value }

  record = @records[term..]
  rest = record[header_size..]
  (text, name_size, value_size) = if record[name_size_at] == long_mark {
    (rest[16..], Int(rest.load_le64(0)), Int(rest.load_le64(8)))
  } else {
    (rest, Int(record[name_size_at]), Int(record[value_size_at]))
  }

  (text[..name_size], text[name_size..name_size + value_size])
}

fn as_text(bytes: [u8]) -> Str { bytes.utf8() else panic("a record holds whole Strs") }
