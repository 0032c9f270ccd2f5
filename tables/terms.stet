// Interns terms. A term is a label's name together with one of its values.
//
// Each term is one record in a buffer of bytes, with its text beside its header, so checking a term
// usually reads a single cache line.

part proofs/terms

import ./codes { Code }
import ./hash { Hasher }
import ./index { Id, Index }
import ./probing { after, distance }
import ./rows { Label, RowHasher, Rows, is_short, max_name_size, max_value_size }

// Where a term's record starts.
pub type Term = Size

// A record's header has its Code, its name's id, and the sizes of the name and value that follow.
const name_id_at = 16
const name_size_at = 20
const value_size_at = 21
const header_size = 22

// These take the place of the name's size. A long label's header is followed by two 64-bit sizes.
const long_mark: u8 = 254
const folded_mark: u8 = 255

// Comparing rows reads this far from a record's start, so the buffer ends with as many spare bytes.
const reach = header_size + max_name_size + max_value_size

// The first record is a dummy that no label matches, so a slot needn't be tested before it's
// compared.
const vacant: u32 = 0

// With this many slots for each term, nearly every term is in the first one that's tried.
const slots_per_term = 6

// What a record says. A folded term has no label.
pub data Record { name_id: Id, code: Code, label: Label? }

pub type Terms {
  // What the records say, for claims to speak of.
  pub readonly contents: ProofOnly<SpecMap<Term, Record>> = proof_only(SpecMap<Term, Record>()),
  row_hasher: RowHasher,
  records: List<u8> = List.filled(header_size + reach, folded_mark),
  // A table with linear probing, of the short terms up to `last_near`.
  slots: List<u32> = List.filled(8, vacant),
  near_count: Size = 0,
  last_near: u32 = u32.max_value(),
  // The rest: long ones, and any whose place is too large for a slot.
  others: List<Term> = [],
  other_index: Index = Index.new(),
  hasher: Hasher,
}
  claim @records.size >= header_size + reach and @records[name_size_at] == folded_mark
  claim every term, record in @contents { is_written(@records, term, record) }
  // A search leads to each label's term, in one table or the other.
  claim every term, record in @contents {
    record.label is none or @others.has(term) or (term <= u32.max_value() and @slots.has(u32(term)))
  }
  claim @slots.size > 0 and can_reach_all(@slots, @contents, @row_hasher)
  claim every id, term in @others {
    @label_of(term) is some(label)
      and id <= u32.max_value()
      and @other_index.has(other_hash(@hasher, label), u32(id))
  }

pub fn Terms.new(hasher: Hasher) -> Terms {
  claim result.contents.is_empty()

  Terms { hasher, row_hasher: RowHasher.new(hasher) }
}

pub spec fn Terms.label_of(self, term: Term) -> Label? { (try @contents.get(term)).label }

pub spec fn Terms.has(self, term: Term) -> Bool { @contents.has(term) }

pub spec fn Terms.name_id_of(self, term: Term) -> Id { @contents.get(term)?.name_id else 0 }

pub spec fn Terms.code_of(self, term: Term) -> Code { @contents.get(term)?.code else Code {} }

pub spec fn Terms.is_near(self, label: Label) -> Bool {
  any term in @slots { @label_of(term) == label }
}

// Each slot that's in use has a short label's term, and no vacant one comes before it in a search.
spec fn can_reach_all(slots: [u32], contents: SpecMap<Term, Record>, hasher: RowHasher) -> Bool {
  every at, term in slots {
    term == vacant
      or (contents.get(term) is some(record)
        and record.label is some(label)
        and is_short(label)
        and reaches(slots, row_hash(hasher, label), at))
  }
}

spec fn reaches(slots: [u32], hash: u64, at: Int) -> Bool {
  opaque
  home = Int(hash) * slots.size / (1 << 64)
  every passed, term in slots {
    if distance(home, passed, slots.size) < distance(home, at, slots.size) { term != vacant }
  }
}

spec fn is_written(records: [u8], term: Int, record: Record) -> Bool {
  opaque
  header_size <= term
    and term + header_size + reach <= records.size
    and records.load_le64(term) == record.code.low
    and records.load_le64(term + 8) == record.code.high
    and records.load_le32(term + name_id_at) == record.name_id
    and if record.label is some(label) {
      text_at = term + header_size + if is_short(label) { 0 } else { 16 }
      text_at + label.name.size + label.value.size + reach <= records.size
        and appears_at(records, label.name, text_at)
        and appears_at(records, label.value, text_at + label.name.size)
        and if is_short(label) {
          records[term + name_size_at] == label.name.size
            and records[term + value_size_at] == label.value.size
        } else {
          records[term + name_size_at] == long_mark
            and records.load_le64(term + header_size) == label.name.size
            and records.load_le64(term + header_size + 8) == label.value.size
        }
    } else {
      records[term + name_size_at] == folded_mark
    }
}

// Finds the label's term, if it has one.
pub simd fn Terms.find(self, label: Label) -> Term? {
  claim if result is some(term) { @label_of(term) == label }
  claim if result is none {
    every term: Term { @label_of(term) != label }
  }

  @find_near(label) else @find_other(label)
}

// Like `find`, but it only looks in the slots, so it makes no calls.
pub inline fn Terms.find_near(self, label: Label) -> Term? {
  claim if result is some(term) { @label_of(term) == label }
  claim if result is none { not @is_near(label) }

  if not is_short(label) { return none }

  rows = Rows.of(label)
  var at = home_of(@row_hasher.hash(rows), @slots.size)
  spec home = at
  if @has_rows(@slots[at], label, rows) { return @slots[at] }
  while @slots[at] != vacant {
    invariant every place, term in @slots {
      if @label_of(term) == label {
        distance(home, at, @slots.size) < distance(home, place, @slots.size)
      }
    }

    at = after(at, @slots.size)
    if @has_rows(@slots[at], label, rows) { return @slots[at] }
  }

  none
}

// The rest of `find`, for a label that `find_near` missed.
pub fn Terms.find_other(self, label: Label) -> Term? {
  claim if result is some(term) { @label_of(term) == label }
  claim if result is none and not @is_near(label) {
    every term: Term { @label_of(term) != label }
  }

  if @others.is_empty() { return none }

  var probe = @other_index.probe(other_hash(@hasher, label))
  while @other_index.next(edit probe) is some(id) {
    invariant every at, term in @others {
      if @label_of(term) == label { @other_index.is_ahead(probe, u32(at)) }
    }

    if @text_of(@others[id]) == (label.name.bytes, label.value.bytes) { return @others[id] }
  }

  none
}

inline fn Terms.has_rows(self, term: Term, label: Label, rows: Rows) -> Bool {
  require label.name.size <= max_name_size, label.value.size <= max_value_size
  claim if rows.are_of(label) and (term == vacant or @contents.has(term)) {
    result == (@label_of(term) == label)
  }

  record = @records[term..term + reach]
  record[name_size_at] == label.name.size
    and record[value_size_at] == label.value.size
    and rows.has_name_of(record[header_size..], label.name.size)
    and rows.has_value_of(record[header_size + label.name.size..], label.value.size)
}

// The term that the next one to be added will be.
pub fn Terms.next(self) -> Term { @records.size - reach }

// Adds a label that isn't here yet.
pub fn Terms.add(edit self, name_id: Id, code: Code, label: Label) -> Term {
  claim result == (old self).next() and not (old @contents).has(result)
  claim identical(@contents, (old @contents).with_entry(result, Record { name_id, code, label }))

  term = @append(Record { name_id, code, label })
  spec contents = @contents.with_entry(term, Record { name_id, code, label })
  if is_short(label) and term <= @last_near {
    @near_count += 1
    if @near_count * slots_per_term > @slots.size { @grow() }
    spec before = @slots
    place(edit @slots, u32(term), row_hash(@row_hasher, label))
    proof still_reaches_all(before, @slots, u32(term), label, contents, @row_hasher)
  } else {
    @other_index.add(other_hash(@hasher, label), Id(@others.size))
    @others.push(term)
  }

  @contents = proof_only(contents)
  term
}

// Adds a term that stands for all of a name's folded values. It has no text, so it's never found.
pub fn Terms.add_folded(edit self, name_id: Id, code: Code) -> Term {
  claim result == (old self).next() and not (old @contents).has(result)
  claim identical(@contents, (old @contents).with_entry(result, Record {
    name_id,
    code,
    label: none,
  }))

  term = @append(Record { name_id, code, label: none })
  @contents = proof_only(@contents.with_entry(term, Record { name_id, code, label: none }))
  term
}

fn Terms.append(edit self, record: Record) -> Term {
  claim result == (old self).next() and not @contents.has(result)
  claim is_written(@records, result, record)
  claim identical(self, Terms { ..old self, records: @records })

  term = @next()
  write_record(edit @records, record)
  prove every other, its_record in @contents { is_written(@records, other, its_record) } by {
    stays_written(old @records, @records, other, its_record)
  }

  term
}

fn write_record(edit records: List<u8>, record: Record) {
  proved require records.size >= header_size + reach
  claim is_written(records, old records.size - reach, record) and records.size >= old records.size
  claim every at in 0..old records.size - reach { records[at] == (old records)[at] }

  records.truncate(records.size - reach)
  records.put_le64(record.code.low)
  records.put_le64(record.code.high)
  records.put_le32(record.name_id)
  if record.label is some(label) {
    if is_short(label) {
      records.extend([u8(label.name.size), u8(label.value.size)])
    } else {
      records.extend([long_mark, 0])
      records.put_le64(u64(label.name.size))
      records.put_le64(u64(label.value.size))
    }

    records.extend(label.name)
    records.extend(label.value)
  } else {
    records.extend([folded_mark, 0])
  }

  records.grow_by(reach, 0)
}

// The oldest terms are placed first, since they tend to be the commonest.
fn Terms.grow(edit self) {
  claim identical(self, Terms { ..old self, slots: @slots })
  claim every term: u32 { term == vacant or @slots.has(term) == (old @slots).has(term) }

  terms = @slots.filter(term => term != vacant).sorted()
  var larger = List.filled(@slots.size * 2, vacant)
  for done, term in terms {
    invariant larger.size > 0 and can_reach_all(larger, @contents, @row_hasher)
    invariant every other: u32 {
      other == vacant or larger.has(other) == terms[..done].has(other)
    }

    (name, value) = @text_of(term)
    label = Label { name: as_text(name), value: as_text(value) }
    spec before = larger
    place(edit larger, term, row_hash(@row_hasher, label))
    proof still_reaches_all(before, larger, term, label, @contents, @row_hasher)
  }

  @slots = larger
}

fn place(edit slots: [u32], term: u32, hash: u64) {
  proved require slots.size > 0
  claim is_placed(old slots, slots, term, hash)
  claim every other: u32 {
    other == vacant or slots.has(other) == ((old slots).has(other) or other == term)
  }

  var at = home_of(hash, slots.size)
  while slots[at] != vacant {
    invariant at < slots.size and reaches(slots, hash, at)

    at = after(at, slots.size)
  }

  slots[at] = term
}

spec fn is_placed(before: [u32], now: [u32], term: u32, hash: u64) -> Bool {
  any at, slot in before {
    slot == vacant and reaches(before, hash, at) and now == before.with_item_at(at, term)
  }
}

simd fn row_hash(hasher: RowHasher, label: Label) -> u64 {
  require label.name.size <= max_name_size, label.value.size <= max_value_size
  claim never panics

  hasher.hash(Rows.of(label))
}

fn other_hash(hasher: Hasher, label: Label) -> u32 {
  hasher.finish(hasher.absorb(hasher.absorb(hasher.start, label.name), label.value))
}

inline fn home_of(hash: u64, slot_count: Size) -> Size {
  claim slot_count == 0 or result < slot_count

  Size(hash.mul_high(u64(slot_count)))
}

pub inline fn Terms.code(self, term: Term) -> Code {
  claim if @contents.get(term) is some(own) { result == own.code }

  record = @records[term..term + reach]
  Code { low: record.load_le64(0), high: record.load_le64(8) }
}

pub inline fn Terms.name_id(self, term: Term) -> Id {
  claim if @contents.get(term) is some(own) { result == own.name_id }

  @records.load_le32(term + name_id_at)
}

pub fn Terms.is_folded(self, term: Term) -> Bool {
  claim if @contents.get(term) is some(own) { result == (own.label is none) }

  @records[term + name_size_at] == folded_mark
}

pub fn Terms.value_of(self, term: Term) -> Str? {
  claim if @contents.get(term) is some(own) { result == own.label?.value }

  if @is_folded(term) { none } else { as_text(@text_of(term).1) }
}

// The name and the value of a term that isn't folded.
inline fn Terms.text_of(self, term: Term) -> ([u8], [u8]) {
  claim if @label_of(term) is some(label) { result.0 == label.name and result.1 == label.value }

  record = @records[term..]
  rest = record[header_size..]
  (text, name_size, value_size) = if record[name_size_at] == long_mark {
    (rest[16..], Int(rest.load_le64(0)), Int(rest.load_le64(8)))
  } else {
    (rest, Int(record[name_size_at]), Int(record[value_size_at]))
  }

  (text[..name_size], text[name_size..name_size + value_size])
}

fn as_text(bytes: [u8]) -> Str { bytes.utf8() else panic("a record holds whole Strs") }
