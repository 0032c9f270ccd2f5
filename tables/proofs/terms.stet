part of terms

proof fn stays_written(before: [u8], now: [u8], term: Int, record: Record) {
  require is_written(before, term, record), before.size <= now.size
  require every at in 0..before.size - reach { now[at] == before[at] }
  claim is_written(now, term, record)
}

proof fn still_reaches_all(
  before: [u32],
  now: [u32],
  term: u32,
  label: Label,
  contents: SpecMap<Term, Record>,
  hasher: RowHasher,
) {
  require is_short(label), contents.get(term) is some(record) and record.label == label
  require can_reach_all(before, contents, hasher),
    is_placed(before, now, term, row_hash(hasher, label))
  claim can_reach_all(now, contents, hasher)
}
