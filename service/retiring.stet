// Retires a service's idle streams, by making its tables afresh from the others.

part of service

// The numbers of the streams that `counts` says are idle, in order.
pub fn Service.idle_numbers(self, counts: Counts) -> List<u32> {
  claim every number: u32 { result.has(number) == @is_idle(number, counts) }
  claim every j in 0..result.size {
    every i in 0..j { result[i] < result[j] }
  }

  claim result.size == @members.count(member => counts.recent(member.number) == 0)

  @members.filter(member => counts.is_idle(member.number)).map(member => member.number).sorted()
}

// Drops the idle streams, and forgets its alerts, apart from the value alerts of labels that are
// still folding. The other streams get new bookmarks.
internal fn Service.retire_idle(edit self, counts: Counts, hasher: Hasher) {
  claim @retires(old self, counts) and @keeps_only_value_alerts(old self) and @has_no_leftovers()

  active = @members.filter(member => not counts.is_idle(member.number))
  proof members_are_its_streams(self)
  prove every number: u32 {
    (any member in active { member.number == number })
      == (@has(number) and not @is_idle(number, counts))
  }

  prove active.size == @members.count(member => counts.recent(member.number) != 0)
  prove active.size + @members.count(member => counts.recent(member.number) == 0) == @stream_count
  var kept = @with_only(active, hasher)
  spec rebuilt = kept
  kept.reported = @reported.after_retiring(@dictionary, kept.dictionary)
  kept.vacancies = @vacancies
  kept.vacancies.add_all(@idle_numbers(counts))
  proof labels_are_kept(rebuilt, kept)
  self = kept
}

// Returns a service with just these of its streams. Its tables are made afresh, so they keep
// nothing of the others: no value, no name, and none of the bits that sets are packed into.
fn Service.with_only(self, members: [Member], hasher: Hasher) -> Service {
  proved require members.size <= @max_streams and members.all_distinct(member => member.number)
  proved require every member in members { @bookmark_of(member.number) == member.bookmark }
  claim result.has_only(members, self) and result.has_no_leftovers()

  var kept = Service.new(@name, @limits(), @catch_all, hasher, @dictionary.marks)
  for done, member in members {
    invariant kept.has_only(members[..done], self) and kept.uses_every_term()

    labels = @labels_of(StreamId(member.number), member.bookmark)
    proof streams_differ(self, member.number, labels)
    kept.restore(labels, member.number)
  }

  proof used_terms_are_no_leftovers(kept)

  kept
}

fn Service.restore(edit self, labels: [StreamLabel], number: u32) {
  proved require @stream_count < @max_streams and not @has(number) and @vacancies.size() == 0
  proved require labels.all_distinct(label => label.name)
  proved require every other: u32 {
    if @has(other) { not @has_just(other, labels) }
  }

  claim @stream_count == old @stream_count + 1
    and @vacancies.size() == 0
    and @has_reported_the_same(old self)
  claim every other: u32 { @has(other) == ((old self).has(other) or other == number) }
  claim @has_just(number, labels) and @keeps_streams(old self)
  claim if (old self).uses_every_term() { @uses_every_term() }

  terms = restore_terms(edit @dictionary, labels)
  proof codes_are_kept(old self, @dictionary)
  @sets.allow_names(@dictionary.name_count())
  proof labels_are_kept(old self, self)
  proof other_labels_are_another_set(self, terms, labels)
  spec before = self
  _ = @store(set_code(@dictionary, terms), terms, number, proof_only(terms))
  proof labels_are_kept(before, self)
}

fn restore_terms(edit dictionary: Dictionary, labels: [StreamLabel]) -> List<Term> {
  proved require labels.all_distinct(label => label.name)
  claim is_set(dictionary, result) and are_terms_for(dictionary, result, labels)
  claim dictionary.keeps_terms(old dictionary)
    and dictionary.max_values == old dictionary.max_values
    and dictionary.is_closed == old dictionary.is_closed
    and identical(dictionary.marks, old dictionary.marks)
  claim every term: Term {
    dictionary.terms.has(term) == ((old dictionary).terms.has(term) or result.has(term))
  }

  var terms = List<Term>()
  terms.reserve(labels.size)
  for done, label in labels {
    invariant are_terms_for(dictionary, terms, labels[..done])
    invariant dictionary.keeps_terms(old dictionary)
      and dictionary.max_values == old dictionary.max_values
      and dictionary.is_closed == old dictionary.is_closed
      and identical(dictionary.marks, old dictionary.marks)

    terms.push(dictionary.restore(label.name, label.value))
  }

  terms
}
