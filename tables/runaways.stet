// Counts the values that a full service turns away, to find the labels that have run away. Its
// dictionary has the values that its streams have, and is closed. If that changes, the service
// starts a new count.

part proofs/runaways

import ./dictionary { Dictionary }
import ./entries { knows_all }
import ./rows { Label }

// Names can run away too, so only this many labels get a place.
pub const max_places = 32

pub type Runaways {
  // A label has run away once it has had more values than this.
  pub readonly limit: Size,
  // For each label with a place, the values that no stream has. None is added once it has run away.
  places: Map<Text, Set<Text>> = Map(),
}
  // This is all that's kept, however many entries come.
  claim @places.size <= max_places
  claim every _, values in @places { 1 <= values.size <= @limit + 1 }

pub spec fn Runaways.is_empty(self) -> Bool { @places.is_empty() }

pub spec fn Runaways.has_place(self, name: Str) -> Bool { @places.has(name) }

pub spec fn Runaways.has_counted(self, label: Label) -> Bool {
  @places.get(label.name) is some(values) and values.has(label.value)
}

// Whether the values that a label has in streams and those that were counted are over the limit.
pub spec fn Runaways.is_runaway(self, name: Str, dictionary: Dictionary) -> Bool {
  @places.get(name) is some(values) and dictionary.values_taken(name) + values.size > @limit
}

// Whether no stream has this value, and none has its label folded.
pub spec fn is_new_value(label: Label, dictionary: Dictionary) -> Bool {
  not dictionary.has_value(label) and not dictionary.is_folding(label.name)
}

// Whether this is an earlier one that has counted an entry's new values, and no others. Those of a
// marked label are left out.
pub spec fn Runaways.adds(self, before: Runaways, labels: [Label], dictionary: Dictionary) -> Bool {
  @limit == before.limit
    and @leaves_out_marks(before, dictionary)
    and (every label: Label {
      if @has_counted(label) != before.has_counted(label) {
        @has_counted(label) and labels.has(label) and is_new_value(label, dictionary)
      }
    })
    and (every name: Str {
      if before.is_runaway(name, dictionary) { @is_runaway(name, dictionary) }
    })
    and every label in labels {
      not is_new_value(label, dictionary)
        or dictionary.marks.has(label.name)
        or @has_counted(label)
        or @is_runaway(label.name, dictionary)
        or @has_no_place_for(label.name, before)
    }
}

// Whether each marked label has the place and the values that it had, if any.
pub spec fn Runaways.leaves_out_marks(self, before: Runaways, dictionary: Dictionary) -> Bool {
  every name: Str {
    if dictionary.marks.has(name) { identical(@places.get(name), before.places.get(name)) }
  }
}

// Whether the places are all taken, and any that were just taken went to names that sort earlier.
pub spec fn Runaways.has_no_place_for(self, name: Str, before: Runaways) -> Bool {
  not @has_place(name) and @places.size == max_places and every other: Str {
    if @has_place(other) and not before.has_place(other) { other < name }
  }
}

pub fn Runaways.new(limit: Size) -> Runaways {
  claim result.limit == limit and result.is_empty()

  Runaways { limit }
}

// Counts an entry's values, and returns the labels that it makes run away, in order of name.
pub fn Runaways.count(edit self, labels: [Label], dictionary: Dictionary) -> List<Text> {
  require dictionary.is_closed
  claim @adds(old self, labels, dictionary)
  claim every name: Str {
    result.has(name)
      == (@is_runaway(name, dictionary) and not (old self).is_runaway(name, dictionary))
  }

  claim every j in 0..result.size {
    every i in 0..j { result[i] < result[j] }
  }

  // Most entries have nothing new, and so nothing to sort.
  sorted = labels.filter(label => @would_count(label, dictionary)).sorted_by(label => label.name)
  var names = List<Text>()
  for done, label in sorted {
    invariant @adds(old self, sorted[..done], dictionary)
    invariant every name: Str {
      names.has(name)
        == (@is_runaway(name, dictionary) and not (old self).is_runaway(name, dictionary))
    }

    invariant every j in 0..names.size {
      every i in 0..j { names[i] < names[j] }
    }

    invariant every name in names {
      every later in sorted[done..] { name <= later.name }
    }

    invariant every name: Str {
      if @has_place(name) and not (old self).has_place(name) {
        every later in sorted[done..] { name <= later.name }
      }
    }

    invariant every name: Str {
      if (old self).has_place(name) { @has_place(name) }
    }

    invariant if old @places.size == max_places {
      @places.size == max_places
        and every name: Str { @has_place(name) == (old self).has_place(name) }
    }

    // One before it may have taken the last place, or had the same name.
    if not @would_count(label, dictionary) { continue }

    @add(label)
    if @has_run_away(label.name, dictionary) { names.push(label.name) }
  }

  prove every label in labels {
    (old self).would_count(label, dictionary) == sorted.has(label)
  }

  prove every label in sorted { labels.has(label) }
  names
}

fn Runaways.add(edit self, label: Label) {
  proved require if @places.get(label.name) is some(values) {
    values.size <= @limit
  } else {
    @places.size < max_places
  }

  claim @limit == old @limit and @has_place(label.name)
  claim @places.size == old @places.size + Int(not (old self).has_place(label.name))
  claim every other: Label {
    @has_counted(other) == ((old self).has_counted(other) or other == label)
  }

  claim every name: Str {
    name == label.name or identical(@places.get(name), (old @places).get(name))
  }

  @places.get_or_insert(label.name, Set()).add(label.value)
}

fn Runaways.would_count(self, label: Label, dictionary: Dictionary) -> Bool {
  claim not dictionary.is_closed
    or result
      == (is_new_value(label, dictionary)
        and not dictionary.marks.has(label.name)
        and not @has_counted(label)
        and not @is_runaway(label.name, dictionary)
        and (@has_place(label.name) or @places.size < max_places))

  // A label has a term if a stream has its value, or has it folded.
  if dictionary.find(label) is not none { return false }

  is_wanted = if @places.get(label.name) is some(values) {
    not @has_run_away(label.name, dictionary) and not values.has(label.value)
  } else {
    @places.size < max_places
  }

  is_wanted and not dictionary.is_marked(label.name)
}

fn Runaways.has_run_away(self, name: Str, dictionary: Dictionary) -> Bool {
  claim result == @is_runaway(name, dictionary)

  @places.get(name) is some(values) and dictionary.value_count(name) + values.size > @limit
}
