// Counts the values that a full service turns away, to find the labels that have run away. Its
// dictionary has the values that its streams have, and no longer changes.

import ./dictionary { Dictionary }
import ./rows { Label }

// Names can run away too, so only this many labels get a place.
pub const max_places = 32

pub type Runaways {
  // A label has run away once it has had more values than this.
  pub readonly limit: Size,
  // For each label with a place, the values that no stream has, until it runs away.
  places: Map<Text, Set<Text>> = Map(),
}

pub fn Runaways.new(limit: Size) -> Runaways { Runaways { limit } }

// Counts an entry's values, and returns the labels that it makes run away, in order of name.
pub fn Runaways.count(edit self, labels: [Label], dictionary: Dictionary) -> List<Text> {
  // Most entries have nothing new, and so nothing to sort.
  sorted = labels.filter(label => @would_count(label, dictionary)).sorted_by(label => label.name)
  var names = List<Text>()
  for label in sorted {
    // One before it may have taken the last place, or had the same name.
    if not @would_count(label, dictionary) { continue }

    @places.get_or_insert(label.name, Set()).add(label.value)
    if @has_run_away(label.name, dictionary) { names.push(label.name) }
  }

  names
}

fn Runaways.would_count(self, label: Label, dictionary: Dictionary) -> Bool {
  // A label has a term if a stream has its value, or if it has had its value alert.
  if dictionary.find(label) is not none { return false }

  values = @places.get(label.name) else return @places.size < max_places
  not @has_run_away(label.name, dictionary) and not values.has(label.value)
}

fn Runaways.has_run_away(self, name: Str, dictionary: Dictionary) -> Bool {
  @places.get(name) is some(values) and dictionary.value_count(name) + values.size > @limit
}
