// The alerts that a service has raised and not yet forgotten, apart from those about runaways.

import ./tables/dictionary { Dictionary }
import ./tables/terms { Term }

pub data Reported {
  // The folded term of each label that has had its value alert.
  folds: Set<Term> = Set(),
  full: Bool = false,
  conflict: Bool = false,
}

// Whether an entry that goes to a stream with this term has to raise an alert.
pub inline fn Reported.is_due(self, term: Term, dictionary: Dictionary) -> Bool {
  match dictionary.cause_of(term) {
    some(:value_limit) => not @folds.has(term)
    some(:stream_limit) => not @full
    some(:mark) | none => false
  }
}

// What's remembered once some streams are retired and the dictionary is made afresh. A value alert
// lasts while some stream has its label folded.
pub fn Reported.after_retiring(self, before: Dictionary, now: Dictionary) -> Reported {
  var folds = Set<Term>()
  for term in @folds {
    if now.folded_term(before.name_of(term)) is some(kept) { folds.add(kept) }
  }

  Reported { folds }
}
