// The alerts that a service has raised and not yet forgotten, apart from those about runaways.

import ./tables/dictionary as dictionaries { Dictionary }
import ./tables/rows { Label }
import ./tables/terms { Term }

pub data Reported {
  // The folded term of each label that has had its value alert.
  folds: Set<Term> = Set(),
  full: Bool = false,
  conflict: Bool = false,
}

// Whether its terms are folded ones of this dictionary's.
pub spec fn Reported.fits(self, dictionary: Dictionary) -> Bool {
  every term in @folds { dictionary.is_folded_term(term) }
}

pub spec fn Reported.has_value_alert(self, name: Str, dictionary: Dictionary) -> Bool {
  any term in @folds { dictionary.name_text(term) == name }
}

// Whether a limit folds this value, and its alert isn't among these.
pub spec fn Reported.lacks_alert(self, label: Label, dictionary: Dictionary) -> Bool {
  opaque
  (dictionary.why_folded(label) == :value_limit and not @has_value_alert(label.name, dictionary))
    or (dictionary.why_folded(label) == :stream_limit and not @full)
}

// Whether an entry that goes to a stream with this term has to raise an alert.
pub inline fn Reported.is_due(self, term: Term, dictionary: Dictionary) -> Bool {
  claim every label: Label {
    if @fits(dictionary) and dictionary.term_for(label) == term {
      result == @lacks_alert(label, dictionary)
    }
  } by {
    dictionaries.term_tells_the_label(dictionary, label)
  }

  proof one_term_has_the_alert(self, term, dictionary)
  match dictionary.cause_of(term) {
    some(:value_limit) => not @folds.has(term)
    some(:stream_limit) => not @full
    some(:mark) | none => false
  }
}

// What's remembered once some streams are retired and the dictionary is made afresh. A value alert
// lasts while some stream has its label folded.
pub fn Reported.after_retiring(self, before: Dictionary, now: Dictionary) -> Reported {
  proved require @fits(before)
  claim result.fits(now) and not result.full and not result.conflict
  claim every name: Str {
    result.has_value_alert(name, now) == (@has_value_alert(name, before) and now.is_folding(name))
  }

  var folds = Set<Term>()
  for term in @folds {
    invariant every kept in folds {
      now.is_folded_term(kept)
        and @has_value_alert(now.name_text(kept), before)
        and now.is_folding(now.name_text(kept))
    }

    invariant every done in @folds {
      _rest.has(done)
        or not now.is_folding(before.name_text(done))
        or any kept in folds { now.name_text(kept) == before.name_text(done) }
    }

    if now.folded_term(before.name_of(term)) is some(kept) { folds.add(kept) }
  }

  Reported { folds }
}

pub proof fn one_term_has_the_alert(reported: Reported, term: Term, dictionary: Dictionary) {
  claim if reported.fits(dictionary) and dictionary.is_folded_term(term) {
    reported.folds.has(term) == reported.has_value_alert(dictionary.name_text(term), dictionary)
  }

  prove every other in reported.folds {
    if dictionary.is_folded_term(other)
        and dictionary.is_folded_term(term)
        and dictionary.name_text(other) == dictionary.name_text(term) {
      other == term
    }
  } by {
    if dictionary.is_folded_term(other) and dictionary.is_folded_term(term) {
      dictionaries.text_tells_the_term(dictionary, term, other)
    }
  }
}
