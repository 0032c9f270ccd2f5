// The alerts that a service has raised and not yet forgotten. This decides whether an alert is new,
// and service/reporting.stet raises it.

import ./tables/dictionary as dictionaries { Dictionary }
import ./tables/rows { Label }
import ./tables/runaways { Runaways }
import ./tables/terms { Term }

pub type Reported {
  // The folded term of each label that has had its value alert.
  folds: Set<Term> = Set(),
  pub readonly has_stream_alert: Bool = false,
  pub readonly has_conflict_alert: Bool = false,
  pub readonly runaways: Runaways,
}
  // Nothing is counted before the stream alert.
  claim @has_stream_alert or @runaways.is_empty()

pub fn Reported.new(runaway_limit: Size) -> Reported {
  claim result.is_empty() and result.runaways.limit == runaway_limit

  Reported { runaways: Runaways.new(runaway_limit) }
}

// Whether an entry that goes to a stream with this term has to raise an alert.
pub inline fn Reported.is_due(self, term: Term, dictionary: Dictionary) -> Bool {
  claim every label: Label {
    if @fits(dictionary) and dictionary.term_for(label) == term {
      result == @lacks_alert(label, dictionary)
    }
  } by {
    dictionaries.term_tells_the_label(dictionary, label)
  }

  proof one_term_has_the_alert(self, term, dictionary)
  match dictionary.cause_of(term) {
    some(:value_limit) => not @folds.has(term)
    some(:stream_limit) => not @has_stream_alert
    some(:mark) | none => false
  }
}

// Remembers that the value limit has folded this term's label, and says whether to raise its alert.
pub fn Reported.note_value_limit(edit self, folded: Term) -> Bool {
  if @folds.has(folded) { return false }

  @folds.add(folded)
  true
}

// Remembers that the service has run out of streams, and says whether to raise its alert.
pub fn Reported.note_stream_limit(edit self) -> Bool { not replace(edit @has_stream_alert, true) }

// Says whether to raise the conflict alert, and remembers it if so. The stream alert silences it.
pub fn Reported.note_conflict(edit self) -> Bool {
  not @has_stream_alert and not replace(edit @has_conflict_alert, true)
}

// From the stream alert on, counts the values of an entry that went to the catch-all. Returns the
// labels to raise a runaway alert for, in order of name.
pub inline fn Reported.note_turned_away(
  edit self,
  labels: [Label],
  dictionary: Dictionary,
) -> List<Text> {
  if @has_stream_alert { @runaways.count(labels, dictionary) } else { [] }
}

pub fn Reported.forget_conflict(edit self) { @has_conflict_alert = false }

// Lets every alert come again, and starts a new count for runaways, up to this limit.
pub fn Reported.forget_all(edit self, runaway_limit: Size) { self = Reported.new(runaway_limit) }

// What's remembered once some streams are retired and the dictionary is made afresh. A value alert
// lasts while some stream has its label folded.
pub fn Reported.after_retiring(self, before: Dictionary, now: Dictionary) -> Reported {
  proved require @fits(before)
  claim result.fits(now)
    and result.has_only_value_alerts()
    and result.runaways.limit == @runaways.limit
  claim every name: Str {
    result.has_value_alert(name, now) == (@has_value_alert(name, before) and now.is_folding(name))
  }

  var folds = Set<Term>()
  for term in @folds {
    invariant every kept in folds {
      now.is_folded_term(kept)
        and @has_value_alert(now.name_text(kept), before)
        and now.is_folding(now.name_text(kept))
    }

    invariant every done in @folds {
      _rest.has(done)
        or not now.is_folding(before.name_text(done))
        or any kept in folds { now.name_text(kept) == before.name_text(done) }
    }

    if now.folded_term(before.name_of(term)) is some(kept) { folds.add(kept) }
  }

  Reported { folds, runaways: Runaways.new(@runaways.limit) }
}

// Whether its terms are folded ones of this dictionary's.
pub spec fn Reported.fits(self, dictionary: Dictionary) -> Bool {
  every term in @folds { dictionary.is_folded_term(term) }
}

pub spec fn Reported.has_value_alert(self, name: Str, dictionary: Dictionary) -> Bool {
  any term in @folds { dictionary.name_text(term) == name }
}

// Whether a limit folds this value, and its alert isn't among these.
pub spec fn Reported.lacks_alert(self, label: Label, dictionary: Dictionary) -> Bool {
  opaque
  (dictionary.why_folded(label) == :value_limit and not @has_value_alert(label.name, dictionary))
    or (dictionary.why_folded(label) == :stream_limit and not @has_stream_alert)
}

pub spec fn Reported.is_empty(self) -> Bool { @folds.is_empty() and @has_only_value_alerts() }

pub spec fn Reported.has_only_value_alerts(self) -> Bool {
  not @has_stream_alert and not @has_conflict_alert and @runaways.is_empty()
}

// Whether this is an earlier one, apart from its value alerts.
pub spec fn Reported.changes_only_value_alerts(self, before: Reported) -> Bool {
  identical(self, Reported { ..before, folds: @folds })
}

// Whether this is an earlier one, apart from what it has counted toward runaway alerts.
pub spec fn Reported.changes_only_runaways(self, before: Reported) -> Bool {
  identical(@folds, before.folds)
    and @has_stream_alert == before.has_stream_alert
    and @has_conflict_alert == before.has_conflict_alert
}

pub spec fn Reported.forgets_only_conflict(self, before: Reported) -> Bool {
  identical(self, Reported { ..before, has_conflict_alert: false })
}

pub proof fn one_term_has_the_alert(reported: Reported, term: Term, dictionary: Dictionary) {
  claim if reported.fits(dictionary) and dictionary.is_folded_term(term) {
    reported.folds.has(term) == reported.has_value_alert(dictionary.name_text(term), dictionary)
  }

  prove every other in reported.folds {
    if dictionary.is_folded_term(other)
        and dictionary.is_folded_term(term)
        and dictionary.name_text(other) == dictionary.name_text(term) {
      other == term
    }
  } by {
    if dictionary.is_folded_term(other) and dictionary.is_folded_term(term) {
      dictionaries.text_tells_the_term(dictionary, term, other)
    }
  }
}
