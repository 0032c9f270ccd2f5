// Reads a stream's labels back from the tables.

part of service

// The labels come in order of name.
internal fn Service.labels_of(self, stream: StreamId, bookmark: Bookmark) -> List<StreamLabel> {
  proved require @bookmark_of(u32(stream)) == bookmark
  claim every entry: List<Label> {
    if @holds(u32(stream), entry) { @shows(result, entry) }
  }

  claim @has_just(u32(stream), result) and result.all_distinct(label => label.name)

  spec terms = @terms_of(stream)
  proof shown_names_differ(self, terms)
  var labels = List<StreamLabel>()
  labels.reserve(min(@dictionary.name_count(), 16))
  if @packed_code(stream, bookmark) is some(code) {
    for done, name in @dictionary.packed_names {
      invariant every term in terms {
        if @dictionary.packed_names[..done].has(@dictionary.terms.name_id_of(term)) {
          labels.has(@term_as_shown(term))
        }
      }

      invariant every label in labels {
        any term in terms {
          @term_as_shown(term) == label
            and @dictionary.packed_names[..done].has(@dictionary.terms.name_id_of(term))
        }
      }

      invariant labels.all_distinct(label => label.name)

      if term_in(@dictionary, code, name, proof_only(terms)) is some(term) {
        labels.push(@label_of(term))
      }
    }
  } else {
    for done, term in @sets.terms_of(bookmark) {
      invariant labels.size == done
        and every at in 0..done { labels[at] == @term_as_shown(terms[at]) }

      labels.push(@label_of(term))
    }
  }

  proof shows_every_entry(self, stream, labels)
  labels
}

inline fn Service.label_of(self, term: Term) -> StreamLabel {
  claim if @dictionary.terms.has(term) { result == @term_as_shown(term) }

  StreamLabel { name: @dictionary.name_of(term), value: @dictionary.terms.value_of(term) }
}

// Makes a later `labels_of` quicker.
pub fn Service.prefetch(self, bookmark: Bookmark) { @packed_sets.prefetch(bookmark) }

internal fn Service.is_overflow(self, stream: StreamId, bookmark: Bookmark) -> Bool {
  proved require @bookmark_of(u32(stream)) == bookmark
  claim result == @has_folded_label(u32(stream))
  claim every entry: List<Label> {
    if @holds(u32(stream), entry) {
      result == any label in entry { not @keeps_value(label) }
    }
  }

  prove every entry: List<Label> {
    if @holds(u32(stream), entry) {
      (any label in entry { not @keeps_value(label) })
        == any term in @terms_of(stream) { @term_as_shown(term).value is none }
    }
  } by {
    if @holds(u32(stream), entry) { terms_show_the_entry(self, stream, entry) }
  }

  prove every term in @terms_of(stream) { @has_label(u32(stream), @term_as_shown(term)) }
  @has_folded_term(stream, bookmark)
}

inline fn Service.has_folded_term(self, stream: StreamId, bookmark: Bookmark) -> Bool {
  spec terms = @terms_of(stream)
  proved require @bookmark_of(u32(stream)) == bookmark
  claim result == any term in terms { @term_as_shown(term).value is none }

  code = @packed_code(stream, bookmark)
    else return @sets.terms_of(bookmark).any(term => @dictionary.terms.is_folded(term))

  for done, name in @dictionary.packed_names {
    invariant every term in terms {
      if @dictionary.packed_names[..done].has(@dictionary.terms.name_id_of(term)) {
        @term_as_shown(term).value is not none
      }
    }

    if term_in(@dictionary, code, name, proof_only(terms)) is some(term)
        and @dictionary.terms.is_folded(term) {
      return true
    }
  }

  false
}

// Returns a stream's Code, or none if its set is stored as a list.
inline fn Service.packed_code(self, stream: StreamId, bookmark: Bookmark) -> Code? {
  spec terms = @terms_of(stream)
  proved require @bookmark_of(u32(stream)) == bookmark
  claim is_set(@dictionary, terms)
  claim if result is some(code) {
    code == code_of(@dictionary, terms) and code.is_packed() and every term in terms {
      @dictionary.packed_names.has(@dictionary.terms.name_id_of(term))
    }
  } else {
    @sets.contents.get(bookmark)?.terms == terms
  }

  proof if code_of(@dictionary, terms).is_packed() {
    set_codes.names_are_packed(@dictionary, terms)
  }

  @packed_sets.code_of(u32(stream), bookmark)
}

// Returns the term that a packed set has for this name.
inline fn term_in(
  dictionary: Dictionary,
  code: Code,
  name: Id,
  set: ProofOnly<List<Term>>,
) -> Term? {
  proved require is_set(dictionary, set) and code == code_of(dictionary, set) and code.is_packed()
  claim if result is some(term) { set.has(term) and dictionary.terms.name_id_of(term) == name }
  claim every term in set {
    if dictionary.terms.name_id_of(term) == name { result == term }
  }

  proof set_codes.field_tells_the_term(dictionary, set, name)
  dictionary.term_in(code, name)
}
