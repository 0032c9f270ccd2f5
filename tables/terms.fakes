// Whether this text is stored anywhere.
pub fn holds_text(terms: Terms, text: Str) -> Bool { terms.records.contains(text) }
