import ./samples

// Returns the words of each printed note, with ! after what's the editor's.
fn lemmas(text: Str, sources: [Text]) -> List<Text> {
  edition = samples.edition(text, sources)
  printed_notes(edition, :wording).map(note => {
    "{note.lemma(edition.text.words).join(" ")}{if note.is_editors { "!" } else { "" }}"
  })
}

test "a missing page comes before the disputes inside it, and after an addition before it" {
  expect lemmas("a b c d e", ["a b c d e", "a x b c y e", "a [missing] e"]) == ["", "b c d", "d"]
}

test "a missing page that a dispute covers exactly isn't noted again" {
  expect lemmas("a b c d", ["a b c d", "a d", "a [missing] d"]) == ["b c"]
  expect lemmas("a b c d", ["a [missing] d"]) == ["b c!"]
}

test "missing pages that overlap get a note each" {
  expect lemmas("a b c d e", ["a b c d e", "a [missing] d e", "a b [missing] e"]) == ["b c", "c d"]
}
