import ./samples

test "words disputed only in accidentals look quieter, unless they're the editor's" {
  edition = samples.edition("a b c d e f G", ["a b c d e f g", "a B c D e f g", "a b c x e f g"])
  expect style_at(edition, 1) == Style {} and style_at(edition, 3) == accidental_style
  expect style_at(edition, 7) == disputed_style and style_at(edition, 13) == editors_style
}
