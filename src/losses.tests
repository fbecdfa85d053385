import ./samples

test "copies that have lost the same stretch are grouped, and an omission is no loss" {
  edition =
    samples.edition("a b c d", ["a [missing] d", "a d", "[missing] a b [missing]", "a [missing] d"])
  expect find(edition.alignments) == [
    Loss { start: 2, end: 7, copies: [0, 3] },
    Loss { start: 0, end: 1, copies: [2] },
    Loss { start: 4, end: 9, copies: [2] },
  ]
}
