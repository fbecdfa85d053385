import ./samples { printed }

test "a note names the copies that differ, in groups" {
  expect printed("the colour red", ["the colour red", "the color red", "the red", "the color red"])
    == ["1 colour ] color (B,D) | om. (C)"]
}

test "a repeated word is numbered within its line" {
  expect printed("the end\n\nthe cat and the dog", [
    "the end the cat and a dog",
    "the end the cat and the dog",
  ]) == ["2 the #2 ] a (A)"]
}

test "a long lemma is shortened, and can span lines" {
  expect printed("a b c\n\nd e f", ["a b c d e f", "a f"]) == ["1-2 b … e ] om. (B)"]
}

test "an addition is placed by the word beside it" {
  expect printed("a\n\nb", ["a b", "O a x y b"]) == ["1 ^ a ] O (B)", "1 a ^ ] x y (B)"]
  expect printed("", ["a b"]) == ["1 ^ ] ed. | a b (A)"]
}

test "a missing page is noted once, and is named beside the variants inside it" {
  expect printed("a b c d e f g", [
    "a b c d e f g", "a b c x e f g", "a [missing] g", "a [missing] g",
  ]) == ["1 b … f ] [missing] (C,D)", "1 d ] x (B) | [missing] (C,D)"]
}

test "a gap is noted even where the text has nothing for it" {
  expect printed("a b", ["a [missing] b"]) == ["1 a ^ ] [missing] (A)"]
  expect printed("a d", ["a b [missing] d", "a b c d"]) == ["1 a ^ ] ed. | b frag. (A) | b c (B)"]
}

test "the editor's wording is labeled" {
  expect printed("a peace b", ["a peas b", "a peas b"]) == ["1 peace ] ed. | peas (A,B)"]
  expect printed("a guess b", ["a [missing] b"]) == ["1 guess ] ed. | [missing] (A)"]
}

test "a word that looks like a sign is escaped" {
  expect printed("a ] b", ["a ] b", "a om. b"]) == [`1 \] ] \om. (B)`]
}

test "the pamphlet's own brackets are noted as words, and a mark beside them as a gap" {
  expect printed("The ledger was [found missing] at the audit.", [
    `The ledger was \[found missing\] at the audit.`,
    "The ledger was lost at the audit.",
  ]) == ["1 [found missing] ] lost (B)"]
  expect printed("He sought [the missing link] in vain for many years and found it at last.", [
    `He sought \[the missing link\] in vain for many years and found it at last.`,
    `He sought \[the missing link\] in vain [page 2 missing] found it at last.`,
  ]) == ["1 for … and ] [missing] (B)"]
}
