import ./samples

// The entries of NOTES, and then those of ACCIDENTALS.
fn printed(text: Str, sources: [Text]) -> List<Text> {
  both = Apparatus(samples.edition(text, sources))
  (both.notes + both.accidentals).map(item => "{item.label()} {item.parts.join(" ")}")
}

test "a note names the copies that differ, in groups" {
  expect printed("the colour red", ["the colour red", "the color red", "the red", "the color red"])
    == ["1 colour ] color (B,D) | om. (C)"]
}

test "a repeated word is numbered within its line" {
  expect printed("the end\n\nthe cat and the dog", [
    "the end the cat and a dog",
    "the end the cat and the dog",
  ]) == ["2 the #2 ] a (A)"]
}

test "a long lemma is shortened, and can span lines" {
  expect printed("a b c\n\nd e f", ["a b c d e f", "a f"]) == ["1-2 b … e ] om. (B)"]
}

test "an addition is placed by the word beside it" {
  expect printed("a\n\nb", ["a b", "O a x y b"]) == ["1 ^ a ] O (B)", "1 a ^ ] x y (B)"]
  expect printed("", ["a b"]) == ["1 ^ ] ed. | a b (A)"]
}

test "a missing page is noted once, and is named beside the variants inside it" {
  expect printed("a b c d e f g", [
    "a b c d e f g", "a b c x e f g", "a [missing] g", "a [missing] g",
  ]) == ["1 b … f ] [missing] (C,D)", "1 d ] x (B) | [missing] (C,D)"]
}

test "a gap is noted even where the text has nothing for it" {
  expect printed("a b", ["a [missing] b"]) == ["1 a ^ ] [missing] (A)"]
  expect printed("a d", ["a b [missing] d", "a b c d"]) == ["1 a ^ ] ed. | b frag. (A) | b c (B)"]
}

test "the editor's wording is labeled" {
  expect printed("a peace b", ["a peas b", "a peas b"]) == ["1 peace ] ed. | peas (A,B)"]
  expect printed("a guess b", ["a [missing] b"]) == ["1 guess ] ed. | [missing] (A)"]
}

test "a word that looks like a sign is escaped" {
  expect printed("a ] b", ["a ] b", "a om. b"]) == [`1 \] ] \om. (B)`]
}

test "words typed shortly before a gap don't make the copy's last words the editor's" {
  expect printed("we all say so and none can deny that the poor want bread", [
    "we that the poor want bread [missing]",
  ]) == ["1 all … deny ] ed. | om. (A)", "1 bread ^ ] [missing] (A)"]
}

test "copies that make the same skip are grouped, though one has a variant further on" {
  text = "so they said. The mill is dry and the well is shut to us"
  expect printed(text, [
    text,
    "so they said. The well is shut to us",
    "so they said. The well is shutt to us",
  ]) == ["1 mill … the ] om. (B,C)", "1 shut ] shutt (C)"]
}

test "a page that the text lacks isn't a variant of a lost page that has some of its words" {
  page = samples.rare_words(90, 1).chunks(30).map(words => words.join(" "))
  notes = printed("so then the poor went away home", [
    "so then {page[0]} the {page[1]} poor {page[2]} [missing] home",
  ])
  expect notes.size == 2 and notes[1] == "1 the … away ] ed. | [missing] (A)"
}

test "a phrase in common doesn't turn a lost page into an omission" {
  (first, second) = (samples.rare_words(100, 1), samples.rare_words(100, 2))
  extra = "{first[..30].join(" ")} of the common people {first[30..].join(" ")}"
  lost = "then {second[..70].join(" ")} of the common people {second[70..].join(" ")} again"
  notes = printed("and so {lost} home", ["and so {extra} [missing] home"])
  expect notes.size == 2 and notes[1].ends_with("then … again ] ed. | [missing] (A)")
}

test "the pamphlet's own brackets are noted as words, and a mark beside them as a gap" {
  expect printed("The ledger was [found missing] at the audit.", [
    `The ledger was \[found missing\] at the audit.`,
    "The ledger was lost at the audit.",
  ]) == ["1 [found missing] ] lost (B)"]
  expect printed("He sought [the missing link] in vain for many years and found it at last.", [
    `He sought \[the missing link\] in vain for many years and found it at last.`,
    `He sought \[the missing link\] in vain [page 2 missing] found it at last.`,
  ]) == ["1 for … and ] [missing] (B)"]
}

test "copies that move a word past its like are grouped, though one has a variant further on" {
  text = "Give us water, good clean water for our children and our cattle before the harvest."
  moved = "Give us good clean water water, for our children and our cattle before the harvest."
  notes = printed(text, [text, moved, moved.replace("children", "sheep")])
  expect notes.filter(note => not note.ends_with("(B,C)")) == ["1 children ] sheep (C)"]
}

test "copies that move a phrase are grouped, though one has a variant further on" {
  text = "I say that it is so. A friend of a poor man will not lock up his water."
  moved = "I say that it friend of a is so. A poor man will not lock up his water."
  notes = printed(text, [text, moved, moved.replace("will", "shall")])
  expect notes.filter(note => not note.ends_with("(B,C)")) == ["1 will ] shall (C)"]
}
