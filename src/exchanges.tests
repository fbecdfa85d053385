import ./caret
import ./editor { Editor }
import ./editors { collating, in_notes, pair_next }
import ./samples { Slip, miscopied, pair_rows }

test "words that only change places aren't paired" {
  var editor = collating([
    "Their fathers had freely. The poore walk.",
    "Their fathers Freely had. The poor walk.",
  ])
  expect pair_next(edit editor, 1) == :is_reordering
    and pair_rows(editor.edition).is_empty()
    and not editor.undo()
  expect in_notes(editor) == ["had freely. ] Freely had. (B)", "poore ] poor (B)"]
}

test "paired spellings that only change places aren't paired" {
  var editor = collating([
    "The poore walk and the olde sit, but the poore olde man stands.",
    "The poor walk and the old sit, but the old poor man stands.",
  ])
  expect pair_next(edit editor, 1) is :paired(_) and pair_next(edit editor, 1) is :paired(_)
  expect pair_next(edit editor, 1) == :is_reordering
    and pair_rows(editor.edition) == ["poore = poor", "olde = old"]
  expect in_notes(editor) == ["poore olde ] old poor (B)"]
}

test "a pair that was made of words that change places stays" {
  sources: [Text; 2] = ["they had freely", "they freely had"]
  var editor = Editor(samples.edition(sources[0], sources, ["had = freely"]))
  expect pair_next(edit editor, 1) == :already_accidental
    and pair_rows(editor.edition) == ["had = freely"]
}

test "words that change places aren't paired, however their notes are cut" {
  copies = each(
    "All men and women drink. / All women and men drink.",
    "Their fathers had freely. / Their fathers freely had. / Their fathers had freely!",
    "The poore had freely of it. / The poor freely had of it.",
    "They bee glad of it, be there. / They be glad of it, bee there.",
  )
  var editor = collating(copies.split_text(" / ").map(source => "{source}"))
  expect pair_next(edit editor, 1) == :is_reordering
    and pair_rows(editor.edition).is_empty()
    and not editor.undo()
}

test "an exchange is refused in any copy of the group, and with a word added or run together" {
  copies = each(
    "All men and women drink. / All women and women drink. / All women and men drink.",
    "The poor dog and the pore cat. / The pore dog and the poor cat.",
    "All dogs and cats drink. / All cats and also dogs drink.",
    "All dogs and the great old cats drink. / All cats and the old dogs drink.",
    "We to day had freely of it. / We today freely had of it.",
  )
  var editor = collating(copies.split_text(" / ").map(source => "{source}"))
  expect pair_next(edit editor, 1) == :is_reordering
}

test "an exchange is refused at any distance, if that's all that its note has" {
  var editor =
    collating(["All dogs and the great old cats go.", "All cats And The Great Old dogs go."])
  expect pair_next(edit editor, 1) == :is_reordering
}

test "two spellings that are exchanged over four words are paired" {
  var editor =
    collating(["They bee glad of it, and be there.", "They be glad of it, and bee there."])
  expect pair_next(edit editor, 1) is :paired(_) and pair_rows(editor.edition) == ["bee = be"]
}

test "a word isn't taken to change places with one that stays where it is" {
  (ours, theirs) = each(
    ("They bee glad, be there.", "They be glad, be there."),
    ("They bee glad, be bee there.", "They be glad, be bee there."),
    ("They bee glad, be there.", "They be glad, are there."),
  )
  var editor = collating([ours, theirs])
  expect pair_next(edit editor, 1) is :paired(_) and pair_rows(editor.edition) == ["bee = be"]
}

type Between = Int where 0 <= it <= 5
type Touch = Slip where it is :kept | :capitals | :comma | :respelled | :dash

// B exchanges two words, and has other differences around them. C cuts the notes in any way.
test "s pairs two words that a copy exchanges only if more than three stand between them" (
  seed: u64,
  between: Between,
  second: [Touch; 12],
  third: [Touch; 12],
) {
  words = samples.rare_words(12, seed)
  (near, far) = (2, 3 + between)
  var exchanged = copy words
  exchanged.swap(near, far)

  // A dash in the text and in both copies isn't a word, and is no reason to misalign them.
  dashes = second.map(touch => if touch is :dash { touch } else { :kept })
  others = List.filled_by(12, at => if second[at] is :dash or third[at] is :dash {
    dashes[at]
  } else {
    third[at]
  })

  sources = [miscopied(words, dashes), miscopied(exchanged, second), miscopied(words, others)]

  // A respelling of either word is set aside because it's paired.
  known = [near, far].map(at => "{words[at]} = {words[at]}e")
  edition = samples.edition(sources[0], sources, known)

  var was_paired = false
  for note in edition.notes {
    var editor = Editor(edition)
    while editor.caret < caret.settled(edition, note.start) { editor.move(:right) }
    _ = editor.pair(samples.group_of(note, 1))
    if editor.edition.spellings.is_same_wording([words[near]], [words[far]]) { was_paired = true }
  }

  // One note that has both may be refused at any distance, as the text's words in another order.
  is_one_note = edition.notes.any(note => {
    note.lemma(edition.text.words).count(word => word == words[near] or word == words[far]) == 2
  })

  if between <= 3 or not is_one_note { expect was_paired == (between > 3) }
}
