// One note holds all the words that a copy only spaces differently, whatever the other copies have.
// spacing.tests has how they're found, and notes.tests how other notes are cut.
import ./edition { Edition }
import ./editors { collating, in_accidentals, in_notes, pair_next, shown }
import ./export
import ./samples

const spaced: List<Text> = [
  "We pay never the less a penny.",
  "We pay nevertheless a penny.",
  "We pay never the lesse a penny.",
]

test "a third copy doesn't cut a word that's only spaced differently" {
  var editor = collating(spaced)
  expect in_notes(editor) == ["never the less ] nevertheless (B) | never the lesse (C)"]
  editor.move(:next_note)
  expect editor.adopt(1) == :adopted and shown(editor) == spaced[1]
  expect in_notes(editor) == ["nevertheless ] never the less (A) | never the lesse (C)"]
}

test "an old letter doesn't cut a word that's only spaced differently" {
  editor = collating([
    "It is shut for euer to us.",
    "It is shut forever to us.",
    "It is shut for ever to us.",
  ])
  expect in_notes(editor) == ["for euer ] forever (B)"]
  expect in_accidentals(editor) == ["for euer ] for ever (C)"]
}

test "a pair of spaced words holds, whether it's made before or after a third copy is loaded" {
  var editor = collating(spaced[..each(2, 3)])
  expect pair_next(edit editor, 1) is :paired(_)
  edition = Edition(editor.edition.text, samples.witnesses(spaced), editor.edition.spellings)
  expect samples.listed(edition, :accidentals) == ["never the less ] nevertheless (B)"]
  expect samples.listed(edition, :wording) == ["never the less ] never the lesse (C)"]
}

test "a copy that has lost some of the spaced words has a fragment, and NOTES says which are lost" {
  (ours, theirs, third, expected) = each(
    ("to day", "today", "to [missing]", "to day ] today (B) | to frag. (C); day ] [missing] (C)"),
    ("to day", "today", "[missing] day", "to day ] today (B) | day frag. (C); to ] [missing] (C)"),
    ("today", "to day", "so [missing]", "today ] to day (B) | so frag. (C); today ] [missing] (C)"),
  )
  edition = samples.edition("go {ours} now", ["go {ours} now", "go {theirs} now", "go {third} now"])
  expect samples.listed(edition, :wording).join("; ") == expected
  _ = export.document(edition)
}

test "a gap that only borders on spaced words makes no fragment of them" {
  third = each("go Today [missing] now", "go [missing] Today now")
  edition = samples.edition("go today now", ["go today now", "go to day now", third])
  expect samples.listed(edition, :accidentals) == ["today ] Today (C)"]
}

test "adopting a fragment of spaced words keeps those that its copy has lost" {
  var editor = collating([spaced[0], spaced[1], "We pay neuer [missing] a penny."])
  editor.move(:next_note)
  expect editor.adopt(2) == :adopted and shown(editor) == "We pay neuer the less a penny."

  editor = collating([spaced[0], spaced[1], "We pay never [missing] a penny."])
  editor.move(:next_note)
  expect editor.adopt(2) == :is_missing and not editor.undo()
}
