import random
import ./editors { collating, editing, in_accidentals, in_notes, pair_next, shown }
import ./samples { Slip, miscopied, pair_rows }

fn Editor.version(self) -> (Prose, List<Text>) { (@edition.text, pair_rows(@edition)) }

test "adopting a reading changes the text, and its note" {
  var editor = editing("the colour red", ["the colour red", "the color red"])
  editor.move(:next_note)
  expect editor.adopt(0) == :already_in_text and editor.adopt(2) == :no_such_reading
  expect editor.adopt(1) == :adopted and shown(editor) == "the color red"
  expect editor.alternatives().lemma(editor.edition.text.words).join(" ") == "color"
  expect not editor.alternatives().is_editors
}

test "an omission can be adopted, but a missing page can't" {
  var editor = editing("a b c d", ["a b c d", "a [missing] d", "a d"])
  editor.move(:next_note)
  expect editor.adopt(1) == :is_missing and shown(editor) == "a b c d"
  expect editor.adopt(2) == :adopted and shown(editor) == "a d" and editor.word() == ""
  expect editor.adopt(0) == :adopted and shown(editor) == "a b c d"
}

// About one word in eight is changed, dropped or added to.
fn light_slips(count: Size, seed: u64) -> List<Slip> {
  var rng = random.new(seed)
  List.filled_by(count, _ => match rng.below(24) {
    0 => Slip.omitted
    1 => Slip.respelled
    2 => Slip.common_word_after
    else => Slip.kept
  })
}

fn expect_adoption_gives_copy(seed: u64) {
  original = samples.prose_words(40, seed)
  sources = List.filled_by(3, index => {
    miscopied(original, light_slips(original.size, seed +% u64(index + 1)))
  })

  var editor = collating(sources)
  for _ in 0..80 {
    text = editor.edition.text.words
    note = editor.edition.notes.first_where(note => {
      note.groups.any(group => group.copies.has(2) and not group.reading.supports(note.lemma(text)))
    }) else break

    editor.caret = caret.settled(editor.edition, note.start)
    expect editor.adopt(samples.group_of(note, 2)) == :adopted
  }

  expect editor.edition.text.words == samples.split(sources[2])
}

test "adopting all of one copy's readings gives that copy" (seed: u64) {
  expect_adoption_gives_copy(seed)
}

test "grouping a stray word with another copy's doesn't send adoption round in a circle" {
  expect_adoption_gives_copy(each(516375019678300635, 1019844))
}

test "a correction is the editor's unless a copy has it" {
  var editor = editing("peas now", ["peas now", "pease now"])
  editor.enter("peace", :instead)
  expect shown(editor) == "peace now" and editor.alternatives().is_editors
  editor.enter(" pease ", :instead)
  expect shown(editor) == "pease now" and not editor.alternatives().is_editors
}

test "typed words stay in the caret's paragraph" {
  (typed, placement, expected) = each(
    ("x y", Placement.instead, "a / x y / c"),
    ("x", Placement.before, "a / x b / c"),
    ("x", Placement.after, "a / b x / c"),
    ("", Placement.instead, "a / c"),
    ("", Placement.before, "a / b / c"),
  )
  var editor = editing("a\n\nb\n\nc", ["a b c"])
  editor.move(:right)
  editor.enter(typed, placement)
  expect shown(editor) == expected
}

test "a paragraph is split and joined" {
  var editor = editing("a b c", ["a b c"])
  editor.toggle_paragraph()
  expect not editor.undo()
  editor.move(:right)
  editor.toggle_paragraph()
  expect shown(editor) == "a / b c" and editor.word() == "b"
  editor.toggle_paragraph()
  expect shown(editor) == "a b c"
}

test "a new change ends what can be redone" {
  var editor = editing("a", ["a"])
  editor.enter("b", :instead)
  expect editor.undo()
  editor.enter("c", :instead)
  expect not editor.redo() and shown(editor) == "c"
}

type Choice = Int where 0 <= it <= 3

type Action =
  | right
  | next_note
  | adopt(Choice)
  | enter(List<samples.Word>, Placement)
  | paragraph
  | pair(Choice)
  | remove_pair(Choice)
  | change_base(Choice)

type Actions = List<Action> where it.size <= 12

test "every change can be undone and redone" (copies: samples.Copies, actions: Actions) {
  var editor = editing("to day\n\nthe bread,", samples.sources(copies))
  var versions: List<(Prose, List<Text>)> = [editor.version()]
  for action in actions {
    match action {
      :right => editor.move(:right)
      :next_note => editor.move(:next_note)
      :adopt(index) => _ = editor.adopt(index)
      :enter(words, placement) => editor.enter(samples.phrase(words), placement)
      :paragraph => editor.toggle_paragraph()
      :pair(index) => _ = editor.pair(index % editor.alternatives().groups.size)
      :remove_pair(index) => if index < pair_rows(editor.edition).size { editor.remove_pair(index) }
      :change_base(index) => _ = editor.change_base(index % copies.size)
    }

    if versions.last() != editor.version() { versions.push(editor.version()) }
  }

  for version in reverse versions[..versions.size - 1] {
    expect editor.undo() and editor.version() == version
  }

  expect not editor.undo()
  for version in versions[1..] { expect editor.redo() and editor.version() == version }
}

test "pairs chain, and a removed one comes back in its place" {
  var editor = collating([
    "The poore man and the poor dog and also the pore cat.",
    "The poor man and the pore dog and also the poore cat.",
  ])
  expect pair_next(edit editor, 1) is :paired(_) and pair_next(edit editor, 1) is :paired(_)
  expect in_notes(editor).is_empty() and in_accidentals(editor).size == 3
  expect pair_next(edit editor, 1) == :already_accidental

  editor.remove_pair(0)
  expect in_notes(editor) == ["poore ] poor (B)", "pore ] poore (B)"]
  expect in_accidentals(editor) == ["poor ] pore (B)"]
  expect editor.undo() and pair_rows(editor.edition) == ["poore = poor", "poor = pore"]
  expect editor.word() == "pore"
}

test "a phrase is paired word by word, in one step" {
  var editor = collating([
    "The poore olde man and the olde dog walk home.",
    "The poor old man and the ould dog walk home.",
    "The poore olde man and the old dog walk slowly home.",
  ])
  expect pair_next(edit editor, 1) is :paired(_)
    and pair_rows(editor.edition) == ["poore = poor", "olde = old"]
  expect in_notes(editor) == ["olde #2 ] ould (B)", "walk ^ ] slowly (C)"]
  expect in_accidentals(editor) == ["poore olde ] poor old (B)", "olde #2 ] old (C)"]

  editor.move(:next_note)
  expect pair_next(edit editor, 1) == :is_addition
  expect editor.undo() and pair_rows(editor.edition).is_empty() and not editor.undo()
}

test "only what still differs in wording is paired, in small letters and without punctuation" {
  (ours, theirs, expected) = each(
    ("Poore, Olde", "poor olde", "poore = poor"),
    ("poore poore", "poor poor", "poore = poor"),
    ("poore — olde", "poor old", "poore = poor; olde = old"),
    ("To Day,", "today", "to day = today"),
    ("Vertue", "virtue", "vertue = virtue"),
    ("“Heav'n”", "heaven", "heav'n = heaven"),
  )
  var editor = collating(["we say {ours} and go", "we say {theirs} and go"])
  expect pair_next(edit editor, 1) is :paired(_)
    and pair_rows(editor.edition).join("; ") == expected
  expect in_notes(editor).is_empty()
}

test "a straight and a curly apostrophe inside a word differ in wording, until they're paired" {
  var editor = collating(["In the Alderman's yard.", "In the Alderman’s yard."])
  entry = "Alderman's ] Alderman’s (B)"
  expect in_notes(editor) == [entry] and in_accidentals(editor).is_empty()
  expect pair_next(edit editor, 1) is :paired(_)
  expect in_notes(editor).is_empty() and in_accidentals(editor) == [entry]
  expect pair_rows(editor.edition) == ["alderman's = alderman’s"]
}

test "what isn't another spelling can't be paired" {
  (ours, theirs, index, expected) = each(
    ("poore", "[missing]", 1, Pairing.is_missing),
    ("", "poor [missing]", 1, Pairing.is_fragment),
    ("poore", "", 1, Pairing.is_omission),
    ("poore", "—", 1, Pairing.is_omission),
    ("", "poor", 1, Pairing.is_addition),
    ("—", "poor", 1, Pairing.is_addition),
    ("poore", "poor", 0, Pairing.already_in_text),
    ("", "poor", 0, Pairing.already_in_text),
    ("poore", "Poore,", 1, Pairing.already_accidental),
  )
  var editor = collating(["we say {ours} and go", "we say {theirs} and go"])
  editor.move(:right)
  editor.move(:right)
  expect editor.pair(index) == expected
    and pair_rows(editor.edition).is_empty()
    and not editor.undo()
}

test "a paired reading is accidental from then on" (copies: samples.Copies, choices: Choices) {
  var editor = collating(samples.sources(copies)), paired = List<(Note, Size)>()
  for choice in choices {
    editor.move(:next_note)
    note = editor.alternatives()
    index = choice % note.groups.size
    if editor.pair(index) is :paired(pairs) {
      expect not pairs.is_empty()
      paired.push((note, index))
    }

    for (earlier, at) in paired {
      expect lists.is_accidental(editor.edition, earlier, earlier.groups[at].reading)
    }
  }
}

type Choices = List<Choice> where it.size <= 12

test "a new base gives its text and its notes, in one step" {
  a = "The poore walk to the Well, and pay a penny for it."
  (b, c) = ("The poor walk to the well and pay a shilling.", a.replace("poore", "poore folk"))
  var editor = collating([a, b, c])
  expect editor.change_base(1) and shown(editor) == b
  expect in_notes(editor)
    == ["poor ] poore (A,C)", "poor ^ ] folk (C)", "shilling. ] penny for it. (A,C)"]
  expect in_accidentals(editor) == ["well ] Well, (A,C)"]

  expect editor.change_base(2) and shown(editor) == c
  expect in_notes(editor)
    == ["poore ] poor (B)", "folk ] om. (A,B)", "penny for it. ] shilling. (B)"]
  expect in_accidentals(editor) == ["Well, ] well (B)"]
  expect editor.undo() and shown(editor) == b
  expect editor.undo() and shown(editor) == a and not editor.undo()
}

test "a correction gives way to the base, and comes back" {
  var editor = collating(["We met at the well at noon.", "We met at the spring at noon."])
  editor.move(:next_note)
  editor.enter("pump", :instead)
  expect editor.change_base(0) and shown(editor) == "We met at the well at noon."
  expect in_notes(editor) == ["well ] spring (B)"]
  expect editor.undo() and in_notes(editor) == ["pump ] ed. | well (A) | spring (B)"]
}

test "a correction stays where the base is missing" {
  var editor = collating(["We met at the well at noon.", "They met [missing] noon."])
  expect editor.find("well")
  editor.enter("pump", :instead)
  expect editor.change_base(1) and shown(editor) == "They met at the pump at noon."
}

test "a base that differs only in its paragraphs is a change" {
  var editor = collating([
    "Shut the gate.\n\nLock the well. Go home.",
    "Shut the gate. Lock the well.\n\nGo home.",
  ])
  expect editor.change_base(1) and shown(editor) == "Shut the gate. Lock the well. / Go home."
  expect in_notes(editor).is_empty() and in_accidentals(editor).is_empty()
  expect editor.undo() and shown(editor) == "Shut the gate. / Lock the well. Go home."
}

test "a base that changes nothing leaves the caret and the history" {
  var editor = editing("a b\n\nc", ["a b"])
  editor.move(:text_end)
  editor.enter("", :instead)
  editor.enter("x", :instead)
  expect editor.undo() and editor.word() == "b"
  expect not editor.change_base(0) and editor.word() == "b"
  expect editor.redo() and editor.undo() and editor.undo() and not editor.undo()
}

test "after a new base, the caret is at the very start" {
  var editor = collating(["O we say so", "we say so"])
  editor.move(:text_end)
  expect editor.change_base(1) and editor.caret == 0
}

test "no note has the new base reading differently, so choosing it again changes nothing" (
  seed: u64,
) {
  original = samples.prose_words(300, seed)
  sources = List.filled_by(4, index => samples.worn(original, seed +% u64(index + 1)))
  var editor = collating(sources)
  for index in reverse 0..sources.size {
    _ = editor.change_base(index)
    text = editor.edition.text.words
    for note in editor.edition.notes {
      group = note.dissenters(text).first_where(group => group.copies.has(index)) else continue

      // Where another copy spaces words differently, a note may cross the edge of the base's gap.
      var surviving = List<Text>()
      for at in note.start / 2..note.end / 2 {
        if not editor.edition.alignments[index].is_missing_at(2 * at + 1) {
          surviving.push(text[at])
        }
      }

      expect group.reading.is_incomplete and group.reading.words == surviving
    }

    expect not editor.change_base(index)
  }
}
