import ./editors { collating, editing, shown }

test "an adopted page keeps its paragraphs" {
  var editor = editing("a\n\nz", ["a [missing]\n\nz", "a\n\nb c\n\nd z"])
  editor.move(:next_note)
  expect editor.adopt(1) == :adopted and shown(editor) == "a / b c / d z"
}

test "an adopted title stays apart from the text" {
  var editor = editing("a b", ["a b", "Title\n\na b"])
  expect editor.adopt(1) == :adopted and shown(editor) == "Title / a b"
}

fn with_breaks(source: Str) -> Text { source.replace(" / ", "\n\n") }

test "an adopted reading has the copy's paragraphs, if both have a break there" {
  (ours, theirs) = each(
    ("Shut the gate. Lock it. / Go home. Sleep well.", "Shut the gate. / Sleep well."),
    ("Shut the gate. / Lock it. Go home.", "Shut the gate! / Go home."),
    ("Shut the gate. / Goe home now.", "Shut the gate. Lock it. / Go home now."),
  )
  var editor = collating([with_breaks(ours), with_breaks(theirs)])
  editor.move(:next_note)
  expect editor.adopt(1) == :adopted and shown(editor) == theirs
  expect editor.undo() and shown(editor) == ours
}

test "adopting a reading keeps the text's break, if the copy has none there" {
  var editor = collating(["Shut the gate.\n\nGo home.", "Shut the gate. Goe home."])
  editor.move(:next_note)
  expect editor.adopt(1) == :adopted and shown(editor) == "Shut the gate. / Goe home."
}

// Whether there's a break before each of some words, and after the last.
type Breaks = List<Bool> where 1 <= it.size <= 4

fn paragraphed(word: Str, breaks: [Bool]) -> Text {
  spaces = breaks.map(is_break => if is_break { " / " } else { " " })
  "Shut it.{spaces.join(word)}Go home."
}

test "any reading takes its first copy's breaks if both have one, and else the text's edges stay" (
  ours: Breaks,
  theirs: Breaks,
) {
  if ours.size == 1 and theirs.size == 1 { return }
  (text, source) = (paragraphed("old", ours), paragraphed("new", theirs))
  opposite = paragraphed("new", theirs.map(is_break => not is_break))
  var editor = collating([with_breaks(text), with_breaks(source), with_breaks(opposite)])
  editor.move(:next_note)
  expect editor.adopt(1) == :adopted

  (our_first, our_last, last) = (ours[0], ours[ours.size - 1], theirs.size - 1)
  var expected = copy theirs
  if not (ours.has(true) and theirs.has(true)) and not (ours.size == 1 and theirs.has(true)) {
    // An addition goes before the text's break, and an omission leaves one for either edge.
    expected[0] = our_first and ours.size > 1
    expected[last] = our_last or (last == 0 and our_first)
  }

  expect shown(editor) == paragraphed("new", expected)
  expect editor.undo() and shown(editor) == text
}

test "adopting a reading ignores a break that editing has left at the text's end" {
  var editor = editing("we say so\n\nFinis", ["we say\n\nno"])
  editor.move(:text_end)
  editor.enter("", :instead)
  expect editor.adopt(0) == :adopted and shown(editor) == "we say no"
}
