// What the screen shows: the text, the alternatives at the caret, and the notes on its line.
import unicode
import extra/term_ui as ui
import extra/tui { Run, Style }
import ./app { App }
import ./apparatus { Apparatus, Entry }
import ./edition { Edition }
import ./editor { Placement }
import ./lists
import ./notes { Group, Note }
import ./text_pane { editors_style, muted_style }
import ./transcription { siglum }

const max_reading_rows = 5
const note_rows = 3
const border_rows = 2

// A longer reading is shown by its first and last words.
const max_shown_words = 8

// The copies' letters are lined up in a column, if they're no wider than this.
const sigla_width = 20

const remark_style = Style { dim: true, italic: true }

const hints = "n next note  1-9 adopt  e correct  u undo  x export  ? help  q quit"

const help = """
  Arrows, h j k l   move by words and lines, or further by PgUp PgDn
  Home End, g G     go to the ends of the line, or of the text
  n N               go to the next note, or the previous one
  w W               do the same, but pass over accidentals
  / :               find words, or go to a line
  1-9               adopt that reading, or choose by Tab and Enter
  b                 change the base: adopt all of one copy's readings
  v                 view the readings in full, with the copies' names
  e                 correct the word
  i a               insert words before it, or add them after it
  d                 delete it
  p                 start a paragraph at it, or join two
  s S               pair the chosen spelling, or list the pairs
  u r               undo, or redo
  x                 export the numbered lines and the notes
  q                 quit. Every change is saved as it's made

  Yellow words are disputed, and magenta italics are the editor's own.
  Dim yellow words are disputed only in accidentals.
  ^ is a place where a copy has more words, or a gap.
  ░ is beside the lines that a copy is missing.
  """

// This runs again after every key, so the state is changed only inside a handler.
pub fn show(edit app: App) {
  ui.intercept_keys(event => event is :key(key, :plain) and app.press(key))
  if app.has_quit { ui.quit() }

  title_bar(app)
  if app.mode is :listing_pairs(index) {
    pairs_panel(app, index)
  } else {
    ui.with_size((columns, rows) => text_and_panels(app, columns, rows))
  }

  bottom_row(edit app)
  if app.mode is :viewing_readings { readings_dialog(app) }
  if app.mode is :viewing_help {
    ui.dialog("help", "Keys", width: :fixed(72), () => ui.text(help))
  }
}

// The text always has a row, for the caret's line. To leave it one, the notes go first, and then
// the readings shrink. Neither height depends on the caret, so the text doesn't jump about.
fn text_and_panels(app: App, columns: Size, rows: Size) {
  spare = max(rows - 1, 0)
  readings_height = min(app.editor.edition.witnesses.size + 1, max_reading_rows) + border_rows
  ui.canvas((edit frame) => text_pane.draw(edit frame, app.editor))
  readings_panel(app, columns, min(readings_height, spare))
  if readings_height + note_rows + border_rows <= spare { notes_panel(app) }
}

table prompt_for(placement: Placement) -> Str {
  :instead => "Correct to:"
  :before  => "Insert before:"
  :after   => "Add after:"
}

fn prompt(edit app: App, title: Str) {
  ui.row(gap: 1, () => {
    ui.label(title, style: Style { bold: true })
    if ui.text_input("prompt", edit app.typed) { app.submit() }
    ui.label("Esc cancels", style: muted_style)
  })
}

fn bottom_row(edit app: App) {
  match app.mode {
    :typing(placement) => prompt(edit app, prompt_for(placement))
    :searching => prompt(edit app, "Find:")
    :choosing_line => prompt(edit app, "Go to line:")
    :choosing_base => prompt(edit app, "Base copy's letter:")
    :viewing_readings | :viewing_help =>
      ui.label("Esc closes  PgUp and PgDn scroll", style: muted_style)
    :listing_pairs(_) => ui.label("Esc closes  Up and Down choose  d removes", style: muted_style)
    :browsing if app.message.is_empty() => ui.label(hints, style: muted_style)
    :browsing => ui.label(app.message, style: Style { bold: true })
  }
}

fn title_bar(app: App) {
  edition = app.editor.edition
  ui.row(gap: 3, padding: (1, 0), style: Style { bold: true }, () => {
    // These give way to the reason for a failed save.
    if app.saving is not :failed(_) {
      ui.label("Line {edition.line_of(app.editor.caret) + 1} of {edition.lines.size}")
      ui.label(edition.witnesses.size.with_noun("copy", "copies"))
    }

    ui.label(app.entries.notes.size.with_noun("note", "notes"))
    ui.label(app.entries.accidentals.size.with_noun("accidental", "accidentals"))
    match app.saving {
      :saved => ui.label("Saved", style: muted_style)
      :pending => ui.label("Saving", style: muted_style)
      :failed(reason) => ui.label("NOT SAVED: {reason}", style: Style { color: :red }, width: :fill)
    }
  })
}

fn shortened(words: [Text]) -> Text {
  if words.size <= max_shown_words { return words.join(" ") }
  "{words.first_items(4).join(" ")} … {words.last_items(3).join(" ")} ({words.size} words)"
}

fn sigla(group: Group) -> Text { group.copies.map(index => siglum(index)).join(" ") }

// What has to be said of a reading besides its words.
fn remark(edition: Edition, note: Note, group: Group) -> Str {
  lemma = note.lemma(edition.text.words)
  reading = group.reading
  if reading.is_missing() {
    "missing, so its reading is unknown"
  } else if reading.supports(lemma) {
    if lemma.is_empty() { "nothing, as in the text" } else { "in the text" }
  } else if lists.is_accidental(edition, note, reading) {
    if reading.is_omission() { "omitted, accidental" } else { "accidental" }
  } else if reading.is_omission() {
    "omitted"
  } else if reading.is_incomplete {
    "a fragment, beside a gap"
  } else {
    ""
  }
}

// A long list of letters is cut short if it would leave no room for the reading's first word.
fn sigla_within(group: Group, room: Int) -> Text {
  letters = sigla(group)
  if letters.size <= max(room, sigla_width) { return letters }
  "{letters[..sigla_width - 1].cut_last(' ').0} …"
}

fn reading_runs(edition: Edition, note: Note, index: Size, columns: Size) -> List<Run> {
  group = note.groups[index]
  wording = shortened(group.reading.words)
  said = remark(edition, note, group)
  width = note.groups.map(other => sigla(other).size).max() else panic("there's a group")
  number = " {index + 1}  "
  first_word = (if wording.is_empty() { said } else { wording[..] }).cut(' ').0
  letters = sigla_within(group, room: columns - unicode.display_width("│{number}  {first_word}…│"))
  [
    Run { text: number, style: muted_style },
    Run { text: "{letters.pad_end(min(width, sigla_width))}  ", style: Style { color: :cyan } },
    Run { text: if wording.is_empty() { "" } else { "{wording}  " } },
    Run { text: said, style: remark_style },
  ]
}

fn readings_panel(app: App, columns: Size, height: Size) {
  edition = app.editor.edition
  note = app.editor.alternatives()
  lemma = note.lemma(edition.text.words)
  ui.panel("Readings at the caret", height: :fixed(height), () => {
    if note.is_editors {
      wording = if lemma.is_empty() { "Leaving this out" } else { "“{shortened(lemma)}”" }
      ui.label(" ed. {wording} is the editor's, found in no copy", style: Style {
        color: editors_style.color,
      })
    }

    _ = ui.list("readings", note.groups.size, app.selected, takes_focus: false, index => {
      ui.styled_text(reading_runs(edition, note, index, columns), wraps: false)
    })
  })
}

fn readings_dialog(app: App) {
  edition = app.editor.edition
  note = app.editor.alternatives()
  ui.dialog("in full", "Readings in full", width: :percent(90), gap: 1, () => {
    for index, group in note.groups {
      names = group.copies.map(at => "{siglum(at)} ({edition.witnesses[at].name})").join(", ")
      ui.styled_text([
        Run { text: "{index + 1}  {names}  ", style: Style { color: :cyan } },
        Run { text: remark(edition, note, group), style: remark_style },
        Run { text: "\n{group.reading.words.join(" ")}" },
      ])
    }
  })
}

fn pairs_panel(app: App, selected: Size) {
  pairs = app.editor.edition.spellings.pairs
  ui.panel("Spellings", height: :fill, () => {
    if pairs.is_empty() { ui.label(" No spellings are paired.", style: muted_style) }
    _ = ui.list("pairs", pairs.size, selected, takes_focus: false, index => {
      ui.text(" {apparatus.pair_row(pairs[index])}")
    })
  })
}

data ListedEntry { entry: read Entry, is_accidental: Bool }

// The entries of both lists, in the order of the text.
fn entries_on(line: Size, entries: Apparatus) -> List<ListedEntry> {
  var found = List<ListedEntry>()
  for (list, is_accidental) in [(entries.notes[..], false), (entries.accidentals[..], true)] {
    for entry in list {
      if entry.first_line <= line <= entry.last_line {
        found.push(ListedEntry { entry, is_accidental })
      }
    }
  }

  found.sort_by(item => (item.entry.start, item.entry.start < item.entry.end, -item.entry.end))
  found
}

// If the line's notes don't all fit, those before the caret give way.
fn notes_panel(app: App) {
  on_line = entries_on(app.editor.edition.line_of(app.editor.caret), app.entries)
  passed = on_line.count(item => 2 * item.entry.start + 1 < app.editor.caret)
  first = max(min(passed - 1, on_line.size - note_rows), 0)
  accidentals = on_line.count(item => item.is_accidental)
  var title = (on_line.size - accidentals).with_noun("note", "notes")
  if accidentals > 0 {
    title.add(" and {accidentals.with_noun("accidental", "accidentals")}")
  }

  ui.panel("{title} on this line", height: :fixed(note_rows + border_rows), () => {
    for item in on_line[first..].first_items(note_rows) {
      ui.row(() => {
        ui.label(" {item.entry.label()}  {item.entry.parts.join(" ")}", width: :fill)
        if item.is_accidental { ui.label(" accidental ", style: remark_style) }
      })
    }
  })
}
