// A Session runs the view with no terminal.
import ./edition { Edition }
import ./editor { Editor }
import ./samples { pair_rows }
import ./spelling { Spellings }
import ./transcription { Transcription }

fn pamphlet() -> App {
  text = "Of Bread\n\nThe poore want bread and the rich want nothing at all"
  App(Editor(samples.edition(text, [
    text,
    "Of Bread The poor want cheap bread and the rich want nothing",
    "Of Bread The poor want bread [missing]",
  ])))
}

fn render(edit app: App, keys: Str, size: (Int, Int) = (80, 24)) -> tui.Frame {
  var session = ui.Session.new(size)
  session.send_keys(keys)
  session.render((edit provider) => with ui.View = edit provider { show(edit app) })
}

fn screen_after(keys: Str) -> Text {
  var app = pamphlet()
  render(edit app, keys).text()
}

test "the text has numbered lines, with marks for additions and missing pages" {
  expect screen_after("").contains("1  Of Bread")
  expect screen_after("").contains("2░ The poore want ^ bread and the rich")
}

test "the alternatives and the notes follow the caret" {
  screen = screen_after("n")
  expect screen.contains("1  A    poore  in the text") and screen.contains("2  B C  poor ")
  expect screen.contains("2  poore ] poor (B,C)") and screen.contains("4 notes on this line")
}

test "an omission and a missing page look different" {
  screen = screen_after("nnn")
  expect screen.contains("2  B  omitted") and screen.contains("3  C  missing")
  expect screen.contains("at all ] om. (B) | [missing] (C)")
}

test "the caret and the selected reading are highlighted" {
  var app = pamphlet()
  highlighted = ui.highlighted_text(render(edit app, "n\t"))
  expect highlighted.lines()[0] == "poore" and highlighted.contains("B C")
}

test "the caret stays in view on a narrow screen, and in a long text" {
  text = "{samples.prose_words(500, 1).join(" ")} Finis"
  var app = App(Editor(samples.edition(text, [text])))
  expect ui.highlighted_text(render(edit app, "G", (20, 14))).contains("Finis")
}

test "adopting a reading rebuilds the notes" {
  screen = screen_after(each("n2", "n\t\r"))
  expect screen.contains("The poor want") and screen.contains("2  poor ] poore (A)")
}

test "a typed correction is labeled as the editor's" {
  screen = screen_after("ne\x7f\x7f\x7f\x7faupers\r")
  expect screen.contains("“paupers” is the editor's")
  expect screen.contains("paupers ] ed. | poore (A) | poor (B,C)")
}

test "words are inserted, added and deleted" {
  expect screen_after("iOn q\rllaX\rgd").contains("1  q Of X Bread")
}

test "Esc abandons a correction" {
  expect screen_after("nexyz").contains("Correct to: poorexyz")
  expect screen_after("nexyz\x1b") == screen_after("n")
}

test "a missing page can't be adopted" {
  screen = screen_after("nnn3")
  expect screen.contains("no reading to adopt") and screen.contains("nothing at all")
}

test "undo and redo bring back the notes too" {
  expect screen_after("n2u") == screen_after("n").replace("Saved", "Saving")
  expect screen_after("n2ur") == screen_after("n2")
  expect screen_after("u").contains("nothing to undo")
}

test "a key that has nothing to do says so, and changes nothing" {
  (keys, message) = each(
    ("1", "The text already has that reading."),
    ("9", "There's no reading 9 here."),
    ("r", "There's nothing to redo."),
    ("\ts", "That's a fragment beside a gap, so it can't be paired."),
  )
  edition = samples.collated([samples.river, samples.torn_river])
  var app = App(Editor(edition))
  screen = render(edit app, "n{keys}").text()
  expect screen.contains(message) and screen.contains("Saved")
  expect app.editor.edition.text == edition.text and pair_rows(app.editor.edition).is_empty()
}

const useful_keys: List<Text> = [
  "h", "l", "j", "k", "G", "n", "N", "\t", "\r", "1", "2", "3", "e", "i", "a", "d", "d", "p", "u",
  "r", "w", "W", "s", "\ts", "S", "\x1b[B", "b", "ba\r", "bB\r", "bc\r",
]

type Presses = List<u8> where it.size <= 25

test "any keys, on any screen, leave notes that fit the text" (
  presses: Presses,
  columns: u8,
  rows: u8,
) {
  var app = pamphlet()
  typed = presses.map(press => useful_keys[press % useful_keys.size]).join("")
  _ = render(edit app, typed, (columns % 100, rows % 30))
  edition = app.editor.edition
  afresh = Edition(edition.text, edition.witnesses, Frozen.of(Spellings(edition.spellings.pairs)))
  expect app.entries.value == Apparatus(afresh)
}

test "the whole text can be deleted, and adopted again" {
  expect screen_after("{"dl".repeat(20)}g{"dG".repeat(20)}1").contains("The poore want ^ bread")
}

test "a search is repeated by Enter" {
  expect screen_after("/want\r").contains("1  A B C  want")
  expect screen_after("/want\r/\rd").contains("the rich ^ nothing")
  expect screen_after("/cake\r").contains("doesn't have “cake”")
}

test "the caret goes to a line by its number" {
  expect screen_after(":2\r").contains("Line 2 of 2")
  expect screen_after(":{each("0", "3", "x", "99999999999999999999")}\r").contains("from 1 to 2")
}

test "PgDn and PgUp move by ten lines, End and Home go along one, and Delete removes a word" {
  (page_down, page_up, home, end, delete) = ("\x1b[6~", "\x1b[5~", "\x1b[H", "\x1b[F", "\x1b[3~")
  (keys, removed) = each(
    ("{page_down}{end}", "end11"),
    ("{page_down.repeat(2)}{page_up}{end}{home}", "Line11"),
    (page_down.repeat(3), "Line25"),
  )
  text = List.filled_by(25, index => "Line{index + 1} has end{index + 1}").join("\n\n")
  var app = App(Editor(samples.collated([text])))
  _ = render(edit app, "{keys}{delete}")
  expect app.editor.edition.text.words == samples.split(text).filter(word => word != removed)
}

test "the help is shown until Esc, and other keys do nothing meanwhile" {
  expect screen_after("?").contains("adopt that reading")
  expect screen_after("?d\x1b") == screen_after("")
}

test "a long reading is shortened, and can be viewed in full" {
  page = List.filled_by(600, n => "w{n}").join(" ")
  var app = App(Editor(samples.edition("a z", ["a [missing] z", "a {page} z"])))
  expect render(edit app, "n").text().contains("w0 w1 w2 w3 … w597 w598 w599 (600 words)")

  opened = render(edit app, "v").text()
  expect opened.contains("B (copy2.txt)") and opened.contains("w100 ")
  expect render(edit app, "\x1b[6~".repeat(4)).text().contains("w590 ")
}

const sample_copies = embed "../sample/"

fn sample_edition() -> App {
  var witnesses = List<Frozen<Transcription>>()
  for (name, source) in sample_copies {
    witnesses.push(Frozen.of(Transcription.parse(name, source.utf8_lossy())))
  }

  App(Editor(Edition(witnesses[0].prose, witnesses, Frozen.of(Spellings([])))))
}

test "a short screen shows the title, the caret's line, the selected reading and the bottom row" {
  (keys, reading, bottom) = each(
    ("n", "1  A    yeares", "n next note"),
    ("n\t", "2  B C  years", "n next note"),
    ("n\te", "2  B C  years", "Correct to: yeares"),
  )
  var app = sample_edition()
  rows = each(8, 12)
  screen = render(edit app, keys, (80, rows)).text()
  expect screen.starts_with(" Line 2 of") and screen.contains("2  Neighbours, it is now seven")
  expect screen.contains(reading) and screen.lines().get(rows - 1)?.starts_with(bottom) == true
}

type Rows = Int where 8 <= it <= 30
type CopyCount = Int where 1 <= it <= 60

// The caret is in the middle of a long text, at a word that the copies read in `readings` ways.
fn disputed(copies: CopyCount, readings: CopyCount, is_editors: Bool) -> App {
  around = List.filled(15, "Amen.\n\n").join("")
  sources = List.filled_by(copies, index => "{around}we want loaf{index % readings}s\n\n{around}")
  text = if is_editors { sources[0].replace("loaf0s", "cake") } else { sources[0] }
  App(Editor(samples.edition(text, sources)))
}

test "8 rows or more show all that's needed to edit, however many copies there are" (
  rows: Rows,
  copies: CopyCount,
  readings: CopyCount,
  is_editors: Bool,
  tabs: u8,
) {
  (keys, bottom) = each(("", "n next note"), ("u", "There's nothing"), ("e\x1b[6~", "Correct to:"))
  var app = disputed(copies, readings, is_editors)
  screen = render(edit app, ":16\rll{"\t".repeat(tabs % 64)}{keys}", (80, rows)).text().lines()
  selected = tabs % 64 % min(copies, readings)
  expect screen[0].starts_with(" Line 16 of 31") and screen.any(row => row.contains("16  we want"))
  expect screen.any(
    row => row.starts_with("│ {selected + 1}  ") and row.contains("loaf{selected}s")
  )
  expect screen.size == rows and screen[rows - 1].starts_with(bottom)
}

// The number of rows inside the panel, or none if it isn't shown.
fn panel_rows(screen: [Str], title: Str) -> Size? {
  top = try screen.find_where(row => row.contains(title))
  screen[top + 1..].find_where(row => row.starts_with("╰"))
}

test "the notes give way before the readings shrink, and only for the caret's line" {
  (copies, rows) = (each(1, 3, 9), each(8..=24))
  var app = disputed(copies, readings: copies, is_editors: false)
  screen = render(edit app, "n", (80, rows)).text().lines()
  in_full = min(copies + 1, 5)
  expect panel_rows(screen, "Readings at the caret") == min(in_full, rows - 5)
  expect panel_rows(screen, "on this line") == if rows >= in_full + 10 { 3 } else { none }
}

test "the letters of many copies give way to their reading, but only if they have to" {
  (copies, row) = each((30, "Z AA AB AC AD  loaf0s"), (60, " 1  A B C D E F G H I …   loaf0s"))
  var app = disputed(copies, readings: 1, is_editors: false)
  expect render(edit app, ":16\rll").text().contains(row)
}

fn well() -> App {
  text = "The poore walk to the Well, and pay a penny."
  App(Editor(samples.edition(text, [text, "The poor walk to the well and pay a shilling."])))
}

test "the title and the notes panel keep the two lists apart" {
  var app = well()
  screen = render(edit app, "").text().lines()
  expect screen[0].contains("2 notes   1 accidental")
  top = screen.find_where(row => row.contains("2 notes and 1 accidental on this line"))
    else panic("the panel isn't shown")
  expect screen[top + 1..top + 4].map(row => row.words().list().join(" ")) == [
    "│ 1 poore ] poor (B) │",
    "│ 1 Well, ] well (B) accidental │",
    "│ 1 penny. ] shilling. (B) │",
  ]
}

test "w and W stop only for wording" {
  (keys, word) = each(("w", "poore"), ("ww", "penny."), ("wwW", "poore"), ("wwN", "Well,"))
  var app = well()
  expect ui.highlighted_text(render(edit app, keys)).lines()[0] == word
}

test "an accidental reading is said to be one, and can be adopted" {
  var app = well()
  expect not render(edit app, "n").text().contains("poor  accidental")
  expect render(edit app, "n").text().contains("2  B  well  accidental")
  expect render(edit app, "v").text().contains("B (copy2.txt)  accidental")
  _ = render(edit app, "\x1b")
  expect render(edit app, "2").text().contains("well ] Well, (A)")
}

test "an omission of punctuation is said to be both" {
  var app = App(Editor(samples.edition("you — no", ["you — no", "you no"])))
  expect render(edit app, "n").text().contains("2  B  omitted, accidental")
}

test "the whole help fits on 24 rows" {
  screen = screen_after("?")
  expect help.lines().all(row => screen.contains(row))
}

test "s says what it paired, and leaves the reading selected" {
  var app = well()
  screen = render(edit app, "w\ts")
  expect screen.text().contains("Paired poore = poor")
    and screen.text().contains("1 note   2 accidentals")
  expect ui.highlighted_text(screen).contains("2  B  poor  accidental")
}

test "s says why it changes nothing" {
  (keys, reason) = each(
    ("ns", "agrees with the text"),
    ("nn\ts", "an addition"),
    ("nnn\ts", "an omission"),
    ("nnn\t\ts", "page is missing"),
  )
  screen = screen_after(keys)
  expect screen.contains(reason) and screen.contains("Saved")
  expect screen_after("n\tss").contains("already accidental")
}

test "s says that the sample's “freely had.” only changes places" {
  var app = sample_edition()
  screen = render(edit app, "/had freely\r\ts").text()
  expect screen.contains("The words only change places") and screen.contains("Saved")
  expect screen.contains("had freely. ] freely had. (B)")
    and pair_rows(app.editor.edition).is_empty()
}

// Pairs B's readings at four of the sample's words.
const sample_pairings = "/yeares\r\ts/\x15poore\r\ts/\x15aske\r\ts/\x15to day\r\ts"
const sample_pairs: List<Text> = ["yeares = years", "poore = poor", "aske = ask", "to day = today"]

test "the sample's spellings leave six notes as they were" {
  var app = sample_edition()
  before = samples.listed(app.editor.edition, :wording)
  _ = render(edit app, sample_pairings)
  expect samples.listed(app.editor.edition, :accidentals) == [
    "yeares ] years (B,C)",
    "poore ] poor (B) | [missing] (C)",
    "aske ] ask (B,C)",
    "to day, ] today, (B)",
  ]

  others =
    before.filter(note => not sample_pairs.any(pair => note.starts_with(pair.cut('=').0.trim())))
  expect others.size == 6 and samples.listed(app.editor.edition, :wording) == others
}

test "any pair can be reached and removed on 8 rows" {
  (index, down) = (each(0..4), each("j", "\x1b[B", "\t"))
  var app = sample_edition()
  text = app.editor.edition.text
  listing = render(edit app, "{sample_pairings}S{down.repeat(index)}", (80, 8))
  expect ui.highlighted_text(listing).trim() == sample_pairs[index]
  expect not render(edit app, "d", (80, 8)).text().contains(sample_pairs[index])
  expect pair_rows(app.editor.edition) == sample_pairs[..index] + sample_pairs[index + 1..]
  expect render(edit app, "\x1b", (80, 8)).text().contains("Readings at the caret")
  _ = render(edit app, "u")
  expect pair_rows(app.editor.edition) == sample_pairs and app.editor.edition.text == text
}

test "a long list of pairs scrolls" (rows: Rows, presses: u8) {
  pairs = List.filled_by(100, index => "old{index} = new{index}")
  var app = App(Editor(samples.edition("a", ["a"], pairs)))
  (keys, index) = each(("j".repeat(presses), min(presses, 99)), ("Gk", 98), ("G\x1b[5~dg", 0))
  expect ui.highlighted_text(render(edit app, "S{keys}", (80, rows))).trim() == pairs[index]
}

test "the list stays open when it's empty, so d never reaches the text" {
  var app = well()
  expect render(edit app, "w\tsSdddu").text().contains("No spellings are paired")
  expect app.editor.edition.text == well().editor.edition.text
}

test "both counts leave room for why a save failed" {
  var app = well()
  app.mark_unsaved(`"ed/work.json": the disk is full`)
  title = render(edit app, "").text().lines()[0]
  expect title.contains("2 notes   1 accidental") and title.contains("the disk is full")
}

test "b asks for a letter, small or capital, and says how to undo the change" {
  var app = well()
  expect render(edit app, "b").text().contains("Base copy's letter:")
  screen = render(edit app, "{each("b", "B", " b ")}\r").text()
  expect screen.contains("1  The poor walk to the well and pay a shilling.")
  expect screen.contains("poor ] poore (A)") and screen.contains("Saving")
  expect screen.contains("Changed the base (u undoes this) to copy2.txt.")
}

test "b changes nothing for the same text, an unknown letter or Esc" {
  var app = well()
  expect render(edit app, "bA\r").text().contains("Nothing changes")
  for letter in ["D", "", "2", "AB", "é"] {
    expect render(edit app, "b{letter}\r").text().contains("No copy has that letter")
  }

  _ = render(edit app, "bB\x1b")
  screen = render(edit app, "u").text()
  expect screen.contains("nothing to undo") and screen.contains("Saved")
  expect app.editor.edition.text == well().editor.edition.text
}

test "a copy with two letters can be the base" {
  var app = disputed(copies: 30, readings: 30, is_editors: false)
  expect render(edit app, "baB\r").text().contains("copy28.txt")
  expect app.editor.edition.text.words.has("loaf27s")
}

test "the sample's base is changed from the end of the text, and keeps its pair" {
  var app = sample_edition()
  screen = render(edit app, "/yeares\r\tsGbB\r")
  expect screen.text().starts_with(" Line 1 of 11")
    and ui.highlighted_text(screen).lines()[0] == "A"
  expect screen.text().contains("to college.txt.")
  edition = app.editor.edition
  expect edition.text == edition.witnesses[1].prose
    and pair_rows(app.editor.edition) == ["yeares = years"]
  notes = samples.listed(edition, :wording)
  expect notes.has("great ] om. (A,C)") and notes.has("ask ] aske (A)")
  expect samples.listed(edition, :accidentals) == ["years ] yeares (A)"]
}

test "the page that the sample's C has lost stays in the text when C is the base" {
  var app = sample_edition()
  before = app.editor.edition.text.paragraphs()
  expect render(edit app, "bC\r").text().contains("to guildhall.txt, except where it's missing.")
  expect app.editor.edition.text.paragraphs() == [
    before[0],
    before[1].replace("yeares", "years").replace("pail", "pale"),
    before[2],
    before[3].replace("aske", "ask").replace("first", "last"),
  ]
  expect render(edit app, "bC\r").text().contains("Nothing changes")
}
