import ./edition { Edition }
import ./export
import ./samples { Slip, reading_in }

// These run together into one another, so the search has many ways to go wrong.
const syllables: List<Text> = ["to", "day", "neuer", "the", "leſs", "a", "the"]

// How one syllable is written, and whether the text and the copy have a space after it.
type Syllable { pick: u8, is_modern: Bool, ends_ours: Bool, ends_theirs: Bool }
type Syllables = List<Syllable> where 1 <= it.size <= 12

fn Syllable.letters(self) -> Text { syllables[@pick % syllables.size] }

fn Syllable.modernized(self) -> Text {
  if @is_modern { @letters().replace("u", "v").replace("ſ", "s").upper_ascii() } else { @letters() }
}

fn spaced_two_ways(parts: [Syllable]) -> (Text, Text) {
  (
    parts.map(part => "{part.letters()}{if part.ends_ours { " " } else { "" }}").join(""),
    parts.map(part => "{part.modernized()}{if part.ends_theirs { " " } else { "" }}").join(""),
  )
}

fn all_letters(words: [Text]) -> Text {
  words.join("").lower_ascii().replace("v", "u").replace("ſ", "s")
}

// What another copy makes of one of the text's words. This isn't a Slip with a `where`, since Lists
// of those are drawn with much less variety.
table Damage | slip: Slip {
  kept       | :kept
  respelled  | :respelled
  omitted    | :omitted
  added      | :added_after
  lost       | :lost
  gap        | :gap
  fragment   | :fragment
  scrap      | :scrap
}

fn damaged(text: Str, damages: [Damage]) -> Text {
  samples.miscopied(samples.split(text), damages.map(damage => damage.slip))
}

// In every note, the copy has just the letters that the text has.
fn expect_only_spaced(edition: Edition, index: Size) {
  for note in edition.notes {
    reading = reading_in(note, index)
    if reading.is_missing() { continue }
    expect not reading.is_incomplete
    expect all_letters(reading.words) == all_letters(note.lemma(edition.text.words))
  }
}

test "a copy that only spaces words differently has the text's letters in every note" (
  parts: Syllables,
  third: List<Damage>,
  fourth: List<Damage>,
) {
  (text, respaced) = spaced_two_ways(parts)
  edition = samples.edition(text, [text, respaced, damaged(text, third), damaged(respaced, fourth)])
  expect_only_spaced(edition, index: 1)

  // This panics if any copy can't be rebuilt, or a gap or an `ed.` is misplaced.
  _ = export.document(edition)
}

type Division { ours: Text, theirs: Text }

fn each_division() -> Division {
  (first, second) = each(
    ("never the less", "nevertheless"),
    ("for euer", "Forever,"),
    ("him ſelf", "himself"),
    ("an other", "a nother"),
    ("not with standing", "notwith-standing"),
    ("( well )", "(Well)"),
  )
  if each(false, true) {
    Division { ours: first, theirs: second }
  } else {
    Division { ours: second, theirs: first }
  }
}

type Neighbor = Slip where it is :kept | :respelled | :omitted | :added_after

test "spaced words share a note, whatever that copy and another have around them" (
  before: Neighbor,
  after: Neighbor,
  third: [Damage; 5],
) {
  division = each_division()
  text = "so pay {division.ours} much for it"
  source = "so {before.applied("pay")} {division.theirs} {after.applied("much")} for it"
  edition = samples.edition(text, [text, source, damaged(text, [Damage.kept] + third)])
  expect edition.notes.any(note => {
    note.lemma(edition.text.words).join(" ").contains(division.ours)
      and reading_in(note, 1).words.join(" ").contains(division.theirs)
  })
}

test "spaced words are shared words beside their own copy's gap" {
  Division { ours, theirs } = each_division()
  (text, source, lost) = each(
    ("so {ours} 1 2 end", "so {theirs} [missing] end", "1 2 ] [missing] (B)"),
    ("so 1 2 {ours} end", "so [missing] {theirs} end", "1 2 ] [missing] (B)"),
    ("so {ours} end", "so {theirs} [missing] end", "^ ] [missing] (B)"),
  )
  edition = samples.edition(text, [text, source])
  listed = samples.listed(edition, :wording) + samples.listed(edition, :accidentals)
  expect listed.size == 2 and listed.has("{ours} ] {theirs} (B)")
  expect listed.any(entry => entry.ends_with(lost))
}

test "spaced words are followed through one that agrees by chance" {
  expect_only_spaced(samples.edition("tototo to", ["to to toto"]), index: 0)
  expect_only_spaced(samples.edition("come to to day", ["come to today"]), index: 0)
}

test "spaced words share a note, though one of them also agrees with another of the copy's" {
  text = "so pay for euer much for it"
  edition = samples.edition(text, [text, "so Forever, for it", "so pay fore euer much it"])
  expect edition.notes.any(note => note.lemma(edition.text.words).join(" ").contains("for euer"))
}
