// How far a gap reaches, and what becomes of the scraps at its edges. Both show in the notes, and
// in the words that a new base keeps.
import ./editors { collating, in_accidentals, in_notes, pair_next, rebased_on, shown }
import ./prose { Prose }
import ./samples { Picks, pair_rows, river, torn_river, unlike }

test "a respelling beside a gap is a variant, but an unlike word there is a fragment" {
  a = "The poore walk two miles to the river."
  expect in_notes(collating([a, "The poor [missing] to the river."]))
    == ["poore ] poor (B)", "walk two miles ] [missing] (B)"]

  var editor = collating([a, "The poore ride [missing] to the river."])
  expect in_notes(editor) == ["poore ^ ] ride frag. (B)", "walk two miles ] [missing] (B)"]
  expect editor.change_base(1) and shown(editor) == "The poore ride walk two miles to the river."
}

test "a paired spelling plays no part beside a gap" {
  var editor = collating([
    "Fill the pail and then carry the pail to the river.",
    "Fill the pale and then carry the pale [missing] river.",
  ])
  expect pair_next(edit editor, 1) is :paired(_) and pair_rows(editor.edition) == ["pail = pale"]
  expect in_accidentals(editor) == ["pail #1 ] pale (B)"]
  expect in_notes(editor) == ["the #2 ^ ] pale frag. (B)", "pail to the ] [missing] (B)"]
}

test "a word that's much alike stays a variant beside a gap" {
  (ours, theirs) = each(("poore", "poor"), ("yeares", "Years,"), ("vp", "up"), ("ſo", "So;"))
  expect rebased_on("we say {ours} 1 2 3 and go", "we say {theirs} [missing] and go")
    == "we say {theirs} 1 2 3 and go"
  expect rebased_on("we say 1 2 3 {ours} and go", "we say [missing] {theirs} and go")
    == "we say 1 2 3 {theirs} and go"
}

test "a variant beyond the nearest shared word stays one" {
  text = "The poore walk two miles to the river."
  expect rebased_on(text, "The rich walk [missing] to a river.")
    == "The rich walk two miles to a river."
  expect rebased_on(text, "The rich walke very far [missing] river.")
    == "The rich walke very far two miles to the river."
  expect rebased_on(text, "The [missing] far off mile unto the river.")
    == "The poore walk two far off mile unto the river."
}

test "a shared word isn't given up for one across the gap that only looks like it to the search" {
  expect rebased_on("so the end", "so the old ,[missing] pail end") == "so the old pail end"
  expect rebased_on("so the end", "so pail [missing], old the end") == "so pail old the end"
}

test "where two copies are damaged together, a new base keeps the words that survive in each" {
  var editor = collating([
    "Neighbours, [missing] yeares since the well was shut up.",
    "Neighbours, it is now seven [missing] the well was shut up.",
  ])
  expect in_notes(editor) == [
    "Neighbours, ^ ] ed. | [missing] (A) | it is now seven frag. (B)",
    "yeares since ] [missing] (B)",
  ]
  expect editor.change_base(1)
  expect shown(editor) == "Neighbours, it is now seven yeares since the well was shut up."
}

test "whatever a copy has beside its gap, the text keeps the lost words and gains the copy's" (
  seed: u64,
  before_gap: Picks,
  lost: Picks,
  after_gap: Picks,
) {
  around = samples.rare_words(12, seed)
  (head, tail) = (around[..each(0, 1, 6)], around[each(6, 11, 12)..])
  (first, last) = (unlike(before_gap), unlike(after_gap))
  kept = unlike(lost).filter(word => not (first + last).has(word))
  source = (head + first + ["[missing]"] + last + tail).join(" ")
  expect rebased_on((head + kept + tail).join(" "), source)
    == (head + first + kept + last + tail).join(" ")
}

// Goes from the text's word at `start` to the first that the copy isn't missing.
fn expect_shared(text: [Text], base: Alignment, start: Int, direction: Int) {
  var at = start
  while 0 <= at < text.size and base.is_missing_at(2 * at + 1) { at += direction }
  if 0 <= at < text.size {
    expect base.words_in(2 * at + 1, 2 * at + 2) == text[at..at + 1]
  }
}

test "on each side of any gap, the first word that isn't missing is one that the copy has" (
  picks: List<u8>,
  first: List<Picks>,
  second: List<Picks>,
) {
  text = unlike(picks)
  sources = [first, second].map(pages => {
    pages.map(page => unlike(page).join(" ")).join(" [missing] ")
  })

  for base in samples.edition(text.join(" "), sources).alignments {
    for at in 0..=text.size {
      if not base.is_missing_at(2 * at) { continue }
      expect_shared(text, base, start: at - 1, direction: -1)
      expect_shared(text, base, start: at, direction: 1)
    }
  }
}

test "a scrap is a fragment, which is neither paired nor taken from a new base" {
  (damaged, notes) = each(
    ("[word missing],", "river, ] [missing] (B); river, ^ ] , frag. (B)"),
    ("ri[missing]", "the ^ ] ri frag. (B); river, ] [missing] (B)"),
    ("rive[missing]", "the ^ ] rive frag. (B); river, ] [missing] (B)"),
    (`"[missing]"`, `the ^ ] " frag. (B); river, ] [missing] (B); river, ^ ] " frag. (B)`),
  )
  var editor = collating([river, river.replace("river,", damaged)])
  expect in_notes(editor).join("; ") == notes
  expect pair_next(edit editor, 1) == :is_fragment
  expect not editor.change_base(1) and shown(editor) == river
}

test "a scrap can be adopted, and then stands beside the lost word" {
  var editor = collating([river, torn_river])
  editor.move(:next_note)
  expect editor.adopt(1) == :adopted
  expect shown(editor) == "They walk to the ri river, or pay a penny."
  expect in_notes(editor) == ["ri ] om. (A)", "river, ] [missing] (B)"]
  expect editor.undo() and shown(editor) == river
}

test "the text starts with the first copy's scrap, and a new base never brings that back" {
  var editor = collating([torn_river, river])
  expect shown(editor) == "They walk to the ri or pay a penny."
  expect in_notes(editor) == ["ri ] river, (B)", "ri ^ ] [missing] (A)"]
  expect editor.change_base(1) and shown(editor) == river
  expect not editor.change_base(0) and shown(editor) == river
}

test "spare brackets around a mark are scraps" {
  var editor = collating([river, river.replace("river,", "[[missing]]")])
  expect in_notes(editor)
    == ["the ^ ] [ frag. (B)", "river, ] [missing] (B)", `river, ^ ] \] frag. (B)`]
  expect not editor.change_base(1) and shown(editor) == river
}

test "[illegible] is a word, and marks no gap" {
  expect in_notes(collating([river, river.replace("river,", "[illegible]")]))
    == ["river, ] [illegible] (B)"]
}

test "a scrap that the text has exactly is no fragment" {
  expect in_notes(collating([river, "They walk to the river,[missing] a penny."]))
    == ["or pay ] [missing] (B)"]
}

test "a scrap that the text has exactly is a shared word" {
  expect rebased_on("to the old river, or pay", "to the new river,[missing] pay")
    == "to the new river, or pay"
  expect rebased_on("so 1 2 3 4 5 6 and they walk home now", "so and they walk home[missing]")
    == "so and they walk home now"
}

test "a scrap isn't taken for a whole word nearby" {
  (text, source) = each(
    ("go to another a mile off", "go to a[missing] off"),
    ("set in innumerable ways", "set in in[missing] ways"),
    ("we begin in the yard", "we [missing]in in the yard"),
  )
  expect rebased_on(text, source) == text
}

// Many of these are the beginning or the end of another.
const nested_words: List<Text> = ["a", "another", "idea", "in", "inn,", "begin", "\n\nIn", `"Tis"`]

type Passage = List<u8> where 1 <= it.size <= 24

test "a copy that's only torn, between any two letters, changes nothing in its own text" (
  picks: Passage,
  start: u8,
  size: u8,
) {
  text = picks.map(pick => nested_words[pick % nested_words.size]).join(" ")
  from = start % text.size
  source = "{text[..from]}[missing]{text[from + size % (text.size - from + 1)..]}"
  expect rebased_on(text, source) == Prose.parse(text).paragraphs().join(" / ")
}
