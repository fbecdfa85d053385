import ./samples

// Returns what the caret is on after each motion.
fn path(edition: Edition, motions: [Motion]) -> Text {
  var slot = settled(edition, 0), seen = List<Text>()
  for motion in motions {
    slot = moved(edition, slot, motion)
    seen.push(stop_at(edition, slot).shown)
  }

  seen.join(" ")
}

test "the caret stops at words, additions and gaps" {
  edition = samples.edition("a b c", ["a x b c", "a b c [missing]"])
  expect path(edition, [:left, :right, :right, :right, :right, :right, :left]) == "a ^ b c ^ ^ c"
}

test "the caret keeps near its column from line to line" {
  text = "one two three\n\nelephant four\n\nfive"
  motions: [Motion; 7] = [
    :line_end,
    :lines(1),
    :lines(9),
    :lines(-1),
    :text_end,
    :text_start,
    :lines(-1),
  ]
  expect path(samples.edition(text, [text]), motions) == "three elephant five elephant five one one"
}

test "the caret jumps between disputes, and past what's only missing" {
  edition = samples.edition("a b c d e f g h", ["a x y d e f g z", "a b c d [missing] g h"])
  expect path(edition, [:next_note, :next_note, :next_note, :previous_note, :previous_note])
    == "b h h b b"
}

test "a jump to wording passes over accidentals" {
  text = "The poore walk to the Well, and pay a penny."
  edition = samples.edition(text, [text, "The poor walk to the well and pay a shilling."])
  expect path(edition, [:next_wording, :next_wording, :next_wording, :previous_wording])
    == "poore penny. penny. poore"
  expect path(edition, [:next_note, :next_note, :next_note]) == "poore Well, penny."
}

test "a jump to wording passes over what's missing, and stops for ed. only if that's in NOTES" {
  edition = samples.edition("So the poore walk; two far miles", [
    "So the poore walk two [missing] miles",
    "So the Poore walk two [missing] miles",
    "So the [missing] walk two [missing] miles",
  ])
  expect path(edition, [:next_wording, :previous_wording]) == "far far"
}

type Key = Int where 0 <= it <= 11

test "the caret is always at a stop" (
  text: List<samples.Piece>,
  copies: samples.Copies,
  keys: List<Key>,
) {
  edition = samples.edition(samples.source(text), samples.sources(copies))
  motions: [Motion; 12] = [
    :left,
    :right,
    :lines(1),
    :lines(-1),
    :line_start,
    :line_end,
    :text_start,
    :text_end,
    :next_note,
    :previous_note,
    :next_wording,
    :previous_wording,
  ]
  var slot = settled(edition, 0)
  for key in keys {
    slot = moved(edition, slot, motions[key])
    expect stop_at(edition, slot).slot == slot
  }
}

test "a search goes forward and round, and ignores case and accents" {
  edition = samples.edition("The café, the cat", ["The"])
  expect find(edition, 1, "THE") == 5 and find(edition, 5, "the") == 1
  expect find(edition, 5, "the cafe") == 1 and find(edition, 1, "cat the") is none
  expect find(samples.edition("", ["a"]), 0, "a") is none
}
