import random
import ./align
import ./alignment { Alignment }
import ./samples { Slip, printed }

fn aligned(text: Str, sources: [Text]) -> List<Alignment> {
  align.align_all(samples.split(text), samples.witnesses(sources))
}

test "of two cuts, both copies get the one that keeps more of the text's words" {
  text = "us water, good clean water for our children and our cattle"
  moved = "us good clean water water, for our children and our cattle"
  varied = moved.replace("children", "sheep")
  for alignment in aligned(text, each([moved, varied], [varied, moved])) {
    expect alignment.words_in(9, 10) == ["water"]
  }
}

test "copies aren't brought together by giving up what they share with the text" {
  (first, second) = each(
    ("we poor now", "we men now"),
    ("we poore now", "we menn now"),
    ("we now", "we rich men now"),
  )
  text = "we poor men now"
  together = aligned(text, [first, second])
  expect together[0].cuts == aligned(text, [first])[0].cuts
  expect together[1].cuts == aligned(text, [second])[0].cuts
}

// Returns the words with many moved, changed, dropped or lost, so that spans overlap.
fn jumbled(words: [Text], edit rng: random.Rng) -> List<Text> {
  var written = List<Text>()
  for chunk in words.chunks(4) {
    written.append(match rng.below(16) {
      0 | 1 => chunk[1..] + chunk[..1]
      2 | 3 => copy chunk[1..]
      4 => chunk + ["the"]
      5 => ["[missing]"]
      else => copy chunk
    })
  }

  written
}

test "no copy's gaps are moved, and identical copies stay so, whatever the others have" (
  seed: u64,
) {
  var rng = random.new(seed), sources = List<Text>()
  text = List.filled_by(120, _ => samples.spelling(rng.below(6)))
  ancestor = jumbled(text, edit rng)
  for _ in 0..4 { sources.push(jumbled(ancestor, edit rng).join(" ")) }

  together = aligned(text.join(" "), sources + sources)
  for index, source in sources {
    expect together[index].cuts == together[index + sources.size].cuts
    alone = aligned(text.join(" "), [source])[0]
    for slot in 0..alone.slot_count() {
      expect together[index].is_missing_at(slot) == alone.is_missing_at(slot)
    }
  }
}

test "copies that make the same skip are grouped, though one has a variant further on" {
  text = "so they said. The mill is dry and the well is shut to us"
  expect printed(text, [
    text,
    "so they said. The well is shut to us",
    "so they said. The well is shutt to us",
  ]) == ["1 mill … the ] om. (B,C)", "1 shut ] shutt (C)"]
}

test "copies that move a word past its like are grouped, though one has a variant further on" {
  text = "Give us water, good clean water for our children and our cattle before the harvest."
  moved = "Give us good clean water water, for our children and our cattle before the harvest."
  notes = printed(text, [text, moved, moved.replace("children", "sheep")])
  expect notes.filter(note => not note.ends_with("(B,C)")) == ["1 children ] sheep (C)"]
}

test "copies that move a phrase are grouped, though one has a variant further on" {
  text = "I say that it is so. A friend of a poor man will not lock up his water."
  moved = "I say that it friend of a is so. A poor man will not lock up his water."
  notes = printed(text, [text, moved, moved.replace("will", "shall")])
  expect notes.filter(note => not note.ends_with("(B,C)")) == ["1 will ] shall (C)"]
}

type MoveSize = Int where 1 <= it <= 8
type Edge = before | first_moved | last_moved | first_passed | last_passed | after

// Some words change places with the next ones. The word at one edge of that may be like the word at
// another, as "water," is like "water".
type Move { moved: MoveSize, passed: MoveSize, likeness: (Edge, Edge)? }

const move_start = 20

fn Move.end(self) -> Size { move_start + @moved + @passed }

fn Move.position(self, edge: Edge) -> Size {
  match edge {
    :before => move_start - 1
    :first_moved => move_start
    :last_moved => move_start + @moved - 1
    :first_passed => move_start + @moved
    :last_passed => @end() - 1
    :after => @end()
  }
}

// Returns the text, and a copy that makes the move.
fn Move.versions(self) -> (List<Text>, List<Text>) {
  var text = samples.rare_words(60, 1)
  if @likeness is some((edge, model)) { text[@position(edge)] = "{text[@position(model)]}," }
  middle = move_start + @moved
  (text, text[..move_start] + text[middle..@end()] + text[move_start..middle] + text[@end()..])
}

const single_slips: List<Slip> = [:respelled, :replaced, :omitted, :added_before]

fn with_slip(words: [Text], at: Size, slip: Slip) -> Text {
  samples.miscopied(words, List.filled(at, Slip.kept) + [slip])
}

// The copies are given in any order. Only one note, on the slip, may have more than one group.
fn expect_grouped(text: [Text], plain: Str, slipped: Str, order: u8) {
  var sources: List<Text> = [plain, plain]
  sources.insert(order % 3, slipped)
  expect samples.edition(text.join(" "), sources).notes.count(note => note.groups.size > 1) == 1
}

type Distance = Int where 2 <= it <= 6

test "copies that make one move are grouped, whatever one of them has nearby" (
  move: Move,
  distance: Distance,
  order: u8,
) {
  (text, moved) = move.versions()
  for at in [move_start - 1 - distance, move.end() - 1 + distance] {
    for slip in single_slips {
      expect_grouped(text, moved.join(" "), with_slip(moved, at, slip), order)
    }
  }
}

test "copies that make one move are grouped, whatever one has among the words that it passes" (
  moved: MoveSize,
  extra: MoveSize,
  place: u8,
  order: u8,
) {
  words = samples.rare_words(60, 1)
  (start, middle, end) = (20, 20 + moved, 20 + moved + (moved + extra + 1))
  other = words[..start] + words[middle..end] + words[start..middle] + words[end..]
  (text, plain, passed_from) = each((words[..], other[..], start), (other[..], words[..], middle))
  at = passed_from + 1 + place % (end - middle - 2)
  for slip in single_slips {
    expect_grouped(text, plain.join(" "), with_slip(plain, at, slip), order)
  }
}
