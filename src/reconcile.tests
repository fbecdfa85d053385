import random
import ./align
import ./alignment { Alignment }
import ./samples

fn aligned(text: Str, sources: [Text]) -> List<Alignment> {
  align.align_all(samples.split(text), samples.witnesses(sources))
}

test "of two cuts, both copies get the one that keeps more of the text's words" {
  text = "us water, good clean water for our children and our cattle"
  moved = "us good clean water water, for our children and our cattle"
  varied = moved.replace("children", "sheep")
  for alignment in aligned(text, each([moved, varied], [varied, moved])) {
    expect alignment.words_in(9, 10) == ["water"]
  }
}

test "copies aren't brought together by giving up what they share with the text" {
  (first, second) = each(
    ("we poor now", "we men now"),
    ("we poore now", "we menn now"),
    ("we now", "we rich men now"),
  )
  text = "we poor men now"
  together = aligned(text, [first, second])
  expect together[0].cuts == aligned(text, [first])[0].cuts
  expect together[1].cuts == aligned(text, [second])[0].cuts
}

// Returns the words with many moved, changed, dropped or lost, so that spans overlap.
fn jumbled(words: [Text], edit rng: random.Rng) -> List<Text> {
  var written = List<Text>()
  for chunk in words.chunks(4) {
    written.append(match rng.below(16) {
      0 | 1 => chunk[1..] + chunk[..1]
      2 | 3 => copy chunk[1..]
      4 => chunk + ["the"]
      5 => ["[missing]"]
      else => copy chunk
    })
  }

  written
}

test "no copy's gaps are moved, and identical copies stay so, whatever the others have" (
  seed: u64,
) {
  var rng = random.new(seed), sources = List<Text>()
  text = List.filled_by(120, _ => samples.spelling(rng.below(6)))
  ancestor = jumbled(text, edit rng)
  for _ in 0..4 { sources.push(jumbled(ancestor, edit rng).join(" ")) }

  together = aligned(text.join(" "), sources + sources)
  for index, source in sources {
    expect together[index].cuts == together[index + sources.size].cuts
    alone = aligned(text.join(" "), [source])[0]
    for slot in 0..alone.slot_count() {
      expect together[index].is_missing_at(slot) == alone.is_missing_at(slot)
    }
  }
}
