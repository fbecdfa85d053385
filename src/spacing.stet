// Finds the words that a copy only spaces differently, accidentals aside, as in "never the less"
// and "nevertheless". The search pairs single words, so it may have put these anywhere nearby.
import ./alignment { Alignment, Point }
import ./likeness
import ./slots { is_space }

// How many of the text's words away from a word of the copy's to look for its letters.
pub const reach = 4

// In a text that repeats itself, words could go on matching out of step to its very end.
const max_out_of_step = 40

// The text and the copy have the same letters from `start` up to `end`.
pub data Respacing { start: Point, end: Point }

// The slots that hold any of the words, on either side.
pub fn Respacing.slots(self, alignment: Alignment) -> (Size, Size) {
  (
    min(slots.of_word(@start.text), alignment.slot_of(@start.other)),
    max(slots.space_before(@end.text), alignment.slot_of(@end.other - 1) + 1),
  )
}

// Returns the fewest words on each side that are spelled the same when they're run together.
fn sizes_by(ours: [Text], theirs: [Text], spelled: fn(Str) -> Text) -> (Size, Size)? {
  var first = spelled(ours[0]), second = spelled(theirs[0]), sizes: (Size, Size) = (1, 1)
  if first.is_empty() or second.is_empty() { return none }
  while first != second {
    if second.starts_with(first) {
      first.add(spelled(try ours.get(sizes.0)))
      sizes.0 += 1
    } else if first.starts_with(second) {
      second.add(spelled(try theirs.get(sizes.1)))
      sizes.1 += 1
    } else {
      return none
    }
  }

  sizes
}

// Returns the next point where the text and the copy both end a word, if they have the same letters
// up to there. Punctuation is tried first, so that "well ;" is all of "well;".
fn next_common_end(text: [Text], alignment: Alignment, from: Point) -> Point? {
  witness = alignment.witness
  (ours, theirs) = (text[from.text..], witness.prose.words[from.other..])
  if ours.is_empty() or theirs.is_empty() { return none }

  // Every difference comes through here after each change, and most need no new Text.
  if ours[0] == theirs[0] { return Point { text: from.text + 1, other: from.other + 1 } }
  if likeness.first_letter(ours[0]) is some(first)
      and likeness.first_letter(theirs[0]) is some(second)
      and first != second {
    return none
  }

  sizes = sizes_by(ours, theirs, word => likeness.letters_and_punctuation(word))
    else sizes_by(ours, theirs, word => likeness.letters(word))
    else return none

  end = Point { text: from.text + sizes.0, other: from.other + sizes.1 }
  is_damaged = witness.gaps[from.other + 1..end.other].has(true)
    or (sizes != (1, 1) and witness.scraps[from.other..end.other].has(true))
  if is_damaged { none } else { end }
}

fn is_in_step(alignment: Alignment, point: Point) -> Bool {
  space = alignment.space_before(point.text)
  space.start <= point.other <= space.end
}

// Capitals are set aside, or a copy that's all in capitals would be searched at every word. This
// is inline because it runs for each word of each copy after every change.
inline fn agrees_at(text: [Text], alignment: Alignment, at: Size) -> Bool {
  word = alignment.paired_with(at) else return false
  alignment.witness.prose.words[word].equals_no_case_ascii(text[at])
}

fn is_one_word(start: Point, end: Point) -> Bool {
  end.text == start.text + 1 and end.other == start.other + 1
}

// Whether all of the words on one side agree where they stand, so that the match is only chance.
fn Respacing.is_accounted_for(self, text: [Text], alignment: Alignment) -> Bool {
  (every at in @start.text..@end.text { agrees_at(text, alignment, at) })
    or every word in @start.other..@end.other {
      slot = alignment.slot_of(word)
      not is_space(slot) and agrees_at(text, alignment, slots.word_at(slot))
    }
}

// Follows the letters until they're in step with the alignment. That may take in words that it has
// paired wrongly, such as the second "to" of "to to day" with the first word of "to today". If
// they never are, it's just the first words.
fn followed(text: [Text], alignment: Alignment, start: Point) -> Respacing? {
  first = Respacing { start, end: try next_common_end(text, alignment, start) }
  var end = first.end, is_respaced = not is_one_word(start, end)
  for _ in 0..max_out_of_step {
    if is_in_step(alignment, end) {
      return if is_respaced { Respacing { start, end } } else { none }
    }

    if alignment.witness.gaps[end.other] { break }
    next = next_common_end(text, alignment, end) else break
    if not is_one_word(end, next) { is_respaced = true }
    end = next
  }

  if is_one_word(start, first.end) or first.is_accounted_for(text, alignment) {
    none
  } else {
    first
  }
}

// Those that begin with the copy's word at this position.
pub fn starting_at(text: [Text], alignment: Alignment, word: Size) -> List<Respacing> {
  // The word may belong with any that the copy omits before it, but not deep in a missing page.
  home = slots.word_at(alignment.slot_of(word))
  omitted_from = if alignment.witness.gaps[word] {
    home
  } else {
    slots.word_at(alignment.cuts.partition_point(cut => cut < word))
  }

  var first = omitted_from, last = home
  while first > max(omitted_from - reach, 0) and not agrees_at(text, alignment, first - 1) {
    first -= 1
  }

  while last < min(home + reach, text.size) and not agrees_at(text, alignment, last) { last += 1 }

  var found = List<Respacing>()
  for at in first..=last {
    if followed(text, alignment, Point { text: at, other: word }) is some(respacing) {
      found.push(respacing)
    }
  }

  found
}

// Looks in each stretch between two words that agree, and at the word after it. They may overlap.
pub fn find(text: [Text], alignment: Alignment) -> List<Respacing> {
  var found = List<Respacing>(), start = Point { text: 0, other: 0 }
  for at in 0..=text.size {
    if at < text.size and not agrees_at(text, alignment, at) { continue }
    end = Point { text: at, other: alignment.space_before(at).end }
    if end != start {
      for word in start.other..min(end.other + 1, alignment.witness.prose.words.size) {
        found.append(starting_at(text, alignment, word))
      }
    }

    start = Point { text: at + 1, other: end.other + 1 }
  }

  found
}
