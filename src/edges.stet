// Decides what a copy has at the edges of its gaps. The search may take a word there for a variant
// of one that's really lost, and a new base would then drop the text's word.
import ./alignment { Alignment, Point }
import ./likeness
import ./spacing { Respacing }
import ./transcription { Transcription }

// Whether the copy's word at this position is the text's, spelled the same or much alike. A scrap
// has to be exactly the same.
fn stands_for(witness: Transcription, at: Size, ours: Str) -> Bool {
  theirs = witness.prose.words[at]
  if witness.scraps[at] { ours == theirs } else { likeness.are_much_alike(ours, theirs) }
}

fn is_shared(text: [Text], searched: Alignment, at: Size) -> Bool {
  (from, to) = (searched.cuts[2 * at + 1], searched.cuts[2 * at + 2])
  from < to and stands_for(searched.witness, from, text[at])
}

// Those that lie within the copy's words from `start` up to `end`. Where two begin or end with the
// same word, the first is the nearer to where the search put it.
fn respacings(text: [Text], searched: Alignment, start: Size, end: Size) -> List<Respacing> {
  var found = List<Respacing>()
  for word in start..end { found.append(spacing.starting_at(text, searched, word)) }
  found.filter(respacing => respacing.end.other <= end).sorted_by(respacing => {
    (from, to) = respacing.slots(searched)
    to - from
  })
}

// Pairs the words from the end that faces the gap, so that any which are left over don't touch it.
fn place(edit cuts: [Size], respacing: Respacing, is_before_gap: Bool) {
  Respacing { start, end } = respacing
  for at in start.text..=end.text {
    cut = if is_before_gap {
      max(end.other - (end.text - at), start.other)
    } else {
      min(start.other + (at - start.text), end.other)
    }

    if at > start.text { cuts[2 * at] = cut }
    if at < end.text { cuts[2 * at + 1] = cut }
  }

  for at in reverse 0..=2 * start.text {
    if cuts[at] <= start.other { break }
    cuts[at] = start.other
  }

  for at in 2 * end.text + 1..cuts.size {
    if cuts[at] >= end.other { break }
    cuts[at] = end.other
  }
}

// A gap's place among the copy's words. Those from `first` up to `last` touch no other gap.
type Gap { first: Size, at: Size, last: Size }

fn gaps_of(witness: Transcription) -> List<Gap> {
  var found = List<Gap>()
  for at, is_gap in witness.gaps {
    if not is_gap { continue }
    var gap = Gap { first: 0, at, last: witness.prose.words.size }
    if not found.is_empty() {
      edit previous = found[found.size - 1]
      (previous.last, gap.first) = (at - 1, previous.at + 1)
    }

    found.push(gap)
  }

  found
}

// Whether the copy's word is the text's, or is a variant with a shared word next, towards the gap.
// Both sides have `room` words left to pair.
fn belongs(text: [Text], witness: Transcription, pair: Point, inward: Int, room: Int) -> Bool {
  stands_for(witness, pair.other, text[pair.text])
    or (room > 1
      and not witness.gaps[pair.other..pair.other + 2].has(true)
      and stands_for(witness, pair.other + inward, text[pair.text + inward]))
}

// The text's words from `start` up to `end` are missing. The search may have left a shared word in
// the fragment at either end of them, since that cost no more.
fn pair_outermost(edit cuts: [Size], text: [Text], witness: Transcription, start: Size, end: Size) {
  var first = start, last = end
  while first < last and cuts[2 * first] < cuts[2 * first + 1] {
    word = cuts[2 * first]
    room = min(last - first, cuts[2 * first + 1] - word)
    if not belongs(text, witness, Point { text: first, other: word }, inward: 1, room: room) {
      break
    }

    cuts[2 * first + 1] = word
    cuts[2 * first + 2] = word + 1
    first += 1
  }

  while first < last and cuts[2 * last] < cuts[2 * last + 1] {
    word = cuts[2 * last + 1] - 1
    room = min(last - first, word + 1 - cuts[2 * last])
    if not belongs(text, witness, Point { text: last - 1, other: word }, inward: -1, room: room) {
      break
    }

    cuts[2 * last - 1] = word
    cuts[2 * last] = word + 1
    last -= 1
  }
}

// Makes the text's words missing up to the nearest shared word on either side, or the next gap.
// Those before `settled` are left as they are. Returns what the next gap has to leave.
fn widen(edit cuts: [Size], text: [Text], searched: Alignment, gap: Gap, settled: Size) -> Size {
  var start = cuts.partition_point(cut => cut < gap.at) / 2, end = start
  while start > settled
      and cuts[2 * start] >= gap.first
      and not is_shared(text, searched, start - 1) {
    start -= 1
  }

  while end < text.size and cuts[2 * end + 1] <= gap.last and not is_shared(text, searched, end) {
    end += 1
  }

  // Words that are only spaced differently are shared too, and may be nearer.
  (from, to) = (cuts[2 * start], cuts[2 * end + 1])
  before = respacings(text, searched, max(from - spacing.reach, gap.first), gap.at).filter(
    found => found.end.other >= from and settled <= found.start.text and found.end.text <= end
  )
  if before.min_by(found => gap.at - found.end.other) is some(nearest) {
    place(edit cuts, nearest, is_before_gap: true)
    start = nearest.end.text
  }

  var last_shared = end
  after = respacings(text, searched, gap.at, min(to + 1 + spacing.reach, gap.last))
    .filter(found => found.start.other <= to and start <= found.start.text)
  if after.min_by(found => found.start.other - gap.at) is some(nearest) {
    place(edit cuts, nearest, is_before_gap: false)
    (end, last_shared) = (nearest.start.text, nearest.end.text)
  }

  for at in 2 * start + 1..=2 * end { cuts[at] = gap.at }
  pair_outermost(edit cuts, text, searched.witness, start, end)
  last_shared
}

// Returns cuts in which each gap reaches to the nearest shared word on either side. The text's
// words on the way are missing, and the copy's fall in the spaces, where they're fragments.
pub fn widen_gaps(text: [Text], searched: Alignment) -> List<Size> {
  var cuts = copy searched.cuts, settled = 0
  for gap in gaps_of(searched.witness) { settled = widen(edit cuts, text, searched, gap, settled) }
  cuts
}
