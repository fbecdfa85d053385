// Decides what a copy has at the edges of its gaps. The search may take a word there for a variant
// of one that's really lost, and a new base would then drop the text's word. So each gap is made to
// reach the nearest shared word on either side, whatever the search has paired on the way.
//
//     text   The poore        walk two miles   to the river.
//     copy   The poore  ride  [missing]        to the river.
//
// Here "poore" and "to" are shared, "walk two miles" are lost, and "ride" is a fragment.
import ./alignment { Alignment, Point, Range }
import ./likeness
import ./spacing { Respacing }
import ./transcription { Transcription }

// A side of a gap, and the direction that leads from there towards it.
table Side | inward: Int {
  before   | 1
  after    | -1
}

fn outermost(words: Range, side: Side) -> Size {
  if side is :before { words.start } else { words.end - 1 }
}

// A gap's place among the copy's words. Those from `first` up to `last` touch no other gap.
type Gap { first: Size, at: Size, last: Size }

fn gaps_of(witness: Transcription) -> List<Gap> {
  var found = List<Gap>()
  for at, is_gap in witness.gaps {
    if not is_gap { continue }
    var gap = Gap { first: 0, at, last: witness.prose.words.size }
    if not found.is_empty() {
      edit previous = found[found.size - 1]
      (previous.last, gap.first) = (at - 1, previous.at + 1)
    }

    found.push(gap)
  }

  found
}

// An alignment whose gaps are being widened, from the first to the last.
type Widening {
  text: [Text],
  searched: read Alignment,
  // The copy's words in the space before each of the text's words, and in the one after the last.
  // A word that's left between two spaces is paired with the text's word there.
  spaces: List<Range>,
  // The earlier gaps have dealt with this many of the text's words, and the next leaves them alone.
  settled: Size = 0,
}

// Puts the copy's words from `start` up to `end`, which are one or none, against the text's word.
fn Widening.set_against(edit self, at: Size, start: Size, end: Size) {
  @spaces[at].end = start
  @spaces[at + 1].start = end
}

// Whether the copy's word is the text's, spelled the same or much alike. A scrap has to be exactly
// the same.
fn Widening.is_same_word(self, pair: Point) -> Bool {
  (ours, theirs) = (@text[pair.text], @searched.witness.prose.words[pair.other])
  if @searched.witness.scraps[pair.other] { return ours == theirs }
  likeness.are_much_alike(ours, theirs)
}

fn Widening.is_shared(self, at: Size) -> Bool {
  @searched.paired_with(at) is some(other) and @is_same_word(Point { text: at, other })
}

// The text's words from the gap up to the nearest shared word on either side, or the next gap.
fn Widening.reach(self, gap: Gap) -> Range {
  var start = @spaces.partition_point(space => space.end < gap.at), end = start
  while start > @settled and @spaces[start].start >= gap.first and not @is_shared(start - 1) {
    start -= 1
  }

  while end < @text.size and @spaces[end].end <= gap.last and not @is_shared(end) { end += 1 }
  Range { start, end }
}

// Those that lie within the copy's words from `start` up to `end`. Where two begin or end with the
// same word, the first is the nearer to where the search put it.
fn Widening.respacings(self, start: Size, end: Size) -> List<Respacing> {
  var found = List<Respacing>()
  for word in start..end { found.append(spacing.starting_at(@text, @searched, word)) }
  found.filter(respacing => respacing.end.other <= end).sorted_by(respacing => {
    (from, to) = respacing.slots(@searched)
    to - from
  })
}

// The nearest one that ends between the gap and the shared word before the `lost` words.
fn Widening.respacing_before(self, gap: Gap, lost: Range) -> Respacing? {
  edge = @spaces[lost.start].start
  @respacings(max(edge - spacing.reach, gap.first), gap.at)
    .filter(found => {
      found.end.other >= edge and @settled <= found.start.text and found.end.text <= lost.end
    })
    .min_by(found => gap.at - found.end.other)
}

// The nearest one that starts between the gap and the shared word after them.
fn Widening.respacing_after(self, gap: Gap, lost: Range) -> Respacing? {
  edge = @spaces[lost.end].end
  @respacings(gap.at, min(edge + 1 + spacing.reach, gap.last))
    .filter(found => found.start.other <= edge and lost.start <= found.start.text)
    .min_by(found => found.start.other - gap.at)
}

// The search may have put some of the respaced words further out, before or after the text's. This
// takes them away from there, so that the copy's words stay in order once they've been placed.
fn Widening.gather(edit self, respacing: Respacing) {
  Respacing { start, end } = respacing
  for at in reverse 0..=start.text {
    if @spaces[at].end <= start.other { break }
    @spaces[at] = Range { start: min(@spaces[at].start, start.other), end: start.other }
  }

  for at in end.text..@spaces.size {
    if @spaces[at].start >= end.other { break }
    @spaces[at] = Range { start: end.other, end: max(@spaces[at].end, end.other) }
  }
}

// Where the copy's respaced words are divided, before the text's word at this position.
fn cut_before(at: Size, respacing: Respacing, side: Side) -> Size {
  Respacing { start, end } = respacing
  match side {
    :before => max(end.other - (end.text - at), start.other)
    :after => min(start.other + (at - start.text), end.other)
  }
}

// Pairs the words from the end that faces the gap, so that any which are left over don't touch it.
fn Widening.place(edit self, respacing: Respacing, side: Side) {
  @gather(respacing)
  for at in respacing.start.text..respacing.end.text {
    @set_against(at, cut_before(at, respacing, side), cut_before(at + 1, respacing, side))
  }
}

// Whether the copy's word is the text's, or is a variant with a shared word next, towards the gap.
// The text and the copy both have `room` words left to pair.
fn Widening.belongs(self, pair: Point, side: Side, room: Int) -> Bool {
  if @is_same_word(pair) { return true }
  touches_gap = @searched.witness.gaps[pair.other..pair.other + 2].has(true)
  room > 1
    and not touches_gap
    and @is_same_word(Point { text: pair.text + side.inward, other: pair.other + side.inward })
}

// The search may have left a shared word in the fragment on this side, since that cost no more.
// Such a word is paired with the outermost of the `lost` words, which is then no longer one.
fn Widening.pair_outermost(edit self, edit lost: Range, side: Side) {
  loop {
    fragment = @spaces[if side is :before { lost.start } else { lost.end }]
    room = min(lost.size(), fragment.size())
    if room <= 0 { return }
    pair = Point { text: outermost(lost, side), other: outermost(fragment, side) }
    if not @belongs(pair, side, room) { return }
    @set_against(pair.text, pair.other, pair.other + 1)
    if side is :before { lost.start += 1 } else { lost.end -= 1 }
  }
}

// Words that are only spaced differently are shared too, and may be nearer than any other. This
// takes those out of the `lost` words, and settles all that the gap has reached.
fn Widening.stop_at_respacings(edit self, gap: Gap, edit lost: Range) {
  if @respacing_before(gap, lost) is some(nearest) {
    @place(nearest, :before)
    lost.start = nearest.end.text
  }

  @settled = lost.end
  if @respacing_after(gap, lost) is some(nearest) {
    @place(nearest, :after)
    (lost.end, @settled) = (nearest.start.text, nearest.end.text)
  }
}

// With nothing against them, the text's words are missing. The copy's fall in the spaces on either
// side, where they're fragments.
fn Widening.make_missing(edit self, gap: Gap, lost: Range) {
  for at in lost.start..lost.end { @set_against(at, gap.at, gap.at) }
}

fn Widening.widen(edit self, gap: Gap) {
  var lost = @reach(gap)
  @stop_at_respacings(gap, edit lost)
  @make_missing(gap, lost)
  for side in Side.all { @pair_outermost(edit lost, side) }
}

// Returns cuts in which each gap reaches to the nearest shared word on either side.
pub fn widen_gaps(text: [Text], searched: Alignment) -> List<Size> {
  spaces = List.filled_by(text.size + 1, at => searched.space_before(at))
  var widening = Widening { text, searched, spaces }
  for gap in gaps_of(searched.witness) { widening.widen(gap) }

  var cuts = List<Size>()
  cuts.reserve(searched.cuts.size)
  for space in widening.spaces { cuts.extend([space.start, space.end]) }
  cuts
}
