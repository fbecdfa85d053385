// Each copy is aligned by itself, so a variant nearby can tip one of two copies into another way of
// cutting the same move or skip. This gives them one cut, so that the notes can group them.
import ./alignment { cuts_of }
import ./matching { Step, Token }
import ./slots { is_space }
import ./stretches

// Two copies are compared a span at a time. Four words in which both follow the text end it, and
// with their spaces those take this many slots.
const margin = 8

// Where two copies differ, this is how far to look for the place where they agree again.
const max_variant_size = 8

// What it's worth, in the search's costs, for two copies to have one more word in the same slot. If
// it paid for an unpaired word, a copy could be made to omit a word and add it again beside it.
const worth_of_sharing = 2

// An Alignment that may still be changed.
pub data Draft { words: List<Token>, gaps: [Bool], cuts: List<Size> }

// The slots from `start` up to `end`, of which the first and the last are spaces.
type Span { start: Size, end: Size }

// A copy's words in a span, and its cuts there, which count from the first of those words.
type Part { words: [Token], cuts: List<Size> }

fn Part.at(self, slot: Size) -> [Token] { @words[@cuts[slot]..@cuts[slot + 1]] }

fn Draft.at(self, slot: Size) -> [Token] { @words[@cuts[slot]..@cuts[slot + 1]] }

fn Draft.touches_gap(self, start: Size, end: Size) -> Bool {
  @gaps[@cuts[start]..@cuts[end] + 1].has(true)
}

fn Draft.is_cut_as(self, other: Draft, span: Span) -> Bool {
  offset = @cuts[span.start] - other.cuts[span.start]
  every at in span.start..span.end + 1 { @cuts[at] - other.cuts[at] == offset }
}

// Returns none at a gap, so that nothing here can change where a copy is missing.
fn Draft.part(self, span: Span) -> Part? {
  if @touches_gap(span.start, span.end) { return none }
  first = @cuts[span.start]
  Part {
    words: @words[first..@cuts[span.end]],
    cuts: @cuts[span.start..span.end + 1].map(cut => cut - first),
  }
}

// The slots where the copy differs from the text, apart from those at a gap.
fn Draft.departures(self, text: [Token]) -> List<Size> {
  var found = List<Size>()
  for slot in 0..slots.count(text.size) {
    if @at(slot) != slots.text_at(text, slot) and not @touches_gap(slot, slot + 1) {
      found.push(slot)
    }
  }

  found
}

// Returns the spans that have departures of both copies.
fn shared_spans(first: [Size], second: [Size]) -> List<Span> {
  var spans = List<Span>(), i = 0, j = 0
  while i < first.size and j < second.size {
    (start, from_i, from_j) = (min(first[i], second[j]), i, j)
    var last = start
    loop {
      if first.get(i) is some(slot) and slot <= last + margin {
        (last, i) = (max(last, slot), i + 1)
      } else if second.get(j) is some(slot) and slot <= last + margin {
        (last, j) = (max(last, slot), j + 1)
      } else {
        break
      }
    }

    if i > from_i and j > from_j {
      spans.push(Span {
        start: slots.space_at_or_before(start),
        end: slots.space_at_or_after(last) + 1,
      })
    }
  }

  spans
}

// Returns the fewest words to pass on each side, so that the next two are the same again. If that's
// too many, it's all but the words that both end with.
fn variant_sizes(model: [Token], other: [Token]) -> (Size, Size) {
  for size in 1..=max_variant_size {
    for shorter in reverse 0..=size {
      for (ours, theirs) in [(size, shorter), (shorter, size)] {
        if ours <= model.size
            and theirs <= other.size
            and model[ours..].first_items(2) == other[theirs..].first_items(2) {
          return (ours, theirs)
        }
      }
    }
  }

  var ours = model.size, theirs = other.size
  while ours > 0 and theirs > 0 and model[ours - 1] == other[theirs - 1] {
    (ours, theirs) = (ours - 1, theirs - 1)
  }

  (ours, theirs)
}

// Pairs one copy's words with another's, if fewer than `limit` differ. The search would be
// too slow for every pair of copies, but this soon gives up.
fn steps_between(model: [Token], other: [Token], limit: Int) -> List<Step>? {
  var steps = List<Step>(), i = 0, j = 0, apart = 0
  while i < model.size or j < other.size {
    is_same = model.get(i) == other.get(j)
    (ours, theirs) = if is_same { (1, 1) } else { variant_sizes(model[i..], other[j..]) }
    paired = min(ours, theirs)
    apart += max(ours, theirs) - paired
    for at in 0..paired {
      if model[i + at] != other[j + at] { apart += 1 }
    }

    if apart >= limit { return none }
    steps.grow_by(paired, :pair)
    steps.grow_by(ours - paired, :text_only)
    steps.grow_by(theirs - paired, :copy_only)
    (i, j) = (i + ours, j + theirs)
  }

  steps
}

fn searched(text: [Token], words: [Token]) -> List<Step> {
  if words.is_empty() { return List.filled(text.size, Step.text_only) }
  stretches.steps_through(text, words, gaps: List.filled(words.size + 1, false), pinned: [])
}

// Puts each word in the slot where the model has it, or has a variant of it. Words that the model
// lacks are searched for among those that it omits there.
fn Part.cut_like(self, model: Part, text: [Token], limit: Int) -> Part? {
  // The slots of this one are the model's words and spaces, and not the text's.
  on_model = Part { words: @words, cuts: cuts_of(try steps_between(model.words, @words, limit)) }
  var steps = List<Step>(), placed = 0
  for slot in 0..slots.count(text.size) {
    for at in model.cuts[slot]..model.cuts[slot + 1] {
      steps.append(searched(text[placed..slots.word_at(slot)], on_model.at(slots.space_before(at))))
      placed = slots.word_at(slot + 1)
      if not on_model.at(slots.of_word(at)).is_empty() {
        steps.push(if is_space(slot) { :copy_only } else { :pair })
      } else if not is_space(slot) {
        steps.push(:text_only)
      }
    }
  }

  steps.append(searched(text[placed..], on_model.at(slots.space_before(model.words.size))))
  Part { words: @words, cuts: cuts_of(steps) }
}

// What the search would charge for this cut.
fn Part.cost(self, text: [Token]) -> Int {
  var total = 0
  for slot in 0..slots.count(text.size) {
    size = @at(slot).size
    if size != (if is_space(slot) { 0 } else { 1 }) {
      // An omission is one run with that of the word before, if there's nothing between them.
      goes_on = size == 0 and slot > 1 and @cuts[slot - 2] == @cuts[slot]
      total += max(size, 1) * matching.unpaired_cost + if goes_on { 0 } else { matching.run_cost }
    } else if size == 1 {
      total += matching.pair_cost(text, @words, slots.word_at(slot), @cuts[slot])
    }
  }

  total
}

// Counts the words in which two copies agree with the text, differ from it together, and differ
// from each other. `variants` is how many separate places those last are in.
type Comparison { agreed: Int = 0, grouped: Int = 0, apart: Int = 0, variants: Int = 0 }

fn compare(text: [Token], first: Part, second: Part) -> Comparison {
  var counts = Comparison {}, was_apart = false
  for slot in 0..slots.count(text.size) {
    (ours, theirs, wording) = (first.at(slot), second.at(slot), slots.text_at(text, slot))
    if ours != theirs {
      counts.apart += max(ours.size, theirs.size)
      if not was_apart { counts.variants += 1 }
    } else if ours != wording {
      counts.grouped += max(ours.size, wording.size)
    } else {
      counts.agreed += wording.size
    }

    if ours != theirs or not ours.is_empty() { was_apart = ours != theirs }
  }

  counts
}

// How much more a new cut may cost than the one that the search found. Among several variants, what
// the copies share is too likely to be chance.
fn allowance(before: Comparison, after: Comparison) -> Int {
  if after.variants > 1 { return 0 }
  worth_of_sharing * (after.grouped + after.agreed - before.grouped - before.agreed)
}

// Cuts one of the two like the other, if that groups more words and costs little more. Returns that
// one's position in `parts`, and its new cuts.
fn best_recut(text: [Token], parts: [Part; 2]) -> (Size, List<Size>)? {
  before = compare(text, parts[0], parts[1])
  var best: (Size, List<Size>)? = none, least = (before.apart, Int.min_value())
  for follower in [1, 0] {
    model = parts[1 - follower]
    recut = parts[follower].cut_like(model, text, limit: before.apart) else continue
    after = compare(text, model, recut)
    extra_cost = recut.cost(text) - parts[follower].cost(text)
    if after.grouped <= before.grouped or extra_cost > allowance(before, after) { continue }
    if (after.apart, extra_cost) < least {
      (best, least) = ((follower, recut.cuts), (after.apart, extra_cost))
    }
  }

  best
}

fn reconcile_span(text: [Token], edit drafts: [Draft], first: Size, second: Size, span: Span) {
  if drafts[first].is_cut_as(drafts[second], span) { return }
  parts = [drafts[first].part(span) else return, drafts[second].part(span) else return]
  (follower, cuts) = best_recut(slots.text_in(text, span.start, span.end), parts) else return

  // Copies that have the same words and cuts here change together, so that they stay grouped.
  is_alike = drafts.map(draft => draft.part(span) == parts[follower])
  for index, edit draft in drafts {
    if not is_alike[index] { continue }
    for at, cut in cuts { draft.cuts[span.start + at] = draft.cuts[span.start] + cut }
  }
}

pub fn reconcile(text: [Token], edit drafts: [Draft]) {
  // These aren't found again after a new cut, which is slow and seldom changes the spans.
  departures = drafts.map(draft => draft.departures(text))
  for second in 0..drafts.size {
    for first in 0..second {
      for span in shared_spans(departures[first], departures[second]) {
        reconcile_span(text, edit drafts, first, second, span)
      }
    }
  }
}
