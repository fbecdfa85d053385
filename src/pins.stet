// Finds the phrases that occur once in the text and once in a copy, and so tie the two together.
import diff
import ./matching { Token }

pub const phrase_size = 4

// Pins are in one run if they're this near, in words. Up to `max_link`, they are if a third of the
// words between them match, as in a copy that's much revised.
const near_link = 16
const max_link = 300

// A run of this many words is never taken for a coincidence.
const sure_run_size = 40

// A word of the text's and one of the copy's, which are to be paired without a search. It's usually
// the first word of a shared phrase.
pub data Pin { text: Size, other: Size }

// Returns where each phrase begins, or none for one that's repeated, in order of position. Capitals
// and punctuation are ignored, since one transcriber may differ in them throughout.
pub fn phrases(tokens: [Token]) -> Map<u64, Size?> {
  var found = Map<u64, Size?>()
  for end in phrase_size..=tokens.size {
    start = end - phrase_size
    var hash: u64 = 0
    for token in tokens[start..end] { hash = matching.mix(hash, token.shape) }
    found[hash] = if found.has(hash) { none } else { start }
  }

  found
}

// Returns pins that are in order on both sides, so a passage that was moved gets none.
pub fn shared_phrases(text_phrases: Map<u64, Size?>, other: [Token]) -> List<Pin> {
  var pins = List<Pin>()
  for hash, place in phrases(other) {
    if place is some(at) and text_phrases.get(hash) is some(some(text)) {
      pins.push(Pin { text, other: at })
    }
  }

  in_copy_order = pins.map(pin => pin.text)
  diff.items(in_copy_order.sorted(), in_copy_order).filter_map(change => {
    if change is :same(_, index) { pins[index] } else { none }
  })
}

fn are_linked(text: [Token], other: [Token], gaps: [Bool], first: Pin, second: Pin) -> Bool {
  (ours, theirs) = (text[first.text..second.text], other[first.other..second.other])
  size = max(ours.size, theirs.size)
  if size <= near_link { return true }
  if size > max_link { return false }

  steps = matching.cheapest_steps(ours, theirs, gaps[first.other..second.other + 1])
  3 * matching.matched_words(ours, theirs, steps).count(is_matched => is_matched) > size
}

// Linked pins, whose phrases span the copy's words from `start` up to `end`.
type Run { pins: List<Pin>, start: Size, end: Size }

fn Run.is_sure(self) -> Bool { @end - @start >= sure_run_size }

fn runs_of(text: [Token], other: [Token], gaps: [Bool], pins: [Pin]) -> List<Run> {
  var runs = List<Run>()
  for index, pin in pins {
    if index == 0 or not are_linked(text, other, gaps, pins[index - 1], pin) {
      runs.push(Run { pins: [], start: pin.other, end: pin.other })
    }

    edit run = runs[runs.size - 1]
    run.pins.push(pin)
    run.end = pin.other + phrase_size
  }

  runs
}

// Whether the run has more unpinned words around it, up to the next run or gap, than it spans.
fn is_isolated(runs: [Run], index: Size, gaps: [Bool]) -> Bool {
  run = runs[index]
  from = min(runs.get(index - 1)?.end else 0, run.start)
  to = max(runs.get(index + 1)?.start else gaps.size - 1, run.end)
  before = run.start - from - (gaps[from..run.start + 1].find_last(true) else 0)
  after = gaps[run.end..to + 1].find(true) else to - run.end
  before + after > run.end - run.start
}

// Whether the copy has a gap anywhere between the sure runs on either side of this one.
fn could_be_in_gap(runs: [Run], index: Size, gaps: [Bool]) -> Bool {
  from = runs[..index].last_where(run => run.is_sure())?.end else 0
  to = runs[index..].first_where(run => run.is_sure())?.start else gaps.size - 1
  gaps[min(from, to)..to + 1].has(true)
}

// A page that the text lacks may share a phrase with one that the copy has lost. Pinning that would
// cut the lost page off from its gap.
pub fn without_coincidences(text: [Token], other: [Token], gaps: [Bool], pins: [Pin]) -> List<Pin> {
  runs = runs_of(text, other, gaps, pins)
  var kept = List<Pin>()
  for index, run in runs {
    if run.is_sure()
        or not (is_isolated(runs, index, gaps) and could_be_in_gap(runs, index, gaps)) {
      kept.extend(run.pins)
    }
  }

  kept
}
