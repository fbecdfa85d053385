// Where each of a copy's words stands against the text, by the slots of slots.stet.
import ./matching { Step }
import ./slots { is_space }
import ./transcription { Transcription }

// A position among the text's words, and one among the copy's.
pub data Point { text: Size, other: Size }

// The positions of some words, from `start` up to `end`.
pub data Range { start: Size, end: Size }

pub fn Range.size(self) -> Int { @end - @start }

// A slot holds the copy's words from `cuts[slot]` up to `cuts[slot + 1]`. The `where` says that
// this shares out all of them, in order, and pairs at most one with each of the text's words.
// That's all that exact notes need of the search.
pub data Alignment { witness: Frozen<Transcription>, cuts: List<Size> }
  where cuts.size >= 2,
    cuts.size % 2 == 0,
    cuts.is_sorted(),
    cuts[0] == 0,
    cuts[cuts.size - 1] == witness.prose.words.size,
    every slot in 0..cuts.size - 1 { is_space(slot) or cuts[slot + 1] - cuts[slot] <= 1 }

pub fn cuts_of(steps: [Step]) -> List<Size> {
  var cuts: List<Size> = [0], used = 0
  for step in steps {
    if step != :copy_only { cuts.push(used) }
    if step != :text_only { used += 1 }
    if step != :copy_only { cuts.push(used) }
  }

  cuts.push(used)
  cuts
}

pub fn Alignment.slot_count(self) -> Size { @cuts.size - 1 }

pub fn Alignment.words_in(self, start: Size, end: Size) -> [Text] {
  @witness.prose.words[@cuts[start]..@cuts[end]]
}

pub fn Alignment.words_at(self, slot: Size) -> [Text] { @words_in(slot, slot + 1) }

// The copy's words in the space before the text's word at this position.
pub fn Alignment.space_before(self, at: Size) -> Range {
  slot = slots.space_before(at)
  Range { start: @cuts[slot], end: @cuts[slot + 1] }
}

// The position of the copy's word that's set against the text's at this one, if there is any.
pub fn Alignment.paired_with(self, at: Size) -> Size? {
  slot = slots.of_word(at)
  if @cuts[slot] < @cuts[slot + 1] { @cuts[slot] } else { none }
}

// The slot that holds the copy's word at this position.
pub fn Alignment.slot_of(self, at: Size) -> Size { @cuts.partition_point(cut => cut <= at) - 1 }

// Whether what stands for the text's word at this position is a scrap.
pub fn Alignment.has_scrap_for(self, at: Size) -> Bool {
  @witness.scraps[@cuts[2 * at + 1]..@cuts[2 * at + 2]].has(true)
}

// Whether the copy is missing at this slot. A word that survives at the edge of a gap isn't, but
// the space beside it is.
pub fn Alignment.is_missing_at(self, slot: Size) -> Bool {
  // A copy is only missing where it marks a gap, and never at a word that it has.
  claim if result {
    any gap in @cuts[slot]..@cuts[slot + 1] + 1 { @witness.gaps[gap] }
  }

  claim if result and not is_space(slot) { @words_in(slot, slot + 1).is_empty() }

  (from, to) = (@cuts[slot], @cuts[slot + 1])
  (from == to or is_space(slot)) and @witness.gaps[from..to + 1].has(true)
}
