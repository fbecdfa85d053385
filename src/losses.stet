// The stretches of the text where copies are missing.
import ./alignment { Alignment }

// These copies are missing in the slots from `start` up to `end`, and not on either side.
pub data Loss { start: Size, end: Size, copies: List<Size> }

pub spec fn lacks(alignment: Alignment, slot: Int) -> Bool {
  0 <= slot < alignment.cuts.size - 1 and alignment.is_missing_at(slot)
}

pub spec fn is_whole_stretch(alignment: Alignment, start: Int, end: Int) -> Bool {
  start < end < alignment.cuts.size
    and (every slot in start..end { lacks(alignment, slot) })
    and not lacks(alignment, start - 1)
    and not lacks(alignment, end)
}

// A loss names only copies that are missing all through it, and on neither side.
pub spec fn are_true(losses: [Loss], alignments: [Alignment]) -> Bool {
  every loss in losses {
    loss.copies.size > 0 and every index in loss.copies {
      index < alignments.size and is_whole_stretch(alignments[index], loss.start, loss.end)
    }
  }
}

// Wherever a copy is missing, a loss says so.
pub spec fn are_complete(losses: [Loss], alignments: [Alignment]) -> Bool {
  every index, alignment in alignments {
    every slot in 0..alignment.cuts.size {
      if lacks(alignment, slot) {
        any loss in losses { loss.start <= slot < loss.end and loss.copies.has(index) }
      }
    }
  }
}

// Copies that have lost the same stretch share one loss.
pub spec fn are_grouped(losses: [Loss]) -> Bool {
  every i in 0..losses.size {
    every j in 0..i {
      losses[i].start != losses[j].start or losses[i].end != losses[j].end
    }
  }
}

// No gap that a transcription marks goes unnoticed, however the copy is aligned.
pub proof fn has_every_gap(losses: [Loss], alignments: [Alignment], index: Size, gap: Size) {
  require are_complete(losses, alignments), are_true(losses, alignments), index < alignments.size
  require gap < alignments[index].witness.gaps.size, alignments[index].witness.gaps[gap]
  claim any loss in losses {
    loss.copies.has(index)
      and alignments[index].cuts[loss.start] <= gap <= alignments[index].cuts[loss.end]
  }

  spec alignment = alignments[index]
  spec slot = space_holding(alignment, gap, alignment.cuts.size - 2)
  prove lacks(alignment, slot)
}

// The last space, up to `slot`, that begins at or before this place in the copy.
spec fn space_holding(alignment: Alignment, gap: Int, slot: Int) -> Int {
  require 0 <= slot < alignment.cuts.size - 1, slot % 2 == 0, 0 <= gap <= alignment.cuts[slot + 1]
  claim 0 <= result <= slot and result % 2 == 0
  claim alignment.cuts[result] <= gap <= alignment.cuts[result + 1]

  if alignment.cuts[slot] <= gap { slot } else { space_holding(alignment, gap, slot - 2) }
}

fn missing_stretches(alignment: Alignment) -> List<(Size, Size)> {
  claim every range in result { is_whole_stretch(alignment, range.0, range.1) }
  claim every slot in 0..alignment.cuts.size {
    if lacks(alignment, slot) {
      any range in result { range.0 <= slot < range.1 }
    }
  }

  var found = List<(Size, Size)>(), start: Size = 0
  for slot in 0..alignment.slot_count() + 1 {
    invariant start <= slot and (start == alignment.cuts.size or not lacks(alignment, start - 1))
    invariant every earlier in start..slot { lacks(alignment, earlier) }
    invariant every earlier in 0..start {
      if lacks(alignment, earlier) {
        any range in found { range.0 <= earlier < range.1 }
      }
    }

    if slot < alignment.slot_count() and alignment.is_missing_at(slot) { continue }
    if start < slot { found.push((start, slot)) }
    start = slot + 1
  }

  found
}

pub fn find(alignments: [Alignment]) -> List<Loss> {
  claim are_true(result, alignments)
  claim are_complete(result, alignments)
  claim are_grouped(result)

  var copies = Map<(Size, Size), List<Size>>()
  for index, alignment in alignments {
    invariant every range, group in copies {
      group.size > 0 and every member in group {
        member < alignments.size and is_whole_stretch(alignments[member], range.0, range.1)
      }
    }

    invariant every member in 0..index {
      every range in missing_stretches(alignments[member]) {
        copies.get(range) is some(group) and group.has(member)
      }
    }

    stretches = missing_stretches(alignment)
    for at, stretch in stretches {
      invariant every range, group in copies {
        group.size > 0 and every member in group {
          member < alignments.size and is_whole_stretch(alignments[member], range.0, range.1)
        }
      }

      invariant every member in 0..index {
        every range in missing_stretches(alignments[member]) {
          copies.get(range) is some(group) and group.has(member)
        }
      }

      invariant every range in stretches[..at] {
        copies.get(range) is some(group) and group.has(index)
      }

      copies.get_or_insert(stretch, []).push(index)
    }
  }

  copies.map((range, group) => Loss { start: range.0, end: range.1, copies: group })
}
