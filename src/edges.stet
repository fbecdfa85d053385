// Decides what a copy has at the edges of its gaps. The search may take a word there for a variant
// of one that's really lost, and a new base would then drop the text's word.
import ./alignment { Alignment }
import ./spelling

// Whether the copy has the text's word at this position, spelled the same or much alike. A scrap
// has to be exactly the same.
fn is_shared(text: [Text], searched: Alignment, at: Size) -> Bool {
  [word] = searched.words_in(2 * at + 1, 2 * at + 2) else return false
  if searched.has_scrap_for(at) {
    text[at] == word
  } else {
    spelling.are_much_alike(text[at], word)
  }
}

// Returns cuts in which each gap reaches to the nearest shared word on either side. The text's
// words on the way are missing, and the copy's fall in the spaces, where they're fragments.
pub fn widen_gaps(text: [Text], searched: Alignment) -> List<Size> {
  var cuts = copy searched.cuts, gaps = List<Size>()
  for at, is_gap in searched.witness.gaps {
    if is_gap { gaps.push(at) }
  }

  for index, gap in gaps {
    middle = cuts.partition_point(cut => cut < gap) / 2
    var start = middle, end = middle
    while start > 0
        and not (gaps.get(index - 1) is some(previous) and cuts[2 * start] <= previous)
        and not is_shared(text, searched, start - 1) {
      start -= 1
    }

    while end < text.size
        and not (gaps.get(index + 1) is some(next) and cuts[2 * end + 1] >= next)
        and not is_shared(text, searched, end) {
      end += 1
    }

    for at in 2 * start + 1..=2 * end { cuts[at] = gap }
  }

  cuts
}
