// Running text, as words in paragraphs. A word is anything between two stretches of white space.
import unicode

// `breaks` has an entry for the space before each word, and one for the end. It's true where a new
// paragraph begins, and has no effect at either end.
pub type Prose { pub readonly words: List<Text>, pub readonly breaks: List<Bool> }
  where breaks.size == words.size + 1

pub fn Prose.of(take words: List<Text>, take breaks: List<Bool>) -> Prose {
  Prose { words, breaks }
}

// A blank line separates paragraphs.
pub fn Prose.parse(source: Str) -> Prose {
  var words = List<Text>(), breaks = List<Bool>(), follows_blank_line = false

  // `lines` would drop a byte-order mark, even one that's part of the first word.
  for line in source.split('\n') {
    line_words = unicode.words(line)
    if line_words.is_empty() { follows_blank_line = true }
    for word in line_words {
      breaks.push(follows_blank_line and not words.is_empty())
      words.push(word)
      follows_blank_line = false
    }
  }

  breaks.push(false)
  Prose { words, breaks }
}

// Whether one paragraph ends before the word at this position, and another begins.
pub fn Prose.has_break(self, at: Size) -> Bool { 0 < at < @words.size and @breaks[at] }

pub fn Prose.paragraphs(self) -> List<Text> {
  var paragraphs = List<Text>(), start = 0
  for end in 1..=@words.size {
    if end == @words.size or @breaks[end] {
      paragraphs.push(@words[start..end].join(" "))
      start = end
    }
  }

  paragraphs
}

// The words from `start` up to `end`, with the breaks around and between them.
pub fn Prose.part(self, start: Size, end: Size) -> Prose {
  Prose { words: copy @words[start..end], breaks: copy @breaks[start..end + 1] }
}

// Sets the breaks before and after the words. With no words, those are the same place.
pub fn Prose.with_edges(self, before: Bool, after: Bool) -> Prose {
  var breaks = copy @breaks
  breaks[0] = before
  breaks[@words.size] = after or (before and @words.is_empty())
  Prose { words: @words, breaks }
}

// Sets them to the ones around the text's words from `start` up to `end`, which these are to
// replace. If that's no words, these go before any break that's there.
pub fn Prose.with_edges_of(self, text: Prose, start: Size, end: Size) -> Prose {
  @with_edges(text.breaks[start] and start < end, text.breaks[end])
}

// Puts `replacement` in the place of `part(start, end)`.
pub fn Prose.spliced(self, start: Size, end: Size, replacement: Prose) -> Prose {
  Prose {
    words: @words[..start] + replacement.words + @words[end..],
    breaks: @breaks[..start] + replacement.breaks + @breaks[end + 1..],
  }
}
