// Running text, as words in paragraphs. A word is anything between two stretches of white space.
import unicode

// `breaks` has an entry for the space before each word, and one for the end. It's true where a new
// paragraph begins, and has no effect at either end.
pub type Prose { pub readonly words: List<Text>, pub readonly breaks: List<Bool> }
  where breaks.size == words.size + 1

// A blank line separates paragraphs.
pub fn Prose.parse(source: Str) -> Prose {
  var words = List<Text>(), breaks = List<Bool>(), follows_blank_line = false

  // `lines` would drop a byte-order mark, even one that's part of the first word.
  for line in source.split('\n') {
    line_words = unicode.words(line)
    if line_words.is_empty() { follows_blank_line = true }
    for word in line_words {
      breaks.push(follows_blank_line and not words.is_empty())
      words.push(word)
      follows_blank_line = false
    }
  }

  breaks.push(false)
  Prose { words, breaks }
}

pub fn Prose.paragraphs(self) -> List<Text> {
  var paragraphs = List<Text>(), start = 0
  for end in 1..=@words.size {
    if end == @words.size or @breaks[end] {
      paragraphs.push(@words[start..end].join(" "))
      start = end
    }
  }

  paragraphs
}
