// Tells a difference of wording from one of capitals, old letters or punctuation.
import unicode

fn is_punctuation(c: Char) -> Bool {
  c is '.' | ',' | ';' | ':' | '!' | '?' | '(' | ')' | '[' | ']'
    or c is '\'' | '"' | '‘' | '’' | '“' | '”' | '-' | '–' | '—'
}

// The words in small letters, without the punctuation that's at their ends or stands alone.
fn plain(words: [Text]) -> List<Text> {
  words.filter_map(word => {
    trimmed = unicode.trim_where(word, c => is_punctuation(c))
    if trimmed.is_empty() { none } else { unicode.lower(trimmed) }
  })
}

// The plain words, with one letter for each two that old printers used alike.
fn leveled(words: [Text]) -> List<Text> {
  plain(words).map(word => word.replace("ſ", "s").replace("v", "u").replace("j", "i"))
}

pub fn is_same_wording(ours: [Text], theirs: [Text]) -> Bool { leveled(ours) == leveled(theirs) }
