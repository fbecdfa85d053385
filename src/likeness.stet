// Compares words by their letters, for the alignment. Nothing here knows of paired spellings, or
// decides what's an accidental, which is the job of spelling.stet.
import unicode
import ./spelling { leveled_letter }

fn is_letter_or_digit(c: Char) -> Bool { unicode.is_letter(c) or unicode.is_digit(c) }

// Sets aside capitals and old letters.
fn folded(c: Char) -> Char { leveled_letter(unicode.lower_char(c)) }

// "Heav'n," gives "heau'n,".
pub fn letters_and_punctuation(word: Str) -> Text {
  var found = ""
  for c in word.chars { found.push_char(folded(c)) }
  found
}

// "Heav'n," gives "heaun". Digits count as letters.
pub fn letters(word: Str) -> Text {
  var found = ""
  for c in word.chars {
    if is_letter_or_digit(c) { found.push_char(folded(c)) }
  }

  found
}

// The first of its `letters`.
pub fn first_letter(word: Str) -> Char? {
  for c in word.chars {
    if is_letter_or_digit(c) { return folded(c) }
  }

  none
}

// The start and the end count as letters. A sign such as "&" has no pairs.
fn letter_pairs(word: Str) -> Set<(Char, Char)> {
  chars = " {letters(word)} ".char_list()
  if chars.size == 2 { return Set() }
  Set.of(List.filled_by(chars.size - 1, at => (chars[at], chars[at + 1])))
}

// Whether more than half of the two words' pairs of neighboring letters are in both. This is the
// rule for which word ends a gap's reach, and so for what `b` keeps. `Token.seems_like` won't do
// there, since it only guesses from hashes.
pub fn are_much_alike(ours: Str, theirs: Str) -> Bool {
  if ours == theirs { return true }
  (first, second) = (letter_pairs(ours), letter_pairs(theirs))
  4 * first.count(pair => second.has(pair)) > first.size + second.size
}
