// Tells a difference of wording from one of capitals, old letters, punctuation or paired spellings.
// That decides which list a reading is in, and what `s` pairs. The alignment uses likeness.stet.
import unicode

fn is_punctuation(c: Char) -> Bool {
  c is '.' | ',' | ';' | ':' | '!' | '?' | '(' | ')' | '[' | ']'
    or c is '\'' | '"' | '‘' | '’' | '“' | '”' | '-' | '–' | '—'
}

// The words in small letters, without the punctuation that's at their ends or stands alone.
fn plain(words: [Text]) -> List<Text> {
  words.filter_map(word => {
    trimmed = unicode.trim_where(word, c => is_punctuation(c))
    if trimmed.is_empty() { none } else { unicode.lower(trimmed) }
  })
}

pub fn has_wording(words: [Text]) -> Bool { not plain(words).is_empty() }

// One letter for each two that old printers used alike.
pub fn leveled_letter(c: Char) -> Char {
  match c {
    'ſ' => 's'
    'v' => 'u'
    'j' => 'i'
    else => c
  }
}

// The plain words with their old letters leveled, which is the form that wording is compared in.
fn leveled(words: [Text]) -> List<Text> {
  var found = plain(words)
  for edit word in found {
    // Every reading comes through here after each change, and most need no new Text.
    if word.chars.all(c => leveled_letter(c) == c) { continue }
    var letters = ""
    for c in word.chars { letters.push_char(leveled_letter(c)) }
    word = letters
  }

  found
}

// Two spellings of a word or a phrase, in plain words. `ours` is the one that the text had.
pub data Pair { ours: List<Text>, theirs: List<Text> } where ours.size > 0, theirs.size > 0

// The pairs that the editor has made, oldest first.
//
// `stand_ins` leads from a leveled phrase to another spelling of it, which is shorter or else
// earlier in the alphabet, so following them always ends. `sizes` has the numbers of words in all
// those phrases and in the pairs, in order.
pub type Spellings {
  pub readonly pairs: List<Pair>,
  stand_ins: Map<List<Text>, List<Text>> = Map(),
  sizes: List<Size> = [1],
}

pub fn Spellings.new(take pairs: List<Pair>) -> Spellings {
  claim result.pairs == old pairs

  // A later pair can respell a word inside an earlier one, which then has to be linked again.
  var spellings = Spellings { pairs }, is_settled = false
  while not is_settled {
    is_settled = true
    for pair in pairs {
      if spellings.link(pair) { is_settled = false }
    }
  }

  spellings
}

// Returns false if both sides already lead to the same spelling.
fn Spellings.link(edit self, pair: Pair) -> Bool {
  (ours, theirs) = (@reduced(leveled(pair.ours)), @reduced(leveled(pair.theirs)))
  for size in [pair.ours.size, pair.theirs.size, ours.size, theirs.size] {
    @sizes.push_unique(size)
  }

  @sizes.sort()
  if ours == theirs { return false }
  if (ours.size, ours[..]) < (theirs.size, theirs[..]) {
    @stand_ins[theirs] = ours
  } else {
    @stand_ins[ours] = theirs
  }

  true
}

// Puts in stand-ins from left to right, for single words before phrases, until none is left to put.
fn Spellings.reduced(self, words: [Text]) -> List<Text> {
  var done = List<Text>(), to_do = words.reversed()
  while to_do.pop() is some(word) {
    done.push(word)
    for size in @sizes {
      if size > done.size { break }
      stand_in = @stand_ins.get(done.last_items(size)) else continue
      done.truncate(done.size - size)
      to_do.append(stand_in.reversed())
      break
    }
  }

  done
}

// The size and the reduced spelling of each part that these words could begin with.
fn Spellings.first_parts(self, words: [Text]) -> List<(Size, List<Text>)> {
  @sizes.filter(size => size <= words.size).map(size => (size, @reduced(words[..size])))
}

// Whether both can be cut into parts that are spellings of each other, one for one.
fn Spellings.match_in_parts(self, ours: [Text], theirs: [Text]) -> Bool {
  var to_try: List<(Size, Size)> = [(0, 0)], reached = Set.of(to_try)
  while to_try.pop() is some((our_start, their_start)) {
    their_parts = @first_parts(theirs[their_start..])
    for (our_size, our_part) in @first_parts(ours[our_start..]) {
      for (their_size, their_part) in their_parts {
        next: (Size, Size) = (our_start + our_size, their_start + their_size)
        if our_part == their_part and reached.add(next) { to_try.push(next) }
      }
    }
  }

  reached.has((ours.size, theirs.size))
}

pub fn Spellings.is_same_wording(self, ours: [Text], theirs: [Text]) -> Bool {
  (first, second) = (leveled(ours), leveled(theirs))
  if first == second or @pairs.is_empty() { return first == second }

  // Where two paired phrases overlap, reducing the whole can take the wrong one.
  has_phrases = @sizes.size > 1
  @reduced(first) == @reduced(second) or (has_phrases and @match_in_parts(first, second))
}

// Whether both have the same words, each as often, in any order. Paired phrases don't count.
pub fn Spellings.has_same_words(self, ours: [Text], theirs: [Text]) -> Bool {
  @sorted_words(ours) == @sorted_words(theirs)
}

fn Spellings.sorted_words(self, words: [Text]) -> List<Text> {
  leveled(words).flat_map(word => @reduced([word])).sorted()
}

// The new pairs that would make these two readings the same wording.
pub fn Spellings.pairs_for(self, ours: [Text], theirs: [Text]) -> List<Pair> {
  require has_wording(ours), has_wording(theirs)

  whole = Pair { ours: plain(ours), theirs: plain(theirs) }
  if whole.ours.size != whole.theirs.size { return [whole] }

  // Each pair counts for the words after it, so none is made twice.
  var so_far = copy self, found = List<Pair>()
  for at, word in whole.ours {
    pair = Pair { ours: [word], theirs: [whole.theirs[at]] }
    if so_far.link(pair) { found.push(pair) }
  }

  found
}
