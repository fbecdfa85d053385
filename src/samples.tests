// Texts for the other tests.
import random
import ./apparatus
import ./edition { Edition }
import ./lists { Listing }
import ./prose { Prose }
import ./spelling as spelled { Pair, Spellings }
import ./transcription { Transcription }

pub fn witnesses(sources: [Text]) -> List<Frozen<Transcription>> {
  var parsed = List<Frozen<Transcription>>()
  for index, source in sources {
    parsed.push(Frozen.of(Transcription.parse("copy{index + 1}.txt", source)))
  }

  parsed
}

// Returns words of which a few are very common, as in real prose.
pub fn prose_words(count: Size, seed: u64) -> List<Text> {
  var rng = random.new(seed), words = List<Text>()
  for _ in 0..count {
    common = rng.choice(["the", "of", "and", "to"]) else panic("the list isn't empty")
    words.push(if rng.below(3) == 0 { "{common}" } else { "w{rng.below(300)}" })
  }

  words
}

// Returns words that are all but sure to be unlike each other.
pub fn rare_words(count: Size, seed: u64) -> List<Text> {
  var rng = random.new(seed), words = List<Text>()
  for _ in 0..count {
    var word = ""
    for _ in 0..8 { word.push_char(Char(u8('a' + rng.below(26)))) }
    words.push(word)
  }

  words
}

// Returns the words with some changed, added or run together, and some stretches omitted or lost.
pub fn worn(words: [Text], seed: u64) -> Text {
  var rng = random.new(seed), source = "", at = 0
  while at < words.size {
    (written, used) = match rng.below(80) {
      0 => ("{words[at]}e ", 1)
      1 => ("the ", 0)
      2 => ("{words[at]}", 1)
      3 => ("\n\n", 0)
      4 => ("", rng.below(20))
      5 => (" [missing] ", rng.below(60))
      else => ("{words[at]} ", 1)
    }

    source.add(written)
    at += used
  }

  source
}

// There are few of these, so that generated copies often agree.
pub type Word = Int where 0 <= it <= 5
pub type Piece = word(Word) | gap | paragraph | scrap_and_gap | gap_and_scrap
pub type Copies = List<List<Piece>> where 1 <= it.size <= 5

pub fn spelling(word: Word) -> Text { ["to", "day", "today", "the", "The", "bread,"][word] }

pub fn phrase(words: [Word]) -> Text { words.map(word => spelling(word)).join(" ") }

pub fn source(pieces: [Piece]) -> Text {
  pieces
    .map(piece => match piece {
      :word(word) => spelling(word)
      :gap => "[missing]"
      :paragraph => "\n\n"
      :scrap_and_gap => "toda[missing]"
      :gap_and_scrap => "[missing],"
    })
    .join(" ")
}

pub fn sources(copies: Copies) -> List<Text> { copies.map(pieces => source(pieces)) }

pub fn edition(text: Str, sources: [Text], pairs: [Text] = []) -> Edition {
  Edition(Prose.parse(text), witnesses(sources), Frozen.of(spellings(pairs)))
}

// The entries of one list, without their line numbers.
pub fn listed(from: Edition, listing: Listing) -> List<Text> {
  apparatus.entries(from, listing).map(entry => entry.parts.join(" "))
}

pub fn split(text: Str) -> List<Text> { text.words().map(word => "{word}") }

// Each pair is written as "poore = poor".
pub fn spellings(pairs: [Text]) -> Spellings {
  Spellings(pairs.map(pair => {
    (ours, some(theirs)) = pair.cut_text(" = ") else panic("a pair has two sides")
    Pair { ours: split(ours), theirs: split(theirs) }
  }))
}
