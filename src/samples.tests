// Texts, copies and editions for the other tests, and ways to read an edition back.
import random
import ./apparatus
import ./edition { Edition }
import ./lists { Listing }
import ./notes { Note, Reading }
import ./prose { Prose }
import ./spelling as spelled { Pair, Spellings }
import ./transcription { Transcription }

pub const river = "They walk to the river, or pay a penny."
pub const torn_river = "They walk to the ri[missing] or pay a penny."

pub fn witnesses(sources: [Text]) -> List<Frozen<Transcription>> {
  var parsed = List<Frozen<Transcription>>()
  for index, source in sources {
    parsed.push(Frozen.of(Transcription.parse("copy{index + 1}.txt", source)))
  }

  parsed
}

// Returns words of which a few are very common, as in real prose.
pub fn prose_words(count: Size, seed: u64) -> List<Text> {
  var rng = random.new(seed), words = List<Text>()
  for _ in 0..count {
    common = rng.choice(["the", "of", "and", "to"]) else panic("the list isn't empty")
    words.push(if rng.below(3) == 0 { "{common}" } else { "w{rng.below(300)}" })
  }

  words
}

// Returns words that are all but sure to be unlike each other.
pub fn rare_words(count: Size, seed: u64) -> List<Text> {
  var rng = random.new(seed), words = List<Text>()
  for _ in 0..count {
    var word = ""
    for _ in 0..8 { word.push_char(Char(u8('a' + rng.below(26)))) }
    words.push(word)
  }

  words
}

// No two of these are much alike, though some look so to the search, which only compares hashes.
const unlike_words: List<Text> = ["the", "pail", "man", "seven", "drink", "common", "in", "to"]

pub fn unlike(picks: [u8]) -> List<Text> {
  picks.map(pick => unlike_words[pick % unlike_words.size])
}

pub type Picks = List<u8> where it.size <= 6

// What a copy may make of one word.
pub type Slip =
  | kept
  | capitals
  | comma
  | dash
  | respelled
  | replaced
  | omitted
  | added_before
  | added_after
  | common_word_after
  | lost
  | gap
  | fragment
  | scrap

pub table Slip.applied(self, word: Str) -> Text {
  :kept              | _ => word
  :capitals          | _ => word.upper_ascii()
  :comma             | _ => "{word},"
  :dash              | _ => "{word} —"
  :respelled         | _ => "{word}e"
  :replaced          | _ => "sheep"
  :omitted           | _ => ""
  :added_before      | _ => "sheep {word}"
  :added_after       | _ => "{word} sheep"
  :common_word_after | _ => "{word} the"
  :lost              | _ => "[missing]"
  :gap               | _ => "{word} [missing]"
  :fragment          | _ => "{word} sheep [missing]"
  :scrap             | _ => "{word}[missing]y"
}

// Makes each slip in the word at its position. Any words after the last slip are kept.
pub fn miscopied(words: [Text], slips: [Slip]) -> Text {
  List.filled_by(words.size, at => (slips.get(at) else Slip.kept).applied(words[at])).join(" ")
}

// Returns the words with some changed, added or run together, and some stretches omitted or lost.
pub fn worn(words: [Text], seed: u64) -> Text {
  var rng = random.new(seed), source = "", at = 0
  while at < words.size {
    (written, used) = match rng.below(80) {
      0 => ("{words[at]}e ", 1)
      1 => ("the ", 0)
      2 => ("{words[at]}", 1)
      3 => ("\n\n", 0)
      4 => ("", rng.below(20))
      5 => (" [missing] ", rng.below(60))
      else => ("{words[at]} ", 1)
    }

    source.add(written)
    at += used
  }

  source
}

// There are few of these, so that generated copies often agree.
pub type Word = Int where 0 <= it <= 5
pub type Piece = word(Word) | gap | paragraph | scrap_and_gap | gap_and_scrap
pub type Copies = List<List<Piece>> where 1 <= it.size <= 5

pub fn spelling(word: Word) -> Text { ["to", "day", "today", "the", "The", "bread,"][word] }

pub fn phrase(words: [Word]) -> Text { words.map(word => spelling(word)).join(" ") }

pub fn source(pieces: [Piece]) -> Text {
  pieces
    .map(piece => match piece {
      :word(word) => spelling(word)
      :gap => "[missing]"
      :paragraph => "\n\n"
      :scrap_and_gap => "toda[missing]"
      :gap_and_scrap => "[missing],"
    })
    .join(" ")
}

pub fn sources(copies: Copies) -> List<Text> { copies.map(pieces => source(pieces)) }

pub fn edition(text: Str, sources: [Text], pairs: [Text] = []) -> Edition {
  Edition(Prose.parse(text), witnesses(sources), Frozen.of(spellings(pairs)))
}

// An edition as the program starts it, with the first copy's words for its text.
pub fn collated(sources: [Text]) -> Edition {
  copies = witnesses(sources)
  Edition(copies[0].prose, copies, Frozen.of(Spellings([])))
}

// The position of the note's group that has the copy with this index.
pub fn group_of(note: Note, index: Size) -> Size {
  note.groups.find_where(group => group.copies.has(index)) else panic("each copy is in a group")
}

pub fn reading_in(note: Note, index: Size) -> Reading { note.groups[group_of(note, index)].reading }

pub fn pair_rows(from: Edition) -> List<Text> {
  from.spellings.pairs.map(pair => apparatus.pair_row(pair))
}

// The entries of one list, without their line numbers.
pub fn listed(from: Edition, listing: Listing) -> List<Text> {
  apparatus.entries(from, listing).map(entry => entry.parts.join(" "))
}

// The entries of NOTES and then those of ACCIDENTALS, with their line numbers.
pub fn printed(text: Str, sources: [Text]) -> List<Text> {
  both = apparatus.Apparatus(edition(text, sources))
  (both.notes + both.accidentals).map(entry => "{entry.label()} {entry.parts.join(" ")}")
}

pub fn split(text: Str) -> List<Text> { text.words().map(word => "{word}") }

// Each pair is written as "poore = poor".
pub fn spellings(pairs: [Text]) -> Spellings {
  Spellings(pairs.map(pair => {
    (ours, some(theirs)) = pair.cut_text(" = ") else panic("a pair has two sides")
    Pair { ours: split(ours), theirs: split(theirs) }
  }))
}
