// Where the caret can rest, and how it moves. Its position is a slot (see slots.stet).
import text_search
import unicode
import ./edition { Edition }
import ./lists
import ./notes { Note }
import ./slots { is_space }

// What's shown for a space at which the caret can rest.
const space_mark = "^"

// A place for the caret in a line, and what's shown there.
pub data Stop { slot: Size, column: Size, shown: Text }

pub type Motion =
  | left
  | right
  | lines(Int)
  | line_start
  | line_end
  | text_start
  | text_end
  | next_note
  | previous_note
  | next_wording
  | previous_wording

// The caret rests on words, and on the spaces that have a note or a gap of their own.
pub fn is_stop(edition: Edition, slot: Size) -> Bool {
  not is_space(slot)
    or edition.text.words.is_empty()
    or (edition.note_covering(slot) is some(note) and note.end - note.start == 1)
    or edition.losses.any(loss => loss.start == slot and loss.end == slot + 1)
}

// Every line has at least one.
pub fn stops(edition: Edition, line_index: Size) -> List<Stop> {
  line = edition.lines[line_index]
  first = if line_index == 0 { 0 } else { 2 * line.start + 1 }
  var found = List<Stop>(), column = 0
  for slot in first..=2 * line.end {
    if not is_stop(edition, slot) { continue }
    shown = if is_space(slot) { space_mark } else { edition.text.words[slot / 2][..] }
    found.push(Stop { slot, column, shown })
    column += unicode.display_width(shown) + 1
  }

  found
}

// Returns this slot if it's a stop, or else the word after it, or else the last word.
pub fn settled(edition: Edition, slot: Size) -> Size {
  if is_stop(edition, slot) {
    slot
  } else if slot < edition.last_slot() {
    slot + 1
  } else {
    slot - 1
  }
}

fn beside(edition: Edition, slot: Size, direction: Int) -> Size {
  for next in [slot + direction, slot + 2 * direction] {
    if 0 <= next <= edition.last_slot() and is_stop(edition, next) { return next }
  }

  slot
}

// The last stop in this line that begins at or before the column.
fn under_column(edition: Edition, line_index: Size, column: Size) -> Size {
  line = stops(edition, line_index)
  line[line.count(stop => stop.column <= column) - 1].slot
}

pub fn stop_at(edition: Edition, slot: Size) -> Stop {
  stops(edition, edition.line_of(slot)).first_where(stop => stop.slot == slot)
    else panic("the caret is always at a stop")
}

fn stops_for(edition: Edition, note: Note, motion: Motion) -> Bool {
  if motion is :next_wording | :previous_wording {
    lists.has_entry(edition, note, :wording)
  } else {
    note.is_disputed(edition.text.words)
  }
}

// A motion that has nowhere to go leaves the caret where it is.
pub fn moved(edition: Edition, slot: Size, motion: Motion) -> Size {
  line = edition.line_of(slot)
  match motion {
    :left => beside(edition, slot, -1)
    :right => beside(edition, slot, 1)
    :lines(count) => {
      target = (line + count).clamp(0, edition.lines.size - 1)
      under_column(edition, target, stop_at(edition, slot).column)
    }
    :line_start => under_column(edition, line, 0)
    :line_end => under_column(edition, line, Size.largest())
    :text_start => settled(edition, 0)
    :text_end => settled(edition, edition.last_slot())
    :next_note | :next_wording => {
      note =
        edition.notes.first_where(note => note.start > slot and stops_for(edition, note, motion))
      settled(edition, note?.start else slot)
    }
    :previous_note | :previous_wording => {
      note = edition.notes.last_where(note => note.end <= slot and stops_for(edition, note, motion))
      settled(edition, note?.start else slot)
    }
  }
}

// Returns the next place where these words are, going round from the end to the start. Case and
// accents are ignored, and each of them can be part of a word.
pub fn find(edition: Edition, slot: Size, query: Str) -> Size? {
  wanted = unicode.words(query).map(word => text_search.fold(word))
  words = edition.text.words.map(word => text_search.fold(word))
  for distance in 0..words.size {
    start = ((slot + 1) / 2 + distance) % words.size
    if starts_with_matches(words[start..], wanted) { return 2 * start + 1 }
  }

  none
}

fn starts_with_matches(words: [Text], wanted: [Text]) -> Bool {
  if words.size < wanted.size { return false }
  for at, part in wanted {
    if not words[at].contains(part) { return false }
  }

  true
}
