// Chooses the notes that are printed in each list: its share of the disputes, and in NOTES one for
// each missing stretch.
import ./edition { Edition }
import ./lists { Listing }
import ./losses { Loss }
import ./notes { Group, Note, Reading }

// The note for a missing page, however many others fall inside it.
fn note_of(loss: Loss) -> Note {
  missing = Group { reading: Reading { words: [], is_incomplete: true }, copies: loss.copies }
  Note { start: loss.start, end: loss.end, groups: [missing], is_editors: false }
}

// Whether the note is on the same words as the loss, and names all of its copies as missing. In a
// space a fragment will do, but on words that wouldn't say which of them are lost.
pub spec fn reports(note: Note, loss: Loss) -> Bool {
  note.start / 2 == loss.start / 2 and note.end / 2 == loss.end / 2 and every index in loss.copies {
    any group in note.groups {
      group.copies.has(index)
        and group.reading.is_incomplete
        and (group.reading.words.size == 0 or note.start / 2 == note.end / 2)
    }
  }
}

fn is_reported_by_a_dispute(edition: Edition, loss: Loss) -> Bool {
  claim if result {
    any note in edition.notes {
      lists.has_entry(edition, note, :wording)
        and reports(lists.share(edition, note, :wording), loss)
    }
  }

  text = edition.text.words
  whole = edition.note_covering((loss.start + loss.end) / 2) else return false
  note = lists.share(edition, whole, :wording)
  named = note.dissenters(text)
  note.is_disputed(text)
    and (note.start / 2, note.end / 2) == (loss.start / 2, loss.end / 2)
    and loss.copies.all(index => {
      named.any(
        group => group.reading.is_incomplete
          and group.copies.has(index)
          and (group.reading.is_missing() or note.lemma(text).is_empty())
      )
    })
}

// They're in the order of the text, with a long note before those that it encloses.
pub fn printed_notes(edition: Edition, listing: Listing) -> List<Note> {
  // Every dispute and every loss is printed.
  claim every note in edition.notes {
    if lists.share(edition, note, listing).is_disputed(edition.text.words) {
      result.has(lists.share(edition, note, listing))
    }
  }

  // So is every `ed.`, since each note is shared out.
  claim every note in edition.notes { lists.share(edition, note, listing) returns _ }
  claim every note in edition.notes {
    if lists.share(edition, note, listing).is_editors {
      result.has(lists.share(edition, note, listing))
    }
  }

  claim if listing is :wording {
    every loss in edition.losses {
      any note in result { reports(note, loss) }
    }
  }

  // Nothing else is.
  claim every note in result {
    (note.is_disputed(edition.text.words)
        and any whole in edition.notes { note == lists.share(edition, whole, listing) })
      or (listing is :wording and any loss in edition.losses { note == note_of(loss) })
  }

  shares = edition.notes.map(note => lists.share(edition, note, listing))
  disputes = shares.filter(note => note.is_disputed(edition.text.words))
  unreported = edition.losses.filter(
    loss => listing is :wording and not is_reported_by_a_dispute(edition, loss)
  )
  gaps = unreported.map(loss => note_of(loss))
  prove every loss in edition.losses { reports(note_of(loss), loss) }
  var found = disputes + gaps
  prove if listing is :wording {
    every loss in edition.losses {
      any note in found { reports(note, loss) }
    }
  }

  found.sort_by(note => (note.start / 2, note.start / 2 < note.end / 2, -(note.end / 2)))
  found
}

// A reader never takes a word of the editor's for a copy's.
pub proof fn own_words_are_labeled(edition: Edition, at: Size) {
  require at < edition.text.words.size, edition.witnesses.size > 0
  require every witness in edition.witnesses { not witness.prose.words.has(edition.text.words[at]) }
  claim if printed_notes(edition, :wording) returns printed {
    if printed_notes(edition, :accidentals) returns accidentals {
      (any note in printed { note.is_editors and note.start / 2 <= at < note.end / 2 })
        or any note in accidentals { note.is_editors and note.start / 2 <= at < note.end / 2 }
    }
  }
}

// A reader of NOTES is told of every gap that a transcription marks, at the words where it's been
// placed.
pub proof fn gaps_are_printed(edition: Edition, index: Size, gap: Size) {
  require index < edition.witnesses.size, edition.witnesses[index].gaps.get(gap) == true
  claim if printed_notes(edition, :wording) returns printed {
    any loss in edition.losses {
      loss.copies.has(index)
        and edition.alignments[index].cuts[loss.start]
          <= gap
          <= edition.alignments[index].cuts[loss.end]
        and any note in printed { reports(note, loss) }
    }
  }

  losses.has_every_gap(edition.losses, edition.alignments, index, gap)
}
