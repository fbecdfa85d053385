// A text, its copies and all that follows from them. An Edition never changes: each new wording
// makes a new one, so its notes can't be out of date.
import ./align
import ./alignment { Alignment }
import ./lines { Line }
import ./losses { Loss }
import ./notes { Note }
import ./passages
import ./prose { Prose }
import ./spelling { Pair, Spellings }
import ./transcription { Transcription }

pub type Edition {
  pub readonly text: Prose,
  pub readonly witnesses: List<Frozen<Transcription>>,
  pub readonly alignments: List<Alignment>,
  pub readonly notes: List<Note>,
  pub readonly losses: List<Loss>,
  pub readonly lines: List<Line>,
  pub readonly spellings: Frozen<Spellings>,
}
  // Each copy's words can be rebuilt from this text and these notes.
  claim every index, witness in @witnesses {
    notes.rebuilt(@text.words, @notes, index, 2 * @text.words.size + 1) == witness.prose.words
  }

  // Each note is the one for this text and these copies, so all that `note_on` claims is true of
  // it.
  claim @alignments.size == @witnesses.size
    and every index, witness in @witnesses { @alignments[index].witness == witness }
  claim notes.fits(@alignments, @text.words.size)
  claim every note in @notes {
    note.start <= note.end <= 2 * @text.words.size + 1
      and note == notes.note_on(@text.words, @alignments, note.start, note.end)
  }

  // No word that the copies all lack is without a note that labels it.
  claim if @witnesses.size > 0 {
    notes.labels_all(@text.words, @alignments, @notes, @text.words.size)
  }

  // Each word is in just one numbered line.
  claim @lines.size > 0 and lines.run_up_to(@lines, @text.words.size)

  // The losses say just where each copy is missing.
  claim losses.are_true(@losses, @alignments)
  claim losses.are_complete(@losses, @alignments)
  claim losses.are_grouped(@losses)

pub fn Edition.new(
  take text: Prose,
  take witnesses: List<Frozen<Transcription>>,
  take spellings: Frozen<Spellings>,
) -> Edition {
  claim result.text == old text and result.witnesses == old witnesses
  claim result.spellings.pairs == (old spellings).pairs

  alignments = align.align_all(text.words, witnesses)
  found = notes.collate(text.words, alignments, passages.ends(text.words, alignments))
  lost = losses.find(alignments)
  wrapped = lines.wrap(text)
  Edition { text, witnesses, alignments, notes: found, losses: lost, lines: wrapped, spellings }
}

// The pairs only decide which list a reading is in, so nothing is aligned again.
pub fn Edition.with_pairs(self, take pairs: List<Pair>) -> Edition {
  claim result.spellings.pairs == old pairs
  claim result.text == @text and result.witnesses == @witnesses and result.notes == @notes
  claim result.losses == @losses

  Edition { ..copy self, spellings: Frozen.of(Spellings(pairs)) }
}

// The index of the line that has this slot. A space goes with the word before it.
pub fn Edition.line_of(self, slot: Size) -> Size {
  @lines[1..].partition_point(line => 2 * line.start < slot)
}

pub fn Edition.last_slot(self) -> Size { 2 * @text.words.size }

pub fn Edition.note_covering(self, slot: Size) -> read Note? {
  note = try @notes.get(@notes.partition_point(note => note.end <= slot))
  if note.start <= slot { note } else { none }
}

// The readings to choose from at this slot. Outside a dispute, they're those of the slot alone.
pub fn Edition.alternatives_at(self, slot: Size) -> Note {
  if @note_covering(slot) is some(note) and note.is_disputed(@text.words) { return note }
  notes.note_on(@text.words, @alignments, slot, slot + 1)
}
