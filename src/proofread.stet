// Checks an export against the editor's text and the transcriptions themselves. It knows nothing of
// the alignments or the notes that the export was written from, so it can't share their mistakes.
import printf
import ./rebuild { Export, Footnote, Rebuilt, Variant }
import ./transcription { Transcription }

pub table Fault | message: LogLine {
  unreadable    | "it can't be read back"
  wrong_text    | "its text isn't the editor's"
  wrong_sources | "it doesn't list each copy under a letter of its own"
  not_grouped   | "its readings aren't grouped"
  wrong_list    | "it doesn't keep its two lists apart"
  wrong_words   | "it doesn't give back a copy's words"
  wrong_gaps    | "it doesn't show just where a copy is missing"
  wrong_label   | "it doesn't label just the editor's wording as hers"
}

// A copy as it's printed, and its transcription's gaps.
type Witness { siglum: Str, printed: Rebuilt, gaps: [Bool] }

fn has_repeats<T: Key + Copy>(items: [T]) -> Bool { Set.of(items).size < items.size }

fn missing_in(note: Footnote) -> List<Text> {
  note.variants.filter(variant => variant.content is :missing).flat_map(variant => variant.sigla)
}

// An entry in ACCIDENTALS has a reading of its own, and never a fragment.
fn can_be_accidental(note: Footnote) -> Bool {
  note.variants.any(variant => variant.content is not :missing)
    and not note.variants.any(variant => variant.content is :fragment(_))
}

// Makes one note of two entries on the same words. Returns none if `ed.` is in NOTES, or if they
// don't name the same copies as missing. An entry for a missing stretch names only its own.
fn joined(note: Footnote, accidental: Footnote) -> Footnote? {
  readings = note.variants.filter(variant => variant.content is not :missing)
  (here, there) = (missing_in(note), missing_in(accidental))
  agree = if readings.is_empty() { here.all(siglum => there.has(siglum)) } else { here == there }
  if note.is_editors or not agree { return none }
  Footnote { ..accidental, variants: readings + accidental.variants }
}

// Whether this entry only says that the words of another are missing, where that has a fragment.
fn explains_fragment(entry: Footnote, other: Footnote) -> Bool {
  [Variant { content: :missing, sigla }] = entry.variants else return false
  named = sigla.map(siglum => other.content_for(siglum))
  entry.start < entry.end
    and (entry.start, entry.end) == (other.start, other.end)
    and not entry.is_editors
    and named.any(content => content is some(:fragment(_)))
    and named.all(content => content is some(:fragment(_) | :missing))
}

// Each comes directly after the entry that it explains.
fn without_explanations(notes: [Footnote]) -> List<Footnote> {
  var kept = List<Footnote>()
  for entry in notes {
    if not (kept.last() is some(other) and explains_fragment(entry, other)) { kept.push(entry) }
  }

  kept
}

// The notes of both lists, as they'd be in one.
fn whole_notes(export: Export) -> List<Footnote>? {
  var notes = Map.of(export.notes, note => ((note.start, note.end), note))
  for entry in export.accidentals {
    if not can_be_accidental(entry) { return none }
    place = (entry.start, entry.end)
    notes[place] = if notes.get(place) is some(note) { try joined(note, entry) } else { entry }
  }

  notes.values()
}

// No reading or copy comes twice, and no copy is named for agreeing with the text.
fn is_grouped(note: Footnote, text: [Text], sigla: [Text]) -> Bool {
  named = note.variants.flat_map(variant => variant.sigla)
  not has_repeats(note.variants.map(variant => variant.content))
    and not has_repeats(named)
    and named.all(siglum => sigla.has(siglum))
    and note.variants.all(variant => {
      variant.content is :missing or variant.content.wording() != text[note.start..note.end]
    })
}

// Whether each sign is true of the transcription, and each of its gaps is shown by one.
fn Witness.has_true_signs(self, notes: [Footnote]) -> Bool {
  var is_in_fragment = List.filled(@printed.is_kept.size, false)
  var is_in_variant = copy is_in_fragment
  for note in notes {
    content = note.content_for(@siglum) else continue
    for at in note.start..note.end {
      if content is :fragment(_) { is_in_fragment[at] = true }
      if content is :words(_) | :omitted { is_in_variant[at] = true }
    }
  }

  if any at, is_covered in is_in_variant { is_covered and is_in_fragment[at] } { return false }

  var shown = List.filled(@gaps.size, false)
  for note in notes {
    content = note.content_for(@siglum) else continue
    size = content.wording().size
    from = @printed.places[note.start] - if note.start == note.end { size } else { 0 }
    match content {
      :omitted => if @gaps[from] { return false }
      // A fragment on the text's words shows their gap, and doesn't say where among its own that
      // is.
      :missing if note.start == note.end => {
        beside = is_in_fragment[max(note.start - 1, 0)..].first_items(min(note.start + 1, 2))
        if not beside.has(true) { shown[@printed.places[note.start]] = true }
      }
      :missing => for at in note.start..note.end {
        if is_in_variant[at] { return false }
        if not is_in_fragment[at] { shown[@printed.places[at]] = true }
      }
      :fragment(_) => {
        if not @gaps[from..from + size + 1].has(true) { return false }
        for at in from..=from + size { shown[at] = @gaps[at] or shown[at] }
      }
      :words(_) => {
        // A variant of the text's words may border on a gap, but an addition there is a fragment.
        around = if note.start == note.end {
          @gaps[from..from + size + 1]
        } else {
          @gaps[from + 1..from + size]
        }

        if around.has(true) { return false }
      }
    }
  }

  shown == @gaps
}

// Whether the copy is evidence that nothing stood in the note's space.
fn Witness.has_nothing_at(self, note: Footnote) -> Bool {
  note.content_for(@siglum) is none and not @gaps[@printed.places[note.start]]
}

// A word, or leaving words out, is labeled as the editor's exactly when no copy agrees, and
// only once.
fn has_true_labels(notes: [Footnote], word_count: Size, witnesses: [Witness]) -> Bool {
  var is_labeled = List.filled(word_count, false)
  for note in notes {
    if note.start == note.end {
      is_her_choice = note.variants.any(variant => variant.content is not :missing)
        and not witnesses.any(witness => witness.has_nothing_at(note))
      if note.is_editors != is_her_choice { return false }
    } else if note.is_editors {
      if is_labeled[note.start..note.end].has(true) { return false }
      for at in note.start..note.end { is_labeled[at] = true }
    }
  }

  every at, is_hers in is_labeled {
    is_hers != witnesses.any(witness => witness.printed.is_kept[at])
  }
}

pub fn first_fault(document: Str, text: [Text], copies: [Frozen<Transcription>]) -> Fault? {
  var export = rebuild.read_export(document) else return :unreadable
  export.notes = without_explanations(export.notes)
  if export.words != text { return :wrong_text }

  sigla = export.sources.map(source => source.siglum)
  names = copies.map(witness => "{printf.replace_control_chars(witness.name).trim()}")
  if has_repeats(sigla) or export.sources.map(source => source.name) != names {
    return :wrong_sources
  }

  for list in [export.notes[..], export.accidentals[..]] {
    if has_repeats(list.map(note => (note.start, note.end))) { return :not_grouped }
    if not list.all(note => is_grouped(note, text, sigla)) { return :not_grouped }
  }

  notes = whole_notes(export) else return :wrong_list
  if not notes.all(note => is_grouped(note, text, sigla)) { return :not_grouped }

  var witnesses = List<Witness>()
  for index, source in copies {
    witness = Witness {
      siglum: sigla[index],
      printed: export.rebuilt(sigla[index]),
      gaps: source.gaps,
    }

    if witness.printed.words != source.prose.words { return :wrong_words }
    if not witness.has_true_signs(notes) { return :wrong_gaps }

    // A reader of NOTES alone has to be told of every gap too.
    if not witness.has_true_signs(export.notes) { return :wrong_gaps }
    witnesses.push(witness)
  }

  if has_true_labels(notes, text.size, witnesses) { none } else { :wrong_label }
}
