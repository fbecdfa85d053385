// Checks an export against the editor's text and the transcriptions themselves. It knows nothing of
// the alignments or the notes that the export was written from, so it can't share their mistakes.
import printf
import ./rebuild { Content, Export, Footnote, Rebuilt, Variant }
import ./transcription { Transcription }

pub table Fault | message: LogLine {
  unreadable    | "it can't be read back"
  wrong_text    | "its text isn't the editor's"
  wrong_sources | "it doesn't list each copy under a letter of its own"
  not_grouped   | "its readings aren't grouped"
  wrong_list    | "it doesn't keep its two lists apart"
  wrong_words   | "it doesn't give back a copy's words"
  wrong_gaps    | "it doesn't show just where a copy is missing"
  wrong_label   | "it doesn't label just the editor's wording as hers"
}

// A copy as it's printed, and its transcription's gaps.
type Witness { siglum: Str, printed: Rebuilt, gaps: [Bool] }

fn has_repeats<T: Key + Copy>(items: [T]) -> Bool { Set.of(items).size < items.size }

fn missing_in(note: Footnote) -> List<Text> {
  note.variants.filter(variant => variant.content is :missing).flat_map(variant => variant.sigla)
}

// An entry in ACCIDENTALS has a reading of its own, and never a fragment.
fn can_be_accidental(note: Footnote) -> Bool {
  note.variants.any(variant => variant.content is not :missing)
    and not note.variants.any(variant => variant.content is :fragment(_))
}

// Makes one note of two entries on the same words. Returns none if `ed.` is in NOTES, or if they
// don't name the same copies as missing. An entry for a missing stretch names only its own.
fn joined(note: Footnote, accidental: Footnote) -> Footnote? {
  readings = note.variants.filter(variant => variant.content is not :missing)
  (here, there) = (missing_in(note), missing_in(accidental))
  agree = if readings.is_empty() { here.all(siglum => there.has(siglum)) } else { here == there }
  if note.is_editors or not agree { return none }
  Footnote { ..accidental, variants: readings + accidental.variants }
}

// The notes of both lists, as they'd be in one.
fn whole_notes(export: Export) -> List<Footnote>? {
  var notes = Map.of(export.notes, note => ((note.start, note.end), note))
  for entry in export.accidentals {
    if not can_be_accidental(entry) { return none }
    place = (entry.start, entry.end)
    notes[place] = if notes.get(place) is some(note) { try joined(note, entry) } else { entry }
  }

  notes.values()
}

// No reading or copy comes twice, and no copy is named for agreeing with the text.
fn is_grouped(note: Footnote, text: [Text], sigla: [Text]) -> Bool {
  named = note.variants.flat_map(variant => variant.sigla)
  not has_repeats(note.variants.map(variant => variant.content))
    and not has_repeats(named)
    and named.all(siglum => sigla.has(siglum))
    and note.variants.all(variant => {
      variant.content is :missing or variant.content.wording() != text[note.start..note.end]
    })
}

// Words that one copy spaces differently share a note, even if another has lost some of them. That
// one then has a fragment on the text's words, where any other fragment is in a space. A second
// entry, its *explanation*, says which of the words are lost:
//
//     to day ] today (B) | day frag. (C)
//     to ] [missing] (C)
//
// If they all are, the two entries are on the same words:
//
//     today ] to day (B) | so frag. (C)
//     today ] [missing] (C)
//
// Whether `entry` is an explanation of that second kind, for `other`.
fn explains_fragment(entry: Footnote, other: Footnote) -> Bool {
  [Variant { content: :missing, sigla }] = entry.variants else return false
  named = sigla.map(siglum => other.content_for(siglum))
  entry.start < entry.end
    and (entry.start, entry.end) == (other.start, other.end)
    and not entry.is_editors
    and named.any(content => content is some(:fragment(_)))
    and named.all(content => content is some(:fragment(_) | :missing))
}

// Leaves those out, since they'd be taken for a note that comes twice. Each is directly after the
// entry that it explains.
fn without_explanations(notes: [Footnote]) -> List<Footnote> {
  var kept = List<Footnote>()
  for entry in notes {
    if not (kept.last() is some(other) and explains_fragment(entry, other)) { kept.push(entry) }
  }

  kept
}

// What a note says of one copy: that in the place of the text's words from `start` up to `end`, it
// has its own from `from` up to `to`. A gap is known by the number of the copy's words before it.
type Statement { content: Content, start: Size, end: Size, from: Size, to: Size }

fn Statement.is_in_space(self) -> Bool { @start == @end }

fn Witness.statements(self, notes: [Footnote]) -> List<Statement> {
  notes.filter_map(note => {
    content = try note.content_for(@siglum)
    size = content.wording().size
    from = @printed.places[note.start] - if note.start == note.end { size } else { 0 }
    Statement { content, start: note.start, end: note.end, from, to: from + size }
  })
}

// What a copy is said to have for one of the text's words. An omission counts as a variant.
type Cover = nothing | variant | fragment

// Returns none if a word is under both a variant and a fragment.
fn covers(statements: [Statement], word_count: Size) -> List<Cover>? {
  var found = List.filled(word_count, Cover.nothing)
  for statement in statements {
    cover: Cover = match statement.content {
      :words(_) | :omitted => :variant
      :fragment(_) => :fragment
      :missing => continue
    }

    for at in statement.start..statement.end {
      if found[at] != :nothing and found[at] != cover { return none }
      found[at] = cover
    }
  }

  found
}

// Where a `[missing]` says that the copy has gaps. It doesn't say that for words that are under a
// fragment, as "to" is in the first example above, or for a space beside them. Their gap could be
// anywhere among the fragment's words, so it's left for the fragment to show.
fn Witness.places_called_missing(self, statement: Statement, covered: [Cover]) -> List<Size> {
  (start, end) = (statement.start, statement.end)
  if statement.is_in_space() {
    is_beside_fragment = covered.get(start - 1) == :fragment or covered.get(start) == :fragment
    return if is_beside_fragment { [] } else { [statement.from] }
  }

  var places = List<Size>()
  for at in start..end {
    if covered[at] != :fragment { places.push(@printed.places[at]) }
  }

  places
}

// Whether the statement's sign, or its lack of one, is true of the transcription.
fn Witness.is_true(self, statement: Statement, covered: [Cover]) -> Bool {
  (from, to) = (statement.from, statement.to)
  match statement.content {
    :omitted => not @gaps[from]
    :missing => not covered[statement.start..statement.end].has(:variant)
      and @places_called_missing(statement, covered).all(place => @gaps[place])
    :fragment(_) => @gaps[from..to + 1].has(true)
    // A variant of the text's words may border on a gap, but an addition there is a fragment.
    :words(_) if statement.is_in_space() => not @gaps[from..to + 1].has(true)
    :words(_) => not @gaps[from + 1..to].has(true)
  }
}

// Whether each of the transcription's gaps has a `[missing]`, or is in or beside a fragment.
fn Witness.shows_every_gap(self, statements: [Statement], covered: [Cover]) -> Bool {
  var unshown = copy @gaps
  for statement in statements {
    match statement.content {
      :missing => for place in @places_called_missing(statement, covered) { unshown[place] = false }
      :fragment(_) => for place in statement.from..=statement.to { unshown[place] = false }
      :words(_) | :omitted => {}
    }
  }

  not unshown.has(true)
}

fn Witness.has_true_signs(self, notes: [Footnote]) -> Bool {
  statements = @statements(notes)
  covered = covers(statements, @printed.is_kept.size) else return false
  statements.all(statement => @is_true(statement, covered))
    and @shows_every_gap(statements, covered)
}

// Whether the copy is evidence that nothing stood in the note's space.
fn Witness.has_nothing_at(self, note: Footnote) -> Bool {
  note.content_for(@siglum) is none and not @gaps[@printed.places[note.start]]
}

// A word, or leaving words out, is labeled as the editor's exactly when no copy agrees, and
// only once.
fn has_true_labels(notes: [Footnote], word_count: Size, witnesses: [Witness]) -> Bool {
  var is_labeled = List.filled(word_count, false)
  for note in notes {
    if note.start == note.end {
      is_her_choice = note.variants.any(variant => variant.content is not :missing)
        and not witnesses.any(witness => witness.has_nothing_at(note))
      if note.is_editors != is_her_choice { return false }
    } else if note.is_editors {
      if is_labeled[note.start..note.end].has(true) { return false }
      for at in note.start..note.end { is_labeled[at] = true }
    }
  }

  every at, is_hers in is_labeled {
    is_hers != witnesses.any(witness => witness.printed.is_kept[at])
  }
}

pub fn first_fault(document: Str, text: [Text], copies: [Frozen<Transcription>]) -> Fault? {
  var export = rebuild.read_export(document) else return :unreadable
  export.notes = without_explanations(export.notes)
  if export.words != text { return :wrong_text }

  sigla = export.sources.map(source => source.siglum)
  names = copies.map(witness => "{printf.replace_control_chars(witness.name).trim()}")
  if has_repeats(sigla) or export.sources.map(source => source.name) != names {
    return :wrong_sources
  }

  for list in [export.notes[..], export.accidentals[..]] {
    if has_repeats(list.map(note => (note.start, note.end))) { return :not_grouped }
    if not list.all(note => is_grouped(note, text, sigla)) { return :not_grouped }
  }

  notes = whole_notes(export) else return :wrong_list
  if not notes.all(note => is_grouped(note, text, sigla)) { return :not_grouped }

  var witnesses = List<Witness>()
  for index, source in copies {
    witness = Witness {
      siglum: sigla[index],
      printed: export.rebuilt(sigla[index]),
      gaps: source.gaps,
    }

    if witness.printed.words != source.prose.words { return :wrong_words }
    if not witness.has_true_signs(notes) { return :wrong_gaps }

    // A reader of NOTES alone has to be told of every gap too.
    if not witness.has_true_signs(export.notes) { return :wrong_gaps }
    witnesses.push(witness)
  }

  if has_true_labels(notes, text.size, witnesses) { none } else { :wrong_label }
}
