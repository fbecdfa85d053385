// The changes that the editor can make at the caret, and their history.
import ./adoption
import ./base
import ./caret { Motion }
import ./edition { Edition }
import ./exchanges
import ./lists
import ./notes { Note }
import ./prose { Prose }
import ./slots { is_space }
import ./spelling { Pair }

// Puts `wording` in the place of the words from `start` up to `end`.
type Change { start: Size, end: Size, wording: Prose }

// Puts `pairs` in the place of the paired spellings from `start` up to `end`.
type PairChange { start: Size, end: Size, pairs: List<Pair> }

type Step = text(Change) | pairs(PairChange)

// Where typed words go, in relation to the word at the caret.
pub type Placement = instead | before | after

pub type Adoption = adopted | already_in_text | is_missing | no_such_reading

pub type Pairing =
  | paired(List<Pair>)
  | is_missing
  | is_fragment
  | is_omission
  | is_addition
  | is_reordering
  | already_in_text
  | already_accidental

// The large parts are Frozen, because the screen's library copies this for every key.
pub type Editor {
  pub readonly edition: Frozen<Edition>,
  pub readonly caret: Size,
  undoable: List<Frozen<Step>> = [],
  redoable: List<Frozen<Step>> = [],
}
  // Whatever changes the text or the pairs adds a step that undoes it, and keeps the earlier steps.
  claim every method except [apply, change_text, change_pairs, undo] {
    (is_same_work(@edition, old @edition) and @undoable == old @undoable)
      or (@undoable.last() is some(step)
        and @undoable == old @undoable + [step]
        and leads(step, @edition, old @edition))
  }

  // No editing touches the transcriptions.
  claim every method { @edition.witnesses == old @edition.witnesses }

// Whether the change turns one text into the other, with its paragraphs.
spec fn turns(change: Change, before: Prose, after: Prose) -> Bool {
  change.start <= change.end <= before.words.size
    and after.words
      == before.words[..change.start] + change.wording.words + before.words[change.end..]
    and after.breaks
      == before.breaks[..change.start] + change.wording.breaks + before.breaks[change.end + 1..]
}

pub spec fn is_same_work(one: Edition, other: Edition) -> Bool {
  one.text == other.text and one.spellings.pairs == other.spellings.pairs
}

// Whether the step turns one edition's text and pairs into the other's.
spec fn leads(step: Step, before: Edition, after: Edition) -> Bool {
  pairs = before.spellings.pairs
  match step {
    :text(change) => turns(change, before.text, after.text) and after.spellings.pairs == pairs
    :pairs(change) => change.start <= change.end <= pairs.size
      and after.spellings.pairs == pairs[..change.start] + change.pairs + pairs[change.end..]
      and after.text == before.text
  }
}

pub fn Editor.new(take edition: Edition) -> Editor {
  start = caret.settled(edition, 0)
  Editor { edition: Frozen.of(edition), caret: start }
}

pub fn Editor.move(edit self, motion: Motion) { @caret = caret.moved(@edition, @caret, motion) }

// Returns false if the text doesn't have these words.
pub fn Editor.find(edit self, query: Str) -> Bool {
  @caret = caret.find(@edition, @caret, query) else return false
  true
}

pub fn Editor.alternatives(self) -> Note { @edition.alternatives_at(@caret) }

// The word at the caret, or nothing if it's at a space.
pub fn Editor.word(self) -> Text { slots.text_at(@edition.text.words, @caret).join("") }

// Returns the changed text, and the change that would restore this one.
fn Change.applied_to(self, text: Prose) -> (Prose, Change) {
  inverse = Change {
    start: @start,
    end: @start + @wording.words.size,
    wording: text.part(@start, @end),
  }

  (text.spliced(@start, @end, @wording), inverse)
}

// Undoing a change restores the text exactly, with its paragraphs.
pub proof fn is_undone_exactly(text: Prose, change: Change) {
  require change.start <= change.end <= text.words.size
  claim if change.applied_to(text) returns done {
    if done.1.applied_to(done.0) returns undone { undone.0 == text }
  }
}

// Rebuilds the notes for the changed text, and returns the change that undoes this one.
fn Editor.change_text(edit self, change: Change) -> Change {
  (text, inverse) = change.applied_to(@edition.text)
  @edition = Frozen.of(Edition(text, copy @edition.witnesses, @edition.spellings))
  first_slot = 2 * change.start + if change.wording.words.is_empty() { 0 } else { 1 }
  @caret = caret.settled(@edition, first_slot)
  inverse
}

// Returns the change that undoes this one.
fn Editor.change_pairs(edit self, change: PairChange) -> PairChange {
  pairs = @edition.spellings.pairs
  inverse = PairChange {
    start: change.start,
    end: change.start + change.pairs.size,
    pairs: copy pairs[change.start..change.end],
  }

  @edition =
    Frozen.of(@edition.with_pairs(pairs[..change.start] + change.pairs + pairs[change.end..]))
  inverse
}

fn Editor.apply(edit self, step: Step) -> Frozen<Step> {
  claim leads(step, old @edition, @edition)
  claim leads(result, @edition, old @edition)
  claim if step is :pairs(_) { reads_alike(@edition, old @edition) }

  inverse: Step = match step {
    :text(change) => :text(@change_text(change))
    :pairs(change) => :pairs(@change_pairs(change))
  }

  Frozen.of(inverse)
}

fn Editor.record(edit self, step: Step) {
  claim if step is :pairs(_) { reads_alike(@edition, old @edition) }

  undoing = @apply(step)
  @undoable.push(undoing)
  @redoable.clear()
}

fn Editor.make(edit self, change: Change) {
  if change.wording != @edition.text.part(change.start, change.end) { @record(:text(change)) }
}

// Keeps the paragraph breaks on either side.
fn Editor.reword(edit self, start: Size, end: Size, wording: Prose) {
  @make(Change { start, end, wording: wording.with_edges_of(@edition.text, start, end) })
}

// `index` chooses among the groups of `alternatives()`.
pub fn Editor.adopt(edit self, index: Size) -> Adoption {
  claim result is :adopted or identical(self, old self)

  note = @alternatives()
  group = note.groups.get(index) else return :no_such_reading
  if group.reading.is_missing() { return :is_missing }
  if group.reading.supports(note.lemma(@edition.text.words)) { return :already_in_text }

  // A fragment may be just the text's own words that survive, and the rest is missing.
  wording = adoption.wording(@edition, note, group)
  if wording.words == note.lemma(@edition.text.words) { return :is_missing }

  @make(Change { start: slots.word_at(note.start), end: slots.word_at(note.end), wording })
  :adopted
}

// Adopts all the readings of the copy with this index. Returns false if that would change nothing.
pub fn Editor.change_base(edit self, index: Size) -> Bool {
  require index < @edition.witnesses.size
  spec before = old @edition
  spec chosen = before.witnesses[index]
  claim @edition.text.words
    == base.readings(before.text.words, before.alignments[index], 2 * before.text.words.size + 1)
  claim every word in @edition.text.words {
    base.has_whole(chosen, word) or before.text.words.has(word)
  }

  // A copy with no gap becomes the text, with its paragraphs.
  claim if not chosen.gaps.has(true) {
    @edition.text.words == chosen.prose.words and every at in 1..chosen.prose.words.size {
      @edition.text.breaks[at] == chosen.prose.breaks[at]
    }
  }

  // There's a step to undo just if the text has changed, and the pairs never do.
  claim result == (@edition.text != before.text)
  claim @undoable.size == old @undoable.size + if result { 1 } else { 0 }
  claim @edition.spellings.pairs == before.spellings.pairs

  text = @edition.text
  wording = base.rebased(text, @edition.alignments[index])

  // Editing can leave a break at either end, where it isn't seen.
  if wording.with_edges(false, false) == text.with_edges(false, false) { return false }
  @record(:text(Change { start: 0, end: text.words.size, wording }))
  @move(:text_start)
  true
}

// Typing nothing instead of a word deletes it. At a space, every placement is the same.
pub fn Editor.enter(edit self, typed: Str, placement: Placement) {
  wording = Prose.parse(typed)
  (start, end) = (@caret / 2, (@caret + 1) / 2)
  match placement {
    _ if is_space(@caret) => @reword(start, end, wording)
    :instead => @reword(start, end, wording)
    :after => @reword(end, end, wording)
    :before => {
      edged = wording.with_edges(@edition.text.breaks[start], false)
      @make(Change { start, end: start, wording: edged })
    }
  }
}

// Starts a paragraph at the caret, or joins the one that starts there to the one before.
pub fn Editor.toggle_paragraph(edit self) {
  at = @caret / 2
  text = @edition.text
  if at == 0 or at == text.words.size { return }
  wording = text.part(at, at + 1).with_edges(not text.breaks[at], text.breaks[at + 1])
  @make(Change { start: at, end: at + 1, wording })
}

// Whether the two have the same text, and say the same of what each copy reads and is missing.
spec fn reads_alike(one: Edition, other: Edition) -> Bool {
  one.text == other.text and one.notes == other.notes and one.losses == other.losses
}

// Takes one of the groups of `alternatives()` for another spelling of the text's words.
pub fn Editor.pair(edit self, index: Size) -> Pairing {
  claim reads_alike(@edition, old @edition)
  claim result is :paired(_) or is_same_work(@edition, old @edition)

  note = @alternatives()
  (lemma, reading) = (note.lemma(@edition.text.words), note.groups[index].reading)
  if reading.is_missing() { return :is_missing }
  if reading.is_incomplete { return :is_fragment }
  if reading.words == lemma { return :already_in_text }
  if lists.is_accidental(@edition, note, reading) { return :already_accidental }

  // A pair with an empty side would make it an accidental to leave those words out anywhere.
  if not spelling.has_wording(reading.words) { return :is_omission }
  if not spelling.has_wording(lemma) { return :is_addition }
  if exchanges.is_reordering(@edition, note, note.groups[index]) { return :is_reordering }

  pairs = @edition.spellings.pairs_for(lemma, reading.words)
  end = @edition.spellings.pairs.size
  @record(:pairs(PairChange { start: end, end, pairs }))
  :paired(pairs)
}

pub fn Editor.remove_pair(edit self, index: Size) {
  claim reads_alike(@edition, old @edition)

  @record(:pairs(PairChange { start: index, end: index + 1, pairs: [] }))
}

// Returns false if there's nothing to undo.
pub fn Editor.undo(edit self) -> Bool {
  // It takes the latest step, and only that one.
  claim result == (old @undoable.size > 0)
  claim if (old @undoable).last() is some(step) {
    leads(step, old @edition, @edition) and old @undoable == @undoable + [step]
  } else {
    is_same_work(@edition, old @edition)
  }

  step = @undoable.pop() else return false
  redoing = @apply(step)
  @redoable.push(redoing)
  true
}

pub fn Editor.redo(edit self) -> Bool {
  step = @redoable.pop() else return false
  undoing = @apply(step)
  @undoable.push(undoing)
  true
}
