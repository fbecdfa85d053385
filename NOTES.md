# Notes

## Rules that must always hold
1. Each copy's words, its own brackets and its scraps included, can be rebuilt exactly from the
   edited text and the two lists together, and no reading is in both.
2. Copies with the same reading are grouped, and each copy is in just one group.
3. A missing page is never treated as an omission, or as support for the text.
4. Wording found in no copy is labeled as the editor's, and wording that a copy has is not.
5. The notes always describe the text and the paired spellings as they are now.
6. The editor's work is never lost. One `u` exactly undoes any change to the text or the pairs, even
   a new base, with its corrections and its paragraphs. Each change is saved, or she is told that it
   isn't.
7. The pamphlet's own brackets never make a gap, and never hide one.
8. Nothing but accidentals is kept out of NOTES: from the text and NOTES alone, a reader gets each
   copy's wording and its missing stretches.
9. The text and the pairs change apart, and neither changes the copies. Pairing or removing a
   spelling never changes the text, or what any copy is said to read. Choosing a base never changes
   a pair, a transcription or a copy's letter.
10. Choosing a base brings no word into the text that the chosen copy doesn't have. Nor does it drop
    a word of the text in favor of a scrap, or of an unlike word right beside a gap.
11. A copy that only spaces words differently is never said to omit or add one of them.

## Other rules
These are the ones that neither SPEC.md nor README.md gives.

### Transcriptions
- A faulty mark is refused. That's a bracket with no backslash that isn't part of a mark, with the
  word "missing" inside it and within 20 words, as in `[page 2 missing` or `\[page 2 missing]`. An
  edition that was saved with one doesn't open until that copy is corrected and loaded by `--update`.
- A mark may have brackets inside it, as in `[page [2] missing]`.
- Marks and escapes are read in a saved edition's copies, but never in its text. So `[missing]` is an
  ordinary word if the editor types it.
- A copy is known by its file's name, without the folder, so two can't have the same name.

### How notes are cut
- Notes are cut and copies grouped by their exact words, accidentals included. The white space
  between words, line breaks and paragraphs aren't compared.
- Neighboring words share a note if they divide the copies in the same way.
- Words count as only spaced differently even if their accidentals differ too, as in "for euer" and
  "Forever".
- A passage that a copy has in another place is noted as an omission and an addition.
- Copies that make the same move, skip or addition have it cut in one way, and are named together
  in its notes. So loading another copy can change how an earlier one's notes are cut.
- "Found in no copy" is about that place. A word that the editor moves, or types where no copy has
  it, is hers, even if the copies use it elsewhere.

### Gaps and scraps
- Beside a gap, a copy shares a word only if the alignment sets it against the text's. It isn't
  enough that the word occurs somewhere among the lost ones. Words that it only spaces differently
  are shared too, unless they touch a gap on both sides.
- Two words are much alike if more than half of their pairs of neighboring letters are in both,
  accidentals aside. A word's start and end count as letters. Paired spellings play no part.
- A scrap is printed in the space beside the missing words, as in `the ^ ] ri frag. (B)`. It isn't
  taken for the same word of the text's if that would make the copy omit or add one beside it.
- The text starts with the first copy's scraps, as words.

### Adopting, and changing the base
- A missing page can't be adopted, but a fragment can, even a scrap. Adopting a fragment keeps the
  words that its copy has lost. Any other reading replaces all the words of its note.
- If both the text and the copy have a paragraph break in or beside a note's words, adopting gives the
  text the copy's breaks there. For a group, its first copy counts. Otherwise the text keeps its own
  at the note's edges, except that added words bring a break that's beside them in the copy.
- Blank lines around a `[missing]` mark may only set it off. So at each end of the words that `b`
  keeps there, the text keeps its own paragraph break, or its lack of one. Only if the copy adds
  words other than scraps at that end, with a break among or beside them, does it take the copy's.
  Where neither has any words at the gap, there's a break if either has one.
- A `b` that would change nothing neither moves the caret nor ends what can be redone.

### Pairing
- `s` takes a reading that's only punctuation for an omission, and a reading in the place of only
  punctuation for an addition. So no pair has an empty side.
- A pair of phrases holds with any paired spelling of their words. With `to day = today` and
  `day = daye`, "to daye" is a spelling of "today".
- In asking whether words change places, `s` sets aside accidentals, and single words that any chain
  of pairs joins. An exchange counts in any copy of the group, even where `s` would pair whole
  phrases. The words between may be counted in the text or in the copy, without any punctuation that
  stands alone.
- Pairing, removing a pair, and undoing either don't move the caret.

### The screen, saving and the export
- Lines are wrapped at 64 columns, so they have the same numbers on every screen and in the export.
  A transcription's own line breaks aren't kept.
- On 8 rows or more, the screen has the title bar, the caret's line, the selected reading and the
  bottom row. To keep a row for the text, the panel of notes goes first, and then the panel of
  readings shrinks. The help, the readings in full and the list of pairs may cover them while
  they're open.
- If a group's letters would push its reading's first word off the screen, they're cut short, on a
  screen of any height. `v` lists them all.
- A failed save is shown in the title bar, in the place of the line and the number of copies, and
  tried again. If it still fails at the end, the text and the pairs are printed, and the program
  exits with 1.
- export.txt is replaced each time that `x` is pressed, and at no other time. If the export fails its
  check, which would be a bug, the old file is kept and she is told.
- In SPELLINGS, a word that is `=` or begins with a backslash has a backslash before it.
