# Notes

## Rules that must always hold
1. Each copy's words, its own brackets and its scraps included, can be rebuilt exactly from the
   edited text and the two lists together, and no reading is in both.
2. Copies with the same reading are grouped, and each copy is in just one group.
3. A missing page is never treated as an omission, or as support for the text.
4. Wording found in no copy is labeled as the editor's, and wording that a copy has is not.
5. The notes always describe the text and the paired spellings as they are now.
6. The editor's work is never lost. One `u` exactly undoes any change to the text or the pairs, even
   a new base, with its corrections and its paragraphs. Each change is saved, or she is told that it
   isn't.
7. The pamphlet's own brackets never make a gap, and never hide one.
8. Nothing but accidentals is kept out of NOTES: from the text and NOTES alone, a reader gets each
   copy's wording and its missing stretches.
9. The text and the pairs change apart, and neither changes the copies. Pairing or removing a
   spelling never changes the text, or what any copy is said to read. Choosing a base never changes
   a pair, a transcription or a copy's letter.
10. Choosing a base brings no word into the text that the chosen copy doesn't have. Nor does it drop
    a word of the text in favor of a scrap, or of an unlike word right beside a gap.
11. A copy that only spaces words differently is never said to omit or add one of them.

## Other rules
- A copy that just stops, with no mark, is taken to omit the rest.
- It takes four matching words to be sure of an omission beside a gap. If the text has "want cheap
  bread" and a copy has `want bread [missing]`, its "bread" may be taken for a fragment.
- Notes are cut and copies grouped by their exact words, accidentals included. Spacing, line breaks
  and paragraphs aren't compared.
- A reading is accidental only as a whole. One difference of wording puts all of it in NOTES.
- `s` takes a reading that's only punctuation for an omission, and a reading in the place of only
  punctuation for an addition. So no pair has an empty side.
- A pair of phrases holds with any paired spelling of their words. With `to day = today` and
  `day = daye`, "to daye" is a spelling of "today".
- Chains through two phrases that overlap aren't all followed. With `to day = today` and
  `day light = daylight`, "today light" against "to daylight" stays in NOTES until it's paired too.
- `s` refuses a reading that has the text's words in another order, setting aside accidentals and
  paired single words. Two words count as paired if any chain joins them. Pairs that were made from
  such a reading earlier stay.
- `s` also refuses a reading if any copy in its group has one of its words and another in each
  other's places, with at most three words between them in the text or in the copy. Punctuation that
  stands alone isn't counted. That holds even where `s` would pair whole phrases.
- Pairing, removing a pair, and undoing either leave the caret where it is.
- In SPELLINGS, a word that is `=` or begins with a backslash has a backslash before it.
- "Found in no copy" is about that place. A word that the editor moves, or types where no copy has
  it, is hers, even if the copies use it elsewhere.
- Lines are wrapped at 64 columns, so they have the same numbers on every screen and in the export.
  A transcription's own line breaks aren't kept.
- Neighboring words share a note if they divide the copies in the same way. Words that a copy only
  spaces differently, accidentals aside ("for euer" and "Forever"), share one whatever the others read.
  They count as shared words beside that copy's gap, unless they touch a gap on both sides.
- Where another copy has lost some of those words, what it has in that note is a fragment, and an
  entry of its own says which words are missing. Adopting the fragment keeps those. Adopting any other
  reading replaces all the words of its note.
- A passage that a copy has in another place is noted as an omission and an addition.
- Copies that make the same move, skip or addition have it cut in one way, and are named together
  in its notes. So loading another copy can change how an earlier one's notes are cut.
- Words that a copy lacks right beside its gap count as missing, since nothing could tell them apart.
- Beside a gap, a copy shares a word if the alignment sets it against one of the text's that's the
  same or much alike. It isn't enough that the word occurs somewhere among the lost ones. One that
  stands behind two or more variants in a row, or an omission, may be left in the fragment.
- One shared word is enough to end a gap's reach, however common that word is.
- Two words are much alike if more than half of their pairs of neighboring letters are in both,
  accidentals aside. A word's start and end count as letters. Paired spellings play no part.
- A missing page can't be adopted. The words that survive beside it can, and so can a scrap.
- A scrap is printed in the space beside the missing words, as in `the ^ ] ri frag. (B)`. It isn't
  taken for the same word of the text's if that would make the copy omit or add one beside it.
- The text starts with the first copy's scraps, as words.
- If both the text and the copy have a paragraph break in or beside a note's words, adopting gives the
  text the copy's breaks there. For a group, its first copy counts. Otherwise the text keeps its own
  at the note's edges, except that added words bring a break that's beside them in the copy.
- `b` gives the text every reading of the chosen copy, fragments included but not scraps, and its
  paragraphs, in one step. The editor's corrections give way. If nothing would change, the caret
  stays, and so does what can be redone. Where the copy is missing, the text keeps its words,
  corrections and paragraphs.
- Blank lines around a `[missing]` mark may only set it off. So at each end of the words that `b`
  keeps there, the text keeps its own paragraph break, or its lack of one. Only if the copy adds
  words other than scraps at that end, with a break among or beside them, does it take the copy's.
  Where neither has any words at the gap, there's a break if either has one.
- A transcription with a faulty mark is refused. That's a bracket with no backslash that isn't part
  of a mark, with the word "missing" inside it and within 20 words, as in `[page 2 missing`,
  `\[page 2 missing]` or `[page 2 is missing here]`. An edition that was saved with one doesn't open
  until that copy is corrected and loaded by `--update`.
- Escapes are read in a saved edition's copies, but not in its text.
- A mark may have brackets inside it, as in `[page [2] missing]`.
- `[missing]` is an ordinary word if the editor types it into the text.
- A copy is known by its file's name, without the folder, so two can't have the same name. One can
  be removed only by editing work.json, which moves the later copies' letters up.
- On 8 rows or more, the screen has the title bar, the caret's line, the selected reading and the
  bottom row. To keep a row for the text, the panel of notes goes first, and then the panel of
  readings shrinks. The help, the readings in full and the list of pairs may cover them while
  they're open.
- If a group's letters would push its reading's first word off the screen, they're cut short, on a
  screen of any height. `v` lists them all.
- An edition can be open in one terminal at a time. Its undo history lasts until it's closed.
- A failed save is shown in the title bar, in the place of the line and the number of copies, and
  tried again. If it still fails at the end, the text and the pairs are printed, and the program
  exits with 1.
- export.txt is replaced each time that `x` is pressed, and at no other time. If the export fails its
  check, which would be a bug, the old file is kept and she is told.
