# Notes

## Open questions about the spec
- **May a screen of 24 rows change, to show the selected reading?** It's meant to stay as it is, but
  the reading has to show however many copies there are. On 80 columns, the letters of about 31
  copies that agree would hide it. So there, and only there, the letters are cut short.
- **Should a saved edition open if the new escapes make one of its marks faulty?** That's a copy with
  `\[page 2 missing]` or `[page 2 missing\]`. It's refused like any saved copy with a faulty mark,
  and its text is kept, since reading it as words could turn a missing page into an omission.

## Rules that must always hold
1. Each copy's words, its own brackets included, can be rebuilt exactly from the edited text and its
   notes.
2. Copies with the same reading are grouped, and each copy is in just one group.
3. A missing page is never treated as an omission, or as support for the text.
4. Wording found in no copy is labeled as the editor's, and wording that a copy has is not.
5. The notes always describe the text as it is now.
6. The editor's work is never lost: a change can be undone, and it's saved or she is told that it isn't.
7. The pamphlet's own brackets never make a gap, and never hide one.

## Other rules
- A copy that just stops, with no mark, is taken to omit the rest.
- It takes four matching words to be sure of an omission beside a gap. If the text has "want cheap
  bread" and a copy has `want bread [missing]`, the copy may be taken to read "bread" for "cheap".
- Every character of a word counts: spelling, capitals and attached punctuation. Spacing, line
  breaks and paragraphs aren't compared.
- "Found in no copy" is about that place. A word that the editor moves, or types where no copy has
  it, is hers, even if the copies use it elsewhere.
- Lines are wrapped at 64 columns, so they have the same numbers on every screen and in the export.
  A transcription's own line breaks aren't kept.
- Neighboring words share a note if they divide the copies in the same way, or if a copy only spaces
  them differently ("to day" and "today"). Adopting a reading replaces all the words of its note.
- A passage that a copy has in another place is noted as an omission and an addition.
- Copies that make the same move, skip or addition have it cut in one way, and are named together
  in its notes. So loading another copy can change how an earlier one's notes are cut.
- Words that a copy lacks right beside its gap count as missing, since nothing could tell them apart.
- A missing page can't be adopted. The words that survive beside it can.
- A transcription with a faulty mark is refused. That's a bracket with no backslash that isn't part
  of a mark, with the word "missing" inside it and within 20 words, as in `[page 2 missing`,
  `\[page 2 missing]` or `[page 2 is missing here]`. An edition that was saved with one doesn't open
  until that copy is corrected and loaded by `--update`.
- Escapes are read in a saved edition's copies, but not in its text.
- A mark may have brackets inside it, as in `[page [2] missing]`.
- `[missing]` is an ordinary word if the editor types it into the text.
- A copy is known by its file's name, without the folder, so two can't have the same name. One can
  be removed only by editing work.json, which moves the later copies' letters up.
- On 8 rows or more, the screen has the title bar, the caret's line, the selected reading and the
  bottom row. To keep a row for the text, the panel of notes goes first, and then the panel of
  readings shrinks. The help and the readings in full may cover them while they're open.
- If a group's letters would push its reading's first word off the screen, they're cut short. `v`
  lists them all.
- An edition can be open in one terminal at a time. Its undo history lasts until it's closed.
- A failed save is shown in the title bar and tried again. If it still fails at the end, the text is
  printed, and the program exits with 1.
- export.txt is replaced each time that `x` is pressed, and at no other time. If the export fails its
  check, which would be a bug, the old file is kept and she is told.
