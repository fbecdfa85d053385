# Reviews

Each review describes the commit that it names. Of the bugs below, 4, 5, 6 and 9 are still open. The
spare brackets of bug 10 are now scraps, which `b` leaves out, but they still bring no warning.

## 2027-01-09, of ec8bddd

I ran the built program on a pseudo-terminal and in tmux. In each case below, the text starts as
copy A, and ¶ is a blank line.

### Bugs, worst first

**1. Punctuation beside a mark is taken for the copy's reading of the lost word, and `b` deletes
that word.**
- Input: A is `They walk to the river, or pay a penny.` B is `They walk to the [word missing], or
  pay a penny.` Export, press `b`, `B`, Enter, and export again.
- Right: B is missing at "river,", and the text keeps that word. README.md says to mark a damaged
  place in this way, and that "where that copy is missing, the text keeps what it has". Rule 3 says
  that a gap is never an omission. Without B's comma, the program gets it right.
- Seen: NOTES has `the ^ ] [missing] (B)` and `river, ] , (B)`, so B is said to lack the word. `s` on
  that reading says "That's an omission". After `b`, the text is `They walk to the , or pay a
  penny.`, and the export passes its check. `b` lost the word in all of 200 such places in real
  prose. `[page 2 missing].` and `"[missing]"` go wrong in the same way.

**2. Where two copies are damaged side by side, a lost word is taken for a variant, and `b` deletes
it.**
- Input: A is `Neighbours, [missing] yeares since the well was shut up.` B is `Neighbours, it is now
  seven [missing] the well was shut up.` Export, choose B, and export again.
- Right: A is missing at "it is now seven", and B at "yeares since" (rule 3). `b` gives `Neighbours,
  it is now seven yeares since the well was shut up.` The two stretches share no word, and nothing is
  omitted, so this is none of README.md's known cases.
- Seen: NOTES has `yeares ] seven (B)` and `since ] [missing] (B)`. After `b`, the text is
  `Neighbours, it is now seven since the well was shut up.`, with `seven ] yeares (A)`. On
  sample/abbey.txt, with adjoining losses of 5, 10 or 20 words each, `b` lost a word in 370 of 652
  trials. With 40 words each, it did in 4 of 104.

**3. `s` pairs words that only change places, if a third copy differs in one of them.**
- Input: A is `Their fathers had freely.` B is `Their fathers freely had.` C is `Their fathers had
  freely!` Press `n`, Tab and `s`.
- Right: nothing changes, and the message says that the words only change places, as it does without
  C. The ticket says that `s` must refuse them, and README.md gives these very words as its example.
- Seen: the message is "Paired had = freely". NOTES is then empty, and B's word order is in
  ACCIDENTALS, as `had ] freely (B)` and `freely. ] had. (B) | freely! (C)`. It's the same if C has
  "hadde". With just two copies, `All men and women drink.` and `All women and men drink.` give
  `men = women`. In each case the exchange is cut into two notes, and so escapes the narrower words
  of the rule in NOTES.md.

**4. `b` runs two paragraphs together if the chosen copy begins or ends with its mark.**
- Input: A is `Shut the gate. ¶ [page missing] ¶ Go home.` B is `Shut the gate. ¶ Lock the well. ¶
  [page missing]`. Choose B.
- Right: three paragraphs. The text has a break before "Go home.", and B has one after "well.", so by
  NOTES.md there's one whichever of them decides. There is one if both copies go on with `¶ Finis.`
- Seen: `Shut the gate. ¶ Lock the well. Go home.` Likewise, if B has lost the title of
  sample/abbey.txt and A the paragraph after it, the title is run into that paragraph. No note shows
  this, since paragraphs aren't compared.

### For the owner to decide

All but the first are gaps that README.md or NOTES.md names. I saw each of them. In the first four,
`b` changes words that the copy has only lost, and `u` brings them back if she notices in time.
- **A word of the copy's own beside its gap replaces a lost one.** With the text `Shut the gate. ¶ Go
  home now.` and B `Shut the gate. ¶ [page missing] ¶ FINIS`, NOTES has `now. ] FINIS (B)`, and `b`
  gives "Go home FINIS".
- **Two lost pages that share a phrase at their edges.** If A lacks the paragraph "Neighbours, …" of
  sample/abbey.txt and B the next, `b` gives "before the harvest. is come and gone". With adjoining
  losses of 50 to 200 words in repetitive legal prose, `b` gave a wrong text in 30 of 200 trials.
- **An omission just before a gap.** With `We want cheap bread and clean water for all.` and B
  `We want bread [missing] for all.`, `b` gives "We want bread bread and clean water".
- **A gap that isn't marked as README.md asks.** If a copy just stops, `b` deletes the rest of the
  text. `[illegible]`, `(missing)` and a long remark with "missing" over 20 words from both brackets
  are read as the copy's words, with no warning.
- **A reading in which only some words change places** (NOTES.md's open question). `s` on "poor
  freely had" for "poore had freely" pairs `had = freely` throughout the edition.

Should `b` keep the text's words, or warn her, wherever a reading touches a gap?

### Tried, with no fault found
- 3,000 random editions of odd text (the export's signs, escapes, gaps, control characters, empty
  copies) under random keys. Each was exported, and gave the same export when opened again.
- `b` on real prose with one lost page or a torn margin, 200 times each. With two copies' losses 4
  to 100 words apart, it gave the right text in 199 of 200.
- `b` twice, with undo and redo, on an empty copy, on one that's only a mark, and on copy AA.
- A byte-order mark, CRLF, text that isn't UTF-8, pasting, the same copy twice, and an export as a copy.
- A work.json that's cut short, empty or a link out of the folder (each is refused and kept),
  `--update`, a second editor, the folder renamed while in use, and a screen of 40 by 8.
- The other named gaps. Overlapping phrases and a move with a gap in it only give longer notes. A
  copy of 4,000 words with no phrase in common lost no word to `b`. I didn't meet the rare adoption
  that brings up its own undoing.
- Speed: 60 copies of 20,000 words, 12 of 200,000, and unrelated, repetitive or much damaged ones.
  Opening, changing the base and exporting took about 3 s in all, at most.

## 2027-01-09, of bf08990

A second review of the same code, so the four bugs above still stand. It looked at single adoptions,
paired phrases, accidentals, moves and omissions near a gap, and saving. I ran the built program on a
pseudo-terminal and in tmux. The text starts as copy A, and ¶ is a blank line. Every export below
passed its check.

### Bugs, worst first

**5. A passage that a copy has in another place is called missing, and `b` puts it in twice.**
- Input: A is `Shut the gate. ¶ Lock the well. ¶ Go home and sleep. ¶ Pay a penny for it.` B has lost
  one leaf and has the next two the other way round: `Shut the gate. ¶ [page missing] ¶ Pay a penny
  for it. ¶ Go home and sleep.` Export, and choose B.
- Right: B is missing only at "Lock the well.", and `b` gives each paragraph once. NOTES.md says that
  a passage in another place "is noted as an omission and an addition". Its rule on words that a copy
  lacks beside its gap doesn't fit, since B has these words.
- Seen: NOTES has `Lock … sleep. ] [missing] (B)` and `it. ^ ] Go home and sleep. (B)`. After `b`, the
  text ends `Go home and sleep. ¶ Pay a penny for it. ¶ Go home and sleep.`, and a note says that A
  omits the second. With 200-word pages of real prose, a whole page was doubled in 11 of 20 trials.

**6. One respelling between an omission and a gap turns the omission into a loss, and `b` doubles the
words between.**
- Input: A is `The pipes lie in the yard, where his geese have nested in them, and the poore walk two
  miles to the river.` B is `The pipes lie in the yard, and the poor walk two miles [missing]`. Export,
  and choose B.
- Right: `where … them, ] om. (B)`, `poore ] poor (B)` and `to the river. ] [missing] (B)`. Six words
  stand between the two places, and five match exactly. README.md's known case is of "one to three
  words", and NOTES.md says that four matching words are enough. If B has "poore", it's right.
- Seen: `yard, ^ ] and the poor walk two miles frag. (B)` and `where … river. ] [missing] (B)`. `b`
  gives `… the yard, and the poor walk two miles where his geese have nested in them, and the poore
  walk two miles to the river.` On sample/abbey.txt, `b` gave a wrong text in 38 of 200 trials with six
  words between and one respelled, in 12 of 200 with ten and two, and in none without respellings.

**7. A third copy cuts a word that's only spaced differently into two notes, and its pair then fails.**
- Input: A is `We pay never the less a penny.` B is `We pay nevertheless a penny.` Press `n`, Tab and
  `s`, and quit. Load C, `We pay never the lesse a penny.`, and export.
- Right: one note, with `never the less ] nevertheless (B)` still in ACCIDENTALS. By NOTES.md, words
  share a note "if a copy only spaces them differently", and by README.md a pair holds throughout.
- Seen: NOTES has `never the ] nevertheless (B)` and `less ] om. (B) | lesse (C)`, though SPELLINGS has
  `never the less = nevertheless`. So B is said to omit a word that it has. With all three loaded,
  adopting B's word gives "nevertheless less", and `s` on it pairs `never the = nevertheless`.
- Two words are enough if they have an old letter. `for euer`, `forever` and `for ever` give
  `for ] forever (B)` and `euer ] om. (B)`. `him ſelf`, `himself` and `him ſelfe` are cut likewise.

**8. Adopting a reading removes a paragraph break that every copy has, or adds one that none has.**
- Input: A is `Shut the gate. Lock it. ¶ Go home. Sleep well.` B is `Shut the gate. ¶ Sleep well.` Press
  `n` and `2`.
- Right: B's two paragraphs. The text had a break in the note's words, and B has one at that place.
- Seen: the one paragraph `Shut the gate. Sleep well.` The same happens with `Shut the gate. ¶ Lock it.
  Go home.` and B `Shut the gate! ¶ Go home.` With `Shut the gate. ¶ Goe home now.` and B `Shut the
  gate. Lock it. ¶ Go home now.`, it gives three: `Shut the gate. ¶ Lock it. ¶ Go home now.` No note or
  message shows the change, since paragraphs aren't compared.

**9. A copy that differs only in accidentals is said to omit and add a word, if punctuation stands
alone.**
- Input: A is `They say , the water is foul.` B is `They say The , water is foul.` Export.
- Right: NOTES is empty. README.md counts capitals, and punctuation "standing alone", as accidentals.
- Seen: NOTES has `say ^ ] The (B)` and `the ] om. (B)`. Likewise `We walk , but yet`, `We walk but ,
  yet` and `We walk , But yet` give `, ] but (B)` and `but ] , (B)`, which `s` won't pair. Of 200 pairs
  of 300-word copies that differed only in capitals, ſ and spaced commas and colons, 42 had entries in
  NOTES. None did with the punctuation joined to its words.

**10. A mark inside another pair of brackets leaves them as the copy's words.**
- Input: A is `They walk to the old river or pay a penny.` B is `They walk to [[missing]] or pay a
  penny.` Export, and choose B.
- Right: `the old river ] [missing] (B)`, as with `[missing [2]]`, or else B is refused. By NOTES.md a
  mark may have brackets inside it, and any other bracket with "missing" inside it is a faulty mark.
- Seen: B loads with no warning, and NOTES has `the ] [ (B)` and `river ] \] (B)`. `b` gives `They walk
  to [ old ] or pay a penny.` `[page [missing]]` and the slip `[page 2 missing]]` lose words too.

### For the owner to decide
- **A word that's cut by the damage is taken for a whole one.** `the ri[missing] or` against "the river
  or" gives `river ] ri (B)` with no `frag.` `b` then puts "ri" in the text, and `s` pairs `river = ri`.
  Should a mark that touches a word make it a fragment?
- **A work.json that's replaced while the edition is open,** as from a backup, is overwritten by the
  next change with no warning. If the folder is removed and made again, a second editor can open it,
  and the later save wins.
- **Words that look alike differ in wording:** `Alderman's` and `Alderman’s`, or "é" as one character
  and as two. That keeps to README.md, but each such word needs its own pair.

### Tried, with no fault found
- Stopping just after an edit by Ctrl-C, by closing the terminal, and by four signals. Saving under
  fast typing, and a save and an export that fail at a limit on file size.
- The folder reached through a link while open, one edition inside another, a copy from a pipe, no
  terminal, and two copies with one name.
- `x` typed in each prompt, correcting words with invisible characters, and the dialogs at 80 by 24.
- Adopting a moved passage note by note, filling the text's lost page from another copy, a page that's
  transcribed twice, and respellings right at a gap's edges, 40 to 200 times each in real prose.
- Speed at 12 copies of 20,000 words: shuffled pages, thousands of gaps, a short first copy, 3,000
  pairs, and heavy respelling. The slowest edit took 3 s, where 11 copies shared a spelling that the
  text lacks in nine words out of ten. README.md's 0.1 s is for lighter variation.
