# Reviews

## 2027-01-09, of ec8bddd

I ran the built program on a pseudo-terminal and in tmux. In each case below, the text starts as
copy A, and ¶ is a blank line.

### Bugs, worst first

**1. Punctuation beside a mark is taken for the copy's reading of the lost word, and `b` deletes
that word.**
- Input: A is `They walk to the river, or pay a penny.` B is `They walk to the [word missing], or
  pay a penny.` Export, press `b`, `B`, Enter, and export again.
- Right: B is missing at "river,", and the text keeps that word. README.md says to mark a damaged
  place in this way, and that "where that copy is missing, the text keeps what it has". Rule 3 says
  that a gap is never an omission. Without B's comma, the program gets it right.
- Seen: NOTES has `the ^ ] [missing] (B)` and `river, ] , (B)`, so B is said to lack the word. `s` on
  that reading says "That's an omission". After `b`, the text is `They walk to the , or pay a
  penny.`, and the export passes its check. `b` lost the word in all of 200 such places in real
  prose. `[page 2 missing].` and `"[missing]"` go wrong in the same way.

**2. Where two copies are damaged side by side, a lost word is taken for a variant, and `b` deletes
it.**
- Input: A is `Neighbours, [missing] yeares since the well was shut up.` B is `Neighbours, it is now
  seven [missing] the well was shut up.` Export, choose B, and export again.
- Right: A is missing at "it is now seven", and B at "yeares since" (rule 3). `b` gives `Neighbours,
  it is now seven yeares since the well was shut up.` The two stretches share no word, and nothing is
  omitted, so this is none of README.md's known cases.
- Seen: NOTES has `yeares ] seven (B)` and `since ] [missing] (B)`. After `b`, the text is
  `Neighbours, it is now seven since the well was shut up.`, with `seven ] yeares (A)`. On
  sample/abbey.txt, with adjoining losses of 5, 10 or 20 words each, `b` lost a word in 370 of 652
  trials. With 40 words each, it did in 4 of 104.

**3. `s` pairs words that only change places, if a third copy differs in one of them.**
- Input: A is `Their fathers had freely.` B is `Their fathers freely had.` C is `Their fathers had
  freely!` Press `n`, Tab and `s`.
- Right: nothing changes, and the message says that the words only change places, as it does without
  C. The ticket says that `s` must refuse them, and README.md gives these very words as its example.
- Seen: the message is "Paired had = freely". NOTES is then empty, and B's word order is in
  ACCIDENTALS, as `had ] freely (B)` and `freely. ] had. (B) | freely! (C)`. It's the same if C has
  "hadde". With just two copies, `All men and women drink.` and `All women and men drink.` give
  `men = women`. In each case the exchange is cut into two notes, and so escapes the narrower words
  of the rule in NOTES.md.

**4. `b` runs two paragraphs together if the chosen copy begins or ends with its mark.**
- Input: A is `Shut the gate. ¶ [page missing] ¶ Go home.` B is `Shut the gate. ¶ Lock the well. ¶
  [page missing]`. Choose B.
- Right: three paragraphs. The text has a break before "Go home.", and B has one after "well.", so by
  NOTES.md there's one whichever of them decides. There is one if both copies go on with `¶ Finis.`
- Seen: `Shut the gate. ¶ Lock the well. Go home.` Likewise, if B has lost the title of
  sample/abbey.txt and A the paragraph after it, the title is run into that paragraph. No note shows
  this, since paragraphs aren't compared.

### For the owner to decide

All but the first are gaps that README.md or NOTES.md names. I saw each of them. In the first four,
`b` changes words that the copy has only lost, and `u` brings them back if she notices in time.
- **A word of the copy's own beside its gap replaces a lost one.** With the text `Shut the gate. ¶ Go
  home now.` and B `Shut the gate. ¶ [page missing] ¶ FINIS`, NOTES has `now. ] FINIS (B)`, and `b`
  gives "Go home FINIS".
- **Two lost pages that share a phrase at their edges.** If A lacks the paragraph "Neighbours, …" of
  sample/abbey.txt and B the next, `b` gives "before the harvest. is come and gone". With adjoining
  losses of 50 to 200 words in repetitive legal prose, `b` gave a wrong text in 30 of 200 trials.
- **An omission just before a gap.** With `We want cheap bread and clean water for all.` and B
  `We want bread [missing] for all.`, `b` gives "We want bread bread and clean water".
- **A gap that isn't marked as README.md asks.** If a copy just stops, `b` deletes the rest of the
  text. `[illegible]`, `(missing)` and a long remark with "missing" over 20 words from both brackets
  are read as the copy's words, with no warning.
- **A reading in which only some words change places** (NOTES.md's open question). `s` on "poor
  freely had" for "poore had freely" pairs `had = freely` throughout the edition.

Should `b` keep the text's words, or warn her, wherever a reading touches a gap?

### Tried, with no fault found
- 3,000 random editions of odd text (the export's signs, escapes, gaps, control characters, empty
  copies) under random keys. Each was exported, and gave the same export when opened again.
- `b` on real prose with one lost page or a torn margin, 200 times each. With two copies' losses 4
  to 100 words apart, it gave the right text in 199 of 200.
- `b` twice, with undo and redo, on an empty copy, on one that's only a mark, and on copy AA.
- A byte-order mark, CRLF, text that isn't UTF-8, pasting, the same copy twice, and an export as a copy.
- A work.json that's cut short, empty or a link out of the folder (each is refused and kept),
  `--update`, a second editor, the folder renamed while in use, and a screen of 40 by 8.
- The other named gaps. Overlapping phrases and a move with a gap in it only give longer notes. A
  copy of 4,000 words with no phrase in common lost no word to `b`. I didn't meet the rare adoption
  that brings up its own undoing.
- Speed: 60 copies of 20,000 words, 12 of 200,000, and unrelated, repetitive or much damaged ones.
  Opening, changing the base and exporting took about 3 s in all, at most.
