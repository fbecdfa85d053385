# Notes

## Open questions about the spec
- **How is a missing page told from an omission?** The words alone can't show it, so the
  transcription has to mark it, with `[missing]` or a remark such as `[page 3 missing]`. A copy
  that just stops, with no mark, is taken to omit the rest.
- **What makes two words the same?** Every character: spelling, capitals and attached punctuation
  all count, since a copy couldn't otherwise be rebuilt exactly. Spacing, line breaks and paragraphs
  aren't compared.
- **Is "found in no copy" about the whole copy, or that place in it?** That place. A word that the
  editor moves, or types where no copy has it, is hers, even if the copies use it elsewhere.

## Rules that must always hold
1. Each copy's words can be rebuilt exactly from the edited text and its notes.
2. Copies with the same reading are grouped, and each copy is in just one group.
3. A missing page is never treated as an omission, or as support for the text.
4. Wording found in no copy is labeled as the editor's, and wording that a copy has is not.
5. The notes always describe the text as it is now.
6. The editor's work is never lost: a change can be undone, and it's saved or she is told that it isn't.
