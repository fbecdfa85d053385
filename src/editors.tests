// Helpers for the tests that work through an Editor.
import ./base
import ./editor { Editor, Pairing }
import ./samples

pub fn editing(text: Str, sources: [Text]) -> Editor { Editor(samples.edition(text, sources)) }

// The text starts as the first copy, without its marks.
pub fn collating(sources: [Text]) -> Editor { Editor(samples.collated(sources)) }

// The text, with " / " between its paragraphs.
pub fn shown(editor: Editor) -> Text { editor.edition.text.paragraphs().join(" / ") }

// What the text becomes if this copy is chosen as its base, in the same form.
pub fn rebased_on(text: Str, source: Str) -> Text {
  edition = samples.edition(text, [source])
  base.rebased(edition.text, edition.alignments[0]).paragraphs().join(" / ")
}

// The entries of NOTES and of ACCIDENTALS, without their line numbers.
pub fn in_notes(editor: Editor) -> List<Text> { samples.listed(editor.edition, :wording) }
pub fn in_accidentals(editor: Editor) -> List<Text> { samples.listed(editor.edition, :accidentals) }

// Goes to the next note, and pairs the reading with this index.
pub fn pair_next(edit editor: Editor, index: Size) -> Pairing {
  editor.move(:next_note)
  editor.pair(index)
}
