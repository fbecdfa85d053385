// What's kept between sittings: the working text and the transcriptions. The notes are rebuilt.
import json { Json }
import ./prose { Prose }
import ./transcription { Transcription }

pub data Work { text: Prose, witnesses: List<Frozen<Transcription>> }

data SavedCopy { name: Text, transcription: Text }

data Saved { paragraphs: List<Text>, copies: List<SavedCopy> }
  where copies.size > 0, "has no copies"

Saved is Json { is_saved = true }

pub data NameTaken { name: Text }

pub NameTaken is Shown {
  fn text(self) -> LogLine {
    "the edition has a different copy named {@name}. Rename this one, or replace that one with --update"
  }
}

// The text begins as that of the first copy.
pub fn Work.new(take first: Transcription) -> Work {
  Work { text: first.prose, witnesses: [Frozen.of(first)] }
}

// A copy is known by its name, and keeps its place and so its letter.
pub fn Work.add(edit self, take witness: Transcription, may_replace: Bool) {
  at = @witnesses.find_where(other => other.name == witness.name)
    else return @witnesses.push(Frozen.of(witness))

  if @witnesses[at].source != witness.source and not may_replace {
    fail NameTaken { name: witness.name }
  }

  @witnesses[at] = Frozen.of(witness)
}

pub fn Work.to_json(self) -> Text {
  copies =
    @witnesses.map(witness => SavedCopy { name: witness.name, transcription: witness.source })
  "{json.pretty(json.encode(Saved { paragraphs: @text.paragraphs(), copies }))}\n"
}

pub fn Work.from_json(source: [u8]) -> Work {
  saved = json.decode_saved<Saved>(source)
  Work {
    text: Prose.parse(saved.paragraphs.join("\n\n")),
    witnesses: saved.copies.map(
      item => Frozen.of(Transcription.parse(item.name, item.transcription))
    ),
  }
}
