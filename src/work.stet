// What's kept between sittings: the working text, the transcriptions and the paired spellings. The
// notes are rebuilt.
import json { Json }
import ./prose { Prose }
import ./spelling { Pair }
import ./transcription { BrokenMark, Transcription }

pub data Work { text: Prose, witnesses: List<Frozen<Transcription>>, pairs: List<Pair> = [] }

data SavedCopy { name: Text, transcription: Text }

data Saved { paragraphs: List<Text>, copies: List<SavedCopy>, spellings: List<Pair> = [] }
  where copies.size > 0, "has no copies"

Saved is Json { is_saved = true }

pub data NameTaken { name: Text }

pub NameTaken is Shown {
  fn text(self) -> LogLine {
    "the edition has a different copy named {@name}. Rename this one, or replace that one with --update"
  }
}

// A saved copy that has a faulty mark, which an earlier version may have accepted.
pub data BrokenCopy { name: Text, mark: BrokenMark }

pub BrokenCopy is Shown {
  fn text(self) -> LogLine {
    "the edition's copy of {@name}: {@mark}. Correct that file, and load it again with --update"
  }
}

// The text begins as that of the first copy.
pub fn Work.new(take first: Transcription) -> Work {
  Work { text: first.prose, witnesses: [Frozen.of(first)] }
}

// A copy is known by its name, and keeps its place and so its letter.
pub fn Work.add(edit self, take witness: Transcription, may_replace: Bool) {
  at = @witnesses.find_where(other => other.name == witness.name)
    else return @witnesses.push(Frozen.of(witness))

  if @witnesses[at].source != witness.source and not may_replace {
    fail NameTaken { name: witness.name }
  }

  @witnesses[at] = Frozen.of(witness)
}

pub fn Work.to_json(self) -> Text {
  copies =
    @witnesses.map(witness => SavedCopy { name: witness.name, transcription: witness.source })
  saved = Saved { paragraphs: @text.paragraphs(), copies, spellings: @pairs }
  "{json.pretty(json.encode(saved))}\n"
}

fn SavedCopy.parsed(self, updates: [Transcription]) -> Transcription {
  Transcription.parse(@name, @transcription) catch mark {
    updates.first_where(update => update.name == @name) else fail BrokenCopy { name: @name, mark }
  }
}

// One of the `updates` stands in for a saved copy of the same name that can't be read, so that the
// text isn't lost along with it.
pub fn Work.from_json(source: [u8], updates: [Transcription] = []) -> Work {
  saved = json.decode_saved<Saved>(source)
  Work {
    text: Prose.parse(saved.paragraphs.join("\n\n")),
    witnesses: saved.copies.map(item => Frozen.of(item.parsed(updates))),
    pairs: saved.spellings,
  }
}
