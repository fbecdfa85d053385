test "work reads back as it was saved" (text: Text, source: Text) {
  witness = Transcription.parse("a.txt", "{source} [missing]") catch _ { return }
  work = Work { text: Prose.parse(text), witnesses: [Frozen.of(witness)] }
  expect Work.from_json(work.to_json()) == work
}

expect Work.from_json(`{"paragraphs":[],"copies":[]}`) fails json.Error { .. }

test "a copy is added once, and replaced only if that's asked for" {
  var work = Work(Transcription.parse("a.txt", "one"))
  work.add(Transcription.parse("b.txt", "one"), false)
  work.add(Transcription.parse("a.txt", "one"), false)
  expect work.add(Transcription.parse("a.txt", "two"), false) fails NameTaken { name: "a.txt" }
  expect work.witnesses.map(witness => witness.source).join(" ") == "one one"

  work.add(Transcription.parse("a.txt", "two"), true)
  expect work.witnesses.map(witness => witness.source).join(" ") == "two one"
  expect work.text.words == ["one"]
}

test "a saved copy's escapes are read, and the saved text is kept as it was" {
  work = Work.from_json(
    `{"paragraphs":["a \\[sic\\]"],"copies":[{"name":"a.txt","transcription":"a \\[missing\\]"}]}`
  )
  expect work.text.words == ["a", `\[sic\]`]
  expect work.witnesses[0].prose.words == ["a", "[missing]"]
}

test "pairs read back as they were saved, in order" (pairs: List<Pair>) {
  work = Work { ..Work(Transcription.parse("a.txt", "one")), pairs }
  expect Work.from_json(work.to_json()) == work
}

const older_edition = `{"paragraphs":["a"],"copies":[{"name":"a.txt","transcription":"a"}]}`

expect Work.from_json(older_edition).pairs.is_empty()

test "a saved pair with an empty side is refused" {
  damaged = older_edition.replace("]}", `],"spellings":[{"ours":["a"],"theirs":[]}]}`)
  expect Work.from_json(damaged) fails json.Error { .. }
}
