// Returns the words, with a # at each gap.
fn marked(source: Str) -> Text {
  parsed = Transcription.parse("a.txt", source)
  var parts = List<Text>()
  for at, is_gap in parsed.gaps {
    if is_gap { parts.push("#") }
    if parsed.prose.words.get(at) is some(word) { parts.push(word) }
  }

  parts.join(" ")
}

expect marked("a [missing] b") == "a # b"
expect marked("\u{feff}[Missing: page 1]\na\n[two leaves missing.]") == "# a #"
expect marked("bro[missing]ken [missing] [missing]") == "bro # ken #"
expect marked("[sic] [the missing link] missing") == "[sic] [the missing link] missing"
expect marked("[so [missing] on]") == "[so # on]"
expect marked("a\n[missing page\n3] b") fails BrokenMark { line_number: 2 }
expect marked("[page 3\nMISSING] b") fails BrokenMark { line_number: 2 }

test "a mark on a line of its own doesn't end the paragraph" {
  expect Transcription.parse("a.txt", "a\n[missing]\nb\n\nc").prose.paragraphs() == ["a b", "c"]
}

test "any text is read or refused" (pieces: List<Text>) {
  parsed = Transcription.parse("a.txt", pieces.join("[missing]")) catch BrokenMark(_) { return }
  expect pieces.size < 2 or parsed.gaps.has(true)
}

expect [0, 25, 26, 27, 701, 702].map(index => siglum(index)) == ["A", "Z", "AA", "AB", "ZZ", "AAA"]
