// Returns the words, with a # at each gap.
fn marked(source: Str) -> Text {
  parsed = Transcription.parse("a.txt", source)
  var parts = List<Text>()
  for at, is_gap in parsed.gaps {
    if is_gap { parts.push("#") }
    if parsed.prose.words.get(at) is some(word) { parts.push(word) }
  }

  parts.join(" ")
}

expect marked("a [missing] b") == "a # b"
expect marked("\u{feff}[Missing: page 1]\na\n[two leaves missing.]") == "# a #"
expect marked("bro[missing]ken [missing] [missing]") == "bro # ken #"
expect marked("[sic] the missing link [sic] missing") == "[sic] the missing link [sic] missing"
expect marked("[sic] [the missing link] missing") fails BrokenMark { line_number: 1 }
expect marked("[so [missing] on]") == "[so # on]"
expect marked("a\n[missing page\n3] b") fails BrokenMark { line_number: 2 }
expect marked("[page 3\nMISSING] b") fails BrokenMark { line_number: 2 }
expect marked("a [page [2] missing.] b [missing: [A2] only] c") == "a # b # c"

test "half a mark is refused, whatever stands between its bracket and its word" {
  (source, line_number) = each(
    ("one two three [pages 2-3\nmissing.] eight nine ten", 2),
    ("one two three [ missing eight nine ten", 1),
    ("one two three [page 2 missing eight nine ten", 1),
    ("one two three [pages 2-3\nmissing eight nine ten", 2),
    ("one two three missing: page 2] eight nine ten", 1),
    ("one [page [2] missing) ten", 1),
    ("one [\n\nMissing\n\n] ten", 3),
    ("one [missing] two [missing three [sic] ten", 1),
  )
  expect marked(source) fails BrokenMark(mark) and mark.line_number == line_number
}

test "a remark with missing in the middle is refused" {
  expect marked("one\ntwo [page 2 is missing here] nine") fails BrokenMark { line_number: 2 }
}

test "brackets that make no mark are words, even where the text says missing" {
  source = each(
    "he spoke, [dismissing] them",
    "[1] missing persons [2]",
    "[a long\nremark] on missing [the\npoint]",
    "a] missing [b",
  )
  expect marked(source) == source.replace("\n", " ")
}

test "a backslash makes a bracket the pamphlet's own, and is an ordinary character elsewhere" {
  expect marked(`was \[found missing\] at`) == "was [found missing] at"
  expect marked(`\[the missing link\] in [page \[2\] missing] it`) == "[the missing link] in # it"
  expect marked(`this and\or \\[that\] \`) == `this and\or \[that] \`
  expect marked("was [found missing] at") == "was # at"
}

test "a faulty mark is refused, with a word on how to write the pamphlet's own brackets" {
  remark = each("[the missing link]", `\[page 2 missing]`, `[page 2 missing\]`)
  expect marked("He sought {remark} in vain.") fails BrokenMark(mark) and "{mark}".contains(`\[`)
}

test "a stray bracket reaches for 20 words" {
  (near, far) = ("word ".repeat(19), "word ".repeat(20))
  expect marked(each("[{near}missing", "missing {near}]")) fails BrokenMark { line_number: 1 }
  source = each("[{far}missing", "missing {far}]")
  expect marked(source) == source
}

test "a mark that's wrapped anywhere, or has lost a bracket, is never taken for words" {
  mark = each(
    "[missing]",
    "[ Missing ]",
    "[pages 2-3 missing.]",
    "[missing: two leaves, torn out]",
    "[(p. [4]) MISSING]",
  )
  expect marked("one {mark} two") == "one # two"

  at = each(1..mark.size)
  is_inside_word = mark[at - 1].is_letter() and mark[at].is_letter()
  if not is_inside_word {
    expect marked("one {mark[..at]}\n{mark[at..]} two") fails BrokenMark { .. }
  }

  expect marked("one {mark[1..]} two") fails BrokenMark { .. }
  expect marked("one {mark[..mark.size - 1]} two") fails BrokenMark { .. }
}

type Filler = List<u8> where it.size <= 12

fn filler(picks: [u8]) -> Text {
  words = ["page", "2", "is", "here", "pp. 3-4;", "[sic]", "(torn)", "leaves,"]
  picks.map(pick => words[pick % words.size]).join(" ")
}

test "no remark that says missing is taken for the copy's words" (before: Filler, after: Filler) {
  remark = "[{filler(before)} {each("missing", "Missing:")} {filler(after)}]"
  read = marked("one {remark} two") catch BrokenMark(_) { return }
  expect read == "one # two"
}

type Item = word | remark | mark | long_mark | line_break | blank_line

test "the words and the gaps are just those that were written" (items: List<Item>) {
  var source = "", expected = List<Text>()
  for index, item in items {
    written = match item {
      :word => "w{index}"
      :remark => "[w{index}]"
      :mark => "[missing]"
      :long_mark => "[Page {index} missing.]"
      :line_break => "\r\n"
      :blank_line => "\n\n"
    }

    source.add(" {written}")
    if item is :word | :remark { expected.push(written) }
    if item is :mark | :long_mark and expected.last() != "#" { expected.push("#") }
  }

  expect marked(source) == expected.join(" ")
}

const bits: List<Text> = ["[", "]", "missing", "[missing]", `\`, " ", "\n", "page", "w ".repeat(19)]

test "any wording can be transcribed, and keeps just the gaps that are marked" (
  pages: List<List<u8>>,
) {
  printed = pages.map(picks => "x{picks.map(pick => bits[pick % bits.size]).join("")}")
  written = printed.map(page => page.replace("[", `\[`).replace("]", `\]`))
  expect marked(written.join(" [missing] ")) == printed.join(" # ").words().list().join(" ")
}

// Returns the line of a faulty mark in place of the words.
fn outcome(source: Str) -> Text {
  marked(source) catch BrokenMark(mark) { "{mark.line_number}" }
}

test "the pamphlet's own brackets have no more effect on a mark than parentheses" (
  picks: List<u8>,
) {
  choices = bits.filter(bit => bit != `\`) + ["(", ")", `\(`, `\)`]
  source = picks.map(pick => choices[pick % choices.size]).join("")
  expect outcome(source.replace("(", `\[`).replace(")", `\]`))
    == outcome(source).replace("(", "[").replace(")", "]")
}

fn scraps_of(source: Str) -> Text {
  parsed = Transcription.parse("a.txt", source)
  var found = List<Text>()
  for at, word in parsed.prose.words {
    if parsed.scraps[at] { found.push(word) }
  }

  found.join(" ")
}

test scraps_of {
  "the [missing] or"                     => ""
  "the\n[missing]\nor"                   => ""
  "the\u{a0}[missing]\tor"               => ""
  "the ri[missing]er, or"                => "ri er,"
  "a [missing]b c[page 2 missing] d"     => "b c"
  "[missing]a[missing][missing] b [sic]" => "a"
  `was \[[missing]\] at \[missing\]`     => "[ ]"
}

test "a mark on a line of its own doesn't end the paragraph" {
  expect Transcription.parse("a.txt", "a\n[missing]\nb\n\nc").prose.paragraphs() == ["a b", "c"]
}

test "any text is read or refused" (pieces: List<Text>) {
  parsed = Transcription.parse("a.txt", pieces.join("[missing]")) catch BrokenMark(_) { return }
  expect pieces.size < 2 or parsed.gaps.has(true)
}

expect [0, 25, 26, 27, 701, 702].map(index => siglum(index)) == ["A", "Z", "AA", "AB", "ZZ", "AAA"]
