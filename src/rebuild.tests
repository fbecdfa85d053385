fn with_notes(notes: Str) -> Export? {
  text = "1  the cat and the dog\n\n2  ran # away"
  read_export("TEXT\n{text}\nNOTES\n{notes}\nCOPIES\nA     my copy.txt\nKEY\n")
}

fn rebuilt(notes: Str, siglum: Str) -> Text? {
  (try with_notes(notes)).rebuilt(siglum).words.join(" ")
}

expect rebuilt("1 the #2 ] a (B,AA) | om. (C)", "A") == "the cat and the dog ran # away"
expect rebuilt("1 the #2 ] a (B,AA) | om. (C)", "AA") == "the cat and a dog ran # away"
expect rebuilt("1 the #2 ] a (B,AA) | om. (C)", "C") == "the cat and dog ran # away"
expect rebuilt("1-2 cat … \\# ] [missing] (A)", "A") == "the away"

expect rebuilt("1 ^ the ] O (A)\n2 away ^ ] ed. | \\om.\n   far frag. (A)", "A")
  == "O the cat and the dog ran # away om. far"

expect rebuilt("1 ran ] walked (A)", "A") is none
expect rebuilt("1 the #3 ] a (A)", "A") is none

test "each sign is read for what it says" {
  export = with_notes("1 cat and ] ed. | om. (A) | [missing] (B,C) | x frag. (D) | \\om. (E)")
  variants: List<Variant> = [
    Variant { content: :omitted, sigla: ["A"] },
    Variant { content: :missing, sigla: ["B", "C"] },
    Variant { content: :fragment(["x"]), sigla: ["D"] },
    Variant { content: :words(["om."]), sigla: ["E"] },
  ]
  expect export?.notes == [Footnote { start: 1, end: 3, is_editors: true, variants }]
  expect export?.sources == [Source { siglum: "A", name: "my copy.txt" }]
}

test "a malformed note isn't read" {
  readings = each("", "(A)", "x", "x om. (A)", "frag. (A)", "x (A) | ed.", "ed. x (A)", "x (A) |")
  expect with_notes("1 cat ] {readings}") is none
}

expect read_export("TEXT\n1  a\n3  b\nNOTES\nCOPIES\nKEY\n") is none
expect with_notes(each("]", "  x (A)")) is none
expect read_export("NOTES\nTEXT\nCOPIES\nKEY\n") is none

test "a copy is rebuilt from both lists" {
  lists = "1 cat ] rat (A)\nACCIDENTALS\n1 cat ] Cat (B)\n1 dog ] dog, (A)"
  expect rebuilt(lists, "A") == "the rat and the dog, ran # away"
  expect rebuilt(lists, "B") == "the Cat and the dog ran # away"
  expect with_notes(lists)?.accidentals.size == 2
}

expect read_export("TEXT\nACCIDENTALS\nNOTES\nCOPIES\nKEY\n") is none
