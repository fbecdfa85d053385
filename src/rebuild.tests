fn rebuilt(notes: Str, siglum: Str) -> Text? {
  document = "TEXT\n1  the cat and the dog\n\n2  ran # away\nNOTES\n{notes}\nCOPIES\n"
  (try copy_words(document, siglum)).join(" ")
}

expect rebuilt("1 the #2 ] a (B,AA) | om. (C)", "A") == "the cat and the dog ran # away"
expect rebuilt("1 the #2 ] a (B,AA) | om. (C)", "AA") == "the cat and a dog ran # away"
expect rebuilt("1 the #2 ] a (B,AA) | om. (C)", "C") == "the cat and dog ran # away"
expect rebuilt("1-2 cat … \\# ] [missing] (A)", "A") == "the away"

expect rebuilt("1 ^ the ] O (A)\n2 away ^ ] ed. | \\om.\n   far frag. (A)", "A")
  == "O the cat and the dog ran # away om. far"

expect rebuilt("1 ran ] walked (A)", "A") is none
expect rebuilt("1 the #3 ] a (A)", "A") is none
