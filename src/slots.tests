test "the slots are a text's words and the spaces around them" {
  text: List<Text> = ["we", "go"]
  held = List.filled_by(count(text.size), slot => text_at(text, slot).join(""))
  expect held == ["", "we", "", "go", ""]
  expect held[of_word(1)] == "go" and space_before(1) == 2 and word_at(2) == 1 and word_at(3) == 1
  expect text_in(text, space_at_or_before(3), space_at_or_after(3)) == ["go"]
}
