expect Prose.parse(" one\ttwo,\r\nthree\u{a0}four ").words == ["one", "two,", "three", "four"]
expect Prose.parse("\n\na b\nc\n \n\nd\n\n").paragraphs() == ["a b c", "d"]
expect Prose.parse(" \n").paragraphs().is_empty()
expect Prose.parse("\u{feff}").words == ["\u{feff}"]

test "paragraphs read back as the same prose" (source: Text) {
  prose = Prose.parse(source)
  expect Prose.parse(prose.paragraphs().join("\n\n")) == prose
}
