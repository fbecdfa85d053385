fn words(source: Str) -> List<Text> { source.words().map(word => "{word}") }

fn is_same(ours: Str, theirs: Str) -> Bool {
  forward = is_same_wording(words(ours), words(theirs))
  expect forward == is_same_wording(words(theirs), words(ours))
  forward
}

test "capitals and old letters aren't wording" {
  (ours, theirs) = each(
    ("Well", "well"),
    ("ÆTHER", "æther"),
    ("ſo", "So"),
    ("haue", "have"),
    ("VPON", "upon"),
    ("Iohn maior", "John major"),
  )
  expect is_same(ours, theirs)
}

test "punctuation is wording only inside a word" {
  for mark in `.,;:!?()[]'"‘’“”-–—`.chars {
    expect is_same("so long", "{mark}so {mark} long{mark}{mark}") and is_same("{mark}", "")
    expect not is_same("15", "1{mark}5")
  }
}

test "every other difference is of wording" {
  (ours, theirs) = each(
    ("poore", "poor"),
    ("to day", "today"),
    ("&", ""),
    ("well*", "well"),
    ("«well»", "well"),
    ("well…", "well"),
    ("café", "cafe"),
    ("daß", "dass"),
    ("vvell", "well"),
    ("is truly", "truly is"),
    ("so so", "so"),
  )
  expect not is_same(ours, theirs)
}
