import ./samples { split }

fn is_same(ours: Str, theirs: Str, pairs: [Text] = []) -> Bool {
  spellings = samples.spellings(pairs)
  forward = spellings.is_same_wording(split(ours), split(theirs))
  expect forward == spellings.is_same_wording(split(theirs), split(ours))
  forward
}

test "capitals and old letters aren't wording" {
  (ours, theirs) = each(
    ("Well", "well"),
    ("ÆTHER", "æther"),
    ("ſo", "So"),
    ("haue", "have"),
    ("VPON", "upon"),
    ("Iohn maior", "John major"),
  )
  expect is_same(ours, theirs)
}

test "punctuation is wording only inside a word" {
  for mark in `.,;:!?()[]'"‘’“”-–—`.chars {
    expect is_same("so long", "{mark}so {mark} long{mark}{mark}") and is_same("{mark}", "")
    expect not is_same("15", "1{mark}5")
  }
}

test "any difference but capitals, old letters and outer punctuation is of wording" {
  (ours, theirs) = each(
    ("poore", "poor"),
    ("to day", "today"),
    ("&", ""),
    ("well*", "well"),
    ("«well»", "well"),
    ("well…", "well"),
    ("café", "cafe"),
    ("daß", "dass"),
    ("vvell", "well"),
    ("is truly", "truly is"),
    ("so so", "so"),
  )
  expect not is_same(ours, theirs)
}

test "a pair holds in any part of a reading, with other accidentals" {
  pairs: [Text; 3] = ["poore = poor", "to day = today", "vertue = virtue"]
  expect is_same("The Poore, to — day; UERTUE", "the poor today virtue.", pairs)
  expect not is_same("the poore to day", "the poor tomorrow", pairs)
  expect not is_same("poore", "poor poor", pairs) and not is_same("poorely", "poorly", pairs)
  expect not is_same("to", "today", pairs) and not is_same("to day", "", pairs)
}

test "pairs chain, whichever is made first" {
  (ours, theirs, first, second) = each(
    ("poore", "pore", "poore = poor", "pore = poor"),
    ("to-day", "today", "to day = to-day", "to day = today"),
    ("to daye", "today", "to day = today", "daye = day"),
    ("to day", "today", "to daye = today", "daye = day"),
    (
      "not withstanding",
      "notwithstanding",
      "not with standing = notwithstanding",
      "with standing = withstanding",
    ),
    (
      "not with standing",
      "notwithstanding",
      "not withstanding = notwithstanding",
      "with standing = withstanding",
    ),
  )
  expect is_same(ours, theirs, [first, second]) and is_same(ours, theirs, [second, first])
  expect not is_same(ours, theirs, [first]) and not is_same(ours, theirs, [second])
}

test "each of two phrases that overlap is still found" {
  expect is_same("to day light", each("today light", "to daylight"), [
    "to day = today",
    "day light = daylight",
  ])
}

test "words in another order are the same words, but for accidentals and paired single words" {
  spellings =
    samples.spellings(["poore = poor", "pore = poor", "to day = today", "to day = to-day"])
  (ours, theirs, expected) = each(
    ("haue — freely.", "Freely have,", true),
    ("the poore man", "man the pore", true),
    ("come to-day", "today come", true),
    ("come to day", "day to come", true),
    ("come to day", "today come", false),
    ("poore olde", "old poor", false),
    ("so so far", "far far so", false),
    ("so so far", "far so", false),
  )
  expect spellings.has_same_words(split(ours), split(theirs)) == expected
}

type Letter = a | b | c | d
type Phrase = List<Letter> where 1 <= it.size <= 3
type Pairs = List<(Phrase, Phrase)> where 1 <= it.size <= 5
type Picks = List<u8> where it.size <= 6

fn written(phrase: [Letter]) -> List<Text> { phrase.map(letter => "{letter.name}") }

fn drawn(pairs: [(Phrase, Phrase)]) -> List<Pair> {
  pairs.map(pair => Pair { ours: written(pair.0), theirs: written(pair.1) })
}

test "respelling any parts of a reading leaves its wording" (phrases: Pairs, picks: Picks) {
  pairs = drawn(phrases)
  var ours = List<Text>(), theirs = List<Text>()
  for pick in picks {
    pair = pairs[pick / 4 % pairs.size]
    ours.extend(if pick % 2 == 0 { pair.ours } else { pair.theirs })
    theirs.extend(if pick / 2 % 2 == 0 { pair.ours } else { pair.theirs })
  }

  expect Spellings(pairs).is_same_wording(ours, theirs)
}

// The slow model: all that comes of putting one side of a pair for the other, again and again. It
// ends only if no pair changes the number of words.
fn respellings(phrase: [Text], pairs: [Pair]) -> List<List<Text>> {
  var found: List<List<Text>> = [copy phrase], next = 0
  while next < found.size {
    current = copy found[next]
    for (from, to) in pairs.flat_map(pair => [(pair.ours, pair.theirs), (pair.theirs, pair.ours)]) {
      for at in 0..current.size {
        if current[at..].first_items(from.size) != from { continue }
        found.push_unique(current[..at] + to + current[at + from.size..])
      }
    }

    next += 1
  }

  found
}

test "only what the pairs lead to has the same wording" (phrases: Pairs, ours: Phrase) {
  longest = each(1, 3)
  pairs = drawn(phrases).map(pair => {
    size = min(min(pair.ours.size, pair.theirs.size), longest)
    Pair { ours: copy pair.ours[..size], theirs: copy pair.theirs[..size] }
  })

  (spellings, reached) = (Spellings(pairs), respellings(written(ours), pairs))
  for size in 0..=3 {
    for code in 0..4.pow(size) {
      theirs = written(List.filled_by(size, at => Letter.all[code / 4.pow(at) % 4]))
      is_found = spellings.is_same_wording(written(ours), theirs)
      if is_found { expect reached.has(theirs) }

      // Single words can't overlap, so every chain of them is followed.
      if longest == 1 { expect is_found == reached.has(theirs) }
    }
  }
}

test "two readings have the same words just if one is a respelling of the other in some order" (
  letters: List<(Letter, Letter)>,
  ours: Phrase,
  theirs: Phrase,
) {
  pairs =
    letters.first_items(3).map(pair => Pair { ours: written([pair.0]), theirs: written([pair.1]) })
  other = written(theirs)
  expected = respellings(written(ours), pairs).any(phrase => {
    (phrase + other).all(
      word => phrase.count(item => item == word) == other.count(item => item == word)
    )
  })

  expect Spellings(pairs).has_same_words(written(ours), other) == expected
}
