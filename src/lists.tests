import ./samples { collated, listed }

test "capitals and punctuation are listed apart from wording" {
  edition = collated([
    "The poore walk to the Well, and pay a penny.",
    "The poor walk to the well and pay a shilling.",
  ])
  expect listed(edition, :wording) == ["poore ] poor (B)", "penny. ] shilling. (B)"]
  expect listed(edition, :accidentals) == ["Well, ] well (B)"]
}

test "old letters and lone punctuation are accidental, and punctuation inside a word isn't" {
  edition = collated([
    "I haue paid it ſo long ; and yet we're told that it is 1.5 pence for me & you — no less.",
    "I have paid it so long; and yet were told that it is 15 pence for me and you no less.",
  ])
  expect listed(edition, :wording) == ["we're ] were (B)", "1.5 ] 15 (B)", "& ] and (B)"]
  expect listed(edition, :accidentals)
    == ["haue ] have (B)", "ſo long ; ] so long; (B)", "— ] om. (B)"]
}

fn met_at(word: Str) -> Edition {
  sources = ["well", "Well,", "spring", "Spring"].map(place => "We met at the {place} at noon.")
  samples.edition("We met at the {word} at noon.", sources)
}

test "a note with both kinds is in both lists, and ed. stands once" {
  expect listed(met_at("well"), :wording) == ["well ] spring (C) | Spring (D)"]
  expect listed(met_at("well"), :accidentals) == ["well ] Well, (B)"]
  expect listed(met_at("well;"), :wording) == ["well; ] spring (C) | Spring (D)"]
  expect listed(met_at("well;"), :accidentals) == ["well; ] ed. | well (A) | Well, (B)"]
  expect listed(met_at("pump"), :wording)
    == ["pump ] ed. | well (A) | Well, (B) | spring (C) | Spring (D)"]
  expect listed(met_at("pump"), :accidentals).is_empty()
}

test "NOTES reports a missing stretch that only an accidental covers" {
  edition = collated([
    "They say that the poore walk two miles daily.",
    "They say that the Poore walk two miles daily.",
    "They say that the [missing] walk two miles daily.",
  ])
  expect listed(edition, :wording) == ["poore ] [missing] (C)"]
  expect listed(edition, :accidentals) == ["poore ] Poore (B) | [missing] (C)"]
}

test "each of a note's entries names the missing copies" {
  edition = collated(["a b c", "a B c", "a x c", "a [missing] c"])
  expect listed(edition, :wording) == ["b ] x (C) | [missing] (D)"]
  expect listed(edition, :accidentals) == ["b ] B (B) | [missing] (D)"]
}

test "a fragment is of wording, even if it's only punctuation" {
  edition = collated(["a b", "a ; b", "a ; [missing] b"])
  expect listed(edition, :wording) == ["a ^ ] ; frag. (C)"]
  expect listed(edition, :accidentals) == ["a ^ ] ; (B)"]
}

test "a paired spelling is accidental throughout the edition" {
  text = "The poore walk far, and the Poore, we know, pay."
  sources: [Text; 3] = [
    text,
    "The poor walk far, and the poor we know, pay.",
    "The pore walk far, and the Poore, we know, pay.",
  ]
  edition = samples.edition(text, sources, ["poore = poor"])
  expect listed(edition, :wording) == ["poore ] pore (C)"]
  expect listed(edition, :accidentals) == ["poore ] poor (B)", "Poore, ] poor (B)"]
}
