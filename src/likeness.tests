import ./matching { Token }

expect letters_and_punctuation("Heav'n,") == "heau'n," and letters("Heav'n,") == "heaun"
expect first_letter("(Vp)") == 'u' and first_letter("—") is none

test are_much_alike {
  "poore", "Poor,"   => true
  "vertue", "virtue" => true
  "do", "doe"        => true
  "VP", "up"         => true
  "&", "&"           => true
  "the", "she"       => false
  "it", "is"         => false
  "pail", "the"      => false
  "&", "—"           => false
}

test "two words can seem alike to the search, though they aren't much alike" {
  expect Token.of("pail").seems_like(Token.of("the")) and not are_much_alike("pail", "the")
}
