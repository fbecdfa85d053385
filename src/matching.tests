import ./transcription { Transcription }

// Returns a sign for each step: = for a pair, - for the text's word alone and + for the copy's.
fn signs(text: Str, source: Str) -> Text {
  other = Transcription.parse("a.txt", source)
  steps = cheapest_steps(
    text.words().map(word => Token.of(word)),
    other.prose.words.map(word => Token.of(word)),
    other.gaps,
  )
  steps
    .map(step => match step {
      :pair => "="
      :text_only => "-"
      :copy_only => "+"
    })
    .join("")
}

expect signs("", "") == "" and signs("a b", "") == "--" and signs("", "a b") == "++"
expect signs("we want bread", "we want cheap bread") == "==+="
expect signs("one two three four five", "six seven eight nine ten") == "====="

test "a word is paired with its other spelling" {
  expect signs("the great publick good", "the Public good") == "=-=="
  expect signs("the publick great good", "the Public good") == "==-="
}

test "one sign isn't taken for a spelling of another" {
  expect signs("poor & hungry — men", "& men") == "-=--="
}

test "two words that change places are paired, and not dropped and added" {
  expect signs("it is truly said here", "it truly is said here") == "====="
}

test "an omission stays in one piece" {
  expect signs("a the b c the d e the f z", "a the z") == "==-------="
  expect signs("a b c the d e the z", "a the z") == "=-----=="
}

test "a word beside a gap isn't paired with one in the missing page" {
  expect signs("buy our loaf and pay the baker now", "buy the [missing] now") == "==-----="
  expect signs("buy a loaf of the baker at our shop", "buy [missing] the shop") == "=------=="
}

test "the steps use up both lists" (text: List<u8>, other: List<(u8, Bool)>, ends_in_gap: Bool) {
  steps = cheapest_steps(
    text.map(n => Token.of("{n % 4}")),
    other.map(item => Token.of("{item.0 % 4}")),
    other.map(item => item.1) + [ends_in_gap],
  )
  expect steps.count(step => step != :copy_only) == text.size
  expect steps.count(step => step != :text_only) == other.size
}
