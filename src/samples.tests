// Texts for the other tests.
import random
import ./transcription { Transcription }

pub fn witnesses(sources: [Str]) -> List<Frozen<Transcription>> {
  var parsed = List<Frozen<Transcription>>()
  for index, source in sources {
    parsed.push(Frozen.of(Transcription.parse("copy{index + 1}.txt", source)))
  }

  parsed
}

// Returns words of which a few are very common, as in real prose.
pub fn prose_words(count: Size, seed: u64) -> List<Text> {
  var rng = random.new(seed), words = List<Text>()
  for _ in 0..count {
    common = rng.choice(["the", "of", "and", "to"]) else panic("the list isn't empty")
    words.push(if rng.below(3) == 0 { "{common}" } else { "w{rng.below(300)}" })
  }

  words
}
