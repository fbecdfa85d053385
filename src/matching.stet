// Pairs the words of a stretch of the text with those of a copy, at the least cost in changes.
import unicode

// A word, as the search sees it. If two words had the same `hash`, that could only make an
// alignment clumsy, since the notes compare the words themselves. `shape` has a bit for each pair
// of neighboring letters, so that spellings of one word have many bits in common.
pub data Token { hash: u64, shape: u64, is_scrap: Bool = false }

// What happens to the next words: the text's and the copy's are paired, or only one has a word.
pub type Step = pair | text_only | copy_only

// Replacing a word never costs more than dropping it and adding another, so a rewritten phrase is
// paired word by word. The cost of starting a run keeps a long omission in one piece.
pub const run_cost = 2
pub const unpaired_cost = 3
const respelled_cost = 2
const transposed_cost = 3
const replaced_cost = 6
const unreachable = 1 << 60

// Leaving a scrap unpaired costs less than omitting or adding a word, so that it's never taken for
// a whole word nearby that happens to have its letters.
const unpaired_scrap_cost = run_cost + unpaired_cost - 1

// Beside a gap, a long addition may be a page that the text lacks, and some of its words will match
// those of the lost page by chance. So the longer that an addition could be, beyond a short one,
// the more it costs to begin one, and it isn't broken up for those words.
const short_addition = 16
const words_per_extra_cost = 8
const max_extra_cost = 16

// Words seem alike if they're at most this far apart, so that pairing them is as good as adding
// one.
pub const like_distance = unpaired_cost

pub fn mix(hash: u64, value: u64) -> u64 {
  product = (hash ^ value) *% 0x9e37_79b9_7f4a_7c15
  product ^ (product >> 32)
}

pub fn Token.of(word: Str) -> Token {
  var hash: u64 = 1, shape: u64 = 0, previous: u64 = 0
  for char in word.chars {
    hash = mix(hash, u64(Int(char)))
    if unicode.is_letter(char) or unicode.is_digit(char) {
      letter = u64(Int(unicode.lower_char(char)))
      shape |= letter_pair_bit(previous, letter)
      previous = letter
    }
  }

  // Signs such as "&" and "—" have no letters, and aren't spellings of one another.
  if shape == 0 { return Token { hash, shape: letter_pair_bit(0, hash) } }
  Token { hash, shape: shape | letter_pair_bit(previous, 0) }
}

fn letter_pair_bit(first: u64, second: u64) -> u64 { u64(1) << (mix(first << 32, second) >> 58) }

// Whether these two words are each other's neighbors, in the opposite order.
fn is_transposed(text: [Token], other: [Token], i: Size, j: Size) -> Bool {
  [-1, 1].any(side => text.get(i + side) == other[j] and other.get(j + side) == text[i])
}

// What it costs to read one word for the other.
pub fn Token.distance(self, other: Token) -> Int {
  if @hash == other.hash { return 0 }

  (a, b) = (@shape, other.shape)
  unshared = (a ^ b).count_ones()
  respelled_cost + (replaced_cost - respelled_cost) * unshared / (a.count_ones() + b.count_ones())
}

// A quick guess from hashes, which takes "pail" to be like "the". It only steers the search, by
// saying which pins to trust. What ends a gap's reach is `likeness.are_much_alike`.
pub fn Token.seems_like(self, other: Token) -> Bool { @distance(other) <= like_distance }

pub fn pair_cost(text: [Token], other: [Token], i: Size, j: Size) -> Int {
  if text[i] != other[j] and is_transposed(text, other, i, j) { return transposed_cost }
  text[i].distance(other[j])
}

// The least cost of reaching a place in both lists, for each kind of last step.
type Costs { pair: Int = unreachable, text_only: Int = unreachable, copy_only: Int = unreachable }

// Returns the least cost of going on from here, and the last step that has it. `text_extra` and
// `copy_extra` are added unless the last step was of that kind.
fn Costs.best(self, text_extra: Int = 0, copy_extra: Int = 0) -> (Int, Step) {
  var best: (Int, Step) = (@pair + text_extra + copy_extra, :pair)
  if @text_only + copy_extra < best.0 { best = (@text_only + copy_extra, :text_only) }
  if @copy_only + text_extra < best.0 { best = (@copy_only + text_extra, :copy_only) }
  best
}

fn extra_addition_cost(gaps: [Bool]) -> Int {
  if not gaps.has(true) { return 0 }
  longest = gaps.split_where(is_gap => is_gap).map(piece => piece.size).max()
    else panic("there's always a piece")
  ((longest - short_addition) / words_per_extra_cost).clamp(0, max_extra_cost)
}

// What it costs to leave a word unpaired, and how much more if it starts a run of such words.
type Price { word: Int, run: Int }

// Any number of the text's words can be passed at a gap for nothing. So a word beside a gap isn't
// paired with a chance match in the missing page, which would turn part of that into an omission.
fn omission_price(is_at_gap: Bool) -> Price {
  if is_at_gap { Price { word: 0, run: 0 } } else { Price { word: unpaired_cost, run: run_cost } }
}

// The price of taking each of the copy's words for an addition.
fn addition_prices(other: [Token], gaps: [Bool]) -> List<Price> {
  extra = extra_addition_cost(gaps)
  run = run_cost + extra

  // At a gap's edge, the search would sooner pair a word than take it for a short addition, since
  // it may be a respelling. That's only a proposal. edges.stet keeps the pair if the two words are
  // much alike, and otherwise makes the copy's a fragment.
  edge_cost = max(run_cost - extra, 0)

  List.filled_by(other.size, at => {
    if other[at].is_scrap { return Price { word: unpaired_scrap_cost, run: 0 } }
    word = unpaired_cost + if gaps[at] or gaps[at + 1] { edge_cost } else { 0 }

    // A scrap hasn't paid for starting a run, so the word after it always does.
    follows_scrap = at > 0 and other[at - 1].is_scrap
    if follows_scrap { Price { word: word + run, run: 0 } } else { Price { word, run } }
  })
}

// `earlier` has a row for each place in the text, with a column for each place in the copy. For
// each kind of step that could lead there, it has the step before that on the cheapest way. `last`
// is the step that ends the cheapest way through both.
type Trail { earlier: List<[Step; 3]>, columns: Size, last: Step }

// This is Gotoh's method, whose time and memory grow with the product of the two sizes.
fn search(text: [Token], other: [Token], gaps: [Bool]) -> Trail {
  require gaps.size == other.size + 1

  additions = addition_prices(other, gaps)
  columns = other.size + 1
  var earlier = List<[Step; 3]>()
  var above = List.filled(columns, Costs {}), row = List.filled(columns, Costs {})
  for i in 0..=text.size {
    for j in 0..=other.size {
      var costs = Costs {}, before = [Step.pair; 3]
      if i == 0 and j == 0 { costs.pair = 0 }
      if i > 0 and j > 0 {
        (cost, step) = above[j - 1].best()
        costs.pair = cost + pair_cost(text, other, i - 1, j - 1)
        before[Int(Step.pair)] = step
      }

      if i > 0 {
        price = omission_price(is_at_gap: gaps[j])
        (cost, step) = above[j].best(text_extra: price.run)
        costs.text_only = cost + price.word
        before[Int(Step.text_only)] = step
      }

      if j > 0 {
        price = additions[j - 1]
        (cost, step) = row[j - 1].best(copy_extra: price.run)
        costs.copy_only = cost + price.word
        before[Int(Step.copy_only)] = step
      }

      row[j] = costs
      earlier.push(before)
    }

    swap(edit above, edit row)
  }

  Trail { earlier, columns, last: above[other.size].best().1 }
}

// Walks back from the end of both lists, and returns the steps in their order.
fn Trail.steps(self) -> List<Step> {
  var steps = List<Step>(), cell = @earlier.size - 1, last = @last
  while cell > 0 {
    steps.push(last)
    distance = match last {
      :pair => @columns + 1
      :text_only => @columns
      :copy_only => 1
    }

    last = @earlier[cell][Int(last)]
    cell -= distance
  }

  steps.reverse()
  steps
}

// Returns the cheapest steps through both lists. `gaps` is as in a Transcription.
pub fn cheapest_steps(text: [Token], other: [Token], gaps: [Bool]) -> List<Step> {
  require gaps.size == other.size + 1

  search(text, other, gaps).steps()
}

// For each of the copy's words, whether it's paired with one that seems like it.
pub fn matched_words(text: [Token], other: [Token], steps: [Step]) -> List<Bool> {
  var matched = List<Bool>(), at = 0
  for step in steps {
    if step != :text_only {
      matched.push(step == :pair and text[at].seems_like(other[matched.size]))
    }

    if step != :copy_only { at += 1 }
  }

  matched
}
