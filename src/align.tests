import random
import ./samples { printed }

fn aligned(text: [Text], source: Str) -> Alignment {
  align_all(text, samples.witnesses([source]))[0]
}

// Returns the positions of the text's words that the copy is said to omit, and to be missing.
fn omitted_and_missing(alignment: Alignment) -> (List<Int>, List<Int>) {
  var omitted = List<Int>(), missing = List<Int>()
  for slot in 1..alignment.slot_count() by 2 {
    if alignment.is_missing_at(slot) {
      missing.push(slot / 2)
    } else if alignment.words_in(slot, slot + 1).is_empty() {
      omitted.push(slot / 2)
    }
  }

  (omitted, missing)
}

fn positions(start: Size, end: Size) -> List<Int> { List.filled_by(end - start, i => start + i) }

fn without_page(words: [Text], start: Size, end: Size) -> Text {
  "{words[..start].join(" ")} [missing] {words[end..].join(" ")}"
}

// Returns the words without some pages, whose edges are at these positions.
fn without_pages(words: [Text], edges: [Int]) -> Text {
  bounds = [0] + edges.sorted() + [words.size]
  bounds.chunks(2).map(kept => words[kept[0]..kept[1]].join(" ")).join(" [missing] ")
}

// Whether the copy is said to omit, add or change anything.
fn has_variants(text: [Text], alignment: Alignment) -> Bool {
  any slot in 0..alignment.slot_count() {
    words = alignment.words_in(slot, slot + 1)
    words != text[slot / 2..(slot + 1) / 2]
      and not (words.is_empty() and alignment.is_missing_at(slot))
  }
}

test "each slot gets the copy's words" {
  expect aligned(["we", "want", "bread"], "O we bread now").cuts == [0, 1, 2, 2, 2, 2, 3, 4]
  expect aligned([], "a b").cuts == [0, 2] and aligned(["a"], "").cuts == [0, 0, 0, 0]
}

test "just the words of a lost page are missing, wherever it is" (seed: u64, a: u8, b: u8) {
  text = samples.prose_words(255, seed)
  (start, end) = (min(a, b), max(a, b))
  alignment = aligned(text, without_page(text, start, end))
  expect omitted_and_missing(alignment) == ([], positions(start, end))
}

test "absent words are omitted, not missing, if there's no mark" {
  text = positions(0, 100).map(n => "w{n}")
  expect omitted_and_missing(aligned(text, (text[..30] + text[70..]).join(" ")))
    == (positions(30, 70), [])
}

test "a refrain in the missing page doesn't draw the words before the gap" {
  text = Transcription.parse("", "so we sing give us our loaf a b c d e give us our bread f g end")
  alignment = aligned(text.prose.words, "so we sing give us our bread [missing] end")
  expect omitted_and_missing(alignment) == ([], positions(6, 18))
  expect alignment.words_in(12, 13) == ["bread"]
}

test "a copy that's full of holes has no omissions" {
  text = positions(0, 3000).map(n => "w{n}")
  source = positions(0, 3000).map(n => if n % 10 == 5 { "[missing]" } else { "w{n}" }).join(" ")
  expect omitted_and_missing(aligned(text, source))
    == ([], positions(0, 3000).filter(n => n % 10 == 5))
}

test "a page is missing, not omitted, even where there's nothing to pin" {
  set_time_limit(120s)
  text = positions(0, 1500).map(n => "w{n % 7}")
  start = each(0, 100, 600, 1200)
  (omitted, missing) = omitted_and_missing(aligned(text, without_page(text, start, start + 300)))
  expect omitted.is_empty() and missing.size == 300
}

test "two pages are missing, not omitted, where there's nothing to pin" {
  set_time_limit(120s)
  text = positions(0, 1600).map(n => "w{n % 7}")
  expect not has_variants(text, aligned(text, without_pages(text, [100, 200, 1300, 1450])))
}

test "a moved passage leaves the rest aligned" {
  text = positions(0, 200).map(n => "w{n}")
  alignment = aligned(text, (text[..20] + text[40..] + text[20..40]).join(" "))
  expect omitted_and_missing(alignment) == (positions(20, 40), [])
  expect alignment.words_in(400, 401) == text[20..40]
}

test "a copy that's all in capitals is still aligned around its missing pages" {
  text = samples.prose_words(2000, 1)
  pages = [text[..300].join(" "), text[500..1500].join(" "), text[1800..].join(" ")]
  expect omitted_and_missing(aligned(text, pages.join(" [missing] ").upper_ascii()))
    == ([], positions(300, 500) + positions(1500, 1800))
}

type Pages = List<(u8, u8)> where it.size <= 4

test "a copy that has only lost pages has no variants, however many they are" (
  seed: u64,
  pages: Pages,
) {
  text = samples.prose_words(510, seed)
  edges = pages.flat_map(page => [2 * Int(page.0), 2 * Int(page.1)])
  expect not has_variants(text, aligned(text, without_pages(text, edges)))
}

test "respellings beside lost pages don't turn them into omissions" (seed: u64, pages: Pages) {
  text = samples.prose_words(510, seed)
  var rng = random.new(seed +% 1)
  respelled = text.map(word => if rng.below(4) == 0 { "{word}e" } else { word })
  edges = pages.flat_map(page => [2 * Int(page.0), 2 * Int(page.1)])
  expect omitted_and_missing(aligned(text, without_pages(respelled, edges))).0.is_empty()
}

test "a word before a gap isn't pinned to the same word at the end of the lost page" {
  text = samples.rare_words(400, 1)
  respelled = text[..250].map(word => "{word}e")
  source = "{respelled.join(" ")} {text[299]} [missing] {text[300..].join(" ")}"
  expect omitted_and_missing(aligned(text, source)).0.is_empty()
}

test "a short stretch is found between two long losses" {
  set_time_limit(120s)
  text = positions(0, 24_000).map(n => "w{n}")
  size = each(5, 20, 26, 40)
  source = without_pages(text, [100, 9000, 9000 + size, 23_900])
  expect not has_variants(text, aligned(text, source))
}

type StretchSize = Int where 1 <= it <= 60
type Survivors = List<(u8, StretchSize)> where 2 <= it.size <= 4

test "any short stretches that survive of a long text are found where they stood" (
  survivors: Survivors,
) {
  set_time_limit(120s)
  text = positions(0, 26_000).map(n => "w{n}")
  kept = survivors.flat_map(part => [100 * Int(part.0), 100 * Int(part.0) + part.1])
  expect not has_variants(text, aligned(text, without_pages(text, [0] + kept + [text.size])))
}

type Length = Int where 0 <= it <= 40
type Phrase = Int where 4 <= it <= 30

test "an omission is told from a lost page, if a phrase stands between them" (
  seed: u64,
  omitted: Length,
  kept: Phrase,
  lost: Length,
) {
  is_gap_first = each(false, true)
  (first, second) = if is_gap_first { (lost, omitted) } else { (omitted, lost) }
  text = samples.rare_words(20 + first + kept + second + 20, seed)
  (start, end) = (20 + first, 20 + first + kept)
  phrase = text[start..end].join(" ")
  middle = if is_gap_first { "[missing] {phrase}" } else { "{phrase} [missing]" }
  alignment = aligned(text, "{text[..20].join(" ")} {middle} {text.last_items(20).join(" ")}")

  (before, after) = (positions(20, start), positions(end, end + second))
  expect omitted_and_missing(alignment)
    == if is_gap_first { (after, before) } else { (before, after) }
}

test "words typed shortly before a gap don't make the copy's last words the editor's" {
  expect printed("we all say so and none can deny that the poor want bread", [
    "we that the poor want bread [missing]",
  ]) == ["1 all … deny ] ed. | om. (A)", "1 bread ^ ] [missing] (A)"]
}

type Repeat = List<Bool> where 1 <= it.size <= 6

test "a skip between like words is cut in one way, whatever is respelled around it" (
  seed: u64,
  is_capitalized: Repeat,
  skipped: Length,
  distance: Length,
) {
  words = samples.rare_words(150, seed)
  (before, after) = (words[..41], words[41..82])
  first = words[82..82 + is_capitalized.size]
  second = List.filled_by(first.size, at => {
    if is_capitalized[at] { first[at].upper_ascii() } else { first[at] }
  })

  text = before + first + words[100..101 + skipped] + second + after
  plain = before + each(first, second[..]) + after
  var respelled = copy plain
  respelled[each(before.size - 1 - distance, plain.size - after.size + distance)].add("e")
  expect aligned(text, respelled.join(" ")).cuts == aligned(text, plain.join(" ")).cuts
}

test "a long loss is missing, where the text lacks as much just before it" {
  set_time_limit(120s)
  original = samples.rare_words(2600, 1)
  text = original[..100] + original[1300..]
  expect omitted_and_missing(aligned(text, without_page(original, 1300, 2500)))
    == ([], positions(100, 1300))
}

// The words from `start` up to `end`.
type Span { start: Size, end: Size }

fn Span.has(self, at: Int) -> Bool { @start <= at < @end }

// The text lacks one span of the original, and the copy has lost another. Checks what's said of
// each of the text's words, apart from the two at each edge, which chance may put on either side.
fn expect_placed(original: [Text], written: [Text], lacked: Span, lost: Span) {
  kept = positions(0, original.size).filter(at => not lacked.has(at))
  alignment = aligned(kept.map(at => original[at]), without_page(written, lost.start, lost.end))
  for index, at in kept {
    if [lacked.start, lacked.end, lost.start, lost.end].any(edge => edge - 2 <= at < edge + 2) {
      continue
    }

    slot = 2 * index + 1
    expect alignment.is_missing_at(slot) == lost.has(at)
    expect lost.has(at) or alignment.words_in(slot, slot + 1) == written[at..at + 1]
  }
}

type PageCount = Int where 1 <= it <= 10

// The second loss may overlap the first by a page, follow it directly, or begin a page later.
type PagesBetween = Int where -1 <= it <= 1

type Damage { first: PageCount, between: PagesBetween, second: PageCount, is_text_first: Bool }

// Returns what the text lacks and what the copy has lost, which end within 22 pages.
fn Damage.spans(self, page_size: Size) -> (Span, Span) {
  first = Span { start: page_size, end: (1 + @first) * page_size }
  start = first.end + @between * page_size
  second = Span { start, end: start + @second * page_size }
  if @is_text_first { (first, second) } else { (second, first) }
}

test "just the lost pages are missing, however many the text lacks, and with or without pins" (
  seed: u64,
  damage: Damage,
  has_pins: Bool,
) {
  set_time_limit(120s)
  original = samples.rare_words(22 * 200, seed)
  written = List.filled_by(original.size, at => {
    if has_pins or at % 3 > 0 { original[at] } else { "{original[at]}e" }
  })

  (lacked, lost) = damage.spans(page_size: 200)
  expect_placed(original, written, lacked, lost)
}

// The copy has `extra`, which the text lacks, and on one side of that it has lost `lost`.
fn expect_kept_apart(lost: [Text], extra: [Text]) {
  around = samples.rare_words(120, 3)
  (before, after) = (around[..60], around[60..])
  is_gap_first = each(false, true)
  middle = if is_gap_first { "[missing] {extra.join(" ")}" } else { "{extra.join(" ")} [missing]" }
  alignment = aligned(before + lost + after, "{before.join(" ")} {middle} {after.join(" ")}")

  end = before.size + lost.size
  expect omitted_and_missing(alignment) == ([], positions(before.size, end))
  space = 2 * if is_gap_first { end } else { before.size }
  expect alignment.words_in(space, space + 1) == extra
}

test "a page that the text lacks isn't a variant of a lost page that has some of its words" {
  page = samples.rare_words(90, 1).chunks(30).map(words => words.join(" "))
  notes = printed("so then the poor went away home", [
    "so then {page[0]} the {page[1]} poor {page[2]} [missing] home",
  ])
  expect notes.size == 2 and notes[1] == "1 the … away ] ed. | [missing] (A)"
}

test "a phrase in common doesn't turn a lost page into an omission" {
  (first, second) = (samples.rare_words(100, 1), samples.rare_words(100, 2))
  extra = "{first[..30].join(" ")} of the common people {first[30..].join(" ")}"
  lost = "then {second[..70].join(" ")} of the common people {second[70..].join(" ")} again"
  notes = printed("and so {lost} home", ["and so {extra} [missing] home"])
  expect notes.size == 2 and notes[1].ends_with("then … again ] ed. | [missing] (A)")
}

type PageSize = Int where 100 <= it <= 400
type Places = List<u8> where it.size <= 8

test "single words in common don't tie a lost page to one that the text lacks" (
  size: PageSize,
  places: Places,
) {
  (lost, page) = (samples.rare_words(400, 1), samples.rare_words(400, 2))
  shared = each(lost.first_items(places.size), lost.last_items(places.size))

  // The edges stay the same, since a word there that's like its neighbor is taken for a respelling.
  var extra = page[..50] + page.last_items(size - 50)
  for index, place in places.sorted() {
    extra[10 + 10 * index + (size - 90) * Int(place) / 256] = shared[index]
  }

  expect_kept_apart(lost, extra)
}

type Formula { size: FormulaSize, lost_at: u8, extra_at: u8 }
type FormulaSize = Int where 4 <= it <= 15
type Formulas = List<Formula> where it.size <= 3

test "phrases in common don't tie a lost page to one that the text lacks" (formulas: Formulas) {
  set_time_limit(120s)
  lost = samples.rare_words(1000, 1)
  var extra = samples.rare_words(1000, 2)
  for index, formula in formulas {
    (from, to) = (40 + 300 * index + Int(formula.lost_at), 40 + 300 * index + Int(formula.extra_at))
    for at in 0..formula.size { extra[to + at] = lost[from + at] }
  }

  expect_kept_apart(lost, extra)
}

test "a copy that's much revised, and has lost a page, is still paired with the text" (seed: u64) {
  set_time_limit(120s)
  (text, others) = (samples.rare_words(2000, seed), samples.rare_words(2000, seed +% 1))
  var rng = random.new(seed +% 2), unchanged = List<Int>()
  written = List.filled_by(text.size, at => match rng.below(20) {
    0 => ""
    1 => "{others[at]} {text[at]}"
    2..=7 => others[at]
    else => {
      if not 1000 <= at < 1300 { unchanged.push(at) }
      text[at]
    }
  })

  // A few words at the edges of the gap may be taken for a fragment.
  alignment = aligned(text, without_page(written, 1000, 1300))
  paired = unchanged.count(at => alignment.words_in(2 * at + 1, 2 * at + 2) == text[at..at + 1])
  expect 10 * paired > 9 * unchanged.size
}
