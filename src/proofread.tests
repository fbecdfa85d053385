import ./samples

// This is written by hand, so these tests don't depend on the code that writes an export.
const faultless = """
  TEXT
     1  The poor want cheap bread now
     2  and sweet water
  NOTES
  1     poor ] ed. | poore (A,B) | pore (C)
  1     poor ^ ] folk (B)
  1     want cheap bread ] [missing] (C)
  1     cheap ] om. (A) | [missing] (C)
  1     now ^ ] ed. | daily (A,B) | dai frag. (C)
  2     sweet ] om. (B)
  2     water ^ ] [missing] (B)
  COPIES
  A     copy1.txt
  B     copy2.txt
  C     copy3.txt
  KEY
  """

fn fault_in(document: Str) -> Fault? {
  text = samples.split("The poor want cheap bread now and sweet water")
  first_fault(document, text, samples.witnesses([
    "The poore want bread now daily and sweet water",
    "The poore folk want cheap bread now daily and water [missing]",
    "The pore [missing] now dai [missing] and sweet water",
  ]))
}

fn fault_after(right: Str, wrong: Str) -> Fault? {
  expect faultless.count(right) == 1
  fault_in(faultless.replace(right, wrong))
}

expect fault_in(faultless) is none

test "a missing page can't pass for an omission, nor the other way round" {
  (right, wrong) = each(
    ("bread ] [missing] (C)", "bread ] om. (C)"),
    ("om. (B)", "[missing] (B)"),
    ("dai frag.", "dai"),
    ("folk", "folk frag."),
    ("2     water ^ ] [missing] (B)\n", ""),
    ("folk (B)", "folk (B) | [missing] (A)"),
  )
  expect fault_after(right, wrong) == :wrong_gaps
}

test "a lost or stray ed. is noticed" {
  (right, wrong) = each(
    ("ed. | poore", "poore"),
    ("ed. | daily", "daily"),
    ("] om. (B)", "] ed. | om. (B)"),
    ("] folk", "] ed. | folk"),
    ("bread ] [missing]", "bread ] ed. | [missing]"),
    ("^ ] [missing]", "^ ] ed. | [missing]"),
  )
  expect fault_after(right, wrong) == :wrong_label
}

test "a reading that's split, or a copy that's named twice or for nothing, is noticed" {
  (right, wrong) = each(
    ("poore (A,B)", "poore (A) | poore (B)"),
    ("poore (A,B)", "poore (A)\n1     poor ] poore (B)"),
    ("pore (C)", "pore (C,A)"),
    ("pore (C)", "pore (C,D)"),
    ("om. (B)", "om. (B) | sweet (A)"),
    ("folk (B)", "folk (B) | om. (A)"),
  )
  expect fault_after(right, wrong) == :not_grouped
}

test "wrong words, lines and names are noticed" {
  expect fault_after("pore (C)", "pour (C)") == :wrong_words
  expect fault_after("2     sweet ] om. (B)\n", "") == :wrong_words
  expect fault_in(faultless.replace("poor ", "pour ")) == :wrong_text
  expect fault_after("2  and", "3  and") == :unreadable
  expect fault_after("copy2.txt", "copy3.txt") == :wrong_sources
  expect fault_after("C     copy3", "B     copy3") == :wrong_sources
}

test "a stray ed. on a missing page is noticed, even if all of its words are the editor's" {
  notes = "1 a b ] ed. | [missing] (A)\n1 a ] ed. | [missing] (A)\n1 b ] ed. | [missing] (A)"
  document = "TEXT\n1 a b\nNOTES\n{notes}\nCOPIES\nA copy1.txt\nKEY"
  expect first_fault(document, ["a", "b"], samples.witnesses(["[missing]"])) == :wrong_label
}

const two_lists = """
  TEXT
     1  The poor want cheap bread now
  NOTES
  1     poor ] rich (B) | [missing] (C)
  1     cheap ] [missing] (C)
  1     now ^ ] then frag. (C)
  ACCIDENTALS
  1     poor ] ed. | Poor (A) | [missing] (C)
  1     cheap ] cheap, (B) | [missing] (C)
  1     now ^ ] ! (B)
  COPIES
  A     copy1.txt
  B     copy2.txt
  C     copy3.txt
  KEY
  """

fn fault_in_lists(document: Str) -> Fault? {
  text = samples.split("The poor want cheap bread now")
  first_fault(document, text, samples.witnesses([
    "The Poor want cheap bread now",
    "The rich want cheap, bread now !",
    "The [missing] want [missing] bread now then [missing]",
  ]))
}

expect fault_in_lists(two_lists) is none

test "a slip in sharing a note between the two lists is noticed" {
  (right, wrong, fault) = each(
    ("] rich (B)", "] Poor (A) | rich (B)", Fault.not_grouped),
    ("] rich (B)", "] ed. | rich (B)", Fault.wrong_list),
    ("ed. | Poor", "Poor", Fault.wrong_label),
    ("] ! (B)", "] ed. | ! (B)", Fault.wrong_label),
    ("rich (B) | [missing] (C)", "rich (B)", Fault.wrong_list),
    ("Poor (A) | [missing] (C)", "Poor (A)", Fault.wrong_list),
    ("cheap, (B) | [missing] (C)", "cheap, (B)", Fault.wrong_list),
    ("cheap, (B) | [missing] (C)", "[missing] (C)", Fault.wrong_list),
    ("1     cheap ] [missing] (C)\n", "", Fault.wrong_gaps),
    ("1     now ^ ] ! (B)\n", "", Fault.wrong_words),
    ("! (B)", "! (B) | then frag. (C)", Fault.wrong_list),
  )
  expect two_lists.count(right) == 1
  expect fault_in_lists(two_lists.replace(right, wrong)) == fault
}

const spaced = """
  TEXT
     1  go to day or today
  NOTES
  1     to day ] today (B) | day frag. (C)
  1     to ] [missing] (C)
  1     today ] to day (B) | so frag. (C)
  1     today ] [missing] (C)
  COPIES
  A     copy1.txt
  B     copy2.txt
  C     copy3.txt
  KEY
  """

fn fault_in_spaced(document: Str) -> Fault? {
  text = "go to day or today"
  copies = samples.witnesses([text, "go today or to day", "go [missing] day or so [missing]"])
  first_fault(document, samples.split(text), copies)
}

expect fault_in_spaced(spaced) is none

test "a slip in a fragment of words that are partly missing is noticed" {
  (right, wrong, fault) = each(
    ("day frag.", "day", Fault.wrong_gaps),
    ("to ] [missing]", "to ] om.", Fault.wrong_gaps),
    ("so frag.", "so", Fault.not_grouped),
    ("today ] [missing] (C)", "today ] [missing] (B,C)", Fault.not_grouped),
  )
  expect spaced.count(right) == 1 and fault_in_spaced(spaced.replace(right, wrong)) == fault
}
