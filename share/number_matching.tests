import unicode
import ./matching { found_as, matches_of, with_invisibles }
import ./numbers { Kind }

test "a phone number is found however it's grouped, with its own brackets and no others" {
  text = "Call 415-555-0142, 415.555.0142, 4155550142, (415)555-0142 or the desk (415 555 0142)."
  expect found_as(:phone, "(415) 555-0142", text)
    == ["415-555-0142", "415.555.0142", "4155550142", "(415)555-0142", "415 555 0142"]
  expect found_as(:text, "(415) 555-0142", text) == ["(415)555-0142"]
  expect found_as(:phone, "4155550142", "((415) 555-0142), 415 555 (0142)")
    == ["(415) 555-0142", "415 555 (0142)"]
  expect found_as(:phone, "4155550142", each("(desk 415) 555-0142", "415 555 (0142 or so)"))
    .is_empty()
}

test "a phone number isn't found in a longer one" {
  for text in ["212-555-0142", "(212) 555-0142", "212.555.0142", "555-0142-7", "555-01420"] {
    expect found_as(:phone, "555-0142", text).is_empty()
  }

  for text in ["5,550,142", "(+44)-555 0142", "(212).555.0142", "+555-0142", "1–(555) 0142"] {
    expect found_as(:phone, "555-0142", text).is_empty()
  }
}

test "a phone number is found beside other digits that nothing joins it to" {
  for before in ["Room 12 ", "(1) ", "(Room 12) ", "(1999). ", "12 - ", "12....", "+1 "] {
    expect found_as(:phone, "555-0142", "{before}555-0142 - 7") == ["555-0142"]
  }

  expect found_as(:phone, "555-0142", "Call 555.0142.") == ["555.0142"]
}

test "letters or a dash before a price's sign aren't read" {
  expect found_as(:price, "$25", each("A$25", "US$25", "-$25")) == ["$25"]
}

test "a price is found with or without its cents and commas" {
  expect found_as(:price, "$1,200", "$1200, $1,200.00 and $ 1,200")
    == ["$1200", "$1,200.00", "$ 1,200"]
  expect found_as(:price, "655 €", "655,00 € or 655€") == ["655,00 €", "655€"]
  expect found_as(:price, "$0.50", "$.50 or $0,50") == ["$.50", "$0,50"]
  expect found_as(:price, "$25", "$20-$25, $25-30 or $25 €30") == ["$25", "$25", "$25"]
}

test "a price isn't found as another amount, or with another sign or side" {
  for text in ["$12.00", "$1,200.50", "$12,000", "$1.200", "€1,200", "1200", "1200$", "$1 200"] {
    expect found_as(:price, "$1,200", text).is_empty()
  }

  expect found_as(:price, "655 €", each("0,655 €", "1\u{202f}655 €", "-655 €", "6,55 €")).is_empty()
  expect found_as(:price, "0.50 €", "No.50 €").is_empty()
}

test "a price isn't made of parts of others, even where text would find it" {
  cases: List<(Text, Text)> = [
    ("25 €", "$25 €30"),
    ("25 €", "25€50"),
    ("20 €", "$20-€25"),
    ("€25", "20 €-25 €"),
    ("12 $", "Room 12 $25"),
    ("1\u{202f}250 €", "1-250 €"),
  ]

  for (value, text) in cases {
    expect found_as(:text, value, text).size == 1 and found_as(:price, value, text).is_empty()
  }
}

test "a loose form is found if text finds it" {
  expect found_as(:price, "1\u{202f}250 €", "1 250 €") == ["1 250 €"]
  expect found_as(:price, "25 €", "ein 25-€-Gutschein") == ["25-€"]
  expect found_as(:phone, "(555-0142)", "(555 0142)") == ["(555 0142)", "555 0142"]
}

// ## Against a model
// The models follow README.md and NOTES.md. They try every run of whole words, as plain text.

table Scrap | source: Str {
  space     | " "
  dash      | "-"
  point     | "."
  open      | "("
  close     | ")"
  plus      | "+"
  comma     | ","
  seven     | "7"
  zeros     | "00"
  dollar    | "$"
  euro      | "€"
  narrow    | "\u{202f}"
  letter    | "x"
}

type Gap = List<Scrap> where it.size <= 3
type Edge = List<Scrap> where it.size <= 5

fn joined(scraps: [Scrap]) -> Text { scraps.map(scrap => Text(scrap.source)).join("") }

// A run of whole words, and all that's on each side of it.
data Run { before: Text, text: Text, after: Text }

fn run_of(text: Str, start: Int, end: Int) -> Run {
  (before, through) = (text.first_chars(start), text.first_chars(end))
  Run { before, text: through.trim_prefix(before), after: text.trim_prefix(through) }
}

fn runs_in(text: Str) -> List<Run> {
  line = words.split(text.char_list())
  var runs = List<Run>()
  for first, word in line {
    for last in first..line.size {
      // A point that's a word by itself ends a sentence, and begins nothing.
      if word.key != "." and not words.is_fragment(line, first, last) {
        runs.push(run_of(text, word.start, line[last].end))
      }
    }
  }

  runs
}

fn runs_found(kind: Kind, value: Str, text: Str) -> List<Run> {
  matches_of(kind, value, text).map(it => run_of(text, it.start, it.end))
}

fn without(text: Str, signs: Str) -> Text {
  text.char_list().filter(char => not signs.contains("{char}")).map(char => "{char}").join("")
}

const digits = "0123456789"
const spaces = " \u{202f}"

fn is_phone(run: Run, number: Str) -> Bool {
  brackets = without(run.text, "{digits}{spaces}.-+")
  without(run.text, "{spaces}.-()") == number
    and brackets == "()".repeat(brackets.size / 2)
    and not without(run.text, "{spaces}.-+").contains("()")
    and run.text[0] is not '.' | '-'
    and run.text[run.text.size - 1] is not '.' | '-'
}

fn is_phone_ruled_out(run: Run) -> Bool {
  (start, some(gap)) = run.before.cut_last(')') else return is_joined(run)
  inside = start.cut_last('(').1 else ""
  is_joined(run)
    or ((gap == "." or without(gap, "{spaces}-").is_empty())
      and without(inside, "{digits}{spaces}.-+").is_empty()
      and without(inside, "{spaces}.-+").size >= 2)
}

fn is_joined(run: Run) -> Bool {
  run.before.ends_with("+") or digits.char_list().any(digit => ['.', '-'].any(sign => {
    run.before.ends_with("{digit}{sign}") or run.after.starts_with("{sign}{digit}")
  }))
}

// Few gaps of any scraps would leave a phone number, so these are only of the first five.
fn grouping(gap: Gap) -> Text { joined(gap.map(scrap => Scrap.all[Int(scrap) % 5])) }

test "a phone number is found just where the model does, and wherever text is unless ruled out" (
  edges: [Edge; 2],
  gaps: [Gap; 2],
  places: List<u8>,
) {
  text = "{joined(edges[0])}555{grouping(gaps[0])}01{grouping(gaps[1])}42{joined(edges[1])}"
  for value in ["555-01-42", "(555) 0142", "555.0142", "+5550142", "7 555 01 42", "(555 01 42)"] {
    as_text = runs_found(:text, value, text)
    expected = runs_in(text).filter(run => {
      is_wrapped = run.text.starts_with("(") and run.text.find(')') == run.text.size - 1
      is_copy = is_phone(run, without(value, " .-()")) and not is_wrapped
      (is_copy or as_text.has(run)) and not is_phone_ruled_out(run)
    })

    expect runs_found(:phone, value, text) == expected
    expect found_as(:phone, value, with_invisibles(text, places)).size == expected.size
  }
}

// Each row has every way of writing one amount, with _ for a narrow space.
const amounts: List<List<Text>> = [
  ["1_700", "1700", "1,700", "1700.00", "1700,00", "1,700.00", "1,700,00", "1_700.00", "1_700,00"],
  ["700", "700.00", "700,00"],
  ["17.00", "17", "17,00"],
  ["0.17", "0,17", ".17"],
]

const other_amounts: List<Text> = ["1.700", "0,700", "1 700", "1-700", "1,70", "17.0"]

fn is_price_ruled_out(run: Run, is_sign_first: Bool) -> Bool {
  skipped = if run.text.has('-') { spaces } else { "" }
  previous = without(run.before, skipped).char_list().last() else ' '
  next = without(run.after, skipped).char_list().first() else ' '
  (by_sign, by_amount) = if is_sign_first { (previous, next) } else { (next, previous) }
  by_sign.is_digit() or by_amount is '$' | '€' or without(run.text, spaces).contains("1-7")
}

test "a price is found just where the model does, and wherever text is unless ruled out" (
  edges: [Edge; 2],
  gap: Gap,
  pick: u8,
  is_sign_first: Bool,
  places: List<u8>,
) {
  all = amounts.flatten() + other_amounts
  written = all[Int(pick) % all.size].replace("_", "\u{202f}")
  (between, before, after) = (grouping(gap), joined(edges[0]), joined(edges[1]))
  text = if is_sign_first {
    "{before}${between}{written}{after}"
  } else {
    "{before}{written}{between}${after}"
  }

  for ways in amounts {
    value = (if is_sign_first { "${ways[0]}" } else { "{ways[0]} $" }).replace("_", "\u{202f}")
    as_text = runs_found(:text, value, text)
    expected = runs_in(text).filter(run => {
      amount = if is_sign_first { run.text.strip_prefix("$") } else { run.text.strip_suffix("$") }
      is_copy = amount is some(it) and ways.has(unicode.trim(it).replace("\u{202f}", "_"))
      (is_copy or as_text.has(run)) and not is_price_ruled_out(run, is_sign_first)
    })

    expect runs_found(:price, value, text) == expected
    expect found_as(:price, value, with_invisibles(text, places)).size == expected.size
  }
}
