import ./matching { matches_in }
import ./numbers { Kind }

// The parts of `text` that are found as `value`.
fn found(kind: Kind, value: Str, text: Str) -> List<Text> {
  matches_in(text, [KnownFact { id: "f", name: "Fact", kind, value }])
    .map(it => Span { start: it.start, end: it.end }.text_in(text.char_list()))
}

test "a phone number is found however it's grouped, with its own brackets and no others" {
  text = "Call 415-555-0142, 415.555.0142, 4155550142, (415)555-0142 or the desk (415 555 0142)."
  expect found(:phone, "(415) 555-0142", text)
    == ["415-555-0142", "415.555.0142", "4155550142", "(415)555-0142", "415 555 0142"]
  expect found(:text, "(415) 555-0142", text) == ["(415)555-0142"]
  expect found(:phone, "4155550142", "((415) 555-0142), 415 555 (0142)")
    == ["(415) 555-0142", "415 555 (0142)"]
  expect found(:phone, "4155550142", each("(desk 415) 555-0142", "415 555 (0142 or so)")).is_empty()
}

test "a phone number isn't found in a longer one" {
  for text in ["212-555-0142", "(212) 555-0142", "212.555.0142", "555-0142-7", "555-01420"] {
    expect found(:phone, "555-0142", text).is_empty()
  }

  for text in ["5,550,142", "(+44)-555 0142", "(212).555.0142", "+555-0142", "1–(555) 0142"] {
    expect found(:phone, "555-0142", text).is_empty()
  }
}

test "a phone number is found beside other digits that nothing joins it to" {
  for before in ["Room 12 ", "(1) ", "(Room 12) ", "(1999). ", "12 - ", "12....", "+1 "] {
    expect found(:phone, "555-0142", "{before}555-0142 - 7") == ["555-0142"]
  }

  expect found(:phone, "555-0142", "Call 555.0142.") == ["555.0142"]
}

test "a price is found with or without its cents and commas" {
  expect found(:price, "$1,200", "$1200, $1,200.00 and $ 1,200")
    == ["$1200", "$1,200.00", "$ 1,200"]
  expect found(:price, "655 €", "655,00 € or 655€") == ["655,00 €", "655€"]
  expect found(:price, "$0.50", "$.50 or $0,50") == ["$.50", "$0,50"]
  expect found(:price, "$25", "$20-$25, $25-30 or $25 €30") == ["$25", "$25", "$25"]
}

test "a price isn't found as another amount, or with another sign or side" {
  for text in ["$12.00", "$1,200.50", "$12,000", "$1.200", "€1,200", "1200", "1200$", "$1 200"] {
    expect found(:price, "$1,200", text).is_empty()
  }

  expect found(:price, "655 €", each("0,655 €", "1\u{202f}655 €", "-655 €", "6,55 €")).is_empty()
  expect found(:price, "0.50 €", "No.50 €").is_empty()
}

test "a price isn't made of parts of others, even where text would find it" {
  cases: List<(Text, Text)> = [
    ("25 €", "$25 €30"),
    ("25 €", "25€50"),
    ("20 €", "$20-€25"),
    ("€25", "20 €-25 €"),
    ("12 $", "Room 12 $25"),
    ("1\u{202f}250 €", "1-250 €"),
  ]

  for (value, text) in cases {
    expect found(:text, value, text).size == 1 and found(:price, value, text).is_empty()
  }
}

test "a loose form is found if text finds it" {
  expect found(:price, "1\u{202f}250 €", "1 250 €") == ["1 250 €"]
  expect found(:price, "25 €", "ein 25-€-Gutschein") == ["25-€"]
  expect found(:phone, "(555-0142)", "(555 0142)") == ["(555 0142)", "555 0142"]
}
