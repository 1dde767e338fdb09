fn text_of(chars: [Char]) -> Text { chars.map(char => "{char}").join("") }

// What a value of this kind is taken for, with a price in cents.
fn taken_for(kind: Kind, value: Str) -> Text? {
  match try kind.number_in(value) {
    :phone(signs) => text_of(signs)
    :price(price) if price.is_sign_first => "{price.sign}{text_of(price.cents)}"
    :price(price) => "{text_of(price.cents)}{price.sign}"
  }
}

test "a phone number is its digits and its plus, however they're grouped" {
  for value in [
    "4155550142", "(415) 555-0142", "415.555.0142", "415 – 555 (0142)", "(415 5550142)",
  ] {
    expect taken_for(:phone, value) == "4155550142"
  }

  expect taken_for(:phone, each("+1 (415) 555-0142", "(+1)4155550142")) == "+14155550142"
  expect taken_for(:phone, each("\u{202d} 555\u{a0}0142\u{202c}", "５５５．０１４２")) == "5550142"
}

test "a phone number has 7 to 15 digits" {
  size = each(0..20)
  expect (taken_for(:phone, "+{"1".repeat(size)}") is not none) == (7 <= size <= 15)
}

test "other forms aren't phone numbers" {
  for value in ["TBD", "5,550,142", "555-0142 x7", "1+5550142", "++5550142", "415/555-0142"] {
    expect taken_for(:phone, value) is none
  }

  for value in ["-555-0142", "555-0142.", "415) 555-0142", "(415 555-0142", "() 555-0142"] {
    expect taken_for(:phone, value) is none
  }
}

test "a price is its amount, and its sign on one side" {
  for value in ["$1200", "$1,200", "$ 1,200.00", "$1\u{202f}200,00", "$1\u{2009}200", "$1,200,00"] {
    expect taken_for(:price, value) == "$120000"
  }

  expect taken_for(:price, each("655€", "655,00\u{a0}€", "٦٥٥٫٠٠ €")) == "65500€"
  expect taken_for(:price, each("£0.50", "£.50", "£0,50")) == "£050"
  expect taken_for(:price, each("¥0", "¥0.00", "¥.00")) == "¥000"
}

test "other forms aren't prices" {
  for value in ["$0.655", "1.200 €", "0,655 €", "$025", "$2.5", "$1,20,000", "$1200,000", "$,50"] {
    expect taken_for(:price, value) is none
  }

  for value in [
    "TBD", "25", "$", "$25€", "$$25", "US$25", "$25.", "-$25", "$-25", "$ - 25", "1 250 €",
  ] {
    expect taken_for(:price, value) is none
  }
}

test "a value only fits its own kind, and nothing fits text" {
  expect taken_for(each(Kind.text, Kind.price), "555-0142") is none
  expect taken_for(each(Kind.text, Kind.phone), "$5550142") is none
}

test "any text can be read" (value: Text) {
  expect taken_for(:phone, value) is none or taken_for(:price, value) is none
}
