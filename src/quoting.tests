fn ending(text: Str) -> Text {
  text.trim_prefix(text.first_chars(text.char_count() - size_of_ending(text.char_list())))
}

test "a quotation keeps as many whole words as fit in 70 characters" {
  fits = "{"é".repeat(66)} été"
  expect opening(each("{fits}", "{fits} more")) == fits
  expect ending(each("{fits}", "more {fits}")) == fits
  expect opening("{fits}s") == "é".repeat(66) and ending("é{fits}") == "été"
}

test "a quotation isn't cut inside a number or an address if it has a space" {
  long = "a".repeat(66)
  for word in ["555-0142", "help@example.com", "1\u{202f}250", "1,250.50"] {
    expect opening("{long} {word}") == long and ending("{word} {long}") == long
  }
}

test "a quotation with no space is cut beside a sign, or else where it's full" {
  expect opening(" {"很".repeat(60)}，{"长".repeat(60)}") == " {"很".repeat(60)}"
  expect opening(" {"很".repeat(90)}") == " {"很".repeat(69)}"
  expect ending("*".repeat(90)) == "*".repeat(70)
}
