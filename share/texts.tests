import ./matching { with_invisibles }

test "a name that's accepted is still one once it's tidied" (typed: Text) {
  if FactName.of(typed) is some(name) { expect FactName.of(tidy(name)) is not none }
}

test "a name of nothing but spaces is refused, whichever they are" {
  for code in 0..0xd800 {
    name = "{Char(code)}"
    if tidy(name).is_blank() { expect FactName.of(name) is none }
  }
}

// Otherwise saving it would panic, which the claims on `set_value` don't cover.
test "a value that's accepted is still one once it's trimmed" (typed: Text) {
  for space in ["", " ", "\u{a0}", "\u{200b}", "\u{3000}", "\u{feff}"] {
    if FactValue.of("{space}{typed}{space}") is some(value) {
      expect FactValue.of(unicode.trim(value)) is not none
    }
  }
}

test "names that look the same are the same" (places: List<u8>) {
  expect visible_key(with_invisibles(" Zoe\u{308}'s  desk ", places)) == visible_key("Zoë's desk")
}

// A person's name may have these, though a fact's can't.
test "a control character doesn't make another name" {
  for code in 0..0xa0 {
    name = "Wes{Char(code)}"
    expect (visible_key(name) == visible_key("Wes")) == (code <= 0x20 or code >= 0x7f)
  }

  expect visible_key("Wes\tB") == visible_key("Wes B")
}
