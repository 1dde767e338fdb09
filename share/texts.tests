test "a name that's accepted is still one once it's tidied" (typed: Text) {
  if FactName.of(typed) is some(name) { expect FactName.of(tidy(name)) is not none }
}

test "a name of nothing but spaces is refused, whichever they are" {
  for code in 0..0xd800 {
    name = "{Char(code)}"
    if tidy(name).is_blank() { expect FactName.of(name) is none }
  }
}
