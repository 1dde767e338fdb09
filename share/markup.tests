import ./catalog { KnownFact }

fn office() -> Catalog {
  Catalog([KnownFact { id: "f1", name: "Parking fee", value: "25" }])
}

fn lines_of(source: Str) -> List<Line> { parse(source, office()).lines }
fn by_hand(text: Str) -> Piece { :typed(Typed { text }) }

test "a name in braces is a reference, whatever its capitals and spaces" {
  name = each("Parking fee", " parking  FEE ")
  pieces = lines_of("Pay {reference_to(name)}.")[0].pieces
  expect pieces == [by_hand("Pay "), :reference("f1"), by_hand(".")]
}

test "other braces are just text" {
  expect lines_of(`{{{Parking fee}}}`)[0].pieces == [by_hand(`{`), :reference("f1"), by_hand(`}`)]
  source = each(`{{Parking fee`, `Parking fee}}`, `{Parking fee}`)
  expect parse(source, office())
    == Parsed { lines: [Line { style: :paragraph, pieces: [by_hand(source)] }] }
}

test "a name that no fact has is reported" {
  expect parse(`{{Toll}} or {{Parking fee}}`, office()).unknown_names == ["Toll"]
}

test "a marker gives its line a style, but only with a space after it" {
  styles = lines_of("# a\n- b\n2. c\n> d\n#e\n-5\n2.5\n2027. f").map(line => line.style)
  expect styles[..4] == [:heading, :bullet, :step(2), :callout]
  expect styles[4..].all(style => style == :paragraph)
}

table Scrap | source: Str {
  reference | `{{Parking fee}}`
  open      | `{`
  close     | `}`
  heading   | "# "
  step      | "1. "
  zero      | "0"
  word      | "café"
  space     | " "
  new_line  | "\n"
}

test "a writer gets back the text that they saved" (scraps: List<Scrap>) {
  source = scraps.map(scrap => Text(scrap.source)).join("") + "\n"
  expect write(lines_of(source), office()) == source
}
