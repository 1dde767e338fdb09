import ./finder { copies_in, lines_of, office }

fn marks(lines: [Line]) -> List<Bool> { copies_in(lines).map(it => it.is_coincidence) }

fn with_mark(source: Str, index: Size) -> List<Line> {
  var lines = lines_of(source)
  set_coincidence(edit lines, copies_in(lines)[index], true)
  lines
}

test "linking a copy leaves its neighbors, and their marks, as they were" {
  var lines = with_mark("Café: 25, 25 chairs, 25.", 1)
  link(edit lines, copies_in(lines)[2])
  link(edit lines, copies_in(lines)[0])
  expect markup.write_line(lines[0], office()) == `Café: {{Fee}}, 25 chairs, {{Fee}}.`
  expect marks(lines) == [true]
}

test "a coincidence is about one fact, and can be taken back" {
  var lines = with_mark("20", 0)
  expect marks(lines) == [true, false]
  set_coincidence(edit lines, copies_in(lines)[0], false)
  expect lines == lines_of("20")
}

test "a coincidence doesn't hide a copy of another fact that's inside it" {
  expect copies_in(with_mark("Room 25", 0)).map(it => it.fact_id) == ["room", "fee"]
}

test "a coincidence outlasts edits to other lines, but not to its own" {
  saved = with_mark("Hall\n25 chairs", 0)
  expect marks(keep_coincidences(saved, lines_of("Pay 25\nThe hall\n25 chairs"), office()))
    == [false, true]
  expect marks(keep_coincidences(saved, lines_of("25 chairs\nHall\n25 chairs"), office()))
    == [false, true]
  expect marks(keep_coincidences(saved, lines_of("Hall\n25 dollars"), office())) == [false]
}

test "a title isn't taken for a paragraph that has the same words" {
  as_title = markup.parse_page("Parking", "", office()).lines
  as_paragraph = markup.parse_page("Cars", "Parking", office()).lines
  expect keep_coincidences(as_title, as_paragraph, office()) == as_paragraph
  expect keep_coincidences(as_paragraph, as_title, office()) == as_title
}

table Scrap | source: Str {
  present   | "25"
  former    | "20"
  room      | "Room "
  name      | "Zoë"
  reference | `{{Seats}}`
  brace     | `{`
  space     | " "
  comma     | ", "
  new_line  | "\n"
}

test "a repair puts the present value in the copy's place, and changes nothing else" (
  scraps: List<Scrap>,
) {
  saved = lines_of(scraps.map(scrap => Text(scrap.source)).join(""))
  for found in copies_in(saved) {
    var lines = copy saved
    link(edit lines, found)

    var expected = saved.map(line => line.text(office()))
    before = Text(expected[found.line].first_chars(found.in_line.start))
    after =
      expected[found.line].strip_prefix(before + found.text) else panic("the copy isn't there")
    expected[found.line] = before + office().fact(found.fact_id).value + after
    expect lines.map(line => line.text(office())) == expected
    expect body.references(lines).size == body.references(saved).size + 1
    expect lines_of(markup.write(lines, office())) == lines
  }
}
