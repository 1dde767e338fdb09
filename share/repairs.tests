import ./catalog { Catalog }
import ./finder { copies_in, lines_of, office, searched }
import ./markup

pub fn marks(lines: [Line]) -> List<Bool> { copies_in(lines).map(it => it.is_coincidence) }

pub fn with_mark(source: Str, index: Size) -> List<Line> {
  var lines = lines_of(source)
  set_coincidence(edit lines, copies_in(lines)[index], true)
  lines
}

test "linking a copy leaves its neighbors, and their marks, as they were" {
  var lines = with_mark("Café: 25, 25 chairs, 25.", 1)
  link(edit lines, copies_in(lines)[2])
  link(edit lines, copies_in(lines)[0])
  expect markup.write_line(lines[0], office()) == `Café: {{Fee}}, 25 chairs, {{Fee}}.`
  expect marks(lines) == [true]
}

test "several copies are linked at once, around a reference and a coincidence" {
  var lines = with_mark(`25 é 25, {{Seats}}, Zoë, 25 chairs, 25` + "\n# 25\nZoë", 3)
  link_all(edit lines, copies_in(lines).filter(it => it.fact_id == "fee" and not it.is_coincidence))
  expect markup.write(lines, office()).lines()
    == [`{{Fee}} é {{Fee}}, {{Seats}}, Zoë, 25 chairs, {{Fee}}`, `# {{Fee}}`, "Zoë"]
  expect marks(lines) == [false, true, false]
}

test "a coincidence is about one fact, and can be taken back" {
  var lines = with_mark("20", 0)
  expect marks(lines) == [true, false]
  set_coincidence(edit lines, copies_in(lines)[0], false)
  expect lines == lines_of("20")
}

test "a coincidence doesn't hide a copy of another fact that's inside it" {
  expect copies_in(with_mark("Room 25", 0)).map(it => it.fact_id) == ["room", "fee"]
}

table Scrap | source: Str {
  present   | "25"
  former    | "20"
  room      | "Room "
  name      | "Zoë"
  reference | `{{Seats}}`
  brace     | `{`
  space     | " "
  comma     | ", "
  new_line  | "\n"
  bullet    | "\n- "
}

fn source_of(scraps: [Scrap]) -> Text { scraps.map(scrap => Text(scrap.source)).join("") }

// Each press marks one of the listed copies as a coincidence.
pub fn marked_page(source: Str, presses: [u8], facts: Catalog) -> List<Line> {
  var lines = markup.parse(source, facts).lines
  for press in presses {
    copies = searched(lines, facts)
    if not copies.is_empty() {
      set_coincidence(edit lines, copies[Int(press) % copies.size], true)
    }
  }

  lines
}

// Each coincidence's line, its start and end in that line, and its fact.
pub fn placed_marks(lines: [Line]) -> List<(Int, Int, Int, Text)> {
  var placed = List<(Int, Int, Int, Text)>()
  for index, line in lines {
    var offset = 0
    for piece in line.pieces {
      if piece is :typed(typed) {
        for mark in typed.coincidences {
          placed.push((index, offset + mark.span.start, offset + mark.span.end, mark.fact_id))
        }
      }

      offset += piece.text(office()).char_count()
    }
  }

  placed.sorted()
}

fn without_marks(take lines: List<Line>) -> List<Line> {
  for edit line in lines {
    for edit piece in line.pieces {
      if edit piece is :typed(typed) { typed.coincidences.clear() }
    }
  }

  lines
}

test "a repair puts the present value in the copy's place, and changes nothing else" (
  scraps: List<Scrap>,
  presses: List<u8>,
) {
  saved = marked_page(source_of(scraps), presses, office())
  for found in copies_in(saved) {
    var lines = copy saved
    link(edit lines, found)

    var expected = saved.map(line => line.text(office()))
    value = office().fact(found.fact_id).value
    before = Text(expected[found.line].first_chars(found.in_line.start))
    after =
      expected[found.line].strip_prefix(before + found.text) else panic("the copy isn't there")
    expected[found.line] = before + value + after
    expect lines.map(line => line.text(office())) == expected
    expect lines.map(line => line.style) == saved.map(line => line.style)
    expect body.references(lines).size == body.references(saved).size + 1
    expect lines_of(markup.write(lines, office())) == without_marks(lines)

    // Each coincidence stays on its words, unless some of those were replaced.
    growth = value.char_count() - found.text.char_count()
    expect placed_marks(lines) == placed_marks(saved).filter_map(((line, start, end, fact_id)) => {
      if line != found.line or end <= found.in_line.start {
        return some((line, start, end, fact_id))
      }

      if start < found.in_line.end {
        none
      } else {
        some((line, start + growth, end + growth, fact_id))
      }
    })
  }
}

test "linking a fact's copies at once is the same as linking each, from the last to the first" (
  scraps: List<Scrap>,
  presses: List<u8>,
) {
  saved = marked_page(source_of(scraps), presses, office())
  for fact_id, _ in office().facts {
    copies = copies_in(saved).filter(it => it.fact_id == fact_id and not it.is_coincidence)
    var at_once = copy saved, one_by_one = copy saved
    link_all(edit at_once, copies)
    for found in copies.reversed() { link(edit one_by_one, found) }
    expect at_once == one_by_one
  }
}

test "marking a coincidence, or taking it back, changes nothing else" (
  scraps: List<Scrap>,
  presses: List<u8>,
  is_coincidence: Bool,
) {
  saved = marked_page(source_of(scraps), presses, office())
  for found in copies_in(saved) {
    var lines = copy saved
    set_coincidence(edit lines, found, is_coincidence)
    expect without_marks(lines) == lines_of(source_of(scraps))

    mark = (Int(found.line), found.in_line.start, found.in_line.end, found.fact_id)
    var expected = placed_marks(saved).filter(it => it != mark)
    if is_coincidence { expected.push(mark) }
    expect placed_marks(lines) == expected.sorted()
  }
}
