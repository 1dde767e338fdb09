import ./finder { copies_in, lines_of, office }
import ./repairs { marks, placed_marks, set_coincidence, with_mark }

test "a coincidence outlasts edits to other lines, but not to its own" {
  saved = with_mark("Hall\n25 chairs", 0)
  expect marks(keep_coincidences(saved, lines_of("Pay 25\nThe hall\n25 chairs"), office()))
    == [false, true]
  expect marks(keep_coincidences(saved, lines_of("25 chairs\nHall\n25 chairs"), office()))
    == [false, true]
  expect marks(keep_coincidences(saved, lines_of("Hall\n25 dollars"), office())) == [false]
}

test "a coincidence doesn't pass to another line that has the same words" {
  saved = with_mark("# Seats\n25\n# Fee\n25", 0)
  expect marks(keep_coincidences(saved, lines_of("# Daily fee\n25"), office())) == [false]
}

fn office_in(city: Str) -> Text { "# {city}\nOpen on weekdays.\nThe room seats 25.\n" }

test "twins keep their own coincidences when a line further up is changed" {
  var saved = with_mark(office_in("London") + office_in("Paris"), 0)
  is_paris_marked = each(true, false)
  set_coincidence(edit saved, copies_in(saved)[1], is_paris_marked)
  edited = lines_of(office_in("London office") + office_in("Paris"))
  expect marks(keep_coincidences(saved, edited, office())) == [true, is_paris_marked]
}

fn offices_in(cities: Str) -> Text { cities.split(' ').list().map(it => office_in(it)).join("") }

test "twins with the same line above stay with their own sections" {
  saved = with_mark(offices_in("London Paris"), 0)
  cases: List<(Text, List<Bool>)> = [
    (offices_in("Paris"), [false]),
    (offices_in("London"), [true]),
    (offices_in("Paris London"), [false, true]),
    (offices_in("Rome London Oslo Paris"), [false, true, false, false]),
    (offices_in("Leeds Lyon"), [true, false]),
    ("# London\nOpen on weekdays.\nLeave is 25.\n" + office_in("Paris"), [false, false]),
  ]

  for (text, expected) in cases {
    expect marks(keep_coincidences(saved, lines_of(text), office())) == expected
  }
}

test "twins that nothing tells apart are taken in order" {
  saved = with_mark(offices_in("London Paris") + "Bye", 0)
  edited = lines_of(office_in("Leeds") + "See you\n" + office_in("Lyon") + "So long")
  expect marks(keep_coincidences(saved, edited, office())) == [true, false]
}

test "a coincidence on the number of an indented step stays on that number" {
  saved = with_mark(" 25. Mai", 0)
  expect marks(keep_coincidences(saved, lines_of("  25. Mai "), office())) == [true]
  expect placed_marks(keep_coincidences(saved, lines_of(each(" 20. Mai", "25. Mai")), office()))
    .is_empty()
}

test "a title isn't taken for a paragraph that has the same words" {
  as_title = markup.parse_page("Parking", "", office()).lines
  as_paragraph = markup.parse_page("Cars", "Parking", office()).lines
  expect keep_coincidences(as_title, as_paragraph, office()) == as_paragraph
  expect keep_coincidences(as_paragraph, as_title, office()) == as_title
}

// Every section says 25, under a heading of its own. An edit sorts them by `new_place`.
data Section { is_marked: Bool, is_in_both: Bool, is_renamed: Bool, new_place: u8 }

// An edit either adds sections or removes them, since to swap one for another is to rename it.
test "after an edit, a copy is only a coincidence if a writer marked that one" (
  sections: List<Section>,
  is_adding: Bool,
  is_reordered: Bool,
) {
  all = List.filled_by(sections.size, id => id)
  before = all.filter(id => sections[id].is_in_both or not is_adding)
  var after = all.filter(id => sections[id].is_in_both or is_adding)
  if is_reordered { after.sort_by(id => sections[id].new_place) }

  var saved = before.flat_map(id => lines_of("# Part{id}\n\n25"))
  for i, found in copies_in(saved) {
    set_coincidence(edit saved, found, sections[before[i]].is_marked)
  }

  edited = after.flat_map(
    id => lines_of("# {if sections[id].is_renamed { "Item" } else { "Part" }}{id}\n\n25")
  )
  for i, is_marked in marks(keep_coincidences(saved, edited, office())) {
    section = sections[after[i]]
    was_marked = section.is_marked and section.is_in_both
    expect is_marked == was_marked or (was_marked and (section.is_renamed or is_reordered))
  }
}

// ## Any edit
// The model follows NOTES.md. It's given each line's words, apart from how the line is written.

// There are so few that a page often has one twice. Each but the blank has one copy.
table Sentence | source: Str {
  seats        | "It seats 25."
  chairs       | "25 chairs"
  trailing     | `{{Seats}} or 25`
  leading      | `25 for {{Seats}}`
  vans         | "Vans pay 25"
  blank        | ""
}

const markers: List<Text> = ["", "- ", "# ", "> ", "1. ", "12. "]
const paddings: List<Text> = ["", " ", "\u{a0}\t"]

data Row { sentence: Sentence, marker: u8, spaces: [u8; 3], is_marked: Bool }
type Rows = List<Row> where it.size <= 7

fn Row.source(self) -> Text {
  if @sentence == :blank { return "" }
  spaces = @spaces.map(pick => paddings[Int(pick) % paddings.size])
  marker = markers[Int(@marker) % markers.size]
  "{spaces[0]}{marker}{spaces[1]}{@sentence.source}{spaces[2]}"
}

fn page_of(rows: [Row]) -> List<Line> {
  markup.parse_page("Hall", rows.map(row => row.source()).join("\n"), office()).lines
}

fn marked_page_of(rows: [Row]) -> List<Line> {
  var lines = page_of(rows)
  for found in copies_in(lines) {
    set_coincidence(edit lines, found, rows[found.line - 1].is_marked)
  }

  lines
}

// What a line that isn't blank is known by: its words, and those above if it has a twin.
fn names_of(rows: [Row], other_version: [Row]) -> List<(Sentence, Sentence?)> {
  var names = List<(Sentence, Sentence?)>()
  for row in rows {
    if row.sentence == :blank { continue }
    has_twin = [rows, other_version].any(all => all.count(it => it.sentence == row.sentence) > 1)
    names.push((row.sentence, if has_twin { names.last()?.0 } else { none }))
  }

  names
}

test "a coincidence lasts while its line is known by the same words, and goes to no other" (
  before: Rows,
  after: Rows,
) {
  kept = keep_coincidences(marked_page_of(before), page_of(after), office())
  (were, are) = (marks(marked_page_of(before)), marks(kept))
  expect placed_marks(kept).size == are.count(is_marked => is_marked)

  (old_names, new_names) = (names_of(before, after), names_of(after, before))
  for name in new_names {
    had = List.filled_by(were.size, i => i).filter(i => old_names[i] == name).map(i => were[i])
    has = List.filled_by(are.size, i => i).filter(i => new_names[i] == name).map(i => are[i])

    // One only ends if a line of that name has gone.
    ended = had.count(is_marked => is_marked) - has.count(is_marked => is_marked)
    expect 0 <= ended <= max(0, had.size - has.size)
  }
}

test "rewording one line, or adding one, takes no coincidence to a twin" (rows: Rows, pick: u8) {
  before = rows.filter(row => row.sentence != :blank)
  if before.is_empty() { return }
  (at, is_added) = (Int(pick) % before.size, each(true, false))
  var edited = page_of(before), expected = before.map(row => row.is_marked)
  fresh = copy lines_of("Leave is 25.")[0]
  if is_added {
    edited.insert(at + 1, fresh)
    expected.insert(at, false)
  } else {
    edited[at + 1] = fresh
    expected[at] = false
  }

  // The next line's coincidence ends too if it has a twin, since the line above it has changed.
  if before.get(if is_added { at } else { at + 1 }) is some(next)
      and before.count(row => row.sentence == next.sentence) > 1 {
    expected[at + 1] = false
  }

  expect marks(keep_coincidences(marked_page_of(before), edited, office())) == expected
}
