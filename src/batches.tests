import ../share/body { Line }
import ../share/catalog { Catalog, KnownFact }
import ../share/finder { Finder }
import ../share/markup
import ../share/repairs

fn facts() -> Catalog {
  Catalog([
    KnownFact { id: "fee", name: "Fee", value: "30", former_values: ["25", "20"] },
    KnownFact { id: "seats", name: "Seats", value: "20" },
    KnownFact { id: "room", name: "Room", value: "Room 9", former_values: ["Room 25"] },
    KnownFact { id: "boss", name: "Boss", value: "Bo", former_values: ["Mary Ann", "Ann Lee"] },
    KnownFact { id: "street", name: "Street", value: "Lee Road" },
  ])
}

fn copies_in(lines: [Line]) -> List<Found> {
  Finder(facts()).search(lines) else panic("the page was left out")
}

// Each press marks one of the listed copies as a coincidence.
fn marked_page(source: Str, presses: [u8]) -> List<Line> {
  var lines = markup.parse(source, facts()).lines
  for press in presses {
    copies = copies_in(lines)
    if not copies.is_empty() {
      repairs.set_coincidence(edit lines, copies[Int(press) % copies.size], true)
    }
  }

  lines
}

fn chosen(source: Str, presses: [u8] = []) -> List<Text> {
  repairable(copies_in(marked_page(source, presses))).map(it => "{it.text}: {it.fact_id}")
}

test "only what's out of date is repairable, and not a coincidence" {
  expect chosen("25, 30, 25\nMary Ann or Bo", presses: [0]) == ["25: fee", "Mary Ann: boss"]
  expect chosen("").is_empty()
}

test "words that match two facts are left, until a writer rules the other one out" {
  expect chosen("20\n25") == ["25: fee"]
  expect chosen("20", presses: [0]).is_empty()
  expect chosen("20", presses: [1]) == ["20: fee"]
}

test "a copy inside a longer one is only repairable once that's a coincidence" {
  expect chosen("Room 25") == ["Room 25: room"]
  expect chosen("Room 25", presses: [0]) == ["25: fee"]
}

test "a copy is left if a repair would take some of another fact's words" {
  expect chosen("Ann Lee Road").is_empty()
  expect chosen("Ann Lee Road", presses: [1]) == ["Ann Lee: boss"]
}

test "a copy is left if a repair would take some of its own fact's coincidence" {
  expect chosen("Mary Ann Lee") == ["Mary Ann: boss"]
  expect chosen("Mary Ann Lee", presses: [0]).is_empty()
}

table Scrap | source: Str {
  former    | "25 "
  shared    | "20 "
  present   | "30 "
  room      | "Room "
  mary      | "Mary Ann "
  ann       | "Ann Lee "
  lee       | "Lee Road "
  chain     | "Mary Ann Lee Road "
  reference | `{{Seats}} `
  new_line  | "\n"
}

test "a copy is repairable just if nothing else that's listed lays claim to its characters" (
  scraps: List<Scrap>,
  presses: List<u8>,
) {
  copies = copies_in(marked_page(scraps.map(scrap => Text(scrap.source)).join(""), presses))
  expect repairable(copies) == copies.filter(found => {
    var is_alone = true
    for at in found.in_line.start..found.in_line.end {
      here = copies.filter(it => it.line == found.line and it.in_line.start <= at < it.in_line.end)
      if here.count(it => it.fact_id == found.fact_id) > 1 { is_alone = false }
      if here.count(it => not it.is_coincidence) > 1 { is_alone = false }
    }

    is_alone and found.is_outdated and not found.is_coincidence
  })
}
