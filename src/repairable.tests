import ../share/body { Coincidence }
import ../share/catalog { KnownFact }
import ../share/finder { searched }
import ../share/markup
import ../share/repairs { marked_page }

fn facts() -> Catalog {
  Catalog([
    KnownFact { id: "fee", name: "Fee", value: "30", former_values: ["25", "20"] },
    KnownFact { id: "seats", name: "Seats", value: "20" },
    KnownFact { id: "room", name: "Room", value: "Room 9", former_values: ["Room 25"] },
    KnownFact { id: "boss", name: "Boss", value: "Bo", former_values: ["Mary Ann", "Ann Lee"] },
    KnownFact { id: "street", name: "Street", value: "Lee Road" },
  ])
}

fn repairable(lines: [Line], known: Catalog) -> List<Found> {
  findings = Finder(known).search(lines) else panic("the page was left out")
  findings.copies.filter(found => {
    line = lines[found.line]
    around = Surroundings(line, findings.right_for_now[found.line], known)
    is_repairable(found, findings.copies, line, around)
  })
}

fn picked(source: Str, presses: [u8] = []) -> List<Text> {
  repairable(marked_page(source, presses, facts()), facts()).map(it => "{it.text}: {it.fact_id}")
}

test "only what's out of date is repairable, and not a coincidence" {
  expect picked("25, 30, 25\nMary Ann or Bo", presses: [0]) == ["25: fee", "Mary Ann: boss"]
  expect picked("").is_empty()
}

test "words that match two facts are left, until a writer rules the other one out" {
  expect picked("20\n25") == ["25: fee"]
  expect picked("20", presses: [0]).is_empty()
  expect picked("20", presses: [1]) == ["20: fee"]
}

test "a copy inside a longer one is only repairable once that's a coincidence" {
  expect picked("Room 25") == ["Room 25: room"]
  expect picked("Room 25", presses: [0]) == ["25: fee"]
}

test "a copy is left if a repair would take some of another fact's words" {
  expect picked("Ann Lee Road").is_empty()
  expect picked("Ann Lee Road", presses: [1]) == ["Ann Lee: boss"]
}

test "a copy is left if a repair would take some of its own fact's coincidence" {
  expect picked("Mary Ann Lee") == ["Mary Ann: boss"]
  expect picked("Mary Ann Lee", presses: [0]).is_empty()
}

table Scrap | source: Str {
  former    | "25 "
  shared    | "20 "
  present   | "30 "
  room      | "Room "
  mary      | "Mary Ann "
  ann       | "Ann Lee "
  lee       | "Lee Road "
  chain     | "Mary Ann Lee Road "
  reference | `{{Seats}} `
  new_line  | "\n"
}

test "a copy is repairable just if nothing else that's listed lays claim to its characters" (
  scraps: List<Scrap>,
  presses: List<u8>,
) {
  lines = marked_page(scraps.map(scrap => Text(scrap.source)).join(""), presses, facts())
  copies = searched(lines, facts())
  expect repairable(lines, facts()) == copies.filter(found => {
    var is_alone = true
    for at in found.in_line.start..found.in_line.end {
      here = copies.filter(it => it.line == found.line and it.in_line.start <= at < it.in_line.end)
      if here.count(it => it.fact_id == found.fact_id) > 1 { is_alone = false }
      if here.count(it => not it.is_coincidence) > 1 { is_alone = false }
    }

    // Each scrap ends with a space.
    chars = lines[found.line].text(facts()).char_list()
    is_by_digit =
      [found.in_line.start - 2, found.in_line.end + 1].any(at => chars.get(at) is some('0'..='9'))
    is_alone and not is_by_digit and found.is_outdated and not found.is_coincidence
  })
}

// With only three, values often overlap. A reference reads as the first.
type Term = oak | elm | ash
type Value = List<Term> where 1 <= it.size <= 3
type Token = typed(Term) | former(fact: Bool) | present(fact: Bool) | reference
type Tokens = List<Token> where it.size <= 6

data Values { present: [Value; 2], former: [Value; 2] }

// It may be on any words, since a spelling that was a copy can have been removed.
data Mark { fact: Bool, first: u8, size: u8 }
type Marks = List<Mark> where it.size <= 2

fn spelled(value: [Term]) -> Text { value.map(term => Text(term.name)).join(" ") }

// Each term takes four characters, with its space.
fn span_of(first: Int, size: Int) -> Span { Span { start: 4 * first, end: 4 * (first + size) - 1 } }

test "a copy is repairable just if it spoils no coincidence or right words, listed or not" (
  values: [Values; 2],
  tokens: Tokens,
  marks: Marks,
) {
  set_time_limit(2m)
  known = Catalog(List.filled_by(2, id => KnownFact {
    id: "{id}",
    name: "{id}",
    value: spelled(values[id].present[0]),
    spellings: [spelled(values[id].present[1])],
    former_spellings: values[id].former.map(value => spelled(value)),
  }))

  // The marks are on the words before the first reference.
  var terms = List<Term>(), source = "", typed_size = 0
  for token in tokens {
    said: List<Term> = match token {
      :typed(term) => [term]
      :former(fact) => values[Int(fact)].former[0]
      :present(fact) => values[Int(fact)].present[1]
      :reference => values[0].present[0]
    }

    terms.extend(said)
    source.add(if token == :reference { `{{0}} ` } else { "{spelled(said)} " })
    if not source.has('{') { typed_size = terms.size }
  }

  var lines = markup.parse(source, known).lines, placed = List<Coincidence>()
  for mark in marks {
    if typed_size == 0 { break }
    first = Int(mark.first) % typed_size
    span = span_of(first, min(1 + Int(mark.size) % 3, typed_size - first))
    placed.push(Coincidence { fact_id: "{Int(mark.fact)}", span })
  }

  if edit lines.first() is some(line) and edit line.pieces[0] is :typed(typed) {
    typed.coincidences = placed
  }

  var right = List<Span>()
  for id, of in values {
    for first in 0..terms.size {
      for value in of.present {
        span = span_of(first, value.size)
        is_ruled_out = placed.any(mark => {
          under = terms[mark.span.start / 4..=mark.span.end / 4]
          is_copy = of.present.any(it => it == under) or of.former.any(it => it == under)
          mark.fact_id == "{id}"
            and (mark.span == span or (mark.span.includes(span) and not is_copy))
        })

        if terms[first..].starts_with(value) and not is_ruled_out { right.push(span) }
      }
    }
  }

  copies = searched(lines, known)
  expect repairable(lines, known) == copies.filter(found => {
    taken = List.filled_by(found.text.size, at => found.in_line.start + at)
    spared = placed.filter(mark => mark.fact_id == found.fact_id).map(mark => mark.span)
      + right.filter(span => not found.in_line.includes(span))
      + copies.filter(it => it != found and not it.is_coincidence).map(it => it.in_line)
    found.is_outdated and not spared.any(it => taken.any(at => it.start <= at < it.end))
  })
}

// What a reader sees each of these as. A closing 's is only a letter if it's before the copy.
type Look = letter | digit | space | sign | closing | nothing

table Neighbor | source: Str  | look: Look {
  letter       | "é"          | :letter
  digit        | "7"          | :digit
  arabic_digit | "٧"          | :digit
  reference    | `{{Seats}}`  | :digit
  named        | `{{Street}}` | :letter
  space        | " "          | :space
  no_break     | "\u{a0}"     | :space
  slash        | "/"          | :sign
  point        | "."          | :sign
  dash         | "—"          | :sign
  possessive   | "'s"         | :closing
  curly        | "’S"         | :closing
  invisible    | "\u{200b}"   | :nothing
}

type Neighbors = List<Neighbor> where it.size <= 4

// They're given in order, starting from the copy.
fn keep_apart(neighbors: [Neighbor], are_before: Bool) -> Bool {
  var has_space = false, has_more = false
  for neighbor in neighbors {
    look = if neighbor.look == :closing and are_before { Look.letter } else { neighbor.look }
    if look == :letter and not has_space { return false }
    if look == :digit and not (has_space and has_more) { return false }
    if look == :space { has_space = true } else if look != :nothing { has_more = true }
  }

  true
}

test "a copy is repairable just if it stands apart from other letters and digits" (
  before: Neighbors,
  after: Neighbors,
) {
  (left, right) = (before.reversed().map(it => Text(it.source)), after.map(it => Text(it.source)))
  lines = markup.parse("- {left.join("")}Mary Ann{right.join("")}", facts()).lines
  expect repairable(lines, facts())
    == if keep_apart(before, true) and keep_apart(after, false) {
      searched(lines, facts())
    } else {
      []
    }
}
