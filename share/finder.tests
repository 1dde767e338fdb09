import ./catalog { KnownFact }
import ./markup
import ./numbers
import ./repairs

pub fn office() -> Catalog {
  Catalog([
    KnownFact { id: "fee", name: "Fee", value: "25", former_values: ["20"] },
    KnownFact { id: "seats", name: "Seats", value: "20" },
    KnownFact { id: "room", name: "Room", value: "Room 25" },
    KnownFact { id: "boss", name: "Boss", value: "Zoë Lee", former_values: ["Zoë"] },
    KnownFact { id: "wifi", name: "Wi-Fi", value: "Tulip", former_values: ["tulip"] },
  ])
}

pub fn lines_of(source: Str) -> List<Line> { markup.parse(source, office()).lines }
pub fn copies_in(lines: [Line]) -> List<Found> { searched(lines, office()) }

pub fn searched(lines: [Line], facts: Catalog) -> List<Found> {
  Finder(facts).search(lines)?.copies else panic("the page was left out")
}

fn described(copies: [Found]) -> List<Text> {
  copies.map(it => "{it.text} {if it.is_outdated { "was" } else { "is" }} {it.fact_id}")
}

fn listed(source: Str) -> List<Text> { described(copies_in(lines_of(source))) }

fn listed_for(fact: KnownFact, source: Str) -> List<Text> {
  described(searched(lines_of(source), Catalog([fact])))
}

test "present and former values are found, for each fact that has had them" {
  expect listed("# 25\n\n- 20") == ["25 is fee", "20 was fee", "20 is seats"]
  expect listed("").is_empty()
}

test "a reference isn't a copy, and nor is a step's number" {
  expect listed(each(`{{Fee}}`, `Room {{Fee}}`, "25. Lock up")).is_empty()
  expect listed(`{{Boss}} pays 25`) == ["25 is fee"]
}

test "digits that run into a reference are part of a longer number" {
  expect listed(each(`25{{Seats}}`, `{{Seats}}25`, `{{Seats}}.25`)).is_empty()
}

test "a copy inside a longer one isn't listed too" {
  expect listed("Room 25") == ["Room 25 is room"]
  expect listed("Zoë Lee or Zoë") == ["Zoë Lee is boss", "Zoë was boss"]
}

test "a value that has changed only in its capitals is out of date" {
  expect listed("tulip Tulip") == ["tulip was wifi", "Tulip is wifi"]
}

test "a coincidence doesn't hide a copy of the same fact that goes on past it" {
  boss = KnownFact { id: "boss", name: "Boss", value: "Ann Lee", former_values: ["Mary Ann"] }
  facts = Catalog([boss])
  var lines = lines_of("Tell Mary Ann Lee is away.")
  expect searched(lines, facts).map(it => it.text) == ["Mary Ann"]
  repairs.set_coincidence(edit lines, searched(lines, facts)[0], true)
  expect searched(lines, facts).map(it => it.text) == ["Mary Ann", "Ann Lee"]
}

test "words that fit a present spelling are right for now, unless they're typed as a former value" {
  boss = KnownFact {
    id: "boss",
    name: "Boss",
    value: "Dana Jones",
    spellings: ["Dana", "DJ"],
    former_values: ["Dana Whitfield", "Dj"],
    former_spellings: ["Ms Whitfield", "Dana", "dj"],
  }

  expect listed_for(boss, "Dana Whitfield, ms whitfield, Dana")
    == ["Dana Whitfield was boss", "ms whitfield was boss", "Dana is boss"]
  expect listed_for(boss, "DJ, dj, Dj") == ["DJ is boss", "dj is boss", "Dj was boss"]
}

test "a price that's only been rewritten is still right, and one that doesn't fit is text" {
  fee = KnownFact { id: "fee", name: "Fee", kind: :price, value: "$25.00", former_values: ["$25"] }
  expect listed_for(fee, "$25") == ["$25 is fee"]

  unset = KnownFact { ..fee, value: "TBD", former_values: ["$25", "$25.00", "Tbd"] }
  expect listed_for(unset, "$25, tbd, Tbd") == ["$25 was fee", "tbd is fee", "Tbd was fee"]

  wifi = KnownFact { id: "wifi", name: "Wi-Fi", value: "Blue-Heron", former_values: ["blue-heron"] }
  expect listed_for(wifi, "blue-heron") == ["blue-heron was wifi"]
}

test "words that fit a present number and a former text, or the other way round, are right" {
  (number, text) = (Text("$1\u{202f}250"), Text("$1 250"))
  fee = KnownFact { id: "fee", name: "Fee", kind: :price, value: number, former_values: [text] }
  swapped = KnownFact { ..fee, value: text, former_values: [number] }
  for fact in [fee, swapped] {
    expect listed_for(fact, "$ 1\u{202f}250") == ["$ 1\u{202f}250 is fee"]
  }
}

test "a spelling with a country code is listed whole" {
  desk = KnownFact { id: "desk", name: "Desk", kind: :phone, value: "415-555-0142" }
  expect listed_for(desk, "+1-415-555-0142").is_empty()
  expect listed_for(
    KnownFact { ..desk, spellings: ["+1 415 555 0142"] },
    "+1-415-555-0142, +1 415 555 0142",
  ) == ["+1-415-555-0142 is desk", "+1 415 555 0142 is desk"]
}

test "a coincidence passes to a copy inside it if its own words stop being one" {
  boss = KnownFact { id: "f", name: "Boss", value: "Dana Whitfield", spellings: ["Whitfield"] }
  desk = KnownFact { id: "f", name: "Desk", value: "415-555-0142", spellings: ["555-0142"] }
  (before, after) = each(
    (KnownFact { ..boss, spellings: ["Ms Whitfield", "Whitfield"] }, copy boss),
    (KnownFact { ..desk, kind: :phone }, copy desk),
  )

  var lines = lines_of(`{{Fee}}: Ms Whitfield, (415) 555-0142, Whitfield, 555-0142`)
  (was, now) = (Catalog([before, office().fact("fee")]), Catalog([after, office().fact("fee")]))
  repairs.set_coincidence(edit lines, searched(lines, was)[0], true)
  expect searched(lines, now).map(it => it.is_coincidence) == [true, false]
  expect searched(lines, now)[0].text == after.spellings[0]

  repairs.set_coincidence(edit lines, searched(lines, now)[0], false)
  for facts in [was, now] {
    expect searched(lines, facts).map(it => it.is_coincidence) == [false, false]
  }
}

// ## The limit on a page

test "a page is searched in 200,000 steps, and left out at one more" {
  facts = Catalog(List.filled_by(9, id => KnownFact { id: "{id}", name: "{id}", value: "*" }))

  // Each asterisk is a word, fits a value, and gives nine matches and nine copies of one character.
  source = "{"*".repeat(100)}\n".repeat(100)
  expect searched(lines_of(source), facts).size == 90_000
  expect Finder(facts).search(lines_of(source + "more")) is none
}

test "a full page of prose is far from the limit, however often a value has changed" {
  (kind, opening) = each((numbers.Kind.text, "the price of "), (numbers.Kind.price, ""))
  prices = List.filled_by(5000, n => "{opening}${n}")
  searcher = Finder(Catalog([
    KnownFact { id: "f", name: "Fee", kind, value: "free", former_values: prices },
  ]))
  var effort = Effort.new()
  line = copy lines_of("Ask at the front desk, and pay the price of $25. ".repeat(408))[0]
  expect searcher.search_line(0, line, edit effort).copies.size == 408 and effort.steps < 20_000
}

// ## Against a model
// The model follows NOTES.md. It's given a line's words, so it shares no code with the finder.

// With so few terms, the values often overlap, or are shared by two facts.
table Term | written: Str | in_capitals: Str {
  name     | "Zoë"        | "ZOË"
  number   | "25"         | "25"
  longer   | "250"        | "250"
}

type Value = List<Term> where 1 <= it.size <= 3
type Values = List<Value> where 1 <= it.size <= 3  // The first is the present one.
type Scrap = term(Term) | shouted(Term) | dash | reference

// A line is drawn as phrases, so that it has many copies of longer values too.
type Phrase = scrap(Scrap) | value(fact: u8, age: u8)

data Listing { line: Int, span: Span, fact_id: Text, is_outdated: Bool, is_coincidence: Bool }

fn written(value: Value) -> Text { value.map(term => Text(term.written)).join(" ") }

fn scraps_of(phrase: Phrase, facts: [Values]) -> List<Scrap> {
  match phrase {
    :scrap(scrap) => [scrap]
    :value(fact, age) => {
      values = facts[Int(fact) % facts.size]
      values[Int(age) % values.size].map(term => Scrap.term(term))
    }
  }
}

fn joined(scraps: [Scrap], reference: Str) -> Text {
  parts = scraps.map(scrap => match scrap {
    :term(term) => Text(term.written)
    :shouted(term) => Text(term.in_capitals)
    :dash => Text("–")
    :reference => Text(reference)
  })

  parts.join(" ")
}

// This is none unless the scraps are all typed, with no dash but a single one between terms.
fn terms_of(scraps: [Scrap]) -> List<Term>? {
  var terms = List<Term>()
  for i, scrap in scraps {
    match scrap {
      :term(term) | :shouted(term) => terms.push(term)
      :dash if 0 < i < scraps.size - 1 and scraps[i - 1] != :dash => continue
      else => return none
    }
  }

  terms
}

fn keeps_out(listed: Listing, other: Listing) -> Bool {
  (a, b) = (listed.span, other.span)
  is_inside = a.start <= b.start and b.end <= a.end
  if listed.fact_id == other.fact_id {
    is_inside or (not listed.is_coincidence and b.start < a.end)
  } else {
    is_inside and a != b and not listed.is_coincidence
  }
}

fn model(line: Int, scraps: [Scrap], facts: [Values], marks: [(Int, Span, Text)]) -> List<Listing> {
  reference = written(facts[0][0])
  var listings = List<Listing>()
  for first in 0..scraps.size {
    // A value has at most three terms, and a copy may have a dash between each two.
    for last in reverse first..min(first + 5, scraps.size) {
      terms = terms_of(scraps[first..=last]) else continue
      end = joined(scraps[..=last], reference).char_count()
      span = Span { start: end - joined(scraps[first..=last], reference).char_count(), end }
      for id, values in facts {
        age = values.find_where(value => value == terms) else continue
        is_coincidence = marks.has((line, span, "{id}"))
        listing = Listing { line, span, fact_id: "{id}", is_outdated: age > 0, is_coincidence }
        if not listings.any(it => keeps_out(it, listing)) { listings.push(listing) }
      }
    }
  }

  listings
}

// Each press marks one of the listed copies as a coincidence, or takes its mark off.
test "it lists what the model does, as coincidences are marked and taken back" (
  facts: [Values; 3],
  phrases: [List<Phrase>; 2],
  presses: List<u8>,
) {
  set_time_limit(8m)
  known = Catalog(List.filled_by(facts.size, id => KnownFact {
    id: "{id}",
    name: "Fact {id}",
    value: written(facts[id][0]),
    former_values: facts[id][1..].map(written),
  }))

  page = phrases.map(line => line.flat_map(phrase => scraps_of(phrase, facts)))
  source = page.map(scraps => joined(scraps, `{{Fact 0}}`)).join("\n")
  var lines = markup.parse(source, known).lines, marks = List<(Int, Span, Text)>()
  for press in presses + [0] {
    var expected = List<Listing>()
    for line, scraps in page { expected.append(model(line, scraps, facts, marks)) }
    copies = searched(lines, known)
    expect expected == copies.map(it => Listing {
      line: it.line,
      span: it.in_line,
      fact_id: it.fact_id,
      is_outdated: it.is_outdated,
      is_coincidence: it.is_coincidence,
    })

    if copies.is_empty() { return }
    found = copies[Int(press) % copies.size]
    repairs.set_coincidence(edit lines, found, not found.is_coincidence)
    mark = (Int(found.line), found.in_line, found.fact_id)
    if found.is_coincidence {
      marks.retain(((line, span, id)) => {
        (line, id) != (mark.0, mark.2) or span.start > mark.1.start or span.end < mark.1.end
      })
    } else {
      marks.push(mark)
    }
  }
}
