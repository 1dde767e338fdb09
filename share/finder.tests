import ./catalog { KnownFact }
import ./markup

pub fn office() -> Catalog {
  Catalog([
    KnownFact { id: "fee", name: "Fee", value: "25", former_values: ["20"] },
    KnownFact { id: "seats", name: "Seats", value: "20" },
    KnownFact { id: "room", name: "Room", value: "Room 25" },
    KnownFact { id: "boss", name: "Boss", value: "Zoë Lee", former_values: ["Zoë"] },
    KnownFact { id: "wifi", name: "Wi-Fi", value: "Tulip", former_values: ["tulip"] },
  ])
}

pub fn lines_of(source: Str) -> List<Line> { markup.parse(source, office()).lines }
pub fn copies_in(lines: [Line]) -> List<Found> { Finder(office()).search(lines) }

fn listed(source: Str) -> List<Text> {
  copies_in(lines_of(source))
    .map(it => "{it.text} {if it.is_outdated { "was" } else { "is" }} {it.fact_id}")
}

test "present and former values are found, for each fact that has had them" {
  expect listed("# 25\n\n- 20") == ["25 is fee", "20 was fee", "20 is seats"]
  expect listed("").is_empty()
}

test "a reference isn't a copy, and nor is a step's number" {
  expect listed(each(`{{Fee}}`, `Room {{Fee}}`, "25. Lock up")).is_empty()
  expect listed(`{{Boss}} pays 25`) == ["25 is fee"]
}

test "digits that run into a reference are part of a longer number" {
  expect listed(each(`25{{Seats}}`, `{{Seats}}25`, `{{Seats}}.25`)).is_empty()
}

test "a copy inside a longer one isn't listed too" {
  expect listed("Room 25") == ["Room 25 is room"]
  expect listed("Zoë Lee or Zoë") == ["Zoë Lee is boss", "Zoë was boss"]
}

test "a value that has changed only in its capitals is out of date" {
  expect listed("tulip Tulip") == ["tulip was wifi", "Tulip is wifi"]
}
