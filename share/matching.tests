import unicode
import ./numbers { Kind }

fn matches_in(text: Str, facts: [KnownFact]) -> List<Match> {
  var effort = Effort.new()
  Matcher(facts).find(text.char_list(), edit effort) catch _ { panic("the text was left out") }
}

pub fn matches_of(kind: Kind, value: Str, text: Str) -> List<Match> {
  matches_in(text, [KnownFact { id: "f", name: "Fact", kind, value }])
}

// The parts of `text` that are found as `value`.
pub fn found_as(kind: Kind, value: Str, text: Str) -> List<Text> {
  matches_of(kind, value, text).map(it => it.span().text_in(text.char_list()))
}

fn found(value: Str, text: Str) -> List<Text> { found_as(:text, value, text) }

test "25 isn't found in a longer number or word" {
  expect found("25", each("250", "125", "025", "25.50", "3.25", "25,000", "1,25", "$.25"))
    .is_empty()
  expect found("25", each("10:25", "-25", "25th", "B25", "25é", "room_25", "25٠", "25'000"))
    .is_empty()
}

test "25 is found beside a space, a sign or the end of a sentence" {
  expect found("25", each("25", "$25", "25%", "(25)", "It's 25.", "25, or 30", "No.25")) == ["25"]
  expect found("25", each("20-25", "25/day", "“25”", "'25'", "€\u{a0}25", "fee - 25")) == ["25"]
}

test "a number keeps its sign, its point and its fraction, wherever it stands" {
  expect found("25", each("“-25”", "[-25]", "x=-25", `".25"`, "25½")).is_empty()
  expect found("¥25", "¥-25").is_empty() and found("२५", "२५,०००").is_empty()
}

test "a signed number is found in quotes, and a price at the end of a range" {
  expect found("-18°C", "Set it to “-18°C”.") == ["-18°C"]
  expect found("25€", "20€-25€") == ["25€"]
}

test "a name is found whole, in any capitals" {
  expect found("Ann", "Anna, Joann, ANN and Ann’s desk") == ["ANN", "Ann"]
  expect found("Don", "Don't").is_empty() and found("Shea", "O'Shea").is_empty()
  expect found("O'Shea", "O’Shea") == ["O’Shea"]
  expect found("Zoë", "Zoe, ZOË or Zoe\u{308}") == ["ZOË", "Zoe\u{308}"]
  expect found("Priya Nair", "Priya  Nair, Priya Nairn, PriyaNair") == ["Priya  Nair"]
}

test "a letter is found in capitals, even where those are two letters" {
  expect found("Hauptstraße 5", "HAUPTSTRASSE 5") == ["HAUPTSTRASSE 5"]
  expect found("Whitfield", "Whit\u{fb01}eld") == ["Whit\u{fb01}eld"]
}

test "a phone number is found with dashes or spaces" {
  text = "555-0142, 555 0142, 555–0142, 555-01423 or 1555-0142"
  expect found(each("555-0142", "555 0142"), text) == ["555-0142", "555 0142", "555–0142"]
}

test "an invisible character neither hides a copy nor cuts a word in two" {
  expect found("\u{202d}555-0142\u{202c}", "Call 555-0142.") == ["555-0142"]
  expect found("Whitfield", "Ask Whit\u{ad}field.") == ["Whit\u{ad}field"]
  expect found("25", "25\u{200b}0").is_empty() and found("Ann", "Ann\u{ad}a").is_empty()
}

test "a value's own signs have to be there" {
  expect found("$25", "25, €25, $250, $25.50, $-25 or $ 25") == ["$ 25"]
  expect found("-5", "5, 9-5 or −5") == ["−5"]
  expect found("25.--", "25. or 25.--") == ["25.--"]
}

test "a value that a fact has gone back to isn't a former one" {
  fact = KnownFact { id: "f", name: "Fee", value: "25", former_values: ["25", "30", "30"] }
  expect matches_in("25 or 30", [fact]).map(it => it.is_former) == [false, true]
}

test "values that begin alike are each found" {
  values: List<Text> = ["a", "a b", "a -", "a - - b", "a b c", "a c"]
  facts = values.map(value => KnownFact { id: value, name: value, value })
  expect matches_in("a - b c", facts).map(it => it.fact_id) == ["a", "a -", "a b", "a b c"]
}

table Scrap | source: Str {
  value     | "25"
  digit     | "0"
  letter    | "a"
  point     | "."
  comma     | ","
  space     | " "
  slash     | "/"
}

// This knows nothing of words, and just looks at two characters on each side.
fn is_whole_25_at(text: Str, at: Int) -> Bool {
  text[at..at + 2] == "25"
    and text[at - 1] is '.' | ',' | ' ' | '/'
    and text[at + 2] is '.' | ',' | ' ' | '/'
    and not (text[at - 1] is '.' | ',' and text[at - 2].is_digit())
    and not (text[at + 2] is '.' | ',' and text[at + 3].is_digit())
    and text[at - 2..at] != " ."
}

test "it finds 25 just where a plain search does" (scraps: List<Scrap>) {
  text = "  {scraps.map(scrap => Text(scrap.source)).join("")}  "
  var expected = List<Int>()
  for at in 2..text.size - 3 {
    if is_whole_25_at(text, at) { expected.push(at) }
  }

  expect matches_of(:text, "25", text).map(it => Int(it.start)) == expected
}

test "any value is found when it stands by itself" (typed: Text) {
  value = typed.first_chars(200)  // A fact can't have a longer one.
  shows_nothing = value.char_list().all(it => it.is_space() or unicode.is_default_ignorable(it))
  expect found(value, "It is {value} today.").is_empty() == shows_nothing
}

const invisibles: List<Char> = [
  '\u{ad}', '\u{200b}', '\u{200e}', '\u{202c}', '\u{fe0f}', '\u{feff}',
]

// Each of `places` puts an invisible character somewhere in the text.
pub fn with_invisibles(text: Str, places: [u8]) -> Text {
  var chars = text.char_list()
  for place in places {
    chars.insert(Int(place) % (chars.size + 1), invisibles[Int(place) % invisibles.size])
  }

  chars.map(char => "{char}").join("")
}

fn without_invisibles(text: Str) -> Text {
  text.char_list().filter(char => not invisibles.has(char)).map(char => "{char}").join("")
}

test "values and texts that look the same have the same copies" (
  in_value: List<u8>,
  in_text: List<u8>,
) {
  text = "Ann’s, Anna, Don't, Don: 25, 250, 25.50, -25, “-25”, $25, 555 0142 or 555-0142."
  for value in ["Ann", "Don", "25", "25.50", "-25", "$25", "555-0142"] {
    copies = found(with_invisibles(value, in_value), with_invisibles(text, in_text))
    expect copies.map(it => without_invisibles(it)) == found(value, text)
  }
}

test "words are counted as they're split" (scraps: List<Scrap>, places: List<u8>) {
  chars = with_invisibles(scraps.map(scrap => Text(scrap.source)).join(""), places).char_list()
  expect words.count(chars) == words.split(chars).size
}

// ## Whole numbers

table Script | twenty_five: Str | point: Str | comma: Str {
  latin      | "25"             | "."        | ","
  arabic     | "٢٥"             | "٫"        | "٬"
  devanagari | "२५"             | "."        | ","
  full_width | "２５"           | "．"       | ","
}

// No two of these are the same number, though each has 25 in it.
fn numbers_in(script: Script) -> List<Text> {
  (n, point, comma) = (script.twenty_five, script.point, script.comma)
  unsigned: List<Text> = [
    "{n}",
    "{n}{n}",
    "{point}{n}",
    "{n}{point}{n}",
    "{n}{comma}{n}",
    "{n}½",
    "{n}⅓",
  ]
  unsigned + unsigned.map(number => "-{number}")
}

const surroundings: List<(Text, Text)> = [
  ("", ""),
  ("It's ", "."),
  ("(", ")"),
  ("[", "]"),
  ("Type “", "”"),
  (`("`, `")`),
  ("'", "'"),
  ("«", "»"),
  ("„", "“"),
  ("x=", ""),
  ("≤", "°C"),
  ("US$", ""),
  ("¥", ""),
  ("₹", ""),
]

test "a number is found just where all of it is written" (script: Script) {
  for (before, after) in surroundings {
    for written in numbers_in(script) {
      text = "{before}{written}{after}"
      expect numbers_in(script).flat_map(value => found(value, text)) == [written]
    }
  }
}

test "a dash that follows something isn't a minus sign" (script: Script) {
  n = script.twenty_five
  for first in ["7", "7%", "7€", "7 €", "7₽", "(desk)", `"desk"`, `"Call."`, "„desk“", "Tel:"] {
    expect found(n, "{first}-{n}") == [n]
  }
}

const narrow_spaces: List<Text> = ["\u{202f}", "\u{2009}"]

test "250 isn't found in a number that has a narrow space between its thousands" {
  for gap in narrow_spaces {
    expect found("250", "1{gap}250 €").is_empty() and found("250", "250{gap}000").is_empty()
    for text in ["250{gap}€", "250{gap}2026", "1 250 €"] { expect found("250", text) == ["250"] }
  }
}

test "a number is found whole, whichever spaces are between its thousands" {
  for gap in narrow_spaces {
    expect found("1 250 €", "1{gap}250{gap}€") == ["1{gap}250{gap}€"]
    expect found("1{gap}250 €", "1 250 €") == ["1 250 €"]
  }
}

table Gap  | source: Str        | is_narrow: Bool {
  narrow   | "\u{202f}"         | true
  thin     | "\u{2009}"         | true
  ordinary | " "                | false
  no_break | "\u{a0}"           | false
  doubled  | "\u{202f}\u{202f}" | false
}

type DigitCount = Int where 2 <= it <= 4
data Group { gap: Gap, digits: DigitCount }

test "a run of digit groups is found unless a narrow space ties it to more" (
  groups: [Group; 4],
  script: Script,
  gap_in_value: Gap,
  places: List<u8>,
) {
  digits = groups.map(group => script.twenty_five.first_chars(1).repeat(group.digits))
  var text = "x"
  for i, group in groups { text.add("{group.gap.source}{digits[i]}") }

  // The first group follows a letter, and nothing follows the last.
  is_tied = [false] + groups[1..].map(group => group.gap.is_narrow and group.digits == 3) + [false]
  for size in 1..=4 {
    starts = List.filled_by(5 - size, at => at)
    for first in starts {
      wanted = digits[first..first + size]
      expect found(wanted.join(gap_in_value.source), with_invisibles(text, places)).size
        == starts.count(
          at => digits[at..at + size] == wanted and not is_tied[at] and not is_tied[at + size]
        )
    }
  }
}

// ## Whole email addresses

test "an address isn't found in a longer one" {
  text = "it.help@example.com, it-help@example.com, it+help@example.com, help@example.com.au"
  expect found("help@example.com", text).is_empty()
}

test "an address is found before a full stop or a long dash, and a domain is found in it" {
  text = "Write to help@example.com. Or (HELP@example.com), mailto:help@example.com, or "
    + "help@example.com—we reply."
  expect found("help@example.com", text).size == 4
  expect found("example.com", "help@example.com or www.example.com.au").size == 2
}

test "a name isn't found before an address's @, though a domain is found after it" {
  text = "priya@example.com, priya.nair@example.com or it+priya@example.com"
  expect found("Priya", text).is_empty() and found("example.com", text).size == 3
  expect found("Dana", "dana@example.com").is_empty()
}

table Sign     | source: Str | joins: Bool {
  dot          | "."         | true
  plus         | "+"         | true
  hyphen       | "-"         | true
  fancy_hyphen | "\u{2011}"  | false
  en_dash      | "–"         | false
  em_dash      | "—"         | false
  two_hyphens  | "--"        | false
  full_stop    | ". "        | false
  colon        | ":"         | false
}

table Beyond | source: Str | is_letter_or_digit: Bool {
  letter     | "it"        | true
  digit      | "7"         | true
  cyrillic   | "рф"        | true
  accented   | "e\u{301}"  | true
  bracket    | "("         | false
  space      | " "         | false
  nothing    | ""          | false
}

data Side { sign: Sign, beyond: Beyond }

test "a value is missed just where it has an @ and its text runs on" (
  before: Side,
  after: Side,
  places: List<u8>,
) {
  runs_on = [before, after].any(side => side.sign.joins and side.beyond.is_letter_or_digit)
  for value in ["help@example.com", "it-help+2@example.com", "@desk", "example.com"] {
    text =
      "{before.beyond.source}{before.sign.source}{value}{after.sign.source}{after.beyond.source}"
    copies = found(value, with_invisibles(text, places)).map(it => without_invisibles(it))
    expect if runs_on and value.has('@') { copies.is_empty() } else { copies == [value] }
  }
}

table Filler | source: Str | is_in_mailbox: Bool {
  letter     | "é"         | true
  digit      | "7"         | true
  dot        | "."         | true
  plus       | "+"         | true
  hyphen     | "-"         | true
  underscore | "_"         | true
  space      | " "         | false
  long_dash  | "—"         | false
  colon      | ":"         | false
}

type Fillers = List<Filler> where it.size <= 4

// A text with a # for its @ has no address, and the same words.
test "an @ hides just the copies that have none, and run up to it in an address" (
  fillers: Fillers,
  domain: Beyond,
  places: List<u8>,
) {
  between = fillers.map(filler => Text(filler.source)).join("")
  is_address = fillers.all(filler => filler.is_in_mailbox) and domain.is_letter_or_digit
  values: List<(Kind, Text)> = [
    (:text, "Priya"),
    (:text, "Ask Priya"),
    (:text, "@priya"),
    (:phone, "555-0142"),
    (:price, "$25"),
  ]

  for (kind, value) in values {
    counts = ["@", "#"].map(sign => {
      text = "{value}{between}{sign}{domain.source}.com/{value}"
      matches_of(kind, value, with_invisibles(text, places)).size
    })

    expect counts[0] == if is_address and not value.has('@') { 1 } else { counts[1] }
  }
}
