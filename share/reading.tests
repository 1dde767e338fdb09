import ./finder { copies_in, lines_of, office }

table Scrap    | source: Str | reads_as: Str {
  reference    | `{{Fee}}`   | "25"
  shared_value | "20"        | "20"
  room         | "Room "     | "Room "
  fee          | "25"        | "25"
  name         | "Zoë"       | "Zoë"
  space        | " "         | " "
}

fn text_of(run: Run) -> Text {
  match run {
    :plain(text) => text
    :fact(mention) | :hand_typed(mention) => mention.text
  }
}

test "pointing out the copies doesn't change what a line says" (scraps: List<Scrap>) {
  lines = lines_of("It's " + scraps.map(scrap => Text(scrap.source)).join(""))
  expected = "It's " + scraps.map(scrap => Text(scrap.reads_as)).join("")
  expect show(lines, office(), copies_in(lines))[0].runs.map(text_of).join("") == expected
}
