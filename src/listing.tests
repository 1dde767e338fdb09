import server/scenarios
import ../share/finder { copies_in, lines_of, office }
import ./account { signed_in }
import ./copies { sightings }
import ./facts { add_fact }
import ./main { play }
import ./pages { add_page }

test "a long heading is cut short where it's quoted" with scenarios {
  play(() => {
    admin = signed_in("admin")
    _ = (add_fact(admin, "Fee", "25"), add_page(admin, "Parking", "# {"é".repeat(9000)}\n25"))
    expect sightings(admin)[0].heading == "é".repeat(70) + "…"
  })
}

test "a copy's sentence and its heading are cut between words" with scenarios {
  play(() => {
    admin = signed_in("admin")
    long = "Whoever has a bigger group than that can book the hall downstairs, which holds more"
    _ = (add_fact(admin, "Fee", "25"), add_page(admin, "Hall", "# {long}\n{long} 25 {long}"))
    seen = copy sightings(admin)[0]
    expect seen.heading == "Whoever has a bigger group than that can book the hall downstairs,…"
    expect seen.before == "…bigger group than that can book the hall downstairs, which holds more "
    expect seen.after == " Whoever has a bigger group than that can book the hall downstairs,…"
  })
}

// An edit sorts a page's rows by `new_place`.
data PageRow { opening: Opening, is_in_both: Bool, new_place: u8 }

// The last two only differ further from their copy than it's quoted.
table Opening | start: Str | is_long: Bool {
  pay         | "Pay"      | false
  bay         | "Bay"      | false
  cars        | "Cars"     | true
  vans        | "Vans"     | true
}

fn page_of(rows: [PageRow], revision: Int) -> Page {
  lines = rows.flat_map(row => {
    lines_of("{row.opening.start}{" and".repeat(if row.opening.is_long { 30 } else { 0 })} 25")
  })

  Page { chapter: "Office", lines, revision, editor_id: "ann", edited_at: Moment.epoch() }
}

// An edit either adds rows or removes them, since to swap one for its twin is no edit.
test "a press from before an edit only ever settles the copy that was seen" (
  rows: List<PageRow>,
  is_adding: Bool,
) {
  set_time_limit(2m)
  all = List.filled_by(rows.size, id => id)
  before = all.filter(id => rows[id].is_in_both or not is_adding)
  after = all.filter(id => rows[id].is_in_both or is_adding).sorted_by(id => rows[id].new_place)
  (saved, edited) = (page_of(before.map(id => rows[id]), 1), page_of(after.map(id => rows[id]), 2))
  for found in copies_in(saved.lines) {
    (id, seen) = (before[found.line], Seen.of(sighting_of("page", saved, found, office())))
    expect find_again(seen, saved, office()) == found
    if after.get(found.line) != id {
      expect find_again(seen, edited, office()) fails _
    } else if not rows[id].opening.is_long
        and rows.count(row => row.opening == rows[id].opening) == 1 {
      expect find_again(seen, edited, office()) == found
    }
  }
}
