import tasks
import server/scenarios { TestClient, kill, start }
import ./account { signed_in }
import ./facts { add_fact, change_value, delete_fact }
import ./main { play }
import ./pages { add_page, delete_page, rewrite, text_of }
import ./people { invited }
import ./contents

with scenarios

pub fn sightings(writer: TestClient) -> List<Sighting> {
  writer.send(Server.copies.list(:handbook, false)).copies.map(it => it.sighting)
}

pub fn repair(writer: TestClient, sighting: Sighting) {
  writer.send(Server.copies.link(Seen.of(sighting)))
}

pub fn dismiss(writer: TestClient, sighting: Sighting) {
  writer.send(Server.copies.set_coincidence(Seen.of(sighting), true))
}

test "copies of every value that a fact has had are listed, with the out-of-date ones first" {
  play(() => {
    admin = signed_in("admin")
    fee = add_fact(admin, "Fee", "15")
    _ = add_page(admin, "Parking", `Pay 25, 20 or 15, but not 250 or {{Fee}}.`)
    change_value(admin, fee, "20")
    change_value(admin, fee, "25")
    expect sightings(admin).map(it => it.text) == ["20", "15", "25"]
  })
}

test "a repaired copy is a use, which keeps its fact from being deleted" {
  play(() => {
    admin = signed_in("admin")
    (fee, page) = (add_fact(admin, "Fee", "25"), add_page(admin, "Parking", "25 spaces at 25 each"))
    repair(admin, sightings(admin)[1])
    expect text_of(admin, page) == `25 spaces at {{Fee}} each`
    expect delete_fact(admin, fee) fails e and e.message.contains("1 page")
  })
}

test "a coincidence outlasts an edit, a new value and a restart, and hides no other copy" {
  play(() => {
    admin = signed_in("admin")
    (fee, page) = (add_fact(admin, "Fee", "25"), add_page(admin, "Parking", "25 spaces"))
    dismiss(admin, sightings(admin)[0])
    rewrite(admin, page, "25 dollars\n25 spaces")
    change_value(admin, fee, "30")
    kill()
    start([])
    expect sightings(admin).map(it => it.after) == [" dollars"]
  })
}

test "a reader can't list, repair or dismiss a copy" {
  play(() => {
    (admin, (bo, _)) = (signed_in("admin"), invited("bo"))
    _ = (add_fact(admin, "Fee", "25"), add_page(admin, "Parking", "Pay 25."))
    expect sightings(bo) fails e and e.kind is :forbidden
    expect repair(bo, sightings(admin)[0]) fails e and e.kind is :forbidden
    expect dismiss(bo, sightings(admin)[0]) fails e and e.kind is :forbidden
  })
}

test "a caller can't have part of a number linked by making a sighting up" {
  play(() => {
    admin = signed_in("admin")
    _ = (add_fact(admin, "Fee", "25"), add_page(admin, "Parking", "25 of 250"))
    forged = Sighting { ..sightings(admin)[0], start: 6, before: "25 of ", after: "0" }
    expect repair(admin, forged) fails e and e.kind is :invalid
  })
}

type Meanwhile = reworded | pushed_down | new_value | dismissed | fact_deleted | page_deleted

test "a repair from a screen that's out of date is refused" {
  play(() => {
    admin = signed_in("admin")
    (fee, page) = (add_fact(admin, "Fee", "25"), add_page(admin, "Costs", "# Parking\nPay 25."))
    seen = copy sightings(admin)[0]
    match Meanwhile.all[each(0..Meanwhile.all.size)] {
      :reworded => rewrite(admin, page, "# Parking\nBay 25.")
      :pushed_down => rewrite(admin, page, "# Lunch\nPay 25.\n# Parking\nPay 25.")
      :new_value => change_value(admin, fee, "30")
      :dismissed => dismiss(admin, seen)
      :fact_deleted => delete_fact(admin, fee)
      :page_deleted => delete_page(admin, page)
    }

    expect repair(admin, seen) fails e and e.kind is :invalid | :not_found
    expect admin.send(Server.contents.using(fee)).is_empty()
  })
}

test "writers who repair one page at once lose nothing, and link no copy twice" {
  play(() => {
    writers = [signed_in("admin"), invited("ann", :writer).0, invited("bo", :writer).0]
    _ = add_fact(writers[0], "Fee", "25")
    page = add_page(writers[0], "Parking", "Cars: 25\nVans: 25")
    seen = sightings(writers[0])
    simulate(only: [], () => {
      replies =
        tasks.map_index(3, i => writers[i].post_call(Server.copies.link(Seen.of(seen[i % 2]))))
      expect replies.map(reply => reply.status() / 100).sorted() == [2, 2, 4]
    })

    expect text_of(writers[0], page).lines() == [`Cars: {{Fee}}`, `Vans: {{Fee}}`]
  })
}

test "a long list is cut short, but says so, and keeps what's out of date" {
  play(() => {
    admin = signed_in("admin")
    change_value(admin, add_fact(admin, "Fee", "20"), "25")
    _ = add_page(admin, "Parking", "25 ".repeat(205) + "20")
    report = admin.send(Server.copies.list(:handbook, false))
    expect report.copies.size == 200 and report.unlisted == 6 and report.copies[0].is_outdated
    expect admin.send(Server.copies.tally()) == Tally { outdated: 1, current: 205, pages: 1 }
  })
}
