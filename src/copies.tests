import tasks
import test_tabs { css }
import server/scenarios { TestClient, becomes_true, kill, start, wait }
import ./account { signed_in }
import ./facts { add_fact, change_kind, give_spelling, change_value, delete_fact, drop_spelling }
import ./main { play }
import ./pages { add_page, delete_page, retitle, rewrite, text_of }
import ./people { invited }
import ./contents
import ./history { go_back }

with scenarios

pub fn sightings(writer: TestClient) -> List<Sighting> {
  writer.send(Server.copies.list(:handbook, false)).copies.map(it => it.sighting)
}

pub fn repair(writer: TestClient, sighting: Sighting) {
  _ = writer.send(Server.copies.link(Seen.of(sighting)))
}

pub fn dismiss(writer: TestClient, sighting: Sighting) {
  writer.send(Server.copies.set_coincidence(Seen.of(sighting), true))
}

pub fn batch_for(writer: TestClient, fact_id: Str) -> Batch {
  offered = writer.send(Server.copies.list(:fact(fact_id), false)).batches
  copy offered.first() else panic("no batch is offered")
}

pub fn repair_all(writer: TestClient, batch: Batch) -> Repaired {
  writer.send(Server.copies.link_all(Seen.of(batch)))
}

test "copies of every value that a fact has had are listed, with the out-of-date ones first" {
  play(() => {
    admin = signed_in("admin")
    fee = add_fact(admin, "Fee", "15")
    _ = add_page(admin, "Parking", `Pay 25, 20 or 15, but not 250 or {{Fee}}.`)
    change_value(admin, fee, "20")
    change_value(admin, fee, "25")
    expect sightings(admin).map(it => it.text) == ["20", "15", "25"]
  })
}

test "a repaired copy is a use, which keeps its fact from being deleted" {
  play(() => {
    admin = signed_in("admin")
    (fee, page) = (add_fact(admin, "Fee", "25"), add_page(admin, "Parking", "25 spaces at 25 each"))
    repair(admin, sightings(admin)[1])
    expect text_of(admin, page) == `25 spaces at {{Fee}} each`
    expect delete_fact(admin, fee) fails e and e.message.contains("1 page")
  })
}

test "a copy in a title is found and repaired like any other" {
  play(() => {
    admin = signed_in("admin")
    (manager, page) = (add_fact(admin, "Manager", "Ann"), add_page(admin, "Ask Ann", ""))
    repair(admin, sightings(admin)[0])
    change_value(admin, manager, "Bo")
    expect admin.send(Server.pages.source(page)).title == `Ask {{Manager}}`
    expect admin.send(Server.contents.shelves(""))[0].entries[0].title == "Ask Bo"
    expect delete_fact(admin, manager) fails e and e.message.contains("1 page")
  })
}

test "a coincidence outlasts an edit, a new value and a restart, and hides no other copy" {
  play(() => {
    admin = signed_in("admin")
    (fee, page) = (add_fact(admin, "Fee", "25"), add_page(admin, "Parking", "25 spaces"))
    dismiss(admin, sightings(admin)[0])
    rewrite(admin, page, "25 dollars\n25 spaces")
    change_value(admin, fee, "30")
    kill()
    start([])
    expect sightings(admin).map(it => it.after) == [" dollars"]
  })
}

test "a coincidence in a title lasts until the title is reworded" {
  play(() => {
    admin = signed_in("admin")
    change_value(admin, add_fact(admin, "Leave", "25"), "30")
    page = add_page(admin, "Room 25", "Book it.")
    dismiss(admin, sightings(admin)[0])
    rewrite(admin, page, "Book it a day ahead.")
    expect admin.send(Server.copies.tally()) == Tally { coincidences: 1 }
    retitle(admin, page, "Hall 25")
    expect by_date(admin) == (["25"], [])
  })
}

test "a reader can't list, repair or dismiss a copy" {
  play(() => {
    (admin, (bo, _)) = (signed_in("admin"), invited("bo"))
    _ = (add_fact(admin, "Fee", "25"), add_page(admin, "Parking", "Pay 25."))
    expect sightings(bo) fails e and e.kind is :forbidden
    expect repair(bo, sightings(admin)[0]) fails e and e.kind is :forbidden
    expect dismiss(bo, sightings(admin)[0]) fails e and e.kind is :forbidden
  })
}

test "a caller can't have part of a number linked by making a sighting up" {
  play(() => {
    admin = signed_in("admin")
    _ = (add_fact(admin, "Fee", "25"), add_page(admin, "Parking", "25 of 250"))
    forged = Sighting { ..sightings(admin)[0], start: 6, before: "25 of ", after: "0" }
    expect repair(admin, forged) fails e and e.kind is :invalid
  })
}

type Meanwhile = reworded | pushed_down | new_value | dismissed | fact_deleted | page_deleted

test "a repair from a screen that's out of date is refused" {
  play(() => {
    admin = signed_in("admin")
    (fee, page) = (add_fact(admin, "Fee", "25"), add_page(admin, "Costs", "# Parking\nPay 25."))
    seen = copy sightings(admin)[0]
    match Meanwhile.all[each(0..Meanwhile.all.size)] {
      :reworded => rewrite(admin, page, "# Parking\nBay 25.")
      :pushed_down => rewrite(admin, page, "# Lunch\nPay 25.\n# Parking\nPay 25.")
      :new_value => change_value(admin, fee, "30")
      :dismissed => dismiss(admin, seen)
      :fact_deleted => delete_fact(admin, fee)
      :page_deleted => delete_page(admin, page)
    }

    expect repair(admin, seen) fails e and e.kind is :invalid | :not_found
    expect admin.send(Server.contents.using(fee)).is_empty()
  })
}

test "a late repair doesn't land on another line that has the same words" {
  play(() => {
    admin = signed_in("admin")
    (_, page) = (add_fact(admin, "Fee", "25"), add_page(admin, "Hall", "Fee:\n25\nSeats:\n25"))
    seen = copy sightings(admin)[0]
    rewrite(admin, page, "Seats:\n25\nFee:\n25")
    expect repair(admin, seen) fails e and e.code == "changed_elsewhere"
    expect dismiss(admin, seen) fails e and e.code == "changed_elsewhere"
  })
}

test "writers who repair one page at once lose nothing, and link no copy twice" {
  play(() => {
    writers = [signed_in("admin"), invited("ann", :writer).0, invited("bo", :writer).0]
    _ = add_fact(writers[0], "Fee", "25")
    page = add_page(writers[0], "Parking", "Cars: 25\nVans: 25")
    seen = sightings(writers[0])
    simulate(only: [], () => {
      replies =
        tasks.map_index(3, i => writers[i].post_call(Server.copies.link(Seen.of(seen[i % 2]))))
      expect replies.map(reply => reply.status() / 100).sorted() == [2, 2, 4]
    })

    expect text_of(writers[0], page).lines() == [`Cars: {{Fee}}`, `Vans: {{Fee}}`]
  })
}

test "a long list is cut short, but says so, and keeps what's out of date" {
  play(() => {
    admin = signed_in("admin")
    change_value(admin, add_fact(admin, "Fee", "20"), "25")
    _ = add_page(admin, "Parking", "25 ".repeat(205) + "20")
    report = admin.send(Server.copies.list(:handbook, false))
    expect report.copies.size == 200 and report.unlisted == 6 and report.copies[0].is_outdated
    expect admin.send(Server.copies.tally()) == Tally { outdated: 1, current: 205, pages: 1 }
  })
}

const about_dana = "Ask Dana Whitfield. Ms Whitfield has keys, and Dana's desk is by the door."

// Returns the ids of the fact and of a page that has three copies of it.
fn add_dana(owner: TestClient) -> (Text, Text) {
  manager = add_fact(owner, "Manager", "Dana Whitfield")
  give_spelling(owner, manager, "Dana Whitfield", "Ms Whitfield")
  give_spelling(owner, manager, "Dana Whitfield", "Dana")
  (manager, add_page(owner, "Keys", about_dana))
}

// The copies that are out of date, and those that are right for now.
pub fn by_date(writer: TestClient) -> (List<Text>, List<Text>) {
  listed = writer.send(Server.copies.list(:handbook, false)).copies
  (
    listed.filter(it => it.is_outdated).map(it => it.sighting.text),
    listed.filter(it => not it.is_outdated).map(it => it.sighting.text),
  )
}

test "spellings go out of date with their value, and are right again if the fact returns to it" {
  play(() => {
    admin = signed_in("admin")
    (manager, _) = add_dana(admin)
    all: List<Text> = ["Dana Whitfield", "Ms Whitfield", "Dana"]
    expect by_date(admin) == ([], all)
    change_value(admin, manager, "Priya Nair")
    expect by_date(admin) == (all, [])
    change_value(admin, manager, "Dana Whitfield")
    expect by_date(admin) == ([], all)
    expect admin.send(Server.facts.sheet(manager)).history.map(it => it.spellings)
      == [["Ms Whitfield", "Dana"], [], []]

    change_value(admin, manager, "Dana Jones")
    give_spelling(admin, manager, "Dana Jones", "Dana")
    expect by_date(admin) == (["Dana Whitfield", "Ms Whitfield"], ["Dana"])
  })
}

test "a coincidence outlasts its spelling, but a copy can't be repaired without it" {
  play(() => {
    (owner, (wes, _)) = (signed_in("admin"), invited("wes", :writer))
    (manager, page) = add_dana(owner)
    versions = wes.send(Server.history.timeline(page))
    dismiss(wes, sightings(wes)[2])
    drop_spelling(owner, manager, "Dana Whitfield", "Dana")
    expect wes.send(Server.copies.tally()) == Tally { current: 2, pages: 1 }
    expect wes.send(Server.copies.list(:handbook, true)).copies.is_empty()
    give_spelling(owner, manager, "Dana Whitfield", "Dana")
    expect wes.send(Server.copies.tally()) == Tally { current: 2, pages: 1, coincidences: 1 }

    seen = copy sightings(wes)[1]
    drop_spelling(owner, manager, "Dana Whitfield", "Ms Whitfield")
    expect repair(wes, seen) fails e and e.kind is :invalid
    expect text_of(wes, page) == about_dana and wes.send(Server.history.timeline(page)) == versions
  })
}

test "a coincidence outlasts changes of kind" {
  play(() => {
    admin = signed_in("admin")
    desk = add_fact(admin, "Desk", "(415) 555-0142")
    _ = add_page(admin, "Orders", "(415) 555-0142 or 4155550142")
    dismiss(admin, sightings(admin)[0])
    change_kind(admin, desk, :phone)
    expect admin.send(Server.copies.tally()) == Tally { current: 1, pages: 1, coincidences: 1 }
    dismiss(admin, sightings(admin)[0])
    change_kind(admin, desk, each(:text, :price))
    expect admin.send(Server.copies.tally()) == Tally { coincidences: 1 }
    change_kind(admin, desk, :phone)
    expect admin.send(Server.copies.tally()) == Tally { coincidences: 2 }
  })
}

// ## In one press

// Returns the ids of a price that was $10 and is now $12, and of a page with three copies of it.
pub fn add_parking(admin: TestClient, owner: Str? = none) -> (Text, Text) {
  fee = add_fact(admin, "Fee", "$10", owner: owner)
  change_kind(admin, fee, :price)
  change_value(admin, fee, "$12")
  (fee, add_page(admin, "Parking at $10", "Pay $10, or $10.00 by card. A lost ticket is $100."))
}

// Who saved each of a page's versions, with the newest first.
pub fn editors_of(writer: TestClient, page: Str) -> List<Text> {
  writer.send(Server.history.timeline(page)).versions.map(it => it.editor)
}

test "a batch is for writers, leaves its fact and other pages alone, and outlasts a restart" {
  play(() => {
    (admin, (rae, rae_id), (wes, _)) = (signed_in("admin"), invited("Rae"), invited("Wes", :writer))
    (fee, page) = add_parking(admin, owner: rae_id)
    other = add_page(admin, "Visitors", "They pay $12.")
    (batch, before) = (batch_for(wes, fee), rae.send(Server.facts.sheet(fee)))
    expect repair_all(rae, batch) fails e and e.kind is :forbidden
    expect editors_of(wes, page) == ["Admin"]

    wait(1h)
    expect repair_all(wes, batch) == Repaired { copies: 3, page_ids: [page] }
    kill()
    start([])
    expect wes.send(Server.pages.source(page)).title == `Parking at {{Fee}}`
    expect text_of(wes, page) == `Pay {{Fee}}, or {{Fee}} by card. A lost ticket is $100.`
    expect editors_of(wes, page) == ["Wes", "Admin"] and editors_of(wes, other) == ["Admin"]
    after = rae.send(Server.facts.sheet(fee))
    expect after.history == before.history and after.fact.changed == before.fact.changed
  })
}

type Overtaken = reworded | another_page | new_value | marks_swapped | rival | repeated | deleted

test "a batch from a screen that's out of date is refused, even if its count is still right" {
  play(() => {
    admin = signed_in("admin")
    fee = add_fact(admin, "Fee", "25")
    change_value(admin, fee, "30")
    page = add_page(admin, "Hall", "It seats 25.\nPay 25.\nVans pay 25.")
    dismiss(admin, sightings(admin)[0])
    batch = batch_for(admin, fee)
    match Overtaken.all[each(0..Overtaken.all.size)] {
      :reworded => rewrite(admin, page, "It seats 25.\nBay 25.\nVans pay 25.")
      :another_page => _ = add_page(admin, "Keys", "There are 25.")
      :new_value => change_value(admin, fee, "35")
      :marks_swapped => {
        marked = copy admin.send(Server.copies.list(:handbook, true)).copies[0].sighting
        dismiss(admin, sightings(admin)[0])
        admin.send(Server.copies.set_coincidence(Seen.of(marked), false))
      }
      :rival => _ = add_fact(admin, "Seats", "25")
      :repeated => {
        _ = repair_all(admin, batch)
        go_back(admin, page, 1)
      }
      :deleted => delete_fact(admin, fee)
    }

    expect repair_all(admin, batch) fails e and e.kind is :invalid
    expect admin.send(Server.contents.using(fee)).is_empty()
  })
}

test "a batch isn't stopped by changes to pages and facts that it doesn't touch" {
  play(() => {
    admin = signed_in("admin")
    (fee, _) = add_parking(admin)
    (desk, other) = (add_fact(admin, "Desk", "7"), add_page(admin, "Visitors", "They pay $12."))
    batch = batch_for(admin, fee)
    rewrite(admin, other, "They pay $12 at desk 7.")
    change_value(admin, desk, "8")
    expect repair_all(admin, batch).copies == 3
  })
}

test "of writers who press at once, only one repairs the page" {
  play(() => {
    writers = [signed_in("admin"), invited("ann", :writer).0, invited("bo", :writer).0]
    (fee, page) = add_parking(writers[0])
    batch = batch_for(writers[0], fee)
    simulate(only: [], () => {
      replies =
        tasks.map_index(3, i => writers[i].post_call(Server.copies.link_all(Seen.of(batch))))
      expect replies.map(reply => reply.status() / 100).sorted() == [2, 4, 4]
    })

    expect text_of(writers[0], page) == `Pay {{Fee}}, or {{Fee}} by card. A lost ticket is $100.`
    expect editors_of(writers[0], page).size == 2
  })
}

test "a batch only has the rows of its own list, where other facts' rows take up some places" {
  play(() => {
    admin = signed_in("admin")
    (fee, toll) = (add_fact(admin, "Fee", "20"), add_fact(admin, "Toll", "7"))
    change_value(admin, fee, "25")
    change_value(admin, toll, "8")
    _ = add_page(admin, "Bikes", "7, ".repeat(150))
    (cars, vans) = (add_page(admin, "Cars", "20, ".repeat(205)), add_page(admin, "Vans", "20"))
    offered = admin.send(Server.copies.list(:handbook, false)).batches
    expect offered.map(it => it.count) == [150, 50] and batch_for(admin, fee).count == 200
    expect repair_all(admin, offered[1]) == Repaired { copies: 50, page_ids: [cars] }
    expect text_of(admin, cars) == (`{{Fee}}, `.repeat(50) + "20, ".repeat(155)).trim_end()
    expect text_of(admin, vans) == "20" and batch_for(admin, fee).count == 156
  })
}

// ## Through the page

test "a phone number is repaired in five spellings, and no bracket is left over" with test_tabs {
  play(() => {
    admin = signed_in("admin")
    desk = add_fact(admin, "Desk", "(415) 555-0142")
    change_value(admin, desk, "(415) 555-0199")
    text = "Call 415-555-0142, 415.555.0142, 4155550142, (415)555-0142 or the desk (415 555 0142)."
    page = add_page(admin, "Phones", text)
    expect by_date(admin) == (["(415)555-0142"], [])
    change_kind(admin, desk, :phone)
    expect admin.send(Server.copies.tally()) == Tally { outdated: 5, pages: 1 }

    tab = admin.open_tab("/pages/{page}")
    for _ in 0..5 {
      tab.click(css(".copies li:first-child button", text: "Use the fact"))
    }

    now = "(415) 555-0199"
    expect invited("bo").0.open_tab("/pages/{page}").texts(css(".prose p"))
      == ["Call {now}, {now}, {now}, {now} or the desk ({now})."]
  })
}

test "the finder, its counts, the margin and the preview agree on a price's copies" with test_tabs {
  play(() => {
    admin = signed_in("admin")
    rent = add_fact(admin, "Rent", "$1,200")
    change_kind(admin, rent, :price)
    change_value(admin, rent, "$1,250.50")
    give_spelling(admin, rent, "$1,250.50", "the rent")
    page = add_page(admin, "Rent", "$1200, $1,200.00 and $ 1,200, not $12.00\n$1250.50 is the rent")
    outdated: List<Text> = ["$1200", "$1,200.00", "$ 1,200"]

    tab = admin.open_tab("/finder")
    expect tab.texts(css(".stats dd")) == ["3", "2", "1", "0"]
    expect tab.texts(css(".where .badge"))[2..]
      == ["Now $1,250.50", "Will read $1,250.50", "Will read $1,250.50"]

    places: List<(Text, Text)> = [
      ("/finder", ".quote"),
      ("/facts/{rent}", ".quote"),
      ("/pages/{page}", "aside"),
      ("/pages/{page}", ".prose"),
      ("/pages/{page}/edit", ".preview"),
    ]

    for (path, part) in places {
      tab.visit(path)
      expect tab.texts(css("{part} mark")) == outdated + ["$1250.50", "the rent"]
      expect tab.texts(css("{part} mark.outdated")) == outdated
    }
  })
}

test "the finder counts and quotes each copy, under its fact" with test_tabs {
  play(() => {
    admin = signed_in("admin")
    _ = (add_fact(admin, "Manager", "Ann"), add_fact(admin, "Seats", "20"))
    change_value(admin, add_fact(admin, "Fee", "20"), "25")
    _ = add_page(admin, "Chairs", "25 chairs, 25 desks, 25 lamps, 25 bins.")
    for _ in 0..4 { dismiss(admin, sightings(admin)[0]) }
    _ = add_page(admin, "Keys", "Ask Ann, not Anna.")
    _ = add_page(admin, "Parking", "Cars pay 25.\nBikes pay 20.\nThe fine is 250.")

    tab = admin.open_tab("/finder")
    expect tab.texts(css(".stats dd")) == ["1", "3", "2", "4"]
      and tab.texts(css("nav .count")) == ["4"]
    expect tab.texts(css(".fact-group h2 a")) == ["25", "Ann", "20"]
    expect tab.texts(css(".quote"))
      == ["Bikes pay 20.", "Cars pay 25.", "Ask Ann, not Anna.", "Bikes pay 20."]
    expect tab.texts(css(".where a")) == ["Parking", "Parking", "Keys", "Parking"]
    expect tab.texts(css(".where .badge")) == ["Now 25"]
    expect tab.texts(css(".finding small")) == ["Also matches Seats.", "Also matches Fee."]

    tab.click("Ann")
    expect tab.is_visible("1 hand-typed copy")
      and tab.texts(css(".quote")) == ["Ask Ann, not Anna."]
  })
}

test "the Finder link's count follows other people's changes" with test_tabs {
  play(() => {
    admin = signed_in("admin")
    (_, page) = (add_fact(admin, "Fee", "25"), add_page(admin, "Parking", "25 or 25"))
    tab = invited("Wes", :writer).0.open_tab("/account")
    expect tab.texts(css("nav .count")) == ["2"]
    dismiss(admin, sightings(admin)[0])
    expect becomes_true(15s, () => tab.texts(css("nav .count")) == ["1"])
    delete_page(admin, page)
    expect becomes_true(15s, () => tab.count(css("nav .count")) == 0)
  })
}

test "a row says what its words will become, if a repair would change them" with test_tabs {
  play(() => {
    admin = signed_in("admin")
    change_value(admin, add_fact(admin, "Manager", "Bo"), "Ann Lee")
    page = add_page(admin, "Keys", "Bo, Ann Lee or ANN LEE")
    tab = admin.open_tab(each("/finder", "/pages/{page}"))
    expect tab.texts(css(".where .badge")) == ["Now Ann Lee", "Will read Ann Lee"]
    expect tab.count(css(".copies li:nth-child(2) .badge")) == 0
  })
}

test "one press turns an old value into a live reference, even if the reply is lost"
    with test_tabs {
  play(() => {
    admin = signed_in("admin")
    (fee, page) = (add_fact(admin, "Fee", "$20"), add_page(admin, "Parking", "Pay $20."))
    _ = add_page(admin, "Visitors", "They pay $20 too.")
    change_value(admin, fee, "$25")
    tab = invited("ann", :writer).0.open_tab("/pages/{page}")
    tab.set_network(each(:ok, :lost_reply(1)))
    tab.click("Use the fact")
    wait(45s)
    expect tab.texts(css(".prose p")) == ["Pay $25."] and tab.count(css(".quote")) == 0
    change_value(admin, fee, "$30")
    expect becomes_true(15s, () => tab.texts(css(".prose p")) == ["Pay $30."])
  })
}

test "a writer's own repair doesn't stop their next press in the same sentence" with test_tabs {
  play(() => {
    admin = signed_in("admin")
    change_value(admin, add_fact(admin, "Fee", "$20"), "$25")
    page = add_page(admin, "Parking", "Cars pay $20, and vans $20.")
    tab = admin.open_tab("/finder")
    for _ in 0..2 {
      tab.click(css(".copies li:first-child button", text: "Use the fact"))
    }

    expect text_of(admin, page) == `Cars pay {{Fee}}, and vans {{Fee}}.`
  })
}

data Press { row: u8, is_repair: Bool, is_undone: Bool }

test "one press settles each copy, in any order" (presses: [Press; 4]) with test_tabs {
  set_time_limit(2m)
  play(() => {
    admin = signed_in("admin")
    change_value(admin, add_fact(admin, "Fee", "20"), "25")
    page = add_page(admin, "Parking", "# For 20\nPay 20, 25 or 20.\nJust 20\nJust 20")
    tab = admin.open_tab("/pages/{page}")
    var left = 6
    for press in presses {
      label = if press.is_repair { "Use the fact" } else { "Coincidence" }
      tab.click(css(".copies li:nth-child({Int(press.row) % left + 1}) button", text: label))
      if press.is_repair and press.is_undone { tab.click("Undo") } else { left -= 1 }
      expect tab.count(css(".quote")) == left
    }
  })
}

test "a press is stopped if someone else has just changed the copy's words" with test_tabs {
  play(() => {
    admin = signed_in("admin")
    (_, page) = (add_fact(admin, "Fee", "25"), add_page(admin, "Parking", "Pay 25."))
    tab = invited("ann", :writer).0.open_tab("/finder")
    rewrite(admin, page, "Bay 25.")
    expect becomes_true(15s, () => tab.texts(css(".quote")) == ["Bay 25."])
    tab.click("Use the fact")
    expect text_of(admin, page) == "Bay 25."
  })
}

test "a coincidence leaves the list, and can be put back" with test_tabs {
  play(() => {
    admin = signed_in("admin")
    _ = (add_fact(admin, "Fee", "25"), add_page(admin, "Hall", "It has 25 chairs."))
    tab = admin.open_tab("/finder")
    tab.click("Coincidence")
    expect tab.has_text(css(".empty"), "Every fact is written once.")
      and tab.count(css("nav .count")) == 0
    tab.click("Coincidences")
    tab.click("List it again")
    expect tab.is_visible("Nothing has been marked as a coincidence.")
    tab.click("To repair")
    expect tab.texts(css(".quote")) == ["It has 25 chairs."]
  })
}

test "a writer whose repair is overtaken by an edit is told so" with test_tabs {
  play(() => {
    admin = signed_in("admin")
    (_, page) = (add_fact(admin, "Fee", "25"), add_page(admin, "Parking", "Pay 25."))
    tab = invited("ann", :writer).0.open_tab("/finder")
    tab.set_network(:late_request(2s))
    tab.click("Use the fact")
    rewrite(admin, page, "Pay 250.")
    message = "That copy has just been repaired, or its page or fact has been edited."
    expect becomes_true(15s, () => tab.is_visible(message))
    expect text_of(admin, page) == "Pay 250."
  })
}

test "copies are marked in a page and its preview for a writer, but not for a reader"
    with test_tabs {
  play(() => {
    admin = signed_in("admin")
    change_value(admin, add_fact(admin, "Fee", "20"), "25")
    page = add_page(admin, "Parking", "Pay 20.\nThere are 25 bays.")
    dismiss(admin, sightings(admin)[1])
    expect invited("bo").0.open_tab("/pages/{page}").count(css("mark")) == 0

    tab = admin.open_tab("/pages/{page}")
    expect tab.texts(css(".prose mark")) == ["20"]
    tab.click("Edit")
    tab.type("Text", "Pay 20.\nVans pay 25, and trucks 250.\nThere are 25 bays.")
    expect tab.texts(css(".preview mark")) == ["20", "25"]
    expect tab.texts(css(".preview mark.outdated")) == ["20"]
  })
}

const harmless_edits: List<(Text, Text)> = [
  ("The room seats 25. \nBook it a day ahead.", "The room seats 25. "),
  (
    "- Open on weekdays.\n- The room seats 25.\n- Book it a day ahead.",
    "- Book it a day ahead.\n- The room seats 25.\n- Open on weekdays.",
  ),
  ("1. Book it.\n2. It seats 25.", "1. Book it.\n2. Get the key.\n3. It seats 25."),
  (
    "It seats 25.\nBook it.\nGet the key.\nLock up.",
    "Book it.\nGet the key.\nLock up.\n- It seats 25.",
  ),
]

test "a coincidence lasts until its line is reworded, in the preview and in the finder"
    with test_tabs {
  play(() => {
    admin = signed_in("admin")
    change_value(admin, add_fact(admin, "Leave", "25"), "30")
    (before, after) = harmless_edits[each(0..harmless_edits.size)]
    page = add_page(admin, "Hall", before)
    dismiss(admin, sightings(admin)[0])
    tab = admin.open_tab("/pages/{page}/edit")
    tab.type("Text", after)
    expect tab.count(css(".preview mark")) == 0
    tab.click("Save page")
    expect text_of(admin, page) == after.trim_end()
    expect admin.send(Server.copies.tally()) == Tally { coincidences: 1 }

    rewrite(admin, page, "Leave is 25.")
    expect admin.send(Server.copies.tally()) == Tally { outdated: 1, pages: 1 }
  })
}

test "the keyboard can find out which fact the preview's underlined words are" with test_tabs {
  play(() => {
    admin = signed_in("admin")
    change_value(admin, add_fact(admin, "Fee", "20"), "25")
    tab = admin.open_tab("/pages/new")
    tab.type("Text", "Pay 20.")
    tab.press_in(css(".preview mark"), "right")
    expect tab.is_focused(css(".preview mark"))
    expect tab.attribute(css(".preview mark"), "data-tip") == "A former value of Fee"
  })
}

test "a repair is offered for an old email address, but not for one that only contains it"
    with test_tabs {
  play(() => {
    admin = signed_in("admin")
    change_value(admin, add_fact(admin, "Help", "help@example.com"), "desk@example.com")
    others = "it.help@example.com, it-help@example.com, it+help@example.com, help@example.com.au"
    tab = admin.open_tab("/pages/{add_page(admin, "Others", others)}")
    expect tab.texts(css(".prose p")) == [others] and tab.count(css("mark")) == 0
    tab.click("Edit")
    expect tab.texts(css(".preview .prose p")) == [others] and tab.count(css("mark")) == 0
    expect sightings(admin).is_empty()

    rest = "Or (HELP@example.com), mailto:help@example.com, or help@example.com—we reply."
    page = add_page(admin, "Ours", "Write to help@example.com. {rest}")
    expect admin.send(Server.copies.tally()) == Tally { outdated: 4, pages: 1 }
    repair(admin, sightings(admin)[0])
    expect invited("bo").0.open_tab("/pages/{page}").texts(css(".prose p"))
      == ["Write to desk@example.com. {rest}"]
  })
}

test "an @ only hides the name before it if a letter or digit comes straight after" {
  play(() => {
    admin = signed_in("admin")
    _ = add_fact(admin, "Manager", "Dana")
    lines: List<Text> = ["Dana@reception", "Dana@ noon", "Dana—help@example.com", "Dana @reception"]
    _ = add_page(admin, "Notes", lines.join("\n"))
    expect sightings(admin).map(it => it.text + it.after) == lines[1..]
  })
}

test "a page that's too dense is named wherever it's left out, and can be edited or deleted"
    with test_tabs {
  set_time_limit(3m)
  play(() => {
    admin = signed_in("admin")
    (desk, stars) = (add_fact(admin, "Desk", "555-0142"), add_fact(admin, "a", "*"))
    for size in 2..=20 { change_value(admin, stars, "*".repeat(size)) }
    phones = add_page(admin, "Phones", "Call 555-0142.")
    _ = add_page(admin, "Stars", "*".repeat(6000))

    tab = invited("ann", :writer).0.open_tab("/finder")
    expect tab.texts(css(".unsearched a")) == ["Stars"]
      and tab.texts(css(".stats dd")) == ["0", "1", "1", "0"]
    tab.click("Use the fact")
    expect text_of(admin, phones) == `Call {{Desk}}.`
    expect tab.texts(css(".empty")) == ["There are none on the pages that were searched."]

    tab.visit("/facts/{desk}")
    tab.click("Stars")
    expect tab.texts(css(".prose p")) == ["*".repeat(6000)]
      and tab.has_text(css(".unsearched"), "was not searched")
    if each(true, false) {
      tab.click("Edit")
      expect tab.has_text(css(".preview .alert"), "too dense")
      tab.type("Text", "*")
      expect tab.count(css(".preview .alert")) == 0
      tab.click("Save page")
      expect tab.texts(css(".quote")) == ["*"]
    } else {
      tab.click("Delete")
      tab.click("Delete page")
    }

    tab.visit("/finder")
    expect tab.count(css(".unsearched")) == 0
  })
}
