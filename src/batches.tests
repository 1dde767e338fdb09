import tasks
import test_tabs { BrowserTab, css }
import server/scenarios { TestClient, becomes_true, kill, start, wait }
import ../share/numbers { Kind }
import ./account { signed_in }
import ./contents
import ./facts { add_fact, change_kind, change_value, delete_fact, drop_spelling, give_spelling }
import ./history { editors_of, go_back }
import ./main { play }
import ./pages { add_page, rewrite, text_of }
import ./people { invited }
import ./sample

with scenarios

fn offers(tab: BrowserTab) -> List<Text> {
  tab.texts(css("main button")).filter(label => label.starts_with("Repair"))
}

// The page's title and its lines.
fn as_read(reader: TestClient, page: Str) -> List<Text> {
  reader.open_tab("/pages/{page}").texts(css("h1, .prose p, .prose li, .prose blockquote"))
}

// ## What one press does

test "the sample's front desk number is repaired in one press" with test_tabs {
  play(() => {
    (admin, (reader, _)) = (signed_in("admin"), invited("bo"))
    admin.send(Server.sample.load())
    ids = Map.of(admin.send(Server.facts.list()), fact => (fact.name, fact.id))
    tab = admin.open_tab("/facts/{ids["Daily parking fee"]}")
    expect offers(tab).is_empty()
    tab.visit("/facts/{ids["Front desk number"]}")
    expect offers(tab) == ["Repair 2 out of date"]
    if each(true, false) {
      tab.visit("/finder")
      expect offers(tab) == ["Repair 2 out of date", "Repair 2 out of date"]
      expect tab.texts(css(".fact-group:has(> .row > button) h2 a")) == ["Priya Nair", "555-0142"]
      tab.click(css(".fact-group:has(a[href='/facts/{ids["Front desk number"]}']) > .row > button"))
    } else {
      tab.click("Repair 2 out of date")
    }

    expect tab.is_visible("Repaired 2 copies on 2 pages.") and not tab.is_visible("Undo")
    tab.visit("/finder")
    expect tab.texts(css(".stats dd"))[..2] == ["4", "5"]
    expect tab.texts(css("mark:not(.outdated)")).has("555-0142")
    uses = reader.send(Server.contents.using(ids["Front desk number"]))
    expect uses.map(it => it.title) == ["Visitors", "Who to ask", "Your first day"]
    expect as_read(reader, uses[1].id).has("Lost property: Ms Whitfield, on 555-0142")
    expect as_read(reader, uses[2].id)
      .has("Running late, or lost? Call the front desk on 555-0142.")
  })
}

test "a page's three copies are repaired in one version, even if the reply is lost" with test_tabs {
  play(() => {
    (admin, (rae, rae_id), (wes, _)) = (signed_in("admin"), invited("Rae"), invited("Wes", :writer))
    (fee, page) = add_parking(admin, owner: rae_id)
    expect offers(rae.open_tab("/facts/{fee}")).is_empty()
    expect offers(wes.open_tab("/pages/{page}")).is_empty()

    tab = wes.open_tab("/facts/{fee}")
    tab.set_network(each(:ok, :lost_reply(1)))
    tab.click("Repair 3 out of date")
    expect becomes_true(45s, () => tab.is_visible("Repaired 3 copies on 1 page."))
    expect offers(tab).is_empty() and editors_of(wes, page) == ["Wes", "Admin"]
    expect as_read(rae, page)
      == ["Parking at $12", "Pay $12, or $12 by card. A lost ticket is $100."]

    go_back(wes, page, 1)
    expect becomes_true(15s, () => offers(tab) == ["Repair 3 out of date"])
    expect tab.texts(css(".quote mark")) == ["$10", "$10", "$10.00"]
  })
}

test "a batch is for writers, leaves its fact and other pages alone, and outlasts a restart" {
  play(() => {
    (admin, (rae, rae_id), (wes, _)) = (signed_in("admin"), invited("Rae"), invited("Wes", :writer))
    (fee, page) = add_parking(admin, owner: rae_id)
    other = add_page(admin, "Visitors", "They pay $12.")
    (batch, before) = (batch_for(wes, fee), rae.send(Server.facts.sheet(fee)))
    expect repair_all(rae, batch) fails e and e.kind is :forbidden
    expect editors_of(wes, page) == ["Admin"]

    wait(1h)
    expect repair_all(wes, batch) == Repaired { copies: 3, page_ids: [page] }
    kill()
    start([])
    expect wes.send(Server.pages.source(page)).title == `Parking at {{Fee}}`
    expect text_of(wes, page) == `Pay {{Fee}}, or {{Fee}} by card. A lost ticket is $100.`
    expect editors_of(wes, page) == ["Wes", "Admin"] and editors_of(wes, other) == ["Admin"]
    after = rae.send(Server.facts.sheet(fee))
    expect after.history == before.history and after.fact.changed == before.fact.changed
  })
}

test "eighty copies on forty pages are repaired in one press" with test_tabs {
  set_time_limit(2m)
  play(() => {
    admin = signed_in("admin")
    desk = add_fact(admin, "Desk", "555-0100")
    change_kind(admin, desk, :phone)
    change_value(admin, desk, "555-0142")
    ids = List.filled_by(40, n => add_page(admin, "P{n}", "Call 555-0100.\nOr try 555.0100 later."))
    tab = admin.open_tab("/facts/{desk}")
    tab.click("Repair 80 out of date")
    expect becomes_true(10s, () => tab.is_visible("Repaired 80 copies on 40 pages."))
    expect tab.count(css(".uses li")) == 40 and ids.all(id => editors_of(admin, id).size == 2)
  })
}

test "the button repairs the rows that are listed, and is then offered for the next"
    with test_tabs {
  set_time_limit(3m)
  play(() => {
    admin = signed_in("admin")
    leave = add_fact(admin, "Leave", "25")
    change_value(admin, leave, "30")
    ids = List.filled_by(150, n => add_page(admin, "P{n}", "25 and 25"))
    tab = admin.open_tab(each("/finder", "/facts/{leave}"))
    expect tab.count(css(".quote")) == 200
    tab.click("Repair 200 out of date")
    expect becomes_true(10s, () => tab.is_visible("Repaired 200 copies on 100 pages."))
    expect tab.texts(css(".where a")) == List.filled_by(100, n => "P{100 + n / 2}")
    expect text_of(admin, ids[99]) == `{{Leave}} and {{Leave}}`
    tab.click("Repair 100 out of date")
    expect becomes_true(10s, () => tab.count(css(".quote")) == 0)
    expect admin.send(Server.copies.tally()) == Tally {}
  })
}

test "a batch only has the rows of its own list, where other facts' rows take up some places" {
  play(() => {
    admin = signed_in("admin")
    (fee, toll) = (add_fact(admin, "Fee", "20"), add_fact(admin, "Toll", "7"))
    change_value(admin, fee, "25")
    change_value(admin, toll, "8")
    _ = add_page(admin, "Bikes", "7, ".repeat(150))
    (cars, vans) = (add_page(admin, "Cars", "20, ".repeat(205)), add_page(admin, "Vans", "20"))
    offered = admin.send(Server.copies.list(:handbook, are_coincidences: false)).batches
    expect offered.map(it => it.count) == [150, 50] and batch_for(admin, fee).count == 200
    expect repair_all(admin, offered[1]) == Repaired { copies: 50, page_ids: [cars] }
    expect text_of(admin, cars) == (`{{Fee}}, `.repeat(50) + "20, ".repeat(155)).trim_end()
    expect text_of(admin, vans) == "20" and batch_for(admin, fee).count == 156
  })
}

// ## What it leaves to the rows

test "the button leaves a coincidence, and the list of those has no button" with test_tabs {
  play(() => {
    admin = signed_in("admin")
    leave = add_fact(admin, "Leave", "25")
    change_value(admin, leave, "30")
    page = add_page(admin, "Leave", "Leave is 25 days. The room seats 25. Book all 25 by March.")
    tab = admin.open_tab(each("/finder", "/facts/{leave}"))
    tab.click(css(".copies li:nth-child(2) button", text: "Coincidence"))
    expect offers(admin.open_tab("/finder?pile=coincidences")).is_empty()
    tab.click("Repair 2 out of date")
    expect as_read(invited("bo").0, page)[1]
      == "Leave is 30 days. The room seats 25. Book all 30 by March."
    tab.visit("/finder?pile=coincidences")
    expect tab.texts(css("mark.dismissed")) == ["25"]
  })
}

test "the button spares a coincidence that a longer copy hides" with test_tabs {
  play(() => {
    admin = signed_in("admin")
    leave = add_fact(admin, "Leave", "25")
    change_value(admin, leave, "30")
    page =
      add_page(admin, "Hall", "The room seats 25 people\nLeave is 25 days. Book all 25 by March.")
    dismiss(admin, sightings(admin)[0])
    give_spelling(admin, leave, "25", "25 people")
    tab = admin.open_tab("/finder")
    expect tab.texts(css(".quote mark")) == ["25 people", "25", "25"]
    tab.click("Repair 2 out of date")
    expect as_read(invited("bo").0, page)[1..]
      == ["The room seats 25 people", "Leave is 30 days. Book all 30 by March."]
    drop_spelling(admin, leave, "25", "25 people")
    expect admin.send(Server.copies.tally()) == Tally { coincidences: 1 }
  })
}

test "the button spares right-for-now words that a listed copy hides" with test_tabs {
  play(() => {
    admin = signed_in("admin")
    manager = add_fact(admin, "Manager", "Dana Whitfield")
    give_spelling(admin, manager, "Dana Whitfield", "Ms Whitfield")
    now = "Dana Whitfield Jones"
    change_value(admin, manager, now)
    for spelling in ["Whitfield Jones", "Dana"] { give_spelling(admin, manager, now, spelling) }
    first = "Ms Whitfield Jones has the keys."
    page = add_page(admin, "Keys", "{first} Ask Ms Whitfield, or write to Dana Whitfield.")
    tab = admin.open_tab("/finder")
    expect tab.count(css("mark.outdated")) == 3
    tab.click("Repair 2 out of date")
    expect as_read(invited("bo").0, page)[1] == "{first} Ask {now}, or write to {now}."
    expect tab.texts(css("mark.outdated")) == ["Ms Whitfield"]
  })
}

test "the button leaves words that match two facts to their rows" with test_tabs {
  play(() => {
    admin = signed_in("admin")
    (parking, lunch) = (add_fact(admin, "Parking", "$10"), add_fact(admin, "Lunch", "$10"))
    for id in [parking, lunch] { change_kind(admin, id, :price) }
    give_spelling(admin, parking, "$10", "ten dollars")
    change_value(admin, parking, "$12")
    page = add_page(admin, "Cash", "Bring $10. Parking is ten dollars, so keep ten dollars handy.")
    tab = admin.open_tab("/finder")
    tab.click("Repair 2 out of date")
    expect as_read(invited("bo").0, page)[1] == "Bring $10. Parking is $12, so keep $12 handy."
    expect tab.texts(css(".quote mark")) == ["$10", "$10"]
    expect tab.texts(css(".finding small")) == ["Also matches Lunch.", "Also matches Parking."]
  })
}

test "the button leaves a name in a link to its row, and a name in an address isn't listed"
    with test_tabs {
  play(() => {
    admin = signed_in("admin")
    manager = add_fact(admin, "Manager", "Priya Nair")
    give_spelling(admin, manager, "Priya Nair", "Priya")
    change_value(admin, manager, "Sam Ortiz")
    kept: List<Text> = [
      "priya@example.com",
      "priya.nair@example.com",
      "it+priya@example.com",
      "https://wiki.example.com/priya-nair/keys",
    ]

    page = add_page(admin, "Keys", kept.join("\n") + "\nAsk Priya, or see Priya's desk.")
    tab = admin.open_tab("/pages/{page}")
    expect tab.texts(css(".prose mark")) == ["priya-nair", "Priya", "Priya"]
    tab.visit("/finder")
    expect tab.count(css(".quote")) == 3
    tab.click("Repair 2 out of date")
    expect as_read(invited("bo").0, page)[1..] == kept + ["Ask Sam Ortiz, or see Sam Ortiz's desk."]
    expect tab.texts(css(".quote mark")) == ["priya-nair"]
    _ = add_fact(admin, "Domain", "example.com")
    expect sightings(admin).count(it => it.text == "example.com" and it.before.has('@')) == 3
  })
}

// The button should leave the first line, and turn the second into `repaired`.
data Spoilable { kind: Kind, was: Text, now: Text, first: Text, second: Text, repaired: Text }

const spoilables: List<Spoilable> = [
  Spoilable {
    kind: :text,
    was: "25",
    now: "30",
    first: "Closed on 2026-12-25",
    second: "Leave is 25 days, so book all 25. 3 are fixed.",
    repaired: "Leave is 30 days, so book all 30. 3 are fixed.",
  },
  Spoilable {
    kind: :phone,
    was: "020 7946 0142",
    now: "020 7946 0199",
    first: "+44 (0)20 7946 0142",
    second: "Call 020 7946 0142 (or 02079460142).",
    repaired: "Call 020 7946 0199 (or 020 7946 0199).",
  },
  Spoilable {
    kind: :price,
    was: "€25",
    now: "€26",
    first: "20 € 25 € 30 €",
    second: `Pay €25, or "€25" by card.`,
    repaired: `Pay €26, or "€26" by card.`,
  },
  Spoilable {
    kind: :text,
    was: "Acme",
    now: "Acme Group",
    first: "Write to help@acme.com",
    second: "Acme pays. Ask Acme.",
    repaired: "Acme Group pays. Ask Acme Group.",
  },
]

test "the button leaves part of a date, a number or an address to its row" with test_tabs {
  play(() => {
    (admin, case) = (signed_in("admin"), spoilables[each(0..spoilables.size)])
    fact = add_fact(admin, "Fact", case.was)
    change_kind(admin, fact, case.kind)
    change_value(admin, fact, case.now)
    page = add_page(admin, "Notes", "{case.first}\n{case.second}")
    tab = admin.open_tab("/facts/{fact}")
    expect tab.count(css(".quote")) == 3
    tab.click("Repair 2 out of date")
    expect as_read(invited("bo").0, page)[1..] == [case.first, case.repaired]
    expect tab.texts(css(".quote")) == [case.first]
    tab.click("Use the fact")
    expect text_of(admin, page).lines()[0].contains(`{{Fact}}`)
  })
}

// ## When something has changed since it was shown

type Overtaken = reworded | another_page | new_value | marks_swapped | rival | repeated | deleted

test "a batch from a screen that's out of date is refused, even if its count is still right" {
  play(() => {
    admin = signed_in("admin")
    fee = add_fact(admin, "Fee", "25")
    change_value(admin, fee, "30")
    page = add_page(admin, "Hall", "It seats 25.\nPay 25.\nVans pay 25.")
    dismiss(admin, sightings(admin)[0])
    batch = batch_for(admin, fee)
    match Overtaken.all[each(0..Overtaken.all.size)] {
      :reworded => rewrite(admin, page, "It seats 25.\nBay 25.\nVans pay 25.")
      :another_page => _ = add_page(admin, "Keys", "There are 25.")
      :new_value => change_value(admin, fee, "35")
      :marks_swapped => {
        marked =
          copy admin.send(Server.copies.list(:handbook, are_coincidences: true)).copies[0].sighting
        dismiss(admin, sightings(admin)[0])
        admin.send(Server.copies.set_coincidence(Seen.of(marked), false))
      }
      :rival => _ = add_fact(admin, "Seats", "25")
      :repeated => {
        _ = repair_all(admin, batch)
        go_back(admin, page, 1)
      }
      :deleted => delete_fact(admin, fee)
    }

    expect repair_all(admin, batch) fails e and e.kind is :invalid
    expect admin.send(Server.contents.using(fee)).is_empty()
  })
}

test "a batch isn't stopped by changes to pages and facts that it doesn't touch" {
  play(() => {
    admin = signed_in("admin")
    (fee, _) = add_parking(admin)
    (desk, other) = (add_fact(admin, "Desk", "7"), add_page(admin, "Visitors", "They pay $12."))
    batch = batch_for(admin, fee)
    rewrite(admin, other, "They pay $12 at desk 7.")
    change_value(admin, desk, "8")
    expect repair_all(admin, batch).copies == 3
  })
}

test "a press is stopped once if someone else has just changed its copies" with test_tabs {
  play(() => {
    admin = signed_in("admin")
    change_value(admin, add_fact(admin, "Fee", "20"), "25")
    page = add_page(admin, "Parking", "Pay 20 or 20.")
    tab = invited("ann", :writer).0.open_tab("/finder")
    if each(true, false) {
      rewrite(admin, page, "Bay 20 or 20.")
      expect becomes_true(15s, () => tab.texts(css(".quote")).has("Bay 20 or 20."))
      tab.click("Repair 2 out of date")
    } else {
      tab.set_network(:late_request(2s))
      tab.click("Repair 2 out of date")
      rewrite(admin, page, "Bay 20 or 20.")
      expect becomes_true(15s, () => tab.screen().contains("nothing was repaired"))
      tab.set_network(:ok)
    }

    wait(15s)
    expect text_of(admin, page) == "Bay 20 or 20."
    tab.click("Repair 2 out of date")
    expect text_of(admin, page) == `Bay {{Fee}} or {{Fee}}.`
  })
}

test "of writers who press at once, only one repairs the page" {
  play(() => {
    writers = [signed_in("admin"), invited("ann", :writer).0, invited("bo", :writer).0]
    (fee, page) = add_parking(writers[0])
    batch = batch_for(writers[0], fee)
    simulate(only: [], () => {
      replies =
        tasks.map_index(3, i => writers[i].post_call(Server.copies.link_all(Seen.of(batch))))
      expect replies.map(reply => reply.status() / 100).sorted() == [2, 4, 4]
    })

    expect text_of(writers[0], page) == `Pay {{Fee}}, or {{Fee}} by card. A lost ticket is $100.`
    expect editors_of(writers[0], page).size == 2
  })
}

type OwnPress = batch | repair | undone_repair | coincidence

test "a writer's own presses never stop their next, on a button or on a row" with test_tabs {
  set_time_limit(2m)
  play(() => {
    admin = signed_in("admin")
    change_value(admin, add_fact(admin, "Fee", "20"), "25")
    change_value(admin, add_fact(admin, "Toll", "7"), "8")
    page = add_page(admin, "Cars", "20, 20, 20 or 25, and 7 or 7")
    tab = admin.open_tab("/finder")
    first_row = ".fact-group:first-child li:first-child button"
    press = OwnPress.all[each(0..OwnPress.all.size)]
    match press {
      :batch => {}
      :repair | :undone_repair => tab.click(css(first_row, text: "Use the fact"))
      :coincidence => tab.click(css(first_row, text: "Coincidence"))
    }

    if press == :undone_repair { tab.click("Undo") }
    for _ in 0..2 { tab.click(css(".fact-group:first-child > .row > button")) }
    tab.click("Use the fact")
    first = if press == :coincidence { "20" } else { `{{Fee}}` }
    expect text_of(admin, page) == first + `, {{Fee}}, {{Fee}} or {{Fee}}, and {{Toll}} or {{Toll}}`
  })
}
