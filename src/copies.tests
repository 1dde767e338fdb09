// The list's scenes, after the helpers that other files' scenes use to call this module.
import test_tabs { css }
import server/scenarios { TestClient, becomes_true }
import ./account { signed_in }
import ./facts { add_fact, change_kind, change_value, give_spelling }
import ./main { play }
import ./pages { add_page, delete_page, text_of }
import ./people { invited }

with scenarios

pub fn sightings(writer: TestClient) -> List<Sighting> {
  writer.send(Server.copies.list(:handbook, are_coincidences: false)).copies.map(it => it.sighting)
}

// The copies that are out of date, and those that are right for now.
pub fn by_date(writer: TestClient) -> (List<Text>, List<Text>) {
  listed = writer.send(Server.copies.list(:handbook, are_coincidences: false)).copies
  (
    listed.filter(it => it.is_outdated).map(it => it.sighting.text),
    listed.filter(it => not it.is_outdated).map(it => it.sighting.text),
  )
}

pub fn repair(writer: TestClient, sighting: Sighting) {
  _ = writer.send(Server.copies.link(Seen.of(sighting)))
}

pub fn dismiss(writer: TestClient, sighting: Sighting) {
  writer.send(Server.copies.set_coincidence(Seen.of(sighting), true))
}

pub fn batch_for(writer: TestClient, fact_id: Str) -> Batch {
  offered = writer.send(Server.copies.list(:fact(fact_id), are_coincidences: false)).batches
  copy offered.first() else panic("no batch is offered")
}

pub fn repair_all(writer: TestClient, batch: Batch) -> Repaired {
  writer.send(Server.copies.link_all(Seen.of(batch)))
}

// Returns the ids of a price that was $10 and is now $12, and of a page with three copies of it.
pub fn add_parking(admin: TestClient, owner: Str? = none) -> (Text, Text) {
  fee = add_fact(admin, "Fee", "$10", owner: owner)
  change_kind(admin, fee, :price)
  change_value(admin, fee, "$12")
  (fee, add_page(admin, "Parking at $10", "Pay $10, or $10.00 by card. A lost ticket is $100."))
}

// ## What's listed

test "copies of every value that a fact has had are listed, with the out-of-date ones first" {
  play(() => {
    admin = signed_in("admin")
    fee = add_fact(admin, "Fee", "15")
    _ = add_page(admin, "Parking", `Pay 25, 20 or 15, but not 250 or {{Fee}}.`)
    change_value(admin, fee, "20")
    change_value(admin, fee, "25")
    expect sightings(admin).map(it => it.text) == ["20", "15", "25"]
  })
}

test "a long list is cut short, but says so, and keeps what's out of date" {
  play(() => {
    admin = signed_in("admin")
    change_value(admin, add_fact(admin, "Fee", "20"), "25")
    _ = add_page(admin, "Parking", "25 ".repeat(205) + "20")
    report = admin.send(Server.copies.list(:handbook, are_coincidences: false))
    expect report.copies.size == 200 and report.unlisted == 6 and report.copies[0].is_outdated
    expect admin.send(Server.copies.tally()) == Tally { outdated: 1, current: 205, pages: 1 }
  })
}

const about_dana = "Ask Dana Whitfield. Ms Whitfield has keys, and Dana's desk is by the door."

// Returns the ids of the fact and of a page that has three copies of it.
fn add_dana(owner: TestClient) -> (Text, Text) {
  manager = add_fact(owner, "Manager", "Dana Whitfield")
  give_spelling(owner, manager, "Dana Whitfield", "Ms Whitfield")
  give_spelling(owner, manager, "Dana Whitfield", "Dana")
  (manager, add_page(owner, "Keys", about_dana))
}

test "spellings go out of date with their value, and are right again if the fact returns to it" {
  play(() => {
    admin = signed_in("admin")
    (manager, _) = add_dana(admin)
    all: List<Text> = ["Dana Whitfield", "Ms Whitfield", "Dana"]
    expect by_date(admin) == ([], all)
    change_value(admin, manager, "Priya Nair")
    expect by_date(admin) == (all, [])
    change_value(admin, manager, "Dana Whitfield")
    expect by_date(admin) == ([], all)
    expect admin.send(Server.facts.sheet(manager)).history.map(it => it.spellings)
      == [["Ms Whitfield", "Dana"], [], []]

    change_value(admin, manager, "Dana Jones")
    give_spelling(admin, manager, "Dana Jones", "Dana")
    expect by_date(admin) == (["Dana Whitfield", "Ms Whitfield"], ["Dana"])
  })
}

// ## Email addresses

test "a repair is offered for an old email address, but not for one that only contains it"
    with test_tabs {
  play(() => {
    admin = signed_in("admin")
    change_value(admin, add_fact(admin, "Help", "help@example.com"), "desk@example.com")
    others = "it.help@example.com, it-help@example.com, it+help@example.com, help@example.com.au"
    tab = admin.open_tab("/pages/{add_page(admin, "Others", others)}")
    expect tab.texts(css(".prose p")) == [others] and tab.count(css("mark")) == 0
    tab.click("Edit")
    expect tab.texts(css(".preview .prose p")) == [others] and tab.count(css("mark")) == 0
    expect sightings(admin).is_empty()

    rest = "Or (HELP@example.com), mailto:help@example.com, or help@example.com—we reply."
    page = add_page(admin, "Ours", "Write to help@example.com. {rest}")
    expect admin.send(Server.copies.tally()) == Tally { outdated: 4, pages: 1 }
    repair(admin, sightings(admin)[0])
    expect invited("bo").0.open_tab("/pages/{page}").texts(css(".prose p"))
      == ["Write to desk@example.com. {rest}"]
  })
}

test "an @ only hides the name before it if a letter or digit comes straight after" {
  play(() => {
    admin = signed_in("admin")
    _ = add_fact(admin, "Manager", "Dana")
    lines: List<Text> = ["Dana@reception", "Dana@ noon", "Dana—help@example.com", "Dana @reception"]
    _ = add_page(admin, "Notes", lines.join("\n"))
    expect sightings(admin).map(it => it.text + it.after) == lines[1..]
  })
}

// ## The finder's screen and its link

test "the finder counts and quotes each copy, under its fact" with test_tabs {
  play(() => {
    admin = signed_in("admin")
    _ = (add_fact(admin, "Manager", "Ann"), add_fact(admin, "Seats", "20"))
    change_value(admin, add_fact(admin, "Fee", "20"), "25")
    _ = add_page(admin, "Chairs", "25 chairs, 25 desks, 25 lamps, 25 bins.")
    for _ in 0..4 { dismiss(admin, sightings(admin)[0]) }
    _ = add_page(admin, "Keys", "Ask Ann, not Anna.")
    _ = add_page(admin, "Parking", "Cars pay 25.\nBikes pay 20.\nThe fine is 250.")

    tab = admin.open_tab("/finder")
    expect tab.texts(css(".stats dd")) == ["1", "3", "2", "4"]
      and tab.texts(css("nav .count")) == ["4"]
    expect tab.texts(css(".fact-group h2 a")) == ["25", "Ann", "20"]
    expect tab.texts(css(".quote"))
      == ["Bikes pay 20.", "Cars pay 25.", "Ask Ann, not Anna.", "Bikes pay 20."]
    expect tab.texts(css(".where a")) == ["Parking", "Parking", "Keys", "Parking"]
    expect tab.texts(css(".where .badge")) == ["Now 25"]
    expect tab.texts(css(".finding small")) == ["Also matches Seats.", "Also matches Fee."]

    tab.click("Ann")
    expect tab.is_visible("1 hand-typed copy")
      and tab.texts(css(".quote")) == ["Ask Ann, not Anna."]
  })
}

test "a row says what its words will become, if a repair would change them" with test_tabs {
  play(() => {
    admin = signed_in("admin")
    change_value(admin, add_fact(admin, "Manager", "Bo"), "Ann Lee")
    page = add_page(admin, "Keys", "Bo, Ann Lee or ANN LEE")
    tab = admin.open_tab(each("/finder", "/pages/{page}"))
    expect tab.texts(css(".where .badge")) == ["Now Ann Lee", "Will read Ann Lee"]
    expect tab.count(css(".copies li:nth-child(2) .badge")) == 0
  })
}

test "the Finder link's count follows other people's changes" with test_tabs {
  play(() => {
    admin = signed_in("admin")
    (_, page) = (add_fact(admin, "Fee", "25"), add_page(admin, "Parking", "25 or 25"))
    tab = invited("Wes", :writer).0.open_tab("/account")
    expect tab.texts(css("nav .count")) == ["2"]
    dismiss(admin, sightings(admin)[0])
    expect becomes_true(15s, () => tab.texts(css("nav .count")) == ["1"])
    delete_page(admin, page)
    expect becomes_true(15s, () => tab.count(css("nav .count")) == 0)
  })
}

// ## In a page and its preview

test "copies are marked in a page and its preview for a writer, but not for a reader"
    with test_tabs {
  play(() => {
    admin = signed_in("admin")
    change_value(admin, add_fact(admin, "Fee", "20"), "25")
    page = add_page(admin, "Parking", "Pay 20.\nThere are 25 bays.")
    dismiss(admin, sightings(admin)[1])
    expect invited("bo").0.open_tab("/pages/{page}").count(css("mark")) == 0

    tab = admin.open_tab("/pages/{page}")
    expect tab.texts(css(".prose mark")) == ["20"]
    tab.click("Edit")
    tab.type("Text", "Pay 20.\nVans pay 25, and trucks 250.\nThere are 25 bays.")
    expect tab.texts(css(".preview mark")) == ["20", "25"]
    expect tab.texts(css(".preview mark.outdated")) == ["20"]
  })
}

test "the finder, its counts, the margin and the preview agree on a price's copies" with test_tabs {
  play(() => {
    admin = signed_in("admin")
    rent = add_fact(admin, "Rent", "$1,200")
    change_kind(admin, rent, :price)
    change_value(admin, rent, "$1,250.50")
    give_spelling(admin, rent, "$1,250.50", "the rent")
    page = add_page(admin, "Rent", "$1200, $1,200.00 and $ 1,200, not $12.00\n$1250.50 is the rent")
    outdated: List<Text> = ["$1200", "$1,200.00", "$ 1,200"]

    tab = admin.open_tab("/finder")
    expect tab.texts(css(".stats dd")) == ["3", "2", "1", "0"]
    expect tab.texts(css(".where .badge"))[2..]
      == ["Now $1,250.50", "Will read $1,250.50", "Will read $1,250.50"]

    places: List<(Text, Text)> = [
      ("/finder", ".quote"),
      ("/facts/{rent}", ".quote"),
      ("/pages/{page}", "aside"),
      ("/pages/{page}", ".prose"),
      ("/pages/{page}/edit", ".preview"),
    ]

    for (path, part) in places {
      tab.visit(path)
      expect tab.texts(css("{part} mark")) == outdated + ["$1250.50", "the rent"]
      expect tab.texts(css("{part} mark.outdated")) == outdated
    }
  })
}

test "the keyboard can find out which fact the preview's underlined words are" with test_tabs {
  play(() => {
    admin = signed_in("admin")
    change_value(admin, add_fact(admin, "Fee", "20"), "25")
    tab = admin.open_tab("/pages/new")
    tab.type("Text", "Pay 20.")
    tab.press_in(css(".preview mark"), "right")
    expect tab.is_focused(css(".preview mark"))
    expect tab.attribute(css(".preview mark"), "data-tip") == "A former value of Fee"
  })
}

// ## Pages that are too dense to search

test "a page that's too dense is named wherever it's left out, and can be edited or deleted"
    with test_tabs {
  set_time_limit(3m)
  play(() => {
    admin = signed_in("admin")
    (desk, stars) = (add_fact(admin, "Desk", "555-0142"), add_fact(admin, "a", "*"))
    for size in 2..=20 { change_value(admin, stars, "*".repeat(size)) }
    phones = add_page(admin, "Phones", "Call 555-0142.")
    _ = add_page(admin, "Stars", "*".repeat(6000))

    tab = invited("ann", :writer).0.open_tab("/finder")
    expect tab.texts(css(".unsearched a")) == ["Stars"]
      and tab.texts(css(".stats dd")) == ["0", "1", "1", "0"]
    tab.click("Use the fact")
    expect text_of(admin, phones) == `Call {{Desk}}.`
    expect tab.texts(css(".empty")) == ["There are none on the pages that were searched."]

    tab.visit("/facts/{desk}")
    tab.click("Stars")
    expect tab.texts(css(".prose p")) == ["*".repeat(6000)]
      and tab.has_text(css(".unsearched"), "was not searched")
    if each(true, false) {
      tab.click("Edit")
      expect tab.has_text(css(".preview .alert"), "too dense")
      tab.type("Text", "*")
      expect tab.count(css(".preview .alert")) == 0
      tab.click("Save page")
      expect tab.texts(css(".quote")) == ["*"]
    } else {
      tab.click("Delete")
      tab.click("Delete page")
    }

    tab.visit("/finder")
    expect tab.count(css(".unsearched")) == 0
  })
}
