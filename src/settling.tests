import tasks
import test_tabs { css }
import server/scenarios { TestClient, becomes_true, kill, start, wait }
import ./account { signed_in }
import ./contents
import ./facts { add_fact, change_kind, change_value, delete_fact, drop_spelling, give_spelling }
import ./history
import ./main { play }
import ./pages { add_page, delete_page, retitle, rewrite, text_of }
import ./people { invited }

with scenarios

// ## Using the fact

test "a repaired copy is a use, which keeps its fact from being deleted" {
  play(() => {
    admin = signed_in("admin")
    (fee, page) = (add_fact(admin, "Fee", "25"), add_page(admin, "Parking", "25 spaces at 25 each"))
    repair(admin, sightings(admin)[1])
    expect text_of(admin, page) == `25 spaces at {{Fee}} each`
    expect delete_fact(admin, fee) fails e and e.message.contains("1 page")
  })
}

test "a copy in a title is found and repaired like any other" {
  play(() => {
    admin = signed_in("admin")
    (manager, page) = (add_fact(admin, "Manager", "Ann"), add_page(admin, "Ask Ann", ""))
    repair(admin, sightings(admin)[0])
    change_value(admin, manager, "Bo")
    expect admin.send(Server.pages.source(page)).title == `Ask {{Manager}}`
    expect admin.send(Server.contents.shelves(""))[0].entries[0].title == "Ask Bo"
    expect delete_fact(admin, manager) fails e and e.message.contains("1 page")
  })
}

test "one press turns an old value into a live reference, even if the reply is lost"
    with test_tabs {
  play(() => {
    admin = signed_in("admin")
    (fee, page) = (add_fact(admin, "Fee", "$20"), add_page(admin, "Parking", "Pay $20."))
    _ = add_page(admin, "Visitors", "They pay $20 too.")
    change_value(admin, fee, "$25")
    tab = invited("ann", :writer).0.open_tab("/pages/{page}")
    tab.set_network(each(:ok, :lost_reply(1)))
    tab.click("Use the fact")
    wait(45s)
    expect tab.texts(css(".prose p")) == ["Pay $25."] and tab.count(css(".quote")) == 0
    change_value(admin, fee, "$30")
    expect becomes_true(15s, () => tab.texts(css(".prose p")) == ["Pay $30."])
  })
}

test "a phone number is repaired in five spellings, and no bracket is left over" with test_tabs {
  play(() => {
    admin = signed_in("admin")
    desk = add_fact(admin, "Desk", "(415) 555-0142")
    change_value(admin, desk, "(415) 555-0199")
    text = "Call 415-555-0142, 415.555.0142, 4155550142, (415)555-0142 or the desk (415 555 0142)."
    page = add_page(admin, "Phones", text)
    expect by_date(admin) == (["(415)555-0142"], [])
    change_kind(admin, desk, :phone)
    expect admin.send(Server.copies.tally()) == Tally { outdated: 5, pages: 1 }

    tab = admin.open_tab("/pages/{page}")
    for _ in 0..5 {
      tab.click(css(".copies li:first-child button", text: "Use the fact"))
    }

    now = "(415) 555-0199"
    expect invited("bo").0.open_tab("/pages/{page}").texts(css(".prose p"))
      == ["Call {now}, {now}, {now}, {now} or the desk ({now})."]
  })
}

// ## Marking a coincidence

test "a coincidence leaves the list, and can be put back" with test_tabs {
  play(() => {
    admin = signed_in("admin")
    _ = (add_fact(admin, "Fee", "25"), add_page(admin, "Hall", "It has 25 chairs."))
    tab = admin.open_tab("/finder")
    tab.click("Coincidence")
    expect tab.has_text(css(".empty"), "Every fact is written once.")
      and tab.count(css("nav .count")) == 0
    tab.click("Coincidences")
    tab.click("List it again")
    expect tab.is_visible("Nothing has been marked as a coincidence.")
    tab.click("To repair")
    expect tab.texts(css(".quote")) == ["It has 25 chairs."]
  })
}

const harmless_edits: List<(Text, Text)> = [
  ("The room seats 25. \nBook it a day ahead.", "The room seats 25. "),
  (
    "- Open on weekdays.\n- The room seats 25.\n- Book it a day ahead.",
    "- Book it a day ahead.\n- The room seats 25.\n- Open on weekdays.",
  ),
  ("1. Book it.\n2. It seats 25.", "1. Book it.\n2. Get the key.\n3. It seats 25."),
  (
    "It seats 25.\nBook it.\nGet the key.\nLock up.",
    "Book it.\nGet the key.\nLock up.\n- It seats 25.",
  ),
]

test "a coincidence lasts until its line is reworded, in the preview and in the finder"
    with test_tabs {
  play(() => {
    admin = signed_in("admin")
    change_value(admin, add_fact(admin, "Leave", "25"), "30")
    (before, after) = harmless_edits[each(0..harmless_edits.size)]
    page = add_page(admin, "Hall", before)
    dismiss(admin, sightings(admin)[0])
    tab = admin.open_tab("/pages/{page}/edit")
    tab.type("Text", after)
    expect tab.count(css(".preview mark")) == 0
    tab.click("Save page")
    expect text_of(admin, page) == after.trim_end()
    expect admin.send(Server.copies.tally()) == Tally { coincidences: 1 }

    rewrite(admin, page, "Leave is 25.")
    expect admin.send(Server.copies.tally()) == Tally { outdated: 1, pages: 1 }
  })
}

test "a coincidence in a title lasts until the title is reworded" {
  play(() => {
    admin = signed_in("admin")
    change_value(admin, add_fact(admin, "Leave", "25"), "30")
    page = add_page(admin, "Room 25", "Book it.")
    dismiss(admin, sightings(admin)[0])
    rewrite(admin, page, "Book it a day ahead.")
    expect admin.send(Server.copies.tally()) == Tally { coincidences: 1 }
    retitle(admin, page, "Hall 25")
    expect by_date(admin) == (["25"], [])
  })
}

test "a coincidence outlasts an edit, a new value and a restart, and hides no other copy" {
  play(() => {
    admin = signed_in("admin")
    (fee, page) = (add_fact(admin, "Fee", "25"), add_page(admin, "Parking", "25 spaces"))
    dismiss(admin, sightings(admin)[0])
    rewrite(admin, page, "25 dollars\n25 spaces")
    change_value(admin, fee, "30")
    kill()
    start([])
    expect sightings(admin).map(it => it.after) == [" dollars"]
  })
}

test "a coincidence outlasts its spelling, but a copy can't be repaired without it" {
  play(() => {
    (owner, (wes, _)) = (signed_in("admin"), invited("wes", :writer))
    (manager, page) = add_dana(owner)
    versions = wes.send(Server.history.timeline(page))
    dismiss(wes, sightings(wes)[2])
    drop_spelling(owner, manager, "Dana Whitfield", "Dana")
    expect wes.send(Server.copies.tally()) == Tally { current: 2, pages: 1 }
    expect wes.send(Server.copies.list(:handbook, are_coincidences: true)).copies.is_empty()
    give_spelling(owner, manager, "Dana Whitfield", "Dana")
    expect wes.send(Server.copies.tally()) == Tally { current: 2, pages: 1, coincidences: 1 }

    seen = copy sightings(wes)[1]
    drop_spelling(owner, manager, "Dana Whitfield", "Ms Whitfield")
    expect repair(wes, seen) fails e and e.kind is :invalid
    expect text_of(wes, page) == about_dana and wes.send(Server.history.timeline(page)) == versions
  })
}

test "a coincidence outlasts changes of kind" {
  play(() => {
    admin = signed_in("admin")
    desk = add_fact(admin, "Desk", "(415) 555-0142")
    _ = add_page(admin, "Orders", "(415) 555-0142 or 4155550142")
    dismiss(admin, sightings(admin)[0])
    change_kind(admin, desk, :phone)
    expect admin.send(Server.copies.tally()) == Tally { current: 1, pages: 1, coincidences: 1 }
    dismiss(admin, sightings(admin)[0])
    change_kind(admin, desk, each(:text, :price))
    expect admin.send(Server.copies.tally()) == Tally { coincidences: 1 }
    change_kind(admin, desk, :phone)
    expect admin.send(Server.copies.tally()) == Tally { coincidences: 2 }
  })
}

// ## Several presses on one page

test "a writer's own repair doesn't stop their next press in the same sentence" with test_tabs {
  play(() => {
    admin = signed_in("admin")
    change_value(admin, add_fact(admin, "Fee", "$20"), "$25")
    page = add_page(admin, "Parking", "Cars pay $20, and vans $20.")
    tab = admin.open_tab("/finder")
    for _ in 0..2 {
      tab.click(css(".copies li:first-child button", text: "Use the fact"))
    }

    expect text_of(admin, page) == `Cars pay {{Fee}}, and vans {{Fee}}.`
  })
}

data Press { row: u8, is_repair: Bool, is_undone: Bool }

test "one press settles each copy, in any order" (presses: [Press; 4]) with test_tabs {
  set_time_limit(2m)
  play(() => {
    admin = signed_in("admin")
    change_value(admin, add_fact(admin, "Fee", "20"), "25")
    page = add_page(admin, "Parking", "# For 20\nPay 20, 25 or 20.\nJust 20\nJust 20")
    tab = admin.open_tab("/pages/{page}")
    var left = 6
    for press in presses {
      label = if press.is_repair { "Use the fact" } else { "Coincidence" }
      tab.click(css(".copies li:nth-child({Int(press.row) % left + 1}) button", text: label))
      if press.is_repair and press.is_undone { tab.click("Undo") } else { left -= 1 }
      expect tab.count(css(".quote")) == left
    }
  })
}

test "writers who repair one page at once lose nothing, and link no copy twice" {
  play(() => {
    writers = [signed_in("admin"), invited("ann", :writer).0, invited("bo", :writer).0]
    _ = add_fact(writers[0], "Fee", "25")
    page = add_page(writers[0], "Parking", "Cars: 25\nVans: 25")
    seen = sightings(writers[0])
    simulate(only: [], () => {
      replies =
        tasks.map_index(3, i => writers[i].post_call(Server.copies.link(Seen.of(seen[i % 2]))))
      expect replies.map(reply => reply.status() / 100).sorted() == [2, 2, 4]
    })

    expect text_of(writers[0], page).lines() == [`Cars: {{Fee}}`, `Vans: {{Fee}}`]
  })
}

// ## Presses that are refused

test "a reader can't list, repair or dismiss a copy" {
  play(() => {
    (admin, (bo, _)) = (signed_in("admin"), invited("bo"))
    _ = (add_fact(admin, "Fee", "25"), add_page(admin, "Parking", "Pay 25."))
    expect sightings(bo) fails e and e.kind is :forbidden
    expect repair(bo, sightings(admin)[0]) fails e and e.kind is :forbidden
    expect dismiss(bo, sightings(admin)[0]) fails e and e.kind is :forbidden
  })
}

test "a caller can't have part of a number linked by making a sighting up" {
  play(() => {
    admin = signed_in("admin")
    _ = (add_fact(admin, "Fee", "25"), add_page(admin, "Parking", "25 of 250"))
    forged = Sighting { ..sightings(admin)[0], start: 6, before: "25 of ", after: "0" }
    expect repair(admin, forged) fails e and e.kind is :invalid
  })
}

type Meanwhile = reworded | pushed_down | new_value | dismissed | fact_deleted | page_deleted

test "a repair from a screen that's out of date is refused" {
  play(() => {
    admin = signed_in("admin")
    (fee, page) = (add_fact(admin, "Fee", "25"), add_page(admin, "Costs", "# Parking\nPay 25."))
    seen = copy sightings(admin)[0]
    match Meanwhile.all[each(0..Meanwhile.all.size)] {
      :reworded => rewrite(admin, page, "# Parking\nBay 25.")
      :pushed_down => rewrite(admin, page, "# Lunch\nPay 25.\n# Parking\nPay 25.")
      :new_value => change_value(admin, fee, "30")
      :dismissed => dismiss(admin, seen)
      :fact_deleted => delete_fact(admin, fee)
      :page_deleted => delete_page(admin, page)
    }

    expect repair(admin, seen) fails e and e.kind is :invalid | :not_found
    expect admin.send(Server.contents.using(fee)).is_empty()
  })
}

test "a late repair doesn't land on another line that has the same words" {
  play(() => {
    admin = signed_in("admin")
    (_, page) = (add_fact(admin, "Fee", "25"), add_page(admin, "Hall", "Fee:\n25\nSeats:\n25"))
    seen = copy sightings(admin)[0]
    rewrite(admin, page, "Seats:\n25\nFee:\n25")
    expect repair(admin, seen) fails e and e.code == "changed_elsewhere"
    expect dismiss(admin, seen) fails e and e.code == "changed_elsewhere"
  })
}

test "a press is stopped if someone else has just changed the copy's words" with test_tabs {
  play(() => {
    admin = signed_in("admin")
    (_, page) = (add_fact(admin, "Fee", "25"), add_page(admin, "Parking", "Pay 25."))
    tab = invited("ann", :writer).0.open_tab("/finder")
    rewrite(admin, page, "Bay 25.")
    expect becomes_true(15s, () => tab.texts(css(".quote")) == ["Bay 25."])
    tab.click("Use the fact")
    expect text_of(admin, page) == "Bay 25."
  })
}

test "a writer whose repair is overtaken by an edit is told so" with test_tabs {
  play(() => {
    admin = signed_in("admin")
    (_, page) = (add_fact(admin, "Fee", "25"), add_page(admin, "Parking", "Pay 25."))
    tab = invited("ann", :writer).0.open_tab("/finder")
    tab.set_network(:late_request(2s))
    tab.click("Use the fact")
    rewrite(admin, page, "Pay 250.")
    message = "That copy has just been repaired, or its page or fact has been edited."
    expect becomes_true(15s, () => tab.is_visible(message))
    expect text_of(admin, page) == "Pay 250."
  })
}
