import tasks
import test_tabs { css }
import server/scenarios { TestClient, becomes_true, wait }
import ./account { signed_in }
import ./copies { repair, sightings }
import ./facts { add_fact, change_value, delete_fact, rename_fact }
import ./main { play }
import ./people { invited }
import ./contents

with scenarios

pub fn add_page(writer: TestClient, title: Title, text: Str, chapter: Chapter = "Office") -> Text {
  writer.send(Server.pages.add(Source { title, chapter, text }))
}

pub fn rewrite(writer: TestClient, id: Str, text: Str) {
  seen = writer.send(Server.pages.source(id))
  _ = writer.send(Server.pages.update(id, Edit.of(seen, Source { ..seen, text })))
}

pub fn retitle(writer: TestClient, id: Str, title: Title) {
  seen = writer.send(Server.pages.source(id))
  _ = writer.send(Server.pages.update(id, Edit.of(seen, Source { ..seen, title })))
}

pub fn text_of(writer: TestClient, id: Str) -> Text {
  writer.send(Server.pages.source(id)).text.trim_end()
}

pub fn delete_page(writer: TestClient, id: Str) {
  writer.send(Server.pages.delete(Seen.of(writer.send(Server.pages.article(id)).edition)))
}

test "a page follows a fact that's renamed, even if another fact takes the old name" {
  play(() => {
    admin = signed_in("admin")
    fee = add_fact(admin, "Fee", "25")
    page = add_page(admin, "Parking", `Pay {{fee}}.`)
    rename_fact(admin, fee, "Parking fee")
    _ = add_fact(admin, "Fee", "99")
    expect text_of(admin, page) == `Pay {{Parking fee}}.`
  })
}

test "a page is refused if it names an unknown fact, or is too long" {
  play(() => {
    admin = signed_in("admin")
    expect add_page(admin, "Parking", `Pay {{Toll}}.`) fails e and e.message.contains("“Toll”")
    expect add_page(admin, "é".repeat(201), "") fails e and e.field == "title"
    page = add_page(admin, "Parking", "é".repeat(20_000))
    expect rewrite(admin, page, "é".repeat(20_001)) fails e and e.message.contains("20,000")
  })
}

test "a repair can take a page past its limit, and the next edit has to shorten it" {
  play(() => {
    admin = signed_in("admin")
    (_, page) =
      (add_fact(admin, "Leave", "25"), add_page(admin, "Long", "a".repeat(19_997) + " 25"))
    repair(admin, sightings(admin)[0])
    expect text_of(admin, page).char_count() == 20_007
    expect retitle(admin, page, "Longer") fails e
      and e.message == "A page can have up to 20,000 characters. Split this one in two."

    shortened = "a".repeat(19_990) + ` {{Leave}}`
    rewrite(admin, page, shortened)
    expect text_of(admin, page) == shortened
  })
}

test "a fact can't be deleted until no page uses it" {
  play(() => {
    admin = signed_in("admin")
    fee = add_fact(admin, "Fee", "25")
    parking = add_page(admin, "Parking", `{{Fee}} or {{Fee}}`)
    visitors = add_page(admin, "Visitors", `# {{Fee}}`)
    expect delete_fact(admin, fee) fails e and e.message.contains("2 pages")
    rewrite(admin, parking, "It was 25.")
    expect delete_fact(admin, fee) fails e and e.message.contains("1 page")
    delete_page(admin, visitors)
    delete_fact(admin, fee)
  })
}

test "if a fact is deleted just as a page begins to use it, only one of those happens" {
  play(() => {
    (admin, (ann, _)) = (signed_in("admin"), invited("ann", :writer))
    fee = admin.send(Server.facts.sheet(add_fact(admin, "Fee", "25"))).fact
    parking = Source { title: "Parking", chapter: "Office", text: `{{Fee}}` }
    simulate(only: [], () => {
      replies = tasks.map_index(2, i => match i {
        0 => admin.post_call(Server.facts.delete(Seen.of(fee)))
        else => ann.post_call(Server.pages.add(parking))
      })

      expect replies.map(reply => reply.status() / 100).sorted() == [2, 4]
    })
  })
}

test "a reader can read a page, but not add, edit or delete one" {
  play(() => {
    (admin, (bo, _)) = (signed_in("admin"), invited("bo"))
    page = add_page(admin, "Parking", "It's free.")
    seen = admin.send(Server.pages.source(page))
    expect bo.send(Server.pages.article(page)).title == "Parking"
    expect add_page(bo, "Mine", "") fails e and e.kind is :forbidden
    expect bo.send(Server.pages.update(page, Edit.of(seen, Source { ..seen, text: "" }))) fails e
      and e.kind is :forbidden
    expect delete_page(bo, page) fails e and e.kind is :forbidden
  })
}

test "a page isn't overwritten or deleted by someone who hasn't seen its last edit" {
  play(() => {
    (admin, (ann, _)) = (signed_in("admin"), invited("ann", :writer))
    page = add_page(admin, "Parking", "It's free.")
    (seen, edition) =
      (ann.send(Server.pages.source(page)), ann.send(Server.pages.article(page)).edition)
    rewrite(admin, page, "It costs money.")
    expect ann.send(Server.pages.update(page, Edit.of(seen, Source { ..seen, text: "" }))) fails e
      and e.code == "changed_elsewhere"
    expect ann.send(Server.pages.delete(Seen.of(edition))) fails e and e.code == "changed_elsewhere"
  })
}

// ## Through the page

test "a reader who has a page open sees a fact's new value without reloading" with test_tabs {
  play(() => {
    admin = signed_in("admin")
    (fee, _) = (add_fact(admin, "Fee", "$25"), add_fact(admin, "Manager", "Ann"))
    page = add_page(admin, "Parking", `Pay {{Fee}} to {{Manager}}.`)
    tab = invited("bo").0.open_tab("/pages/{page}")
    expect tab.texts(css(".prose p")) == ["Pay $25 to Ann."] and not tab.is_visible("Delete")
    change_value(admin, fee, "$30")
    expect becomes_true(15s, () => tab.texts(css(".prose p")) == ["Pay $30 to Ann."])
  })
}

test "a title that's moved into the text is still shown" with test_tabs {
  play(() => {
    admin = signed_in("admin")
    page = add_page(admin, "Lock the door", "")
    seen = admin.send(Server.pages.source(page))
    moved = Source { ..seen, title: "Leaving", text: "Lock the door" }
    _ = admin.send(Server.pages.update(page, Edit.of(seen, moved)))
    expect admin.open_tab("/pages/{page}").texts(css(".prose p")) == ["Lock the door"]
  })
}

test "a page lists each fact that it uses once, with its owner" with test_tabs {
  play(() => {
    (admin, (bo, bo_id)) = (signed_in("admin"), invited("bo"))
    _ = (add_fact(admin, "Fee", "$25"), add_fact(admin, "Desk", "100", owner: bo_id))
    _ = add_fact(admin, "Unused", "7")
    tab = bo.open_tab("/pages/{add_page(admin, "Parking", `{{Desk}}, {{Fee}}, {{Desk}}, 7`)}")
    expect tab.texts(css(".facts-used small, .facts-used a"))
      == ["Owned by bo", "100", "Owned by Admin", "$25"]
  })
}

test "a value is shown as it is, even if it looks like a marker or a reference" with test_tabs {
  play(() => {
    admin = signed_in("admin")
    _ = add_fact(admin, "Code", `# {{Code}} <b>`)
    tab = admin.open_tab("/pages/{add_page(admin, "Door", `{{Code}}`)}")
    expect tab.texts(css(".prose p")) == [`# {{Code}} <b>`]
  })
}

test "a page has headings, lists and callouts, and a writer can delete it" with test_tabs {
  play(() => {
    admin = signed_in("admin")
    page = add_page(admin, "Fire", "# Exits\n- North\n- South\n1. Leave\n2. Wait\n> Walk.")
    tab = admin.open_tab("/pages/{page}")
    expect tab.texts(css(".prose h2, .prose blockquote")) == ["Exits", "Walk."]
    expect tab.texts(css(".prose ul li")) == ["North", "South"]
    expect tab.texts(css(".prose ol li")) == ["Leave", "Wait"] and tab.count(css(".prose ol")) == 1
    tab.click("Delete")
    tab.click("Delete page")
    expect tab.is_visible("Nobody has written a page yet.")
  })
}

test "a line that begins with a number is shown with that number" with test_tabs {
  play(() => {
    admin = signed_in("admin")
    tab = admin.open_tab("/pages/{add_page(admin, "Closed", "24. December\n31. December")}")
    expect tab.attribute(css(".prose ol:last-child"), "start") == "31"
  })
}

test "a writer drops facts into a new page, by typing @ and with the button" with test_tabs {
  play(() => {
    (ann, _) = invited("ann", :writer)
    _ = (add_fact(ann, "Manager", "Zoë"), add_fact(ann, "Parking fee", "$25"))
    tab = ann.open_tab("/")
    tab.click("New page")
    tab.type("Title", "Parking")
    tab.type("Chapter", "Travel")
    tab.type("Text", "Café parking is @park")
    tab.press_in("Text", "enter")
    expect tab.value("Text") == `Café parking is {{Parking fee}}`

    tab.type("Text", "{tab.value("Text")}, says ")
    tab.click("Insert a fact")
    tab.type("Find a fact", "nobody")
    tab.press_in("Find a fact", "enter")
    expect tab.address() == "/pages/new"
    tab.type("Find a fact", "zoe")
    tab.press_in("Find a fact", "enter")
    expect tab.texts(css(".preview .prose p")) == ["Café parking is $25, says Zoë"]
    tab.click("Save page")
    expect tab.texts(css("article .fact")) == ["$25", "Zoë"]
    tab.visit("/pages/new")
    expect tab.value("Text") == ""
  })
}

test "a fact goes in at the caret, and the text after it stays" with test_tabs {
  play(() => {
    admin = signed_in("admin")
    _ = add_fact(admin, "Fee", "25")
    tab = admin.open_tab("/pages/new")
    tab.type("Text", "Café .")
    for key in ["left", "@", "enter"] { tab.press(key) }
    expect tab.value("Text") == `Café {{Fee}}.`
    tab.click("Insert a fact")
    tab.press("enter")
    expect tab.value("Text") == `Café {{Fee}}{{Fee}}.` and tab.is_focused("Text")
  })
}

test "a reader isn't offered a writer's screens, and is told why if they go to one" with test_tabs {
  play(() => {
    tab = invited("bo").0.open_tab("/")
    expect tab.texts(css("nav a")) == ["Pages", "Facts"] and not tab.is_visible("New page")
    tab.click("Facts")
    expect not tab.is_visible("New fact")
    tab.visit(each("/pages/new", "/finder"))
    expect tab.is_visible("Only a writer can do that. An admin can make you one.")
  })
}

test "a misspelled fact is pointed out, and what was typed stays, even after a reload"
    with test_tabs {
  play(() => {
    admin = signed_in("admin")
    tab = admin.open_tab("/pages/{add_page(admin, "Parking", "It's free.")}")
    tab.click("Edit")
    tab.type("Text", `It's {{Fea}}.`)
    expect tab.is_visible("There's no fact called “Fea”.")
    tab.click("Save page")
    expect tab.is_visible("There's no fact called “Fea”. It may have been renamed or deleted.")
    tab.reload()
    expect tab.value("Text") == `It's {{Fea}}.`
    tab.click("Cancel")
    expect tab.texts(css(".prose p")) == ["It's free."]
  })
}

test "the second of two writers is asked before their text replaces the first's" with test_tabs {
  play(() => {
    (admin, (ann, _)) = (signed_in("admin"), invited("ann", :writer))
    page = add_page(admin, "Parking", "It's free.")
    tab = ann.open_tab("/pages/{page}/edit")
    tab.type("Text", "It's cheap.")
    rewrite(admin, page, "It's full.")
    tab.click("Save page")
    expect text_of(admin, page) == "It's full."
    tab.click("Keep mine")
    tab.click("Save page")
    expect text_of(admin, page) == "It's cheap."
  })
}

test "a new page is added once, whatever the network does" with test_tabs {
  play(() => {
    admin = signed_in("admin")
    tab = admin.open_tab("/pages/new")
    tab.type("Title", "Parking")
    tab.type("Chapter", "Travel")
    tab.set_network(each(:lost_request(1), :lost_reply(1)))
    tab.click("Save page")
    wait(45s)
    expect admin.send(Server.contents.shelves(""))[0].entries.size == 1
    expect tab.is_visible("This page is still blank.")
  })
}
