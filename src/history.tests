import calls { Edit }
import test_tabs { css }
import server/scenarios { TestClient, wait }
import ./account { signed_in }
import ./copies { by_date, dismiss, sightings }
import ./facts { add_fact, change_value, delete_fact }
import ./main { play }
import ./pages { Source, add_page, rewrite }
import ./people { invited }
import ./survey { Tally }

with scenarios

pub fn go_back(writer: TestClient, id: Str, revision: Int) {
  seen = Seen.of(writer.send(Server.pages.article(id)).edition)
  writer.send(Server.history.restore(seen, revision))
}

// Who saved each of a page's versions, with the newest first.
pub fn editors_of(writer: TestClient, page: Str) -> List<Text> {
  writer.send(Server.history.timeline(page)).versions.map(it => it.editor)
}

test "a writer sees what an edit changed, and restores the version before it" with test_tabs {
  play(() => {
    (admin, (ann, _)) = (signed_in("admin"), invited("ann", :writer))
    page = add_page(admin, "Parking", "The garage is free on Sundays.")
    rewrite(ann, page, "The garage is shut on Sundays.")
    tab = ann.open_tab("/pages/{page}")
    tab.click("History")
    expect tab.texts(css(".versions small")).map(it => Text(it.cut(',').0)) == ["ann", "Admin"]
    expect tab.has_text(css(".changes del"), "free") and tab.has_text(css(".changes ins"), "shut")
    tab.click("Version 1")
    tab.click("Restore this version")
    expect tab.texts(css(".prose p")) == ["The garage is free on Sundays."]
  })
}

test "Undo puts back the words that a repair replaced, unless someone has edited since"
    with test_tabs {
  play(() => {
    (admin, is_edited) = (signed_in("admin"), each(false, true))
    change_value(admin, add_fact(admin, "Fee", "20"), "25")
    page = add_page(admin, "Hall", "It has 20 chairs.")
    tab = invited("ann", :writer).0.open_tab("/finder")
    tab.click("Use the fact")
    if is_edited { rewrite(admin, page, "It has benches.") }
    wait(2s)
    tab.click("Undo")
    expect pages.text_of(admin, page)
      == if is_edited { "It has benches." } else { "It has 20 chairs." }
    expect tab.has_text(css("body"), "This page has been edited since.") == is_edited
  })
}

test "leaving while Undo is offered isn't taken for losing a change" with test_tabs {
  play(() => {
    admin = signed_in("admin")
    _ = (add_fact(admin, "Fee", "25"), add_page(admin, "Parking", "Pay 25."))
    tab = admin.open_tab("/finder")
    tab.click("Use the fact")
    expect tab.is_visible("Undo")
    tab.reload()
    expect not tab.has_text(css("body"), "may not have been saved")
  })
}

test "a reader can't see or restore an earlier version" {
  play(() => {
    (admin, (bo, _)) = (signed_in("admin"), invited("bo"))
    page = add_page(admin, "Door", "The code is 1234.")
    rewrite(admin, page, "Ask for the code.")
    expect bo.send(Server.history.timeline(page)) fails e and e.kind is :forbidden
    expect bo.send(Server.history.compare(page, 1)) fails e and e.kind is :forbidden
    expect go_back(bo, page, 1) fails e and e.kind is :forbidden
  })
}

test "a version whose fact has been deleted can be read, but not restored" {
  play(() => {
    admin = signed_in("admin")
    (fee, page) = (add_fact(admin, "Fee", "25"), add_page(admin, "Parking", `Pay {{Fee}}.`))
    rewrite(admin, page, "It's free.")
    delete_fact(admin, fee)
    expect admin.send(Server.history.compare(page, 1)).after.contains(`Pay {{a deleted fact}}.`)
    expect go_back(admin, page, 1) fails e and e.message.contains("a fact that's been deleted")
  })
}

test "restoring keeps a newer coincidence on a line that it doesn't change" {
  play(() => {
    admin = signed_in("admin")
    (_, page) = (add_fact(admin, "Fee", "25"), add_page(admin, "Hall", "25 chairs"))
    rewrite(admin, page, "25 chairs\nA piano")
    dismiss(admin, sightings(admin)[0])
    go_back(admin, page, 1)
    expect sightings(admin).is_empty()
  })
}

test "restoring brings back a version's chapter and its coincidence" with test_tabs {
  play(() => {
    admin = signed_in("admin")
    change_value(admin, add_fact(admin, "Leave", "25"), "30")
    page = add_page(admin, "Hall", "It seats 25.", chapter: "Rooms")
    dismiss(admin, sightings(admin)[0])
    seen = admin.send(Server.pages.source(page))
    moved = Source { ..seen, chapter: "Leave", text: "Leave is 25." }
    _ = admin.send(Server.pages.update(page, Edit.of(seen, moved)))
    expect by_date(admin) == (["25"], [])

    tab = admin.open_tab("/pages/{page}")
    tab.click("History")
    expect tab.has_text(css(".changes"), "Chapter: Rooms")
      and tab.texts(css(".changes del"))[0] == "Rooms"
      and tab.texts(css(".changes ins"))[0] == "Leave"

    tab.click("Version 1")
    tab.click("Restore this version")
    restored = admin.send(Server.pages.article(page))
    expect restored.edition.revision == 3 and restored.chapter == "Rooms"
    expect admin.send(Server.copies.tally()) == Tally { coincidences: 1 }
  })
}

test "100 earlier versions are kept, and a save that changes nothing isn't one" {
  play(() => {
    admin = signed_in("admin")
    page = add_page(admin, "Count", "1")
    for number in 1..=103 { rewrite(admin, page, "{number}") }
    versions = admin.send(Server.history.timeline(page)).versions
    expect versions.size == 101 and versions[0].revision == 103 and versions[100].revision == 3
  })
}
