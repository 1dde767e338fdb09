import tasks
import test_tabs { css }
import server/scenarios { TestClient, becomes_true }
import ./account { signed_in }
import ./facts { add_fact, change_value, delete_fact, rename_fact }
import ./main { play }
import ./people { invited }

with scenarios

pub fn add_page(writer: TestClient, title: Title, text: Str, chapter: Chapter = "Office") -> Text {
  writer.send(Server.pages.add(Source { title, chapter, text }))
}

pub fn rewrite(writer: TestClient, id: Str, text: Str) {
  seen = writer.send(Server.pages.source(id))
  _ = writer.send(Server.pages.update(id, Edit.of(seen, Source { ..seen, text })))
}

pub fn text_of(writer: TestClient, id: Str) -> Text {
  writer.send(Server.pages.source(id)).text.trim_end()
}

pub fn delete_page(writer: TestClient, id: Str) {
  writer.send(Server.pages.delete(Seen.of(writer.send(Server.pages.article(id)).edition)))
}

test "a page follows a fact that's renamed, even if another fact takes the old name" {
  play(() => {
    admin = signed_in("admin")
    fee = add_fact(admin, "Fee", "25")
    page = add_page(admin, "Parking", `Pay {{fee}}.`)
    rename_fact(admin, fee, "Parking fee")
    _ = add_fact(admin, "Fee", "99")
    expect text_of(admin, page) == `Pay {{Parking fee}}.`
  })
}

test "a page is refused if it names an unknown fact, or is too long" {
  play(() => {
    admin = signed_in("admin")
    expect add_page(admin, "Parking", `Pay {{Toll}}.`) fails e and e.message.contains("“Toll”")
    page = add_page(admin, "Parking", "é".repeat(20_000))
    expect rewrite(admin, page, "é".repeat(20_001)) fails e and e.message.contains("20,000")
  })
}

test "a fact can't be deleted until no page uses it" {
  play(() => {
    admin = signed_in("admin")
    fee = add_fact(admin, "Fee", "25")
    parking = add_page(admin, "Parking", `{{Fee}} or {{Fee}}`)
    visitors = add_page(admin, "Visitors", `# {{Fee}}`)
    expect delete_fact(admin, fee) fails e and e.message.contains("2 pages")
    rewrite(admin, parking, "It was 25.")
    expect delete_fact(admin, fee) fails e and e.message.contains("1 page")
    delete_page(admin, visitors)
    delete_fact(admin, fee)
  })
}

test "if a fact is deleted just as a page begins to use it, only one of those happens" {
  play(() => {
    (admin, (ann, _)) = (signed_in("admin"), invited("ann", :writer))
    fee = admin.send(Server.facts.sheet(add_fact(admin, "Fee", "25"))).fact
    parking = Source { title: "Parking", chapter: "Office", text: `{{Fee}}` }
    simulate(only: [], () => {
      replies = tasks.map_index(2, i => match i {
        0 => admin.post_call(Server.facts.delete(Seen.of(fee)))
        else => ann.post_call(Server.pages.add(parking))
      })

      expect replies.map(reply => reply.status() / 100).sorted() == [2, 4]
    })
  })
}

test "a reader can read a page, but not add, edit or delete one" {
  play(() => {
    (admin, (bo, _)) = (signed_in("admin"), invited("bo"))
    page = add_page(admin, "Parking", "It's free.")
    seen = admin.send(Server.pages.source(page))
    expect bo.send(Server.pages.article(page)).title == "Parking"
    expect add_page(bo, "Mine", "") fails e and e.kind is :forbidden
    expect bo.send(Server.pages.update(page, Edit.of(seen, Source { ..seen, text: "" }))) fails e
      and e.kind is :forbidden
    expect delete_page(bo, page) fails e and e.kind is :forbidden
  })
}

test "a page isn't overwritten or deleted by someone who hasn't seen its last edit" {
  play(() => {
    (admin, (ann, _)) = (signed_in("admin"), invited("ann", :writer))
    page = add_page(admin, "Parking", "It's free.")
    (seen, edition) =
      (ann.send(Server.pages.source(page)), ann.send(Server.pages.article(page)).edition)
    rewrite(admin, page, "It costs money.")
    expect ann.send(Server.pages.update(page, Edit.of(seen, Source { ..seen, text: "" }))) fails e
      and e.code == "changed_elsewhere"
    expect ann.send(Server.pages.delete(Seen.of(edition))) fails e and e.code == "changed_elsewhere"
  })
}

// ## Through the page

test "a reader who has a page open sees a fact's new value without reloading" with test_tabs {
  play(() => {
    admin = signed_in("admin")
    (fee, _) = (add_fact(admin, "Fee", "$25"), add_fact(admin, "Manager", "Ann"))
    page = add_page(admin, "Parking", `Pay {{Fee}} to {{Manager}}.`)
    tab = invited("bo").0.open_tab("/pages/{page}")
    expect tab.texts(css(".prose p")) == ["Pay $25 to Ann."] and not tab.is_visible("Delete")
    change_value(admin, fee, "$30")
    expect becomes_true(15s, () => tab.texts(css(".prose p")) == ["Pay $30 to Ann."])
  })
}

test "a value is shown as it is, even if it looks like a marker or a reference" with test_tabs {
  play(() => {
    admin = signed_in("admin")
    _ = add_fact(admin, "Code", `# {{Code}} <b>`)
    tab = admin.open_tab("/pages/{add_page(admin, "Door", `{{Code}}`)}")
    expect tab.texts(css(".prose p")) == [`# {{Code}} <b>`]
  })
}

test "a page has headings, lists and callouts, and a writer can delete it" with test_tabs {
  play(() => {
    admin = signed_in("admin")
    page = add_page(admin, "Fire", "# Exits\n- North\n- South\n1. Leave\n2. Wait\n> Walk.")
    tab = admin.open_tab("/pages/{page}")
    expect tab.texts(css(".prose h2, .prose blockquote")) == ["Exits", "Walk."]
    expect tab.texts(css(".prose ul li")) == ["North", "South"]
    expect tab.texts(css(".prose ol li")) == ["Leave", "Wait"] and tab.count(css(".prose ol")) == 1
    tab.click("Delete")
    tab.click("Delete page")
    expect tab.is_visible("Nobody has written a page yet.")
  })
}
