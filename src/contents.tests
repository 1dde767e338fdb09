import test_tabs { css }
import server/scenarios { becomes_true, wait }
import ./account { signed_in }
import ./copies { sightings }
import ./facts { add_fact, change_value }
import ./main { play }
import ./pages { add_page, text_of }

with scenarios

test "the contents are in order by chapter and title, and each page shows its opening"
    with test_tabs {
  play(() => {
    admin = signed_in("admin")
    tab = admin.open_tab("/")
    expect tab.is_visible("Nobody has written a page yet.")
    _ = add_page(admin, "Trains", "# Tickets\n\nBook early.\nKeep the stub.", chapter: "travel")
    _ = add_page(admin, "Keys", "Ask Ann.", chapter: "Building")
    _ = add_page(admin, "Hotels", "- Stay central.", chapter: "Travel")
    tab.reload()
    expect tab.texts(css(".shelf h2, .shelf a"))
      == ["Building", "Keys", "Travel", "Hotels", "Trains"]
    expect tab.texts(css(".shelf p")) == ["Ask Ann.", "Stay central.", "Book early."]
  })
}

test "a search needs all of its words, and finds a fact's present value" with test_tabs {
  play(() => {
    admin = signed_in("admin")
    manager = add_fact(admin, "Manager", "Ann")
    _ = add_page(admin, "Keys", "Don't lose them.\n" + `Ask {{Manager}}.`)
    _ = add_page(admin, "Lunch", "Zoë cooks.")
    change_value(admin, manager, "Zoë")
    tab = admin.open_tab("/")
    tab.type("Search", "zoe KEYS")
    wait(1s)
    expect tab.texts(css(".shelf a, .shelf p")) == ["Keys", "Ask Zoë."]
    tab.type("Search", "Ann")
    wait(1s)
    expect tab.is_visible("No page mentions “Ann”.")
  })
}

test "a search reads a chapter's name, and the finder doesn't" {
  play(() => {
    admin = signed_in("admin")
    _ = add_fact(admin, "Fee", "25")
    _ = add_page(admin, "Keys", "Ask Ann.", chapter: "Floor 25")
    _ = add_page(admin, "Lunch", "Ask Ann.", chapter: "Food")
    shelves = admin.send(Server.contents.shelves("floor ann"))
    expect shelves.flat_map(shelf => shelf.entries.map(it => copy it.title)) == ["Keys"]
    expect sightings(admin).is_empty()
  })
}

test "a fact's screen lists the pages that use it, and doesn't offer to delete it" with test_tabs {
  play(() => {
    admin = signed_in("admin")
    _ = add_fact(admin, "Fee", "25")
    _ = add_page(admin, "Visitors", "Sign in.\n" + `Pay {{Fee}}, just {{Fee}}.`)
    _ = add_page(admin, "Chairs", "There are 25.")
    _ = add_page(admin, "Parking", `It's {{Fee}}.`)
    tab = admin.open_tab("/facts")
    expect tab.texts(css("tbody td"))[..4] == ["Fee", "25", "Admin", "2"]
    tab.click("Fee")
    expect tab.texts(css(".uses a, .uses small"))
      == ["Parking", "It's 25.", "Visitors", "Pay 25, just 25."]
    expect tab.is_disabled("Delete")
  })
}

test "a list goes on after the page that it's given, whether or not it's a search" {
  play(() => {
    admin = signed_in("admin")
    titles: List<Text> = ["Trains", "Keys", "Hotels"]
    ids = titles.map(title => add_page(admin, title, "Ask Ann."))
    rest = admin.send(Server.contents.shelves(each("", "ann"), ids[0]))
    expect rest[0].entries.map(it => it.title) == ["Hotels", "Keys"]
  })
}

test "the home screen goes back from a later part, by its button or by a search" with test_tabs {
  play(() => {
    admin = signed_in("admin")
    titles: List<Text> = ["Trains", "Keys", "Hotels"]
    ids = titles.map(title => add_page(admin, title, "Ask Ann."))
    tab = admin.open_tab("/?after={ids[0]}")
    expect tab.texts(css(".shelf a")) == ["Hotels", "Keys"] and tab.is_disabled("Next part")
    if each(true, false) { tab.click("First part") } else { tab.type("Search", "ann") }
    wait(1s)
    expect tab.texts(css(".shelf a")) == ["Hotels", "Keys", "Trains"]
    expect not tab.is_visible("First part") and not tab.is_visible("Next part")
  })
}

test "a list cuts a title that its references make very long, and its own page doesn't" {
  play(() => {
    admin = signed_in("admin")
    _ = add_fact(admin, "a", "é".repeat(200))
    page = add_page(admin, `{{a}}`.repeat(3), " \n" + `{{a}}`)
    entry = copy admin.send(Server.contents.shelves(""))[0].entries[0]
    expect entry.title == "é".repeat(500) + "…" and entry.excerpt == "é".repeat(139) + "…"
    expect admin.send(Server.pages.article(page)).title == "é".repeat(600)
  })
}

test "a handbook that's too large to search says so, and can still be read and changed"
    with test_tabs {
  set_time_limit(3m)
  play(() => {
    admin = signed_in("admin")
    long = add_fact(admin, "a", "\u{10400}".repeat(200))
    for n in 0..38 { _ = add_page(admin, "Long {n}", `{{a}}`.repeat(4000)) }
    keys = add_page(admin, "Keys", "Ask Ann.")
    message = "This handbook is too large to search. Its pages can still be read and edited."

    tab = admin.open_tab("/")
    expect tab.count(css(".shelf a")) == 39
    tab.type("Search", "Ann")
    wait(1s)
    expect tab.is_visible(message)
    tab.click("Keys")
    tab.click("Edit")
    tab.type("Text", "Ask Bo.")
    tab.click("Save page")
    expect tab.texts(css(".prose p")) == ["Ask Bo."]
    tab.click("Finder")
    expect tab.is_visible(message)
    tab.visit("/facts/{long}")
    expect tab.is_visible(message) and tab.count(css(".uses li")) == 38

    change_value(admin, long, "Bo")
    expect becomes_true(60s, () => tab.texts(css(".quote")) == ["Ask Bo."])
    expect not tab.is_visible(message) and text_of(admin, keys) == "Ask Bo."
  })
}

test "a page and a value are saved at once while the finder is still searching" with test_tabs {
  play(() => {
    admin = signed_in("admin")
    (fee, page) = (add_fact(admin, "Fee", "25"), add_page(admin, "Parking", "Pay 25."))
    tab = admin.open_tab("/account")
    if each(true, false) {
      tab.set_network(:late_request(5s), only: "copies/tally")
      tab.visit("/pages/{page}/edit")
      tab.type("Text", "Pay 25 or 25.")
      tab.click("Save page")
      expect text_of(admin, page) == "Pay 25 or 25."
      wait(10s)
      expect tab.texts(css("nav .count")) == ["2"]
    } else {
      tab.set_network(:late_request(5s), only: "copies/list")
      tab.visit("/facts/{fee}")
      tab.click("Change value")
      tab.type("New value", "30")
      tab.click("Save")
      expect admin.send(Server.facts.sheet(fee)).value == "30"
      wait(10s)
      expect tab.texts(css(".where .badge")) == ["Now 30"]
    }
  })
}
