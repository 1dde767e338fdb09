import test_tabs { css }
import server/scenarios { wait }
import ./account { signed_in }
import ./facts { add_fact, change_value }
import ./main { play }
import ./pages { add_page }

with scenarios

test "the contents are in order by chapter and title, and each page shows its opening"
    with test_tabs {
  play(() => {
    admin = signed_in("admin")
    tab = admin.open_tab("/")
    expect tab.is_visible("Nobody has written a page yet.")
    _ = add_page(admin, "Trains", "# Tickets\n\nBook early.\nKeep the stub.", chapter: "travel")
    _ = add_page(admin, "Keys", "Ask Ann.", chapter: "Building")
    _ = add_page(admin, "Hotels", "- Stay central.", chapter: "Travel")
    tab.reload()
    expect tab.texts(css(".shelf h2, .shelf a"))
      == ["Building", "Keys", "Travel", "Hotels", "Trains"]
    expect tab.texts(css(".shelf p")) == ["Ask Ann.", "Stay central.", "Book early."]
  })
}

test "a search needs all of its words, and finds a fact's present value" with test_tabs {
  play(() => {
    admin = signed_in("admin")
    manager = add_fact(admin, "Manager", "Ann")
    _ = add_page(admin, "Keys", "Don't lose them.\n" + `Ask {{Manager}}.`)
    _ = add_page(admin, "Lunch", "Zoë cooks.")
    change_value(admin, manager, "Zoë")
    tab = admin.open_tab("/")
    tab.type("Search", "zoe KEYS")
    wait(1s)
    expect tab.texts(css(".shelf a, .shelf p")) == ["Keys", "Ask Zoë."]
    tab.type("Search", "Ann")
    wait(1s)
    expect tab.is_visible("No page mentions “Ann”.")
  })
}

test "a fact's screen lists the pages that use it, and doesn't offer to delete it" with test_tabs {
  play(() => {
    admin = signed_in("admin")
    _ = add_fact(admin, "Fee", "25")
    _ = add_page(admin, "Visitors", "Sign in.\n" + `Pay {{Fee}}, just {{Fee}}.`)
    _ = add_page(admin, "Chairs", "There are 25.")
    _ = add_page(admin, "Parking", `It's {{Fee}}.`)
    tab = admin.open_tab("/facts")
    expect tab.texts(css("tbody td"))[..4] == ["Fee", "25", "Admin", "2"]
    tab.click("Fee")
    expect tab.texts(css(".uses a, .uses small"))
      == ["Parking", "It's 25.", "Visitors", "Pay 25, just 25."]
    expect tab.is_disabled("Delete")
  })
}
