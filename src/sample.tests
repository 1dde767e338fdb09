import test_tabs { css }
import server/scenarios
import ./account { signed_in }
import ./main { play }
import ./people { invited }
import ./contents

test "an admin loads the sample, but only once, and a writer can't" with scenarios, test_tabs {
  play(() => {
    (admin, (ann, _)) = (signed_in("admin"), invited("ann", :writer))
    expect not ann.open_tab("/").is_visible("Load a sample handbook")
    expect ann.send(Server.sample.load()) fails e and e.kind is :forbidden

    tab = admin.open_tab("/")
    tab.click("Load a sample handbook")
    expect tab.count(css(".shelf a")) == 6
    expect admin.send(Server.contents.shelves(`{{`)).is_empty()
    expect admin.send(Server.sample.load()) fails e and e.kind is :invalid
    tab.visit("/finder")
    expect tab.texts(css(".stats dd")) == ["6", "5", "6", "0"]
    expect tab.texts(css("mark.outdated")).sorted()
      == ["$10", "45 dollars", "555 0177", "555.0100", "Dana Whitfield", "Ms Whitfield"]
    expect tab.texts(css(".where .badge:not(.danger)")) == ["Will read $12", "Will read Priya Nair"]
  })
}

test "README.md's example runs as shown" with scenarios, test_tabs {
  play(() => {
    tab = signed_in("admin").open_tab("/")
    tab.click("Load a sample handbook")
    tab.click("Your first day")
    expect tab.has_text(css(".prose"), "Call the front desk on 555.0100.")

    tab.click("Facts")
    tab.click("Front desk number")
    expect tab.texts(css(".quote mark.outdated")) == ["555 0177", "555.0100"]
    expect tab.texts(css(".quote mark:not(.outdated)")) == ["555-0142"]
    tab.click("Repair 2 out of date")
    expect tab.is_visible("Repaired 2 copies on 2 pages.")

    tab.click("Change value")
    tab.type("New value", "555-0199")
    tab.click("Save")
    tab.click("Your first day")
    expect tab.has_text(css(".prose"), "Call the front desk on 555-0199.")

    tab.click("Pages")
    tab.click("Time off")
    expect tab.texts(css(".prose mark.outdated")) == ["555-0142"]
    tab.click("Use the fact")
    expect tab.has_text(css(".prose"), "call 555-0199 and the front desk")
  })
}

test "whatever has a tooltip can take the keyboard's focus" with scenarios, test_tabs {
  play(() => {
    admin = signed_in("admin")
    admin.send(Server.sample.load())
    page = copy admin.send(Server.contents.shelves(""))[0].entries[0].id
    tab = admin.open_tab("/")
    paths: List<Text> = ["/", "/facts", "/finder", "/people", "/pages/{page}", "/pages/{page}/edit"]
    for path in paths {
      tab.visit(path)
      expect tab.count(css("[data-tip]:not(a):not(button):not([tabindex='0'])")) == 0
    }
  })
}
