import test_tabs { css }
import server/scenarios
import ./account { signed_in }
import ./main { play }
import ./people { invited }
import ./contents

test "an admin loads the sample, but only once, and a writer can't" with scenarios, test_tabs {
  play(() => {
    (admin, (ann, _)) = (signed_in("admin"), invited("ann", :writer))
    expect not ann.open_tab("/").is_visible("Load a sample handbook")
    expect ann.send(Server.sample.load()) fails e and e.kind is :forbidden

    tab = admin.open_tab("/")
    tab.click("Load a sample handbook")
    expect tab.count(css(".shelf a")) == 6
    expect admin.send(Server.contents.shelves(`{{`)).is_empty()
    expect admin.send(Server.sample.load()) fails e and e.kind is :invalid
    tab.visit("/finder")
    expect tab.texts(css(".stats dd")) == ["4", "4", "6", "0"]
  })
}
