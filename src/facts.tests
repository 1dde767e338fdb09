import tasks
import test_tabs { css }
import server/scenarios { TestClient, anonymous, kill, start, wait }
import ./account { signed_in }
import ./main { play }
import ./pages { add_page }
import ./people { id_of, invited }

with scenarios

// Adds a fact, which is the writer's own unless another owner is named, and returns its id.
pub fn add_fact(writer: TestClient, name: FactName, value: FactValue, owner: Text? = none) -> Text {
  owner_id = owner else writer.send(Server.account.me()).id
  writer.send(Server.facts.add(Details { name, note: "", owner_id }, value))
}

pub fn change_value(person: TestClient, id: Str, value: FactValue) {
  _ = person.send(Server.facts.set_value(id, Edit.of(sheet_of(person, id).value, value)))
}

pub fn rename_fact(person: TestClient, id: Str, name: FactName) {
  seen = sheet_of(person, id).details
  _ = person.send(Server.facts.set_details(id, Edit.of(seen, Details { ..seen, name })))
}

pub fn hand_over(person: TestClient, id: Str, owner_id: Str) {
  seen = sheet_of(person, id).details
  _ = person.send(Server.facts.set_details(id, Edit.of(seen, Details { ..seen, owner_id })))
}

pub fn add_earlier(person: TestClient, id: Str, value: FactValue) {
  person.send(Server.facts.add_earlier_value(id, value))
}

pub fn give_spelling(person: TestClient, id: Str, value: Str, spelling: FactValue) {
  person.send(Server.facts.add_spelling(id, value, spelling))
}

pub fn drop_spelling(person: TestClient, id: Str, value: Str, spelling: Str) {
  person.send(Server.facts.remove_spelling(id, value, spelling))
}

pub fn change_kind(person: TestClient, id: Str, kind: Kind) {
  seen = sheet_of(person, id).details
  _ = person.send(Server.facts.set_details(id, Edit.of(seen, Details { ..seen, kind })))
}

pub fn delete_fact(person: TestClient, id: Str) {
  person.send(Server.facts.delete(Seen.of(sheet_of(person, id).fact)))
}

fn sheet_of(person: TestClient, id: Str) -> FactSheet { person.send(Server.facts.sheet(id)) }

test "a new handbook has no facts, and a visitor can't ask for them" {
  play(() => {
    expect signed_in("admin").send(Server.facts.list()).is_empty()
    expect anonymous().send(Server.facts.list()) fails e and e.kind is :signed_out
  })
}

test "a fact's owner and an admin can change it, and the writer who added it can't" {
  play(() => {
    ((ann, ann_id), (bo, bo_id)) = (invited("ann", :writer), invited("bo"))
    fee = add_fact(ann, "Fee", "25", owner: bo_id)
    refusal = "Only this fact's owner, bo, or an admin can change it."
    expect change_value(ann, fee, "1") fails e and e.message == refusal
    expect rename_fact(ann, fee, "Charge") fails e and e.message == refusal
    expect hand_over(ann, fee, ann_id) fails e and e.message == refusal
    expect delete_fact(ann, fee) fails e and e.message == refusal

    change_value(bo, fee, "30")
    change_value(bo, fee, " 30 ")
    change_value(signed_in("admin"), fee, "35")
    history = sheet_of(ann, fee).history.map(entry => "{entry.value} by {entry.set_by}")
    expect history == ["35 by Admin", "30 by bo", "25 by ann"]

    hand_over(bo, fee, ann_id)
    expect change_value(bo, fee, "1") fails e and e.kind is :forbidden
    delete_fact(ann, fee)
    expect sheet_of(ann, fee) fails e and e.kind is :not_found
  })
}

test "a reader can't add a fact" {
  play(() => {
    expect add_fact(invited("bo").0, "Fee", "25") fails e and e.kind is :forbidden
  })
}

test "a name is taken, whatever its capitals and spaces" {
  play(() => {
    admin = signed_in("admin")
    (desk, fee) = (add_fact(admin, "Front desk", "100"), add_fact(admin, "Fee", "25"))
    expect add_fact(admin, " FRONT  desk", "200") fails e and e.field == "name"
    expect rename_fact(admin, fee, "front desk") fails e and e.field == "name"
    rename_fact(admin, desk, "Front Desk")
  })
}

test "a name is taken, whatever invisible characters are pasted with it" {
  play(() => {
    admin = signed_in("admin")
    _ = add_fact(admin, "Front desk", "100")
    expect add_fact(admin, "Front desk\u{200b}", "200") fails e and e.field == "name"
  })
}

test "a fact can't be given to a stranger or to someone who has left" {
  play(() => {
    (admin, (_, bo_id)) = (signed_in("admin"), invited("bo"))
    (fee, desk) = (add_fact(admin, "Fee", "25"), add_fact(admin, "Desk", "100", owner: bo_id))
    admin.send(Server.people.set_disabled(bo_id, true))
    expect hand_over(admin, fee, bo_id) fails e and e.field == "owner_id"
    expect add_fact(admin, "Code", "7", owner: "nobody") fails e and e.field == "owner_id"
    rename_fact(admin, desk, "Front desk")
  })
}

test "an invitation can't be withdrawn from someone who owns a fact" {
  play(() => {
    admin = signed_in("admin")
    admin.send(Server.people.invite("cy", "cy@example.com", :reader))
    cy_id = id_of(admin, "cy")
    fee = add_fact(admin, "Fee", "25", owner: cy_id)
    expect admin.send(Server.people.withdraw(cy_id)) fails e and e.message.contains("“Fee”")
    delete_fact(admin, fee)
    admin.send(Server.people.withdraw(cy_id))
  })
}

test "of two people who change a value at once, one is refused" {
  play(() => {
    people = [invited("ann", :writer).0, signed_in("admin")]
    fee = add_fact(people[0], "Fee", "25")
    replies = tasks.map_index(2, i => {
      people[i].post_call(Server.facts.set_value(fee, Edit.of("25", "3{i}")))
    })

    expect replies.count(reply => reply.status() == 200) == 1
    expect sheet_of(people[0], fee).history.size == 2
  })
}

test "if one fact is added just as another is given the same name, only one gets it" {
  play(() => {
    (admin, (ann, ann_id)) = (signed_in("admin"), invited("ann", :writer))
    toll = add_fact(admin, "Toll", "7")
    seen = sheet_of(admin, toll).details
    simulate(only: [], () => {
      replies = tasks.map_index(2, i => match i {
        0 => ann.post_call(
          Server.facts.add(Details { name: "Fee", note: "", owner_id: ann_id }, "25")
        )
        else => admin.post_call(Server.facts.set_details(toll, Edit.of(seen, Details {
          ..seen,
          name: "FEE",
        })))
      })

      expect replies.map(reply => reply.status() / 100).sorted() == [2, 4]
    })

    expect admin.send(Server.facts.list()).count(fact => fact.name.lower_ascii() == "fee") == 1
  })
}

test "a change that's sent again after the server is killed is made once" {
  play(() => {
    admin = signed_in("admin")
    fee = add_fact(admin, "Fee", "25")
    same_call = admin.with_header("idempotency-key", "k1")
    _ = same_call.send(Server.facts.set_value(fee, Edit.of("25", "30")))
    kill()
    start([])
    _ = same_call.send(Server.facts.set_value(fee, Edit.of("25", "30")))
    expect sheet_of(admin, fee).history.map(entry => entry.value) == ["30", "25"]
  })
}

test "a value has up to 20 spellings, none of them a repeat, from its owner or an admin" {
  play(() => {
    (admin, (rae, rae_id), (wes, _)) = (signed_in("admin"), invited("rae"), invited("wes", :writer))
    desk = add_fact(admin, "Desk", "555-0142", owner: rae_id)
    add_earlier(rae, desk, "555-0100")
    give_spelling(admin, desk, "555-0142", " x0 ")
    for repeat in [FactValue("x0 "), "555-0142", "555-0100"] {
      expect give_spelling(rae, desk, "555-0142", repeat) fails e and e.field == "spelling"
    }

    expect give_spelling(rae, desk, "555-0199", "x1") fails e and e.kind is :invalid
    expect give_spelling(wes, desk, "555-0142", "x1") fails e and e.kind is :forbidden
    expect drop_spelling(wes, desk, "555-0142", "x0") fails e and e.kind is :forbidden

    for n in 1..20 { give_spelling(rae, desk, "555-0142", "x{n}") }
    expect give_spelling(rae, desk, "555-0142", "x20") fails e and e.field == "spelling"
    give_spelling(rae, desk, "555-0100", "x0")
    for _ in 0..2 { drop_spelling(admin, desk, "555-0142", "x0") }
    give_spelling(rae, desk, "555-0142", "x20")
    kill()
    start([])
    expect sheet_of(wes, desk).history.map(it => it.spellings)
      == [List.filled_by(20, n => "x{n + 1}"), ["x0"]]
  })
}

test "of the spellings that are added at once, just as many are kept as there's room for" {
  play(() => {
    people = [invited("ann", :writer).0, signed_in("admin")]
    fee = add_fact(people[0], "Fee", "25")
    for n in 0..18 { give_spelling(people[0], fee, "25", "x{n}") }
    replies = tasks.map_index(3, i => {
      people[i % 2].post_call(Server.facts.add_spelling(fee, "25", "y{i}"))
    })

    expect replies.map(reply => reply.status() / 100).sorted() == [2, 2, 4]
    expect sheet_of(people[0], fee).history[0].spellings.size == 20
  })
}

// ## Through the page

test "a writer adds a fact for a colleague, and then isn't offered a way to change it"
    with test_tabs {
  play(() => {
    (tab, (_, bo_id)) = (invited("ann", :writer).0.open_tab("/facts"), invited("bo"))
    tab.click("New fact")
    tab.type("Fact name", "Fee \{old}")
    tab.type("Value", "$25")
    tab.type("Owner", bo_id)
    tab.click("Add fact")
    expect tab.is_visible("Enter a name of up to 60 characters, without curly braces.")
    tab.type("Fact name", "Fee")
    tab.click("Add fact")
    expect tab.texts(css("tbody td"))[..3] == ["Fee", "$25", "bo"]

    tab.click("Fee")
    expect tab.is_visible("If this is wrong, ask bo or an admin to change it.")
    expect not tab.is_visible("Change value") and not tab.is_visible("Delete")
  })
}

test "a reader changes the fact that they own, and hands it over" with test_tabs {
  play(() => {
    (admin, (bo, bo_id)) = (signed_in("admin"), invited("bo"))
    tab = bo.open_tab("/facts/{add_fact(admin, "Fee", "$25", owner: bo_id)}")
    tab.click("Change value")
    tab.type("New value", "$30")
    tab.click("Save")
    expect tab.texts(css(".present-value")) == ["$30"]
    expect tab.texts(css(".values .value")) == ["$30", "$25"]
    expect tab.texts(css(".values .badge")) == ["Present", "Former"]

    tab.click("Edit details")
    tab.type("Owner", id_of(admin, "admin"))
    tab.click("Save")
    expect tab.is_visible("Owned by Admin") and not tab.is_visible("Change value")
  })
}

test "an earlier value is shown last and looked for, and leaves the present one alone"
    with test_tabs {
  play(() => {
    (admin, (rae, rae_id), (wes, _)) = (signed_in("admin"), invited("rae"), invited("wes", :writer))
    desk = add_fact(admin, "Desk", "555-0120", owner: rae_id)
    change_value(rae, desk, "555-0142")
    change_kind(rae, desk, :phone)
    page = add_page(wes, "Phones", `Call 555.0100 or {{Desk}}.`)
    before = sheet_of(rae, desk).fact
    wait(1h)

    tab = rae.open_tab("/facts/{desk}")
    tab.click("Add earlier value")
    tab.type("Earlier value", "555-0120")
    tab.click("Add value")
    expect tab.is_visible("That's already one of this fact's values.")
    tab.type("Earlier value", " 555-0100")
    tab.click("Add value")
    expect tab.texts(css(".values .value")) == ["555-0142", "555-0120", "555-0100"]
    expect add_earlier(rae, desk, each("555-0100 ", "555-0142")) fails e and e.field == "value"
    expect add_earlier(wes, desk, "555-0111") fails e and e.kind is :forbidden
    add_earlier(admin, desk, "555-0111")

    kill()
    start([])
    expect sheet_of(rae, desk).fact == before
    theirs = wes.open_tab("/facts/{desk}")
    expect theirs.texts(css(".values .value"))[2..] == ["555-0100", "555-0111"]
    expect theirs.texts(css(".values small")).filter(it => not it.starts_with("Set by"))
      == ["From before the handbook, added by rae", "From before the handbook, added by Admin"]
    expect theirs.texts(css("mark.outdated")) == ["555.0100"]
      and not theirs.is_visible("Add earlier value")
    expect rae.open_tab("/pages/{page}").texts(css(".prose p")) == ["Call 555.0100 or 555-0142."]
  })
}

test "an owner adds and removes spellings, and others only see them" with test_tabs {
  play(() => {
    ((rae, rae_id), (wes, _)) = (invited("rae"), invited("wes", :writer))
    manager = add_fact(wes, "Manager", "Dana Whitfield", owner: rae_id)
    tab = rae.open_tab("/facts/{manager}")
    tab.click("Add a spelling of Dana Whitfield")
    tab.type("Spelling", each(" ", "\u{a0}", "x".repeat(201)))
    tab.click("Add spelling")
    expect tab.is_visible("Enter a value of up to 200 characters.")
    tab.type("Spelling", "Dana")
    tab.click("Add spelling")

    // The dialog keeps to the value that it was opened for.
    tab.click("Add a spelling of Dana Whitfield")
    change_value(rae, manager, "Priya Nair")
    wait(5s)
    tab.type("Spelling", "Dana")
    tab.click("Add spelling")
    expect tab.is_visible("This value already has that spelling.")
    tab.type("Spelling", "Ms Whitfield")
    tab.click("Add spelling")
    expect tab.texts(css(".values li:nth-child(2) .spelling")) == ["Dana", "Ms Whitfield"]

    change_value(rae, manager, "Dana Whitfield")
    theirs = wes.open_tab("/facts/{manager}")
    expect theirs.texts(css(".values li:first-child .spelling")) == ["Dana", "Ms Whitfield"]
    expect theirs.count(css(".values button")) == 0
    tab.reload()
    tab.click("Remove the spelling Dana of Dana Whitfield")
    expect tab.texts(css(".spelling")) == ["Ms Whitfield"]
  })
}

test "a fact's kind is chosen and changed, and its screen says what's matched as text"
    with test_tabs {
  play(() => {
    ((ann, _), (wes, _)) = (invited("ann", :writer), invited("wes", :writer))
    tab = ann.open_tab("/facts")
    tab.click("New fact")
    expect tab.value("Kind") == "text"
    tab.type("Fact name", "Fee")
    tab.type("Value", "$25")
    tab.type("Kind", "price")
    tab.click("Add fact")
    fee = copy ann.send(Server.facts.list())[0].id
    change_value(ann, fee, "TBD")
    for spelling in [FactValue("25 dollars"), "25$"] { give_spelling(ann, fee, "$25", spelling) }

    theirs = wes.open_tab("/facts/{fee}")
    expect theirs.texts(css(".kind")) == ["Price"] and not theirs.is_visible("Edit details")
    expect theirs.texts(css(".misfit")) == [
      "“TBD” doesn't fit the form of a price, so it's matched as text.",
      "“25 dollars” doesn't fit the form of a price, so it's matched as text.",
    ]

    expect change_kind(wes, fee, :text) fails e and e.kind is :forbidden
    change_kind(signed_in("admin"), fee, :phone)
    tab.visit("/facts/{fee}")
    expect tab.texts(css(".kind")) == ["Phone number"] and tab.count(css(".misfit")) == 4
    tab.click("Edit details")
    expect tab.value("Kind") == "phone"
    tab.type("Kind", "text")
    tab.click("Save")
    expect tab.texts(css(".kind")) == ["Text"] and tab.count(css(".misfit")) == 0
  })
}

test "a value that's being typed doesn't overwrite one that was saved meanwhile" with test_tabs {
  play(() => {
    (ann, _) = invited("ann", :writer)
    fee = add_fact(ann, "Fee", "25")
    tab = ann.open_tab("/facts/{fee}")
    tab.click("Change value")
    tab.type("New value", "30")
    change_value(signed_in("admin"), fee, "40")
    wait(5s)
    tab.click("Save")
    expect tab.has_text(css("body"), "This changed to “40” while you were editing")
    expect sheet_of(ann, fee).value == "40"
  })
}

test "a fact is deleted once its owner confirms that" with test_tabs {
  play(() => {
    admin = signed_in("admin")
    tab = admin.open_tab("/facts/{add_fact(admin, "Fee", "25")}")
    tab.click("Delete")
    tab.click("Delete fact")
    expect tab.has_text(css(".empty"), "There are no facts yet.")
  })
}
