import calls { Edit }
import tasks
import test_tabs { BrowserTab, css, open_tab }
import server/scenarios { TestClient, anonymous, checkpoint, consistently, start, start_build }
import ./account { mailed_code, sign_in_by_form, signed_in }
import ./facts { add_fact }
import ./main { play }
import ./people
import ./reset
import ./roles { Role }

// Returns someone whom the admin has invited, and their account's id.
pub fn invited(name: Str, role: Role = :reader) -> (TestClient, Text) {
  (admin, since) = (signed_in("admin"), checkpoint())
  admin.send(Server.people.invite(name, "{name.lower_ascii()}@example.com", role))
  anonymous().send(Server.reset.set_password(mailed_code(name, since), "a-password"))
  (signed_in(name), id_of(admin, name))
}

pub fn id_of(admin: TestClient, name: Str) -> Text {
  everyone = admin.send(Server.people.list())
  copy (everyone.first_where(it => it.email == "{name.lower_ascii()}@example.com")
    else panic("not listed")).id
}

test "an admin invites someone as a writer, demotes them, and disables them"
    with scenarios, test_tabs {
  play(() => {
    (office, since) = (signed_in("admin").open_tab("/account"), checkpoint())
    office.click("People")
    office.click("Invite someone")
    office.type("Their name", "ann")
    office.type("Their email", "ann@example.com")
    office.type("Their role", "writer")
    office.click("Invite")
    anonymous().send(Server.reset.set_password(mailed_code("ann", since), "a-password"))

    ann = signed_in("ann")
    expect ann.send(Server.account.me()).may_write
    office.click("Change ann@example.com")
    office.click("Make reader")
    expect not ann.send(Server.account.me()).may_write
    office.click("Change ann@example.com")
    office.click("Disable")
    expect ann.send(Server.people.list()) fails e and e.kind is :signed_out
  })
}

test "someone who is enabled again has their password, their role and their facts"
    with scenarios, test_tabs {
  play(() => {
    (admin, (wes, _)) = (signed_in("admin"), invited("Wes", :writer))
    fee = add_fact(wes, "Fee", "25")
    (office, home) = (admin.open_tab("/people"), open_tab("/", browser: "Wes's"))
    office.click("Change wes@example.com")
    office.click("Disable")
    sign_in_by_form(home, "wes", "a-password")
    expect home.is_visible("That account has been disabled.")

    office.click("Change wes@example.com")
    office.click("Enable")
    sign_in_by_form(home, "wes", "a-password")
    expect home.texts(css(".whoami small")) == ["writer"]
    home.visit("/facts/{fee}")
    home.click("Change value")
    home.type("New value", "30")
    home.click("Save")
    expect admin.send(Server.facts.sheet(fee)).value == "30"
  })
}

test "a writer can't list, invite, promote or disable anyone" with scenarios {
  play(() => {
    ((ann, ann_id), (_, bo_id)) = (invited("ann", :writer), invited("bo"))
    inviting = Server.people.invite("cy", "cy@example.com", :reader)
    expect ann.send(Server.people.list()) fails e and e.kind is :forbidden
    expect ann.send(inviting) fails e and e.kind is :forbidden
    expect ann.send(Server.people.set_role(ann_id, :admin)) fails e and e.kind is :forbidden
    expect ann.send(Server.people.set_disabled(bo_id, true)) fails e and e.kind is :forbidden
  })
}

test "an admin can disable another, even the first, but not themselves" with scenarios {
  play(() => {
    ((ann, ann_id), first) = (invited("ann", :admin), signed_in("admin"))
    ann.send(Server.people.set_disabled(id_of(ann, "admin"), true))
    expect first.send(Server.people.list()) fails e and e.kind is :signed_out
    expect ann.send(Server.people.set_disabled(ann_id, true)) fails e and e.kind is :forbidden
  })
}

// ## Names

const taken = "Someone else already has that name."

pub fn rename(person: TestClient, name: UserName) {
  _ = person.send(Server.account.set_name(Edit.of(person.send(Server.account.me()).name, name)))
}

fn all_names(admin: TestClient) -> List<Text> {
  admin.send(Server.people.list()).map(person => person.name).sorted()
}

test "nobody can take or be given a colleague's name, even once they're disabled" with scenarios {
  play(() => {
    (admin, (_, wes_id), (rae, _)) = (signed_in("admin"), invited("Wes", :writer), invited("Rae"))
    since = checkpoint()
    if each(false, true) { admin.send(Server.people.set_disabled(wes_id, true)) }
    for name in ["Wes", " wes ", "W\u{ad}es"] {
      expect rename(rae, name) fails e and e.message == taken
    }

    inviting = Server.people.invite("WES", "new@example.com", :reader)
    expect admin.send(inviting) fails e and e.message == taken
    expect consistently(20s, () => since.outgoing_calls("MAIL new@example.com").is_empty())
    expect all_names(admin) == ["Admin", "Rae", "Wes"]
    rename(rae, "RAE")
    expect all_names(admin) == ["Admin", "RAE", "Wes"]
  })
}

test "an invitation can be sent again, and holds its name until it's withdrawn" with scenarios {
  play(() => {
    (admin, (rae, _)) = (signed_in("admin"), invited("Rae"))
    for _ in 0..2 {
      since = checkpoint()
      admin.send(Server.people.invite("Kim", "kim@example.com", :reader))
      _ = mailed_code("kim", since)
    }

    admin.send(Server.people.invite("Kim", "Kim@Example.com", :reader))
    expect rename(rae, "Kim") fails e and e.message == taken
    admin.send(Server.people.withdraw(id_of(admin, "kim")))
    rename(rae, "Kim")
    expect all_names(admin) == ["Admin", "Kim"]
  })
}

test "an admin from the settings gets the first name that's free" with scenarios {
  play(() => {
    admin = signed_in("admin")
    rename(invited("Rae").0, "admin  3")
    for name in ["second", "third"] { start(["ADMIN_EMAIL={name}@example.com"]) }
    rename(admin, "Ines")
    start(["ADMIN_EMAIL=fourth@example.com"])
    expect ["second", "third", "fourth"].map(
      it => Text(signed_in(it).send(Server.account.me()).name)
    ) == ["Admin 2", "Admin 4", "Admin"]
  })
}

test "of several people who ask for one name at once, just one gets it" with scenarios {
  play(() => {
    (admin, (ann, _), (bo, _)) = (signed_in("admin"), invited("ann"), invited("bo"))
    simulate(only: [], () => {
      replies = tasks.map_index(3, i => match i {
        0 => ann.post_call(Server.account.set_name(Edit.of("ann", "Kim")))
        1 => bo.post_call(Server.account.set_name(Edit.of("bo", "Kim")))
        else => admin.post_call(Server.people.invite("Kim", "kim@example.com", :reader))
      })

      expect replies.map(reply => reply.status() / 100).sorted() == [2, 4, 4]
    })

    expect all_names(admin).count(name => name == "Kim") == 1
  })
}

fn is_refused_at(tab: BrowserTab, label: Str) -> Bool {
  tab.texts(css(".field-error")) == [taken] and tab.is_focused(label)
}

test "a name that's taken is refused beside its field" with scenarios, test_tabs {
  play(() => {
    (_, tab) = (invited("Wes"), signed_in("admin").open_tab("/account"))
    tab.type("Your name", "Wes")
    tab.click("Change name")
    expect is_refused_at(tab, "Your name")
    tab.type("Your name", "Ines")
    tab.click("Change name")
    expect not tab.is_visible(taken)

    tab.click("People")
    tab.click("Invite someone")
    tab.type("Their name", "Ines")
    tab.type("Their email", "ines@example.com")
    tab.click("Invite")
    expect is_refused_at(tab, "Their name")
  })
}
