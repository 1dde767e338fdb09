// Starts the server on a handbook that an earlier release saved.
import server/members
import server/saved_state
import server/scenarios
import server/store
import ../share/body { Coincidence, Line, Span, Typed }
import ./account { signed_in }
import ./copies { by_date }
import ./facts { add_fact, change_kind, change_value }
import ./main { scene_settings, serve }
import ./people { id_of, rename }
import ./roles
import ./state

// This has no rules, so it can save namesakes as earlier releases could.
type EarlierState {
  names: store.Table<Text, state.UserName> = store.Table(),
  facts: store.Table<Text, FactWithoutKind> = store.Table(),
  pages: store.Table<Text, state.Page> = store.Table(),
}

data FactWithoutKind {
  name: Text,
  note: Text,
  owner_id: Text,
  current: state.Wording,
  former: List<state.Wording> = [],
}

EarlierState is store.Tables

EarlierState is saved_state.Stored {
  keeps_members = true
  keeps_jobs = true

  fn rules(_before: EarlierState, _after: EarlierState, edit _tx: saved_state.Tx) {}
}

// Saves an admin for each of these settings, and whatever `fill` adds when it's given their id.
fn save_earlier(emails: [Literal], fill: fn(edit EarlierState, Str)) {
  earlier = saved_state.Database<EarlierState>.new()
  with saved_state.Store = earlier.open(state.store_options) {
    for email in emails {
      members.add_admin_from_env_with(
        email,
        "ADMIN_PASSWORD",
        earlier,
        roles.Role.admin.rank(),
        (draft, admin) => fill(edit draft.state, admin.id),
      )
    }

    earlier.close()
  }
}

// ## Namesakes

fn add_wes(edit saved: EarlierState, id: Str) { saved.names.insert(id, "Wes") }

fn serve_namesakes() -> u8 {
  save_earlier(["ADMIN_EMAIL", "SECOND_EMAIL"], add_wes) catch e { panic("{e}") }
  serve()
}

test "a handbook that was saved with namesakes still starts and works" with scenarios {
  scenarios.run(
    serve_namesakes,
    settings: scene_settings() + ["SECOND_EMAIL=bo@example.com"],
    () => {
      (first, second) = (signed_in("admin"), signed_in("bo"))
      (fee, toll) = (add_fact(first, "Fee", "25"), add_fact(second, "Toll", "7"))
      first.send(Server.people.set_role(id_of(first, "bo"), :reader))
      change_value(first, fee, "30")
      change_value(second, toll, "8")
      expect first.send(Server.facts.list()).map(it => "{it.owner}: {it.value}")
        == ["Wes: 30", "Wes: 8"]

      rename(first, "WES")
      rename(second, "Wes B")
      expect first.send(Server.facts.list()).map(it => it.owner) == ["WES", "Wes B"]
      expect rename(second, "Wes") fails e and e.kind is :invalid
    },
  )
}

// ## Facts with no kind

// A phone number that has changed, and a page on which the first copy is a coincidence.
fn add_phones(edit saved: EarlierState, owner_id: Str) {
  current = state.Wording { value: "555-0142", author_id: owner_id, since: Moment.epoch() }
  former: List<state.Wording> = [state.Wording { ..current, value: "555-0100" }]
  typed = Typed {
    text: "555-0142, 555 0142, 555-0100, 555.0100",
    coincidences: [Coincidence { fact_id: "desk", span: Span { start: 0, end: 8 } }],
  }

  saved.names.insert(owner_id, "Rae")
  saved.facts.insert("desk", FactWithoutKind { name: "Desk", note: "", owner_id, current, former })
  saved.pages.insert("phones", state.Page {
    chapter: "Office",
    lines: [Line { style: :title, pieces: [:typed(typed)] }],
    editor_id: owner_id,
    edited_at: Moment.epoch(),
  })
}

fn serve_without_kinds() -> u8 {
  save_earlier(["ADMIN_EMAIL"], add_phones) catch e { panic("{e}") }
  serve()
}

test "a fact that was saved with no kind is text, and has the same copies and coincidences"
    with scenarios {
  scenarios.run(serve_without_kinds, settings: scene_settings(), () => {
    admin = signed_in("admin")
    expect admin.send(Server.facts.sheet("desk")).details.kind == :text
    expect by_date(admin) == (["555-0100"], ["555 0142"])
    expect admin.send(Server.copies.tally()).coincidences == 1
    change_kind(admin, "desk", :phone)
    expect by_date(admin) == (["555-0100", "555.0100"], ["555 0142"])
  })
}
