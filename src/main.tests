// Scenes run the real main on a simulated network, disk and clock.
import server/members
import server/scenarios { TestClient, kill, start }
import server/store
import ./account { signed_in }
import ./copies { dismiss, repair, sightings }
import ./facts { add_fact, change_value, delete_fact }
import ./history { go_back }
import ./pages { add_page, rewrite }
import ./people { id_of, invited, rename }
import ./contents
import ./roles

// Put any settings that the server needs here, as in "LIMIT=5".
fn scene_settings() -> List<Text> {
  [
    "ADMIN_EMAIL=admin@example.com",
    "ADMIN_PASSWORD=a-password",
    "SMTP={scenarios.mail_relay_address("smtp")}",
    "MAIL_FROM=app@example.com",
    "SITE_URL=https://app.example",
  ]
}

// Starts the server and runs a scene.
pub fn play(scene: fn()) { scenarios.run(main, settings: scene_settings(), scene) }

// ## A handbook that an earlier release saved

// This has no rules, so it can save namesakes as earlier releases could.
type EarlierState { names: store.Table<Text, state.UserName> = store.Table() }

EarlierState is store.Tables

EarlierState is saved_state.Stored {
  keeps_members = true
  keeps_jobs = true

  fn rules(_before: EarlierState, _after: EarlierState, edit _tx: saved_state.Tx) {}
}

fn save_namesakes() {
  earlier = saved_state.Database<EarlierState>.new()
  with saved_state.Store = earlier.open(state.store_options) {
    emails: [Literal] = ["ADMIN_EMAIL", "SECOND_EMAIL"]
    for email in emails {
      members.add_admin_from_env_with(
        email,
        "ADMIN_PASSWORD",
        earlier,
        roles.Role.admin.rank(),
        (draft, admin) => { draft.state.names.insert(admin.id, "Wes") },
      )
    }

    earlier.close()
  }
}

fn main_after_earlier_release() -> u8 {
  save_namesakes() catch e { panic("{e}") }
  main()
}

test "a handbook that was saved with namesakes still starts and works" with scenarios {
  scenarios.run(
    main_after_earlier_release,
    settings: scene_settings() + ["SECOND_EMAIL=bo@example.com"],
    () => {
      (first, second) = (signed_in("admin"), signed_in("bo"))
      (fee, toll) = (add_fact(first, "Fee", "25"), add_fact(second, "Toll", "7"))
      first.send(Server.people.set_role(id_of(first, "bo"), :reader))
      change_value(first, fee, "30")
      change_value(second, toll, "8")
      expect first.send(Server.facts.list()).map(it => "{it.owner}: {it.value}")
        == ["Wes: 30", "Wes: 8"]

      rename(first, "WES")
      rename(second, "Wes B")
      expect first.send(Server.facts.list()).map(it => it.owner) == ["WES", "Wes B"]
      expect rename(second, "Wes") fails e and e.kind is :invalid
    },
  )
}

// ## Against a model
// The model has two facts that a reader owns, and a page with one line of prices.

type Name = fee | toll
type Price = Int where 25 <= it <= 27
type Term = typed(Price) | reference(Name)
type Terms = List<Term> where 1 <= it.size <= 4
type Action = set(Name, Price) | delete(Name) | write(Terms) | link(u8) | mark(u8) | undo | crash
type Actions = List<Action> where it.size <= 16

data Version { terms: List<Term>, marks: List<(Int, Name)> = [] }

data Model {
  values: Map<Name, List<Price>>,  // The last is the present one.
  page: Version,
  earlier: List<Version> = [],
}

fn Model.value(self, name: Name) -> Price { @values[name][@values[name].size - 1] }

fn Model.can_save(self, terms: [Term]) -> Bool {
  terms.all(term => if term is :reference(name) { @values.has(name) } else { true })
}

// A line that's left as it was keeps its coincidences.
fn Model.save(edit self, version: Version) {
  @earlier.push(@page)
  if version.terms != @page.terms { @page = version }
}

fn Model.reading(self) -> Text {
  prices = @page.terms.map(term => match term {
    :typed(price) => price
    :reference(name) => @value(name)
  })

  prices.map(price => "{price}").join(" ")
}

// The place and the fact of each copy that's still to be settled.
fn Model.open_copies(self) -> List<(Int, Name)> {
  var open = List<(Int, Name)>()
  for at, term in @page.terms {
    for name, prices in @values {
      if term is :typed(price) and prices.has(price) and not @page.marks.has((at, name)) {
        open.push((at, name))
      }
    }
  }

  open
}

fn source_of(terms: [Term]) -> Text {
  parts = terms.map(term => match term {
    :typed(price) => "{price}"
    :reference(name) => `{{` + name.name + `}}`
  })

  parts.join(" ")
}

// Each price takes three characters, with its space.
fn sighting_at(writer: TestClient, at: Int, fact_id: Str) -> copies.Sighting {
  listed = sightings(writer)
  listed.first_where(it => it.start == 3 * at and it.fact_id == fact_id) else panic("not listed")
}

test "the handbook agrees with a plain model" (first: Terms, actions: Actions) with scenarios {
  set_time_limit(2m)
  play(() => {
    (writer, (owner, owner_id)) = (signed_in("admin"), invited("bo"))
    ids = Name.all.map(name => add_fact(writer, name.name, "25", owner: owner_id))
    page = add_page(writer, "Prices", source_of(first))
    var model = Model {
      values: Map.of(Name.all, name => (name, [Price(25)])),
      page: Version { terms: first },
    }

    for action in actions {
      match action {
        :set(name, price) => if model.values.has(name) {
          change_value(owner, ids[Int(name)], "{price}")
          model.values[name].push(price)
        }
        :delete(name) => if model.page.terms.has(:reference(name)) {
          expect delete_fact(owner, ids[Int(name)]) fails e and e.message.contains("1 page")
        } else if model.values.swap_remove(name) is not none {
          delete_fact(owner, ids[Int(name)])
        }
        :write(terms) => if model.can_save(terms) {
          rewrite(writer, page, source_of(terms))
          if terms != model.page.terms { model.save(Version { terms }) }
        } else {
          expect rewrite(writer, page, source_of(terms)) fails e and e.message.contains("no fact")
        }
        :link(pick) | :mark(pick) => {
          open = model.open_copies()
          if open.is_empty() { continue }
          (at, name) = open[Int(pick) % open.size]
          seen = sighting_at(writer, at, ids[Int(name)])
          if action is :link(_) {
            repair(writer, seen)
            var linked = copy model.page
            linked.terms[at] = :reference(name)
            linked.marks.retain(((marked, _)) => marked != at)
            model.save(linked)
          } else {
            dismiss(writer, seen)
            model.page.marks.push((at, name))
          }
        }
        :undo => {
          (revision, version) = (model.earlier.size, copy model.earlier.last() else continue)
          if model.can_save(version.terms) {
            go_back(writer, page, revision)
            model.save(version)
          } else {
            expect go_back(writer, page, revision) fails e and e.message.contains("been deleted")
          }
        }
        :crash => {
          kill()
          start([])
        }
      }

      shown = owner.send(Server.pages.article(page)).lines[1].runs.map(run => match run {
        :plain(text) => text
        :fact(mention) | :hand_typed(mention) => mention.text
      })

      expect shown.join("") == model.reading()
      expect owner.send(Server.contents.shelves(""))[0].entries[0].excerpt == model.reading()
      expect owner.send(Server.facts.list()).map(fact => "{fact.name} {fact.value}").sorted()
        == model.values.map((name, _) => "{name.name} {model.value(name)}").sorted()
      expect sightings(writer).map(it => (it.start, it.fact_id)).sorted()
        == model.open_copies().map(((at, name)) => (3 * at, ids[Int(name)])).sorted()
    }
  })
}
