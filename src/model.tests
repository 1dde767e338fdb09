// Compares the whole server with a plain model. That has two facts that a reader owns, and a page
// with one line of prices. Those have no currency sign, so they're matched as text whatever the
// kind.
import server/scenarios { TestClient, kill, start }
import ../share/numbers { Kind }
import ./account { signed_in }
import ./contents
import ./copies { batch_for, dismiss, repair, repair_all, sightings }
import ./facts {
  add_earlier, add_fact, change_kind, change_value, delete_fact, drop_spelling, give_spelling,
}
import ./history { editors_of, go_back }
import ./listing { Sighting }
import ./main { play }
import ./pages { add_page, rewrite }
import ./people { invited }

type Name = fee | toll
type Price = Int where 25 <= it <= 27
type Term = typed(Price) | reference(Name)
type Terms = List<Term> where 1 <= it.size <= 4

type Action =
  | set(Name, Price)
  | delete(Name)
  | write(Terms)
  | link(u8)
  | link_all(Name)
  | mark(u8)
  | undo
  | crash
  | spell(Name, value: u8, Price)
  | unspell(u8)
  | backdate(Name, Price)
  | choose(Name, Kind)

type Actions = List<Action> where it.size <= 16

data Version { terms: List<Term>, marks: List<(Int, Name)> = [] }

data Model {
  values: Map<Name, List<Price>>,              // The last is the present one.
  spellings: List<(Name, Price, Price)> = [],  // each with its fact and its value
  page: Version,
  earlier: List<Version> = [],
}

fn Model.value(self, name: Name) -> Price { @values[name][@values[name].size - 1] }

fn Model.can_save(self, terms: [Term]) -> Bool {
  terms.all(term => if term is :reference(name) { @values.has(name) } else { true })
}

// A line that's left as it was keeps its coincidences.
fn Model.save(edit self, version: Version) {
  @earlier.push(@page)
  if version.terms != @page.terms { @page = version }
}

fn Model.reading(self) -> Text {
  prices = @page.terms.map(term => match term {
    :typed(price) => price
    :reference(name) => @value(name)
  })

  prices.map(price => "{price}").join("; ")
}

fn Model.is_outdated(self, at: Int, name: Name) -> Bool {
  :typed(price) = @page.terms[at] else panic("a copy is typed")
  price != @value(name)
    and (@values[name].has(price) or not @spellings.has((name, @value(name), price)))
}

// The place and the fact of each copy that's still to be settled.
fn Model.open_copies(self) -> List<(Int, Name)> {
  var open = List<(Int, Name)>()
  for at, term in @page.terms {
    for name, prices in @values {
      :typed(price) = term else continue
      is_copy = prices.any(value => value == price or @spellings.has((name, value, price)))
      if is_copy and not @page.marks.has((at, name)) { open.push((at, name)) }
    }
  }

  open
}

// The places that the fact's button would repair. It has none unless there are two.
fn Model.batch(self, name: Name) -> List<Int> {
  open = @open_copies()
  places = open.filter_map(((at, of)) => {
    is_alone = open.count(((other, _)) => other == at) == 1
    if of == name and is_alone and @is_outdated(at, name) { at } else { none }
  })

  if places.size < 2 { [] } else { places }
}

fn Model.link(edit self, places: [Int], name: Name) {
  var linked = copy @page
  for at in places { linked.terms[at] = :reference(name) }
  linked.marks.retain(((marked, _)) => not places.has(marked))
  @save(linked)
}

fn source_of(terms: [Term]) -> Text {
  parts = terms.map(term => match term {
    :typed(price) => "{price}"
    :reference(name) => `{{` + name.name + `}}`
  })

  parts.join("; ")
}

// Each price takes four characters, with its semicolon and its space.
fn sighting_at(writer: TestClient, at: Int, fact_id: Str) -> Sighting {
  listed = sightings(writer)
  listed.first_where(it => it.start == 4 * at and it.fact_id == fact_id) else panic("not listed")
}

test "the handbook agrees with a plain model" (first: Terms, actions: Actions) with scenarios {
  set_time_limit(2m)
  compare_with_model(first, actions)
}

// Generated actions seldom bring out the button, since both facts begin with the same value.
test "the handbook agrees with the model through a press and its undoing" with scenarios {
  compare_with_model(
    [:typed(25), :typed(26), :typed(25), :typed(25)],
    [:delete(:toll), :set(:fee, 26), :mark(0), :link_all(:fee), :crash, :undo, :link_all(:fee)],
  )
}

fn compare_with_model(first: Terms, actions: Actions) {
  play(() => {
    (writer, (owner, owner_id)) = (signed_in("admin"), invited("bo"))
    ids = Name.all.map(name => add_fact(writer, name.name, "25", owner: owner_id))
    page = add_page(writer, "Prices", source_of(first))
    var model = Model {
      values: Map.of(Name.all, name => (name, [Price(25)])),
      page: Version { terms: first },
    }

    for action in actions {
      match action {
        :set(name, price) => if model.values.has(name) {
          change_value(owner, ids[Int(name)], "{price}")
          model.values[name].push(price)
        }
        :delete(name) => if model.page.terms.has(:reference(name)) {
          expect delete_fact(owner, ids[Int(name)]) fails e and e.message.contains("1 page")
        } else if model.values.swap_remove(name) is not none {
          delete_fact(owner, ids[Int(name)])
        }
        :write(terms) => if model.can_save(terms) {
          rewrite(writer, page, source_of(terms))
          if terms != model.page.terms { model.save(Version { terms }) }
        } else {
          expect rewrite(writer, page, source_of(terms)) fails e and e.message.contains("no fact")
        }
        :link(pick) | :mark(pick) => {
          open = model.open_copies()
          if open.is_empty() { continue }
          (at, name) = open[Int(pick) % open.size]
          seen = sighting_at(writer, at, ids[Int(name)])
          if action is :link(_) {
            repair(writer, seen)
            model.link([at], name)
          } else {
            dismiss(writer, seen)
            model.page.marks.push((at, name))
          }
        }
        :link_all(name) => {
          places = model.batch(name)
          if places.is_empty() { continue }
          expect repair_all(writer, batch_for(writer, ids[Int(name)])).copies == places.size
          model.link(places, name)
          expect editors_of(writer, page).size == model.earlier.size + 1
        }
        :undo => {
          (revision, version) = (model.earlier.size, copy model.earlier.last() else continue)
          if model.can_save(version.terms) {
            go_back(writer, page, revision)
            model.save(version)
          } else {
            expect go_back(writer, page, revision) fails e and e.message.contains("been deleted")
          }
        }
        :spell(name, pick, price) => {
          values = model.values.get(name) else continue
          (id, value) = (ids[Int(name)], values[Int(pick) % values.size])
          if values.has(price) or model.spellings.has((name, value, price)) {
            expect give_spelling(owner, id, "{value}", "{price}") fails e and e.field == "spelling"
          } else {
            give_spelling(owner, id, "{value}", "{price}")
            model.spellings.push((name, value, price))
          }
        }
        :unspell(pick) => if not model.spellings.is_empty() {
          (name, value, price) = model.spellings.remove(Int(pick) % model.spellings.size)
          if model.values.has(name) { drop_spelling(owner, ids[Int(name)], "{value}", "{price}") }
        }
        :backdate(name, price) => if (model.values.get(name) else continue).has(price) {
          expect add_earlier(owner, ids[Int(name)], "{price}") fails e and e.field == "value"
        } else {
          add_earlier(owner, ids[Int(name)], "{price}")
          model.values[name].insert(0, price)
        }
        :choose(name, kind) => if model.values.has(name) {
          change_kind(owner, ids[Int(name)], kind)
        }
        :crash => {
          kill()
          start([])
        }
      }

      shown = owner.send(Server.pages.article(page)).lines[1].runs.map(run => match run {
        :plain(text) => text
        :fact(mention) | :hand_typed(mention) => mention.text
      })

      expect shown.join("") == model.reading()
      expect owner.send(Server.contents.shelves(""))[0].entries[0].excerpt == model.reading()
      expect owner.send(Server.facts.list()).map(fact => "{fact.name} {fact.value}").sorted()
        == model.values.map((name, _) => "{name.name} {model.value(name)}").sorted()
      report = writer.send(Server.copies.list(:handbook, are_coincidences: false))
      for name in Name.all {
        offered = report.batches.first_where(it => it.fact_id == ids[Int(name)])
        expect (offered?.count else 0) == model.batch(name).size
      }

      expect report.copies
          .map(it => (it.sighting.start, it.sighting.fact_id, it.is_outdated))
          .sorted()
        == model.open_copies()
          .map(((at, name)) => (4 * at, ids[Int(name)], model.is_outdated(at, name)))
          .sorted()
    }
  })
}
