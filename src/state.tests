// These tests break each rule in `State.rules` on purpose. The mutations never do, so nothing else
// would notice if a rule were weakened or removed.

// Returns whether the rules allow this edit to a handbook in which Ann owns two facts. A page uses
// "fee" and has one earlier version, and none uses "spare".
fn is_allowed(user_id: Str, role: Role, make_edit: fn(edit State)) -> Bool {
  var before = State {}
  for id in ["ann", "bo"] { before.names.insert(id, id) }
  before.put_fact("fee", fact_of("ann", "Fee"))
  before.put_fact("spare", fact_of("ann", "Spare"))
  before.add_page("parking", page_using("fee"))
  revise_parking(edit before, page_using("fee"))
  var after = copy before, tx = saved_state.fake_tx(user_id, Moment.epoch(), role.rank())
  make_edit(edit after)
  saved_state.run_rules(before, after, edit tx)
  tx.broken_rule is none
}

fn wording_of(value: FactValue) -> Wording {
  Wording { value, author_id: "ann", since: Moment.epoch() }
}

// It's 25, and used to be 20. Before the handbook it was 15.
fn fact_of(owner_id: Str, name: FactName) -> Fact {
  Fact {
    name,
    note: "",
    owner_id,
    current: wording_of("25"),
    former: [wording_of("20")],
    earlier: [wording_of("15")],
  }
}

fn page_using(fact_id: Str) -> Page {
  line = Line {
    style: :title,
    pieces: [:reference(fact_id), :typed(body.Typed { text: " for 25" })],
  }

  Page { chapter: "Office", lines: [line], editor_id: "ann", edited_at: Moment.epoch() }
}

fn revise_parking(edit db: State, page: Page) {
  db.revise_page(saved_state.fake_tx("ann", Moment.epoch()), "parking", page)
}

fn mark_coincidence(edit db: State) {
  mark = body.Coincidence { fact_id: "fee", span: body.Span { start: 5, end: 7 } }
  _ = db.pages.update("parking", page => {
    if edit page.lines[0].pieces[1] is :typed(typed) { typed.coincidences.push(mark) }
  })
}

fn raise_fee(edit db: State) {
  _ = db.facts.update("fee", fact => fact.reword(wording_of("30")))
}

test "only an admin can set someone else's name" {
  expect is_allowed("ann", :reader, db => db.names.put("ann", "Ann"))
  expect not is_allowed("bo", :writer, db => db.names.put("ann", "Ann"))
  expect is_allowed("bo", :admin, db => db.names.put("ann", "Ann"))
}

test "nobody gets a name that someone else has" {
  expect not is_allowed("bo", :admin, db => db.names.put(each("bo", "cy"), " ANN"))
  expect not is_allowed("bo", :admin, db => {
    for id in ["bo", "cy"] { db.names.put(id, "Cy") }
  })

  expect is_allowed("bo", :admin, db => db.names.put("cy", "Cy"))
}

test "only its owner or an admin can change a fact" {
  expect is_allowed("ann", :reader, raise_fee) and is_allowed("bo", :admin, raise_fee)
  expect not is_allowed("bo", :writer, raise_fee)
  expect not is_allowed("bo", :writer, db => db.put_fact("fee", fact_of("bo", "Fee")))
  expect not is_allowed("bo", :writer, db => db.remove_fact("spare"))
}

test "only a writer can add a fact" {
  expect is_allowed("bo", :writer, db => db.put_fact("toll", fact_of("bo", "Toll")))
  expect not is_allowed("bo", :reader, db => db.put_fact("toll", fact_of("bo", "Toll")))
}

test "a fact never forgets a value" {
  fee = fact_of("ann", "Fee")
  expect not is_allowed("ann", :admin, db => db.put_fact("fee", Fact { ..fee, former: [] }))
  overwritten = Fact { ..fee, current: wording_of("30") }
  expect not is_allowed("ann", :admin, db => db.put_fact("fee", overwritten))
}

test "a fact can be given an earlier value, and never forgets that either" {
  fee = fact_of("ann", "Fee")
  longer = Fact { ..fee, earlier: fee.earlier + [wording_of("5")] }
  expect is_allowed("ann", :reader, db => db.put_fact("fee", longer))
  expect not is_allowed("bo", :writer, db => db.put_fact("fee", longer))
  expect not is_allowed("ann", :admin, db => db.put_fact("fee", Fact { ..fee, earlier: [] }))
  replaced = Fact { ..fee, earlier: [wording_of("5")] }
  expect not is_allowed("ann", :admin, db => db.put_fact("fee", replaced))
}

test "a fact's owner has an account" {
  expect not is_allowed("ann", :admin, db => db.put_fact("fee", fact_of("nobody", "Fee")))
  expect not is_allowed("bo", :admin, db => db.names.remove("ann"))
  expect is_allowed("ann", :admin, db => db.names.remove("bo"))
}

test "only a writer can add, change or delete a page" {
  role = each(Role.reader, Role.writer)
  is_writer = role == :writer
  expect is_allowed("bo", role, db => db.add_page("more", page_using("fee"))) == is_writer
  expect is_allowed("bo", role, db => revise_parking(edit db, page_using("spare"))) == is_writer
  expect is_allowed("bo", role, mark_coincidence) == is_writer
  expect is_allowed("bo", role, db => db.remove_page("parking")) == is_writer
}

test "a fact isn't deleted while a page uses it" {
  expect is_allowed("ann", :admin, db => db.remove_fact("spare"))
  expect not is_allowed("ann", :admin, db => db.remove_fact("fee"))
}

test "a page only refers to facts that exist" {
  expect not is_allowed("ann", :admin, db => db.add_page("more", page_using("toll")))
  expect not is_allowed("ann", :admin, db => revise_parking(edit db, page_using("toll")))
}

test "a page's wording only changes in a new version, which keeps the one before" {
  var page = Page { ..page_using("fee"), revision: 2 }
  match each(0..6) {
    0 => page.chapter = "Travel"
    1 => page.lines[0].pieces[0] = :reference("spare")
    2 => page.lines[0].pieces[1] = :typed(body.Typed { text: " for 30" })
    3 => page.lines[0].style = :heading
    4 => page.lines.push(Line { style: :paragraph, pieces: [] })
    else => page.revision += 1
  }

  expect not is_allowed("ann", :admin, db => db.put_page("parking", page))
  expect is_allowed("ann", :admin, db => revise_parking(edit db, page))
}

test "an earlier version can't be erased, rewritten or made up" {
  expect not is_allowed("ann", :admin, db => db.earlier_pages.remove(("parking", 1)))
  forged = Page { ..page_using("spare"), revision: each(0, 1, 2) }
  expect not is_allowed(
    "ann",
    :admin,
    db => db.earlier_pages.put(("parking", forged.revision), forged),
  )
}

test "a page's earlier versions are removed with it" {
  var db = State {}
  for id in ["parking", "visitors"] {
    db.add_page(id, page_using("fee"))
    db.revise_page(saved_state.fake_tx("ann", Moment.epoch()), id, page_using("spare"))
  }

  db.remove_page("parking")
  expect db.earlier_pages.all().keys() == [("visitors", 1)]
}
