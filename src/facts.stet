// The facts: what each is called, what it says and who looks after it.
import calls { Edit, Seen }
import fields
import unicode
import extra/text_order
import server/backend { Tx, User }
import ../share/body
import ../share/numbers { Kind }
import ../share/texts { FactName, FactNote, FactValue, max_spellings }
import ./account
import ./roles { Role }
import ./state { database, Fact, State, Wording }

pub data ListedFact {
  key id: Text,
  name: Text,
  value: Text,
  owner: Text,
  page_count: Int,
  changed: Moment,
}

pub ListedFact is fields.Fields

// All that an owner can change about a fact, apart from its values and their spellings.
pub data Details { name: FactName, note: FactNote, owner_id: Text, kind: Kind = :text }

// If it's from before the handbook, `set_by` and `set_at` say who added it, and when.
pub data DatedValue {
  value: Text,
  set_by: Text,
  set_at: Moment,
  is_earlier: Bool,
  is_repeat: Bool,        // The fact has had this value again since.
  spellings: List<Text>,  // A repeat leaves these to the later entry.
}

// `history` has the newest value first, which is the present one.
pub data FactSheet {
  fact: ListedFact,
  value: FactValue,
  details: Details,
  history: List<DatedValue>,
  may_change: Bool,
}

export query list(user: User, db: State) -> List<ListedFact> {
  db.all_facts(user).map((id, fact) => listed(user, db, id, fact))
}

// The facts that a page uses, in the order that it first does.
export query on_page(user: User, db: State, page_id: Text) -> List<ListedFact> {
  var used = List<ListedFact>()
  for id in Set.of(body.references(db.page(user, page_id).lines)) {
    used.push(listed(user, db, id, db.fact(user, id)))
  }

  used
}

export query sheet(user: User, db: State, id: Text) -> FactSheet {
  fact = db.fact(user, id)
  FactSheet {
    fact: listed(user, db, id, fact),
    value: fact.current.value,
    details: details_of(fact),
    history: history_of(db, fact),
    may_change: state.may_change(user, fact),
  }
}

pub data Colleague { key id: Text, name: Text }

export query possible_owners(_user: User) -> List<Colleague> {
  var colleagues = database.members()
    .list().items
    .filter(member => not member.disabled)
    .map(member => {
      Colleague { id: member.id, name: account.name_of(database.state(), member.id) }
    })

  text_order.sort_by(edit colleagues, colleague => colleague.name)
  colleagues
}

export mutation add(
  user: User,
  edit db: State,
  edit tx: Tx,
  details: Details,
  value: FactValue,
) -> Text {
  state.check_may_write(user)
  id = tx.new_id()
  check_name_is_free(user, db, id, details.name)
  check_can_own(db, tx, details.owner_id)
  db.add_fact(id, Fact {
    name: texts.tidy(details.name),
    note: details.note,
    owner_id: details.owner_id,
    kind: details.kind,
    current: Wording { value: unicode.trim(value), author_id: user.id, since: tx.now },
  })

  id
}

export mutation set_value(
  user: User,
  edit db: State,
  edit tx: Tx,
  id: Text,
  change: Edit<FactValue>,
) -> FactValue {
  // The owner or an admin is only refused if the value has changed since they saw it.
  spec before = (old db).saved_fact(id)
  claim succeeds
    == (before is some(saved)
      and is_in_charge(user, saved)
      and change.over(saved.current.value) succeeds)

  // What they typed is then the fact's value, and the rest of the handbook is as it was.
  claim if succeeds and before is some(saved) and change.over(saved.current.value) returns wanted {
    db.saved_fact(id) is some(changed)
      and changed.current.value == unicode.trim(wanted)
      and result == changed.current.value
      and details_of(changed) == details_of(saved)
  }

  claim db.differs_only_in_fact(old db, id)

  var fact = db.fact_to_change(user, id)
  typed = change.over(fact.current.value)
  fact.reword(Wording { value: unicode.trim(typed), author_id: user.id, since: tx.now })
  db.put_fact(id, fact)
  fact.current.value
}

export mutation set_details(
  user: User,
  edit db: State,
  edit tx: Tx,
  id: Text,
  change: Edit<Details>,
) -> Details {
  // The kind that was chosen is saved, and every value, spelling and page is as it was.
  claim if succeeds {
    (old db).saved_fact(id) is some(before)
      and db.saved_fact(id) is some(after)
      and change.over(details_of(before)) returns wanted
      and identical(after, Fact {
        ..before,
        name: after.name,
        note: wanted.note,
        owner_id: wanted.owner_id,
        kind: wanted.kind,
      })
  }

  claim db.differs_only_in_fact(old db, id)

  saved = db.fact_to_change(user, id)
  Details { name, note, owner_id, kind } = change.over(details_of(saved))
  check_name_is_free(user, db, id, name)
  if owner_id != saved.owner_id { check_can_own(db, tx, owner_id) }
  changed = Fact { ..saved, name: texts.tidy(name), note, owner_id, kind }
  db.put_fact(id, changed)
  details_of(changed)
}

export mutation add_earlier_value(
  user: User,
  edit db: State,
  edit tx: Tx,
  id: Text,
  value: FactValue,
) {
  // The owner or an admin is only refused a value that the fact already has.
  spec before = (old db).saved_fact(id)
  spec wanted = unicode.trim(value)
  claim succeeds
    == (before is some(saved) and is_in_charge(user, saved) and not has_value(saved, wanted))

  // It's added under their name, and the rest of the fact and of the handbook is as it was.
  claim if succeeds and before is some(saved) {
    db.saved_fact(id) is some(changed)
      and identical(changed, Fact { ..saved, earlier: changed.earlier })
      and changed.earlier.last() is some(added)
      and changed.earlier == saved.earlier + [added]
      and added.value == wanted
      and added.author_id == user.id
  }

  claim db.differs_only_in_fact(old db, id)

  var fact = db.fact_to_change(user, id)
  typed = unicode.trim(value)
  if fact.has_had(typed) { fail calls.invalid(already_a_value, field: "value") }
  fact.earlier.push(Wording { value: typed, author_id: user.id, since: tx.now })
  db.put_fact(id, fact)
}

// It names the value that was shown, so a late call can't give the spelling to a newer one.
export mutation add_spelling(
  user: User,
  edit db: State,
  id: Text,
  value: Text,
  spelling: FactValue,
) {
  // The owner or an admin is only refused a repeat, or a spelling that there's no room for.
  spec before = (old db).saved_fact(id)
  spec wanted = unicode.trim(spelling)
  claim succeeds
    == (before is some(saved)
      and is_in_charge(user, saved)
      and has_value(saved, value)
      and not has_value(saved, wanted)
      and not saved.spellings_of(value).has(wanted)
      and saved.spellings_of(value).size < 20)

  claim if succeeds and before is some(saved) {
    db.saved_fact(id) is some(changed)
      and differs_only_in_spellings(changed, saved, value)
      and changed.spellings_of(value) == saved.spellings_of(value) + [wanted]
  }

  claim db.differs_only_in_fact(old db, id)

  var fact = db.fact_to_change(user, id)
  if not fact.has_had(value) { fail calls.invalid("This fact has never had that value.") }
  typed = FactValue(unicode.trim(spelling))
  if fact.has_had(typed) { fail calls.invalid(already_a_value, field: "spelling") }
  others = fact.spellings.get(value) else []
  if others.has(typed) {
    fail calls.invalid("This value already has that spelling.", field: "spelling")
  }

  if others.size == max_spellings {
    fail calls.invalid("A value can have up to {max_spellings} spellings.", field: "spelling")
  }

  fact.spellings[value] = others + [typed]
  db.put_fact(id, fact)
}

// It's no error if someone else has just removed it.
export mutation remove_spelling(user: User, edit db: State, id: Text, value: Text, spelling: Text) {
  spec before = (old db).saved_fact(id)
  claim succeeds == (before is some(saved) and is_in_charge(user, saved))
  claim if succeeds and before is some(saved) {
    db.saved_fact(id) is some(changed)
      and differs_only_in_spellings(changed, saved, value)
      and changed.spellings_of(value) == saved.spellings_of(value).filter(it => it != spelling)
  }

  claim db.differs_only_in_fact(old db, id)

  var fact = db.fact_to_change(user, id)
  others = fact.spellings.get(value) else return
  fact.spellings[value] = others.filter(it => it != spelling)
  db.put_fact(id, fact)
}

const already_a_value = "That's already one of this fact's values."

export mutation delete(user: User, edit db: State, seen: Seen<ListedFact>) {
  // The owner or an admin can always delete a fact that no page uses, if it's still as they saw it.
  spec fact_id = seen.value.id
  claim succeeds
    == ((old db).saved_fact(fact_id) is some(saved)
      and is_in_charge(user, saved)
      and not (old db).is_used(fact_id)
      and seen.check_unchanged(listed(user, old db, fact_id, saved)) succeeds)
  claim if succeeds { db.saved_fact(fact_id) is none }
  claim db.differs_only_in_fact(old db, fact_id)

  id = seen.value.id
  fact = db.fact_to_change(user, id)
  uses = db.count_pages_using(user, id)
  if uses > 0 {
    fail calls.invalid(
      "This fact can't be deleted while it's used on {uses.with_noun("page", "pages")}."
    )
  }

  seen.check_unchanged(listed(user, db, id, fact))
  db.remove_fact(id)
}

// This doesn't call `may_change`, or a mistake there would change the claims too.
spec fn is_in_charge(user: User, fact: Fact) -> Bool {
  fact.owner_id == user.id or user.role >= Role.admin.rank()
}

spec fn has_value(fact: Fact, value: Str) -> Bool {
  fact.current.value == value
    or (any wording in fact.former { wording.value == value })
    or any wording in fact.earlier { wording.value == value }
}

spec fn differs_only_in_spellings(after: Fact, before: Fact, value: Text) -> Bool {
  identical(after, Fact { ..before, spellings: after.spellings }) and every other: Text {
    other == value or after.spellings_of(other) == before.spellings_of(other)
  }
}

fn history_of(db: State, fact: Fact) -> List<DatedValue> {
  var history = List<DatedValue>(), shown = Set<Text>()
  for age, wording in fact.history() {
    is_repeat = not shown.add(wording.value)
    history.push(DatedValue {
      value: wording.value,
      set_by: account.name_of(db, wording.author_id),
      set_at: wording.since,
      is_earlier: age > fact.former.size,
      is_repeat,
      spellings: if is_repeat { [] } else { fact.spellings_of(wording.value) },
    })
  }

  history
}

fn listed(user: User, db: State, id: Str, fact: Fact) -> ListedFact {
  ListedFact {
    id,
    name: fact.name,
    value: fact.current.value,
    owner: account.name_of(db, fact.owner_id),
    page_count: db.count_pages_using(user, id),
    changed: fact.current.since,
  }
}

fn details_of(fact: Fact) -> Details {
  Details { name: fact.name, note: fact.note, owner_id: fact.owner_id, kind: fact.kind }
}

fn check_name_is_free(user: User, db: State, id: Str, name: Str) {
  wanted = texts.visible_key(name)
  if db.all_facts(user)
      .any((other, fact) => other != id and texts.visible_key(fact.name) == wanted) {
    fail calls.invalid("Another fact already has that name.", field: "name")
  }
}

pub fn check_can_own(db: State, tx: Tx, owner_id: Str) {
  if not db.names.has(owner_id) or tx.members.get(owner_id)?.disabled != false {
    fail calls.invalid("Choose an owner who still has an account.", field: "owner_id")
  }
}
