// Who may see and do what. Queries and mutations get their rows from these functions, and don't
// test the user themselves. Each takes a User, which only someone who has signed in can have.
part of state

pub fn is_admin(user: User) -> Bool { user.role >= Role.admin.rank() }
pub fn may_write(user: User) -> Bool { user.role >= Role.writer.rank() }

pub fn may_change(user: User, fact: Fact) -> Bool { is_admin(user) or fact.owner_id == user.id }

pub fn check_may_write(user: User) {
  if not may_write(user) {
    fail calls.forbidden("Only a writer can do that. An admin can make you one.")
  }
}

pub fn State.is_empty(self, _user: User) -> Bool { @facts.size() == 0 and @pages.size() == 0 }

// This changes whenever a fact or a page does.
pub fn State.edit_stamp(self, user: User) -> Text {
  check_may_write(user)
  "{@facts.watch_position()} {@pages.watch_position()}"
}

// Claims read the tables through these, which no code can call.
pub spec fn State.saved_fact(self, id: Str) -> Fact? { @facts.row(id) }
pub spec fn State.saved_page(self, id: Str) -> Page? { @pages.row(id) }

pub spec fn State.differs_only_in_fact(self, before: State, id: Text) -> Bool {
  @facts.differs_only_at(before.facts, id) and identical(@pages, before.pages)
}

pub spec fn State.differs_only_in_page(self, before: State, id: Text) -> Bool {
  @pages.differs_only_at(before.pages, id) and identical(@facts, before.facts)
}

pub spec fn State.has_same_facts(self, before: State) -> Bool { identical(@facts, before.facts) }

// The page's earlier versions are as they were, but for what one revision since `before` does.
pub spec fn State.has_history_of(self, before: State, id: Text) -> Bool {
  every revision: Int {
    was = before.earlier_pages.row((id, revision))
    @earlier_pages.row((id, revision)) == match before.pages.row(id) {
      some(page) if @pages.row(id) != page and revision == page.revision => some(page)
      some(page) if @pages.row(id) != page and revision == page.revision - kept_versions => none
      else => was
    }
  }
}

pub spec fn State.is_used(self, fact_id: Text) -> Bool {
  any id: Text {
    @pages.row(id) is some(page) and body.refers_to(page.lines, fact_id)
  }
}

// Whether it has just the saved facts, with their kinds, values and spellings.
pub spec fn State.is_catalog(self, known: Catalog) -> Bool {
  every id: Text {
    match (@facts.row(id), known.facts.get(id)) {
      (some(saved), some(fact)) => fact.value == saved.current.value
        and fact.kind == saved.kind
        and fact.former_values == (saved.former + saved.earlier).map(wording => wording.value)
        and fact.spellings == saved.spellings_of(fact.value)
        and fact.former_spellings == fact.former_values.flat_map(value => saved.spellings_of(value))
      (none, none) => true
      else => false
    }
  }
}

// ## Facts

// Every fact, by id.
pub fn State.all_facts(self, _user: User) -> Map<Text, Fact> { @facts.all().to_map() }

pub fn State.catalog(self, user: User) -> Catalog {
  claim @is_catalog(result)

  Catalog(@all_facts(user).map((id, fact) => fact.as_known(id)))
}

fn Fact.as_known(self, id: Str) -> KnownFact {
  former_values = (@former + @earlier).map(wording => Text(wording.value))
  KnownFact {
    id,
    name: @name,
    kind: @kind,
    value: @current.value,
    spellings: @spellings_of(@current.value),
    former_spellings: former_values.flat_map(value => @spellings_of(value)),
    former_values,
  }
}

pub fn State.fact(self, _user: User, id: Str) -> Fact {
  @facts.get(id) else fail calls.not_found("There's no such fact. It may have been deleted.")
}

pub fn State.fact_to_change(self, user: User, id: Str) -> Fact {
  // The rules would all hold if nobody could change a fact, so this claims exactly who is let in.
  claim succeeds
    == (@facts.row(id) is some(saved)
      and (saved.owner_id == user.id or user.role >= Role.admin.rank()))

  fact = @fact(user, id)
  if not may_change(user, fact) {
    owner = @names.get(fact.owner_id) else ""
    fail calls.forbidden("Only this fact's owner, {owner}, or an admin can change it.")
  }

  fact
}

// An account can only be removed once this has passed.
pub fn State.check_owns_no_fact(self, _admin: Staff, person_id: Str) {
  if @fact_owned_by(person_id) is some(fact) {
    fail calls.invalid("They own “{fact.name}”. Give that to someone else first.")
  }
}

// ## Pages
// A handbook may be far larger than a request's memory, so nothing here copies more than one page.

// The ids of as many pages as a list has room for, in the order that they were added.
pub fn State.page_ids(self, _user: User, after: Text?) -> List<Text> {
  @pages.all().after(after).limit(max_listed_pages).keys()
}

pub fn State.page_ids_using(self, _user: User, fact_id: Str) -> List<Text> {
  @pages.all_with_key(it => it.fact, fact_id).limit(max_listed_pages).keys()
}

// Every page's id, in the order that they were added. It fails if they're too much to search.
pub fn State.searchable_page_ids(self, _user: User, facts: Catalog) -> List<Text> {
  claim if succeeds {
    every id: Text { result.has(id) == (@saved_page(id) is not none) }
  }

  var size = 0
  for row in @pages.all() {
    size += row.read(page => search_limits.size_of(page.lines, facts))
    if size > search_limits.max_handbook_size { fail search_limits.too_large() }
  }

  @pages.all().keys()
}

pub fn State.by_title(self, user: User, take ids: List<Text>, facts: Catalog) -> List<Text> {
  claim every id: Text { result.has(id) == ids.has(id) }

  var sorted = ids
  text_order.sort_by(edit sorted, id => @read_page(user, id, page => page.listed_title(facts)))
  sorted
}

// Calls `f` on a page that's known to be there, without copying it.
pub fn State.read_page<R: Owned>(self, _user: User, id: Str, f: fn(Page) -> R) -> R {
  @pages.read(id, f) else panic("that page's id was just read")
}

pub fn State.page(self, _user: User, id: Str) -> Page {
  @pages.get(id) else fail calls.not_found("There's no such page. It may have been deleted.")
}

pub fn State.page_to_change(self, user: User, id: Str) -> Page {
  check_may_write(user)
  @page(user, id)
}

pub fn State.count_pages_using(self, _user: User, fact_id: Str) -> Int {
  claim (result > 0) == @is_used(fact_id)

  @pages.count_by(it => it.fact, fact_id)
}

// ## Earlier versions
// Only writers see these, since an edit may have taken out something that shouldn't be read.

// The newest comes first, and is the page as it is now.
pub fn State.all_versions(self, user: User, id: Str) -> List<Page> {
  claim succeeds == (user.role >= Role.writer.rank() and @saved_page(id) is not none)

  [@page_to_change(user, id)] + @earlier_pages.all().under(id).reversed().values()
}

pub fn State.version(self, user: User, id: Str, revision: Int) -> Page? {
  claim succeeds == (user.role >= Role.writer.rank() and @saved_page(id) is not none)

  page = @page_to_change(user, id)
  if page.revision == revision { page } else { @earlier_pages.get((id, revision)) }
}
