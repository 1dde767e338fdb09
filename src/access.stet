// Who may see and do what. Queries and mutations get their rows from these functions, and don't
// test the user themselves. Each takes a User, which only someone who has signed in can have.
part of state

pub fn is_admin(user: User) -> Bool { user.role >= Role.admin.rank() }
pub fn may_write(user: User) -> Bool { user.role >= Role.writer.rank() }

pub fn may_change(user: User, fact: Fact) -> Bool { is_admin(user) or fact.owner_id == user.id }

pub fn check_may_write(user: User) {
  if not may_write(user) {
    fail calls.forbidden("Only a writer can do that. An admin can make you one.")
  }
}

pub fn State.is_empty(self, _user: User) -> Bool { @facts.size() == 0 and @pages.size() == 0 }

// Claims read the tables through these, which no code can call.
pub spec fn State.saved_fact(self, id: Str) -> Fact? { @facts.row(id) }
pub spec fn State.saved_page(self, id: Str) -> Page? { @pages.row(id) }

pub spec fn State.differs_only_in_fact(self, before: State, id: Text) -> Bool {
  @facts.differs_only_at(before.facts, id) and identical(@pages, before.pages)
}

pub spec fn State.differs_only_in_page(self, before: State, id: Text) -> Bool {
  @pages.differs_only_at(before.pages, id) and identical(@facts, before.facts)
}

pub spec fn State.has_same_facts(self, before: State) -> Bool { identical(@facts, before.facts) }

pub spec fn State.is_used(self, fact_id: Text) -> Bool {
  any id: Text {
    @pages.row(id) is some(page) and body.refers_to(page.lines, fact_id)
  }
}

// Whether it has just the saved facts, with their kinds, values and spellings.
pub spec fn State.is_catalog(self, known: Catalog) -> Bool {
  every id: Text {
    match (@facts.row(id), known.facts.get(id)) {
      (some(saved), some(fact)) => fact.value == saved.current.value
        and fact.kind == saved.kind
        and fact.former_values == (saved.former + saved.earlier).map(wording => wording.value)
        and fact.spellings == saved.spellings_of(fact.value)
        and fact.former_spellings == fact.former_values.flat_map(value => saved.spellings_of(value))
      (none, none) => true
      else => false
    }
  }
}

// ## Facts

// Every fact, by id.
pub fn State.all_facts(self, _user: User) -> Map<Text, Fact> { @facts.all().to_map() }

pub fn State.catalog(self, user: User) -> Catalog {
  claim @is_catalog(result)

  Catalog(@all_facts(user).map((id, fact) => fact.as_known(id)))
}

fn Fact.as_known(self, id: Str) -> KnownFact {
  former_values = (@former + @earlier).map(wording => Text(wording.value))
  KnownFact {
    id,
    name: @name,
    kind: @kind,
    value: @current.value,
    spellings: @spellings_of(@current.value),
    former_spellings: former_values.flat_map(value => @spellings_of(value)),
    former_values,
  }
}

pub fn State.fact(self, _user: User, id: Str) -> Fact {
  @facts.get(id) else fail calls.not_found("There's no such fact. It may have been deleted.")
}

pub fn State.fact_to_change(self, user: User, id: Str) -> Fact {
  // The rules would all hold if nobody could change a fact, so this claims exactly who is let in.
  claim succeeds
    == (@facts.row(id) is some(saved)
      and (saved.owner_id == user.id or user.role >= Role.admin.rank()))

  fact = @fact(user, id)
  if not may_change(user, fact) {
    owner = @names.get(fact.owner_id) else ""
    fail calls.forbidden("Only this fact's owner, {owner}, or an admin can change it.")
  }

  fact
}

// An account can only be removed once this has passed.
pub fn State.check_owns_no_fact(self, _admin: Staff, person_id: Str) {
  if @fact_owned_by(person_id) is some(fact) {
    fail calls.invalid("They own “{fact.name}”. Give that to someone else first.")
  }
}

// ## Pages

// Every page with its id, in the order of their titles.
pub fn State.all_pages(self, user: User) -> List<(Text, Page)> {
  claim every (id, page) in result { @saved_page(id) == page }
  claim every id: Text {
    if @saved_page(id) is some(page) { result.has((id, page)) }
  }

  claim every i, (id, _) in result {
    every (earlier, _) in result[..i] { earlier != id }
  }

  facts = @catalog(user)
  var pages = @pages.all().to_list()
  text_order.sort_by(edit pages, ((_, page)) => body.title(page.lines, facts))
  pages
}

pub fn State.page(self, _user: User, id: Str) -> Page {
  @pages.get(id) else fail calls.not_found("There's no such page. It may have been deleted.")
}

pub fn State.page_to_change(self, user: User, id: Str) -> Page {
  check_may_write(user)
  @page(user, id)
}

pub fn State.count_pages_using(self, _user: User, fact_id: Str) -> Int {
  claim (result > 0) == @is_used(fact_id)

  @pages.count_by(it => it.fact, fact_id)
}

// ## Earlier versions
// Only writers see these, since an edit may have taken out something that shouldn't be read.

// The newest comes first, and is the page as it is now.
pub fn State.all_versions(self, user: User, id: Str) -> List<Page> {
  claim succeeds == (user.role >= Role.writer.rank() and @saved_page(id) is not none)

  [@page_to_change(user, id)] + @earlier_pages.all().under(id).reversed().values()
}

pub fn State.version(self, user: User, id: Str, revision: Int) -> Page? {
  claim succeeds == (user.role >= Role.writer.rank() and @saved_page(id) is not none)

  page = @page_to_change(user, id)
  if page.revision == revision { page } else { @earlier_pages.get((id, revision)) }
}
