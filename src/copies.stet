// The finder's list of hand-typed copies, and what a writer does about each. Nothing is cached, so
// the list always agrees with the pages and the facts.
import calls { Seen }
import server/backend { Tx, User }
import ../share/body { Span }
import ../share/catalog { Catalog }
import ../share/finder { Finder, Found }
import ../share/repairs
import ./pages { Edition }
import ./state { Page, State }

const max_listed = 200
const context_characters = 70

pub type Scope = handbook | page(id: Text) | fact(id: Text)

// A copy as a writer saw it when they decided. `value` is what a reference would show in its place.
pub data Sighting {
  page_id: Text,
  fact_id: Text,
  line: Int,
  start: Int,
  heading: Text?,
  before: Text,
  text: Text,
  after: Text,
  value: Text,
  is_coincidence: Bool,
}

// `rivals` names any other facts that the same words could be.
pub data ListedCopy {
  key id: Text,
  sighting: Sighting,
  page_title: Text,
  fact_name: Text,
  is_outdated: Bool,
  rivals: List<Text>,
}

// Only `coincidences` counts the copies that were marked as those.
pub data Tally { outdated: Int = 0, current: Int = 0, pages: Int = 0, coincidences: Int = 0 }

// `unlisted` is how many more there are than fit in the list.
pub data Report { copies: List<ListedCopy>, unlisted: Int }

data SearchedPage { id: Text, page: Page, copies: List<Found> }

export query tally(user: User, db: State) -> Tally {
  var total = Tally {}
  for searched in search(user, db, Finder(db.catalog(user)), :handbook) {
    open = searched.copies.filter(it => not it.is_coincidence)
    total.outdated += open.count(it => it.is_outdated)
    total.current += open.count(it => not it.is_outdated)
    total.coincidences += searched.copies.size - open.size
    if not open.is_empty() { total.pages += 1 }
  }

  total
}

// Lists either the copies to repair or the coincidences. Those that are out of date come first.
export query list(user: User, db: State, scope: Scope, are_coincidences: Bool) -> Report {
  facts = db.catalog(user)
  pages = search(user, db, Finder(facts), scope)
  var wanted = List<(Size, Found)>()
  for index, searched in pages {
    for found in searched.copies {
      if scope is :fact(id) and found.fact_id != id { continue }
      if found.is_coincidence == are_coincidences { wanted.push((index, found)) }
    }
  }

  wanted.sort_by(((_, found)) => not found.is_outdated)
  unlisted = max(0, wanted.size - max_listed)
  wanted.truncate(max_listed)
  Report { copies: wanted.map(((index, found)) => listed(pages[index], found, facts)), unlisted }
}

// Returns the version that it made, so that the writer can undo it.
export mutation link(user: User, edit db: State, edit tx: Tx, seen: Seen<Sighting>) -> Edition {
  id = seen.value.page_id
  var page = db.page_to_change(user, id)
  found = find_again(seen, page, db.catalog(user))
  repairs.link(edit page.lines, found)
  db.revise_page(tx, id, page)
  Edition { id, revision: db.page(user, id).revision }
}

// This changes nothing that a reader sees, so it doesn't count as an edit of the page.
export mutation set_coincidence(
  user: User,
  edit db: State,
  seen: Seen<Sighting>,
  is_coincidence: Bool,
) {
  id = seen.value.page_id
  var page = db.page_to_change(user, id)
  found = find_again(seen, page, db.catalog(user))
  repairs.set_coincidence(edit page.lines, found, is_coincidence)
  db.put_page(id, page)
}

fn search(user: User, db: State, searcher: Finder, scope: Scope) -> List<SearchedPage> {
  state.check_may_write(user)
  pages = if scope is :page(id) { [(copy id, db.page(user, id))] } else { db.all_pages(user) }
  pages.map(((id, page)) => SearchedPage { id, page, copies: searcher.search(page.lines) })
}

// A sighting comes from the browser, so it only picks among the copies that the finder has found.
fn find_again(seen: Seen<Sighting>, page: Page, facts: Catalog) -> Found {
  Sighting { page_id, fact_id, line, start, .. } = seen.value
  found = Finder(facts).search(page.lines).first_where(it => {
    it.line == line and it.in_line.start == start and it.fact_id == fact_id
  }) else fail calls.invalid("That copy has just been repaired, or its page has been edited.")

  seen.check_unchanged(sighting_of(page_id, page, found, facts))
  found
}

fn listed(searched: SearchedPage, found: Found, facts: Catalog) -> ListedCopy {
  rivals = searched.copies.filter(it => {
    (it.line, it.in_line) == (found.line, found.in_line) and it != found and not it.is_coincidence
  })

  ListedCopy {
    id: "{searched.id} {found.line} {found.in_line.start} {found.fact_id}",
    sighting: sighting_of(searched.id, searched.page, found, facts),
    page_title: body.title(searched.page.lines, facts),
    fact_name: facts.fact(found.fact_id).name,
    is_outdated: found.is_outdated,
    rivals: rivals.map(it => facts.fact(it.fact_id).name),
  }
}

fn sighting_of(page_id: Str, page: Page, found: Found, facts: Catalog) -> Sighting {
  chars = page.lines[found.line].text(facts).char_list()
  Span { start, end } = found.in_line
  before = Span { start: max(0, start - context_characters), end: start }
  after = Span { start: end, end: min(chars.size, end + context_characters) }
  Sighting {
    page_id,
    fact_id: found.fact_id,
    line: found.line,
    start,
    heading: page.lines[..found.line].last_where(it => it.style == :heading)?.text(facts),
    before: (if before.start > 0 { "…" } else { "" }) + before.text_in(chars),
    text: found.text,
    after: after.text_in(chars) + (if after.end < chars.size { "…" } else { "" }),
    value: facts.fact(found.fact_id).value,
    is_coincidence: found.is_coincidence,
  }
}
