// The finder's list of hand-typed copies, and what a writer does about each. Nothing is cached, so
// the list always agrees with the pages and the facts.
import calls { Seen }
import server/backend { Tx, User }
import ../share/body { Span }
import ../share/catalog { Catalog }
import ../share/finder { Finder, Found }
import ../share/repairs
import ../share/texts { Context }
import ./batches { Batch }
import ./pages { Edition }
import ./quoting
import ./roles { Role }
import ./state { Page, State }

const max_listed = 200

pub type Scope = handbook | page(id: Text) | fact(id: Text)

// A copy as a writer saw it when they decided. `value` is what a reference would show in its place.
pub data Sighting {
  page_id: Text,
  fact_id: Text,
  line: Int,
  start: Int,
  heading: Context?,
  before: Context,
  text: Text,
  after: Context,
  value: Text,
  is_coincidence: Bool,

  // The page's, if another of its lines has the same words, since an edit could swap the two.
  // Otherwise it's none, so that writers can repair one page together.
  revision: Int?,
}

// `rivals` names any other facts that the same words could be.
pub data ListedCopy {
  key id: Text,
  sighting: Sighting,
  page_title: Text,
  fact_name: Text,
  is_outdated: Bool,
  rivals: List<Text>,
}

// Only `coincidences` counts the copies that were marked as those.
pub data Tally { outdated: Int = 0, current: Int = 0, pages: Int = 0, coincidences: Int = 0 }

// A page that's too dense to search.
pub data UnsearchedPage { key id: Text, title: Text }

// `unlisted` is how many more there are than fit in the list. A batch takes those in too.
pub data Report {
  copies: List<ListedCopy>,
  unlisted: Int,
  unsearched: List<UnsearchedPage>,
  batches: List<Batch>,
}

pub data Repaired { copies: Int, page_ids: List<Text> }

pub data SearchedPage { id: Text, page: Page, copies: List<Found> }
data Search { pages: List<SearchedPage> = [], unsearched: List<UnsearchedPage> = [] }

export query tally(user: User, db: State) -> Tally {
  var total = Tally {}
  for searched in search(user, db, Finder(db.catalog(user)), :handbook).pages {
    open = searched.copies.filter(it => not it.is_coincidence)
    total.outdated += open.count(it => it.is_outdated)
    total.current += open.count(it => not it.is_outdated)
    total.coincidences += searched.copies.size - open.size
    if not open.is_empty() { total.pages += 1 }
  }

  total
}

// Lists either the copies to repair or the coincidences. Those that are out of date come first.
export query list(user: User, db: State, scope: Scope, are_coincidences: Bool) -> Report {
  // Each is a copy in a saved page, so it's a value of its fact, typed as whole words or numbers.
  claim if succeeds {
    every entry in result.copies {
      db.saved_page(entry.sighting.page_id) is some(page)
        and any found: Found { entry.sighting.is_of(found, page, db.catalog(user)) }
    }
  }

  claim if succeeds {
    every entry in result.copies {
      scope.has_page(entry.sighting.page_id)
        and scope.has_fact(entry.sighting.fact_id)
        and entry.sighting.is_coincidence == are_coincidences
    }
  }

  // Unless it's full, it has every copy that the finder gives of those that were asked for.
  claim if succeeds and result.copies.size < max_listed {
    every id: Text {
      if db.saved_page(id) is some(page)
          and scope.has_page(id)
          and Finder(db.catalog(user)).search(page.lines) is some(copies) {
        every found in copies {
          if scope.has_fact(found.fact_id) and found.is_coincidence == are_coincidences {
            any entry in result.copies {
              entry.sighting.page_id == id and entry.sighting.points_to(found)
            }
          }
        }
      }
    }
  }

  // No page is skipped silently.
  claim if succeeds {
    every id: Text {
      if db.saved_page(id) is some(page) and scope.has_page(id) {
        (Finder(db.catalog(user)).search(page.lines) is none)
          == any named in result.unsearched { named.id == id }
      }
    }
  }

  facts = db.catalog(user)
  Search { pages, unsearched } = search(user, db, Finder(facts), scope)
  var wanted = wanted_copies(pages, scope, are_coincidences)
  unlisted = max(0, wanted.size - max_listed)
  wanted.truncate(max_listed)
  offered = if are_coincidences or scope is :page(_) { [] } else { batches.offered(pages, facts) }
  Report {
    copies: wanted.map(((index, found)) => listed(pages[index], found, facts)),
    unlisted,
    unsearched,
    batches: offered.filter(batch => wanted.any(((_, found)) => found.fact_id == batch.fact_id)),
  }
}

// Returns the version that it made, so that the writer can undo it.
export mutation link(user: User, edit db: State, edit tx: Tx, seen: Seen<Sighting>) -> Edition {
  // What's linked is a whole copy, with the place and the text that the writer saw.
  claim if succeeds {
    (old db).saved_page(seen.value.page_id) is some(before)
      and db.saved_page(seen.value.page_id) is some(after)
      and after.chapter == before.chapter
      and any it: Found {
        seen.value.is_of(it, before, (old db).catalog(user))
          and repairs.is_linked(before.lines, after.lines, it)
      }
  }

  claim db.differs_only_in_page(old db, seen.value.page_id)

  id = seen.value.page_id
  var page = db.page_to_change(user, id)
  found = find_again(seen, page, db.catalog(user))
  repairs.link(edit page.lines, found)
  db.revise_page(tx, id, page)
  Edition { id, revision: db.page(user, id).revision }
}

// Repairs all the copies that a fact's button counted, or none.
export mutation link_all(user: User, edit db: State, edit tx: Tx, seen: Seen<Batch>) -> Repaired {
  claim if succeeds {
    user.role >= Role.writer.rank() and result.copies == seen.value.count
  }

  claim db.has_same_facts(old db)

  // A page with copies to repair gets one version, which links just those. The rest get none.
  claim if succeeds {
    every id: Text {
      is_pressed(
        (old db).saved_page(id),
        db.saved_page(id),
        seen.value.fact_id,
        (old db).catalog(user),
        tx.user_id,
      )
    }
  }

  (fact_id, facts) = (seen.value.fact_id, db.catalog(user))
  pages = search(user, db, Finder(facts), :handbook).pages
  batch = batches.offered(pages, facts).first_where(it => it.fact_id == fact_id)
    else fail calls.invalid(batch_changed)
  seen.check_unchanged(batch, batch_changed)

  prove db.saved_fact(fact_id) is not none
  var repaired = Repaired { copies: 0, page_ids: [] }
  for done, searched in pages {
    invariant db.has_same_facts(old db)
    invariant if (old db).is_valid() { db.is_valid() }
    invariant repaired.copies == batches.count_in(pages[..done], fact_id)
    invariant every id: Text {
      if any earlier in pages[..done] { earlier.id == id } {
        is_pressed((old db).saved_page(id), db.saved_page(id), fact_id, facts, tx.user_id)
      } else {
        db.saved_page(id) == (old db).saved_page(id)
      }
    }

    copies = batches.repairable(searched.copies).filter(it => it.fact_id == fact_id)
    prove db.saved_page(searched.id) == searched.page
    prove copies == batch_in(searched.page, fact_id, facts)
    if copies.is_empty() { continue }
    spec previous = db
    var page = db.page_to_change(user, searched.id)
    repairs.link_all(edit page.lines, copies)
    db.revise_page(tx, searched.id, page)
    prove db.differs_only_in_page(previous, searched.id)
    prove is_pressed(searched.page, db.saved_page(searched.id), fact_id, facts, tx.user_id)
    repaired.copies += copies.size
    repaired.page_ids.push(searched.id)
  }

  repaired
}

const batch_changed = "This fact or its copies have just changed, so nothing was repaired."

// This changes nothing that a reader sees, so it doesn't count as an edit of the page.
export mutation set_coincidence(
  user: User,
  edit db: State,
  seen: Seen<Sighting>,
  is_coincidence: Bool,
) {
  // The copy that the writer saw is marked, and the page's words and references are as they were.
  claim if succeeds {
    (old db).saved_page(seen.value.page_id) is some(before)
      and db.saved_page(seen.value.page_id) is some(after)
      and after == Page { ..before, lines: after.lines }
      and body.are_worded_alike(before.lines, after.lines)
      and any it: Found {
        seen.value.is_of(it, before, (old db).catalog(user))
          and repairs.is_marked(before.lines, after.lines, it, is_coincidence)
      }
  }

  claim db.differs_only_in_page(old db, seen.value.page_id)

  id = seen.value.page_id
  var page = db.page_to_change(user, id)
  found = find_again(seen, page, db.catalog(user))
  repairs.set_coincidence(edit page.lines, found, is_coincidence)
  db.put_page(id, page)
}

fn search(user: User, db: State, searcher: Finder, scope: Scope) -> Search {
  claim if succeeds { user.role >= Role.writer.rank() }
  claim if succeeds {
    every searched in result.pages {
      scope.has_page(searched.id)
        and db.saved_page(searched.id) == searched.page
        and searcher.search(searched.page.lines) == searched.copies
    }
  }

  claim if succeeds {
    every named in result.unsearched {
      db.saved_page(named.id) is some(page) and searcher.search(page.lines) is none
    }
  }

  claim if succeeds {
    every id: Text {
      if db.saved_page(id) is not none and scope.has_page(id) { result.has(id) }
    }
  }

  claim if succeeds {
    every i, a in result.pages {
      every b in result.pages[..i] { a.id != b.id }
    }
  }

  state.check_may_write(user)
  pages = if scope is :page(id) { [(copy id, db.page(user, id))] } else { db.all_pages(user) }
  var outcome = Search {}
  for done, (id, page) in pages {
    invariant every (earlier, _) in pages[..done] { outcome.has(earlier) }
    invariant every searched in outcome.pages {
      every (later, _) in pages[done..] { searched.id != later }
    }

    invariant every i, a in outcome.pages {
      every b in outcome.pages[..i] { a.id != b.id }
    }

    match searcher.search(page.lines) {
      some(copies) => outcome.pages.push(SearchedPage { id, page, copies })
      none => outcome.unsearched.push(UnsearchedPage {
        id,
        title: body.title(page.lines, searcher.facts),
      })
    }
  }

  outcome
}

// Each comes with the index of its page.
fn wanted_copies(
  pages: [SearchedPage],
  scope: Scope,
  are_coincidences: Bool,
) -> List<(Size, Found)> {
  claim every (index, found) in result {
    index < pages.size
      and pages[index].copies.has(found)
      and scope.has_fact(found.fact_id)
      and found.is_coincidence == are_coincidences
  }

  claim every index, searched in pages {
    every found in searched.copies {
      if scope.has_fact(found.fact_id) and found.is_coincidence == are_coincidences {
        result.has((index, found))
      }
    }
  }

  var wanted = List<(Size, Found)>()
  for index, searched in pages {
    for found in searched.copies {
      if scope is :fact(id) and found.fact_id != id { continue }
      if found.is_coincidence == are_coincidences { wanted.push((index, found)) }
    }
  }

  wanted.sort_by(((_, found)) => not found.is_outdated)
  wanted
}

// A sighting comes from the browser, so it only picks among the copies that the finder has found.
fn find_again(seen: Seen<Sighting>, page: Page, facts: Catalog) -> Found {
  claim if succeeds {
    seen.value.is_of(result, page, facts) and facts.facts.has(result.fact_id)
  }

  Sighting { page_id, fact_id, line, start, .. } = seen.value
  copies = Finder(facts).search(page.lines)
    else fail calls.invalid("That page is now too dense to search.")
  found = copies.first_where(it => {
    it.line == line and it.in_line.start == start and it.fact_id == fact_id
  })
    else fail calls.invalid(
      "That copy has just been repaired, or its page or fact has been edited."
    )

  seen.check_unchanged(sighting_of(page_id, page, found, facts))
  found
}

fn listed(searched: SearchedPage, found: Found, facts: Catalog) -> ListedCopy {
  claim result.sighting.page_id == searched.id and result.sighting.points_to(found)

  rivals = searched.copies.filter(it => {
    (it.line, it.in_line) == (found.line, found.in_line) and it != found and not it.is_coincidence
  })

  ListedCopy {
    id: "{searched.id} {found.line} {found.in_line.start} {found.fact_id}",
    sighting: sighting_of(searched.id, searched.page, found, facts),
    page_title: body.title(searched.page.lines, facts),
    fact_name: facts.fact(found.fact_id).name,
    is_outdated: found.is_outdated,
    rivals: rivals.map(it => facts.fact(it.fact_id).name),
  }
}

fn sighting_of(page_id: Str, page: Page, found: Found, facts: Catalog) -> Sighting {
  claim result.page_id == page_id and result.points_to(found)

  chars = page.lines[found.line].text(facts).char_list()
  Span { start, end } = found.in_line
  before = Span { start: start - quoting.size_of_ending(chars[..start]), end: start }
  after = Span { start: end, end: end + quoting.size_of_opening(chars[end..]) }
  quoted = Span { start: before.start, end: after.end }.text_in(chars)
  has_twin = page.lines.count(line => line.text(facts).contains(quoted)) > 1
  Sighting {
    page_id,
    fact_id: found.fact_id,
    line: found.line,
    start,
    heading: heading_over(found, page, facts),
    before: (if before.start > 0 { "…" } else { "" }) + before.text_in(chars),
    text: found.text,
    after: after.text_in(chars) + (if after.end < chars.size { "…" } else { "" }),
    value: facts.fact(found.fact_id).value,
    is_coincidence: found.is_coincidence,
    revision: if has_twin { page.revision } else { none },
  }
}

fn heading_over(found: Found, page: Page, facts: Catalog) -> Context? {
  whole = (try page.lines[..found.line].last_where(it => it.style == :heading)).text(facts)
  start = quoting.opening(whole)
  Context(start + (if start.size < whole.size { "…" } else { "" }))
}

// ## What the claims mean

spec fn Sighting.is_of(self, found: Found, page: Page, facts: Catalog) -> Bool {
  @points_to(found) and page.lines.get(found.line) is some(line) and found.is_copy_in(line, facts)
}

spec fn Sighting.points_to(self, found: Found) -> Bool {
  @fact_id == found.fact_id
    and @line == found.line
    and @start == found.in_line.start
    and @text == found.text
    and @is_coincidence == found.is_coincidence
}

spec fn batch_in(page: Page, fact_id: Text, facts: Catalog) -> [Found] {
  copies = Finder(facts).search(page.lines) else return []
  batches.repairable(copies).filter(it => it.fact_id == fact_id)
}

spec fn is_pressed(was: Page?, now: Page?, fact_id: Text, facts: Catalog, editor_id: Text) -> Bool {
  (some(before), some(after)) = (was, now) else return was == now
  copies = batch_in(before, fact_id, facts)
  if copies.is_empty() { return after == before }
  after.revision == before.revision + 1
    and after.editor_id == editor_id
    and after.chapter == before.chapter
    and repairs.are_linked(before.lines, after.lines, copies)
}

spec fn Search.has(self, page_id: Text) -> Bool {
  (any searched in @pages { searched.id == page_id })
    or any named in @unsearched { named.id == page_id }
}

spec fn Scope.has_page(self, page_id: Text) -> Bool {
  if self is :page(id) { id == page_id } else { true }
}

spec fn Scope.has_fact(self, fact_id: Text) -> Bool {
  if self is :fact(id) { id == fact_id } else { true }
}
