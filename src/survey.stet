// Searches the handbook, and keeps the copies that a list has room for.
import server/backend { User }
import ../share/catalog { Catalog }
import ../share/finder { Finder, Findings, Found }
import ./repairable { Surroundings, is_repairable }
import ./roles { Role }
import ./search_limits
import ./state { Page, State }

pub const max_listed = 200

pub type Scope = handbook | page(id: Text) | fact(id: Text)

// A list has either the copies to repair or the coincidences.
pub data Request { scope: Scope, are_coincidences: Bool }

pub fn Request.to_repair(scope: Scope) -> Request { Request { scope, are_coincidences: false } }

fn Request.wants(self, found: Found) -> Bool {
  found.is_coincidence == @are_coincidences
    and if @scope is :fact(id) { id == found.fact_id } else { true }
}

// A copy that has a place in a list. `revision` is its page's.
pub data Row { page_id: Text, revision: Int, found: Found, rivals: List<Text>, is_repairable: Bool }

// Only `coincidences` counts the copies that were marked as those.
pub data Tally { outdated: Int = 0, current: Int = 0, pages: Int = 0, coincidences: Int = 0 }

// A page that's too dense to search.
pub data UnsearchedPage { key id: Text, title: Text }

// It counts every copy that was asked for in `total`, but only keeps those that could be listed.
pub data Survey {
  tally: Tally = Tally {},
  total: Int = 0,
  outdated: List<Row> = [],
  current: List<Row> = [],
  unsearched: List<UnsearchedPage> = [],
}

pub fn Survey.rows(self) -> List<Row> {
  claim every row in result { @has(row) }
  claim if result.size < max_listed {
    @outdated.size + @current.size < max_listed and every row: Row {
      if @has(row) { result.has(row) }
    }
  }

  (@outdated + @current).first_items(max_listed)
}

pub fn search(user: User, db: State, searcher: Finder, request: Request) -> Survey {
  claim if succeeds { user.role >= Role.writer.rank() }
  claim if succeeds { result.is_sound(db, searcher, request) }
  claim if succeeds {
    every id: Text {
      if request.scope.has_page(id) { result.covers(id, db, searcher, request) }
    }
  }

  state.check_may_write(user)
  ids: List<Text> = if request.scope is :page(id) {
    [id]
  } else {
    db.by_title(user, db.searchable_page_ids(user, searcher.facts), searcher.facts)
  }

  var outcome = Survey {}, steps = 0
  for done, id in ids {
    invariant outcome.is_sound(db, searcher, request)
    invariant every earlier in ids[..done] { outcome.covers(earlier, db, searcher, request) }

    page = db.page(user, id)
    attempt = searcher.attempt(page.lines)
    steps += attempt.steps
    if steps > search_limits.max_handbook_steps { fail search_limits.too_large() }
    match attempt.findings {
      some(findings) => outcome.add(id, page, findings, searcher.facts, request)
      none =>
        outcome.unsearched.push(UnsearchedPage { id, title: page.listed_title(searcher.facts) })
    }
  }

  outcome
}

// Adds one page's copies.
fn Survey.add(
  edit self,
  id: Text,
  page: Page,
  findings: Findings,
  facts: Catalog,
  request: Request,
) {
  claim @unsearched == old @unsearched and @extends(old self)
  claim every row: Row {
    if @has(row) and not (old self).has(row) {
      row.page_id == id and row.is_among(findings, page, facts) and request.wants(row.found)
    }
  }

  claim every found in findings.copies {
    if request.wants(found) { @lists(id, found) }
  }

  copies = findings.copies
  @tally.add(copies)

  var by_line = Map<Size, Surroundings>()
  for done, found in copies {
    invariant every index, around in by_line {
      index < page.lines.size
        and around.chars == page.lines[index].text(facts).char_list()
        and findings.right_for_now.get(index) == around.right_for_now
    }

    invariant @unsearched == old @unsearched and @extends(old self)
    invariant every row: Row {
      if @has(row) and not (old self).has(row) {
        row.page_id == id and row.is_among(findings, page, facts) and request.wants(row.found)
      }
    }

    invariant every earlier in copies[..done] {
      if request.wants(earlier) { @lists(id, earlier) }
    }

    if not request.wants(found) { continue }
    @total += 1
    edit kept = if found.is_outdated { @outdated } else { @current }
    if kept.size >= max_listed { continue }
    line = page.lines[found.line]
    if not by_line.has(found.line) {
      by_line[found.line] = Surroundings(line, findings.right_for_now[found.line], facts)
    }

    kept.push(Row {
      page_id: id,
      revision: page.revision,
      found,
      rivals: rivals_of(found, copies, facts),
      is_repairable: is_repairable(found, copies, line, by_line[found.line]),
    })
  }
}

fn Tally.add(edit self, copies: [Found]) {
  coincidences = copies.count(it => it.is_coincidence)
  @outdated += copies.count(it => not it.is_coincidence and it.is_outdated)
  @current += copies.count(it => not it.is_coincidence and not it.is_outdated)
  @coincidences += coincidences
  if coincidences < copies.size { @pages += 1 }
}

fn rivals_of(found: Found, copies: [Found], facts: Catalog) -> List<Text> {
  rivals = copies.filter(it => {
    (it.line, it.in_line) == (found.line, found.in_line) and it != found and not it.is_coincidence
  })

  rivals.map(it => facts.fact(it.fact_id).name)
}

// ## What the claims mean

pub spec fn Scope.has_page(self, page_id: Text) -> Bool {
  if self is :page(id) { id == page_id } else { true }
}

pub spec fn Scope.has_fact(self, fact_id: Text) -> Bool {
  if self is :fact(id) { id == fact_id } else { true }
}

spec fn Survey.has(self, row: Row) -> Bool { @outdated.has(row) or @current.has(row) }

spec fn Survey.extends(self, earlier: Survey) -> Bool {
  @outdated.size >= earlier.outdated.size
    and @current.size >= earlier.current.size
    and every row: Row {
      if earlier.has(row) { @has(row) }
    }
}

// The copy has a row, or else there are enough to fill a list.
spec fn Survey.lists(self, page_id: Text, found: Found) -> Bool {
  @outdated.size + @current.size >= max_listed
    or any row: Row { @has(row) and row.page_id == page_id and row.found == found }
}

spec fn Row.is_among(self, findings: Findings, page: Page, facts: Catalog) -> Bool {
  findings.copies.has(@found)
    and page.lines.get(@found.line) is some(line)
    and findings.right_for_now.get(@found.line) is some(spans)
    and @is_repairable == repairable.is_beyond_doubt(
      @found,
      findings.copies,
      line,
      line.text(facts).char_list(),
      spans,
    )
}

pub spec fn Row.is_saved_in(self, db: State, searcher: Finder) -> Bool {
  db.saved_page(@page_id) is some(page)
    and searcher.search(page.lines) is some(findings)
    and @is_among(findings, page, searcher.facts)
}

// Each row is a copy that was asked for, and each page that's named is too dense to search.
spec fn Survey.is_sound(self, db: State, searcher: Finder, request: Request) -> Bool {
  (every row: Row {
    if @has(row) {
      row.is_saved_in(db, searcher)
        and request.scope.has_page(row.page_id)
        and request.wants(row.found)
    }
  })
    and every named in @unsearched {
      db.saved_page(named.id) is some(page) and searcher.search(page.lines) is none
    }
}

// The page is named, or else each of its copies that was asked for is listed.
pub spec fn Survey.covers(self, id: Text, db: State, searcher: Finder, request: Request) -> Bool {
  page = db.saved_page(id) else return true
  findings = searcher.search(page.lines) else return any named in @unsearched { named.id == id }
  every found in findings.copies {
    if request.wants(found) { @lists(id, found) }
  }
}
