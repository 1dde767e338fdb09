// The finder's list of hand-typed copies. Nothing is cached, so the list always agrees with the
// pages and the facts. Its parts make the changes, so those are called at /_calls/copies/ too.
part batches, settling

import calls { Seen }
import codec
import sha256 { Sha256 }
import server/backend { Tx, User }
import ../share/body
import ../share/catalog { Catalog }
import ../share/finder { Finder, Found }
import ../share/repairs
import ./listing { ListedCopy, Sighting, find_again, listed }
import ./pages { Edition }
import ./repairable
import ./roles { Role }
import ./state { Page, State }
import ./survey { Request, Row, Scope, Tally, UnsearchedPage, max_listed, search }

// `unlisted` is how many more there are than fit in the list.
pub data Report {
  copies: List<ListedCopy>,
  unlisted: Int,
  unsearched: List<UnsearchedPage>,
  batches: List<Batch>,
}

export query tally(user: User, db: State) -> Tally {
  search(user, db, Finder(db.catalog(user)), Request.to_repair(:handbook)).tally
}

// The tally can't have changed unless this has, and this is quick however large the handbook is.
export query stamp(user: User, db: State) -> Text { db.edit_stamp(user) }

// Lists either the copies to repair or the coincidences. Those that are out of date come first.
export query list(user: User, db: State, scope: Scope, are_coincidences: Bool) -> Report {
  // Each is a copy in a saved page, so it's a value of its fact, typed as whole words or numbers.
  claim if succeeds {
    every entry in result.copies {
      db.saved_page(entry.sighting.page_id) is some(page)
        and any found: Found { entry.sighting.is_of(found, page, db.catalog(user)) }
    }
  }

  claim if succeeds {
    every entry in result.copies {
      scope.has_page(entry.sighting.page_id)
        and scope.has_fact(entry.sighting.fact_id)
        and entry.sighting.is_coincidence == are_coincidences
    }
  }

  // Unless it's full, it has every copy that the finder gives of those that were asked for.
  claim if succeeds and result.copies.size < max_listed {
    every id: Text {
      if db.saved_page(id) is some(page)
          and scope.has_page(id)
          and Finder(db.catalog(user)).search(page.lines) is some(findings) {
        every found in findings.copies {
          if scope.has_fact(found.fact_id) and found.is_coincidence == are_coincidences {
            any entry in result.copies {
              entry.sighting.page_id == id and entry.sighting.points_to(found)
            }
          }
        }
      }
    }
  }

  // Its rows are the ones that a press chooses from, and a button counts those that it would
  // repair.
  claim if succeeds {
    search(user, db, Finder(db.catalog(user)), Request { scope, are_coincidences }) returns shown
      and result.copies.size == shown.rows().size
      and (every i, row in shown.rows() {
        result.copies[i].sighting.page_id == row.page_id
          and result.copies[i].sighting.points_to(row.found)
      })
      and every batch in result.batches {
        batch.scope == scope and batch.count == chosen(shown.rows(), batch.fact_id).size
      }
  }

  // No page is skipped silently.
  claim if succeeds {
    every id: Text {
      if db.saved_page(id) is some(page) and scope.has_page(id) {
        (Finder(db.catalog(user)).search(page.lines) is none)
          == any named in result.unsearched { named.id == id }
      }
    }
  }

  (facts, request) = (db.catalog(user), Request { scope, are_coincidences })
  outcome = search(user, db, Finder(facts), request)
  rows = outcome.rows()
  var copies = List<ListedCopy>()
  for done, row in rows {
    invariant copies.size == done and every i, entry in copies {
      entry.sighting.page_id == rows[i].page_id and entry.sighting.points_to(rows[i].found)
    }

    copies.push(listed(row, db.page(user, row.page_id), facts))
  }

  prove every row in rows {
    any entry in copies {
      entry.sighting.page_id == row.page_id and entry.sighting.points_to(row.found)
    }
  }

  prove every id: Text {
    if scope.has_page(id) { outcome.covers(id, db, Finder(facts), request) }
  }

  Report {
    copies,
    unlisted: outcome.total - rows.size,
    unsearched: outcome.unsearched,
    batches: if scope is :page(_) { [] } else { offered(rows, scope, facts) },
  }
}
