// The finder's list of hand-typed copies, and what a writer does about each. Nothing is cached, so
// the list always agrees with the pages and the facts.
import calls { Seen }
import server/backend { Tx, User }
import ../share/body
import ../share/catalog { Catalog }
import ../share/finder { Finder, Found }
import ../share/repairs
import ./batches { Batch }
import ./listing { ListedCopy, Sighting, find_again, listed }
import ./pages { Edition }
import ./repairable { is_repairable }
import ./roles { Role }
import ./state { Page, State }
import ./survey { Request, Row, Scope, Tally, UnsearchedPage, max_listed, search }

// `unlisted` is how many more there are than fit in the list.
pub data Report {
  copies: List<ListedCopy>,
  unlisted: Int,
  unsearched: List<UnsearchedPage>,
  batches: List<Batch>,
}

pub data Repaired { copies: Int, page_ids: List<Text> }

export query tally(user: User, db: State) -> Tally {
  search(user, db, Finder(db.catalog(user)), Request.to_repair(:handbook)).tally
}

// The tally can't have changed unless this has, and this is quick however large the handbook is.
export query stamp(user: User, db: State) -> Text { db.edit_stamp(user) }

// Lists either the copies to repair or the coincidences. Those that are out of date come first.
export query list(user: User, db: State, scope: Scope, are_coincidences: Bool) -> Report {
  // Each is a copy in a saved page, so it's a value of its fact, typed as whole words or numbers.
  claim if succeeds {
    every entry in result.copies {
      db.saved_page(entry.sighting.page_id) is some(page)
        and any found: Found { entry.sighting.is_of(found, page, db.catalog(user)) }
    }
  }

  claim if succeeds {
    every entry in result.copies {
      scope.has_page(entry.sighting.page_id)
        and scope.has_fact(entry.sighting.fact_id)
        and entry.sighting.is_coincidence == are_coincidences
    }
  }

  // Unless it's full, it has every copy that the finder gives of those that were asked for.
  claim if succeeds and result.copies.size < max_listed {
    every id: Text {
      if db.saved_page(id) is some(page)
          and scope.has_page(id)
          and Finder(db.catalog(user)).search(page.lines) is some(copies) {
        every found in copies {
          if scope.has_fact(found.fact_id) and found.is_coincidence == are_coincidences {
            any entry in result.copies {
              entry.sighting.page_id == id and entry.sighting.points_to(found)
            }
          }
        }
      }
    }
  }

  // Its rows are the ones that a press chooses from, and a button counts those that it would
  // repair.
  claim if succeeds {
    search(user, db, Finder(db.catalog(user)), Request { scope, are_coincidences }) returns shown
      and result.copies.size == shown.rows().size
      and (every i, row in shown.rows() {
        result.copies[i].sighting.page_id == row.page_id
          and result.copies[i].sighting.points_to(row.found)
      })
      and every batch in result.batches {
        batch.scope == scope and batch.count == batches.chosen(shown.rows(), batch.fact_id).size
      }
  }

  // No page is skipped silently.
  claim if succeeds {
    every id: Text {
      if db.saved_page(id) is some(page) and scope.has_page(id) {
        (Finder(db.catalog(user)).search(page.lines) is none)
          == any named in result.unsearched { named.id == id }
      }
    }
  }

  (facts, request) = (db.catalog(user), Request { scope, are_coincidences })
  outcome = search(user, db, Finder(facts), request)
  rows = outcome.rows()
  var copies = List<ListedCopy>()
  for done, row in rows {
    invariant copies.size == done and every i, entry in copies {
      entry.sighting.page_id == rows[i].page_id and entry.sighting.points_to(rows[i].found)
    }

    copies.push(listed(row, db.page(user, row.page_id), facts))
  }

  prove every row in rows {
    any entry in copies {
      entry.sighting.page_id == row.page_id and entry.sighting.points_to(row.found)
    }
  }

  prove every id: Text {
    if scope.has_page(id) { outcome.covers(id, db, Finder(facts), request) }
  }

  Report {
    copies,
    unlisted: outcome.total - rows.size,
    unsearched: outcome.unsearched,
    batches: if scope is :page(_) { [] } else { batches.offered(rows, scope, facts) },
  }
}

// Returns the version that it made, so that the writer can undo it.
export mutation link(user: User, edit db: State, edit tx: Tx, seen: Seen<Sighting>) -> Edition {
  // What's linked is a whole copy, with the place and the text that the writer saw.
  claim if succeeds {
    (old db).saved_page(seen.value.page_id) is some(before)
      and db.saved_page(seen.value.page_id) is some(after)
      and after.chapter == before.chapter
      and any it: Found {
        seen.value.is_of(it, before, (old db).catalog(user))
          and repairs.is_linked(before.lines, after.lines, it)
      }
  }

  claim db.differs_only_in_page(old db, seen.value.page_id)

  id = seen.value.page_id
  var page = db.page_to_change(user, id)
  found = find_again(seen, page, db.catalog(user))
  repairs.link(edit page.lines, found)
  db.revise_page(tx, id, page)
  Edition { id, revision: db.page(user, id).revision }
}

// Repairs all the rows that a fact's button counted, or none.
export mutation link_all(user: User, edit db: State, edit tx: Tx, seen: Seen<Batch>) -> Repaired {
  claim if succeeds {
    user.role >= Role.writer.rank() and result.copies == seen.value.count
  }

  claim db.has_same_facts(old db)
  claim if succeeds {
    every id: Text { db.has_history_of(old db, id) }
  }

  // A page with rows to repair gets one version, which links just those. The rest get none.
  spec known = (old db).catalog(user)
  spec request = Request.to_repair(seen.value.scope)
  claim if succeeds {
    search(user, old db, Finder(known), request) returns shown and every id: Text {
      is_pressed(
        (old db).saved_page(id),
        db.saved_page(id),
        copies_on(id, batches.chosen(shown.rows(), seen.value.fact_id)),
        tx.user_id,
      )
    }
  }

  claim if succeeds {
    search(user, old db, Finder(known), request) returns shown
      and every row in batches.chosen(shown.rows(), seen.value.fact_id) {
        is_safe_to_repair(row, old db, known)
      }
  }

  Batch { fact_id, scope, .. } = seen.value
  facts = db.catalog(user)
  rows = search(user, db, Finder(facts), Request.to_repair(scope)).rows()
  batch = batches.offered(rows, scope, facts).first_where(it => it.fact_id == fact_id)
    else fail calls.invalid(batch_changed)
  seen.check_unchanged(batch, batch_changed)

  chosen = batches.chosen(rows, fact_id)
  prove every row in chosen { row.is_saved_in(db, Finder(facts)) }
  prove every row in chosen { is_safe_to_repair(row, db, facts) }
  Repaired { copies: chosen.size, page_ids: link_rows(user, edit db, tx, chosen) }
}

// Returns the ids of the pages that it changed.
fn link_rows(user: User, edit db: State, tx: Tx, rows: [Row]) -> List<Text> {
  proved require every row in rows { db.saved_fact(row.found.fact_id) is not none }
  claim db.has_same_facts(old db)
  claim if (old db).is_valid() { db.is_valid() }
  claim if succeeds {
    every id: Text {
      is_pressed((old db).saved_page(id), db.saved_page(id), copies_on(id, rows), tx.user_id)
    }
  }

  claim if succeeds {
    every id: Text { db.has_history_of(old db, id) }
  }

  page_ids = Set.of(rows.map(row => copy row.page_id)).into_list()
  prove every row in rows { page_ids.has(row.page_id) }
  prove every id: Text { page_ids.has(id) != copies_on(id, rows).is_empty() }
  for done, id in page_ids {
    invariant db.has_same_facts(old db)
    invariant if (old db).is_valid() { db.is_valid() }
    invariant every other: Text { db.has_history_of(old db, other) }
    invariant every other: Text {
      if page_ids[..done].has(other) {
        is_pressed(
          (old db).saved_page(other),
          db.saved_page(other),
          copies_on(other, rows),
          tx.user_id,
        )
      } else {
        db.saved_page(other) == (old db).saved_page(other)
      }
    }

    spec previous = db
    copies = copies_on(id, rows)
    prove every found in copies { db.saved_fact(found.fact_id) is not none }
    var page = db.page_to_change(user, id)
    repairs.link_all(edit page.lines, copies)
    db.revise_page(tx, id, page)
    prove db.differs_only_in_page(previous, id)
    prove is_pressed(previous.saved_page(id), db.saved_page(id), copies, tx.user_id)
  }

  page_ids
}

fn copies_on(page_id: Text, rows: [Row]) -> List<Found> {
  claim every found: Found {
    result.has(found) == any row in rows { row.page_id == page_id and row.found == found }
  }

  rows.filter(row => row.page_id == page_id).map(row => copy row.found)
}

const batch_changed = "This fact or its copies have just changed, so nothing was repaired."

// This changes nothing that a reader sees, so it doesn't count as an edit of the page.
export mutation set_coincidence(
  user: User,
  edit db: State,
  seen: Seen<Sighting>,
  is_coincidence: Bool,
) {
  // The copy that the writer saw is marked, and the page's words and references are as they were.
  claim if succeeds {
    (old db).saved_page(seen.value.page_id) is some(before)
      and db.saved_page(seen.value.page_id) is some(after)
      and after == Page { ..before, lines: after.lines }
      and body.are_worded_alike(before.lines, after.lines)
      and any it: Found {
        seen.value.is_of(it, before, (old db).catalog(user))
          and repairs.is_marked(before.lines, after.lines, it, is_coincidence)
      }
  }

  claim db.differs_only_in_page(old db, seen.value.page_id)

  id = seen.value.page_id
  var page = db.page_to_change(user, id)
  found = find_again(seen, page, db.catalog(user))
  repairs.set_coincidence(edit page.lines, found, is_coincidence)
  db.put_page(id, page)
}

// ## What the claims mean

// It's a copy in a saved page, and none of those that the button has to leave to a writer.
spec fn is_safe_to_repair(row: Row, db: State, facts: Catalog) -> Bool {
  db.saved_page(row.page_id) is some(page)
    and page.lines.get(row.found.line) is some(line)
    and row.found.is_copy_in(line, facts)
    and row.found.spares_right_words(line, facts)
    and Finder(facts).search(page.lines) is some(copies)
    and is_repairable(row.found, copies, line, line.text(facts).char_list())
}

spec fn is_pressed(was: Page?, now: Page?, copies: [Found], editor_id: Text) -> Bool {
  if copies.is_empty() { return now == was }
  (some(before), some(after)) = (was, now) else return false
  after.revision == before.revision + 1
    and after.editor_id == editor_id
    and after.chapter == before.chapter
    and repairs.are_linked(before.lines, after.lines, copies)
}
