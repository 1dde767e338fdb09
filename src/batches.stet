// The button that repairs a fact's rows in one press: when it's offered, and what it does.
// repairable.stet says which rows it may take.
part of copies

// The rows that a fact's button offers to repair, in the list for `scope`. `fingerprint` stands for
// just where they are, and for the revisions of their pages.
pub data Batch { key fact_id: Text, scope: Scope, value: Text, count: Int, fingerprint: Text }

pub data Repaired { copies: Int, page_ids: List<Text> }

// A batch for each fact that has two or more of these rows to repair.
fn offered(rows: [Row], scope: Scope, facts: Catalog) -> List<Batch> {
  claim every batch in result {
    facts.facts.has(batch.fact_id)
      and batch.scope == scope
      and batch.count == chosen(rows, batch.fact_id).size
  }

  claim every id: Text {
    (chosen(rows, id).size >= 2) == any batch in result { batch.fact_id == id }
  }

  var batches = List<Batch>()
  for fact_id in Set.of(rows.map(row => copy row.found.fact_id)) {
    own = chosen(rows, fact_id)
    if own.size < 2 { continue }
    value = facts.fact(fact_id).value
    batches.push(Batch { fact_id, scope, value, count: own.size, fingerprint: fingerprint(own) })
  }

  batches
}

// The rows that the fact's button repairs.
fn chosen(rows: [Row], fact_id: Text) -> List<Row> {
  rows.filter(row => row.is_repairable and row.found.fact_id == fact_id)
}

fn fingerprint(rows: [Row]) -> Text {
  var hash = Sha256()
  for row in rows {
    Found { line, piece, in_piece, .. } = row.found
    hash.add("{row.page_id} {row.revision} {line} {piece} {in_piece.start} {in_piece.end}\n")
  }

  codec.hex(hash.digest())
}

// Repairs all the rows that a fact's button counted, or none.
export mutation link_all(user: User, edit db: State, edit tx: Tx, seen: Seen<Batch>) -> Repaired {
  claim if succeeds {
    user.role >= Role.writer.rank() and result.copies == seen.value.count
  }

  claim db.has_same_facts(old db)
  claim if succeeds {
    every id: Text { db.has_history_of(old db, id) }
  }

  // A page with rows to repair gets one version, which links just those. The rest get none.
  spec known = (old db).catalog(user)
  spec request = Request.to_repair(seen.value.scope)
  claim if succeeds {
    search(user, old db, Finder(known), request) returns shown and every id: Text {
      is_pressed(
        (old db).saved_page(id),
        db.saved_page(id),
        copies_on(id, chosen(shown.rows(), seen.value.fact_id)),
        tx.user_id,
      )
    }
  }

  claim if succeeds {
    search(user, old db, Finder(known), request) returns shown
      and every row in chosen(shown.rows(), seen.value.fact_id) {
        is_safe_to_repair(row, old db, known)
      }
  }

  Batch { fact_id, scope, .. } = seen.value
  facts = db.catalog(user)
  rows = search(user, db, Finder(facts), Request.to_repair(scope)).rows()
  batch = offered(rows, scope, facts).first_where(it => it.fact_id == fact_id)
    else fail calls.invalid(batch_changed)
  seen.check_unchanged(batch, batch_changed)

  own = chosen(rows, fact_id)
  prove every row in own { row.is_saved_in(db, Finder(facts)) }
  prove every row in own { is_safe_to_repair(row, db, facts) } by {
    if db.saved_page(row.page_id) is some(page) {
      repairable.no_right_words_are_cut(row.found, page.lines, Finder(facts))
    }
  }

  Repaired { copies: own.size, page_ids: link_rows(user, edit db, tx, own) }
}

// Returns the ids of the pages that it changed.
fn link_rows(user: User, edit db: State, tx: Tx, rows: [Row]) -> List<Text> {
  proved require every row in rows { db.saved_fact(row.found.fact_id) is not none }
  claim db.has_same_facts(old db)
  claim if (old db).is_valid() { db.is_valid() }
  claim if succeeds {
    every id: Text {
      is_pressed((old db).saved_page(id), db.saved_page(id), copies_on(id, rows), tx.user_id)
    }
  }

  claim if succeeds {
    every id: Text { db.has_history_of(old db, id) }
  }

  page_ids = Set.of(rows.map(row => copy row.page_id)).into_list()
  prove every row in rows { page_ids.has(row.page_id) }
  prove every id: Text { page_ids.has(id) != copies_on(id, rows).is_empty() }
  for done, id in page_ids {
    invariant db.has_same_facts(old db)
    invariant if (old db).is_valid() { db.is_valid() }
    invariant every other: Text { db.has_history_of(old db, other) }
    invariant every other: Text {
      if page_ids[..done].has(other) {
        is_pressed(
          (old db).saved_page(other),
          db.saved_page(other),
          copies_on(other, rows),
          tx.user_id,
        )
      } else {
        db.saved_page(other) == (old db).saved_page(other)
      }
    }

    spec previous = db
    copies = copies_on(id, rows)
    prove every found in copies { db.saved_fact(found.fact_id) is not none }
    var page = db.page_to_change(user, id)
    repairs.link_all(edit page.lines, copies)
    db.revise_page(tx, id, page)
    prove db.differs_only_in_page(previous, id)
    prove is_pressed(previous.saved_page(id), db.saved_page(id), copies, tx.user_id)
  }

  page_ids
}

fn copies_on(page_id: Text, rows: [Row]) -> List<Found> {
  claim every found: Found {
    result.has(found) == any row in rows { row.page_id == page_id and row.found == found }
  }

  rows.filter(row => row.page_id == page_id).map(row => copy row.found)
}

const batch_changed = "This fact or its copies have just changed, so nothing was repaired."

// ## What the claims mean

// It's a copy in a saved page, and none of those that the button has to leave to a writer.
spec fn is_safe_to_repair(row: Row, db: State, facts: Catalog) -> Bool {
  db.saved_page(row.page_id) is some(page)
    and page.lines.get(row.found.line) is some(line)
    and row.found.is_copy_in(line, facts)
    and repairable.spares_words_right_for_now(row.found, line, facts)
    and Finder(facts).search(page.lines) is some(findings)
    and findings.right_for_now.get(row.found.line) is some(spans)
    and repairable.is_beyond_doubt(
      row.found,
      findings.copies,
      line,
      line.text(facts).char_list(),
      spans,
    )
}

spec fn is_pressed(was: Page?, now: Page?, copies: [Found], editor_id: Text) -> Bool {
  if copies.is_empty() { return now == was }
  (some(before), some(after)) = (was, now) else return false
  after.revision == before.revision + 1
    and after.editor_id == editor_id
    and after.chapter == before.chapter
    and repairs.are_linked(before.lines, after.lines, copies)
}
