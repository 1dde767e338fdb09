// What a writer does about one row: use the fact, mark a coincidence, or take that mark back.
part of copies

// Returns the version that it made, so that the writer can undo it.
export mutation link(user: User, edit db: State, edit tx: Tx, seen: Seen<Sighting>) -> Edition {
  // What's linked is a whole copy, with the place and the text that the writer saw.
  claim if succeeds {
    (old db).saved_page(seen.value.page_id) is some(before)
      and db.saved_page(seen.value.page_id) is some(after)
      and after.chapter == before.chapter
      and any it: Found {
        seen.value.is_of(it, before, (old db).catalog(user))
          and repairs.is_linked(before.lines, after.lines, it)
      }
  }

  claim db.differs_only_in_page(old db, seen.value.page_id)

  id = seen.value.page_id
  var page = db.page_to_change(user, id)
  found = find_again(seen, page, db.catalog(user))
  repairs.link(edit page.lines, found)
  db.revise_page(tx, id, page)
  Edition { id, revision: db.page(user, id).revision }
}

// This changes nothing that a reader sees, so it doesn't count as an edit of the page.
export mutation set_coincidence(
  user: User,
  edit db: State,
  seen: Seen<Sighting>,
  is_coincidence: Bool,
) {
  // The copy that the writer saw is marked, and the page's words and references are as they were.
  claim if succeeds {
    (old db).saved_page(seen.value.page_id) is some(before)
      and db.saved_page(seen.value.page_id) is some(after)
      and after == Page { ..before, lines: after.lines }
      and body.are_worded_alike(before.lines, after.lines)
      and any it: Found {
        seen.value.is_of(it, before, (old db).catalog(user))
          and repairs.is_marked(before.lines, after.lines, it, is_coincidence)
      }
  }

  claim db.differs_only_in_page(old db, seen.value.page_id)

  id = seen.value.page_id
  var page = db.page_to_change(user, id)
  found = find_again(seen, page, db.catalog(user))
  repairs.set_coincidence(edit page.lines, found, is_coincidence)
  db.put_page(id, page)
}
