// A page's earlier versions, which writers can compare and go back to.
import calls { Seen }
import server/backend { Tx, User }
import ../share/body
import ../share/catalog { Catalog, KnownFact }
import ../share/coincidences { keep_coincidences }
import ../share/markup
import ./account
import ./pages { Edition }
import ./state { Page, State }

pub data Version { key revision: Int, editor: Text, edited_at: Moment }

// `versions` has the newest first, which is the page as it is now.
pub data Timeline { edition: Edition, title: Text, versions: List<Version> }

// `before` is none if the version before this one wasn't kept, or there never was one.
pub data Comparison { revision: Int, before: Text?, after: Text }

export query timeline(user: User, db: State, id: Text) -> Timeline {
  page = db.page_to_change(user, id)
  Timeline {
    edition: Edition { id, revision: page.revision },
    title: body.title(page.lines, db.catalog(user)),
    versions: db.all_versions(user, id).map(version => Version {
      revision: version.revision,
      editor: account.name_of(db, version.editor_id),
      edited_at: version.edited_at,
    }),
  }
}

// What one revision changed, or else what the latest did.
export query compare(user: User, db: State, id: Text, revision: Int?) -> Comparison {
  wanted = revision else db.page(user, id).revision
  version = db.version(user, id, wanted) else fail calls.not_found(not_kept)
  facts = db.catalog(user)
  Comparison {
    revision: wanted,
    before: db.version(user, id, wanted - 1).map(earlier => text_of(earlier, facts)),
    after: text_of(version, facts),
  }
}

// Going back is an edit like any other, so it can be undone too.
export mutation restore(
  user: User,
  edit db: State,
  edit tx: Tx,
  seen: Seen<Edition>,
  revision: Int,
) {
  id = seen.value.id
  (page, facts) = (db.page_to_change(user, id), db.catalog(user))
  seen.check_unchanged(
    Edition { id, revision: page.revision },
    "This page has been edited since. See its history.",
  )
  version = db.version(user, id, revision) else fail calls.not_found(not_kept)
  if not body.references(version.lines).all(fact_id => facts.facts.has(fact_id)) {
    fail calls.invalid("That version can't be restored, since it uses a fact that's been deleted.")
  }

  lines = keep_coincidences(page.lines, version.lines, facts)
  db.revise_page(tx, id, Page { ..page, chapter: version.chapter, lines })
}

const not_kept = "That version of the page hasn't been kept."

// An earlier version doesn't count as a use, so it may refer to a fact that has been deleted.
fn text_of(version: Page, facts: Catalog) -> Text {
  named = body.references(version.lines).map(id => {
    facts.facts.get(id) else KnownFact { id, name: "a deleted fact", value: "" }
  })

  "Chapter: {version.chapter}\n{markup.write(version.lines, Catalog(named))}"
}
