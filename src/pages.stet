// Reading a page of the handbook, and writing one.
import calls { Edit, Seen }
import extra/text_order
import server/backend { Tx, User }
import ../share/body { Line }
import ../share/catalog { Catalog, KnownFact }
import ../share/coincidences { keep_coincidences }
import ../share/finder { Finder }
import ../share/markup
import ../share/reading { ShownLine }
import ../share/texts { Chapter, Title }
import ./account
import ./state { Page, State }

const max_title_characters = 200
const max_page_characters = 20_000

// A page as a writer edits it. The limits above aren't in its type, since a repair or a fact's new
// name can take a saved page past them.
pub data Source { title: Title, chapter: Chapter, text: Text }

pub data Edition { id: Text, revision: Int }

pub data Article {
  edition: Edition,
  title: Text,
  chapter: Text,
  lines: List<ShownLine>,
  editor: Text,
  edited_at: Moment,
}

export query article(user: User, db: State, id: Text) -> Article {
  // Anyone who is signed in is sent the whole page, with the value that each fact has now.
  claim succeeds == (db.saved_page(id) is not none)
  claim if succeeds and db.saved_page(id) is some(saved) {
    reading.shows(result.lines, saved.lines, db.catalog(user))
      and saved.lines.first() is some(title)
      and result.title == body.as_read(title.pieces, db.catalog(user))
  }

  (page, facts) = (db.page(user, id), db.catalog(user))

  // A page that's too dense to search has no marks, and `copies.list` tells its margin why.
  copies = if state.may_write(user) { Finder(facts).search(page.lines)?.copies else [] } else { [] }
  Article {
    edition: Edition { id, revision: page.revision },
    title: body.title(page.lines, facts),
    chapter: page.chapter,
    lines: reading.show(page.lines, facts, copies),
    editor: account.name_of(db, page.editor_id),
    edited_at: page.edited_at,
  }
}

export query source(user: User, db: State, id: Text) -> Source {
  source_of(db.page_to_change(user, id), db.catalog(user))
}

// What the editor needs beside a page's text. `saved_lines` tells its preview which copies are
// coincidences, and is empty for a new page.
pub data Supplies { facts: List<KnownFact>, chapters: List<Text>, saved_lines: List<Line> }

export query supplies(user: User, db: State, page_id: Text?) -> Supplies {
  state.check_may_write(user)
  facts = db.catalog(user)
  chapters = Map.of(
    db.by_title(user, db.page_ids(user, none), facts),
    id => db.read_page(user, id, page => (texts.visible_key(page.chapter), Text(page.chapter))),
  )

  Supplies {
    facts: facts.facts.values().sorted_by(fact => text_order.sort_key(fact.name)),
    chapters: chapters.values().sorted(),
    saved_lines: if page_id is some(id) { db.page(user, id).lines } else { [] },
  }
}

export mutation add(user: User, edit db: State, edit tx: Tx, typed: Source) -> Text {
  state.check_may_write(user)
  id = tx.new_id()
  db.add_page(id, Page {
    chapter: texts.tidy(typed.chapter),
    lines: parse(typed, db.catalog(user)),
    editor_id: user.id,
    edited_at: tx.now,
  })

  id
}

export mutation update(
  user: User,
  edit db: State,
  edit tx: Tx,
  id: Text,
  change: Edit<Source>,
) -> Source {
  (saved, facts) = (db.page_to_change(user, id), db.catalog(user))
  typed = change.over(source_of(saved, facts))
  edited = Page {
    ..saved,
    chapter: texts.tidy(typed.chapter),
    lines: keep_coincidences(saved.lines, parse(typed, facts), facts),
  }

  if edited != saved { db.revise_page(tx, id, edited) }
  source_of(edited, facts)
}

export mutation delete(user: User, edit db: State, seen: Seen<Edition>) {
  id = seen.value.id
  seen.check_unchanged(Edition { id, revision: db.page_to_change(user, id).revision })
  db.remove_page(id)
}

fn source_of(page: Page, facts: Catalog) -> Source {
  Source {
    title: markup.write_line(page.lines[0], facts),
    chapter: page.chapter,
    text: markup.write(page.lines[1..], facts),
  }
}

fn parse(typed: Source, facts: Catalog) -> List<Line> {
  if typed.title.char_count() > max_title_characters {
    fail calls.invalid("Keep the title to {max_title_characters} characters.", field: "title")
  }

  if typed.text.trim_end().char_count() > max_page_characters {
    limit = max_page_characters.with_commas()
    fail calls.invalid(
      "A page can have up to {limit} characters. Split this one in two.",
      field: "text",
    )
  }

  parsed = markup.parse_page(typed.title, typed.text, facts)
  if parsed.unknown_names.first() is some(name) {
    fail calls.invalid(
      "There's no fact called “{name}”. It may have been renamed or deleted.",
      field: "text",
    )
  }

  parsed.lines
}
