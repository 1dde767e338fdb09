// Finding a page: by its chapter, by what it says, or by a fact that it uses.
import text_search
import unicode
import extra/text_order
import server/backend { User }
import ../share/body { Line, Piece }
import ../share/catalog { Catalog }
import ../share/texts
import ./state { Page, State }

const excerpt_width = 140

pub type Search = Text where it.char_count() <= 200, "That search is too long."
pub data Entry { key id: Text, title: Text, excerpt: Text }
pub data Shelf { key chapter: Text, entries: List<Entry> = [] }

// The pages that have every word of `search`, by chapter. It searches what a reader sees, so a
// fact's value finds the pages that use it. If the list is full, the next is `after` its greatest
// id.
export query shelves(user: User, db: State, search: Search, after: Text? = none) -> List<Shelf> {
  facts = db.catalog(user)
  words = unicode.words(search).map(word => text_search.fold(word))
  ids = if words.is_empty() {
    db.page_ids(user, after)
  } else {
    matching(user, db, words, after, facts)
  }

  var by_chapter = Map<Text, Shelf>()
  for id in db.by_title(user, ids, facts) {
    (chapter, entry) = db.read_page(
      user,
      id,
      page => (
        Text(page.chapter),
        Entry { id, title: page.listed_title(facts), excerpt: excerpt(page, words, facts) },
      ),
    )

    by_chapter.get_or_insert(texts.visible_key(chapter), Shelf { chapter }).entries.push(entry)
  }

  by_chapter.values().sorted_by(shelf => text_order.sort_key(shelf.chapter))
}

// Each entry quotes the first line that uses the fact.
export query using(user: User, db: State, fact_id: Text) -> List<Entry> {
  (facts, reference) = (db.catalog(user), Piece.reference(fact_id))
  db.by_title(user, db.page_ids_using(user, fact_id), facts)
    .map(id => db.read_page(user, id, page => {
      line = page.lines.first_where(it => it.pieces.has(reference)) else panic("the page uses it")
      Entry { id, title: page.listed_title(facts), excerpt: quote(line, facts) }
    }))
}

fn matching(user: User, db: State, words: [Text], after: Text?, facts: Catalog) -> List<Text> {
  var ids = db.searchable_page_ids(user, facts)
  ids.retain(
    id => id > (after else "") and db.read_page(user, id, page => has_words(page, words, facts))
  )
  ids.truncate(texts.max_listed_pages)
  ids
}

fn has_words(page: Page, words: [Text], facts: Catalog) -> Bool {
  lines = page.lines.map(line => line.text(facts)).join("\n")
  whole = text_search.fold("{page.chapter}\n{lines}")
  words.all(word => whole.contains(word))
}

// The first line that has one of the words, or else the page's opening.
fn excerpt(page: Page, words: [Text], facts: Catalog) -> Text {
  first = page.lines.find_where(line => is_prose(line)) else return ""
  if words.is_empty() { return quote(page.lines[first], facts) }
  found = page.lines.first_where(line => is_prose(line) and has_any(line, words, facts))
  quote(found else page.lines[first], facts)
}

// No fact's value is blank.
fn is_prose(line: Line) -> Bool {
  line.style is not :title | :heading and line.pieces.any(piece => if piece is :typed(typed) {
    not typed.text.is_blank()
  } else {
    true
  })
}

fn has_any(line: Line, words: [Text], facts: Catalog) -> Bool {
  folded = text_search.fold(line.text(facts))
  words.any(word => folded.contains(word))
}

fn quote(line: Line, facts: Catalog) -> Text {
  unicode.truncate(line.opening(facts), excerpt_width)
}
