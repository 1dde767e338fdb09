// Finding a page: by its chapter, by what it says, or by a fact that it uses.
import text_search
import unicode
import extra/text_order
import server/backend { User }
import ../share/body
import ../share/catalog { Catalog }
import ../share/texts
import ./state { Page, State }

const excerpt_width = 140

pub type Search = Text where it.char_count() <= 200, "That search is too long."
pub data Entry { key id: Text, title: Text, excerpt: Text }
pub data Shelf { key chapter: Text, entries: List<Entry> = [] }

// The pages that have every word of `search`, by chapter. It searches what a reader sees, so a
// fact's value finds the pages that use it.
export query shelves(user: User, db: State, search: Search) -> List<Shelf> {
  facts = db.catalog(user)
  words = unicode.words(search).map(word => text_search.fold(word))
  var by_chapter = Map<Text, Shelf>()
  for (id, page) in db.all_pages(user) {
    if not has_words(page, words, facts) { continue }
    edit shelf =
      by_chapter.get_or_insert(texts.visible_key(page.chapter), Shelf { chapter: page.chapter })
    shelf.entries.push(Entry {
      id,
      title: body.title(page.lines, facts),
      excerpt: excerpt(page, words, facts),
    })
  }

  by_chapter.values().sorted_by(shelf => text_order.sort_key(shelf.chapter))
}

// Each entry quotes the first line that uses the fact.
export query using(user: User, db: State, fact_id: Text) -> List<Entry> {
  facts = db.catalog(user)
  db.all_pages(user).filter_map(((id, page)) => {
    line = try page.lines.first_where(it => it.pieces.has(:reference(fact_id)))
    Entry {
      id,
      title: body.title(page.lines, facts),
      excerpt: unicode.truncate(line.text(facts), excerpt_width),
    }
  })
}

fn has_words(page: Page, words: [Text], facts: Catalog) -> Bool {
  if words.is_empty() { return true }
  lines = page.lines.map(line => line.text(facts)).join("\n")
  whole = text_search.fold("{page.chapter}\n{lines}")
  words.all(word => whole.contains(word))
}

// The first line that has one of the words, or else the page's opening.
fn excerpt(page: Page, words: [Text], facts: Catalog) -> Text {
  prose =
    page.lines.filter(line => line.style is not :title | :heading).map(line => line.text(facts))
  matching = prose.first_where(text => words.any(word => text_search.contains(text, word)))
  quoted = matching else prose.first_where(text => not text.is_blank()) else return ""
  unicode.truncate(quoted, excerpt_width)
}
