// The handbook's contents, and its search.
import ../../src/account
import ../../src/contents { Search, Shelf }
import ../../src/sample
import ./layout { Shell }

view HomeScreen(edit search: Search = "") at "/" in Shell {
  live me = await Server.account.me()
  live shelves = await Server.contents.shelves(@search)

  <header>
    <hgroup>
      <h1>"Office handbook"</h1>
      <p>"How things work here, with today's prices, names and numbers."</p>
    </hgroup>
    if @me.may_write { <a class="button primary" href="/pages/new">"New page"</a> }
  </header>
  <input
    type="search"
    aria-label="Search"
    placeholder="Search the handbook"
    maxlength="200"
    value={edit @search}
  />
  for shelf in @shelves { <ChapterShelf shelf={shelf}/> }
  if @shelves.is_empty() {
    <div class="empty">
      if @search.is_blank() {
        <p>"Nobody has written a page yet."</p>
        if @me.is_admin {
          <button on.click={await Server.sample.load()}>"Load a sample handbook"</button>
        }
      } else {
        <p>"No page mentions “{@search}”."</p>
      }
    </div>
  }
}

view ChapterShelf(shelf: Shelf) {
  <div class="shelf">
    <h2>{shelf.chapter}</h2>
    <ul>
      for entry in shelf.entries {
        <li class="card">
          <a href="/pages/{entry.id}">{entry.title}</a>
          <p class="muted">{entry.excerpt}</p>
        </li>
      }
    </ul>
  </div>
}
