// The handbook's contents, and its search.
import ../../share/texts { max_listed_pages }
import ../../src/account
import ../../src/contents { Search, Shelf }
import ../../src/sample
import ./layout { Shell }

view HomeScreen(edit search: Search = "", edit after: Text? = none) at "/" in Shell {
  live me = await Server.account.me()
  live shelves = await Server.contents.shelves(@search, @after)

  <header>
    <hgroup>
      <h1>"Office handbook"</h1>
      <p>"How things work here, with today's prices, names and numbers."</p>
    </hgroup>
    if @me.may_write { <a class="button primary" href="/pages/new">"New page"</a> }
  </header>
  <input
    type="search"
    aria-label="Search"
    placeholder="Search the handbook"
    maxlength="200"
    value={edit @search}
    on.input={@after = none}
  />
  <Parts shelves={@shelves} after={edit @after}/>
  for shelf in @shelves { <ChapterShelf shelf={shelf}/> }
  if @shelves.is_empty() and @after is none {
    <div class="empty">
      if @search.is_blank() {
        <p>"Nobody has written a page yet."</p>
        if @me.is_admin {
          <button on.click={await Server.sample.load()}>"Load a sample handbook"</button>
        }
      } else {
        <p>"No page mentions “{@search}”."</p>
      }
    </div>
  }
}

// A list that's too long to send is shown a part at a time.
view Parts(shelves: [Shelf], edit after: Text?) {
  live ids = shelves.flat_map(shelf => shelf.entries.map(entry => copy entry.id))
  live is_full = @ids.size == max_listed_pages

  if @is_full or @after is not none {
    <div class="alert row parts">
      <p>
        "Pages are listed {max_listed_pages.with_commas()} at a time, with the oldest part first."
      </p>
      <button disabled={@after is none} on.click={@after = none}>"First part"</button>
      <button disabled={not @is_full} on.click={@after = @ids.max()}>"Next part"</button>
    </div>
  }
}

view ChapterShelf(shelf: Shelf) {
  <div class="shelf">
    <h2>{shelf.chapter}</h2>
    <ul>
      for entry in shelf.entries {
        <li class="card">
          <a href="/pages/{entry.id}">{entry.title}</a>
          <p class="muted">{entry.excerpt}</p>
        </li>
      }
    </ul>
  </div>
}
