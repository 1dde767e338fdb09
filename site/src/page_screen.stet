// One page of the handbook, as it's read.
import calls
import router
import widgets/dialog
import widgets/relative_time { RelativeTime }
import ../../src/account
import ../../src/facts { ListedFact }
import ../../src/pages { Article }
import ./copy_list { CopiesToRepair }
import ./layout { Shell }
import ./prose { PageTitle, Prose }

view PageScreen(id: Text) at "/pages/{id}" in Shell {
  live me = await Server.account.me()
  live article = await Server.pages.article(id)
  live used = await Server.facts.on_page(id)

  <title>{@article.title}</title>
  <header>
    <hgroup>
      <PageTitle lines={@article.lines}/>
      <p>
        "{@article.chapter} · Edited by {@article.editor} "
        <RelativeTime at={@article.edited_at} is_past={true}/>
      </p>
    </hgroup>
    if @me.may_write { <WriterButtons article={@article}/> }
  </header>
  <div class="with-margin">
    <article>
      <Prose lines={@article.lines}/>
      if @article.lines.all(line => line.style == :title) {
        <p class="empty">"This page is still blank."</p>
      }
    </article>
    <aside class="stack">
      if @me.may_write { <CopiesToRepair scope={:page(id)} caption={:fact}/> }
      if not @used.is_empty() { <FactsUsed used={@used}/> }
    </aside>
  </div>
}

view FactsUsed(used: [ListedFact]) {
  <div class="card stack facts-used">
    <h2>"Facts on this page"</h2>
    <ul class="list">
      for fact in used {
        <li>
          <div>{fact.name}<small>"Owned by {fact.owner}"</small></div>
          <a class="fact" href="/facts/{fact.id}">{fact.value}</a>
        </li>
      }
    </ul>
  </div>
}

view WriterButtons(article: Article) {
  live decision = calls.deciding_on(article.edition)

  <div class="row">
    <button
      class="ghost"
      on.click={
        if await dialog.confirm(
          "Delete “{article.title}”?",
          detail: "Its history goes too. This can't be undone.",
          accept: "Delete page",
          is_destructive: true,
        ) {
          await Server.pages.delete(@decision.seen)
          router.push("/")
        }
      }
    >
      "Delete"
    </button>
    <a class="button ghost" href="/pages/{article.edition.id}/history">"History"</a>
    <a class="button primary" href="/pages/{article.edition.id}/edit">"Edit"</a>
  </div>
}
