// A page's versions, and what each one changed.
import calls
import locale
import router
import extra/diff_view
import extra/prose_diff
import ../../src/history { Comparison, Timeline }
import ./layout { Shell }

view HistoryScreen(id: Text, revision: Int? = none) at "/pages/{id}/history" in Shell {
  live timeline = await Server.history.timeline(id)
  live comparison = await Server.history.compare(id, revision)

  <title>"History of {@timeline.title}"</title>
  <header>
    <hgroup>
      <h1>{@timeline.title}</h1><p>"Its edits and repairs. Only writers can see these."</p>
    </hgroup>
    <a class="button" href="/pages/{id}">"Back to the page"</a>
  </header>
  <div class="with-margin">
    <Changes comparison={@comparison} timeline={@timeline}/>
    <aside>
      <ul class="list versions">
        for version in @timeline.versions {
          <li>
            <a
              href="/pages/{id}/history?revision={version.revision}"
              aria-label="Version {version.revision}"
              aria-current={if version.revision == @comparison.revision { "true" }}
            >
              <div>
                "Version {version.revision}"
                <small>"{version.editor}, {locale.date_time(version.edited_at)}"</small>
              </div>
            </a>
          </li>
        }
      </ul>
    </aside>
  </div>
}

view Changes(comparison: Comparison, timeline: Timeline) {
  live decision = calls.deciding_on(timeline.edition)

  <div class="stack changes">
    <div class="row">
      <h2>"Changes in version {comparison.revision}"</h2>
      if comparison.revision != timeline.edition.revision {
        <button
          class="primary end"
          on.click={
            await Server.history.restore(@decision.seen, comparison.revision)
            router.push("/pages/{timeline.edition.id}")
          }
        >
          "Restore this version"
        </button>
      }
    </div>
    <diff_view.Prose
      before={prose_diff.from_text(comparison.before else "")}
      after={prose_diff.from_text(comparison.after)}
      whole_text={true}
    />
  </div>
}
