// A list of hand-typed copies, each with the buttons that settle it.
import calls { Seen }
import icons { Icon }
import widgets/toasts
import ../../src/copies { Batch }
import ../../src/history
import ../../src/listing { ListedCopy }
import ../../src/pages { Edition }
import ../../src/survey { Scope, UnsearchedPage }

// What a row is headed with, which is whichever the screen around it doesn't already say.
pub type Caption = page | fact

// How many repairs this writer has made to each page. One can change how the page's other copies
// are quoted, so their rows start over, or they'd take that for someone else's change.
var own_repairs = Map<Text, Int>()

pub view CopyList(listed: [ListedCopy], caption: Caption) {
  <ul class="copies" tabindex="-1">
    for entry in listed {
      <CopyRow
        key={@own_repairs.get(entry.sighting.page_id) else 0}
        entry={entry}
        caption={caption}
      />
    }
  </ul>
}

// The copies on one page or of one fact, if there are any. Only a writer may ask for them.
pub view CopiesToRepair(scope: Scope, caption: Caption, on.load) {
  live report = Server.copies.list(scope, are_coincidences: false)

  task report_load {
    run while @report is not none

    on.load()
  }

  if @report.failure is some(refusal) and refusal.kind is :invalid {
    <p class="alert warning">{refusal.message}</p>
  }
  if @report is some(report) { <Unsearched pages={report.unsearched}/> }
  if @report is some(report) and not report.copies.is_empty() {
    <div class="card stack">
      <h2>
        {(report.copies.size + report.unlisted).with_noun("hand-typed copy", "hand-typed copies")}
      </h2>
      for batch in report.batches { <RepairAll batch={batch}/> }
      <CopyList listed={report.copies} caption={caption}/>
      <Unlisted count={report.unlisted}/>
    </div>
  }
}

// It starts over as a row does, but after a repair to any page, since its copies may be anywhere.
pub view RepairAll(batch: Batch) {
  <RepairAllButton key={@own_repairs.values().sum()} batch={batch}/>
}

view RepairAllButton(batch: Batch) {
  live decision = calls.deciding_on(batch)

  <div class="row">
    <button
      on.click={
        repaired = await Server.copies.link_all(@decision.seen)
        for id in repaired.page_ids { @own_repairs.get_or_insert(id, 0) += 1 }
        pages = repaired.page_ids.size.with_noun("page", "pages")
        toasts.show(
          "Repaired {repaired.copies.with_noun("copy", "copies")} on {pages}.",
          kind: :success,
        )
      }
    >
      <Icon name={icons.link}/>
      "Repair {batch.count.with_commas()} out of date"
    </button>
  </div>
}

pub view Unlisted(count: Int) {
  if count > 0 {
    <p class="muted">"{count.with_commas()} more will be listed as these are settled."</p>
  }
}

pub view Unsearched(pages: [UnsearchedPage]) {
  for page in pages {
    <div class="alert warning unsearched">
      <p>
        <a href="/pages/{page.id}">{page.title}</a>
        " was not searched, since it's too dense with facts' values. Try splitting it up."
      </p>
    </div>
  }
}

view CopyRow(entry: ListedCopy, caption: Caption) {
  live sighting = entry.sighting
  live decision = calls.deciding_on(@sighting)

  <li>
    <div class="finding">
      <Where entry={entry} caption={caption}/>
      <p class="quote">
        {@sighting.before}
        <mark class.outdated={entry.is_outdated} class.dismissed={@sighting.is_coincidence}>
          {@sighting.text}
        </mark>
        {@sighting.after}
      </p>
      if not entry.rivals.is_empty() {
        <small class="muted">"Also matches {entry.rivals.join(" and ")}."</small>
      }
    </div>
    <div class="row">
      if @sighting.is_coincidence {
        <button class="small" on.click={await Server.copies.set_coincidence(@decision.seen, false)}>
          "List it again"
        </button>
      } else {
        <button
          class="small"
          on.click={
            edition = await Server.copies.link(@decision.seen)
            @own_repairs.get_or_insert(edition.id, 0) += 1
            @last_repair = Repair {
              message: "“{entry.page_title}” now uses {entry.fact_name}.",
              edition,
            }
          }
        >
          <Icon name={icons.link}/>
          "Use the fact"
        </button>
        <button
          class="small ghost"
          on.click={await Server.copies.set_coincidence(@decision.seen, true)}
        >
          "Coincidence"
        </button>
      }
    </div>
  </li>
}

data Repair { message: Text, edition: Edition }

var last_repair: Repair? = none

// This isn't in the row, which has gone by the time that Undo is pressed. If it were an action, the
// page would warn of an unsaved change for as long as the toast showed.
task offer_undo {
  restart on @last_repair

  Repair { message, edition } = @last_repair else return
  if await toasts.show_with_button(message, "Undo", kind: :success) {
    // allow(unchecked-edit): This is the version that the repair made, which no refresh changes.
    await Server.history.restore(Seen.of(edition), edition.revision - 1) catch error {
      toasts.show(error.message, kind: :error)
    }
  }
}

view Where(entry: ListedCopy, caption: Caption) {
  live sighting = entry.sighting

  <p class="where">
    match caption {
      :page => <a href="/pages/{@sighting.page_id}">{entry.page_title}</a>
      :fact => <a href="/facts/{@sighting.fact_id}">{entry.fact_name}</a>
    }
    if caption == :page and @sighting.heading is some(heading) {
      <span class="muted">{heading}</span>
    }
    if entry.is_outdated and not @sighting.is_coincidence {
      <span class="badge danger">"Now {@sighting.value}"</span>
    } else if @sighting.text != @sighting.value and not @sighting.is_coincidence {
      <span class="badge">"Will read {@sighting.value}"</span>
    }
  </p>
}
