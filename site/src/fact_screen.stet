// One fact, with the pages that use it and the values that it has had.
import calls
import icons { Icon }
import locale
import router
import widgets/dialog
import ../../share/numbers { Kind }
import ../../share/texts { max_listed_pages }
import ../../src/account
import ../../src/contents { Entry }
import ../../src/facts { DatedValue, FactSheet }
import ./copy_list { CopiesToRepair }
import ./fact_forms { DetailsDialog, EarlierValueDialog, SpellingDialog, ValueDialog, kind_label }
import ./layout { Shell }

view FactScreen(id: Text) at "/facts/{id}" in Shell {
  live me = await Server.account.me()
  live sheet = await Server.facts.sheet(id)
  live uses = await Server.contents.using(id)
  var open: OpenDialog? = none
  var are_copies_loaded = false

  <title>{@sheet.fact.name}</title>
  <header>
    <hgroup>
      <h1>{@sheet.fact.name}</h1>
      <p>"Owned by {@sheet.fact.owner}"</p>
    </hgroup>
  </header>
  <div class="card stack fact-card">
    <div class="row">
      <p class="present-value">{@sheet.value}</p>
      <span class="badge kind">{kind_label(@sheet.details.kind)}</span>
    </div>
    if not @sheet.details.note.is_blank() { <p class="muted">{@sheet.details.note}</p> }
    if @sheet.may_change {
      <OwnerButtons sheet={@sheet} open={edit @open}/>
    } else {
      <small class="muted">
        "If this is wrong, ask {@sheet.fact.owner} or an admin to change it."
      </small>
    }
  </div>

  // A dialog's form can't be sent while a query is loading, and this one can take seconds.
  if @me.may_write and (@open is none or @are_copies_loaded) {
    <CopiesToRepair scope={:fact(id)} caption={:page} on.load={@are_copies_loaded = true}/>
  }
  <div class="columns">
    <Uses entries={@uses} total={@sheet.fact.page_count}/>
    <History sheet={@sheet}/>
  </div>
}

type OpenDialog = value | details | earlier_value

view OwnerButtons(sheet: FactSheet, edit open: OpenDialog?) {
  live decision = calls.deciding_on(sheet.fact)

  <div class="row">
    <button class="primary" on.click={@open = :value}>"Change value"</button>
    <button on.click={@open = :details}>"Edit details"</button>
    <button on.click={@open = :earlier_value}>"Add earlier value"</button>
    <button
      class="ghost end"
      disabled={sheet.fact.page_count > 0}
      on.click={
        if await dialog.confirm(
          "Delete “{sheet.fact.name}”?",
          detail: "The finder will stop looking for its values. This can't be undone.",
          accept: "Delete fact",
          is_destructive: true,
        ) {
          await Server.facts.delete(@decision.seen)
          router.push("/facts")
        }
      }
    >
      "Delete"
    </button>
  </div>
  if @open == :value { <ValueDialog sheet={sheet} on.close={@open = none}/> }
  if @open == :details { <DetailsDialog sheet={sheet} on.close={@open = none}/> }
  if @open == :earlier_value {
    <EarlierValueDialog sheet={sheet} on.close={@open = none}/>
  }
}

view Uses(entries: [Entry], total: Int) {
  <section>
    <h2>"Pages that use it"</h2>
    if entries.is_empty() {
      <p class="muted">"No page uses this fact yet."</p>
    } else {
      <ul class="list uses">
        for entry in entries {
          <li>
            <div><a href="/pages/{entry.id}">{entry.title}</a><small>{entry.excerpt}</small></div>
          </li>
        }
      </ul>
      if entries.size == max_listed_pages and total > entries.size {
        <p class="muted">"{(total - entries.size).with_commas()} newer pages use it too."</p>
      }
      <small class="muted">"A fact can't be deleted while a page uses it."</small>
    }
  </section>
}

view History(sheet: FactSheet) {
  var being_spelled: Text? = none

  <section>
    <h2>"Values it has had"</h2>
    <ul class="list values">
      for age, entry in sheet.history key age {
        <li>
          <div>
            <span class="value">{entry.value}</span>
            if entry.is_earlier {
              <small>"From before the handbook, added by {entry.set_by}"</small>
            } else {
              <small>"Set by {entry.set_by}, {locale.date_time(entry.set_at)}"</small>
            }
            if not entry.is_repeat {
              <Spellings sheet={sheet} entry={entry} on.add={@being_spelled = entry.value}/>
              <Misfits kind={sheet.details.kind} values={[entry.value] + entry.spellings}/>
            }
          </div>
          if age == 0 {
            <span class="badge success">"Present"</span>
          } else {
            <span class="badge">"Former"</span>
          }
        </li>
      }
    </ul>
  </section>
  if @being_spelled is some(value) {
    <SpellingDialog fact_id={sheet.fact.id} value={value} on.close={@being_spelled = none}/>
  }
}

view Spellings(sheet: FactSheet, entry: DatedValue, on.add) {
  if entry.spellings.is_empty() and not sheet.may_change { return }

  <div class="row spellings">
    if not entry.spellings.is_empty() { <span class="muted">"Also written"</span> }
    for spelling in entry.spellings {
      <span class="badge">
        <span class="spelling">{spelling}</span>
        if sheet.may_change {
          <button
            class="plain"
            aria-label="Remove the spelling {spelling} of {entry.value}"
            on.click={await Server.facts.remove_spelling(sheet.fact.id, entry.value, spelling)}
          >
            <Icon name={icons.x}/>
          </button>
        }
      </span>
    }
    if sheet.may_change {
      <button class="small ghost" aria-label="Add a spelling of {entry.value}" on.click={on.add()}>
        <Icon name={icons.plus}/>
        "Add a spelling"
      </button>
    }
  </div>
}

view Misfits(kind: Kind, values: [Text]) {
  for value in values if kind != :text and kind.is_matched_as_text(value) {
    <small class="misfit">
      "“{value}” doesn't fit the form of a {kind_label(kind).lower_ascii()}, so it's matched as text."
    </small>
  }
}
