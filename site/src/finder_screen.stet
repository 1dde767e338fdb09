// Every hand-typed copy in the handbook, by fact.
import widgets/tabs
import ../../src/copies { Batch }
import ../../src/listing { ListedCopy }
import ../../src/survey { Tally }
import ./copy_list { CopyList, RepairAll, Unlisted, Unsearched }
import ./layout { Shell }

table Pile     | label: Str     | if_empty: Str {
  to_repair    | "To repair"    | "Every fact is written once. No page spells one out by hand."
  coincidences | "Coincidences" | "Nothing has been marked as a coincidence."
}

view FinderScreen(edit pile: Pile = :to_repair) at "/finder" in Shell {
  live tally = await Server.copies.tally()
  live report = await Server.copies.list(:handbook, @pile == :coincidences)

  <title>"Finder"</title>
  <header>
    <hgroup>
      <h1>"Finder"</h1>
      <p>"These pages spell out a fact by hand, so they won't follow it when it changes."</p>
    </hgroup>
  </header>
  <Figures tally={@tally}/>
  <Unsearched pages={@report.unsearched}/>
  <tabs.Tabs
    id="piles"
    aria-label="Copies"
    items={Pile.all}
    selected={@pile}
    on.select={@pile = value}
  >
    view label(choice) { {choice.label} }
  </tabs.Tabs>
  <tabs.Panel id="piles" class="stack">
    for fact_id, group in by_fact(@report.copies) key fact_id {
      <FactGroup listed={group} batch={@report.batches.first_where(it => it.fact_id == fact_id)}/>
    }
    if @report.copies.is_empty() {
      <p class="empty">
        if @report.unsearched.is_empty() {
          {@pile.if_empty}
        } else {
          "There are none on the pages that were searched."
        }
      </p>
    }
    <Unlisted count={@report.unlisted}/>
  </tabs.Panel>
}

fn by_fact(listed: [ListedCopy]) -> Map<Text, List<ListedCopy>> {
  var groups = Map<Text, List<ListedCopy>>()
  for entry in listed { groups.get_or_insert(entry.sighting.fact_id, []).push(entry) }
  groups
}

view Figures(tally: Tally) {
  <dl class="stats">
    <div><dt>"Out of date"</dt><dd class.danger={tally.outdated > 0}>"{tally.outdated}"</dd></div>
    <div><dt>"Right for now"</dt><dd>"{tally.current}"</dd></div>
    <div><dt>"Pages to repair"</dt><dd>"{tally.pages}"</dd></div>
    <div><dt>"Coincidences"</dt><dd>"{tally.coincidences}"</dd></div>
  </dl>
}

view FactGroup(listed: [ListedCopy], batch: Batch?) {
  if listed.first() is some(first) {
    <div class="card stack fact-group">
      <h2 class="row">
        {first.fact_name}
        <a class="fact" href="/facts/{first.sighting.fact_id}">{first.sighting.value}</a>
      </h2>
      if batch is some(offered) { <RepairAll batch={offered}/> }
      <CopyList listed={listed} caption={:page}/>
    </div>
  }
}
