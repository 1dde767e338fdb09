// The table of every fact.
import extra/data_table
import widgets/relative_time { RelativeTime }
import ../../src/account
import ../../src/facts { ListedFact }
import ./fact_forms { NewFactDialog }
import ./layout { Shell }

view FactsScreen() at "/facts" in Shell {
  live me = await Server.account.me()
  live listed = await Server.facts.list()
  var is_adding = false

  <title>"Facts"</title>
  <header>
    <hgroup>
      <h1>"Facts"</h1>
      <p>"Each is written once. Change it here, and every page that uses it follows."</p>
    </hgroup>
    if @me.may_write {
      <button class="primary" on.click={@is_adding = true}>"New fact"</button>
    }
  </header>
  if @listed.is_empty() {
    <p class="empty">
      "There are no facts yet. A price, a name or a phone number makes a good one."
    </p>
  } else {
    <FactTable listed={@listed}/>
  }
  if @is_adding {
    <NewFactDialog my_id={@me.id} on.close={@is_adding = false}/>
  }
}

view FactTable(listed: List<ListedFact>) {
  live columns = [
    data_table.column("name", "Name"),
    data_table.column("value", "Present value"),
    data_table.column("owner", "Owned by", filter: true),
    data_table.column("page_count", "Pages", numeric: true, searchable: false),
    data_table.column("changed", "Last set", searchable: false),
  ]
  live table = data_table.table(listed, fact => fact.id, @columns, default_sort: "name")

  <data_table.DataTable table={@table} label="Facts">
    view cell(fact, field) {
      match field {
        "name" => <a class="row-link" href="/facts/{fact.id}">{fact.name}</a>
        "value" => <span class="fact">{fact.value}</span>
        "changed" => <RelativeTime at={fact.changed} is_past={true}/>
        else => "{@table.cell_text(fact, field)}"
      }
    }
  </data_table.DataTable>
}
