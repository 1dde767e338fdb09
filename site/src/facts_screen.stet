// The list of every fact.
import ../../src/facts
import ./layout { Layout }

view FactsScreen() at "/" in Layout {
  live listed = await Server.facts.list()

  <header>
    <h1>"Facts"</h1>
    <button on.click={Server.sign_out("/")}>"Sign out"</button>
  </header>
  <ul class="list">
    for fact in @listed { <li>"{fact.name}: {fact.value}"</li> }
  </ul>
}
