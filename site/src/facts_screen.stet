// The list of every fact.
import ../../src/facts
import ./layout { Shell }

view FactsScreen() at "/" in Shell {
  live listed = await Server.facts.list()

  <header>
    <h1>"Facts"</h1>
  </header>
  <ul class="list">
    for fact in @listed { <li>"{fact.name}: {fact.value}"</li> }
  </ul>
}
