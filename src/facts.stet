// The facts: what each is called, what it says and who looks after it.
import server/backend { User }
import ./account
import ./state { State }

pub data ListedFact { key id: Text, name: Text, value: Text, owner: Text }

export query list(user: User, db: State) -> List<ListedFact> {
  db.all_facts(user).map((id, fact) => ListedFact {
    id,
    name: fact.name,
    value: fact.value,
    owner: account.name_of(db, fact.owner_id),
  })
}
