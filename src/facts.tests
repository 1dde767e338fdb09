import server/scenarios { anonymous }
import ./account { signed_in }
import ./main { play }

test "a new handbook has no facts, and a visitor can't ask for them" with scenarios {
  play(() => {
    expect signed_in("admin").send(Server.facts.list()).is_empty()
    expect anonymous().send(Server.facts.list()) fails e and e.kind is :signed_out
  })
}
