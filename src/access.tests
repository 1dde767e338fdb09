import calls { Seen }
import server/access_test { Customer }
import server/request_search
import server/scenarios { TestClient, anonymous }
import server/two_worlds
import ./account { signed_in }
import ./copies { Batch, add_parking, batch_for, dismiss, repair, repair_all, sightings }
import ./facts { add_earlier, add_fact, give_spelling, delete_fact, drop_spelling, rename_fact }
import ./history { go_back }
import ./main { play }
import ./pages { add_page, rewrite, Source }
import ./people { id_of, invited, rename }
import ./sample
import ./contents

// The whole office shares one handbook, so this tests the roles. It finds each export by itself, so
// a new one is taken to be for admins until it's listed below.
test "each route refuses the roles that it isn't for" with scenarios {
  set_time_limit(5m)
  access_test.run(play, set_up_users, [:shared("/*")])
}

test "no request breaks a rule or gets a 500" (seed: request_search.Seed) with scenarios {
  set_time_limit(5m)
  request_search.run(play, seed, set_up_users)
}

// This plays a scene twice, changing only a secret, and fails if any route then sends an outsider
// something different.
test "only an admin can tell what someone's email address is" with scenarios {
  set_time_limit(5m)
  two_worlds.run(play, worlds => {
    (admin, (bo, bo_id)) = (signed_in("admin"), invited("bo", :writer))
    _ = worlds.secretly_either(
      owner: admin,
      outsiders: [bo, anonymous()],
      () => admin.post_call(Server.people.invite("Ann", "ann@example.com", :reader)),
      () => admin.post_call(Server.people.invite("Ann", "amy@example.com", :reader)),
    )

    _ = repair_all(bo, batch_for(bo, add_parking(admin).0))
    rename(bo, "Bo B")
    try_other_calls(bo, bo_id)
  })
}

test "a reader can't tell what an edit took out of a page" with scenarios {
  set_time_limit(5m)
  two_worlds.run(play, worlds => {
    (admin, (bo, bo_id)) = (signed_in("admin"), invited("bo"))
    door = Source { title: "Door", chapter: "Office", text: "The code is 1234." }
    _ = worlds.secretly_either(
      owner: admin,
      outsiders: [bo, anonymous()],
      () => admin.post_call(Server.pages.add(door)),
      () => admin.post_call(Server.pages.add(Source { ..door, text: "The code is 5678." })),
    )

    rewrite(admin, admin.send(Server.contents.shelves(""))[0].entries[0].id, "Ask for the code.")
    try_other_calls(bo, bo_id)
  })
}

// `two_worlds` can't make these calls up by itself.
fn try_other_calls(person: TestClient, their_id: Str) {
  guess = Batch { fact_id: "code", scope: :handbook, value: "1234", count: 2, fingerprint: "" }
  for outsider in [copy person, anonymous()] {
    _ = outsider.post_call(Server.people.withdraw(their_id))
    _ = outsider.post_call(Server.sample.load())
    _ = outsider.post_call(Server.copies.link_all(Seen.of(guess)))
  }
}

const for_visitors = "/_calls/account/sign_in /_calls/reset/* /_calls/session /_calls/sign_out"
const for_owners = """
  /_calls/facts/set_value /_calls/facts/set_details /_calls/facts/delete
  /_calls/facts/add_earlier_value /_calls/facts/add_spelling /_calls/facts/remove_spelling
  """
const for_readers = """
  {for_visitors} {for_owners} /_calls/account/* /_calls/facts/list /_calls/facts/sheet
  /_calls/facts/on_page /_calls/facts/possible_owners /_calls/pages/article /_calls/contents/*
  """
const for_writers = """
  {for_readers} /_calls/facts/add /_calls/pages/* /_calls/copies/* /_calls/history/*
  """

// This is called twice on one server, with a different name each time.
fn set_up_users(name: Str) -> Customer {
  admin = signed_in("admin")
  ((writer, _), (reader, _)) = (invited(name, :writer), invited("reader-{name}"))
  (leaver, leaver_id) = invited("left-{name}", :writer)
  admin.send(Server.people.set_disabled(leaver_id, true))
  admin.send(Server.people.invite("Guest", "guest-{name}@example.com", :reader))
  admin.send(Server.people.withdraw(id_of(admin, "guest-{name}")))
  rename_fact(writer, add_fact(writer, "Charge of {name}", "25"), "Fee of {name}")
  page = add_page(writer, "Parking for {name}", "25 bays at 25 for 25 hours")
  for _ in 0..2 { dismiss(writer, sightings(writer)[0]) }
  dismissed = writer.send(Server.copies.list(:handbook, are_coincidences: true)).copies
  writer.send(Server.copies.set_coincidence(Seen.of(dismissed[0].sighting), false))
  repair(writer, sightings(writer)[0])
  go_back(writer, page, 1)
  fare = add_fact(writer, "Fare of {name}", "4{name}")
  add_earlier(writer, fare, "3{name}")
  fares = add_page(writer, "Fares for {name}", "3{name} out, 3{name} back")
  _ = repair_all(writer, batch_for(writer, fare))
  go_back(writer, fares, 1)
  toll = add_fact(writer, "Toll of {name}", "7")
  give_spelling(writer, toll, "7", "seven")
  drop_spelling(writer, toll, "7", "seven")
  delete_fact(writer, toll)
  Customer {
    people: [copy writer, copy reader],
    staff: [admin],
    staff_only: ["/_calls/people/*", "/_calls/sample/*"],
    refused: [
      (leaver, "/_calls/* except {for_visitors}"),
      (reader, "/_calls/* except {for_readers}"),
      (writer, "/_calls/* except {for_writers}"),
    ],
  }
}
