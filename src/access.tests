import server/access_test { Customer }
import server/scenarios { anonymous }
import server/two_worlds
import ./crew { guess_at, invited, joined, monday, signed_in, supervisor, write_shifts }
import ./drafts { Details }
import ./main { play }
import ./reviews
import ./people

// This fails if a user can see or change what's another's, or use what's only for staff. It finds
// each export by itself. It notes that drafts/par shows nothing of anyone's, which is right, since
// that reads no saved data. It isn't listed here, so that the test would notice if that changed.
test "each route keeps users apart" with scenarios {
  set_time_limit(5m)
  access_test.run(play, set_up_users, [
    :shared("/_calls/account/join"),
    :shared("/_calls/reset/*"),
    // Every supervisor looks after the same people. `refused`, below, keeps players out.
    :shared("/_calls/people/*"),
    // A published shift is for everyone. The tests below cover what these routes have to hide.
    :grants_access("/_calls/drafts/publish"),
    :shared_reply("/_calls/shifts/list"),
    :shared("/_calls/runs/* /_calls/reviews/*"),
  ])
}

// The test above lets a `:shared` route send anything. This one plays a scene twice, changing only
// a secret, and fails if any route then sends an outsider something different.
test "only staff can tell what a member's email address is" with scenarios {
  set_time_limit(5m)
  two_worlds.run(play, worlds => {
    (admin, (bo, _)) = (signed_in("admin"), invited("bo"))
    draft = admin.send(Server.drafts.create(monday()))
    _ = worlds.secretly_either(
      owner: admin,
      outsiders: [bo, anonymous()],
      () => admin.post_call(Server.people.invite("Ann", "ann@example.com", :player)),
      () => admin.post_call(Server.people.invite("Ann", "amy@example.com", :player)),
    )

    for outsider in [bo, anonymous()] { guess_at(outsider, draft, monday()) }
  })
}

test "nobody else can tell that a supervisor has a draft" with scenarios {
  set_time_limit(5m)
  two_worlds.run(play, worlds => {
    (sam, sue, admin) = (supervisor("sam"), supervisor("sue"), signed_in("admin"))
    write_shifts(sue, "sue")
    write_shifts(admin, "admin")
    created = worlds.secretly(owner: sam, outsiders: [sue, admin], () => {
      sam.post_call(Server.drafts.create(monday()))
    })

    for outsider in [sue, admin] { guess_at(outsider, created.text_at(""), monday()) }
  })
}

// This lists what a supervisor may use, so that any new route is expected to refuse them.
const only_for_admins =
  "/_calls/people/* except /_calls/people/list /_calls/people/invite /_calls/people/withdraw"

// This is called for each of two users, on one server. It gives the test an example of each call
// that it can't make up.
fn set_up_users(name: Str) -> Customer {
  // Whatever has the whole name in it counts as a secret, which an author's own name isn't.
  (author, player) = (supervisor("author-{name[..1]}"), joined("player-{name}"))
  (signed_out, admin) = (joined("old-{name}"), signed_in("admin"))
  expect signed_out.post("/_calls/sign_out", "").status() == 204
  (leaver, leaver_id) = invited("left-{name}", :supervisor)
  _ = leaver.send(Server.drafts.create(Details { ..monday(), title: "Left by {name}" }))

  // The author publishes last, so that the test can have the player try that request first.
  id = crew.published(admin, monday())
  for person in [player, author] { crew.work(person, id, "AAABB") }
  winner = author.send(Server.reviews.overview(id)).standings[0].player_id
  _ = author.send(Server.reviews.run_by(id, winner))
  write_shifts(author, name)
  crew.write_with_all_goods(author)
  Customer {
    people: [copy author, copy player],
    staff: [copy admin],
    refused: [
      (signed_out, "/_calls/account/my_name"),
      (player, "/_calls/people/* /_calls/drafts/*"),
      (author, only_for_admins),
    ],
    leavers: [(leaver, admin.new_call(Server.people.set_disabled(leaver_id, true)))],
  }
}
