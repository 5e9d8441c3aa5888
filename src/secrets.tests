// Each of these plays a scene twice, changing only a secret, and fails if any route then sends an
// outsider something different.
import calls { Edit, Seen }
import server/scenarios { Reply, TestClient }
import server/two_worlds
import ./account { joined, signed_in }
import ./crew { guess_at, monday, published, supervisor, work }
import ./drafts
import ./main { play }
import ./runs

with scenarios

// Playing on is meant to uncover these secrets. So the test mustn't make placements up, and each
// scene makes every one that comes before the secret.
const playing_on: [Str] = ["POST /_calls/runs/place"]

// The two sequences differ in how many surprises they have, and in their best run.
test "nothing tells a player about the surprises that are still to come" {
  set_time_limit(5m)
  two_worlds.run(play, worlds => {
    (sam, ann, admin) = (supervisor("sam"), joined("ann"), signed_in("admin"))
    id = sam.send(Server.drafts.create(monday()))
    _ = worlds.secretly_either(
      owner: sam,
      outsiders: [ann, admin],
      () => publish_as(sam, id, "+apples +books +coffee +eggs -eggs"),
      () => publish_as(sam, id, "+apples +books +coffee ?apples +eggs ?books ?coffee -eggs"),
    )

    work(ann, id, "BB")
    expect ann.send(Server.runs.place(id, :coffee, 1)) fails _
    for outsider in [ann, admin] {
      guess_at(outsider, id, monday(shorthand: "+apples +books +coffee +eggs -eggs"))
    }
  }, except: playing_on)
}

fn publish_as(author: TestClient, id: Text, shorthand: Str) -> Reply {
  details = monday(shorthand: shorthand)
  _ = author.send(Server.drafts.save(id, Edit.of(monday(), details)))
  author.post_call(Server.drafts.publish(id, Seen.of(details)))
}

test "nothing tells a player who hasn't finished that a rival has" {
  set_time_limit(5m)
  two_worlds.run(play, worlds => {
    (id, ann, bo) = (published(supervisor("sam"), monday()), joined("ann"), joined("bo"))
    admin = signed_in("admin")
    _ = worlds.secretly(owner: bo, outsiders: [ann, admin], () => {
      work(bo, id, "ABBA")
      bo.post_call(Server.runs.place(id, :eggs, 0))
    })

    work(ann, id, "AAAB")
    for outsider in [ann, admin] { guess_at(outsider, id, monday()) }
  }, except: playing_on)
}
