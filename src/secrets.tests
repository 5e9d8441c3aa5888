// Each of these plays a scene twice, changing only a secret, and fails if any route then sends an
// outsider something different.
import calls { Edit, Seen }
import server/scenarios { Reply, TestClient }
import server/two_worlds
import ./crew { guess_at, id_of, joined, monday, published, signed_in, supervisor, work }
import ./drafts
import ./main { play }
import ./overall
import ./runs
import ./shifts
import ./people

with scenarios

// Playing on is meant to uncover these secrets. So the test mustn't make placements up, and each
// scene makes every one that comes before the secret.
const playing_on: [Str] = ["POST /_calls/runs/place"]

// The two sequences differ in how many surprises they have, and in their hindsight run.
test "nothing tells a player about the surprises that are still to come" {
  set_time_limit(5m)
  two_worlds.run(play, worlds => {
    (sam, ann, admin) = (supervisor("sam"), joined("ann"), signed_in("admin"))
    id = sam.send(Server.drafts.create(monday()))
    _ = worlds.secretly_either(
      owner: sam,
      outsiders: [ann, admin],
      () => publish_as(sam, id, "+apples +books +coffee +eggs -eggs"),
      () => publish_as(sam, id, "+apples +books +coffee ?apples +eggs ?books ?coffee -eggs"),
    )

    work(ann, id, "BB")
    expect ann.send(Server.runs.place(id, :coffee, 1)) fails _
    for outsider in [ann, admin] {
      guess_at(outsider, id, monday(shorthand: "+apples +books +coffee +eggs -eggs"))
    }
  }, except: playing_on)
}

// Sue's draft is a right guess at Sam's shift in one world, and a wrong one in the other.
test "the warning about a copy can't confirm a guess at someone else's surprises" {
  set_time_limit(5m)
  two_worlds.run(play, worlds => {
    (sam, sue) = (supervisor("sam"), supervisor("sue"))
    id = sam.send(Server.drafts.create(monday()))
    guess = sue.send(Server.drafts.create(monday(shorthand: "+apples +books ?apples -books")))
    _ = worlds.secretly_either(
      owner: sam,
      outsiders: [sue],
      () => publish_as(sam, id, "+apples +books ?apples -books"),
      () => publish_as(sam, id, "+apples +books -books ?apples"),
    )

    expect sue.send(Server.drafts.spoiled_by(guess)) is none
    guess_at(sue, id, monday())
  }, except: playing_on)
}

fn publish_as(author: TestClient, id: Text, shorthand: Str) -> Reply {
  details = monday(shorthand: shorthand)
  _ = author.send(Server.drafts.save(id, Edit.of(monday(), details)))
  author.post_call(Server.drafts.publish(id, Seen.of(details)))
}

test "nothing tells a player who hasn't finished that a rival has" {
  set_time_limit(5m)
  two_worlds.run(play, worlds => {
    (id, ann, bo) = (published(supervisor("sam"), monday()), joined("ann"), joined("bo"))
    admin = signed_in("admin")
    _ = worlds.secretly(owner: bo, outsiders: [ann, admin], () => {
      work(bo, id, "ABBA")
      bo.post_call(Server.runs.place(id, :eggs, 0))
    })

    work(ann, id, "AAAB")
    for outsider in [ann, admin] { guess_at(outsider, id, monday()) }
  }, except: playing_on)
}

// Ann and Bo have both finished Monday, so Bo has a row in her "Overall", and in Sam's.
test "finishing or writing one shift tells nobody of a rival's run at another" {
  set_time_limit(5m)
  is_open = each(true, false)
  two_worlds.run(play, worlds => {
    (sam, ann, bo, admin) = (supervisor("sam"), joined("ann"), joined("bo"), signed_in("admin"))
    (first, second) = (published(sam, monday()), published(supervisor("sue"), monday()))
    for player in [ann, bo, admin] { work(player, first, "AAABB") }
    work(ann, second, "AAAB")
    _ = worlds.secretly(owner: bo, outsiders: [sam, ann, admin], () => {
      work(bo, second, "ABBA")
      bo.post_call(Server.runs.place(second, :eggs, 0))
    })

    admin.send(Server.shifts.set_open(second, is_open))
    for outsider in [sam, ann, admin] {
      expect outsider.send(Server.overall.totals()).size == 3
      guess_at(outsider, second, monday())
    }
  }, except: playing_on)
}

test "nothing tells the author, or a player who has finished, of a run that's under way" {
  set_time_limit(5m)
  is_open = each(true, false)
  two_worlds.run(play, worlds => {
    (sam, ann, bo) = (supervisor("sam"), joined("ann"), joined("bo"))
    id = published(sam, monday())
    work(ann, id, "AAAAB")

    // Bo has made extra moves by now, but fewer than Ann, so he could show in a trap or a rank.
    _ = worlds.secretly(owner: bo, outsiders: [sam, ann], () => {
      work(bo, id, "AAA")
      bo.post_call(Server.runs.place(id, :drums, 1))
    })

    sam.send(Server.shifts.set_open(id, is_open))
    for outsider in [sam, ann] {
      guess_at(outsider, id, monday())
      _ = outsider.post_call(Server.people.withdraw(id_of(sam, "bo")))
    }
  })
}

test "nothing tells a player who has finished of the author's own run" {
  set_time_limit(5m)
  two_worlds.run(play, worlds => {
    (sam, ann) = (supervisor("sam"), joined("ann"))
    id = published(sam, monday())
    work(ann, id, "AAAAB")
    _ = worlds.secretly(owner: sam, outsiders: [ann], () => {
      work(sam, id, "AAAB")
      sam.post_call(Server.runs.place(id, :eggs, 1))
    })

    guess_at(ann, id, monday())
  })
}

// Bo's late run would have beaten Ann's, and has extra moves, so it could show in a rank or a trap.
test "nothing tells anyone else that a run was finished late, even after reopening" {
  set_time_limit(5m)
  is_open = each(true, false)
  two_worlds.run(play, worlds => {
    (sam, ann, bo) = (supervisor("sam"), joined("ann"), joined("bo"))
    id = published(sam, monday())
    work(ann, id, "AAAAB")
    work(bo, id, "AAAB")
    sam.send(Server.shifts.set_open(id, false))
    _ = worlds.secretly(owner: bo, outsiders: [sam, ann], () => {
      bo.post_call(Server.runs.place(id, :eggs, 1))
    })

    sam.send(Server.shifts.set_open(id, is_open))
    for outsider in [sam, ann] {
      guess_at(outsider, id, monday())
      _ = outsider.post_call(Server.people.withdraw(id_of(sam, "bo")))
    }
  })
}

// Ann has begun, and Cy hasn't. The admin can still see the shift, and can reopen it.
test "closing a shift gives away neither its surprises nor a finished run" {
  set_time_limit(5m)
  two_worlds.run(play, worlds => {
    (sam, ann, bo) = (supervisor("sam"), joined("ann"), joined("bo"))
    outsiders = [copy ann, joined("cy"), signed_in("admin")]
    id = sam.send(Server.drafts.create(monday()))
    _ = worlds.secretly_either(
      owner: sam,
      outsiders: outsiders,
      () => {
        reply = publish_as(sam, id, "+apples +books ?apples -books")
        work(bo, id, "AA")
        reply
      },
      () => publish_as(sam, id, "+apples +books -books"),
    )

    work(ann, id, "A")
    sam.send(Server.shifts.set_open(id, false))
    for outsider in outsiders {
      expect outsider.send(Server.runs.place(id, :apples, 0)) fails _
      guess_at(outsider, id, monday(shorthand: "+apples +books -books"))
    }
  }, except: playing_on)
}
