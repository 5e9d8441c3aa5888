import tasks
import server/scenarios { anonymous, kill, start, TestClient }
import ./crew { joined, monday, published, supervisor, work }
import ./drafts
import ./main { play }

with scenarios

fn board_of(player: TestClient, id: Text) -> Board { player.send(Server.runs.mine(id)).board }

test "each player has a run of their own" {
  play(() => {
    (id, ann, bo) = (published(supervisor("sam"), monday()), joined("ann"), joined("bo"))
    at_first = board_of(ann, id)
    work(ann, id, "AB")
    expect board_of(ann, id).at_dock() == Pallet.coffee and board_of(bo, id) == at_first
  })
}

test "a full lane is refused, and so is one that doesn't exist" {
  play(() => {
    (id, ann) = (published(supervisor("sam"), monday()), joined("ann"))
    work(ann, id, "BB")
    for lane in [1, 2, -1, Int.max_value()] {
      expect ann.send(Server.runs.place(id, :coffee, lane)) fails e
        and e.message == "There's no room in that lane."
    }
  })
}

test "a pallet can't be placed again, out of turn, or after the end" {
  play(() => {
    (id, ann) = (published(supervisor("sam"), monday()), joined("ann"))
    work(ann, id, "A")
    for pallet in [Pallet.apples, Pallet.coffee] {
      expect ann.send(Server.runs.place(id, pallet, 1)) fails e
        and e.message.ends_with("The dock now has Books.")
    }

    work(ann, id, "AABB")
    expect ann.send(Server.runs.place(id, :eggs, 0)) fails e
      and e.message == "You've already finished this shift."
  })
}

test "nobody plays a draft, and a visitor plays nothing" {
  play(() => {
    (sam, ann) = (supervisor("sam"), joined("ann"))
    draft = sam.send(Server.drafts.create(monday()))
    expect ann.send(Server.runs.mine(draft)) fails e and e.kind is :not_found
    expect ann.send(Server.runs.place(draft, :apples, 0)) fails e and e.kind is :not_found
    expect sam.send(Server.runs.place(draft, :apples, 0)) fails e and e.kind is :forbidden
    placing = Server.runs.place(published(sam, monday()), :apples, 0)
    expect anonymous().send(placing) fails e and e.kind is :signed_out
  })
}

test "when two players each send a pallet to both lanes at once, each places it once" {
  play(() => {
    id = published(supervisor("sam"), monday())
    players = [joined("ann"), joined("bo")]
    simulate(only: [], () => {
      replies =
        tasks.map_index(4, i => players[i / 2].post_call(Server.runs.place(id, :apples, i % 2)))
      expect replies.count(reply => reply.status() == 200) == 2
    })

    for player in players { expect board_of(player, id).moves.size == 1 }
  })
}

test "a placement is saved once through a crash, and is still there after a restart" {
  play(() => {
    (id, ann) = (published(supervisor("sam"), monday()), joined("ann"))
    same_call = ann.with_header("idempotency-key", "first-pallet")
    _ = simulate(() => same_call.post_call(Server.runs.place(id, :apples, 1)))
    same_call.send(Server.runs.place(id, :apples, 1))
    kill()
    start([])
    expect board_of(ann, id).moves.map(move => move.lane) == [1]
  })
}
