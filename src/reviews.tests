import server/scenarios
import ./account { joined, signed_in }
import ./crew { monday, published, supervisor, work }
import ./main { play }
import ./people { invited }
import ./drafts

with scenarios

test "the review opens with a player's last placement, whatever their role" {
  play(() => {
    (id, (bo, bo_id)) = (published(supervisor("sam"), monday()), invited("bo"))
    work(bo, id, "AAABB")
    for player in [joined("ann"), supervisor("sue"), signed_in("admin")] {
      for lanes in ["ABBA", "A"] {
        expect player.send(Server.reviews.overview(id)) fails e
          and e.message == "Finish your own run to see the review."
        expect player.send(Server.reviews.run_by(id, bo_id)) fails e and e.kind is :forbidden
        work(player, id, lanes)
      }

      expect player.send(Server.reviews.run_by(id, bo_id)).standing.extra_moves == 4
    }
  })
}

test "finishing one shift doesn't open another's review" {
  play(() => {
    (sam, ann) = (supervisor("sam"), joined("ann"))
    work(ann, published(sam, monday()), "ABBAA")
    expect ann.send(Server.reviews.overview(published(sam, monday()))) fails e
      and e.kind is :forbidden
  })
}

test "neither an unfinished run nor the author's is ranked or shown" {
  play(() => {
    ((sam, sam_id), (bo, bo_id)) = (invited("sam", :supervisor), invited("bo"))
    id = published(sam, monday())
    expect sam.send(Server.reviews.overview(id)).own is none
    work(sam, id, "ABBAA")
    work(bo, id, "AAAB")
    work(bo, published(sam, monday()), "AAABB")
    review = sam.send(Server.reviews.overview(id))
    expect review.own is not none and review.standings.is_empty() and review.traps.is_empty()
    for player_id in [sam_id, bo_id] {
      expect sam.send(Server.reviews.run_by(id, player_id)) fails e and e.kind is :not_found
    }
  })
}

test "a draft has no review" {
  play(() => {
    sam = supervisor("sam")
    id = sam.send(Server.drafts.create(monday()))
    expect sam.send(Server.reviews.overview(id)) fails e and e.kind is :forbidden
  })
}
