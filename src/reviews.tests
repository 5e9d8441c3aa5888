import test_tabs { css }
import server/scenarios { wait }
import ./crew {
  choose, draws, figures, invited, joined, monday, plan_of, published, ranking, review_of,
  signed_in, supervisor, work,
}
import ./main { play }
import ./drafts { Details }

with scenarios

test "the review opens with a player's last placement, whatever their role" {
  play(() => {
    (id, (bo, bo_id)) = (published(supervisor("sam"), monday()), invited("bo"))
    work(bo, id, "AAABB")
    for player in [joined("ann"), supervisor("sue"), signed_in("admin")] {
      for lanes in ["ABBA", "A"] {
        expect player.send(Server.reviews.overview(id)) fails e
          and e.message == "Finish your own run to see the review."
        expect player.send(Server.reviews.run_by(id, bo_id)) fails e and e.kind is :forbidden
        work(player, id, lanes)
      }

      expect player.send(Server.reviews.run_by(id, bo_id)).standing.extra_moves == 4
    }
  })
}

test "finishing one shift doesn't open another's review" {
  play(() => {
    (sam, ann) = (supervisor("sam"), joined("ann"))
    work(ann, published(sam, monday()), "ABBAA")
    expect ann.send(Server.reviews.overview(published(sam, monday()))) fails e
      and e.kind is :forbidden
  })
}

test "neither an unfinished run nor the author's is ranked or shown" {
  play(() => {
    ((sam, sam_id), (bo, bo_id)) = (invited("sam", :supervisor), invited("bo"))
    id = published(sam, monday())
    expect sam.send(Server.reviews.overview(id)).own is none
    work(sam, id, "ABBAA")
    work(bo, id, "AAAB")
    work(bo, published(sam, monday()), "AAABB")
    review = sam.send(Server.reviews.overview(id))
    expect review.own is not none and review.standings.is_empty() and review.traps.is_empty()
    for player_id in [sam_id, bo_id] {
      expect sam.send(Server.reviews.run_by(id, player_id)) fails e and e.kind is :not_found
    }
  })
}

test "a draft has no review" {
  play(() => {
    sam = supervisor("sam")
    id = sam.send(Server.drafts.create(monday()))
    expect sam.send(Server.reviews.overview(id)) fails e and e.kind is :forbidden
  })
}

// ## Through the page

test "a player finishes, and follows each extra move back to its placement" with test_tabs {
  play(() => {
    tab = joined("ann").open_tab("/shifts/{published(supervisor("sam"), monday())}")
    choose(tab, "AAAAB")
    tab.click("See the review")
    expect figures(tab) == ["1 of 1", "17", "8", "0"]
    expect tab.texts(css(".charge h3"))
      == ["Books in lane A +2", "Coffee in lane A +2", "Drums in lane A +4"]
    expect tab.texts(css(".charge li")) == [
      "Blocked Apples, a surprise collection",
      "Blocked Apples, a surprise collection",
      "Blocked Coffee, an announced collection",
      "Blocked Books, an announced collection",
    ]
    expect tab.count(css(".charge p", text: "In lane B it would have blocked nothing.")) == 3

    tab.click("Show placement 4")
    expect draws(tab, ["Books in A1", "Coffee in A2", "Drums in A3"])
    expect tab.is_visible("Move 9 of 17 · 4 extra so far")
    tab.click("Next move")
    expect tab.is_visible("Moving Drums aside to reach Coffee.")
    expect tab.texts(css("[aria-current=step]")) == ["Out Coffee from A +2"]
    tab.click("Play")
    wait(10s)
    expect tab.is_visible("Move 17 of 17 · 8 extra so far")
    tab.type("Move", "0")
    expect draws(tab, [])

    tab.click("With hindsight")
    expect tab.is_visible("Move 3 of 9 · 0 extra so far") and tab.count(css(".charge")) == 0
  })
}

test "the ranking follows the runs as they finish, and ties share a rank" with test_tabs {
  play(() => {
    sam = supervisor("sam")
    id = published(sam, monday())
    tab = sam.open_tab("/shifts/{id}/review")
    expect tab.is_visible("Nobody has finished this shift yet.")
    expect tab.texts(css(".sequence li"))[2..5] == ["In Coffee", "Surprise Apples", "In Drums"]

    work(joined("ann"), id, "AAAAB")
    work(joined("di"), id, "AAABB")
    work(joined("cy"), id, "ABBAA")
    bo = joined("bo")
    work(bo, id, "BAABB")
    wait(5s)
    expect tab.texts(css(".player .name")) == ["cy", "bo", "di", "ann"]
    expect tab.texts(css(".rank")) == ["1", "1", "3", "4"]
    expect tab.texts(css(".figure")) == ["9", "0", "9", "0", "13", "4", "17", "8"]
    expect tab.texts(css(".traps li"))
      == ["Books 2 of 4 runs", "Coffee 2 of 4 runs", "Drums 1 of 4 runs"]
    expect tab.attribute(css(".traps li:first-child progress"), "value") == "2"
    expect figures(tab) == ["4", "0"]

    rival = bo.open_tab("/shifts/{id}/review?show=ranking")
    expect rival.is_visible("bo (you)") and figures(rival)[0] == "1 of 4"
    rival.click(css(".name", text: "di"))
    expect rival.is_visible("di's run") and figures(rival) == ["3", "13", "4"]
    expect rival.texts(css(".charge h3")) == ["Books in lane A +2", "Coffee in lane A +2"]
  })
}

test "just five pallets are listed as most often in the way, and ties go by name" with test_tabs {
  play(() => {
    made = plan_of([4, 4], "+apples +wine +tents +milk +bikes +fish +eggs +drums -apples -bikes")
    (id, ann) = (published(supervisor("sam"), Details { ..monday(), plan: made }), joined("ann"))
    work(ann, id, "AAAABBBB")
    work(joined("bo"), id, "ABBAAABB")
    expect ranking(ann, id) == ["1 bo 18", "2 ann 22"]
    expect ann.open_tab("/shifts/{id}/review?show=ranking").texts(css(".traps li")) == [
      "Fish 2 of 2 runs",
      "Milk 2 of 2 runs",
      "Bikes 1 of 2 runs",
      "Drums 1 of 2 runs",
      "Eggs 1 of 2 runs",
    ]
  })
}

test "a charge says when no lane was clear, and hindsight says when it can't be beaten"
    with test_tabs {
  play(() => {
    tab = review_of(plan_of([2, 2], "+apples +books +coffee -books -apples -coffee"), "ABA")
    expect tab.texts(css(".charge :is(h3, p)"))
      == ["Coffee in lane A +2", "By then, it would have blocked something in any lane with room."]
    tab.click("With hindsight")
    expect tab.has_text(css("main"), "No run can take fewer moves.")
    expect tab.is_visible("There were none. No pallet was ever in the way.")
  })
}

test "the pallets in Step by step are in one column" with test_tabs {
  play(() => {
    (id, ann) = (published(supervisor("sam"), monday()), joined("ann"))
    work(ann, id, "AAAAB")
    pallets = ann.open_tab("/shifts/{id}/review").bounding_boxes(css(".timeline .pallet-tag"))
    expect pallets.map(box => box.x) == List.filled(9, pallets[0].x)
  })
}
