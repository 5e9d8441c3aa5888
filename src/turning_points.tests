// Scenes of a review's turning points. share/turning.tests checks the sums on many more runs.
import test_tabs { BrowserTab, css }
import server/scenarios { wait }
import ../share/plan { Depths, Plan }
import ../share/sequence { Pallet, written }
import ./crew {
  all_of, anns_turning_points, draws, figures, invited, monday, plan_of, published, replayed_lanes,
  review_of, see_better_run, supervisor, turning_points, work,
}
import ./drafts { Details }
import ./main { play }

with scenarios

test "a player sees where Monday was lost, and replays each better run" with test_tabs {
  play(() => {
    tab = review_of(monday().plan, "AAABA")
    charged: List<Text> = ["Books in lane A +2", "Coffee in lane A +2", "Eggs in lane A +2"]
    expect turning_points(tab) == anns_turning_points and tab.is_visible("Turning points")
    expect figures(tab) == ["1 of 1", "15", "6", "0"]
    expect tab.texts(css(".charge h3")) == charged

    tab.click("Placement 5: Eggs in lane A")
    expect tab.is_visible("Storing Eggs in lane A.")
    expect draws(tab, ["Books in A1", "Drums in B1", "Eggs in A2"])

    see_better_run(tab, 1)
    expect tab.is_visible("The better run, with 0 extra moves") and replayed_lanes(tab) == "ABBAA"
    expect draws(tab, ["Apples in A1", "Books in B1"])
    tab.click("Play")
    wait(10s)
    expect tab.is_visible("Move 9 of 9 · 0 extra so far")

    see_better_run(tab, 2)
    expect tab.is_visible("The better run, with 4 extra moves") and replayed_lanes(tab) == "AAABB"
    expect tab.is_visible("Storing Eggs in lane B.") and turning_points(tab) == anns_turning_points

    tab.click(each("Back to the run as played", "Placement 2: Books in lane A"))
    expect replayed_lanes(tab) == "AAABA" and tab.texts(css(".charge h3")) == charged
    expect draws(tab, ["Apples in A1", "Books in A2"])

    tab.click("With hindsight")
    expect turning_points(tab) == []
  })
}

test "the same run is all misjudged if the collection was announced" with test_tabs {
  play(() => {
    steps = "+apples +books +coffee -apples +drums -coffee +eggs -books -eggs"
    expect turning_points(review_of(plan_of([3, 2], steps), "AAABA"))[0]
      == "6 extra moves: 0 unavoidable, 6 misjudged, 0 bad luck."
  })
}

test "the turning point can be a placement that isn't charged" with test_tabs {
  play(() => {
    tab = review_of(plan_of([2, 2], "+apples +books +coffee -books -apples -coffee"), "ABA")
    expect tab.texts(css(".charge h3")) == ["Coffee in lane A +2"]
    expect turning_points(tab)[1..] == [
      "Placement 2: Books in lane B +2",
      "Lane A would have saved 2.",
      "Misjudged: on what was announced, lane A was best.",
    ]
  })
}

test "a run that couldn't have been better says so" with test_tabs {
  play(() => {
    steps = "+apples +books +coffee +drums -apples -books -coffee -drums"
    expect turning_points(review_of(plan_of([2, 2], steps), "AABB")) == [
      "4 extra moves: 4 unavoidable, 0 misjudged, 0 bad luck.",
      "No placement could have been better.",
    ]
  })
}

test "a verdict leaves out a delivery that wouldn't have fitted" with test_tabs {
  play(() => {
    steps = "+apples +books +coffee +drums ?apples +eggs -eggs -coffee"
    expect turning_points(review_of(plan_of([2, 2], steps), "AABBA")) == [
      "4 extra moves: 2 unavoidable, 2 misjudged, 0 bad luck.",
      "Placement 2: Books in lane A +2",
      "Lane B would have saved 2.",
      "Misjudged: on what was announced, lane B was best.",
    ]
  })
}

test "a verdict names every lane that was best on what was announced" with test_tabs {
  play(() => {
    tab = review_of(plan_of([2, 2, 2], "+apples +books +coffee +drums ?apples -books"), "ABCB")
    expect turning_points(tab)[1..] == [
      "Placement 4: Drums in lane B +2",
      "Lane C would have saved 2.",
      "Misjudged: on what was announced, lane A or C was best.",
    ]
  })
}

test "the largest shift has estimates, and nothing misjudged if nothing was announced"
    with test_tabs {
  set_time_limit(2m)
  play(() => {
    steps = "{all_of("+")} {all_of("?")}"
    tab = review_of(plan_of([6, 6, 6, 6, 6, 6], steps), "AAAAAABBBBBBCCCCCCDDDDDD")
    expect turning_points(tab)[..2]
      == ["120 extra moves: 72 unavoidable, 0 misjudged, 48 bad luck.", "These are estimates."]

    // The rest of the review is there before they are.
    for section in ["Ranking", "Your run"] { tab.click(section) }
    expect tab.is_visible("Looking for turning points…") and tab.count(css(".charge")) == 20
    expect tab.is_visible("Move 2 of 168 · 0 extra so far")
  })
}

// Without the hindsight run, the search for turning points finds nothing under 38 here. Ann begins
// in lane D, where the hindsight run begins in A, but empty lanes are all the same.
test "an estimate's unavoidable part is never above the hindsight run's" with test_tabs {
  set_time_limit(2m)
  play(() => {
    steps = written(
      [
        all_of("+", pallets: Pallet.all[..20]),
        "-chairs -grapes +sweets +tents -apples -bikes +wheat +wine -lamps -shirts -guitars ?pizza",
        "-drums ?milk -sweets -coffee -plants ?radios -carrots -paint -wine -eggs -books ?fish",
        "-tents -drills -helmets -wheat",
      ].join(" ")
    )
    (sam, (ann, ann_id)) = (supervisor("sam"), invited("ann"))
    id = published(sam, Details { ..monday(), plan: Plan { depths: [5, 5, 5, 5], steps } })
    work(ann, id, "DBCCDCACABBCDAADADBBDBDB")

    tab = ann.open_tab("/shifts/{id}/review")
    expect figures(tab)[2..] == ["48", "at most 32"]
    own = turning_points(tab)
    expect own[0].starts_with("48 extra moves: 32 unavoidable,")
      and own[1] == "These are estimates."
    expect own[2].starts_with("Placement 2: Bikes in lane B") and own[3].starts_with("Lane D would")
    expect turning_points(sam.open_tab("/shifts/{id}/runs/{ann_id}")) == own
  })
}

test "nothing is bad luck on a large shift where everything was announced" with test_tabs {
  set_time_limit(2m)
  play(() => {
    steps = [
      "+books +radios +wheat +eggs +paint +carrots +apples +bikes +guitars -eggs +drills +wine",
      "+fish +pizza +plants +chairs +coffee +milk -coffee -wine -fish +sweets -paint +helmets",
      "+grapes -drills +lamps -milk -guitars +tents -wheat +shirts +drums -grapes -carrots -tents",
      "-books -sweets",
    ].join(" ")
    told = turning_points(review_of(plan_of([5, 5, 5, 5], steps), "AACCCDCCBDBBBDCBDBDBCDBC"))
    expect told[0] == "52 extra moves: 2 unavoidable, 50 misjudged, 0 bad luck."
    at = told.find("Placement 2: Radios in lane A +2") else panic("it's a turning point")
    expect told[at + 1..at + 3] == [
      "Lane B, C or D would have saved 2.",
      "Misjudged: on what was announced, lane B, C or D was best.",
    ]
  })
}
