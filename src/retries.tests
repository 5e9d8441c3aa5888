// Scenes of trying a run again, and of who may see its turning points.
import test_tabs { BrowserTab, css }
import server/scenarios { kill, start, TestClient, wait }
import ./crew {
  anns_turning_points, choose, draws, figures, invited, joined, monday, published, ranking,
  replayed_lanes, retry_heading, see_better_run, signed_in, supervisor, try_again, turning_points,
  work,
}
import ./main { play }
import ./reviews
import ./shifts

with scenarios

test "a player retries her own run and a rival's on a closed shift, and nothing is saved"
    with test_tabs {
  set_time_limit(2m)
  play(() => {
    (sam, ann, (bo, bo_id)) = (supervisor("sam"), joined("ann"), invited("bo"))
    id = published(sam, monday())
    work(ann, id, "AAABA")
    work(bo, id, "ABBAA")
    sam.send(Server.shifts.set_open(id, false))
    reviews_before = [sam, ann, bo].map(reader => reader.send(Server.reviews.overview(id)))

    tab = ann.open_tab("/shifts/{id}/review")
    expect tab.count(css(".again")) == 5
    try_again(tab, 2)
    expect draws(tab, ["Apples in A1", "Books at the dock, due out 2"])
    expect tab.texts(css(".coming .kind")) == ["In", "In", "In", "Out", "In", "Out", "Out"]
    expect not tab.screen().contains("Surprise")
    choose(tab, "BBAA")
    expect tab.is_visible("0 extra moves, against 6")
    tab.click("Back to the original review")
    expect turning_points(tab) == anns_turning_points

    tab.visit("/shifts/{id}/runs/{bo_id}")
    try_again(tab, 5)
    choose(tab, "B")
    expect tab.is_visible("2 extra moves, against 0")
    tab.click("See the review")
    expect tab.is_visible(retry_heading)
      and turning_points(tab) == [
        "2 extra moves: 0 unavoidable, 2 misjudged, 0 bad luck.",
        "Placement 5: Eggs in lane B +2",
        "Lane A would have saved 2.",
        "Misjudged: on what was announced, lane A was best.",
      ]

    tab.click("Back to the original review")
    expect tab.is_visible("bo's run") and replayed_lanes(tab) == "ABBAA"

    for _ in 0..2 {
      expect ranking(ann, id) == ["1 bo 9", "2 ann 15"]
      expect [sam, ann, bo].map(reader => reader.send(Server.reviews.overview(id)))
        == reviews_before
      tab.visit("/shifts/{id}/review")
      expect turning_points(tab) == anns_turning_points
      kill()
      start([])
    }
  })
}

test "a retry is compared with whichever run was in the replay" with test_tabs {
  set_time_limit(2m)
  play(() => {
    (id, ann) = (published(supervisor("sam"), monday()), joined("ann"))
    work(ann, id, "AAABA")
    tab = ann.open_tab("/shifts/{id}/review")
    wait(1s)
    see_better_run(tab, 2)
    tab.click("Try again from here")
    expect draws(tab, [
      "Books in A1, due out 1",
      "Coffee on the truck",
      "Drums in B1",
      "Eggs at the dock, due out 2",
    ])
    choose(tab, "A")
    expect tab.is_visible("6 extra moves, against 4")

    // A retry of a retry still leads back to the first review.
    tab.click("See the review")
    try_again(tab, 1)
    expect draws(tab, ["Apples at the dock"])
    choose(tab, "AAAAB")
    expect tab.is_visible("8 extra moves, against 6")
    tab.click("Back to the original review")
    expect replayed_lanes(tab) == "AAABA"

    tab.click("With hindsight")
    try_again(tab, 1)
    choose(tab, "AAABB")
    expect tab.is_visible("4 extra moves, against 0")
    tab.click("Back to the original review")
    expect tab.has_text(css("main"), "The app played this run knowing every surprise.")
  })
}

test "a retry goes on while a rival finishes, needs no server, and can be left partway"
    with test_tabs {
  play(() => {
    (id, ann) = (published(supervisor("sam"), monday()), joined("ann"))
    work(ann, id, "AAABA")
    tab = ann.open_tab("/shifts/{id}/review")
    try_again(tab, 2)
    choose(tab, "B")
    work(joined("bo"), id, "ABBAA")
    wait(5s)
    tab.set_network(:offline)
    choose(tab, "B")
    expect tab.texts(css(".score dd")) == ["3/5", "4", "0"]
    tab.set_network(:ok)
    tab.click("Back to the original review")
    expect figures(tab) == ["2 of 2", "15", "6", "0"]
  })
}

test "a retry that's begun far down the page starts at its top" with test_tabs {
  play(() => {
    (id, ann) = (published(supervisor("sam"), monday()), joined("ann"))
    work(ann, id, "AAABA")
    tab = ann.open_tab("/shifts/{id}/review")
    tab.resize(390, 800)
    wait(1s)
    try_again(tab, 5)
    wait(1s)
    expect 50.0 < tab.bounding_box(css("h1")).y < 100.0
    expect tab.is_focused(css(".game"))
  })
}

test "a practice run can be retried" with test_tabs {
  play(() => {
    tab = joined("ann").open_tab("/practice")
    choose(tab, "ABCCAC")
    tab.click("See the review")
    try_again(tab, 6)
    choose(tab, "B")
    expect tab.is_visible("4 extra moves, against 2")
    tab.click("Back to the original review")
    expect replayed_lanes(tab) == "ABCCAC"
  })
}

// The page works all of this out from the sequence, so secrets.tests covers the other routes.
fn is_refused(tab: BrowserTab, address: Str, why: Str) -> Bool {
  tab.visit(address)
  tab.is_visible(why) and turning_points(tab) == [] and tab.count(css(".again")) == 0
}

test "turning points and retries are for just those who may see the run" with test_tabs {
  set_time_limit(2m)
  play(() => {
    ((sam, sam_id), (ann, ann_id)) = (invited("sam", :supervisor), invited("ann"))
    ((cy, cy_id), admin) = (invited("cy"), signed_in("admin"))
    id = published(sam, monday())
    work(ann, id, "AAABA")
    work(cy, id, "AB")
    (own, anns) = ("/shifts/{id}/review", "/shifts/{id}/runs/{ann_id}")

    office = sam.open_tab(anns)
    expect turning_points(office) == anns_turning_points
    try_again(office, 5)
    choose(office, "B")
    expect office.is_visible("4 extra moves, against 6")

    for outsider in [cy, admin] {
      tab = outsider.open_tab("/")
      for address in [own, "{own}?show=hindsight", anns, "/shifts/{id}/runs/{cy_id}"] {
        expect is_refused(tab, address, "Finish your own run to see the review.")
      }

      expect not tab.received_text().contains(`"kind":"surprise"`)
    }

    work(cy, id, "BAA")
    expect turning_points(cy.open_tab(anns)) == anns_turning_points

    work(sam, id, "AAABB")
    office.visit(own)
    expect turning_points(office)[0] == "4 extra moves: 0 unavoidable, 0 misjudged, 4 bad luck."
    for player in [ann, cy] {
      sams = "/shifts/{id}/runs/{sam_id}"
      expect is_refused(player.open_tab("/"), sams, "They have no finished run of this shift.")
    }
  })
}
