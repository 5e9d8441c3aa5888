// Scenes of runs that are still under way when their shift is closed.
import tasks
import test_tabs { css }
import server/scenarios { kill, start, TestClient, wait }
import ./crew {
  choose, figures, invited, joined, monday, overall_rows, published, ranking, signed_in, supervisor,
  turning_points, work,
}
import ./main { play }
import ./reviews
import ./runs
import ./shifts

with scenarios

const warning = "This shift has closed, so your run won't be ranked."
const late = "Finished after closing, so not ranked."

test "a run that's finished after closing isn't ranked, and one after reopening is" with test_tabs {
  set_time_limit(2m)
  play(() => {
    (sam, bo) = (supervisor("sam"), joined("Bo"))
    ((ann, ann_id), (cy, cy_id)) = (invited("ann"), invited("cy"))
    id = published(sam, monday())
    work(bo, id, "AAABB")
    for player in [ann, cy] { work(player, id, "A") }
    (anns, cys) = (ann.open_tab("/shifts/{id}"), cy.open_tab("/shifts/{id}"))
    expect not anns.is_visible(warning)
    sam.send(Server.shifts.set_open(id, false))
    wait(5s)
    expect anns.is_visible(warning) and cys.is_visible(warning)

    choose(anns, "BBAA")
    for reader in [sam, bo, ann] {
      expect ranking(reader, id) == ["1 Bo 13"] and overall_rows(reader) == ["1 Bo 1 1 1"]
      expect reader.open_tab("/shifts/{id}/review?show=ranking").texts(css(".traps li"))
        == ["Books 1 of 1 run", "Coffee 1 of 1 run"]
    }

    for reader in [sam, bo] {
      for player_id in [ann_id, cy_id] {
        expect reader.send(Server.reviews.run_by(id, player_id)) fails e
          and e.message == "They have no finished run of this shift."
      }
    }

    expect not anns.is_visible(warning)
    anns.click("See the review")
    expect anns.is_visible(late) and figures(anns) == ["1", "9", "0", "0"]
    expect turning_points(anns)[0] == "0 extra moves: 0 unavoidable, 0 misjudged, 0 bad luck."
    anns.click("Ranking")
    expect anns.texts(css(".player .name")) == ["Bo"]

    sam.send(Server.shifts.set_open(id, true))
    wait(5s)
    expect not cys.is_visible(warning)
    choose(cys, "AABA")
    for _ in 0..2 {
      for reader in [sam, bo, ann, cy] {
        expect ranking(reader, id) == ["1 Bo 13", "2 cy 15"]
        expect overall_rows(reader) == ["1 Bo 1 1 2", "2 cy 1 0 1"]
      }

      expect ann.open_tab("/shifts/{id}/review").is_visible(late)
      expect not cy.open_tab("/shifts/{id}/review").is_visible(late)
      expect ann.open_tab("/").texts(css(".outcome")) == ["2 ranked runs"]
      expect ann.send(Server.runs.place(id, :apples, 0)) fails e
        and e.message == "You've already finished this shift."
      kill()
      start([])
    }
  })
}

test "only a run that would otherwise be ranked is warned, whoever closed the shift"
    with test_tabs {
  play(() => {
    (sam, ann, bo) = (supervisor("sam"), joined("ann"), joined("bo"))
    id = published(sam, monday())
    for player in [sam, ann] { work(player, id, "A") }
    work(bo, id, "AAABB")
    signed_in(each("sam", "admin")).send(Server.shifts.set_open(id, false))
    expect [sam, ann, bo].map(it => it.open_tab("/shifts/{id}").is_visible(warning))
      == [false, true, false]
    expect not bo.open_tab("/shifts/{id}/review").is_visible(late)
    work(ann, id, "BBAA")
    expect ranking(ann, id) == ["1 bo 13"]
  })
}

test "a shift whose only runs are late has no results, and its author's run is late too"
    with test_tabs {
  set_time_limit(2m)
  play(() => {
    (sam, ann) = (supervisor("sam"), joined("ann"))
    id = published(sam, monday())
    for player in [ann, sam] { work(player, id, "A") }
    sam.send(Server.shifts.set_open(id, false))
    work(ann, id, "BBAA")
    work(sam, id, "AABB")
    for (reader, moves, group) in [(ann, "9", "Finished"), (sam, "13", "Written by you")] {
      tab = reader.open_tab("/shifts/{id}/review")
      expect tab.is_visible(late)
      expect tab.texts(css(".figures :is(dt, dd)"))[..4]
        == ["Ranked runs", "0", "Crane moves", moves]
      tab.click("Ranking")
      expect tab.is_visible("Nobody has finished this shift yet.")
      tab.click("Shifts")
      expect tab.texts(css("[aria-label='{group}'] .outcome")) == ["0 ranked runs"]
      tab.click("Overall")
      expect tab.is_visible("No results yet.")
    }
  })
}

test "a run that finishes just as its shift is closed is either in the closed ranking, or late" {
  play(() => {
    (sam, players) = (supervisor("sam"), [joined("ann"), joined("bo")])
    id = published(sam, monday())
    for player in players { work(player, id, "ABBA") }
    simulate(only: [], () => {
      seen = tasks.map_index(3, i => {
        if i == 1 {
          sam.send(Server.shifts.set_open(id, false))
        } else {
          players[i / 2].send(Server.runs.place(id, :eggs, 0))
        }

        ranking(sam, id)
      })

      expect ranking(sam, id) == seen[1]
      for player in players {
        review = player.send(Server.reviews.overview(id))
        expect review.is_own_late != review.standings.any(it => it.is_me)
      }
    })
  })
}
