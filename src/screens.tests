// What has to be true of every screen.
import test_tabs { BrowserTab, css }
import server/scenarios
import ./crew { monday, published, signed_in, supervisor, work }
import ./drafts
import ./main { play }
import ./reviews

with scenarios

// Returns the address of each screen on which the test fails, for a supervisor who can see them
// all.
fn screens_that_fail(passes: fn(BrowserTab) -> Bool, width: Int = 1280) -> List<Text> {
  (sam, admin) = (supervisor("sam"), signed_in("admin"))
  (finished, begun) = (published(admin, monday()), published(admin, monday()))
  work(sam, finished, "AAAAB")
  work(sam, begun, "AAA")
  draft = sam.send(Server.drafts.create(monday()))
  sam_id = sam.send(Server.reviews.overview(finished)).standings[0].player_id
  screens: List<Text> = [
    "/",
    "/account",
    "/overall",
    "/people",
    "/practice",
    "/shifts/{draft}/edit",
    "/shifts/{begun}",
    "/shifts/{finished}/review",
    "/shifts/{finished}/review?show=ranking",
    "/shifts/{finished}/review?show=hindsight",
    "/shifts/{finished}/runs/{sam_id}",
  ]

  tab = sam.open_tab("/")
  tab.resize(width, 800)
  var failed = List<Text>()
  for address in screens {
    tab.visit(address)
    if not passes(tab) { failed.push(address) }
  }

  failed
}

// Stet's own tooltip on a time only gives what's in view more exactly.
test "no screen says anything by a tooltip" with test_tabs {
  set_time_limit(2m)
  play(() => {
    expect screens_that_fail(tab => tab.count(css("[title]:not(time)")) == 0) == []
  })
}

// The columns are a step's kind, its pallet and its lane.
fn has_straight_columns(tab: BrowserTab) -> Bool {
  for list in [".coming", ".history li", ".sequence", ".step", ".timeline button"] {
    for column in [".kind", ".pallet-tag", "> .muted:not(.number)"] {
      cells = css("{list} {column}")
      if tab.count(cells) == 0 { continue }
      boxes = tab.bounding_boxes(cells)
      if boxes.any(box => (box.x - boxes[0].x).abs() > 0.5) { return false }
    }
  }

  true
}

test "every list of steps has its columns lined up, on a phone too" with test_tabs {
  set_time_limit(2m)
  play(() => {
    expect screens_that_fail(tab => has_straight_columns(tab), width: each(1280, 390)) == []
  })
}
