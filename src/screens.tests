// What has to be true of every screen.
import test_tabs { BrowserTab, css }
import server/scenarios
import ./account { signed_in }
import ./crew { monday, published, supervisor, work }
import ./drafts
import ./main { play }
import ./reviews

with scenarios

// Returns the address of each screen on which the test fails, for a supervisor who can see them
// all.
fn screens_that_fail(passes: fn(BrowserTab) -> Bool, width: Int = 1280) -> List<Text> {
  (sam, admin) = (supervisor("sam"), signed_in("admin"))
  (finished, begun) = (published(admin, monday()), published(admin, monday()))
  work(sam, finished, "AAAAB")
  work(sam, begun, "AAA")
  draft = sam.send(Server.drafts.create(monday()))
  sam_id = sam.send(Server.reviews.overview(finished)).standings[0].player_id
  screens: List<Text> = [
    "/",
    "/account",
    "/people",
    "/practice",
    "/shifts/{draft}/edit",
    "/shifts/{begun}",
    "/shifts/{finished}/review",
    "/shifts/{finished}/review?show=ranking",
    "/shifts/{finished}/review?show=hindsight",
    "/shifts/{finished}/runs/{sam_id}",
  ]

  tab = sam.open_tab("/")
  tab.resize(width, 800)
  var failed = List<Text>()
  for address in screens {
    tab.visit(address)
    if not passes(tab) { failed.push(address) }
  }

  failed
}

// Stet's own tooltip on a time only gives what's in view more exactly.
test "no screen says anything by a tooltip" with test_tabs {
  set_time_limit(2m)
  play(() => {
    expect screens_that_fail(tab => tab.count(css("[title]:not(time)")) == 0) == []
  })
}
