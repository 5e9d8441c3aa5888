import test_tabs { css }
import server/scenarios { anonymous, checkpoint }
import ./account { mailed_code, signed_in }
import ./crew { monday, published, work }
import ./drafts { Details }
import ./main { play }
import ./people
import ./reset
import ./reviews

test "the widest name, title and briefing fit on every screen that shows them"
    with scenarios, test_tabs {
  set_time_limit(2m)
  play(() => {
    (admin, since) = (signed_in("admin"), checkpoint())
    admin.send(Server.people.invite("W".repeat(100), "sam@example.com", :supervisor))
    anonymous().send(Server.reset.set_password(mailed_code("sam", since), "a-password"))
    sam = signed_in("sam")

    widest = Details { ..monday(), title: "W".repeat(60), briefing: "W".repeat(300) }
    (id, draft) = (published(admin, widest), sam.send(Server.drafts.create(widest)))
    work(sam, id, "AAABB")
    sam_id = sam.send(Server.reviews.overview(id)).standings[0].player_id

    tab = sam.open_tab("/")
    tab.resize(390, 800)
    screens: List<Text> = [
      "/",
      "/people",
      "/shifts/{draft}/edit",
      "/shifts/{id}",
      "/shifts/{id}/review?show=ranking",
      "/shifts/{id}/runs/{sam_id}",
    ]
    var too_wide = List<Text>()
    for address in screens {
      tab.visit(address)
      expect tab.screen().contains("WWW")
      if tab.overflows_horizontally(css("html")) { too_wide.push(address) }
    }

    expect too_wide == []

    _ = published(sam, widest)
    tab.visit("/shifts/{draft}/edit")
    tab.click("Publish")
    expect tab.screen().contains("WWW” already knows")
    expect not tab.overflows_horizontally(css("dialog"))
  })
}
