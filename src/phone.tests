import test_tabs { BrowserTab, css }
import server/scenarios { anonymous, checkpoint, wait }
import ../share/plan { Plan }
import ../share/sequence { written }
import ./crew {
  choose, draws, joined, mailed_code, monday, overall_columns, published, signed_in, supervisor,
  try_again, whole_columns, work,
}
import ./drafts { Details }
import ./main { play }
import ./people
import ./reset
import ./reviews
import ./shifts

test "the widest name, title and briefing fit on every screen that shows them"
    with scenarios, test_tabs {
  set_time_limit(2m)
  play(() => {
    (admin, since) = (signed_in("admin"), checkpoint())
    admin.send(Server.people.invite("W".repeat(100), "sam@example.com", :supervisor))
    anonymous().send(Server.reset.set_password(mailed_code("sam", since), "a-password"))
    sam = signed_in("sam")

    widest = Details { ..monday(), title: "W".repeat(60), briefing: "W".repeat(300) }
    (id, draft) = (published(admin, widest), sam.send(Server.drafts.create(widest)))
    work(sam, id, "AAABB")
    sam_id = sam.send(Server.reviews.overview(id)).standings[0].player_id

    tab = sam.open_tab("/")
    tab.resize(390, 800)
    screens: List<Text> = [
      "/",
      "/overall",
      "/people",
      "/shifts/{draft}/edit",
      "/shifts/{id}",
      "/shifts/{id}/review?show=ranking",
      "/shifts/{id}/runs/{sam_id}",
    ]
    var too_wide = List<Text>()
    for address in screens {
      tab.visit(address)
      expect tab.screen().contains("WWW")
      if tab.overflows_horizontally(css("html")) { too_wide.push(address) }
    }

    expect too_wide == []

    tab.visit("/overall")
    expect whole_columns(tab, ".overall", 390) == overall_columns

    _ = published(sam, widest)
    tab.visit("/shifts/{draft}/edit")
    tab.click("Publish")
    expect tab.screen().contains("WWW” already knows")
    expect not tab.overflows_horizontally(css("dialog"))

    // On a tablet, the name shares the top bar with the links, and mustn't make the brand wrap.
    tab.visit("/")
    heights = [1280, 900, 820, 770].map(width => {
      tab.resize(width, 800)
      tab.bounding_box(css(".brand")).height
    })

    expect heights == List.filled(4, heights[0])
  })
}

// ## Playing without scrolling

// The lanes, the pallets and the glance are all between the top bar and the bottom one.
fn has_play_in_view(tab: BrowserTab) -> Bool {
  (top, bottom) = (tab.bounding_box(css(".shell > header")), tab.bounding_box(css(".shell nav")))
  boxes = tab.bounding_boxes(css("h1, .prompt, .glance dd, .glance li, .lane, .crate"))
  tab.count(css(".glance li")) == 3
    and not tab.overflows_horizontally(css("html"))
    and [1, 2, 3].all(nth => not tab.overflows_horizontally(css(".glance li:nth-child({nth})")))
    and boxes.all(box => box.y >= top.y + top.height and box.y + box.height <= bottom.y)
}

test "the lanes, the extra moves and the next three entries are in view together"
    with scenarios, test_tabs {
  set_time_limit(2m)
  play(() => {
    (id, ann) = (published(supervisor("sam"), monday()), joined("ann"))
    work(ann, id, "AA")
    tab = ann.open_tab("/shifts/{id}")
    expect not tab.is_visible(css(".glance"))
    tab.resize(390, 800)
    expect has_play_in_view(tab) and tab.texts(css(".lane b")) == ["A", "B"]
    expect draws(tab, ["Apples in A1", "Books in A2, due out 2", "Coffee at the dock, due out 1"])
    expect tab.texts(css(".glance dd")) == ["0"]
    expect tab.texts(css(".glance li")) == ["In Coffee 1", "In Drums", "Out Coffee 1"]

    choose(tab, "A")
    expect has_play_in_view(tab) and tab.texts(css(".glance dd")) == ["4"]
    expect tab.texts(css(".glance li")) == ["In Drums", "Out Coffee 1", "In Eggs 3"]

    choose(tab, "BA")
    tab.click("See the review")
    wait(1s)
    try_again(tab, 3)
    wait(1s)
    expect has_play_in_view(tab)

    tab.click("Practice")
    expect has_play_in_view(tab)
  })
}

test "play stays in view on a phone under the longest title and briefing, with the widest goods"
    with scenarios, test_tabs {
  set_time_limit(2m)
  play(() => {
    sam = supervisor("sam")
    steps = written("+helmets +guitars +carrots -helmets")
    plan = Plan { depths: List.filled(each(2, 6), 3), steps }
    id = published(sam, Details { title: "W".repeat(60), briefing: "W".repeat(300), plan })
    tab = sam.open_tab("/shifts/{id}")
    for width in [390, 360] {
      tab.resize(width, 800)
      expect has_play_in_view(tab)
    }
  })
}

test "play stays in view on a phone under the warning that the shift has closed"
    with scenarios, test_tabs {
  set_time_limit(2m)
  play(() => {
    (sam, ann) = (supervisor("sam"), joined("ann"))
    steps = written("+milk +helmets +guitars +carrots -helmets")
    plan = Plan { depths: List.filled(each(2, 6), 3), steps }
    id = published(sam, Details { title: "W".repeat(60), briefing: "W".repeat(300), plan })
    work(ann, id, "A")
    sam.send(Server.shifts.set_open(id, false))
    tab = ann.open_tab("/shifts/{id}")
    for width in [390, 360] {
      tab.resize(width, 800)
      expect has_play_in_view(tab) and tab.is_visible(css(".closed"))
    }
  })
}

// ## Tables

test "both tables show all their columns on a narrow phone" with scenarios, test_tabs {
  set_time_limit(2m)
  play(() => {
    (id, ann) = (published(supervisor("sam"), monday()), joined("Ann"))
    work(ann, id, "ABBAA")
    for name in ["Bo", "Wolfeschlegelsteinhausenbergerdorff"] { work(joined(name), id, "AAABB") }
    tab = ann.open_tab("/")
    for width in [390, 375, 360, 320] {
      tab.resize(width, 800)
      tab.visit("/overall")
      expect whole_columns(tab, ".overall", width) == overall_columns
      tab.visit("/shifts/{id}/review?show=ranking")
      expect whole_columns(tab, ".ranking", width) == ["Rank", "Player", "Moves", "Extra"]
    }
  })
}
