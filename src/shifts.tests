import tasks
import test_tabs { css, open_tab, role }
import server/scenarios { anonymous, kill, start, wait }
import ./crew { invited, join_by_form, joined, monday, published, signed_in, supervisor, work }
import ./drafts { Details }
import ./main { play }
import ./reviews
import ./runs
import ./people

test "a newcomer to an empty server is told so, and can sign out" with scenarios, test_tabs {
  play(() => {
    tab = open_tab("/")
    join_by_form(tab, "ann")
    expect tab.is_visible("No shifts are open yet")
    tab.click("Account")
    tab.click("Sign out")
    expect tab.is_visible("Sign in")
    expect anonymous().send(Server.shifts.list()) fails e and e.kind is :signed_out
  })
}

test "each card says how far its reader has got" with scenarios, test_tabs {
  play(() => {
    (sam, ann, bo) = (supervisor("sam"), joined("ann"), joined("bo"))
    ids = ["Done", "Begun", "New"].map(title => published(sam, Details { ..monday(), title }))
    _ = sam.send(Server.drafts.create(monday(shorthand: "+milk")))
    for id in ids[..2] { work(bo, id, "ABBAA") }
    work(ann, ids[0], "AAABB")
    work(ann, ids[1], "ABB")

    tab = ann.open_tab("/")
    expect tab.texts(css("[aria-label='To play'] h3")) == ["New", "Begun"]
    expect tab.texts(css("[aria-label='Finished'] h3")) == ["Done"]
    expect tab.count(css(".facts", text: "2 lanes · 5 pallets · by sam")) == 3
    expect tab.texts(css(".outcome"))
      == ["Not begun", "3 of 5 placed", "Rank 2 of 2 · 4 extra moves"]

    office = sam.open_tab("/")
    expect office.texts(css(".outcome"))
      == ["Not published", "0 ranked runs", "1 ranked run", "2 ranked runs"]
    expect office.texts(css(".facts"))[0] == "2 lanes · 1 pallet · by sam"
  })
}

test "a closed shift can be finished, but not begun until it's reopened" with scenarios, test_tabs {
  play(() => {
    (sam, ann, bo) = (supervisor("sam"), joined("ann"), joined("bo"))
    id = published(sam, monday())
    work(ann, id, "A")
    (office, latecomer) = (sam.open_tab("/"), bo.open_tab("/shifts/{id}"))
    office.click("More for Monday")
    office.click("Close the shift")
    wait(5s)
    expect latecomer.has_text(css("body"), "This shift has been closed.")
    expect bo.send(Server.runs.place(id, :apples, 0)) fails e
      and e.message == "This shift has been closed."
    expect sam.send(Server.runs.place(id, :apples, 0)) fails e and e.kind is :forbidden
    expect bo.send(Server.shifts.list()).is_empty()
    expect ann.send(Server.reviews.overview(id)) fails e and e.kind is :forbidden
    work(ann, id, "BBAA")

    admin = signed_in("admin").open_tab("/")
    admin.click("More for Monday")
    admin.click("Reopen")
    work(bo, id, "A")

    office.click("More for Monday")
    office.click("Copy to a new draft")
    expect office.value("Title") == "Monday" and office.count(css(".step")) == 9
  })
}

test "nobody else closes or copies a shift, and reopening doesn't publish a draft" with scenarios {
  play(() => {
    sam = supervisor("sam")
    id = published(sam, monday())
    for other in [joined("ann"), supervisor("sue")] {
      expect other.send(Server.shifts.set_open(id, false)) fails e and e.kind is :forbidden
      expect other.send(Server.drafts.duplicate(id)) fails e and e.kind is :forbidden
    }

    expect signed_in("admin").send(Server.drafts.duplicate(id)) fails e and e.kind is :forbidden
    draft = sam.send(Server.drafts.duplicate(id))
    expect sam.send(Server.shifts.set_open(draft, true)) fails e and e.kind is :forbidden
    expect sam.send(Server.drafts.get(draft)) == monday()
  })
}

test "an author can go on with their trial run after closing the shift" with scenarios, test_tabs {
  play(() => {
    sam = supervisor("sam")
    id = published(sam, monday())
    work(sam, id, "A")
    sam.send(Server.shifts.set_open(id, false))
    tab = sam.open_tab("/")
    tab.click("More for Monday")
    tab.click("Try it yourself")
    expect tab.texts(css(".score dd"))[0] == "1/5"
  })
}

test "a card leads to the floor just when its reader can place a pallet" with scenarios, test_tabs {
  set_time_limit(2m)
  play(() => {
    (sam, _) = (supervisor("sam"), joined("ann"))
    id = published(sam, monday(shorthand: "+milk +eggs -milk"))
    reader = signed_in(each("sam", "ann", "admin"))
    lanes = each("", "A", "AA")
    work(reader, id, lanes)
    sam.send(Server.shifts.set_open(id, each(true, false)))

    tab = reader.open_tab("/")
    if tab.is_visible("More for Monday") { tab.click("More for Monday") }
    has_link = tab.is_visible(css("a[href='/shifts/{id}']"))
    placing = Server.runs.place(id, if lanes.is_empty() { :milk } else { :eggs }, 0)
    expect has_link == (reader.post_call(placing).status() == 200)
  })
}

// ## An admin's closing

test "an author can't reopen what an admin closed, until an admin has" with scenarios, test_tabs {
  play(() => {
    (sam, ann, admin) = (supervisor("sam"), joined("ann"), signed_in("admin"))
    id = published(sam, monday())
    work(ann, id, "A")
    admin.send(Server.shifts.set_open(id, false))

    reopening = Server.shifts.set_open(id, true)
    expect sam.send(reopening) fails e and e.kind is :forbidden
    sam.send(Server.shifts.set_open(id, false))
    expect sam.send(reopening) fails e and e.kind is :forbidden
    kill()
    start([])
    expect sam.send(reopening) fails e and e.kind is :forbidden

    office = sam.open_tab("/")
    expect office.texts(css("article .badge")) == ["Closed by an admin"]
    office.click("More for Monday")
    expect office.texts(role(:menuitem)) == ["Copy to a new draft"]
    expect ann.open_tab("/").texts(css("article .badge")) == ["Closed"]
    work(ann, id, "BBAA")

    admin.send(reopening)
    office.reload()
    office.click("More for Monday")
    office.click("Close the shift")
    expect office.texts(css("article .badge")) == ["Closed"]
    office.click("More for Monday")
    office.click("Reopen")
    work(joined("bo"), id, "A")
  })
}

test "an author who is made a player can't undo an admin's closing either"
    with scenarios, test_tabs {
  play(() => {
    ((sam, sam_id), admin) = (invited("sam", :supervisor), signed_in("admin"))
    id = published(sam, monday())
    admin.send(Server.shifts.set_open(id, false))
    admin.send(Server.people.set_role(sam_id, :player))
    expect sam.send(Server.shifts.set_open(id, true)) fails e and e.kind is :forbidden

    // There's nothing left for his card's menu to offer.
    tab = sam.open_tab("/")
    expect tab.is_visible("Closed by an admin") and tab.is_visible("Review")
    expect not tab.is_visible("More for Monday")
  })
}

test "an author's trial run can be finished after an admin has closed the shift"
    with scenarios, test_tabs {
  play(() => {
    ((sam, sam_id), admin) = (invited("sam", :supervisor), signed_in("admin"))
    id = published(sam, monday())
    work(sam, id, "A")
    admin.send(Server.shifts.set_open(id, false))
    admin.send(Server.people.set_role(sam_id, :player))
    tab = sam.open_tab("/")
    tab.click("More for Monday")
    expect tab.texts(role(:menuitem)) == ["Try it yourself"]
    work(sam, id, "BBAA")
  })
}

test "an admin who closes their own shift does so as its author" with scenarios {
  play(() => {
    (sam, sam_id) = invited("sam", :admin)
    id = published(sam, monday())
    sam.send(Server.shifts.set_open(id, false))
    signed_in("admin").send(Server.people.set_role(sam_id, :supervisor))
    sam.send(Server.shifts.set_open(id, true))
  })
}

test "an admin's closing stands, whatever the author sends at the same time" with scenarios {
  play(() => {
    (sam, admin) = (supervisor("sam"), signed_in("admin"))
    id = published(sam, monday())
    simulate(only: [], () => {
      _ = tasks.map_index(3, i => {
        client = if i == 0 { admin } else { sam }
        client.post_call(Server.shifts.set_open(id, i == 2))
      })
    })

    expect sam.send(Server.shifts.list())[0].heading.status is :closed
    expect sam.send(Server.shifts.set_open(id, true)) fails e and e.kind is :forbidden
  })
}
