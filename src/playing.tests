// Scenes of a player at the floor. The figures are worked out by hand from `crew.monday`.
import test_tabs { BrowserTab, css, role }
import server/scenarios { wait }
import ./crew { choose, draws, joined, monday, published, supervisor, work }
import ./main { play }

with scenarios

fn score(tab: BrowserTab) -> List<Text> { tab.texts(css(".score dd")) }

test "a player sees the floor, the schedule and the score at each turn" with test_tabs {
  play(() => {
    tab = joined("ann").open_tab("/shifts/{published(supervisor("sam"), monday())}")
    expect draws(tab, ["Apples at the dock"]) and tab.is_visible("No collection announced")
    expect score(tab) == ["0/5", "0", "0"]

    choose(tab, "AA")
    expect draws(tab, ["Apples in A1", "Books in A2, due out 2", "Coffee at the dock, due out 1"])
    expect tab.texts(css(".coming li"))
      == ["In Coffee 1", "In Drums", "Out Coffee 1", "In Eggs 3", "Out Books 2", "Out Eggs 3"]
    expect not tab.received_text().contains(`"kind":"surprise"`)

    tab.click("Lane A")
    wait(300ms)
    expect tab.is_visible("Storing Coffee in lane A.") and not tab.screen().contains("Surprise")
    wait(1200ms)
    expect tab.is_visible("Surprise! Moving Books aside to reach Apples.")
    expect draws(tab, ["Apples in A1", "Books set aside, due out 2", "Coffee set aside, due out 1"])
    wait(10s)
    expect draws(tab, ["Books in A1, due out 2", "Coffee in A2, due out 1", "Drums at the dock"])
    expect score(tab) == ["3/5", "8", "4"]
    expect tab.texts(css(".history li"))
      == ["Surprise Apples from A +4", "In Coffee to A", "In Books to A", "In Apples to A"]

    choose(tab, "BB")
    expect score(tab) == ["5/5", "13", "4"]
      and tab.is_visible("Shift finished, with 4 extra moves.")
    expect draws(tab, ["Drums in B1", "Eggs on the truck"])
  })
}

test "a double click places one pallet, a key places another, and a full lane takes none"
    with test_tabs {
  play(() => {
    tab = joined("ann").open_tab("/shifts/{published(supervisor("sam"), monday())}")
    tab.click("Lane B")
    wait(300ms)
    tab.fire_event("Lane B", "click")
    wait(10s)
    expect score(tab)[0] == "1/5"
    for _ in 0..2 {
      tab.press("b")
      wait(10s)
    }

    expect score(tab)[0] == "2/5" and tab.texts(css(".lane b")) == ["A", "B full"]
  })
}

test "a pallet is placed once, whatever the network does, and a reload keeps it" with test_tabs {
  play(() => {
    tab = joined("ann").open_tab("/shifts/{published(supervisor("sam"), monday())}")
    tab.set_network(each(:lost_request(1), :lost_reply(1), :repeat(5s)))
    tab.click("Lane B")
    wait(45s)
    expect draws(tab, ["Apples in B1", "Books at the dock, due out 2"])
    tab.reload()
    expect score(tab) == ["1/5", "1", "0"]
  })
}

test "a choice that another device has overtaken is refused, and says why" with test_tabs {
  play(() => {
    (id, ann) = (published(supervisor("sam"), monday()), joined("ann"))
    tab = ann.open_tab("/shifts/{id}")
    tab.set_network(:late_request(2s))
    tab.click("Lane B")
    tab.set_network(:ok)
    work(ann, id, "A")
    wait(5s)
    expect tab.has_text(css("body"), "Your screen was behind, so nothing was placed.")
    expect draws(tab, ["Apples in A1", "Books at the dock, due out 2"])
  })
}

test "pallets are drawn in their lanes, from the back wall forward" with test_tabs {
  play(() => {
    (id, ann) = (published(supervisor("sam"), monday()), joined("ann"))
    work(ann, id, "BB")
    tab = ann.open_tab("/shifts/{id}")
    (deep, shallow) = (tab.bounding_box("Lane A"), tab.bounding_box("Lane B"))
    [apples, books, coffee] = tab.bounding_boxes(css(".crate")) else panic("three are drawn")
    expect deep.x < shallow.x and deep.y < shallow.y
    expect apples.overlaps(shallow) and books.overlaps(shallow) and not apples.overlaps(deep)
    expect 0.0 < apples.y - shallow.y < 10.0 and apples.y + apples.height < books.y
    expect coffee.y > shallow.y + shallow.height
  })
}

test "a web address in the briefing fits on a phone" with test_tabs {
  play(() => {
    var details = monday()
    details.briefing = "Read https://example.com/handbook/warehouse/storing_pallets_in_deep_lanes"
    tab = joined("ann").open_tab("/shifts/{published(supervisor("sam"), details)}")
    tab.resize(390, 800)
    expect not tab.overflows_horizontally(css("html"))
  })
}
