// Scenes of a supervisor at the editor.
import test_server { NetworkMode }
import test_tabs { BrowserTab, css, TabStorageArea }
import server/request_watcher { Ending, Request, Watcher }
import server/scenarios { wait }
import ../share/sequence { written }
import ./crew { all_of, monday, plan_of, sign_in_by_form, supervisor }
import ./drafts { Details }
import ./main { play }
import ./shifts

with scenarios

fn readiness(tab: BrowserTab) -> List<Text> { tab.texts(css(".readiness p")) }

test "a supervisor sets up lanes, writes a sequence, and publishes it" with test_tabs {
  play(() => {
    sam = supervisor("sam")
    tab = sam.open_tab("/")
    tab.click("Write a shift")
    id = Text(tab.address().split('/').list()[2])
    expect tab.is_disabled("Publish")
      and readiness(tab)[1] == "A shift needs at least one collection."

    tab.type("Title", "Tight squeeze")
    for button in ["Remove lane C", "Make lane A shallower", "Make lane B deeper"] {
      tab.click(button)
    }

    for verb in ["Deliver", "Collect"] {
      for goods in ["Milk", "Eggs", "Fish"] { tab.click("{verb} {goods}") }
    }

    tab.click("Announce Eggs")
    expect tab.texts(css(".stored")) == ["1/6", "2/6", "3/6", "2/6", "1/6", "0/6"]
    expect readiness(tab) == [
      "3 pallets · 6 places · 2 announced · 1 surprise",
      "Ready to publish. The best run possible takes 2 extra moves.",
    ]

    tab.click("Save draft")
    saved = sam.send(Server.drafts.get(id))
    expect saved.title == "Tight squeeze" and saved.plan.depths == [2, 4]
    expect saved.plan.steps == written("+milk +eggs +fish -milk ?eggs -fish")

    tab.type("Title", "Tighter")
    tab.click("Publish")
    tab.click("Publish it")
    expect tab.address() == "/" and tab.is_visible("Tighter")
    expect sam.send(Server.drafts.get(id)) fails e and e.message.contains("has been published")
  })
}

test "a mistake is shown at its step, and Undo takes it back" with test_tabs {
  play(() => {
    sam = supervisor("sam")
    id = sam.send(Server.drafts.create(monday(shorthand: "+milk -milk +eggs")))
    tab = sam.open_tab("/shifts/{id}/edit")
    tab.click("Move Milk collection")
    tab.press("up")
    tab.press("enter")
    expect readiness(tab)[1] == "Step 1: Milk can't be collected before being delivered."
    expect tab.count(css(".mistake")) == 1 and tab.is_disabled("Publish")
    tab.click("Undo")
    expect tab.is_enabled("Publish")

    tab.click("Remove Milk delivery")
    expect tab.texts(css(".step .pallet-tag")) == ["Eggs"]
  })
}

test "a shuffled draft is ready to publish, and can be deleted instead" with test_tabs {
  play(() => {
    sam = supervisor("sam")
    tab = sam.open_tab("/")
    tab.click("Write a shift")
    tab.click("Shuffle")
    expect readiness(tab)[0].starts_with("12 pallets · 9 places") and tab.is_enabled("Publish")
    tab.click("Delete")
    tab.click("Delete it")
    expect tab.address() == "/" and sam.send(Server.shifts.list()).is_empty()
  })
}

test "the largest shift can't grow, and its hindsight run isn't called the best possible"
    with test_tabs {
  set_time_limit(2m)
  play(() => {
    (sam, plan) = (supervisor("sam"), plan_of([6, 6, 6, 6, 6, 6], "{all_of("+")} {all_of("-")}"))
    id = sam.send(Server.drafts.create(Details { ..monday(), plan }))
    tab = sam.open_tab("/shifts/{id}/edit")
    expect readiness(tab)[1] == "Ready to publish. The best run that we found takes 72 extra moves."
    expect tab.is_visible("There's nothing to deliver.")
    expect tab.is_visible("There's nothing to collect.")
    expect tab.is_disabled("Add a lane")
    for lane in "ABCDEF".chars { expect tab.is_disabled("Make lane {lane} deeper") }

    for button in ["Publish", "Publish it", "Review", "With hindsight"] { tab.click(button) }
    expect tab.has_text(css("main"), "It didn't try every run, so there may be a better one.")
  })
}

test "a title has 1 to 60 characters, and a briefing up to 300" with test_tabs {
  play(() => {
    sam = supervisor("sam")
    id = sam.send(Server.drafts.create(monday()))
    tab = sam.open_tab("/shifts/{id}/edit")
    longest = Details { ..monday(), title: "t".repeat(60), briefing: "b".repeat(300) }
    tab.type("Title", longest.title)
    tab.type("Briefing", longest.briefing)
    tab.click("Save draft")
    expect sam.send(Server.drafts.get(id)) == longest

    refusals: List<(Text, Text, Text)> = [
      ("Title", "t".repeat(61), "Enter a title of up to 60 characters."),
      ("Title", " ", "Enter a title of up to 60 characters."),
      ("Briefing", "b".repeat(301), "Keep the briefing to 300 characters."),
    ]
    (field, typed, refusal) = each(refusals)
    tab.type(field, typed)
    tab.click("Save draft")
    expect tab.is_visible(refusal) and sam.send(Server.drafts.get(id)) == longest
  })
}

// ## Unsaved work

test "a sequence that hasn't been saved is still there after a reload" with test_tabs {
  play(() => {
    tab = supervisor("sam").open_tab("/")
    for button in ["Write a shift", "Deliver Milk", "Collect Milk"] { tab.click(button) }
    tab.reload()
    expect tab.texts(css(".step .pallet-tag")) == ["Milk", "Milk"]
  })
}

type Change = title | briefing | add_lane | shuffle | announcement
type Detour = reload | link_and_back | closed_tab

fn make(tab: BrowserTab, change: Change) {
  match change {
    :title => tab.type("Title", "Tuesday")
    :briefing => tab.type("Briefing", "Mind the drums.")
    :add_lane => tab.click("Add a lane")
    :shuffle => tab.click("Shuffle")
    :announcement => tab.click("Announce Coffee")
  }
}

fn work_shown(tab: BrowserTab) -> List<Text> {
  tab.texts(css(".lanes .number, .step")) + [tab.value("Title"), tab.value("Briefing")]
}

test "unsaved work outlasts any way of leaving the editor, and can then be saved" with test_tabs {
  set_time_limit(2m)
  play(() => {
    sam = supervisor("sam")
    id = sam.send(Server.drafts.create(monday()))
    var tab = sam.open_tab("/shifts/{id}/edit")
    make(tab, each(Change.all))
    made = work_shown(tab)
    match each(Detour.all) {
      :reload => tab.reload()
      :link_and_back => {
        tab.click("Practice")
        tab.back()
      }
      :closed_tab => {
        tab.close()
        tab = sam.open_tab("/shifts/{id}/edit")
      }
    }

    wait(1s)
    expect work_shown(tab) == made and sam.send(Server.drafts.get(id)) == monday()
    tab.click("Save draft")
    expect work_shown(tab) == made and tab.is_visible("Only you can see this draft.")
    expect sam.send(Server.drafts.get(id)) != monday()
  })
}

fn is_on_device(tab: BrowserTab, word: Str) -> Bool {
  TabStorageArea.all.any(area => {
    tab.stored_keys(area).any(key => tab.stored(area, key)?.contains(word) == true)
  })
}

test "a sequence leaves the device once it's saved or deleted, or its author signs out"
    with test_tabs {
  set_time_limit(2m)
  play(() => {
    tab = supervisor("sam").open_tab("/")
    for button in ["Write a shift", "Deliver Milk", "Collect Milk"] { tab.click(button) }
    wait(5s)
    expect is_on_device(tab, "milk")
    for button in each("Save draft", "Publish,Publish it", "Delete,Delete it", "Account,Sign out")
        .split(',') {
      tab.click(button)
    }

    // A tab only lists what's stored for whoever is signed in.
    if tab.is_visible("Clock in") { sign_in_by_form(tab, "sam", "a-password") }
    wait(5s)
    expect not is_on_device(tab, "milk")
  })
}

// ## The search for the hindsight run

// Counts the searches that the server is asked for.
shared type Searches { count: Int = 0 }

Searches is Watcher {
  fn is_watching(self) -> Bool { true }
  fn began(self, _request: Request) {}

  fn ended(edit self, request: Request, _ending: Ending) {
    if request.route?.contains("/drafts/par") == true { @count += 1 }
  }
}

test "an editor that's left alone makes no further search" with test_tabs, Watcher = Searches {} {
  play(() => {
    sue = supervisor("sue")
    tab = sue.open_tab("/shifts/{sue.send(Server.drafts.create(monday()))}/edit")
    expect readiness(tab)[1] == "Ready to publish. The best run possible takes 0 extra moves."
    wait(1m)
    expect Watcher.count == 1
  })
}

test "only a change of lanes or sequence starts a search" with test_tabs, Watcher = Searches {} {
  set_time_limit(2m)
  play(() => {
    sam = supervisor("sam")
    tab = sam.open_tab("/shifts/{sam.send(Server.drafts.create(monday()))}/edit")
    change = each(Change.all)
    make(tab, change)
    wait(1s)
    searches = if change is :title | :briefing { 1 } else { 2 }
    expect Watcher.count == searches

    for button in ["Save draft", "Publish", "Cancel"] { tab.click(button) }
    _ = sam.send(Server.drafts.create(monday()))
    tab.hide()
    tab.show()
    for mode in [NetworkMode.offline, :ok] { tab.set_network(mode) }
    wait(10s)
    expect Watcher.count == searches and readiness(tab)[1].starts_with("Ready to publish.")
  })
}

test "the best run that's shown is for the latest lanes, after a slow reply or an outage"
    with test_tabs {
  play(() => {
    sam = supervisor("sam")
    id = sam.send(Server.drafts.create(monday(shorthand: "+milk +eggs +fish -milk -eggs -fish")))
    tab = sam.open_tab("/shifts/{id}/edit")
    costs: List<Text> =
      [2, 0].map(n => "Ready to publish. The best run possible takes {n} extra moves.")
    expect readiness(tab)[1] == costs[0]

    tab.set_network(:late_reply(1500ms), only: "/drafts/par")
    for button in ["Add a lane", "Undo"] { tab.click(button) }
    wait(5s)
    expect readiness(tab)[1] == costs[0]

    tab.set_network(:offline)
    tab.click("Add a lane")
    wait(1m)
    expect readiness(tab)[1] == "Looking for the best run…"
    tab.set_network(:ok)
    wait(10s)
    expect readiness(tab)[1] == costs[1]
  })
}

// ## Labels

test "the column of places in use has a heading over it" with test_tabs {
  play(() => {
    sam = supervisor("sam")
    tab = sam.open_tab("/shifts/{sam.send(Server.drafts.create(monday()))}/edit")
    expect tab.is_visible("Places in use")
    heading = tab.bounding_box(css("small", text: "Places in use"))
    first = tab.bounding_boxes(css(".stored"))[0]
    expect (heading.x + heading.width - first.x - first.width).abs() < 2.0
    expect 0.0 < first.y - heading.y < 50.0
  })
}
