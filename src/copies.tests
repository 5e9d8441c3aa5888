// Scenes of publishing a sequence that some players may already know.
import calls { Seen }
import test_tabs { BrowserTab, css, role }
import server/scenarios
import ./crew { joined, monday, plan_of, published, ranking, signed_in, supervisor, work }
import ./drafts { Details }
import ./main { play }
import ./reviews
import ./shifts

with scenarios

const warning = "Anyone who has played “Monday” already knows these surprises."

// Presses Publish, reads the dialog, and backs out.
fn is_warned(tab: BrowserTab) -> Bool {
  tab.click("Publish")
  shown = tab.texts(css("dialog"))[0]
  expect shown.contains("Everyone will be able to play it")
  expect shown.contains(warning) == shown.contains("surprises")
  tab.click("Cancel")
  shown.contains(warning)
}

test "an author is warned that a copy's surprises are known, and can still publish it"
    with test_tabs {
  set_time_limit(2m)
  play(() => {
    (sam, ann) = (supervisor("sam"), joined("ann"))
    id = published(sam, monday())
    work(ann, id, "AAABB")
    sam.send(Server.shifts.set_open(id, false))
    tab = sam.open_tab("/")
    for button in ["More for Monday", "Copy to a new draft", "Add a lane"] { tab.click(button) }
    copy_id = Text(tab.address().split('/').list()[2])
    tab.type("Title", "Tuesday")
    expect is_warned(tab)

    tab.click("Announce Coffee")
    expect is_warned(tab)
    for button in ["Undo", "Announce Apples"] { tab.click(button) }
    expect not is_warned(tab)
    for button in ["Undo", "Move Eggs collection"] { tab.click(button) }
    for key in ["up", "enter"] { tab.press(key) }
    expect not is_warned(tab)

    for button in ["Undo", "Publish"] { tab.click(button) }
    expect tab.screen().contains(warning)
    tab.click("Publish it")
    work(ann, copy_id, "ABBAA")
    expect ranking(ann, copy_id) == ["1 ann 9"]
  })
}

test "someone else's shift brings no warning, even for an admin" with test_tabs {
  play(() => {
    _ = published(supervisor("sam"), monday())
    for other in [supervisor("sue"), signed_in("admin")] {
      id = other.send(Server.drafts.create(monday()))
      expect not is_warned(other.open_tab("/shifts/{id}/edit"))
    }
  })
}

test "only a published shift with the very same steps gives a draft away" {
  play(() => {
    sam = supervisor("sam")
    _ = published(sam, monday(shorthand: "+milk +eggs -milk -eggs"))
    _ = published(sam, Details { ..monday(shorthand: "+fish ?fish"), title: "Friday" })
    _ = sam.send(Server.drafts.create(monday(shorthand: "+wine ?wine")))
    cases: List<(Text, Text?)> = [
      ("+milk +eggs ?milk -eggs", "Monday"),
      ("+fish ?fish", "Friday"),
      ("+fish -fish", none),
      ("+wine ?wine", none),
      ("+milk +eggs ?milk", none),
      ("+milk +eggs ?milk -eggs +fish", none),
      ("+milk +fish ?milk -fish", none),
      ("+milk ?eggs +milk -eggs", none),
      ("", none),
    ]
    for (shorthand, title) in cases {
      id = sam.send(Server.drafts.create(monday(shorthand: shorthand)))
      expect sam.send(Server.drafts.spoiled_by(id)) == title
    }
  })
}

test "the warning names the shift whose draft was created last, whichever was published first"
    with test_tabs {
  play(() => {
    (sam, plan) = (supervisor("sam"), plan_of([2, 2], "+milk +eggs ?milk"))
    days = ["Thursday", "Friday"].map(title => Details { ..monday(), title, plan })
    ids = days.map(day => sam.send(Server.drafts.create(day)))
    for at in [1, 0] { sam.send(Server.drafts.publish(ids[at], Seen.of(days[at]))) }
    tab = sam.open_tab("/")
    for button in ["More for Thursday", "Copy to a new draft", "Publish"] { tab.click(button) }
    expect tab.has_text(css("dialog"), warning.replace("Monday", "Friday"))
  })
}

test "a supervisor may publish a copy of a shift that an admin closed" {
  play(() => {
    (sam, ann) = (supervisor("sam"), joined("ann"))
    id = published(sam, monday())
    signed_in("admin").send(Server.shifts.set_open(id, false))
    copy_id = sam.send(Server.drafts.duplicate(id))
    sam.send(Server.drafts.publish(copy_id, Seen.of(monday())))
    work(ann, copy_id, "ABBAA")
    expect ann.send(Server.reviews.overview(copy_id)).standings.size == 1
  })
}
