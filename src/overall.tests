import tasks
import test_tabs { BrowserTab, css }
import server/scenarios { anonymous, kill, start, TestClient, wait }
import ../share/plan { Plan }
import ../share/sequence { written }
import ./crew {
  choose, id_of, joined, monday, overall_columns, overall_rows, published, signed_in, supervisor,
  try_again, whole_columns, work,
}
import ./drafts { Details }
import ./main { play }
import ./overall
import ./reviews
import ./shifts
import ./people
import ./account

with scenarios

fn tuesday() -> Details {
  steps = written("+apples +books +coffee -books -apples -coffee")
  Details { title: "Tuesday", briefing: "", plan: Plan { depths: [2, 2], steps } }
}

test "a shift joins my table with my last placement, whatever my role" {
  play(() => {
    (sam, bo) = (supervisor("sam"), joined("bo"))
    (first, second) = (published(sam, monday()), published(sam, tuesday()))
    work(bo, first, "ABBAA")
    work(bo, second, "AAB")
    reader = match each(0..3) {
      0 => joined("ann")
      1 => supervisor("ann")
      else => signed_in("admin")
    }

    name = reader.send(Server.account.my_name())
    work(reader, first, "AAAB")
    expect overall_rows(reader) == []
    work(reader, first, "A")
    expect overall_rows(reader) == ["1 bo 1 1 2", "2 {name} 1 0 1"]

    sam.send(Server.shifts.set_open(second, false))
    expect overall_rows(reader) == ["1 bo 1 1 2", "2 {name} 1 0 1"]
    expect overall_rows(sam) == ["1 bo 2 2 3", "2 {name} 1 0 1"]
  })
}

test "equal points share a place, and are listed by name without capitals" {
  play(() => {
    sam = supervisor("sam")
    id = published(sam, tuesday())
    work(joined("Al"), id, "ABA")
    for name in ["di", "Cy", "bo"] { work(joined(name), id, "AAB") }
    expect overall_rows(sam) == ["1 bo 1 1 2", "1 Cy 1 1 2", "1 di 1 1 2", "4 Al 1 0 1"]
  })
}

// ## Against adding up by hand

type Person = sam | sue | ann | bo
type Day = monday | tuesday | wednesday
type Skill = best | fair | poor | unfinished
type Action = run(Person, Day, Skill) | close(Day)
type Actions = List<Action> where it.size <= 16

table lanes_for(skill: Skill) -> Str {
  :best       => "ABBAA"
  :fair       => "AAABB"
  :poor       => "AAABA"
  :unfinished => "AAAB"
}

// Opens each ranking in turn, and adds them up.
fn by_hand(reader: TestClient, ids: [Text]) -> List<Text> {
  var runs = List<(Text, Bool, Int)>()
  for id in ids {
    standings = reader.send(Server.reviews.overview(id)).standings catch refusal {
      if refusal.kind is :forbidden or refusal.kind is :not_found { continue }
      fail refusal
    }

    for it in standings {
      runs.push((it.name, it.rank == 1, 1 + standings.count(other => other.moves > it.moves)))
    }
  }

  var rows = List<Text>()
  for points in reverse 1..=12 {
    place = rows.size + 1
    for name in ["ann", "bo", "sam", "sue"] {
      own = runs.filter(run => run.0 == name)
      if own.sum(run => run.2) != points { continue }
      rows.push("{place} {name} {own.size} {own.count(run => run.1)} {points}")
    }
  }

  rows
}

test "everyone's table is what they'd get by opening each ranking" (actions: Actions) {
  set_time_limit(5m)
  play(() => {
    people = [supervisor("sam"), supervisor("sue"), joined("ann"), joined("bo")]
    authors = [Person.sam, :sam, :sue]
    ids = authors.map(author => published(people[Int(author)], monday()))
    var begun = Set<(Person, Day)>(), closed = Set<Day>()
    for action in actions {
      match action {
        :run(person, day, skill) => if not begun.has((person, day)) and not closed.has(day) {
          begun.add((person, day))
          work(people[Int(person)], ids[Int(day)], lanes_for(skill))
        }
        :close(day) => {
          closed.add(day)
          people[Int(authors[Int(day)])].send(Server.shifts.set_open(ids[Int(day)], false))
        }
      }
    }

    for reader in people { expect overall_rows(reader) == by_hand(reader, ids) }
  })
}

// ## Through the page

fn rows(tab: BrowserTab) -> List<Text> {
  cells = tab.texts(css(".overall :is(.rank, .name, td:nth-child(n + 3))"))
  cells.chunks(5).map(row => row.join(" "))
}

// `me` is the name that has to say "(you)".
fn shows(tab: BrowserTab, me: Str, expected: [Str]) -> Bool {
  rows(tab) == expected.map(row => row.replace(me, "{me} (you)"))
}

const at_the_end: [Str] = ["1 Bo 2 1 5", "2 Cy 2 1 4", "3 Ann 2 1 3", "4 Di 1 0 2"]

test "a group plays two shifts, and sees who's ahead" with test_tabs {
  set_time_limit(5m)
  play(() => {
    sam = supervisor("sam")
    (ann, bo, cy, di) = (joined("Ann"), joined("Bo"), joined("Cy"), joined("Di"))
    group = [("sam", copy sam), ("Ann", copy ann), ("Bo", copy bo), ("Cy", copy cy)]

    first = published(sam, monday())
    for reader in [sam, ann] {
      expect reader.open_tab("/overall").is_visible("No results yet.")
    }

    visitor = anonymous().open_tab("/overall")
    expect visitor.is_visible("Sign in") and not visitor.is_visible("No results yet.")

    work(ann, first, "AAABA")
    work(bo, first, "ABBAA")
    work(cy, first, "AAABB")
    for (name, reader) in group {
      expect shows(reader.open_tab("/overall"), name, ["1 Bo 1 1 3", "2 Cy 1 0 2", "3 Ann 1 0 1"])
    }

    second = published(sam, tuesday())
    work(cy, second, "AAB")
    work(ann, second, "AAB")
    work(bo, second, "ABA")
    after_two_days = ["1 Bo 2 1 4", "1 Cy 2 1 4", "3 Ann 2 1 3"]
    for (name, reader) in group {
      expect shows(reader.open_tab("/overall"), name, after_two_days)
    }

    // None of these is ranked.
    work(sam, first, "ABBAA")
    tab = ann.open_tab("/shifts/{first}/review")
    try_again(tab, 2)
    choose(tab, "BBAA")
    expect tab.is_visible("0 extra moves, against 6")
    tab.click("Practice")
    choose(tab, "ABCCAC")
    expect tab.is_visible("Finished, with 2 extra moves.")
    work(di, first, "AA")
    tab.click("Overall")
    expect shows(tab, "Ann", after_two_days)
    expect shows(sam.open_tab("/overall"), "sam", after_two_days)

    // Di sees no rival until she finishes, and then only their runs at Monday.
    late = di.open_tab("/overall")
    expect late.is_visible("No results yet.")
    work(di, first, "ABB")
    wait(5s)
    expect shows(tab, "Ann", at_the_end)
    expect shows(late, "Di", ["1 Bo 1 1 4", "2 Cy 1 0 2", "2 Di 1 0 2", "4 Ann 1 0 1"])

    for id in [first, second] { sam.send(Server.shifts.set_open(id, false)) }
    admin = signed_in("admin")
    admin.send(Server.people.set_disabled(id_of(admin, "Bo"), true))
    kill()
    start([])
    for (name, reader) in group[..2] { expect shows(reader.open_tab("/overall"), name, at_the_end) }
  })
}

// This is apart from the scene above, since only Chromium has a layout, and it's much slower.
test "on a phone, the navigation leads to all five columns" with test_tabs {
  set_time_limit(2m)
  play(() => {
    (sam, ann, bo, cy) = (supervisor("sam"), joined("Ann"), joined("Bo"), joined("Cy"))
    (first, second) = (published(sam, monday()), published(sam, tuesday()))
    for (player, lanes) in [(ann, "AAABA"), (bo, "ABBAA"), (cy, "AAABB"), (joined("Di"), "AAABB")] {
      work(player, first, lanes)
    }

    for (player, lanes) in [(cy, "AAB"), (ann, "AAB"), (bo, "ABA")] { work(player, second, lanes) }
    for (name, reader) in [("sam", sam), ("Ann", ann)] {
      tab = reader.open_tab("/")
      tab.resize(390, 800)
      expect not tab.overflows_horizontally(css(".shell nav"))
      tab.click("Overall")
      expect shows(tab, name, at_the_end)
      expect whole_columns(tab, ".overall", 390) == overall_columns
    }
  })
}

test "a large group's rows go on to a second page, in order" with test_tabs {
  set_time_limit(2m)
  play(() => {
    sam = supervisor("sam")
    id = published(sam, tuesday())
    for number in 10..37 {
      work(joined("p{number}"), id, if number == 36 { "AAB" } else { "ABA" })
    }

    tab = sam.open_tab("/overall")
    expect rows(tab).size == 25 and rows(tab)[..2] == ["1 p36 1 1 27", "2 p10 1 0 1"]
    tab.click("Next page")
    expect rows(tab) == ["2 p34 1 0 1", "2 p35 1 0 1"]
  })
}

test "an open table takes in runs that finish at once, and moves a row that's overtaken"
    with test_tabs {
  set_time_limit(2m)
  play(() => {
    (sam, ann, bo, cy) = (supervisor("sam"), joined("ann"), joined("bo"), joined("cy"))
    id = published(sam, tuesday())
    work(ann, id, "ABA")
    tab = sam.open_tab("/overall")
    expect rows(tab) == ["1 ann 1 1 1"]

    _ = tasks.map([bo, cy], player => work(player, id, "AAB"))
    wait(5s)
    expect rows(tab) == ["1 bo 1 1 2", "1 cy 1 1 2", "3 ann 1 0 1"]
  })
}
