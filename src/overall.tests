import server/scenarios { TestClient }
import ../share/plan { Plan }
import ../share/sequence { written }
import ./account { joined, signed_in }
import ./crew { monday, published, supervisor, work }
import ./drafts { Details }
import ./main { play }
import ./overall
import ./reviews
import ./shifts

with scenarios

fn tuesday() -> Details {
  steps = written("+apples +books +coffee -books -apples -coffee")
  Details { title: "Tuesday", briefing: "", plan: Plan { depths: [2, 2], steps } }
}

// Each row is its place, player, played, wins and points.
fn sent_to(reader: TestClient) -> List<Text> {
  reader.send(Server.overall.totals())
    .map(it => "{it.place} {it.name} {it.played} {it.wins} {it.points}")
}

test "a shift joins my table with my last placement, whatever my role" {
  play(() => {
    (sam, bo) = (supervisor("sam"), joined("bo"))
    (first, second) = (published(sam, monday()), published(sam, tuesday()))
    work(bo, first, "ABBAA")
    work(bo, second, "AAB")
    reader = match each(0..3) {
      0 => joined("ann")
      1 => supervisor("ann")
      else => signed_in("admin")
    }

    name = reader.send(Server.account.my_name())
    work(reader, first, "AAAB")
    expect sent_to(reader) == []
    work(reader, first, "A")
    expect sent_to(reader) == ["1 bo 1 1 2", "2 {name} 1 0 1"]

    sam.send(Server.shifts.set_open(second, false))
    expect sent_to(reader) == ["1 bo 1 1 2", "2 {name} 1 0 1"]
    expect sent_to(sam) == ["1 bo 2 2 3", "2 {name} 1 0 1"]
  })
}

test "equal points share a place, and are listed by name without capitals" {
  play(() => {
    sam = supervisor("sam")
    id = published(sam, tuesday())
    work(joined("Al"), id, "ABA")
    for name in ["di", "Cy", "bo"] { work(joined(name), id, "AAB") }
    expect sent_to(sam) == ["1 bo 1 1 2", "1 Cy 1 1 2", "1 di 1 1 2", "4 Al 1 0 1"]
  })
}

// ## Against adding up by hand

type Person = sam | sue | ann | bo
type Day = monday | tuesday | wednesday
type Skill = best | fair | poor | unfinished
type Action = run(Person, Day, Skill) | close(Day)
type Actions = List<Action> where it.size <= 16

table lanes_for(skill: Skill) -> Str {
  :best       => "ABBAA"
  :fair       => "AAABB"
  :poor       => "AAABA"
  :unfinished => "AAAB"
}

// Opens each ranking in turn, as the group used to.
fn by_hand(reader: TestClient, ids: [Text]) -> List<Text> {
  var runs = List<(Text, Bool, Int)>()
  for id in ids {
    standings = reader.send(Server.reviews.overview(id)).standings catch refusal {
      if refusal.kind is :forbidden or refusal.kind is :not_found { continue }
      fail refusal
    }

    for it in standings {
      runs.push((it.name, it.rank == 1, 1 + standings.count(other => other.moves > it.moves)))
    }
  }

  var rows = List<Text>()
  for points in reverse 1..=12 {
    place = rows.size + 1
    for name in ["ann", "bo", "sam", "sue"] {
      own = runs.filter(run => run.0 == name)
      if own.sum(run => run.2) != points { continue }
      rows.push("{place} {name} {own.size} {own.count(run => run.1)} {points}")
    }
  }

  rows
}

test "everyone's table is what they'd get by opening each ranking" (actions: Actions) {
  set_time_limit(5m)
  play(() => {
    people = [supervisor("sam"), supervisor("sue"), joined("ann"), joined("bo")]
    authors = [Person.sam, :sam, :sue]
    ids = authors.map(author => published(people[Int(author)], monday()))
    var begun = Set<(Person, Day)>(), closed = Set<Day>()
    for action in actions {
      match action {
        :run(person, day, skill) => if not begun.has((person, day)) and not closed.has(day) {
          begun.add((person, day))
          work(people[Int(person)], ids[Int(day)], lanes_for(skill))
        }
        :close(day) => {
          closed.add(day)
          people[Int(authors[Int(day)])].send(Server.shifts.set_open(ids[Int(day)], false))
        }
      }
    }

    for reader in people { expect sent_to(reader) == by_hand(reader, ids) }
  })
}
