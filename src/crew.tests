// The people and the shift that most scenes start from.
import calls { Edit, Seen }
import server/scenarios { TestClient }
import ../share/plan { Plan }
import ../share/sequence { written }
import ./drafts { Details }
import ./people { invited }
import ./runs

pub fn supervisor(name: Str) -> TestClient { invited(name, :supervisor).0 }

// Lane A is three deep, and B is two.
pub fn monday(
  shorthand: Str = "+apples +books +coffee ?apples +drums -coffee +eggs -books -eggs",
) -> Details {
  Details {
    title: "Monday",
    briefing: "Mind the fruit.",
    plan: Plan { depths: [3, 2], steps: written(shorthand) },
  }
}

// Returns the shift's id.
pub fn published(author: TestClient, details: Details) -> Text {
  id = author.send(Server.drafts.create(details))
  author.send(Server.drafts.publish(id, Seen.of(details)))
  id
}

// Sends the next pallets to the lanes that have these letters.
pub fn work(player: TestClient, id: Text, lanes: Str) {
  for letter in lanes.bytes {
    pallet = player.send(Server.runs.mine(id)).board.at_dock() else panic("the run is over")
    player.send(Server.runs.place(id, pallet, Int(letter - 'A')))
  }
}

// Uses each of a supervisor's routes, for the tests that learn requests by example.
// Only the draft has the name in it, since what's published is no secret.
pub fn write_shifts(author: TestClient, name: Str) {
  secret = Details { ..monday(), title: "{name}'s draft" }
  kept = author.send(Server.drafts.create(monday()))
  _ = author.send(Server.drafts.save(kept, Edit.of(monday(), secret)))
  scrapped = author.send(Server.drafts.create(monday()))
  author.send(Server.drafts.delete(scrapped, Seen.of(monday())))
  _ = author.send(Server.drafts.par(monday().plan))
  work(author, published(author, monday()), "A")
}
