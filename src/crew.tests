// The people and the shift that most scenes start from.
import calls { Seen }
import server/scenarios { TestClient }
import ../share/plan { Plan }
import ../share/sequence { written }
import ./drafts { Details }
import ./people { invited }

pub fn supervisor(name: Str) -> TestClient { invited(name, :supervisor).0 }

// Lane A is three deep, and B is two.
pub fn monday(
  shorthand: Str = "+apples +books +coffee ?apples +drums -coffee +eggs -books -eggs",
) -> Details {
  Details {
    title: "Monday",
    briefing: "Mind the fruit.",
    plan: Plan { depths: [3, 2], steps: written(shorthand) },
  }
}

// Returns the shift's id.
pub fn published(author: TestClient, details: Details) -> Text {
  id = author.send(Server.drafts.create(details))
  author.send(Server.drafts.publish(id, Seen.of(details)))
  id
}
