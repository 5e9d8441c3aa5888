// The people and the shift that most scenes start from.
import calls { Edit, Seen }
import server/scenarios { TestClient }
import ../share/plan { Plan }
import ../share/sequence { Pallet, written }
import ./drafts { Details }
import ./people { invited }
import ./runs

pub fn supervisor(name: Str) -> TestClient { invited(name, :supervisor).0 }

// Lane A is three deep, and B is two.
pub fn monday(
  shorthand: Str = "+apples +books +coffee ?apples +drums -coffee +eggs -books -eggs",
) -> Details {
  Details {
    title: "Monday",
    briefing: "Mind the fruit.",
    plan: Plan { depths: [3, 2], steps: written(shorthand) },
  }
}

// Returns the shift's id.
pub fn published(author: TestClient, details: Details) -> Text {
  id = author.send(Server.drafts.create(details))
  author.send(Server.drafts.publish(id, Seen.of(details)))
  id
}

// Sends the next pallets to the lanes that have these letters.
pub fn work(player: TestClient, id: Text, lanes: Str) {
  for letter in lanes.bytes {
    pallet = player.send(Server.runs.mine(id)).board.at_dock() else panic("the run is over")
    player.send(Server.runs.place(id, pallet, Int(letter - 'A')))
  }
}

// Uses each of a supervisor's routes, for the tests that learn requests by example.
// Only the draft has the name in it, since what's published is no secret.
pub fn write_shifts(author: TestClient, name: Str) {
  secret = Details { ..monday(), title: "{name}'s draft" }
  kept = author.send(Server.drafts.create(monday()))
  _ = author.send(Server.drafts.save(kept, Edit.of(monday(), secret)))
  scrapped = author.send(Server.drafts.create(monday()))
  author.send(Server.drafts.delete(scrapped, Seen.of(monday())))
  _ = author.send(Server.drafts.par(monday().plan))
  work(author, published(author, monday()), "A")
}

// The access test only tries the goods that it has seen in an example.
pub fn write_with_all_goods(author: TestClient) {
  all_goods = monday(shorthand: Pallet.all.map(it => "+{it.name} -{it.name}").join(" "))
  _ = author.send(Server.drafts.par(all_goods.plan))
  last = author.send(Server.drafts.create(all_goods))
  _ = author.send(Server.drafts.save(last, Edit.of(all_goods, all_goods)))
  author.send(Server.drafts.publish(last, Seen.of(all_goods)))
}

// Tries each route that takes a whole plan, which a test can't make up. Some compare it with what's
// saved, so a refusal could confirm a guess, and a new draft's id could count what came before it.
pub fn guess_at(outsider: TestClient, id: Text, guess: Details) {
  _ = outsider.post_call(Server.drafts.par(guess.plan))
  _ = outsider.post_call(Server.drafts.create(guess))
  _ = outsider.post_call(Server.drafts.save(id, Edit.of(guess, Details { ..guess, title: "Mine" })))
  _ = outsider.post_call(Server.drafts.publish(id, Seen.of(guess)))
  _ = outsider.post_call(Server.drafts.delete(id, Seen.of(guess)))
}
