// The helpers that scenes share. Each scene runs inside `play`, from main.tests.
//
// `Server.FILE.NAME(…)` makes the call that the page would. A client's `send` sends it and returns
// the result, or fails as it would on the page. `post_call` returns the whole reply.
import calls { Edit, Seen }
import test_tabs { BrowserTab, css, role }
import server/scenarios {
  anonymous, as_user, becomes_true, Checkpoint, checkpoint, last_as_reply, Reply, TestClient, wait,
}
import ../share/joining { anyone_may_join }
import ../share/plan { Depths, Plan }
import ../share/sequence { Pallet, written }
import ./account
import ./drafts { Details }
import ./names { TypedName }
import ./overall
import ./people
import ./reset
import ./reviews
import ./roles { Role }
import ./runs

// ## People

pub fn joined(name: Str) -> TestClient {
  if not anyone_may_join { return invited(name).0 }
  since = checkpoint()
  _ = post_join(name, name, none)
  as_user(name).with_login(post_join(name, name, mailed_code(name, since)))
}

// `mailbox` is what comes before the @ of their address. With no code, this asks for one.
pub fn post_join(mailbox: Str, name: TypedName, code: Text?) -> Reply {
  anonymous().post_call(Server.account.join(name, "{mailbox}@example.com", "a-password", code))
}

// Returns the code in the newest mail to them, which starts with that or with a link that ends in
// it.
pub fn mailed_code(name: Str, since: Checkpoint) -> Text {
  to_them: Text = "MAIL {name.lower_ascii()}@example.com"
  expect becomes_true(20s, () => not since.outgoing_calls(to_them).is_empty())
  line = copy last_as_reply(since.outgoing_calls(to_them)).body.lines()[0]
  Text(line.cut('#').1 else line)
}

// The settings in `play` add an admin, who is `signed_in("admin")`.
pub fn signed_in(name: Str) -> TestClient {
  signing_in = Server.account.sign_in("{name}@example.com", "a-password")
  as_user(name).with_login(anonymous().post_call(signing_in))
}

// Returns someone whom the admin has invited, and their account's id.
pub fn invited(name: Str, role: Role = :player) -> (TestClient, Text) {
  (admin, since) = (signed_in("admin"), checkpoint())
  admin.send(Server.people.invite(name, "{name}@example.com", role))
  anonymous().send(Server.reset.set_password(mailed_code(name, since), "a-password"))
  (signed_in(name), id_of(admin, name))
}

pub fn supervisor(name: Str) -> TestClient { invited(name, :supervisor).0 }

pub fn id_of(staff: TestClient, name: Str) -> Text {
  everyone = staff.send(Server.people.list())
  copy (everyone.first_where(it => it.email == "{name}@example.com") else panic("not listed")).id
}

pub fn join_by_form(tab: BrowserTab, name: Str) {
  if not anyone_may_join {
    _ = invited(name)
    return sign_in_by_form(tab, name, "a-password")
  }

  since = checkpoint()
  ask_to_join(tab, name, name)
  tab.type("Code", mailed_code(name, since))
  tab.click("Join")
}

pub fn ask_to_join(tab: BrowserTab, mailbox: Str, name: Str) {
  tab.click("Create an account")
  tab.type("Email", "{mailbox}@example.com")
  tab.type("Name", name)
  tab.type("Password", "a-password")
  tab.click("Join")
}

pub fn sign_in_by_form(tab: BrowserTab, name: Str, password: Str) {
  tab.type("Email", "{name}@example.com")
  tab.type("Password", password)
  tab.click("Sign in")
}

// ## Shifts and results

// Lane A is three deep, and B is two.
pub fn monday(
  shorthand: Str = "+apples +books +coffee ?apples +drums -coffee +eggs -books -eggs",
) -> Details {
  Details { title: "Monday", briefing: "Mind the fruit.", plan: plan_of([3, 2], shorthand) }
}

pub fn plan_of(depths: Depths, shorthand: Str) -> Plan {
  Plan { depths, steps: written(shorthand) }
}

// The shorthand for these pallets, each with this sign.
pub fn all_of(sign: Str, pallets: [Pallet] = Pallet.all) -> Text {
  pallets.map(it => "{sign}{it.name}").join(" ")
}

// Returns the shift's id.
pub fn published(author: TestClient, details: Details) -> Text {
  id = author.send(Server.drafts.create(details))
  author.send(Server.drafts.publish(id, Seen.of(details)))
  id
}

// Sends the next pallets to the lanes that have these letters.
pub fn work(player: TestClient, id: Text, lanes: Str) {
  for letter in lanes.bytes {
    pallet = player.send(Server.runs.mine(id)).board.at_dock() else panic("the run is over")
    player.send(Server.runs.place(id, pallet, Int(letter - 'A')))
  }
}

// Each row is its rank, player and moves.
pub fn ranking(reader: TestClient, id: Text) -> List<Text> {
  reader.send(Server.reviews.overview(id)).standings.map(it => "{it.rank} {it.name} {it.moves}")
}

// Each row is its place, player, played, wins and points.
pub fn overall_rows(reader: TestClient) -> List<Text> {
  reader.send(Server.overall.totals())
    .map(it => "{it.place} {it.name} {it.played} {it.wins} {it.points}")
}

// ## The page

// Clicks each lane, and lets the crane finish.
pub fn choose(tab: BrowserTab, lanes: Str) {
  for letter in lanes.chars {
    tab.click("Lane {letter}")
    wait(10s)
  }
}

pub fn draws(tab: BrowserTab, crates: [Str]) -> Bool {
  tab.count(css(".crate")) == crates.size
    and crates.all(crate => tab.is_visible(role(:img, name: crate)))
}

// Sam publishes the plan, and Ann plays it in these lanes and opens her review.
pub fn review_of(plan: Plan, lanes: Str, show: Str = "own") -> BrowserTab {
  (id, ann) = (published(supervisor("sam"), Details { ..monday(), plan }), joined("ann"))
  work(ann, id, lanes)
  ann.open_tab("/shifts/{id}/review?show={show}")
}

// The figures at the top of a review or a rival's run.
pub fn figures(tab: BrowserTab) -> List<Text> { tab.texts(css(".figures dd")) }

// The summary, and then each turning point, once they've come.
pub fn turning_points(tab: BrowserTab) -> List<Text> {
  wait(1s)
  tab.texts(css(".summary p, .turning-point h3, .turning-point p"))
}

// Of a run of Monday as A, A, A, B, A.
pub const anns_turning_points: List<Text> = [
  "6 extra moves: 0 unavoidable, 2 misjudged, 4 bad luck.",
  "Placement 2: Books in lane A +4",
  "Lane B would have saved 4.",
  "Bad luck: nothing announced warned against it.",
  "Placement 5: Eggs in lane A +2",
  "Lane B would have saved 2.",
  "Misjudged: on what was announced, lane B was best.",
]

// The lanes of the run that's in the replay.
pub fn replayed_lanes(tab: BrowserTab) -> Text {
  lanes = tab.texts(css(".timeline button > .muted"))
  lanes.filter_map(it => it.strip_prefix("to ").map(letter => Text(letter))).join("")
}

pub fn see_better_run(tab: BrowserTab, nth: Int) {
  tab.click(css(".turning-point:nth-of-type({nth}) > button"))
}

pub const retry_heading = "Retry: not saved or ranked"

pub fn try_again(tab: BrowserTab, placement: Int) {
  tab.click("Try again from here, placement {placement}")
  expect tab.is_visible(retry_heading)
}

pub const overall_columns: List<Text> = ["Place", "Player", "Played", "Wins", "Points"]

// A table's headings, if every cell that's drawn is on the screen and nothing scrolls sideways.
pub fn whole_columns(tab: BrowserTab, table: Str, width: Int) -> List<Text>? {
  if ["html", table].any(it => tab.overflows_horizontally(css(it))) { return none }
  cells = tab.bounding_boxes(css("{table} :is(th, td)"))
  if cells.any(box => box.width <= 0.0 or box.x < 0.0 or box.x + box.width > F64(width)) {
    return none
  }

  tab.texts(css("{table} th"))
}

// ## Examples for access.tests and secrets.tests

// Uses each of a supervisor's routes, for the tests that learn requests by example.
// Only the draft has the name in it, since what's published is no secret.
pub fn write_shifts(author: TestClient, name: Str) {
  secret = Details { ..monday(), title: "{name}'s draft" }
  kept = author.send(Server.drafts.create(monday()))
  _ = author.send(Server.drafts.save(kept, Edit.of(monday(), secret)))
  scrapped = author.send(Server.drafts.create(monday()))
  author.send(Server.drafts.delete(scrapped, Seen.of(monday())))
  _ = author.send(Server.drafts.par(monday().plan))
  work(author, published(author, monday()), "A")
}

// The access test only tries the goods that it has seen in an example.
pub fn write_with_all_goods(author: TestClient) {
  all_goods = monday(shorthand: Pallet.all.map(it => "+{it.name} -{it.name}").join(" "))
  _ = author.send(Server.drafts.par(all_goods.plan))
  last = author.send(Server.drafts.create(all_goods))
  _ = author.send(Server.drafts.save(last, Edit.of(all_goods, all_goods)))
  author.send(Server.drafts.publish(last, Seen.of(all_goods)))
}

// Tries each route that takes a whole plan, which a test can't make up. Some compare it with what's
// saved, so a refusal could confirm a guess, and a new draft's id could count what came before it.
pub fn guess_at(outsider: TestClient, id: Text, guess: Details) {
  _ = outsider.post_call(Server.drafts.par(guess.plan))
  _ = outsider.post_call(Server.drafts.create(guess))
  _ = outsider.post_call(Server.drafts.save(id, Edit.of(guess, Details { ..guess, title: "Mine" })))
  _ = outsider.post_call(Server.drafts.publish(id, Seen.of(guess)))
  _ = outsider.post_call(Server.drafts.delete(id, Seen.of(guess)))
}
