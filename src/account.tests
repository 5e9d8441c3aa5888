import test_tabs { BrowserTab, open_tab }
import server/scenarios {
  Checkpoint, Reply, TestClient, anonymous, as_user, becomes_true, checkpoint, last_as_reply,
}
import ./crew { joined, mailed_code, post_join, sign_in_by_form }
import ./main { play }

test "signing in takes the right password, which its owner can change" with scenarios, test_tabs {
  play(() => {
    (_, tab) = (joined("ann"), open_tab("/"))
    sign_in_by_form(tab, "ann", "a-wrong-one")
    expect tab.is_visible("Those details don't match an account.")
    sign_in_by_form(tab, "ann", "a-password")
    tab.visit("/account")
    tab.type("Current password", "a-password")
    tab.type("New password", "another-password")
    tab.click("Change password")
    expect tab.is_visible("Your password has been changed.")
  })
}

test "nobody joins without the code that was mailed to their address" with scenarios {
  play(() => {
    since = checkpoint()
    _ = post_join("ann", "ann", none)
    code = if anyone_may_join { mailed_code("ann", since) } else { "" }
    refusal = if anyone_may_join { "That code is wrong" } else { "You need an invitation" }
    expect post_join("bo", "bo", code).contains(refusal)
    expect anonymous().send(Server.account.sign_in("bo@example.com", "a-password")) fails _
  })
}

// ## Names, against what a reader sees

table Piece       | typed: Str  | seen: Str {
  ann             | "Ann"       | "ann"
  shouted         | "ANN"       | "ann"
  opening         | "(Y"        | "(y"
  closing         | "ou)"       | "ou)"
  space           | " "         | " "
  wide_space      | "\u{3000}"  | " "
  zero_width      | "\u{200b}"  | ""
  filler          | "\u{3164}"  | ""
  tag             | "\u{e0041}" | ""
  first_embedding | "\u{202a}"  | ""
  last_override   | "\u{202e}"  | ""
  first_isolate   | "\u{2066}"  | ""
  last_isolate    | "\u{2069}"  | ""
}

type Pieces = List<Piece> where it.size <= 5

test "a name is refused just when it's unreadable, or looks like one that's taken" (
  pieces: Pieces,
) {
  seen = pieces.map(piece => piece.seen).join("").words().list().join(" ")
  turns_text =
    pieces.any(piece => piece is :first_embedding | :last_override | :first_isolate | :last_isolate)
  expected = if seen.is_empty() or turns_text or seen.contains("(you)") {
    "Use a plain name"
  } else if seen == "ann" {
    "That name is taken."
  } else {
    "accepted"
  }

  var db = State {}
  give_name(edit db, "ann", "Ann")
  name = pieces.map(piece => piece.typed).join("")
  answer: Text = {
    give_name(edit db, "other", name)
    "accepted"
  } catch refusal {
    "{refusal}"
  }

  expect answer.contains(expected)
}
