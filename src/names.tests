// Scenes of people who want the same name, and then the rules on names by themselves.
import tasks
import test_tabs { open_tab }
import server/scenarios { anonymous, checkpoint, consistently, kill, Reply, start, wait }
import ../share/joining { anyone_may_join }
import ./account
import ./crew { ask_to_join, id_of, invited, joined, mailed_code, post_join, signed_in, supervisor }
import ./main { play }
import ./people

const taken = "That name is taken. Add an initial or a surname."
const not_plain = "Use a plain name that others can read."

fn code_to_join(mailbox: Str) -> Text {
  since = checkpoint()
  _ = post_join(mailbox, "Anyone", none)
  mailed_code(mailbox, since)
}

fn join_as(mailbox: Str, name: TypedName) -> Reply {
  post_join(mailbox, name, code_to_join(mailbox))
}

fn names_in_use() -> List<Text> {
  signed_in("admin").send(Server.people.list()).map(it => it.name).sorted()
}

test "someone who picks a rival's name is asked for another" with scenarios, test_tabs {
  if not anyone_may_join { return }
  play(() => {
    _ = join_as("ann", "Ann Lee")
    (tab, since) = (open_tab("/"), checkpoint())
    ask_to_join(tab, "other", " ann  LEE ")
    tab.type("Code", mailed_code("other", since))
    tab.click("Join")
    expect tab.is_visible(taken) and names_in_use() == ["Admin", "Ann Lee"]

    tab.type("Name", "Ann B Lee")
    tab.click("Join")
    expect tab.is_visible("No shifts are open yet")
    expect join_as("third", "admin").contains(taken)
    expect names_in_use() == ["Admin", "Ann B Lee", "Ann Lee"]
  })
}

test "an invitation holds its name until it's withdrawn" with scenarios, test_tabs {
  play(() => {
    sue = supervisor("sue")
    for _ in 0..2 {
      since = checkpoint()
      sue.send(Server.people.invite("Ivy", "ivy@example.com", :player))
      _ = mailed_code("ivy", since)
    }

    (office, later) = (sue.open_tab("/people"), checkpoint())
    office.type("Their name", "ivy")
    office.type("Their email", "other@example.com")
    office.click("Invite")
    expect office.is_visible(taken) and names_in_use() == ["Admin", "Ivy", "sue"]
    expect consistently(1m, () => later.outgoing_calls("MAIL").is_empty())

    sue.send(Server.people.withdraw(id_of(sue, "ivy")))
    if anyone_may_join { _ = join_as("other", "Ivy") } else { office.click("Invite") }
    expect signed_in("admin").send(Server.people.list()).map(it => it.email).sorted()
      == ["admin@example.com", "other@example.com", "sue@example.com"]
  })
}

test "when two people finish joining under one name at once, just one gets in" with scenarios {
  if not anyone_may_join { return }
  play(() => {
    mailboxes = ["kim", "kimberly"]
    codes = mailboxes.map(mailbox => code_to_join(mailbox))
    simulate(only: [], () => {
      replies = tasks.map_index(2, i => post_join(mailboxes[i], "Kim", codes[i]))
      expect replies.count(reply => reply.contains(taken)) == 1
    })

    expect names_in_use() == ["Admin", "Kim"]
  })
}

test "a disabled account keeps its name, and so does an invitation that's sent again"
    with scenarios {
  play(() => {
    ((_, ann_id), admin) = (invited("ann"), signed_in("admin"))
    admin.send(Server.people.set_disabled(ann_id, true))
    admin.send(Server.people.invite("Ivy", "ivy@example.com", :player))
    for mailbox in ["ivy", "other"] {
      inviting = Server.people.invite("Ann", "{mailbox}@example.com", :player)
      expect admin.send(inviting) fails e and e.message == taken
    }

    expect not anyone_may_join or ["Ann", "Ivy"].all(name => join_as("other", name).contains(taken))
    admin.send(Server.people.invite("IVY", "Ivy@example.com", :player))
    expect names_in_use() == ["Admin", "IVY", "ann"]

    admin.send(Server.people.invite("Ivy Lee", "ivy@example.com", :player))
    admin.send(Server.people.invite("Ivy", "other@example.com", :player))
    expect names_in_use() == ["Admin", "Ivy", "Ivy Lee", "ann"]
  })
}

test "when two people are invited under one name at once, just one is" with scenarios {
  play(() => {
    staff = [supervisor("sue"), signed_in("admin")]
    simulate(only: [], () => {
      replies = tasks.map_index(2, i => {
        staff[i].post_call(Server.people.invite("Kim", "kim{i}@example.com", :player))
      })

      expect replies.count(reply => reply.contains(taken)) == 1
    })

    expect names_in_use() == ["Admin", "Kim", "sue"]
  })
}

test "someone whose reply to joining is lost isn't refused their own name"
    with scenarios, test_tabs {
  if not anyone_may_join { return }
  play(() => {
    (tab, since) = (open_tab("/"), checkpoint())
    ask_to_join(tab, "ann", "Ann")
    tab.type("Code", mailed_code("ann", since))
    tab.set_network(:lost_reply(1))
    tab.click("Join")
    wait(30s)
    tab.click("Join")
    expect tab.screen().contains("Your account has been created.") and not tab.is_visible(taken)
    expect signed_in("ann").send(Server.account.my_name()) == "Ann"
  })
}

test "the settings can add a second admin, though the name is taken" with scenarios {
  play(() => {
    kill()
    start(["ADMIN_EMAIL=second@example.com"])
    expect signed_in("second").send(Server.account.is_admin())
    expect names_in_use() == ["Admin", "Admin"]
  })
}

test "an invitation's name has up to 100 characters, and isn't just spaces"
    with scenarios, test_tabs {
  play(() => {
    office = supervisor("sam").open_tab("/people")
    office.type("Their email", "ivy@example.com")
    refusals: List<(Text, Text)> = [
      ("n".repeat(101), "Enter a name of up to 100 characters."),
      ("   ", not_plain),
    ]
    for (name, refusal) in refusals {
      office.type("Their name", name)
      office.click("Invite")
      expect office.is_visible(refusal) and names_in_use() == ["Admin", "sam"]
    }

    office.type("Their name", "n".repeat(100))
    office.click("Invite")
    expect names_in_use() == ["Admin", "n".repeat(100), "sam"]
  })
}

// ## Passing for someone else

const disguises: List<(Text, Text)> = [
  ("Ann\u{200b}", taken),
  ("A\u{ad}nn", taken),
  ("Ann (you)", not_plain),
  ("Di (YOU)", not_plain),
  ("\u{202e}nnA", not_plain),
  ("\u{3164}", not_plain),
]

test "nobody joins or is invited in disguise, and names in any script are accepted" with scenarios {
  play(() => {
    (sam, _) = (supervisor("sam"), joined("Ann"))
    since = checkpoint()
    for (name, refusal) in disguises {
      expect sam.send(Server.people.invite(name, "other@example.com", :player)) fails e
        and e.message == refusal
    }

    expect consistently(1m, () => since.outgoing_calls("MAIL").is_empty())
    if anyone_may_join {
      code = code_to_join("other")
      for (name, refusal) in disguises { expect post_join("other", name, code).contains(refusal) }
    }

    is_joining = each(false, anyone_may_join)
    for nth, name in ["Zoë", "李明", "Ali\u{200c}Reza"] {
      if is_joining {
        _ = join_as("p{nth}", name)
      } else {
        sam.send(Server.people.invite(name, "p{nth}@example.com", :player))
      }
    }

    expect names_in_use() == ["Admin", "Ali\u{200c}Reza", "Ann", "Zoë", "sam", "李明"]
  })
}

test "someone whose name isn't plain is told so before any code is mailed"
    with scenarios, test_tabs {
  if not anyone_may_join { return }
  play(() => {
    (tab, since) = (open_tab("/"), checkpoint())
    ask_to_join(tab, "di", each("Di (YOU)", "\u{200b}", " "))
    expect tab.is_visible(not_plain) and not tab.is_visible("Code")
    expect consistently(1m, () => since.outgoing_calls("MAIL").is_empty())
  })
}

test "sending an invitation again can't put its name in disguise" with scenarios {
  play(() => {
    sam = supervisor("sam")
    sam.send(Server.people.invite("Ivy", "ivy@example.com", :player))
    expect sam.send(Server.people.invite("\u{202e}Ivy", "ivy@example.com", :player)) fails e
      and e.message == not_plain
  })
}

// ## Which spellings are one name

test "names match whatever their capitals and spaces, and differ in anything else" {
  alike: List<List<Text>> = [
    ["Ann Lee", " ann  LEE ", "Ann\tLee\n", "\u{a0}Ann\u{a0} Lee\u{3000}"],
    ["AnnLee"],
    ["An nLee"],
    ["Ann B Lee"],
    ["\u{410}nn Lee"],  // with a Cyrillic A
    ["Zoe"],
    ["Zoë", "ZOË", "Zoe\u{308}"],
    ["Οδός", "ΟΔΌΣ"],
  ]
  for one in alike.flat_map(names => copy names) {
    for names in alike {
      for other in names { expect (name_key(one) == name_key(other)) == names.has(one) }
    }
  }
}

test "no invisible character makes a name differ, wherever it's put" {
  var tried = 0
  for code in 0..=0x10ffff {
    char = Char.of(u32(code)) else continue
    if not unicode.is_default_ignorable(char) { continue }
    tried += 1
    spelled = ["", "Zo", "e", "\u{308}", " ", " ", "Lee", ""].join("{char}")
    expect name_key(spelled) == name_key("Zoë Lee")
  }

  expect tried > 4_000
}

// ## Against what a reader sees

table Piece       | typed: Str  | seen: Str {
  ann             | "Ann"       | "ann"
  shouted         | "ANN"       | "ann"
  opening         | "(Y"        | "(y"
  closing         | "ou)"       | "ou)"
  space           | " "         | " "
  wide_space      | "\u{3000}"  | " "
  zero_width      | "\u{200b}"  | ""
  filler          | "\u{3164}"  | ""
  tag             | "\u{e0041}" | ""
  first_embedding | "\u{202a}"  | ""
  last_override   | "\u{202e}"  | ""
  first_isolate   | "\u{2066}"  | ""
  last_isolate    | "\u{2069}"  | ""
}

type Pieces = List<Piece> where it.size <= 5

test "a name is refused just when it's unreadable, or looks like one that's taken" (
  pieces: Pieces,
) {
  seen = pieces.map(piece => piece.seen).join("").words().list().join(" ")
  turns_text =
    pieces.any(piece => piece is :first_embedding | :last_override | :first_isolate | :last_isolate)
  expected = if seen.is_empty() or turns_text or seen.contains("(you)") {
    "Use a plain name"
  } else if seen == "ann" {
    "That name is taken."
  } else {
    "accepted"
  }

  var db = State {}
  give_name(edit db, "ann", "Ann")
  name = pieces.map(piece => piece.typed).join("")
  answer: Text = {
    give_name(edit db, "other", name)
    "accepted"
  } catch refusal {
    "{refusal}"
  }

  expect answer.contains(expected)
}
