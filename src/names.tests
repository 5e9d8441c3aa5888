// Scenes of people who want the same name.
import tasks
import test_tabs { open_tab }
import server/scenarios { anonymous, checkpoint, consistently, Reply }
import ../share/joining { anyone_may_join }
import ./account { mailed_code, signed_in }
import ./crew { supervisor }
import ./main { play }
import ./people { id_of }
import ./state { UserName }

with scenarios

const taken = "That name is taken. Add an initial or a surname."

// `mailbox` is what comes before the @ of their address.
fn code_to_join(mailbox: Str) -> Text {
  since = checkpoint()
  _ = finish_joining(mailbox, "Anyone", none)
  mailed_code(mailbox, since)
}

fn finish_joining(mailbox: Str, name: UserName, code: Text?) -> Reply {
  anonymous().post_call(Server.account.join(name, "{mailbox}@example.com", "a-password", code))
}

fn join_as(mailbox: Str, name: UserName) -> Reply {
  finish_joining(mailbox, name, code_to_join(mailbox))
}

fn names_in_use() -> List<Text> {
  signed_in("admin").send(Server.people.list()).map(it => it.name).sorted()
}

test "someone who picks a rival's name is asked for another" with test_tabs {
  if not anyone_may_join { return }
  play(() => {
    _ = join_as("ann", "Ann Lee")
    (tab, since) = (open_tab("/"), checkpoint())
    tab.click("Create an account")
    tab.type("Email", "other@example.com")
    tab.type("Name", " ann  LEE ")
    tab.type("Password", "a-password")
    tab.click("Join")
    tab.type("Code", mailed_code("other", since))
    tab.click("Join")
    expect tab.is_visible(taken) and names_in_use() == ["Admin", "Ann Lee"]

    tab.type("Name", "Ann B Lee")
    tab.click("Join")
    expect tab.is_visible("No shifts are open yet")
    expect join_as("third", "admin").contains(taken)
    expect names_in_use() == ["Admin", "Ann B Lee", "Ann Lee"]
  })
}

test "an invitation holds its name until it's withdrawn" with test_tabs {
  play(() => {
    sue = supervisor("sue")
    for _ in 0..2 {
      since = checkpoint()
      sue.send(Server.people.invite("Ivy", "ivy@example.com", :player))
      _ = mailed_code("ivy", since)
    }

    (office, later) = (sue.open_tab("/people"), checkpoint())
    office.type("Their name", "ivy")
    office.type("Their email", "other@example.com")
    office.click("Invite")
    expect office.is_visible(taken) and names_in_use() == ["Admin", "Ivy", "sue"]
    expect consistently(1m, () => later.outgoing_calls("MAIL").is_empty())

    sue.send(Server.people.withdraw(id_of(sue, "ivy")))
    if anyone_may_join { _ = join_as("other", "Ivy") } else { office.click("Invite") }
    expect signed_in("admin").send(Server.people.list()).map(it => it.email).sorted()
      == ["admin@example.com", "other@example.com", "sue@example.com"]
  })
}

test "when two people finish joining under one name at once, just one gets in" {
  if not anyone_may_join { return }
  play(() => {
    mailboxes = ["kim", "kimberly"]
    codes = mailboxes.map(mailbox => code_to_join(mailbox))
    simulate(only: [], () => {
      replies = tasks.map_index(2, i => finish_joining(mailboxes[i], "Kim", codes[i]))
      expect replies.count(reply => reply.contains(taken)) == 1
    })

    expect names_in_use() == ["Admin", "Kim"]
  })
}
