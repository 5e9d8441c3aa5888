import test_tabs { BrowserTab, open_tab, role }
import server/scenarios { TestClient, anonymous, checkpoint }
import ./crew {
  id_of, invited, mailed_code, monday, published, ranking, signed_in, supervisor, work,
}
import ./main { play }
import ./people
import ./reset
import ./roles { Role }
import ./account

test "an admin invites someone as a supervisor, demotes them, and disables them"
    with scenarios, test_tabs {
  play(() => {
    (office, since) = (signed_in("admin").open_tab("/account"), checkpoint())
    office.click("People")
    office.type("Their name", "ann")
    office.type("Their email", "ann@example.com")
    office.type("Their role", "supervisor")
    office.click("Invite")
    anonymous().send(Server.reset.set_password(mailed_code("ann", since), "a-password"))

    ann = signed_in("ann")
    expect ann.send(Server.people.list()).size == 2
    office.click("Change ann@example.com")
    office.click("Make player")
    expect ann.send(Server.people.list()) fails e and e.kind is :forbidden
    office.click("Change ann@example.com")
    office.click("Disable")
    expect ann.send(Server.people.list()) fails e and e.kind is :signed_out
  })
}

test "a supervisor can't give a role, or change their equals or an admin" with scenarios {
  play(() => {
    ((ann, _), _) = (invited("ann", :supervisor), invited("bo", :supervisor))
    inviting = Server.people.invite("cy", "cy@example.com", :supervisor)
    expect ann.send(inviting) fails e and e.kind is :forbidden
    for person in ann.send(Server.people.list()) {
      expect ann.send(Server.people.set_disabled(person.id, true)) fails e and e.kind is :forbidden
    }
  })
}

// The claim on inviting allows anyone to be made a player, so this rests on Stet's own check.
test "a supervisor can't demote or remove invited staff" with scenarios {
  play(() => {
    ((ann, _), admin) = (invited("ann", :supervisor), signed_in("admin"))
    admin.send(Server.people.invite("bo", "bo@example.com", each(Role.supervisor, Role.admin)))
    everyone = admin.send(Server.people.list())
    inviting = Server.people.invite("cy", "bo@example.com", :player)
    expect ann.send(inviting) fails e and e.kind is :forbidden
    expect ann.send(Server.people.withdraw(id_of(ann, "bo"))) fails e and e.kind is :forbidden
    expect admin.send(Server.people.list()) == everyone
  })
}

test "an admin can disable another, even the first, but not themselves" with scenarios {
  play(() => {
    ((ann, ann_id), first) = (invited("ann", :admin), signed_in("admin"))
    ann.send(Server.people.set_disabled(id_of(ann, "admin"), true))
    expect first.send(Server.people.list()) fails e and e.kind is :signed_out
    expect ann.send(Server.people.set_disabled(ann_id, true)) fails e and e.kind is :forbidden
  })
}

// ## Disabling

test "a supervisor can't lock out a rival, or let in someone whom an admin disabled"
    with scenarios, test_tabs {
  play(() => {
    (sue, (ann, ann_id), (bo, bo_id)) = (supervisor("sue"), invited("ann"), invited("bo"))
    id = published(supervisor("sam"), monday())
    work(ann, id, "AA")
    expect sue.send(Server.people.set_disabled(ann_id, true)) fails e and e.kind is :forbidden
    expect not sue.open_tab("/people").is_visible("Change ann@example.com")
    work(ann, id, "ABB")

    work(bo, id, "ABBAA")
    signed_in("admin").send(Server.people.set_disabled(bo_id, true))
    expect sue.send(Server.people.set_disabled(bo_id, false)) fails e and e.kind is :forbidden
    expect bo.send(Server.account.my_name()) fails e and e.kind is :signed_out
    expect ranking(ann, id) == ["1 bo 9", "2 ann 13"]
  })
}

test "a supervisor withdraws a player's invitation, unless an admin has disabled it"
    with scenarios, test_tabs {
  play(() => {
    (sue, admin) = (supervisor("sue"), signed_in("admin"))
    sue.send(Server.people.invite("Ivy", "ivy@example.com", :player))
    ivy_id = id_of(sue, "ivy")
    admin.send(Server.people.set_disabled(ivy_id, true))
    expect sue.send(Server.people.withdraw(ivy_id)) fails e and e.kind is :forbidden
    admin.send(Server.people.withdraw(ivy_id))

    sue.send(Server.people.invite("Jo", "jo@example.com", :player))
    office = sue.open_tab("/people")
    office.click("Change jo@example.com")
    office.click("Withdraw the invitation")
    expect admin.send(Server.people.list()).map(it => it.name).sorted() == ["Admin", "sue"]
  })
}

// Adds a player and an invitation of each kind, and returns everyone.
fn with_all_kinds_of_player(admin: TestClient) -> List<Person> {
  _ = ["ann", "bo"].map(name => invited(name))
  for name in ["ivy", "jo"] {
    admin.send(Server.people.invite(name, "{name}@example.com", :player))
  }

  for name in ["bo", "jo"] {
    admin.send(Server.people.set_disabled(id_of(admin, name), true))
  }

  admin.send(Server.people.list())
}

test "nothing that a supervisor sends changes who is disabled" with scenarios {
  play(() => {
    (sue, admin) = (supervisor("sue"), signed_in("admin"))
    everyone = with_all_kinds_of_player(admin)
    for person in everyone {
      for request in [
        sue.new_call(Server.people.set_disabled(person.id, not person.is_disabled)),
        sue.new_call(Server.people.invite(person.name, person.email, :player)),
        sue.new_call(Server.people.set_role(person.id, :player)),
        sue.new_call(Server.people.withdraw(person.id)),
      ] {
        _ = request.send()
        expect admin.send(Server.people.list()).filter(it => it.is_disabled)
          == everyone.filter(it => it.is_disabled)
      }
    }
  })
}

// This is none if their row has no menu.
fn choices_for(tab: BrowserTab, name: Str) -> List<Text>? {
  if not tab.is_visible("Change {name}@example.com") { return none }
  tab.click("Change {name}@example.com")
  choices = tab.texts(role(:menuitem))
  tab.press("escape")
  choices
}

test "the People screen offers staff just what they may do" with scenarios, test_tabs {
  play(() => {
    (sue, admin) = (supervisor("sue"), signed_in("admin"))
    _ = with_all_kinds_of_player(admin)
    (tab, withdraw) = (sue.open_tab("/people"), "Withdraw the invitation")
    for name in ["admin", "sue", "ann", "bo", "jo"] { expect choices_for(tab, name) is none }
    expect choices_for(tab, "ivy") == [withdraw]

    office = admin.open_tab("/people")
    promote: List<Text> = ["Make supervisor", "Make admin"]
    expect choices_for(office, "admin") is none
    expect choices_for(office, "ann") == promote + ["Disable"]
    expect choices_for(office, "bo") == promote + ["Enable"]
    expect choices_for(office, "ivy") == promote + ["Disable", withdraw]
    expect choices_for(office, "jo") == promote + ["Enable", withdraw]
  })
}
