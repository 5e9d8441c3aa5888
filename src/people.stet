// What staff do to other people's accounts. Supervisors only invite players and withdraw those
// invitations, since they compete with them. Admins do the rest, and can demote or disable each
// other. Nobody can change their own account, so an admin is always left.
//
// Nothing here sets a password or an address, since whoever can do that can sign in as anyone, and
// read what's private to them. People choose their own passwords, by a link that's mailed to them.
import fields
import server/backend { After, Staff, Tx }
import server/members
import server/password_reset
import ./access
import ./account_mail
import ./names { give_name, name_of, PlainName, TypedName }
import ./roles
import ./roles { Role }
import ./state { database, State }

// If the role went to whoever joined first, a stranger could take over a new server. If no admin
// can sign in, a new ADMIN_EMAIL adds another, who can then disable the old ones.
pub fn add_first_admin() {
  members.add_admin_from_env_with(
    "ADMIN_EMAIL",
    "ADMIN_PASSWORD",
    database,
    Role.admin.rank(),
    (draft, admin) => {
      // The name may be taken, which the rules allow only in a new admin's own change.
      if draft.tx.user_id != admin.id or not access.is_admin(draft.tx.role) {
        panic("an admin is added by their own change")
      }

      draft.state.names.insert(admin.id, PlainName.of("Admin") else panic("it's plain"))
    },
  )
}

pub data Person {
  key id: Text,
  name: Text,
  email: Text,
  role: Role,
  is_invited: Bool,
  is_disabled: Bool,
  may_change: Bool,  // their role, and whether they're disabled
  may_withdraw: Bool,
}

pub Person is fields.Fields

export query list(staff: Staff) -> List<Person> {
  database.members().list().items.map(member => Person {
    id: member.id,
    name: name_of(database.state(), member.id),
    email: member.name,
    role: roles.with_rank(member.role),
    is_invited: member.invited,
    is_disabled: member.disabled,
    may_change: access.may_change(staff, member),
    may_withdraw: access.may_withdraw(staff, member),
  })
}

// Adds a member, and mails them a link. Until they've used it, inviting them again sends a new one.
// Checking the mail settings needs a port, which a transaction can't use. So this returns `After`,
// and Invitation's `save` is the transaction.
export mutation invite(
  _: Staff,
  name: TypedName,
  email: Text,
  role: Role,
) -> After<Invitation, ()> {
  account_mail.check_can_send()
  After(Invitation { name, email, role })
}

data Invitation { name: TypedName, email: Text, role: Role }

Invitation is backend.Change {
  fn save(self, staff: Staff, edit db: State, edit tx: Tx) {
    // Only an admin invites someone as more than a player.
    claim before members.set_role(_, _, rank, _, _) {
      rank == Role.player.rank() or staff.role >= Role.admin.rank()
    }

    access.check_may_invite(staff, @role)
    member = password_reset.invite(edit tx, @email, members.as_staff(staff), database)
    members.set_role(edit tx, member.id, @role.rank(), members.as_staff(staff), database)
    give_name(edit db, member.id, @name)
  }
}

// Removes someone who hasn't accepted, which ends their link and frees their address.
export mutation withdraw(staff: Staff, edit db: State, edit tx: Tx, id: Text) {
  // Only an admin withdraws a disabled invitation, since its address could then be invited afresh.
  claim before members.withdraw_invitation(_, withdrawn, _, _) {
    staff.role >= Role.admin.rank() or (old tx.members.get(withdrawn))?.disabled != true
  }

  access.check_may_withdraw(staff, tx.members.get(id))
  members.withdraw_invitation(edit tx, id, members.as_staff(staff), database)
  db.names.remove(id)
}

export mutation set_role(staff: Staff, edit _db: State, edit tx: Tx, id: Text, role: Role) {
  // Only an admin gives out roles.
  claim before members.set_role(_, _, _, _, _) { staff.role >= Role.admin.rank() }

  access.check_is_admin(staff)
  members.set_role(edit tx, id, role.rank(), members.as_staff(staff), database)
}

// For someone who has left. They're signed out and can't sign in, and their rows stay.
export mutation set_disabled(
  staff: Staff,
  edit _db: State,
  edit tx: Tx,
  id: Text,
  is_disabled: Bool,
) {
  // Only an admin disables or enables anyone.
  claim before members.disable(_, _, _, _) { staff.role >= Role.admin.rank() }
  claim before members.enable(_, _, _, _) { staff.role >= Role.admin.rank() }

  access.check_is_admin(staff)
  if is_disabled {
    members.disable(edit tx, id, members.as_staff(staff), database)
  } else {
    members.enable(edit tx, id, members.as_staff(staff), database)
  }
}
