// The staff's list of accounts. For anyone else the query is refused, and they get the error page.
import icons { Icon }
import extra/data_table { column }
import widgets/menus
import ../../src/account
import ../../src/people { Person }
import ../../src/roles { Role }
import ./layout { Field, Shell }

view PeopleScreen() at "/people" in Shell {
  live everyone = await Server.people.list()
  live is_admin = await Server.account.is_admin()

  <title>"People"</title>
  <header>
    <hgroup>
      <h1>"People"</h1>
      <p>"Everyone can play. Supervisors also write shifts, and admins give out the roles."</p>
    </hgroup>
  </header>
  <div class="with-sidebar">
    <PeopleTable everyone={@everyone}/>
    <InviteForm is_admin={@is_admin}/>
  </div>
}

view InviteForm(is_admin: Bool) {
  <form
    class="card"
    on.submit={
      await Server.people.invite(form)
      form.reset()
    }
  >
    <h2>"Invite someone"</h2>
    <Field label="Their name" name="name" required autocomplete="off"/>
    <Field label="Their email" name="email" type="email" required autocomplete="off"/>
    <label>
      "Their role"
      <select name="role">
        for role in Role.all.filter(it => is_admin or it is :player) key role {
          <option value={role}>{role.name}</option>
        }
      </select>
    </label>
    if is_admin {
      <p class="muted">"An admin can demote or disable any other admin, including you."</p>
    }
    <button class="primary">"Invite"</button>
  </form>
}

view PeopleTable(everyone: List<Person>) {
  live columns = [
    column("name", "Name", cell_class: "wrap", also_shows: ["email"]),
    column("role", "Role"),
    data_table.actions_column("Actions"),
  ]
  live listing = data_table.table(everyone, person => person.id, @columns, default_sort: "name")

  <div class="stack">
    <data_table.Search table={@listing}/>
    <data_table.Table table={@listing} label="Accounts">
      view cell(person, field) {
        match field {
          "name" => <div>{person.name}<br/><small class="muted">{person.email}</small></div>
          "role" => <RoleBadges person={person}/>
          else => if person.may_change or person.may_withdraw { <PersonMenu person={person}/> }
        }
      }
    </data_table.Table>
    if @listing.page_count > 1 { <data_table.Footer table={@listing}/> }
  </div>
}

view RoleBadges(person: Person) {
  <span class="row">
    <span class="badge" class.primary={person.role != :player}>{person.role.name}</span>
    if person.is_invited { <span class="badge warning">"invited"</span> }
    if person.is_disabled { <span class="badge danger">"disabled"</span> }
  </span>
}

view PersonMenu(person: Person) {
  <menus.Menu aria-label="Change {person.email}" class="ghost icon">
    view label() { <Icon name={icons.ellipsis}/> }
    if person.may_change {
      for role in Role.all.filter(it => it != person.role) key role {
        <menus.MenuItem on.click={await Server.people.set_role(person.id, role)}>
          "Make {role.name}"
        </menus.MenuItem>
      }
      <menus.MenuItem
        on.click={await Server.people.set_disabled(person.id, not person.is_disabled)}
      >
        if person.is_disabled { "Enable" } else { "Disable" }
      </menus.MenuItem>
    }
    if person.may_withdraw {
      <menus.MenuItem on.click={await Server.people.withdraw(person.id)}>
        "Withdraw the invitation"
      </menus.MenuItem>
    }
  </menus.Menu>
}
