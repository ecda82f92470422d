// The collector's list of accounts. For anyone else the query is refused, and they get the error
// page.
import icons { Icon }
import extra/data_table
import widgets/dialog
import widgets/menus
import widgets/toasts
import ../../src/people { Person }
import ../../src/roles { Role }
import ./layout { Field, Shell }
import ./parts/browsing { Paged }

table role_label(role: Role) -> Str {
  :waiting   => "Waiting"
  :friend    => "Club friend"
  :family    => "Family"
  :collector => "Collector"
}

view PeopleScreen() at "/people" in Shell {
  live everyone = await Server.people.list()
  live newcomers = @everyone.filter(person => person.is_waiting)

  <title>"People"</title>
  <header>
    <hgroup>
      <h1>"People"</h1>
      <p>"Club friends see only the spares. The family sees everything, and lists finds."</p>
    </hgroup>
  </header>
  if not @newcomers.is_empty() {
    <section>
      <h2>"Waiting to be let in"</h2>
      <Paged items={@newcomers}>
        view shown(page) {
          <ul class="list">
            for person in page { <NewcomerRow person={person}/> }
          </ul>
        }
      </Paged>
    </section>
  }
  <section>
    <h2>"Everyone"</h2>
    <PeopleTable people={@everyone.filter(person => not person.is_waiting)}/>
  </section>
  <section>
    <h2>"Invite someone"</h2>
    <InviteForm/>
  </section>
}

view NewcomerRow(person: Person) {
  <li class="newcomer">
    <div>{person.name} <small>{person.email}</small></div>
    <span class="row">
      <span class="muted">"Let in as"</span>
      <button
        aria-label="Let {person.email} in as a friend"
        on.click={await Server.people.set_role(person.id, :friend)}
      >
        "Club friend"
      </button>
      <button
        aria-label="Let {person.email} in as family"
        on.click={await Server.people.set_role(person.id, :family)}
      >
        "Family"
      </button>
      <button
        class="ghost"
        aria-label="Turn {person.email} away"
        on.click={await Server.people.set_disabled(person.id, true)}
      >
        "Turn away"
      </button>
    </span>
  </li>
}

view PeopleTable(people: List<Person>) {
  live columns = [
    data_table.column("name", "Name"),
    data_table.column("email", "Email"),
    data_table.column("role", "Role"),
    data_table.actions_column("Change"),
  ]
  live table = data_table.table(people, person => person.id, @columns, default_sort: "name")

  <data_table.Table table={@table} label="People">
    view cell(person, field) {
      match field {
        "role" => {
          {role_label(person.role)}
          if person.is_invited { " " <span class="badge">"Invited"</span> }
          if person.is_disabled { " " <span class="badge danger">"Disabled"</span> }
        }
        "actions" => if person.may_change { <PersonMenu person={person}/> }
        else => "{@table.cell_text(person, field)}"
      }
    }
  </data_table.Table>
  if @table.page_count > 1 { <data_table.Footer table={@table}/> }
}

view PersonMenu(person: Person) {
  fn give_role(role: Role) {
    warning = "They'll be able to give specimens away, and to demote or disable you."
    if role is not :collector
        or await dialog.confirm(
          "Make {person.name} ({person.email}) a collector?",
          detail: warning,
        ) {
      await Server.people.set_role(person.id, role)
    }
  }

  <menus.Menu class="ghost icon" aria-label="Change {person.email}">
    view label() { <Icon name={icons.ellipsis}/> }
    for role in Role.all if role is not :waiting {
      <menus.RadioItem checked={role == person.role} on.click={await give_role(role)}>
        {role_label(role)}
      </menus.RadioItem>
    }
    <menus.MenuItem on.click={await Server.people.set_disabled(person.id, not person.is_disabled)}>
      if person.is_disabled { "Enable" } else { "Disable" }
    </menus.MenuItem>
    if person.is_invited {
      <menus.MenuItem on.click={await Server.people.withdraw(person.id)}>
        "Withdraw the invitation"
      </menus.MenuItem>
    }
  </menus.Menu>
}

view InviteForm() {
  <form
    on.submit={
      await Server.people.invite(form)
      form.reset()
      toasts.show("The invitation is on its way.", kind: :success)
    }
  >
    <p class="muted">
      "They'll be mailed a link. Or give them this site's address, and let them in when they join."
    </p>
    <div class="columns top">
      <Field label="Their name" name="name" required autocomplete="off"/>
      <Field label="Their email" name="email" type="email" required autocomplete="off"/>
      <label>
        "Their role"
        <select name="role">
          for role in [Role.friend, Role.family] {
            <option value={role}>{role_label(role)}</option>
          }
        </select>
      </label>
    </div>
    <button class="primary">"Invite"</button>
  </form>
}
