// The manager's list of accounts. For anyone else the query is refused, and they get the error
// page.
import avatar { Avatar }
import calls
import icons { Icon }
import extra/data_table { DataTable, FilterOption }
import widgets/dialog
import widgets/menus
import widgets/toasts
import ../../share/roles { Role }
import ../../src/people { Account, Person }
import ./layout { Field, Shell }

const crew_roles: List<Role> = [:worker, :leader, :officer, :manager]

view PeopleScreen() at "/people" in Shell {
  live everyone = await Server.people.list()
  live newcomers = @everyone.filter(person => person.role is :waiting and not person.is_disabled)
  live roles = Role.all.map(role => FilterOption { value: role.name, label: role.label })
  live columns = [
    data_table.column("name", "Name"),
    data_table.column("email", "Email"),
    data_table.column("role", "Role", options: @roles),
    data_table.actions_column("Change"),
  ]
  live table = data_table.table(@everyone, person => person.id, @columns, default_sort: "name")
  var is_inviting = false

  <title>"People"</title>
  <main class="flow">
    <header>
      <hgroup>
        <h1>"People"</h1>
        <p>"You give out the roles, so you can't vote or adopt a remedy yourself."</p>
      </hgroup>
      <button class="primary" on.click={@is_inviting = true}>
        <Icon name={icons.user_plus}/>"Invite someone"
      </button>
    </header>
    if not @newcomers.is_empty() {
      <div class="card stack">
        <h2>"Waiting to be let in"</h2>
        <ul class="list">
          for person in @newcomers { <Newcomer person={person}/> }
        </ul>
      </div>
    }
    <DataTable table={@table} label="People" cell={Cell}/>
    if @is_inviting { <InviteDialog on.close={@is_inviting = false}/> }
  </main>
}

view Newcomer(person: Person) {
  <li>
    <div class="typed">{person.name} <small>{person.email}</small></div>
    <button aria-label="Let in {person.email}" on.click={await Server.people.let_in(person.id)}>
      "Let in as a worker"
    </button>
  </li>
}

view Cell(person: Person, field: Text) {
  match field {
    "name" => <span class="row"><Avatar name={person.name}/>{person.name}</span>
    "email" => "{person.email}"
    "role" => <span class="row">
      {person.role.label}
      if person.is_invited { <span class="badge">"Invited"</span> }
      if person.is_disabled { <span class="badge danger">"Disabled"</span> }
    </span>
    else => if person.may_change { <PersonMenu person={person}/> }
  }
}

view PersonMenu(person: Person) {
  live account =
    calls.deciding_on(Account { id: person.id, role: person.role, is_disabled: person.is_disabled })

  fn set_role(role: Role) {
    if role == person.role { return }
    if await is_agreed(person, touches_leaders: role is :leader or person.role is :leader) {
      await Server.people.set_role(@account.seen, role)
    }
  }

  fn set_disabled(is_disabled: Bool) {
    if await is_agreed(person, touches_leaders: person.role is :leader) {
      await Server.people.set_disabled(@account.seen, is_disabled)
    }
  }

  fn withdraw() {
    if await is_agreed(person, touches_leaders: person.role is :leader) {
      await Server.people.withdraw(@account.seen)
    }
  }

  <menus.Menu class="ghost icon" aria-label="Change {person.email}">
    view label() { <Icon name={icons.ellipsis}/> }
    for role in crew_roles {
      <menus.RadioItem checked={role == person.role} on.click={await set_role(role)}>
        {role.label}
      </menus.RadioItem>
    }
    <hr/>
    <menus.MenuItem on.click={await set_disabled(not person.is_disabled)}>
      if person.is_disabled { "Enable" } else { "Disable" }
    </menus.MenuItem>
    if person.is_invited {
      <menus.MenuItem on.click={await withdraw()}>"Withdraw invitation"</menus.MenuItem>
    }
  </menus.Menu>
}

// Asks first if the change is to who has a vote.
fn is_agreed(person: Person, touches_leaders: Bool = false) -> Bool {
  if not touches_leaders { return true }
  await dialog.confirm(
    "Change whether {person.name} has a vote?",
    detail: "The votes on every open hazard will be counted again, and the whole crew will see that you made this change.",
    accept: "Change the leaders",
  )
}

view InviteDialog(on.close) {
  <dialog.AlertDialog aria-label="Invite someone" on.close={on.close()}>
    <form
      on.submit={
        await Server.people.invite(form)
        toasts.show("The invitation is on its way.", kind: :success)
        on.close()
      }
    >
      <h2>"Invite someone"</h2>
      <Field label="Their name" name="name" required autocomplete="off"/>
      <Field label="Their email" name="email" type="email" required autocomplete="off"/>
      <label>
        "Their role"
        <select name="role">
          for role in crew_roles { <option value={role}>{role.label}</option> }
        </select>
      </label>
      <p class="muted">
        "A crew leader counts toward each majority as soon as they're invited. A site manager can demote or disable any other, including you."
      </p>
      <footer>
        <button type="button" on.click={on.close()}>"Cancel"</button>
        <button class="primary">"Invite"</button>
      </footer>
    </form>
  </dialog.AlertDialog>
}

// Tells a manager what the site is waiting on them for.
pub view ManagerReminders() {
  live everyone = Server.people.list()

  if @everyone is some(everyone) {
    active = everyone.filter(person => not person.is_disabled)
    newcomers = active.count(person => person.role is :waiting)
    if not active.any(person => person.role is :officer) {
      <Reminder text="The site needs a safety officer, to post hazards."/>
    }
    if not active.any(person => person.role is :leader) {
      <Reminder text="The site needs crew leaders, to vote on remedies."/>
    }
    if newcomers > 0 {
      <Reminder text="{newcomers.with_noun("person is", "people are")} waiting to be let in."/>
    }
  }
}

view Reminder(text: Str) {
  <div class="alert warning row">
    <span>{text}</span><a class="end" href="/people">"Go to People"</a>
  </div>
}
