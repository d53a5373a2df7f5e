// What a site manager does to other people's accounts, including another manager's. Nobody can
// change their own, so a manager is always left. Only a manager counts as `Staff`.
//
// Nothing here sets a password or an address, since whoever can do that can sign in as anyone, and
// read what's private to them. People choose their own passwords, by a link that's mailed to them.
import calls { Seen }
import fields
import settings
import server/backend { After, Staff, Tx, User }
import server/members
import server/password_reset
import ../share/roles { Role }
import ./account_mail
import ./records { NewName }
import ./state { database, State, Viewer, can_take_job, viewer_for }

// If the role went to whoever joined first, a stranger could take over a new server. If no manager
// can sign in, a new ADMIN_EMAIL adds another, who can then disable the old ones.
pub fn add_first_manager() {
  name = NewName.of("{settings.text("ADMIN_NAME") else "Site manager"}")
    else fail settings.invalid("ADMIN_NAME", "set it to a name of up to 100 characters")

  members.add_admin_from_env_with(
    "ADMIN_EMAIL",
    "ADMIN_PASSWORD",
    database,
    Role.manager.rank,
    (draft, manager) => { draft.state.add_name(manager.id, name) },
  )
}

pub data Person {
  key id: Text,
  name: Text,
  email: Text,
  role: Role,
  is_invited: Bool,
  is_disabled: Bool,
  may_change: Bool,
}

pub Person is fields.Fields

export query list(staff: Staff) -> List<Person> {
  viewer = viewer_for(User.of_staff(staff))
  database.members().list().items.map(member => Person {
    id: member.id,
    name: database.state().name_of(viewer, member.id),
    email: member.name,
    role: roles.with_rank(member.role),
    is_invited: member.invited,
    is_disabled: member.disabled,
    may_change: member.id != staff.id,
  })
}

// The id and the role of each person who can take a job. The addresses stay in this file.
pub fn available(_viewer: Viewer) -> List<(Text, Role)> {
  accounts = database.members().list().items.filter(can_take_job)
  accounts.map(account => (account.id, roles.with_rank(account.role)))
}

// Adds a member, and mails them a link. Until they've used it, the same invitation sends a new one.
// Checking the mail settings needs a port, which a transaction can't use. So this returns `After`,
// and Invitation's `save` is the transaction.
export mutation invite(_: Staff, name: NewName, email: Text, role: Role) -> After<Invitation, ()> {
  account_mail.check_can_send()
  After(Invitation { name, email, role })
}

data Invitation { name: NewName, email: Text, role: Role }

Invitation is backend.Change {
  fn save(self, staff: Staff, edit db: State, edit tx: Tx) {
    member = password_reset.invite(edit tx, @email, members.as_staff(staff), database)
    db.name_invitee(member.id, @name)

    // The form doesn't ask before it changes the leaders, so it mustn't replace a role.
    role = roles.with_rank(member.role)
    if role is not :waiting and role != @role {
      fail calls.invalid(
        "That address was invited with the role {role.label}. Choose that, or change it in the list first.",
        field: "role",
      )
    }

    db.change_account(edit tx, staff, member.id, :give_role(@role))
  }
}

// This does nothing if another manager has given them a role meanwhile.
export mutation let_in(staff: Staff, edit db: State, edit tx: Tx, id: Text) {
  if account_of(tx, id).role is :waiting {
    db.change_account(edit tx, staff, id, :give_role(:worker))
  }
}

// An account as a manager saw it. The page goes by this in asking before a change of leaders.
pub data Account { id: Text, role: Role, is_disabled: Bool }

fn account_of(tx: Tx, id: Str) -> Account {
  member = tx.members.get(id) else fail calls.not_found("That account is gone.")
  Account { id, role: roles.with_rank(member.role), is_disabled: member.disabled }
}

fn unchanged_id(tx: Tx, seen: Seen<Account>) -> Text {
  account = account_of(tx, seen.value.id)
  seen.check_unchanged(
    account,
    message: "That account has changed since you looked. Check it, and try again.",
  )

  account.id
}

// Removes someone who hasn't accepted, which ends their link and frees their address. Their name
// stays, since the record of leaders may mention them.
export mutation withdraw(staff: Staff, edit db: State, edit tx: Tx, seen: Seen<Account>) {
  id = unchanged_id(tx, seen)
  db.change_account(edit tx, staff, id, :withdraw_invitation)
}

export mutation set_role(
  staff: Staff,
  edit db: State,
  edit tx: Tx,
  seen: Seen<Account>,
  role: Role,
) {
  id = unchanged_id(tx, seen)
  db.change_account(edit tx, staff, id, :give_role(role))
}

// For someone who has left. They're signed out and can't sign in, and their rows stay.
export mutation set_disabled(
  staff: Staff,
  edit db: State,
  edit tx: Tx,
  seen: Seen<Account>,
  is_disabled: Bool,
) {
  id = unchanged_id(tx, seen)
  db.change_account(edit tx, staff, id, if is_disabled { :disable } else { :enable })
}
