// People: their names, who has a vote, and who's away.
part of state

// ## Reading

// This is all that someone may see while they wait to be let in.
pub fn State.own_name(self, user: User) -> Text { @names.get(user.id) else "" }

pub fn State.name_of(self, _viewer: Viewer, id: Str) -> Text { @names.get(id) else "" }

fn State.leader_ids(self) -> List<Text> {
  claim every id: Text { result.has(id) == (@leaders.row(id) is not none) }
  claim result.size == @leaders.size()
  claim result == @saved_leaders()

  @leaders.all().keys()
}

pub fn State.current_leaders(self, _viewer: Viewer) -> List<(Text, Moment)> {
  @leaders.all().to_list()
}

// The oldest comes first.
pub fn State.all_leader_changes(self, _viewer: Viewer) -> List<LeaderChange> {
  @leader_changes.all().values()
}

// The changes that were saved while this hazard was open, and so could have tipped a vote. They're
// in the order that they were saved.
pub fn State.leader_changes_during(self, _viewer: Viewer, hazard: Hazard) -> List<LeaderChange> {
  claim if is_counted(hazard) { result == @saved_changes_during(hazard) }

  during = @leader_changes.all().to_list().filter(it => hazard.was_open_for(it.0, it.1))
  during.map(it => it.1)
}

// ## Changing

// For an account that has just been added.
pub fn State.add_name(edit self, id: Str, name: NewName) { @names.insert(id, name) }

// Saves the name of someone who has just been invited, which may not be for the first time.
pub fn State.name_invitee(edit self, id: Str, name: NewName) {
  earlier = @names.get(id) else return @add_name(id, name)
  if earlier != name {
    fail calls.invalid(
      "That address was invited as {earlier}. To change the name, withdraw that invitation first.",
      field: "name",
    )
  }
}

pub type AccountChange = give_role(Role) | disable | enable | withdraw_invitation

// Changes an account, and keeps the lists of leaders and of who's away in step. A claim in
// main.stet rules out any other way to make these changes.
pub fn State.change_account(edit self, edit tx: Tx, staff: Staff, id: Str, change: AccountChange) {
  claim if succeeds {
    @leaders.has(id) == (tx.members.get(id) is some(account) and has_a_vote(account))
  }

  claim @leaders.differs_only_at(old @leaders, id)
  claim if succeeds { @is_away(id) != is_available(tx, id) }
  claim @away.differs_only_at(old @away, id)

  permission = members.as_staff(staff)
  match change {
    :give_role(role) => members.set_role(edit tx, id, role.rank, permission, database)
    :disable => members.disable(edit tx, id, permission, database)
    :enable => members.enable(edit tx, id, permission, database)
    :withdraw_invitation => members.withdraw_invitation(edit tx, id, permission, database)
  }

  @update_leader(tx, id)
  if tx.members.get(id) is some(account) and can_take_job(account) {
    @away.remove(id)
  } else if not @away.has(id) {
    @away.insert(id, tx.now)
  }
}

fn State.update_leader(edit self, tx: Tx, id: Str) {
  is_leader =
    tx.members.get(id) is some(member) and member.role == Role.leader.rank and not member.disabled
  if is_leader == @leaders.has(id) { return }

  if is_leader { @leaders.insert(id, tx.now) } else { @leaders.remove(id) }
  change = LeaderChange { person_id: id, is_leader, manager_id: tx.user_id, made_at: tx.now }
  @leader_changes.insert(@leader_changes.size() + 1, change)
}

// ## Rules

fn keep_account_rules(before: State, after: State, edit tx: Tx) {
  is_manager = tx.role >= Role.manager.rank

  only_own_name = after.names.all_changes(before.names, (id, _, _) => id == tx.user_id)
  kept_names =
    tx.keeps_rule("only a manager can set someone else's name", only_own_name or is_manager)
  proved require kept_names

  // The record has people's ids, so a new name would change whom it's shown to be about.
  kept_same_names =
    tx.keeps_rule("a name never changes", after.names.all_old_rows(before.names, _ => false))
  proved require kept_same_names

  by_manager = after.leaders.all_changes(before.leaders, (_, _, _) => is_manager)
  kept_by_manager = tx.keeps_rule("only a manager can change the leaders", by_manager)
  proved require kept_by_manager

  away_by_manager = after.away.all_changes(before.away, (_, _, _) => is_manager)
  kept_away = tx.keeps_rule("only a manager can change who's away", away_by_manager)
  proved require kept_away

  kept_on_record = tx.keeps_rule(
    "each change of leader is on record",
    records_leader_changes(before, after, tx.user_id),
  )
  proved require kept_on_record

  kept_real = tx.keeps_rule(
    "the record of leaders has only real changes",
    records_only_real_changes(before, after),
  )
  proved require kept_real
}

fn records_leader_changes(before: State, after: State, user_id: Str) -> Bool {
  newest = after.leader_changes.get(before.leader_changes.size() + 1)
  after.leader_changes.all_old_rows(before.leader_changes, _ => false)
    and after.leaders.all_changes(before.leaders, (id, _, since) => {
      newest is some(change)
        and change.person_id == id
        and change.is_leader == (since is not none)
        and change.manager_id == user_id
    })
}

// A change adds one entry at most, at the end, and only for someone who has gained or lost a vote.
fn records_only_real_changes(before: State, after: State) -> Bool {
  after.leader_changes.all_changes(before.leader_changes, (number, _, entry) => {
    change = entry else return true
    number == before.leader_changes.size() + 1
      and before.leaders.has(change.person_id) != change.is_leader
      and after.leaders.has(change.person_id) == change.is_leader
  })
}

// A proof can't follow the library's edits to an account, so these two are only checked.
fn guard_roles(after: State, edit tx: Tx) {
  is_manager = tx.role >= Role.manager.rank

  may_give_roles = is_manager or tx.members.new_roles().is_empty()
  tx.guard_rule("only a manager gives a role", may_give_roles)

  // Anyone can add an account, so only a manager's change pays to read them all. Nobody else can
  // make a leader, by a role or by enabling one.
  follows_accounts = lists_only_leaders(after, tx.members)
    and (not is_manager or lists_every_leader(after, tx.members))
  tx.guard_rule("the leaders are just the enabled accounts with that role", follows_accounts)
}

fn lists_only_leaders(state: State, accounts: Members) -> Bool {
  state.leader_ids().all(id => accounts.get(id) is some(account) and has_a_vote(account))
}

fn lists_every_leader(state: State, accounts: Members) -> Bool {
  accounts.list().items.all(account => not has_a_vote(account) or state.leaders.has(account.id))
}

// `update_leader` has its own test of this, so that one slip can't change both.
fn has_a_vote(account: Member) -> Bool {
  roles.with_rank(account.role) is :leader and not account.disabled
}

// ## Facts, for claims

pub spec fn State.saved_name(self, id: Str) -> Str { @names.row(id) else "" }

pub spec fn State.saved_leaders(self) -> [Text] { @leaders.entries().map(entry => entry.0) }

pub spec fn State.has_leader(self, id: Str) -> Bool { @leaders.row(id) is not none }

pub spec fn State.is_away(self, id: Str) -> Bool { @away.row(id) is not none }

// Whether this is someone on the crew who isn't disabled.
pub spec fn is_available(tx: Tx, id: Str) -> Bool {
  tx.members.get(id) is some(account)
    and roles.with_rank(account.role) != :waiting
    and not account.disabled
}

pub spec fn State.saved_leader_change(self, number: Int) -> LeaderChange? {
  @leader_changes.row(number)
}

// Whether a hazard has its counts of the changes of leader, as all do but an older release's.
pub spec fn is_counted(hazard: Hazard) -> Bool {
  hazard.changes_at_posting is not none
    and (hazard.outcome is :open or hazard.changes_at_closing is not none)
}

// The changes of leader that weren't on record when a hazard was posted, and were when it closed.
pub spec fn State.saved_changes_during(self, hazard: Hazard) -> [LeaderChange] {
  @leader_changes.entries()
    .filter(entry => {
      entry.0 > (hazard.changes_at_posting else 0)
        and (hazard.outcome is :open or entry.0 <= (hazard.changes_at_closing else 0))
    })
    .map(entry => entry.1)
}
