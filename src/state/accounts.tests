test "only a manager can set someone else's name" {
  site = sample_site()
  expect broken_by(site, "ann", :waiting, it => it.names.put("ann", "Ann")) == ""
  expect broken_by(site, "max", :manager, it => it.names.put("ann", "Ann")) == ""
  expect broken_by(site, "olga", :officer, it => it.names.put("ann", "Ann"))
    == "only a manager can set someone else's name"
}

test "a name never changes" {
  var site = sample_site()
  site.names.put("ann", "Ann")
  (id, role) = each(("ann", Role.leader), ("max", Role.manager))
  expect broken_by(site, id, role, it => it.names.put("ann", "Amy")) == "a name never changes"
  expect broken_by(site, id, role, it => it.names.remove("ann")) == "a name never changes"
}

test "only a manager can change the leaders" {
  site = sample_site()
  expect broken_by(site, "max", :manager, it => appoint(edit it, "di", "max")) == ""
  rule = "only a manager can change the leaders"
  expect broken_by(site, "olga", :officer, it => appoint(edit it, "di", "olga")) == rule
  expect broken_by(site, "olga", :officer, it => it.leaders.remove("a")) == rule
}

test "only a manager can change who's away" {
  (role, broken) = each((Role.manager, ""), (Role.officer, "only a manager can change who's away"))
  expect broken_by(sample_site(), "max", role, it => it.away.put("wes", Moment.epoch())) == broken
}

test "each change of leader is on record" {
  (site, rule) = (sample_site(), "each change of leader is on record")
  expect broken_by(site, "max", :manager, it => it.leaders.remove("a")) == rule
  expect broken_by(site, "max", :manager, it => it.leaders.put("di", Moment.epoch())) == rule
  expect broken_by(site, "max", :manager, it => appoint(edit it, "di", "olga")) == rule
  expect broken_by(site, "max", :manager, it => it.leader_changes.remove(1)) == rule
}

test "the record of leaders has only real changes" {
  (site, rule) = (sample_site(), "the record of leaders has only real changes")
  expect broken_by(site, "max", :manager, it => dismiss(edit it, "a")) == ""

  (id, role) = each(("max", Role.manager), ("olga", Role.officer), ("wes", Role.worker))
  (person, is_leader) = (each("a", "di"), each(true, false))
  expect broken_by(site, id, role, it => record(edit it, person, is_leader, id)) == rule
}

fn dismiss(edit site: State, id: Str) {
  site.leaders.remove(id)
  record(edit site, id, false)
}

test "a real change of leader is recorded just once" {
  rule = broken_by(sample_site(), "max", :manager, it => {
    dismiss(edit it, "a")
    record(edit it, "a", false)
  })

  expect rule == "the record of leaders has only real changes"
}

// ## Roles

type AccountEdit = give(Role) | disable | enable | remove

fn edit_account(edit tx: Tx, id: Str, change: AccountEdit) {
  permission = members.allowed_by_app()
  match change {
    :give(role) => members.set_role(edit tx, id, role.rank, permission, database)
    :disable => members.disable(edit tx, id, permission, database)
    :enable => members.enable(edit tx, id, permission, database)
    :remove => members.remove_account(edit tx, id, permission, database)
  }
}

// Returns the account's id.
fn add_account(edit tx: Tx, name: Str) -> Text {
  copy members.add_account(edit tx, name, members.no_password(), database).id
}

test "the leaders are just the enabled accounts with that role" {
  (edits, is_leader) = each<(List<AccountEdit>, Bool)>(
    ([], false),
    ([:give(:leader)], true),
    ([:give(:leader), :give(:officer)], false),
    ([:give(:leader), :give(:manager)], false),
    ([:give(:leader), :give(:worker)], false),
    ([:give(:leader), :disable], false),
    ([:give(:leader), :disable, :enable], true),
    ([:give(:leader), :remove], false),
  )

  var site = State {}, tx = saved_state.fake_tx("max", Moment.epoch(), Role.manager.rank)
  id = add_account(edit tx, "ann")
  for change in edits { edit_account(edit tx, id, change) }
  is_listed = each(true, false)
  if is_listed { appoint(edit site, id, "max") }
  expect first_broken(site, site, edit tx)
    == if is_listed == is_leader { "" } else { accounts_rule }
}

test "the accounts on the list are checked in everyone's changes, and not just a manager's" {
  var site = State {}, tx = saved_state.fake_tx("olga", Moment.epoch(), Role.officer.rank)
  newcomer = add_account(edit tx, "ann")
  expect first_broken(site, site, edit tx) == ""
  appoint(edit site, each(newcomer, "gone"), "max")
  expect first_broken(site, site, edit tx) == accounts_rule
}

test "only a manager gives a role" {
  role = each(Role.waiting, :worker, :leader, :officer, :manager)
  var tx = saved_state.fake_tx("bo", Moment.epoch(), role.rank)
  id = add_account(edit tx, "ann")
  edit_account(edit tx, id, :give(:officer))
  expect first_broken(State {}, State {}, edit tx)
    == if role is :manager { "" } else { "only a manager gives a role" }
}
