import calls { Seen }
import test_tabs { css }
import server/scenarios { TestClient, anonymous, becomes_true, checkpoint, wait }
import ./account { joined, mailed_code, signed_in }
import ./leaders
import ./main { play }
import ./people
import ./reset

// Returns someone whom the manager has invited, and their account's id. Their address is made from
// their first name.
pub fn invited(name: Str, role: Role = :worker) -> (TestClient, Text) {
  (manager, since, login) = (signed_in("admin"), checkpoint(), name.cut(' ').0.lower_ascii())
  manager.send(Server.people.invite(name, "{login}@example.com", role))
  anonymous().send(Server.reset.set_password(mailed_code(login, since), "a-password"))
  (signed_in(login), seen_account(manager, login).value.id)
}

// Someone's account, as the manager's page would send it now.
pub fn seen_account(manager: TestClient, login: Str) -> Seen<Account> {
  everyone = manager.send(Server.people.list())
  person = everyone.first_where(it => it.email == "{login}@example.com") else panic("not listed")
  Seen.of(Account { id: person.id, role: person.role, is_disabled: person.is_disabled })
}

test "a manager invites an officer, makes them a worker, and disables them"
    with scenarios, test_tabs {
  play(() => {
    (office, since) = (signed_in("admin").open_tab("/people"), checkpoint())
    office.click("Invite someone")
    office.type("Their name", "ann")
    office.type("Their email", "ann@example.com")
    office.type("Their role", "officer")
    office.click("Invite")
    anonymous().send(Server.reset.set_password(mailed_code("ann", since), "a-password"))

    ann = signed_in("ann")
    expect ann.send(Server.account.me()).role is :officer
    office.click("Change ann@example.com")
    office.click("Worker")
    expect ann.send(Server.account.me()).role is :worker
    office.click("Change ann@example.com")
    office.click("Disable")
    expect ann.send(Server.account.me()) fails e and e.kind is :signed_out
  })
}

test "a newcomer waits, and sees the hazards once a manager lets them in"
    with scenarios, test_tabs {
  play(() => {
    tab = joined("ann").open_tab("/")
    expect tab.is_visible("You've joined. A site manager now has to let you in.")
    _ = invited("olga", :officer)
    office = signed_in("admin").open_tab("/")
    expect office.texts(css(".alert span"))
      == ["The site needs crew leaders, to vote on remedies.", "1 person is waiting to be let in."]
    office.click("People")
    office.click("Let in ann@example.com")
    expect not office.is_visible("Let in ann@example.com")
    expect becomes_true(30s, () => tab.is_visible("No hazard is waiting for a remedy."))
  })
}

test "the list shows each person's role, and a disabled newcomer isn't offered"
    with scenarios, test_tabs {
  play(() => {
    (manager, _, _) = (signed_in("admin"), joined("mal"), invited("Olga", :officer))
    manager.send(Server.people.set_disabled(seen_account(manager, "mal"), true))
    manager.send(Server.people.invite("Ann", "ann@example.com", :leader))
    office = manager.open_tab("/people")
    expect office.texts(css("tbody tr > :nth-child(3)"))
      == ["Crew leader Invited", "Waiting to be let in Disabled", "Site manager", "Safety officer"]
    expect not office.is_visible("Let in mal@example.com")
      and not office.is_visible("Change admin@example.com")
  })
}

test "letting someone in from an old screen doesn't take away their role" with scenarios {
  play(() => {
    (ann, id) = invited("ann", :leader)
    signed_in("admin").send(Server.people.let_in(id))
    expect ann.send(Server.account.me()).role is :leader
  })
}

test "a manager is asked before they change the leaders" with scenarios, test_tabs {
  play(() => {
    _ = invited("ann", :leader)
    office = signed_in("admin").open_tab("/people")
    change = each("Worker", "Disable")
    for (answer, leaders_left) in [("Cancel", 1), ("Change the leaders", 0)] {
      office.click("Change ann@example.com")
      office.click(change)
      office.click(answer)
      expect signed_in("admin").send(Server.leaders.roster()).leaders.size == leaders_left
    }
  })
}

test "a late change of role doesn't take away a vote that was given meanwhile"
    with scenarios, test_tabs {
  play(() => {
    (manager, _) = (signed_in("admin"), invited("ann", :worker))
    office = manager.open_tab("/people")
    office.click("Change ann@example.com")
    office.set_network(:late_request(5s))
    office.click("Safety officer")
    manager.send(Server.people.set_role(seen_account(manager, "ann"), :leader))
    wait(30s)
    expect manager.send(Server.leaders.roster()).leaders.size == 1
  })
}

// Di is invited, so that the menu offers to withdraw that too.
test "what a manager picks from the menu only changes the account as they saw it"
    with scenarios, test_tabs {
  play(() => {
    (manager, shown) = (signed_in("admin"), each(Role.worker, :leader))
    manager.send(Server.people.invite("Di", "di@example.com", shown))
    (di, office) = (seen_account(manager, "di"), manager.open_tab("/people"))
    office.click("Change di@example.com")
    office.set_network(:late_request(5s))
    office.click(each("Safety officer", "Disable", "Withdraw invitation"))
    if shown is :leader { office.click("Change the leaders") }

    match each(0..3) {
      0 => manager.send(
        Server.people.set_role(di, if shown is :leader { :worker } else { :leader })
      )
      1 => manager.send(Server.people.set_role(di, :manager))
      else => manager.send(Server.people.set_disabled(di, true))
    }

    meanwhile = manager.send(Server.people.list())
    wait(30s)
    expect manager.send(Server.people.list()) == meanwhile
    expect office.screen().contains("That account has changed since you looked.")
  })
}

test "sending a leader a new link doesn't take away their vote" with scenarios, test_tabs {
  play(() => {
    manager = signed_in("admin")
    manager.send(Server.people.invite("Di", "di@example.com", :leader))
    office = manager.open_tab("/people")
    office.click("Invite someone")
    office.type("Their name", "Di")
    office.type("Their email", "di@example.com")
    office.click("Invite")  // The form starts with the role of a worker.
    expect manager.send(Server.leaders.roster()).leaders.size == 1
    expect office.has_text(css("dialog"), "That address was invited with the role Crew leader.")

    office.type("Their role", "leader")
    office.click("Invite")
    expect office.is_visible("The invitation is on its way.")
  })
}

test "only a manager can invite, give a role or disable anyone" with scenarios {
  play(() => {
    (ann, _) = invited("ann", each(Role.waiting, :worker, :leader, :officer))
    _ = invited("bo")
    expect ann.send(Server.people.list()) fails e and e.kind is :forbidden
    inviting = Server.people.invite("cy", "cy@example.com", :worker)
    expect ann.send(inviting) fails e and e.kind is :forbidden
    for login in ["ann", "bo"] {
      seen = seen_account(signed_in("admin"), login)
      expect ann.send(Server.people.let_in(seen.value.id)) fails e and e.kind is :forbidden
      expect ann.send(Server.people.set_role(seen, :leader)) fails e and e.kind is :forbidden
      expect ann.send(Server.people.set_disabled(seen, true)) fails e and e.kind is :forbidden
    }
  })
}

test "a manager can disable another, even the first, but not themselves" with scenarios {
  play(() => {
    ((ann, _), first) = (invited("ann", :manager), signed_in("admin"))
    ann.send(Server.people.set_disabled(seen_account(ann, "admin"), true))
    expect first.send(Server.people.list()) fails e and e.kind is :signed_out
    expect ann.send(Server.people.set_disabled(seen_account(ann, "ann"), true)) fails e
      and e.kind is :forbidden
  })
}
