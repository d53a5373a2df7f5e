import test_tabs { css }
import server/scenarios { TestClient }
import ../share/roles { Role }
import ./account { signed_in }
import ./helpers { cast, crew_ready_to_adopt }
import ./main { play }
import ./people { invited, seen_account }
import ./report

fn leader_names(client: TestClient) -> List<Text> {
  client.send(Server.leaders.roster()).leaders.map(leader => leader.name)
}

type Change = set_role(Role) | set_disabled(Bool)

test "someone has a vote just while their account is an enabled leader's" with scenarios {
  play(() => {
    (manager, _) = (signed_in("admin"), invited("ann", :leader))
    for (change, has_vote) in [
      (Change.set_disabled(true), false),
      (Change.set_role(:worker), false),
      (Change.set_role(:leader), false),
      (Change.set_disabled(false), true),
      (Change.set_role(:officer), false),
      (Change.set_role(:leader), true),
    ] {
      ann = seen_account(manager, "ann")
      match change {
        :set_role(role) => manager.send(Server.people.set_role(ann, role))
        :set_disabled(is_disabled) => manager.send(Server.people.set_disabled(ann, is_disabled))
      }

      expect leader_names(manager).has("ann") == has_vote
    }
  })
}

test "an invited leader counts until the invitation is changed or withdrawn" with scenarios {
  play(() => {
    manager = signed_in("admin")
    for name in ["bo", "ann"] {
      manager.send(Server.people.invite(name, "{name}@example.com", :leader))
    }

    expect leader_names(manager) == ["ann", "bo"]
    manager.send(Server.people.set_role(seen_account(manager, "bo"), :worker))
    manager.send(Server.people.withdraw(seen_account(manager, "ann")))
    expect leader_names(manager).is_empty()
    expect manager.send(Server.leaders.roster()).changes[0].name == "ann"
  })
}

test "inviting someone again doesn't change who a decision or the roster names" with scenarios {
  play(() => {
    (crew, manager) = (crew_ready_to_adopt(), signed_in("admin"))
    manager.send(Server.people.invite("Di", "di@example.com", :leader))
    cast(crew.cy, 1, 1, :workable)
    crew.adopt(1)

    renaming = manager.post_call(Server.people.invite("Wes", "di@example.com", :leader))
    ballots = crew.wes.send(Server.report.of_hazard(1)).remedies[0].ballots
    expect ballots.map(ballot => ballot.name) == ["Ann", "Bo", "Cy", "Di"]
    expect crew.wes.send(Server.leaders.roster()).changes[0].name == "Di"
    expect renaming.contains("That address was invited as Di.")

    // They can still be sent a new link, and a misspelt name can be put right.
    manager.send(Server.people.invite("Di", "di@example.com", :leader))
    manager.send(Server.people.withdraw(seen_account(manager, "di")))
    manager.send(Server.people.invite("Dee", "di@example.com", :leader))
    expect leader_names(manager) == ["Ann", "Bo", "Cy", "Dee"]
  })
}

test "a worker sees the leaders, the majority and each change" with scenarios, test_tabs {
  play(() => {
    tab = invited("wes").0.open_tab("/leaders")
    expect tab.is_visible("Nothing can be decided until a site manager names the crew leaders.")
    for name in ["di", "Cy", "bo", "Ed", "ann"] { _ = invited(name, :leader) }
    manager = signed_in("admin")
    manager.send(Server.people.set_role(seen_account(manager, "ed"), :worker))
    tab.reload()
    expect tab.texts(css(".leaders b")) == ["ann", "bo", "Cy", "di"]
    expect tab.is_visible("It takes 3 of 4 to find a remedy workable, or to reject it.")
    changes = tab.texts(css(".changes span"))
    expect changes.size == 6
    expect changes[..2] == ["Ed stopped being a crew leader", "ann became a crew leader"]
    expect tab.texts(css(".changes small"))[0] == "By Max · Mar 1, 2027, 9:00 AM"
  })
}
