import test_tabs { css }
import server/scenarios { TestClient, anonymous, wait }
import ./account { joined, signed_in }
import ./helpers { Crew, add_remedy, adopting, cast, crew_with_hazard, is_open, job_for, march }
import ./main { play }
import ./people { invited, seen_account }
import ./reasons { question }

// Hazard 1 is ready for remedy 2 to be adopted. Returns the crew, and Pat, a second officer.
pub fn dusty_site() -> (Crew, TestClient) {
  crew = crew_with_hazard()
  precut = add_remedy(crew.wes, 1, :remove, "Precut blocks")
  for leader in [crew.ann, crew.bo] { cast(leader, 1, precut, :unworkable("Six week lead time")) }
  crew.approve(add_remedy(crew.wes, 1, :guard, "Wet saw"))
  crew.approve(add_remedy(crew.ann, 1, :protection, "Masks"))
  (crew, invited("Pat", :officer).0)
}

pub fn set_disabled(login: Str, is_disabled: Bool) {
  manager = signed_in("admin")
  manager.send(Server.people.set_disabled(seen_account(manager, login), is_disabled))
}

pub fn set_role(login: Str, role: Role) {
  manager = signed_in("admin")
  manager.send(Server.people.set_role(seen_account(manager, login), role))
}

// ## Adopting

test "an adoption needs a date, and someone who can take the job" with scenarios, test_tabs {
  play(() => {
    (crew, _) = dusty_site()
    office = crew.olga.open_tab("/hazards/1")
    office.click("Adopt: Wet saw")
    office.type(question(:substitute), "None is sold")
    office.type("Due date", "2027-03-05")
    office.click("Adopt")
    expect office.count(css(".field-error")) == 1 and office.is_focused("Who's responsible?")
    expect is_open(crew.ann, 1) and office.value(question(:substitute)) == "None is sold"

    office.type("Who's responsible?", "Wes (Worker)")
    office.type("Due date", "")
    office.click("Adopt")
    expect office.count(css(".field-error")) == 1 and office.is_focused("Due date")
    expect is_open(crew.ann, 1) and office.value(question(:substitute)) == "None is sold"

    office.type("Due date", "2027-03-05")
    set_disabled("wes", true)
    wait(each(0s, 15s))
    office.click("Adopt")
    expect office.texts(css(".field-error"))
      == ["That person is disabled or off the crew. Choose someone else."]
    expect is_open(crew.ann, 1) and office.value(question(:substitute)) == "None is sold"

    set_disabled("wes", false)
    wait(15s)
    office.click("Adopt")
    expect office.texts(css(".history p"))[..2]
      == ["Olga adopted remedy 2, “Wet saw”", "A job for Wes, due Mar 5, 2027"]
  })
}

test "a job can go to anyone on the crew who isn't disabled, and only officers get that list"
    with scenarios {
  play(() => {
    ((crew, pat), manager, newcomer) = (dusty_site(), signed_in("admin"), joined("mal"))
    manager.send(Server.people.invite("di", "di@example.com", :worker))
    set_disabled("cy", true)
    expect pat.send(Server.jobs.candidates()).map(it => "{it.name} {it.role.name}") == [
      "Ann leader", "Bo leader", "di worker", "Max manager", "Olga officer", "Pat officer",
      "Wes worker",
    ]
    for other in [crew.wes, crew.ann, manager, newcomer] {
      expect other.send(Server.jobs.candidates()) fails e and e.kind is :forbidden
    }

    expect anonymous().send(Server.jobs.candidates()) fails e and e.kind is :signed_out
    for job in [job_for("cy"), job_for("mal"), Assignment { person_id: "", due: march(5) }] {
      expect pat.send(adopting(pat, 1, 2, assignment: job)) fails e
        and e.message.contains("Choose someone else")
    }

    wait(72h)  // The date may be past.
    pat.send(adopting(pat, 1, 2, assignment: job_for(each("di", "admin", "pat"), day: 1)))
  })
}
