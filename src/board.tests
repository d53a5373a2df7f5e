import test_tabs { css, open_blank_tab }
import server/scenarios { TestClient, kill, start, wait }
import ../share/risk { Risk }
import ./account { sign_in_by_form, signed_in }
import ./hazards
import ./helpers {
  Crew, add_remedy, adopting, answer_not_finished, answer_works, cast, change_job,
  crew_ready_to_adopt, crew_with_hazard, dusty_site, glance, hazard, job_for, job_summary, new_crew,
  report_in_place, set_disabled, set_role, site_with_job, type_assignment, type_reasons,
}
import ./main { play }
import ./people { seen_account }
import ./records { Title }
import ./state { each_sample, when_flooded }

test "the board has the open hazards, worst first and then oldest" with scenarios, test_tabs {
  play(() => {
    crew = crew_ready_to_adopt()
    for details in [
      hazard("Noise", :low), hazard("Edge"), hazard("Trucks", :medium), hazard("Cable"),
    ] {
      _ = crew.olga.send(Server.hazards.post(details))
    }

    crew.adopt(1)
    expect crew.wes.open_tab("/").texts(css(".card:not(.job) h3"))
      == ["Edge", "Cable", "Trucks", "Noise"]
  })
}

test "a card shows each step, the front-runner and whom it's waiting for"
    with scenarios, test_tabs {
  play(() => {
    crew = crew_with_hazard()
    tab = crew.wes.open_tab("/")
    expect tab.is_visible("No remedies yet. Propose the first.")
    crew.reject(add_remedy(crew.wes, 1, :remove, "Precut"))
    tab.reload()
    expect tab.is_visible("Every remedy so far has been rejected. Propose another.")

    crew.approve(add_remedy(crew.wes, 1, :protection, "Masks"))
    crew.reject(add_remedy(crew.wes, 1, :guard, "Tent"))
    cast(crew.ann, 1, add_remedy(crew.wes, 1, :guard, "Screens"), :workable)
    tab.reload()
    expect tab.texts(css(".front p, .front small")) == [
      "Strongest standing · Guard it",
      "Screens",
      "1 yes, 0 no · 2 of 3 decides",
      "Waiting for Bo and Cy",
    ]
    expect tab.texts(css(".small-ladder span")) == ["", "2", "3", "4", "5"]
    expect tab.texts(css(".is-standing")) == ["3", "5"] and tab.texts(css(".is-front")) == ["3"]
  })
}

test "each person is asked for just what they can usefully do" with scenarios, test_tabs {
  play(() => {
    crew = crew_ready_to_adopt()
    people = [crew.olga, crew.ann, crew.cy, crew.wes]
    expect errands(people) == ["Review and adopt", "", "", ""]

    screens = add_remedy(crew.wes, 1, :guard, "Screens")
    cast(crew.ann, 1, add_remedy(crew.wes, 1, :procedure, "Cut at dawn"), :workable)
    expect errands(people) == ["", "Vote on 1 remedy", "Vote on 2 remedies", ""]

    crew.approve(screens)
    expect errands(people) == ["Review and adopt", "", "", ""]
  })
}

fn errands(people: [TestClient]) -> List<Text> {
  people.map(person => person.open_tab("/").texts(css(".mine .errand")).join(""))
}

test "a hazard that's flooded with proposals doesn't take the board down" {
  owed = when_flooded([(Step.remove, ""), (Step.protection, "")], (db, viewer) => {
    if summarize(db, viewer, 1).errand is some(:vote(count)) { count } else { 0 }
  })

  expect owed == 10_000
}

test "a card's work grows only with the proposals, whatever their steps and votes" {
  steps = when_flooded([each_sample(), each_sample()], (db, viewer) => {
    summarize(db, viewer, 1).steps.size
  })

  expect steps == 5
}

// ## Jobs

test "everyone's board has a job until it works, and it waits for whoever must act"
    with scenarios, test_tabs {
  play(() => {
    (crew, pat) = dusty_site()
    office = crew.olga.open_tab("/hazards/1")
    office.click("Adopt: Wet saw")
    type_reasons(office, [:substitute])
    type_assignment(office)
    office.type("Instructions for the crew (optional)", "Hire one for now")
    office.click("Adopt")
    people = [crew.wes, crew.ann, crew.olga, pat, signed_in("admin")]
    for person in people {
      expect glance(person, "/", ".job :is(h3, .front > .typed, .summary span)")
        == "Dust, Wet saw, Hire one for now, To do, Wes, due Mar 5, 2027"
    }

    expect sections(people) == ["Waiting for you"] + List.filled(4, Text("Jobs under way"))
    expect errands(people) == ["Do it, and report it in place", "", "", "", ""]
    report_in_place(crew.wes)
    expect errands(people) == ["", "", "Check that it works", "Check that it works", ""]
    answer_not_finished(crew.olga)
    expect errands(people) == ["Do it, and report it in place", "", "", "", ""]
    report_in_place(crew.wes)
    answer_works(crew.olga)
    expect sections(people) == ["", "", "", "", ""]
  })
}

fn sections(people: [TestClient]) -> List<Text> { people.map(it => glance(it, "/", "main > h2")) }

test "an officer's own report waits for the other officers" with scenarios, test_tabs {
  play(() => {
    (crew, pat) = site_with_job(login: "olga")
    report_in_place(crew.olga)
    expect sections([crew.olga, pat]) == ["Jobs under way", "Waiting for you"]
  })
}

test "a job that's to do needs someone while its person is disabled or off the crew"
    with scenarios, test_tabs {
  play(() => {
    (crew, pat) = site_with_job()
    is_disabled = each(true, false)
    if is_disabled { set_disabled("wes", true) } else { set_role("wes", :waiting) }
    kill()
    start([])
    expect errands([crew.ann, crew.olga, pat])
      == ["", "Name someone to do it", "Name someone to do it"]
    expect glance(crew.ann, "/", ".summary .badge") == "To do, Needs someone"
    expect glance(crew.ann, "/hazards/1", ".summary .badge") == "To do, Needs someone"

    if is_disabled { set_disabled("wes", false) } else { set_role("wes", :worker) }
    expect errands([signed_in("wes"), pat]) == ["Do it, and report it in place", ""]
    expect glance(crew.ann, "/", ".summary .badge") == "To do"

    change_job(pat, job_for("bo"))
    report_in_place(crew.bo)
    set_disabled("bo", true)
    expect glance(crew.ann, "/", ".summary .badge") == "To check"
    answer_not_finished(pat)
    expect glance(crew.ann, "/", ".summary .badge") == "To do, Needs someone"
  })
}

test "a job needs someone once its person's invitation is withdrawn" with scenarios, test_tabs {
  play(() => {
    ((crew, _), manager) = (site_with_job(), signed_in("admin"))
    manager.send(Server.people.invite("Di", "di@example.com", :worker))
    change_job(crew.olga, job_for("di"))
    manager.send(Server.people.withdraw(seen_account(manager, "di")))
    expect glance(crew.ann, "/", ".summary span") == "To do, Needs someone, Di, due Mar 5, 2027"
  })
}

// Posts a hazard, and adopts a remedy for it as a job for Bo.
fn add_job(crew: Crew, title: Title, risk: Risk, day: Int) {
  number = crew.olga.send(Server.hazards.post(hazard(title, risk: risk)))
  remedy = add_remedy(crew.wes, number, :remove, "Do without it")
  crew.approve(remedy, on: number)
  crew.olga.send(adopting(crew.olga, number, remedy, assignment: job_for("bo", day: day)))
}

test "jobs go by due date, then worst risk, then lowest number" with scenarios, test_tabs {
  play(() => {
    crew = new_crew()
    add_job(crew, "Edge", :high, 10)
    add_job(crew, "Noise", :low, 9)
    add_job(crew, "Trucks", :medium, 9)
    add_job(crew, "Cable", :medium, 9)
    add_job(crew, "Mud", :low, 2)
    expect glance(each(crew.cy, crew.bo), "/", ".job h3") == "Mud, Trucks, Cable, Noise, Edge"
  })
}

test "a job that's to do is overdue once its date has ended where the reader is"
    with scenarios, test_tabs {
  play(() => {
    (crew, _) = site_with_job()
    add_job(crew, "Noise", :low, 8)

    // The scene began at 09:00 UTC on 1 March, and this waits until 23:59 on the 5th in that zone.
    (zone, offset) = each(("UTC", 0h), ("Asia/Kolkata", 330m), ("America/Los_Angeles", -8h))
    wait(4 * 24h + 14h + 59m - offset)
    tab = open_blank_tab()
    tab.set_time_zone(zone)
    tab.visit("/")
    sign_in_by_form(tab, "cy", "a-password")
    expect tab.texts(css(".job :is(h3, .summary .badge)")) == ["Dust", "To do", "Noise", "To do"]
    wait(2m)
    expect tab.texts(css(".job :is(h3, .summary .badge)"))
      == ["Dust", "To do", "Overdue", "Noise", "To do"]

    report_in_place(crew.wes)
    wait(15s)
    expect not tab.is_visible("Overdue")
    answer_not_finished(crew.olga)
    tab.visit("/hazards/1")
    expect job_summary(tab) == ["To do", "Overdue", "Wes, due Mar 5, 2027"]
    change_job(crew.olga, job_for("wes", day: 12))
    tab.visit("/")
    expect tab.texts(css(".job :is(h3, .summary .badge)")) == ["Noise", "To do", "Dust", "To do"]
  })
}
