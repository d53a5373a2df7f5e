import test_tabs { css }
import server/scenarios { TestClient, anonymous, kill, start, wait }
import ./account { joined, signed_in }
import ./helpers {
  Crew, act_by_form, add_remedy, adopting, answer_not_finished, answer_works, change_job,
  dusty_site, glance, is_open, job_for, job_summary, march, question, report_in_place, seen_job,
  set_disabled, set_role, sheet, site_with_job,
}
import ./main { play }
import ./people

// ## Adopting

test "an adoption needs a date, and someone who can take the job" with scenarios, test_tabs {
  play(() => {
    (crew, _) = dusty_site()
    office = crew.olga.open_tab("/hazards/1")
    office.click("Adopt: Wet saw")
    office.type(question(:substitute), "None is sold")
    office.type("Due date", "2027-03-05")
    office.click("Adopt")
    expect office.count(css(".field-error")) == 1 and office.is_focused("Who's responsible?")
    expect is_open(crew.ann, 1) and office.value(question(:substitute)) == "None is sold"

    office.type("Who's responsible?", "Wes (Worker)")
    office.type("Due date", "")
    office.click("Adopt")
    expect office.count(css(".field-error")) == 1 and office.is_focused("Due date")
    expect is_open(crew.ann, 1) and office.value(question(:substitute)) == "None is sold"

    office.type("Due date", "2027-03-05")
    set_disabled("wes", true)
    wait(each(0s, 15s))
    office.click("Adopt")
    expect office.texts(css(".field-error"))
      == ["That person is disabled or off the crew. Choose someone else."]
    expect is_open(crew.ann, 1) and office.value(question(:substitute)) == "None is sold"

    set_disabled("wes", false)
    wait(15s)
    office.click("Adopt")
    expect office.texts(css(".history p"))[..2]
      == ["Olga adopted remedy 2, “Wet saw”", "A job for Wes, due Mar 5, 2027"]
  })
}

test "a job can go to anyone on the crew who isn't disabled, and only officers get that list"
    with scenarios {
  play(() => {
    ((crew, pat), manager, newcomer) = (dusty_site(), signed_in("admin"), joined("mal"))
    manager.send(Server.people.invite("di", "di@example.com", :worker))
    set_disabled("cy", true)
    expect pat.send(Server.jobs.candidates()).map(it => "{it.name} {it.role.name}") == [
      "Ann leader", "Bo leader", "di worker", "Max manager", "Olga officer", "Pat officer",
      "Wes worker",
    ]
    for other in [crew.wes, crew.ann, manager, newcomer] {
      expect other.send(Server.jobs.candidates()) fails e and e.kind is :forbidden
    }

    expect anonymous().send(Server.jobs.candidates()) fails e and e.kind is :signed_out
    for job in [job_for("cy"), job_for("mal"), Assignment { person_id: "", due: march(5) }] {
      expect pat.send(adopting(pat, 1, 2, assignment: job)) fails e
        and e.message.contains("Choose someone else")
    }

    wait(72h)  // The date may be past.
    pat.send(adopting(pat, 1, 2, assignment: job_for(each("di", "admin", "pat"), day: 1)))
  })
}

// ## Reporting and checking

fn buttons(people: [TestClient]) -> List<Text> {
  people.map(it => glance(it, "/hazards/1", ".moves button"))
}

test "a job is reported, sent back, reported again and found to work" with scenarios, test_tabs {
  play(() => {
    (crew, pat) = site_with_job()
    people = [crew.wes, crew.ann, crew.olga, pat]
    (to_change, to_check) =
      ("Change person or date, It has failed", "Not finished, Works, It has failed")
    expect buttons(people) == ["Report it in place", "", to_change, to_change]
    expect report_in_place(crew.ann) fails e and e.kind is :forbidden
    expect answer_works(crew.olga) fails e and e.message.contains("still to do")

    act_by_form(crew.wes.open_tab("/hazards/1"), "Report it in place", "Saw delivered")
    expect buttons(people) == ["", "", to_check, to_check]
    expect answer_works(crew.ann) fails e and e.kind is :forbidden
    office = crew.olga.open_tab("/hazards/1")
    expect job_summary(office) == ["To check", "Wes, due Mar 5, 2027"]
    act_by_form(office, "Not finished", "No water supply")
    expect job_summary(office) == ["To do", "Wes, due Mar 5, 2027"]

    wait(2m)
    report_in_place(crew.wes, words: "Hose connected")
    office.reload()
    act_by_form(office, "Works", "No dust while cutting")
    kill()
    start([])
    tab = crew.cy.open_tab("/hazards/1")
    expect job_summary(tab) == ["Working", "Wes, due Mar 5, 2027"]
    expect tab.texts(css(".history :is(p, small)"))[..12] == [
      "Olga answered Works", "No dust while cutting", "Mar 1, 2027, 9:02 AM",
      "Wes reported the remedy in place", "Hose connected", "Mar 1, 2027, 9:02 AM",
      "Olga answered Not finished", "No water supply", "Mar 1, 2027, 9:00 AM",
      "Wes reported the remedy in place", "Saw delivered", "Mar 1, 2027, 9:00 AM",
    ]
    expect tab.texts(css(".job li p")) == [
      "Wes reported the remedy in place: Saw delivered",
      "Olga answered Not finished: No water supply",
      "Wes reported the remedy in place: Hose connected",
      "Olga answered Works: No dust while cutting",
    ]
    expect add_remedy(crew.wes, 1, :remove, "Cut off site") fails e and e.message.contains("closed")
  })
}

test "nobody can answer Works to their own report" with scenarios {
  play(() => {
    login = each("olga", "wes")
    (_, pat) = site_with_job(login: login)
    report_in_place(signed_in(login))
    set_role("wes", :officer)
    expect not sheet(signed_in(login)).moves.has(:works)
    expect answer_works(signed_in(login)) fails e and e.message.contains("Another officer")
    answer_works(pat)
    expect sheet(pat).stage is :working
  })
}

test "an answer to an earlier report is refused, and keeps what was typed"
    with scenarios, test_tabs {
  play(() => {
    (crew, pat) = site_with_job()
    report_in_place(crew.wes)
    (tab, old_screen) = (pat.open_tab("/hazards/1"), seen_job(pat))
    is_typing = each(true, false)
    if is_typing { tab.click("Works") }
    answer_not_finished(crew.olga)
    wait(each(0s, 15s))
    report_in_place(crew.wes, words: "Hose connected")
    wait(each(0s, 15s))
    expect pat.send(Server.jobs.works(old_screen, "No dust")) fails e
      and e.message.contains("Someone has acted on this job")

    if not is_typing { tab.click("Works") }
    tab.type("What did you check?", "No dust")
    tab.click("Answer Works")
    expect tab.count(css(".form-error")) == 1 and sheet(pat).stage is :to_check
    expect tab.value("What did you check?") == "No dust"
    expect tab.texts(css(".latest p")) == ["Wes reported the remedy in place: Hose connected"]
    tab.click("Answer Works")
    expect sheet(pat).stage is :working
  })
}

test "an act's words have the limits of a no's reason" with scenarios, test_tabs {
  play(() => {
    (crew, _) = site_with_job()
    (tab, longest) = (crew.wes.open_tab("/hazards/1"), "é".repeat(500))
    tab.click("Report it in place")
    for words in ["", "-", "\u{3164}", "{longest}."] {
      tab.type("What was done?", words)
      tab.click("Send report")
      expect tab.count(css(".field-error")) == 1 and tab.value("What was done?") == words
    }

    tab.type("What was done?", longest)
    tab.click("Send report")
    expect sheet(crew.wes).notes.map(it => it.words) == [longest]
  })
}

test "blank words get their own message, and a blank person or date is required"
    with scenarios, test_tabs {
  play(() => {
    tab = site_with_job().1.open_tab("/hazards/1")
    tab.click("Change person or date")
    tab.type("Who's responsible?", "Choose someone")
    tab.type("Due date", "")
    tab.click("Save change")
    expect tab.texts(css(".field-error"))
      == ["This is required.", "This is required.", "Put this in words, in up to 500 characters."]
  })
}

// ## Changing the person or the date

test "an officer moves the date, with a reason, and the history shows both dates"
    with scenarios, test_tabs {
  play(() => {
    (crew, _) = site_with_job()
    if each(true, false) { set_disabled("wes", true) }
    office = crew.olga.open_tab("/hazards/1")
    act_by_form(office, "Change person or date", "No change")
    expect office.texts(css(".form-error")) == ["Change the person or the date."]
    office.type("Due date", "2027-03-12")
    office.type("Why is it being changed?", "-")
    office.click("Save change")
    expect office.count(css(".field-error")) == 1 and sheet(crew.cy).duty?.due == march(5)

    office.type("Why is it being changed?", "The supplier is late")
    office.click("Save change")
    expect office.texts(css(".job .duty")) == ["Wes, due Mar 12, 2027"]
    expect office.texts(css(".history p"))[..2] == [
      "Olga changed the job from Wes, due Mar 5, 2027, to Wes, due Mar 12, 2027",
      "The supplier is late",
    ]
  })
}

test "only the person who has the job now can report it, and their report stands if they leave"
    with scenarios, test_tabs {
  play(() => {
    (crew, _) = site_with_job()
    set_disabled("wes", true)
    office = crew.olga.open_tab("/hazards/1")
    office.click("Change person or date")
    office.type("Who's responsible?", "Bo (Crew leader)")
    office.type("Why is it being changed?", "Wes has left")
    office.click("Save change")
    expect job_summary(office) == ["To do", "Bo, due Mar 5, 2027"]

    set_disabled("wes", false)
    expect report_in_place(signed_in("wes")) fails e and e.kind is :forbidden
    report_in_place(crew.bo)
    set_disabled("bo", true)
    expect sheet(crew.olga).stage is :to_check
    answer_works(crew.olga)
  })
}

test "only an officer changes a job, while it's to do, and to someone who can take it"
    with scenarios {
  play(() => {
    (crew, pat) = site_with_job()
    other = each(crew.wes, crew.ann, signed_in("admin"))
    expect change_job(other, job_for("bo")) fails e and e.kind is :forbidden
    set_role("cy", :waiting)
    expect change_job(pat, job_for("cy")) fails e and e.message.contains("Choose someone else")

    change_job(pat, job_for("bo", day: 8))
    report_in_place(crew.bo)
    expect change_job(pat, job_for("ann")) fails e and e.message.contains("waiting to be checked")
    answer_not_finished(pat)
    change_job(pat, job_for("ann"))
    expect sheet(pat).notes.last()?.deed is some(:reassigned(from, to))
      and (from.name, from.due, to.name, to.due) == ("Bo", march(8), "Ann", march(5))
  })
}

test "a change of date that's overtaken doesn't undo the other officer's change of person"
    with scenarios, test_tabs {
  play(() => {
    (crew, pat) = site_with_job()
    office = crew.olga.open_tab("/hazards/1")
    office.click("Change person or date")
    office.type("Due date", "2027-03-12")
    office.type("Why is it being changed?", "The supplier is late")
    change_job(pat, job_for("bo"))
    wait(each(0s, 15s))
    office.click("Save change")
    expect office.count(css(".form-error")) == 1 and sheet(pat).notes.size == 1
    office.click("Save change")
    expect job_summary(office) == ["To do", "Bo, due Mar 12, 2027"]
  })
}
