// A remedy that has failed, and the hazard that follows it up.
import calls { Seen }
import sim
import tasks
import test_tabs { BrowserTab, css }
import server/scenarios { wait }
import ./account { signed_in }
import ./hazards
import ./helpers {
  on_board, act_by_form, add_remedy, adopting, answer_not_finished, answer_works, answers_for, cast,
  change_job, dusty_site, fail_remedy, glance, hazard, is_open, job_for, job_summary,
  report_in_place, seen_job, set_role, sheet, site_with_job, slurry,
}
import ./jobs
import ./main { play }
import ./remedies { Subject }
import ./report

test "a failure posts a follow-up with every proposal and no votes, and each links to the other"
    with scenarios, test_tabs {
  play(() => {
    (crew, pat) = site_with_job()
    acts = each(0..3)
    if acts >= 1 { report_in_place(crew.wes) }
    if acts >= 2 { answer_works(crew.olga) }
    for other in [crew.ann, crew.wes, signed_in("admin")] {
      expect fail_remedy(other) fails e and e.kind is :forbidden
    }

    decided = crew.cy.send(Server.report.of_hazard(1))
    wait(2m)
    tab = pat.open_tab("/hazards/1")
    act_by_form(tab, "It has failed", slurry)
    expect job_summary(tab) == ["Failed", "Wes, due Mar 5, 2027"] and tab.count(css(".moves")) == 0
    expect tab.texts(css(".history p"))[..2] == ["Pat declared that the remedy has failed", slurry]
    expect crew.cy.send(Server.report.of_hazard(1)) == decided
    expect glance(crew.wes, "/", ".job") == "" and on_board(crew.wes) == [2]

    tab.click("hazard 2")
    expect crew.cy.send(Server.report.of_hazard(2)).details == decided.details
    expect tab.texts(css("h1, .byline small")) == ["Dust", "Posted by Pat · Mar 1, 2027, 9:02 AM"]
    expect ["remove", "guard", "protection"].map(it => tab.texts(css(".step-{it} .top :is(h3, b)")))
      == [["Precut blocks", "Remedy 1"], ["Wet saw", "Remedy 2"], ["Masks", "Remedy 3"]]
    expect tab.texts(css(".remedy .tally small"))
      == List.filled(3, Text("0 yes, 0 no · 2 of 3 decides"))
    expect crew.cy.send(Server.report.of_hazard(2)).remedies.all(it => it.author == "Pat")

    subject = Seen.of(Subject { number: 2, details: hazard("Dust") })
    expect not tab.is_visible("Withdraw")
    expect pat.send(Server.hazards.withdraw(subject, "Gone")) fails e
      and e.message.contains("can't be")
    tab.click("hazard 1")
    expect tab.address() == "/hazards/1"
  })
}

fn past_of(tab: BrowserTab, remedy: Int) -> List<Text> {
  tab.texts(css("#remedy-{remedy} .last-time :is(p, small, li)"))
}

test "a copy shows who first proposed it, and the votes that counted, apart from its new ones"
    with scenarios, test_tabs {
  play(() => {
    (crew, pat) = dusty_site()
    cast(crew.ann, 1, 3, :unworkable("They fog up"))
    cast(crew.cy, 1, 3, :unworkable("They itch"))
    set_role("cy", :worker)
    crew.adopt(2)
    set_role("bo", :worker)
    set_role("cy", :leader)
    _ = fail_remedy(pat)
    cast(crew.cy, 2, 1, :workable)
    _ = add_remedy(crew.bo, 2, :substitute, "Softer blocks")

    tab = crew.wes.open_tab("/hazards/2")
    votes = "The votes on hazard 1, which don't count here"
    expect tab.has_text(css("#remedy-1 .top"), "First proposed by Wes · Copied by Pat")
    expect past_of(tab, 1) == [votes, "Ann: Six week lead time", "Bo: Six week lead time"]
    expect tab.texts(css("#remedy-1 > .votes li")) == ["Yes from Cy", "Not voted: Ann"]
    expect past_of(tab, 2) == ["Failed on hazard 1. Pat: {slurry}", votes, "Yes from Ann and Bo"]
    expect tab.has_text(css("#remedy-3 .top"), "First proposed by Ann")
    expect past_of(tab, 3) == [votes, "Yes from Bo", "Ann: They fog up"]
    expect tab.has_text(css("#remedy-4 .top"), "· Proposed by Bo") and past_of(tab, 4).is_empty()
  })
}

test "only the leaders rule the failed remedy out, and the next one can fail in turn"
    with scenarios, test_tabs {
  play(() => {
    (crew, pat) = site_with_job()
    expect fail_remedy(pat) == 2
    crew.approve(3, on: 2)
    crew.vote(1, :unworkable("Still six weeks"), on: 2)
    answers = answers_for([:substitute, :procedure])
    expect crew.olga.send(adopting(crew.olga, 2, 3, answers: answers)) fails e
      and e.message.contains("still standing: “Wet saw”")
    crew.vote(2, :unworkable("It has failed"), on: 2)
    crew.olga.send(adopting(crew.olga, 2, 3, answers: answers))
    expect sheet(pat).stage is :failed and sheet(pat, number: 2).stage is :to_do

    expect fail_remedy(crew.olga, number: 2, words: "They fog up") == 3
    expect pat.send(Server.report.of_hazard(3)).remedies.map(it => it.text)
      == ["Precut blocks", "Wet saw", "Masks"]

    tab = crew.cy.open_tab("/hazards/3")
    expect tab.has_text(css("#remedy-1 .top"), "First proposed by Wes · Copied by Olga")
    votes = "The votes on hazard 2, which don't count here"
    expect past_of(tab, 1)
      == [votes, "Ann: Still six weeks", "Bo: Still six weeks", "Not voted: Cy"]
    expect tab.texts(css("#remedy-2 .failure")) == ["Failed on hazard 1. Pat: {slurry}"]
    expect past_of(tab, 3)
      == ["Failed on hazard 2. Olga: They fog up", votes, "Yes from Ann and Bo", "Not voted: Cy"]
  })
}

test "of two officers who declare a failure at once, one is refused, and the job has ended" (
  _: sim.Seed,
) with scenarios {
  play(() => {
    (crew, pat) = site_with_job()
    report_in_place(crew.wes)
    (officers, call) = ([crew.olga, pat], Server.jobs.declare_failed(seen_job(pat), slurry))
    replies = simulate(only: [], () => tasks.map_index(2, i => officers[i].post_call(call)))
    expect replies.map(it => it.status()).sorted() == [200, 400] and on_board(pat) == [2]

    ended = "This remedy has been declared failed, so its job has ended."
    expect report_in_place(crew.wes) fails e and e.message == ended
    expect answer_works(pat) fails e and e.message == ended
    expect answer_not_finished(pat) fails e and e.message == ended
    expect change_job(pat, job_for("wes", day: 12)) fails e and e.message == ended
    expect fail_remedy(pat) fails e and e.message == ended
  })
}

test "a failure from an old screen saves nothing, and keeps what was typed"
    with scenarios, test_tabs {
  play(() => {
    (crew, pat) = site_with_job()
    tab = pat.open_tab("/hazards/1")
    tab.click("It has failed")
    tab.type("Why has it failed?", slurry)
    tab.set_network(:late_request(2s))
    tab.click("Declare it failed")
    is_overtaken_by_failure = each(true, false)
    if is_overtaken_by_failure { _ = fail_remedy(crew.olga) } else { report_in_place(crew.wes) }
    wait(15s)
    expect tab.count(css(".form-error")) == 1 and tab.value("Why has it failed?") == slurry
    expect is_open(pat, 2) == is_overtaken_by_failure and not is_open(pat, 3)
    expect sheet(pat).notes.size == 1
  })
}

test "a failure has its one whole follow-up, even if the server crashes as it's declared"
    with scenarios {
  play(() => {
    (_, pat) = site_with_job()
    (same_call, failure) =
      (pat.with_header("idempotency-key", "k1"), Server.jobs.declare_failed(seen_job(pat), slurry))
    _ = simulate(() => same_call.post_call(failure))
    expect same_call.send(failure) == 2 and on_board(pat) == [2]
    expect pat.send(Server.report.of_hazard(2)).remedies.size == 3 and sheet(pat).notes.size == 1
  })
}
