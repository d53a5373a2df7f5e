// These scenes read back what a hazard's screen shows.
import test_tabs { BrowserTab, css }
import server/scenarios { wait }
import ./account { signed_in }
import ./helpers {
  add_remedy, cast, crew_ready_to_adopt, crew_with_hazard, fail_remedy, is_open, site_with_job,
  type_assignment, type_reasons,
}
import ./main { play }
import ./people { invited, seen_account }
import ./state { each_sample, when_flooded }

// The front-runner's words, what it's waiting for, and its count, once the page has caught up.
fn standing(tab: BrowserTab) -> List<Text> {
  wait(15s)
  tab.texts(css(".standing h2, .standing .awaited, .standing .tally small"))
}

test "the screen follows the strongest remedy, and the votes that it needs"
    with scenarios, test_tabs {
  play(() => {
    crew = crew_with_hazard()
    tab = crew.wes.open_tab("/hazards/1")
    expect standing(tab) == ["No remedies yet"]
    masks = add_remedy(crew.wes, 1, :protection, "Masks")
    expect standing(tab) == ["Masks", "Waiting for Ann, Bo, and Cy", "0 yes, 0 no · 2 of 3 decides"]

    crew.approve(masks)
    screens = add_remedy(crew.wes, 1, :guard, "Screens")
    cast(crew.bo, 1, screens, :unworkable("No room"))
    expect standing(tab) == ["Screens", "Waiting for Ann and Cy", "0 yes, 1 no · 2 of 3 decides"]
    expect tab.texts(css(".standing .facts span")) == ["Step 3 · Guard it"]
    expect tab.texts(css(".step-protection .blocked"))
      == ["Can't be adopted while 1 stronger remedy is still standing."]

    crew.reject(screens)
    expect standing(tab)
      == ["Masks", "Ready for the safety officer to adopt", "2 yes, 0 no · 2 of 3 decides"]
    expect tab.texts(css(".remedy .badge")) == ["Rejected", "Workable"]
    expect tab.count(css(".blocked")) == 0 and not tab.is_visible("Adopt: Masks")

    crew.reject(masks)
    expect standing(tab) == ["Every remedy so far has been rejected"]
  })
}

test "a tie is shown as one, and a former leader's vote isn't counted" with scenarios, test_tabs {
  play(() => {
    (crew, (di, _)) = (crew_ready_to_adopt(), invited("Di", :leader))
    for leader in [crew.cy, di] { cast(leader, 1, 1, :unworkable("They fog up")) }
    _ = add_remedy(crew.wes, 1, :protection, "Hoods")
    scarves = add_remedy(crew.wes, 1, :protection, "Scarves")
    crew.reject(scarves)
    cast(crew.cy, 1, scarves, :unworkable("They stop nothing"))
    tab = crew.wes.open_tab("/hazards/1")
    expect standing(tab)
      == ["Masks", "Tied, until a leader changes their vote", "2 yes, 2 no · 3 of 4 decides"]
    expect tab.is_visible("1 other standing on this step")

    manager = signed_in("admin")
    manager.send(Server.people.set_role(seen_account(manager, "di"), :worker))
    expect standing(tab)[2] == "2 yes, 1 no · 2 of 3 decides"
    expect ["i", ".yes", ".no"].map(piece => tab.count(css(".standing .bar {piece}"))) == [3, 2, 1]
  })
}

test "the officer adopts a remedy, and everyone sees why stronger ones were passed over"
    with scenarios, test_tabs {
  play(() => {
    crew = crew_ready_to_adopt()
    crew.reject(add_remedy(crew.wes, 1, :remove, "Precut"))
    screens = add_remedy(crew.wes, 1, :guard, "Screens")
    crew.approve(screens)
    cast(crew.cy, 1, screens, :unworkable("They block the light"))
    office = crew.olga.open_tab("/hazards/1")
    expect not office.is_visible(each("Adopt: Masks", "Adopt: Precut"))
    office.click("Adopt: Screens")
    type_assignment(office)
    expect office.is_visible("Nothing was proposed.")
    type_reasons(office, [:substitute])
    office.type("Instructions for the crew (optional)", "Up by Monday")
    office.click("Adopt")
    expect office.is_visible("Adopted remedy") and not office.is_visible("Adopt")

    // The record keeps the leaders of the day.
    manager = signed_in("admin")
    manager.send(Server.people.set_role(seen_account(manager, "bo"), :worker))
    tab = crew.ann.open_tab("/hazards/1")
    expect tab.texts(css(".decision h2, .instructions")) == ["Screens", "Up by Monday"]
    expect tab.is_visible("Backed by 2 of 3 crew leaders")
    expect tab.texts(css(".passed h4, .passed p, .passed li")) == [
      "1. Remove it",
      "Precut",
      "Ann: No room",
      "Bo: Too heavy",
      "2. Substitute",
      "Nothing was proposed.",
      "Olga, safety officer: Not step 2",
    ]
    expect tab.texts(css(".remedy .badge")) == ["Rejected", "Adopted", "Workable"]
    expect tab.count(css(".ladder button")) == 0
  })
}

test "an officer who is about to adopt sees a stronger remedy arrive" with scenarios, test_tabs {
  play(() => {
    crew = crew_ready_to_adopt()
    office = crew.olga.open_tab("/hazards/1")
    office.click("Adopt: Masks")
    type_assignment(office)
    _ = add_remedy(crew.wes, 1, :guard, "Screens")
    wait(15s)
    expect office.is_disabled("Adopt")
      and office.texts(css(".proposal")) == ["Screens Still standing"]
  })
}

test "an officer whose adoption is overtaken is told by what" with scenarios, test_tabs {
  play(() => {
    crew = crew_ready_to_adopt()
    office = crew.olga.open_tab("/hazards/1")
    office.click("Adopt: Masks")
    type_assignment(office)
    office.set_network(:late_request(2s))
    office.click("Adopt")
    _ = add_remedy(crew.wes, 1, :guard, "Screens")
    wait(15s)
    expect office.has_text(css("dialog"), "A stronger remedy is still standing: “Screens”.")
    expect is_open(crew.wes, 1)
  })
}

test "a worker whose proposal comes too late is told, and keeps their words"
    with scenarios, test_tabs {
  play(() => {
    crew = crew_ready_to_adopt()
    tab = crew.wes.open_tab("/hazards/1")
    tab.click("Propose: Guard it")
    tab.type("What should we do?", "Screens")
    crew.adopt(1)
    wait(15s)
    tab.click("Post remedy")
    expect tab.is_visible("A remedy has been adopted, so this hazard is closed.")
    expect tab.value("What should we do?") == "Screens"
  })
}

test "a report's work grows only with the proposals, whatever their steps and votes" {
  shown = when_flooded([each_sample(), each_sample()], (db, viewer) => {
    remedies_of(db, viewer, db.case(viewer, 1)).size
  })

  expect shown == 10_000
}

test "a report is sent with the names that an older page expects" with scenarios {
  play(() => {
    (_, pat) = site_with_job()
    reply = pat.post_call(Server.report.of_hazard(fail_remedy(pat)))
    expect reply.contains(`"stage":"open"`) and reply.contains(`"origin":{"hazard":1,`)
  })
}
