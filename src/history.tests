import calls { Seen }
import test_tabs { BrowserTab, css }
import server/scenarios { TestClient, move_clock, wait }
import ../share/ladder { Step }
import ./account { signed_in }
import ./hazards
import ./helpers {
  Crew, add_remedy, cast, crew_ready_to_adopt, crew_with_hazard, hazard, new_crew, post,
  report_in_place, reword, site_with_twins, type_assignment, type_reasons, withdraw,
}
import ./main { play }
import ./people { invited, seen_account }
import ./records { RemedyText }
import ./remedies { Subject }
import ./report

test "the history keeps changed votes, and changes of leader while it was open"
    with scenarios, test_tabs {
  play(() => {
    (crew, manager) = (crew_ready_to_adopt(), signed_in("admin"))
    screens = add_remedy(crew.wes, 1, :guard, "Screens")
    cast(crew.cy, 1, 1, :unworkable("They fog up"))
    cast(crew.cy, 1, 1, :workable)
    cast(crew.cy, 1, 1, :workable)  // Saying it again adds nothing.
    crew.reject(screens)
    manager.send(Server.people.set_role(seen_account(manager, "cy"), :worker))
    crew.adopt(1)
    wait(1m)
    _ = invited("Di", :leader)

    tab = crew.wes.open_tab("/hazards/1")
    tab.click("Show 3 earlier")
    expect tab.texts(css(".history p")) == [
      "Olga adopted remedy 1, “Masks”",
      "A job for Wes, due Mar 5, 2027",
      "Max took Cy off the crew leaders",
      "Bo voted no on remedy 2, “Screens”",
      "Too heavy",
      "Ann voted no on remedy 2, “Screens”",
      "No room",
      "Cy voted yes on remedy 1, “Masks”",
      "Cy voted no on remedy 1, “Masks”",
      "They fog up",
      "Wes proposed remedy 2, “Screens”",
      "Bo voted yes on remedy 1, “Masks”",
      "Ann voted yes on remedy 1, “Masks”",
      "Wes proposed remedy 1, “Masks”",
      "Olga posted the hazard",
    ]
  })
}

fn show_whole_history(tab: BrowserTab) {
  if tab.is_visible(css(".history button")) { tab.click(css(".history button")) }
}

fn changes_in_history(tab: BrowserTab) -> List<Text> {
  show_whole_history(tab)
  tab.texts(css(".history .caution p"))
}

fn changes_listed(tab: BrowserTab, place: Str) -> List<Text> {
  tab.texts(css("{place} .leader-changes :is(span, small)"))
}

test "a hazard shows the changes of leader that decided it, though the clock was set back"
    with scenarios, test_tabs {
  play(() => {
    (crew, manager) = (new_crew(), signed_in("admin"))
    wait(5m)
    _ = crew.olga.send(Server.hazards.post(hazard("Dust")))
    masks = add_remedy(crew.wes, 1, :protection, "Masks")
    screens = add_remedy(crew.wes, 1, :guard, "Screens")
    cast(crew.ann, 1, masks, :workable)
    cast(crew.ann, 1, screens, :unworkable("No room"))
    cast(crew.bo, 1, screens, :workable)
    move_clock(-2m)
    for login in ["bo", "cy"] {
      manager.send(Server.people.set_role(seen_account(manager, login), :worker))
    }

    wait(5m)
    listed: List<Text> = [
      "Bo stopped being a crew leader", "By Max · Mar 1, 2027, 9:03 AM",
      "Cy stopped being a crew leader", "By Max · Mar 1, 2027, 9:03 AM",
    ]

    office = crew.olga.open_tab("/hazards/1")
    office.click("Adopt: Masks")
    type_assignment(office)
    expect changes_listed(office, "dialog") == listed
    type_reasons(office, [:remove, :substitute, :procedure])
    office.click("Adopt")
    both: List<Text> = ["Max took Cy off the crew leaders", "Max took Bo off the crew leaders"]
    tab = crew.wes.open_tab("/hazards/1")
    expect changes_in_history(tab) == both and changes_listed(tab, ".decision") == listed

    move_clock(-2m)
    manager.send(Server.people.set_role(seen_account(manager, "bo"), :leader))
    tab.reload()
    expect changes_in_history(tab) == both and changes_listed(tab, ".decision") == listed
  })
}

type Turn = post | adopt_oldest | withdraw_newest | change_leaders | set_clock_back | let_time_pass
type Turns = List<Turn> where it.size <= 10

// Invites a new leader, or else takes back the last invitation. Returns what should be on record.
fn change_leaders(manager: TestClient, earlier_changes: Int) -> (Text, Bool) {
  (name, is_leader) = ("di{earlier_changes / 2}", earlier_changes % 2 == 0)
  if is_leader {
    manager.send(Server.people.invite(name, "{name}@example.com", :leader))
  } else {
    manager.send(Server.people.withdraw(seen_account(manager, name)))
  }

  (name, is_leader)
}

test "a hazard has just the changes of leader that were saved while it was open" (turns: Turns)
    with scenarios {
  play(() => {
    (crew, manager) = (new_crew(), signed_in("admin"))
    var expected = Map<Int, List<(Text, Bool)>>(), open = List<Int>(), changes = 0
    for turn in [Turn.post] + turns + [Turn.change_leaders] {
      match turn {
        :post => {
          number = crew.olga.send(Server.hazards.post(hazard("Dust")))
          expected[number] = []
          open.push(number)
        }
        :adopt_oldest if not open.is_empty() => {
          number = open.remove(0)
          precut = add_remedy(crew.wes, number, :remove, "Precut")
          for leader in [crew.ann, crew.bo, crew.cy] { cast(leader, number, precut, :workable) }
          crew.adopt(precut, on: number)
        }
        :withdraw_newest if open.pop() is some(number) => {
          subject = Subject { number, details: hazard("Dust") }
          crew.olga.send(Server.hazards.withdraw(Seen.of(subject), "Gone"))
        }
        :change_leaders => {
          change = change_leaders(manager, changes)
          changes += 1
          for number in open { expected.get_or_insert(number, []).push(change) }
        }
        :set_clock_back => move_clock(-2m)
        :let_time_pass => wait(3m)
        else => {}
      }
    }

    for number, saved in expected {
      in_history = crew.wes.send(Server.history.of_hazard(number)).filter_map(entry => {
        :changed_leader(name, is_leader) = entry.deed else return none
        some((name, is_leader))
      })

      expect in_history.sorted() == saved.sorted()
      in_report = crew.wes.send(Server.report.of_hazard(number)).leader_changes
      expect in_report.map(change => (change.name, change.is_leader)) == saved
    }
  })
}

// ## Telling remedies apart

const long_start = "Fit a water feed and an extractor to the saw, and cut"

test "two remedies that begin alike are told apart by their numbers" with scenarios, test_tabs {
  play(() => {
    crew = crew_with_hazard()
    tent = add_remedy(crew.wes, 1, :guard, "{long_start} in a tent")
    outdoors = add_remedy(crew.wes, 1, :guard, "{long_start} outdoors")
    cast(crew.ann, 1, tent, :unworkable("No room"))
    cast(crew.ann, 1, outdoors, :workable)
    tab = crew.wes.open_tab("/hazards/1")
    expect tab.texts(css(".history .no p, .history .yes p")) == [
      "Ann voted yes on remedy 2, “Fit a water feed and an extractor to the saw,…”",
      "Ann voted no on remedy 1, “Fit a water feed and an extractor to the saw,…”",
      "No room",
    ]
    expect tab.texts(css(".remedy h3, .remedy .top b"))
      == ["{long_start} in a tent", "Remedy 1", "{long_start} outdoors", "Remedy 2"]
  })
}

table Wording | text: RemedyText {
  short       | "Screens"
  tent        | "{long_start} in a tent"
  outdoors    | "{long_start} outdoors"
}

type Ideas = List<(Step, Wording)> where it.size <= 4

// The same words may be on two steps, so even a remedy that's quoted in full needs its number.
test "each entry about a remedy leads to that remedy's card, and to no other" (ideas: Ideas)
    with scenarios, test_tabs {
  play(() => {
    crew = crew_with_hazard()
    var proposed: List<(Step, Wording)> = []
    for idea in ideas + [(Step.remove, Wording.tent)] {
      if proposed.has(idea) { continue }
      proposed.push(idea)
      crew.approve(add_remedy(crew.wes, 1, idea.0, idea.1.text))
    }

    adopted = 1 + (proposed.find((Step.remove, Wording.tent)) else panic("it was proposed"))
    crew.adopt(adopted)
    tab = crew.wes.open_tab("/hazards/1")
    show_whole_history(tab)
    for i, (step, wording) in proposed {
      card = css(".step-{step.name} .remedy", showing: "Remedy {i + 1}")
      expect tab.has_text(card, wording.text)
      naming = tab.texts(css(".history p")).filter(entry => entry.contains("remedy {i + 1},"))
      people = naming.map(entry => entry.cut(' ').0).join(" ")
      expect people == if i + 1 == adopted { "Olga Bo Ann Wes" } else { "Bo Ann Wes" }
    }
  })
}

// ## On paper

test "a printed decision has the start of its history, which the screen leaves out at first"
    with scenarios, test_tabs {
  play(() => {
    (crew, pat) = site_with_twins()
    leaders = [crew.ann, crew.bo, crew.cy]
    wet_saw = add_remedy(crew.wes, 1, :guard, "Wet saw")
    crew.approve(wet_saw)
    for leader in leaders { cast(leader, 1, wet_saw, :unworkable("No water")) }
    for leader in leaders { cast(leader, 1, 1, :workable) }
    crew.adopt(1)
    report_in_place(crew.wes)

    tab = pat.open_tab("/hazards/1")
    expect tab.texts(css(".history li")).size == 8 and tab.is_visible("Show 5 earlier")
    tab.set_printing(true)
    printed = tab.texts(css(".history li > :first-child"))
    expect printed.size == 13
      and printed[8..] == [
        "Bo voted yes on remedy 2, “Wet saw”",
        "Ann voted yes on remedy 2, “Wet saw”",
        "Wes proposed remedy 2, “Wet saw”",
        "Wes proposed remedy 1, “Masks”",
        "Olga posted the hazard",
      ]

    tab.set_printing(false)
    expect tab.texts(css(".history li")).size == 8 and tab.is_visible("Show 5 earlier")
  })
}

type Fate = open | adopted | withdrawn | duplicate

// Posts a hazard whose history has this many entries. Returns its number.
fn hazard_with_history(crew: Crew, fate: Fate, entries: Int) -> Int {
  number = post(crew.olga, "Dust")
  closing_entries = match fate {
    :open => 0
    :withdrawn | :duplicate => 1
    :adopted => 4
  }

  for i in 1..entries - closing_entries {
    reword(crew.olga, number, Details { ..hazard("Dust"), description: "Draft {i}" })
  }

  match fate {
    :open => {}
    :withdrawn => withdraw(crew.olga, number)
    :duplicate => crew.olga.send(helpers.closing(crew.olga, number: number))
    :adopted => {
      masks = add_remedy(crew.wes, number, :protection, "Masks")
      crew.approve(masks, on: number)
      crew.adopt(masks, on: number)
    }
  }

  number
}

test "any hazard's printout has every entry that its screen can show" with scenarios, test_tabs {
  set_time_limit(3m)
  play(() => {
    crew = crew_with_hazard()
    tab = crew.wes.open_tab("/")
    for fate in Fate.all {
      for entries in [8, 9, 30] {
        tab.visit("/hazards/{hazard_with_history(crew, fate, entries)}")
        tab.set_printing(true)
        printed = tab.texts(css(".history li"))
        expect (fate, printed.size) == (fate, entries)
        tab.set_printing(false)
        show_whole_history(tab)
        expect printed == tab.texts(css(".history li"))
      }
    }
  })
}
