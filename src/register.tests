import calls { Seen }
import test_tabs { css }
import server/scenarios { wait }
import ./hazards
import ./helpers {
  add_remedy, adopting, answer_works, crew_ready_to_adopt, fail_remedy, glance, hazard,
  report_in_place, site_with_job,
}
import ./main { play }
import ./remedies { Subject }

test "the register has the closed hazards, newest first, and counts adoptions by step"
    with scenarios, test_tabs {
  play(() => {
    crew = crew_ready_to_adopt()
    tab = crew.wes.open_tab("/decisions")
    expect tab.is_visible("No remedy has been adopted yet.")

    for details in [hazard("Noise"), hazard("Edge")] {
      _ = crew.olga.send(Server.hazards.post(details))
    }

    screens = add_remedy(crew.wes, 1, :guard, "Screens")
    crew.approve(screens)
    crew.adopt(screens)
    wait(24h)
    crew.olga.send(
      Server.hazards.withdraw(Seen.of(Subject { number: 2, details: hazard("Noise") }), "Gone")
    )
    tab.reload()
    expect tab.texts(css(".by-step dd")) == ["0", "0", "1", "0", "0"]
    expect tab.texts(css("tbody td, tbody th")) == [
      "Noise Hazard 2 · Level 2", "Gone", "Withdrawn", "", "Mar 2, 2027",
      "Dust Hazard 1 · Level 2", "Screens", "3. Guard it", "To do", "Mar 1, 2027",
    ]

    tab.type("Search", "screens")
    wait(1s)
    expect tab.texts(css(".row-link")) == ["Dust"]
    tab.click("Dust")
    expect tab.is_visible("Why the stronger steps were passed over")
  })
}

test "the register shows each job's stage, and can be filtered by it" with scenarios, test_tabs {
  play(() => {
    (crew, pat) = site_with_job()
    report_in_place(crew.wes)
    expect glance(crew.cy, "/decisions", "tbody .badge") == "To check"
    answer_works(pat)
    expect glance(crew.cy, "/decisions", "tbody .badge") == "Working"

    follow_up = fail_remedy(pat)
    crew.approve(1, on: follow_up)
    wait(1m)
    pat.send(adopting(pat, follow_up, 1))
    tab = crew.cy.open_tab("/decisions")
    expect tab.texts(css("tbody .badge")) == ["To do", "Failed"]
    (stage, remedies) = each<(Str, List<Text>)>(
      ("Failed", ["Wet saw"]),
      ("To do", ["Precut blocks"]),
      ("Working", []),
    )
    tab.click("Filter by Job")
    tab.click(css("label", showing: stage))
    expect tab.texts(css(".outcome")) == remedies
  })
}
