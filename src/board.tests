import test_tabs { css }
import server/scenarios { TestClient }
import ./hazards { hazard }
import ./helpers { add_remedy, cast, crew_ready_to_adopt, crew_with_hazard }
import ./main { play }
import ./state { each_sample, when_flooded }

test "the board has the open hazards, worst first and then oldest" with scenarios, test_tabs {
  play(() => {
    crew = crew_ready_to_adopt()
    for details in [
      hazard("Noise", :low), hazard("Edge"), hazard("Trucks", :medium), hazard("Cable"),
    ] {
      _ = crew.olga.send(Server.hazards.post(details))
    }

    crew.adopt(1)
    expect crew.wes.open_tab("/").texts(css(".hazards h3")) == ["Edge", "Cable", "Trucks", "Noise"]
  })
}

test "a card shows each step, the front-runner and whom it's waiting for"
    with scenarios, test_tabs {
  play(() => {
    crew = crew_with_hazard()
    tab = crew.wes.open_tab("/")
    expect tab.is_visible("No remedies yet. Propose the first.")
    crew.reject(add_remedy(crew.wes, 1, :remove, "Precut"))
    tab.reload()
    expect tab.is_visible("Every remedy so far has been rejected. Propose another.")

    crew.approve(add_remedy(crew.wes, 1, :protection, "Masks"))
    crew.reject(add_remedy(crew.wes, 1, :guard, "Tent"))
    cast(crew.ann, 1, add_remedy(crew.wes, 1, :guard, "Screens"), :workable)
    tab.reload()
    expect tab.texts(css(".front p, .front small")) == [
      "Strongest standing · Guard it",
      "Screens",
      "1 yes, 0 no · 2 of 3 decides",
      "Waiting for Bo and Cy",
    ]
    expect tab.texts(css(".small-ladder span")) == ["", "2", "3", "4", "5"]
    expect tab.texts(css(".is-standing")) == ["3", "5"] and tab.texts(css(".is-front")) == ["3"]
  })
}

test "each person is asked for just what they can usefully do" with scenarios, test_tabs {
  play(() => {
    crew = crew_ready_to_adopt()
    people = [crew.olga, crew.ann, crew.cy, crew.wes]
    expect errands(people) == ["Review and adopt", "", "", ""]

    screens = add_remedy(crew.wes, 1, :guard, "Screens")
    cast(crew.ann, 1, add_remedy(crew.wes, 1, :procedure, "Cut at dawn"), :workable)
    expect errands(people) == ["", "Vote on 1 remedy", "Vote on 2 remedies", ""]

    crew.approve(screens)
    expect errands(people) == ["Review and adopt", "", "", ""]
  })
}

fn errands(people: [TestClient]) -> List<Text> {
  people.map(person => person.open_tab("/").texts(css(".mine .errand")).join(""))
}

test "a hazard that's flooded with proposals doesn't take the board down" {
  owed = when_flooded([(Step.remove, ""), (Step.protection, "")], (db, viewer) => {
    if summarize(db, viewer, 1).errand is some(:vote(count)) { count } else { 0 }
  })

  expect owed == 10_000
}

test "a card's work grows only with the proposals, whatever their steps and votes" {
  steps = when_flooded([each_sample(), each_sample()], (db, viewer) => {
    summarize(db, viewer, 1).steps.size
  })

  expect steps == 5
}
