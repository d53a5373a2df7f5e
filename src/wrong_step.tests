// The leaders check that a remedy is on its true step.
import sim
import tasks
import test_tabs { css }
import server/scenarios { TestClient }
import ../share/ladder { Step }
import ./helpers { add_remedy, cast, casting, crew_with_hazard }
import ./main { play }
import ./report

// Each of hazard 1's remedies, with its step, its author and how many votes have been cast on it.
fn remedies(reader: TestClient) -> List<(Text, Step, Text, Int)> {
  reader.send(Server.report.of_hazard(1)).remedies.map(remedy => {
    (remedy.text, remedy.step, remedy.author, remedy.ballots.sum(ballot => ballot.votes_cast))
  })
}

test "a Wrong step is a no, and proposes the words once on the step that it names"
    with scenarios, test_tabs {
  play(() => {
    crew = crew_with_hazard()
    masks = add_remedy(crew.olga, 1, :remove, "Masks")
    tab = crew.ann.open_tab("/hazards/1")
    expect tab.texts(css(".prompt"))
      == ["Your vote. A yes means both that this is workable and that it belongs under Remove it."]
    tab.click("Wrong step: Masks")
    expect tab.texts(css("option")) == [
      "Choose a step",
      "2. Substitute",
      "3. Guard it",
      "4. Change the procedure",
      "5. Wear protection",
    ]
    tab.click("Vote wrong step")
    expect tab.count(css(".field-error")) == 1
    tab.type("Which step does it belong on?", "protection")
    tab.click("Vote wrong step")
    expect remedies(crew.wes) == [("Masks", :remove, "Olga", 1), ("Masks", :protection, "Ann", 0)]
    expect tab.texts(css("[aria-pressed=true]")) == ["Wrong step"]
    expect tab.name_of(css("#remedy-2 .actions")) == "Your vote on remedy 2"

    cast(crew.bo, 1, masks, :wrong_step(:protection))
    cast(crew.bo, 1, masks, :wrong_step(:protection))  // Saying it again adds nothing.
    expect remedies(crew.wes) == [("Masks", :remove, "Olga", 2), ("Masks", :protection, "Ann", 0)]
    tab.reload()
    expect tab.texts(css("#remedy-1 .badge, #remedy-1 .tally small, #remedy-1 .votes li")) == [
      "Rejected",
      "0 yes, 2 no · 2 of 3 decides",
      "Ann: Belongs under Wear protection",
      "Bo: Belongs under Wear protection",
      "Not voted: Cy",
    ]
    expect tab.texts(css(".history p"))[..5] == [
      "Bo voted no on remedy 1, “Masks”",
      "Belongs under Wear protection",
      "Ann proposed remedy 2, “Masks”",
      "Ann voted no on remedy 1, “Masks”",
      "Belongs under Wear protection",
    ]
  })
}

test "a remedy that's copied to a stronger step blocks there, and stays if the vote is changed"
    with scenarios {
  play(() => {
    crew = crew_with_hazard()
    blocks = add_remedy(crew.wes, 1, :guard, "Order blocks cut to size")
    masks = add_remedy(crew.wes, 1, :protection, "Masks")
    crew.approve(masks)
    before = remedies(crew.wes)
    expect cast(crew.wes, 1, blocks, :wrong_step(:remove)) fails e and e.kind is :forbidden
    expect cast(crew.ann, 1, blocks, :wrong_step(:guard)) fails e
      and e.message == "It's under Guard it already. Choose another step."
    expect remedies(crew.wes) == before

    crew.vote(blocks, :wrong_step(:remove))
    expect crew.adopt(masks) fails e and e.message.contains("still standing: “Order blocks")
    cast(crew.ann, 1, blocks, :workable)
    expect remedies(crew.wes)[2..] == [("Order blocks cut to size", :remove, "Ann", 0)]
  })
}

test "words that are on the named step already aren't proposed again, even if they were rejected"
    with scenarios {
  play(() => {
    crew = crew_with_hazard()
    crew.reject(add_remedy(crew.wes, 1, :protection, "dust  MASKS"))
    masks = add_remedy(crew.wes, 1, :remove, "Dust masks")
    cast(crew.ann, 1, masks, :wrong_step(:protection))
    expect remedies(crew.wes).size == 2
    cast(crew.ann, 1, masks, :wrong_step(:guard))
    expect remedies(crew.wes)[2..] == [("Dust masks", :guard, "Ann", 0)]
  })
}

test "a Wrong step from an old screen, or on a closed hazard, proposes nothing" with scenarios {
  play(() => {
    crew = crew_with_hazard()
    late = casting(crew.ann, 1, add_remedy(crew.wes, 1, :guard, "Screens"), :wrong_step(:remove))
    crew.approve(1)
    expect crew.ann.send(late) fails e and e.message.contains("from another screen")
    crew.adopt(1)
    expect cast(crew.cy, 1, 1, :wrong_step(:remove)) fails e and e.message.contains("is closed")
    expect remedies(crew.wes) == [("Screens", :guard, "Wes", 2)]
  })
}

test "leaders who vote Wrong step at once make one copy" (_: sim.Seed) with scenarios {
  play(() => {
    crew = crew_with_hazard()
    vote = casting(crew.ann, 1, add_remedy(crew.wes, 1, :remove, "Masks"), :wrong_step(:protection))
    leaders = [crew.ann, crew.bo, crew.cy]
    _ = simulate(only: [], () => tasks.map_index(3, i => leaders[i].post_call(vote)))
    expect remedies(crew.wes).map(it => (it.1, it.3)) == [(:remove, 3), (:protection, 0)]
  })
}

test "a Wrong step and its copy are both saved or neither, even in a crash" with scenarios {
  play(() => {
    crew = crew_with_hazard()
    vote = casting(crew.ann, 1, add_remedy(crew.wes, 1, :remove, "Masks"), :wrong_step(:protection))
    _ = simulate(() => crew.ann.post_call(vote))
    saved = remedies(crew.wes)
    expect saved == [("Masks", :remove, "Wes", 0)]
      or saved == [("Masks", :remove, "Wes", 1), ("Masks", :protection, "Ann", 0)]
  })
}
