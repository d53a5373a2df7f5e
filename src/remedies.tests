import calls { ExportCall }
import sim
import tasks
import test_tabs { css }
import server/scenarios { wait }
import ./account { joined, signed_in }
import ./helpers { add_remedy, cast, casting, crew_with_hazard, proposing }
import ./main { play }
import ./records { RemedyText }
import ./report

test "a worker's remedies go on their steps, and others see them come" with scenarios, test_tabs {
  play(() => {
    crew = crew_with_hazard()
    (tab, watching) = (crew.wes.open_tab("/"), crew.olga.open_tab("/hazards/1"))
    tab.click("Dust")
    for (button, step, text) in [
      ("Propose: Wear protection", "", "Masks"),
      ("Propose: Remove it", "guard", "Screens"),
      ("Propose: Guard it", "", "Extraction"),
    ] {
      tab.click(button)
      if step != "" { tab.type("Step", step) }
      tab.type("What should we do?", text)
      tab.click("Post remedy")
    }

    wait(15s)
    expect watching.texts(css(".remedy h3")) == ["Screens", "Extraction", "Masks"]
    expect watching.texts(css(".step-guard .remedy h3")) == ["Screens", "Extraction"]
    expect watching.count(css(".remedy"), showing: "Proposed by Wes") == 3
  })
}

test "the same remedy can't be proposed twice on a step" with scenarios, test_tabs {
  play(() => {
    crew = crew_with_hazard()
    _ = add_remedy(crew.ann, 1, :guard, "Screens")
    tab = crew.wes.open_tab("/hazards/1")
    tab.click("Propose: Guard it")
    tab.type("What should we do?", "screens ")
    tab.click("Post remedy")
    expect tab.is_visible("That has already been proposed on this step.")
    tab.type("Step", "substitute")
    tab.click("Post remedy")
    expect tab.count(css(".remedy")) == 2
  })
}

test "a rejected remedy can't come back with other spaces or another spelling of an accent"
    with scenarios {
  play(() => {
    crew = crew_with_hazard()
    crew.reject(add_remedy(crew.wes, 1, :guard, "Screen the caf\u{e9}"))
    again = each<RemedyText>(
      "Screen the caf\u{e9}\u{a0}",
      "Screen  the caf\u{e9}",
      "Screen\nthe\u{a0}caf\u{e9}",
      "SCREEN THE CAFE\u{301}",
    )

    expect add_remedy(crew.wes, 1, :guard, again) fails e
      and e.message == "That has already been proposed on this step."
    expect add_remedy(crew.wes, 1, :guard, each("Screen the cafe", "Screen thecaf\u{e9}")) == 2
  })
}

test "a remedy is proposed once, whatever the network does" with scenarios, test_tabs {
  play(() => {
    tab = crew_with_hazard().wes.open_tab("/hazards/1")
    tab.click("Propose: Guard it")
    tab.type("What should we do?", "Screens")
    tab.set_network(each(:lost_request(1), :lost_reply(1), :repeat(5s)))
    tab.click("Post remedy")
    wait(45s)
    expect tab.texts(css(".remedy h3")) == ["Screens"] and not tab.is_visible("Post remedy")
  })
}

test "a stranger can't read a hazard or propose, and isn't told which exist" with scenarios {
  play(() => {
    (crew, stranger) = (crew_with_hazard(), joined("mal"))
    expect stranger.send(proposing(crew.wes, 1, :remove, "Stop")) fails e and e.kind is :forbidden
    expect stranger.send(Server.report.of_hazard(each(1, 2))) fails e and e.kind is :forbidden
    expect crew.wes.send(Server.report.of_hazard(2)) fails e and e.kind is :not_found
  })
}

// ## Voting

test "a leader has to give a reason for a no, and can change their vote" with scenarios, test_tabs {
  play(() => {
    crew = crew_with_hazard()
    cast(crew.bo, 1, add_remedy(crew.wes, 1, :guard, "Screens"), :workable)
    tab = crew.ann.open_tab("/hazards/1")
    tab.click("Not workable: Screens")
    tab.type("Why won't it work?", " - ")
    tab.click("Vote no")
    expect tab.is_visible("Say why it won't work, in up to 500 characters.")
    tab.type("Why won't it work?", "No room")
    tab.click("Vote no")
    expect tab.texts(css(".remedy .votes li")) == ["Yes from Bo", "Ann: No room", "Not voted: Cy"]
    expect tab.attribute("Not workable: Screens", "aria-pressed") == "true"

    tab.click("Workable: Screens")
    expect tab.texts(css(".remedy .votes li")) == ["Yes from Ann and Bo", "Not voted: Cy"]
    expect tab.texts(css(".remedy .badge")) == ["Workable"]
  })
}

test "the server refuses a no without a reason" with scenarios {
  play(() => {
    crew = crew_with_hazard()
    _ = add_remedy(crew.wes, 1, :guard, "Screens")
    honest = casting(crew.ann, 1, 1, :unworkable("No room"))
    forged = ExportCall { ..honest, body: honest.body.replace("No room", each("", " ", "...")) }
    expect crew.ann.send(forged) fails e and e.kind is :invalid
    expect crew.ann.send(Server.report.of_hazard(1)).remedies[0].ballots[0].verdict is none
  })
}

test "nobody but a leader can vote" with scenarios, test_tabs {
  play(() => {
    crew = crew_with_hazard()
    _ = add_remedy(crew.wes, 1, :guard, "Screens")
    for other in [crew.olga, crew.wes, signed_in("admin")] {
      expect not other.open_tab("/hazards/1").is_visible("Workable: Screens")
      expect cast(other, 1, 1, :workable) fails e and e.message == "Only crew leaders can vote."
    }
  })
}

test "a vote from an old screen doesn't undo a newer one" with scenarios {
  play(() => {
    crew = crew_with_hazard()
    late_yes = casting(crew.ann, 1, add_remedy(crew.wes, 1, :guard, "Screens"), :workable)
    cast(crew.ann, 1, 1, :unworkable("No room"))
    expect crew.ann.send(late_yes) fails e and e.message.contains("from another screen")
  })
}

test "nor does it if the newer vote is the one that the old screen showed" with scenarios {
  play(() => {
    crew = crew_with_hazard()
    cast(crew.ann, 1, add_remedy(crew.wes, 1, :guard, "Screens"), :workable)
    late_no = casting(crew.ann, 1, 1, :unworkable("No room"))
    cast(crew.ann, 1, 1, :unworkable("No room"))
    cast(crew.ann, 1, 1, :workable)
    expect crew.ann.send(late_no) fails e and e.message.contains("from another screen")
  })
}

type Opinion = yes | no_room | too_heavy | wrong_step
type Opinions = List<Opinion> where it.size <= 4

table verdict_for(opinion: Opinion) -> Verdict {
  :yes        => :workable
  :no_room    => :unworkable("No room")
  :too_heavy  => :unworkable("Too heavy")
  :wrong_step => :wrong_step(:procedure)
}

test "a leader's vote is the last one that they chose, however late an earlier one arrives" (
  before: Opinions,
  delayed: Opinion,
  after: Opinions,
) with scenarios {
  play(() => {
    crew = crew_with_hazard()
    _ = add_remedy(crew.wes, 1, :guard, "Screens")
    for opinion in before { cast(crew.ann, 1, 1, verdict_for(opinion)) }
    late = casting(crew.ann, 1, 1, verdict_for(delayed))
    for opinion in after { cast(crew.ann, 1, 1, verdict_for(opinion)) }
    _ = crew.ann.post_call(late)

    // Repeating a vote saves nothing, so it doesn't count as choosing again.
    has_chosen_again = after.any(opinion => opinion != before.last())
    last_choice = if has_chosen_again { after[after.size - 1] } else { delayed }
    ballot = crew.wes.send(Server.report.of_hazard(1)).remedies[0].ballots[0]
    expect ballot.verdict == verdict_for(last_choice)
  })
}

test "leaders who vote at once are all counted" (_: sim.Seed) with scenarios {
  play(() => {
    crew = crew_with_hazard()
    yes = casting(crew.ann, 1, add_remedy(crew.wes, 1, :guard, "Screens"), :workable)
    leaders = [crew.ann, crew.bo, crew.cy]
    _ = simulate(only: [], () => tasks.map_index(3, i => leaders[i].post_call(yes)))
    ballots = crew.wes.send(Server.report.of_hazard(1)).remedies[0].ballots
    expect ballots.count(ballot => ballot.verdict is some(:workable)) == 3
  })
}
