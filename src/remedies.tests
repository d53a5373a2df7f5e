import test_tabs { css }
import server/scenarios { wait }
import ./account { joined }
import ./helpers { add_remedy, crew_with_hazard, proposing }
import ./main { play }
import ./report

test "a worker's remedies go on their steps, and others see them come" with scenarios, test_tabs {
  play(() => {
    crew = crew_with_hazard()
    (tab, watching) = (crew.wes.open_tab("/"), crew.olga.open_tab("/hazards/1"))
    tab.click("Dust")
    for (button, step, text) in [
      ("Propose: Wear protection", "", "Masks"),
      ("Propose: Remove it", "guard", "Screens"),
      ("Propose: Guard it", "", "Extraction"),
    ] {
      tab.click(button)
      if step != "" { tab.type("Step", step) }
      tab.type("What should we do?", text)
      tab.click("Post remedy")
    }

    wait(15s)
    expect watching.texts(css(".remedy h3")) == ["Screens", "Extraction", "Masks"]
    expect watching.texts(css(".step-guard .remedy h3")) == ["Screens", "Extraction"]
    expect watching.count(css(".remedy"), showing: "Proposed by Wes") == 3
  })
}

test "the same remedy can't be proposed twice on a step" with scenarios, test_tabs {
  play(() => {
    crew = crew_with_hazard()
    _ = add_remedy(crew.ann, 1, :guard, "Screens")
    tab = crew.wes.open_tab("/hazards/1")
    tab.click("Propose: Guard it")
    tab.type("What should we do?", "screens ")
    tab.click("Post remedy")
    expect tab.is_visible("That has already been proposed on this step.")
    tab.type("Step", "substitute")
    tab.click("Post remedy")
    expect tab.count(css(".remedy")) == 2
  })
}

test "a remedy is proposed once, whatever the network does" with scenarios, test_tabs {
  play(() => {
    tab = crew_with_hazard().wes.open_tab("/hazards/1")
    tab.click("Propose: Guard it")
    tab.type("What should we do?", "Screens")
    tab.set_network(each(:lost_request(1), :lost_reply(1), :repeat(5s)))
    tab.click("Post remedy")
    wait(45s)
    expect tab.texts(css(".remedy h3")) == ["Screens"] and not tab.is_visible("Post remedy")
  })
}

test "a stranger can't read a hazard or propose, and isn't told which exist" with scenarios {
  play(() => {
    (crew, stranger) = (crew_with_hazard(), joined("mal"))
    expect stranger.send(proposing(crew.wes, 1, :remove, "Stop")) fails e and e.kind is :forbidden
    expect stranger.send(Server.report.of_hazard(each(1, 2))) fails e and e.kind is :forbidden
    expect crew.wes.send(Server.report.of_hazard(2)) fails e and e.kind is :not_found
  })
}
