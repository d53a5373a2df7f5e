import sim
import tasks
import test_tabs { css }
import server/scenarios { anonymous, kill, move_clock, start, wait }
import ../share/ladder { Step }
import ../share/roles { Role }
import ./account { signed_in }
import ./helpers {
  add_remedy, adopting, cast, crew_ready_to_adopt, crew_with_hazard, hazard, is_open, proposing,
}
import ./main { play }
import ./people { invited, seen_account }

test "an officer posts a hazard, after a mistake is explained" with scenarios, test_tabs {
  play(() => {
    tab = invited("olga", :officer).0.open_tab("/")
    expect tab.is_visible("No hazard is waiting for a remedy.")
    tab.click("Post a hazard")
    tab.type("What's the hazard?", "Silica dust")
    tab.type("Where is it?", "-")
    tab.type("How serious is it?", "medium")
    tab.click("Post hazard")
    expect tab.is_visible("Say where it is, in up to 80 characters.")
    tab.type("Where is it?", "Level 2")
    tab.click("Post hazard")
    expect tab.is_visible("Silica dust") and tab.is_visible("Medium risk")
  })
}

test "nobody but an officer can post a hazard" with scenarios, test_tabs {
  play(() => {
    (ann, _) = invited("ann", each(Role.worker, :leader, :manager))
    expect not ann.open_tab("/").is_visible("Post a hazard")
    expect ann.send(Server.hazards.post(hazard("Dust"))) fails e
      and e.message == "Only a safety officer can post or change a hazard."
    expect anonymous().send(Server.hazards.post(hazard("Dust"))) fails e and e.kind is :signed_out
  })
}

test "a hazard is posted once, even if it's sent again after the server is killed" with scenarios {
  play(() => {
    (olga, _) = invited("olga", :officer)
    same_call = olga.with_header("idempotency-key", "k1")
    expect same_call.send(Server.hazards.post(hazard("Dust"))) == 1
    kill()
    start([])
    expect same_call.send(Server.hazards.post(hazard("Dust"))) == 1
    expect olga.send(Server.hazards.post(hazard("Noise"))) == 2
  })
}

// ## Rewording and withdrawing

test "an officer rewords a hazard, and then withdraws it" with scenarios, test_tabs {
  play(() => {
    crew = crew_with_hazard()
    unread = proposing(crew.wes, 1, :guard, "Screens")
    tab = crew.olga.open_tab("/hazards/1")
    tab.click("Reword")
    tab.type("What's the hazard?", "Noise")
    tab.click("Save")
    expect tab.texts(css("h1")) == ["Noise"]
    expect crew.wes.send(unread) fails e and e.code == "changed_elsewhere"

    tab.click("Withdraw")
    tab.type("Why is it being withdrawn?", "Posted twice")
    tab.click("Withdraw hazard")
    expect tab.is_visible("Olga withdrew this hazard: Posted twice") and not is_open(crew.wes, 1)
    expect tab.texts(css(".history p")) == [
      "Olga withdrew the hazard",
      "Olga reworded the hazard",
      "It said: Dust · Level 2 · High risk",
      "Olga posted the hazard",
    ]
    expect add_remedy(crew.wes, 1, :guard, "Screens") fails e
      and e.message == "This hazard has been withdrawn."
  })
}

test "the crew sees who reworded a hazard, and what it said before" with scenarios, test_tabs {
  play(() => {
    (crew, (omar, _)) = (crew_with_hazard(), invited("Omar", :officer))
    dust = Details { ..hazard("Dust"), description: "It may be asbestos." }
    _ = crew.olga.send(Server.hazards.reword(1, Edit.of(hazard("Dust"), dust)))
    wait(1h)
    shelf = hazard("Untidy shelf", :low)
    _ = omar.send(Server.hazards.reword(1, Edit.of(dust, shelf)))
    _ = crew.olga.send(Server.hazards.reword(1, Edit.of(shelf, shelf)))  // This changes nothing.

    tab = crew.wes.open_tab("/hazards/1")
    expect tab.texts(css(".byline small"))
      == ["Posted by Olga · Mar 1, 2027, 9:00 AM · Reworded by Omar · Mar 1, 2027, 10:00 AM"]
    expect tab.texts(css(".history p")) == [
      "Omar reworded the hazard",
      "It said: Dust · Level 2 · High risk",
      "It may be asbestos.",
      "Olga reworded the hazard",
      "It said: Dust · Level 2 · High risk",
      "Olga posted the hazard",
    ]
  })
}

test "a hazard names who last reworded it, whatever the clock said" with scenarios, test_tabs {
  play(() => {
    (crew, (omar, _)) = (crew_with_hazard(), invited("Omar", :officer))
    wait(1h)
    _ = crew.olga.send(Server.hazards.reword(1, Edit.of(hazard("Dust"), hazard("Silica"))))
    move_clock(-2m)
    _ = omar.send(Server.hazards.reword(1, Edit.of(hazard("Silica"), hazard("Untidy shelf"))))
    expect crew.wes.open_tab("/hazards/1").texts(css(".byline small"))
      == ["Posted by Olga · Mar 1, 2027, 9:00 AM · Reworded by Omar · Mar 1, 2027, 9:58 AM"]
  })
}

test "only an officer changes a hazard, and never to be rid of a proposal"
    with scenarios, test_tabs {
  play(() => {
    crew = crew_with_hazard()
    rewording = Server.hazards.reword(1, Edit.of(hazard("Dust"), hazard("Noise")))
    withdrawing =
      Server.hazards.withdraw(Seen.of(Subject { number: 1, details: hazard("Dust") }), "Gone")
    expect not crew.ann.open_tab("/hazards/1").is_visible("Withdraw")
    expect crew.ann.send(rewording) fails e and e.kind is :forbidden
    expect crew.ann.send(withdrawing) fails e and e.kind is :forbidden

    _ = add_remedy(crew.wes, 1, :remove, "Precut")
    expect not crew.olga.open_tab("/hazards/1").is_visible("Withdraw")
    too_late = "A remedy has been proposed, so this hazard can't be reworded or withdrawn."
    expect crew.olga.send(rewording) fails e and e.message == too_late
    expect crew.olga.send(withdrawing) fails e and e.message == too_late
  })
}

// ## Adopting

test "a remedy is adopted only with a majority, once each stronger one is rejected" with scenarios {
  play(() => {
    crew = crew_with_hazard()
    masks = add_remedy(crew.wes, 1, :protection, "Masks")
    cast(crew.cy, 1, masks, :workable)
    expect crew.adopt(masks) fails e and e.message.contains("find this remedy workable first")

    crew.approve(masks)
    precut = add_remedy(crew.wes, 1, :remove, "Precut")
    screens = add_remedy(crew.wes, 1, :guard, "Screens")
    crew.reject(precut)
    cast(crew.cy, 1, screens, :unworkable("No room"))
    expect crew.adopt(masks) fails e and e.message.contains("still standing: “Screens”")

    crew.reject(screens)
    for other in [crew.ann, crew.wes, signed_in("admin")] {
      expect other.send(adopting(other, 1, masks)) fails e and e.kind is :forbidden
    }

    crew.adopt(masks)
    expect not is_open(crew.wes, 1)
  })
}

test "a stronger proposal that's saved just beforehand blocks the adoption" with scenarios {
  play(() => {
    crew = crew_ready_to_adopt()
    adoption = adopting(crew.olga, 1, 1)
    screens = add_remedy(crew.wes, 1, :guard, "Screens")
    kill()
    start([])
    expect crew.olga.send(adoption) fails e and e.message.contains("still standing: “Screens”")

    // Even once it's rejected, the officer has to have seen it.
    crew.reject(screens)
    expect crew.olga.send(adoption) fails e
      and e.message.contains("Another remedy has been proposed")
    expect is_open(crew.wes, 1)
    crew.adopt(1)
  })
}

test "the officer has to have seen a new rival on the same step, but not a weaker one"
    with scenarios {
  play(() => {
    crew = crew_with_hazard()
    crew.approve(add_remedy(crew.wes, 1, :guard, "Screens"))
    (adoption, step) = (adopting(crew.olga, 1, 1), each(Step.guard, :procedure))
    _ = add_remedy(crew.wes, 1, step, "Tent")
    expect (crew.olga.send(adoption) fails _) == (step is :guard)
  })
}

test "of an adoption and a stronger proposal that race, exactly one is saved" (_: sim.Seed)
    with scenarios {
  play(() => {
    crew = crew_ready_to_adopt()
    (adoption, proposal) = (adopting(crew.olga, 1, 1), proposing(crew.wes, 1, :guard, "Screens"))
    replies = simulate(only: [], () => tasks.map_index(2, i => {
      if i == 0 { crew.olga.post_call(adoption) } else { crew.wes.post_call(proposal) }
    }))

    (is_adopted, is_proposed) = (replies[0].status() == 200, replies[1].status() == 200)
    expect is_adopted != is_proposed and is_open(crew.wes, 1) == is_proposed
    remedies_saved = crew.wes.send(Server.report.of_hazard(1)).remedies.size
    expect remedies_saved == if is_proposed { 2 } else { 1 }
  })
}

test "an adoption is refused if its majority has just been lost" with scenarios {
  play(() => {
    (crew, manager) = (crew_ready_to_adopt(), signed_in("admin"))
    adoption = adopting(crew.olga, 1, 1)
    match each(1, 2, 3) {
      1 => cast(crew.bo, 1, 1, :unworkable("They fog up"))
      2 => manager.send(Server.people.set_disabled(seen_account(manager, "bo"), true))
      else => _ = invited("Di", :leader)
    }

    expect crew.olga.send(adoption) fails e
      and e.message.contains("find this remedy workable first")
  })
}

test "a decision is final, even if the server crashes as it's made" with scenarios {
  play(() => {
    crew = crew_ready_to_adopt()
    (same_call, adoption) =
      (crew.olga.with_header("idempotency-key", "k1"), adopting(crew.olga, 1, 1))
    _ = simulate(() => same_call.post_call(adoption))
    same_call.send(adoption)

    closed = "A remedy has been adopted, so this hazard is closed."
    expect add_remedy(crew.wes, 1, :remove, "Precut") fails e and e.message == closed
    expect cast(crew.bo, 1, 1, :unworkable("They fog up")) fails e and e.message == closed
    expect crew.adopt(1) fails e and e.message == closed
  })
}
