import test_tabs { BrowserTab, css }
import server/scenarios { move_clock, wait }
import ./account { signed_in }
import ./hazards { hazard }
import ./helpers { add_remedy, cast, crew_ready_to_adopt, new_crew }
import ./main { play }
import ./people { invited, seen_account }

test "the history keeps changed votes, and changes of leader while it was open"
    with scenarios, test_tabs {
  play(() => {
    (crew, manager) = (crew_ready_to_adopt(), signed_in("admin"))
    screens = add_remedy(crew.wes, 1, :guard, "Screens")
    cast(crew.cy, 1, 1, :unworkable("They fog up"))
    cast(crew.cy, 1, 1, :workable)
    cast(crew.cy, 1, 1, :workable)  // Saying it again adds nothing.
    crew.reject(screens)
    manager.send(Server.people.set_role(seen_account(manager, "cy"), :worker))
    crew.adopt(1)
    wait(1m)
    _ = invited("Di", :leader)

    tab = crew.wes.open_tab("/hazards/1")
    tab.click("Show 3 earlier")
    expect tab.texts(css(".history p")) == [
      "Olga adopted “Masks”",
      "Max took Cy off the crew leaders",
      "Bo voted no on “Screens”",
      "Too heavy",
      "Ann voted no on “Screens”",
      "No room",
      "Cy voted yes on “Masks”",
      "Cy voted no on “Masks”",
      "They fog up",
      "Wes proposed “Screens”",
      "Bo voted yes on “Masks”",
      "Ann voted yes on “Masks”",
      "Wes proposed “Masks”",
      "Olga posted the hazard",
    ]
  })
}

fn changes_in_history(tab: BrowserTab) -> List<Text> {
  if tab.is_visible(css(".history button")) { tab.click(css(".history button")) }
  tab.texts(css(".history .caution p"))
}

test "the history has the changes of leader that decided a hazard, though the clock was set back"
    with scenarios, test_tabs {
  play(() => {
    (crew, manager) = (new_crew(), signed_in("admin"))
    wait(5m)
    _ = crew.olga.send(Server.hazards.post(hazard("Dust")))
    masks = add_remedy(crew.wes, 1, :protection, "Masks")
    screens = add_remedy(crew.wes, 1, :guard, "Screens")
    cast(crew.ann, 1, masks, :workable)
    cast(crew.ann, 1, screens, :unworkable("No room"))
    cast(crew.bo, 1, screens, :workable)
    move_clock(-2m)
    for login in ["bo", "cy"] {
      manager.send(Server.people.set_role(seen_account(manager, login), :worker))
    }

    wait(5m)
    crew.adopt(masks)
    both: List<Text> = ["Max took Cy off the crew leaders", "Max took Bo off the crew leaders"]
    tab = crew.wes.open_tab("/hazards/1")
    expect changes_in_history(tab) == both

    move_clock(-2m)
    manager.send(Server.people.set_role(seen_account(manager, "bo"), :leader))
    tab.reload()
    expect changes_in_history(tab) == both
  })
}
