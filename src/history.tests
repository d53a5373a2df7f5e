import test_tabs { css }
import server/scenarios { wait }
import ./account { signed_in }
import ./helpers { add_remedy, cast, crew_ready_to_adopt }
import ./main { play }
import ./people { invited, seen_account }

test "the history keeps changed votes, and changes of leader while it was open"
    with scenarios, test_tabs {
  play(() => {
    (crew, manager) = (crew_ready_to_adopt(), signed_in("admin"))
    screens = add_remedy(crew.wes, 1, :guard, "Screens")
    cast(crew.cy, 1, 1, :unworkable("They fog up"))
    cast(crew.cy, 1, 1, :workable)
    cast(crew.cy, 1, 1, :workable)  // Saying it again adds nothing.
    crew.reject(screens)
    manager.send(Server.people.set_role(seen_account(manager, "cy"), :worker))
    crew.adopt(1)
    wait(1m)
    _ = invited("Di", :leader)

    tab = crew.wes.open_tab("/hazards/1")
    tab.click("Show 3 earlier")
    expect tab.texts(css(".history p")) == [
      "Olga adopted “Masks”",
      "Max took Cy off the crew leaders",
      "Bo voted no on “Screens”",
      "Too heavy",
      "Ann voted no on “Screens”",
      "No room",
      "Cy voted yes on “Masks”",
      "Cy voted no on “Masks”",
      "They fog up",
      "Wes proposed “Screens”",
      "Bo voted yes on “Masks”",
      "Ann voted yes on “Masks”",
      "Wes proposed “Masks”",
      "Olga posted the hazard",
    ]
  })
}
