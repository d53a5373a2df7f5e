// What has to hold of every screen.
import test_tabs { css }
import server/scenarios
import ./account { signed_in }
import ./hazards { hazard }
import ./helpers { crew_ready_to_adopt }
import ./main { play }

// A test's tab can't tap outside a dialog, so this asks for the kind that ignores such a tap.
test "a stray tap can't close a dialog, and lose what was typed in it" with scenarios, test_tabs {
  play(() => {
    crew = crew_ready_to_adopt()
    _ = crew.olga.send(Server.hazards.post(hazard("Noise")))
    (person, address, button) = each(
      (crew.wes, "/hazards/1", "Propose: Guard it"),
      (crew.olga, "/hazards/1", "Adopt: Masks"),
      (crew.olga, "/hazards/2", "Reword"),
      (crew.olga, "/hazards/2", "Withdraw"),
      (signed_in("admin"), "/people", "Invite someone"),
    )

    tab = person.open_tab(address)
    tab.click(button)
    expect tab.attribute(css("dialog"), "role") == "alertdialog"
  })
}
