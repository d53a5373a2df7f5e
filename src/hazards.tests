import test_tabs
import server/scenarios { anonymous, kill, start }
import ../share/risk { Risk }
import ../share/roles { Role }
import ./main { play }
import ./people { invited }
import ./records { Title }

pub fn hazard(title: Title, risk: Risk = :high) -> Details {
  Details { title, place: "Level 2", risk, description: "" }
}

test "an officer posts a hazard, after a mistake is explained" with scenarios, test_tabs {
  play(() => {
    tab = invited("olga", :officer).0.open_tab("/")
    expect tab.is_visible("No hazard is waiting for a remedy.")
    tab.click("Post a hazard")
    tab.type("What's the hazard?", "Silica dust")
    tab.type("Where is it?", "-")
    tab.type("How serious is it?", "medium")
    tab.click("Post hazard")
    expect tab.is_visible("Say where it is, in up to 80 characters.")
    tab.type("Where is it?", "Level 2")
    tab.click("Post hazard")
    expect tab.is_visible("Silica dust") and tab.is_visible("Medium risk")
  })
}

test "nobody but an officer can post a hazard" with scenarios, test_tabs {
  play(() => {
    (ann, _) = invited("ann", each(Role.worker, :leader, :manager))
    expect not ann.open_tab("/").is_visible("Post a hazard")
    expect ann.send(Server.hazards.post(hazard("Dust"))) fails e
      and e.message == "Only a safety officer can post or change a hazard."
    expect anonymous().send(Server.hazards.post(hazard("Dust"))) fails e and e.kind is :signed_out
  })
}

test "a hazard is posted once, even if it's sent again after the server is killed" with scenarios {
  play(() => {
    (olga, _) = invited("olga", :officer)
    same_call = olga.with_header("idempotency-key", "k1")
    expect same_call.send(Server.hazards.post(hazard("Dust"))) == 1
    kill()
    start([])
    expect same_call.send(Server.hazards.post(hazard("Dust"))) == 1
    expect olga.send(Server.hazards.post(hazard("Noise"))) == 2
  })
}
