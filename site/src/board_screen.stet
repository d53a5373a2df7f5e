// The first screen, which lists the hazards that still need a remedy.
import icons { Icon }
import ../../src/board { OpenHazard }
import ./layout { Shell }

view BoardScreen() at "/" in Shell {
  live board = await Server.board.open_hazards()

  <title>"Open hazards"</title>
  <main class="flow">
    <header>
      <h1>"Open hazards"</h1>
      if @board.may_post {
        <a class="button primary" href="/hazards/new"><Icon name={icons.plus}/>"Post a hazard"</a>
      }
    </header>
    if @board.hazards.is_empty() { <p class="empty">"No hazard is waiting for a remedy."</p> }
    <ul class="list">
      for hazard in @board.hazards { <HazardCard hazard={hazard}/> }
    </ul>
  </main>
}

view HazardCard(hazard: OpenHazard) {
  <li>
    <h3><a href="/hazards/{hazard.number}">{hazard.details.title}</a></h3>
    <span class="badge {hazard.details.risk.tone}">{hazard.details.risk.label}</span>
  </li>
}
