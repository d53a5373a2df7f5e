// The strongest remedy that's still standing, and what it's waiting for.
import locale
import ../../src/report { Remedy, Report }
import ./tally { Tally }

pub view Standing(report: Report) {
  <div class="standing dark" role="region" aria-label="Strongest remedy still standing">
    if report.front_runner is some(remedy) {
      <FrontRunner remedy={remedy} remedies={report.remedies}/>
    } else if report.remedies.is_empty() {
      <div>
        <h2>"No remedies yet"</h2>
        <p class="muted">
          "Start at the top of the ladder: could this hazard be removed altogether?"
        </p>
      </div>
    } else {
      <div>
        <h2>"Every remedy so far has been rejected"</h2>
        <p class="muted">
          "Read the leaders' reasons below, and propose something that gets round them."
        </p>
      </div>
    }
  </div>
}

view FrontRunner(remedy: Remedy, remedies: [Remedy]) {
  live rivals = remedies.count(it => it.step == remedy.step and it.status is not :rejected) - 1

  <div class="step-{remedy.step.name}">
    <p class="eyebrow">"Strongest remedy still standing"</p>
    <h2 class="typed"><a href="#remedy-{remedy.number}">{remedy.text}</a></h2>
    <p class="row facts">
      <span class="step-name">"Step {remedy.step.rung} · {remedy.step.title}"</span>
      if @rivals > 0 {
        <span>"{@rivals.with_noun("other", "others")} standing on this step"</span>
      }
    </p>
  </div>
  <div class="next">
    <p class="awaited" role="status">{awaited(remedy)}</p>
    <Tally remedy={remedy}/>
  </div>
}

// Says what has to happen next to a hazard's front-runner.
pub fn awaited(remedy: Remedy) -> Text {
  claim (result == "Ready for the safety officer to adopt")
    == (remedy.status is :workable and remedy.ballots.size > 0)

  if remedy.ballots.is_empty() { return "Waiting for a site manager to name the crew leaders" }
  if remedy.status is :workable { return "Ready for the safety officer to adopt" }
  if remedy.status is :tied { return "Tied, until a leader changes their vote" }

  silent = remedy.ballots.filter(ballot => ballot.verdict is none)
  "Waiting for {locale.list(silent.map(ballot => ballot.name))}"
}
