// The five steps, from the strongest down, each with the remedies that were proposed on it.
import calls { Seen }
import icons { Icon }
import widgets/dialog
import ../../share/ladder { Step }
import ../../src/remedies { Subject }
import ../../src/report { Report }
import ./remedy_card { RemedyCard }

pub view Ladder(report: Report) {
  live subject = calls.deciding_on(Subject { number: report.number, details: report.details })
  var proposing_on: Step? = none

  <ol class="ladder" aria-label="Remedies, strongest first">
    for step in Step.all {
      <Rung step={step} report={report} on.propose={@proposing_on = step}/>
    }
  </ol>
  if @proposing_on is some(step) {
    <ProposalDialog step={step} subject={@subject.seen} on.close={@proposing_on = none}/>
  }
}

view Rung(step: Step, report: Report, on.propose) {
  live remedies = report.remedies.filter(remedy => remedy.step == step)

  <li class="rung step-{step.name}" class.is-empty={@remedies.is_empty()}>
    <span class="marker" aria-hidden="true">{step.rung}</span>
    <div class="title">
      <hgroup><h2>{step.title}</h2><p>{step.hint}</p></hgroup>
      if report.outcome is :open {
        <button class="small" aria-label="Propose: {step.title}" on.click={on.propose()}>
          <Icon name={icons.plus}/>"Propose"
        </button>
      }
    </div>
    for remedy in @remedies { <RemedyCard remedy={remedy} report={report}/> }
  </li>
}

view ProposalDialog(step: Step, subject: Seen<Subject>, on.close) {
  <dialog.AlertDialog aria-label="Propose a remedy" on.close={on.close()}>
    <form
      on.submit={
        _ = await Server.remedies.propose(subject, form)
        on.close()
      }
    >
      <hgroup><h2>"Propose a remedy"</h2><p class="typed">{subject.value.details.title}</p></hgroup>
      <label>
        "Step"
        <select name="step" value={step.name}>
          for choice in Step.all {
            <option value={choice.name}>"{choice.rung}. {choice.title}"</option>
          }
        </select>
      </label>
      <div>
        <label>
          "What should we do?" <textarea name="text" rows="3" required autofocus></textarea>
        </label>
      </div>
      <p class="muted">"Once it's posted, nobody can change or delete it, not even you."</p>
      <footer>
        <button type="button" on.click={on.close()}>"Cancel"</button>
        <button class="primary">"Post remedy"</button>
      </footer>
    </form>
  </dialog.AlertDialog>
}
