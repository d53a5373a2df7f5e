// Adopting a remedy, and the record of why the stronger ones were passed over.
import calls { Seen }
import icons { Icon }
import locale
import widgets/dialog
import ../../share/ladder { Step }
import ../../src/hazards
import ../../src/leaders { Appointment }
import ../../src/report { Adoption, Choice, Remedy, Report }
import ./assignment { AssignmentFields }
import ./leaders_screen { ChangeRow }
import ./tally { ObjectionList }

// The dialog stays open if the remedy is blocked meanwhile, so that the officer sees what by.
pub view AdoptButton(remedy: Remedy, report: Report) {
  live choice = calls.deciding_on(remedy.choice)
  var is_adopting = false

  if is_adoptable(remedy) {
    <button class="primary adopt" aria-label="Adopt: {remedy.text}" on.click={@is_adopting = true}>
      <Icon name={icons.shield_check}/>"Adopt this remedy"
    </button>
  }
  if @is_adopting {
    <AdoptDialog
      remedy={remedy}
      report={report}
      choice={@choice.seen}
      on.close={@is_adopting = false}
    />
  }
}

fn is_adoptable(remedy: Remedy) -> Bool { remedy.status is :workable and remedy.blockers == 0 }

view AdoptDialog(remedy: Remedy, report: Report, choice: Seen<Choice>, on.close) {
  <dialog.AlertDialog class="review" aria-label="Adopt this remedy?" on.close={on.close()}>
    <form key={remedy.number} on.submit={await Server.hazards.adopt(choice, form)}>
      <hgroup><h2>"Adopt this remedy?"</h2><p class="typed">{remedy.text}</p></hgroup>
      <PassedOver
        step={remedy.step}
        remedies={report.remedies}
        heading="The stronger steps that you're passing over"
      >
        view officer(step) {
          if report.steps_to_explain.has(step) { <ReasonField step={step}/> }
        }
      </PassedOver>
      <LeaderChanges changes={report.leader_changes}/>
      <AssignmentFields/>
      <div>
        <label>
          "Instructions for the crew (optional)" <textarea name="instructions" rows="2"></textarea>
        </label>
      </div>
      if is_adoptable(remedy) {
        <p class="muted">"This is final. It closes the hazard to new remedies and votes."</p>
      } else if remedy.blockers > 0 {
        <p class="alert danger" role="alert">
          "A stronger remedy is now standing. The crew leaders have to reject it first."
        </p>
      } else {
        <p class="alert danger" role="alert">"This remedy has just lost its majority."</p>
      }
      <footer>
        <button type="button" on.click={on.close()}>"Cancel"</button>
        <button class="primary" disabled={not is_adoptable(remedy)}>"Adopt"</button>
      </footer>
    </form>
  </dialog.AlertDialog>
}

// The server checks what's typed, so that its message can name the step.
view ReasonField(step: Step) {
  <div>
    <input type="hidden" name="answers[{step.rung}].step" value={step.name}/>
    <label>
      "Why are you passing over “{step.title}”?"
      <textarea name="answers[{step.rung}].text" rows="2" aria-required="true"></textarea>
    </label>
  </div>
}

// Its children go between the remedy and the steps that it passed over.
pub view DecisionRecord(adoption: Adoption, report: Report, children: view()) {
  live remedy = adoption.remedy
  live in_favor = @remedy.ballots.count(ballot => ballot.verdict is some(:workable))

  <div class="card decision" role="region" aria-label="Decision">
    <div class="adopted step-{@remedy.step.name}">
      <p class="eyebrow success"><Icon name={icons.shield_check}/>"Adopted remedy"</p>
      <h2 class="typed">{@remedy.text}</h2>
      <p class="row facts">
        <span class="step-name">"Step {@remedy.step.rung} · {@remedy.step.title}"</span>
        <span>
          "Backed by {@in_favor} of {@remedy.ballots.size.with_noun("crew leader", "crew leaders")}"
        </span>
        <span>"Adopted by {adoption.officer} · {locale.date_time(adoption.made_at)}"</span>
      </p>
      if not adoption.instructions.is_blank() {
        <p class="typed instructions">{adoption.instructions}</p>
      }
    </div>
    children()
    <PassedOver
      step={@remedy.step}
      remedies={report.remedies}
      heading="Why the stronger steps were passed over"
    >
      view officer(step) {
        if adoption.reasons.first_where(it => it.step == step) is some(given) {
          <p class="typed officer-reason">
            <b>"{adoption.officer}, safety officer: "</b>{given.reason}
          </p>
        }
      }
    </PassedOver>
    <LeaderChanges changes={report.leader_changes}/>
  </div>
}

view LeaderChanges(changes: [Appointment]) {
  if not changes.is_empty() {
    <div class="leader-changes">
      <h3>"Changes of crew leader while this hazard was open"</h3>
      <ul class="list">
        for i, change in changes key i { <ChangeRow change={change}/> }
      </ul>
    </div>
  }
}

// `officer` draws the officer's part of a step, below the leaders'.
view PassedOver(step: Step, remedies: [Remedy], heading: Str, officer: view(Step)) {
  live stronger_steps = Step.all.filter(it => it.is_stronger_than(step))

  <div class="passed-over">
    if @stronger_steps.is_empty() {
      <p>"This is the top of the ladder, so nothing stronger is passed over."</p>
    } else {
      <h3>{heading}</h3>
      for stronger in @stronger_steps {
        <PassedStep step={stronger} remedies={remedies.filter(it => it.step == stronger)}>
          officer(stronger)
        </PassedStep>
      }
    }
  </div>
}

view PassedStep(step: Step, remedies: [Remedy], children: view()) {
  <div class="passed step-{step.name}">
    <h4 class="step-name">"{step.rung}. {step.title}"</h4>
    <div class="reasons">
      if remedies.is_empty() { <p class="warning">"Nothing was proposed."</p> }
      for remedy in remedies {
        <div>
          <p class="typed proposal">
            {remedy.text}
            if remedy.status is not :rejected {
              " " <span class="badge danger">"Still standing"</span>
            }
          </p>
          <ObjectionList remedy={remedy}/>
        </div>
      }
      children()
    </div>
  </div>
}
