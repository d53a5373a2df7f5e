// The forms on which an officer posts, rewords or withdraws a hazard, and their buttons.
import calls
import editing { Draft }
import icons { Icon }
import router
import widgets/dialog
import ../../share/risk { Risk }
import ../../src/hazards
import ../../src/records { Details }
import ../../src/remedies { Subject }
import ../../src/report { Report }
import ./duplicates { DuplicateDialog }
import ./layout { Field, Shell }

view NewHazardScreen() at "/hazards/new" in Shell {
  var draft = Draft<Details>.blank()

  <title>"Post a hazard"</title>
  <main class="flow narrow">
    <hgroup>
      <h1>"Post a hazard"</h1>
      <p>"Describe the danger, and leave the remedies to the crew."</p>
    </hgroup>
    <form
      class="card"
      edits={edit @draft}
      key={0}
      on.submit={
        number = await Server.hazards.post(form)
        router.replace("/hazards/{number}")
      }
    >
      <HazardFields details={edit @draft}/>
      <footer>
        <button type="button" on.click={router.push("/")}>"Cancel"</button>
        <button class="primary">"Post hazard"</button>
      </footer>
    </form>
  </main>
}

// A form that's open stays so if a remedy is proposed meanwhile, and the server then says why it's
// too late.
pub view HazardButtons(report: Report) {
  live subject = calls.deciding_on(Subject { number: report.number, details: report.details })
  var is_rewording = false
  var is_withdrawing = false
  var is_closing = false

  if report.may_change {
    <button class="small" on.click={@is_rewording = true}>
      <Icon name={icons.pencil}/>"Reword"
    </button>
    <button class="small" on.click={@is_withdrawing = true}>
      <Icon name={icons.archive}/>"Withdraw"
    </button>
  }
  if report.may_close {
    <button class="small" on.click={@is_closing = true}>
      <Icon name={icons.copy_x}/>"Close as duplicate"
    </button>
  }
  if @is_rewording {
    <RewordDialog report={report} on.close={@is_rewording = false}/>
  }
  if @is_withdrawing {
    <WithdrawDialog subject={@subject.seen} on.close={@is_withdrawing = false}/>
  }
  if @is_closing {
    <DuplicateDialog subject={@subject.seen} on.close={@is_closing = false}/>
  }
}

view RewordDialog(report: Report, on.close) {
  var draft = Draft.of(report.details)

  <dialog.AlertDialog aria-label="Reword this hazard" on.close={on.close()}>
    <form
      edits={edit @draft}
      key={report.number}
      on.submit={
        await Server.hazards.reword(report.number, form)
        on.close()
      }
    >
      <h2>"Reword this hazard"</h2>
      <HazardFields details={edit @draft}/>
      <footer>
        <button type="button" on.click={on.close()}>"Cancel"</button>
        <button class="primary">"Save"</button>
      </footer>
    </form>
  </dialog.AlertDialog>
}

view WithdrawDialog(subject: calls.Seen<Subject>, on.close) {
  <dialog.AlertDialog aria-label="Withdraw this hazard?" on.close={on.close()}>
    <form
      on.submit={
        await Server.hazards.withdraw(subject, form)
        on.close()
      }
    >
      <hgroup>
        <h2>"Withdraw this hazard?"</h2>
        <p>"It closes with no remedy, and stays on record with your reason."</p>
      </hgroup>
      <Field label="Why is it being withdrawn?" name="explanation" required autofocus/>
      <footer>
        <button type="button" on.click={on.close()}>"Cancel"</button>
        <button class="danger">"Withdraw hazard"</button>
      </footer>
    </form>
  </dialog.AlertDialog>
}

view HazardFields(edit details: Draft<Details>) {
  <Field label="What's the hazard?" value={edit @details.title} required autofocus/>
  <Field label="Where is it?" value={edit @details.place} required/>
  <div>
    <label>
      "How serious is it?"
      <select value={edit @details.risk} required>
        for risk in Risk.all { <option value={risk.name}>{risk.label}</option> }
      </select>
    </label>
  </div>
  <div>
    <label>
      "Who could be hurt, and how?"
      <textarea rows="4" value={edit @details.description}></textarea>
    </label>
  </div>
}
