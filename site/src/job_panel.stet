// A decision's job, with its record and the reader's buttons.
import calls { Seen }
import locale
import time
import widgets/dialog
import ../../src/jobs { JobDeed, JobSheet, Note, Reading }
import ../../src/records { Assignment, Remark }
import ../../src/tracking { Move }
import ./assignment { AssignmentFields, describe_duty }
import ./job_badges { JobBadges }

// A dialog stays open if someone else acts meanwhile, so that what was typed isn't lost.
pub view JobPanel(job: JobSheet) {
  live reading = calls.deciding_on(job.reading)
  var making: Move? = none

  <div class="job" role="region" aria-label="Job" tabindex="-1">
    <div class="row summary">
      <h3>"The job"</h3>
      <JobBadges stage={job.stage} due={job.duty?.due} needs_someone={job.needs_someone}/>
      if job.duty is some(duty) {
        <span class="duty">{describe_duty(duty)}</span>
      } else {
        <span class="muted">"This was decided before the app followed remedies up."</span>
      }
    </div>
    if not job.notes.is_empty() {
      <ol>
        for i, note in job.notes key i { <li><NoteText note={note}/></li> }
      </ol>
    }
    if job.notes.last()?.deed is some(:failed(follow_up)) {
      <p class="follow-up">
        "The follow-up is " <a href="/hazards/{follow_up}">"hazard {follow_up}"</a> "."
      </p>
    }
    if not job.moves.is_empty() {
      <div class="row moves">
        for move in job.moves {
          <button class={wording_for(move).tone} on.click={@making = move}>
            {wording_for(move).button}
          </button>
        }
      </div>
    }
    if @making is some(move) {
      <MoveDialog move={move} job={job} seen={@reading.seen} on.close={@making = none}/>
    }
  </div>
}

view NoteText(note: Note) {
  <p class="typed"><b>{note.person}</b> " {describe_act(note.deed)}: {note.words}"</p>
  <small class="muted">{locale.date_time(note.made_at)}</small>
}

pub fn describe_act(deed: JobDeed) -> Text {
  match deed {
    :reassigned(from, to) => "changed the job from {describe_duty(from)}, to {describe_duty(to)}"
    :reported => "reported the remedy in place"
    :not_finished => "answered Not finished"
    :works => "answered Works"
    :failed(_) => "declared that the remedy has failed"
  }
}

data Wording { button: Literal, tone: Literal, effect: Literal, question: Literal, submit: Literal }

fn wording_for(move: Move) -> Wording {
  match move {
    :report => Wording {
      button: "Report it in place",
      tone: "primary",
      effect: "A safety officer will then check that it works.",
      question: "What was done?",
      submit: "Send report",
    }
    :not_finished => Wording {
      button: "Not finished",
      tone: "neutral",
      effect: "The job is then to do again, with the same person and date.",
      question: "Why isn't it finished?",
      submit: "Answer Not finished",
    }
    :works => Wording {
      button: "Works",
      tone: "primary",
      effect: "This takes the job off the board.",
      question: "What did you check?",
      submit: "Answer Works",
    }
    :reassign => Wording {
      button: "Change person or date",
      tone: "neutral",
      effect: "The earlier person and date stay on record.",
      question: "Why is it being changed?",
      submit: "Save change",
    }
    :declare_failed => Wording {
      button: "It has failed",
      tone: "neutral",
      effect: "This ends the job for good. It posts a follow-up hazard in your name, with a copy of every remedy from this hazard and its duplicates, and none of the votes.",
      question: "Why has it failed?",
      submit: "Declare it failed",
    }
  }
}

// The dialog covers the record, so it repeats the latest act.
view MoveDialog(move: Move, job: JobSheet, seen: Seen<Reading>, on.close) {
  live wording = wording_for(move)

  // Only a change of plan has the last two fields. If each arm read `form` for itself, blank words
  // would get the browser's "This is required." in place of their own message.
  action send(words: Remark, person_id: Text?, due: time.Date?) {
    skip if running

    match move {
      :report => await Server.jobs.report(seen, words)
      :not_finished => await Server.jobs.not_finished(seen, words)
      :works => await Server.jobs.works(seen, words)
      :reassign => {
        (some(person), some(day)) = (person_id, due) else panic("both fields are required")
        await Server.jobs.reassign(seen, Assignment { person_id: person, due: day }, words)
      }
      :declare_failed => _ = await Server.jobs.declare_failed(seen, words)
    }

    await on.close()
  }

  <dialog.AlertDialog aria-label={@wording.button} on.close={on.close()}>
    <form on.submit={send(form)}>
      <hgroup><h2>{@wording.button}</h2><p>{@wording.effect}</p></hgroup>
      if job.notes.last() is some(note) { <div class="latest"><NoteText note={note}/></div> }
      if move is :reassign { <AssignmentFields current={job.duty}/> }
      <div>
        <label>
          {@wording.question} <textarea name="words" rows="3" required autofocus></textarea>
        </label>
      </div>
      <footer>
        <button type="button" on.click={on.close()}>"Cancel"</button>
        <button class="primary">{@wording.submit}</button>
      </footer>
    </form>
  </dialog.AlertDialog>
}
