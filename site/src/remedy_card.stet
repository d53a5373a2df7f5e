// One proposed remedy, with its votes and a leader's buttons.
import calls
import icons { Icon }
import widgets/relative_time { RelativeTime }
import ../../share/ladder { Step }
import ../../src/follow_ups { FailedHazard }
import ../../src/records { Reason }
import ../../src/remedies { Stance }
import ../../src/report { Remedy, Report }
import ./decision { AdoptButton }
import ./tally { StatusBadge, Tally, VoteList }

pub view RemedyCard(remedy: Remedy, report: Report) {
  <article class="card remedy is-{remedy.status.name}" id="remedy-{remedy.number}">
    <div class="top">
      <hgroup>
        <h3 class="typed">{remedy.text}</h3>
        <p>
          <b>"Remedy {remedy.number}"</b>
          if remedy.first_author is some(first) {
            " · First proposed by {first} · Copied by {remedy.author} · "
          } else {
            " · Proposed by {remedy.author} · "
          }
          <RelativeTime at={remedy.proposed_at} is_past={true}/>
        </p>
        if remedy.from_duplicate is some(duplicate) {
          <p>
            "From "
            <a href="/hazards/{duplicate}">"hazard {duplicate}"</a>
            ", which was closed as a duplicate."
          </p>
        }
      </hgroup>
      if report.outcome is :adopted(adoption) and adoption.remedy.number == remedy.number {
        <span class="badge success"><Icon name={icons.shield_check}/>"Adopted"</span>
      } else {
        <StatusBadge status={remedy.status}/>
      }
    </div>
    <Tally remedy={remedy}/>
    <VoteList ballots={remedy.ballots}/>
    if report.failed_hazard is some(failed) { <LastTime failed={failed} number={remedy.number}/> }
    if report.outcome is :open and remedy.status is :workable and remedy.blockers > 0 {
      <p class="blocked warning">
        <Icon name={icons.lock}/>
        "Can't be adopted while {remedy.blockers.with_noun("stronger remedy is", "stronger remedies are")} still standing."
      </p>
    }
    if report.may_adopt {
      <AdoptButton remedy={remedy} report={report}/>
    }
    if report.may_vote { <VoteButtons hazard={report.number} remedy={remedy}/> }
  </article>
}

// This draws nothing for a remedy that wasn't on the failed hazard.
view LastTime(failed: FailedHazard, number: Int) {
  if failed.ballots.get(number - 1) is some(ballots) {
    <div class="last-time" role="group" aria-label="The past of remedy {number}">
      for failure in failed.failures if failure.remedy == number {
        <p class="typed failure">
          <b class="danger">"Failed on hazard {failure.hazard}."</b>
          " {failure.officer}: {failure.reason}"
        </p>
      }
      <small class="muted">"The votes on hazard {failed.hazard}, which don't count here"</small>
      <VoteList ballots={ballots}/>
    </div>
  }
}

// The two kinds of no, each of which has a form.
type Objection = unworkable | wrong_step

view VoteButtons(hazard: Int, remedy: Remedy) {
  live mine = remedy.ballots.first_where(ballot => ballot.is_mine)
  live verdict = @mine?.verdict
  live votes_cast = @mine?.votes_cast else 0
  live stance = calls.deciding_on(Stance { hazard, remedy: remedy.number, votes_cast: @votes_cast })
  var objection: Objection? = none

  action vote_no(reason: Reason) {
    skip if running

    await Server.remedies.vote(@stance.seen, :unworkable(reason))
    @objection = none
  }

  action vote_wrong_step(step: Step) {
    skip if running

    await Server.remedies.vote(@stance.seen, :wrong_step(step))
    @objection = none
  }

  <div class="actions" role="group" aria-label="Your vote on remedy {remedy.number}" tabindex="-1">
    if @objection is some(:unworkable) {
      <form key={remedy.number} on.submit={vote_no(form)}>
        <div>
          <label>
            "Why won't it work?"
            <textarea
              name="reason"
              rows="2"
              required
              autofocus
              placeholder="The whole crew will see this."
            ></textarea>
          </label>
        </div>
        <footer>
          <button type="button" on.click={@objection = none}>"Cancel"</button>
          <button class="danger">"Vote no"</button>
        </footer>
      </form>
    } else if @objection is some(:wrong_step) {
      <form key={remedy.number} on.submit={vote_wrong_step(form)}>
        <div>
          <label>
            "Which step does it belong on?"
            <select name="step" required autofocus>
              <option value="">"Choose a step"</option>
              for step in Step.all if step != remedy.step {
                <option value={step.name}>"{step.rung}. {step.title}"</option>
              }
            </select>
          </label>
        </div>
        <p class="muted">
          "This counts as a no. It also proposes these words on that step in your name, unless they're there already."
        </p>
        <footer>
          <button type="button" on.click={@objection = none}>"Cancel"</button>
          <button class="danger">"Vote wrong step"</button>
        </footer>
      </form>
    } else {
      <small class="muted prompt">
        "Your vote. A yes means both that this is workable and that it belongs under "
        <b>{remedy.step.title}</b> "."
      </small>
      <button
        class="yes"
        aria-label="Workable: {remedy.text}"
        aria-pressed={@verdict is some(:workable)}
        on.click={await Server.remedies.vote(@stance.seen, :workable)}
      >
        <Icon name={icons.check}/>"Workable"
      </button>
      <button
        class="no"
        aria-label="Not workable: {remedy.text}"
        aria-pressed={@verdict is some(:unworkable(_))}
        on.click={@objection = :unworkable}
      >
        <Icon name={icons.x}/>"Not workable"
      </button>
      <button
        class="no"
        aria-label="Wrong step: {remedy.text}"
        aria-pressed={@verdict is some(:wrong_step(_))}
        on.click={@objection = :wrong_step}
      >
        <Icon name={icons.arrow_up_down}/>"Wrong step"
      </button>
    }
  </div>
}
