// One proposed remedy, with its votes and a leader's buttons.
import calls
import icons { Icon }
import widgets/relative_time { RelativeTime }
import ../../src/records { Reason }
import ../../src/remedies { Stance }
import ../../src/report { Remedy, Report }
import ./decision { AdoptButton }
import ./tally { StatusBadge, Tally, VoteList }

pub view RemedyCard(remedy: Remedy, report: Report) {
  <article class="card remedy is-{remedy.status.name}" id="remedy-{remedy.number}">
    <div class="top">
      <hgroup>
        <h3 class="typed">{remedy.text}</h3>
        <p>
          <b>"Remedy {remedy.number}"</b>
          " · Proposed by {remedy.author} · " <RelativeTime at={remedy.proposed_at} is_past={true}/>
        </p>
      </hgroup>
      if report.stage is :adopted(adoption) and adoption.remedy.number == remedy.number {
        <span class="badge success"><Icon name={icons.shield_check}/>"Adopted"</span>
      } else {
        <StatusBadge status={remedy.status}/>
      }
    </div>
    <Tally remedy={remedy}/>
    <VoteList remedy={remedy}/>
    if report.stage is :open and remedy.status is :workable and remedy.blockers > 0 {
      <p class="blocked warning">
        <Icon name={icons.lock}/>
        "Can't be adopted while {remedy.blockers.with_noun("stronger remedy is", "stronger remedies are")} still standing."
      </p>
    }
    if report.may_adopt {
      <AdoptButton remedy={remedy} remedies={report.remedies}/>
    }
    if report.may_vote { <VoteButtons hazard={report.number} remedy={remedy}/> }
  </article>
}

view VoteButtons(hazard: Int, remedy: Remedy) {
  live mine = remedy.ballots.first_where(ballot => ballot.is_mine)
  live verdict = @mine?.verdict
  live votes_cast = @mine?.votes_cast else 0
  live stance = calls.deciding_on(Stance { hazard, remedy: remedy.number, votes_cast: @votes_cast })
  var is_objecting = false

  action vote_no(reason: Reason) {
    skip if running

    await Server.remedies.vote(@stance.seen, :unworkable(reason))
    @is_objecting = false
  }

  <div class="actions" tabindex="-1">
    if @is_objecting {
      <form key={remedy.number} on.submit={vote_no(form)}>
        <div>
          <label>
            "Why won't it work?"
            <textarea
              name="reason"
              rows="2"
              required
              autofocus
              placeholder="The whole crew will see this."
            ></textarea>
          </label>
        </div>
        <footer>
          <button type="button" on.click={@is_objecting = false}>"Cancel"</button>
          <button class="danger">"Vote no"</button>
        </footer>
      </form>
    } else {
      <small class="muted prompt">"Your vote"</small>
      <button
        class="yes"
        aria-label="Workable: {remedy.text}"
        aria-pressed={@verdict is some(:workable)}
        on.click={await Server.remedies.vote(@stance.seen, :workable)}
      >
        <Icon name={icons.check}/>"Workable"
      </button>
      <button
        class="no"
        aria-label="Not workable: {remedy.text}"
        aria-pressed={@verdict is some(:unworkable(_))}
        on.click={@is_objecting = true}
      >
        <Icon name={icons.x}/>"Not workable"
      </button>
    }
  </div>
}
