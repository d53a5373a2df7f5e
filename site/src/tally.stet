// The ways of showing where the leaders stand on a remedy.
import icons { Icon }
import locale
import ../../src/records { Verdict }
import ../../src/report { Ballot, Remedy }
import ../../src/voting { Status }

pub view StatusBadge(status: Status) {
  match status {
    :voting => <span class="badge">"Undecided"</span>
    :tied => <span class="badge warning">"Tied"</span>
    :workable => <span class="badge success">"Workable"</span>
    :rejected => <span class="badge danger">"Rejected"</span>
  }
}

// A bar with a piece for each leader. The yeses fill it from one end and the noes from the other,
// so whichever side passes the middle has won.
pub view Tally(remedy: Remedy) {
  live yes = remedy.ballots.count(ballot => ballot.verdict is some(:workable))
  live no = remedy.ballots.count(ballot => ballot.verdict is some(:unworkable(_) | :wrong_step(_)))
  live total = remedy.ballots.size

  if @total > 0 {
    <div class="tally">
      <span class="bar" aria-hidden="true">
        for i in 0..@total {
          <i class.yes={i < @yes} class.no={i >= @total - @no}></i>
        }
      </span>
      <small>"{@yes} yes, {@no} no · {remedy.majority} of {@total} decides"</small>
    </div>
  }
}

pub view VoteList(ballots: [Ballot]) {
  live in_favor = ballots.filter(it => it.verdict is some(:workable)).map(it => it.name)
  live silent = ballots.filter(it => it.verdict is none).map(it => it.name)

  <ul class="votes">
    if not @in_favor.is_empty() {
      <li>
        <Icon name={icons.check} class="success"/><span>"Yes from {locale.list(@in_favor)}"</span>
      </li>
    }
    <Objections ballots={ballots}/>
    if not @silent.is_empty() {
      <li class="muted">
        <Icon name={icons.clock}/>
        <span>"Not voted: {locale.list(@silent)}"</span>
      </li>
    }
  </ul>
}

pub view ObjectionList(remedy: Remedy) {
  <ul class="votes"><Objections ballots={remedy.ballots}/></ul>
}

view Objections(ballots: [Ballot]) {
  for ballot in ballots {
    if ballot.verdict is some(verdict) and reason_for(verdict) is some(reason) {
      <li>
        <Icon name={icons.x} class="danger"/>
        <span class="typed"><b>"{ballot.name}: "</b>{reason}</span>
      </li>
    }
  }
}

// Every no has a reason, and a yes has none.
pub fn reason_for(verdict: Verdict) -> Text? {
  match verdict {
    :workable => none
    :unworkable(reason) => reason
    :wrong_step(step) => "Belongs under {step.title}"
  }
}
