// What the crew does about a hazard.
import calls { Seen }
import server/backend { Tx, User }
import ../share/ladder { Step }
import ./records { Details, RemedyText, Verdict }
import ./state { State, viewer_for }

// A hazard as someone read it.
pub data Subject { number: Int, details: Details }

pub fn subject_of(db: State, user: User, number: Int) -> Subject {
  Subject { number, details: db.case(viewer_for(user), number).hazard.details }
}

// Returns the proposal's number.
export mutation propose(
  user: User,
  edit db: State,
  edit tx: Tx,
  seen: Seen<Subject>,
  step: Step,
  text: RemedyText,
) -> Int {
  number = seen.value.number
  seen.check_unchanged(subject_of(db, user, number))
  db.propose(tx, number, step, text)
}

// A leader's vote on a remedy as they last saw it, so that an old screen can't undo a newer vote.
pub data Stance { hazard: Int, remedy: Int, verdict: Verdict? }

export mutation vote(
  user: User,
  edit db: State,
  edit tx: Tx,
  seen: Seen<Stance>,
  verdict: Verdict,
) {
  Stance { hazard, remedy, .. } = seen.value
  saved = db.own_verdict(viewer_for(user), hazard, remedy)
  if saved != verdict {
    seen.check_unchanged(
      Stance { hazard, remedy, verdict: saved },
      message: "You've voted on this from another screen. Check your vote, and try again.",
    )
  }

  db.cast_vote(tx, hazard, remedy, verdict)
}
