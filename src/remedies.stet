// What the crew does about a hazard.
import calls { Seen }
import server/backend { Tx, User }
import server/store
import ../share/ladder { Step }
import ../share/wording { is_legible }
import ./records { Details, RemedyText, Verdict }
import ./state { State, is_explained, is_on_crew, viewer_for }
import ./voting

// A hazard as someone read it.
pub data Subject { number: Int, details: Details }

pub fn subject_of(db: State, user: User, number: Int) -> Subject {
  Subject { number, details: db.case(viewer_for(user), number).hazard.details }
}

// Returns the proposal's number.
export mutation propose(
  user: User,
  edit db: State,
  edit tx: Tx,
  seen: Seen<Subject>,
  step: Step,
  text: RemedyText,
) -> Int {
  // Anyone on the crew can propose a new idea, on any step of an open hazard as it's now worded.
  spec subject = seen.value
  claim if is_on_crew(user, tx) {
    succeeds
      == ((old db).has_open_hazard(subject.number)
        and (old db).saved_hazard(subject.number)?.details == subject.details
        and is_legible(text)
        and not (old db).has_idea(subject.number, step, text))
  }

  claim if succeeds {
    db.saved_proposal(subject.number, result) is some(saved)
      and saved.step == step
      and saved.text == text
  }

  number = seen.value.number
  seen.check_unchanged(subject_of(db, user, number))
  db.propose(tx, number, step, text)
}

// How often a leader had voted on a remedy when they looked, so that an old screen can't undo a
// newer vote.
pub data Stance { hazard: Int, remedy: Int, votes_cast: Int }

export mutation vote(
  user: User,
  edit db: State,
  edit tx: Tx,
  seen: Seen<Stance>,
  verdict: Verdict,
) {
  // A leader can vote either way on any remedy for an open hazard, unless their screen is behind
  // their own last vote.
  spec stance = seen.value
  claim never panics except [
    store.panic_key_is_taken,
    store.panic_too_many_rows,
    store.panic_missing_row,
  ]
  claim if is_on_crew(user, tx) {
    succeeds
      == ((old db).has_leader(user.id)
        and (old db).has_open_hazard(stance.hazard)
        and (old db).saved_proposal(stance.hazard, stance.remedy) is some(proposal)
        and is_explained(verdict, proposal)
        and (voting.votes_cast(proposal, user.id) == stance.votes_cast
          or voting.verdict_of(proposal, user.id) == verdict))
  }

  claim if succeeds {
    db.saved_proposal(stance.hazard, stance.remedy) is some(proposal)
      and voting.verdict_of(proposal, tx.user_id) == verdict
  }

  // A Wrong step never loses the idea.
  claim if succeeds and verdict is :wrong_step(step) {
    db.saved_proposal(stance.hazard, stance.remedy) is some(proposal)
      and db.has_idea(stance.hazard, step, proposal.text)
  }

  Stance { hazard, remedy, .. } = seen.value
  (saved, votes_cast) = db.own_votes(viewer_for(user), hazard, remedy)
  if saved != verdict {
    seen.check_unchanged(
      Stance { hazard, remedy, votes_cast },
      message: "You've voted on this from another screen. Check your vote, and try again.",
    )
  }

  db.cast_vote(tx, hazard, remedy, verdict)
}

// Proves that a vote which proposes nothing can't reach those panics either. Nothing calls this.
pub fn plain_vote(user: User, edit db: State, edit tx: Tx, seen: Seen<Stance>, verdict: Verdict) {
  require verdict is not :wrong_step(_)
  claim never panics

  vote(user, edit db, edit tx, seen, verdict)
}
