// What the crew does about a hazard.
import calls { Seen }
import server/backend { Tx, User }
import ../share/ladder { Step }
import ./records { Details, RemedyText }
import ./state { State, viewer_for }

// A hazard as someone read it.
pub data Subject { number: Int, details: Details }

// Returns the proposal's number.
export mutation propose(
  user: User,
  edit db: State,
  edit tx: Tx,
  seen: Seen<Subject>,
  step: Step,
  text: RemedyText,
) -> Int {
  number = seen.value.number
  seen.check_unchanged(Subject {
    number,
    details: db.case(viewer_for(user), number).hazard.details,
  })

  db.propose(tx, number, step, text)
}
