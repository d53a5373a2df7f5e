// Closing a hazard that was posted twice.
import calls { Seen }
import server/backend { Tx, User }
import ./records { Explanation, Hazard }
import ./remedies { Subject }
import ./state { State, viewer_for }

// A hazard, as another one names it.
pub data Posting { key number: Int, title: Text, place: Text }

pub fn posting_of(number: Int, hazard: Hazard) -> Posting {
  Posting { number, title: hazard.details.title, place: hazard.details.place }
}

// The hazards that this one can be a duplicate of, newest first.
export query originals(user: User, db: State, number: Int) -> List<Posting> {
  viewer = viewer_for(user)
  others = db.all_hazards(viewer).filter(it => it.0 != number and db.can_be_original(viewer, it.0))
  others.map(it => posting_of(it.0, it.1)).reversed()
}

// `original` is the number of the hazard that this one repeats.
export mutation close(
  user: User,
  edit db: State,
  edit tx: Tx,
  seen: Seen<Subject>,
  original: Int,
  explanation: Explanation,
) {
  number = seen.value.number
  seen.check_unchanged(remedies.subject_of(db, user, number))
  db.close_as_duplicate(tx, number, original, explanation)
}
