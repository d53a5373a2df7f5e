// Closing a hazard that was posted twice.
import calls { Seen }
import server/backend { Tx, User }
import ./records { Explanation }
import ./remedies { Subject }
import ./state { State }

// `original` is the number of the hazard that this one repeats.
export mutation close(
  user: User,
  edit db: State,
  edit tx: Tx,
  seen: Seen<Subject>,
  original: Int,
  explanation: Explanation,
) {
  number = seen.value.number
  seen.check_unchanged(remedies.subject_of(db, user, number))
  db.close_as_duplicate(tx, number, original, explanation)
}
