// What a safety officer does to a hazard.
import server/backend { Tx }
import ./records { Details }
import ./state { State }

// Returns the hazard's number.
export mutation post(edit db: State, edit tx: Tx, details: Details) -> Int {
  db.post_hazard(tx, details)
}
