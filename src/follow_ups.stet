// What a follow-up shows of the decisions that failed before it. Those never change, so this reads
// their own rows.
import ./records { Hazard }
import ./report { Ballot }
import ./state { State, Viewer }

// A copy keeps its number, so `remedy` is the same in each follow-up.
pub data Failure { key hazard: Int, remedy: Int, officer: Text, reason: Text }

// The hazard that a follow-up follows.
pub data FailedHazard {
  hazard: Int,
  ballots: List<List<Ballot>>,  // that counted in its decision, for each remedy in turn
  failures: List<Failure>,      // its own, and then those of the hazards before it
}

pub fn failed_hazard_of(db: State, viewer: Viewer, hazard: Hazard) -> FailedHazard? {
  failed = try hazard.follows
  case = db.case(viewer, failed) catch _ { panic("hazards are never removed") }
  FailedHazard {
    hazard: failed,
    ballots: report.remedies_of(db, viewer, case).map(remedy => remedy.ballots),
    failures: failures_from(db, viewer, failed),
  }
}

fn failures_from(db: State, viewer: Viewer, latest: Int) -> List<Failure> {
  var failures = List<Failure>(), next = some(latest)
  while next is some(number) {
    hazard = db.find_hazard(viewer, number) else panic("hazards are never removed")
    :adopted(decision) = hazard.outcome else panic("only an adopted remedy fails")
    entry = db.job(viewer, number)?.entries.last() else panic("its failure is on record")
    officer = db.name_of(viewer, entry.author_id)
    failures.push(Failure { hazard: number, remedy: decision.remedy, officer, reason: entry.words })
    next = hazard.follows
  }

  failures
}
