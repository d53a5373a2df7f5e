// Seeing an adopted remedy through until it works.
import calls { Seen }
import time
import server/backend { Tx, User }
import ../share/job_stage { JobStage }
import ../share/roles { Role }
import ./people
import ./records { Act, Assignment, Remark }
import ./state { database, State, Viewer, overseer_for, viewer_for }
import ./tracking { Job, Move }

pub data Candidate { key id: Text, name: Text, role: Role }

// Who can be given a job, in the order of their names.
export query candidates(user: User) -> List<Candidate> {
  viewer = overseer_for(user)
  people.available(viewer)
    .map(((id, role)) => Candidate { id, name: database.state().name_of(viewer, id), role })
    .sorted_by(it => it.name.lower_ascii())
}

// An assignment, with the person's name.
pub data Duty { person_id: Text, name: Text, due: time.Date }

pub fn duty_of(db: State, viewer: Viewer, assignment: Assignment) -> Duty {
  Assignment { person_id, due } = assignment
  Duty { person_id, name: db.name_of(viewer, person_id), due }
}

// An act as it's shown, with names in place of ids.
pub type JobDeed =
  | reassigned(from: Duty, to: Duty)
  | reported
  | not_finished
  | works
  | failed(follow_up: Int)

pub data Note { person: Text, deed: JobDeed, words: Text, made_at: Moment }

// The oldest comes first.
pub fn notes_of(db: State, viewer: Viewer, job: Job) -> List<Note> {
  List.filled_by(job.entries.size, i => note_on(db, viewer, job, i))
}

fn note_on(db: State, viewer: Viewer, job: Job, position: Int) -> Note {
  entry = job.entries[position]
  deed: JobDeed = match entry.act {
    :reassigned(assignment) => {
      earlier = job.assignment_after(position) else panic("only a tracked job is reassigned")
      :reassigned(duty_of(db, viewer, earlier), duty_of(db, viewer, assignment))
    }
    :reported => :reported
    :not_finished => :not_finished
    :works => :works
    :failed(follow_up) => :failed(follow_up)
  }

  Note {
    person: db.name_of(viewer, entry.author_id),
    deed,
    words: entry.words,
    made_at: entry.made_at,
  }
}

// A job as someone read it. No act is ever erased, so the count changes just when there's a new
// one.
pub data Reading { hazard: Int, acts: Int }

// `moves` has those that the reader may make.
pub data JobSheet {
  reading: Reading,
  stage: JobStage,
  duty: Duty?,
  needs_someone: Bool,
  notes: List<Note>,
  moves: List<Move>,
}

// There's none unless a remedy has been adopted.
export query of_hazard(user: User, db: State, number: Int) -> JobSheet? {
  viewer = viewer_for(user)
  job = try db.job(viewer, number)
  JobSheet {
    reading: Reading { hazard: number, acts: job.entries.size },
    stage: job.stage(),
    duty: job.assignment().map(it => duty_of(db, viewer, it)),
    needs_someone: db.needs_someone(viewer, job),
    notes: notes_of(db, viewer, job),
    moves: Move.all.filter(move => viewer.may_move(job, move)),
  }
}

export mutation reassign(
  user: User,
  edit db: State,
  edit tx: Tx,
  seen: Seen<Reading>,
  assignment: Assignment,
  words: Remark,
) {
  act_on(user, edit db, tx, seen, :reassigned(assignment), words)
}

export mutation report(
  user: User,
  edit db: State,
  edit tx: Tx,
  seen: Seen<Reading>,
  words: Remark,
) {
  act_on(user, edit db, tx, seen, :reported, words)
}

export mutation not_finished(
  user: User,
  edit db: State,
  edit tx: Tx,
  seen: Seen<Reading>,
  words: Remark,
) {
  act_on(user, edit db, tx, seen, :not_finished, words)
}

export mutation works(user: User, edit db: State, edit tx: Tx, seen: Seen<Reading>, words: Remark) {
  act_on(user, edit db, tx, seen, :works, words)
}

// Returns the follow-up's number.
export mutation declare_failed(
  user: User,
  edit db: State,
  edit tx: Tx,
  seen: Seen<Reading>,
  words: Remark,
) -> Int {
  saved = reading_of(db, user, seen.value.hazard)
  follow_up = db.declare_failed(tx, saved.hazard, words)
  check_up_to_date(seen, saved)
  follow_up
}

fn act_on(user: User, edit db: State, tx: Tx, seen: Seen<Reading>, act: Act, words: Remark) {
  saved = reading_of(db, user, seen.value.hazard)
  db.act_on_job(tx, saved.hazard, act, words)
  check_up_to_date(seen, saved)
}

fn reading_of(db: State, user: User, hazard: Int) -> Reading {
  Reading { hazard, acts: db.job(viewer_for(user), hazard)?.entries.size else 0 }
}

// This comes after the act, so that someone who can't make it at all is told why. If it fails, the
// act isn't saved.
fn check_up_to_date(seen: Seen<Reading>, saved: Reading) {
  seen.check_unchanged(
    saved,
    message: "Someone has acted on this job since you looked. Read that, and then decide.",
  )
}
