// Seeing an adopted remedy through until it works.
import calls { Seen }
import time
import server/backend { Tx, User }
import ../share/job_stage { JobStage }
import ../share/roles { Role }
import ../share/wording { is_legible }
import ./people
import ./records { Act, Assignment, JobEntry, Remark }
import ./state {
  database, State, Viewer, is_available, is_copy, is_on_crew, is_same_idea, overseer_for,
  viewer_for,
}
import ./tracking { Job, Move }

pub data Candidate { key id: Text, name: Text, role: Role }

// Who can be given a job, in the order of their names.
export query candidates(user: User) -> List<Candidate> {
  viewer = overseer_for(user)
  people.available(viewer)
    .map(((id, role)) => Candidate { id, name: database.state().name_of(viewer, id), role })
    .sorted_by(it => it.name.lower_ascii())
}

// An assignment, with the person's name.
pub data Duty { person_id: Text, name: Text, due: time.Date }

pub fn duty_of(db: State, viewer: Viewer, assignment: Assignment) -> Duty {
  Assignment { person_id, due } = assignment
  Duty { person_id, name: db.name_of(viewer, person_id), due }
}

// An act as it's shown, with names in place of ids.
pub type JobDeed =
  | reassigned(from: Duty, to: Duty)
  | reported
  | not_finished
  | works
  | failed(follow_up: Int)

pub data Note { person: Text, deed: JobDeed, words: Text, made_at: Moment }

// The oldest comes first.
pub fn notes_of(db: State, viewer: Viewer, job: Job) -> List<Note> {
  claim result.size == job.entries.size
  claim every i in 0..result.size { shows_entry(result[i], job.entries[i], db) }

  List.filled_by(job.entries.size, i => note_on(db, viewer, job, i))
}

fn note_on(db: State, viewer: Viewer, job: Job, position: Int) -> Note {
  claim shows_entry(result, job.entries[position], db)

  entry = job.entries[position]
  deed: JobDeed = match entry.act {
    :reassigned(assignment) => {
      earlier = job.assignment_after(position) else panic("only a tracked job is reassigned")
      :reassigned(duty_of(db, viewer, earlier), duty_of(db, viewer, assignment))
    }
    :reported => :reported
    :not_finished => :not_finished
    :works => :works
    :failed(follow_up) => :failed(follow_up)
  }

  Note {
    person: db.name_of(viewer, entry.author_id),
    deed,
    words: entry.words,
    made_at: entry.made_at,
  }
}

// A job as someone read it. No act is ever erased, so the count changes just when there's a new
// one.
pub data Reading { hazard: Int, acts: Int }

// `moves` has those that the reader may make.
pub data JobSheet {
  reading: Reading,
  stage: JobStage,
  duty: Duty?,
  needs_someone: Bool,
  notes: List<Note>,
  moves: List<Move>,
}

// There's none unless a remedy has been adopted.
export query of_hazard(user: User, db: State, number: Int) -> JobSheet? {
  claim succeeds == (roles.with_rank(user.role) != :waiting)
  claim if succeeds { (result is none) == (db.saved_job(number) is none) }

  // Its buttons are for just what the reader may do, and send what an act expects.
  claim if succeeds and result is some(sheet) and db.saved_job(number) is some(job) {
    sheet.reading.hazard == number and sheet.reading.acts == job.entries.size and every move: Move {
      sheet.moves.has(move) == job.allows(move, roles.with_rank(user.role), user.id)
    }
  }

  viewer = viewer_for(user)
  job = try db.job(viewer, number)
  JobSheet {
    reading: Reading { hazard: number, acts: job.entries.size },
    stage: job.stage(),
    duty: job.assignment().map(it => duty_of(db, viewer, it)),
    needs_someone: db.needs_someone(viewer, job),
    notes: notes_of(db, viewer, job),
    moves: Move.all.filter(move => viewer.may_move(job, move)),
  }
}

export mutation reassign(
  user: User,
  edit db: State,
  edit tx: Tx,
  seen: Seen<Reading>,
  assignment: Assignment,
  words: Remark,
) {
  claim if is_on_crew(user, tx) {
    succeeds
      == (may_act(old db, tx, seen.value, :reassign, words)
        and is_new_plan(old db, tx, seen.value.hazard, assignment))
  }

  claim if succeeds {
    has_added(db, old db, tx, seen.value.hazard, :reassigned(assignment), words)
  }

  act_on(user, edit db, tx, seen, :reassigned(assignment), words)
}

export mutation report(
  user: User,
  edit db: State,
  edit tx: Tx,
  seen: Seen<Reading>,
  words: Remark,
) {
  claim if is_on_crew(user, tx) { succeeds == may_act(old db, tx, seen.value, :report, words) }
  claim if succeeds {
    has_added(db, old db, tx, seen.value.hazard, :reported, words)
  }

  act_on(user, edit db, tx, seen, :reported, words)
}

export mutation not_finished(
  user: User,
  edit db: State,
  edit tx: Tx,
  seen: Seen<Reading>,
  words: Remark,
) {
  claim if is_on_crew(user, tx) {
    succeeds == may_act(old db, tx, seen.value, :not_finished, words)
  }

  claim if succeeds {
    has_added(db, old db, tx, seen.value.hazard, :not_finished, words)
  }

  act_on(user, edit db, tx, seen, :not_finished, words)
}

export mutation works(user: User, edit db: State, edit tx: Tx, seen: Seen<Reading>, words: Remark) {
  claim if is_on_crew(user, tx) { succeeds == may_act(old db, tx, seen.value, :works, words) }
  claim if succeeds { has_added(db, old db, tx, seen.value.hazard, :works, words) }

  act_on(user, edit db, tx, seen, :works, words)
}

// Returns the follow-up's number.
export mutation declare_failed(
  user: User,
  edit db: State,
  edit tx: Tx,
  seen: Seen<Reading>,
  words: Remark,
) -> Int {
  spec failed = seen.value.hazard
  claim if is_on_crew(user, tx) {
    succeeds == may_act(old db, tx, seen.value, :declare_failed, words)
  }

  claim if succeeds { has_added(db, old db, tx, failed, :failed(result), words) }

  claim if succeeds {
    db.saved_hazard(result)?.follows == failed and every other: Int {
      other == result or db.saved_hazard(other) == (old db).saved_hazard(other)
    }
  }

  // No idea is lost, even from a duplicate, and no old vote decides the follow-up.
  claim if succeeds and (old db).is_valid() {
    db.has_open_hazard(result) and every number: Int {
      if (old db).saved_proposal(failed, number) is some(proposal) {
        is_copy(db.saved_proposal(result, number), proposal, number, tx)
      }
    }
  }

  claim if succeeds { db.has_inherited(result, old db, failed) }

  // It has nothing else, and a duplicate adds no words that are on that step already.
  claim if succeeds {
    every number: Int {
      if db.saved_proposal(result, number) is some(copied) {
        (old db).is_carried_over(copied, failed, number, tx)
          and (copied.source is none or every earlier in 1..number {
            db.saved_proposal(result, earlier) is some(other) and not is_same_idea(other, copied)
          })
      }
    }
  }

  saved = reading_of(db, user, seen.value.hazard)
  follow_up = db.declare_failed(tx, saved.hazard, words)
  check_up_to_date(seen, saved)
  follow_up
}

fn act_on(user: User, edit db: State, tx: Tx, seen: Seen<Reading>, act: Act, words: Remark) {
  saved = reading_of(db, user, seen.value.hazard)
  db.act_on_job(tx, saved.hazard, act, words)
  check_up_to_date(seen, saved)
}

fn reading_of(db: State, user: User, hazard: Int) -> Reading {
  Reading { hazard, acts: db.job(viewer_for(user), hazard)?.entries.size else 0 }
}

// This comes after the act, so that someone who can't make it at all is told why. If it fails, the
// act isn't saved.
fn check_up_to_date(seen: Seen<Reading>, saved: Reading) {
  seen.check_unchanged(
    saved,
    message: "Someone has acted on this job since you looked. Read that, and then decide.",
  )
}

// ## What the claims compare this with

// Whether the caller may make this move now, from an up-to-date screen, with words that can be
// seen.
spec fn may_act(db: State, tx: Tx, reading: Reading, move: Move, words: Str) -> Bool {
  db.saved_job(reading.hazard) is some(job)
    and job.allows(move, roles.with_rank(tx.role), tx.user_id)
    and job.entries.size == reading.acts
    and is_legible(words)
}

// Whether this changes just the date, or else names another person who can take the job.
spec fn is_new_plan(db: State, tx: Tx, hazard: Int, wanted: Assignment) -> Bool {
  job = db.saved_job(hazard) else return false
  if job.assignment() is some(current) and current.person_id == wanted.person_id {
    current.due != wanted.due
  } else {
    is_available(tx, wanted.person_id)
  }
}

spec fn has_added(after: State, before: State, tx: Tx, hazard: Int, act: Act, words: Str) -> Bool {
  (some(earlier), some(job)) = (before.saved_job(hazard), after.saved_job(hazard)) else return false
  job.entries.size == earlier.entries.size + 1
    and job.entries.last() is some(entry)
    and entry.act == act
    and entry.words == words
    and entry.author_id == tx.user_id
}

pub spec fn shows_duty(duty: Duty, assignment: Assignment, db: State) -> Bool {
  duty.name == db.saved_name(assignment.person_id) and duty.due == assignment.due
}

pub spec fn shows_act(deed: JobDeed, act: Act, db: State) -> Bool {
  match act {
    :reassigned(assignment) => deed is :reassigned(_, to) and shows_duty(to, assignment, db)
    :reported => deed is :reported
    :not_finished => deed is :not_finished
    :works => deed is :works
    :failed(follow_up) => deed is :failed(shown) and shown == follow_up
  }
}

spec fn shows_entry(note: Note, entry: JobEntry, db: State) -> Bool {
  note.person == db.saved_name(entry.author_id)
    and note.words == entry.words
    and note.made_at == entry.made_at
    and shows_act(note.deed, entry.act, db)
}
