// How a job moves from stage to stage. All that's saved is its record, so the two can't disagree.
import ../share/job_stage { JobStage }
import ../share/roles { Role }
import ./records { Act, Assignment, JobEntry }

// `first` is the decision's assignment, and the entries are in the order that they were saved.
pub data Job { first: Assignment?, entries: List<JobEntry> }

pub fn Job.stage(self) -> JobStage {
  match @entries.last()?.act {
    none => if @first is none { :not_tracked } else { :to_do }
    some(:reassigned(_) | :not_finished) => :to_do
    some(:reported) => :to_check
    some(:works) => :working
    some(:failed(_)) => :failed
  }
}

pub fn Job.assignment(self) -> Assignment? { @assignment_after(@entries.size) }

// Who had the job, and by when, once there had been this many acts.
pub fn Job.assignment_after(self, acts: Int) -> Assignment? {
  require 0 <= acts <= @entries.size
  claim if (every i in 0..acts { @entries[i].act is not :reassigned(_) }) { result == @first }
  claim every i in 0..acts {
    if @entries[i].act is :reassigned(assignment)
        and (every j in i + 1..acts { @entries[j].act is not :reassigned(_) }) {
      result == assignment
    }
  }

  latest = @entries[..acts].last_where(it => it.act is :reassigned(_))
  if latest?.act is some(:reassigned(assignment)) { assignment } else { @first }
}

pub fn Job.is_given_to(self, id: Str) -> Bool { @assignment()?.person_id == id }

// Whether the report that's waiting to be checked is this person's.
pub fn Job.was_reported_by(self, id: Str) -> Bool {
  @entries.last() is some(entry) and entry.act is :reported and entry.author_id == id
}

// The kinds of act, each of which has a button.
pub type Move = report | not_finished | works | reassign | declare_failed

pub table move_of(act: Act) -> Move {
  :reassigned(_) => :reassign
  :reported      => :report
  :not_finished  => :not_finished
  :works         => :works
  :failed(_)     => :declare_failed
}

// Says why a move can't be made at this stage, or gives none if it can. The first row that matches
// wins.
pub table stage_refusal(stage: JobStage, move: Move) -> Str? {
  :failed      | _                       => "This remedy has been declared failed, so its job has ended."
  _            | :declare_failed         => none
  :to_do       | :report or :reassign    => none
  :to_do       | _                       => "This job is still to do, so there's no report to answer."
  :to_check    | :not_finished or :works => none
  :to_check    | _                       => "This remedy has been reported in place, and is waiting to be checked."
  :working     | _                       => "This remedy has already been found to work."
  :not_tracked | _                       => "This decision was made before there were jobs, so it has none."
}

// ## The rules for a job, as NOTES.md gives them
// The claims compare the code with these, so they read the record for themselves.

spec fn Job.is_to_do(self) -> Bool {
  latest = @entries.last() else return @first is not none
  latest.act is :reassigned(_) | :not_finished
}

pub spec fn Job.is_under_way(self) -> Bool {
  @is_to_do() or @entries.last()?.act is some(:reported)
}

pub spec fn Job.has_failed(self) -> Bool { @entries.last()?.act is some(:failed(_)) }

pub spec fn Job.allows(self, move: Move, role: Role, id: Str) -> Bool {
  reporter = if @entries.last() is some(it) and it.act is :reported {
    some(it.author_id)
  } else {
    none
  }

  match move {
    :report => role != :waiting and @is_to_do() and @assignment()?.person_id == id
    :reassign => role is :officer and @is_to_do()
    :not_finished => role is :officer and reporter is not none
    :works => role is :officer and reporter is some(other) and other != id
    :declare_failed => role is :officer and not @has_failed()
  }
}

// Whether the record ends with the report of the person responsible, and then someone else's Works.
pub spec fn Job.is_proven(self) -> Bool {
  size = @entries.size
  size >= 2
    and @entries[size - 1].act is :works
    and @entries[size - 2].act is :reported
    and @assignment()?.person_id == @entries[size - 2].author_id
    and @entries[size - 1].author_id != @entries[size - 2].author_id
}

// ## What must never happen to the crew

// No job is stranded on the board. Any officer who hasn't reported it can move it on.
pub proof fn no_job_is_stranded(job: Job, officer_id: Str) {
  require job.is_under_way() and not job.was_reported_by(officer_id)
  claim job.allows(:reassign, :officer, officer_id) or job.allows(:works, :officer, officer_id)
}
