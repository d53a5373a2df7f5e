// How a job moves from stage to stage. All that's saved is its record, so the two can't disagree.
import ../share/job_stage { JobStage }
import ./records { Act, Assignment, JobEntry }

// `first` is the decision's assignment, and the entries are in the order that they were saved.
pub data Job { first: Assignment?, entries: List<JobEntry> }

pub fn Job.stage(self) -> JobStage {
  match @entries.last()?.act {
    none => if @first is none { :not_tracked } else { :to_do }
    some(:reassigned(_) | :not_finished) => :to_do
    some(:reported) => :to_check
    some(:works) => :working
    some(:failed(_)) => :failed
  }
}

pub fn Job.assignment(self) -> Assignment? { @assignment_after(@entries.size) }

// Who had the job, and by when, once there had been this many acts.
pub fn Job.assignment_after(self, acts: Int) -> Assignment? {
  latest = @entries[..acts].last_where(it => it.act is :reassigned(_))
  if latest?.act is some(:reassigned(assignment)) { assignment } else { @first }
}

pub fn Job.is_given_to(self, id: Str) -> Bool { @assignment()?.person_id == id }

// Whether the report that's waiting to be checked is this person's.
pub fn Job.was_reported_by(self, id: Str) -> Bool {
  @entries.last() is some(entry) and entry.act is :reported and entry.author_id == id
}

// The kinds of act, each of which has a button.
pub type Move = report | not_finished | works | reassign | declare_failed

pub table move_of(act: Act) -> Move {
  :reassigned(_) => :reassign
  :reported      => :report
  :not_finished  => :not_finished
  :works         => :works
  :failed(_)     => :declare_failed
}

// Says why a move can't be made at this stage, or gives none if it can. The first row that matches
// wins.
pub table stage_refusal(stage: JobStage, move: Move) -> Str? {
  :failed      | _                       => "This remedy has been declared failed, so its job has ended."
  _            | :declare_failed         => none
  :to_do       | :report or :reassign    => none
  :to_do       | _                       => "This job is still to do, so there's no report to answer."
  :to_check    | :not_finished or :works => none
  :to_check    | _                       => "This remedy has been reported in place, and is waiting to be checked."
  :working     | _                       => "This remedy has already been found to work."
  :not_tracked | _                       => "This decision was made before there were jobs, so it has none."
}
