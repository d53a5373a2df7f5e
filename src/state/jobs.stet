// The job that follows each adoption, and its record. src/tracking.stet has a job's stages.
part of state

// ## Reading

// There's none unless a remedy has been adopted.
fn State.find_job(self, number: Int) -> Job? {
  claim result == @saved_job(number)

  :adopted(decision) = (try @hazards.get(number)).outcome else return none
  Job { first: decision.assignment, entries: @job_records.get(number) else [] }
}

pub fn State.job(self, _viewer: Viewer, hazard_number: Int) -> Job? { @find_job(hazard_number) }

pub fn State.needs_someone(self, _viewer: Viewer, job: Job) -> Bool {
  job.stage() is :to_do and job.assignment() is some(it) and @away.has(it.person_id)
}

// ## Changing

pub fn State.act_on_job(edit self, tx: Tx, number: Int, act: Act, words: Remark) {
  require act is not :failed(_)  // A failure needs its follow-up, which `declare_failed` posts.

  job = @job_to_move(tx, number, tracking.move_of(act))
  if act is :reassigned(assignment) { check_reassignment(tx, job, assignment) }
  @add_to_record(tx, number, job, act, words)
}

fn State.job_to_move(self, tx: Tx, number: Int, move: Move) -> Job {
  permit(tx.role, needed_for(move))
  job = @find_job(number) else fail calls.invalid("No remedy has been adopted for that hazard.")
  if move_refusal(roles.with_rank(tx.role), tx.user_id, job, move) is some(reason) {
    fail calls.forbidden(reason)
  }

  if tracking.stage_refusal(job.stage(), move) is some(reason) { fail calls.invalid(reason) }
  job
}

fn State.add_to_record(edit self, tx: Tx, number: Int, job: Job, act: Act, words: Remark) {
  check_legible(words, "words")
  entry = JobEntry { act, words, author_id: tx.user_id, made_at: tx.now }
  @job_records.put(number, job.entries + [entry])
}

// The date alone can be moved while the person is away, since nobody is then being chosen.
fn check_reassignment(tx: Tx, job: Job, assignment: Assignment) {
  if job.assignment() == assignment { fail calls.invalid("Change the person or the date.") }
  if not job.is_given_to(assignment.person_id) { check_can_take_job(tx, assignment.person_id) }
}

fn check_can_take_job(tx: Tx, id: Str) {
  claim succeeds == is_available(tx, id)

  if tx.members.get(id) is some(account) and can_take_job(account) { return }
  fail calls.invalid(
    "That person is disabled or off the crew. Choose someone else.",
    field: "person_id",
  )
}

// ## Rules

fn keep_job_rules(before: State, after: State, edit tx: Tx) {
  kept_tracked = tx.keeps_rule("each adoption has a job", gives_each_a_job(before, after))
  proved require kept_tracked

  kept_records = tx.keeps_rule(
    "a job's record only grows, by an entry in its maker's name",
    only_adds_own_entries(before, after, tx.user_id),
  )
  proved require kept_records

  kept_turns = tx.keeps_rule(
    "each act on a job is made in turn, by someone who may",
    acts_in_turn(before, after, tx),
  )
  proved require kept_turns
}

fn gives_each_a_job(before: State, after: State) -> Bool {
  after.hazards.all_changes(before.hazards, (_, _, hazard) => {
    hazard?.outcome is not some(:adopted(decision)) or decision.assignment is not none
  })
}

fn only_adds_own_entries(before: State, after: State, user_id: Str) -> Bool {
  after.job_records.all_changes(before.job_records, (_, old_row, new_row) => {
    entries = new_row else return false
    kept = old_row?.size else 0
    entries.size == kept + 1
      and (old_row is not some(previous) or entries[..kept] == previous)
      and entries[kept].author_id == user_id
  })
}

// access.stet and src/tracking.stet have their own tests of this, so one slip can't change both.
fn acts_in_turn(before: State, after: State, tx: Tx) -> Bool {
  role = roles.with_rank(tx.role)
  after.job_records.all_changes(before.job_records, (number, _, entries) => {
    entry = entries?.last() else return true
    job = before.find_job(number) else return false
    match entry.act {
      :failed(_) => job.stage() is not :failed and role is :officer
      :reassigned(_) => job.stage() is :to_do and role is :officer
      :reported =>
        job.stage() is :to_do and role != :waiting and job.assignment()?.person_id == tx.user_id
      :not_finished => job.stage() is :to_check and role is :officer
      :works => job.stage() is :to_check
        and role is :officer
        and job.entries.last()?.author_id != tx.user_id
    }
  })
}

fn has_sound_records(state: State) -> Bool {
  claim result == state.has_sound_jobs()

  state.job_records.all().keys().all(number => has_sound_record(state, number))
}

fn has_sound_record(state: State, number: Int) -> Bool {
  claim result == state.is_sound(number)

  if not state.job_records.has(number) { return true }
  job = state.find_job(number) else return false
  size = job.entries.size
  match job.stage() {
    :to_check => job.is_given_to(job.entries[size - 1].author_id)
    :working => size >= 2
      and job.entries[size - 2].act is :reported
      and job.is_given_to(job.entries[size - 2].author_id)
      and not job.is_given_to(job.entries[size - 1].author_id)
    else => true
  }
}

// ## Facts, for claims

pub spec fn State.saved_job(self, number: Int) -> Job? {
  if @hazards.row(number)?.outcome is not some(:adopted(decision)) { return none }
  Job { first: decision.assignment, entries: @job_records.row(number) else [] }
}

// A job that's to check was reported by its person, and one that's working has been proven.
spec fn State.is_sound(self, number: Int) -> Bool {
  entries = @job_records.row(number) else return true
  job = @saved_job(number) else return false
  match entries.last()?.act {
    some(:reported) => job.assignment() is some(it) and entries.last()?.author_id == it.person_id
    some(:works) => job.is_proven()
    else => true
  }
}

// `invariants` shows that this stays true too.
pub spec fn State.has_sound_jobs(self) -> Bool {
  every number: Int { @is_sound(number) }
}
