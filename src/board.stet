// The hazards that still need a remedy, and the remedies that aren't yet known to work.
import server/backend { User }
import ../share/job_stage { JobStage }
import ../share/ladder { Step }
import ../share/roles { Role }
import ./jobs { Duty, duty_of }
import ./records { Details, Hazard }
import ./report { Remedy }
import ./state { Case, State, Viewer, viewer_for }
import ./voting

// Whether a step has no proposals, only rejected ones, or one that's still standing.
pub type StepState = empty | rejected | standing

// What a hazard needs from the person who is looking.
pub type Errand = vote(remedies: Int) | adopt

pub data OpenHazard {
  key number: Int,
  details: Details,
  posted_at: Moment,
  steps: List<(Step, StepState)>,
  front_runner: Remedy?,
  errand: Errand?,
}

// What a job needs from the person who is looking.
pub type JobErrand = report | check | find_someone

pub data OpenJob {
  key number: Int,  // its hazard's
  details: Details,
  step: Step,
  remedy: Text,
  instructions: Text,
  duty: Duty,
  stage: JobStage,
  needs_someone: Bool,
  errand: JobErrand?,
}

pub data Board { hazards: List<OpenHazard>, jobs: List<OpenJob>, may_post: Bool, may_manage: Bool }

// The worst risks come first, and among those the ones that have waited longest. Jobs go by their
// due dates before that.
export query open_hazards(user: User, db: State) -> Board {
  claim succeeds == (roles.with_rank(user.role) != :waiting)

  // No open hazard is left off, and no closed one is listed.
  claim if succeeds {
    every number: Int {
      db.has_open_hazard(number) == result.hazards.any(it => it.number == number)
    }
  }

  claim if succeeds and db.is_valid() {
    every card in result.hazards {
      is_true_card(card, db, roles.with_rank(user.role) is :officer)
    }
  }

  claim if succeeds { has_just_open_jobs(result.jobs, db) }
  claim if succeeds {
    every card in result.jobs {
      is_true_job_card(card, db, roles.with_rank(user.role), user.id)
    }
  }

  // A remedy is never forgotten. Unless it has failed, it's here until two people have vouched for
  // it.
  claim if succeeds and db.has_sound_jobs() {
    every number: Int {
      if db.saved_job(number) is some(job) and job.first is not none {
        result.jobs.any(it => it.number == number) or job.has_failed() or job.is_proven()
      }
    }
  }

  viewer = viewer_for(user)
  all = db.all_hazards(viewer)
  open = all.filter(((_, hazard)) => hazard.outcome is :open)
  hazards = open.map(((number, _)) => summarize(db, viewer, number))
  prove every number: Int {
    db.has_open_hazard(number) == hazards.any(it => it.number == number)
  }

  Board {
    hazards: hazards.sorted_by(hazard => Int(hazard.details.risk)),
    jobs: open_jobs(db, viewer, all),
    may_post: viewer.may(:post),
    may_manage: viewer.is_manager(),
  }
}

fn open_jobs(db: State, viewer: Viewer, hazards: [(Int, Hazard)]) -> List<OpenJob> {
  cards = hazards.filter_map(((number, hazard)) => job_card(db, viewer, number, hazard))
  cards.sorted_by(card => (card.duty.due, Int(card.details.risk), card.number))
}

fn job_card(db: State, viewer: Viewer, number: Int, hazard: Hazard) -> OpenJob? {
  :adopted(decision) = hazard.outcome else return none
  job = try db.job(viewer, number)
  if job.stage() is not :to_do | :to_check { return none }

  needs_someone = db.needs_someone(viewer, job)
  errand: JobErrand? = if needs_someone and viewer.may_move(job, :reassign) {
    :find_someone
  } else if viewer.may_move(job, :report) {
    :report
  } else if viewer.may_move(job, :works) {
    :check
  } else {
    none
  }

  remedy = db.adopted_remedy(viewer, number, decision)
  OpenJob {
    number,
    details: hazard.details,
    step: remedy.step,
    remedy: remedy.text,
    instructions: decision.instructions,
    duty: duty_of(db, viewer, job.assignment() else panic("a tracked job has one")),
    stage: job.stage(),
    needs_someone,
    errand,
  }
}

fn summarize(db: State, viewer: Viewer, number: Int) -> OpenHazard {
  claim if succeeds { result.number == number }
  claim if succeeds and db.is_valid() and db.has_open_hazard(number) {
    is_true_card(result, db, viewer.may(:adopt))
  }

  case = db.case(viewer, number)
  front_runner = report.front_runner(db, viewer, case)
  votes_owed = votes_owed_by(viewer.id, case)
  errand: Errand? = if viewer.may(:adopt) and front_runner?.status is some(:workable) {
    :adopt
  } else if db.may_vote(viewer) and votes_owed > 0 {
    :vote(votes_owed)
  } else {
    none
  }

  OpenHazard {
    number,
    details: case.hazard.details,
    posted_at: case.hazard.posted_at,
    steps: Step.all.map(step => (step, state_of(step, case))),
    front_runner,
    errand,
  }
}

// A leader isn't chased about a remedy that's decided, or that a workable one has outranked.
fn votes_owed_by(leader_id: Str, case: Case) -> Int {
  workable = case.proposals.filter(it => voting.status_of(it, case.leaders) is :workable)
  best_step = workable.min_by(it => it.step.rung)?.step
  case.proposals.count(proposal => {
    is_outranked = best_step is some(step) and step.is_stronger_than(proposal.step)
    voting.verdict_of(proposal, leader_id) is none
      and voting.status_of(proposal, case.leaders) is :voting
      and not is_outranked
  })
}

fn state_of(step: Step, case: Case) -> StepState {
  on_step = case.proposals.filter(proposal => proposal.step == step)
  if on_step.is_empty() { return :empty }
  if on_step.all(it => voting.status_of(it, case.leaders) is :rejected) {
    :rejected
  } else {
    :standing
  }
}

// An officer is asked to adopt just when the votes allow some remedy. The front-runner is a saved
// proposal with its true votes, and every stronger one has been rejected.
spec fn is_true_card(card: OpenHazard, db: State, is_officer: Bool) -> Bool {
  leaders = db.voters_on(card.number)
  is_ready = any number: Int { db.votes_allow(card.number, number, leaders) }
  has_true_front = if card.front_runner is some(remedy) {
    db.saved_proposal(card.number, remedy.number) is some(proposal)
      and report.shows(remedy, proposal, db, leaders)
      and remedy.status is not :rejected
      and (remedy.status is :workable) == db.votes_allow(card.number, remedy.number, leaders)
  } else {
    true
  }

  skips_only_rejected = every number: Int {
    if db.saved_proposal(card.number, number) is some(other) {
      voting.most_reject(other, leaders)
        or (card.front_runner is some(remedy) and not other.step.is_stronger_than(remedy.step))
    }
  }

  (card.errand is some(:adopt)) == (is_officer and is_ready)
    and has_true_front
    and skips_only_rejected
}

spec fn has_just_open_jobs(cards: [OpenJob], db: State) -> Bool {
  every number: Int {
    cards.any(it => it.number == number)
      == (db.saved_job(number) is some(job) and job.is_under_way())
  }
}

// A card has its job's remedy, person and date, and asks the reader to act just when it's their
// turn.
spec fn is_true_job_card(card: OpenJob, db: State, role: Role, reader_id: Str) -> Bool {
  (some(hazard), some(job)) =
    (db.saved_hazard(card.number), db.saved_job(card.number)) else return false
  (:adopted(decision), some(assignment)) = (hazard.outcome, job.assignment()) else return false
  is_reported = job.entries.last()?.act is some(:reported)
  is_my_turn = if is_reported {
    role is :officer and job.entries.last()?.author_id != reader_id
  } else {
    assignment.person_id == reader_id or (role is :officer and db.is_away(assignment.person_id))
  }

  card.details == hazard.details
    and db.saved_proposal(card.number, decision.remedy)?.text == card.remedy
    and card.instructions == decision.instructions
    and jobs.shows_duty(card.duty, assignment, db)
    and card.stage == (if is_reported { JobStage.to_check } else { JobStage.to_do })
    and card.needs_someone == (not is_reported and db.is_away(assignment.person_id))
    and (card.errand is not none) == is_my_turn
}
