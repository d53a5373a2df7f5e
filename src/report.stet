// All that the page shows about one hazard.
import json { Json }
import server/backend { User }
import ../share/ladder { Step }
import ../share/roles
import ./duplicates { Posting, posting_of }
import ./follow_ups { FailedHazard, failed_hazard_of }
import ./leaders { Appointment, appointment_of, shows_change }
import ./records { Details, Hazard, Proposal, StepReason, Verdict }
import ./state { Case, State, Viewer, is_counted, viewer_for }
import ./voting { Status }

// Where one leader stands on a remedy. `verdict` is none until they've voted.
pub data Ballot {
  key leader_id: Text,
  name: Text,
  verdict: Verdict?,
  votes_cast: Int,
  is_mine: Bool,
}

// What an officer sees when they adopt a remedy. `contenders` counts the proposals on its step or a
// stronger one. None is ever removed, so the count changes just when there's a new one to read.
pub data Choice { hazard: Int, remedy: Int, contenders: Int }

// There's a ballot for each leader whose vote counts, in the order of their names.
pub data Remedy {
  key number: Int,
  step: Step,
  text: Text,
  author: Text,
  first_author: Text?,   // if it's a follow-up's copy
  from_duplicate: Int?,  // if that's from a duplicate of the failed hazard
  proposed_at: Moment,
  status: Status,
  ballots: List<Ballot>,
  majority: Int,
  blockers: Int,  // how many stronger remedies are still standing
  choice: Choice,
}

// This and the next two show a saved Decision, Duplication and Outcome, with names in place of ids.
pub data Adoption {
  remedy: Remedy,
  reasons: List<StepReason>,
  instructions: Text,
  officer: Text,
  made_at: Moment,
}

pub data ShownDuplication { original: Int, explanation: Text, officer: Text, made_at: Moment }

pub type ShownOutcome =
  | open
  | adopted(Adoption)
  | withdrawn(explanation: Text, officer: Text)
  | duplicate(ShownDuplication)

// The remedies are in the order that they were proposed.
pub data Report {
  number: Int,
  details: Details,
  officer: Text,
  posted_at: Moment,
  last_rewording: (Text, Moment)?,  // by whom, and when
  failed_hazard: FailedHazard?,     // if it's a follow-up
  duplicates: List<Posting>,
  remedies: List<Remedy>,
  front_runner: Remedy?,
  steps_to_explain: List<Step>,       // by an officer who adopts a weaker remedy
  leader_changes: List<Appointment>,  // while it was open, in the order that they were saved
  outcome: ShownOutcome,
  may_vote: Bool,
  may_adopt: Bool,
  may_change: Bool,
  may_close: Bool,  // as a duplicate
}

// These fields are sent under their first names, which a page that's already open still expects.
pub Report is Json {
  outcome as "stage"
  failed_hazard as "origin"
}

export query of_hazard(user: User, db: State, number: Int) -> Report {
  claim succeeds == (roles.with_rank(user.role) != :waiting and db.saved_hazard(number) is not none)
  claim if succeeds and db.saved_hazard(number) is some(hazard) {
    result.details == hazard.details and result.officer == db.saved_name(hazard.officer_id)
  }

  claim if succeeds and db.saved_hazard(number) is some(hazard) and is_counted(hazard) {
    lists_its_changes(result.leader_changes, hazard, db)
  }

  claim if succeeds {
    every other: Int {
      result.duplicates.any(it => it.number == other) == (db.original_of(other) == number)
    }
  }

  // It has every saved proposal, with every reason that counts, and nothing else.
  claim if succeeds {
    result.remedies.size == db.proposal_count(number) and every key: Int {
      if db.saved_proposal(number, key) is some(proposal) {
        any remedy in result.remedies { shows(remedy, proposal, db, db.voters_on(number)) }
      }
    }
  }

  claim if succeeds and db.is_valid() {
    every remedy in result.remedies {
      db.saved_proposal(number, remedy.number) is some(proposal)
        and shows(remedy, proposal, db, db.voters_on(number))
    }
  }

  // A remedy is shown as free to adopt just when the votes allow that.
  claim if succeeds and db.is_valid() {
    every remedy in result.remedies {
      (remedy.status is :workable and remedy.blockers == 0)
        == db.votes_allow(number, remedy.number, db.voters_on(number))
    }
  }

  claim if succeeds { leads(result.front_runner, result.remedies) }

  // A leader who wasn't offered the buttons would be turned away as surely as by a refusal.
  claim if succeeds {
    result.may_vote == (db.has_open_hazard(number) and db.has_leader(user.id))
      and result.may_adopt
        == (db.has_open_hazard(number) and roles.with_rank(user.role) is :officer)
      and result.may_close
        == (db.has_open_hazard(number) and roles.with_rank(user.role) is :officer)
  }

  // A remedy's buttons send what an adoption or a vote expects, and for that remedy alone.
  claim if succeeds and db.is_valid() {
    every remedy in result.remedies {
      remedy.choice.hazard == number
        and remedy.choice.remedy == remedy.number
        and remedy.choice.contenders == db.contenders(number, remedy.number)
    }
  }

  claim if succeeds {
    every remedy in result.remedies {
      every ballot in remedy.ballots { ballot.is_mine == (ballot.leader_id == user.id) }
    }
  }

  // The officer is asked about just the steps that an adoption needs a reason for.
  claim if succeeds and db.is_valid() and db.has_open_hazard(number) {
    every remedy in result.remedies {
      every step: Step {
        (result.steps_to_explain.has(step) and step.is_stronger_than(remedy.step))
          == db.needs_reason(number, remedy.number, step)
      }
    }
  }

  // A decision names its remedy and its officer, and all that it passed over is shown as rejected.
  claim if succeeds and db.is_valid() {
    match db.saved_hazard(number)?.outcome {
      some(:adopted(decision)) => result.outcome is :adopted(adoption)
        and adoption.remedy.number == decision.remedy
        and result.remedies.has(adoption.remedy)
        and adoption.officer == db.saved_name(decision.officer_id)
        and adoption.reasons == decision.reasons
        and adoption.instructions == decision.instructions
        and adoption.remedy.status is :workable
        and every other in result.remedies {
          if other.step.is_stronger_than(adoption.remedy.step) { other.status is :rejected }
        }
      some(:withdrawn(withdrawal)) =>
        result.outcome == :withdrawn(withdrawal.explanation, db.saved_name(withdrawal.officer_id))
      some(:duplicate(duplication)) => result.outcome is :duplicate(shown)
        and shown.original == duplication.original
        and shown.explanation == duplication.explanation
        and shown.officer == db.saved_name(duplication.officer_id)
        and shown.made_at == duplication.made_at
      else => result.outcome is :open
    }
  }

  viewer = viewer_for(user)
  case = db.case(viewer, number)
  is_open = case.hazard.outcome is :open
  prove if db.is_valid() {
    every proposal in case.proposals {
      (voting.most_approve(proposal, case.leaders) and rivals_on(proposal.step, case).blockers == 0)
        == db.votes_allow(number, proposal.number, case.leaders)
    }
  }

  prove if db.is_valid() {
    every proposal in case.proposals {
      contenders_on(proposal.step, case) == db.contenders(number, proposal.number)
    }
  }

  Report {
    number,
    details: case.hazard.details,
    officer: db.name_of(viewer, case.hazard.officer_id),
    posted_at: case.hazard.posted_at,
    last_rewording: last_rewording(db, viewer, number),
    failed_hazard: failed_hazard_of(db, viewer, case.hazard),
    duplicates: db.duplicates_of(viewer, number).map(it => posting_of(it.0, it.1)),
    remedies: remedies_of(db, viewer, case),
    front_runner: front_runner(db, viewer, case),
    steps_to_explain: voting.steps_to_explain(case.proposals, case.leaders),
    leader_changes: leader_changes(db, viewer, case.hazard),
    outcome: outcome_of(db, viewer, case),
    may_vote: is_open and db.may_vote(viewer),
    may_adopt: is_open and viewer.may(:adopt),
    may_change: viewer.may(:post) and db.can_be_changed(viewer, number),
    may_close: is_open and viewer.may(:post),
  }
}

fn last_rewording(db: State, viewer: Viewer, number: Int) -> (Text, Moment)? {
  db.rewordings_of(viewer, number).last().map(it => (db.name_of(viewer, it.officer_id), it.made_at))
}

fn leader_changes(db: State, viewer: Viewer, hazard: Hazard) -> List<Appointment> {
  claim if is_counted(hazard) { lists_its_changes(result, hazard, db) }

  db.leader_changes_during(viewer, hazard).map(change => appointment_of(db, viewer, change))
}

// What a remedy is up against, which depends only on its step.
data Rivals { blockers: Int, contenders: Int }

fn rivals_on(step: Step, case: Case) -> Rivals {
  Rivals {
    blockers: case.proposals.count(other => voting.blocks(other, step, case.leaders)),
    contenders: contenders_on(step, case),
  }
}

fn contenders_on(step: Step, case: Case) -> Int {
  case.proposals.count(other => not step.is_stronger_than(other.step))
}

// The rivals are counted once for each step, since a hazard may have any number of proposals.
pub fn remedies_of(db: State, viewer: Viewer, case: Case) -> List<Remedy> {
  claim result
    == case.proposals.map(it => remedy_for(db, viewer, case, it, rivals_on(it.step, case)))

  rivals = Step.all.map(step => rivals_on(step, case))
  case.proposals.map(proposal => remedy_for(db, viewer, case, proposal, rivals[Int(proposal.step)]))
}

pub fn front_runner(db: State, viewer: Viewer, case: Case) -> Remedy? {
  claim if voting.front_runner(case.proposals, case.leaders) is some(best) {
    result is some(remedy)
      and shows(remedy, best, db, case.leaders)
      and remedies_of(db, viewer, case).has(remedy)
  } else {
    result is none
  }

  proposal = try voting.front_runner(case.proposals, case.leaders)
  remedy_for(db, viewer, case, proposal, rivals_on(proposal.step, case))
}

fn outcome_of(db: State, viewer: Viewer, case: Case) -> ShownOutcome {
  match case.hazard.outcome {
    :open => :open
    :adopted(decision) => {
      chosen = case.proposal(decision.remedy)
      :adopted(Adoption {
        remedy: remedy_for(db, viewer, case, chosen, rivals_on(chosen.step, case)),
        reasons: decision.reasons,
        instructions: decision.instructions,
        officer: db.name_of(viewer, decision.officer_id),
        made_at: decision.made_at,
      })
    }
    :withdrawn(withdrawal) =>
      :withdrawn(withdrawal.explanation, db.name_of(viewer, withdrawal.officer_id))
    :duplicate(duplication) => :duplicate(ShownDuplication {
      original: duplication.original,
      explanation: duplication.explanation,
      officer: db.name_of(viewer, duplication.officer_id),
      made_at: duplication.made_at,
    })
  }
}

fn remedy_for(db: State, viewer: Viewer, case: Case, proposal: Proposal, rivals: Rivals) -> Remedy {
  claim shows(result, proposal, db, case.leaders)
  claim every ballot in result.ballots { ballot.is_mine == (ballot.leader_id == viewer.id) }

  ballots = case.leaders.map(id => Ballot {
    leader_id: id,
    name: db.name_of(viewer, id),
    verdict: voting.verdict_of(proposal, id),
    votes_cast: voting.votes_cast(proposal, id),
    is_mine: id == viewer.id,
  })

  Remedy {
    number: proposal.number,
    step: proposal.step,
    text: proposal.text,
    author: db.name_of(viewer, proposal.author_id),
    first_author: proposal.first_author_id.map(id => db.name_of(viewer, id)),
    from_duplicate: proposal.source?.hazard,
    proposed_at: proposal.proposed_at,
    status: voting.status_of(proposal, case.leaders),
    ballots: ballots.sorted_by(ballot => ballot.name.lower_ascii()),
    majority: voting.majority_of(case.leaders.size),
    blockers: rivals.blockers,
    choice: Choice { hazard: case.number, remedy: proposal.number, contenders: rivals.contenders },
  }
}

pub fn choice_of(db: State, viewer: Viewer, hazard: Int, remedy: Int) -> Choice {
  claim succeeds == (db.saved_hazard(hazard) is not none)
  claim if succeeds and db.is_valid() {
    result.hazard == hazard
      and result.remedy == remedy
      and result.contenders == db.contenders(hazard, remedy)
  }

  case = db.case(viewer, hazard)
  contenders = contenders_on(case.proposal(remedy).step, case)
  Choice { hazard, remedy, contenders }
}

// ## What a true report says

// Whether `remedy` is this proposal, with a ballot for each of these leaders and nobody else.
pub spec fn shows(remedy: Remedy, proposal: Proposal, db: State, leaders: [Text]) -> Bool {
  remedy.number == proposal.number
    and remedy.step == proposal.step
    and remedy.text == proposal.text
    and remedy.author == db.saved_name(proposal.author_id)
    and remedy.status == voting.status_of(proposal, leaders)
    and remedy.majority == voting.majority_of(leaders.size)
    and is_permutation(remedy.ballots.map(ballot => ballot.leader_id), leaders)
    and every ballot in remedy.ballots {
      ballot.name == db.saved_name(ballot.leader_id)
        and ballot.verdict == voting.verdict_of(proposal, ballot.leader_id)
        and ballot.votes_cast == voting.votes_cast(proposal, ballot.leader_id)
    }
}

// Whether these are just the changes of leader that were saved while the hazard was open, in order.
spec fn lists_its_changes(shown: [Appointment], hazard: Hazard, db: State) -> Bool {
  changes = db.saved_changes_during(hazard)
  shown.size == changes.size and every i in 0..shown.size { shows_change(shown[i], changes[i], db) }
}

// Whether `best` is the strongest of these that's standing, and is workable if any on its step is.
spec fn leads(best: Remedy?, remedies: [Remedy]) -> Bool {
  front = best else return every remedy in remedies { remedy.status is :rejected }
  remedies.has(front) and front.status is not :rejected and every other in remedies {
    (if other.step.is_stronger_than(front.step) { other.status is :rejected })
      and (if other.step == front.step and other.status is :workable { front.status is :workable })
  }
}
