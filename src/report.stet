// All that the page shows about one hazard.
import server/backend { User }
import ../share/ladder { Step }
import ./records { Details, Proposal, Verdict }
import ./state { Case, State, Viewer, viewer_for }
import ./voting { Status }

// Where one leader stands on a remedy. `verdict` is none until they've voted.
pub data Ballot { key leader_id: Text, name: Text, verdict: Verdict?, is_mine: Bool }

// What an officer sees when they adopt a remedy. `contenders` counts the proposals on its step or a
// stronger one. None is ever removed, so the count changes just when there's a new one to read.
pub data Choice { hazard: Int, remedy: Int, contenders: Int }

// There's a ballot for each leader whose vote counts, in the order of their names.
pub data Remedy {
  key number: Int,
  step: Step,
  text: Text,
  author: Text,
  proposed_at: Moment,
  status: Status,
  ballots: List<Ballot>,
  majority: Int,
  blockers: Int,  // how many stronger remedies are still standing
  choice: Choice,
}

pub data Adoption { remedy: Remedy, instructions: Text, officer: Text, made_at: Moment }
pub type Stage = open | adopted(Adoption) | withdrawn(explanation: Text, officer: Text)

// The remedies are in the order that they were proposed.
pub data Report {
  number: Int,
  details: Details,
  officer: Text,
  posted_at: Moment,
  remedies: List<Remedy>,
  front_runner: Remedy?,
  stage: Stage,
  may_vote: Bool,
  may_adopt: Bool,
  may_change: Bool,
}

export query of_hazard(user: User, db: State, number: Int) -> Report {
  viewer = viewer_for(user)
  case = db.case(viewer, number)
  is_open = case.hazard.outcome is :open
  Report {
    number,
    details: case.hazard.details,
    officer: db.name_of(viewer, case.hazard.officer_id),
    posted_at: case.hazard.posted_at,
    remedies: case.proposals.map(proposal => remedy_for(db, viewer, case, proposal)),
    front_runner: front_runner(db, viewer, case),
    stage: stage_of(db, viewer, case),
    may_vote: is_open and db.may_vote(viewer),
    may_adopt: is_open and viewer.may(:adopt),
    may_change: is_open and viewer.may(:post) and case.proposals.is_empty(),
  }
}

pub fn front_runner(db: State, viewer: Viewer, case: Case) -> Remedy? {
  remedy_for(db, viewer, case, try voting.front_runner(case.proposals, case.leaders))
}

fn stage_of(db: State, viewer: Viewer, case: Case) -> Stage {
  match case.hazard.outcome {
    :open => :open
    :adopted(decision) => :adopted(Adoption {
      remedy: remedy_for(db, viewer, case, case.proposal(decision.remedy)),
      instructions: decision.instructions,
      officer: db.name_of(viewer, decision.officer_id),
      made_at: decision.made_at,
    })
    :withdrawn(withdrawal) =>
      :withdrawn(withdrawal.explanation, db.name_of(viewer, withdrawal.officer_id))
  }
}

fn remedy_for(db: State, viewer: Viewer, case: Case, proposal: Proposal) -> Remedy {
  ballots = case.leaders.map(id => Ballot {
    leader_id: id,
    name: db.name_of(viewer, id),
    verdict: voting.verdict_of(proposal, id),
    is_mine: id == viewer.id,
  })

  Remedy {
    number: proposal.number,
    step: proposal.step,
    text: proposal.text,
    author: db.name_of(viewer, proposal.author_id),
    proposed_at: proposal.proposed_at,
    status: voting.status_of(proposal, case.leaders),
    ballots: ballots.sorted_by(ballot => ballot.name.lower_ascii()),
    majority: voting.majority_of(case.leaders.size),
    blockers: case.proposals.count(other => voting.blocks(other, proposal, case.leaders)),
    choice: choice_of(case, proposal.number),
  }
}

pub fn choice_of(case: Case, remedy: Int) -> Choice {
  chosen = case.proposal(remedy)
  contenders = case.proposals.count(other => not chosen.step.is_stronger_than(other.step))
  Choice { hazard: case.number, remedy, contenders }
}
