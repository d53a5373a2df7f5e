// Adopting a remedy, with the officer's reasons for passing over the stronger steps.
part of state

// ## Reading

fn State.adopted_proposal(self, hazard_number: Int, decision: Decision) -> Proposal {
  @proposals.get((hazard_number, decision.remedy)) else panic("proposals are never removed")
}

pub fn State.adopted_remedy(
  self,
  _viewer: Viewer,
  hazard_number: Int,
  decision: Decision,
) -> Proposal {
  @adopted_proposal(hazard_number, decision)
}

// ## Changing

// What the officer typed about a step. It's any text, since only the saved rows can tell whether
// the step needs a reason.
pub data Answer { step: Step, text: Text }

pub fn State.adopt(
  edit self,
  tx: Tx,
  hazard_number: Int,
  number: Int,
  answers: [Answer],
  instructions: Description,
  assignment: Assignment,
) {
  // The rules would all hold if every adoption were refused, so this says exactly when one is made.
  claim succeeds
    == (tx.role == Role.officer.rank
      and is_available(tx, assignment.person_id)
      and (old self).is_open(hazard_number)
      and (old @proposals).row((hazard_number, number)) is some(wanted)
      and voting.brief_allows(
        wanted,
        (old self).proposals_for(hazard_number),
        (old self).leader_ids(),
      )
      and every step: Step {
        if (old self).needs_reason(hazard_number, number, step) { is_answered(step, answers) }
      })

  claim if succeeds {
    @hazards.row(hazard_number)?.outcome is some(:adopted(made))
      and made.remedy == number
      and made.assignment == assignment
      and (old self).has_just_reasons(hazard_number, made, answers)
  }

  claim identical(@proposals, old @proposals)

  permit(tx.role, :adopt)
  hazard = @open_hazard(hazard_number)
  leaders = @leader_ids()
  (chosen, proposals) = (@proposal(hazard_number, number), @proposals_for(hazard_number))
  check_adoptable(chosen, proposals, leaders)
  steps = voting.steps_to_explain(proposals, leaders).filter(it => it.is_stronger_than(chosen.step))
  prove every step: Step {
    steps.has(step) == @needs_reason(hazard_number, number, step)
  }

  decision = Decision {
    remedy: number,
    leaders,
    instructions,
    officer_id: tx.user_id,
    made_at: tx.now,
    reasons: reasons_against(steps, answers),
    assignment,
  }

  check_can_take_job(tx, assignment.person_id)
  @close(hazard_number, hazard, :adopted(decision))
}

fn check_adoptable(chosen: Proposal, proposals: [Proposal], leaders: [Text]) {
  claim succeeds == voting.is_adoptable(chosen, proposals, leaders)

  if proposals.first_where(it => voting.blocks(it, chosen.step, leaders)) is some(stronger) {
    fail calls.invalid(
      "A stronger remedy is still standing: “{stronger.text}”. A majority of the crew leaders has to reject it first."
    )
  }

  if voting.status_of(chosen, leaders) is not :workable {
    fail calls.invalid("A majority of the crew leaders has to find this remedy workable first.")
  }
}

fn reasons_against(steps: [Step], answers: [Answer]) -> List<StepReason> {
  claim succeeds == (every step in steps { is_answered(step, answers) })
  claim if succeeds { result.map(it => it.step) == steps }
  claim if succeeds {
    (every step: Step { result.any(it => it.step == step) == steps.has(step) })
      and every given in result { given.reason == answer_about(given.step, answers) }
  }

  steps.map(step => reason_against(step, answers))
}

fn reason_against(step: Step, answers: [Answer]) -> StepReason {
  claim succeeds == is_answered(step, answers)
  claim if succeeds {
    result.step == step and result.reason == answer_about(step, answers)
  }

  message = "Give a reason for passing over “{step.title}”, in up to 500 characters."
  row = answers.find_where(it => it.step == step) else fail calls.invalid(message)
  if Reason.of(answers[row].text) is some(reason) and is_legible(reason) {
    return StepReason { step, reason }
  }

  fail calls.invalid(message, field: "answers[{row}].text")
}

// ## Rules

fn keep_adoption_rules(before: State, after: State, edit tx: Tx) {
  kept_ladder = tx.keeps_rule(
    "an adoption needs a majority, and every stronger proposal rejected",
    adopts_by_the_ladder(before, after),
  )
  proved require kept_ladder

  kept_explained = tx.keeps_rule(
    "the officer explains just the stronger steps that the leaders didn't rule out",
    explains_stronger_steps(before, after),
  )
  proved require kept_explained
}

// This judges by the rows as they are when the adoption is saved, so it sees every earlier
// proposal.
fn adopts_by_the_ladder(before: State, after: State) -> Bool {
  after.hazards.all_changes(before.hazards, (number, _, hazard) => {
    if hazard?.outcome is not some(:adopted(decision)) { return true }
    decision.leaders == after.leader_ids()
      and after.proposals.get((number, decision.remedy)) is some(chosen)
      and voting.is_adoptable(chosen, after.proposals_for(number), decision.leaders)
  })
}

fn explains_stronger_steps(before: State, after: State) -> Bool {
  after.hazards.all_changes(before.hazards, (number, _, hazard) => {
    if hazard?.outcome is not some(:adopted(decision)) { return true }
    chosen = after.proposals.get((number, decision.remedy)) else return false
    steps = voting.steps_to_explain(after.proposals_for(number), decision.leaders)
    decision.reasons.map(it => it.step) == steps.filter(it => it.is_stronger_than(chosen.step))
  })
}

fn has_the_votes(state: State, number: Int) -> Bool {
  claim result == state.is_justified(number)

  if state.hazards.get(number)?.outcome is not some(:adopted(decision)) { return true }
  state.proposals.get((number, decision.remedy)) is some(chosen)
    and voting.is_adoptable(chosen, state.proposals_for(number), decision.leaders)
}

// ## Facts, for claims

// Whether these leaders' votes allow this remedy to be adopted.
pub spec fn State.votes_allow(self, hazard_number: Int, number: Int, leaders: [Text]) -> Bool {
  chosen = @proposals.row((hazard_number, number)) else return false
  voting.most_approve(chosen, leaders) and every other_number: Int {
    if @proposals.row((hazard_number, other_number)) is some(other)
        and other.step.is_stronger_than(chosen.step) {
      voting.most_reject(other, leaders)
    }
  }
}

spec fn State.is_justified(self, number: Int) -> Bool {
  if @hazards.row(number)?.outcome is not some(:adopted(decision)) { return true }
  @votes_allow(number, decision.remedy, decision.leaders)
}

// How many proposals are on this one's step, or a stronger one.
pub spec fn State.contenders(self, hazard_number: Int, number: Int) -> Int {
  chosen = @proposals.row((hazard_number, number)) else return 0
  @proposals_for(hazard_number).count(other => Int(other.step) <= Int(chosen.step))
}

// Whether an officer who adopts this remedy now has to give a reason against this step.
pub spec fn State.needs_reason(self, hazard_number: Int, number: Int, step: Step) -> Bool {
  @proposals.row((hazard_number, number)) is some(chosen)
    and step.is_stronger_than(chosen.step)
    and voting.is_left_to_officer(step, @proposals_for(hazard_number), @saved_leaders())
}

spec fn answer_about(step: Step, answers: [Answer]) -> Str {
  answers.first_where(it => it.step == step)?.text else ""
}

// Whether the officer's words about a step would do as the reason for a no.
pub spec fn is_answered(step: Step, answers: [Answer]) -> Bool {
  is_wording(answer_about(step, answers), 500) and is_legible(answer_about(step, answers))
}

// Whether a decision has the officer's words about each step that needs a reason, and no others.
pub spec fn State.has_just_reasons(
  self,
  hazard_number: Int,
  decision: Decision,
  answers: [Answer],
) -> Bool {
  (every step: Step {
    decision.reasons.any(it => it.step == step)
      == @needs_reason(hazard_number, decision.remedy, step)
  }) and every given in decision.reasons { given.reason == answer_about(given.step, answers) }
}
