// The leaders' votes, which are saved in each proposal. src/voting.stet counts them.
part of state

// ## Reading

// The leaders whose votes count on a hazard.
fn State.voter_ids(self, number: Int) -> List<Text> {
  claim result == @voters_on(number)

  match @hazards.get(number)?.outcome {
    some(:adopted(decision)) => copy decision.leaders
    some(:duplicate(duplication)) => copy duplication.leaders
    some(:open | :withdrawn(_)) | none => @leader_ids()
  }
}

// Returns their latest verdict on a remedy, and how many votes they've cast on it.
pub fn State.own_votes(self, viewer: Viewer, hazard_number: Int, number: Int) -> (Verdict?, Int) {
  proposal = @proposal(hazard_number, number)
  (voting.verdict_of(proposal, viewer.id), voting.votes_cast(proposal, viewer.id))
}

// ## Changing

pub fn State.cast_vote(edit self, tx: Tx, hazard_number: Int, number: Int, verdict: Verdict) {
  // These are the store's own checks, which only a Wrong step's proposal reaches.
  claim never panics except [
    store.panic_key_is_taken,
    store.panic_too_many_rows,
    store.panic_missing_row,
  ]
  claim succeeds
    == ((old self).has_leader(tx.user_id)
      and (old self).has_open_hazard(hazard_number)
      and (old self).saved_proposal(hazard_number, number) is some(subject)
      and is_explained(verdict, subject)
      and (verdict is not :wrong_step(_) or roles.with_rank(tx.role) != :waiting))
  claim if succeeds {
    @proposals.row((hazard_number, number)) is some(saved)
      and voting.verdict_of(saved, tx.user_id) == verdict
  }

  claim if succeeds and (old self).is_numbered() { @is_numbered() }

  @permit_vote(tx.user_id)
  _ = @open_hazard(hazard_number)
  var proposal = @proposal(hazard_number, number)
  if verdict is :unworkable(reason) { check_legible(reason, "reason") }
  if voting.verdict_of(proposal, tx.user_id) != verdict {
    proposal.votes.push(Vote { leader_id: tx.user_id, verdict, cast_at: tx.now })
    @proposals.put((hazard_number, number), proposal)
  }

  if verdict is :wrong_step(step) { @copy_to_step(tx, hazard_number, proposal, step) }
}

// So that a remedy isn't lost by being on the wrong step.
fn State.copy_to_step(edit self, tx: Tx, hazard_number: Int, proposal: Proposal, step: Step) {
  claim if succeeds and (old self).has_idea(hazard_number, step, proposal.text) {
    identical(@proposals, old @proposals)
  }

  claim if succeeds and not (old self).has_idea(hazard_number, step, proposal.text) {
    any number: Int {
      @proposals.differs_only_at(old @proposals, (hazard_number, number))
        and @proposals.row((hazard_number, number)) is some(added)
        and added.step == step
        and added.text == proposal.text
    }
  }

  permit(tx.role, :propose)
  if step == proposal.step {
    fail calls.invalid("It's under {step.title} already. Choose another step.", field: "step")
  }

  // Only the first release could save such a remedy.
  if not is_legible(proposal.text) {
    fail calls.invalid("This remedy has no words to propose on another step. Vote no instead.")
  }

  _ = @add_if_new(tx, hazard_number, step, proposal.text)
}

// ## Rules

fn keep_vote_rules(before: State, after: State, edit tx: Tx) {
  kept_votes = tx.keeps_rule(
    "only a leader votes, in their own name, and no vote is erased",
    only_adds_own_votes(before, after, tx.user_id),
  )
  proved require kept_votes

  kept_ideas = tx.keeps_rule(
    "a Wrong step names another step, which then has the remedy's words",
    keeps_misfiled_ideas(before, after),
  )
  proved require kept_ideas
}

fn only_adds_own_votes(before: State, after: State, user_id: Str) -> Bool {
  after.proposals.all_changes(before.proposals, (_, old_row, new_row) => {
    (some(previous), some(proposal)) = (old_row, new_row) else return true
    kept = previous.votes.size
    proposal.votes.size >= kept
      and proposal.votes[..kept] == previous.votes
      and proposal.votes[kept..].all(
        vote => vote.leader_id == user_id and before.leaders.has(user_id)
      )
  })
}

fn keeps_misfiled_ideas(before: State, after: State) -> Bool {
  after.proposals.all_changes(before.proposals, (key, old_row, new_row) => {
    (some(previous), some(proposal)) = (old_row, new_row) else return true
    kept = previous.votes.size
    proposal.votes.size <= kept or proposal.votes[kept..].all(vote => {
      vote.verdict is not :wrong_step(step)
        or (step != proposal.step and has_words(after, key.0, step, proposal.text))
    })
  })
}

// This starts from the newest, which is usually the copy.
fn has_words(state: State, hazard_number: Int, step: Step, text: Str) -> Bool {
  claim result == state.has_idea(hazard_number, step, text)

  words = wording_key(text)
  state.proposals_for(hazard_number)
      .find_last_where(it => it.step == step and wording_key(it.text) == words)
    is not none
}

// ## Facts, for claims

// Whose votes count on a hazard. Once it's decided or is a duplicate, that's the leaders of that
// day.
pub spec fn State.voters_on(self, number: Int) -> [Text] {
  match @hazards.row(number)?.outcome {
    some(:adopted(decision)) => decision.leaders
    some(:duplicate(duplication)) => duplication.leaders
    else => @saved_leaders()
  }
}

// Whether a no says why. A Wrong step has to name another step, and have words to propose there.
pub spec fn is_explained(verdict: Verdict, proposal: Proposal) -> Bool {
  match verdict {
    :workable => true
    :unworkable(reason) => is_legible(reason)
    :wrong_step(step) => step != proposal.step and is_legible(proposal.text)
  }
}
