// Every edit that's made to the tables. Each one refuses, in a user's words, whatever would break a
// rule in rules.stet.
part of state

pub fn State.set_name(edit self, id: Str, name: UserName) { @names.put(id, name) }

// Gives someone a vote or takes it away, to match their account. Call this after each change to
// one.
pub fn State.update_leader(edit self, tx: Tx, id: Str) {
  is_leader =
    tx.members.get(id) is some(member) and member.role == Role.leader.rank and not member.disabled
  if is_leader == @leaders.has(id) { return }

  if is_leader { @leaders.insert(id, tx.now) } else { @leaders.remove(id) }
  change = LeaderChange { person_id: id, is_leader, manager_id: tx.user_id, made_at: tx.now }
  @leader_changes.insert(@leader_changes.size() + 1, change)
}

// Returns the hazard's number.
pub fn State.post_hazard(edit self, tx: Tx, details: Details) -> Int {
  permit(tx.role, :post)
  number = @hazards.size() + 1
  @hazards.insert(number, Hazard { details, officer_id: tx.user_id, posted_at: tx.now })
  number
}

// Returns the proposal's number.
pub fn State.propose(edit self, tx: Tx, hazard_number: Int, step: Step, text: RemedyText) -> Int {
  permit(tx.role, :propose)
  _ = @hazard(hazard_number)
  earlier = @proposals_for(hazard_number)
  if earlier.any(it => it.step == step and unicode.equals_no_case(it.text.trim(), text.trim())) {
    fail calls.invalid("That has already been proposed on this step.", field: "text")
  }

  number = earlier.size + 1
  proposal = Proposal { number, step, text, author_id: tx.user_id, proposed_at: tx.now }
  @proposals.insert((hazard_number, number), proposal)
  number
}

pub fn State.cast_vote(edit self, tx: Tx, hazard_number: Int, number: Int, verdict: Verdict) {
  @permit_vote(tx.user_id)
  var proposal = @proposal(hazard_number, number)
  if voting.verdict_of(proposal, tx.user_id) == verdict { return }

  proposal.votes.push(Vote { leader_id: tx.user_id, verdict, cast_at: tx.now })
  @proposals.put((hazard_number, number), proposal)
}
