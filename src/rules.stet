// The rules that every change has to keep, whichever mutation made it. One that breaks a rule saves
// nothing. Each `proved require` has `stet prove` show that no mutation even tries.
part of state

pub State is saved_state.Stored {
  keeps_members = true
  keeps_jobs = true
  staff_role = Role.manager.rank  // The lowest rank for an export that takes `Staff`.

  fn rules(before: State, after: State, edit tx: Tx) {
    State { names, hazards, proposals, leaders, leader_changes: _ } = after
    is_manager = tx.role >= Role.manager.rank

    only_own_name = names.all_changes(before.names, (id, _, _) => id == tx.user_id)
    tx.guard_rule("only a manager can set someone else's name", only_own_name or is_manager)

    by_officer = hazards.all_changes(before.hazards, (_, _, _) => tx.role == Role.officer.rank)
    kept_by_officer = tx.keeps_rule("only an officer can post or change a hazard", by_officer)
    proved require kept_by_officer

    well_proposed = proposals.all_changes(before.proposals, (key, old_row, new_row) => {
      old_row is not none
        or (new_row is some(proposal)
          and proposal.author_id == tx.user_id
          and proposal.number == key.1
          and proposal.votes.is_empty()
          and roles.with_rank(tx.role) != :waiting)
    })

    kept_well_proposed =
      tx.keeps_rule("only the crew proposes, each in their own name", well_proposed)
    proved require kept_well_proposed

    proposals_stay = proposals.all_changes(before.proposals, (_, old_row, new_row) => {
      previous = old_row else return true
      new_row is some(proposal) and proposal == Proposal { ..previous, votes: proposal.votes }
    })

    kept_proposals = tx.keeps_rule("nobody can delete or change a proposal", proposals_stay)
    proved require kept_proposals

    kept_votes = tx.keeps_rule(
      "only a leader votes, in their own name, and no vote is erased",
      only_adds_own_votes(before, after, tx.user_id),
    )
    proved require kept_votes

    by_manager = leaders.all_changes(before.leaders, (_, _, _) => is_manager)
    kept_by_manager = tx.keeps_rule("only a manager can change the leaders", by_manager)
    proved require kept_by_manager

    kept_on_record = tx.keeps_rule(
      "each change of leader is on record",
      records_leader_changes(before, after, tx.user_id),
    )
    proved require kept_on_record
  }
}

fn only_adds_own_votes(before: State, after: State, user_id: Str) -> Bool {
  after.proposals.all_changes(before.proposals, (_, old_row, new_row) => {
    (some(previous), some(proposal)) = (old_row, new_row) else return true
    kept = previous.votes.size
    proposal.votes.size >= kept
      and proposal.votes[..kept] == previous.votes
      and proposal.votes[kept..].all(
        vote => vote.leader_id == user_id and before.leaders.has(user_id)
      )
  })
}

fn records_leader_changes(before: State, after: State, user_id: Str) -> Bool {
  newest = after.leader_changes.get(before.leader_changes.size() + 1)
  after.leader_changes.all_old_rows(before.leader_changes, _ => false)
    and after.leaders.all_changes(before.leaders, (id, _, since) => {
      newest is some(change)
        and change.person_id == id
        and change.is_leader == (since is not none)
        and change.manager_id == user_id
    })
}
