// The rules that every change has to keep, whichever mutation made it. One that breaks a rule saves
// nothing. Each `proved require` has `stet prove` show that no mutation even tries. A feature's own
// rules are in its part, and this file has those that span them all.
part of state

pub State is saved_state.Stored {
  keeps_members = true
  keeps_jobs = true
  staff_role = Role.manager.rank  // The lowest rank for an export that takes `Staff`.

  fn rules(before: State, after: State, edit tx: Tx) {
    // A new table won't compile until it's listed here, as a reminder to give it rules.
    State {
      names: _,
      hazards: _,
      proposals: _,
      rewordings: _,
      job_records: _,
      leaders: _,
      leader_changes: _,
      away: _,
    } = after

    keep_account_rules(before, after, edit tx)
    keep_hazard_rules(before, after, edit tx)
    keep_proposal_rules(before, after, edit tx)
    keep_vote_rules(before, after, edit tx)
    keep_adoption_rules(before, after, edit tx)
    keep_job_rules(before, after, edit tx)
    keep_follow_up_rules(before, after, edit tx)
    keep_duplicate_rules(before, after, edit tx)
    keep_word_rules(before, after, edit tx)

    kept_times =
      tx.keeps_rule("everything is dated as it's saved", dates_truly(before, after, tx.now))
    proved require kept_times

    // This comes last, since the tests of the other rules have leaders with no accounts.
    guard_roles(after, edit tx)
  }

  // The claims about reports rest on `is_valid`, and one about the board on `has_sound_jobs`. Each
  // change is proved to keep them, and a new release tests them on the rows that it finds saved,
  // with an empty `before`.
  fn invariants(before: State, after: State, edit checks: saved_state.Checks) {
    starts_valid = before.hazards.size() > 0 or has_valid_rows(after)
    checks.guard_rule("proposals are numbered, and decisions have their votes", starts_valid)
    proved require if before.is_valid() and checks.have_passed() and starts_valid {
      after.is_valid()
    }

    starts_sound = before.hazards.size() > 0 or has_sound_records(after)
    checks.guard_rule("a job is reported by its person, and checked by someone else", starts_sound)
    proved require if before.has_sound_jobs() and checks.have_passed() and starts_sound {
      after.has_sound_jobs()
    }
  }
}

// A hazard's history is listed by these times. A false one could make a stronger proposal look as
// if it came too late.
fn dates_truly(before: State, after: State, now: Moment) -> Bool {
  hazards = after.hazards.all_changes(before.hazards, (_, old_row, new_row) => {
    hazard = new_row else return true
    hazard.posted_at == (old_row?.posted_at else now) and (hazard.closed_at() else now) == now
  })

  proposals = after.proposals.all_changes(before.proposals, (_, old_row, new_row) => {
    proposal = new_row else return true
    previous = old_row else return proposal.proposed_at == now
    kept = previous.votes.size
    proposal.votes.size <= kept or proposal.votes[kept..].all(vote => vote.cast_at == now)
  })

  hazards
    and proposals
    and after.job_records.all_changes(before.job_records, (_, _, entries) => {
      entries?.last() is not some(entry) or entry.made_at == now
    })
    and after.leaders.all_new_values(before.leaders, since => since, since => since == now)
    and after.leader_changes.all_new_values(
      before.leader_changes,
      it => it.made_at,
      at => at == now,
    )
}

fn has_valid_rows(state: State) -> Bool {
  claim result == state.is_valid()

  state.proposals.all().keys().all(key => is_in_sequence(state, key))
    and state.hazards.all().keys().all(number => has_the_votes(state, number))
}

// This is true of a new server, and `invariants` shows that it stays true.
pub spec fn State.is_valid(self) -> Bool {
  @is_numbered() and every number: Int { @is_justified(number) }
}

pub proof fn new_state_is_valid() { claim State {}.is_valid() and State {}.has_sound_jobs() }
