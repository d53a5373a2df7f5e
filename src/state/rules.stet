// The rules that every change has to keep, whichever mutation made it. One that breaks a rule saves
// nothing. Each `proved require` has `stet prove` show that no mutation even tries.
part of state

pub State is saved_state.Stored {
  keeps_members = true
  keeps_jobs = true
  staff_role = Role.manager.rank  // The lowest rank for an export that takes `Staff`.

  fn rules(before: State, after: State, edit tx: Tx) {
    State {
      names: _,
      hazards: _,
      proposals: _,
      rewordings: _,
      job_records: _,
      leaders: _,
      leader_changes: _,
      away: _,
    } = after

    keep_account_rules(before, after, edit tx)
    keep_hazard_rules(before, after, edit tx)
    keep_proposal_rules(before, after, edit tx)
    keep_vote_rules(before, after, edit tx)
    keep_adoption_rules(before, after, edit tx)
    keep_job_rules(before, after, edit tx)

    kept_follow_ups = tx.keeps_rule(
      "a failure has one follow-up, with a copy of each proposal",
      follows_each_failure(before, after)
        and follows_only_failures(before, after)
        and copies_truly(before, after),
    )
    proved require kept_follow_ups

    kept_inherited = tx.keeps_rule(
      "a follow-up has every idea from the failed hazard's duplicates",
      inherits_every_idea(before, after),
    )
    proved require kept_inherited

    kept_originals = tx.keeps_rule(
      "a duplicate names another hazard that stands, and keeps the leaders of its day",
      names_true_originals(before, after),
    )
    proved require kept_originals
    if not tx.skips_proof {
      proved require links_only_to_ends(before, after)
    }

    kept_stronger = tx.keeps_rule(
      "closing a duplicate gets rid of no stronger proposal",
      loses_nothing_stronger(before, after),
    )
    proved require kept_stronger

    kept_times =
      tx.keeps_rule("everything is dated as it's saved", dates_truly(before, after, tx.now))
    proved require kept_times

    kept_legible =
      tx.keeps_rule("every name, title and reason can be seen", adds_legible_words(before, after))
    proved require kept_legible

    guard_roles(after, edit tx)
  }

  // The claims about reports rest on `is_valid`, and one about the board on `has_sound_jobs`. Each
  // change is proved to keep them, and a new release tests them on the rows that it finds saved,
  // with an empty `before`.
  fn invariants(before: State, after: State, edit checks: saved_state.Checks) {
    starts_valid = before.hazards.size() > 0 or has_valid_rows(after)
    checks.guard_rule("proposals are numbered, and decisions have their votes", starts_valid)
    proved require if before.is_valid() and checks.have_passed() and starts_valid {
      after.is_valid()
    }

    starts_sound = before.hazards.size() > 0 or has_sound_records(after)
    checks.guard_rule("a job is reported by its person, and checked by someone else", starts_sound)
    proved require if before.has_sound_jobs() and checks.have_passed() and starts_sound {
      after.has_sound_jobs()
    }
  }
}

fn follows_each_failure(before: State, after: State) -> Bool {
  after.job_records.all_changes(before.job_records, (number, _, entries) => {
    if entries?.last()?.act is not some(:failed(follow_up)) { return true }
    follow_up == before.hazards.size() + 1
      and not before.hazards.has(follow_up)
      and after.hazards.get(follow_up) is some(hazard)
      and hazard.follows == number
      and hazard.outcome is :open
      and before.hazards.get(number)?.details == hazard.details
      and before.proposals.count_under(follow_up) == 0
      and after.proposals.count_under(follow_up) >= before.proposals.count_under(number)
  })
}

fn follows_only_failures(before: State, after: State) -> Bool {
  after.hazards.all_changes(before.hazards, (number, old_row, new_row) => {
    hazard = new_row else return true
    if old_row is some(previous) { return hazard.follows == previous.follows }
    failed = hazard.follows else return true
    before.job_records.get(failed)?.last()?.act is not some(:failed(_))
      and after.job_records.get(failed)?.last()?.act is some(:failed(follow_up))
      and follow_up == number
  })
}

// A new follow-up's proposals are numbered in turn. Each is a copy of the one that had its number,
// or after those, of one on a duplicate of the failed hazard. Nothing else passes for a copy, and
// another rule sees that it has no votes.
fn copies_truly(before: State, after: State) -> Bool {
  after.proposals.all_changes(before.proposals, (key, old_row, new_row) => {
    (none, some(proposal)) = (old_row, new_row) else return true
    if before.hazards.has(key.0) or after.hazards.get(key.0)?.follows is not some(failed) {
      return proposal.first_author_id is none and proposal.source is none
    }

    is_own = key.1 <= before.proposals.count_under(failed)
    source = proposal.source else Source { hazard: failed, remedy: key.1 }
    1 <= key.1 <= after.proposals.count_under(key.0)
      and (proposal.source is none) == is_own
      and (is_own or is_duplicate_of(before, source.hazard, failed))
      and before.proposals.get((source.hazard, source.remedy)) is some(original)
      and proposal.step == original.step
      and proposal.text == original.text
      and proposal.first_author_id == (original.first_author_id else original.author_id)
  })
}

fn is_duplicate_of(state: State, number: Int, original: Int) -> Bool {
  state.hazards.get(number)?.outcome is some(:duplicate(it)) and it.original == original
}

fn inherits_every_idea(before: State, after: State) -> Bool {
  after.hazards.all_changes(before.hazards, (number, old_row, new_row) => {
    (none, some(failed)) = (old_row, new_row?.follows) else return true
    has_duplicates_ideas(before, failed, after, number)
  })
}

fn has_duplicates_ideas(before: State, failed: Int, after: State, follow_up: Int) -> Bool {
  claim result == after.has_inherited(follow_up, before, failed)

  ideas = after.ideas_on(follow_up)
  before.proposals_on_duplicates(failed)
    .all(row => ideas.has((row.1.step, wording_key(row.1.text))))
}

// A link only ever goes to a hazard that has none of its own yet, so the links can't make a circle.
// state.stet has its own test of this, so that one slip can't change both.
fn names_true_originals(before: State, after: State) -> Bool {
  after.hazards.all_changes(before.hazards, (_, _, hazard) => {
    if hazard?.outcome is not some(:duplicate(duplication)) { return true }
    original = duplication.original
    duplication.leaders == after.leader_ids() and match after.hazards.get(original)?.outcome {
      some(:open) => true
      some(:adopted(_)) => after.job_records.get(original)?.last()?.act is not some(:failed(_))
      else => false
    }
  })
}

// While the other hazard is open, a remedy on any step may yet be adopted for it.
fn loses_nothing_stronger(before: State, after: State) -> Bool {
  after.hazards.all_changes(before.hazards, (number, _, hazard) => {
    if hazard?.outcome is not some(:duplicate(duplication)) { return true }
    original = duplication.original
    weakest: Step = if after.hazards.get(original)?.outcome is some(:adopted(decision)) {
      after.proposals.get((original, decision.remedy))?.step else return false
    } else {
      :protection
    }

    (ideas, standing) = (after.ideas_on(original), after.ideas_standing_on(original))
    after.proposals_for(number).all(it => {
      idea = (it.step, wording_key(it.text))
      not it.step.is_stronger_than(weakest)
        or voting.status_of(it, duplication.leaders) is :rejected
        or standing.has(idea)
        or (ideas.has(idea) and not voting.is_backed(it, duplication.leaders))
    })
  })
}

// A hazard's history is listed by these times. A false one could make a stronger proposal look as
// if it came too late.
fn dates_truly(before: State, after: State, now: Moment) -> Bool {
  hazards = after.hazards.all_changes(before.hazards, (_, old_row, new_row) => {
    hazard = new_row else return true
    hazard.posted_at == (old_row?.posted_at else now) and (hazard.closed_at() else now) == now
  })

  proposals = after.proposals.all_changes(before.proposals, (_, old_row, new_row) => {
    proposal = new_row else return true
    previous = old_row else return proposal.proposed_at == now
    kept = previous.votes.size
    proposal.votes.size <= kept or proposal.votes[kept..].all(vote => vote.cast_at == now)
  })

  hazards
    and proposals
    and after.job_records.all_changes(before.job_records, (_, _, entries) => {
      entries?.last() is not some(entry) or entry.made_at == now
    })
    and after.leaders.all_new_values(before.leaders, since => since, since => since == now)
    and after.leader_changes.all_new_values(
      before.leader_changes,
      it => it.made_at,
      at => at == now,
    )
}

// A follow-up adds no words of its own, and has to copy even those that an older release allowed.
fn adds_legible_words(before: State, after: State) -> Bool {
  hazards = after.hazards.all_changes(before.hazards, (_, old_row, new_row) => {
    hazard = new_row else return true
    details = hazard.details
    (old_row?.details == details
        or (old_row is none and hazard.follows is not none)
        or (is_legible(details.title) and is_legible(details.place)))
      and (hazard.outcome is not :withdrawn(withdrawal) or is_legible(withdrawal.explanation))
      and (hazard.outcome is not :duplicate(duplication) or is_legible(duplication.explanation))
      and (hazard.outcome is not :adopted(decision)
        or decision.reasons.all(it => is_legible(it.reason)))
  })

  proposals = after.proposals.all_changes(before.proposals, (_, old_row, new_row) => {
    proposal = new_row else return true
    previous = old_row else return proposal.first_author_id is not none or is_legible(proposal.text)
    kept = previous.votes.size
    proposal.votes.size <= kept or proposal.votes[kept..].all(vote => {
      vote.verdict is not :unworkable(reason) or is_legible(reason)
    })
  })

  hazards
    and proposals
    and after.job_records.all_changes(before.job_records, (_, _, entries) => {
      entries?.last() is not some(entry) or is_legible(entry.words)
    })
    and after.names.all_new_values(before.names, it => copy it, it => is_legible(it))
}

fn has_valid_rows(state: State) -> Bool {
  claim result == state.is_valid()

  state.proposals.all().keys().all(key => is_in_sequence(state, key))
    and state.hazards.all().keys().all(number => has_the_votes(state, number))
}
