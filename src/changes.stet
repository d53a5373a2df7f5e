// Every edit that's made to the tables. Each one refuses, in a user's words, whatever would break a
// rule in rules.stet.
part of state

pub fn State.close_as_duplicate(
  edit self,
  tx: Tx,
  number: Int,
  original: Int,
  explanation: Explanation,
) {
  permit(tx.role, :post)
  hazard = @open_hazard(number)
  if original == number {
    fail calls.invalid("A hazard can't be a duplicate of itself.", field: "original")
  }

  if @original_refusal(original) is some(reason) { fail calls.invalid(reason, field: "original") }
  @check_nothing_stronger_is_lost(number, original)
  check_legible(explanation, "explanation")
  duplication = Duplication {
    original,
    explanation,
    leaders: @leader_ids(),
    officer_id: tx.user_id,
    made_at: tx.now,
  }

  @close(number, hazard, :duplicate(duplication))
}

// An officer could otherwise be rid of a stronger proposal by closing its hazard, and have a weaker
// remedy adopted for the other.
fn State.check_nothing_stronger_is_lost(self, number: Int, original: Int) {
  claim succeeds == (@saved_hazard(original) is not none and @is_covered_by(number, original))

  adopted_step: Step? = if @hazard(original).outcome is :adopted(decision) {
    (@proposals.get((original, decision.remedy)) else panic("proposals are never removed")).step
  } else {
    none
  }

  (leaders, ideas, standing) = (@leader_ids(), @ideas_on(original), @ideas_standing_on(original))
  lost = @proposals_for(number).first_where(it => {
    if not voting.blocks(it, adopted_step else :protection, leaders) { return false }
    idea = (it.step, wording_key(it.text))
    if voting.is_backed(it, leaders) { not standing.has(idea) } else { not ideas.has(idea) }
  }) else return

  if ideas.has((lost.step, wording_key(lost.text))) {
    if adopted_step is none {
      fail calls.invalid(
        "“{lost.text}” has a yes here, but is rejected on hazard {original}. The crew leaders can change their votes there so that it's standing, or a majority can reject it here."
      )
    }

    fail calls.invalid(
      "“{lost.text}” has a yes here, but was rejected on hazard {original} for a weaker remedy. A majority of the crew leaders has to reject it here too."
    )
  }

  if adopted_step is none {
    fail calls.invalid(
      "“{lost.text}” is still standing, and hazard {original} could be decided without it. Propose it there first, under {lost.step.title}."
    )
  }

  fail calls.invalid(
    "“{lost.text}” is still standing, and is stronger than hazard {original}'s remedy. A majority of the crew leaders has to reject it first."
  )
}

// Returns the follow-up's number.
pub fn State.declare_failed(edit self, tx: Tx, number: Int, words: Remark) -> Int {
  claim if succeeds and (old self).is_numbered() { @is_numbered() }
  claim if succeeds and (old self).is_valid() { @is_valid() }

  job = @job_to_move(tx, number, :declare_failed)
  follow_up = @add_hazard(tx, @hazard(number).details, number)
  @add_to_record(tx, number, job, :failed(follow_up), words)
  @add_copies(follow_up, @copies_for_follow_up(tx, number))
  follow_up
}

// Each of the failed hazard's own proposals, and then whatever is new on each of its duplicates.
fn State.copies_for_follow_up(self, tx: Tx, failed: Int) -> List<Proposal> {
  spec own = @proposal_count(failed)
  claim result.size >= own
  claim every i in 0..result.size { @is_carried_over(result[i], failed, i + 1, tx) }
  claim repeats_nothing_after(result, own)
  claim every key: (Int, Int) {
    if @original_of(key.0) == failed and @proposals.row(key) is some(original) {
      any copied in result { is_same_idea(copied, original) }
    }
  }

  var copies = List.filled_by(@proposals.count_under(failed), i => {
    original = @proposals.get((failed, i + 1)) else panic("proposals are numbered in turn")
    copy_of(original, i + 1, none, tx)
  })

  var ideas = Set.of(copies.map(it => (it.step, wording_key(it.text))))
  offered = @proposals_on_duplicates(failed)
  for done, ((hazard, remedy), original) in offered {
    invariant copies.size >= own and repeats_nothing_after(copies, own)
    invariant every i in 0..copies.size { @is_carried_over(copies[i], failed, i + 1, tx) }
    invariant every step: Step {
      every words: Text {
        ideas.has((step, words))
          == any copied in copies { copied.step == step and wording_key(copied.text) == words }
      }
    }

    invariant every row in offered[..done] {
      any copied in copies { is_same_idea(copied, row.1) }
    }

    if ideas.add((original.step, wording_key(original.text))) {
      copies.push(copy_of(original, copies.size + 1, Source { hazard, remedy }, tx))
    }
  }

  copies
}

fn copy_of(original: Proposal, number: Int, source: Source?, tx: Tx) -> Proposal {
  Proposal {
    number,
    step: original.step,
    text: original.text,
    author_id: tx.user_id,
    proposed_at: tx.now,
    first_author_id: original.first_author_id else original.author_id,
    source,
  }
}

// This doesn't go through `propose`, which would turn away an old remedy that nobody can see, or
// one of an old pair whose words now count as the same.
fn State.add_copies(edit self, to: Int, copies: [Proposal]) {
  claim @has_only_added(old self, to, copies)

  if @proposals.count_under(to) > 0 { panic("a new hazard has no proposals") }
  for i, copied in copies {
    invariant @has_only_added(old self, to, copies[..i])

    @proposals.insert((to, i + 1), copied)
  }
}

fn check_legible(text: Str, field: Str) {
  if not is_legible(text) {
    fail calls.invalid("Use at least one letter or digit that can be seen.", field: field)
  }
}
