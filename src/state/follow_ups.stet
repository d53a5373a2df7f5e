// Declaring that a remedy has failed, which posts a follow-up with copies of the proposals.
part of state

// ## Changing

// Returns the follow-up's number.
pub fn State.declare_failed(edit self, tx: Tx, number: Int, words: Remark) -> Int {
  claim if succeeds and (old self).is_numbered() { @is_numbered() }
  claim if succeeds and (old self).is_valid() { @is_valid() }

  job = @job_to_move(tx, number, :declare_failed)
  follow_up = @add_hazard(tx, @hazard(number).details, number)
  @add_to_record(tx, number, job, :failed(follow_up), words)
  @add_copies(follow_up, @copies_for_follow_up(tx, number))
  follow_up
}

// Each of the failed hazard's own proposals, and then whatever is new on each of its duplicates.
fn State.copies_for_follow_up(self, tx: Tx, failed: Int) -> List<Proposal> {
  spec own = @proposal_count(failed)
  claim result.size >= own
  claim every i in 0..result.size { @is_carried_over(result[i], failed, i + 1, tx) }
  claim repeats_nothing_after(result, own)
  claim every key: (Int, Int) {
    if @original_of(key.0) == failed and @proposals.row(key) is some(earlier) {
      any copied in result { is_same_idea(copied, earlier) }
    }
  }

  var copies = List.filled_by(@proposals.count_under(failed), i => {
    earlier = @proposals.get((failed, i + 1)) else panic("proposals are numbered in turn")
    copy_of(earlier, i + 1, none, tx)
  })

  var ideas = Set.of(copies.map(idea_of))
  on_duplicates = @proposals_on_duplicates(failed)
  for done, ((hazard, remedy), earlier) in on_duplicates {
    invariant copies.size >= own and repeats_nothing_after(copies, own)
    invariant every i in 0..copies.size { @is_carried_over(copies[i], failed, i + 1, tx) }
    invariant every idea: Idea {
      ideas.has(idea) == any copied in copies {
        copied.step == idea.step and wording_key(copied.text) == idea.words
      }
    }

    invariant every row in on_duplicates[..done] {
      any copied in copies { is_same_idea(copied, row.1) }
    }

    if ideas.add(idea_of(earlier)) {
      copies.push(copy_of(earlier, copies.size + 1, CopiedFrom { hazard, remedy }, tx))
    }
  }

  copies
}

fn copy_of(earlier: Proposal, number: Int, source: CopiedFrom?, tx: Tx) -> Proposal {
  Proposal {
    number,
    step: earlier.step,
    text: earlier.text,
    author_id: tx.user_id,
    proposed_at: tx.now,
    first_author_id: earlier.first_author_id else earlier.author_id,
    source,
  }
}

// This doesn't go through `propose`, which would turn away an old remedy that nobody can see, or
// one of an old pair whose words now count as the same.
fn State.add_copies(edit self, to: Int, copies: [Proposal]) {
  claim @has_only_added(old self, to, copies)

  if @proposals.count_under(to) > 0 { panic("a new hazard has no proposals") }
  for i, copied in copies {
    invariant @has_only_added(old self, to, copies[..i])

    @proposals.insert((to, i + 1), copied)
  }
}

// ## Rules

fn keep_follow_up_rules(before: State, after: State, edit tx: Tx) {
  kept_follow_ups = tx.keeps_rule(
    "a failure has one follow-up, with a copy of each proposal",
    follows_each_failure(before, after)
      and follows_only_failures(before, after)
      and copies_truly(before, after),
  )
  proved require kept_follow_ups

  kept_inherited = tx.keeps_rule(
    "a follow-up has every idea from the failed hazard's duplicates",
    inherits_every_idea(before, after),
  )
  proved require kept_inherited
}

fn follows_each_failure(before: State, after: State) -> Bool {
  after.job_records.all_changes(before.job_records, (number, _, entries) => {
    if entries?.last()?.act is not some(:failed(follow_up)) { return true }
    follow_up == before.hazards.size() + 1
      and not before.hazards.has(follow_up)
      and after.hazards.get(follow_up) is some(hazard)
      and hazard.follows == number
      and hazard.outcome is :open
      and before.hazards.get(number)?.details == hazard.details
      and before.proposals.count_under(follow_up) == 0
      and after.proposals.count_under(follow_up) >= before.proposals.count_under(number)
  })
}

fn follows_only_failures(before: State, after: State) -> Bool {
  after.hazards.all_changes(before.hazards, (number, old_row, new_row) => {
    hazard = new_row else return true
    if old_row is some(previous) { return hazard.follows == previous.follows }
    failed = hazard.follows else return true
    before.job_records.get(failed)?.last()?.act is not some(:failed(_))
      and after.job_records.get(failed)?.last()?.act is some(:failed(follow_up))
      and follow_up == number
  })
}

// A new follow-up's proposals are numbered in turn. Each is a copy of the one that had its number,
// or after those, of one on a duplicate of the failed hazard. Nothing else passes for a copy, and
// another rule sees that it has no votes.
fn copies_truly(before: State, after: State) -> Bool {
  after.proposals.all_changes(before.proposals, (key, old_row, new_row) => {
    (none, some(proposal)) = (old_row, new_row) else return true
    if before.hazards.has(key.0) or after.hazards.get(key.0)?.follows is not some(failed) {
      return proposal.first_author_id is none and proposal.source is none
    }

    is_own = key.1 <= before.proposals.count_under(failed)
    source = proposal.source else CopiedFrom { hazard: failed, remedy: key.1 }
    1 <= key.1 <= after.proposals.count_under(key.0)
      and (proposal.source is none) == is_own
      and (is_own or is_duplicate_of(before, source.hazard, failed))
      and before.proposals.get((source.hazard, source.remedy)) is some(earlier)
      and proposal.step == earlier.step
      and proposal.text == earlier.text
      and proposal.first_author_id == (earlier.first_author_id else earlier.author_id)
  })
}

fn is_duplicate_of(state: State, number: Int, original: Int) -> Bool {
  state.hazards.get(number)?.outcome is some(:duplicate(it)) and it.original == original
}

fn inherits_every_idea(before: State, after: State) -> Bool {
  after.hazards.all_changes(before.hazards, (number, old_row, new_row) => {
    (none, some(failed)) = (old_row, new_row?.follows) else return true
    has_duplicates_ideas(before, failed, after, number)
  })
}

fn has_duplicates_ideas(before: State, failed: Int, after: State, follow_up: Int) -> Bool {
  claim result == after.has_inherited(follow_up, before, failed)

  ideas = after.ideas_on(follow_up)
  before.proposals_on_duplicates(failed)
    .all(row => ideas.has(Idea { step: row.1.step, words: wording_key(row.1.text) }))
}

// ## Facts, for claims

// Whether this is that proposal, copied now in the caller's name, with no votes.
pub spec fn is_copy(copied: Proposal?, copied_from: Proposal?, number: Int, tx: Tx) -> Bool {
  (some(proposal), some(earlier)) = (copied, copied_from) else return false
  proposal.number == number
    and proposal.step == earlier.step
    and proposal.text == earlier.text
    and proposal.author_id == tx.user_id
    and proposal.proposed_at == tx.now
    and proposal.votes.is_empty()
    and proposal.first_author_id == (earlier.first_author_id else earlier.author_id)
}

// Whether this is a follow-up's proposal with this number. It's a copy of the one that had that
// number on the failed hazard, or else of the one that it names, on a duplicate of that hazard.
pub spec fn State.is_carried_over(
  self,
  copied: Proposal,
  failed: Int,
  number: Int,
  tx: Tx,
) -> Bool {
  if number <= @proposal_count(failed) {
    return copied.source is none and is_copy(copied, @proposals.row((failed, number)), number, tx)
  }

  copied.source is some(source)
    and @original_of(source.hazard) == failed
    and is_copy(copied, @proposals.row((source.hazard, source.remedy)), number, tx)
}

// Whether a follow-up has the words of each proposal that was on a duplicate of the failed hazard.
pub spec fn State.has_inherited(self, follow_up: Int, before: State, failed: Int) -> Bool {
  every key: (Int, Int) {
    if before.original_of(key.0) == failed and before.proposals.row(key) is some(earlier) {
      @has_idea(follow_up, earlier.step, earlier.text)
    }
  }
}

// Whether none but the first `count` of these has the step and the words of an earlier one.
spec fn repeats_nothing_after(proposals: [Proposal], count: Int) -> Bool {
  every i in 0..proposals.size {
    every j in 0..i { i < count or not is_same_idea(proposals[j], proposals[i]) }
  }
}

// Whether hazard `to`, which had no proposals, now has these, and no other proposal has changed.
spec fn State.has_only_added(self, before: State, to: Int, added: [Proposal]) -> Bool {
  before.proposal_count(to) == 0
    and @proposal_count(to) == added.size
    and (every other: Int {
      other == to or @proposal_count(other) == before.proposal_count(other)
    })
    and every key: (Int, Int) {
      if key.0 == to and 1 <= key.1 <= added.size {
        before.proposals.row(key) is none and @proposals.row(key) == added[key.1 - 1]
      } else {
        @proposals.row(key) == before.proposals.row(key)
      }
    }
}
