// What's saved, as claims read it. No code can call these, so they're no way round a `Viewer`.
part of state

// Whether none but the first `count` of these has the step and the words of an earlier one.
spec fn repeats_nothing_after(proposals: [Proposal], count: Int) -> Bool {
  every i in 0..proposals.size {
    every j in 0..i { i < count or not is_same_idea(proposals[j], proposals[i]) }
  }
}

// A mutation's `user` and `tx` are always the same person's, but a proof doesn't know that.
pub spec fn is_on_crew(user: User, tx: Tx) -> Bool {
  user.id == tx.user_id and user.role == tx.role and roles.with_rank(user.role) != :waiting
}

// Whether this is that proposal, copied now in the caller's name, with no votes.
pub spec fn is_copy(copied: Proposal?, source: Proposal?, number: Int, tx: Tx) -> Bool {
  (some(proposal), some(original)) = (copied, source) else return false
  proposal.number == number
    and proposal.step == original.step
    and proposal.text == original.text
    and proposal.author_id == tx.user_id
    and proposal.proposed_at == tx.now
    and proposal.votes.is_empty()
    and proposal.first_author_id == (original.first_author_id else original.author_id)
}

// Whether hazard `to`, which had no proposals, now has these, and no other proposal has changed.
spec fn State.has_only_added(self, before: State, to: Int, added: [Proposal]) -> Bool {
  before.proposal_count(to) == 0
    and @proposal_count(to) == added.size
    and (every other: Int {
      other == to or @proposal_count(other) == before.proposal_count(other)
    })
    and every key: (Int, Int) {
      if key.0 == to and 1 <= key.1 <= added.size {
        before.proposals.row(key) is none and @proposals.row(key) == added[key.1 - 1]
      } else {
        @proposals.row(key) == before.proposals.row(key)
      }
    }
}

// Whether this is a follow-up's proposal with this number. It's a copy of the one that had that
// number on the failed hazard, or else of the one that it names, on a duplicate of that hazard.
pub spec fn State.is_carried_over(
  self,
  copied: Proposal,
  failed: Int,
  number: Int,
  tx: Tx,
) -> Bool {
  if number <= @proposal_count(failed) {
    return copied.source is none and is_copy(copied, @proposals.row((failed, number)), number, tx)
  }

  copied.source is some(source)
    and @original_of(source.hazard) == failed
    and is_copy(copied, @proposals.row((source.hazard, source.remedy)), number, tx)
}

// Whether a follow-up has the words of each proposal that was on a duplicate of the failed hazard.
pub spec fn State.has_inherited(self, follow_up: Int, before: State, failed: Int) -> Bool {
  every key: (Int, Int) {
    if before.original_of(key.0) == failed and before.proposals.row(key) is some(idea) {
      @has_idea(follow_up, idea.step, idea.text)
    }
  }
}

// The hazard that this one was closed as a duplicate of.
pub spec fn State.original_of(self, number: Int) -> Int? {
  if @hazards.row(number)?.outcome is some(:duplicate(it)) { it.original } else { none }
}

// Whether `from` is `to`, or leads to it by at most this many "Duplicate of" links.
spec fn State.leads_to(self, from: Int, to: Int, links: Int) -> Bool {
  from == to or (links > 0 and @original_of(from) is some(next) and @leads_to(next, to, links - 1))
}

// Whether there's no proposal on this hazard, or on any whose links lead to it.
pub spec fn State.has_nothing_proposed(self, number: Int) -> Bool {
  every other: Int {
    every links: Int {
      if @leads_to(other, number, links) { @proposal_count(other) == 0 }
    }
  }
}

// Whether each duplicate of one of these is one of these.
spec fn State.has_all_duplicates(self, numbers: [Int]) -> Bool {
  every other: Int {
    if @original_of(other) is some(next) and numbers.has(next) { numbers.has(other) }
  }
}

proof fn no_link_leads_in(state: State, numbers: [Int], from: Int, to: Int, links: Int) {
  require state.has_all_duplicates(numbers) and numbers.has(to)
  claim if state.leads_to(from, to, links) { numbers.has(from) }

  if links > 0 and state.original_of(from) is some(next) {
    no_link_leads_in(state, numbers, next, to, links - 1)
  }
}

// Whether a hazard is open, or has an adopted remedy that hasn't failed.
pub spec fn State.stands(self, number: Int) -> Bool {
  @has_open_hazard(number) or (@saved_job(number) is some(job) and not job.has_failed())
}

// Whether this hazard has adopted a remedy that's weaker than this step, or may yet.
spec fn State.may_pass_over(self, number: Int, step: Step) -> Bool {
  if @hazards.row(number)?.outcome is not some(:adopted(decision)) { return step != :protection }
  @proposals.row((number, decision.remedy)) is some(chosen) and step.is_stronger_than(chosen.step)
}

// Whether each of a hazard's proposals that `original` may pass over is rejected, or is there too.
// If it has a yes that counts, it has to be standing there.
pub spec fn State.is_covered_by(self, number: Int, original: Int) -> Bool {
  every key: Int {
    if @proposals.row((number, key)) is some(idea) and @may_pass_over(original, idea.step) {
      voting.most_reject(idea, @saved_leaders())
        or @has_standing_idea(original, idea.step, idea.text)
        or (@has_idea(original, idea.step, idea.text)
          and every id in @saved_leaders() { voting.verdict_of(idea, id) is not some(:workable) })
    }
  }
}

// Whether the "Duplicate of" link on each of these hazards leads to one of them.
spec fn State.has_circle(self, numbers: [Int]) -> Bool {
  numbers.size > 0
    and every number in numbers { @original_of(number) is some(next) and numbers.has(next) }
}

// Whether each link that's new leads to a hazard that has none. `rules` shows that of every change.
spec fn links_only_to_ends(before: State, after: State) -> Bool {
  every number: Int {
    if after.original_of(number) is some(next) {
      before.original_of(number) == next or after.original_of(next) is none
    }
  }
}

// A new server has no circle, and no change makes one.
pub proof fn links_never_make_a_circle(before: State, after: State, numbers: [Int]) {
  require links_only_to_ends(before, after)
  claim not State {}.has_circle(numbers)
  claim if after.has_circle(numbers) { before.has_circle(numbers) }
}

// This is true of a new server, and `invariants` shows that it stays true.
pub spec fn State.is_valid(self) -> Bool {
  @is_numbered() and every number: Int { @is_justified(number) }
}

pub proof fn new_state_is_valid() { claim State {}.is_valid() and State {}.has_sound_jobs() }
