// The remedies that the crew has proposed, and which of them are the same.
part of state

// What makes two remedies the same: their step, and their words as they read. `words` is a
// `wording_key`, and is never shown. The rules and the claims spell an Idea out for themselves, or
// compare by hand, so that they'd notice a slip in these functions.
data Idea { step: Step, words: Text }

fn Idea.new(step: Step, text: Str) -> Idea { Idea { step, words: wording_key(text) } }

fn idea_of(proposal: Proposal) -> Idea {
  claim result.step == proposal.step and result.words == wording_key(proposal.text)

  Idea(proposal.step, proposal.text)
}

// This tries the step first, since it takes far longer to work out a proposal's words.
fn Idea.matches(self, proposal: Proposal) -> Bool {
  proposal.step == @step and idea_of(proposal) == self
}

// ## Reading

fn State.proposal(self, hazard_number: Int, number: Int) -> Proposal {
  @proposals.get((hazard_number, number)) else fail calls.not_found("There's no such remedy.")
}

fn State.proposals_for(self, hazard_number: Int) -> List<Proposal> {
  // The adoption and its rule both use this, so only these claims would notice a wrong row.
  claim every number: Int {
    if @proposals.row((hazard_number, number)) is some(proposal) { result.has(proposal) }
  }

  claim every proposal in result {
    any key: (Int, Int) { key.0 == hazard_number and @proposals.row(key) == proposal }
  }

  claim result.size == @proposals.count_under(hazard_number)

  @proposals.all().under(hazard_number).values()
}

fn State.ideas_on(self, hazard_number: Int) -> Set<Idea> {
  claim every step: Step {
    every text: Text {
      result.has(Idea { step, words: wording_key(text) }) == @has_idea(hazard_number, step, text)
    }
  }

  Set.of(@proposals_for(hazard_number).map(idea_of))
}

// Those of the proposals that aren't rejected.
fn State.ideas_standing_on(self, hazard_number: Int) -> Set<Idea> {
  claim every step: Step {
    every text: Text {
      result.has(Idea { step, words: wording_key(text) })
        == @has_standing_idea(hazard_number, step, text)
    }
  }

  leaders = @voter_ids(hazard_number)
  standing =
    @proposals_for(hazard_number).filter(it => voting.status_of(it, leaders) is not :rejected)
  Set.of(standing.map(idea_of))
}

// ## Changing

// Returns the proposal's number.
pub fn State.propose(edit self, tx: Tx, hazard_number: Int, step: Step, text: RemedyText) -> Int {
  // Turning a stronger proposal away would let a weaker remedy through, and break no rule.
  claim succeeds
    == (roles.with_rank(tx.role) != :waiting
      and (old self).has_open_hazard(hazard_number)
      and is_legible(text)
      and not (old self).has_idea(hazard_number, step, text))
  claim if succeeds {
    @proposals.row((hazard_number, result)) is some(saved)
      and saved.step == step
      and saved.text == text
  }

  permit(tx.role, :propose)
  _ = @open_hazard(hazard_number)
  check_legible(text, "text")
  @add_if_new(tx, hazard_number, step, text)
    else fail calls.invalid("That has already been proposed on this step.", field: "text")
}

// Returns the proposal's number, or none if those words are on that step already.
fn State.add_if_new(edit self, tx: Tx, hazard_number: Int, step: Step, text: RemedyText) -> Int? {
  claim (result is none) == (old self).has_idea(hazard_number, step, text)
  claim @has_idea(hazard_number, step, text)
  claim if (old self).is_numbered() { @is_numbered() }

  (earlier, idea) = (@proposals_for(hazard_number), Idea(step, text))
  if earlier.any(it => idea.matches(it)) { return none }

  number = earlier.size + 1
  proposal = Proposal { number, step, text, author_id: tx.user_id, proposed_at: tx.now }

  // `insert` panics if the number is taken, which would turn the proposal away with no refusal.
  prove if @is_valid() { @proposals.row((hazard_number, number)) is none }
  @proposals.insert((hazard_number, number), proposal)
  number
}

// ## Rules

fn keep_proposal_rules(before: State, after: State, edit tx: Tx) {
  kept_authors = tx.keeps_rule(
    "only the crew proposes, each in their own name",
    only_adds_own_proposals(before, after, tx),
  )
  proved require kept_authors

  kept_proposals =
    tx.keeps_rule("nobody can delete or change a proposal", keeps_proposals(before, after))
  proved require kept_proposals
}

fn only_adds_own_proposals(before: State, after: State, tx: Tx) -> Bool {
  after.proposals.all_changes(before.proposals, (key, old_row, new_row) => {
    (none, some(proposal)) = (old_row, new_row) else return true
    roles.with_rank(tx.role) != :waiting
      and proposal.author_id == tx.user_id
      and proposal.number == key.1
      and proposal.votes.is_empty()
  })
}

fn keeps_proposals(before: State, after: State) -> Bool {
  after.proposals.all_changes(before.proposals, (_, old_row, new_row) => {
    previous = old_row else return true
    new_row is some(proposal) and proposal == Proposal { ..previous, votes: proposal.votes }
  })
}

fn is_in_sequence(state: State, key: (Int, Int)) -> Bool {
  state.proposals.get(key)?.number == key.1 and 1 <= key.1 <= state.proposals.count_under(key.0)
}

// ## Facts, for claims

pub spec fn State.saved_proposal(self, hazard_number: Int, number: Int) -> Proposal? {
  @proposals.row((hazard_number, number))
}

pub spec fn State.proposal_count(self, hazard_number: Int) -> Int {
  @proposals.count_in(:under(hazard_number))
}

// Whether these are all of a hazard's proposals, and no others.
pub spec fn State.has_just(self, hazard_number: Int, proposals: [Proposal]) -> Bool {
  proposals.size == @proposal_count(hazard_number)
    and (every number: Int {
      if @proposals.row((hazard_number, number)) is some(saved) { proposals.has(saved) }
    })
    and every proposal in proposals {
      any key: (Int, Int) { key.0 == hazard_number and @proposals.row(key) == proposal }
    }
}

spec fn State.is_numbered(self) -> Bool {
  every key: (Int, Int) {
    if @proposals.row(key) is some(proposal) {
      proposal.number == key.1 and 1 <= key.1 <= @proposals.count_in(:under(key.0))
    }
  }
}

// Whether these words have been proposed on this step already, or others that read the same.
pub spec fn State.has_idea(self, hazard_number: Int, step: Step, text: Str) -> Bool {
  any number: Int {
    @proposals.row((hazard_number, number)) is some(saved)
      and saved.step == step
      and wording_key(saved.text) == wording_key(text)
  }
}

// Whether they're there on a remedy that isn't rejected, by the leaders who count on that hazard.
pub spec fn State.has_standing_idea(self, hazard_number: Int, step: Step, text: Str) -> Bool {
  any number: Int {
    @proposals.row((hazard_number, number)) is some(saved)
      and saved.step == step
      and wording_key(saved.text) == wording_key(text)
      and not voting.most_reject(saved, @voters_on(hazard_number))
  }
}

pub spec fn is_same_idea(a: Proposal, b: Proposal) -> Bool {
  a.step == b.step and wording_key(a.text) == wording_key(b.text)
}
