// Closing a hazard as a duplicate of another, which is then called its original.
part of state

// ## Reading

// A hazard's own duplicates, lowest number first.
fn State.duplicate_numbers(self, number: Int) -> List<Int> {
  claim every other: Int { result.has(other) == (@original_of(other) == number) }

  @hazards.all_with_key(it => it.original, number).keys()
}

// The same, each with its row.
pub fn State.duplicates_of(self, _viewer: Viewer, number: Int) -> List<(Int, Hazard)> {
  claim every other: Int {
    result.any(it => it.0 == other) == (@original_of(other) == number)
  }

  @duplicate_numbers(number).map(it => (it, @hazards.get(it) else panic("it's in the index")))
}

// The proposals on those duplicates, each with its key, and in that order.
fn State.proposals_on_duplicates(self, number: Int) -> List<((Int, Int), Proposal)> {
  claim every row in result {
    @original_of(row.0.0) == number and @proposals.row(row.0) == row.1
  }

  claim every key: (Int, Int) {
    if @original_of(key.0) == number and @proposals.row(key) is some(proposal) {
      result.has((key, proposal))
    }
  }

  var rows = List<((Int, Int), Proposal)>()
  duplicates = @duplicate_numbers(number)
  for done, duplicate in duplicates {
    invariant every row in rows {
      @original_of(row.0.0) == number and @proposals.row(row.0) == row.1
    }

    invariant every key: (Int, Int) {
      if duplicates[..done].has(key.0) and @proposals.row(key) is some(proposal) {
        rows.has((key, proposal))
      }
    }

    rows.append(@proposals.all().under(duplicate).to_list())
  }

  rows
}

// An open hazard, its duplicates, theirs, and so on. It has no link of its own and each of the
// others has just one, so none comes up twice.
fn State.family_of(self, number: Int) -> List<Int> {
  claim every other: Int {
    every links: Int {
      if @leads_to(other, number, links) { result.has(other) }
    }
  }

  var family = List.filled(1, number), done = 0
  while done < family.size {
    invariant 0 <= done <= family.size and family.has(number)
    invariant every i in 0..done {
      every other: Int {
        if @original_of(other) == family[i] { family.has(other) }
      }
    }

    family.append(@duplicate_numbers(family[done]))
    done += 1
  }

  prove every other: Int {
    every links: Int {
      if @leads_to(other, number, links) { family.has(other) }
    }
  } by {
    no_link_leads_in(self, family, other, number, links)
  }

  family
}

// The nearest of that family that has a proposal. That's usually the hazard itself, and then the
// rest needn't be gathered.
fn State.first_with_proposal(self, number: Int) -> Int? {
  if @proposals.count_under(number) > 0 { return number }
  @family_of(number).first_where(it => @proposals.count_under(it) > 0)
}

pub fn State.can_be_original(self, _viewer: Viewer, number: Int) -> Bool {
  @original_refusal(number) is none
}

// ## Changing

pub fn State.close_as_duplicate(
  edit self,
  tx: Tx,
  number: Int,
  original: Int,
  explanation: Explanation,
) {
  permit(tx.role, :post)
  hazard = @open_hazard(number)
  if original == number {
    fail calls.invalid("A hazard can't be a duplicate of itself.", field: "original")
  }

  if @original_refusal(original) is some(reason) { fail calls.invalid(reason, field: "original") }
  @check_nothing_stronger_is_lost(number, original)
  check_legible(explanation, "explanation")
  duplication = Duplication {
    original,
    explanation,
    leaders: @leader_ids(),
    officer_id: tx.user_id,
    made_at: tx.now,
  }

  @close(number, hazard, :duplicate(duplication))
}

// Says why no hazard can be closed as a duplicate of this one, or gives none if one can.
fn State.original_refusal(self, number: Int) -> Str? {
  hazard = @hazards.get(number) else return "There's no hazard with that number."
  match hazard.outcome {
    :withdrawn(_) => "That hazard has been withdrawn. Choose another."
    :duplicate(_) => "That hazard has been closed as a duplicate itself. Choose another."
    :adopted(_) if @find_job(number)?.stage() is some(:failed) =>
      "That hazard's remedy has failed. Choose its follow-up, or another."
    :open | :adopted(_) => none
  }
}

// An officer could otherwise be rid of a stronger proposal by closing its hazard, and have a weaker
// remedy adopted for the other.
fn State.check_nothing_stronger_is_lost(self, number: Int, original: Int) {
  claim succeeds == (@saved_hazard(original) is not none and @is_covered_by(number, original))
  claim if succeeds and @saved_hazard(original)?.outcome is some(:adopted(decision)) {
    @saved_proposal(original, decision.remedy) is not none
  }

  adopted_step: Step? = if @hazard(original).outcome is :adopted(decision) {
    @adopted_proposal(original, decision).step
  } else {
    none
  }

  (leaders, ideas, standing) = (@leader_ids(), @ideas_on(original), @ideas_standing_on(original))
  proposals = @proposals_for(number)
  for done, proposal in proposals {
    invariant every earlier in proposals[..done] { @is_covered(earlier, original) }

    if not voting.blocks(proposal, adopted_step else :protection, leaders) { continue }
    idea = idea_of(proposal)
    if not ideas.has(idea) {
      fail calls.invalid(missing_there(proposal, original, is_open: adopted_step is none))
    }

    if voting.is_backed(proposal, leaders) and not standing.has(idea) {
      fail calls.invalid(rejected_there(proposal, original, is_open: adopted_step is none))
    }
  }
}

// These two say why a remedy would be lost. What can be done depends on whether the original is
// still open.
fn missing_there(lost: Proposal, original: Int, is_open: Bool) -> Text {
  if is_open {
    "“{lost.text}” is still standing, and hazard {original} could be decided without it. Propose it there first, under {lost.step.title}."
  } else {
    "“{lost.text}” is still standing, and is stronger than hazard {original}'s remedy. A majority of the crew leaders has to reject it first."
  }
}

fn rejected_there(lost: Proposal, original: Int, is_open: Bool) -> Text {
  if is_open {
    "“{lost.text}” has a yes here, but is rejected on hazard {original}. The crew leaders can change their votes there so that it's standing, or a majority can reject it here."
  } else {
    "“{lost.text}” has a yes here, but was rejected on hazard {original} for a weaker remedy. A majority of the crew leaders has to reject it here too."
  }
}

// ## Rules

fn keep_duplicate_rules(before: State, after: State, edit tx: Tx) {
  kept_originals = tx.keeps_rule(
    "a duplicate names another hazard that stands, and keeps the leaders of its day",
    names_true_originals(before, after),
  )
  proved require kept_originals
  if not tx.skips_proof {
    proved require links_only_to_ends(before, after)
  }

  kept_stronger = tx.keeps_rule(
    "closing a duplicate gets rid of no stronger proposal",
    loses_nothing_stronger(before, after),
  )
  proved require kept_stronger
}

// A link only ever goes to a hazard that has none of its own yet, so the links can't make a circle.
// `original_refusal` has its own test of this, so that one slip can't change both.
fn names_true_originals(before: State, after: State) -> Bool {
  after.hazards.all_changes(before.hazards, (_, _, hazard) => {
    if hazard?.outcome is not some(:duplicate(duplication)) { return true }
    original = duplication.original
    duplication.leaders == after.leader_ids() and match after.hazards.get(original)?.outcome {
      some(:open) => true
      some(:adopted(_)) => after.job_records.get(original)?.last()?.act is not some(:failed(_))
      else => false
    }
  })
}

// While the other hazard is open, a remedy on any step may yet be adopted for it.
fn loses_nothing_stronger(before: State, after: State) -> Bool {
  after.hazards.all_changes(before.hazards, (number, _, hazard) => {
    if hazard?.outcome is not some(:duplicate(duplication)) { return true }
    original = duplication.original
    weakest: Step = if after.hazards.get(original)?.outcome is some(:adopted(decision)) {
      after.proposals.get((original, decision.remedy))?.step else return false
    } else {
      :protection
    }

    (ideas, standing) = (after.ideas_on(original), after.ideas_standing_on(original))
    after.proposals_for(number).all(it => {
      idea = Idea { step: it.step, words: wording_key(it.text) }
      not it.step.is_stronger_than(weakest)
        or voting.status_of(it, duplication.leaders) is :rejected
        or standing.has(idea)
        or (ideas.has(idea) and not voting.is_backed(it, duplication.leaders))
    })
  })
}

// ## Facts, for claims

// The hazard that this one was closed as a duplicate of.
pub spec fn State.original_of(self, number: Int) -> Int? {
  if @hazards.row(number)?.outcome is some(:duplicate(it)) { it.original } else { none }
}

// Whether a hazard is open, or has an adopted remedy that hasn't failed.
pub spec fn State.stands(self, number: Int) -> Bool {
  @has_open_hazard(number) or (@saved_job(number) is some(job) and not job.has_failed())
}

// Whether this hazard has adopted a remedy that's weaker than this step, or may yet.
spec fn State.may_pass_over(self, number: Int, step: Step) -> Bool {
  if @hazards.row(number)?.outcome is not some(:adopted(decision)) { return step != :protection }
  @proposals.row((number, decision.remedy)) is some(chosen) and step.is_stronger_than(chosen.step)
}

// Whether this proposal is rejected or is on `original` too, if that may pass it over. If it has a
// yes that counts, it has to be standing there.
spec fn State.is_covered(self, proposal: Proposal, original: Int) -> Bool {
  not @may_pass_over(original, proposal.step)
    or voting.most_reject(proposal, @saved_leaders())
    or @has_standing_idea(original, proposal.step, proposal.text)
    or (@has_idea(original, proposal.step, proposal.text)
      and every id in @saved_leaders() { voting.verdict_of(proposal, id) is not some(:workable) })
}

// Whether each of a hazard's proposals is.
pub spec fn State.is_covered_by(self, number: Int, original: Int) -> Bool {
  every key: Int {
    if @proposals.row((number, key)) is some(proposal) { @is_covered(proposal, original) }
  }
}

// Whether `from` is `to`, or leads to it by at most this many "Duplicate of" links.
spec fn State.leads_to(self, from: Int, to: Int, links: Int) -> Bool {
  from == to or (links > 0 and @original_of(from) is some(next) and @leads_to(next, to, links - 1))
}

// Whether there's no proposal on this hazard, or on any whose links lead to it.
pub spec fn State.has_nothing_proposed(self, number: Int) -> Bool {
  every other: Int {
    every links: Int {
      if @leads_to(other, number, links) { @proposal_count(other) == 0 }
    }
  }
}

// Whether each duplicate of one of these is one of these.
spec fn State.has_all_duplicates(self, numbers: [Int]) -> Bool {
  every other: Int {
    if @original_of(other) is some(next) and numbers.has(next) { numbers.has(other) }
  }
}

proof fn no_link_leads_in(state: State, numbers: [Int], from: Int, to: Int, links: Int) {
  require state.has_all_duplicates(numbers) and numbers.has(to)
  claim if state.leads_to(from, to, links) { numbers.has(from) }

  if links > 0 and state.original_of(from) is some(next) {
    no_link_leads_in(state, numbers, next, to, links - 1)
  }
}

// Whether the "Duplicate of" link on each of these hazards leads to one of them.
spec fn State.has_circle(self, numbers: [Int]) -> Bool {
  numbers.size > 0
    and every number in numbers { @original_of(number) is some(next) and numbers.has(next) }
}

// Whether each link that's new leads to a hazard that has none. `rules` shows that of every change.
spec fn links_only_to_ends(before: State, after: State) -> Bool {
  every number: Int {
    if after.original_of(number) is some(next) {
      before.original_of(number) == next or after.original_of(next) is none
    }
  }
}

// A new server has no circle, and no change makes one.
pub proof fn links_never_make_a_circle(before: State, after: State, numbers: [Int]) {
  require links_only_to_ends(before, after)
  claim not State {}.has_circle(numbers)
  claim if after.has_circle(numbers) { before.has_circle(numbers) }
}
