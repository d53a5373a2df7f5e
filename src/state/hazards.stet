// Hazards: posting, rewording and withdrawing one, and what holds of any that's closed.
part of state

// ## Reading

fn State.hazard(self, number: Int) -> Hazard {
  @hazards.get(number) else fail calls.not_found("There's no hazard with that number.")
}

pub fn State.find_hazard(self, _viewer: Viewer, number: Int) -> Hazard? { @hazards.get(number) }

pub fn State.all_hazards(self, _viewer: Viewer) -> List<(Int, Hazard)> {
  claim every (number, hazard) in result { @saved_hazard(number) == hazard }
  claim every number: Int {
    if @saved_hazard(number) is some(hazard) { result.has((number, hazard)) }
  }

  @hazards.all().to_list()
}

fn State.is_open(self, number: Int) -> Bool { @hazards.get(number)?.outcome is some(:open) }

// A hazard with all that its decision rests on. `leaders` has the ids of those whose votes count.
pub data Case { number: Int, hazard: Hazard, proposals: List<Proposal>, leaders: List<Text> }

pub fn Case.proposal(self, number: Int) -> Proposal {
  @proposals.first_where(it => it.number == number) else panic("proposals are never removed")
}

pub fn State.case(self, _viewer: Viewer, number: Int) -> Case {
  claim succeeds == (@saved_hazard(number) is not none)
  claim if succeeds {
    result.number == number
      and result.hazard == @saved_hazard(number)
      and result.leaders == @voters_on(number)
      and @has_just(number, result.proposals)
  }

  hazard = @hazard(number)
  Case { number, hazard, proposals: @proposals_for(number), leaders: @voter_ids(number) }
}

// Whether it can be reworded or withdrawn.
pub fn State.can_be_changed(self, _viewer: Viewer, number: Int) -> Bool {
  @is_open(number) and @first_with_proposal(number) is none
}

// The oldest comes first.
pub fn State.rewordings_of(self, _viewer: Viewer, hazard_number: Int) -> List<Rewording> {
  @rewordings.all().under(hazard_number).values()
}

// None is ever erased, so this changes at each rewording, even one that puts the old words back.
pub fn State.times_reworded(self, _viewer: Viewer, hazard_number: Int) -> Int {
  @rewordings.count_under(hazard_number)
}

// ## Changing

// Returns the hazard's number.
pub fn State.post_hazard(edit self, tx: Tx, details: Details) -> Int {
  permit(tx.role, :post)
  check_details(details)
  @add_hazard(tx, details, none)
}

fn State.add_hazard(edit self, tx: Tx, details: Details, follows: Int?) -> Int {
  number = @hazards.size() + 1
  hazard = Hazard {
    details,
    officer_id: tx.user_id,
    posted_at: tx.now,
    changes_at_posting: @leader_changes.size(),
    follows,
  }

  @hazards.insert(number, hazard)
  number
}

pub fn State.reword_hazard(edit self, tx: Tx, number: Int, details: Details) {
  permit(tx.role, :post)
  check_details(details)
  hazard = @hazard_to_change(number)
  if details == hazard.details { return }

  rewording = Rewording { earlier: hazard.details, officer_id: tx.user_id, made_at: tx.now }
  @rewordings.insert((number, @rewordings.count_under(number) + 1), rewording)
  @hazards.put(number, Hazard { ..hazard, details })
}

pub fn State.withdraw_hazard(edit self, tx: Tx, number: Int, explanation: Explanation) {
  permit(tx.role, :post)
  check_legible(explanation, "explanation")
  withdrawal = Withdrawal { explanation, officer_id: tx.user_id, made_at: tx.now }
  @close(number, @hazard_to_change(number), :withdrawn(withdrawal))
}

fn State.close(edit self, number: Int, hazard: Hazard, outcome: Outcome) {
  @hazards.put(number, Hazard { ..hazard, outcome, changes_at_closing: @leader_changes.size() })
}

fn State.open_hazard(self, number: Int) -> Hazard {
  hazard = @hazard(number)
  match hazard.outcome {
    :open => hazard
    :adopted(_) => fail calls.invalid("A remedy has been adopted, so this hazard is closed.")
    :withdrawn(_) => fail calls.invalid("This hazard has been withdrawn.")
    :duplicate(duplication) =>
      fail calls.invalid("This has been closed as a duplicate of hazard {duplication.original}.")
  }
}

// An officer could otherwise be rid of a stronger proposal by changing what it's a remedy for.
fn State.hazard_to_change(self, number: Int) -> Hazard {
  hazard = @open_hazard(number)
  nearest = @first_with_proposal(number) else return hazard
  fail calls.invalid(
    if nearest == number {
      "A remedy has been proposed, so this hazard can't be reworded or withdrawn."
    } else {
      "A remedy has been proposed on hazard {nearest}, which repeats this one, so this hazard can't be reworded or withdrawn."
    }
  )
}

fn check_details(details: Details) {
  check_legible(details.title, "title")
  check_legible(details.place, "place")
}

// ## Rules

fn keep_hazard_rules(before: State, after: State, edit tx: Tx) {
  by_officer = after.hazards.all_changes(before.hazards, (_, _, _) => tx.role == Role.officer.rank)
  kept_by_officer = tx.keeps_rule("only an officer can post or change a hazard", by_officer)
  proved require kept_by_officer

  kept_hazards = tx.keeps_rule(
    "a hazard isn't withdrawn or reworded if it or a duplicate has a proposal",
    keeps_hazards(before, after),
  )
  proved require kept_hazards

  kept_final = tx.keeps_rule("a closed hazard never changes", leaves_closed_hazards(before, after))
  proved require kept_final

  kept_officers = tx.keeps_rule(
    "the officer who is named is the one who acted",
    names_the_officer(before, after, tx.user_id),
  )
  proved require kept_officers

  kept_wordings = tx.keeps_rule(
    "each rewording is on record, and nothing else is",
    records_rewordings(before, after, tx),
  )
  proved require kept_wordings

  kept_counts = tx.keeps_rule(
    "a hazard counts the changes of leader before it opens and closes",
    counts_leader_changes(before, after),
  )
  proved require kept_counts
}

fn keeps_hazards(before: State, after: State) -> Bool {
  after.hazards.all_changes(before.hazards, (number, old_row, new_row) => {
    previous = old_row else return true
    hazard = new_row else return false
    if hazard.details == previous.details and hazard.outcome is not :withdrawn(_) { return true }
    previous.outcome is :open
      and before.family_of(number).all(it => after.proposals.count_under(it) == 0)
  })
}

fn leaves_closed_hazards(before: State, after: State) -> Bool {
  after.hazards.all_old_rows(before.hazards, hazard => hazard.outcome is :open)
    and after.proposals.all_changes(before.proposals, (key, _, _) => after.is_open(key.0))
}

fn names_the_officer(before: State, after: State, user_id: Str) -> Bool {
  after.hazards.all_changes(before.hazards, (_, old_row, new_row) => {
    hazard = new_row else return true
    names_the_poster = if old_row is some(previous) {
      hazard.officer_id == previous.officer_id
    } else {
      hazard.officer_id == user_id
    }

    names_the_poster and match hazard.outcome {
      :open => true
      :adopted(decision) => decision.officer_id == user_id
      :withdrawn(withdrawal) => withdrawal.officer_id == user_id
      :duplicate(duplication) => duplication.officer_id == user_id
    }
  })
}

fn records_rewordings(before: State, after: State, tx: Tx) -> Bool {
  has_each = after.hazards.all_changes(before.hazards, (number, old_row, new_row) => {
    (some(previous), some(hazard)) = (old_row, new_row) else return true
    next = (number, before.rewordings.count_under(number) + 1)
    hazard.details == previous.details
      or (after.rewordings.has(next) and not before.rewordings.has(next))
  })

  has_each and after.rewordings.all_changes(before.rewordings, (key, old_row, new_row) => {
    (none, some(entry)) = (old_row, new_row) else return false
    key.1 == before.rewordings.count_under(key.0) + 1
      and before.hazards.get(key.0)?.details == entry.earlier
      and after.hazards.get(key.0)?.details != entry.earlier
      and entry.officer_id == tx.user_id
      and entry.made_at == tx.now
  })
}

// The changes are numbered in turn, so these counts say which were saved while a hazard was open.
fn counts_leader_changes(before: State, after: State) -> Bool {
  so_far = before.leader_changes.size()
  after.hazards.all_changes(before.hazards, (_, old_row, new_row) => {
    hazard = new_row else return true
    at_posting = if old_row is some(previous) { previous.changes_at_posting } else { some(so_far) }
    hazard.changes_at_posting == at_posting
      and (hazard.outcome is :open or hazard.changes_at_closing == so_far)
  })
}

// ## Facts, for claims

pub spec fn State.saved_hazard(self, number: Int) -> Hazard? { @hazards.row(number) }

pub spec fn State.has_open_hazard(self, number: Int) -> Bool {
  @hazards.row(number)?.outcome is some(:open)
}

pub spec fn State.saved_rewording(self, hazard_number: Int, number: Int) -> Rewording? {
  @rewordings.row((hazard_number, number))
}

pub spec fn State.rewording_count(self, hazard_number: Int) -> Int {
  @rewordings.count_in(:under(hazard_number))
}
