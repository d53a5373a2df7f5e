// Every new name, title, place, remedy and reason has a letter or a digit that can be seen.
part of state

// ## Changing

fn check_legible(text: Str, field: Str) {
  if not is_legible(text) {
    fail calls.invalid("Use at least one letter or digit that can be seen.", field: field)
  }
}

// ## Rules

fn keep_word_rules(before: State, after: State, edit tx: Tx) {
  kept_legible =
    tx.keeps_rule("every name, title and reason can be seen", adds_legible_words(before, after))
  proved require kept_legible
}

// A follow-up adds no words of its own, and has to copy even those that an older release allowed.
fn adds_legible_words(before: State, after: State) -> Bool {
  hazards = after.hazards.all_changes(before.hazards, (_, old_row, new_row) => {
    hazard = new_row else return true
    details = hazard.details
    (old_row?.details == details
        or (old_row is none and hazard.follows is not none)
        or (is_legible(details.title) and is_legible(details.place)))
      and (hazard.outcome is not :withdrawn(withdrawal) or is_legible(withdrawal.explanation))
      and (hazard.outcome is not :duplicate(duplication) or is_legible(duplication.explanation))
      and (hazard.outcome is not :adopted(decision)
        or decision.reasons.all(it => is_legible(it.reason)))
  })

  proposals = after.proposals.all_changes(before.proposals, (_, old_row, new_row) => {
    proposal = new_row else return true
    previous = old_row else return proposal.first_author_id is not none or is_legible(proposal.text)
    kept = previous.votes.size
    proposal.votes.size <= kept or proposal.votes[kept..].all(vote => {
      vote.verdict is not :unworkable(reason) or is_legible(reason)
    })
  })

  hazards
    and proposals
    and after.job_records.all_changes(before.job_records, (_, _, entries) => {
      entries?.last() is not some(entry) or is_legible(entry.words)
    })
    and after.names.all_new_values(before.names, it => copy it, it => is_legible(it))
}
