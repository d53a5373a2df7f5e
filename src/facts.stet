// What's saved, as claims read it. No code can call these, so they're no way round a `Viewer`.
part of state

pub spec fn State.saved_hazard(self, number: Int) -> Hazard? { @hazards.row(number) }

pub spec fn State.saved_proposal(self, hazard_number: Int, number: Int) -> Proposal? {
  @proposals.row((hazard_number, number))
}

pub spec fn State.has_leader(self, id: Str) -> Bool { @leaders.row(id) is not none }

pub spec fn State.has_open_hazard(self, number: Int) -> Bool {
  @hazards.row(number)?.outcome is some(:open)
}

// Whether these words have been proposed on this step already, give or take capitals and spaces.
pub spec fn State.has_idea(self, hazard_number: Int, step: Step, text: Str) -> Bool {
  any number: Int {
    @proposals.row((hazard_number, number)) is some(saved)
      and saved.step == step
      and unicode.equals_no_case(saved.text.trim(), text.trim())
  }
}

// A mutation's `user` and `tx` are always the same person's, but a proof doesn't know that.
pub spec fn is_on_crew(user: User, tx: Tx) -> Bool {
  user.id == tx.user_id and user.role == tx.role and roles.with_rank(user.role) != :waiting
}
