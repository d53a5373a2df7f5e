// What's saved, as claims read it. No code can call these, so they're no way round a `Viewer`.
part of state

// A mutation's `user` and `tx` are always the same person's, but a proof doesn't know that.
pub spec fn is_on_crew(user: User, tx: Tx) -> Bool {
  user.id == tx.user_id and user.role == tx.role and roles.with_rank(user.role) != :waiting
}

// This is true of a new server, and `invariants` shows that it stays true.
pub spec fn State.is_valid(self) -> Bool {
  @is_numbered() and every number: Int { @is_justified(number) }
}

pub proof fn new_state_is_valid() { claim State {}.is_valid() and State {}.has_sound_jobs() }
