// Every edit that's made to the tables. Each one refuses, in a user's words, whatever would break a
// rule in rules.stet.
part of state

pub fn State.set_name(edit self, id: Str, name: UserName) { @names.put(id, name) }

// Returns the hazard's number.
pub fn State.post_hazard(edit self, tx: Tx, details: Details) -> Int {
  permit(tx.role, :post)
  number = @hazards.size() + 1
  @hazards.insert(number, Hazard { details, officer_id: tx.user_id, posted_at: tx.now })
  number
}
