// Who may see and do what. Queries and mutations don't test the caller themselves. The tests of
// this go through the routes, and are in src/access.tests.
part of state

pub type Action = see | propose | post | adopt | oversee

// Says why someone in this role may not do something, or gives none if they may. The first row that
// matches wins.
table refusal(role: Role, action: Action) -> Str? {
  :waiting | _                => "You've joined. A site manager now has to let you in."
  _        | :see or :propose => none
  :officer | :post            => none
  _        | :post            => "Only a safety officer can post or change a hazard."
  :officer | :adopt           => none
  _        | :adopt           => "Only a safety officer can adopt a remedy."
  :officer | :oversee         => none
  _        | :oversee         => "Only a safety officer can give out or check a job."
}

fn permit(rank: Int, action: Action) {
  if refusal(roles.with_rank(rank), action) is some(reason) { fail calls.forbidden(reason) }
}

// Someone on the crew. Each public function that reads the site's rows takes one, and only
// `viewer_for` makes one, so a query can't skip the check.
pub check Viewer { pub readonly id: Text, role: Role }

pub fn viewer_for(user: User) -> Viewer {
  claim succeeds == (roles.with_rank(user.role) != :waiting)
  claim if succeeds { result.id == user.id }

  permit(user.role, :see)
  Viewer { id: user.id, role: roles.with_rank(user.role) }
}

// For what only those who give out jobs may read.
pub fn overseer_for(user: User) -> Viewer {
  permit(user.role, :oversee)
  viewer_for(user)
}

pub fn can_take_job(account: Member) -> Bool {
  refusal(roles.with_rank(account.role), :see) is none and not account.disabled
}

// The page asks this, so that it offers only what the server would allow.
pub fn Viewer.may(self, action: Action) -> Bool { refusal(@role, action) is none }

pub fn Viewer.is_manager(self) -> Bool { @role is :manager }

// The right to vote comes from the same list that a majority is counted in.
fn State.permit_vote(self, id: Str) {
  if not @leaders.has(id) { fail calls.forbidden("Only crew leaders can vote.") }
}

pub fn State.may_vote(self, viewer: Viewer) -> Bool { @leaders.has(viewer.id) }

// Says why this person may not make a move on a job, at whatever stage, or gives none if they may.
fn move_refusal(role: Role, id: Str, job: Job, move: Move) -> Str? {
  if refusal(role, needed_for(move)) is some(reason) { return reason }
  match move {
    :report if not job.is_given_to(id) => "Only the person responsible can report this in place."
    :works if job.was_reported_by(id) => "Another officer has to check what you've reported."
    else => none
  }
}

fn needed_for(move: Move) -> Action {
  if move is :report { :see } else { :oversee }
}

pub fn Viewer.may_move(self, job: Job, move: Move) -> Bool {
  move_refusal(@role, @id, job, move) is none and tracking.stage_refusal(job.stage(), move) is none
}

// A mutation's `user` and `tx` are always the same person's, but a proof doesn't know that.
pub spec fn is_on_crew(user: User, tx: Tx) -> Bool {
  user.id == tx.user_id and user.role == tx.role and roles.with_rank(user.role) != :waiting
}
