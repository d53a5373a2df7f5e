// What the server saves. The tables are private to this module, whose parts are in state/.
//
// access.stet says who may do what, and rules.stet runs the rules after every change. Each of the
// other parts has one feature, in up to four sections:
// - Reading. A function that other modules can call takes a `Viewer`, as proof of who's asking.
// - Changing. Each edit refuses, in a user's words, whatever would break a rule.
// - Rules. These judge a change by the rows before and after it. They make their own tests, and
//   don't call the edits' checks, so that one slip can't change both.
// - Facts. These spec functions are how claims read the tables. No code can call them, so they're
//   no way round a `Viewer`.
part state/access
part state/accounts
part state/hazards
part state/proposals
part state/votes
part state/adoptions
part state/jobs
part state/follow_ups
part state/duplicates
part state/words
part state/rules

import calls
import server/backend { Staff, User }
import server/members { Member, Members }
import server/saved_state { Tx }
import server/store
import ../share/ladder { Step }
import ../share/roles { Role }
import ../share/wording { is_legible, is_wording, wording_key }
import ./records {
  Act, Assignment, CopiedFrom, Decision, Description, Details, Duplication, Explanation, Hazard,
  JobEntry, LeaderChange, NewName, Outcome, Proposal, Reason, Remark, RemedyText, Rewording,
  StepReason, UserName, Verdict, Vote, Withdrawal,
}
import ./tracking { Job, Move }
import ./voting

pub type State {
  names: store.Table<Text, UserName> = store.Table(),  // by account id

  // By number, from 1.
  hazards: store.Table<Int, Hazard, store.InMemory, HazardIndexes> = store.Table(),
  proposals: store.Table<(Int, Int), Proposal> = store.Table(),    // by hazard, and its own number
  rewordings: store.Table<(Int, Int), Rewording> = store.Table(),  // likewise

  // Each job's acts, oldest first, by hazard. A job that nobody has acted on has no row.
  job_records: store.Table<Int, List<JobEntry>> = store.Table(),

  // Who has a vote, by account id, and since when. It follows the accounts' roles.
  leaders: store.Table<Text, Moment> = store.Table(),
  leader_changes: store.Table<Int, LeaderChange> = store.Table(),  // by number, from 1

  // Who has been disabled or taken off the crew, by account id, and since when. Queries go by this,
  // as they can't read the accounts. It lacks those who were never let in, or who left under an
  // older release, but they can't have been given a job.
  away: store.Table<Text, Moment> = store.Table(),
}

pub State is store.Tables

data HazardIndexes { original: store.Index<Int> }

HazardIndexes is store.Indexes<Int, Hazard> {
  fn add_keys(edit self, _number: Int, hazard: Hazard) {
    if hazard.outcome is :duplicate(duplication) { @original.add(duplication.original) }
  }
}

pub const database = saved_state.Database<State>.new()

// Users sign in with an email address that they've shown is theirs. Their session is in a cookie.
pub const store_options: saved_state.Options = saved_state.Options {
  members: members.Options {
    token_transport: :cookie,
    names: :confirmed_emails,
    top_role: Role.manager.rank,  // so that a manager who leaves can be removed by another
  },
}
