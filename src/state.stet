// What the server saves. The tables are private to this module, so the rest of the server reads
// them through access.stet and edits them through changes.stet. rules.stet checks every change,
// and claims read the tables through facts.stet.
part changes
part facts
part state/access
part state/accounts
part state/hazards
part state/proposals
part state/votes
part state/adoptions
part state/jobs
part state/rules

import calls
import server/backend { Staff, User }
import server/members { Member, Members }
import server/saved_state { Tx }
import server/store
import ../share/ladder { Step }
import ../share/roles { Role }
import ../share/wording { is_legible, is_wording, wording_key }
import ./records {
  Act, Assignment, Decision, Description, Details, Duplication, Explanation, Hazard, JobEntry,
  LeaderChange, NewName, Outcome, Proposal, Reason, Remark, RemedyText, Rewording, Source,
  StepReason, UserName, Verdict, Vote, Withdrawal,
}
import ./tracking { Job, Move }
import ./voting

pub type State {
  names: store.Table<Text, UserName> = store.Table(),  // by account id

  // By number, from 1.
  hazards: store.Table<Int, Hazard, store.InMemory, HazardIndexes> = store.Table(),
  proposals: store.Table<(Int, Int), Proposal> = store.Table(),    // by hazard, and its own number
  rewordings: store.Table<(Int, Int), Rewording> = store.Table(),  // likewise

  // Each job's acts, oldest first, by hazard. A job that nobody has acted on has no row.
  job_records: store.Table<Int, List<JobEntry>> = store.Table(),

  // Who has a vote, by account id, and since when. It follows the accounts' roles.
  leaders: store.Table<Text, Moment> = store.Table(),
  leader_changes: store.Table<Int, LeaderChange> = store.Table(),  // by number, from 1

  // Who has been disabled or taken off the crew, by account id, and since when. Queries go by this,
  // as they can't read the accounts. It lacks those who were never let in, or who left under an
  // older release, but they can't have been given a job.
  away: store.Table<Text, Moment> = store.Table(),
}

pub State is store.Tables

data HazardIndexes { original: store.Index<Int> }

HazardIndexes is store.Indexes<Int, Hazard> {
  fn add_keys(edit self, _number: Int, hazard: Hazard) {
    if hazard.outcome is :duplicate(duplication) { @original.add(duplication.original) }
  }
}

pub const database = saved_state.Database<State>.new()

// Users sign in with an email address that they've shown is theirs. Their session is in a cookie.
pub const store_options: saved_state.Options = saved_state.Options {
  members: members.Options {
    token_transport: :cookie,
    names: :confirmed_emails,
    top_role: Role.manager.rank,  // so that a manager who leaves can be removed by another
  },
}

// A hazard's own duplicates, lowest number first.
fn State.duplicate_numbers(self, number: Int) -> List<Int> {
  claim every other: Int { result.has(other) == (@original_of(other) == number) }

  @hazards.all_with_key(it => it.original, number).keys()
}

// The proposals on those duplicates, each with its key, and in that order.
fn State.proposals_on_duplicates(self, number: Int) -> List<((Int, Int), Proposal)> {
  claim every row in result {
    @original_of(row.0.0) == number and @proposals.row(row.0) == row.1
  }

  claim every key: (Int, Int) {
    if @original_of(key.0) == number and @proposals.row(key) is some(proposal) {
      result.has((key, proposal))
    }
  }

  var rows = List<((Int, Int), Proposal)>()
  duplicates = @duplicate_numbers(number)
  for done, duplicate in duplicates {
    invariant every row in rows {
      @original_of(row.0.0) == number and @proposals.row(row.0) == row.1
    }

    invariant every key: (Int, Int) {
      if duplicates[..done].has(key.0) and @proposals.row(key) is some(proposal) {
        rows.has((key, proposal))
      }
    }

    rows.append(@proposals.all().under(duplicate).to_list())
  }

  rows
}

// An open hazard, its duplicates, theirs, and so on. It has no link of its own and each of the
// others has just one, so none comes up twice.
fn State.family_of(self, number: Int) -> List<Int> {
  claim every other: Int {
    every links: Int {
      if @leads_to(other, number, links) { result.has(other) }
    }
  }

  var family = List.filled(1, number), done = 0
  while done < family.size {
    invariant 0 <= done <= family.size and family.has(number)
    invariant every i in 0..done {
      every other: Int {
        if @original_of(other) == family[i] { family.has(other) }
      }
    }

    family.append(@duplicate_numbers(family[done]))
    done += 1
  }

  prove every other: Int {
    every links: Int {
      if @leads_to(other, number, links) { family.has(other) }
    }
  } by {
    no_link_leads_in(self, family, other, number, links)
  }

  family
}

// The nearest of that family that has a proposal.
fn State.first_with_proposal(self, number: Int) -> Int? {
  @family_of(number).first_where(it => @proposals.count_under(it) > 0)
}

// Says why no hazard can be closed as a duplicate of this one, or gives none if one can.
fn State.original_refusal(self, number: Int) -> Str? {
  hazard = @hazards.get(number) else return "There's no hazard with that number."
  match hazard.outcome {
    :withdrawn(_) => "That hazard has been withdrawn. Choose another."
    :duplicate(_) => "That hazard has been closed as a duplicate itself. Choose another."
    :adopted(_) if @find_job(number)?.stage() is some(:failed) =>
      "That hazard's remedy has failed. Choose its follow-up, or another."
    :open | :adopted(_) => none
  }
}
