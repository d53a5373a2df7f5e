// Proves that someone who is waiting to be let in learns nothing of the site, even from a refusal.
// Nothing calls this code.
import calls { CallError, Edit, Seen }
import error
import server/backend { Tx, User }
import ../share/ladder { Step }
import ../share/roles
import ./board
import ./duplicates { ChosenOriginal }
import ./hazards
import ./history
import ./jobs { Reading }
import ./leaders
import ./records { Assignment, Description, Details, Explanation, Remark, RemedyText, Verdict }
import ./register
import ./remedies { Stance, Subject }
import ./report { Choice }
import ./state { Answer, State }

// Every export that reads or changes the site's rows, with its arguments. Add a case for a new one.
pub type Request =
  | board
  | report(number: Int)
  | history(number: Int)
  | roster
  | register
  | candidates
  | job(number: Int)
  | originals(number: Int)
  | post(Details)
  | reword(number: Int, change: Edit<Details>)
  | withdraw(Seen<Subject>, Explanation)
  | close_as_duplicate(Seen<Subject>, ChosenOriginal, Explanation)
  | adopt(Seen<Choice>, List<Answer>, Description, Assignment)
  | propose(Seen<Subject>, Step, RemedyText)
  | vote(Seen<Stance>, Verdict)
  | reassign(Seen<Reading>, Assignment, Remark)
  | report_in_place(Seen<Reading>, Remark)
  | not_finished(Seen<Reading>, Remark)
  | works(Seen<Reading>, Remark)
  | declare_failed(Seen<Reading>, Remark)

// Whatever is saved on two sites, a newcomer is refused on both, in the same words.
pub fn newcomer_learns_nothing(
  user: User,
  edit tx: Tx,
  request: Request,
  edit site: State,
  edit other_site: State,
) -> ProofOnly<Bool> fails nothing {
  claim result

  if user.role != tx.role or roles.with_rank(user.role) != :waiting { return proof_only(true) }
  here = refusal_of(user, edit site, edit tx, request)
  there = refusal_of(user, edit other_site, edit tx, request)
  proof_only(here is not none and identical(here, there))
}

const not_let_in = calls.forbidden("You've joined. A site manager now has to let you in.")

type Refusal = by_app(CallError) | by_server(error.Error)

fn refusal_of(user: User, edit db: State, edit tx: Tx, request: Request) -> Refusal? {
  claim if user.role == (old tx).role and roles.with_rank(user.role) is :waiting {
    result is some(:by_app(given)) and identical(given, not_let_in)
  }

  send(user, edit db, edit tx, request) catch refusal {
    return match refusal {
      CallError(e) => Refusal.by_app(e)
      error.Error(e) => Refusal.by_server(e)
    }
  }

  none
}

fn send(user: User, edit db: State, edit tx: Tx, request: Request) {
  match request {
    :board => _ = board.open_hazards(user, db)
    :report(number) => _ = report.of_hazard(user, db, number)
    :history(number) => _ = history.of_hazard(user, db, number)
    :roster => _ = leaders.roster(user, db)
    :register => _ = register.closed_hazards(user, db)
    :candidates => _ = jobs.candidates(user)
    :job(number) => _ = jobs.of_hazard(user, db, number)
    :originals(number) => _ = duplicates.originals(user, db, number)
    :post(details) => _ = hazards.post(edit db, edit tx, details)
    :reword(number, change) => _ = hazards.reword(user, edit db, edit tx, number, change)
    :withdraw(seen, why) => hazards.withdraw(user, edit db, edit tx, seen, why)
    :close_as_duplicate(seen, original, why) =>
      duplicates.close(user, edit db, edit tx, seen, original, why)
    :adopt(seen, answers, instructions, assignment) =>
      hazards.adopt(user, edit db, edit tx, seen, answers, instructions, assignment)
    :propose(seen, step, text) => _ = remedies.propose(user, edit db, edit tx, seen, step, text)
    :vote(seen, verdict) => remedies.vote(user, edit db, edit tx, seen, verdict)
    :reassign(seen, assignment, words) =>
      jobs.reassign(user, edit db, edit tx, seen, assignment, words)
    :report_in_place(seen, words) => jobs.report(user, edit db, edit tx, seen, words)
    :not_finished(seen, words) => jobs.not_finished(user, edit db, edit tx, seen, words)
    :works(seen, words) => jobs.works(user, edit db, edit tx, seen, words)
    :declare_failed(seen, words) => _ = jobs.declare_failed(user, edit db, edit tx, seen, words)
  }
}
