// What the tests in state/ share. Those break each rule on purpose. The mutations never do, so
// nothing else would notice if a rule were weakened or removed.
import tasks
import ./helpers { hazard, march, voted }

// ## Trying a change on the rules

// Returns the name of the first rule that refuses this edit, or "" if none does. A test can't
// choose an account's id, so a, b and c have no accounts, and this leaves out the last rule.
fn broken_by(before: State, user_id: Str, role: Role, make_edit: fn(edit State)) -> Text {
  var after = copy before, tx = saved_state.fake_tx(user_id, Moment.epoch(), role.rank)
  make_edit(edit after)
  rule = first_broken(before, after, edit tx)
  if rule == accounts_rule { "" } else { rule }
}

fn first_broken(before: State, after: State, edit tx: Tx) -> Text {
  saved_state.run_rules(before, after, edit tx)
  if tx.broken_rule is some(rule) { "{rule.text()}" } else { "" }
}

const accounts_rule = "the leaders are just the enabled accounts with that role"

// ## Sites to start from

// The leaders are a, b and c, and Olga has posted hazard 1. It has a proposal to guard it.
fn sample_site() -> State {
  var site = State {}
  for id in ["a", "b", "c"] { appoint(edit site, id, "max") }
  site.hazards.put(1, dust())
  site.proposals.put((1, 1), voted(:guard, ""))
  site
}

// The proposal to guard hazard 1 has the first votes, and a stronger one has the second.
fn site_with_votes(guard: Str, remove: Str) -> State {
  var site = sample_site()
  site.proposals.put((1, 1), voted(:guard, guard))
  site.proposals.put((1, 2), voted(:remove, remove, number: 2))
  site
}

// Hazard 1's job was given to Wes, and has these entries.
fn site_with_job(entries: List<JobEntry>) -> State {
  var site = site_with_votes("a+ b+", "a- c-")
  force_adoption(edit site, 1)
  if not entries.is_empty() { site.job_records.put(1, entries) }
  site
}

// ## Rows that are written with no checks

fn appoint(edit site: State, id: Str, manager_id: Str) {
  site.leaders.put(id, Moment.epoch())
  record(edit site, id, true, manager_id)
}

fn record(edit site: State, id: Str, is_leader: Bool, manager_id: Str = "max") {
  change = LeaderChange { person_id: id, is_leader, manager_id, made_at: Moment.epoch() }
  site.leader_changes.put(site.leader_changes.size() + 1, change)
}

fn dust() -> Hazard {
  Hazard {
    details: hazard("Dust"),
    officer_id: "olga",
    posted_at: Moment.epoch(),
    changes_at_posting: 3,
  }
}

fn closed(outcome: Outcome) -> Hazard { Hazard { ..dust(), outcome, changes_at_closing: 3 } }

const against_substitutes: List<StepReason> = [
  StepReason { step: :substitute, reason: "None is sold" },
]

const for_wes = Assignment { person_id: "wes", due: march(5) }

fn force_adoption(
  edit site: State,
  remedy: Int,
  leaders: List<Text> = ["a", "b", "c"],
  reasons: List<StepReason> = against_substitutes,
  assignment: Assignment? = for_wes,
) {
  decision = Decision {
    remedy,
    leaders,
    instructions: "",
    officer_id: "olga",
    made_at: Moment.epoch(),
    reasons,
    assignment,
  }

  site.hazards.put(1, closed(:adopted(decision)))
}

fn entry(act: Act, author_id: Str) -> JobEntry {
  JobEntry { act, words: "Done", author_id, made_at: Moment.epoch() }
}

fn add_entry(edit site: State, added: JobEntry) {
  site.job_records.put(1, (site.job_records.get(1) else []) + [added])
}

fn repeat_of(original: Int) -> Duplication {
  Duplication {
    original,
    explanation: "Same saw",
    leaders: ["a", "b", "c"],
    officer_id: "olga",
    made_at: Moment.epoch(),
  }
}

fn force_duplicate(edit site: State, number: Int, duplication: Duplication) {
  site.hazards.put(number, closed(:duplicate(duplication)))
}

// ## A flood of proposals
// The tests of the board and the report use these. They have to be here, since no other module's
// tests can fill the private tables, and proposing 10,000 remedies one by one would be too slow.

// A step, and votes that leave a remedy undecided, workable or rejected.
pub fn each_sample() -> (Step, Str) { (each(Step.remove, :protection), each("", "b+ c+", "b- c-")) }

// Anyone on the crew can propose without limit, and nothing is deleted. So this runs `query` for a
// leader on a hazard with 10,000 proposals, which take their steps and votes from `samples` in
// turn. It fails if the work grows faster than they do. A test counts that the same on any machine.
pub fn when_flooded(
  samples: [(Step, Str)],
  query: concurrent fn(State, Viewer) -> Int fails calls.CallError,
) -> Int {
  var site = sample_site()
  for id in ["a", "b", "c", "max", "olga", "wes"] { site.names.put(id, "Someone") }
  for number in 1..=10_000 {
    (step, votes) = samples[number % samples.size]
    site.proposals.put((1, number), voted(step, votes, number: number))
  }

  tasks.isolated(limits: tasks.Limits { cpu: :total(100ms) }, () => {
    query(site, Viewer { id: "a", role: :leader })
  })
}
