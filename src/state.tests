// These tests break each rule in rules.stet on purpose. The mutations never do, so nothing else
// would notice if a rule were weakened or removed.
import tasks
import ./hazards { hazard }
import ./helpers { march }
import ./voting { voted }

// The leaders are a, b and c, and Olga has posted hazard 1. It has a proposal to guard it.
fn sample_site() -> State {
  var site = State {}
  for id in ["a", "b", "c"] { appoint(edit site, id, "max") }
  site.hazards.put(1, dust())
  site.proposals.put((1, 1), voted(:guard, ""))
  site
}

// A step, and votes that leave a remedy undecided, workable or rejected.
pub fn each_sample() -> (Step, Str) { (each(Step.remove, :protection), each("", "b+ c+", "b- c-")) }

// Anyone on the crew can propose without limit, and nothing is deleted. So this runs `query` for a
// leader on a hazard with 10,000 proposals, which take their steps and votes from `samples` in
// turn. It fails if the work grows faster than they do. A test counts that the same on any machine.
pub fn when_flooded(
  samples: [(Step, Str)],
  query: concurrent fn(State, Viewer) -> Int fails calls.CallError,
) -> Int {
  var site = sample_site()
  for id in ["a", "b", "c", "max", "olga", "wes"] { site.names.put(id, "Someone") }
  for number in 1..=10_000 {
    (step, votes) = samples[number % samples.size]
    site.proposals.put((1, number), voted(step, votes, number: number))
  }

  tasks.isolated(limits: tasks.Limits { cpu: :total(100ms) }, () => {
    query(site, Viewer { id: "a", role: :leader })
  })
}

fn dust() -> Hazard {
  Hazard {
    details: hazard("Dust"),
    officer_id: "olga",
    posted_at: Moment.epoch(),
    changes_at_posting: 3,
  }
}

fn closed(outcome: Outcome) -> Hazard { Hazard { ..dust(), outcome, changes_at_closing: 3 } }

// Returns the name of the first rule that refuses this edit, or "" if none does. A test can't
// choose an account's id, so a, b and c have no accounts, and this leaves out the last rule.
fn broken_by(before: State, user_id: Str, role: Role, make_edit: fn(edit State)) -> Text {
  var after = copy before, tx = saved_state.fake_tx(user_id, Moment.epoch(), role.rank)
  make_edit(edit after)
  rule = first_broken(before, after, edit tx)
  if rule == accounts_rule { "" } else { rule }
}

fn first_broken(before: State, after: State, edit tx: Tx) -> Text {
  saved_state.run_rules(before, after, edit tx)
  if tx.broken_rule is some(rule) { "{rule.text()}" } else { "" }
}

fn appoint(edit site: State, id: Str, manager_id: Str) {
  site.leaders.put(id, Moment.epoch())
  record(edit site, id, true, manager_id)
}

fn record(edit site: State, id: Str, is_leader: Bool, manager_id: Str = "max") {
  change = LeaderChange { person_id: id, is_leader, manager_id, made_at: Moment.epoch() }
  site.leader_changes.put(site.leader_changes.size() + 1, change)
}

// The proposal to guard hazard 1 has the first votes, and a stronger one has the second.
fn site_with_votes(guard: Str, remove: Str) -> State {
  var site = sample_site()
  site.proposals.put((1, 1), voted(:guard, guard))
  site.proposals.put((1, 2), voted(:remove, remove, number: 2))
  site
}

const against_substitutes: List<StepReason> = [
  StepReason { step: :substitute, reason: "None is sold" },
]

const for_wes = Assignment { person_id: "wes", due: march(5) }

fn force_adoption(
  edit site: State,
  remedy: Int,
  leaders: List<Text> = ["a", "b", "c"],
  reasons: List<StepReason> = against_substitutes,
  assignment: Assignment? = for_wes,
) {
  decision = Decision {
    remedy,
    leaders,
    instructions: "",
    officer_id: "olga",
    made_at: Moment.epoch(),
    reasons,
    assignment,
  }

  site.hazards.put(1, closed(:adopted(decision)))
}

test "every name, title and reason can be seen" {
  var site = sample_site()
  site.hazards.put(2, dust())
  is_seen = each(true, false)
  (words, broken) = if is_seen {
    ("Gone", "")
  } else {
    ("\u{3164}", "every name, title and reason can be seen")
  }

  withdrawal = Withdrawal { explanation: words, officer_id: "olga", made_at: Moment.epoch() }
  for (number, row) in [
    (3, Hazard { ..dust(), details: hazard(words) }),
    (3, Hazard { ..dust(), details: Details { ..hazard("Dust"), place: words } }),
    (2, closed(:withdrawn(withdrawal))),
  ] {
    expect broken_by(site, "olga", :officer, it => it.hazards.put(number, row)) == broken
  }

  proposal = Proposal { ..voted(:remove, "", number: 2), text: words }
  expect broken_by(site, "wes", :worker, it => it.proposals.put((1, 2), proposal)) == broken

  var with_vote = voted(:guard, "a-")
  with_vote.votes[0].verdict = :unworkable(words)
  expect broken_by(site, "a", :leader, it => it.proposals.put((1, 1), with_vote)) == broken
  expect broken_by(site, "ann", :waiting, it => it.names.put("ann", words)) == broken

  ready = site_with_votes("a+ b+", "a- c-")
  reasons: List<StepReason> = [StepReason { step: :substitute, reason: words }]
  expect broken_by(ready, "olga", :officer, it => force_adoption(edit it, 1, reasons: reasons))
    == broken
}

// ## Who and when

test "everything is dated as it's saved" {
  var site = site_with_votes("a+ b+", "a- c-")
  site.hazards.put(2, dust())
  rule = "everything is dated as it's saved"
  (at, broken) =
    each((Moment.epoch(), ""), (Moment.epoch() - 1ms, rule), (Moment.epoch() + 1h, rule))

  decision = Decision {
    remedy: 1,
    leaders: ["a", "b", "c"],
    instructions: "",
    officer_id: "olga",
    made_at: at,
    reasons: against_substitutes,
    assignment: for_wes,
  }

  withdrawal = Withdrawal { explanation: "Gone", officer_id: "olga", made_at: at }
  for (number, row) in [
    (3, Hazard { ..dust(), posted_at: at }),
    (2, Hazard { ..dust(), posted_at: at }),
    (2, closed(:withdrawn(withdrawal))),
    (1, closed(:adopted(decision))),
  ] {
    expect broken_by(site, "olga", :officer, it => it.hazards.put(number, row)) == broken
  }

  proposal = Proposal { ..voted(:remove, "", number: 3), proposed_at: at }
  expect broken_by(site, "wes", :worker, it => it.proposals.put((1, 3), proposal)) == broken

  var with_vote = voted(:guard, "a+ b+ c+")
  with_vote.votes[2].cast_at = at
  expect broken_by(site, "c", :leader, it => it.proposals.put((1, 1), with_vote)) == broken

  (since, made_at) = each((at, Moment.epoch()), (Moment.epoch(), at))
  change = LeaderChange { person_id: "di", is_leader: true, manager_id: "max", made_at }
  appointing = broken_by(site, "max", :manager, it => {
    it.leaders.put("di", since)
    it.leader_changes.put(4, change)
  })

  expect appointing == broken
}

// ## Jobs

fn entry(act: Act, author_id: Str) -> JobEntry {
  JobEntry { act, words: "Done", author_id, made_at: Moment.epoch() }
}

// Hazard 1's job was given to Wes, and has these entries.
fn site_with_job(entries: List<JobEntry>) -> State {
  var site = site_with_votes("a+ b+", "a- c-")
  force_adoption(edit site, 1)
  if not entries.is_empty() { site.job_records.put(1, entries) }
  site
}

fn add_entry(edit site: State, added: JobEntry) {
  site.job_records.put(1, (site.job_records.get(1) else []) + [added])
}

// ## Duplicates

fn repeat_of(original: Int) -> Duplication {
  Duplication {
    original,
    explanation: "Same saw",
    leaders: ["a", "b", "c"],
    officer_id: "olga",
    made_at: Moment.epoch(),
  }
}

fn force_duplicate(edit site: State, number: Int, duplication: Duplication) {
  site.hazards.put(number, closed(:duplicate(duplication)))
}

// ## Rows that were saved by another release

test "saved rows aren't valid if a proposal is missing or a decision lacks its votes" {
  var decided = site_with_votes("a+ b+", "a- c-")
  force_adoption(edit decided, 1)
  expect has_valid_rows(State {}) and has_valid_rows(decided)

  var site = copy decided
  match each(0..5) {
    0 => site.proposals.put((1, 4), voted(:protection, "", number: 4))
    1 => site.proposals.put((1, 3), voted(:protection, "", number: 2))
    2 => site.proposals.put((1, 3), voted(:remove, "", number: 3))
    3 => site.proposals.put((1, 1), voted(:guard, "a+"))
    else => force_adoption(edit site, 3)
  }

  expect not has_valid_rows(site)
}

test "the rows are all checked when there were no hazards before, as at a start" {
  var site = State {}
  site.proposals.put((1, 2), voted(:guard, "", number: 2))
  expect broken_by(site, "", :waiting, _ => {})
    == "proposals are numbered, and decisions have their votes"
}

const accounts_rule = "the leaders are just the enabled accounts with that role"
