import ../helpers { voted }

test "everything is dated as it's saved" {
  var site = site_with_votes("a+ b+", "a- c-")
  site.hazards.put(2, dust())
  rule = "everything is dated as it's saved"
  (at, broken) =
    each((Moment.epoch(), ""), (Moment.epoch() - 1ms, rule), (Moment.epoch() + 1h, rule))

  decision = Decision {
    remedy: 1,
    leaders: ["a", "b", "c"],
    instructions: "",
    officer_id: "olga",
    made_at: at,
    reasons: against_substitutes,
    assignment: for_wes,
  }

  withdrawal = Withdrawal { explanation: "Gone", officer_id: "olga", made_at: at }
  for (number, row) in [
    (3, Hazard { ..dust(), posted_at: at }),
    (2, Hazard { ..dust(), posted_at: at }),
    (2, closed(:withdrawn(withdrawal))),
    (1, closed(:adopted(decision))),
  ] {
    expect broken_by(site, "olga", :officer, it => it.hazards.put(number, row)) == broken
  }

  proposal = Proposal { ..voted(:remove, "", number: 3), proposed_at: at }
  expect broken_by(site, "wes", :worker, it => it.proposals.put((1, 3), proposal)) == broken

  var with_vote = voted(:guard, "a+ b+ c+")
  with_vote.votes[2].cast_at = at
  expect broken_by(site, "c", :leader, it => it.proposals.put((1, 1), with_vote)) == broken

  (since, made_at) = each((at, Moment.epoch()), (Moment.epoch(), at))
  change = LeaderChange { person_id: "di", is_leader: true, manager_id: "max", made_at }
  appointing = broken_by(site, "max", :manager, it => {
    it.leaders.put("di", since)
    it.leader_changes.put(4, change)
  })

  expect appointing == broken
}

// ## Rows that were saved by another release

test "saved rows aren't valid if a proposal is missing or a decision lacks its votes" {
  var decided = site_with_votes("a+ b+", "a- c-")
  force_adoption(edit decided, 1)
  expect has_valid_rows(State {}) and has_valid_rows(decided)

  var site = copy decided
  match each(0..5) {
    0 => site.proposals.put((1, 4), voted(:protection, "", number: 4))
    1 => site.proposals.put((1, 3), voted(:protection, "", number: 2))
    2 => site.proposals.put((1, 3), voted(:remove, "", number: 3))
    3 => site.proposals.put((1, 1), voted(:guard, "a+"))
    else => force_adoption(edit site, 3)
  }

  expect not has_valid_rows(site)
}

test "the rows are all checked when there were no hazards before, as at a start" {
  var site = State {}
  site.proposals.put((1, 2), voted(:guard, "", number: 2))
  expect broken_by(site, "", :waiting, _ => {})
    == "proposals are numbered, and decisions have their votes"
}
