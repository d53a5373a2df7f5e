import ../helpers { voted }

test "only a leader votes, in their own name, and no vote is erased" {
  var site = sample_site()
  site.proposals.put((1, 1), voted(:guard, "a-"))
  for (id, votes, is_allowed) in [
    ("b", "a- b+", true),
    ("a", "a- a+", true),
    ("b", "a- c+", false),
    ("b", "a- c+ b+", false),
    ("wes", "a- wes+", false),
    ("a", "a+", false),
    ("a", "", false),
  ] {
    rule = broken_by(site, id, :leader, it => it.proposals.put((1, 1), voted(:guard, votes)))
    expect rule
      == if is_allowed {
        ""
      } else {
        "only a leader votes, in their own name, and no vote is erased"
      }
  }
}

test "a Wrong step names another step, which then has the remedy's words" {
  rule = "a Wrong step names another step, which then has the remedy's words"
  (filed_on, other, broken) = each(
    (Step.guard, voted(:procedure, "", number: 2), ""),
    (Step.guard, Proposal { ..voted(:procedure, "", number: 2), text: "AN  IDEA" }, ""),
    (Step.guard, Proposal { ..voted(:procedure, "", number: 2), text: "Another idea" }, rule),
    (Step.guard, voted(:protection, "", number: 2), rule),
    (Step.procedure, voted(:procedure, "", number: 2), rule),
  )

  var site = sample_site()
  site.proposals.put((1, 1), voted(filed_on, ""))
  site.proposals.put((1, 2), other)
  expect broken_by(site, "a", :leader, it => it.proposals.put((1, 1), voted(filed_on, "a>")))
    == broken
}

test "an old remedy that nobody can see isn't copied to another step, but can be rejected" {
  var site = sample_site(), tx = saved_state.fake_tx("a", Moment.epoch(), Role.leader.rank)
  site.proposals.put((1, 1), Proposal { ..voted(:guard, ""), text: "\u{3164}" })
  expect site.cast_vote(tx, 1, 1, :wrong_step(:remove)) fails e and e.message.contains("Vote no")
  site.cast_vote(tx, 1, 1, :unworkable("It says nothing"))
  expect site.proposals.size() == 1
}
