import ../helpers { hazard, voted }

test "every name, title and reason can be seen" {
  var site = sample_site()
  site.hazards.put(2, dust())
  is_seen = each(true, false)
  (words, broken) = if is_seen {
    ("Gone", "")
  } else {
    ("\u{3164}", "every name, title and reason can be seen")
  }

  withdrawal = Withdrawal { explanation: words, officer_id: "olga", made_at: Moment.epoch() }
  for (number, row) in [
    (3, Hazard { ..dust(), details: hazard(words) }),
    (3, Hazard { ..dust(), details: Details { ..hazard("Dust"), place: words } }),
    (2, closed(:withdrawn(withdrawal))),
  ] {
    expect broken_by(site, "olga", :officer, it => it.hazards.put(number, row)) == broken
  }

  proposal = Proposal { ..voted(:remove, "", number: 2), text: words }
  expect broken_by(site, "wes", :worker, it => it.proposals.put((1, 2), proposal)) == broken

  var with_vote = voted(:guard, "a-")
  with_vote.votes[0].verdict = :unworkable(words)
  expect broken_by(site, "a", :leader, it => it.proposals.put((1, 1), with_vote)) == broken
  expect broken_by(site, "ann", :waiting, it => it.names.put("ann", words)) == broken

  ready = site_with_votes("a+ b+", "a- c-")
  reasons: List<StepReason> = [StepReason { step: :substitute, reason: words }]
  expect broken_by(ready, "olga", :officer, it => force_adoption(edit it, 1, reasons: reasons))
    == broken
}
