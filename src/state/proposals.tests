import ../helpers { voted }

test "only the crew proposes, each in their own name" {
  (site, rule) = (sample_site(), "only the crew proposes, each in their own name")
  by_wes = voted(:remove, "", number: 2)
  expect broken_by(site, "wes", :worker, it => it.proposals.put((1, 2), by_wes)) == ""
  expect broken_by(site, "wes", :waiting, it => it.proposals.put((1, 2), by_wes)) == rule
  expect broken_by(site, "olga", :officer, it => it.proposals.put((1, 2), by_wes)) == rule
  with_votes = voted(:remove, "a+ b+", number: 2)
  expect broken_by(site, "wes", :worker, it => it.proposals.put((1, 2), with_votes)) == rule
}

test "nobody can delete or change a proposal" {
  (site, rule) = (sample_site(), "nobody can delete or change a proposal")
  (id, role) = each(("olga", Role.officer), ("wes", Role.worker), ("max", Role.manager))
  expect broken_by(site, id, role, it => it.proposals.remove((1, 1))) == rule
  changed = each(voted(:protection, ""), Proposal { ..voted(:guard, ""), text: "Another idea" })
  expect broken_by(site, id, role, it => it.proposals.put((1, 1), changed)) == rule
}
