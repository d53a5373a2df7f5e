test "an adoption needs a majority, and every stronger proposal rejected" {
  rule = "an adoption needs a majority, and every stronger proposal rejected"
  ready = site_with_votes("a+ b+", "a- c-")
  expect broken_by(ready, "olga", :officer, it => force_adoption(edit it, 1)) == ""
  expect broken_by(ready, "olga", :officer, it => force_adoption(edit it, each(2, 3))) == rule

  for (guard, remove) in [("a+", "a- c-"), ("a+ b+", "a-"), ("a+ b+", "")] {
    site = site_with_votes(guard, remove)
    expect broken_by(site, "olga", :officer, it => force_adoption(edit it, 1)) == rule
    expect broken_by(site, "olga", :officer, it => force_adoption(edit it, 1, leaders: ["a"]))
      == rule
  }
}

test "the officer explains just the stronger steps that the leaders didn't rule out" {
  rule = "the officer explains just the stronger steps that the leaders didn't rule out"
  (remove, steps, broken) = each<(Str, List<Step>, Str)>(
    ("a- c-", [:substitute], ""),
    ("a- c>", [:remove, :substitute], ""),
    ("a- c-", [], rule),
    ("a- c>", [:substitute], rule),
    ("a- c-", [:remove, :substitute], rule),
    ("a- c-", [:substitute, :substitute], rule),
    ("a- c-", [:substitute, :procedure], rule),
  )

  reasons = steps.map(step => StepReason { step, reason: "Too dear" })
  site = site_with_votes("a+ b+", remove)
  expect broken_by(site, "olga", :officer, it => force_adoption(edit it, 1, reasons: reasons))
    == broken
}
