import ../helpers { hazard, voted }

test "only an officer can post or change a hazard" {
  site = sample_site()
  expect broken_by(site, "olga", :officer, it => it.hazards.put(2, dust())) == ""
  role = each(Role.waiting, :worker, :leader, :manager)
  expect broken_by(site, "olga", role, it => it.hazards.put(2, dust()))
    == "only an officer can post or change a hazard"
}

fn reword(edit site: State, number: Int, officer_id: Str) {
  site.hazards.put(number, Hazard { ..dust(), details: hazard("Noise") })
  site.rewordings.put((number, 1), rewording_by(officer_id))
}

fn rewording_by(officer_id: Str) -> Rewording {
  Rewording { earlier: hazard("Dust"), officer_id, made_at: Moment.epoch() }
}

test "a hazard isn't withdrawn or reworded if it or a duplicate has a proposal" {
  var site = sample_site()
  for number in 2..=7 { site.hazards.put(number, dust()) }
  site.proposals.put((5, 1), voted(:protection, ""))
  for (number, original) in [(5, 4), (4, 3), (7, 6)] {
    force_duplicate(edit site, number, repeat_of(original))
  }

  rule = "a hazard isn't withdrawn or reworded if it or a duplicate has a proposal"
  withdrawal = Withdrawal { explanation: "Gone", officer_id: "olga", made_at: Moment.epoch() }
  withdrawn = closed(:withdrawn(withdrawal))
  (number, broken) = each((2, ""), (1, rule), (3, rule), (6, ""))
  expect broken_by(site, "olga", :officer, it => reword(edit it, number, "olga")) == broken
  expect broken_by(site, "olga", :officer, it => it.hazards.put(number, withdrawn)) == broken
  expect broken_by(site, "olga", :officer, it => it.hazards.remove(1)) == rule
}

test "a closed hazard never changes" {
  var site = site_with_votes("a+ b+", "a- c-")
  force_adoption(edit site, 1)
  rule = "a closed hazard never changes"
  expect broken_by(site, "olga", :officer, it => it.hazards.put(1, dust())) == rule
  expect broken_by(site, "c", :leader, it => it.proposals.put((1, 1), voted(:guard, "a+ b+ c-")))
    == rule
  late = voted(:remove, "", number: 3)
  expect broken_by(site, "wes", :worker, it => it.proposals.put((1, 3), late)) == rule
}

test "the officer who is named is the one who acted" {
  var site = site_with_votes("a+ b+", "a- c-")
  site.hazards.put(2, dust())
  withdrawal = Withdrawal { explanation: "Gone", officer_id: "olga", made_at: Moment.epoch() }
  withdrawn = closed(:withdrawn(withdrawal))
  rule = "the officer who is named is the one who acted"
  (id, broken) = each(("olga", ""), ("omar", rule))
  expect broken_by(site, id, :officer, it => it.hazards.put(3, dust())) == broken
  expect broken_by(site, id, :officer, it => force_adoption(edit it, 1)) == broken
  expect broken_by(site, id, :officer, it => it.hazards.put(2, withdrawn)) == broken

  // Another officer may reword a hazard, but it stays in its poster's name.
  taken_over = Hazard { ..dust(), details: hazard("Noise"), officer_id: "omar" }
  expect broken_by(site, id, :officer, it => reword(edit it, 2, id)) == ""
  expect broken_by(site, id, :officer, it => it.hazards.put(2, taken_over)) == rule
}

test "each rewording is on record, and nothing else is" {
  var site = sample_site()
  site.hazards.put(2, dust())
  (rule, entry) = ("each rewording is on record, and nothing else is", rewording_by("omar"))
  expect broken_by(site, "omar", :officer, it => reword(edit it, 2, "omar")) == ""
  expect broken_by(site, "omar", :officer, it => it.rewordings.put((2, 1), entry)) == rule

  var reworded = copy site
  reword(edit reworded, 2, "omar")
  expect broken_by(reworded, "omar", :officer, it => it.rewordings.remove((2, 1))) == rule

  match each(0..5) {
    0 => reworded.rewordings.remove((2, 1))
    1 => reworded.rewordings.put((2, 2), entry)
    2 => reworded.rewordings.put((2, 1), rewording_by("olga"))
    3 => reworded.rewordings.put((2, 1), Rewording { ..entry, earlier: hazard("Edge") })
    else => reworded.rewordings.put((2, 1), Rewording { ..entry, made_at: Moment.epoch() + 1h })
  }

  expect broken_by(site, "omar", :officer, it => { it = copy reworded }) == rule
}

test "a hazard counts the changes of leader before it opens and closes" {
  var site = sample_site()
  site.hazards.put(2, dust())
  rule = "a hazard counts the changes of leader before it opens and closes"
  (count, broken) = each<(Int?, Str)>((3, ""), (2, rule), (4, rule), (none, rule))
  withdrawal = Withdrawal { explanation: "Gone", officer_id: "olga", made_at: Moment.epoch() }
  for (number, row) in [
    (3, Hazard { ..dust(), changes_at_posting: count }),
    (2, Hazard { ..dust(), changes_at_posting: count }),
    (2, Hazard { ..closed(:withdrawn(withdrawal)), changes_at_closing: count }),
  ] {
    expect broken_by(site, "olga", :officer, it => it.hazards.put(number, row)) == broken
  }
}
