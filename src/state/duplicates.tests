import tasks
import ../helpers { voted }

const originals_rule =
  "a duplicate names another hazard that stands, and keeps the leaders of its day"

test "a duplicate names another hazard that stands" {
  withdrawal = Withdrawal { explanation: "Gone", officer_id: "olga", made_at: Moment.epoch() }
  var site = site_with_job([])
  for number in [2, 3] { site.hazards.put(number, dust()) }
  site.hazards.put(4, closed(:withdrawn(withdrawal)))
  force_duplicate(edit site, 5, repeat_of(3))
  has_failed = each(false, true)
  if has_failed { add_entry(edit site, entry(:failed(2), "olga")) }
  for original in 1..=6 {
    stands = original == 2 or (original == 1 and not has_failed)
    expect broken_by(site, "olga", :officer, it => force_duplicate(edit it, 3, repeat_of(original)))
      == if stands { "" } else { originals_rule }
  }

  each_of_the_other = broken_by(site, "olga", :officer, it => {
    force_duplicate(edit it, 2, repeat_of(3))
    force_duplicate(edit it, 3, repeat_of(2))
  })

  expect each_of_the_other == originals_rule
}

test "only an officer closes a duplicate, and its record is true and never changes" {
  var site = sample_site()
  site.hazards.put(2, dust())
  true_one = repeat_of(1)
  (role, saved, broken) = each<(Role, Duplication, Str)>(
    (:officer, true_one, ""),
    (:manager, true_one, "only an officer can post or change a hazard"),
    (:officer, Duplication { ..true_one, leaders: ["a", "b"] }, originals_rule),
    (
      :officer,
      Duplication { ..true_one, officer_id: "pat" },
      "the officer who is named is the one who acted",
    ),
    (
      :officer,
      Duplication { ..true_one, made_at: Moment.epoch() + 1h },
      "everything is dated as it's saved",
    ),
    (
      :officer,
      Duplication { ..true_one, explanation: "\u{3164}" },
      "every name, title and reason can be seen",
    ),
  )

  expect broken_by(site, "olga", role, it => force_duplicate(edit it, 2, saved)) == broken
  force_duplicate(edit site, 2, true_one)
  expect broken_by(site, "olga", :officer, it => it.hazards.put(2, dust()))
    == "a closed hazard never changes"
}

test "closing a duplicate gets rid of no stronger proposal" {
  rule = "closing a duplicate gets rid of no stronger proposal"

  // Hazard 1 has the same words under Remove it and Guard it. It has rejected the first, and may
  // have adopted the second.
  (step, votes, text, if_open, if_adopted) = each<(Step, Str, RemedyText, Str, Str)>(
    (:remove, "", "AN  IDEA", "", ""),
    (:remove, "a+", "An idea", rule, rule),
    (:remove, "a+ a- wes+", "An idea", "", ""),
    (:remove, "a+ b- c-", "An idea", "", ""),
    (:guard, "a+", "An idea", "", ""),
    (:remove, "", "Another idea", rule, rule),
    (:substitute, "", "An idea", rule, rule),
    (:substitute, "a- wes-", "An idea", rule, rule),
    (:substitute, "a- b-", "An idea", "", ""),
    (:guard, "a+ b+", "Another idea", rule, ""),
    (:procedure, "", "An idea", rule, ""),
    (:protection, "a+ b+", "Another idea", "", ""),
  )

  var site = site_with_votes("a+ b+", "a- c-")
  site.hazards.put(2, dust())
  site.proposals.put((2, 1), Proposal { ..voted(step, votes), text })
  close = repeat_of(1)
  expect broken_by(site, "olga", :officer, it => force_duplicate(edit it, 2, close)) == if_open
  force_adoption(edit site, 1)
  expect broken_by(site, "olga", :officer, it => force_duplicate(edit it, 2, close)) == if_adopted
}

test "the work of closing a duplicate grows only with the two hazards' proposals" {
  var site = sample_site()
  site.hazards.put(2, dust())
  for number in 1..=10_000 {
    text = RemedyText.of("Idea {number}") else panic("that fits")
    for hazard in [1, 2] {
      site.proposals.put((hazard, number), Proposal { ..voted(:guard, "a-", number: number), text })
    }
  }

  is_kept = tasks.isolated(limits: tasks.Limits { cpu: :total(500ms) }, () => {
    var after = copy site
    after.close_as_duplicate(
      saved_state.fake_tx("olga", Moment.epoch(), Role.officer.rank),
      2,
      1,
      "Same saw",
    )
    loses_nothing_stronger(site, after)
  })

  expect is_kept
}

test "the work of looking for a duplicate's proposal grows only with the duplicates" {
  var site = State {}
  site.hazards.put(1, dust())
  for number in 2..=10_000 { force_duplicate(edit site, number, repeat_of(number - 1)) }
  site.proposals.put((10_000, 1), voted(:protection, ""))
  expect tasks.isolated(
    limits: tasks.Limits { cpu: :total(100ms) },
    () => site.first_with_proposal(1),
  ) == 10_000
}
