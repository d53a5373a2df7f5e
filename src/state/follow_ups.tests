import tasks
import ../helpers { hazard, voted }

fn fail_job(edit site: State) {
  tx = saved_state.fake_tx("olga", Moment.epoch(), Role.officer.rank)
  _ = site.declare_failed(tx, 1, "No good") catch e { panic("{e.message}") }
}

test "a failure has one follow-up, with a copy of each proposal" {
  (site, rule) = (site_with_job([]), "a failure has one follow-up, with a copy of each proposal")
  expect broken_by(site, "olga", :officer, it => fail_job(edit it)) == ""
  expect broken_by(site, "olga", :officer, it => add_entry(edit it, entry(:failed(2), "olga")))
    == rule

  var failed = copy site
  fail_job(edit failed)
  (follow_up, copied) = (failed.hazard(2), failed.proposal(2, 2))
  expect broken_by(failed, "olga", :officer, it => it.hazards.put(3, follow_up)) == rule
  expect broken_by(failed, "olga", :officer, it => it.hazards.put(2, dust())) == rule
  late = Proposal { ..copied, number: 3 }
  expect broken_by(failed, "olga", :officer, it => it.proposals.put((2, 3), late)) == rule

  match each(0..9) {
    0 => failed.job_records.remove(1)
    1 => failed.hazards.put(3, follow_up)
    2 => failed.hazards.put(2, dust())
    3 => failed.hazards.put(2, Hazard { ..follow_up, details: hazard("Dust", risk: :low) })
    4 => failed.proposals.remove((2, 2))
    5 => failed.proposals.put((2, 3), late)
    6 => failed.proposals.put((2, 2), Proposal { ..copied, step: :protection })
    7 => failed.proposals.put((2, 2), Proposal { ..copied, text: "Another idea" })
    else => failed.proposals.put((2, 2), Proposal { ..copied, first_author_id: "olga" })
  }

  expect broken_by(site, "olga", :officer, it => { it = copy failed }) == rule
}

// Hazard 2 is a duplicate of 1, and hazard 3 is a duplicate of 2. Each has one new idea.
fn site_with_duplicates() -> State {
  var site = site_with_job([])
  for (number, step) in [(2, Step.procedure), (3, Step.protection)] {
    force_duplicate(edit site, number, repeat_of(number - 1))
    site.proposals.put((number, 1), voted(step, "a+"))
  }

  site
}

test "a follow-up has every idea from the failed hazard's duplicates, as true copies" {
  site = site_with_duplicates()
  expect broken_by(site, "olga", :officer, it => fail_job(edit it)) == ""

  var failed = copy site
  fail_job(edit failed)
  expect failed.proposals_for(4).map(it => it.step) == [:guard, :remove, :procedure]
  (own, copied) = (failed.proposal(4, 2), failed.proposal(4, 3))
  without_it = broken_by(site, "olga", :officer, it => {
    fail_job(edit it)
    it.proposals.remove((4, 3))
  })

  expect without_it == "a follow-up has every idea from the failed hazard's duplicates"

  forged = each(
    Proposal { ..copied, source: none },
    Proposal { ..copied, source: CopiedFrom { hazard: 2, remedy: 2 } },
    Proposal { ..copied, first_author_id: "olga" },
    Proposal { ..copied, number: 2 },
    Proposal { ..copied, number: 5 },
    Proposal {
      ..copied,
      number: 4,
      step: :protection,
      source: CopiedFrom { hazard: 3, remedy: 1 },
    },
    Proposal { ..own, source: CopiedFrom { hazard: 2, remedy: 1 } },
  )

  failed.proposals.put((4, forged.number), forged)
  expect broken_by(site, "olga", :officer, it => { it = copy failed })
    == "a failure has one follow-up, with a copy of each proposal"
}

test "the work of a failure grows only with the proposals that it copies" {
  var site = site_with_duplicates()
  for number in 2..=10_000 {
    text = RemedyText.of("Idea {number}") else panic("that fits")
    site.proposals.put((2, number), Proposal { ..voted(:guard, "a-", number: number), text })
  }

  is_kept = tasks.isolated(limits: tasks.Limits { cpu: :total(500ms) }, () => {
    var after = copy site
    fail_job(edit after)
    copies_truly(site, after) and inherits_every_idea(site, after)
  })

  expect is_kept
}

test "a follow-up copies even an old title and remedy that nobody can see" {
  var site = site_with_job([])
  site.hazards.put(1, Hazard { ..site.hazard(1), details: hazard("\u{3164}") })
  site.proposals.put((1, 3), Proposal { ..voted(:protection, "", number: 3), text: "\u{3164}" })
  expect broken_by(site, "olga", :officer, it => fail_job(edit it)) == ""
  fail_job(edit site)
  expect site.proposal(2, 3).text == "\u{3164}"
}
