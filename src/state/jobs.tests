import ../helpers { march }

test "each adoption has a job" {
  site = site_with_votes("a+ b+", "a- c-")
  expect broken_by(site, "olga", :officer, it => force_adoption(edit it, 1, assignment: none))
    == "each adoption has a job"
}

test "a job's record only grows, by an entry in its maker's name" {
  rule = "a job's record only grows, by an entry in its maker's name"
  (report, check) = (entry(:reported, "wes"), entry(:works, "olga"))
  (entries, broken) = each<(List<JobEntry>, Str)>(
    ([report, check], ""),
    ([], rule),
    ([check], rule),
    ([report, entry(:works, "pat")], rule),
    ([JobEntry { ..report, words: "Begun" }, check], rule),
    ([report, check, check], rule),
  )

  site = site_with_job([report])
  expect broken_by(site, "olga", :officer, it => it.job_records.put(1, entries)) == broken
  expect broken_by(site, "olga", :officer, it => it.job_records.remove(1)) == rule
}

const for_pat = Assignment { person_id: "pat", due: march(5) }
const turns_rule = "each act on a job is made in turn, by someone who may"

test "each act on a job is made in turn, by someone who may" {
  (report, check) = (entry(:reported, "wes"), entry(:works, "olga"))
  (earlier, act, id, role, broken) = each<(List<JobEntry>, Act, Str, Role, Str)>(
    ([], :reported, "wes", :worker, ""),
    ([], :reported, "wes", :waiting, turns_rule),
    ([], :reported, "olga", :officer, turns_rule),
    ([], :works, "olga", :officer, turns_rule),
    ([], :not_finished, "olga", :officer, turns_rule),
    ([], :reassigned(for_pat), "olga", :officer, ""),
    ([], :reassigned(for_pat), "wes", :worker, turns_rule),
    ([entry(:reassigned(for_pat), "olga")], :reported, "wes", :worker, turns_rule),
    ([report], :reassigned(for_pat), "olga", :officer, turns_rule),
    ([report], :reported, "wes", :worker, turns_rule),
    ([report], :works, "olga", :officer, ""),
    ([report], :works, "wes", :officer, turns_rule),
    ([report], :works, "max", :manager, turns_rule),
    ([report], :not_finished, "wes", :officer, ""),
    ([report], :not_finished, "a", :leader, turns_rule),
    ([report, check], :not_finished, "olga", :officer, turns_rule),
    ([], :failed(2), "wes", :worker, turns_rule),
    ([entry(:failed(2), "olga")], :failed(3), "olga", :officer, turns_rule),
    ([entry(:failed(2), "olga")], :reported, "wes", :worker, turns_rule),
  )

  expect broken_by(site_with_job(earlier), id, role, it => add_entry(edit it, entry(act, id)))
    == broken
  expect broken_by(sample_site(), id, role, it => add_entry(edit it, entry(act, id))) == turns_rule
}

test "an act on a job is dated as it's saved, and has words that can be seen" {
  report = entry(:reported, "wes")
  (added, rule) = each(
    (JobEntry { ..report, made_at: Moment.epoch() - 1ms }, "everything is dated as it's saved"),
    (JobEntry { ..report, words: "\u{3164}" }, "every name, title and reason can be seen"),
  )

  expect broken_by(site_with_job([]), "wes", :worker, it => add_entry(edit it, added)) == rule
}

test "saved rows aren't valid if a job was reported by another, or checked by its own person" {
  (entries, is_sound) = each<(List<JobEntry>, Bool)>(
    ([entry(:reported, "wes"), entry(:works, "olga")], true),
    ([entry(:reported, "olga")], false),
    ([entry(:works, "olga")], false),
    ([entry(:reported, "pat"), entry(:works, "olga")], false),
    ([entry(:reported, "wes"), entry(:works, "wes")], false),
  )

  expect has_sound_records(site_with_job(entries)) == is_sound
}
