// old_site/ is the data folder that a scene left on the release of saved/0002, so don't make it
// again with a later one. The crew is that of helpers.tests, and these were a minute apart:
// - Olga posted hazard 1, Wes proposed Masks, and Ann and Bo voted yes.
// - Max made Cy a worker.
// - Olga adopted Masks.
// - Max made Cy a leader again.
// - Olga posted hazard 2, Wes proposed Ear plugs, and Ann and Bo voted yes.
import calls { Seen }
import test_tabs { css }
import server/scenarios { move_clock, wait }
import ./account { signed_in }
import ./helpers {
  act_by_form, add_remedy, adopting, cast, closing, fail_remedy, glance, job_summary, on_board,
  post, type_assignment, type_reasons, withdraw,
}
import ./jobs { Reading }
import ./main { play_with_files }
import ./people { seen_account }
import ./report

const journal: [u8] = embed "old_site/state.0"
const spare_journal: [u8] = embed "old_site/state.1"
const journal_end: [u8] = embed "old_site/state.end"

fn play_on_old_site(scene: fn()) {
  files: [(Str, [u8])] = [
    ("data/state.0", journal),
    ("data/state.1", spare_journal),
    ("data/state.end", journal_end),
  ]
  play_later(files, scene)
}

fn play_later(files: [(Str, [u8])], scene: fn()) {
  play_with_files(files, () => {
    wait(48h)  // Each scene uses the same idempotency keys, and the server keeps those for a day.
    scene()
  })
}

test "a decision that an older release saved still opens" with scenarios, test_tabs {
  play_on_old_site(() => {
    tab = signed_in("wes").open_tab("/hazards/1")
    expect tab.texts(css(".decision h2")) == ["Masks"]
    expect tab.texts(css(".passed .reasons")) == List.filled(4, Text("Nothing was proposed."))
    expect tab.texts(css(".history .caution p")) == ["Max took Cy off the crew leaders"]
    expect tab.texts(css(".leader-changes span")) == ["Cy stopped being a crew leader"]
  })
}

test "a hazard that an older release left open needs the officer's reasons"
    with scenarios, test_tabs {
  play_on_old_site(() => {
    office = signed_in("olga").open_tab("/hazards/2")
    office.click("Adopt: Ear plugs")
    type_assignment(office)
    office.click("Adopt")
    expect office.has_text(css("dialog"), "Give a reason for passing over “Remove it”")
    type_reasons(office, [:remove, :substitute, :guard, :procedure])
    office.click("Adopt")
    expect office.count(css(".decision .officer-reason")) == 4
  })
}

test "once such a hazard is decided, setting the clock back can't add to its changes of leader"
    with scenarios {
  play_on_old_site(() => {
    (olga, manager) = (signed_in("olga"), signed_in("admin"))
    manager.send(Server.people.set_role(seen_account(manager, "cy"), :worker))
    olga.send(adopting(olga, 2, 1))
    move_clock(-2m)
    manager.send(Server.people.set_role(seen_account(manager, "bo"), :worker))
    expect olga.send(Server.report.of_hazard(2)).leader_changes.map(it => it.name) == ["Cy"]
  })
}

// ## Before there were jobs

// The same crew left this folder on the release of saved/0003, the last that had no jobs:
// - Hazard 1 is Dust, with Precut blocks rejected, Masks workable, and Wet saw adopted.
// - Hazard 2 is Noise, which is open, and whose one remedy, Cut off site, is workable.
// - Hazard 3 is Edge, which Olga withdrew.
const untracked_journal: [u8] = embed "untracked_site/state.0"
const untracked_spare: [u8] = embed "untracked_site/state.1"

fn play_on_untracked_site(scene: fn()) {
  play_later([("data/state.0", untracked_journal), ("data/state.1", untracked_spare)], scene)
}

test "the hazards of the last release without jobs still open" with scenarios, test_tabs {
  play_on_untracked_site(() => {
    tab = signed_in("wes").open_tab("/")
    expect tab.texts(css("main h3")) == ["Noise"]
    tab.visit("/hazards/1")
    expect tab.texts(css(".decision h2")) == ["Wet saw"]
    expect tab.texts(css(".remedy .badge")) == ["Rejected", "Adopted", "Workable"]
    tab.visit("/hazards/3")
    expect tab.is_visible("Olga withdrew this hazard: Gone")
  })
}

test "a decision from before there were jobs isn't tracked, but can be declared failed"
    with scenarios, test_tabs {
  play_on_untracked_site(() => {
    office = signed_in("olga").open_tab("/decisions")
    expect office.texts(css("tbody .badge")) == ["Withdrawn", "Not tracked"]
    office.click("Dust")
    expect job_summary(office)[0] == "Not tracked"
    expect office.texts(css(".moves button")) == ["It has failed"]
    act_by_form(office, "It has failed", "It never came")
    expect job_summary(office)[0] == "Failed"
    office.click("hazard 4")
    expect office.texts(css(".remedy h3")) == ["Precut blocks", "Wet saw", "Masks"]
  })
}

test "a hazard that was left open gets a job, and only an adopted one can fail"
    with scenarios, test_tabs {
  play_on_untracked_site(() => {
    olga = signed_in("olga")
    for hazard in [2, 3, 4] {
      expect olga.send(
        Server.jobs.declare_failed(Seen.of(Reading { hazard, acts: 0 }), "No good")
      ) fails e and e.message == "No remedy has been adopted for that hazard."
    }

    office = olga.open_tab("/hazards/2")
    office.click("Adopt: Cut off site")
    office.click("Adopt")
    expect office.count(css(".field-error")) == 2
    type_assignment(office)
    office.click("Adopt")
    expect job_summary(office) == ["To do", "Wes, due Mar 5, 2027"]
  })
}

// ## Before there were duplicates

// The same crew, and Pat, left this folder on the release of saved/0004:
// - Hazard 1 is Dust, whose remedy Pat declared failed.
// - Hazard 2 is its follow-up, with copies of Precut blocks, Wet saw and Masks.
// - Hazard 3 is Block dust, which is open. Ann has voted yes on its one remedy, Masks.
const tracked_spare: [u8] = embed "tracked_site/state.0"
const tracked_journal: [u8] = embed "tracked_site/state.1"
const tracked_end: [u8] = embed "tracked_site/state.end"

fn play_on_tracked_site(scene: fn()) {
  files: [(Str, [u8])] = [
    ("data/state.0", tracked_spare),
    ("data/state.1", tracked_journal),
    ("data/state.end", tracked_end),
  ]
  play_later(files, scene)
}

test "the hazards of the last release without duplicates still open" with scenarios, test_tabs {
  play_on_tracked_site(() => {
    tab = signed_in("wes").open_tab("/")
    expect tab.texts(css("main h3")) == ["Dust", "Block dust"]
    tab.visit("/hazards/1")
    expect job_summary(tab)[0] == "Failed"
    tab.click("hazard 2")
    expect tab.texts(css(".remedy h3")) == ["Precut blocks", "Wet saw", "Masks"]
    tab.visit("/hazards/3")
    expect tab.is_visible("Yes from Ann")
  })
}

test "a hazard that was left open can be closed as a duplicate of a follow-up, but not of a failure"
    with scenarios, test_tabs {
  play_on_tracked_site(() => {
    pat = signed_in("pat")
    expect pat.send(closing(pat, number: 3)) fails e and e.message.contains("remedy has failed")
    pat.send(closing(pat, number: 3, original: 2))
    tab = pat.open_tab("/hazards/2")
    tab.click("hazard 3")
    expect tab.texts(css(".duplicate h2")) == ["Duplicate of hazard 2"]
    expect tab.is_visible("Yes from Ann")
  })
}

// ## Before a follow-up took its duplicates' remedies

// The same crew, and Pat, left this folder on the release of saved/0005:
// - Hazard 1 has Masks, Precut blocks, and Precut blocks again with a direction mark at the end.
// - Hazard 2 has Masks and Wet saw, and is a duplicate of 1.
// - Hazard 3 is the follow-up of 1, and is open. It has no Wet saw.
// - Hazard 4 is open, with Screens rejected. Its duplicate, 5, has Screens with Cy's yes.
// - Hazard 6 has Harness, and is a duplicate of 7, which is open and has no proposal.
// - Hazard 8 has Harness, and is a duplicate of 9, which has been withdrawn.
const twinned_journal: [u8] = embed "twinned_site/state.0"
const twinned_spare: [u8] = embed "twinned_site/state.1"

fn play_on_twinned_site(scene: fn()) {
  play_later([("data/state.0", twinned_journal), ("data/state.1", twinned_spare)], scene)
}

test "the first release with duplicates left follow-ups and closings that open unchanged"
    with scenarios, test_tabs {
  play_on_twinned_site(() => {
    wes = signed_in("wes")
    expect on_board(wes) == [3, 4, 7]
    for number in [1, 3] {
      expect wes.send(Server.report.of_hazard(number)).remedies.map(it => it.text)
        == ["Masks", "Precut blocks", "Precut blocks\u{200e}"]
    }

    for (number, original) in [(2, 1), (5, 4), (6, 7), (8, 9)] {
      expect glance(wes, "/hazards/{number}", ".duplicate h2") == "Duplicate of hazard {original}"
    }

    expect wes.open_tab("/hazards/5").is_visible("Yes from Cy")
    expect wes.open_tab("/hazards/9").is_visible("Pat withdrew this hazard: Gone")
  })
}

test "a proposal on a duplicate that was closed back then stops a withdrawal" with scenarios {
  play_on_twinned_site(() => {
    expect withdraw(signed_in("pat"), 7) fails e and e.message.contains("proposed on hazard 6")
  })
}

test "a follow-up keeps both of an old pair of remedies that now count as the same" with scenarios {
  play_on_twinned_site(() => {
    olga = signed_in("olga")
    for login in ["ann", "bo"] { cast(signed_in(login), 3, 3, :workable) }
    olga.send(adopting(olga, 3, 3))
    expect olga.send(Server.report.of_hazard(fail_remedy(olga, number: 3))).remedies
        .map(it => it.text)
      == ["Masks", "Precut blocks", "Precut blocks\u{200e}"]
  })
}

test "such a pair stands while either does, and goes from a duplicate to a follow-up just once"
    with scenarios {
  play_on_twinned_site(() => {
    (pat, leaders) = (signed_in("pat"), [signed_in("ann"), signed_in("bo")])
    rejected = each(2, 3)
    for leader in leaders { cast(leader, 3, rejected, :unworkable("Too dear")) }
    cast(leaders[0], 10, add_remedy(pat, post(pat, "Dust"), :remove, "Precut blocks"), :workable)
    pat.send(closing(pat, number: 10, original: 3))

    cordless = add_remedy(pat, 7, :remove, "Cordless")
    for leader in leaders { cast(leader, 7, cordless, :workable) }
    pat.send(adopting(pat, 7, cordless))
    pat.send(closing(pat, number: 3, original: 7))
    expect pat.send(Server.report.of_hazard(fail_remedy(pat, number: 7))).remedies
        .map(it => it.text)
      == ["Cordless", "Masks", "Precut blocks", "Harness"]
  })
}
