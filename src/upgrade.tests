// The data that earlier releases saved still opens. Release N is the one whose types are recorded
// in saved/000N, and old_data/release_N is the data folder that a scene left on it, with the crew
// of helpers.tests. Never make one again with a later release.
import calls { Seen }
import test_tabs { css }
import server/scenarios { move_clock, wait }
import ./account { signed_in }
import ./helpers {
  Crew, act_by_form, add_remedy, adopting, cast, closing, fail_remedy, glance, job_summary,
  on_board, post, type_assignment, type_reasons, withdraw,
}
import ./jobs { Reading }
import ./main { play_with_files }
import ./people { seen_account }
import ./report

// The files keep their own names. The store writes to state.0 and state.1 by turns, so either may
// be the one with the rows.
fn play_on(folder: [(Str, [u8])], scene: fn()) {
  paths = folder.map(it => Text("data/{it.0}"))
  files = List.filled_by(folder.size, i => (paths[i][..], folder[i].1))
  play_with_files(files, () => {
    wait(48h)  // Each scene uses the same idempotency keys, and the server keeps those for a day.
    scene()
  })
}

fn saved_crew() -> Crew {
  Crew {
    olga: signed_in("olga"),
    ann: signed_in("ann"),
    bo: signed_in("bo"),
    cy: signed_in("cy"),
    wes: signed_in("wes"),
  }
}

// ## Release 2, before the officer gave reasons

// These were a minute apart:
// - Olga posted hazard 1, Wes proposed Masks, and Ann and Bo voted yes.
// - Max made Cy a worker.
// - Olga adopted Masks.
// - Max made Cy a leader again.
// - Olga posted hazard 2, Wes proposed Ear plugs, and Ann and Bo voted yes.
const release_2 = embed "old_data/release_2/"

test "a decision from release 2 still opens" with scenarios, test_tabs {
  play_on(release_2, () => {
    tab = signed_in("wes").open_tab("/hazards/1")
    expect tab.texts(css(".decision h2")) == ["Masks"]
    expect tab.texts(css(".passed .reasons")) == List.filled(4, Text("Nothing was proposed."))
    expect tab.texts(css(".history .caution p")) == ["Max took Cy off the crew leaders"]
    expect tab.texts(css(".leader-changes span")) == ["Cy stopped being a crew leader"]
  })
}

test "a hazard that release 2 left open needs the officer's reasons" with scenarios, test_tabs {
  play_on(release_2, () => {
    office = signed_in("olga").open_tab("/hazards/2")
    office.click("Adopt: Ear plugs")
    type_assignment(office)
    office.click("Adopt")
    expect office.has_text(css("dialog"), "Give a reason for passing over “Remove it”")
    type_reasons(office, [:remove, :substitute, :guard, :procedure])
    office.click("Adopt")
    expect office.count(css(".decision .officer-reason")) == 4
  })
}

test "once a hazard from release 2 is decided, setting the clock back adds no changes of leader"
    with scenarios {
  play_on(release_2, () => {
    (olga, manager) = (signed_in("olga"), signed_in("admin"))
    manager.send(Server.people.set_role(seen_account(manager, "cy"), :worker))
    olga.send(adopting(olga, 2, 1))
    move_clock(-2m)
    manager.send(Server.people.set_role(seen_account(manager, "bo"), :worker))
    expect olga.send(Server.report.of_hazard(2)).leader_changes.map(it => it.name) == ["Cy"]
  })
}

// ## Release 3, before there were jobs

// - Hazard 1 is Dust, with Precut blocks rejected, Masks workable, and Wet saw adopted.
// - Hazard 2 is Noise, which is open, and whose one remedy, Cut off site, is workable.
// - Hazard 3 is Edge, which Olga withdrew.
const release_3 = embed "old_data/release_3/"

test "the hazards of release 3 still open" with scenarios, test_tabs {
  play_on(release_3, () => {
    tab = signed_in("wes").open_tab("/")
    expect tab.texts(css("main h3")) == ["Noise"]
    tab.visit("/hazards/1")
    expect tab.texts(css(".decision h2")) == ["Wet saw"]
    expect tab.texts(css(".remedy .badge")) == ["Rejected", "Adopted", "Workable"]
    tab.visit("/hazards/3")
    expect tab.is_visible("Olga withdrew this hazard: Gone")
  })
}

test "a decision from release 3 isn't tracked, but can be declared failed"
    with scenarios, test_tabs {
  play_on(release_3, () => {
    office = signed_in("olga").open_tab("/decisions")
    expect office.texts(css("tbody .badge")) == ["Withdrawn", "Not tracked"]
    office.click("Dust")
    expect job_summary(office)[0] == "Not tracked"
    expect office.texts(css(".moves button")) == ["It has failed"]
    act_by_form(office, "It has failed", "It never came")
    expect job_summary(office)[0] == "Failed"
    office.click("hazard 4")
    expect office.texts(css(".remedy h3")) == ["Precut blocks", "Wet saw", "Masks"]
  })
}

test "a hazard that release 3 left open gets a job, and only an adopted one can fail"
    with scenarios, test_tabs {
  play_on(release_3, () => {
    olga = signed_in("olga")
    for hazard in [2, 3, 4] {
      expect olga.send(
        Server.jobs.declare_failed(Seen.of(Reading { hazard, acts: 0 }), "No good")
      ) fails e and e.message == "No remedy has been adopted for that hazard."
    }

    office = olga.open_tab("/hazards/2")
    office.click("Adopt: Cut off site")
    office.click("Adopt")
    expect office.count(css(".field-error")) == 2
    type_assignment(office)
    office.click("Adopt")
    expect job_summary(office) == ["To do", "Wes, due Mar 5, 2027"]
  })
}

// ## Release 4, before there were duplicates

// From here on, the crew also has Pat, a second officer.
// - Hazard 1 is Dust, whose remedy Pat declared failed.
// - Hazard 2 is its follow-up, with copies of Precut blocks, Wet saw and Masks.
// - Hazard 3 is Block dust, which is open. Ann has voted yes on its one remedy, Masks.
const release_4 = embed "old_data/release_4/"

test "the hazards of release 4 still open" with scenarios, test_tabs {
  play_on(release_4, () => {
    tab = signed_in("wes").open_tab("/")
    expect tab.texts(css("main h3")) == ["Dust", "Block dust"]
    tab.visit("/hazards/1")
    expect job_summary(tab)[0] == "Failed"
    tab.click("hazard 2")
    expect tab.texts(css(".remedy h3")) == ["Precut blocks", "Wet saw", "Masks"]
    tab.visit("/hazards/3")
    expect tab.is_visible("Yes from Ann")
  })
}

test "a hazard that release 4 left open can be a duplicate of a follow-up, but not of a failure"
    with scenarios, test_tabs {
  play_on(release_4, () => {
    pat = signed_in("pat")
    expect pat.send(closing(pat, number: 3)) fails e and e.message.contains("remedy has failed")
    pat.send(closing(pat, number: 3, original: 2))
    tab = pat.open_tab("/hazards/2")
    tab.click("hazard 3")
    expect tab.texts(css(".duplicate h2")) == ["Duplicate of hazard 2"]
    expect tab.is_visible("Yes from Ann")
  })
}

// ## Release 5, before a follow-up took its duplicates' remedies

// - Hazard 1 has Masks, Precut blocks, and Precut blocks again with a direction mark at the end.
// - Hazard 2 has Masks and Wet saw, and is a duplicate of 1.
// - Hazard 3 is the follow-up of 1, and is open. It has no Wet saw.
// - Hazard 4 is open, with Screens rejected. Its duplicate, 5, has Screens with Cy's yes.
// - Hazard 6 has Harness, and is a duplicate of 7, which is open and has no proposal.
// - Hazard 8 has Harness, and is a duplicate of 9, which has been withdrawn.
const release_5 = embed "old_data/release_5/"

test "the follow-ups and closings of release 5 open unchanged" with scenarios, test_tabs {
  play_on(release_5, () => {
    wes = signed_in("wes")
    expect on_board(wes) == [3, 4, 7]
    for number in [1, 3] {
      expect wes.send(Server.report.of_hazard(number)).remedies.map(it => it.text)
        == ["Masks", "Precut blocks", "Precut blocks\u{200e}"]
    }

    for (number, original) in [(2, 1), (5, 4), (6, 7), (8, 9)] {
      expect glance(wes, "/hazards/{number}", ".duplicate h2") == "Duplicate of hazard {original}"
    }

    expect wes.open_tab("/hazards/5").is_visible("Yes from Cy")
    expect wes.open_tab("/hazards/9").is_visible("Pat withdrew this hazard: Gone")
  })
}

test "a proposal on a duplicate from release 5 stops a withdrawal" with scenarios {
  play_on(release_5, () => {
    expect withdraw(signed_in("pat"), 7) fails e and e.message.contains("proposed on hazard 6")
  })
}

test "a follow-up keeps both of a pair of remedies from release 5 that now count as the same"
    with scenarios {
  play_on(release_5, () => {
    crew = saved_crew()
    crew.approve(3, on: 3)
    crew.adopt(3, on: 3)
    expect crew.olga.send(Server.report.of_hazard(fail_remedy(crew.olga, number: 3))).remedies
        .map(it => it.text)
      == ["Masks", "Precut blocks", "Precut blocks\u{200e}"]
  })
}

test "such a pair stands while either does, and goes from a duplicate to a follow-up just once"
    with scenarios {
  play_on(release_5, () => {
    (crew, pat) = (saved_crew(), signed_in("pat"))
    crew.reject(each(2, 3), on: 3)
    cast(crew.ann, 10, add_remedy(pat, post(pat, "Dust"), :remove, "Precut blocks"), :workable)
    pat.send(closing(pat, number: 10, original: 3))

    cordless = add_remedy(pat, 7, :remove, "Cordless")
    crew.approve(cordless, on: 7)
    pat.send(adopting(pat, 7, cordless))
    pat.send(closing(pat, number: 3, original: 7))
    expect pat.send(Server.report.of_hazard(fail_remedy(pat, number: 7))).remedies
        .map(it => it.text)
      == ["Cordless", "Masks", "Precut blocks", "Harness"]
  })
}

// ## Release 6, in which CopiedFrom had another name

// - Hazard 1 has Masks and Precut blocks, which was adopted and has failed.
// - Hazard 2 has Masks and Wet saw, and is a duplicate of 1.
// - Hazard 3 is the follow-up of 1, and is open.
const release_6 = embed "old_data/release_6/"

test "a copy that release 6 took from a duplicate still links to it" with scenarios {
  play_on(release_6, () => {
    remedies = signed_in("wes").send(Server.report.of_hazard(3)).remedies
    expect remedies.map(it => (it.text, it.from_duplicate))
      == [("Masks", none), ("Precut blocks", none), ("Wet saw", 2)]
  })
}
