import calls
import test_tabs { BrowserTab, css }
import server/scenarios { TestClient, kill, start, wait }
import ./account { signed_in }
import ./board
import ./hazards
import ./helpers {
  Crew, add_remedy, adopting, answer_works, cast, closing, fail_remedy, glance, hazard, is_open,
  on_board, post, report_in_place, reword, same_saw, set_role, site_with_twins, withdraw,
}
import ./main { play }
import ./people { invited }
import ./records { Details, Title }
import ./report

test "a duplicate leaves the board for good, and the record says who, when and why"
    with scenarios, test_tabs {
  play(() => {
    (crew, pat) = site_with_twins()
    expect glance(crew.bo, "/", ".errand") == "Vote on 1 remedy, Vote on 1 remedy"
    if each(false, true) {
      for leader in [crew.ann, crew.cy] { cast(leader, 2, 1, :workable) }
    }

    wait(1h)
    pat.send(closing(pat))
    if each(false, true) {
      kill()
      start([])
    }

    for reader in [signed_in("admin"), crew.olga, pat, crew.ann, crew.bo, crew.cy, crew.wes] {
      expect on_board(reader) == [1]
    }

    expect glance(crew.bo, "/", ".errand") == "Vote on 1 remedy"
    tab = crew.bo.open_tab("/decisions")
    expect tab.texts(css(".by-step dd")) == ["0", "0", "0", "0", "0"]
    expect tab.texts(css("tbody td, tbody th"))
      == ["Block dust Hazard 2 · Level 2", "Duplicate of hazard 1", "", "", "Mar 1, 2027"]

    tab.click("Block dust")
    expect tab.texts(css(".duplicate > *"))[..3]
      == ["Duplicate of hazard 1", same_saw, "Closed by Pat · Mar 1, 2027, 10:00 AM"]
    expect tab.texts(css(".history li:first-child > *"))
      == ["Pat closed the hazard", "Duplicate of hazard 1: {same_saw}", "Mar 1, 2027, 10:00 AM"]
    expect tab.count(css("main button")) == 0 and glance(pat, "/hazards/2", "main button") == ""
    expect tab.attribute(css(".history a"), "href") == "/hazards/1"
    tab.click(css(".duplicate a"))
    expect tab.texts(css("h1")) == ["Dust"]
    expect tab.texts(css(".repeated"))
      == ["Also posted as hazard 2, “Block dust”, which was closed as a duplicate."]
    expect tab.attribute(css(".repeated a"), "href") == "/hazards/2"

    closed = "This has been closed as a duplicate of hazard 1."
    expect add_remedy(crew.wes, 2, :guard, "Screens") fails e and e.message == closed
    expect cast(crew.bo, 2, 1, :workable) fails e and e.message == closed
    expect pat.send(adopting(pat, 2, 1)) fails e and e.message == closed
    expect pat.send(closing(pat)) fails e and e.message == closed
  })
}

test "a duplicate's votes stay as they stood, and don't count on the other hazard"
    with scenarios, test_tabs {
  play(() => {
    (crew, pat) = site_with_twins()
    cast(crew.ann, 2, 1, :workable)
    pat.send(closing(pat))
    expect glance(crew.wes, "/hazards/1", ".remedy .tally small") == "0 yes, 0 no · 2 of 3 decides"

    set_role("ann", :worker)
    set_role("wes", :leader)
    tab = crew.wes.open_tab("/hazards/2")
    expect tab.texts(css(".remedy .tally small, .remedy .votes li"))
      == ["1 yes, 0 no · 2 of 3 decides", "Yes from Ann", "Not voted: Bo and Cy"]
    expect tab.count(css(".history .caution")) == 0
  })
}

test "only an officer closes a duplicate, with a reason, and naming another hazard that stands"
    with scenarios {
  play(() => {
    (crew, pat) = site_with_twins()
    for other in [signed_in("admin"), crew.ann, crew.wes] {
      expect other.send(closing(other)) fails e and e.kind is :forbidden
    }

    expect pat.send(closing(pat, reason: "\u{3164}")) fails e and e.message.contains("can be seen")
    withdraw(crew.olga, post(crew.olga, "Dusty stairs"))
    for (original, message) in [
      (2, "A hazard can't be a duplicate of itself."),
      (9, "There's no hazard with that number."),
      (3, "That hazard has been withdrawn. Choose another."),
    ] {
      expect pat.send(closing(pat, original: original)) fails e and e.message == message
    }

    expect pat.send(closing(pat, number: 3)) fails e
      and e.message == "This hazard has been withdrawn."
    expect on_board(crew.wes) == [1, 2]
  })
}

test "an officer has to have read a hazard as it's now worded" with scenarios {
  play(() => {
    (crew, pat) = site_with_twins()
    unread = closing(pat, number: post(crew.olga, "Dusty stairs"))
    reword(crew.olga, 3, hazard("Loose rail"))
    expect pat.send(unread) fails e and e.code == "changed_elsewhere"
    expect is_open(pat, 3)
  })
}

test "so has the other hazard, even if its old words were put back" with scenarios {
  play(() => {
    (crew, pat) = site_with_twins()
    unread = closing(pat, original: post(crew.olga, "Dusty stairs"))
    reword(crew.olga, 3, hazard("Loose rail"))
    reword(crew.olga, 3, hazard("Dusty stairs"))
    expect pat.send(unread) fails e and e.message == reworded_meanwhile
    withdraw(crew.olga, 3)
    expect pat.send(unread) fails e
      and e.message == "That hazard has been withdrawn. Choose another."
  })
}

test "the other hazard may have an adopted remedy, which is left as it was"
    with scenarios, test_tabs {
  play(() => {
    (crew, pat) = site_with_twins()
    crew.approve(1)
    crew.adopt(1)
    acts = each(0..3)
    if acts >= 1 { report_in_place(crew.wes) }
    if acts >= 2 { answer_works(pat) }
    expect crew.olga.send(closing(crew.olga, number: 1, original: 2)) fails e
      and e.message == "A remedy has been adopted, so this hazard is closed."

    decision = glance(crew.wes, "/hazards/1", ".decision, .history")
    jobs = crew.wes.send(Server.board.open_hazards()).jobs
    pat.send(closing(pat))
    expect decision.contains("Wes, due Mar 5, 2027") and on_board(crew.wes).is_empty()
    expect glance(crew.wes, "/hazards/1", ".decision, .history") == decision
    expect crew.wes.send(Server.board.open_hazards()).jobs == jobs
  })
}

test "once the other hazard's remedy has failed, only its follow-up can be named" with scenarios {
  play(() => {
    (crew, pat) = site_with_twins()
    crew.approve(1)
    crew.adopt(1)
    follow_up = fail_remedy(crew.olga)
    for number in [2, follow_up] {
      expect pat.send(closing(pat, number: number)) fails e
        and e.message == "That hazard's remedy has failed. Choose its follow-up, or another."
    }

    pat.send(closing(pat, original: follow_up))
    expect on_board(crew.wes) == [follow_up]
  })
}

test "a hazard that has duplicates can be closed in its turn, and then takes no more"
    with scenarios, test_tabs {
  play(() => {
    (crew, pat) = site_with_twins()
    olga = crew.olga
    olga.send(closing(olga, number: post(olga, "Dusty stairs"), original: 2))
    pat.send(closing(pat))
    expect glance(crew.wes, "/hazards/3", ".duplicate h2") == "Duplicate of hazard 2"

    expect post(olga, "Saw dust") == 4
    for (number, original) in [(4, 2), (1, 2), (1, 3)] {
      expect olga.send(closing(olga, number: number, original: original)) fails e
        and e.message == "That hazard has been closed as a duplicate itself. Choose another."
    }

    olga.send(closing(olga, number: 4))
    expect on_board(crew.wes) == [1]
    expect [1, 2, 3].map(it => glance(crew.wes, "/hazards/{it}", ".repeated a"))
      == ["hazard 2, hazard 4", "hazard 3", ""]
  })
}

// ## The form

const which = "Which hazard does it repeat?"
const why = "Why is it a duplicate?"

// Opens hazard 2's form, and picks the one hazard that these words find.
fn start_closing(officer: TestClient, search: Str, reason: Str = same_saw) -> BrowserTab {
  tab = officer.open_tab("/hazards/2")
  tab.click("Close as duplicate")
  tab.type(which, search)
  tab.click(css("[role=option]"))
  tab.type(why, reason)
  tab
}

test "an officer closes a duplicate by its form, after each mistake is explained"
    with scenarios, test_tabs {
  play(() => {
    (crew, pat) = site_with_twins()
    for other in [signed_in("admin"), crew.ann, crew.wes] {
      expect glance(other, "/hazards/2", ".byline button") == ""
    }

    tab = start_closing(pat, "dust")
    for reason in [Text("-"), "x".repeat(501)] {
      tab.type(why, reason)
      tab.click("Close hazard")
      expect tab.texts(css(".field-error")) == ["Say why, in up to 500 characters."]
      expect tab.value(why) == reason and tab.value(which) == "Hazard 1 · Dust · Level 2"
      expect is_open(pat, 2)
    }

    tab.type(why, "é".repeat(500))
    tab.click("Close hazard")
    expect tab.count(css("dialog")) == 0 and on_board(pat) == [1]
    expect tab.texts(css(".duplicate h2, .duplicate p"))
      == ["Duplicate of hazard 1", "é".repeat(500)]
  })
}

test "the form isn't sent until a hazard has been chosen" with scenarios, test_tabs {
  play(() => {
    tab = site_with_twins().1.open_tab("/hazards/2")
    tab.click("Close as duplicate")
    tab.type(why, same_saw)
    (words, message) = each(("", "This is required."), ("Scaffold", "Choose one of the options."))
    tab.type(which, words)
    tab.press("tab")
    tab.click("Close hazard")
    expect tab.texts(css("dialog :is(.field-error, .form-error)")) == [message]
  })
}

test "the form offers just the hazards that can be named, by number, title and place"
    with scenarios, test_tabs {
  play(() => {
    (crew, pat) = site_with_twins()
    crew.approve(1)
    crew.adopt(1)
    follow_up = fail_remedy(pat)
    crew.approve(1, on: follow_up)
    pat.send(adopting(pat, follow_up, 1))
    withdraw(pat, post(pat, "Noise"))
    pat.send(closing(pat, number: post(pat, "Saw dust"), original: 2))
    _ = pat.send(Server.hazards.post(Details { ..hazard("Edge"), place: "Roof" }))

    tab = pat.open_tab("/hazards/2")
    tab.click("Close as duplicate")
    tab.press("down")
    (edge, dust) = ("Hazard 6 · Edge · Roof", "Hazard 3 · Dust · Level 2")
    expect tab.texts(css("[role=option]")) == [edge, dust]
    for (search, found) in [("3", dust), ("DUST", dust), ("roof", edge)] {
      tab.type(which, search)
      expect tab.texts(css("[role=option]")) == [found]
    }
  })
}

test "if the chosen hazard is withdrawn meanwhile, the form says so and keeps the reason"
    with scenarios, test_tabs {
  play(() => {
    (crew, pat) = site_with_twins()
    _ = post(crew.olga, "Dusty stairs")
    tab = start_closing(pat, "stairs")
    withdraw(crew.olga, 3)
    wait(each(0s, 15s))
    tab.click("Close hazard")
    expect tab.texts(css(".field-error")) == ["That hazard has been withdrawn. Choose another."]
    expect tab.value(why) == same_saw and is_open(pat, 2)

    tab.type(which, "hazard 1")
    tab.click(css("[role=option]"))
    tab.click("Close hazard")
    expect on_board(pat) == [1]
  })
}

test "the form keeps what was typed if this hazard is closed, or gains a stronger remedy"
    with scenarios, test_tabs {
  play(() => {
    (crew, pat) = site_with_twins()
    tab = start_closing(pat, "dust")
    message = if each(true, false) {
      crew.olga.send(closing(crew.olga, reason: "Posted twice"))
      "This has been closed as a duplicate of hazard 1."
    } else {
      _ = add_remedy(crew.wes, 2, :guard, "Wet saw")
      "“Wet saw” is still standing"
    }

    wait(each(0s, 15s))
    tab.click("Close hazard")
    expect tab.has_text(css("dialog .form-error"), message)
    expect tab.value(why) == same_saw and tab.value(which) == "Hazard 1 · Dust · Level 2"
  })
}

// ## Stronger remedies

test "a stronger remedy has to be on the other hazard too, where it then blocks a weaker one"
    with scenarios {
  play(() => {
    (crew, pat) = site_with_twins()
    crew.approve(1)
    ready = closing(pat)
    _ = add_remedy(crew.wes, 2, :guard, "Wet saw")
    lost = "“Wet saw” is still standing, and hazard 1 could be decided without it. Propose it there first, under Guard it."
    expect pat.send(ready) fails e and e.message == lost

    _ = add_remedy(pat, 1, :protection, "Wet saw")
    expect pat.send(ready) fails e and e.message == lost
    expect on_board(crew.wes) == [1, 2]

    _ = add_remedy(pat, 1, :guard, "wet  SAW")
    pat.send(ready)
    expect crew.adopt(1) fails e and e.message.contains("A stronger remedy is still standing")
  })
}

test "a remedy that's rejected, or on the weakest step, doesn't stop a closing" with scenarios {
  play(() => {
    (crew, pat) = site_with_twins()
    _ = add_remedy(crew.wes, 2, :protection, "Hoods")
    crew.reject(add_remedy(crew.wes, 2, :guard, "Wet saw"), on: 2)
    pat.send(closing(pat))
    expect crew.wes.send(Server.report.of_hazard(1)).remedies.map(it => it.text) == ["Masks"]
  })
}

test "adopting the weaker remedy first is no way round a stronger one" with scenarios {
  play(() => {
    (crew, pat) = site_with_twins()
    crew.reject(add_remedy(crew.wes, 1, :remove, "Precut"))
    crew.approve(add_remedy(crew.wes, 1, :procedure, "Cut at night"))
    crew.adopt(3)
    _ = add_remedy(crew.wes, 2, :remove, "Precut")
    _ = add_remedy(crew.wes, 2, :procedure, "Cut outside")
    wet_saw = add_remedy(crew.wes, 2, :guard, "Wet saw")
    expect pat.send(closing(pat)) fails e
      and e.message
        == "“Wet saw” is still standing, and is stronger than hazard 1's remedy. A majority of the crew leaders has to reject it first."

    crew.reject(wet_saw, on: 2)
    pat.send(closing(pat))
  })
}

// Wet saw is remedy 2 on both hazards, and Ann and Bo have rejected it on hazard 1.
fn twins_with_rejection() -> (Crew, TestClient) {
  (crew, pat) = site_with_twins()
  for number in [1, 2] { _ = add_remedy(crew.wes, number, :guard, "Wet saw") }
  crew.reject(2)
  (crew, pat)
}

test "a remedy that has a yes has to be standing on the other hazard" with scenarios, test_tabs {
  play(() => {
    (crew, pat) = twins_with_rejection()
    cast(crew.ann, 2, 2, :workable)
    tab = start_closing(pat, "dust")
    tab.click("Close hazard")
    expect tab.texts(css("dialog .form-error")) == [
      "“Wet saw” has a yes here, but is rejected on hazard 1. The crew leaders can change their votes there so that it's standing, or a majority can reject it here.",
    ]
    expect tab.value(why) == same_saw and is_open(pat, 2)

    cast(crew.ann, 1, 2, :workable)
    tab.click("Close hazard")
    expect on_board(pat) == [1]
  })
}

test "with no yes that counts, it's enough that the other hazard has rejected it" with scenarios {
  play(() => {
    (crew, pat) = twins_with_rejection()
    votes = each(0..3)
    if votes >= 1 {
      cast(crew.cy, 2, 2, :workable)
      if votes == 1 {
        cast(crew.cy, 2, 2, :unworkable("No water"))
      } else {
        set_role("cy", :worker)
      }
    }

    pat.send(closing(pat))
    expect on_board(pat) == [1]
  })
}

test "if the other hazard has passed over a remedy that has a yes, it has to be rejected again"
    with test_tabs, scenarios {
  play(() => {
    (crew, pat) = twins_with_rejection()
    crew.approve(1)
    crew.adopt(1)
    for leader in [crew.ann, crew.bo, crew.cy] { cast(leader, 2, 2, :workable) }

    // Wet saw stays rejected on hazard 1, though its two noes are no longer a majority.
    newcomers = List.filled_by(each(0..2), _ => invited("Di", :leader).0)
    expect pat.send(closing(pat)) fails e
      and e.message
        == "“Wet saw” has a yes here, but was rejected on hazard 1 for a weaker remedy. A majority of the crew leaders has to reject it here too."

    crew.reject(2, on: 2)
    for leader in newcomers { cast(leader, 2, 2, :unworkable("No water")) }
    pat.send(closing(pat))
    expect glance(pat, "/hazards/2", "#remedy-2 .votes li").starts_with("Yes from Cy")
  })
}

// ## Rewording or withdrawing the other hazard

test "a hazard isn't withdrawn or reworded once a duplicate has a proposal, even through others"
    with scenarios, test_tabs {
  play(() => {
    (crew, pat) = site_with_twins()
    olga = crew.olga
    for _ in 3..=6 { _ = post(olga, "Dusty stairs") }
    too_late = "A remedy has been proposed on hazard 2, which repeats this one, so this hazard can't be reworded or withdrawn."
    for original in [3, 4] {
      pat.send(closing(pat, number: original - 1, original: original))
      expect withdraw(olga, original) fails e and e.message == too_late
      expect reword(olga, original, hazard("Loose scaffold")) fails e and e.message == too_late
      expect glance(olga, "/hazards/{original}", ".byline button") == "Close as duplicate"
    }

    pat.send(closing(pat, number: 5, original: 6))
    expect glance(olga, "/hazards/6", ".byline button") == "Reword, Withdraw, Close as duplicate"
    reword(olga, 6, hazard("Loose scaffold"))
    withdraw(olga, 6)
    expect on_board(crew.wes) == [1, 4]
    expect glance(crew.wes, "/hazards/5", ".duplicate h2") == "Duplicate of hazard 6"
    expect glance(crew.wes, "/hazards/6", ".repeated a") == "hazard 5"
  })
}

test "a proposal of its own still protects a hazard whose duplicate has none" with scenarios {
  play(() => {
    (_, pat) = site_with_twins()
    pat.send(closing(pat, number: post(pat, "Dusty stairs")))
    expect withdraw(pat, 1) fails e and e.message.contains("A remedy has been proposed, so")
  })
}

const reworded_meanwhile =
  "That hazard has been reworded since you chose it. Read it again, and then decide."

test "if the chosen hazard is reworded meanwhile, the form says so once, and shows its new title"
    with scenarios, test_tabs {
  play(() => {
    (crew, pat) = site_with_twins()
    _ = post(crew.olga, "Dusty stairs")
    tab = start_closing(pat, "stairs")
    if each(false, true) {
      // A hazard can also be chosen by typing the whole of its label.
      tab.reload()
      tab.click("Close as duplicate")
      for words in ["", "Hazard 3 · Dusty stairs · Level 2"] { tab.type(which, words) }
      tab.type(why, same_saw)
    }

    details = each(hazard("Loose scaffold"), Details {
      ..hazard("Dusty stairs"),
      description: "It's only sawdust.",
    })

    reword(crew.olga, 3, details)
    wait(each(0s, 15s))
    tab.click("Close hazard")
    expect tab.texts(css("dialog :is(.field-error, .form-error)")) == [reworded_meanwhile]
    expect tab.value(why) == same_saw and is_open(pat, 2)
    expect tab.value(which) == "Hazard 3 · {details.title} · Level 2"

    tab.click("Close hazard")
    expect on_board(pat) == [1, 3]
  })
}

test "each rewording of the chosen hazard stops a closing, and another can be chosen instead"
    with scenarios, test_tabs {
  play(() => {
    (crew, pat) = site_with_twins()
    _ = post(crew.olga, "Dusty stairs")
    tab = start_closing(pat, "stairs")
    for title in [Title("Loose scaffold"), "Loose rail"] {
      reword(crew.olga, 3, hazard(title))
      wait(15s)
      tab.click("Close hazard")
      expect is_open(pat, 2) and tab.value(which) == "Hazard 3 · {title} · Level 2"
    }

    tab.type(which, "hazard 1")
    tab.click(css("[role=option]"))
    tab.click("Close hazard")
    expect tab.texts(css(".duplicate h2")) == ["Duplicate of hazard 1"]
  })
}

// ## When the other hazard's remedy fails

// Olga has adopted Precut blocks on hazard 1, and all three leaders back Wet saw on hazard 2.
fn twins_with_decision() -> (Crew, TestClient) {
  (crew, pat) = site_with_twins()
  precut = add_remedy(crew.wes, 1, :remove, "Precut blocks")
  wet_saw = add_remedy(crew.wes, 2, :guard, "Wet saw")
  for leader in [crew.ann, crew.bo, crew.cy] { cast(leader, 2, wet_saw, :workable) }
  crew.approve(precut)
  crew.adopt(precut)
  (crew, pat)
}

fn unvoted_remedies(reader: TestClient, number: Int) -> List<(Int, Text)> {
  remedies = reader.send(Server.report.of_hazard(number)).remedies
  expect remedies.all(remedy => remedy.ballots.all(it => it.votes_cast == 0))
  remedies.map(it => (it.number, it.text))
}

test "a duplicate's remedy goes to the follow-up, and blocks a weaker one there"
    with scenarios, test_tabs {
  play(() => {
    (crew, pat) = twins_with_decision()
    pat.send(closing(pat))
    expect fail_remedy(crew.olga) == 3
    expect unvoted_remedies(crew.wes, 3) == [(1, "Masks"), (2, "Precut blocks"), (3, "Wet saw")]

    tab = crew.cy.open_tab("/hazards/3")
    expect tab.has_text(css("#remedy-3 .top"), "First proposed by Wes · Copied by Olga")
    expect tab.count(css("#remedy-3 .last-time")) == 0 and tab.count(css(".remedy a")) == 1
    tab.click(css("#remedy-3 a"))
    expect tab.address() == "/hazards/2"

    crew.reject(2, on: 3)
    crew.approve(1, on: 3)
    if each(false, true) {
      kill()
      start([])
    }

    expect crew.adopt(1, on: 3) fails e and e.message.contains("still standing: “Wet saw”")
    crew.reject(3, on: 3)
    crew.adopt(1, on: 3)
  })
}

test "a follow-up takes its duplicates' remedies by number, even rejected ones, and each just once"
    with scenarios, test_tabs {
  play(() => {
    (crew, pat) = twins_with_decision()
    _ = add_remedy(crew.wes, post(crew.olga, "Saw dust"), :guard, "WET SAW")
    crew.reject(add_remedy(crew.wes, 3, :guard, "Screens"), on: 3)
    for number in [3, 2] { pat.send(closing(pat, number: number)) }
    expect fail_remedy(crew.olga) == 4
    expect unvoted_remedies(crew.wes, 4)
      == [(1, "Masks"), (2, "Precut blocks"), (3, "Wet saw"), (4, "Screens")]

    tab = crew.cy.open_tab("/hazards/4")
    expect tab.count(css(".remedy a")) == 2
    expect [3, 4].map(it => tab.attribute(css("#remedy-{it} a"), "href"))
      == ["/hazards/2", "/hazards/3"]
  })
}

test "a duplicate's remedy that came from an earlier failure keeps its first proposer"
    with scenarios, test_tabs {
  play(() => {
    (crew, pat) = twins_with_decision()
    crew.adopt(2, on: 2)
    pat.send(closing(pat, number: fail_remedy(pat, number: 2)))
    expect fail_remedy(crew.olga) == 4
    tab = crew.cy.open_tab("/hazards/4")
    expect tab.has_text(css("#remedy-3 .top"), "First proposed by Wes · Copied by Olga")
    expect tab.attribute(css("#remedy-3 a"), "href") == "/hazards/3"
  })
}
