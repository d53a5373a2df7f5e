// What becomes of a remedy over several closings, failures and votes in a row.
import test_tabs { css }
import server/scenarios { TestClient }
import ./helpers {
  add_remedy, cast, closing, fail_remedy, glance, on_board, post, site_with_twins, withdraw,
}
import ./main { play }
import ./report

// Each remedy's number and words, with who first proposed it and the duplicate that it came from.
fn copies_on(reader: TestClient, number: Int) -> List<(Int, Text, Text?, Int?)> {
  reader.send(Server.report.of_hazard(number)).remedies
    .map(it => (it.number, it.text, it.first_author, it.from_duplicate))
}

test "only the first follow-up links to the duplicate, and the next shows each failure"
    with scenarios, test_tabs {
  play(() => {
    (crew, pat) = site_with_twins()
    crew.approve(add_remedy(crew.wes, 1, :remove, "Precut blocks"))
    crew.adopt(2)
    _ = add_remedy(crew.wes, 2, :guard, "Wet saw")
    pat.send(closing(pat))
    expect fail_remedy(crew.olga, words: "They never came") == 3
    tab = crew.cy.open_tab("/hazards/3")
    expect tab.texts(css("#remedy-3 h3")) == ["Wet saw"]
    expect tab.attribute(css("#remedy-3 a"), "href") == "/hazards/2"

    crew.reject(2, on: 3)
    crew.approve(3, on: 3)
    crew.adopt(3, on: 3)
    expect fail_remedy(crew.olga, number: 3, words: "It froze") == 4
    expect copies_on(crew.cy, 4)
      == [(1, "Masks", "Wes", none), (2, "Precut blocks", "Wes", none), (3, "Wet saw", "Wes", none)]

    tab.visit("/hazards/4")
    expect tab.count(css(".remedy a")) == 0
    expect tab.texts(css("#remedy-2 .failure")) == ["Failed on hazard 1. Olga: They never came"]
    expect tab.texts(css("#remedy-3 .last-time :is(p, small, li)")) == [
      "Failed on hazard 3. Olga: It froze",
      "The votes on hazard 3, which don't count here",
      "Yes from Ann and Bo",
      "Not voted: Cy",
    ]
  })
}

test "a follow-up takes nothing from a duplicate's duplicate" with scenarios, test_tabs {
  play(() => {
    (crew, pat) = site_with_twins()
    _ = add_remedy(crew.wes, post(crew.olga, "Saw dust"), :protection, "Hoods")
    _ = add_remedy(crew.wes, 2, :protection, "Goggles")
    pat.send(closing(pat, number: 3, original: 2))
    pat.send(closing(pat))
    crew.approve(1)
    crew.adopt(1)
    expect fail_remedy(crew.olga) == 4
    expect copies_on(crew.cy, 4) == [(1, "Masks", "Wes", none), (2, "Goggles", "Wes", 2)]

    tab = crew.cy.open_tab("/hazards/4")
    expect tab.attribute(css("#remedy-2 a"), "href") == "/hazards/2"
    expect not tab.screen().contains(each("Hoods", "Also posted as"))
  })
}

test "a yes counts only on its own hazard, and not through a chain of duplicates"
    with scenarios, test_tabs {
  play(() => {
    (crew, pat) = site_with_twins()
    for number in [1, 2] { _ = add_remedy(crew.wes, number, :guard, "Wet saw") }
    crew.reject(2)
    cast(crew.cy, 2, 2, :workable)
    expect pat.send(closing(pat)) fails e and e.message.contains("has a yes here")

    _ = add_remedy(crew.wes, post(crew.olga, "Saw dust"), :guard, "Wet saw")
    pat.send(closing(pat, original: 3))
    pat.send(closing(pat, number: 3))
    expect on_board(crew.wes) == [1]
    expect glance(crew.wes, "/hazards/2", "#remedy-2 .votes li")
      == "Yes from Cy, Not voted: Ann and Bo"
  })
}

test "a closing names each remedy that it would lose in turn, and only then a reason that's unseen"
    with scenarios {
  play(() => {
    (crew, pat) = site_with_twins()
    _ = add_remedy(crew.wes, 2, :guard, "Wet saw")
    _ = add_remedy(crew.wes, 2, :remove, "Precut blocks")
    unseen = closing(pat, reason: "\u{3164}")
    expect pat.send(unseen) fails e and e.message.starts_with("“Wet saw” is still standing")
    _ = add_remedy(pat, 1, :guard, "Wet saw")
    expect pat.send(unseen) fails e and e.message.starts_with("“Precut blocks” is still standing")
    _ = add_remedy(pat, 1, :remove, "Precut blocks")
    expect pat.send(unseen) fails e
      and e.message == "Use at least one letter or digit that can be seen."

    pat.send(closing(pat, reason: "Same saw"))
    expect on_board(crew.wes) == [1]
  })
}

test "a refused withdrawal names the nearest duplicate with a proposal, unless it has its own"
    with scenarios {
  play(() => {
    (crew, pat) = site_with_twins()
    for _ in 3..=4 { _ = post(crew.olga, "Dusty stairs") }
    for (number, original) in [(1, 3), (3, 4), (2, 4)] {
      pat.send(closing(pat, number: number, original: original))
    }

    expect withdraw(crew.olga, 4) fails e
      and e.message.starts_with("A remedy has been proposed on hazard 2, which repeats this one")
    _ = add_remedy(crew.wes, 4, :guard, "Wet saw")
    expect withdraw(crew.olga, 4) fails e
      and e.message == "A remedy has been proposed, so this hazard can't be reworded or withdrawn."
  })
}

test "a Wrong step on a duplicate's copy makes an ordinary remedy, unless it's there already"
    with scenarios, test_tabs {
  play(() => {
    (crew, pat) = site_with_twins()
    crew.approve(add_remedy(crew.wes, 1, :remove, "Precut blocks"))
    crew.adopt(2)
    _ = add_remedy(crew.wes, 2, :guard, "masks")
    pat.send(closing(pat))
    expect fail_remedy(crew.olga) == 3
    copies = copies_on(crew.cy, 3)
    expect copies
      == [(1, "Masks", "Wes", none), (2, "Precut blocks", "Wes", none), (3, "masks", "Wes", 2)]

    cast(crew.ann, 3, 3, :wrong_step(:protection))
    expect copies_on(crew.cy, 3) == copies
    cast(crew.bo, 3, 3, :wrong_step(:procedure))
    expect copies_on(crew.cy, 3)[3..] == [(4, "masks", none, none)]

    tab = crew.cy.open_tab("/hazards/3")
    expect tab.texts(css(".step-guard #remedy-3 .badge")) == ["Rejected"]
    expect tab.attribute(css("#remedy-3 a"), "href") == "/hazards/2"
    expect tab.has_text(css(".step-procedure #remedy-4 .top"), "· Proposed by Bo")
    expect tab.count(css("#remedy-4 a")) == 0
  })
}
