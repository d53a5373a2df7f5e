// The officer explains each stronger step that the leaders didn't rule out.
import calls
import test_tabs { BrowserTab, css }
import server/scenarios { kill, start, wait }
import ../share/ladder { Step }
import ./account { signed_in }
import ./helpers {
  add_remedy, adopting, answers_for, cast, crew_ready_to_adopt, crew_with_hazard, is_open, question,
  type_assignment, type_reasons,
}
import ./main { play }
import ./people { seen_account }
import ./report
import ./state { Answer }

fn asked_about(tab: BrowserTab) -> List<Step> {
  Step.all.filter(it => tab.is_visible(question(it)))
}

fn passed_over(tab: BrowserTab) -> List<Text> {
  tab.texts(css(".decision :is(.passed h4, .passed p, .passed li)"))
}

test "the officer gives a reason for each empty step, and the crew reads them"
    with scenarios, test_tabs {
  play(() => {
    crew = crew_ready_to_adopt()
    office = crew.olga.open_tab("/hazards/1")
    office.click("Adopt: Masks")
    type_assignment(office)
    type_reasons(office, [:remove, :substitute, :procedure])
    office.type(question(:guard), each("-", ""))
    office.click("Adopt")
    expect office.texts(css(".step-guard .field-error"))
      == ["Give a reason for passing over “Guard it”, in up to 500 characters."]
    expect is_open(crew.wes, 1)
    expect [Step.remove, :substitute, :procedure].map(step => office.value(question(step)))
      == ["Not step 1", "Not step 2", "Not step 4"]

    office.type(question(:guard), "The saw moves every hour")
    office.click("Adopt")
    kill()
    start([])
    tab = crew.wes.open_tab("/hazards/1")
    expect passed_over(tab) == [
      "1. Remove it",
      "Nothing was proposed.",
      "Olga, safety officer: Not step 1",
      "2. Substitute",
      "Nothing was proposed.",
      "Olga, safety officer: Not step 2",
      "3. Guard it",
      "Nothing was proposed.",
      "Olga, safety officer: The saw moves every hour",
      "4. Change the procedure",
      "Nothing was proposed.",
      "Olga, safety officer: Not step 4",
    ]
  })
}

test "a reason never stands in for the leaders' rejection of a proposal" with scenarios, test_tabs {
  play(() => {
    crew = crew_ready_to_adopt()
    office = crew.olga.open_tab("/hazards/1")
    office.click("Adopt: Masks")
    type_assignment(office)
    type_reasons(office, [:remove, :substitute, :guard, :procedure])
    office.set_network(:late_request(2s))
    office.click("Adopt")
    screens = add_remedy(crew.wes, 1, :guard, "Screens")
    wait(15s)
    expect office.has_text(css("dialog"), "A stronger remedy is still standing: “Screens”.")
    expect is_open(crew.wes, 1)

    office.set_network(:ok)
    crew.reject(screens)
    wait(15s)
    expect asked_about(office) == [:remove, :substitute, :procedure]
    office.click("Adopt")  // This is stopped once, so that she reads the new remedy.
    expect office.has_text(css(".form-error"), "this has changed since you opened it")
    office.click("Adopt")
    expect passed_over(crew.wes.open_tab("/hazards/1")) == [
      "1. Remove it", "Nothing was proposed.", "Olga, safety officer: Not step 1",
      "2. Substitute", "Nothing was proposed.", "Olga, safety officer: Not step 2",
      "3. Guard it", "Screens", "Ann: No room", "Bo: Too heavy",
      "4. Change the procedure", "Nothing was proposed.", "Olga, safety officer: Not step 4",
    ]
  })
}

test "a remedy on the top step needs no reasons, and no change of leaders is mentioned"
    with scenarios, test_tabs {
  play(() => {
    crew = crew_with_hazard()
    crew.approve(add_remedy(crew.wes, 1, :remove, "Order blocks cut to size"))
    office = crew.olga.open_tab("/hazards/1")
    office.click("Adopt: Order blocks cut to size")
    type_assignment(office)
    expect asked_about(office).is_empty() and office.count(css(".leader-changes")) == 0
    office.click("Adopt")
    expect office.is_visible("Adopted remedy") and passed_over(office).is_empty()
    expect office.count(css(".leader-changes")) == 0
  })
}

test "a step that has only misfiled remedies needs a reason" with scenarios, test_tabs {
  play(() => {
    crew = crew_with_hazard()
    crew.approve(add_remedy(crew.wes, 1, :guard, "Screens"))
    masks = add_remedy(crew.olga, 1, :remove, "Masks")
    crew.vote(masks, :wrong_step(:protection))
    (given, missing) = each((Step.remove, Step.substitute), (Step.substitute, Step.remove))
    expect crew.olga.send(adopting(crew.olga, 1, 1, answers: answers_for([given]))) fails e
      and e.message.contains("“{missing.title}”")

    office = crew.olga.open_tab("/hazards/1")
    office.click("Adopt: Screens")
    type_assignment(office)
    expect asked_about(office) == [:remove, :substitute]
    type_reasons(office, [:remove, :substitute])
    office.click("Adopt")
    expect passed_over(office) == [
      "1. Remove it", "Masks", "Ann: Belongs under Wear protection",
      "Bo: Belongs under Wear protection", "Olga, safety officer: Not step 1",
      "2. Substitute", "Nothing was proposed.", "Olga, safety officer: Not step 2",
    ]
  })
}

test "which steps need a reason goes by what's saved at the moment of adoption" with scenarios {
  play(() => {
    (crew, manager) = (crew_with_hazard(), signed_in("admin"))
    crew.approve(add_remedy(crew.wes, 1, :substitute, "Softer blocks"))
    crew.reject(add_remedy(crew.wes, 1, :remove, "Masks"))
    adoption = adopting(crew.olga, 1, 1, answers: [])
    cast(crew.cy, 1, 2, :wrong_step(:protection))
    expect crew.olga.send(adoption) fails e and e.message.contains("“Remove it”")

    if each(true, false) {
      cast(crew.cy, 1, 2, :unworkable("Belongs under Wear protection"))
    } else {
      manager.send(Server.people.set_role(seen_account(manager, "cy"), :worker))
    }

    crew.olga.send(adoption)
  })
}

test "a reason has the limits of a no's, but one that isn't needed is just dropped" with scenarios {
  play(() => {
    crew = crew_with_hazard()
    crew.approve(add_remedy(crew.wes, 1, :guard, "Screens"))
    crew.reject(add_remedy(crew.wes, 1, :remove, "Precut"))
    longest = "é".repeat(500)
    for text in ["", " ", "\u{3164}", "{longest}."] {
      answers: List<Answer> = [Answer { step: :substitute, text }]
      expect crew.olga.send(adopting(crew.olga, 1, 1, answers: answers)) fails e
        and e.message.contains("“Substitute”")
    }

    spare = each("Too dear", "-", "{longest}.")
    answers =
      Step.all.map(step => Answer { step, text: if step is :substitute { longest } else { spare } })
    crew.olga.send(adopting(crew.olga, 1, 1, answers: answers))
    expect crew.wes.send(Server.report.of_hazard(1)).outcome is :adopted(adoption)
      and adoption.reasons.map(it => (it.step, it.reason)) == [(:substitute, longest)]
  })
}
