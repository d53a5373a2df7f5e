// What counts as saying something, and as saying the same thing.
import calls { Edit, Seen }
import test_tabs { css }
import server/scenarios
import ./account { signed_in }
import ./duplicates { closing, site_with_twins }
import ./hazards { hazard }
import ./helpers { add_remedy, cast, crew_with_hazard }
import ./jobs { glance }
import ./main { play }
import ./remedies { Subject }
import ./records { RemedyText }
import ./people

// Unicode calls this a letter, but it's drawn as a space.
const filler = "\u{3164}"

test "a no is refused if nobody could see its reason" with scenarios, test_tabs {
  play(() => {
    crew = crew_with_hazard()
    _ = add_remedy(crew.wes, 1, :guard, "Screens")
    tab = crew.ann.open_tab("/hazards/1")
    tab.click("Not workable: Screens")
    tab.type("Why won't it work?", filler)
    tab.click("Vote no")
    expect tab.texts(css(".remedy .votes li")) == ["Not voted: Ann, Bo, and Cy"]
    expect tab.texts(css(".field-error")) == ["Use at least one letter or digit that can be seen."]
    cast(crew.ann, 1, 1, :unworkable("{filler}No room"))
  })
}

test "so is a hazard, a withdrawal, a remedy or a name that nobody could see" with scenarios {
  play(() => {
    (crew, dust) = (crew_with_hazard(), hazard("Dust"))
    (unnamed, nowhere) = (hazard(filler), records.Details { ..dust, place: filler })
    withdrawing = Server.hazards.withdraw(Seen.of(Subject { number: 1, details: dust }), filler)
    for (details, field) in [(unnamed, "title"), (nowhere, "place")] {
      expect crew.olga.send(Server.hazards.post(details)) fails e and e.field == field
      expect crew.olga.send(Server.hazards.reword(1, Edit.of(dust, details))) fails e
        and e.field == field
    }

    expect crew.olga.send(withdrawing) fails e and e.field == "explanation"
    expect add_remedy(crew.wes, 1, :remove, filler) fails e and e.field == "text"
    for name in [filler, "\u{200e}"] {
      honest = Server.people.invite("Di", "di@example.com", :leader)
      forged = calls.ExportCall { ..honest, body: honest.body.replace("Di", name) }
      expect signed_in("admin").send(forged) fails e and e.field == "name"
    }
  })
}

// ## Words that read the same

const already = "That has already been proposed on this step."

test "an invisible character doesn't make a new remedy, but a full stop does" with scenarios {
  play(() => {
    (crew, _) = site_with_twins()
    _ = add_remedy(crew.wes, 1, :remove, "Precut blocks")
    same = each<RemedyText>("Precut blocks\u{200e}", "Precut\u{200b} blocks", "Pre\u{ad}cut blocks")
    expect add_remedy(crew.wes, 1, :remove, same) fails e and e.message == already
    expect add_remedy(crew.wes, 1, :remove, "Precut blocks.") == 3
  })
}

test "a curly apostrophe counts as a straight one, and is saved as it was typed"
    with scenarios, test_tabs {
  play(() => {
    (crew, pat) = site_with_twins()
    _ = add_remedy(crew.wes, 1, :procedure, "Don't cut dry")
    _ = add_remedy(crew.wes, 2, :procedure, "Don\u{2019}t cut dry")
    expect add_remedy(crew.wes, 1, :procedure, "Don\u{2019}t cut dry") fails e
      and e.message == already
    pat.send(closing(pat))
    expect glance(pat, "/hazards/2", ".step-procedure .remedy h3") == "Don\u{2019}t cut dry"
  })
}
