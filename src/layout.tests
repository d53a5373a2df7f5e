// What has to hold of every screen.
import test_tabs { browser_only, css }
import server/scenarios
import ./account { signed_in }
import ./hazards
import ./helpers {
  add_remedy, cast, change_job, closing, crew_ready_to_adopt, fail_remedy, hazard, job_for,
  report_in_place, site_with_job, site_with_twins,
}
import ./main { play }
import ./people { invited }
import ./records { Explanation, Remark, Title }

// A test's tab can't tap outside a dialog, so this asks for the kind that ignores such a tap.
test "a stray tap can't close a dialog, and lose what was typed in it" with scenarios, test_tabs {
  play(() => {
    crew = crew_ready_to_adopt()
    _ = crew.olga.send(Server.hazards.post(hazard("Noise")))
    (person, address, button) = each(
      (crew.wes, "/hazards/1", "Propose: Guard it"),
      (crew.olga, "/hazards/1", "Adopt: Masks"),
      (crew.olga, "/hazards/2", "Reword"),
      (crew.olga, "/hazards/2", "Withdraw"),
      (crew.olga, "/hazards/2", "Close as duplicate"),
      (signed_in("admin"), "/people", "Invite someone"),
    )

    tab = person.open_tab(address)
    tab.click(button)
    expect tab.attribute(css("dialog"), "role") == "alertdialog"
  })
}

test "a name with no spaces doesn't push a phone's screen sideways" with scenarios, test_tabs {
  browser_only()
  play(() => {
    (crew, name) = (crew_ready_to_adopt(), "Di {"n".repeat(90)}")
    (di, _) = invited(name, :leader)
    _ = add_remedy(di, 1, :protection, "Hoods")
    cast(di, 1, add_remedy(di, 1, :guard, "Screens"), :workable)
    (omar, _) = invited("Omar {"r".repeat(90)}", :officer)
    _ = omar.send(Server.hazards.post(hazard("Noise")))

    tab = signed_in("admin").open_tab("/")
    tab.resize(390, 800)
    for address in ["/", "/hazards/1", "/hazards/2", "/leaders", "/people"] {
      tab.visit(address)
      expect (address, tab.overflows_horizontally(css("html"))) == (address, false)
    }
  })
}

test "the dialog for adopting is in the middle of the screen" with scenarios, test_tabs {
  browser_only()
  play(() => {
    tab = crew_ready_to_adopt().olga.open_tab("/hazards/1")
    tab.resize(1200, 800)
    tab.click("Adopt: Masks")
    box = tab.bounding_box(css("dialog"))
    expect (box.x + box.width / 2.0 - 600.0).abs() < 10.0 and box.y > 0.0
  })
}

test "long words in a job or its follow-up don't push a phone's screen sideways"
    with scenarios, test_tabs {
  browser_only()
  play(() => {
    ((_, pat), (di, _)) = (site_with_job(), invited("Di {"n".repeat(90)}"))
    words = Remark.of("w".repeat(500)) else panic("that fits")
    change_job(pat, job_for("di"))
    tab = pat.open_tab("/")
    tab.resize(390, 800)
    expect not tab.overflows_horizontally(css("html"))
    report_in_place(di, words: words)
    _ = fail_remedy(pat, words: words)
    for address in ["/hazards/1", "/hazards/2", "/decisions"] {
      tab.visit(address)
      expect (address, tab.overflows_horizontally(css("html"))) == (address, false)
    }
  })
}

test "a printed decision has its job and the job's record, but no buttons"
    with scenarios, test_tabs {
  browser_only()
  play(() => {
    (crew, pat) = site_with_job()
    report_in_place(crew.wes)
    tab = pat.open_tab("/hazards/1")
    tab.set_printing(true)
    expect tab.is_visible("To check") and tab.is_visible("Wes, due Mar 5, 2027")
    expect tab.is_visible("Wes reported the remedy in place: Saw delivered")
    expect not tab.is_visible("Works")
  })
}

test "long words in a duplicate or its form don't push a phone's screen sideways"
    with scenarios, test_tabs {
  browser_only()
  play(() => {
    (_, pat) = site_with_twins()
    long = Title.of("t".repeat(120)) else panic("that fits")
    tab = pat.open_tab("/hazards/2")
    tab.resize(390, 800)
    _ = pat.send(Server.hazards.post(hazard(long)))
    tab.click("Close as duplicate")
    tab.type("Which hazard does it repeat?", "ttt")
    option = tab.bounding_box(css("[role=option]"))
    expect option.x + option.width <= 390.0
      and not tab.overflows_horizontally(css("[role=listbox]"))

    words = Explanation.of("w".repeat(500)) else panic("that fits")
    pat.send(closing(pat, number: 3, reason: words))
    for address in ["/hazards/1", "/hazards/3", "/decisions"] {
      tab.visit(address)
      expect (address, tab.overflows_horizontally(css("html"))) == (address, false)
    }
  })
}
