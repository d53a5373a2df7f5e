// What counts as saying something, and as saying the same thing.
import calls { Edit, Seen }
import test_tabs { css }
import unicode
import server/scenarios
import ../share/wording { wording_key }
import ./account { signed_in }
import ./hazards
import ./helpers {
  add_remedy, cast, closing, crew_with_hazard, fail_remedy, glance, hazard, site_with_twins,
}
import ./main { play }
import ./people
import ./records { RemedyText }
import ./remedies { Subject }
import ./report

// Unicode calls this a letter, but it's drawn as a space.
const filler = "\u{3164}"

test "a no is refused if nobody could see its reason" with scenarios, test_tabs {
  play(() => {
    crew = crew_with_hazard()
    _ = add_remedy(crew.wes, 1, :guard, "Screens")
    tab = crew.ann.open_tab("/hazards/1")
    tab.click("Not workable: Screens")
    tab.type("Why won't it work?", filler)
    tab.click("Vote no")
    expect tab.texts(css(".remedy .votes li")) == ["Not voted: Ann, Bo, and Cy"]
    expect tab.texts(css(".field-error")) == ["Use at least one letter or digit that can be seen."]
    cast(crew.ann, 1, 1, :unworkable("{filler}No room"))
  })
}

test "so is a hazard, a withdrawal, a remedy or a name that nobody could see" with scenarios {
  play(() => {
    (crew, dust) = (crew_with_hazard(), hazard("Dust"))
    (unnamed, nowhere) = (hazard(filler), records.Details { ..dust, place: filler })
    withdrawing = Server.hazards.withdraw(Seen.of(Subject { number: 1, details: dust }), filler)
    for (details, field) in [(unnamed, "title"), (nowhere, "place")] {
      expect crew.olga.send(Server.hazards.post(details)) fails e and e.field == field
      expect crew.olga.send(Server.hazards.reword(1, Edit.of(dust, details))) fails e
        and e.field == field
    }

    expect crew.olga.send(withdrawing) fails e and e.field == "explanation"
    expect add_remedy(crew.wes, 1, :remove, filler) fails e and e.field == "text"
    for name in [filler, "\u{200e}"] {
      honest = Server.people.invite("Di", "di@example.com", :leader)
      forged = calls.ExportCall { ..honest, body: honest.body.replace("Di", name) }
      expect signed_in("admin").send(forged) fails e and e.field == "name"
    }
  })
}

// ## Words that read the same

const already = "That has already been proposed on this step."

test "an invisible character doesn't make a new remedy, but a full stop does" with scenarios {
  play(() => {
    (crew, _) = site_with_twins()
    _ = add_remedy(crew.wes, 1, :remove, "Precut blocks")
    same = each<RemedyText>("Precut blocks\u{200e}", "Precut\u{200b} blocks", "Pre\u{ad}cut blocks")
    expect add_remedy(crew.wes, 1, :remove, same) fails e and e.message == already
    expect add_remedy(crew.wes, 1, :remove, "Precut blocks.") == 3
  })
}

test "a curly apostrophe counts as a straight one, and is saved as it was typed"
    with scenarios, test_tabs {
  play(() => {
    (crew, pat) = site_with_twins()
    _ = add_remedy(crew.wes, 1, :procedure, "Don't cut dry")
    _ = add_remedy(crew.wes, 2, :procedure, "Don\u{2019}t cut dry")
    expect add_remedy(crew.wes, 1, :procedure, "Don\u{2019}t cut dry") fails e
      and e.message == already
    pat.send(closing(pat))
    expect glance(pat, "/hazards/2", ".step-procedure .remedy h3") == "Don\u{2019}t cut dry"
  })
}

const plain = "Don't cut \"dry\", café"

// A mark for each kind that isn't drawn: spacing, direction, joining, variation, tags, fillers,
// controls, and what's left of a pasted picture.
const unseen = "\u{ad}\u{200b}\u{feff}\u{200e}\u{202a}\u{2069}\u{200d}\u{2060}\u{34f}\u{fe0f}\u{e0041}\u{3164}\u{1}\u{7f}\u{fffc}"

type Disguise =
  | hide(at: u8, mark: u8)
  | curl(apostrophe: u8, quote: u8)
  | split_accent
  | pad
  | shout

type Disguises = List<Disguise> where it.size <= 6

fn pick(marks: Str, choice: u8) -> Char { marks.chars.list()[Int(choice) % marks.char_count()] }

fn with_mark(text: Str, at: u8, mark: Char) -> Text {
  var chars = text.chars.list()
  chars.insert(Int(at) % (chars.size + 1), mark)
  chars.map(it => "{it}").join("")
}

// A reader would take the result for `plain`.
fn disguised(disguises: [Disguise]) -> RemedyText {
  var text = Text(plain)
  for disguise in disguises {
    text = match disguise {
      :hide(at, mark) => with_mark(text, at, pick(unseen, mark))
      :curl(apostrophe, quote) => text
        .replace("'", "{pick("‘’‚‛ʼ", apostrophe)}")
        .replace("\"", "{pick("“”„\u{201f}", quote)}")
      :split_accent => unicode.nfd(text)
      :pad => "{text.replace(" ", " \u{200b} ")}\u{2800}"
      :shout => unicode.upper(text)
    }
  }

  RemedyText.of(text) else panic("that fits")
}

test "words that read the same have one key, and a mark that shows gives another" (
  disguises: Disguises,
  at: u8,
  mark: u8,
) {
  text = disguised(disguises)
  expect wording_key(text) == wording_key(plain)
  expect wording_key(with_mark(text, at, pick(".,-–!'’\"«`x2", mark))) != wording_key(plain)
}

test "they're one remedy to a proposal, a Wrong step, a closing and a follow-up" (
  disguises: Disguises,
) with scenarios {
  play(() => {
    ((crew, pat), same) = (site_with_twins(), disguised(disguises))
    _ = add_remedy(crew.wes, 1, :guard, plain)
    expect add_remedy(crew.wes, 1, :guard, same) fails e and e.message == already
    cast(crew.cy, 1, add_remedy(crew.wes, 1, :procedure, same), :wrong_step(:guard))
    _ = add_remedy(crew.wes, 2, :guard, same)
    pat.send(closing(pat))
    crew.approve(2)
    crew.adopt(2)
    expect pat.send(Server.report.of_hazard(fail_remedy(pat))).remedies.map(it => it.text)
      == ["Masks", plain, same]
  })
}
