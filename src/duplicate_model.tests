// Compares the server with a plain model of several hazards that are closed as duplicates. The
// model is written from NOTES.md, and shares none of the server's rules.
import calls { ExportCall }
import sim
import tasks
import server/scenarios { TestClient, kill, start }
import ../share/ladder { Step }
import ./helpers {
  is_accepted, Crew, add_remedy, cast, closing, fail_remedy, hazard, new_crew, on_board, post,
  proposing, reword, rewording, site_with_twins, withdrawing,
}
import ./main { play }
import ./report

type Number = Int where 1 <= it <= 5

// What's done to one hazard. Every remedy is called Masks, so a step tells them apart.
type Turn =
  | close(original: Number)
  | propose(Step)
  | reject(Step)  // Ann and Bo vote no.
  | back(Step)    // Cy votes yes.
  | adopt         // Two leaders back the strongest remedy standing, and Olga adopts it.
  | declare_failed
  | withdraw
  | reword
  | close_unread(original: Number)  // The other is reworded, if it can be, after it's chosen.

type Fate = open | adopted(Step) | failed | withdrawn | duplicate_of(Int)

// `steps` has its remedies in turn.
data Sheet {
  steps: List<Step> = [],
  rejected: List<Step> = [],
  backed: List<Step> = [],
  fate: Fate = :open,
}

fn Sheet.standing(self) -> List<Step> { @steps.filter(it => not @rejected.has(it)) }

fn may_close(sheets: [Sheet], number: Int, original: Int) -> Bool {
  (some(sheet), some(other)) = (sheets.get(number - 1), sheets.get(original - 1)) else return false
  weakest = match other.fate {
    :open => Step.protection
    :adopted(step) => step
    else => return false
  }

  number != original
    and sheet.fate is :open
    and sheet.standing().filter(it => Int(it) < Int(weakest)).all(step => {
      if sheet.backed.has(step) { other.standing().has(step) } else { other.steps.has(step) }
    })
}

// Whether neither it nor any duplicate of it, however distant, has a remedy.
fn is_bare(sheets: [Sheet], number: Int) -> Bool {
  for i, sheet in sheets {
    if sheet.fate == :duplicate_of(number) and not is_bare(sheets, i + 1) { return false }
  }

  sheets[number - 1].steps.is_empty()
}

fn may_change(sheets: [Sheet], number: Int) -> Bool {
  sheets[number - 1].fate is :open and is_bare(sheets, number)
}

fn follow_up_of(sheets: [Sheet], failed: Int) -> Sheet {
  var steps = copy sheets[failed - 1].steps
  for step in sheets.filter(it => it.fate == :duplicate_of(failed)).flat_map(it => it.steps) {
    if not steps.has(step) { steps.push(step) }
  }

  Sheet { steps }
}

// This leaves the title and the place as they were.
fn is_reworded(officer: TestClient, number: Int) -> Bool {
  var details = copy officer.send(Server.report.of_hazard(number)).details
  details.description += "!"
  is_accepted(officer, rewording(officer, number, details))
}

// Any closing, withdrawal or rewording is tried, and the other turns are skipped unless they're
// allowed.
fn take_turn(crew: Crew, edit sheets: List<Sheet>, number: Int, turn: Turn) {
  var sheet = sheets.get(number - 1) else return
  is_open = sheet.fate is :open
  match turn {
    :close(original) => {
      is_closed = is_accepted(crew.olga, closing(crew.olga, number: number, original: original))
      if is_closed { expect_no_yes_is_silenced(number, original, crew.cy) }
      expect is_closed == may_close(sheets, number, original)
      if is_closed { sheet.fate = :duplicate_of(original) }
    }
    :propose(step) if is_open and not sheet.steps.has(step) => {
      _ = add_remedy(crew.wes, number, step, "Masks")
      sheet.steps.push(step)
    }
    :reject(step) if is_open and sheet.steps.find(step) is some(at) => {
      crew.reject(at + 1, on: number)
      sheet.rejected.push(step)
    }
    :back(step) if is_open and sheet.steps.find(step) is some(at) => {
      cast(crew.cy, number, at + 1, :workable)
      sheet.backed.push(step)
    }
    :adopt if is_open and sheet.standing().min_by(it => Int(it)) is some(step) => {
      remedy = (sheet.steps.find(step) else panic("it's standing")) + 1
      crew.approve(remedy, on: number)
      crew.adopt(remedy, on: number)
      sheet.fate = :adopted(step)
    }
    :declare_failed if sheet.fate is :adopted(_) => {
      _ = fail_remedy(crew.olga, number: number)
      sheet.fate = :failed
      sheets.push(follow_up_of(sheets, number))
    }
    :withdraw => {
      is_withdrawn = is_accepted(crew.olga, withdrawing(crew.olga, number))
      expect is_withdrawn == may_change(sheets, number)
      if is_withdrawn { sheet.fate = :withdrawn }
    }
    :reword => {
      expect is_reworded(crew.olga, number) == may_change(sheets, number)
    }
    :close_unread(original) if original <= sheets.size => {
      unread = closing(crew.olga, number: number, original: original)
      if is_reworded(crew.olga, original) { expect not is_accepted(crew.olga, unread) }
    }
    else => {}
  }

  sheets[number - 1] = sheet
}

fn expect_same(sheets: [Sheet], reader: TestClient) {
  numbers = List.filled_by(sheets.size, i => i + 1)
  expect on_board(reader) == numbers.filter(it => sheets[it - 1].fate is :open)
  for i, sheet in sheets {
    shown = reader.send(Server.report.of_hazard(i + 1))
    expect shown.remedies.map(it => it.step) == sheet.steps
    expect shown.duplicates.map(it => it.number)
      == numbers.filter(it => sheets[it - 1].fate == :duplicate_of(i + 1))
  }
}

// This goes by what the crew reads, and not by the model. The way from each hazard, by its links
// and follow-ups, comes to an end. Wherever a remedy is adopted on it, the leaders have by then
// rejected each of the first hazard's that's stronger. If it has any, the way ends in no
// withdrawal.
fn expect_no_harm(count: Int, reader: TestClient) {
  shown = List.filled_by(count, i => reader.send(Server.report.of_hazard(i + 1)))
  for first in shown {
    var path = List<Int>(), next = some(first.number)
    while next is some(number) {
      expect not path.has(number)
      path.push(number)
      next = shown.first_where(it => it.failed_hazard?.hazard == number)?.number
      match shown[number - 1].outcome {
        :duplicate(duplication) => next = duplication.original
        :adopted(adoption) => {
          on_the_way = path.flat_map(it => shown[it - 1].remedies)
          for remedy in first.remedies.filter(it => Int(it.step) < Int(adoption.remedy.step)) {
            expect on_the_way.any(it => it.step == remedy.step and it.status is :rejected)
          }
        }
        :withdrawn(_, _) => { expect first.remedies.is_empty() }
        :open => {}
      }
    }
  }
}

// Just after a closing, a remedy that's standing with a yes still holds back each weaker one that's
// adopted or proposed on the other hazard.
fn expect_no_yes_is_silenced(number: Int, original: Int, reader: TestClient) {
  other = reader.send(Server.report.of_hazard(original))
  rivals = if other.outcome is :adopted(it) {
    List.filled(1, it.remedy)
  } else {
    copy other.remedies
  }

  for remedy in reader.send(Server.report.of_hazard(number)).remedies {
    if remedy.status is not :rejected and remedy.ballots.any(it => it.verdict is some(:workable)) {
      expect rivals.all(it => Int(it.step) <= Int(remedy.step) or it.blockers > 0)
    }
  }
}

// Each hazard gets a remedy, which fails. The leaders reject it on the follow-up, and another is
// adopted.
fn decide_twice(crew: Crew, edit sheets: List<Sheet>) {
  for number in 1..=sheets.size {
    take_turn(crew, edit sheets, number, :adopt)
    :adopted(step) = sheets[number - 1].fate else continue
    take_turn(crew, edit sheets, number, :declare_failed)
    for turn in [Turn.reject(step), :adopt] { take_turn(crew, edit sheets, sheets.size, turn) }
  }
}

type Turns = List<(Number, Turn)> where it.size <= 24

// The first votes on a remedy under Guard it. Hazards 2 and 3 begin with one, and so does hazard 1
// if it's rejected there.
data Opening { is_rejected: Bool, is_backed: Bool }

// Hazard 1 may then have a remedy proposed on the step `decided`, and one adopted.
test "closing duplicates agrees with a plain model, before and after a crash" (
  openings: [Opening; 3],
  decided: Step?,
  turns: Turns,
) with scenarios {
  set_time_limit(2m)
  play(() => {
    (crew, pat) = site_with_twins()
    masks = Sheet { steps: [:protection] }
    var sheets: List<Sheet> = [masks, masks, Sheet {}, Sheet {}]
    for _ in 0..2 { _ = post(pat, "Saw dust") }
    for i, opening in openings {
      if i > 0 or opening.is_rejected { take_turn(crew, edit sheets, i + 1, :propose(:guard)) }
      if opening.is_rejected { take_turn(crew, edit sheets, i + 1, :reject(:guard)) }
      if opening.is_backed { take_turn(crew, edit sheets, i + 1, :back(:guard)) }
    }

    if decided is some(step) {
      for turn in [Turn.propose(step), :adopt] { take_turn(crew, edit sheets, 1, turn) }
    }

    for (number, turn) in turns { take_turn(crew, edit sheets, number, turn) }

    // A generated run has few closings, so it ends by trying them all.
    for number in reverse 1..=5 {
      for original in 1..=5 { take_turn(crew, edit sheets, number, :close(original)) }
    }

    expect_same(sheets, crew.cy)
    kill()
    start([])
    expect_same(sheets, crew.cy)
    decide_twice(crew, edit sheets)
    expect_no_harm(sheets.size, crew.cy)
    expect_same(sheets, crew.cy)
  })
}

type Links = List<(Number, Number)> where it.size <= 12

// The runs above have few long chains, and few hazards with no remedy.
test "a hazard can be changed just while nothing is proposed on it or its duplicates" (
  with_masks: Number,
  links: Links,
) with scenarios {
  set_time_limit(2m)
  play(() => {
    crew = new_crew()
    var sheets = List.filled(5, Sheet {})
    for _ in sheets { _ = post(crew.olga, "Dust") }
    take_turn(crew, edit sheets, with_masks, :propose(:protection))
    for (number, original) in links {
      for turn in [Turn.close_unread(original), :close(original)] {
        take_turn(crew, edit sheets, number, turn)
      }
    }

    for number in 1..=5 {
      expect crew.olga.send(Server.report.of_hazard(number)).may_change
        == may_change(sheets, number)
      for turn in [Turn.reword, :withdraw] { take_turn(crew, edit sheets, number, turn) }
    }

    expect_no_harm(5, crew.cy)
  })
}

// ## At the same moment

// Returns which were accepted.
fn race<A: Owned, B: Owned>(
  first: (TestClient, ExportCall<A>),
  second: (TestClient, ExportCall<B>),
) -> List<Bool> {
  simulate(only: [], () => tasks.map_index(2, i => {
    if i == 0 { is_accepted(first.0, first.1) } else { is_accepted(second.0, second.1) }
  }))
}

test "of two hazards that are closed as duplicates of each other at once, one is left" (_: sim.Seed)
    with scenarios {
  play(() => {
    (crew, pat) = site_with_twins()
    saved = race((pat, closing(pat)), (crew.olga, closing(crew.olga, number: 1, original: 2)))
    expect saved[0] != saved[1] and on_board(crew.wes) == [if saved[0] { 1 } else { 2 }]
    expect_no_harm(2, crew.wes)
  })
}

test "of a closing and a stronger proposal that race, exactly one is saved" (_: sim.Seed)
    with scenarios {
  play(() => {
    (crew, pat) = site_with_twins()
    saved = race((pat, closing(pat)), (crew.wes, proposing(crew.wes, 2, :guard, "Wet saw")))
    expect saved[0] != saved[1] and on_board(crew.wes).has(2) == saved[1]
    expect crew.wes.send(Server.report.of_hazard(2)).remedies.size == if saved[1] { 2 } else { 1 }
  })
}

test "of a closing and the other hazard's withdrawal that race, exactly one is saved" (_: sim.Seed)
    with scenarios {
  play(() => {
    (crew, pat) = site_with_twins()
    reword(crew.olga, post(crew.olga, "Dusty stairs"), hazard("Loose scaffold"))
    saved = race((pat, closing(pat, original: 3)), (crew.olga, withdrawing(crew.olga, 3)))
    expect saved[0] != saved[1] and on_board(crew.wes) == [1, if saved[0] { 3 } else { 2 }]
  })
}
