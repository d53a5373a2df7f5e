// What the tests share. Signing in, joining and inviting are in account.tests and people.tests, and
// `play` is in main.tests, which is where Stet's guides look for them.
//
// A helper whose name ends in -ing gives the call that the reader's page would make now, so that a
// test can send it late, or race it.
import calls { ExportCall, Seen }
import test_tabs { BrowserTab, css }
import time
import server/scenarios { TestClient }
import ../share/ladder { Step }
import ../share/risk { Risk }
import ../share/roles { Role }
import ./account { signed_in }
import ./board
import ./duplicates { ChosenOriginal }
import ./hazards
import ./jobs { JobSheet, Reading }
import ./people { invited, seen_account }
import ./records {
  Assignment, Details, Explanation, Proposal, Remark, RemedyText, Title, Verdict, Vote,
}
import ./remedies { Stance, Subject }
import ./report
import ./state { Answer }

// ## Plain values

pub fn hazard(title: Title, risk: Risk = :high) -> Details {
  Details { title, place: "Level 2", risk, description: "" }
}

// Reads votes such as "a+ b- c>", in which leader a says yes, b says no, and then c says that it
// belongs under Change the procedure.
pub fn voted(step: Step, votes: Str, number: Int = 1) -> Proposal {
  var proposal = Proposal {
    number,
    step,
    text: "An idea",
    author_id: "wes",
    proposed_at: Moment.epoch(),
  }

  for word in votes.words() {
    verdict: Verdict = match word[word.size - 1] {
      '+' => :workable
      '>' => :wrong_step(:procedure)
      else => :unworkable("No room")
    }

    proposal.votes.push(Vote { leader_id: word[..word.size - 1], verdict, cast_at: Moment.epoch() })
  }

  proposal
}

pub fn march(day: Int) -> time.Date {
  time.Date.parse("2027-03-{day.zero_pad(2)}") else panic("that's a day in March")
}

pub fn answers_for(steps: [Step]) -> List<Answer> {
  steps.map(step => Answer { step, text: "Not step {step.rung}" })
}

const every_answer = answers_for(Step.all)

// ## Calls

// Sends a call that may be refused. It must never get 500, as it would for a broken rule or a
// panic.
pub fn is_accepted<T: Owned>(client: TestClient, call: ExportCall<T>) -> Bool {
  status = client.post_call(call).status()
  expect status == 200 or 400 <= status < 500
  status == 200
}

// ## People

// Olga is the officer, Ann, Bo and Cy are the leaders, and Wes is a worker.
pub data Crew { olga: TestClient, ann: TestClient, bo: TestClient, cy: TestClient, wes: TestClient }

pub fn new_crew() -> Crew {
  Crew {
    olga: invited("Olga", :officer).0,
    ann: invited("Ann", :leader).0,
    bo: invited("Bo", :leader).0,
    cy: invited("Cy", :leader).0,
    wes: invited("Wes", :worker).0,
  }
}

pub fn set_role(login: Str, role: Role) {
  manager = signed_in("admin")
  manager.send(Server.people.set_role(seen_account(manager, login), role))
}

pub fn set_disabled(login: Str, is_disabled: Bool) {
  manager = signed_in("admin")
  manager.send(Server.people.set_disabled(seen_account(manager, login), is_disabled))
}

// ## Hazards and duplicates

pub fn post(officer: TestClient, title: Title) -> Int {
  officer.send(Server.hazards.post(hazard(title)))
}

pub fn on_board(reader: TestClient) -> List<Int> {
  reader.send(Server.board.open_hazards()).hazards.map(it => it.number)
}

pub fn is_open(reader: TestClient, number: Int) -> Bool { on_board(reader).has(number) }

fn seen_hazard(reader: TestClient, number: Int) -> Seen<Subject> {
  Seen.of(Subject { number, details: reader.send(Server.report.of_hazard(number)).details })
}

pub fn rewording(reader: TestClient, number: Int, details: Details) -> ExportCall<Details> {
  Server.hazards.reword(number, calls.Edit.of(seen_hazard(reader, number).value.details, details))
}

pub fn reword(officer: TestClient, number: Int, details: Details) {
  _ = officer.send(rewording(officer, number, details))
}

pub fn withdrawing(reader: TestClient, number: Int) -> ExportCall<()> {
  Server.hazards.withdraw(seen_hazard(reader, number), "Gone")
}

pub fn withdraw(officer: TestClient, number: Int) { officer.send(withdrawing(officer, number)) }

pub const same_saw = "Same saw, same stairwell"

pub fn closing(
  reader: TestClient,
  number: Int = 2,
  original: Int = 1,
  reason: Explanation = same_saw,
) -> ExportCall<()> {
  listed = reader.send(Server.duplicates.originals(number))
    .first_where(it => it.posting.number == original)
  chosen = ChosenOriginal { number: original, rewordings: listed?.rewordings else 0 }
  Server.duplicates.close(seen_hazard(reader, number), chosen, reason)
}

// ## Remedies, votes and adoption

pub fn proposing(reader: TestClient, number: Int, step: Step, text: RemedyText) -> ExportCall<Int> {
  details = reader.send(Server.report.of_hazard(number)).details
  Server.remedies.propose(Seen.of(Subject { number, details }), step, text)
}

pub fn add_remedy(author: TestClient, number: Int, step: Step, text: RemedyText) -> Int {
  author.send(proposing(author, number, step, text))
}

pub fn casting(leader: TestClient, number: Int, remedy: Int, verdict: Verdict) -> ExportCall<()> {
  ballots = leader.send(Server.report.of_hazard(number)).remedies[remedy - 1].ballots
  votes_cast = ballots.first_where(it => it.is_mine)?.votes_cast else 0
  Server.remedies.vote(Seen.of(Stance { hazard: number, remedy, votes_cast }), verdict)
}

pub fn cast(leader: TestClient, number: Int, remedy: Int, verdict: Verdict) {
  leader.send(casting(leader, number, remedy, verdict))
}

// Ann and Bo are a majority. These three have them decide on a remedy, on the hazard that's given.
pub fn Crew.vote(self, remedy: Int, verdict: Verdict, on: Int = 1) {
  for leader in [@ann, @bo] { cast(leader, on, remedy, verdict) }
}

pub fn Crew.approve(self, remedy: Int, on: Int = 1) { @vote(remedy, :workable, on: on) }

pub fn Crew.reject(self, remedy: Int, on: Int = 1) {
  cast(@ann, on, remedy, :unworkable("No room"))
  cast(@bo, on, remedy, :unworkable("Too heavy"))
}

pub fn adopting(
  reader: TestClient,
  number: Int,
  remedy: Int,
  answers: List<Answer> = every_answer,
  assignment: Assignment? = none,
) -> ExportCall<()> {
  choice = reader.send(Server.report.of_hazard(number)).remedies[remedy - 1].choice
  Server.hazards.adopt(Seen.of(choice), answers, "", assignment else job_for("wes"))
}

pub fn Crew.adopt(self, remedy: Int, on: Int = 1) { @olga.send(adopting(@olga, on, remedy)) }

// ## Jobs

// A job for the person who has this login, which is due on that day in March.
pub fn job_for(login: Str, day: Int = 5) -> Assignment {
  Assignment { person_id: seen_account(signed_in("admin"), login).value.id, due: march(day) }
}

pub fn sheet(reader: TestClient, number: Int = 1) -> JobSheet {
  reader.send(Server.jobs.of_hazard(number)) else panic("a remedy has been adopted")
}

// The job as the reader's page would send it now.
pub fn seen_job(reader: TestClient, number: Int = 1) -> Seen<Reading> {
  Seen.of(sheet(reader, number).reading)
}

pub fn change_job(officer: TestClient, assignment: Assignment) {
  officer.send(Server.jobs.reassign(seen_job(officer), assignment, "Plans have changed"))
}

pub fn report_in_place(person: TestClient, words: Remark = "Saw delivered") {
  person.send(Server.jobs.report(seen_job(person), words))
}

pub fn answer_not_finished(officer: TestClient) {
  officer.send(Server.jobs.not_finished(seen_job(officer), "No water supply"))
}

pub fn answer_works(officer: TestClient) {
  officer.send(Server.jobs.works(seen_job(officer), "No dust while cutting"))
}

pub const slurry = "Slurry makes the stairs slippery"

// Returns the follow-up's number.
pub fn fail_remedy(officer: TestClient, number: Int = 1, words: Remark = slurry) -> Int {
  officer.send(Server.jobs.declare_failed(seen_job(officer, number: number), words))
}

// ## Screens

// What someone reads in these elements. The tab is then closed, since an open one slows a wait.
pub fn glance(reader: TestClient, address: Str, selector: Str) -> Text {
  tab = reader.open_tab(address)
  texts = tab.texts(css(selector))
  tab.close()
  texts.join(", ")
}

pub fn question(step: Step) -> Text { "Why are you passing over “{step.title}”?" }

pub fn type_reasons(tab: BrowserTab, steps: [Step]) {
  for step in steps { tab.type(question(step), "Not step {step.rung}") }
}

pub fn type_assignment(tab: BrowserTab) {
  tab.type("Who's responsible?", "Wes (Worker)")
  tab.type("Due date", "2027-03-05")
}

// Presses one of the job's buttons, and sends its dialog.
pub fn act_by_form(tab: BrowserTab, button: Str, words: Str) {
  tab.click(button)
  tab.type(css("dialog textarea"), words)
  tab.click(css("dialog footer .primary"))
}

pub fn job_summary(tab: BrowserTab) -> List<Text> { tab.texts(css(".job .summary span")) }

// ## Sites to start from

// Signs the crew in, and has Olga post hazard 1.
pub fn crew_with_hazard() -> Crew {
  crew = new_crew()
  _ = crew.olga.send(Server.hazards.post(hazard("Dust")))
  crew
}

// Hazard 1 has one remedy, Masks, which Ann and Bo have found workable.
pub fn crew_ready_to_adopt() -> Crew {
  crew = crew_with_hazard()
  crew.approve(add_remedy(crew.wes, 1, :protection, "Masks"))
  crew
}

// Hazard 1 is ready for remedy 2 to be adopted. Returns the crew, and Pat, a second officer.
pub fn dusty_site() -> (Crew, TestClient) {
  crew = crew_with_hazard()
  precut = add_remedy(crew.wes, 1, :remove, "Precut blocks")
  crew.vote(precut, :unworkable("Six week lead time"))
  crew.approve(add_remedy(crew.wes, 1, :guard, "Wet saw"))
  crew.approve(add_remedy(crew.ann, 1, :protection, "Masks"))
  (crew, invited("Pat", :officer).0)
}

// Olga has adopted Wet saw, as a job for this person that's due on 5 March.
pub fn site_with_job(login: Str = "wes") -> (Crew, TestClient) {
  (crew, pat) = dusty_site()
  crew.olga.send(adopting(crew.olga, 1, 2, assignment: job_for(login)))
  (crew, pat)
}

// Olga has posted hazard 1, Dust, and Pat has posted hazard 2, Block dust. Each has Wes's Masks.
// Returns the crew, and Pat.
pub fn site_with_twins() -> (Crew, TestClient) {
  (crew, (pat, _)) = (crew_with_hazard(), invited("Pat", :officer))
  _ = post(pat, "Block dust")
  for number in [1, 2] { _ = add_remedy(crew.wes, number, :protection, "Masks") }
  (crew, pat)
}
