// What the scenes share.
import calls { ExportCall, Seen }
import test_tabs { BrowserTab }
import time
import server/scenarios { TestClient }
import ../share/ladder { Step }
import ./account { signed_in }
import ./board
import ./hazards { hazard }
import ./people { invited, seen_account }
import ./records { Assignment, RemedyText, Verdict }
import ./remedies { Stance, Subject }
import ./report
import ./state { Answer }

// Olga is the officer, Ann, Bo and Cy are the leaders, and Wes is a worker.
pub data Crew { olga: TestClient, ann: TestClient, bo: TestClient, cy: TestClient, wes: TestClient }

pub fn new_crew() -> Crew {
  Crew {
    olga: invited("Olga", :officer).0,
    ann: invited("Ann", :leader).0,
    bo: invited("Bo", :leader).0,
    cy: invited("Cy", :leader).0,
    wes: invited("Wes", :worker).0,
  }
}

// Signs the crew in, and has Olga post hazard 1.
pub fn crew_with_hazard() -> Crew {
  crew = new_crew()
  _ = crew.olga.send(Server.hazards.post(hazard("Dust")))
  crew
}

// The call that the reader's page would make now.
pub fn proposing(reader: TestClient, number: Int, step: Step, text: RemedyText) -> ExportCall<Int> {
  details = reader.send(Server.report.of_hazard(number)).details
  Server.remedies.propose(Seen.of(Subject { number, details }), step, text)
}

pub fn add_remedy(author: TestClient, number: Int, step: Step, text: RemedyText) -> Int {
  author.send(proposing(author, number, step, text))
}

pub fn casting(leader: TestClient, number: Int, remedy: Int, verdict: Verdict) -> ExportCall<()> {
  ballots = leader.send(Server.report.of_hazard(number)).remedies[remedy - 1].ballots
  votes_cast = ballots.first_where(it => it.is_mine)?.votes_cast else 0
  Server.remedies.vote(Seen.of(Stance { hazard: number, remedy, votes_cast }), verdict)
}

pub fn cast(leader: TestClient, number: Int, remedy: Int, verdict: Verdict) {
  leader.send(casting(leader, number, remedy, verdict))
}

// Ann and Bo are a majority. These two have them decide on one of hazard 1's remedies.
pub fn Crew.approve(self, remedy: Int) {
  cast(@ann, 1, remedy, :workable)
  cast(@bo, 1, remedy, :workable)
}

pub fn Crew.reject(self, remedy: Int) {
  cast(@ann, 1, remedy, :unworkable("No room"))
  cast(@bo, 1, remedy, :unworkable("Too heavy"))
}

// Hazard 1 has one remedy, Masks, which Ann and Bo have found workable.
pub fn crew_ready_to_adopt() -> Crew {
  crew = crew_with_hazard()
  crew.approve(add_remedy(crew.wes, 1, :protection, "Masks"))
  crew
}

pub fn answers_for(steps: [Step]) -> List<Answer> {
  steps.map(step => Answer { step, text: "Not step {step.rung}" })
}

const every_answer = answers_for(Step.all)

pub fn march(day: Int) -> time.Date {
  time.Date.parse("2027-03-{day.zero_pad(2)}") else panic("that's a day in March")
}

// A job for the person who has this login, which is due on that day in March.
pub fn job_for(login: Str, day: Int = 5) -> Assignment {
  Assignment { person_id: seen_account(signed_in("admin"), login).value.id, due: march(day) }
}

pub fn type_assignment(tab: BrowserTab) {
  tab.type("Who's responsible?", "Wes (Worker)")
  tab.type("Due date", "2027-03-05")
}

pub fn adopting(
  reader: TestClient,
  number: Int,
  remedy: Int,
  answers: List<Answer> = every_answer,
  assignment: Assignment? = none,
) -> ExportCall<()> {
  choice = reader.send(Server.report.of_hazard(number)).remedies[remedy - 1].choice
  Server.hazards.adopt(Seen.of(choice), answers, "", assignment else job_for("wes"))
}

pub fn Crew.adopt(self, remedy: Int) { @olga.send(adopting(@olga, 1, remedy)) }

pub fn is_open(reader: TestClient, number: Int) -> Bool {
  reader.send(Server.board.open_hazards()).hazards.any(it => it.number == number)
}
