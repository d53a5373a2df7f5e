// Compares the server with a plain model of one job. The model is written from NOTES.md, and
// shares none of the server's rules.
import calls { Seen }
import sim
import tasks
import server/scenarios { TestClient, kill, move_clock, start }
import ../share/job_stage { JobStage }
import ../share/roles { Role }
import ./account { signed_in }
import ./board
import ./helpers {
  is_accepted, job_for, march, report_in_place, seen_job, set_disabled, set_role, sheet,
  site_with_job,
}
import ./jobs { Reading }
import ./main { play }

type Member = olga | pat | wes

type Attempt = report | not_finished | works | give_to(Member, is_later: Bool) | declare_failed

type Turn =
  | act(Member, Attempt)
  | advance  // The person responsible reports, or else Pat answers Works.
  | give(Member, Role)
  | toggle_disabled(Member)
  | set_clock_back

// This starts as `site_with_job` leaves the site.
type Model {
  roles: [Role; 3] = [:officer, :officer, :worker],
  disabled: [Bool; 3] = [false; 3],
  stage: JobStage = :to_do,
  person: Member = :wes,
  day: Int = 5,
  reporter: Member? = none,
  authors: List<Text> = [],
}

fn Model.is_here(self, member: Member) -> Bool {
  @roles[Int(member)] is not :waiting and not @disabled[Int(member)]
}

fn day_for(is_later: Bool) -> Int {
  if is_later { 12 } else { 5 }
}

// Returns whether the server should accept it.
fn Model.apply(edit self, actor: Member, attempt: Attempt) -> Bool {
  if not @is_here(actor) { return false }
  is_officer = @roles[Int(actor)] is :officer
  match (attempt, @stage) {
    (:report, :to_do) if actor == @person => (@stage, @reporter) = (:to_check, actor)
    (:not_finished, :to_check) if is_officer => @stage = :to_do
    (:works, :to_check) if is_officer and @reporter != actor => @stage = :working
    (:give_to(person, is_later), :to_do) if is_officer => {
      is_allowed = if person == @person { day_for(is_later) != @day } else { @is_here(person) }
      if not is_allowed { return false }
      (@person, @day) = (person, day_for(is_later))
    }
    (:declare_failed, :to_do | :to_check | :working) if is_officer => @stage = :failed
    else => return false
  }

  @authors.push(actor.name)
  true
}

fn Model.waits_for(self, member: Member) -> Bool {
  is_officer = @roles[Int(member)] is :officer
  match @stage {
    :to_do => if @is_here(@person) { member == @person } else { is_officer }
    :to_check => is_officer and @reporter != member
    else => false
  }
}

// Returns whether the server accepted it.
fn send(client: TestClient, seen: Seen<Reading>, attempt: Attempt) -> Bool {
  match attempt {
    :report => is_accepted(client, Server.jobs.report(seen, "Done"))
    :not_finished => is_accepted(client, Server.jobs.not_finished(seen, "Not done"))
    :works => is_accepted(client, Server.jobs.works(seen, "Checked"))
    :give_to(person, is_later) => {
      assignment = job_for(person.name, day: day_for(is_later))
      is_accepted(client, Server.jobs.reassign(seen, assignment, "New plan"))
    }
    :declare_failed => is_accepted(client, Server.jobs.declare_failed(seen, "No good"))
  }
}

// `sessions` has the latest of each member, and `reader` is someone whom no turn affects.
fn expect_same(model: Model, sessions: [TestClient], reader: TestClient) {
  job = sheet(reader)
  expect job.stage == model.stage and job.notes.map(it => it.person.lower_ascii()) == model.authors
  expect job.duty is some(duty)
    and (duty.name.lower_ascii(), duty.due) == (Text(model.person.name), march(model.day))
  expect job.needs_someone == (model.stage is :to_do and not model.is_here(model.person))
  for member in Member.all.filter(it => model.is_here(it)) {
    shown = sessions[Int(member)].send(Server.board.open_hazards())
    expect shown.hazards.size == if model.stage is :failed { 1 } else { 0 }
    expect shown.jobs.size == if model.stage is :to_do | :to_check { 1 } else { 0 }
    expect shown.jobs.any(it => it.errand is not none) == model.waits_for(member)
  }
}

type Turns = List<Turn> where it.size <= 14

test "a job agrees with a plain model, before and after a crash" (turns: Turns) with scenarios {
  play(() => {
    (crew, pat) = site_with_job()
    var model = Model {}, sessions = [crew.olga, pat, crew.wes]
    for turn in turns {
      (actor, attempt): (Member, Attempt?) = match turn {
        :act(member, tried) => (member, tried)
        :advance => if model.stage is :to_do { (model.person, :report) } else { (:pat, :works) }
        :give(member, role) => {
          set_role(member.name, role)
          model.roles[Int(member)] = role
          (member, none)
        }
        :toggle_disabled(member) => {
          model.disabled[Int(member)] = not model.disabled[Int(member)]
          set_disabled(member.name, model.disabled[Int(member)])
          (member, none)
        }
        :set_clock_back => {
          move_clock(-2m)
          (:wes, none)
        }
      }

      // Someone who is disabled can only try the session that they had.
      if not model.disabled[Int(actor)] { sessions[Int(actor)] = signed_in(actor.name) }
      if attempt is some(tried) {
        expect send(sessions[Int(actor)], seen_job(crew.cy), tried) == model.apply(actor, tried)
      }

      expect_same(model, sessions, crew.cy)
    }

    kill()
    start([])
    expect_same(model, sessions, crew.cy)
  })
}

test "of several people who act on one reading of a job, exactly one is saved" (_: sim.Seed)
    with scenarios {
  play(() => {
    (crew, pat) = site_with_job()
    var model = Model {}
    sessions = [crew.olga, pat, crew.wes]
    is_reported = each(true, false)
    attempts: [Attempt] = if is_reported {
      report_in_place(crew.wes)
      _ = model.apply(:wes, :report)
      [:not_finished, :works, :report]
    } else {
      [:give_to(:pat, true), :declare_failed, :report]
    }

    seen = seen_job(pat)
    saved = simulate(only: [], () => tasks.map_index(3, i => send(sessions[i], seen, attempts[i])))
    expect saved.count(it => it) == 1
    winner = saved.find(true) else panic("one was saved")
    expect model.apply(Member.all[winner], attempts[winner])
    expect_same(model, sessions, crew.cy)
  })
}

test "a job whose person is disabled as it's given is refused, or else needs someone" (_: sim.Seed)
    with scenarios {
  play(() => {
    (crew, pat) = site_with_job(login: "olga")
    seen = seen_job(pat)
    saved = simulate(only: [], () => tasks.map_index(2, i => {
      if i == 0 { return send(pat, seen, :give_to(:wes, false)) }
      set_disabled("wes", true)
      true
    }))

    expect sheet(crew.cy).needs_someone == saved[0]
  })
}
