import calls { Edit, Seen }
import server/access_test { Customer }
import server/request_search
import server/scenarios { TestClient, anonymous }
import server/two_worlds
import ./account { joined, signed_in }
import ./duplicates { ChosenOriginal }
import ./hazards
import ./helpers { add_remedy, adopting, cast, hazard, job_for, march, seen_job }
import ./jobs { Reading }
import ./main { play }
import ./people { invited, seen_account }
import ./records { Assignment }
import ./remedies { Subject }

// The whole crew works on the same rows, so this tests the roles. It finds each export by itself.
test "each route refuses those who may not use it" with scenarios {
  set_time_limit(5m)
  access_test.run(play, set_up_users, [:shared("/*")])
}

// The test above lets a `:shared` route send anything. This one plays a scene twice, changing only
// a secret, and fails if any route then sends an outsider something different.
test "only a manager can tell what a member's email address is" with scenarios {
  set_time_limit(5m)
  two_worlds.run(play, worlds => {
    _ = set_up_with_decision("bo")
    (admin, bo, olga) = (signed_in("admin"), signed_in("worker-bo"), signed_in("officer-bo"))
    _ = worlds.secretly_either(
      owner: admin,
      outsiders: [bo, olga, anonymous()],
      () => admin.post_call(Server.people.invite("Ann", "ann@example.com", :worker)),
      () => admin.post_call(Server.people.invite("Ann", "amy@example.com", :worker)),
    )
  })
}

test "someone who hasn't been let in learns nothing about a hazard" with scenarios {
  set_time_limit(5m)
  two_worlds.run(play, worlds => {
    ((olga, _), mal) = (invited("olga", :officer), joined("mal"))
    _ = worlds.secretly(
      owner: olga,
      outsiders: [mal, anonymous()],
      () => olga.post_call(Server.hazards.post(hazard("Silica dust"))),
    )
    try_every_act(mal)
  })
}

// `two_worlds` can't make up these arguments.
fn try_every_act(outsider: TestClient) {
  seen = Seen.of(Reading { hazard: 1, acts: 0 })
  assignment = Assignment { person_id: "wes", due: march(5) }
  _ = outsider.post_call(Server.jobs.reassign(seen, assignment, "Why not"))
  _ = outsider.post_call(Server.jobs.report(seen, "Done"))
  _ = outsider.post_call(Server.jobs.not_finished(seen, "Not done"))
  _ = outsider.post_call(Server.jobs.works(seen, "Checked"))
  _ = outsider.post_call(Server.jobs.declare_failed(seen, "No good"))
  subject = Seen.of(Subject { number: 1, details: hazard("Silica dust") })
  _ = outsider.post_call(
    Server.duplicates.close(subject, ChosenOriginal { number: 1, rewordings: 0 }, "Same dust")
  )
}

test "no request panics or breaks a rule" (seed: request_search.Seed) with scenarios {
  set_time_limit(10m)
  request_search.run(play, seed, set_up_with_decision)
}

// Each role is refused everything but what's listed, so a route that's added later is refused too.
const for_anyone = "/_calls/account/* /_calls/reset/* /_calls/session /_calls/sign_out"

const for_readers = """
  {for_anyone} /_calls/board/* /_calls/history/* /_calls/leaders/* /_calls/register/*
  /_calls/report/* /_calls/jobs/of_hazard /_calls/duplicates/originals
  """
const for_crew = "{for_readers} /_calls/remedies/propose /_calls/jobs/report"

// This is called twice, on one server.
fn set_up_users(name: Str) -> Customer {
  (manager, waiting, signed_out) = (signed_in("admin"), joined("new-{name}"), joined("old-{name}"))
  expect signed_out.post("/_calls/sign_out", "").status() == 204
  (officer, _) = invited("officer-{name}", :officer)
  (leader, _) = invited("leader-{name}", :leader)
  (worker, _) = invited("worker-{name}", :worker)
  set_up_hazards(name, officer, leader, worker)
  manager.send(Server.people.invite("Spare", "spare-{name}@example.com", :worker))
  manager.send(Server.people.withdraw(seen_account(manager, "spare-{name}")))
  Customer {
    people: [copy officer, copy leader, copy worker],
    staff: [copy manager],
    staff_only: ["/_calls/people/*"],
    refused: [
      (signed_out, "/_calls/account/me /_calls/board/*"),
      (waiting, "/_calls/* except {for_anyone}"),
      (worker, "/_calls/* except {for_crew}"),
      (leader, "/_calls/* except {for_crew} /_calls/remedies/vote"),
      (
        officer,
        "/_calls/* except {for_crew} /_calls/duplicates/* /_calls/hazards/* /_calls/jobs/*",
      ),
      (manager, "/_calls/* except {for_crew} /_calls/people/*"),
    ],
  }
}

// Leaves a hazard that has votes, one that's reworded, one that's withdrawn, and a duplicate.
fn set_up_hazards(name: Str, officer: TestClient, leader: TestClient, worker: TestClient) {
  number = officer.send(Server.hazards.post(hazard("Dust by {name}")))
  screens = add_remedy(worker, number, :guard, "Screens by {name}")
  cast(leader, number, screens, :unworkable("No room for {name}"))
  cast(leader, number, screens, :workable)
  cast(
    leader,
    number,
    add_remedy(worker, number, :procedure, "Tent by {name}"),
    :wrong_step(:guard),
  )

  details = hazard("Noise by {name}")
  draft = hazard("Hum by {name}")
  reworded = officer.send(Server.hazards.post(draft))
  _ = officer.send(Server.hazards.reword(reworded, Edit.of(draft, details)))
  withdrawn = Subject { number: officer.send(Server.hazards.post(details)), details }
  officer.send(Server.hazards.withdraw(Seen.of(withdrawn), "Posted twice"))
  again = hazard("Block dust by {name}")
  duplicate = Subject { number: officer.send(Server.hazards.post(again)), details: again }
  original = ChosenOriginal { number, rewordings: 0 }
  officer.send(Server.duplicates.close(Seen.of(duplicate), original, "Same as {name}'s"))
}

// A deputy makes up the majority, since the other set-up's leader counts too. The test of roles
// can't use this, as it has the manager add leaders between one set-up and the next.
fn set_up_with_decision(name: Str) -> Customer {
  customer = set_up_users(name)
  (officer, leader) = (signed_in("officer-{name}"), signed_in("leader-{name}"))
  (deputy, _) = invited("deputy-{name}", :leader)
  number = officer.send(Server.hazards.post(hazard("Edge by {name}")))
  rails = add_remedy(leader, number, :guard, "Rails by {name}")
  cast(leader, number, rails, :workable)
  cast(deputy, number, rails, :workable)
  officer.send(adopting(officer, number, rails, assignment: job_for("leader-{name}")))
  see_job_through(name, number)
  manager = signed_in("admin")
  manager.send(Server.people.set_role(seen_account(manager, "deputy-{name}"), :worker))
  customer
}

// Takes a job through every stage, and leaves its follow-up open.
fn see_job_through(name: Str, number: Int) {
  (officer, worker) = (signed_in("officer-{name}"), signed_in("worker-{name}"))
  to_worker = job_for("worker-{name}")
  officer.send(Server.jobs.reassign(seen_job(officer, number: number), to_worker, "Not {name}"))
  worker.send(Server.jobs.report(seen_job(worker, number: number), "Begun by {name}"))
  officer.send(Server.jobs.not_finished(seen_job(officer, number: number), "Loose, says {name}"))
  worker.send(Server.jobs.report(seen_job(worker, number: number), "Done by {name}"))
  officer.send(Server.jobs.works(seen_job(officer, number: number), "Checked by {name}"))
  _ = officer.send(Server.jobs.declare_failed(seen_job(officer, number: number), "Bent by {name}"))
}
