// A job's stage, and whatever is holding it up.
import locale
import time
import ../../share/job_stage { JobStage }

var today = locale.local_date(Clock.now())

// This looks as each minute begins, since a sleeping phone would miss a timer that's set for
// midnight.
task follow_the_date {
  loop {
    await sleep(1m - Duration.from_ms(Clock.now().ms().floor_mod(60_000)))
    @today = locale.local_date(Clock.now())
  }
}

pub view JobBadges(stage: JobStage, due: time.Date?, needs_someone: Bool) {
  <span class="badge {stage.tone}">{stage.label}</span>
  if stage is :to_do and due is some(last_day) and @today is some(day) and last_day < day {
    <span class="badge danger">"Overdue"</span>
  }
  if needs_someone { <span class="badge danger">"Needs someone"</span> }
}
