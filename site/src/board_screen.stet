// The first screen, which lists the hazards that still need a remedy, and the jobs under way.
import icons { Icon }
import widgets/relative_time { RelativeTime }
import ../../share/ladder { Step }
import ../../src/board { Errand, JobErrand, OpenHazard, OpenJob, StepState }
import ../../src/records { Details }
import ./assignment { describe_duty }
import ./job_badges { JobBadges }
import ./layout { Shell }
import ./people_screen { ManagerReminders }
import ./standing { awaited }
import ./tally { Tally }

view BoardScreen() at "/" in Shell {
  live board = await Server.board.open_hazards()
  live mine = @board.hazards.filter(hazard => hazard.errand is not none)
  live others = @board.hazards.filter(hazard => hazard.errand is none)
  live my_jobs = @board.jobs.filter(job => job.errand is not none)
  live other_jobs = @board.jobs.filter(job => job.errand is none)

  <title>"Open hazards"</title>
  <main class="flow">
    <header>
      <hgroup>
        <h1>"Open hazards"</h1>
        <p>"Rule out the stronger remedies before settling for a weaker one."</p>
      </hgroup>
      if @board.may_post {
        <a class="button primary" href="/hazards/new"><Icon name={icons.plus}/>"Post a hazard"</a>
      }
    </header>
    if @board.may_manage { <ManagerReminders/> }
    if @board.hazards.is_empty() and @board.jobs.is_empty() {
      <div class="empty">
        <Icon name={icons.shield_check}/><p>"No hazard is waiting for a remedy."</p>
      </div>
    } else if @board.hazards.is_empty() {
      <p class="muted">"No hazard is waiting for a remedy."</p>
    }
    if not @mine.is_empty() or not @my_jobs.is_empty() {
      <h2>"Waiting for you"</h2>
      <ul class="hazards mine">
        for job in @my_jobs { <JobCard job={job}/> }
        for hazard in @mine { <HazardCard hazard={hazard}/> }
      </ul>
      if not @others.is_empty() { <h2>"Also open"</h2> }
    }
    <ul class="hazards others">
      for hazard in @others { <HazardCard hazard={hazard}/> }
    </ul>
    if not @other_jobs.is_empty() {
      <h2>"Jobs under way"</h2>
      <ul class="hazards jobs">
        for job in @other_jobs { <JobCard job={job}/> }
      </ul>
    }
  </main>
}

// `errand` says what the hazard, or its job, needs from the reader.
view CardHeading(number: Int, details: Details, errand: Str?, posted_at: Moment? = none) {
  <div class="subject">
    <h3 class="typed"><a href="/hazards/{number}">{details.title}</a></h3>
    <p class="row facts">
      <span class="badge {details.risk.tone}">{details.risk.label}</span>
      <span><Icon name={icons.map_pin}/>{details.place}</span>
      if posted_at is some(at) {
        <span>"Hazard {number} ·" <RelativeTime at={at} is_past={true}/></span>
      } else {
        <span>"Hazard {number}"</span>
      }
    </p>
    if errand is some(words) {
      <p class="errand">{words} <Icon name={icons.arrow_right}/></p>
    }
  </div>
}

view JobCard(job: OpenJob) {
  <li class="card job">
    <CardHeading
      number={job.number}
      details={job.details}
      errand={job.errand.map(describe_job_errand)}
    />
    <div class="progress">
      <div class="front">
        <p class="step-name step-{job.step.name}">"Adopted · {job.step.title}"</p>
        <p class="typed words">{job.remedy}</p>
        if not job.instructions.is_blank() { <p class="typed muted">{job.instructions}</p> }
        <p class="row summary">
          <JobBadges stage={job.stage} due={job.duty.due} needs_someone={job.needs_someone}/>
          <span>{describe_duty(job.duty)}</span>
        </p>
      </div>
    </div>
  </li>
}

table describe_job_errand(errand: JobErrand) -> Str {
  :report       => "Do it, and report it in place"
  :check        => "Check that it works"
  :find_someone => "Name someone to do it"
}

view HazardCard(hazard: OpenHazard) {
  <li class="card">
    <CardHeading
      number={hazard.number}
      details={hazard.details}
      errand={hazard.errand.map(describe_errand)}
      posted_at={hazard.posted_at}
    />
    <div class="progress">
      <SmallLadder steps={hazard.steps} front={hazard.front_runner?.step}/>
      <Progress hazard={hazard}/>
    </div>
  </li>
}

fn describe_errand(errand: Errand) -> Text {
  match errand {
    :vote(count) => "Vote on {count.with_noun("remedy", "remedies")}"
    :adopt => "Review and adopt"
  }
}

view Progress(hazard: OpenHazard) {
  <div class="front">
    if hazard.front_runner is some(remedy) {
      <p class="step-name step-{remedy.step.name}">"Strongest standing · {remedy.step.title}"</p>
      <p class="typed words">{remedy.text}</p>
      <Tally remedy={remedy}/>
      <p class="muted">{awaited(remedy)}</p>
    } else if hazard.steps.all(((_, state)) => state is :empty) {
      <p class="muted">"No remedies yet. Propose the first."</p>
    } else {
      <p class="muted">"Every remedy so far has been rejected. Propose another."</p>
    }
  </div>
}

view SmallLadder(steps: [(Step, StepState)], front: Step?) {
  <div class="small-ladder">
    for (step, state) in steps key step {
      <span
        class="step-{step.name} is-{state.name}"
        class.is-front={front == step}
        role="img"
        aria-label="{step.title}: {state.name}"
      >
        if state is :rejected { <Icon name={icons.x}/> } else { {step.rung} }
      </span>
    }
  </div>
}
