// One hazard, with its ladder of remedies.
import icons { Icon }
import locale
import ../../src/history
import ../../src/jobs
import ../../src/report { Report }
import ./decision { DecisionRecord }
import ./duplicates { DuplicateNotice }
import ./hazard_forms { HazardButtons }
import ./history_panel { HistoryPanel }
import ./job_panel { JobPanel }
import ./ladder { Ladder }
import ./layout { Shell }
import ./standing { Standing }

view HazardScreen(number: Int) at "/hazards/{number}" in Shell {
  live report = await Server.report.of_hazard(number)
  live history = await Server.history.of_hazard(number)
  live job = await Server.jobs.of_hazard(number)

  <title>{@report.details.title}</title>
  <main class="flow">
    <Heading report={@report}/>
    match @report.outcome {
      :open => <Standing report={@report}/>
      :adopted(adoption) => <DecisionRecord adoption={adoption} report={@report}>
        if @job is some(job) { <JobPanel job={job}/> }
      </DecisionRecord>
      :withdrawn(explanation, officer) => <p class="alert typed">
        "{officer} withdrew this hazard: {explanation}"
      </p>
      :duplicate(duplication) => <DuplicateNotice duplication={duplication}/>
    }
    <div class="body">
      if @report.outcome is not :withdrawn(_, _) { <div><Ladder report={@report}/></div> }
      <HistoryPanel entries={@history}/>
    </div>
  </main>
}

view Heading(report: Report) {
  live details = report.details

  <div class="heading">
    <p class="row facts">
      <span class="badge {@details.risk.tone}">{@details.risk.label}</span>
      <span>"Hazard {report.number}"</span>
      <span><Icon name={icons.map_pin}/>{@details.place}</span>
    </p>
    <h1 class="typed">{@details.title}</h1>
    if not @details.description.is_blank() {
      <p class="typed description">{@details.description}</p>
    }
    if report.failed_hazard?.hazard is some(failed) {
      <p class="follows">
        "This follows up "
        <a href="/hazards/{failed}">"hazard {failed}"</a>
        ", whose remedy failed."
      </p>
    }
    for posting in report.duplicates {
      <p class="typed repeated">
        "Also posted as "
        <a href="/hazards/{posting.number}">"hazard {posting.number}"</a>
        ", “{posting.title}”, which was closed as a duplicate."
      </p>
    }
    <div class="row byline">
      <small class="muted">
        "Posted by {report.officer} · {locale.date_time(report.posted_at)}"
        if report.last_rewording is some((officer, made_at)) {
          " · Reworded by {officer} · {locale.date_time(made_at)}"
        }
      </small>
      <HazardButtons report={report}/>
      if report.outcome is :adopted(_) {
        <button class="small" on.click={Window.print()}><Icon name={icons.printer}/>"Print"</button>
      }
    </div>
  </div>
}
