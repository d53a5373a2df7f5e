// Every decision that the site has made, to search and sort.
import locale
import extra/data_table { DataTable, FilterOption }
import ../../share/job_stage { JobStage }
import ../../share/ladder { Step }
import ../../src/register { ClosedHazard }
import ./layout { Shell }

view RegisterScreen() at "/decisions" in Shell {
  live closed = await Server.register.closed_hazards()
  live steps = Step.all.map(step => FilterOption { value: step.name, label: step.title })
  live stages = JobStage.all.map(stage => FilterOption { value: stage.name, label: stage.label })
  live columns = [
    data_table.column("title", "Hazard", cell_class: "wrap", also_shows: ["place"]),
    data_table.column("outcome", "Remedy", sortable: false, cell_class: "wrap"),
    data_table.column("step", "Step", options: @steps),
    data_table.column("stage", "Job", options: @stages),
    data_table.column("closed_at", "Decided"),
  ]
  live table =
    data_table.table(@closed, hazard => "{hazard.number}", @columns, default_sort: "-closed_at")

  <title>"Decisions"</title>
  <main class="flow">
    <hgroup>
      <h1>"Decisions"</h1>
      <p>"Open one to see why the stronger remedies were passed over."</p>
    </hgroup>
    <dl class="by-step" aria-label="Remedies adopted on each step">
      for step in Step.all {
        <div class="step-{step.name}">
          <dt>{step.title}</dt>
          <dd>{@closed.count(hazard => hazard.step == step)}</dd>
        </div>
      }
    </dl>
    <DataTable
      table={@table}
      label="Decisions"
      empty="No remedy has been adopted yet."
      cell={Cell}
    />
  </main>
}

view Cell(hazard: ClosedHazard, field: Text) {
  match field {
    "title" => <div class="typed">
      <a class="row-link" href="/hazards/{hazard.number}">{hazard.title}</a>
      <small>"Hazard {hazard.number} · {hazard.place}"</small>
    </div>
    "outcome" => <span class="typed outcome" class.muted={hazard.step is none}>
      {hazard.outcome}
    </span>
    "step" => if hazard.step is some(step) {
      <span class="step-name step-{step.name}">"{step.rung}. {step.title}"</span>
    } else if hazard.is_withdrawn {
      <span class="badge">"Withdrawn"</span>
    }
    "stage" => if hazard.stage is some(stage) {
      <span class="badge {stage.tone}">{stage.label}</span>
    }
    else => "{locale.moment_date(hazard.closed_at)}"
  }
}
