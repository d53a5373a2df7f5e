// The hazards that have been closed.
import fields
import server/backend { User }
import ../share/job_stage { JobStage }
import ../share/ladder { Step }
import ./records { Hazard }
import ./state { State, Viewer, viewer_for }

// A withdrawn hazard has no step or stage, and its `outcome` is the officer's explanation. A
// duplicate has neither too, and its `outcome` names the other hazard.
pub data ClosedHazard {
  number: Int,
  title: Text,
  place: Text,
  step: Step?,
  outcome: Text,
  stage: JobStage?,
  is_withdrawn: Bool,
  closed_at: Moment,
}

pub ClosedHazard is fields.Fields

export query closed_hazards(user: User, db: State) -> List<ClosedHazard> {
  viewer = viewer_for(user)
  db.all_hazards(viewer).filter_map(((number, hazard)) => summarize(db, viewer, number, hazard))
}

fn summarize(db: State, viewer: Viewer, number: Int, hazard: Hazard) -> ClosedHazard? {
  (step, outcome): (Step?, Text) = match hazard.outcome {
    :open => return none
    :adopted(decision) => {
      remedy = db.adopted_remedy(viewer, number, decision)
      (remedy.step, remedy.text)
    }
    :withdrawn(withdrawal) => (none, withdrawal.explanation)
    :duplicate(duplication) => (none, "Duplicate of hazard {duplication.original}")
  }

  details = hazard.details
  ClosedHazard {
    number,
    title: details.title,
    place: details.place,
    step,
    outcome,
    stage: db.job(viewer, number).map(job => job.stage()),
    is_withdrawn: hazard.outcome is :withdrawn(_),
    closed_at: hazard.closed_at() else panic("it isn't open"),
  }
}
