// All that the page shows about one hazard.
import server/backend { User }
import ../share/ladder { Step }
import ./records { Details, Proposal }
import ./state { State, Viewer, viewer_for }

pub data Remedy { key number: Int, step: Step, text: Text, author: Text, proposed_at: Moment }

// The remedies are in the order that they were proposed.
pub data Report {
  number: Int,
  details: Details,
  officer: Text,
  posted_at: Moment,
  remedies: List<Remedy>,
}

export query of_hazard(user: User, db: State, number: Int) -> Report {
  viewer = viewer_for(user)
  case = db.case(viewer, number)
  Report {
    number,
    details: case.hazard.details,
    officer: db.name_of(viewer, case.hazard.officer_id),
    posted_at: case.hazard.posted_at,
    remedies: case.proposals.map(proposal => remedy_for(db, viewer, proposal)),
  }
}

fn remedy_for(db: State, viewer: Viewer, proposal: Proposal) -> Remedy {
  Remedy {
    number: proposal.number,
    step: proposal.step,
    text: proposal.text,
    author: db.name_of(viewer, proposal.author_id),
    proposed_at: proposal.proposed_at,
  }
}
