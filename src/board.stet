// The list of the site's hazards.
import server/backend { User }
import ./records { Details }
import ./state { State, viewer_for }

pub data OpenHazard { key number: Int, details: Details, posted_at: Moment }
pub data Board { hazards: List<OpenHazard>, may_post: Bool }

// The worst risks come first, and among those the ones that have waited longest.
export query open_hazards(user: User, db: State) -> Board {
  viewer = viewer_for(user)
  hazards = db.all_hazards(viewer).filter(row => row.1.outcome is :open).map(((number, hazard)) => {
    OpenHazard { number, details: hazard.details, posted_at: hazard.posted_at }
  })

  Board {
    hazards: hazards.sorted_by(hazard => Int(hazard.details.risk)),
    may_post: viewer.may(:post),
  }
}
