// Seeing an adopted remedy through until it works.
import time
import server/backend { User }
import ../share/roles { Role }
import ./people
import ./records { Assignment }
import ./state { database, State, Viewer, overseer_for }

pub data Candidate { key id: Text, name: Text, role: Role }

// Who can be given a job, in the order of their names.
export query candidates(user: User) -> List<Candidate> {
  viewer = overseer_for(user)
  people.available(viewer)
    .map(((id, role)) => Candidate { id, name: database.state().name_of(viewer, id), role })
    .sorted_by(it => it.name.lower_ascii())
}

// An assignment, with the person's name.
pub data Duty { person_id: Text, name: Text, due: time.Date }

pub fn duty_of(db: State, viewer: Viewer, assignment: Assignment) -> Duty {
  Assignment { person_id, due } = assignment
  Duty { person_id, name: db.name_of(viewer, person_id), due }
}
