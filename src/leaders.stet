// Who has a vote, and how that has changed.
import server/backend { User }
import ../share/roles
import ./records { LeaderChange }
import ./state { State, Viewer, viewer_for }
import ./voting

pub data Leader { key id: Text, name: Text, since: Moment }
pub data Appointment { name: Text, is_leader: Bool, manager: Text, made_at: Moment }

// The leaders are in the order of their names, and the newest change comes first.
pub data Roster { leaders: List<Leader>, majority: Int, changes: List<Appointment> }

export query roster(user: User, db: State) -> Roster {
  claim succeeds == (roles.with_rank(user.role) != :waiting)
  claim if succeeds { result.majority == db.saved_leaders().size / 2 + 1 }

  // The crew is shown the same list that a majority is counted in, and all of its changes.
  claim if succeeds {
    every id: Text { db.has_leader(id) == result.leaders.any(it => it.id == id) }
  }

  claim if succeeds {
    every number: Int {
      if db.saved_leader_change(number) is some(change) {
        any shown in result.changes { shows_change(shown, change, db) }
      }
    }
  }

  viewer = viewer_for(user)
  leaders = db.current_leaders(viewer)
    .map(((id, since)) => Leader { id, name: db.name_of(viewer, id), since })
  changes = db.all_leader_changes(viewer).map(change => appointment_of(db, viewer, change))
  Roster {
    leaders: leaders.sorted_by(leader => leader.name.lower_ascii()),
    majority: voting.majority_of(leaders.size),
    changes: changes.reversed(),
  }
}

pub fn appointment_of(db: State, viewer: Viewer, change: LeaderChange) -> Appointment {
  Appointment {
    name: db.name_of(viewer, change.person_id),
    is_leader: change.is_leader,
    manager: db.name_of(viewer, change.manager_id),
    made_at: change.made_at,
  }
}

pub spec fn shows_change(shown: Appointment, change: LeaderChange, db: State) -> Bool {
  shown.name == db.saved_name(change.person_id)
    and shown.is_leader == change.is_leader
    and shown.manager == db.saved_name(change.manager_id)
    and shown.made_at == change.made_at
}
