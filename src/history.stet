// Everything that has happened to a hazard, including the votes that no longer count.
import server/backend { User }
import ../share/roles
import ./jobs { Duty, JobDeed, duty_of }
import ./records { Details, Proposal, Verdict }
import ./state { Case, State, Viewer, is_counted, viewer_for }

// Two remedies may read alike, so an entry names one by its number too.
pub data Mention { number: Int, text: Text }

fn mention_of(proposal: Proposal) -> Mention {
  Mention { number: proposal.number, text: proposal.text }
}

pub type Deed =
  | posted
  | reworded(earlier: Details)
  | proposed(remedy: Mention)
  | voted(remedy: Mention, verdict: Verdict)
  | changed_leader(name: Text, is_leader: Bool)
  | adopted(remedy: Mention, duty: Duty?)
  | withdrew
  | closed_as_duplicate(original: Int, explanation: Text)
  | acted(deed: JobDeed, words: Text)

pub data Entry { person: Text, deed: Deed, done_at: Moment }

// The oldest comes first.
export query of_hazard(user: User, db: State, number: Int) -> List<Entry> {
  claim succeeds == (roles.with_rank(user.role) != :waiting and db.saved_hazard(number) is not none)

  // No vote is left out, even one that was changed later, or whose leader has gone.
  claim if succeeds {
    every key: Int {
      if db.saved_proposal(number, key) is some(proposal) { has_every_vote(result, db, proposal) }
    }
  }

  // Nor is anything that the hazard once said.
  claim if succeeds { has_every_rewording(result, db, number) }

  // It has the changes of leader that were saved while it was open, and no others.
  claim if succeeds { has_just_its_changes(result, db, number) }

  claim if succeeds { has_every_act(result, db, number) }
  claim if succeeds { has_its_duplication(result, db, number) }

  viewer = viewer_for(user)
  case = db.case(viewer, number)
  hazard = case.hazard
  var entries = List<Entry>()
  entries.push(Entry {
    person: db.name_of(viewer, hazard.officer_id),
    deed: :posted,
    done_at: hazard.posted_at,
  })

  entries.append(rewordings(db, viewer, number))
  entries.append(leader_changes(db, viewer, case))
  for done, proposal in case.proposals {
    invariant every earlier in case.proposals[..done] { has_every_vote(entries, db, earlier) }
    invariant has_every_rewording(entries, db, number) and has_just_its_changes(entries, db, number)

    entries.append(proposal_and_votes(db, viewer, proposal))
  }

  if closing(db, viewer, case) is some(entry) { entries.push(entry) }
  entries.append(job_acts(db, viewer, number))
  entries.sorted_by(entry => entry.done_at)
}

fn closing(db: State, viewer: Viewer, case: Case) -> Entry? {
  (officer_id, deed) = match case.hazard.outcome {
    :open => return none
    :adopted(decision) => {
      duty = decision.assignment.map(it => duty_of(db, viewer, it))
      (decision.officer_id, Deed.adopted(mention_of(case.proposal(decision.remedy)), duty))
    }
    :withdrawn(withdrawal) => (withdrawal.officer_id, Deed.withdrew)
    :duplicate(it) => (it.officer_id, Deed.closed_as_duplicate(it.original, it.explanation))
  }

  done_at = case.hazard.closed_at() else panic("it isn't open")
  Entry { person: db.name_of(viewer, officer_id), deed, done_at }
}

fn job_acts(db: State, viewer: Viewer, number: Int) -> List<Entry> {
  claim has_every_act(result, db, number)
  claim every entry in result { entry.deed is not :changed_leader(_, _) }

  job = db.job(viewer, number) else return []
  jobs.notes_of(db, viewer, job).map(note => Entry {
    person: note.person,
    deed: :acted(note.deed, note.words),
    done_at: note.made_at,
  })
}

fn rewordings(db: State, viewer: Viewer, number: Int) -> List<Entry> {
  claim has_every_rewording(result, db, number)

  db.rewordings_of(viewer, number).map(rewording => Entry {
    person: db.name_of(viewer, rewording.officer_id),
    deed: :reworded(rewording.earlier),
    done_at: rewording.made_at,
  })
}

fn proposal_and_votes(db: State, viewer: Viewer, proposal: Proposal) -> List<Entry> {
  claim has_every_vote(result, db, proposal)
  claim every entry in result { entry.deed is not :changed_leader(_, _) }

  var entries = List<Entry>()
  author = db.name_of(viewer, proposal.author_id)
  entries.push(Entry {
    person: author,
    deed: :proposed(mention_of(proposal)),
    done_at: proposal.proposed_at,
  })

  for vote in proposal.votes {
    deed = Deed.voted(mention_of(proposal), vote.verdict)
    entries.push(Entry { person: db.name_of(viewer, vote.leader_id), deed, done_at: vote.cast_at })
  }

  entries
}

fn leader_changes(db: State, viewer: Viewer, case: Case) -> List<Entry> {
  db.leader_changes_during(viewer, case.hazard).map(change => Entry {
    person: db.name_of(viewer, change.manager_id),
    deed: :changed_leader(db.name_of(viewer, change.person_id), change.is_leader),
    done_at: change.made_at,
  })
}

spec fn has_every_vote(entries: [Entry], db: State, proposal: Proposal) -> Bool {
  every vote in proposal.votes {
    any entry in entries {
      entry.person == db.saved_name(vote.leader_id)
        and entry.done_at == vote.cast_at
        and entry.deed is :voted(remedy, verdict)
        and remedy.number == proposal.number
        and remedy.text == proposal.text
        and verdict == vote.verdict
    }
  }
}

spec fn has_every_act(entries: [Entry], db: State, number: Int) -> Bool {
  job = db.saved_job(number) else return true
  every saved in job.entries {
    any entry in entries {
      entry.person == db.saved_name(saved.author_id)
        and entry.done_at == saved.made_at
        and entry.deed is :acted(deed, words)
        and jobs.shows_act(deed, saved.act, db)
        and words == saved.words
    }
  }
}

spec fn has_its_duplication(entries: [Entry], db: State, number: Int) -> Bool {
  if db.saved_hazard(number)?.outcome is not some(:duplicate(saved)) { return true }
  any entry in entries {
    entry.person == db.saved_name(saved.officer_id)
      and entry.done_at == saved.made_at
      and entry.deed is :closed_as_duplicate(original, explanation)
      and original == saved.original
      and explanation == saved.explanation
  }
}

spec fn has_every_rewording(entries: [Entry], db: State, number: Int) -> Bool {
  every key: Int {
    if db.saved_rewording(number, key) is some(rewording) {
      any entry in entries {
        entry.person == db.saved_name(rewording.officer_id)
          and entry.done_at == rewording.made_at
          and entry.deed is :reworded(earlier)
          and earlier == rewording.earlier
      }
    }
  }
}

spec fn has_just_its_changes(entries: [Entry], db: State, number: Int) -> Bool {
  hazard = db.saved_hazard(number) else return false
  if not is_counted(hazard) { return true }

  changes = db.saved_changes_during(hazard)
  entries.count(entry => entry.deed is :changed_leader(_, _)) == changes.size
    and every change in changes {
      any entry in entries {
        entry.person == db.saved_name(change.manager_id)
          and entry.done_at == change.made_at
          and entry.deed is :changed_leader(name, is_leader)
          and name == db.saved_name(change.person_id)
          and is_leader == change.is_leader
      }
    }
}
