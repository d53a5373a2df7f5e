// Closing a hazard that was posted twice. The hazard that a duplicate repeats is its original.
import calls { Seen }
import json { Json }
import server/backend { Tx, User }
import ../share/roles
import ../share/wording { is_legible }
import ./records { Explanation, Hazard }
import ./remedies { Subject }
import ./state { State, Viewer, is_on_crew, viewer_for }
import ./voting

// A hazard, as another one names it.
pub data Posting { key number: Int, title: Text, place: Text }

pub fn posting_of(number: Int, hazard: Hazard) -> Posting {
  Posting { number, title: hazard.details.title, place: hazard.details.place }
}

// The officer's choice, and how often that hazard had been reworded when they made it.
pub data ChosenOriginal { number: Int, rewordings: Int }

pub ChosenOriginal is Json

// A hazard that the officer may choose, and how often it has been reworded so far.
pub data PossibleOriginal { posting: Posting, rewordings: Int }

// The hazards that this one can be a duplicate of, newest first.
export query originals(user: User, db: State, number: Int) -> List<PossibleOriginal> {
  claim succeeds == (roles.with_rank(user.role) != :waiting)
  claim if succeeds {
    every other: Int {
      result.any(it => it.posting.number == other) == (other != number and db.stands(other))
    }
  }

  claim if succeeds {
    every possible in result {
      db.saved_hazard(possible.posting.number)?.details is some(details)
        and possible.posting.title == details.title
        and possible.posting.place == details.place
        and possible.rewordings == db.rewording_count(possible.posting.number)
    }
  }

  viewer = viewer_for(user)
  others = db.all_hazards(viewer).filter(it => it.0 != number and db.can_be_original(viewer, it.0))
  oldest_first = others.map(it => PossibleOriginal {
    posting: posting_of(it.0, it.1),
    rewordings: db.times_reworded(viewer, it.0),
  })

  oldest_first.reversed()
}

export mutation close(
  user: User,
  edit db: State,
  edit tx: Tx,
  seen: Seen<Subject>,
  chosen: ChosenOriginal,
  explanation: Explanation,
) {
  // An officer can close a hazard as it's now worded just when they give a reason, the other one
  // stands and is worded as when they chose it, and no stronger remedy would be lost.
  spec subject = seen.value
  spec original = chosen.number
  claim if is_on_crew(user, tx) {
    succeeds
      == (roles.with_rank(user.role) is :officer
        and (old db).has_open_hazard(subject.number)
        and (old db).saved_hazard(subject.number)?.details == subject.details
        and is_legible(explanation)
        and original != subject.number
        and (old db).stands(original)
        and (old db).rewording_count(original) == chosen.rewordings
        and (old db).is_covered_by(subject.number, original))
  }

  claim if succeeds {
    db.saved_hazard(subject.number)?.outcome is some(:duplicate(made))
      and made.original == original
      and made.explanation == explanation
      and made.leaders == (old db).saved_leaders()
  }

  claim db.saved_leaders() == (old db).saved_leaders()

  // No vote goes to the other hazard, and its decision and job stay as they were.
  claim every hazard: Int {
    (hazard == subject.number or db.saved_hazard(hazard) == (old db).saved_hazard(hazard))
      and db.saved_job(hazard) == (old db).saved_job(hazard)
      and every key: Int {
        db.saved_proposal(hazard, key) == (old db).saved_proposal(hazard, key)
      }
  }

  // A safer idea that no leader has said a word against never drops out of the running. Whichever
  // weaker remedy is proposed or adopted for the other hazard, the idea is there beside it.
  claim if succeeds {
    every key: Int { is_still_heard(db, subject.number, key, original) }
  }

  // Nor does a no on the other hazard overrule what most of the leaders back on this one.
  claim if succeeds and (old db).is_valid() {
    every key: Int { still_blocks(db, subject.number, key, original) }
  }

  number = seen.value.number
  seen.check_unchanged(remedies.subject_of(db, user, number))
  check_not_reworded(db, viewer_for(user), chosen)
  db.close_as_duplicate(tx, number, chosen.number, explanation)
}

// If it can't be named at all any more, the closing itself says why.
fn check_not_reworded(db: State, viewer: Viewer, chosen: ChosenOriginal) {
  if db.can_be_original(viewer, chosen.number)
      and db.times_reworded(viewer, chosen.number) != chosen.rewordings {
    fail calls.invalid(
      "That hazard has been reworded since you chose it. Read it again, and then decide."
    ).with_code("original_reworded")
  }
}

spec fn is_still_heard(db: State, number: Int, key: Int, original: Int) -> Bool {
  idea = db.saved_proposal(number, key) else return true
  is_unopposed = every vote in idea.votes { vote.verdict is :workable }
  every rival: Int {
    if db.saved_proposal(original, rival) is some(weaker)
        and idea.step.is_stronger_than(weaker.step)
        and (db.saved_hazard(original)?.outcome is not some(:adopted(made)) or made.remedy == rival)
        and is_unopposed {
      db.has_idea(original, idea.step, idea.text)
    }
  }
}

// If most of the leaders back this idea, no weaker remedy has been adopted for the other hazard, or
// can be as the votes stand.
spec fn still_blocks(db: State, number: Int, key: Int, original: Int) -> Bool {
  idea = db.saved_proposal(number, key) else return true
  every rival: Int {
    if db.saved_proposal(original, rival) is some(weaker)
        and idea.step.is_stronger_than(weaker.step)
        and voting.most_approve(idea, db.voters_on(number)) {
      if db.saved_hazard(original)?.outcome is some(:adopted(made)) {
        made.remedy != rival
      } else {
        not db.votes_allow(original, rival, db.saved_leaders())
      }
    }
  }
}
