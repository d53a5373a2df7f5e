// What a safety officer does to a hazard.
import calls { Edit, Seen }
import server/backend { Tx, User }
import ../share/ladder { Step }
import ../share/roles
import ./records { Assignment, Description, Details, Explanation }
import ./remedies { Subject }
import ./report { Choice }
import ./state { Answer, State, is_answered, is_available, is_on_crew, viewer_for }

// Returns the hazard's number.
export mutation post(edit db: State, edit tx: Tx, details: Details) -> Int {
  db.post_hazard(tx, details)
}

export mutation reword(
  user: User,
  edit db: State,
  edit tx: Tx,
  number: Int,
  change: Edit<Details>,
) -> Details {
  // No remedy is left as the answer to another question, even one that's on a duplicate.
  claim if succeeds { (old db).has_nothing_proposed(number) }

  details = change.over(db.case(viewer_for(user), number).hazard.details)
  db.reword_hazard(tx, number, details)
  details
}

export mutation withdraw(
  user: User,
  edit db: State,
  edit tx: Tx,
  seen: Seen<Subject>,
  explanation: Explanation,
) {
  // No remedy leaves the board undecided, even one that's on a duplicate.
  claim if succeeds { (old db).has_nothing_proposed(seen.value.number) }

  number = seen.value.number
  seen.check_unchanged(remedies.subject_of(db, user, number))
  db.withdraw_hazard(tx, number, explanation)
}

export mutation adopt(
  user: User,
  edit db: State,
  edit tx: Tx,
  seen: Seen<Choice>,
  answers: List<Answer>,
  instructions: Description,
  assignment: Assignment,
) {
  // An officer can adopt just when the votes allow it, they've seen all that it's chosen over,
  // they've explained each stronger step that the leaders haven't ruled out, and the person whom
  // they name can take the job.
  spec choice = seen.value
  claim if is_on_crew(user, tx) and (old db).is_valid() {
    succeeds
      == (roles.with_rank(user.role) is :officer
        and is_available(tx, assignment.person_id)
        and (old db).has_open_hazard(choice.hazard)
        and (old db).votes_allow(choice.hazard, choice.remedy, (old db).saved_leaders())
        and choice.contenders == (old db).contenders(choice.hazard, choice.remedy)
        and every step: Step {
          if (old db).needs_reason(choice.hazard, choice.remedy, step) {
            is_answered(step, answers)
          }
        })
  }

  claim if succeeds {
    db.saved_hazard(choice.hazard)?.outcome is some(:adopted(made))
      and made.remedy == choice.remedy
      and made.instructions == instructions
      and made.assignment == assignment
      and (old db).has_just_reasons(choice.hazard, made, answers)
  }

  Choice { hazard, remedy, .. } = seen.value
  db.adopt(tx, hazard, remedy, answers, instructions, assignment)

  // This comes second so that a blocked officer is told which remedy is in the way. If it fails,
  // the adoption isn't saved.
  seen.check_unchanged(
    report.choice_of(db, viewer_for(user), hazard, remedy),
    message: "Another remedy has been proposed since you looked. Read it, and then decide.",
  )
}
