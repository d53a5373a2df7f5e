// The rows that the server saves. A form shows the message that follows each `where`.
import time
import ../share/ladder { Step }
import ../share/risk { Risk }
import ../share/wording { is_legible, is_wording }

pub type UserName = Text
  where not it.is_blank() and it.char_count() <= 100, "Enter a name of up to 100 characters."

pub type NewName = UserName where is_legible(it), "Enter a name with a letter or a digit."

pub type Title = Text where is_wording(it, 120), "Name the hazard, in up to 120 characters."
pub type Place = Text where is_wording(it, 80), "Say where it is, in up to 80 characters."
pub type Description = Text where it.char_count() <= 2_000, "Keep this to 2,000 characters."

// What the officer writes about a hazard.
pub data Details { title: Title, place: Place, risk: Risk, description: Description }

// Why the officer passed over a stronger step that the leaders hadn't ruled out.
pub data StepReason { step: Step, reason: Reason }

// Who's responsible for putting a remedy in place, and by when.
pub data Assignment { person_id: Text, due: time.Date }

// `leaders` has the ids of those who had a vote at the time, so later changes don't alter the
// count. An older release's decisions have no `reasons`, or no `assignment`.
pub data Decision {
  remedy: Int,
  leaders: List<Text>,
  instructions: Description,
  officer_id: Text,
  made_at: Moment,
  reasons: List<StepReason> = [],
  assignment: Assignment? = none,
}

pub type Explanation = Text where is_wording(it, 500), "Say why, in up to 500 characters."
pub data Withdrawal { explanation: Explanation, officer_id: Text, made_at: Moment }

// That a hazard repeats the one whose number is `original`. `leaders` is as in a Decision.
pub data Duplication {
  original: Int,
  explanation: Explanation,
  leaders: List<Text>,
  officer_id: Text,
  made_at: Moment,
}

pub type Outcome = open | adopted(Decision) | withdrawn(Withdrawal) | duplicate(Duplication)

// The two counts say how many changes of leader were on record when it was posted and closed, since
// a clock can be set back. Each is none if an older release did that.
pub data Hazard {
  details: Details,
  officer_id: Text,
  posted_at: Moment,
  outcome: Outcome = :open,
  changes_at_posting: Int? = none,
  changes_at_closing: Int? = none,
  follows: Int? = none,  // the hazard whose remedy failed, if this is its follow-up
}

pub fn Hazard.closed_at(self) -> Moment? {
  match @outcome {
    :open => none
    :adopted(decision) => decision.made_at
    :withdrawn(withdrawal) => withdrawal.made_at
    :duplicate(duplication) => duplication.made_at
  }
}

// Whether the change of leader that has this number was saved while the hazard was open. Its time
// only decides where there's no count.
pub fn Hazard.was_open_for(self, number: Int, change: LeaderChange) -> Bool {
  was_posted = if @changes_at_posting is some(count) {
    count < number
  } else {
    @posted_at <= change.made_at
  }

  closed_at = @closed_at() else return was_posted
  was_closed = if @changes_at_closing is some(count) {
    count < number
  } else {
    closed_at < change.made_at
  }

  was_posted and not was_closed
}

// The record that an officer changed a hazard's details, and what they were until then.
pub data Rewording { earlier: Details, officer_id: Text, made_at: Moment }

pub type RemedyText = Text
  where is_wording(it, 500), "Describe the remedy, in up to 500 characters."

pub type Reason = Text where is_wording(it, 500), "Say why it won't work, in up to 500 characters."

// There's no way to write a no without its reason. `wrong_step` is a no too, and its reason is that
// the remedy belongs on the step that it names.
pub type Verdict = workable | unworkable(Reason) | wrong_step(Step)

pub data Vote { leader_id: Text, verdict: Verdict, cast_at: Moment }

// The proposal that a follow-up's copy was made from.
pub data CopiedFrom { hazard: Int, remedy: Int }

// A hazard's proposals are numbered from 1. `votes` has every vote that was cast, oldest first, so
// it has several from a leader who changed their mind.
pub data Proposal {
  number: Int,
  step: Step,
  text: RemedyText,
  author_id: Text,
  proposed_at: Moment,
  votes: List<Vote> = [],
  first_author_id: Text? = none,  // only if it's one of the copies that a follow-up starts with
  source: CopiedFrom? = none,     // only if that copy is from a duplicate of the failed hazard
}

pub type Remark = Text where is_wording(it, 500), "Put this in words, in up to 500 characters."

pub type Act = reassigned(Assignment) | reported | not_finished | works | failed(follow_up: Int)

// One act on a job, with its author's words: what was done or checked, or else why.
pub data JobEntry { act: Act, words: Remark, author_id: Text, made_at: Moment }

// The record that someone became a crew leader, or stopped being one.
pub data LeaderChange { person_id: Text, is_leader: Bool, manager_id: Text, made_at: Moment }
