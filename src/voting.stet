// How votes are counted, and when a remedy can be adopted. `leaders` is always the ids of everyone
// who has a vote, and `proposals` is all of one hazard's.
import unicode
import ../share/ladder { Step }
import ./records { Proposal, Verdict }

// A remedy is `tied` when everyone has voted and neither side has a majority.
pub type Status = voting | tied | workable | rejected

pub fn majority_of(leader_count: Size) -> Int {
  claim 2 * result > leader_count and 2 * (result - 1) <= leader_count

  leader_count / 2 + 1
}

// A leader's latest vote is the one that counts.
pub fn verdict_of(proposal: Proposal, leader_id: Str) -> Verdict? {
  spec votes = proposal.votes
  claim (result is none) == (every vote in votes { vote.leader_id != leader_id })
  claim every i in 0..votes.size {
    if votes[i].leader_id == leader_id
        and (every j in i + 1..votes.size { votes[j].leader_id != leader_id }) {
      result == some(votes[i].verdict)
    }
  }

  proposal.votes.last_where(vote => vote.leader_id == leader_id)?.verdict
}

// No vote is erased, so this changes whenever the leader's vote does, even if it's changed back.
pub fn votes_cast(proposal: Proposal, leader_id: Str) -> Int {
  proposal.votes.count(vote => vote.leader_id == leader_id)
}

pub fn status_of(proposal: Proposal, leaders: [Text]) -> Status {
  claim (result is :workable) == most_approve(proposal, leaders)
  claim (result is :rejected) == most_reject(proposal, leaders)

  // An undecided remedy is either waiting for someone in particular, or else it's tied.
  spec is_undecided = not most_approve(proposal, leaders) and not most_reject(proposal, leaders)
  claim (result is :tied)
    == (is_undecided
      and leaders.size > 0
      and every id in leaders { verdict_of(proposal, id) is not none })

  yes = leaders.count(id => verdict_of(proposal, id) is some(:workable))
  no = leaders.count(id => verdict_of(proposal, id) is some(:unworkable(_) | :wrong_step(_)))
  if yes >= majority_of(leaders.size) { return :workable }
  if no >= majority_of(leaders.size) { return :rejected }
  if yes > 0 and yes + no == leaders.size { :tied } else { :voting }
}

// Whether it has a yes that counts.
pub fn is_backed(proposal: Proposal, leaders: [Text]) -> Bool {
  leaders.any(id => verdict_of(proposal, id) is some(:workable))
}

// Whether `other` has to be rejected before a remedy on this step can be adopted, and hasn't been.
pub fn blocks(other: Proposal, step: Step, leaders: [Text]) -> Bool {
  other.step.is_stronger_than(step) and status_of(other, leaders) is not :rejected
}

pub fn is_adoptable(chosen: Proposal, proposals: [Proposal], leaders: [Text]) -> Bool {
  claim result == brief_allows(chosen, proposals, leaders)

  status_of(chosen, leaders) is :workable
    and not proposals.any(it => blocks(it, chosen.step, leaders))
}

// The steps that the officer has to give a reason for passing over, strongest first. Saying that a
// remedy belongs elsewhere is no reason against its step.
pub fn steps_to_explain(proposals: [Proposal], leaders: [Text]) -> List<Step> {
  claim every step: Step {
    result.has(step) == is_left_to_officer(step, proposals, leaders)
  }

  Step.all.filter(step => proposals.all(it => it.step != step or is_misfiled(it, leaders)))
}

fn is_misfiled(proposal: Proposal, leaders: [Text]) -> Bool {
  leaders.any(id => verdict_of(proposal, id) is some(:wrong_step(_)))
}

// The strongest remedy that's still standing. On one step, a workable remedy goes ahead of the
// others, and then an earlier one.
pub fn front_runner(proposals: [Proposal], leaders: [Text]) -> Proposal? {
  claim (result is none) == (every proposal in proposals { most_reject(proposal, leaders) })
  claim if result is some(best) {
    proposals.has(best) and not most_reject(best, leaders) and every other in proposals {
      if other.step.is_stronger_than(best.step) { most_reject(other, leaders) }
    }
  }

  // Nothing on its step is workable unless it is, and nothing earlier there is as well placed.
  claim if result is some(best) {
    every other in proposals {
      if other.step == best.step and most_approve(other, leaders) { most_approve(best, leaders) }
    }
  }

  claim if result is some(best) {
    any i in 0..proposals.size {
      proposals[i] == best and every other in proposals[..i] {
        if other.step == best.step and not most_reject(other, leaders) {
          most_approve(best, leaders) and not most_approve(other, leaders)
        }
      }
    }
  }

  standing = proposals.filter(it => status_of(it, leaders) is not :rejected)
  standing.min_by(it => (it.step.rung, status_of(it, leaders) is not :workable))
}

// ## SPEC.md's rule, in its own words
// The claims compare the code with these, so they mustn't share its counting.

pub spec fn most_approve(proposal: Proposal, leaders: [Text]) -> Bool {
  2 * leaders.count(id => verdict_of(proposal, id) is some(:workable)) > leaders.size
}

pub spec fn most_reject(proposal: Proposal, leaders: [Text]) -> Bool {
  2 * leaders.count(id => verdict_of(proposal, id) is some(:unworkable(_) | :wrong_step(_)))
    > leaders.size
}

pub spec fn brief_allows(chosen: Proposal, proposals: [Proposal], leaders: [Text]) -> Bool {
  most_approve(chosen, leaders) and every other in proposals {
    if other.step.is_stronger_than(chosen.step) { most_reject(other, leaders) }
  }
}

// The step has no proposal, or each has a Wrong step as some leader's latest vote.
pub spec fn is_left_to_officer(step: Step, proposals: [Proposal], leaders: [Text]) -> Bool {
  every proposal in proposals {
    if proposal.step == step {
      any id in leaders { verdict_of(proposal, id) is some(:wrong_step(_)) }
    }
  }
}

// ## What must never happen to the crew

// No stronger step is passed over in silence. If the officer isn't asked about one, then most of
// the leaders have said in their own words why a remedy on it won't work.
pub proof fn no_step_goes_unexplained(
  step: Step,
  chosen: Proposal,
  proposals: [Proposal],
  leaders: [Text],
) {
  require is_adoptable(chosen, proposals, leaders) and step.is_stronger_than(chosen.step)
  claim steps_to_explain(proposals, leaders).has(step) or any idea in proposals {
    idea.step == step
      and 2 * leaders.count(id => verdict_of(idea, id) is some(:unworkable(_))) > leaders.size
  }
}

// A safer idea is never passed over before any leader has said a word against it.
pub proof fn no_idea_goes_unheard(
  idea: Proposal,
  chosen: Proposal,
  proposals: [Proposal],
  leaders: [Text],
) {
  require proposals.has(idea) and idea.step.is_stronger_than(chosen.step)
  require every id in leaders { verdict_of(idea, id) is none | some(:workable) }
  claim not is_adoptable(chosen, proposals, leaders)
}

// The officer is never given the choice between a stronger remedy and a weaker one.
pub proof fn no_weaker_choice(a: Proposal, b: Proposal, proposals: [Proposal], leaders: [Text]) {
  require proposals.has(a) and proposals.has(b)
  require is_adoptable(a, proposals, leaders) and is_adoptable(b, proposals, leaders)
  claim a.step == b.step
}

// The crew is told that a remedy is ready to adopt whenever one is, and never about one that isn't.
pub proof fn ready_means_adoptable(proposals: [Proposal], leaders: [Text]) {
  spec best = front_runner(proposals, leaders)
  claim if best is some(it) and most_approve(it, leaders) { brief_allows(it, proposals, leaders) }
  claim every chosen in proposals {
    if brief_allows(chosen, proposals, leaders) { best is some(it) and most_approve(it, leaders) }
  }
}

// Nobody's idea is turned down without a word.
pub proof fn every_no_says_something(verdict: Verdict) {
  claim if verdict is :unworkable(reason) {
    reason.chars.any(c => unicode.is_letter(c) or unicode.is_digit(c))
  }
}
