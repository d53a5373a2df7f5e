# Notes

## Open questions about the spec

1. **Who checks that a remedy is on the right step?** Today nobody does. Its author picks the step,
   and the leaders are only asked whether it's workable. So while "Screens" stands under Guard it,
   anyone, even the officer, can propose "Masks" under Remove it. If the leaders find masks
   workable, they can be adopted with no reason given against screens, and the decision says that
   nothing stronger was passed over. The leaders' one defense is to vote no. A yes could also have
   to confirm the step, or the officer could be barred from proposing, as the brief only names
   workers.
2. **Should one person's proposals be limited?** They aren't, since turning a stronger proposal away
   would let a weaker remedy through. So one worker can hold up an adoption for ever, by proposing
   faster than the leaders reject. A script can add thousands a minute, which makes that hazard's
   screen too large to use. A manager can disable them, but their proposals stay and still block.
   The alternative is a limit on each person's undecided proposals for a hazard.
3. **Does a stronger step that nobody proposed anything for block an adoption?** The brief's first
   line says that stronger remedies must be ruled out, but its rule speaks only of proposals. We
   follow the rule, so an empty step doesn't block, and nothing makes the officer wait for the crew
   to propose. The officer is warned of it before adopting, and the decision says "Nothing was
   proposed" for that step.
4. **A majority of whom?** We take more than half of all the site's crew leaders at that moment, and
   not of those who have voted. So a tie neither approves nor rejects, and blocks the weaker steps
   until a leader changes their vote. An invited leader counts even if they never accept.
5. **Who chooses the crew leaders?** The brief doesn't say. An officer who could choose them could
   get round any vote, so that job is a site manager's, whose account can't vote or adopt. A manager
   can still decide any hazard: they can disable all the leaders but one, or invite their own other
   addresses as leaders and as an officer. Each change of leaders is on record for the whole crew,
   but a change of officer isn't. The alternative is to fix a hazard's leaders when it's posted.
6. **May an author take back or reword their proposal?** The brief only says that the officer can't
   delete one. We let nobody do so, since an author could be leaned on. The leaders reject a mistake.
7. **What if the officer posts the same hazard again, to escape a stronger proposal?** The app can't
   tell that two hazards are the same. The first stays open, with its proposals, for all to see, and
   the second still needs the leaders' votes. But its decision says "Nothing was proposed" for a
   step that has a proposal on the first.

## Rules that must always hold

Each account has one role.

| Who | May |
|-|-|
| A visitor, or someone who has joined and is waiting to be let in | See nothing of the site |
| Everyone on the crew | See every hazard, proposal, vote and decision, and propose remedies |
| A crew leader | Also vote |
| A safety officer | Also post hazards and adopt remedies |
| A site manager | Also let people in, invite and disable them, give roles, and see email addresses |

- A remedy is adopted only if more than half of the crew leaders find it workable.
- A remedy is adopted only if more than half of the crew leaders have rejected each proposal on a
  stronger step, even one that was saved a moment earlier.
- Nobody can delete or change a proposal. A hazard that has one can't be withdrawn or reworded.
- On an open hazard, a new proposal from the crew or a leader's vote is always accepted, unless it
  was made from a screen that's out of date.
- The crew sees every proposal, and the latest vote and reason of each leader who counts. A decided
  hazard is counted by the leaders of its day.
- Every no has a reason.
- Only crew leaders vote, each in their own name, and each counts once. No vote is ever erased.
- Only a safety officer posts a hazard or adopts a remedy.
- A decision is final. Its hazard, proposals, votes and list of leaders never change afterward.
- The crew leaders are just the accounts that have that role and aren't disabled.
- Only a site manager changes who the crew leaders are. Each change is on record once, and that
  record has nothing else.
- The officer who is named on a hazard, an adoption or a withdrawal is the one who made it.
- Each rewording of a hazard is on record, with who made it and what the hazard said before.
- A person's name never changes, so neither does whom the record names.
- Everything on record has the time at which it was saved.

## Other rules

- One server is one building site.
- Votes aren't secret. A leader may vote on their own proposal, and may change a vote until a remedy
  is adopted. Their latest vote counts, and the earlier ones stay in the hazard's history.
- On an open hazard, only the votes of today's leaders count. A leader counts from the moment that
  they're invited or given the role, and not while they're disabled. With no leaders, nothing can be
  approved or rejected.
- A manager's change to an account is refused once if its role, or whether it's disabled, has
  changed since they looked. Inviting someone again only sends a new link, so it needs the same name
  and role.
- The strongest remedy still standing is one that isn't rejected, on the strongest step that has
  any. Among several there, a workable one comes first, and then the earliest. The officer may adopt
  any workable one on that step.
- A name, a title, a place, a remedy or a reason needs at least one letter or digit that can be
  seen.
- The same words can't be proposed twice on one step of a hazard, whatever their capitals or
  spacing.
- Hazards are numbered from 1. Until one has a proposal, any officer may reword it, or withdraw it
  with a reason. A reworded one names both its poster and who last reworded it, and a withdrawn one
  stays on record.
- An adoption is refused once if a remedy has been proposed on its step or a stronger one since the
  officer looked, even one that doesn't block it.
- To revisit a decision, the officer posts a new hazard.
- Open hazards are listed worst risk first, and then oldest first. A leader is asked to vote on each
  undecided remedy that they haven't voted on, unless a stronger one is already workable.
- A hazard's history goes by the server's clock. If that's set back, or two things happen in the
  same millisecond, a change of leaders can be out of place there, or missing. The Leaders screen
  always has every change, in order.
- Two people may have the same name, and only a manager can then tell them apart.
