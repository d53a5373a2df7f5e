# Notes

There are no open questions about the spec.

## Rules that must always hold

Each account has one role.

| Who | May |
|-|-|
| A visitor, or someone who has joined and is waiting to be let in | See nothing of the site |
| Everyone on the crew | See every hazard, proposal, vote, decision and job, propose remedies, and report on a job of their own |
| A crew leader | Also vote |
| A safety officer | Also post, reword and withdraw hazards, close duplicates, adopt remedies, list who can take a job, change or check a job, and declare a remedy failed |
| A site manager | Also let people in, invite and disable them, give roles, and see email addresses |

**Votes and adoption**

- A remedy is adopted only if more than half of the crew leaders find it workable, and more than half
  have rejected each proposal on a stronger step, even one that was saved a moment earlier.
- No remedy is adopted without reasons against every stronger step, from the leaders or else from
  the officer.
- Each leader votes in their own name and counts once. Every no has a reason, and no vote is erased.
- After a Wrong step vote, the remedy's words are on the step that was named.
- On an open hazard, a new proposal from the crew or a leader's vote is always accepted, unless it
  was made from a screen that's out of date, or is a Wrong step whose copy can't be made.
- The crew sees every proposal, and the latest vote and reason of each leader who counts. A decided
  hazard, or a duplicate, is counted by the leaders of the day that it closed.
- Nobody can delete or change a proposal. A hazard is never withdrawn or reworded if it has one, or if
  a hazard whose "Duplicate of" links lead to it has.
- A decision is final. Its hazard, proposals, votes, officer's reasons and list of leaders never
  change afterward.

**Jobs, follow-ups and duplicates**

- Each adoption has a job. It stays on the board until it's declared failed, or until the person
  responsible has reported it in place and a different person, an officer, has found that it works.
- A failed decision has exactly one follow-up, which starts with all of its proposals, the words of
  every proposal on its own duplicates, and no votes.
- Closing a duplicate never lets a weaker remedy be adopted over a stronger one that no majority has
  rejected, even on a follow-up.
- Following the "Duplicate of" links never leads in a circle.

**The record**

- The crew leaders are just the accounts that have that role and aren't disabled. Only a site manager
  changes who they are. Each change is on record once, and that record has nothing else.
- A hazard's decision and history show every change of leaders that was saved while it was open, and
  no other, whatever the clock said.
- The officer who is named on a posting, a rewording, an adoption, a withdrawal or a closing is the one
  who made it. A rewording keeps what the hazard said before, and a closing says why.
- Nothing on a job's record is changed or erased, and each entry names whoever made it.
- A person's name never changes, so neither does whom the record names.
- Everything on record has the time at which it was saved.
- A printout of a hazard has every entry of its history.

**Older data**

- Nothing that's already saved is mended, so each rule binds only what's been saved since it was added.
  An old decision may have no job, or no reasons from the officer. An old follow-up may lack its
  duplicates' remedies, as may the follow-ups after it. Old closings and withdrawals stand. The clock
  picks the changes of leader for a hazard that was posted or closed before the app counted them.

## Other rules

**People**

- A leader counts from the moment that they're invited or given the role, and not while they're
  disabled. On an open hazard, only the votes of today's leaders count.
- A change of role, Disable, Enable or Withdraw invitation is refused once if the account's role, or
  whether it's disabled, has changed since the manager looked. "Let in as a worker" makes no such check.
  It does nothing if the account has a role by then, and otherwise makes it a worker's, even if it has
  been disabled meanwhile.
- Inviting someone again only sends a new link, so it needs the same name and role.

**Words**

- A name, a title, a place, a remedy or a reason needs at least one letter or digit that can be seen.
  The officer's reasons, and the words that each act on a job needs, have the same limits as a no's
  reason. A refusal says why, and keeps what was typed.
- Two remedies are the same if they're on the same step, and their words differ only in capitals,
  spacing, how an accent was typed, characters that aren't drawn, or curly apostrophes and quotation
  marks for straight ones. Any other punctuation makes a difference, so "Wet saw" and "Wet saw." are
  two remedies. So do letters that only look alike. Words are saved as they were typed.

**Hazards and remedies**

- Hazards are numbered from 1, and so are each one's remedies, in the order that they were saved. A
  remedy's number is on its card, and in each entry of the history that names it.
- Any officer may reword a hazard, or withdraw it with a reason, until a proposal rules that out. Its
  page then has neither button, and a form that was open says why. A reworded hazard names both its
  poster and who last reworded it, and a withdrawn one stays on record.
- Anyone on the crew may propose any number of remedies, but not the same one twice on a hazard.
- A hazard's history is listed by the server's clock, so its entries can be out of order if that's set
  back. The screen starts with the latest 8.

**Votes**

- Votes aren't secret. A leader may vote on their own proposal, and may change a vote while the hazard
  is open. Their latest vote counts, and the earlier ones stay in the hazard's history.
- A majority is more than half of all the leaders, and not of those who have voted. So a tie neither
  approves nor rejects, and blocks the weaker steps. With no leaders, nothing is approved or rejected.
- A yes means both that the remedy is workable and that it belongs on its step. It counts only on its
  own hazard, and never through a "Duplicate of" link.
- A Wrong step vote names one of the other four steps, and counts as a no whose reason is "Belongs
  under" that step. It also proposes a copy there, in the leader's name and with no votes, unless the
  same remedy is there already, even rejected. Both are saved, or neither, and the copy stays if the
  vote is changed. An old remedy with no words that can be seen takes an ordinary no instead.

**Adoption**

- The strongest remedy still standing is one that isn't rejected, on the strongest step that has
  any. Among several there, a workable one comes first, and then the earliest. The officer may adopt
  any workable one on that step.
- The officer gives a reason for each stronger step that has no proposal, or where every proposal has
  a Wrong step as the latest vote of some leader who counts. That goes by what's saved at that moment.
  A reason never stands in for the leaders' rejection of a proposal, and one for any other step is
  dropped, whatever it says.
- The officer names who's responsible and a due date, which may be past. That's anyone on the crew who
  isn't disabled as it's saved, even a manager, or someone who has only been invited.
- An adoption is refused once if a remedy has been proposed on its step or a stronger one since the
  officer looked, even one that doesn't block it.
- The form for adopting, and the decision, list the hazard's changes of leader in the order that they
  were saved.

**Jobs**

- A job starts as To do. Only then can an officer change its person or its date, and they have to
  change at least one. They may move the date alone while the job needs someone.
- The person responsible reports a To do job in place, and it's then To check. Any officer may answer
  Not finished, which makes it To do with the same person and date. Any but the one who reported it
  may answer Works, which makes it Working. So a lone officer's own job needs a second officer.
- An officer may declare a remedy failed at any stage, and nothing can be done to its job after that.
  A decision from before there were jobs reads "Not tracked", isn't on the board, and can only be
  declared failed.
- An act on a job is refused once if anyone has acted on that job since the screen was read.

**Duplicates**

- An officer closes an open hazard as a duplicate of another, which they choose by its number, title
  and place. The other has to be open, or have an adopted remedy that hasn't failed. The closing is
  refused once if the duplicate has been reworded since they read it, or the other since they chose it,
  even back to its old words. The form then shows the other's new title.
- A closing is also refused while the duplicate has a stronger remedy that isn't rejected, and that the
  other hazard lacks. "Stronger" means above the other's adopted remedy, or above Wear protection if
  the other is open. If the remedy has a yes that counts, it also mustn't be rejected on the other
  hazard. The refusal names the earliest such remedy, and says what can be done.
- A duplicate leaves the board for good, and takes no more proposals, votes or adoption. Its remedies
  and votes are shown as they stood, and the closing copies none. Its page and its history say
  "Duplicate of hazard N", with a link. The other hazard's page links back to its own duplicates, lowest
  number first, and not to theirs. They still name it if it's closed as a duplicate in its turn.

**Follow-ups**

- A failure posts the follow-up in that officer's name, with the next number and the same details,
  and each links to the other. The leaders may then reject the failed remedy, or back it again.
- Its remedies are copies in the officer's name, and each card says who first proposed it, however many
  follow-ups ago. First come all of the failed hazard's own, with their numbers and steps, even old
  ones whose words can't be seen or now count as the same. Then come those of its own duplicates, and
  not of theirs, by hazard number and then remedy number. That's each one, rejected or not, that isn't
  there yet.
- A copy from a duplicate links to that hazard, which has its past. Any other copy gives the reason for
  each time that it has failed on the hazards that this one follows, and shows the votes that counted
  in the decision that has just failed.

**Lists**

- Open hazards are listed worst risk first, and then oldest first. A leader is asked to vote on each
  undecided remedy that they haven't voted on, unless a stronger one is already workable.
- Jobs that are To do or To check are on the board: earliest due date first, then worst risk, then
  lowest number. A To do job is Overdue once its date has ended, by the reader's device.
- A To do job waits for the person responsible. While they're disabled or off the crew, it says "Needs
  someone" and waits for the officers. A To check job waits for each officer who didn't report it,
  whatever has become of the person who did. Under "Waiting for you", jobs come before hazards.
- The list of decisions shows each job's stage, and can be filtered by it. A withdrawn hazard has none.
  A duplicate reads "Duplicate of hazard N", with no step and no job.
