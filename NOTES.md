# Notes

## Open questions about the spec

- **Should a yes count through a chain of duplicates?** Say Wet saw is rejected on hazard 1, and backed
  on hazard 2. An officer can propose it on hazard 3, close 2 as a duplicate of 3, and then close 3 as a
  duplicate of 1 before anyone votes there. That's allowed, since the ticket says that a hazard with
  no yes closes as before, and a majority did reject it on hazard 1.
- **Should what's already saved be mended?** The ticket keeps it unchanged. So an old follow-up still
  lacks its duplicates' remedies, as do the follow-ups after it, and a weaker remedy can be adopted
  there. Anyone can propose them again while it's open. Old closings and withdrawals stand too.

## Rules that must always hold

Each account has one role.

| Who | May |
|-|-|
| A visitor, or someone who has joined and is waiting to be let in | See nothing of the site |
| Everyone on the crew | See every hazard, proposal, vote, decision and job, propose remedies, and report on a job of their own |
| A crew leader | Also vote |
| A safety officer | Also post hazards, close duplicates, adopt remedies, list who can take a job, change or check a job, and declare a remedy failed |
| A site manager | Also let people in, invite and disable them, give roles, and see email addresses |

- A remedy is adopted only if more than half of the crew leaders find it workable.
- A remedy is adopted only if more than half of the crew leaders have rejected each proposal on a
  stronger step, even one that was saved a moment earlier.
- No remedy is adopted without reasons against every stronger step, from the leaders or else from
  the officer. Decisions from before this rule have none from the officer.
- After a Wrong step vote, the remedy's words are on the step that was named.
- Nobody can delete or change a proposal. A hazard that has one is never withdrawn or reworded, by
  itself or through its "Duplicate of" links.
- Closing a duplicate never lets a weaker remedy be adopted over a stronger one that no majority has
  rejected, even on a follow-up. For older follow-ups, see above.
- Only a safety officer closes a hazard as a duplicate, and the record says who, when and why.
- Following the "Duplicate of" links never leads in a circle.
- On an open hazard, a new proposal from the crew or a leader's vote is always accepted, unless it
  was made from a screen that's out of date, or is a Wrong step whose copy can't be made.
- The crew sees every proposal, and the latest vote and reason of each leader who counts. A decided
  hazard, or a duplicate, is counted by the leaders of the day that it closed.
- Every no has a reason.
- Only crew leaders vote, each in their own name, and each counts once. No vote is ever erased.
- Only a safety officer posts a hazard or adopts a remedy.
- A decision is final. Its hazard, proposals, votes, officer's reasons and list of leaders never
  change afterward.
- Each adoption has a job, apart from those that were saved before there were jobs. It stays on the
  board until it's declared failed, or until the person responsible has reported it in place and a
  different person, an officer, has found that it works.
- A failed decision has exactly one follow-up, which starts with all of its proposals, the words of
  every proposal on its own duplicates, and no votes.
- Nothing on a job's record is changed or erased, and each entry names whoever made it.
- The crew leaders are just the accounts that have that role and aren't disabled.
- Only a site manager changes who the crew leaders are. Each change is on record once, and that
  record has nothing else.
- A hazard's decision and history show every change of leaders that was saved while it was open, and
  no other, whatever the clock said. For older hazards, see below.
- The officer who is named on a hazard, an adoption or a withdrawal is the one who made it.
- Each rewording of a hazard is on record, with who made it and what the hazard said before.
- A person's name never changes, so neither does whom the record names.
- A printout has every entry of the hazard's history.
- Everything on record has the time at which it was saved.

## Other rules

- One server is one building site.
- Votes aren't secret. A leader may vote on their own proposal, and may change a vote until a remedy
  is adopted. Their latest vote counts, and the earlier ones stay in the hazard's history.
- A yes means both that the remedy is workable and that it belongs on its step.
- A Wrong step vote names one of the other four steps, and counts as a no whose reason is "Belongs
  under" that step. The proposal stays where it is. The vote also proposes the same words on the
  named step, in the leader's name and with no votes, unless they're there already, even as a
  rejected remedy. Both are saved, or neither. The copy stays if the vote is changed. An old
  remedy with no words that can be seen can't be copied, so it takes an ordinary no instead.
- To adopt, the officer gives a reason for each stronger step that has no proposal, or where every
  proposal has a Wrong step as the latest vote of some leader who counts. That goes by what's saved
  at that moment. A reason has the same limits as a no's, and never stands in for the leaders'
  rejection of a proposal. One for any other step is dropped, whatever it says.
- The form for adopting, and the decision, list each change of leaders that was saved while the
  hazard was open, in the order that they were saved. A change of officer isn't recorded.
- Anyone on the crew, including an officer, may propose any number of remedies.
- A majority is more than half of all the current leaders, and not of those who have voted. So a tie
  neither approves nor rejects, and blocks the weaker steps.
- On an open hazard, only the votes of today's leaders count. A leader counts from the moment that
  they're invited or given the role, and not while they're disabled. With no leaders, nothing can be
  approved or rejected.
- A manager's change to an account is refused once if its role, or whether it's disabled, has
  changed since they looked. Inviting someone again only sends a new link, so it needs the same name
  and role.
- The strongest remedy still standing is one that isn't rejected, on the strongest step that has
  any. Among several there, a workable one comes first, and then the earliest. The officer may adopt
  any workable one on that step.
- A name, a title, a place, a remedy or a reason needs at least one letter or digit that can be
  seen. A follow-up still copies an old title, place or remedy that has none.
- The same words can't be proposed twice on one step of a hazard. README.md says which words count
  as the same, here and wherever remedies are compared. An old pair that now counts as the same stays
  as two remedies, even on their own hazard's follow-up.
- A hazard's remedies are numbered from 1, in the order that they were saved. The number is on the
  card, and in each entry of the history that names the remedy.
- Hazards are numbered from 1. Until one has a proposal, or any duplicate of it has, directly or
  through others, any officer may reword it, or withdraw it with a reason. After that its page has
  neither button, and a form that was open says why. A reworded one names both its poster and who
  last reworded it, and a withdrawn one stays on record.
- An officer may close an open hazard as a duplicate of another, which they choose by its number,
  title and place. The reason has the same limits as a no's. The other has to be open, or have an
  adopted remedy that hasn't failed, as the closing is saved. It's refused once if the duplicate has
  been reworded since they read it, or if the other has been since they chose it, even back to its old
  words. The form then shows the other's new title. A refusal says why, and keeps what was typed.
- A closing is also refused while the duplicate has a remedy that isn't rejected, that the other lacks
  on that step, and that's stronger than the other's adopted remedy. If the other is open, that's any
  above Wear protection, since a remedy on that step could yet be adopted there. If the remedy has a
  yes that counts, the other also lacks it when it's only there as a rejected one, by the leaders who
  count on that hazard. The refusal names the remedy, and says what can be done.
- A duplicate leaves the board for good, and takes no more proposals, votes or adoption. Its page and
  its history say "Duplicate of hazard N", with a link, the officer, the time and the reason. Its
  remedies and votes are shown as they stood, and the closing copies none to the other hazard.
- A hazard's page links to its own duplicates, lowest number first, and not to theirs. While it's
  open, it can be closed as a duplicate in its turn, and they still name it.
- An adoption is refused once if a remedy has been proposed on its step or a stronger one since the
  officer looked, even one that doesn't block it.
- To adopt, the officer names who's responsible and a due date, which may be past. That's anyone on
  the crew who isn't disabled as it's saved, even a manager, or someone who has only been invited.
- A job starts as To do. Only then can an officer change its person or its date, and they have to
  change at least one. They may move the date alone while the job needs someone.
- The person responsible reports a To do job in place, and it's then To check. Any officer may answer
  Not finished, which makes it To do with the same person and date. Any but the one who reported it
  may answer Works, which makes it Working. So a lone officer's own job needs a second officer.
- An officer may declare a remedy failed at any other stage, and nothing can be done to its job after
  that. A decision from before there were jobs reads "Not tracked", isn't on the board, and can only
  be declared failed.
- Each act on a job needs words, with the same limits as a no's reason. It's refused once if anyone
  has acted on that job since the screen was read. A refusal keeps what was typed.
- A failure posts the follow-up in that officer's name, with the next number and the same details,
  and each links to the other. Its copies keep their numbers and steps, and are in the officer's name.
  Otherwise it's an ordinary hazard, so the leaders may reject the failed remedy or back it again.
- After those copies come the proposals of the failed hazard's own duplicates, and not of theirs, by
  hazard number and then remedy number. That's each one, rejected or not, whose words aren't on that
  step yet. Its card says who first proposed it, and links to the duplicate, which has its past.
- Any other copy's card says who first proposed it, however many follow-ups ago, and gives the reason
  for each time that it has failed on the hazards that this one follows. The earlier votes that it
  shows are those that counted in the decision that has just failed.
- Jobs that are To do or To check are on the board: earliest due date first, then worst risk, then
  lowest number. A To do job is Overdue once its date has ended, by the reader's device.
- A To do job waits for the person responsible. While they're disabled or off the crew, it says "Needs
  someone" and waits for the officers. A To check job waits for each officer who didn't report it,
  whatever has become of the person who did. Under "Waiting for you", jobs come before hazards.
- The list of decisions shows each job's stage, and can be filtered by it. A withdrawn hazard has none.
  A duplicate reads "Duplicate of hazard N", with no step and no job.
- Open hazards are listed worst risk first, and then oldest first. A leader is asked to vote on each
  undecided remedy that they haven't voted on, unless a stronger one is already workable.
- The screen starts with the latest 8 entries of a hazard's history. While a dialog is open, the
  browser prints that in place of the hazard.
- A hazard's history is listed by the server's clock, so its entries can be out of order if that's
  set back. The clock also decides which changes of leader came after a posting, or before a
  closing, that was saved before the app counted them.
- Two people may have the same name, and only a manager can then tell them apart.
