# Reviews

## 2027-01-09, at fce6ca5

Two bugs, both on the page. I found no way to adopt a remedy against the votes on its own hazard, and
no lost data, leak or panic.

Each case starts from `site_with_twins` in src/duplicates.tests. Olga and Pat are officers, Ann, Bo and
Cy are leaders, and Wes is a worker. Hazard 1 is "Dust", hazard 2 is "Block dust", and each has Wes's
Masks under Wear protection.

### Bugs

**1. A printed decision leaves out the earlier part of its history, and doesn't say so.**

- Input: Wes proposes Wet saw under Guard it on hazard 1. Ann and Bo vote yes on it, and an hour later
  all three leaders vote no. All three vote yes on Masks, Olga adopts it, and Wes reports it in place.
  Pat opens hazard 1 and presses Print. To see it, use `tab.set_printing(true)` and `tab.screenshot`.
- Right: all 13 entries under History, or at least a line saying that 5 are missing. NOTES.md says that
  a leader's earlier votes "stay in the hazard's history", and the printout is the site's paper record
  of why a stronger remedy was passed over.
- Seen: History has just the latest 8 entries, and the screen's "Show 5 earlier" isn't printed. So it
  looks complete, and nothing on the sheet shows that a majority had first backed Wet saw. Three
  leaders voting once on two remedies is enough to pass 8 entries.

**2. Searching the decisions for a hazard's number doesn't find it.** This one is small.

- Input: Ann and Bo vote yes on hazard 1's Masks, and Olga adopts it. Pat closes hazard 2 as a duplicate
  of 1, posts hazard 3, "Noise", and withdraws it. Under Decisions, search for "Hazard 1", "Hazard 3",
  "3" and "Withdrawn".
- Right: each finds the row that shows those words. The rows read "Hazard 1 · Level 2" and
  "Hazard 3 · Level 2", and the app names hazards by number everywhere, even in this list.
- Seen: "Hazard 1" finds only hazard 2, and the other three find nothing, as if there were no such
  decision. "Noise" and "Level 2" do find their rows.

### For the owner to decide

README.md or NOTES.md allows each of these. I tried them, and each could hurt the crew. In the first
three, an officer gets round SPEC.md's rule that they can't be rid of a stronger proposal.

1. **A duplicate's remedy is lost if the other hazard's remedy fails.** Olga adopts Precut under Remove it
   on hazard 1. Hazard 2 has Wet saw under Guard it, with 3 yes. Pat closes 2 as a duplicate of 1, and
   declares Precut failed. On the follow-up, the leaders reject Precut and back Masks, and Pat adopts
   it. The decision says "Guard it: Nothing was proposed.", though no leader ever said no to Wet saw.
   The follow-up doesn't link to hazard 2. This needs no ill will. Should it get those proposals too?
2. **A no on one hazard overrides a later yes on its duplicate.** Ann and Bo reject Wet saw on hazard 1.
   It's then proposed on hazard 2, where all three vote yes. Pat closes 2 with no warning, and Masks is
   adopted on hazard 1, before or after. Should a remedy count as being on the other hazard if it's
   rejected there?
3. **One adoption under Remove it lets an officer close any hazard.** Hazard 3, "Trailing cable", has
   adopted Cordless tools there. Hazard 2 has Precut standing, also under Remove it. Pat closes 2 as a
   duplicate of 3, with no vote. It's on record, but nobody can undo it.
4. **A hazard that has a proposal can be withdrawn in two steps,** as NOTES.md asks. Hazard 2's Masks is
   workable. Pat posts hazard 3, closes 2 as its duplicate, and withdraws 3. Neither is on the board, and
   there's no job. Honest officers can do something like it: Pat picks "Dusty stairs" in her form, Olga
   rewords that to "Loose scaffold", and Pat's closing is accepted with the old title still in her form.
5. **A follow-up that's closed as a duplicate takes its warning with it.** Masks is adopted on hazard 1
   and fails. Pat closes the follow-up as a duplicate of hazard 2, where Masks has two yeses. Hazard 2
   says "Ready for the safety officer to adopt", and nothing on its page mentions the failure.
6. **A manager can make one leader a majority.** Only Ann has said no to Wet saw, and she has backed
   Masks. Max disables Bo and Cy, and Olga adopts Masks. The decision does list both changes. Should
   there be a least number of leaders?
7. **An officer can't tell two people of one name apart.** "Who's responsible?" lists "Wes (Worker)"
   twice, so a job can go to the wrong one.

### What I tried

- **On the built server:** a stranger, a repeated request, and numbers, dates and text at and past their
  limits. An adoption raced a stronger proposal, and a closing raced both that and the opposite closing,
  50 times each, and just one of each pair was saved. With 2,000 jobs, and a failure that copied 2,000
  long proposals, the failure and each list took under 0.05 s. They read the same after `kill -9`.
- **In scenes:** lost, late and repeated requests, reloads, and forms that were overtaken by a proposal,
  a vote or another officer. Ties, no leaders, a chain of duplicates, and titles with odd spaces in the
  list to choose from. Invitations that had expired, were disabled or differed in capitals, and a
  restart with another ADMIN_EMAIL. Bad addresses, and random steps as an officer, a leader and a manager.
- **In Chromium:** the list of decisions, two dialogs, one of them on a phone, and printing.
- **Not tried:** damaged data files, the older releases' data, and a real mail relay.

## 2027-01-09, at 963e9e1

A second look, at what the review above left out. Four bugs, of which the last three are small. None
loses saved data or gets a remedy adopted against the votes. The code hasn't changed since that
review, so its two bugs still stand.

Unless a case says otherwise, it starts from `dusty_site` in src/jobs.tests. That's the same crew, with
Max as manager. Hazard 1 has Precut blocks rejected under Remove it, Wet saw workable under Guard it,
and Masks workable under Wear protection.

### Bugs

**1. Started as README.md says, the app's invitation links open a blank page.**

- Input: in a fresh clone, follow "Starting it". Run `stet run --watch` with the three ADMIN settings,
  open http://127.0.0.1:8081 as Max, and invite Olga under People. Open the link that's printed.
- Right: "Choose a password". That link is an invited person's only way in, since "Create an account"
  refuses their address and tells them to use it.
- Seen: the link is `http://127.0.0.1:8080/reset#…`. In Chromium it's blank, with no message, even after
  25 seconds or a reload. It works if 8080 is changed to 8081 by hand. So do the links from a built
  server, and from `stet run` without `--watch`. src/mail_settings.stet is as Stet's starter had it.

**2. Words that read the same can count as two remedies.**

- Input: Wes proposes `Precut blocks\u{200e}` under Remove it. That ends in an invisible direction mark,
  as pasted text can. A zero-width space or a soft hyphen does the same.
- Right: "That has already been proposed on this step.", as for `Precut  BLOCKS`. NOTES.md says that the
  same words can't be proposed twice on a step.
- Seen: it's saved, and two cards read "Precut blocks". The new one blocks Wet saw until the leaders
  reject it all over again.
- It also traps an officer. From `site_with_twins`, propose `Don’t cut dry` on hazard 2, with the curly
  apostrophe that a phone types, and `Don't cut dry` on hazard 1, both under Change the procedure. Pat's
  closing of 2 is refused with "Propose it there first". When she types it there with the straight one,
  she's told "That has already been proposed on this step." Nothing says how the two differ. An
  invisible mark does this too.

**3. "Let in as a worker" changes an account that another manager has just disabled.**

- Input: Mal joins, and Max opens People. Di, another manager, disables Mal. Max presses "Let in as a
  worker" before his screen has caught up, or his request arrives a second late.
- Right: "That account has changed since you looked", and nothing saved. NOTES.md says that a manager's
  change is refused once if the account's role, "or whether it's disabled", has changed since they
  looked, and README.md lists that as tested.
- Seen: it's accepted with no message, and Mal leaves "Waiting to be let in" as if he were in. He's now
  "Worker, Disabled", like any former worker, so a later Enable would put him straight on the crew.

**4. Searching People for "Invited" or "Disabled" finds nobody.** This is like the earlier bug 2, on
another screen.

- Input: Max disables Cy and invites Di. Under People, he searches for "Disabled", and for "Invited".
- Right: Cy's row, and then Di's, which show those words. The only filter is by role, so there's no other
  way to list who hasn't accepted.
- Seen: no rows. "Crew leader", from the same cell, does find Cy.

### For the owner to decide

NOTES.md allows each of these, and I tried them. The numbers go on from the list above.

8. **Two Wrong steps can drop a remedy that nobody has called unworkable.** Substitute and Guard it each
   have another remedy that's rejected. Ann and Bo say that Wet saw belongs under Substitute, and Bo and
   Cy say that its copy belongs under Guard it. It's then rejected on both, and Pat adopts Masks without
   being asked about either step. The decision's only words against Wet saw are "Belongs under". Should
   the officer have to explain a remedy like that?
9. **A failed remedy can be adopted again with no warning on its card or the form.** Wet saw is adopted,
   and fails. On the follow-up, Ann and Bo move it to Substitute by Wrong step, and back the copy. Only
   the old card says "Failed on hazard 1". The copy's card, the form for adopting it and the board's
   "Ready for the safety officer to adopt" say nothing of the failure.
10. **An invitation that never arrives can stall the site, and nobody is told.** An invitation is accepted
    even if the relay then refuses the address, which only the server's log shows. With three such
    leaders, Precut blocks stays standing at 0 yes and 3 no, "Waiting for" people who can't sign in. Once
    their links have expired, the board and Leaders still show them like anyone else, and Max's board has
    no reminder. A job can also be given to such a person, and doesn't say "Needs someone".
11. **An officer can't read a new rival without losing their reasons.** While Pat fills in the form for Wet
    saw, Wes proposes Extractor hood on the same step. Her Adopt is stopped once, and she's told to check
    what changed, but the form doesn't list that step's other remedies. Cancel or Escape empties it. So
    the easy way on is to press Adopt again, with the rival unread.

### What I tried

- **Old data:** I built the first release, at 40bc688, and saved decisions, a withdrawn invitation, a
  disabled worker, and names, titles and reasons that can't be seen. After `kill -9`, today's server
  opened it all, and took failures, Wrong steps, a duplicate and jobs on it. The old server then refused
  that folder, and left it whole.
- **Damaged data:** the journal cut short, with a bit flipped, and each file removed, after a clean stop
  and after `kill -9`. The server refused to start or lost nothing, with one exception. A journal that's
  cut in half after a crash opens without its later half, and only the log warns of it. That's Stet's
  store. I also tried a second server on the folder, a linked folder, and DATA_THERE.
- **Mail, through a relay on this machine:** refused, deferred and slow addresses among good ones, a
  restart while the relay was down, line breaks in an address, and several forms of SITE_URL.
- **Accounts:** joining with an invited address, inviting someone who has joined, and odd ADMIN_NAMEs.
  Two managers demoted each other at once 60 times, and one was always left.
- **Open forms:** a session that ended, a change of role, an outage and a restart. Two officers changing
  one job, steps that came to need a reason or stopped needing one, and due dates from year 1 to 20271.
- **In Chromium, on the built server:** markup and control characters in a hazard and a remedy, Overdue
  in four time zones, small phones, and a long decision printed to PDF from dark mode. With 329
  accounts, 300 open hazards, and 25 leaders' reasons on 100 remedies, each query took under 0.05 s, and
  each screen under 3 s.
- **Not tried:** backups, since this copy of Stet can't run `stet deploy docker`, and a relay that needs
  TLS or a login.
