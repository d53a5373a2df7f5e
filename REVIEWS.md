# Reviews

## 2027-01-09, at fce6ca5

Two bugs, both on the page. I found no way to adopt a remedy against the votes on its own hazard, and
no lost data, leak or panic.

Each case starts from `site_with_twins` in src/duplicates.tests. Olga and Pat are officers, Ann, Bo and
Cy are leaders, and Wes is a worker. Hazard 1 is "Dust", hazard 2 is "Block dust", and each has Wes's
Masks under Wear protection.

### Bugs

**1. A printed decision leaves out the earlier part of its history, and doesn't say so.**

- Input: Wes proposes Wet saw under Guard it on hazard 1. Ann and Bo vote yes on it, and an hour later
  all three leaders vote no. All three vote yes on Masks, Olga adopts it, and Wes reports it in place.
  Pat opens hazard 1 and presses Print. To see it, use `tab.set_printing(true)` and `tab.screenshot`.
- Right: all 13 entries under History, or at least a line saying that 5 are missing. NOTES.md says that
  a leader's earlier votes "stay in the hazard's history", and the printout is the site's paper record
  of why a stronger remedy was passed over.
- Seen: History has just the latest 8 entries, and the screen's "Show 5 earlier" isn't printed. So it
  looks complete, and nothing on the sheet shows that a majority had first backed Wet saw. Three
  leaders voting once on two remedies is enough to pass 8 entries.

**2. Searching the decisions for a hazard's number doesn't find it.** This one is small.

- Input: Ann and Bo vote yes on hazard 1's Masks, and Olga adopts it. Pat closes hazard 2 as a duplicate
  of 1, posts hazard 3, "Noise", and withdraws it. Under Decisions, search for "Hazard 1", "Hazard 3",
  "3" and "Withdrawn".
- Right: each finds the row that shows those words. The rows read "Hazard 1 · Level 2" and
  "Hazard 3 · Level 2", and the app names hazards by number everywhere, even in this list.
- Seen: "Hazard 1" finds only hazard 2, and the other three find nothing, as if there were no such
  decision. "Noise" and "Level 2" do find their rows.

### For the owner to decide

README.md or NOTES.md allows each of these. I tried them, and each could hurt the crew. In the first
three, an officer gets round SPEC.md's rule that they can't be rid of a stronger proposal.

1. **A duplicate's remedy is lost if the other hazard's remedy fails.** Olga adopts Precut under Remove it
   on hazard 1. Hazard 2 has Wet saw under Guard it, with 3 yes. Pat closes 2 as a duplicate of 1, and
   declares Precut failed. On the follow-up, the leaders reject Precut and back Masks, and Pat adopts
   it. The decision says "Guard it: Nothing was proposed.", though no leader ever said no to Wet saw.
   The follow-up doesn't link to hazard 2. This needs no ill will. Should it get those proposals too?
2. **A no on one hazard overrides a later yes on its duplicate.** Ann and Bo reject Wet saw on hazard 1.
   It's then proposed on hazard 2, where all three vote yes. Pat closes 2 with no warning, and Masks is
   adopted on hazard 1, before or after. Should a remedy count as being on the other hazard if it's
   rejected there?
3. **One adoption under Remove it lets an officer close any hazard.** Hazard 3, "Trailing cable", has
   adopted Cordless tools there. Hazard 2 has Precut standing, also under Remove it. Pat closes 2 as a
   duplicate of 3, with no vote. It's on record, but nobody can undo it.
4. **A hazard that has a proposal can be withdrawn in two steps,** as NOTES.md asks. Hazard 2's Masks is
   workable. Pat posts hazard 3, closes 2 as its duplicate, and withdraws 3. Neither is on the board, and
   there's no job. Honest officers can do something like it: Pat picks "Dusty stairs" in her form, Olga
   rewords that to "Loose scaffold", and Pat's closing is accepted with the old title still in her form.
5. **A follow-up that's closed as a duplicate takes its warning with it.** Masks is adopted on hazard 1
   and fails. Pat closes the follow-up as a duplicate of hazard 2, where Masks has two yeses. Hazard 2
   says "Ready for the safety officer to adopt", and nothing on its page mentions the failure.
6. **A manager can make one leader a majority.** Only Ann has said no to Wet saw, and she has backed
   Masks. Max disables Bo and Cy, and Olga adopts Masks. The decision does list both changes. Should
   there be a least number of leaders?
7. **An officer can't tell two people of one name apart.** "Who's responsible?" lists "Wes (Worker)"
   twice, so a job can go to the wrong one.

### What I tried

- **On the built server:** a stranger, a repeated request, and numbers, dates and text at and past their
  limits. An adoption raced a stronger proposal, and a closing raced both that and the opposite closing,
  50 times each, and just one of each pair was saved. With 2,000 jobs, and a failure that copied 2,000
  long proposals, the failure and each list took under 0.05 s. They read the same after `kill -9`.
- **In scenes:** lost, late and repeated requests, reloads, and forms that were overtaken by a proposal,
  a vote or another officer. Ties, no leaders, a chain of duplicates, and titles with odd spaces in the
  list to choose from. Invitations that had expired, were disabled or differed in capitals, and a
  restart with another ADMIN_EMAIL. Bad addresses, and random steps as an officer, a leader and a manager.
- **In Chromium:** the list of decisions, two dialogs, one of them on a phone, and printing.
- **Not tried:** damaged data files, the older releases' data, and a real mail relay.
