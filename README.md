# Strongest Safeguard First

A web app in which a building crew chooses how to handle a hazard. The safety officer posts it, and
the crew proposes remedies on a ladder of five steps: remove it, substitute, guard it, change the
procedure or wear protection. The crew leaders vote on whether each is workable and on its true step,
with a reason for every no. The officer can adopt a remedy only once the stronger ones are rejected,
and has to explain each stronger step that the leaders didn't rule out. Everyone can then read why.

Each adoption is a job for a named person, with a due date. It stays on the board until they report
it in place and another person, an officer, finds that it works. If an officer declares that it has
failed, the crew votes again on a follow-up hazard, which starts with all of the same proposals and
those of its duplicates.

The app can't tell a remedy's true step, so it relies on the leaders to vote Wrong step. Nor can it
tell that a hazard was posted twice, so an officer closes one as a duplicate of the other. That's
refused while the duplicate has a stronger remedy standing that the other lacks, or one with a yes
that the other has rejected.

Two remedies have the same words if they differ only in capitals, spacing, how an accent was typed,
characters that aren't drawn, or curly apostrophes and quotation marks for straight ones. Any other
punctuation makes a difference, so "Wet saw" and "Wet saw." are two remedies. So do letters that
only look alike. Words are saved as they were typed.

## Starting it

    ADMIN_NAME="Max Reid" ADMIN_EMAIL=max@example.com ADMIN_PASSWORD=… stet run --watch

That needs Node 22.15 or later. Open http://127.0.0.1:8081, and sign in as that site manager. Under
People, invite a safety officer and the crew leaders. Workers can be invited too, or join and wait to
be let in. `stet run` prints the mail that it would send, and so does a built server with SMTP=log.
With no settings the server still starts, but has no manager to let anyone in.

NOTES.md says who may do what, and lists the rules.

## What's proved

`stet prove` shows that every change the server can make keeps these rules. They're also checked as
it's saved. "Most" means more than half of all the crew leaders.

**Votes and adoption**

- A remedy is adopted only if most leaders find it workable, and most have rejected each of that
  hazard's stronger proposals, even one saved a moment before. Each leader counts once, by their
  latest vote, and nobody else counts. A Wrong step counts as a no.
- Each stronger step then has reasons against it. The officer gives one if the step has no proposal, or
  if each of its proposals has a Wrong step vote that counts. On any other step, most leaders have
  written why a remedy there won't work.
- A Wrong step names another step, and once it's saved, the remedy's words are on that step.
- Only the crew proposes and only leaders vote, each in their own name. No vote is erased.
- Nobody deletes or changes a proposal, or withdraws or rewords a hazard that has one. It can still be
  closed as a duplicate, and then no hazard that its links lead to is withdrawn or reworded either.

**Hazards and duplicates**

- Only a safety officer posts, rewords or closes a hazard, and the record names the one who did. A
  rewording keeps what the hazard said before.
- A closed hazard, its proposals and its votes never change.
- A hazard is closed as a duplicate only of another that's open, or whose adopted remedy hasn't failed.
  Following the "Duplicate of" links never leads in a circle.
- As a duplicate is closed, each of its stronger remedies has been rejected by most leaders, or is on
  the same step of the other hazard. If it has a yes that counts, it isn't rejected there. "Stronger"
  means above the other's adopted remedy, or above Wear protection if the other is open. See below for
  what this leaves out.

**Jobs**

- Each adoption has a job. Only the person responsible reports it in place. Only an officer changes it,
  answers a report or declares it failed. Each act needs the job to be at the right stage.
- Nobody answers Works to their own report, and nothing is done to a job once it has failed.
- Nothing on a job's record is changed or erased, and each entry names whoever made it.
- A failure posts exactly one follow-up in the same save, with the next number and the same details.
  It has a copy of each of the failed hazard's proposals, with the same number, step and words.
- After those, it has just copies from the failed hazard's own duplicates. The words of each of their
  proposals end up on its step, and none is added where they're there already.
- Every copy is in the officer's name, has no votes, and keeps who first proposed it.

**The record**

- Only a site manager changes the list of leaders. The record of leaders has each change once, in that
  manager's name, and nothing else.
- Nobody's name ever changes.
- Each new name, title, place, remedy and reason has a letter or a digit that can be seen, and so has
  each act on a job. A follow-up copies old words as they were.
- Everything on record has the time at which it was saved, by the server's clock.

### Nobody is wrongly turned away

This is proved of the five requests below, as long as their text fits its limits. Each one that's
accepted is saved as it was sent.

- Anyone on the crew can propose a remedy on any step of an open hazard. It's refused only if its words
  can't be seen or are on that step already, or if the hazard has been reworded since they read it.
- A leader can cast any vote on any remedy for an open hazard. It's refused only if a no's reason can't
  be seen, a Wrong step names the remedy's own step or has no visible words to copy, or it would change
  a vote that they've since cast from another screen.
- An officer can adopt a remedy for an open hazard just when the votes allow it, their screen had every
  proposal on its step or a stronger one, they've given each reason that's needed, and the person whom
  they name is on the crew and isn't disabled.
- An officer can close an open hazard as a duplicate just when the rules above allow it, it's worded as
  they read it, the other hasn't been reworded since they chose it, and their reason can be seen. That
  changes no other hazard, and no proposal, vote or job.
- An act on a job is accepted just when the rules above allow it, nobody has acted on the job since it
  was read, and its words can be seen. A change also has to move just the date, or else name another
  person who is on the crew and isn't disabled.

### What the server sends to the page

Nobody on the crew is refused any of this. A hazard's "report" is what its page is drawn from.

- A report has all of the hazard's proposals and no others. Each has the latest vote and reason of every
  leader who counts, or shows that they haven't voted. For a decision or a duplicate, those are the
  leaders of the day that it closed.
- A remedy's Adopt button is for that remedy alone, and only the reader's own vote is marked as theirs.
  The officer is told just which stronger steps need a reason.
- The strongest remedy standing isn't rejected, and all on stronger steps are. It's "Ready for the
  safety officer to adopt" just when the votes allow some remedy, and then they allow that one.
- A decision has the officer's instructions and reasons, and shows each stronger proposal as rejected.
- A duplicate's report and history have the other hazard's number, the officer, the time and the
  reason. Each report has just the numbers of that hazard's own duplicates.
- An officer who closes a duplicate is offered just the other hazards that it may name, each with its
  number, title and place.
- The board has just the open hazards, and asks an officer to adopt just when the votes allow it.
- The board also has just the jobs that are To do or To check, each with its remedy, instructions,
  person, date and stage. So a job stays there until it has failed, or the person responsible has
  reported it and someone else has found that it works.
- A job's card says "Needs someone" just when it's To do and its person is disabled or off the crew. It
  asks the reader to act just when it's their turn, and a hazard's page offers just the acts that they
  may make.
- A hazard's history has every vote, rewording and act on its job, with who, when and their words.
- A hazard's report and history have just the changes of leader that were saved while it was open,
  whatever the clock said.
- The page of leaders has just today's leaders, the size of their majority, and every change.

Someone who is waiting to be let in is refused each request about the site, in words that don't depend
on what's saved. That's proved of the requests that are listed in src/privacy.stet.

### Where the proofs stop

- **Duplicates.** A stronger remedy is proved to be kept at each closing and each failure, one at a time.
  That no weaker one is adopted over it after a chain of those, until a majority has rejected it
  somewhere on the way, is only tested. A yes only counts as its own hazard is closed, and older
  follow-ups lack their duplicates' remedies, as NOTES.md explains. Nothing checks that the two hazards
  are really the same.
- **The page.** The proofs stop at the server's reply, apart from the words "Ready for the safety officer
  to adopt". They don't show that the screen or a printout has all that was sent.
- **Accounts.** The proofs trust Stet's sign-in to say who is calling. They go by two saved lists, of
  the leaders and of who's disabled or off the crew. Changing someone's account is proved to put them
  right on both. That the whole list of leaders matches the accounts is checked at run time, and that
  the other list does is only tested.
- **Faults.** The proofs trust Stet's store, and a request can still fail on a full disk. One save can
  write 64 MiB, so an officer couldn't declare a failure if a hazard and its duplicates had some 30,000
  proposals of the greatest length. Only a yes and an ordinary no are proved never to panic. A Wrong
  step could only do so inside the store, as it saves its copy.
- **What an older release saved.** A new release checks that the saved proposals are numbered in turn,
  that each decision has its votes, and that each job was reported and checked by the right people.
  Every change is proved to keep that so. The other rules aren't checked of old data, even the one on
  circles. For a hazard from the oldest releases, the clock picks the changes of leader.

## What's checked at run time

- The list of leaders is just the enabled accounts that have that role, and only a manager gives a
  role. A change that would break either saves nothing.
- A request's text fits its limits, so a no without a reason is refused.

## What's only tested

- Visitors learn nothing of the site, and only managers see email addresses. The compiler also stops
  a query outside src/people.stet from reading the accounts.
- Only officers get the list of who can take a job, and it has just those people.
- An officer can post, reword and withdraw, and is offered the last two just when they're allowed. A
  manager's changes to an account take effect.
- A manager's change is only made to an account as they saw it, and a late vote never undoes a newer
  one. The proof about votes says when one is refused, by a count that it shares with the code.
- Which characters can be seen, and which words count as the same. The proofs use the code's own
  tests of those, in share/wording.stet.
- A Wrong step makes one copy, and none if the words are there already. That's only proved of the
  function that makes the copy.
- A refused adoption names the step that lacks a reason, and keeps what was typed.
- A refused act on a job, or a refused closing of a duplicate, says why and keeps what was typed. The
  form for closing sends the other hazard as it was when it was chosen, and then shows its new title.
- A printout has every entry of the hazard's history. Those tests run in Chromium.
- The data of the four releases before this one still opens (src/upgrade.tests), and the decisions of
  the first two read "Not tracked". The clock picks the changes of leader for the oldest one's hazards.
- The work for a hazard's card and report, for closing it as a duplicate, and for a failure, grows
  only in step with the proposals, up to 10,000. So does a withdrawal's with the duplicates.
- The order of each list. Among equal remedies the first in the list is proved to lead, but it's
  only tested that that's the earliest.
- The list of decisions, the rest of the history, and who last reworded a hazard. On the board, an open
  hazard's title, place and risk, its small ladder, and its requests for votes.
- When a job is Overdue, the stage, person and date on a hazard's page, and the links between a failed
  hazard and its follow-up.
- What a copy's card shows of its past: who first proposed it, its earlier votes, why it failed, and
  its link to a duplicate. The order of the copies from duplicates.
- How the page draws all of this, including whom a remedy is waiting for, the reasons in a decision,
  and the words "Belongs under" for a Wrong step.
- Screens that are out of date, lost replies and crashes.
- People acting at once. An adoption is raced against a stronger proposal, a changed vote and a
  change of leaders, each with 128 seeds in a thorough run. src/model.tests has the plain model that
  judges most of those races, and generated runs of proposals, votes and changes of leader. Acts on a
  job are raced too, and src/job_model.tests compares those and generated runs with a model of a job.
  src/duplicate_model.tests has a model of closing duplicates, with their follow-ups and withdrawals.
  It races a closing against the opposite one, a stronger proposal and the other hazard's withdrawal.

Run the tests with `stet test`, which needs Chromium. With `--scripts`, it also opens the built
server's page there.
Five tests of the layout and of printing only run with `stet test --browser src/layout.tests`.

## Reading the code

Start at src/voting.stet, which counts the votes, and src/tracking.stet, which has a job's stages.
src/state.stet has the tables, which are private to it and its parts in src/state/, one for each
feature.

Most other files in src/ export what the screens in site/src/ call, and share/ has what both
sides use. After changing a saved type, run `stet accept`. Commit what `stet prove` saves in proofs/.

The page uses Stet's look, data table, dialogs, menus, combobox, toasts, icons, avatars and relative
times. It leaves out the tabs, since each list has an address and the five steps have to be seen
together. It has no uploads, since this toolchain lacks the packages that shrink a photo and strip
its location. The person responsible is picked from a plain select, and not the combobox, since a
crew is short enough to scroll through, and that gets a phone's own picker.

## Putting it online
Stet's pages are experimental, and `stet doc KNOWN.pages` lists their known bugs.

For a hosting service, run `stet release --verify --target x86_64-linux-gnu` and then `stet deploy docker`, which adds a Dockerfile and out/backup. Ship everything in out/, and give it these settings. `stet doc DEPLOY BACKUPS` has the rest.
- HOST=0.0.0.0 serves other machines, and PORT is 8080 by default. HOSTS lists the names that people call it by, separated by commas, such as notes.example.com or a router's nas.lan or nas.fritz.box. The server refuses any other, apart from an address or a local name such as localhost.
- STET_BEHIND_PROXY=https says that a proxy in front of it handles TLS. With no proxy, as on a local network, set it to `none`. Passwords and cookies then travel unencrypted.
- DATA is the folder that it saves in, which has to be on a disk that lasts. After the first start, set DATA_THERE=1, so that it won't start empty if that disk is missing. Back it up with `out/backup --from FOLDER --to NEW_FOLDER`, and never with cp.
- ADMIN_EMAIL and ADMIN_PASSWORD add a site manager, and ADMIN_NAME is optional. Use an address that's yours, since its mail can reset the password. If no manager can sign in, a new address adds another. Managers can demote or disable each other.
- SMTP is the mail relay's HOST:PORT, and SMTP_LOGIN is user:password@HOST if it needs a login. MAIL_FROM is the sender's address, and SITE_URL is where a mail's links lead.
