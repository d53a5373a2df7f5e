# Strongest Safeguard First

A web app in which a building crew chooses how to handle a hazard. The safety officer posts it, and
the crew proposes remedies on a ladder of five steps: remove it, substitute, guard it, change the
procedure or wear protection. The crew leaders vote on whether each is workable and on its true step,
with a reason for every no. The officer can adopt a remedy only once the stronger ones are rejected,
and has to explain each stronger step that the leaders didn't rule out. Everyone can then read why.

Each adoption is a job for a named person, with a due date. It stays on the board until they report
it in place and another person, an officer, finds that it works. If an officer declares that it has
failed, the crew votes again on a follow-up hazard, which starts with all of the same proposals.

The app can't tell a remedy's true step, so it relies on the leaders to vote Wrong step. Nor can it
tell that a hazard was posted twice, so an officer closes one as a duplicate of the other. That's
refused if it would get rid of a stronger remedy that the leaders haven't rejected.

## Starting it

    ADMIN_NAME="Max Reid" ADMIN_EMAIL=max@example.com ADMIN_PASSWORD=… stet run --watch

That needs Node 22.15 or later. Open http://127.0.0.1:8081, and sign in as that site manager. Under
People, invite a safety officer and the crew leaders. Workers can be invited too, or join and wait to
be let in. `stet run` prints the mail that it would send, and so does a built server with SMTP=log.
With no settings the server still starts, but has no manager to let anyone in.

NOTES.md says who may do what, and lists the rules.

## What's proved

`stet prove` shows these of every change that the server can make. They're also checked as it's saved.

- A remedy is adopted only if more than half of the crew leaders find it workable, and more than half
  have rejected each proposal on a stronger step that has been saved by then. Each leader counts
  once, by their latest vote, and nobody else counts. A Wrong step counts as a no.
- Each stronger step then has reasons against it. Either most of the leaders have written why a
  remedy on it won't work, or the decision has the officer's reason. It has one for just the stronger
  steps that have no proposal, or where each has a Wrong step as some leader's latest vote.
- A Wrong step names another step, and once it's saved, the remedy's words are on that step.
- Nobody deletes or changes a proposal, or withdraws or rewords a hazard that has one.
- Only the crew proposes and only leaders vote, each in their own name. No vote is erased.
- Only a safety officer posts, changes or closes a hazard. The officer who is named as having posted,
  adopted, withdrawn or closed a duplicate is the one who did. Each rewording goes on record, with who
  made it and what the hazard said before.
- A duplicate names another hazard that's open as it's saved, or has an adopted remedy that hasn't
  failed. Following the "Duplicate of" links never leads in a circle.
- As a duplicate is closed, each of its remedies that's stronger than what has been or could be adopted
  for the other hazard is on that hazard too, or has been rejected by most of the leaders.
- A closed hazard, its proposals and its votes never change, and nor does anyone's name.
- Only a site manager changes the list of leaders. Each change goes on record once, in their name,
  and nothing else does.
- A hazard saves how many changes of leader were on record when it was posted, and when it closed.
- Each adoption has a job. Only the person responsible reports it in place, and only an officer
  changes it, answers a report or declares it failed, each at a stage that allows that. Nobody answers
  Works to their own report, and nothing follows a failure.
- Nothing on a job's record is changed or erased, and each entry names whoever made it.
- A failure posts exactly one follow-up in the same save, with the next number and the same details.
  It has a copy of each proposal and no other, with the same number, step and words. The copies are
  in the officer's name, have no votes, and keep who first proposed them.
- Each reason that a leader or an officer writes has a letter or a digit that can be seen, and so has
  each name, title, place, remedy, withdrawal and act on a job. A follow-up's copies are left as they
  were.
- Everything on record has the time at which it was saved, by the server's clock.

It shows that nobody is wrongly turned away, and that what's accepted is saved as it was sent.

- Anyone on the crew can propose a remedy on any step of an open hazard. It's refused only if it has
  no letter or digit that can be seen, those words are on that step already, or the hazard has been
  reworded since they read it.
- A leader can cast any vote on any remedy for an open hazard. That's refused only if a no's reason
  can't be seen, a Wrong step names the remedy's own step or has no visible words to copy, or it
  would change a vote that they've since cast from another screen.
- An officer can adopt a remedy just when the first rule above allows it, their screen had every
  proposal on its step or a stronger one, they've given each reason that's needed, in up to 500
  characters, and the person whom they name is on the crew and isn't disabled.
- An officer can close an open hazard as a duplicate just when the two rules on that above allow it,
  it hasn't been reworded since they read it, and their reason can be seen. That changes no other
  hazard, and no proposal, vote or job.
- An act on a job is accepted just when the rule above allows it, nobody has acted on the job since
  it was read, and its words can be seen. A change also has to move the date, or else name another
  person who is on the crew and isn't disabled.

It shows these of what the server sends to the page. Nobody on the crew is refused any of it.

- A hazard's report has every proposal and no other, each with the latest vote and reason of every
  leader who counts, or a gap if they haven't voted. Once a remedy is adopted, those are the leaders
  of that day, and each stronger proposal is shown as rejected for good.
- A duplicate's report is counted by the leaders of the day that it closed. That and its history have
  the other hazard's number, the officer, the time and the reason. Each report lists just the numbers
  of its hazard's own duplicates.
- The hazards to choose from are just the others that are open or have a remedy that hasn't failed,
  each with its number, title and place.
- Each remedy in it carries its own number for the Adopt button to send, and marks just the reader's
  ballot as theirs. A decision has the instructions and the reasons that the officer gave.
- The report on an open hazard lists just the steps that an adoption would need a reason for.
- The strongest remedy standing isn't rejected, and all on stronger steps are. It's workable, and so
  "Ready for the safety officer to adopt", just when the votes allow some remedy, and then they
  allow that one.
- The board has just the open hazards, and asks an officer to adopt just when the votes allow it.
- The board also has just the jobs that are To do or To check, each with its remedy, instructions,
  person, date and stage. So a remedy that has a job is there unless it has failed, or the person
  responsible has reported it and someone else has found that it works.
- A job's card says "Needs someone" just when it's To do and its person is listed as away, and asks
  the reader to act just when it's their turn. A hazard's page is offered just the acts that the
  reader may make.
- A hazard's history has every vote, with its remedy's number, every rewording, and every act on its
  job, with who, when and their words. The roster has just the listed leaders, the size of their
  majority, and every change.
- A hazard's report and history have the changes of leader that were saved while it was open, and no
  others, whatever the clock said. That leaves out a hazard that an older release posted.
- Someone who is waiting to be let in is refused each request about the site, in words that don't
  depend on what's saved. That covers the requests that are listed in src/privacy.stet.

### Where the proofs stop

- **Accounts.** In the rules above, a leader is someone on the saved list. Only one function can give
  a role, or disable, enable or remove an account, and it's proved to leave that person's place on
  the list matching their account. The prover can't see inside Stet's accounts, so it isn't proved
  that the whole list matches them all. That's checked at run time. Being away, which
  means disabled or off the crew, goes by a second list. The same function is proved to keep that
  person's place on it right, and the rest is only tested.
- **Before and after a call.** The proofs trust Stet's store, and its sign-in to say who is calling.
  They stop at the reply, apart from the page's choice of the words "Ready for the safety officer to
  adopt". A request can still fail on a full disk. Only a yes and an ordinary no are proved never to
  panic. A Wrong step could only do so in three of the store's own checks, as it proposes. For a
  proposal, it's proved that its number is free. One save can write 64 MiB, so a failure would be
  refused on a hazard with some 30,000 proposals of the greatest length.
- **Duplicates.** The rule on a duplicate's stronger remedies is proved of each closing. That none is
  then passed over at the end of a chain of duplicates is only tested. A later follow-up has only the
  failed hazard's own proposals. That the links make no circle is proved from a server with no
  duplicates, as every older release's is, and isn't checked of the saved rows at a start.
- **Older rows.** Some claims rest on proposals being numbered in turn, on each decision having its
  votes, and on each job having been reported and checked by the right people. Every change is proved
  to keep that, and it's checked of the saved rows when a new release starts. The other rules say
  nothing of what another release saved.

## What's checked at run time

- The list of leaders is just the enabled accounts that have that role, and only a manager gives a
  role. A change that would break either saves nothing.
- A request's text fits its limits, so a no without a reason is refused.

## What's only tested

- Visitors learn nothing of the site, and only managers see email addresses. The compiler also stops
  a query outside src/people.stet from reading the accounts.
- Only officers get the list of who can take a job, and it has just those people.
- An officer can post, reword and withdraw, and a manager's changes to an account take effect.
- A manager's change is only made to an account as they saw it, and a late vote never undoes a newer
  one. The proof about votes says when one is refused, by a count that it shares with the code.
- Which characters can be seen, and which words count as the same. The proofs use the code's own
  tests of those, in share/wording.stet.
- A Wrong step makes one copy, and none if the words are there already. That's only proved of the
  function that makes the copy.
- A refused adoption names the step that lacks a reason, and keeps what was typed.
- A refused act on a job, or a refused closing of a duplicate, says why and keeps what was typed.
- The data of the three releases before this one still opens (src/upgrade.tests), and the decisions of
  the first two read "Not tracked". The clock picks the changes of leader for the oldest one's hazards.
- The work for a hazard's card and report, and for closing it as a duplicate, grows only in step with
  its proposals, up to 10,000.
- The order of each list. Among equal remedies the first in the list is proved to lead, but it's
  only tested that that's the earliest.
- The register, the rest of the history, who last reworded a hazard, and the board's small ladder and
  requests for votes.
- When a job is Overdue, the stage, person and date on a hazard's page, and the links between a failed
  hazard and its follow-up.
- What a copy's card shows of its past: who first proposed it, its earlier votes and why it failed.
- How the page draws all of this, including whom a remedy is waiting for, the reasons in a decision,
  and the words "Belongs under" for a Wrong step.
- Screens that are out of date, lost replies and crashes.
- People acting at once. An adoption is raced against a stronger proposal, a changed vote and a
  change of leaders, each with 128 seeds in a thorough run. src/model.tests has the plain model that
  judges most of those races, and generated runs of proposals, votes and changes of leader. Acts on a
  job are raced too, and src/job_model.tests compares those and generated runs with a model of a job.
  src/duplicate_model.tests has a model of closing duplicates, and races a closing against the opposite
  one and against a stronger proposal.

Run the tests with `stet test`. With `--scripts`, it also opens the built server's page in Chromium.
Five tests of the layout and of printing only run with `stet test --browser src/layout.tests`.

## Reading the code

Start at src/voting.stet, which counts the votes, and src/tracking.stet, which has a job's stages.
src/state.stet has the tables, which are private to it and its parts: access.stet for reading,
changes.stet for editing, rules.stet, and facts.stet for claims.

Most other files in src/ export what the screens in site/src/ call, and share/ has what both
sides use. After changing a saved type, run `stet accept`. Commit what `stet prove` saves in proofs/.

The page uses Stet's look, data table, dialogs, menus, combobox, toasts, icons, avatars and relative
times. It leaves out the tabs, since each list has an address and the five steps have to be seen
together. It has no uploads, since this toolchain lacks the packages that shrink a photo and strip
its location. The person responsible is picked from a plain select, and not the combobox, since a
crew is short enough to scroll through, and that gets a phone's own picker.

## Putting it online
Stet's pages are experimental, and `stet doc KNOWN.pages` lists their known bugs.

For a hosting service, run `stet release --verify --target x86_64-linux-gnu` and then `stet deploy docker`, which adds a Dockerfile and out/backup. Ship everything in out/, and give it these settings. `stet doc DEPLOY BACKUPS` has the rest.
- HOST=0.0.0.0 serves other machines, and PORT is 8080 by default. HOSTS lists the names that people call it by, separated by commas, such as notes.example.com or a router's nas.lan or nas.fritz.box. The server refuses any other, apart from an address or a local name such as localhost.
- STET_BEHIND_PROXY=https says that a proxy in front of it handles TLS. With no proxy, as on a local network, set it to `none`. Passwords and cookies then travel unencrypted.
- DATA is the folder that it saves in, which has to be on a disk that lasts. After the first start, set DATA_THERE=1, so that it won't start empty if that disk is missing. Back it up with `out/backup --from FOLDER --to NEW_FOLDER`, and never with cp.
- ADMIN_EMAIL and ADMIN_PASSWORD add a site manager, and ADMIN_NAME is optional. Use an address that's yours, since its mail can reset the password. If no manager can sign in, a new address adds another. Managers can demote or disable each other.
- SMTP is the mail relay's HOST:PORT, and SMTP_LOGIN is user:password@HOST if it needs a login. MAIL_FROM is the sender's address, and SITE_URL is where a mail's links lead.
