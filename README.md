# Strongest Safeguard First

This is a web app in which a building crew chooses how to handle a hazard. It makes them rule out the
stronger remedies, with reasons, before they settle for a weaker one. One server is for one building site.

A safety officer posts a hazard. The crew proposes remedies on a ladder of five steps, from the
strongest down: remove it, substitute, guard it, change the procedure or wear protection. The crew
leaders vote on whether each remedy is workable and on the right step. The officer can adopt one only
when most leaders back it and most have rejected every stronger one. Everyone can then read why.

An adopted remedy is a job for a named person, and stays on the board until an officer finds that it
works. If it fails, the crew votes again on a follow-up hazard. If a hazard was posted twice, an officer
closes one as a duplicate of the other. NOTES.md says who may do what, and has the rules in full.

## Trying it

You need Stet 56, and Node 22.15 or later. Start the server from this folder:

    ADMIN_NAME="Max Reid" ADMIN_EMAIL=max@example.com ADMIN_PASSWORD=ladder-and-hard-hat stet run

That makes Max the site manager. The server saves its data in data/, and prints each mail in the
terminal in place of sending it. In this example Ann is the only crew leader, so she is a majority.

1. Open http://127.0.0.1:8080, and sign in as `max@example.com` with the password `ladder-and-hard-hat`.
2. Under **People**, press **Invite someone**, and invite `Olga` at `olga@example.com` as a
   **Safety officer**. Then invite `Ann` at `ann@example.com` as a **Crew leader**.
3. Find the mail to Olga in the terminal, and open its link. Set her password to `ladder-and-hard-hat`,
   press **Sign in with it**, and sign in as `olga@example.com`.
4. Press **Post a hazard**. Call it `Silica dust`, say that it's on `Level 2`, choose **High risk**, and
   post it.
5. Press **Propose** beside **Remove it**, and post `Precut blocks`. Then propose `Wet saw` under
   **Guard it**.
6. Open the link in Ann's mail, and sign in as `ann@example.com` in the same way. Open **Silica dust**,
   and press **Workable** on Wet saw. It can't be adopted yet, since Precut blocks is stronger.
7. Press **Not workable** on Precut blocks, give the reason `Six week lead time`, and press **Vote no**.
   Wet saw is now ready for the safety officer to adopt.
8. Sign out from the menu at the top right, and sign in as Olga. Open **Silica dust**, and press
   **Adopt this remedy**. Nobody proposed a substitute, so she has to say why she's passing over that
   step. Type `None is sold`, make Ann responsible, pick a due date, and press **Adopt**.

The page now shows Wet saw as the adopted remedy, with Ann's job and the reasons against both stronger
steps. On a real site, workers are invited too, or create an account and wait for a manager to let them in.

To see your edits as you make them, stop the server and start it like this. It keeps its data, and serves
the page on port 8081. Without these two settings, an invitation's link would open a blank page on 8080.

    SMTP=log SITE_URL=http://127.0.0.1:8081 stet run --watch

## What's proved

`stet prove` shows that these hold for every request that the server can get. "Most" means more than
half of all the crew leaders.

- **Adoption.** A remedy is adopted only if most leaders find it workable, and most have rejected each
  stronger proposal on that hazard, even one saved a moment before. Every stronger step then has reasons
  against it, from the leaders or else from the officer.
- **Proposals and votes.** Only the crew proposes and only leaders vote, each in their own name. Nobody
  deletes or changes a proposal, or erases a vote. A Wrong step vote leaves the remedy's words on the
  step that it names.
- **Hazards.** Only an officer posts, rewords or closes a hazard, and a closed one never changes. None is
  withdrawn or reworded if it has a proposal, or if a duplicate of it has, however distant.
- **Duplicates.** A hazard is closed as a duplicate only if each of its remedies that the other could
  pass over is rejected or is there too. One that has a yes must be standing there. No closing makes the
  links between duplicates lead in a circle.
- **Jobs.** Each adoption has a job, which only its person reports in place and only an officer checks.
  Nobody answers Works to their own report. A failure posts exactly one follow-up, which has every
  remedy from that hazard and its own duplicates, and no votes.
- **The record.** Each saved entry names whoever made it, and has the time at which it was saved. Nobody's
  name changes. Only a manager changes the leaders, and each such change is recorded once.
- **Nobody is wrongly turned away.** A proposal, a vote, an adoption, the closing of a duplicate and an
  act on a job are accepted whenever the rules allow them and the screen wasn't out of date. A full disk
  can still make one fail.
- **The crew is told the truth.** What the server sends about a hazard has every proposal, each vote that
  counts, and the strongest remedy standing, and its history has every vote. The board is sent just the
  open hazards and the unfinished jobs.
- **Newcomers learn nothing.** Someone who is waiting to be let in is refused each request that's listed
  in src/privacy.stet, in words that don't depend on what's saved.

The proofs trust Stet's sign-in and its store, and stop at the server's reply. They're about changes, so
of an older release's data the server checks only the numbering of proposals, the votes behind each
decision, and who reported and checked each job.

Three rules aren't proved, but are checked on every call. The leaders are just the enabled accounts with
that role, only a manager gives a role, and a request's text fits its limits.

## What's only tested

- The screens and printouts show what the server sent, and a refused form says why and keeps what was typed.
- A stronger remedy survives a whole chain of duplicates and failures. The proofs take one at a time.
- Which characters can be seen, and which words count as the same, is decided by share/wording.stet. The
  proofs take its word for that.
- Visitors learn nothing of the site, only managers see email addresses, and only officers get the list
  of who can take a job.
- A late vote never undoes a newer one, and a late change of role is refused.
- An officer is able to post, reword and withdraw, and a manager's changes take effect. The list of who's
  disabled or off the crew matches the accounts.
- Each list is in the right order. The list of decisions, a job's Overdue badge, a copy's past, and the
  details on a hazard's card and in the rest of its history are right.
- Old screens, lost replies, crashes and people acting at once do no harm. The races, and many generated
  runs, are compared with plain models of a hazard, a job and a set of duplicates.
- The data of the five releases before this one still opens, and the work for a hazard grows only in step
  with its proposals, up to 10,000.

`stet test` runs the tests, and needs Chromium. With `--scripts`, it also opens the built server's page.
Five tests of the layout only run with `stet test --browser src/layout.tests`.

## Known limits

- Nothing checks that a duplicate is really the same hazard, and a closing can't be undone. Once one
  hazard has adopted a remedy under Remove it, an officer can close any other as its duplicate.
- A yes counts only on its own hazard. So by closing through a third hazard, an officer can get a remedy
  that has a yes onto one where it's rejected.
- A failed remedy loses its warning if a Wrong step copies it to another step, or if its follow-up is
  closed as a duplicate. It can then be adopted again with nothing on its card to say that it failed.
- A remedy can be rejected on two steps by Wrong step votes alone, though nobody has called it unworkable.
- There's no least number of leaders, so a manager can make one leader a majority. The decision lists
  those changes.
- Someone who has only been invited counts as a leader, and can be given a job. If their mail never
  arrives, votes can stall, and only the server's log says why.
- "Let in as a worker" gives that role even to an account that another manager has just disabled. It
  stays disabled, but a later Enable puts it straight on the crew.
- Two people may have the same name, and an officer who is giving out a job can't then tell them apart.
- The form for adopting doesn't list the other remedies on that step. To read a new one, the officer has
  to cancel, which loses what they've typed.
- The search under Decisions doesn't find a hazard by its number or by "Withdrawn". The one under People
  doesn't find "Invited" or "Disabled".
- While a dialog is open, the browser prints that in place of the hazard.
- One save can write 64 MiB, so a failure can't be declared if it would copy some 30,000 long remedies.
- If a data file is cut short after a crash, the server opens without the lost part, and only its log
  warns of that.

## Reading the code

Start at src/voting.stet, which counts the votes, and src/tracking.stet, which has a job's stages.
src/state.stet has the tables. Each feature has a file in src/state/, with all that reads, changes and
checks its rows. Most other files in src/ export what the screens in site/src/ call, and share/ has what
both sides use. Each file's tests are beside it, and src/helpers.tests has what they share.

After changing a saved type, run `stet accept`. Commit what `stet prove` saves in proofs/.

The page uses Stet's look, data table, dialogs, menus, combobox, toasts, icons, avatars and relative
times. It leaves out the tabs, since each list has an address and the five steps have to be seen
together. It has no uploads, since this toolchain lacks the packages that shrink a photo and strip
its location. The person responsible is picked from a plain select, and not the combobox, since a
crew is short enough to scroll through, and that gets a phone's own picker.

## Putting it online

Stet's pages are experimental. The steps below haven't been tried with Docker, a backup, or a mail relay
that needs TLS or a login.

For a hosting service, run `stet release --verify --target x86_64-linux-gnu` and then `stet deploy docker`, which adds a Dockerfile and out/backup. Ship everything in out/, and give it these settings.

- HOST=0.0.0.0 serves other machines, and PORT is 8080 by default. HOSTS lists the names that people call it by, separated by commas, such as notes.example.com or a router's nas.lan or nas.fritz.box. The server refuses any other, apart from an address or a local name such as localhost.
- STET_BEHIND_PROXY=https says that a proxy in front of it handles TLS. With no proxy, as on a local network, set it to `none`. Passwords and cookies then travel unencrypted.
- DATA is the folder that it saves in, which has to be on a disk that lasts. After the first start, set DATA_THERE=1, so that it won't start empty if that disk is missing. Back it up with `out/backup --from FOLDER --to NEW_FOLDER`, and never with cp.
- ADMIN_EMAIL and ADMIN_PASSWORD add a site manager, and ADMIN_NAME is optional. Use an address that's yours, since its mail can reset the password. If no manager can sign in, a new address adds another. Managers can demote or disable each other.
- SMTP is the mail relay's HOST:PORT, and SMTP_LOGIN is user:password@HOST if it needs a login. MAIL_FROM is the sender's address, and SITE_URL is where a mail's links lead.
