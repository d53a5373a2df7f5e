# Strongest Safeguard First

A web app in which a building crew chooses how to handle a hazard. The safety officer posts it, and
the crew proposes remedies on a ladder of five steps: remove it, substitute, guard it, change the
procedure or wear protection. The crew leaders vote, with a reason for every no. The officer can
adopt a remedy only once the stronger ones are ruled out, and everyone can then read why they were.

## Starting it

    ADMIN_NAME="Max Reid" ADMIN_EMAIL=max@example.com ADMIN_PASSWORD=… stet run --watch

That needs Node 22.15 or later. Open http://127.0.0.1:8081, and sign in as that site manager. Under
People, invite a safety officer and the crew leaders. Workers can be invited too, or join and wait to
be let in. `stet run` prints the mail that it would send, and so does a built server with SMTP=log.
With no settings the server still starts, but has no manager to let anyone in.

NOTES.md says who may do what, and lists the rules.

## What's proved

`stet prove` shows these of every change that the server can make. They're also checked as it's saved.

- A remedy is adopted only if more than half of the crew leaders find it workable, and more than half
  have rejected each proposal on a stronger step that has been saved by then.
- Nobody deletes or changes a proposal, or withdraws or rewords a hazard that has one.
- Only the crew proposes and only leaders vote, each in their own name. No vote is erased.
- Only a safety officer posts, changes or closes a hazard.
- A closed hazard, its proposals and its votes never change.
- Only a site manager changes the list of leaders, and each change is put on record.

It also shows these of the functions that count and decide.

- Each leader counts once, by their latest vote, and nobody else counts.
- An officer's adoption on an open hazard is accepted whenever the first rule allows it. A separate
  check, that they've seen every remedy on that step or a stronger one, is only tested.
- The remedy that's picked as the strongest still standing isn't rejected, and all on stronger steps
  are. Which is picked among several on one step is only tested.

## What's only tested

- A no without a reason is refused. That's checked on every call.
- The list of leaders follows the accounts' roles.
- Visitors and newcomers learn nothing of the site, and only managers see email addresses.
- Everything on the page, including the votes that a remedy is waiting for, the history and the
  reasons in a decision.
- Screens that are out of date, people acting at once, lost replies and crashes.

Run the tests with `stet test`. With `--scripts`, it also opens the built server's page in Chromium.

## Reading the code

Start at src/voting.stet, which counts the votes. src/state.stet has the tables, which are private to
it and its parts: access.stet for reading, changes.stet for editing, and rules.stet. The other files
in src/ export what the screens in site/src/ call, and share/ has what both sides use. After changing
a saved type, run `stet accept`.

The page uses Stet's look, data table, dialogs, menus, toasts, icons, avatars and relative times. It
leaves out the tabs, since each list has an address and the five steps have to be seen together. It
has no uploads, since this toolchain lacks the packages that shrink a photo and strip its location.

## Putting it online
Stet's pages are experimental, and `stet doc KNOWN.pages` lists their known bugs.

For a hosting service, run `stet release --verify --target x86_64-linux-gnu` and then `stet deploy docker`, which adds a Dockerfile and out/backup. Ship everything in out/, and give it these settings. `stet doc DEPLOY BACKUPS` has the rest.
- HOST=0.0.0.0 serves other machines, and PORT is 8080 by default. HOSTS lists the names that people call it by, separated by commas, such as notes.example.com or a router's nas.lan or nas.fritz.box. The server refuses any other, apart from an address or a local name such as localhost.
- STET_BEHIND_PROXY=https says that a proxy in front of it handles TLS. With no proxy, as on a local network, set it to `none`. Passwords and cookies then travel unencrypted.
- DATA is the folder that it saves in, which has to be on a disk that lasts. After the first start, set DATA_THERE=1, so that it won't start empty if that disk is missing. Back it up with `out/backup --from FOLDER --to NEW_FOLDER`, and never with cp.
- ADMIN_EMAIL and ADMIN_PASSWORD add a site manager, and ADMIN_NAME is optional. Use an address that's yours, since its mail can reset the password. If no manager can sign in, a new address adds another. Managers can demote or disable each other.
- SMTP is the mail relay's HOST:PORT, and SMTP_LOGIN is user:password@HOST if it needs a login. MAIL_FROM is the sender's address, and SITE_URL is where a mail's links lead.
