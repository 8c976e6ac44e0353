# Go-Between

A private channel for neighbors in supportive housing. Each writes freely to a staff mediator, who drafts a calmer version, and that crosses over once its sender approves it. The mediator also proposes terms. Each resident answers in private, and the terms that both accept make up an agreement that they can print.

Residents can ask for a mediator, and everyone is shown and emailed when something is waiting. A coordinator gives out roles, and can hand a mediation to someone else. NOTES.md has the rules and the open questions.

    ADMIN_EMAIL=you@example.com ADMIN_PASSWORD=… stet run --watch    # http://127.0.0.1:8081
    stet prove && stet test --scripts

Sign in as that first coordinator, invite two residents from People, and open a mediation. `stet run` prints each invitation's link in place of mailing it. The tests and `--watch` need Node 22.15 or later, and the tests also use Chromium and Python 3.

## What's proved
For every change that the server can make (src/rules.stet):
- A message crosses over only by its sender's own act, in the words of a draft that the mediator wrote. It's never changed or removed afterward, and never crosses twice.
- A message that's saved as private, withdrawn or held back stays that way, so it never crosses.
- Nobody writes in another's name or their neighbor's thread, and an original never changes.
- Only the mediator words terms. Only a resident gives their own answer, and to the current wording. Rewording clears both answers.
- A mediation keeps its two residents. Only a coordinator changes its mediator, and that's recorded. Only its mediator closes it, and then no message, term or answer changes.

For single calls:
- An approval sends, and an acceptance is of, exactly the wording that the call says was on the screen.
- The agreement that the server sends has only terms whose current wording both residents accept. It leaves none out, given that terms are numbered without gaps, which is only tested.
- Adding or changing a neighbor's original or draft makes no difference to the private thread, shared messages, terms or agreement that a resident is sent (src/secrecy.stet).

The proofs take Stet's store and sign-in on trust.

## What's only tested
- That nothing else gives a neighbor's messages away, such as a count, a refusal or an email, and that their answers and requests stay hidden.
- That strangers and other staff are turned away from each call, and that the right people's calls succeed.
- Stale screens, races, lost replies, crashes and restarts.
- Accounts, the counts of what's waiting, the emails, and everything that the page shows.

No check can stop a mediator from repeating something private in a term or a note.

## Reading the code
src/rows.stet has the data, src/rules.stet how it may change, and src/access.stet who may see it. The other files in src/ export what the screens in site/src/ call. Most tests start from the three people in src/cast.tests.

The page uses Stet's look, tabs, dialogs, menus, toasts, combobox, data table and prose diff. It leaves out three parts that might have fit:
- Panes, since a mediator who sees one thread at a time is less likely to write to the wrong resident.
- Tooltips, since each hint is written out, where a phone can show it too.
- Relative times, since in a dispute it matters just when something was said.

## Putting it online
Stet's pages are experimental, and `stet doc KNOWN.pages` lists their known bugs.

For a hosting service, run `stet release --verify --target x86_64-linux-gnu` and then `stet deploy docker`, which adds a Dockerfile and out/backup. Ship everything in out/, and give it these settings. `stet doc DEPLOY BACKUPS` has the rest.
- HOST=0.0.0.0 serves other machines, and PORT is 8080 by default. HOSTS lists the names that people call it by, separated by commas, such as notes.example.com or a router's nas.lan or nas.fritz.box. The server refuses any other, apart from an address or a local name such as localhost.
- STET_BEHIND_PROXY=https says that a proxy in front of it handles TLS. With no proxy, as on a local network, set it to `none`. Passwords and cookies then travel unencrypted.
- DATA is the folder that it saves in, which has to be on a disk that lasts. After the first start, set DATA_THERE=1, so that it won't start empty if that disk is missing. Back it up with `out/backup --from FOLDER --to NEW_FOLDER`, and never with cp. It isn't encrypted, so whoever can read it can read every message.
- ADMIN_EMAIL and ADMIN_PASSWORD add the first coordinator. Use an address that's yours, since its mail can reset the password. Coordinators can demote or disable each other. If none can sign in, a new address adds another.
- SMTP is the mail relay's HOST:PORT, and SMTP_LOGIN is user:password@HOST if it needs a login. MAIL_FROM is the sender's address, and SITE_URL is where a mail's links lead.
