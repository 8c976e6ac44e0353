# Go-Between

A private channel for neighbors in supportive housing. Each writes freely to a staff mediator, who drafts a calmer version, and that crosses over once its sender approves it. The mediator also proposes terms. Each resident answers in private, and the terms that both accept make up an agreement that they can print. After closing, the mediator can follow up with a check-in, and each resident tells her in private how the terms are working. Each card says whether its check-in is waiting, overdue or finished, which for a resident goes by their own reports alone.

Residents can ask for a mediator, and everyone is shown and emailed when something is waiting. A coordinator gives out roles, is told when a mediation loses its mediator, and can hand it to someone else. Neighbors may share a computer, so everyone is signed out after 30 minutes without use. NOTES.md has the rules and the open questions.

    ADMIN_EMAIL=you@example.com ADMIN_PASSWORD=… stet run --watch    # http://127.0.0.1:8081
    stet prove && stet test --scripts

Sign in as that first coordinator, invite two residents from People, and open a mediation. `stet run` prints each invitation's link in place of mailing it. The tests and `--watch` need Node 22.15 or later, and the tests also use Chromium and Python 3.

## What's proved
For every change that the server can make, and checked again before each is saved (src/rules.stet):
- A message crosses over only by its sender's own act, in the words of a draft that the mediator wrote. It goes after those that crossed before, is never changed or removed, and never crosses twice.
- A message that's saved as private, withdrawn or held back stays that way, and never crosses.
- Nobody writes in another's name or their neighbor's thread, and an original never changes. Only the mediator drafts a message or holds it back. Only its sender withdraws it, or sends a draft back with a reason.
- Only the mediator words terms. Only a resident gives their own answer, and to the current wording. Rewording clears both answers.
- Terms, the messages in each thread, and each resident's reports are numbered without gaps.
- A mediation keeps its two residents. Only a coordinator who has never been a resident in a mediation changes its mediator, and that's recorded. Only its mediator closes it, and then no message, term or answer changes.
- Only its mediator sets, moves or ends a check-in. Nobody else does more than take it to its next stage, and never early. Each follow-up has a new number.
- Only a resident reports for themselves, during a follow-up, and on a wording that's in the agreement. A report is never changed or removed.
- A neighbor who joins the staff can't become my mediator or act as it, or change anyone's name.

For what a call saves:
- A message is saved as it was written. One that's sent as "Keep this between us" is saved as private.
- Drafting, holding, sending back and withdrawing each do that to just the message that was named, with the words that were given.
- An approval sends, and an acceptance is of, exactly the wording that the call says was on the screen.
- While a mediation is open, a resident can always write until their thread is full, and withdraw what's on its way. From a screen that's up to date, they can always approve a draft, and take back a yes.
- A check-in is set only if the agreement has a term, and for exactly the days that were given.
- A report is saved as it was made, on the wording that the call says was on the screen. It's taken just when it's a resident's, in a follow-up, on an agreed wording, and within their 500.

For accounts:
- Apart from the coordinator that ADMIN_EMAIL adds, people are put on the staff only by a coordinator who has never been a resident in a mediation.
- Nobody who has been a resident in a mediation is made a coordinator. One who was saved as a coordinator earlier is refused the list of all mediations.
- Staff aren't given permission to change a neighbor's account, and only a coordinator who has never been a resident in a mediation is given it for other staff. That each call asks about the right account is only tested.
- A resident's account isn't removed once they're in a mediation.

For what the server sends:
- A thread has all of its messages, each with its own words, author and stage.
- The shared messages are just those that crossed over in this mediation, each once, in order, word for word and under its sender's name.
- The agreement has every term whose current wording both residents accept, and no other. The list of terms has all that aren't removed, and marks just those same ones as "In the agreement".
- Each report that's sent has the wording, verdict, note and time that it was saved with, under its own resident. One that's sent as a term's latest is on that term's wording, and from the follow-up that's under way. That it's the last such, and that none is left out, is only tested.
- A check-in is sent as finished just when it has come, and each agreed term has been reported on since: by both residents for the mediator, and by themselves for a resident. Its time is the latest among each one's first such report on each term. Nobody is sent that together with a term to report on (src/finishing.stet).
- While the check-in's date, the agreement and the earlier reports stay as they are, it stays finished at that same time, whatever is reported next and whoever takes over as mediator.
- Anyone but a mediation's residents and its mediator is refused its overview, threads, shared messages, terms, agreement and reports. So is a mediator who has stopped being staff, or has become either resident's neighbor.
- A neighbor on the staff isn't sent my request for a mediator, and can't take it up or dismiss it.
- A mediation is listed as needing a mediator just while it's open or followed up, and its mediator is disabled, off the staff or either resident's neighbor. It's listed for its residents and the coordinators, and nobody else.

For secrets, whatever the neighbor's role is now (src/secrecy.stet):
- My originals, drafts, reasons, reports, request and what I've read make no difference to my neighbor's list of mediations, which of them need a mediator, their own request, or any part of a mediation's screen, including the counts of what's waiting and whether their check-in is finished. Nor does my answer to a term that isn't in the agreement.
- They make no difference to whether or how my neighbor is refused when they write, approve, send back, withdraw, answer, report, ask or mark something as read.
- No private step, by me or the mediator, changes anything that those replies depend on, unless it's an answer to a term that was in the agreement or is now.
- My report starts no email but the mediator's. My reports make no difference to a check-in's stage, or to whether my neighbor is sent a reminder.

Where the proofs stop:
- They know people by their accounts, and two as neighbors only once they've had a mediation. They can't tell if one person has two accounts.
- They take Stet's store and sign-in on trust, and say nothing of a call that panics, or of how long one takes.
- They end at the server's exports, so they don't cover which call a button makes, or how a reply is drawn.
- The rules are about changes. Of rows that an earlier release saved, only the numbering is checked, as the server starts.
- The secrecy proofs cover only the calls that src/secrecy.stet lists. They treat all of a delivery as known, though its key has its message's number, which would tell how much its sender had written.

## What's only tested
- That nothing else gives a secret away, such as an email, an id, that number, or a call that's only for staff. The neighbor is tried as a resident, as a mediator, and saved as a coordinator.
- That the wrong people get the right refusal from each call, and that the right people's other calls succeed, including every query.
- That the list of terms has each answer and reason under the right resident.
- Signing out after 30 minutes, and what a page that's left open shows. Such a page hides its screen but still holds it, so as to give back unsent words, and someone who opens the browser's developer tools could read it there.
- That a check-in and its reminder come when they're due, that ending or reopening cancels them, that an unfinished one is called waiting and then overdue, and the order of the first screen. That only a closed mediation has a check-in is checked on every change.
- Stale screens, races, lost replies, crashes and restarts.
- The rest of accounts, that the counts of what's waiting are right, the emails, and everything that the page shows.

No check can stop a mediator from repeating something private in a term or a note.

## Reading the code
src/rows.stet has the data, src/rules.stet how it may change, and src/access.stet who may see it. src/finishing.stet and the two secrecy*.stet files hold only proofs. The other files in src/ export what the screens in site/src/ call. site/src/presence.stet decides what counts as using the app. Most tests start from the three people in src/cast.tests.

The page uses Stet's look, tabs, dialogs, menus, toasts, combobox, data table and prose diff. It leaves out three parts that might have fit:
- Panes, since a mediator who sees one thread at a time is less likely to write to the wrong resident.
- Tooltips, since each hint is written out, where a phone can show it too.
- Relative times, since in a dispute it matters just when something was said.

## Putting it online
Stet's pages are experimental, and `stet doc KNOWN.pages` lists their known bugs.

For a hosting service, run `stet release --verify --target x86_64-linux-gnu` and then `stet deploy docker`, which adds a Dockerfile and out/backup. Ship everything in out/, and give it these settings. `stet doc DEPLOY BACKUPS` has the rest.
- HOST=0.0.0.0 serves other machines, and PORT is 8080 by default. HOSTS lists the names that people call it by, separated by commas, such as notes.example.com or a router's nas.lan or nas.fritz.box. The server refuses any other, apart from an address or a local name such as localhost.
- STET_BEHIND_PROXY=https says that a proxy in front of it handles TLS. With no proxy, as on a local network, set it to `none`. Passwords and cookies then travel unencrypted.
- DATA is the folder that it saves in, which has to be on a disk that lasts. After the first start, set DATA_THERE=1, so that it won't start empty if that disk is missing. Back it up with `out/backup --from FOLDER --to NEW_FOLDER`, and never with cp. It isn't encrypted, so whoever can read it can read every message.
- ADMIN_EMAIL and ADMIN_PASSWORD add the first coordinator. Use an address that's yours, since its mail can reset the password. Coordinators can demote or disable each other. If none can sign in, or the only ones left have had a mediation and so count as mediators, a new address adds another.
- SMTP is the mail relay's HOST:PORT, and SMTP_LOGIN is user:password@HOST if it needs a login. MAIL_FROM is the sender's address, and SITE_URL is where a mail's links lead.
