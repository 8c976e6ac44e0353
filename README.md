# Go-Between

A private channel for neighbors in supportive housing. Each writes freely to a staff mediator, who drafts a calmer version, and that crosses over once its sender approves it. The mediator also proposes terms. Each resident answers in private, and the terms that both accept make up an agreement that they can print. After closing, the mediator can follow up with a check-in, and each resident tells her in private how the terms are working. Each card says whether its check-in is waiting, overdue or finished, which for a resident goes by their own reports alone.

Residents can ask for a mediator, and everyone is shown and emailed when something is waiting. A coordinator gives out roles, is told when a mediation loses its mediator, and can hand it to someone else. Neighbors may share a computer, so everyone is signed out after 30 minutes without use. NOTES.md has the rules and the open questions.

    ADMIN_EMAIL=you@example.com ADMIN_PASSWORD=… stet run --watch    # http://127.0.0.1:8081
    stet prove && stet test --scripts

Sign in as that first coordinator, invite two residents from People, and open a mediation. `stet run` prints each invitation's link in place of mailing it. The tests and `--watch` need Node 22.15 or later, and the tests also use Chromium and Python 3.

## What's proved
A *neighbor* here is someone I've had a mediation with, whatever their role is now. A *thread* is one resident's private conversation with the mediator. A rule marked † is only partly proved, as "Where the proofs stop" explains.

For every change that the server can make, and checked again before each is saved (src/rules.stet):
- A message crosses over only by its sender's own act, in the words of a draft that the mediator wrote. It goes after those that crossed before, is never changed or removed, and never crosses twice.
- A message that's saved as private, withdrawn or held back stays that way, and never crosses.
- Nobody writes in another's name or their neighbor's thread, and an original never changes. Only the mediator drafts a message or holds it back. Only its sender withdraws it, or sends a draft back with a reason.
- Only the mediator words terms. Only a resident gives their own answer, and to the current wording. Rewording clears both answers.
- Terms, the messages in each thread, and each resident's reports are numbered without gaps.
- A mediation keeps its two residents. Only a coordinator who has never been a resident in a mediation changes its mediator, and that's recorded. Only its mediator closes or reopens it, and no message, term or answer changes while it's closed.
- Only its mediator sets, moves or ends a check-in. Left alone, it never comes or falls overdue early. Each follow-up has a new number.
- Only a resident reports for themselves, during a follow-up, and on a wording that's in the agreement. A report is never changed or removed.
- A neighbor who joins the staff can't become my mediator or act as it, or change anyone's name.

For what a call saves:
- A message is saved as it was written. One that's sent as "Keep this between us" is saved as private.
- Drafting, holding, sending back and withdrawing each do that to just the message that was named, with the words that were given.
- An approval sends, and an acceptance is of, exactly the wording that the call says was on the screen.
- While a mediation is open, a resident can always write until their thread is full, and withdraw what's on its way. From a screen that's up to date, they can always approve a draft, and take back a yes.
- A mediation isn't closed if either resident has written a message beyond those that the call says were on the screen. That the page says so as of the closing question, and that closing otherwise works, is only tested.
- A check-in is set only if the agreement has a term, and for exactly the days that were given. †
- A report is saved as it was made, on the wording that the call says was on the screen. During a follow-up, a resident can always report on an agreed wording, until they've made 500 reports.

For accounts:
- Apart from the coordinator that ADMIN_EMAIL adds, people are put on the staff only by a coordinator who has never been a resident in a mediation.
- Nobody who has been a resident in a mediation is made a coordinator. One who was saved as a coordinator earlier is refused the list of all mediations.
- Staff can't change a neighbor's account. Other staff's accounts can be changed only by a coordinator who has never been a resident in a mediation. †
- An invitation never changes anyone's name, and its link is only ever to a new account or to one that already has the name that was given.
- A resident's account isn't removed once they're in a mediation.

For what the server sends:
- A thread has all of its messages, each with its own words, author and stage.
- The shared messages are just those that crossed over in this mediation, each once, in order, word for word and under its sender's name.
- The agreement has every term whose current wording both residents accept, and no other. The list of terms has all that aren't removed, and marks just those same ones as "In the agreement".
- Each report has the wording, verdict, note and time that it was saved with, under its own resident. A term's "latest" report is on that term's wording, and from the current follow-up. That it really is the newest, and that no report is left out, is only tested.
- A check-in is finished just when every agreed term has been reported on since it came. The mediator's needs both residents' reports, and a resident's needs only their own. It's dated by the report that finished it, and nobody is told that it's finished while they have a term to report on (src/finishing.stet).
- Later reports and a change of mediator don't undo a finished check-in, or move its date.
- Anyone but a mediation's residents and its mediator is refused its overview, threads, shared messages, terms, agreement and reports. So is a mediator who has stopped being staff, or has become either resident's neighbor.
- A neighbor on the staff isn't sent my request for a mediator.
- Nor can they take it up or dismiss it. †
- A mediation is listed as needing a mediator just while it's open or followed up, and its mediator is disabled, off the staff or either resident's neighbor. It's listed for its residents and the coordinators, and nobody else.

For my secrets, which are my own words, my drafts, reasons and reports, my request for a mediator, what I've read, and my answer to any term that isn't in the agreement (src/secrecy.stet):
- My neighbor is sent the same whatever my secrets are. That covers their list of mediations, which of those need a mediator, their own request, and all of a mediation's screen, including its counts and whether their check-in is finished.
- My secrets make no difference to whether or how my neighbor is refused when they write, approve, send back, withdraw, answer, report, ask or mark something as read.
- Nothing that I or the mediator do in private changes what my neighbor is sent, unless I answer a term that was in the agreement or is now.
- My reports make no difference to when a check-in comes or falls overdue, or to whether my neighbor is sent a reminder.
- My report emails nobody but the mediator. It isn't proved that those emails stop if she loses the mediation with nobody in her place, as by becoming my neighbor, and that's tested only for one who is disabled.

Where the proofs stop:
- A rule marked † is proved of one shared function, and it's only tested that each call uses that function properly. So these rest on tests: the days of a check-in that's set while closing, who can take up or dismiss a request, and who can invite someone again or rename other staff.
- They know people only by their accounts. They can't tell if one person has two, or if two people are in a dispute before their first mediation.
- They take Stet's store and sign-in on trust, and say nothing of a call that panics, or of how long one takes.
- They end at the server's exports, so they don't cover which call a button makes, or how a reply is drawn.
- The rules are about changes. Of rows that an earlier release saved, only the numbering is checked, as the server starts.
- The secrecy proofs cover only the calls that src/secrecy.stet lists. They also wouldn't notice if a shared message were sent with its number in its sender's thread, which would tell how much that person had written.

## What's only tested
- That nothing else gives a secret away, such as an email, an id, that number, or a call that's only for staff. The neighbor is tried as a resident, as a mediator, and saved as a coordinator.
- That the wrong people get the right refusal from each call, and that the right people's other calls succeed, including every query.
- That the list of terms has each answer and reason under the right resident.
- Signing out after 30 minutes, and what a page that's left open shows, even with its question about unsent words up. Such a page hides its screen but still holds it, so as to give back unsent words, and someone who opens the browser's developer tools could read it there.
- That nothing typed is left in the browser's files. That's tried in Chromium alone, and the page's source is checked to tell any browser not to save a box.
- That a check-in and its reminder come when they're due, that ending or reopening cancels them, that an unfinished one is called waiting and then overdue, and the order of the first screen. That only a closed mediation has a check-in is checked on every change.
- Stale screens, races, lost replies, crashes and restarts.
- The rest of accounts, that the counts of what's waiting are right, the emails, and everything that the page shows.

## Limits
- No check can stop a mediator from repeating something private in a term or a note.
- Whoever reads a mailbox can take its account, by its invitation's link or by resetting its password. So invite each person at an address that only they read.
- A browser may still remember the address and password that someone signs in with, so turn that off on a shared computer. The app can't erase what a browser saved under an earlier release, so clear its browsing data once.
- A page can't lock while one of the browser's own pop-ups is up, since the browser stops it until that's answered. One asks about unsent words at a reload, on closing the tab, and when Back or a typed address would leave the app. The print dialog is another. The session still ends on time, but what's on the screen stays there until the pop-up is closed.

## Known bugs
REVIEWS.md has the steps for each of these. Its other bugs are fixed.
- A mediator who is enabled or put back on the staff isn't emailed about what came while she was out.
- Signing out in one tab throws away another tab's unsent words, without asking.
- Closing a mediation throws away the mediator's half-written term, without a warning.
- Closing with the check-in ticked and only a space for its days sets no check-in, and gives no error.
- Searching All mediations for the status "Needs a mediator" finds nothing.

## Reading the code
src/rows.stet has the data, src/rules.stet how it may change, and src/access.stet who may see it. src/finishing.stet and the two secrecy*.stet files hold only proofs. The other files in src/ export what the screens in site/src/ call. site/src/presence.stet decides what counts as using the app, and site/src/unsent.stet asks before unsent words are lost. Most tests start from the three people in src/cast.tests.

The page uses Stet's look, tabs, dialogs, menus, toasts, combobox, data table and prose diff. It leaves out four parts that might have fit:
- `dialog.confirm` for the questions about unsent words, since those have to go when the page locks. They're drawn in Stet's AlertDialog.
- Panes, since a mediator who sees one thread at a time is less likely to write to the wrong resident.
- Tooltips, since each hint is written out, where a phone can show it too.
- Relative times, since in a dispute it matters just when something was said.

## Putting it online
Stet's pages are experimental, and `stet doc KNOWN.pages` lists their known bugs.

For a hosting service, run `stet release --verify --target x86_64-linux-gnu` and then `stet deploy docker`, which adds a Dockerfile and out/backup. Ship everything in out/, and give it these settings. `stet doc DEPLOY BACKUPS` has the rest.
- HOST=0.0.0.0 serves other machines, and PORT is 8080 by default. HOSTS lists the names that people call it by, separated by commas, such as notes.example.com or a router's nas.lan or nas.fritz.box. The server refuses any other, apart from an address or a local name such as localhost.
- STET_BEHIND_PROXY=https says that a proxy in front of it handles TLS. With no proxy, as on a local network, set it to `none`. Passwords and cookies then travel unencrypted.
- DATA is the folder that it saves in, which has to be on a disk that lasts. After the first start, set DATA_THERE=1, so that it won't start empty if that disk is missing. Back it up with `out/backup --from FOLDER --to NEW_FOLDER`, and never with cp. It isn't encrypted, so whoever can read it can read every message.
- ADMIN_EMAIL and ADMIN_PASSWORD add the first coordinator. Use an address that's yours, since its mail can reset the password. Coordinators can demote or disable each other. If none can sign in, or the only ones left have had a mediation and so count as mediators, a new address adds another.
- SMTP is the mail relay's HOST:PORT, and SMTP_LOGIN is user:password@HOST if it needs a login. MAIL_FROM is the sender's address, and SITE_URL is where a mail's links lead.
