# Go-Between

Go-Between is a web app for neighbors in supportive housing who have a dispute. Each resident writes freely to a staff mediator, who drafts a calmer version, and that crosses over to the neighbor once its sender approves it. The mediator also proposes terms. Each resident answers in private, and the terms that both accept make up an agreement that they can print. After closing the mediation, the mediator can set a check-in, at which each resident tells her in private how the terms are working.

Residents can ask for a mediator, and everyone is shown and emailed when something is waiting for them. A coordinator gives out roles, and can hand a mediation to another mediator. Neighbors may share a computer, so everyone is signed out after 30 minutes without use. The app is made for a program in the United States. NOTES.md has its rules in full.

## Try it
Start the server from this folder. It builds first, and is ready once it prints `ready 8080`.

    ADMIN_EMAIL=mia@example.com ADMIN_PASSWORD=just-for-trying stet run

You'll play three people. A browser's tabs share one sign-in, so press "Sign out" each time that you change person, or give each person a browser profile of their own. The addresses needn't be real, since `stet run` prints each email in the terminal in place of sending it.

1. Open http://127.0.0.1:8080, and sign in with the address and password above. This account is named Coordinator, and it will be the mediator.
2. In People, press "Invite someone", and invite Ann at ann@example.com as a resident. Invite Bo at bo@example.com too. The terminal prints a link for each, which has `/reset#` in it.
3. In Home, press "New mediation". Choose Ann and Bo, give it the topic Noise, and press "Open mediation".
4. Sign out. Open Ann's link and set a password of at least 8 characters, and press "Sign in with it" to get back to the sign-in screen. Do the same with Bo's link.
5. As Ann, open Noise, write "Bo's TV is driving me mad", and press "Send to Coordinator".
6. As the mediator, open Noise and press "Write a draft". Write "Could the TV be quieter at night?", and press "Ask for approval". Then go to Terms, and press "Quiet hours" and "Propose to both".
7. As Ann, open Noise, and press "Approve and send" and "Yes, send it". Then go to Terms, and press "Accept".
8. As Bo, open Noise. Shared has the calmer message, and Ann's own words are nowhere. Go to Terms, and press "Accept". The term is now in Agreement, for all three.

Ctrl-C stops the server. It keeps everything in data/, so delete that folder to start again.

## What's proved
A proved promise holds for every input, and not just for those that a test tries. The proofs have limits, which are listed below. Here a *neighbor* is someone I've had a mediation with, whatever their role is now, and a *thread* is one resident's private conversation with the mediator. These are the five main promises to a resident.

1. **Nothing reaches my neighbor unless I approve it.** A message crosses over only by my own act, in exactly the words of the mediator's draft that I approved. It crosses once, and never changes. One that's private, withdrawn or held back never crosses.
2. **My neighbor can't tell what I do in private.** Their screens are sent the same whatever I've written, answered, reported, read or asked for, and whatever has been drafted for me. The one exception is my answer to a term that's in the agreement. This holds even if they join the staff.
3. **The agreement has just what we both accept.** A term is there only while we both accept its current wording, and rewording it clears both answers. Only I can answer for myself, and I can take back a yes while the mediation is open.
4. **Only we and our mediator can read what's written in our mediation.** Everyone else is refused, including a mediator who has left the staff or become a neighbor of ours. A neighbor on the staff can't become my mediator or change anyone's name.
5. **Nobody can speak for me, or change what I said.** My messages and reports are saved as I made them, and are shown under my name. No message, term or answer changes while the mediation is closed.

### The smaller promises
**Messages.** Only the mediator drafts or holds a message, and only its sender withdraws it or sends a draft back. Each of those steps changes just the message that was named. While the mediation is open, a resident can always write until their thread is full, withdraw what's on its way, and approve the draft that's waiting. A thread is sent whole, and so are the shared messages, in the order that they crossed.

**Terms and closing.** Only the mediator words terms, and closes or reopens a mediation. The list of terms has all that aren't removed, and marks just the agreed ones. A mediation isn't closed if a resident has written a message beyond those that the call says were on the screen.

**Follow-ups.** Only the mediator sets, moves or ends a check-in. It needs an agreed term, is set for exactly the days that were given, and never comes or falls overdue early. During a follow-up, and only then, a resident can report on any agreed wording, up to 500 times. A term's "latest" report is on its present wording, and from the present follow-up. A check-in is finished just when every agreed term has been reported on since it came, by both residents for the mediator, and by themselves for a resident. It's dated by the report that finished it, and neither a later report nor a new mediator undoes that. Nobody is told that it's finished while they have a term to report on.

**Staff and accounts.** A mediation keeps its two residents, and their accounts are never removed. Nobody who has been a resident in a mediation is made a coordinator. Only a coordinator who has never been one puts people on the staff, changes other staff's accounts, lists all the mediations, or hands one over, which is recorded. The exception is the coordinator that ADMIN_EMAIL adds. Staff can't change a neighbor's account, or read, take up or dismiss their request for a mediator. An invitation never changes a name, and only leads to a new account or one that has the name that was given. A mediation is listed as needing a mediator just while it's open or followed up and has lost its own, and only for its residents and the coordinators.

**Secrets.** Mine make no difference to how my neighbor is refused when they write, approve, send back, withdraw, answer, report, ask or mark something as read. My reports make no difference to when a check-in comes or falls overdue, or to my neighbor's reminder, and they email nobody but the mediator.

### Where the proofs stop
- They end at the server. They don't cover which call a button makes, or how a reply is drawn. So "what I approved" and "what I accepted" mean the wording that the call says was on the screen, and "can always" assumes a screen that's up to date.
- They know people only by their accounts. They can't tell if one person has two, or if two people are in a dispute before their first mediation.
- They take Stet's store and sign-in on trust, and say nothing of a call that panics, or of how long one takes.
- They're about changes, and those in src/rules.stet are checked again before each change is saved. Of rows that an earlier release saved, the server only checks, as it starts, that terms, messages and reports are numbered without gaps.
- The secrecy proofs cover only the calls that src/secrecy.stet lists. They also wouldn't notice if a shared message were sent with its number in its sender's thread, which would tell how much that person had written.
- Three promises are proved of one shared function, and it's only tested that each call uses it properly. So these rest on tests: the days of a check-in that's set while closing, who can take up or dismiss a request, and who can invite someone again or rename other staff.
- It isn't proved that emails about reports stop if the mediator loses the mediation with nobody in her place, as by becoming a neighbor. That's tested only for one who is disabled.

## What's only tested
- Nothing else gives a secret away, such as an email, an id, a message's number, or a call that's only for staff. The neighbor is tried as a resident, as a mediator, and saved as a coordinator.
- The wrong people get the right refusal from each call, and the right people's other calls succeed, including every query and closing.
- The page tells the server what was on the screen when the closing question opened.
- The list of terms has each answer and reason under the right resident. A term's "latest" report really is the newest, and no report is left out.
- Everyone is signed out after 30 minutes, and a page that's left open shows nothing private, even with its question about unsent words up.
- Nothing typed is left in the browser's files. That's tried in Chromium alone, and the page's source is checked to tell any browser not to save a box.
- A check-in and its reminder come when they're due, and ending or reopening cancels them. An unfinished one is called waiting and then overdue. That only a closed mediation has a check-in is checked on every change.
- The app copes with stale screens, races, lost replies, crashes and restarts.
- The tests also cover the rest of accounts, the counts of what's waiting, the emails, and everything that the page shows, including the order of the first screen.

## Limits
- No check can stop a mediator from repeating something private in a term or a note.
- Whoever reads a mailbox can take its account, by its invitation's link or by "Forgot your password?". So invite each person at an address that only they read.
- A browser may remember the address and password that someone signs in with, and offer them to the next person, so turn that off on a shared computer. The app can't erase what a browser saved under an earlier release, so clear its browsing data once.
- A page can't lock while one of the browser's own pop-ups is up, since the browser stops it until that's answered. To see this, type half a message, reload, and leave the browser's question unanswered for 30 minutes. The same question comes on closing the tab, and when Back or a typed address would leave the app, and the print dialog holds the page up too. The session still ends on time, but the screen stays until the pop-up is closed.
- A locked page hides its screen but still holds it, so as to give back unsent words. Someone who opens the browser's developer tools can read it there.
- The 911 and 988 links haven't been tried on a phone, so check that they bring up the dialer. A computer that can't make calls may be left showing an empty tab. Nothing has been tried in any browser but Chromium.

## Known bugs
1. **A mediator who comes back isn't emailed about what came while she was out.** Disable the mediator, have a resident write, and enable her ten minutes later. Her card counts the message, but no email comes. Making her a resident and then a mediator again does the same.
2. **Signing out in one tab throws away another tab's unsent words.** Type half a message in one tab, and press "Sign out" in a second. Neither tab asks, and the box is empty when you sign in again.
3. **Closing a mediation throws away a half-written term.** As the mediator, type in "Propose a term", and then press "Close mediation" and "Close it". There's no warning, and the box is empty after reopening.
4. **Closing can drop the check-in that was asked for.** With a term agreed, press "Close mediation", tick "Follow up with a check-in", replace the days with a space, and press "Close it". It closes with no check-in and no error.
5. **Searching All mediations for a status finds nothing.** Disable a mediator who has an open mediation, and search for "Needs a mediator". There are no results, though its row has those words. Searching for "stranded" finds it.

## Working on it
These two commands check the proofs and run the tests, which takes several minutes. The tests need Node 22.15 or later, Chromium and Python 3.

    stet prove
    stet test --scripts

Adding `--watch` to `stet run` serves the page at http://127.0.0.1:8081, and keeps it up to date as you edit. The printed links still say 8080, so change that to 8081. AGENTS.md has what to remember when you add a feature.

The server is in src/. Begin with rows.stet, which has the data, and rules.stet, which says how it may change. seats.stet says who has a place in a mediation, access.stet what they may read, and powers.stet what staff may do to accounts. finishing.stet and the two secrecy*.stet files hold only proofs. Most of the other files export the calls for one feature, and have their tests beside them. Those start from the three people in cast.tests, and share helpers.tests. The scripts in test/ run the built server.

The page is in site/src/. There, facts.stet names the basic facts that the screens go by, presence.stet decides what counts as using the app, and unsent.stet asks before unsent words are lost.

The page uses Stet's look, tabs, dialogs, menus, toasts, combobox, data table and prose diff. It leaves out four parts that might have fit:
- `dialog.confirm` for the questions about unsent words, since those have to go when the page locks. They're drawn in Stet's AlertDialog.
- Panes, since a mediator who sees one thread at a time is less likely to write to the wrong resident.
- Tooltips, since each hint is written out, where a phone can show it too.
- Relative times, since in a dispute it matters just when something was said.

## Putting it online
Stet's pages are experimental, and `stet doc KNOWN.pages` lists their known bugs.

For a hosting service, run `stet release --verify --target x86_64-linux-gnu` and then `stet deploy docker`, which adds a Dockerfile and out/backup. Ship everything in out/, and give it these settings. `stet doc DEPLOY BACKUPS` has the rest.
- HOST=0.0.0.0 serves other machines, and PORT is 8080 by default. HOSTS lists the names that people call it by, separated by commas, such as notes.example.com or a router's nas.lan or nas.fritz.box. The server refuses any other, apart from an address or a local name such as localhost.
- STET_BEHIND_PROXY=https says that a proxy in front of it handles TLS. With no proxy, as on a local network, set it to `none`. Passwords and cookies then travel unencrypted.
- DATA is the folder that it saves in, which has to be on a disk that lasts. After the first start, set DATA_THERE=1, so that it won't start empty if that disk is missing. Back it up with `out/backup --from FOLDER --to NEW_FOLDER`, and never with cp. It isn't encrypted, so whoever can read it can read every message.
- ADMIN_EMAIL and ADMIN_PASSWORD add the first coordinator, whose password needs at least 8 characters. Use an address that's yours, since its mail can reset the password. Coordinators can demote or disable each other. If none can sign in, or the only ones left have had a mediation and so count as mediators, a new address adds another.
- SMTP is the mail relay's HOST:PORT, and SMTP_LOGIN is user:password@HOST if it needs a login. MAIL_FROM is the sender's address, and SITE_URL is where a mail's links lead.
