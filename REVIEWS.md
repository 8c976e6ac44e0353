# Reviews

## 2027-01-08, of a9b6227
I read all of the server and the page, and then ran the built server with headless Chromium, and scenes by `stet eval`. Ann and Bo are the residents, and Mia is their mediator.

I found nothing wrong with strangers and visitors, four approvals racing a new draft, a kill and a power cut, a changed ADMIN_EMAIL, or blank, overlong and HTML-like text. Nor with signing out offline, Back after a sign-out, or pages that were left open, hidden or behind another site for 32 real minutes, apart from bug 2. Bo's page received nothing while Ann wrote. With about 1,000 long messages, 200 terms and 1,000 reports, Mia's list and reports came within 32 ms, and before the reports her screen loaded in 1.7 s. I didn't try another browser, or a real mail relay.

### Bugs
**1. A private message stays on a shared computer's disk after its writer signs out.**
- Input: in Chromium, Ann picks "Keep this between us", types "I am afraid of Bo, please do not tell him", and sends it six seconds later. She signs out, and the browser is closed.
- Right answer: her words aren't on that computer. NOTES.md says "Nothing that's typed is stored on the device, since neighbors may share a computer", and SPEC.md that a resident never sees the other's originals.
- What happened: in the browser's profile, `strings -el Default/Sessions/*` printed the whole sentence. Anyone who can read that profile's files can do so, with no password for the app. An unsent message stayed too, after Ann chose "Leave and lose it" at the Home link, and after her page locked and Bo signed in. The app itself never showed Bo the words. A page can prevent this: with `autocomplete="off"` put on the box by hand, nothing was left.

**2. A page never locks while the "Leave and lose it?" question is up.**
- Input: Ann has her private conversation open, with a few unsent words in the box. She presses "Sign out" and walks away, without answering the browser's question. The Home link does the same.
- Right answer: after 30 minutes the page shows nothing private. NOTES.md says "Half an hour after I walk away, nobody at that computer can read or do anything as me."
- What happened: after 32 real minutes, her conversation and unsent words were still on the page behind the question. It locked only once someone answered. A page with no question up had locked by then. (Headless Chromium takes no picture while it asks, so I read the page's visible text at the instant that the question closed.)

**3. One stray click throws away a request for a mediator.**
- Input: Ann presses "Ask for a mediator", writes her account of the trouble, and clicks beside the dialog or presses Escape.
- Right answer: she's asked first, or her words are there when she opens it again. She didn't press Cancel, and they can run to 4,000 characters. NOTES.md has the page ask before unsent words are lost by leaving, though it names only a link, a reload and a sign-out.
- What happened: the dialog closed with no question or notice, and was empty when she opened it again. Escape loses a report's note in the same way.

**4. Searching All mediations for a status finds nothing.**
- Input: Mia has two mediations, and is disabled. A coordinator searches All mediations for "Needs a mediator".
- Right answer: both rows, since each shows those very words.
- What happened: "No results". Searching for "stranded", which is on no screen, found both.

**5. Closing can drop the check-in that was asked for.**
- Input: Mia ticks "Follow up with a check-in", replaces the days with a space, and presses "Close it".
- Right answer: a refusal, as for 0, 91 or "seven", since a check-in is 1 to 90 days ahead.
- What happened: it closed with no check-in, and no error.

### For the owner to decide
I saw each of these. They may be as you want them, but could hurt someone.
- **Should closing hide a message that Mia hasn't seen?** Ann sent "He has a knife", with the default choice of a draft, while Mia's closing question was open. It closed with no warning, and then neither Mia's card nor her tab counted anything to read. A "Keep this between us" message is counted as unread even then.
- **Should Mia be able to tell two residents of the same name apart?** Her tabs, and the "Write to" boxes, then read alike, so she could send one's private matter to the other.
- **Should a neighbor on the staff see the other's row in People?** It gives their email address, and whether they're disabled, which a resident isn't told. If both are on the staff, Bo can also reach Ann unapproved, by inviting a newcomer named "Ann, I know where you park".
- **Should the next person land where the last one was?** When Bo signs in on Ann's locked page, he gets her address, such as their mediation's Follow-up tab. That tells him what she was looking at.
- **Should removing a term take its words out of earlier reports?** A resident who reported on it still sees them there, though NOTES.md says that they "see only that it was removed".
- **Should a report be refused if its follow-up has ended and another has begun?** One whose form was opened in the first is saved in the second. NOTES.md says that it's refused once the follow-up has ended.

## 2027-01-08, of 33f1169
The code is the same as in the review above, so I looked where that one didn't, and haven't repeated its findings. I read the server and the page, and ran the built server with headless Chromium and a small SMTP relay on the same machine, and some scenes.

I found nothing wrong with:
- A relay that refuses, defers or hangs for some addresses. The others' emails came on time, and later ones reached everyone.
- Odd email addresses, old invitation and reset links, two coordinators removing each other at once, or ADMIN_EMAIL set to a resident's address.
- Upgrading from 404f07a with a page open and emails waiting, a second server on the same data, or a missing data folder.
- An outage that begins as Ann sends or follows a link, or a script that fails to load at first. Each page was locked after 32 real minutes, and neither a key nor a reload opened it.
- Bo going Back through Ann's history, locking with a menu or dialog open, typing during a slow send, nine tabs, a phone's width, or the print layout while a notice quotes private words.

I couldn't try a backup or `stet deploy docker`, whose tools aren't in this copy of Stet. I didn't try another browser, or a relay that needs TLS or a login.

### Bugs
**1. A mediator who gets her mediation back isn't emailed about what came meanwhile.**
- Input: a coordinator disables Mia. Ann, who is told that she can carry on, writes "He has a knife". Ten minutes later the coordinator enables Mia again. Making her a resident and then a mediator again does the same.
- Right answer: Mia gets the usual email once she's back, as a new mediator does at a handover. NOTES.md says "Someone who has news gets an email five minutes later."
- What happened: nobody was emailed in the next 48 hours, though Mia's card said "1 private message to read". Ann's card again said "through mia", and the mediation no longer needed a mediator, so only Mia's happening to sign in would bring it to anyone's notice.

**2. Signing out in one tab throws away another tab's unsent message, without asking.**
- Input: Ann has half a message in one tab. She opens the app in a second tab, as an email's link would, and presses "Sign out" there.
- Right answer: she's asked first, as she is in the tab that has the words. NOTES.md says that "the page asks first, at a link, a reload or a sign-out".
- What happened: neither tab asked, and both went to the sign-in screen. When she signed in again on the first, its box was empty, with no notice.

**3. Closing a mediation silently throws away the mediator's half-written term.**
- Input: Mia types in "Propose a term" and doesn't send it. She presses "Close mediation", and then "Close it".
- Right answer: she's warned, or her words are quoted back to her. The same presses quote an unsent message, draft or rewording, and the term is quoted too if the mediation is closed from elsewhere.
- What happened: there was no warning or notice, and the box was empty after reopening. With a message unsent as well, the notice quoted only the message.

### For the owner to decide
I saw each of these. They may be as you want them, but could hurt someone.
- **Should inviting a new name at an address that's already invited be refused, or ask first?** Mia invited Gus at desk@example.com, opened a mediation for him, and wrote him a private message. Another mediator then invited Hal at that address, as might happen with a front desk's or a couple's mailbox, and was told only "The invitation is on its way." Gus's account became Hal's. Hal signed in, was Bo's neighbor in Gus's mediation, and read "Gus, about your relapse". Gus was gone from People.
- **Should "Keep this between us" stay chosen?** After each message the choice goes back to "Draft a version for Bo", even if Ann has already typed on during a slow send. So the second half of a confidence goes to Mia as something to pass on, unless Ann notices. It would still need her approval.
- **Should the 911 and 988 links work without a question?** If Ann has unsent words, pressing either brings up the browser's question about leaving the page, and choosing to stay cancels the link. I saw this in desktop Chromium, and didn't try a phone.
- **Should "Reopen" and "Take it back" ask first?** One click on "Reopen" ends a follow-up, though "End follow-up" beside it asks. Closing again with a check-in didn't bring back "1 term not working". One click on "Take it back" deletes a resident's whole request.
- **Should "Hand over" tell two staff of the same name apart?** It offered "Chris" and "Chris", and the wrong one could then read both private conversations. "New mediation" shows each resident's address for this reason.

Two lines of NOTES.md say a little too much, though I see no harm in either. A mediator who has lost a mediation does get an email that was already in its five-minute wait. And when a mediation is handed back to her, the reports that she read before aren't unread again.
