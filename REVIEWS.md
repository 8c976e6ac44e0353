# Reviews

## 2027-01-08, of a9b6227
I read all of the server and the page, and then ran the built server with headless Chromium, and scenes by `stet eval`. Ann and Bo are the residents, and Mia is their mediator.

I found nothing wrong with strangers and visitors, four approvals racing a new draft, a kill and a power cut, a changed ADMIN_EMAIL, or blank, overlong and HTML-like text. Nor with signing out offline, Back after a sign-out, or pages that were left open, hidden or behind another site for 32 real minutes, apart from bug 2. Bo's page received nothing while Ann wrote. With about 1,000 long messages, 200 terms and 1,000 reports, Mia's list and reports came within 32 ms, and before the reports her screen loaded in 1.7 s. I didn't try another browser, or a real mail relay.

### Bugs
**1. A private message stays on a shared computer's disk after its writer signs out.**
- Input: in Chromium, Ann picks "Keep this between us", types "I am afraid of Bo, please do not tell him", and sends it six seconds later. She signs out, and the browser is closed.
- Right answer: her words aren't on that computer. NOTES.md says "Nothing that's typed is stored on the device, since neighbors may share a computer", and SPEC.md that a resident never sees the other's originals.
- What happened: in the browser's profile, `strings -el Default/Sessions/*` printed the whole sentence. Anyone who can read that profile's files can do so, with no password for the app. An unsent message stayed too, after Ann chose "Leave and lose it" at the Home link, and after her page locked and Bo signed in. The app itself never showed Bo the words. A page can prevent this: with `autocomplete="off"` put on the box by hand, nothing was left.

**2. A page never locks while the "Leave and lose it?" question is up.**
- Input: Ann has her private conversation open, with a few unsent words in the box. She presses "Sign out" and walks away, without answering the browser's question. The Home link does the same.
- Right answer: after 30 minutes the page shows nothing private. NOTES.md says "Half an hour after I walk away, nobody at that computer can read or do anything as me."
- What happened: after 32 real minutes, her conversation and unsent words were still on the page behind the question. It locked only once someone answered. A page with no question up had locked by then. (Headless Chromium takes no picture while it asks, so I read the page's visible text at the instant that the question closed.)

**3. One stray click throws away a request for a mediator.**
- Input: Ann presses "Ask for a mediator", writes her account of the trouble, and clicks beside the dialog or presses Escape.
- Right answer: she's asked first, or her words are there when she opens it again. She didn't press Cancel, and they can run to 4,000 characters. NOTES.md has the page ask before unsent words are lost by leaving, though it names only a link, a reload and a sign-out.
- What happened: the dialog closed with no question or notice, and was empty when she opened it again. Escape loses a report's note in the same way.

**4. Searching All mediations for a status finds nothing.**
- Input: Mia has two mediations, and is disabled. A coordinator searches All mediations for "Needs a mediator".
- Right answer: both rows, since each shows those very words.
- What happened: "No results". Searching for "stranded", which is on no screen, found both.

**5. Closing can drop the check-in that was asked for.**
- Input: Mia ticks "Follow up with a check-in", replaces the days with a space, and presses "Close it".
- Right answer: a refusal, as for 0, 91 or "seven", since a check-in is 1 to 90 days ahead.
- What happened: it closed with no check-in, and no error.

### For the owner to decide
I saw each of these. They may be as you want them, but could hurt someone.
- **Should closing hide a message that Mia hasn't seen?** Ann sent "He has a knife", with the default choice of a draft, while Mia's closing question was open. It closed with no warning, and then neither Mia's card nor her tab counted anything to read. A "Keep this between us" message is counted as unread even then.
- **Should Mia be able to tell two residents of the same name apart?** Her tabs, and the "Write to" boxes, then read alike, so she could send one's private matter to the other.
- **Should a neighbor on the staff see the other's row in People?** It gives their email address, and whether they're disabled, which a resident isn't told. If both are on the staff, Bo can also reach Ann unapproved, by inviting a newcomer named "Ann, I know where you park".
- **Should the next person land where the last one was?** When Bo signs in on Ann's locked page, he gets her address, such as their mediation's Follow-up tab. That tells him what she was looking at.
- **Should removing a term take its words out of earlier reports?** A resident who reported on it still sees them there, though NOTES.md says that they "see only that it was removed".
- **Should a report be refused if its follow-up has ended and another has begun?** One whose form was opened in the first is saved in the second. NOTES.md says that it's refused once the follow-up has ended.
