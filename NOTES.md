# Notes

## Rules that must always hold
Who may see and do what:
- A **resident** sees only their own mediations. In one, they see their private conversation with the mediator, including the drafts of their own messages. They also see the messages that have crossed over, the terms, their own answers and reports, and the agreement.
- A **mediator** opens mediations, and invites residents. They see all of a mediation that they run, including what came before it was handed to them, and nothing of any other. They lose it if it's handed over, while they aren't staff, and for good if they become either resident's neighbor.
- A **coordinator** is a mediator who also gives out roles and hands mediations over. They see who is in each mediation, its topic, and whether it's being followed up, with the check-in's date. They see nothing that's written in one that they don't run, and nothing about its reports.
- A **neighbor** is the other resident in any of my mediations, open or closed. I can't tell anything that they do in private. If they join the staff, they still can't read or remove my request for a mediator, tell that I've made one, or change my account.
- A **visitor** sees only the sign-in screens. Nobody joins without an invitation, and an invitation never changes whose account it is.
- Nobody who has been a resident in a mediation has a coordinator's powers. They may be a mediator.

Shared computers:
- Half an hour after I walk away, nobody at that computer can read or do anything as me. No question from the page keeps it from locking. README.md gives the limits, which are the browser's own pop-ups and its developer tools.
- Nothing that I write is stored on the device, by the page or by the browser. That covers every box, including names and searches. The browser may remember my own address and password at sign-in, so that password managers work.

Messages:
- I never see my neighbor's own words, or a draft that they didn't approve. I can't even tell that they've written.
- Nothing crosses over in my name unless I approved it, in exactly the words that I was shown.
- A message crosses over once, and can't be changed or taken back afterward.
- What I mark as just for the mediator, or withdraw, never crosses over.
- Nobody can write in my name, or change what I wrote.
- Only the mediator writes drafts, or holds a message back. Only I send back or withdraw my own.

Terms:
- A term is in the agreement only while both of us accept its current wording, and rewording it clears both answers.
- Only I can answer for myself, and only the mediator proposes, rewords or removes a term.
- My neighbor never sees my answer or my reason. They learn that I've accepted only if they accept too, and can't tell a no from no answer yet, unless my no takes a term out of the agreement.

Mediations:
- A mediation is between two different residents, who never change. Neither can be its mediator, and nor can any neighbor of theirs.
- Every change of mediator is recorded, and both residents see it.
- A mediation never closes over a message that came after its mediator was asked to confirm.
- Closing fixes the agreement. Nothing is written, carried or answered in a closed mediation, apart from the reports in a follow-up.

Follow-ups:
- Only the mediator sets a check-in or ends a follow-up, and only a closed mediation is followed up.
- My neighbor can't tell whether, when or what I've reported, from any screen, count, refusal or email. So a resident is never told that the whole check-in is finished.
- Only I report for myself, and my report is never changed, removed or attached to other words.
- Nothing in a follow-up changes the agreement or anyone's answer to a term, or carries anything to my neighbor.
- I'm never told that a check-in is finished while I still have a term to report on.
- A finished check-in stays finished, with the same date, until another is set or the follow-up ends.

## Other rules
Sizes:
- A message or a request has up to 4,000 characters, a reason or a report's note 1,000, a term 300 and a topic 80. A private conversation holds 500 messages, and each resident can make 500 reports in a mediation, over all of its follow-ups.

Locking and unsent words:
- The 30 minutes run from the last key, click or touch in the app, whether the page is open or not. Typing counts as use, and so does opening or reloading the app. News arriving doesn't, and nor does scrolling with a wheel, or using another device. The time is kept to within about five seconds, and the sign-in screen gives the limit.
- A locked page shows nothing private. Any question on it about unsent words goes as if the answer were no, and none is asked while it's locked, since that would tell the next person that something was written. The same person gets their unsent words back by signing in on it, and nobody else does. Someone else lands at the same address, which may tell them which tab of a mediation was open.
- Leaving a screen loses what's unsent on it, so the page asks first at a link, Back or a sign-out, and the browser asks at a reload or on closing the tab. The 911 and 988 links open apart from the page, so they ask nothing and lose nothing.
- Once anything is entered in a request for a mediator or a report, Escape asks before closing its dialog. So does a click beside the request's, and one beside a report's does nothing. Cancel closes either at once. The staff's dialogs, which hold only a name, an address, a topic or a number, close without asking.

Accounts:
- Only staff set names, so that a name can't be used to send a neighbor a message. Staff who have a neighbor can name a newcomer, but can't change anyone's name. So if both neighbors are on the staff, one could put words before the other in People, as a newcomer's name.
- An address that's already invited can be invited again only under exactly the account's present name, which sends a new link. Any other name is refused, the refusal says whose the invitation is, and nothing is changed or mailed. Staff who have a neighbor are only told that they may not. Rename corrects a name, and withdrawing the invitation frees the address.
- A mediation can be opened for someone who has only been invited. Their invitation can then be sent again or disabled, but not withdrawn, and the refusal tells any of the staff that they're in a mediation.
- Making someone a coordinator, by a change of role or an invitation, is refused with the reason if they've been a resident in a mediation. One who was saved as a coordinator earlier is a mediator in every way, and is listed as one.
- A resident isn't told that their neighbor's account is disabled, since that's for the mediator to say. A neighbor on the staff does see it in People, along with their address.

Requests for a mediator:
- A resident can have one request at a time. Any of the staff can read it, apart from known neighbors, and the form warns of that. No other resident can. It's deleted once it's taken up, marked as handled or taken back, and "Take it back" doesn't ask first.
- A request can't be taken up once its resident is disabled or on the staff. The refusal names them, and it can still be marked as handled.

Messages and terms:
- After each message, a resident's choice goes back to asking for a draft, even if the last was "Keep this between us".
- The mediator can hold a message back for good, with a reason that only its sender sees.
- News that comes to an open screen counts as read only once someone presses a key, clicks or touches it. Nobody is told what anyone else has read.
- A mediator's tabs go in order of name, and a rename leaves them in the same person's conversation. Two people of the same name read alike there, and in "Hand over".
- A resident can change their answer to a term at any time while the mediation is open.
- The mediator can remove a term, even an agreed one. The list of terms then says only that it was removed, but earlier reports on it keep its words. Rewording doesn't hide a term's words, since residents are shown what changed.

A lost mediator:
- An open or followed-up mediation has no mediator while its mediator is disabled, off the staff or either resident's neighbor. Both residents see that on its screen and its card, and never why. They can do all that they could before, and are told that the next mediator will read what they write. A check-in still comes. Coordinators are emailed, and their first screen says how many mediations need a mediator.

Closing:
- The closing question says how many messages still need a draft, if any do, and keeps that up to date. The mediator may close anyway, which leaves any message that's on its way unsent. "Reopen" picks those up where they were, and doesn't ask first.
- Closing is refused if either resident has written a message of either kind since the question opened, even one that they've withdrawn. The question goes, the screen says why, no check-in is set and nobody is emailed. Approving a draft or sending one back doesn't stop a closing, and nor does the mediator's own message.
- A closed mediation is kept for good.

Follow-ups:
- The mediator can set a check-in when closing, if she ticks the box, or later while it's closed. The agreement has to have a term. The check-in is 1 to 90 days of 24 hours ahead, and the form offers 14.
- The mediation is then followed up until she ends that or reopens it. Its card and screen say so. They and the printed agreement give the check-in's date until it has come.
- In a follow-up, a resident can report "Working", "Partly" or "Not working" on a term in the agreement, with an optional note.
- A report is on the wording that was shown when its form was opened. If that has left the agreement, or the mediation is no longer followed up, it's refused and the note stays. If another follow-up has begun meanwhile, it's saved in that one.
- A later report on a term becomes the latest, and the earlier ones stay. Once a follow-up ends, none of its reports counts as latest, even in a later one.
- When the check-in comes, a report is wanted on each agreed term: from both residents on the mediator's screens, and from just themselves on a resident's, which counts the terms that are left. Any verdict counts, and reports from before the check-in don't. A report is wanted even from someone who is disabled or has made their 500.
- From then on, the card and screen say where it stands, and keep up without a reload. It's **waiting** while a report is still wanted, and **overdue** if one still is three days of 24 hours after its date. Both give that date. It's **finished** once none is, with the date of the report that finished it. Finishing doesn't end the follow-up, and residents can still report.
- Setting another check-in starts it over within the same follow-up, and replaces the count and the reminder. Ending the follow-up or reopening cancels them.
- The mediator's card counts the reports that she hasn't read, even after the follow-up, and the terms where either latest report is "Not working". After a handover, all the reports are unread for the new mediator, apart from any that she read when it was hers before.
- The first screen lists followed-up mediations between the open and the closed ones, with the finished ones last, and each group by its check-in's date. The mediator's has those with a term that isn't working ahead of all the rest, in that same order.

Emails:
- Someone who has news gets one email five minutes later, which covers all that came meanwhile. It has no names, topics or words from the app. One that's already in its wait still goes if a check-in is then moved or canceled. A mediator who has lost a mediation gets none about it, apart from one that was already in its wait.
- Both residents are emailed when a check-in is set, is moved or comes, and when the mediator ends the follow-up. Closing with a check-in makes one email each. Whoever still has a term to report on three days after its date gets one reminder. A report emails the mediator, and finishing emails nobody.
- An email that fell due while the server was down goes out once it's back. If the check-in's and the reminder both did, they make one. The log warns of an email only when it's late, and not during its wait.
