# Notes

## Open questions
- **Should the browser be told not to remember the address that someone signs in with?** Today it isn't, so that password managers go on working. On a shared computer, the next person may then be offered that address, and so learn who uses the app.
- **Should sending a draft back stop a closing, as a new message does?** Today it doesn't, though its reason could say anything. The open question's count of messages that need a draft goes up.

The owner has settled these:
- A sender sees the drafts of their own messages.
- Closing fixes the agreement.
- A new mediator reads the earlier conversations, and residents are shown the handover.
- Any staff may read a request, apart from known neighbors, and the form warns of that.
- A resident isn't told that their neighbor's account is disabled. That's for the mediator to say. A neighbor on the staff does see it in People, along with their address.
- A mediation can be opened for someone who has only been invited.
- Mediations are kept for good, and the program is in the United States.
- A locked page may go on holding its hidden screen, so that the same person gets their unsent words back.
- Both residents are emailed when a check-in is set or moved after closing, and when the mediator ends a follow-up.
- A resident isn't told when the whole check-in is finished, since that would tell them that their neighbor had reported. Their card and screen go by their own reports alone.
- A report is still wanted from someone who can't make one, because they're disabled or have made their 500. That check-in stays overdue until the mediator ends the follow-up or sets another.
- The other questions in REVIEWS.md stay as they work today, and "Other rules" has each.

## Rules that must always hold
Who may see and do what:
- A **resident** sees only their own mediations. In one, they see their private conversation with the mediator, the messages that have crossed over, the terms, their own answers and reports, and the agreement.
- A **mediator** opens mediations, and invites residents. They see all of a mediation that they run, and nothing of any other. They lose it if it's handed over, while they aren't staff, and for good if they become either resident's neighbor.
- A **coordinator** is a mediator who also gives out roles and hands mediations over. They see who is in each mediation, its topic, and whether it's being followed up, with the check-in's date. They see nothing that's written in one that they don't run, and nothing about its reports.
- A **neighbor** is the other resident in any of my mediations, open or closed. If they join the staff, they still can't read or remove my request for a mediator, tell that I've made one, or change my account.
- A **visitor** sees only the sign-in screens. Nobody joins without an invitation.
- An invitation never changes whose account it is.
- Nobody who has been a resident in a mediation has a coordinator's powers. They may be a mediator.
- Half an hour after I walk away, nobody at that computer can read or do anything as me. No question from the page keeps it from locking. README.md gives the limit, which is the browser's own pop-ups.
- Nothing that I write is stored on the device, by the page or by the browser. That covers every box, including names and searches, apart from my own address and password at sign-in.
- I can't tell anything that my neighbor does in private.

Messages:
- I never see my neighbor's own words, or a draft that they didn't approve. I can't even tell that they've written.
- Nothing crosses over in my name unless I approved it, in exactly the words that I was shown.
- A message crosses over once, and can't be changed or taken back afterward.
- What I mark as just for the mediator, or withdraw, never crosses over.
- Nobody can write in my name, or change what I wrote.
- Only the mediator writes drafts, or holds a message back. Only I send back or withdraw my own.

Terms:
- A term is in the agreement only while both of us accept its current wording.
- Rewording a term clears both answers.
- Only I can answer for myself, and only the mediator proposes, rewords or removes a term.
- My neighbor never sees my answer or my reason. They learn that I've accepted only if they accept too, and can't tell a no from no answer yet, unless my no takes a term out of the agreement.

Mediations:
- A mediation is between two different residents, who never change. Neither can be its mediator, and nor can any neighbor of theirs.
- A mediation never closes over a message that came after its mediator was asked to confirm.
- Nothing is written, carried or answered in a closed mediation, apart from the reports in a follow-up.
- Every change of mediator is recorded, and both residents see it.

Follow-ups:
- Only the mediator sets a check-in or ends a follow-up, and only a closed mediation is followed up.
- My neighbor can't tell whether, when or what I've reported, from any screen, count, refusal or email.
- Only I report for myself, and my report is never changed, removed or attached to other words.
- Nothing in a follow-up changes the agreement or anyone's answer to a term, or carries anything to my neighbor.
- I'm never told that a check-in is finished while I still have a term to report on.
- A finished check-in stays finished, with the same date, until another is set or the follow-up ends.

## Other rules
- A message has up to 4,000 characters, and a private conversation holds 500 messages.
- Everyone is signed out after 30 minutes without a key, click or touch in the app, whether the page is open or not. Typing counts as use, and so does opening or reloading the app. News arriving doesn't, and nor does scrolling with a wheel, or using another device. The time is kept to within about five seconds, and the sign-in screen gives the limit.
- News that comes to an open screen counts as read only once someone presses a key, clicks or touches it.
- A page that's left open then shows nothing private. If the same person signs in on it, their unsent words are still there, and nobody else gets them. Someone else who signs in lands at the same address, which may tell them which tab of a mediation was open.
- Since nothing that's typed is stored, leaving a screen loses what's unsent on it, and the page asks first, at a link, Back or a sign-out. The browser asks at a reload or on closing the tab. When the page locks, its question goes as if the answer were no, and it doesn't ask again while it's locked, since that would tell the next person that something was written.
- Once anything is entered in a request for a mediator or a report, Escape asks before closing its dialog. So does a click beside the request's, and one beside a report's does nothing. Cancel closes either at once. The staff's dialogs, which hold only a name, an address, a topic or a number, close without asking.
- The 911 and 988 links ask nothing and lose nothing, since they open apart from the page. A computer that can't make calls may be left showing an empty tab.
- Only staff set names, so that a name can't be used to send a neighbor a message. Staff who have a neighbor can name a newcomer, but can't change anyone's name. So if both neighbors are on the staff, one could put words before the other in People, as a newcomer's name.
- An address that's already invited can be invited again only under exactly the account's present name, which sends a new link. Any other name is refused, the refusal says whose the invitation is, and nothing is changed or mailed. Staff who have a neighbor are only told that they may not. Rename corrects a name, and withdrawing the invitation frees the address.
- Once someone who has only been invited is in a mediation, their invitation can be sent again or disabled, but not withdrawn, and the refusal tells any of the staff that they're in a mediation.
- An open or followed-up mediation has no mediator while its mediator is disabled, off the staff or either resident's neighbor. Both residents see that on its screen and its card, and never why. They can do all that they could before, and are told that the next mediator will read what they write. A check-in still comes.
- Coordinators get the usual email when a mediation loses its mediator, and their first screen says how many need one.
- Making someone a coordinator, by a change of role or an invitation, is refused with the reason if they've been a resident in a mediation. One who was saved as a coordinator earlier is a mediator in every way, and is listed as one.
- After each message, a resident's choice goes back to asking for a draft, even if the last was "Keep this between us".
- "Reopen" and a request's "Take it back" don't ask first.
- The mediator can hold a message back for good, with a reason that only its sender sees.
- A resident can change their answer to a term at any time while the mediation is open.
- The mediator can remove a term, even an agreed one. The list of terms then says only that it was removed, but earlier reports on it keep its words. Rewording doesn't hide a term's words, since residents are shown what changed.
- Nobody is told what anyone else has read.
- A resident can have one request for a mediator at a time. The staff can read it, and no other resident. It's deleted once it's taken up, marked as handled or taken back.
- A request can't be taken up once its resident is disabled or on the staff. The refusal names them, and it can still be marked as handled.
- A mediator's tabs go in order of name, and a rename leaves them in the same person's conversation. Two people of the same name read alike there, and in "Hand over".
- The log warns of a pending email only when it's late, and not during its five-minute wait.
- Someone who has news gets an email five minutes later, which covers all that came meanwhile. It has no names, topics or words from the app. A mediator who has lost a mediation gets none about it, apart from one that was already in its wait.
- A topic has up to 80 characters, a term 300 and a reason 1,000.
- Closing is refused if either resident has written a message of either kind since the question opened, even one that they've withdrawn. The question goes, the screen says why, no check-in is set and nobody is emailed. Approving a draft or sending one back isn't a new message, and nor is the mediator's own.
- The closing question says how many messages still need a draft from the mediator, if any do, and keeps that up to date. She may close anyway.
- Closing leaves any message that's still on its way unsent. Reopening picks it up where it was.

Follow-ups:
- The mediator can set a check-in when closing, or later while it's closed, if the agreement has a term. It's 1 to 90 days of 24 hours ahead, and the form offers 14. Closing sets none unless she ticks the box.
- The mediation is then followed up until she ends that or reopens it. Its card and screen say so. They and the printed agreement give the check-in's date until it has come.
- Both residents get the usual email when a check-in is set or moved, and when the mediator ends the follow-up. Closing with a check-in makes one email each.
- In a follow-up, a resident can report "Working", "Partly" or "Not working" on a term in the agreement, with a note of up to 1,000 characters. Each can make 500 reports in a mediation, over all of its follow-ups. The mediator gets the usual email.
- A report is on the wording that was shown when its form was opened. If that has left the agreement, or the mediation is no longer followed up, it's refused and the note stays. If another follow-up has begun meanwhile, it's saved in that one.
- A later report on a term becomes the latest, and the earlier ones stay. Once a follow-up ends, none of its reports counts as latest, even in a later one. Setting another check-in doesn't end it.
- When the check-in comes, both residents get the usual email, and are shown how many terms they haven't reported on since. Whoever still has one three days after its date gets one more email.
- From then on, the card and screen say where it stands, and keep up without a reload. It's **waiting** while a report is still wanted, and **overdue** if one still is three days of 24 hours after its date. Both give that date. It's **finished** once none is, with the date of the report that finished it.
- A report is wanted on each agreed term: from both residents on the mediator's screens, and from just themselves on a resident's. Any verdict counts, and reports from before the check-in don't.
- Finishing doesn't end the follow-up or send an email, and residents can still report.
- Setting another check-in starts it over and replaces the count and reminder, and ending the follow-up or reopening cancels them. An email that's already in its five-minute wait still goes.
- An email that fell due while the server was down goes out once it's back. If the check-in's and the reminder both did, they make one.
- The mediator's card counts the reports that she hasn't read, even after the follow-up, and the terms where either latest report is "Not working". After a handover, all the reports are unread for the new mediator, apart from any that she read when it was hers before.
- The first screen lists followed-up mediations between the open and the closed ones, with the finished ones last, and each group by its check-in's date. The mediator's has those with a term that isn't working ahead of all the rest, in that same order.
