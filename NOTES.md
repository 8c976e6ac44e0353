# Notes

## Open questions
- **May a sender see a draft that isn't approved yet?** Read strictly, the brief forbids it, but then nobody could approve one. A resident sees the drafts of their own messages, and never their neighbor's.
- **Can a resident take back an acceptance after a mediation is closed?** Not today. Closing fixes the agreement as it stands, and the mediator has to reopen it first.
- **Should a new mediator read what was written to the one before?** Today they can, so that nobody has to tell their story twice. A coordinator could therefore read a mediation, even a closed one, by taking it over, but not without both residents being shown that.
- **Should someone who has had a mediation be a coordinator at all?** Today they can. They can't read the other resident's request, be their mediator, change their account, change a name or appoint staff. But they see the topics of that resident's other mediations, can hand those to other staff, and can demote or disable their own mediator. The alternative is to let them be mediators only.
- **Who should read a request that's about someone on the staff?** The app knows two people as neighbors only once they've had a mediation, so until then any of the staff can read it, even if they joined after it was written. The form warns of that. The alternative is for the resident to choose who reads it.
- **Should a session end sooner on a shared computer?** It lasts 30 days, so a resident who forgets to sign out leaves their own words open to whoever sits down next. A short idle limit would also sign people out on their own phones.
- **Should residents be told when their mediator or neighbor has gone?** Today their screen still says that it's waiting for a draft, or that a message was sent. A lost mediator shows only on the coordinator's list, and nobody is emailed.
- **Should a mediation wait until both invitations are accepted?** Today it needn't, so if an address was mistyped, whoever has it can accept and take that resident's place.
- **How long are mediations kept?** For good, since the brief gives no limit.
- **Is the program in the United States?** The screens assume so, and give 911 and the Veterans Crisis Line.

## Rules that must always hold
Who may see and do what:
- A **resident** sees only their own mediations. In one, they see their private conversation with the mediator, the messages that have crossed over, the terms, their own answers and the agreement.
- A **mediator** opens mediations, and invites residents. They see all of a mediation that they run, and nothing of any other. They lose it if it's handed over, while they aren't staff, and for good if they become either resident's neighbor.
- A **coordinator** is a mediator who also gives out roles and hands mediations over. They see who is in each mediation and its topic, but nothing that's written in one that they don't run.
- A **neighbor** is the other resident in any of my mediations, open or closed. If they join the staff, they still can't read or remove my request for a mediator, tell that I've made one, or change my account.
- A **visitor** sees only the sign-in screens. Nobody joins without an invitation.
- Only a coordinator who has no neighbor appoints staff, since a neighbor could appoint a second account of their own.

Messages:
- I never see my neighbor's own words, or a draft that they didn't approve. I can't even tell that they've written.
- Nothing crosses over in my name unless I approved it, in exactly the words that I was shown.
- A message crosses over once, and can't be changed or taken back afterward.
- What I mark as just for the mediator, or withdraw, never crosses over.
- Nobody can write in my name, or change what I wrote.
- Only the mediator writes drafts, or holds a message back. Only I send back or withdraw my own.

Terms:
- A term is in the agreement only while both of us accept its current wording.
- Rewording a term clears both answers.
- Only I can answer for myself, and only the mediator proposes, rewords or removes a term.
- My neighbor never sees my answer or my reason. They learn that I've accepted only if they accept too, and can't tell a no from no answer yet, unless my no takes a term out of the agreement.

Mediations:
- A mediation is between two different residents, who never change. Neither can be its mediator, and nor can any neighbor of theirs.
- Nothing is written, carried or answered in a closed mediation.
- Every change of mediator is recorded, and both residents see it.

## Other rules
- A message has up to 4,000 characters, and a private conversation holds 500 messages.
- Nothing that's typed is stored on the device, since neighbors may share a computer. So leaving a screen loses what's unsent on it, and the page asks first, at a link, a reload or a sign-out.
- Only staff set names, so that a name can't be used to send a neighbor a message. Staff who have a neighbor can name a newcomer, but can't change anyone's name.
- A mediation can be opened for someone who has only been invited. That invitation can then be sent again or disabled, but not withdrawn, and the refusal tells any of the staff that they're in a mediation.
- The mediator can hold a message back for good, with a reason that only its sender sees.
- A resident can change their answer to a term at any time while the mediation is open.
- The mediator can remove a term, even an agreed one. Residents then see only that it was removed. Rewording doesn't hide a term's words, since residents are shown what changed.
- Nobody is told what anyone else has read.
- A resident can have one request for a mediator at a time. The staff can read it, and no other resident. It's deleted once it's taken up, marked as handled or taken back.
- Someone who has news gets an email five minutes later, which covers all that came meanwhile. It has no names, topics or words from the app. A mediator who has lost a mediation gets none about it.
- A topic has up to 80 characters, a term 300 and a reason 1,000.
- Closing leaves any message that's still on its way unsent. Reopening picks it up where it was.
