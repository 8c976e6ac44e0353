// The people whom most scenes start with.
import calls { Edit, ExportCall, Seen }
import test_tabs { BrowserTab }
import server/scenarios { TestClient }
import ./account
import ./agreement
import ./follow_ups
import ./helpers { id_of, invited, signed_in }
import ./main { save_as_coordinator }
import ./mediations
import ./oversight
import ./people
import ./relay
import ./reports
import ./roles { Role }
import ./rows { CheckInDays, Choice, Note, Stage, Verdict, Wording, Words }
import ./terms { Question }
import ./threads

// Mia mediates between the residents Ann and Bo, in the mediation whose id is `id`.
pub data Cast {
  id: Text,
  mia: TestClient,
  ann: TestClient,
  bo: TestClient,
  mia_id: Text,
  ann_id: Text,
  bo_id: Text,
}

pub fn Cast.new() -> Cast {
  ((mia, mia_id), (ann, ann_id), (bo, bo_id)) =
    (invited("mia", :mediator), invited("ann"), invited("bo"))
  id = mia.send(Server.mediations.open("Noise", ann_id, bo_id))
  Cast { id, mia, ann, bo, mia_id, ann_id, bo_id }
}

// The same people, after a wait that has ended their sessions.
pub fn Cast.signed_in_again(self) -> Cast {
  Cast { ..self, mia: signed_in("mia"), ann: signed_in("ann"), bo: signed_in("bo") }
}

// Opens the mediation's screen.
pub fn Cast.open(self, person: TestClient) -> BrowserTab { person.open_tab("/mediations/{@id}") }

// Only an earlier release could make Bo a coordinator, and he now counts as a mediator.
pub fn Cast.promote_bo(self, role: Role) {
  if role is :coordinator {
    save_as_coordinator(@bo_id)
  } else {
    signed_in("admin").send(Server.people.set_role(@bo_id, role))
  }

  expect @bo.send(Server.account.me()).role is :mediator
}

// ## What becomes of Mia

// `is_loss` is whether she can no longer mediate, and has nobody in her place.
pub table Fate         | is_loss: Bool {
  stays                | false
  handed_over          | false  // to the coordinator
  disabled             | true
  demoted              | true
  neighbor_of_ann      | true
  neighbor_of_bo       | true
  coordinator_neighbor | true  // Bo's, as an earlier release could have saved her
}

pub fn each_fate() -> Fate { Fate.all[each(0..Fate.all.size)] }

pub fn each_loss() -> Fate {
  losses = Fate.all.filter(fate => fate.is_loss)
  losses[each(0..losses.size)]
}

pub fn Cast.befall_mia(self, fate: Fate) {
  match fate {
    :stays => {}
    :handed_over => @hand_over(id_of(@mia, "admin"))
    :disabled => signed_in("admin").send(Server.people.set_disabled(@mia_id, true))
    :demoted => signed_in("admin").send(Server.people.set_role(@mia_id, :resident))
    :neighbor_of_ann => @mia_falls_out_with(@ann_id, :mediator)
    :neighbor_of_bo => @mia_falls_out_with(@bo_id, :mediator)
    :coordinator_neighbor => @mia_falls_out_with(@bo_id, :coordinator)
  }
}

// Mia leaves the staff, and has a dispute of her own with this resident. She then has `role`.
pub fn Cast.mia_falls_out_with(self, resident_id: Str, role: Role) {
  coordinator = signed_in("admin")
  coordinator.send(Server.people.set_role(@mia_id, :resident))
  _ = coordinator.send(Server.mediations.open("The dog", @mia_id, resident_id))
  if role is :coordinator {
    save_as_coordinator(@mia_id)
  } else {
    coordinator.send(Server.people.set_role(@mia_id, role))
  }
}

// The call that hands the mediation on, by default from Mia, for a test that chooses who sends it.
pub fn Cast.handover(self, to_id: Str, from_id: Text? = none) -> ExportCall<()> {
  Server.oversight.hand_over(@id, Seen.of(from_id else @mia_id), to_id)
}

pub fn Cast.hand_over(self, to_id: Str, from_id: Text? = none) {
  signed_in("admin").send(@handover(to_id, from_id: from_id))
}

// ## Messages and terms

// Has Ann write something to pass on, and returns its number.
pub fn Cast.ann_writes(self, text: Str) -> Int {
  @ann.send(Server.threads.write(@id, @ann_id, text, :pass_on))
  @ann.send(Server.threads.list(@id))[0].entries.size
}

pub fn Cast.stage(self, number: Int) -> Stage {
  @ann.send(Server.threads.list(@id))[0].entries[number - 1].stage
}

// Has Mia draft one of Ann's messages, and returns what Ann then sees.
pub fn Cast.mia_drafts(self, number: Int, wording: Str) -> Seen<Stage> {
  @mia.send(Server.relay.draft(@id, @ann_id, number, Seen.of(@stage(number)), wording))
  Seen.of(@stage(number))
}

// Takes a message from either resident all the way across.
pub fn Cast.carry(self, sender: TestClient, text: Str, wording: Words) {
  before = sender.send(Server.threads.list(@id))[0]
  (sender_id, number) = (before.resident.id, before.entries.size + 1)
  sender.send(Server.threads.write(@id, sender_id, text, :pass_on))
  @mia.send(Server.relay.draft(@id, sender_id, number, Seen.of(:needs_draft), wording))
  sender.send(Server.relay.approve(@id, number, Seen.of(:drafted(wording))))
}

pub fn Cast.what_bo_reads(self) -> List<Text> {
  @bo.send(Server.relay.crossed(@id)).map(crossed => crossed.wording)
}

// What a resident's screen shows of a term.
pub fn Cast.question(self, resident: TestClient, number: Int) -> Question {
  current = resident.send(Server.terms.list(@id)).current
  term = current.first_where(it => it.proposal.number == number) else panic("no such term")
  Question { proposal: term.proposal, choice: term.stances[0].choice }
}

pub fn Cast.answer(self, resident: TestClient, number: Int, choice: Choice) {
  resident.send(Server.terms.answer(@id, Seen.of(@question(resident, number)), choice))
}

pub fn Cast.propose(self, wording: Str) { @mia.send(Server.terms.propose(@id, wording)) }

pub fn Cast.both_accept(self, number: Int) {
  @answer(@ann, number, :accepted)
  @answer(@bo, number, :accepted)
}

pub fn Cast.reword(self, number: Int, wording: Wording) {
  before = @question(@ann, number).proposal.wording
  _ = @mia.send(Server.terms.reword(@id, number, Edit.of(before, wording)))
}

pub fn Cast.agreed(self) -> List<Text> {
  @bo.send(Server.agreement.terms(@id)).map(term => term.wording)
}

// ## Following up

// Both residents accept terms 1 and 2, and only Ann accepts term 3.
pub fn Cast.agreeing() -> Cast {
  cast = Cast()
  for wording in ["Quiet after ten", "Wash pans the same day", "No guests"] {
    cast.propose(wording)
  }

  for number in [1, 2] { cast.both_accept(number) }
  cast.answer(cast.ann, 3, :accepted)
  cast
}

// Mia has then closed it on day 0, which is March 1, with a check-in in 14 days.
pub fn Cast.followed_up() -> Cast {
  cast = Cast.agreeing()
  cast.close(14)
  cast
}

pub fn Cast.close(self, check_in_days: CheckInDays?) {
  agreed = @mia.send(Server.agreement.terms(@id))
  sizes =
    Map<Text, Size>.of(@mia.send(Server.threads.list(@id)), it => (it.resident.id, it.entries.size))
  @mia.send(Server.mediations.close(@id, Seen.of(agreed), sizes, check_in_days))
}

pub fn Cast.check_in_at(self) -> Moment? { @ann.send(Server.mediations.one(@id)).check_in?.at }

pub fn Cast.end_follow_up(self) {
  @mia.send(Server.follow_ups.end(@id, Seen.of(@check_in_at() else panic("no follow-up"))))
}

// Reports on a term in the agreement, from a screen that's up to date.
pub fn Cast.report(self, resident: TestClient, number: Int, verdict: Verdict, note: Note? = none) {
  wording = @question(resident, number).proposal.wording
  resident.send(Server.reports.add(@id, number, wording, verdict, note))
}

// The same people, in another mediation of Mia's, in which both accept one term.
pub fn Cast.with_another(self, topic: Str) -> Cast {
  other = Cast { ..self, id: @mia.send(Server.mediations.open(topic, @ann_id, @bo_id)) }
  other.propose("Take turns")
  other.both_accept(1)
  other
}
