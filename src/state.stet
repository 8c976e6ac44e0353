// What the server saves, and the rules that it follows. Rows are held in memory, and each change is
// synced to a log on disk before the reply is sent.
part rules

import server/members
import server/private_rows { Private }
import server/saved_state
import server/store
import /share/sessions
import ./roles { Role }
import ./rows {
  Answer, AnswerKey, Delivery, HelpRequest, Mediation, Message, MessageKey, ReadKey, Report,
  ReportKey, Stage, Term, TermKey, UserName,
}

pub type State {
  pub names: store.Table<Text, UserName> = store.Table(),  // by user id
  pub mediations: store.Table<Text, Mediation, store.InMemory, MediationIndexes> = store.Table(),
  pub deliveries: store.Table<MessageKey, Delivery> = store.Table(),
  pub terms: store.Table<TermKey, Term> = store.Table(),
  pub read_counts: store.Table<ReadKey, Size> = store.Table(),

  // When each person's next email is due, by their id.
  pub nudges: store.Table<Text, Moment, store.InMemory, NudgeIndexes> = store.Table(),

  // A private row's owner is the resident whose secret it is. Only access.stet can open one.
  pub messages: store.Table<MessageKey, Private<Message>> = store.Table(),
  pub answers: store.Table<AnswerKey, Private<Answer>> = store.Table(),
  pub reports: store.Table<ReportKey, Private<Report>> = store.Table(),
  pub requests: store.Table<Text, Private<HelpRequest>> = store.Table(),  // by resident's id
}

pub State is store.Tables

pub data MediationIndexes { person: store.Index<Text>, check_in: store.Due }

pub MediationIndexes is store.Indexes<Text, Mediation> {
  fn add_keys(edit self, _id: Text, mediation: Mediation) {
    @person.add(mediation.first_id)
    @person.add(mediation.second_id)
    @person.add(mediation.mediator_id)
    @check_in.add(mediation.check_in?.next_stage_at())
  }
}

pub data NudgeIndexes { due: store.Due }

pub NudgeIndexes is store.Indexes<Text, Moment> {
  fn add_keys(edit self, _user_id: Text, due_at: Moment) { @due.add(due_at) }
}

// Whether these two are the residents of some mediation, open or closed. Either may have joined the
// staff since.
pub fn State.are_neighbors(self, user_id: Str, resident_id: Str) -> Bool {
  // Claims and the code that they check both call this, so it has a claim of its own.
  claim result
    == (user_id != resident_id and any id: Text {
      @mediations.row(id) is some(saved)
        and saved.has_resident(user_id)
        and saved.has_resident(resident_id)
    })

  theirs = @mediations.all_with_key(it => it.person, resident_id).values()
  user_id != resident_id
    and theirs.any(it => it.has_resident(user_id) and it.has_resident(resident_id))
}

pub fn State.has_neighbor(self, user_id: Str) -> Bool {
  claim result == any id: Text {
    @mediations.row(id) is some(saved) and saved.has_resident(user_id)
  }

  @mediations.all_with_key(it => it.person, user_id).values().any(it => it.has_resident(user_id))
}

pub const database = saved_state.Database<State>.new()

// Users sign in with an email address that they've shown is theirs. Their session is in a cookie.
pub const store_options: saved_state.Options = saved_state.Options {
  members: members.Options {
    token_transport: :cookie,
    idle_timeout: sessions.idle_limit,
    names: :confirmed_emails,
    // So that an admin who leaves can be removed by another. Any admin can then demote or disable
    // the rest, so say that in your README.
    top_role: Role.coordinator.rank(),
  },
}

pub State is saved_state.Stored {
  keeps_members = true
  keeps_jobs = true
  staff_role = Role.mediator.rank()  // The lowest rank for an export that takes `Staff`.

  // This runs after every change, and nothing is saved if a rule is broken. Each `proved require`
  // also shows that no mutation can break its rule. The rules are spelled out in rules.stet.
  fn rules(before: State, after: State, edit tx: saved_state.Tx) {
    // A new table won't compile until it's listed here, as a reminder to give it a rule.
    State {
      names: _,
      mediations: _,
      deliveries: _,
      terms: _,
      read_counts: _,
      nudges: _,
      messages: _,
      answers: _,
      reports: _,
      requests: _,
    } = after

    kept_names = tx.keeps_rule("only staff set names", staff_set_names(before, after, tx))
    proved require kept_names

    kept_opening = tx.keeps_rule("only staff open a mediation", staff_open(before, after, tx))
    proved require kept_opening

    kept_residents = tx.keeps_rule("a mediation keeps its residents", residents_stay(before, after))
    proved require kept_residents

    kept_handovers = tx.keeps_rule(
      "a coordinator changes the mediator, on the record",
      handovers_are_recorded(before, after, tx),
    )
    proved require kept_handovers

    kept_impartial = tx.keeps_rule(
      "nobody becomes their neighbor's mediator",
      mediators_are_impartial(before, after),
    )
    proved require kept_impartial

    kept_closing =
      tx.keeps_rule("only its mediator closes or reopens it", mediator_closes(before, after, tx))
    proved require kept_closing

    kept_closed =
      tx.keeps_rule("nothing happens in a closed mediation", closed_is_still(before, after))
    proved require kept_closed

    kept_check_ins =
      tx.keeps_rule("only its mediator follows it up", mediator_follows_up(before, after, tx))
    proved require kept_check_ins

    kept_follow_ups =
      tx.keeps_rule("each follow-up has a new number", follow_ups_are_counted(before, after))
    proved require kept_follow_ups

    kept_reports = tx.keeps_rule("a report never changes", reports_stay(before, after))
    proved require kept_reports

    kept_reporters = tx.keeps_rule(
      "residents report for themselves, on the agreement, in a follow-up",
      own_reports(before, after, tx),
    )
    proved require kept_reporters

    kept_authors = tx.keeps_rule(
      "people write in their own name and thread",
      authors_are_real(before, after, tx),
    )
    proved require kept_authors

    kept_originals = tx.keeps_rule("what was written never changes", originals_stay(before, after))
    proved require kept_originals

    kept_approval = tx.keeps_rule(
      "only what its sender approves crosses over",
      sender_approves(before, after, tx),
    )
    proved require kept_approval

    kept_delivery =
      tx.keeps_rule("what's approved is delivered", approved_is_delivered(before, after))
    proved require kept_delivery

    kept_marking =
      tx.keeps_rule("what's delivered is approved", delivered_is_approved(before, after))
    proved require kept_marking

    kept_order = tx.keeps_rule("a delivery goes last", deliveries_go_last(before, after))
    proved require kept_order

    kept_final = tx.keeps_rule("a final stage is final", final_stages_stay(before, after))
    proved require kept_final

    kept_steps = tx.keeps_rule(
      "the mediator drafts and holds, and the sender decides",
      own_steps(before, after, tx),
    )
    proved require kept_steps

    kept_terms =
      tx.keeps_rule("only the mediator words terms", mediator_words_terms(before, after, tx))
    proved require kept_terms

    kept_answers = tx.keeps_rule("residents answer for themselves", own_answers(before, after, tx))
    proved require kept_answers

    kept_clearing = tx.keeps_rule("rewording clears both answers", rewording_clears(before, after))
    proved require kept_clearing

    kept_requests = tx.keeps_rule("residents ask for themselves", own_requests(before, after, tx))
    proved require kept_requests

    kept_reading =
      tx.keeps_rule("people mark only their own reading", own_reading(before, after, tx))
    proved require kept_reading
  }

  // This runs after every change too, and on all the rows when a new release starts on older ones.
  fn invariants(before: State, after: State, edit checks: saved_state.Checks) {
    kept_term_numbers =
      checks.keeps_rule("terms are numbered without gaps", terms_are_numbered(before, after))
    proved require kept_term_numbers

    kept_message_numbers =
      checks.keeps_rule("messages are numbered without gaps", messages_are_numbered(before, after))
    proved require kept_message_numbers

    kept_report_numbers =
      checks.keeps_rule("reports are numbered without gaps", reports_are_numbered(before, after))
    proved require kept_report_numbers
  }
}
