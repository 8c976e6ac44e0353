// What each rule in `State.rules` and `State.invariants` means. Each function compares the State
// before a change with the State after it. `all_changes` passes none for a row that didn't exist,
// or no longer does.
part of state

// The rules have to look inside everyone's private rows. Nothing that they see leaves this file.
fn inside<T: Copy + Owned>(stored: Private<T>?) -> T? {
  row = try stored
  row.read(private_rows.read_as(row.owner))
}

// Someone can become a resident's neighbor long after they became the mediator.
fn is_mediator(db: State, tx: saved_state.Tx, mediation_id: Str) -> Bool {
  db.mediations.get(mediation_id) is some(mediation)
    and mediation.mediator_id == tx.user_id
    and tx.role >= Role.mediator.rank()
    and not db.are_neighbors(tx.user_id, mediation.first_id)
    and not db.are_neighbors(tx.user_id, mediation.second_id)
}

fn is_resident(db: State, user_id: Str, mediation_id: Str) -> Bool {
  db.mediations.get(mediation_id) is some(mediation) and mediation.has_resident(user_id)
}

// Neighbors see each other's names, so a resident who could set their own could send a message in
// it. So could one who has joined the staff, by changing anyone's. The server names the first
// coordinator itself.
fn staff_set_names(before: State, after: State, tx: saved_state.Tx) -> Bool {
  after.names.all_changes(before.names, (id, old_name, _) => {
    is_staff = tx.role >= Role.mediator.rank()
    if old_name is none {
      is_staff or id == tx.user_id
    } else {
      is_staff and not before.has_neighbor(tx.user_id)
    }
  })
}

// ## Mediations

fn staff_open(before: State, after: State, tx: saved_state.Tx) -> Bool {
  after.mediations.all_changes(before.mediations, (_, was, now) => {
    was is not none or (tx.role >= Role.mediator.rank() and now?.mediator_id == tx.user_id)
  })
}

fn residents_stay(before: State, after: State) -> Bool {
  after.mediations.all_changes(before.mediations, (_, was, now) => {
    was is none or (now?.first_id == was?.first_id and now?.second_id == was?.second_id)
  })
}

fn handovers_are_recorded(before: State, after: State, tx: saved_state.Tx) -> Bool {
  after.mediations.all_changes(before.mediations, (_, old_row, new_row) => {
    (some(was), some(now)) = (old_row, new_row) else return true
    if now.mediator_id == was.mediator_id { return now.handovers == was.handovers }
    var recorded = copy was.handovers
    recorded.push(rows.Handover { from_id: was.mediator_id, to_id: now.mediator_id, at: tx.now })
    tx.role >= Role.coordinator.rank()
      and not before.has_neighbor(tx.user_id)
      and now.handovers == recorded
  })
}

fn mediators_are_impartial(before: State, after: State) -> Bool {
  after.mediations.all_changes(before.mediations, (_, was, new_row) => {
    now = new_row else return true
    was?.mediator_id == now.mediator_id
      or not (before.are_neighbors(now.mediator_id, now.first_id)
        or before.are_neighbors(now.mediator_id, now.second_id))
  })
}

fn mediator_closes(before: State, after: State, tx: saved_state.Tx) -> Bool {
  after.mediations.all_changes(before.mediations, (id, was, now) => {
    was?.closed_at == now?.closed_at or is_mediator(before, tx, id)
  })
}

fn closed_is_still(before: State, after: State) -> Bool {
  after.messages.all_changes(before.messages, (key, _, _) => is_open(before, key.0))
    and after.deliveries.all_changes(before.deliveries, (key, _, _) => is_open(before, key.0))
    and after.terms.all_changes(before.terms, (key, _, _) => is_open(before, key.0))
    and after.answers.all_changes(before.answers, (key, _, _) => is_open(before, key.0))
}

fn is_open(db: State, mediation_id: Str) -> Bool {
  db.mediations.get(mediation_id) is some(mediation) and mediation.closed_at is none
}

// ## Messages

fn authors_are_real(before: State, after: State, tx: saved_state.Tx) -> Bool {
  after.messages.all_changes(before.messages, ((id, resident_id, _), was, now) => {
    was is not none
      or (inside(now)?.author_id == tx.user_id
        and is_resident(before, resident_id, id)
        and (resident_id == tx.user_id or is_mediator(before, tx, id)))
  })
}

fn originals_stay(before: State, after: State) -> Bool {
  after.messages.all_changes(before.messages, (_, was, now) => {
    written = inside(was) else return true
    kept = inside(now) else return false
    kept == Message { ..written, stage: kept.stage } and now?.owner == was?.owner
  })
}

// A screen shows each stage as somebody's doing, and quotes a reason as their words.
fn own_steps(before: State, after: State, tx: saved_state.Tx) -> Bool {
  after.messages.all_changes(before.messages, ((id, resident_id, _), was, now) => {
    (earlier, some(stage)) = (inside(was)?.stage, inside(now)?.stage) else return true
    if earlier == stage { return true }
    is_sender = resident_id == tx.user_id
    match stage {
      :private => was is none
      :needs_draft => was is none and is_sender
      :drafted(_) | :held(_) => was is not none and is_mediator(before, tx, id)
      :sent_back(wording, _) | :approved(wording) => is_sender and earlier == Stage.drafted(wording)
      :withdrawn => was is not none and is_sender
    }
  })
}

// A delivery is only ever added, by its sender, and in the words of the draft that was waiting.
fn sender_approves(before: State, after: State, tx: saved_state.Tx) -> Bool {
  after.deliveries.all_changes(before.deliveries, (key, was, now) => {
    (_, sender_id, _) = key
    was is none
      and sender_id == tx.user_id
      and inside(before.messages.get(key))?.stage is some(:drafted(wording))
      and now?.wording == wording
  })
}

fn approved_is_delivered(before: State, after: State) -> Bool {
  after.messages.all_changes(before.messages, (key, _, now) => {
    some(:approved(wording)) = inside(now)?.stage else return true
    after.deliveries.get(key)?.wording == wording
  })
}

// Otherwise a message could cross over, and then be withdrawn and shown as never sent.
fn delivered_is_approved(before: State, after: State) -> Bool {
  after.deliveries.all_changes(before.deliveries, (key, _, now) => {
    inside(after.messages.get(key))?.stage is some(:approved(wording)) and now?.wording == wording
  })
}

// So nothing can be slipped in ahead of a reply that has already crossed.
fn deliveries_go_last(before: State, after: State) -> Bool {
  after.deliveries.all_changes(before.deliveries, ((id, _, _), _, now) => {
    now is some(delivery)
      and before.deliveries.count_under(id) < delivery.position <= after.deliveries.count_under(id)
  })
}

// So a message that's private, withdrawn or held can never get the draft that it needs to cross.
fn final_stages_stay(before: State, after: State) -> Bool {
  after.messages.all_changes(before.messages, (_, was, now) => {
    stage = inside(was)?.stage
    stage is not some(:private | :withdrawn | :held(_) | :approved(_))
      or inside(now)?.stage == stage
  })
}

// ## Terms

fn mediator_words_terms(before: State, after: State, tx: saved_state.Tx) -> Bool {
  after.terms.all_changes(before.terms, ((id, _), _, _) => is_mediator(before, tx, id))
}

// An answer is its own resident's, and is to the current wording. It only goes if its term changes.
fn own_answers(before: State, after: State, tx: saved_state.Tx) -> Bool {
  after.answers.all_changes(before.answers, ((id, number, resident_id), _, now) => {
    term = after.terms.get((id, number))
    answer = inside(now) else return term != before.terms.get((id, number))
    resident_id == tx.user_id
      and is_resident(before, resident_id, id)
      and term?.wording == answer.wording
  })
}

fn rewording_clears(before: State, after: State) -> Bool {
  after.terms.all_changes(before.terms, ((id, number), was, now) => {
    if was is none or was?.wording == now?.wording { return true }
    mediation = before.mediations.get(id) else return false
    not after.answers.has((id, number, mediation.first_id))
      and not after.answers.has((id, number, mediation.second_id))
  })
}

// ## Follow-ups

fn mediator_follows_up(before: State, after: State, tx: saved_state.Tx) -> Bool {
  after.mediations.all_changes(before.mediations, (id, was, now) => {
    was?.check_in == now?.check_in
      or is_mediator(before, tx, id)
      or moves_on_time(was?.check_in, now?.check_in, tx.now)
  })
}

// The server takes a check-in through its stages by itself, and never early.
fn moves_on_time(earlier: rows.CheckIn?, later: rows.CheckIn?, time: Moment) -> Bool {
  (some(was), some(now)) = (earlier, later) else return false
  now.at == was.at and match (was.stage, now.stage) {
    (:ahead, :come) => time >= was.at
    (:come, :past_reminder) => time >= was.at + 3 * 24h
    else => false
  }
}

// So an earlier follow-up's reports can't pass for this one's.
fn follow_ups_are_counted(before: State, after: State) -> Bool {
  after.mediations.all_changes(before.mediations, (_, old_row, new_row) => {
    (some(was), some(now)) = (old_row, new_row) else return true
    if was.check_in is none and now.check_in is not none {
      now.follow_up_count > was.follow_up_count
    } else {
      now.follow_up_count == was.follow_up_count
    }
  })
}

fn reports_stay(before: State, after: State) -> Bool {
  after.reports.all_old_rows(before.reports, _ => false)
}

fn own_reports(before: State, after: State, tx: saved_state.Tx) -> Bool {
  after.reports.all_changes(before.reports, ((id, resident_id, _), _, now) => {
    (some(mediation), some(report)) = (before.mediations.get(id), inside(now)) else return false
    resident_id == tx.user_id
      and now?.owner == resident_id
      and mediation.has_resident(resident_id)
      and mediation.check_in is not none
      and report.follow_up == mediation.follow_up_count
      and report.reported_at == tx.now
      and has_accepted(before, (id, report.term_number, mediation.first_id), report.wording)
      and has_accepted(before, (id, report.term_number, mediation.second_id), report.wording)
  })
}

fn has_accepted(db: State, key: AnswerKey, wording: Str) -> Bool {
  db.terms.get((key.0, key.1)) is some(term)
    and not term.is_removed
    and term.wording == wording
    and inside(db.answers.get(key)) is some(answer)
    and answer.choice is :accepted
    and answer.wording == wording
}

// ## Asking for a mediator

// Staff may remove a request, once they've dealt with it.
fn own_requests(before: State, after: State, tx: saved_state.Tx) -> Bool {
  after.requests.all_changes(before.requests, (resident_id, _, now) => {
    resident_id == tx.user_id or (now is none and tx.role >= Role.mediator.rank())
  })
}

// ## What has been read

fn own_reading(before: State, after: State, tx: saved_state.Tx) -> Bool {
  after.read_counts.all_changes(
    before.read_counts,
    ((_, reader_id, _), _, _) => reader_id == tx.user_id,
  )
}

// ## Numbers
// A new term, message or report is numbered by the count so far, and the last two are read by
// counting from 1. Keys differ, so if no number is over the count, none is skipped.

fn terms_are_numbered(before: State, after: State) -> Bool {
  after.terms.all_changes(before.terms, ((id, number), was, now) => {
    now is not none and (was is not none or 1 <= number <= after.terms.count_under(id))
  })
}

fn messages_are_numbered(before: State, after: State) -> Bool {
  after.messages.all_changes(before.messages, ((id, resident_id, number), was, now) => {
    count = after.messages.count_under((id, resident_id))
    now is not none and (was is not none or 1 <= number <= count)
  })
}

fn reports_are_numbered(before: State, after: State) -> Bool {
  after.reports.all_changes(before.reports, ((id, resident_id, number), was, now) => {
    count = after.reports.count_under((id, resident_id))
    now is not none and (was is not none or 1 <= number <= count)
  })
}
