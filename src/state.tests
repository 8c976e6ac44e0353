// These tests break each rule in `State.rules` on purpose. The mutations never do, so nothing else
// would notice if a rule were weakened or removed.

// Mia mediates between Ann and Bo, in the mediation "m". Max is another mediator, Cy is another
// resident, and Cora is a coordinator.
fn noise() -> Mediation {
  Mediation {
    topic: "Noise",
    first_id: "ann",
    second_id: "bo",
    mediator_id: "mia",
    opened_at: Moment.epoch(),
  }
}

fn opened() -> State {
  var db = State {}
  db.names.put("ann", "Ann")
  db.mediations.put("m", noise())
  db
}

table role_of(user_id: Str) -> Role {
  "cora"         => :coordinator
  "mia" or "max" => :mediator
  else           => :resident
}

// Returns the name of the first rule that `user_id` would break by making this edit.
fn broken(before: State, user_id: Str, make_edit: fn(edit State)) -> Text? {
  broken_as(before, user_id, role_of(user_id), make_edit)
}

fn broken_as(before: State, user_id: Str, role: Role, make_edit: fn(edit State)) -> Text? {
  var after = copy before
  var tx = saved_state.fake_tx(user_id, Moment.epoch(), role.rank())
  make_edit(edit after)
  saved_state.run_rules(before, after, edit tx)
  tx.broken_rule.map(rule => "{rule.text()}")
}

test "only staff set names" {
  expect broken(opened(), "mia", db => db.names.put("ann", "Annie")) is none
  expect broken(opened(), each("ann", "bo", "cy"), db => db.names.put("ann", "Turn it down"))
    == "only staff set names"
}

test "a neighbor on the staff can name a newcomer, but can't change a name" {
  id = each("ann", "cy")
  refusal = broken_as(opened(), "bo", :coordinator, db => db.names.put(id, "Turn it down"))
  expect if id == "cy" { refusal is none } else { refusal == "only staff set names" }
}

test "only staff open a mediation, and as its mediator" {
  rule = "only staff open a mediation"
  expect broken(opened(), "mia", db => db.mediations.put("n", noise())) is none
  expect broken(opened(), "max", db => db.mediations.put("n", noise())) == rule
  by_resident = Mediation { ..noise(), mediator_id: "cy" }
  expect broken(opened(), "cy", db => db.mediations.put("n", by_resident)) == rule
}

test "a mediation keeps its residents" {
  rule = "a mediation keeps its residents"
  swapped = each(Mediation { ..noise(), first_id: "cy" }, Mediation { ..noise(), second_id: "cy" })
  expect broken(opened(), "mia", db => db.mediations.put("m", swapped)) == rule
  expect broken(opened(), "mia", db => db.mediations.remove("m")) == rule
}

test "a coordinator changes the mediator, on the record" {
  rule = "a coordinator changes the mediator, on the record"
  quietly = Mediation { ..noise(), mediator_id: "max" }
  openly = Mediation {
    ..quietly,
    handovers: [rows.Handover { from_id: "mia", to_id: "max", at: Moment.epoch() }],
  }

  expect broken(opened(), "cora", db => db.mediations.put("m", openly)) is none
  expect broken(opened(), "max", db => db.mediations.put("m", openly)) == rule
  expect broken_as(opened(), "bo", :coordinator, db => db.mediations.put("m", openly)) == rule
  expect broken(opened(), "cora", db => db.mediations.put("m", quietly)) == rule

  var handed_over = opened()
  handed_over.mediations.put("m", openly)
  expect broken(handed_over, "cora", db => db.mediations.put("m", quietly)) == rule
}

test "nobody becomes their neighbor's mediator" {
  rule = "nobody becomes their neighbor's mediator"
  (first_id, second_id) = each(("ann", "cy"), ("cy", "ann"))
  by_mia = Mediation { ..noise(), first_id, second_id }
  by_bo = Mediation { ..by_mia, mediator_id: "bo" }
  expect broken_as(opened(), "bo", :mediator, db => db.mediations.put("n", by_bo)) == rule

  var before = opened()
  before.mediations.put("n", by_mia)
  handover = rows.Handover { from_id: "mia", to_id: "bo", at: Moment.epoch() }
  handed_over = Mediation { ..by_bo, handovers: [handover] }
  expect broken(before, "cora", db => db.mediations.put("n", handed_over)) == rule
}

// ## Messages

const rant = Message {
  author_id: "ann",
  text: "Shut up!",
  written_at: Moment.epoch(),
  stage: :needs_draft,
}

// Saves the first message in Ann's thread.
fn put_message(edit db: State, message: Message) {
  db.messages.put(("m", "ann", 1), Private("ann", message))
}

fn with_message(message: Message) -> State {
  var db = opened()
  put_message(edit db, message)
  db
}

test "people write in their own name and thread" {
  rule = "people write in their own name and thread"
  author_id = each("ann", "mia", "bo", "cora")
  note = Message { ..rant, author_id, stage: :private }
  refusal = broken(opened(), author_id, db => put_message(edit db, note))
  expect if author_id is "ann" | "mia" { refusal is none } else { refusal == rule }
  expect broken(opened(), "mia", db => put_message(edit db, rant)) == rule
}

test "what was written never changes" {
  (rule, before, user_id) =
    ("what was written never changes", with_message(rant), each("ann", "mia"))
  expect broken(before, user_id, db => put_message(edit db, Message { ..rant, text: "Hush." }))
    == rule
  expect broken(before, user_id, db => db.messages.put(("m", "ann", 1), Private("bo", rant)))
    == rule
  expect broken(before, user_id, db => db.messages.remove(("m", "ann", 1))) == rule
}

const drafted = Message { ..rant, stage: :drafted("Quieter, please.") }

fn deliver(edit db: State, wording: rows.Words) {
  put_message(edit db, Message { ..rant, stage: :approved(wording) })
  db.deliveries.put(("m", "ann", 1), Delivery {
    wording,
    position: 1,
    delivered_at: Moment.epoch(),
  })
}

const steps_rule = "the mediator drafts and holds, and the sender decides"

// Who may take Ann's message to `stage`. Everyone else has to be stopped by `steps_rule`.
fn who_may_move(before: State, stage: Stage) -> List<Text> {
  everyone: List<Text> = ["ann", "bo", "mia", "max", "cora", ""]
  everyone.filter(user_id => {
    refusal = broken(before, user_id, db => put_message(edit db, Message { ..rant, stage }))
    expect refusal is none or refusal == steps_rule
    refusal is none
  })
}

test "only the mediator drafts a message or holds it back" {
  before = with_message(each(rant, drafted))
  expect who_may_move(before, each(:drafted("Hush."), :held("No."))) == ["mia"]
}

test "only its sender withdraws a message, or sends back the draft that was waiting" {
  expect who_may_move(with_message(each(rant, drafted)), :withdrawn) == ["ann"]

  sent_back = Stage.sent_back("Quieter, please.", "Too soft.")
  expect who_may_move(with_message(drafted), sent_back) == ["ann"]
  expect who_may_move(with_message(rant), sent_back).is_empty()
  expect who_may_move(with_message(drafted), :sent_back("Shut up!", "Too soft.")).is_empty()
}

test "nobody rewrites a sender's reason, or quietly drops it" {
  before = with_message(Message { ..rant, stage: :sent_back("Hush.", "Too soft.") })
  stage: Stage = each(:sent_back("Hush.", "I was wrong."), :needs_draft, :private)
  expect who_may_move(before, stage).is_empty()
}

test "a message begins as private, or as its sender's request for a draft" {
  author_id = each("ann", "mia")
  stage: Stage = each(
    :private,
    :needs_draft,
    :drafted("Hi."),
    :sent_back("Hi.", "No."),
    :withdrawn,
    :held("No."),
  )
  refusal =
    broken(opened(), author_id, db => put_message(edit db, Message { ..rant, author_id, stage }))
  is_allowed = stage is :private or (stage is :needs_draft and author_id == "ann")
  expect if is_allowed { refusal is none } else { refusal == steps_rule }
}

test "only what its sender approves crosses over, and it stays as it was" {
  (rule, before) = ("only what its sender approves crosses over", with_message(drafted))
  expect broken(before, "ann", db => deliver(edit db, "Quieter, please.")) is none
  expect broken(before, each("mia", "bo"), db => deliver(edit db, "Quieter, please.")) == rule
  expect broken(before, "ann", db => deliver(edit db, "Shut up!")) == rule
  expect broken(with_message(rant), "ann", db => deliver(edit db, "Shut up!")) == rule

  var delivered = copy before
  deliver(edit delivered, "Quieter, please.")
  expect broken(delivered, "ann", db => db.deliveries.remove(("m", "ann", 1))) == rule
}

test "what's approved is delivered" {
  approved = Message { ..rant, stage: :approved("Quieter, please.") }
  expect broken(with_message(drafted), "ann", db => put_message(edit db, approved))
    == "what's approved is delivered"
}

test "what's delivered is approved" {
  left_as = each(drafted, Message { ..rant, stage: :withdrawn })
  refusal = broken(with_message(drafted), "ann", db => {
    deliver(edit db, "Quieter, please.")
    put_message(edit db, left_as)
  })

  expect refusal == "what's delivered is approved"
}

test "a delivery goes last" {
  position = each(0, 2)
  refusal = broken(with_message(drafted), "ann", db => {
    deliver(edit db, "Quieter, please.")
    _ = db.deliveries.update(("m", "ann", 1), delivery => { delivery.position = position })
  })

  expect refusal == "a delivery goes last"
}

test "a message that's private, withdrawn or held never gets a draft" {
  before = with_message(Message { ..rant, stage: each(:private, :withdrawn, :held("No.")) })
  expect broken(before, "mia", db => put_message(edit db, drafted)) == "a final stage is final"
}

// ## Terms

fn put_term(edit db: State, wording: rows.Wording) { db.terms.put(("m", 1), Term { wording }) }

fn accept(edit db: State, resident_id: Str, wording: rows.Wording) {
  answer = Answer { choice: :accepted, wording, answered_at: Moment.epoch() }
  db.answers.put(("m", 1, resident_id), Private(resident_id, answer))
}

fn accepted_by(resident_ids: [Str]) -> State {
  var db = opened()
  put_term(edit db, "Quiet after ten")
  for id in resident_ids { accept(edit db, id, "Quiet after ten") }
  db
}

test "only the mediator words terms" {
  expect broken(opened(), "mia", db => put_term(edit db, "No TV")) is none
  expect broken(
    each(opened(), accepted_by([])),
    each("ann", "cora"),
    db => put_term(edit db, "No TV"),
  ) == "only the mediator words terms"
}

test "residents answer for themselves, and to the current wording" {
  (rule, before) = ("residents answer for themselves", accepted_by(["bo"]))
  expect broken(before, "ann", db => accept(edit db, "ann", "Quiet after ten")) is none
  expect broken(before, each("bo", "mia"), db => accept(edit db, "ann", "Quiet after ten")) == rule
  expect broken(before, "cy", db => accept(edit db, "cy", "Quiet after ten")) == rule
  expect broken(before, "ann", db => accept(edit db, "ann", "Quiet after nine")) == rule
  expect broken(before, each("ann", "mia"), db => db.answers.remove(("m", 1, "bo"))) == rule
}

fn reword(edit db: State, cleared_ids: [Str]) {
  put_term(edit db, "Quiet after nine")
  for id in cleared_ids { db.answers.remove(("m", 1, id)) }
}

test "rewording clears both answers" {
  before = accepted_by(["ann", "bo"])
  expect broken(before, "mia", db => reword(edit db, ["ann", "bo"])) is none
  only_one = each("ann", "bo")
  expect broken(before, "mia", db => reword(edit db, [only_one])) == "rewording clears both answers"
}

test "a mediator who has left the staff, or become a neighbor, no longer counts as one" {
  rule = "only the mediator words terms"
  expect broken_as(opened(), "mia", :resident, db => put_term(edit db, "No TV")) == rule

  var before = opened()
  dispute = Mediation {
    ..noise(),
    first_id: each("ann", "bo"),
    second_id: "mia",
    mediator_id: "max",
  }

  before.mediations.put("n", dispute)
  expect broken(before, "mia", db => put_term(edit db, "No TV")) == rule
}

// ## Closing

fn close(edit db: State) {
  db.mediations.put("m", Mediation { ..noise(), closed_at: Moment.epoch() })
}

test "only its mediator closes a mediation" {
  expect broken(opened(), "mia", db => close(edit db)) is none
  expect broken(opened(), each("ann", "cora"), db => close(edit db))
    == "only its mediator closes or reopens it"
}

test "nothing happens in a closed mediation" {
  rule = "nothing happens in a closed mediation"
  var closed = accepted_by([])
  close(edit closed)
  expect broken(closed, "ann", db => put_message(edit db, rant)) == rule
  expect broken(closed, "mia", db => put_term(edit db, "No TV")) == rule
  expect broken(closed, "ann", db => accept(edit db, "ann", "Quiet after ten")) == rule
}

// ## Follow-ups

fn put_check_in(edit db: State, check_in: rows.CheckIn?) {
  follow_up_count = if check_in is none {
    db.mediations.get("m")?.follow_up_count else never
  } else {
    1
  }

  db.mediations.put("m", Mediation {
    ..noise(),
    closed_at: Moment.epoch(),
    check_in,
    follow_up_count,
  })
}

// Both residents accept term 1, and the mediation is closed.
fn closed_with(check_in: rows.CheckIn?) -> State {
  var db = accepted_by(["ann", "bo"])
  put_check_in(edit db, check_in)
  db
}

fn in_days(days: Int) -> rows.CheckIn? { rows.CheckIn { at: Moment.epoch() + 24h * days } }

test "only its mediator sets, moves or ends a check-in" {
  (was, now) = each<(rows.CheckIn?, rows.CheckIn?)>(
    (none, in_days(14)),
    (in_days(14), in_days(7)),
    (in_days(14), none),
  )
  expect broken(closed_with(was), "mia", db => put_check_in(edit db, now)) is none
  expect broken(closed_with(was), each("ann", "max", "cora", ""), db => put_check_in(edit db, now))
    == "only its mediator follows it up"
}

test "the server moves a check-in on, a stage at a time and never early" {
  (days, was, now, is_allowed) = each<(Int, rows.CheckInStage, rows.CheckInStage, Bool)>(
    (0, :ahead, :come, true),
    (1, :ahead, :come, false),
    (-3, :come, :past_reminder, true),
    (-2, :come, :past_reminder, false),
    (-3, :ahead, :past_reminder, false),
    (-3, :past_reminder, :come, false),
  )
  at = Moment.epoch() + 24h * days
  before = closed_with(rows.CheckIn { at, stage: was })
  refusal = broken(before, "", db => put_check_in(edit db, rows.CheckIn { at, stage: now }))
  expect if is_allowed { refusal is none } else { refusal == "only its mediator follows it up" }
}

test "each follow-up has a new number, and keeps it" {
  var before = closed_with(in_days(14))
  is_ended = each(false, true)
  if is_ended { put_check_in(edit before, none) }
  refusal = broken(before, "mia", db => {
    put_check_in(edit db, in_days(7))
    if not is_ended {
      _ = db.mediations.update("m", it => { it.follow_up_count = 2 })
    }
  })

  expect refusal == "each follow-up has a new number"
}

const complaint = Report {
  follow_up: 1,
  term_number: 1,
  wording: "Quiet after ten",
  verdict: :not_working,
  note: "TV until 2 AM again",
  reported_at: Moment.epoch(),
}

fn put_report(edit db: State, resident_id: Str, report: Report, number: Int = 1) {
  db.reports.put(("m", resident_id, number), Private(resident_id, report))
}

test "residents report for themselves, on the agreement, in a follow-up" {
  rule = "residents report for themselves, on the agreement, in a follow-up"
  before = closed_with(in_days(14))
  expect broken(before, "ann", db => put_report(edit db, "ann", complaint)) is none
  for user_id in ["bo", "mia", ""] {
    expect broken(before, user_id, db => put_report(edit db, "ann", complaint)) == rule
  }

  expect broken(before, "cy", db => put_report(edit db, "cy", complaint)) == rule
  for wrong in [
    Report { ..complaint, wording: "Quiet after nine" },
    Report { ..complaint, term_number: 2 },
    Report { ..complaint, follow_up: 2 },
    Report { ..complaint, reported_at: Moment.epoch() + 1h },
  ] {
    expect broken(before, "ann", db => put_report(edit db, "ann", wrong)) == rule
  }

  var ended = copy before, not_agreed = copy before
  put_check_in(edit ended, none)
  not_agreed.answers.remove(("m", 1, each("ann", "bo")))
  for unready in [ended, not_agreed] {
    expect broken(unready, "ann", db => put_report(edit db, "ann", complaint)) == rule
  }
}

test "a report is never changed or removed" {
  (rule, user_id) = ("a report never changes", each("ann", "mia"))
  var before = closed_with(in_days(14))
  put_report(edit before, "ann", complaint)
  softened = Report { ..complaint, verdict: :partly }
  expect broken(before, user_id, db => put_report(edit db, "ann", softened)) == rule
  expect broken(before, user_id, db => db.reports.remove(("m", "ann", 1))) == rule
}

// ## Requests and reading

test "residents ask for themselves, and only they or staff remove a request" {
  rule = "residents ask for themselves"
  request = Private("ann", HelpRequest { text: "Help", asked_at: Moment.epoch() })
  expect broken(opened(), each("bo", "mia"), db => db.requests.put("ann", request)) == rule

  var asked = opened()
  asked.requests.put("ann", request)
  expect broken(asked, each("ann", "mia"), db => db.requests.remove("ann")) is none
  expect broken(asked, "bo", db => db.requests.remove("ann")) == rule
}

test "people mark only their own reading" {
  expect broken(opened(), "ann", db => db.read_counts.put(("m", "ann", ""), 1)) is none
  expect broken(opened(), "bo", db => db.read_counts.put(("m", "ann", ""), 1))
    == "people mark only their own reading"
}

// ## Invariants

test "terms are numbered without gaps" {
  (rule, before) = ("terms are numbered without gaps", accepted_by([]))
  term = Term { wording: "No TV" }
  expect broken(before, "mia", db => db.terms.put(("m", 2), term)) is none
  number = each(-1, 0, 3)
  expect broken(before, "mia", db => db.terms.put(("m", number), term)) == rule
  expect broken(before, "mia", db => db.terms.remove(("m", 1))) == rule
}

test "each thread's messages are numbered without gaps" {
  (rule, before) = ("messages are numbered without gaps", with_message(rant))
  note = Message { ..rant, author_id: "mia", stage: :private }
  (resident_id, number) = (each("ann", "bo"), each(0, 2, 3))
  refusal = broken(before, "mia", db => {
    db.messages.put(("m", resident_id, number), Private(resident_id, note))
  })

  expect if resident_id == "ann" and number == 2 { refusal is none } else { refusal == rule }
}

test "each resident's reports are numbered without gaps" {
  number = each(0, 2)
  expect broken(
    closed_with(in_days(14)),
    "ann",
    db => put_report(edit db, "ann", complaint, number: number),
  ) == "reports are numbered without gaps"
}
