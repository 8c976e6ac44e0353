// What each resident tells the mediator, during a follow-up, about how the agreed terms are
// working.
import calls
import server/backend { Tx, User }
import server/private_rows { Private }
import ./access { Seat }
import ./agreement { AgreedTerm }
import ./mediations { Resident }
import ./nudges { nudge_mediator }
import ./rows { Note, Report, Verdict, Wording }
import ./state { State }

// For each resident, over all of a mediation's follow-ups.
const max_reports = 500

// `number` is its place among that resident's reports.
pub data ShownReport {
  resident_id: Text,
  number: Int,
  follow_up: Int,
  term_number: Int,
  wording: Text,
  verdict: Verdict,
  note: Text?,
  reported_at: Moment,
}

// `is_awaited` is whether the check-in has come, and they haven't reported on the term since.
pub data Standing { resident: Resident, latest: ShownReport?, is_awaited: Bool }

// A resident gets only their own standing, and the mediator gets both.
pub data FollowedTerm { term: AgreedTerm, standings: List<Standing> }

// `terms` is empty unless the mediation is being followed up. `earlier` has all the reports that
// aren't a latest one there, newest first.
pub data ReportList { terms: List<FollowedTerm>, earlier: List<ShownReport> }

pub fn shown(db: State, seat: Seat, resident_id: Str, number: Int) -> ShownReport? {
  Report { follow_up, term_number, wording, verdict, note, reported_at } =
    try access.report(db, seat, resident_id, number)
  ShownReport { resident_id, number, follow_up, term_number, wording, verdict, note, reported_at }
}

// Oldest first.
pub fn made_by(db: State, seat: Seat, resident_id: Str) -> List<ShownReport> {
  numbers = List.filled_by(access.report_count(db, seat, resident_id), index => index + 1)
  numbers.filter_map(number => shown(db, seat, resident_id, number))
}

// All the reports that the user may read.
pub fn readable(db: State, seat: Seat) -> List<ShownReport> {
  made_by(db, seat, seat.mediation.first_id) + made_by(db, seat, seat.mediation.second_id)
}

pub fn followed_terms(db: State, seat: Seat) -> List<FollowedTerm> {
  if seat.mediation.check_in is none { return [] }
  residents = mediations.confiding_in(db, seat)
  all = readable(db, seat)
  agreement.gather(db, seat).map(term => FollowedTerm {
    term,
    standings: residents.map(resident => standing(seat, term, resident, all)),
  })
}

fn standing(seat: Seat, term: AgreedTerm, resident: Resident, all: [ShownReport]) -> Standing {
  latest = all.last_where(it => {
    it.term_number == term.number
      and it.follow_up == seat.mediation.follow_up_count
      and it.resident_id == resident.id
      and it.wording == term.wording
  })

  is_awaited = seat.mediation.check_in is some(check_in)
    and check_in.stage is not :ahead
    and (latest is not some(report) or report.reported_at < check_in.at)
  Standing { resident, latest, is_awaited }
}

export query list(user: User, db: State, id: Text) -> ReportList {
  seat = access.seat(db, user, id)
  terms = followed_terms(db, seat)
  earlier = readable(db, seat).filter(report => not is_latest(report, terms))
  ReportList { terms, earlier: earlier.sorted_by(it => it.reported_at).reversed() }
}

fn is_latest(report: ShownReport, terms: [FollowedTerm]) -> Bool {
  terms.any(it => {
    it.term.number == report.term_number and it.standings.any(theirs => theirs.latest == report)
  })
}

// `wording` is what the resident's screen showed for that term.
export mutation add(
  user: User,
  edit db: State,
  edit tx: Tx,
  id: Text,
  term_number: Int,
  wording: Wording,
  verdict: Verdict,
  note: Note? = none,
) {
  seat = access.seat(db, user, id)
  seat.check_resident()
  seat.check_followed_up()
  if agreement.agreed_term(db, seat, term_number)?.wording != wording {
    fail calls.invalid("That wording isn't in the agreement now, so your report wasn't sent.")
  }

  count = access.report_count(db, seat, user.id)
  if count >= max_reports {
    fail calls.invalid("You've made {max_reports} reports, which is the limit for one mediation.")
  }

  follow_up = seat.mediation.follow_up_count
  report = Report { follow_up, term_number, wording, verdict, note, reported_at: tx.now }
  db.reports.insert((id, user.id, count + 1), Private(user.id, report))
  nudge_mediator(edit db, tx, seat.mediation)
}
