// What each resident tells the mediator, during a follow-up, about how the agreed terms are
// working.
part finishing

import calls
import server/backend { Tx, User }
import server/private_rows { Private }
import ./access
import ./agreement { AgreedTerm }
import ./mediations { Resident }
import ./nudges { nudge_mediator }
import ./rows { CheckIn, Note, Report, Verdict, Wording }
import ./seats { Seat }
import ./state { State }

// For each resident, over all of a mediation's follow-ups.
const max_reports = 500

// `number` is its place among that resident's reports.
pub data ShownReport {
  resident_id: Text,
  number: Int,
  follow_up: Int,
  term_number: Int,
  wording: Text,
  verdict: Verdict,
  note: Text?,
  reported_at: Moment,
}

// Once the check-in has come, `checked_in_at` is the time of their first report on the term since
// then, and `is_awaited` is whether they have yet to make one.
pub data Standing {
  resident: Resident,
  latest: ShownReport?,
  checked_in_at: Moment?,
  is_awaited: Bool,
}

// A resident gets only their own standing, and the mediator gets both.
pub data FollowedTerm { term: AgreedTerm, standings: List<Standing> }

// `terms` is empty unless the mediation is being followed up. `earlier` has all the reports that
// aren't a latest one there, newest first.
pub data ReportList { terms: List<FollowedTerm>, earlier: List<ShownReport> }

pub fn shown(db: State, seat: Seat, resident_id: Str, number: Int) -> ShownReport? {
  Report { follow_up, term_number, wording, verdict, note, reported_at } =
    try access.report(db, seat, resident_id, number)
  ShownReport { resident_id, number, follow_up, term_number, wording, verdict, note, reported_at }
}

// Oldest first.
pub fn made_by(db: State, seat: Seat, resident_id: Str) -> List<ShownReport> {
  claim every report in result { is_as_saved(db, seat.id, report) }

  numbers = access.report_numbers(db, seat, resident_id)
  numbers.filter_map(number => shown(db, seat, resident_id, number))
}

// All the reports that the user may read.
pub fn readable(db: State, seat: Seat) -> List<ShownReport> {
  made_by(db, seat, seat.mediation.first_id) + made_by(db, seat, seat.mediation.second_id)
}

pub fn followed_terms(db: State, seat: Seat) -> List<FollowedTerm> {
  if seat.mediation.check_in is none { return [] }
  residents = mediations.confiding_in(db, seat)
  all = readable(db, seat)
  agreement.gather(db, seat).map(term => FollowedTerm {
    term,
    standings: residents.map(resident => standing(seat, term, resident, all)),
  })
}

fn standing(seat: Seat, term: AgreedTerm, resident: Resident, all: [ShownReport]) -> Standing {
  latest = all.last_where(it => is_on(it, seat, term, resident.id))
  if seat.mediation.check_in is some(check_in) and check_in.stage is not :ahead {
    checked_in_at = first_since(all, seat, term, resident.id, check_in.at)
    return Standing { resident, latest, checked_in_at, is_awaited: checked_in_at is none }
  }

  Standing { resident, latest, checked_in_at: none, is_awaited: false }
}

// Whether a report is this resident's, on this term, in the follow-up that's under way.
fn is_on(report: ShownReport, seat: Seat, term: AgreedTerm, resident_id: Str) -> Bool {
  report.term_number == term.number
    and report.follow_up == seat.mediation.follow_up_count
    and report.resident_id == resident_id
    and report.wording == term.wording
}

// No later report changes which is the first, even if the clock has been put back.
fn first_since(
  all: [ShownReport],
  seat: Seat,
  term: AgreedTerm,
  resident_id: Str,
  since: Moment,
) -> Moment? {
  all.first_where(it => is_on(it, seat, term, resident_id) and it.reported_at >= since)?.reported_at
}

// The time of the report that finished the check-in, or none until then. A resident has only their
// own standings, so theirs finishes with their own reports, and tells nothing of their neighbor's.
pub fn finished_at(terms: [FollowedTerm]) -> Moment? {
  standings = terms.flat_map(followed => followed.standings)
  if standings.any(it => it.is_awaited) { return none }
  standings.filter_map(it => it.checked_in_at).max()
}

export query list(user: User, db: State, id: Text) -> ReportList {
  // No report is shown in other words, or under another name or term, than it was made with.
  claim if succeeds {
    every report in result.earlier { is_as_saved(db, id, report) }
  }

  // Nor is one from a follow-up that has ended shown as the latest.
  claim if succeeds {
    every followed in result.terms {
      every theirs in followed.standings {
        if theirs.latest is some(report) {
          is_as_saved(db, id, report)
            and report.resident_id == theirs.resident.id
            and report.term_number == followed.term.number
            and report.wording == followed.term.wording
            and db.mediations.row(id) is some(mediation)
            and mediation.check_in is not none
            and report.follow_up == mediation.follow_up_count
        }
      }
    }
  }

  seat = seats.seat(db, user, id)
  terms = followed_terms(db, seat)
  earlier = readable(db, seat).filter(report => not is_latest(report, terms))
  ReportList { terms, earlier: earlier.sorted_by(it => it.reported_at).reversed() }
}

spec fn is_as_saved(db: State, id: Str, report: ShownReport) -> Bool {
  access.saved_report(db, (id, report.resident_id, report.number)) is some(saved)
    and report.follow_up == saved.follow_up
    and report.term_number == saved.term_number
    and report.wording == saved.wording
    and report.verdict == saved.verdict
    and report.note == saved.note
    and report.reported_at == saved.reported_at
}

fn is_latest(report: ShownReport, terms: [FollowedTerm]) -> Bool {
  terms.any(it => {
    it.term.number == report.term_number and it.standings.any(theirs => theirs.latest == report)
  })
}

// `wording` is what the resident's screen showed for that term.
export mutation add(
  user: User,
  edit db: State,
  edit tx: Tx,
  id: Text,
  term_number: Int,
  wording: Wording,
  verdict: Verdict,
  note: Note? = none,
) {
  spec made = (old db).reports.count_in(:under((id, user.id)))

  // A resident can report on any agreed wording throughout a follow-up, up to 500 times.
  claim succeeds
    == ((old db).mediations.row(id) is some(mediation)
      and mediation.has_resident(user.id)
      and mediation.check_in is not none
      and access.both_accept(old db, id, term_number)
      and (old db).terms.row((id, term_number))?.wording == wording
      and made < 500)

  // The report is saved as it was made, on the words that were on the screen.
  claim if succeeds {
    key = (id, user.id, made + 1)
    db.reports.differs_only_at((old db).reports, key)
      and access.saved_report(db, key) is some(saved)
      and saved.term_number == term_number
      and saved.wording == wording
      and saved.verdict == verdict
      and saved.note == note
  }

  seat = seats.seat(db, user, id)
  seat.check_resident()
  seat.check_followed_up()
  if agreement.agreed_term(db, seat, term_number)?.wording != wording {
    fail calls.invalid("That wording isn't in the agreement now, so your report wasn't sent.")
  }

  count = access.report_count(db, seat, user.id)
  if count >= max_reports {
    fail calls.invalid("You've made {max_reports} reports, which is the limit for one mediation.")
  }

  follow_up = seat.mediation.follow_up_count
  report = Report { follow_up, term_number, wording, verdict, note, reported_at: tx.now }
  db.reports.insert((id, user.id, count + 1), Private(user.id, report))
  nudge_mediator(edit db, tx, seat.mediation)
}
