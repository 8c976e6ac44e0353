// The basic facts that the screens go by, each worked out once from what the server sends.
import ../../src/mediations { Overview }
import ../../src/rows { CheckIn, Stage }

// This goes by the mediation and not by the user's role, since a resident may have joined the
// staff.
pub fn is_mediator(mediation: Overview) -> Bool { mediation.neighbor is none }

pub type Phase =
  | open
  | followed_up(closed_at: Moment, check_in: CheckIn)
  | closed(closed_at: Moment)

pub fn phase_of(mediation: Overview) -> Phase {
  closed_at = mediation.closed_at else return :open
  check_in = mediation.check_in else return :closed(closed_at)
  :followed_up(closed_at, check_in)
}

// Only then can anyone write, draft, propose or answer.
pub fn is_open(mediation: Overview) -> Bool { phase_of(mediation) is :open }

pub fn is_followed_up(mediation: Overview) -> Bool { phase_of(mediation) is :followed_up(_, _) }

// Who has to act next on a message that's on its way.
pub type Turn = mediator | sender

pub table whose_turn(stage: Stage) -> Turn? {
  :needs_draft or :sent_back(_, _)                   => :mediator
  :drafted(_)                                        => :sender
  :private or :approved(_) or :withdrawn or :held(_) => none
}

pub fn is_on_its_way(stage: Stage) -> Bool { whose_turn(stage) is not none }
