// The first screen, which lists the user's mediations.
import icons { Icon }
import locale
import ../../src/account
import ../../src/mediations { Overview }
import ../../src/requests
import ../../src/waiting { Waiting }
import ./check_in_status { CheckInLine }
import ./facts { is_followed_up, is_mediator, is_open, phase_of }
import ./help_requests { AskForHelp, OwnRequest, RequestQueue }
import ./layout { Shell }
import ./mediation_header { who_is_in }
import ./mediation_screen { first_to_see }
import ./new_mediation { NewMediation }
import ./sign_in { HowItWorks }

view HomeScreen() at "/" in Shell {
  live me = await Server.account.me()
  live mine = await Server.mediations.mine()
  live stranded_ids = await Server.mediations.stranded_ids()
  live my_request = await Server.requests.mine()
  live open = @mine.filter(is_open)
  live followed_up = @mine.filter(is_followed_up).sorted_by(urgency)
  live closed = @mine.filter(it => phase_of(it) is :closed(_))
  live is_staff = @me.role is not :resident
  var is_opening = false
  var is_asking = false

  <header>
    <h1>"Your mediations"</h1>
    if @is_staff {
      <button class="primary" on.click={@is_opening = true}>
        <Icon name={icons.plus}/>"New mediation"
      </button>
    } else if @my_request is none {
      <button class.primary={@open.is_empty()} on.click={@is_asking = true}>
        <Icon name={icons.hand}/>"Ask for a mediator"
      </button>
    }
  </header>
  if @is_asking { <AskForHelp on.close={@is_asking = false}/> }
  if @is_opening { <NewMediation on.close={@is_opening = false}/> }
  if @me.role is :coordinator and not @stranded_ids.is_empty() {
    <div class="alert warning" role="status">
      <a href="/oversight">
        "{@stranded_ids.size.with_noun("mediation needs", "mediations need")} a mediator"
      </a>
    </div>
  }
  if @my_request is some(request) { <OwnRequest request={request}/> }
  if @open.is_empty() {
    <p class="empty">
      if @is_staff {
        "You have no open mediations. Residents have to be invited, from People, before you can open one."
      } else {
        "You have no open mediations. If something comes up with a neighbor, ask for a mediator."
      }
    </p>
  } else {
    <MediationList listed={@open} stranded_ids={@stranded_ids}/>
  }
  if @is_staff { <RequestQueue/> }
  if not @followed_up.is_empty() {
    <section>
      <h2>"Being followed up"</h2>
      <MediationList listed={@followed_up} stranded_ids={@stranded_ids}/>
    </section>
  }
  if not @closed.is_empty() {
    <section><h2>"Closed"</h2><MediationList listed={@closed}/></section>
  }
  if not @is_staff { <section><h2>"How it works"</h2><HowItWorks/></section> }
}

// Those with a term that isn't working come first. Among those and among the rest, the finished
// ones go last, and each group goes by its check-in's date.
fn urgency(followed_up: Overview) -> (Bool, Bool, Moment) {
  check_in = followed_up.check_in else panic("a follow-up has a check-in")
  follow_up = followed_up.waiting.follow_up
  (follow_up.not_working == 0, follow_up.finished_at is not none, check_in.at)
}

view MediationList(listed: [Overview], stranded_ids: [Text] = []) {
  <ul class="mediations">
    for mediation in listed {
      <MediationCard mediation={mediation} is_stranded={stranded_ids.has(mediation.id)}/>
    }
  </ul>
}

view MediationCard(mediation: Overview, is_stranded: Bool) {
  phase = phase_of(mediation)

  <li class="card" class.closed={phase is :closed(_)}>
    <h2>
      <a href={first_to_see(mediation)}>{mediation.topic}</a>
    </h2>
    <p>{who_is_in(mediation, is_stranded)}</p>
    if is_stranded {
      <p class="status danger">"This has no mediator right now."</p>
    }
    <small class="muted">
      match phase {
        :open => "Opened {locale.moment_date(mediation.opened_at)}"
        :followed_up(_, check_in) => {
          "Being followed up · " <CheckInLine mediation={mediation} check_in={check_in}/>
        }
        :closed(closed_at) => "Closed {locale.moment_date(closed_at)}"
      }
    </small>
    <div class="row to-do">
      for line in to_do(mediation) { <span class="badge warning">{line}</span> }
    </div>
  </li>
}

fn to_do(mediation: Overview) -> List<Text> {
  Waiting { threads, shared, terms, follow_up } = mediation.waiting
  (for_drafts, for_terms) = if is_mediator(mediation) {
    ("to write", "declined")
  } else {
    ("to approve", "to answer")
  }

  counts: [(Int, Str, Str)] = [
    (threads.sum(it => it.drafts), "draft", for_drafts),
    (threads.sum(it => it.inbox.unread), "private message", "to read"),
    (shared.unread, "shared message", "to read"),
    (terms, "term", for_terms),
    (follow_up.inbox.unread, "report", "to read"),
    (follow_up.not_working, "term", "not working"),
    (follow_up.to_report, "term", "to report on"),
  ]
  counts
    .filter(it => it.0 > 0)
    .map(((count, noun, rest)) => "{count.with_noun(noun, "{noun}s")} {rest}")
}
