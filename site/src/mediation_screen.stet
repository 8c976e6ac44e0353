// One mediation, as its mediator or one of its residents sees it.
import icons { Icon }
import widgets/tabs
import ../../src/agreement
import ../../src/mediations { Overview }
import ../../src/relay
import ../../src/terms
import ../../src/threads
import ../../src/waiting { Inbox, Waiting }
import ./agreement_panel { AgreementPanel }
import ./crossed_panel { CrossedPanel }
import ./layout { Shell }
import ./mediation_header { MediationHeader }
import ./terms_panel { TermsPanel }
import ./thread_panel { ThreadPanel }

// A resident has one private thread, and the mediator has a second. Those two come first, so a
// thread's part has the same position as the thread.
pub type Part = private | second | shared | terms | agreement

// This has no title of its own, so that the topic stays out of a shared browser's history.
view MediationScreen(id: Text, edit part: Part = :private) at "/mediations/{id}" in Shell {
  live mediation = await Server.mediations.one(id)
  live my_threads = await Server.threads.list(id)
  live crossed = await Server.relay.crossed(id)
  live listed = await Server.terms.list(id)
  live agreed = await Server.agreement.terms(id)
  live stranded_ids = await Server.mediations.stranded_ids()
  live is_stranded = @stranded_ids.has(id)

  // Whoever will read what a resident writes now.
  live mediator = if @is_stranded { "the next mediator" } else { @mediation.mediator }
  live parts = Part.all.filter(it => it is not :second or @mediation.neighbor is none)
  live shown = if @parts.has(@part) { @part } else { Part.private }

  fn start_reply() {
    @part = :private
    Window.focus("composer")
  }

  <MediationHeader mediation={@mediation} is_stranded={@is_stranded} agreed={@agreed}/>
  <tabs.Tabs
    id="parts"
    aria-label="Parts of this mediation"
    items={@parts}
    selected={@shown}
    on.select={@part = value}
  >
    view label(item) { <PartLabel mediation={@mediation} part={item}/> }
  </tabs.Tabs>
  <tabs.Panel id="parts">
    // The other parts are hidden and not removed, so that half a message survives a look at them.
    for item in @parts {
      <div class="panel" hidden={item != @shown}>
        match item {
          :private | :second => if @my_threads.get(Int(item)) is some(thread) {
            <ThreadPanel key={thread.resident.id} mediation={@mediation} mediator={@mediator} thread={thread}/>
          }
          :shared => <CrossedPanel
            mediation={@mediation}
            messages={@crossed}
            on.reply={start_reply()}
          />
          :terms => <TermsPanel mediation={@mediation} mediator={@mediator} listed={@listed}/>
          :agreement => <AgreementPanel mediation={@mediation} is_stranded={@is_stranded} agreed={@agreed}/>
        }
      </div>
    }
  </tabs.Panel>
  if @shown is :shared {
    <MarkRead id={id} thread_id={none} inbox={@mediation.waiting.shared}/>
  } else if @mediation.waiting.threads.get(Int(@shown)) is some(thread) {
    <MarkRead key={thread.resident_id} id={id} thread_id={thread.resident_id} inbox={thread.inbox}/>
  }
}

// Whatever is in an inbox counts as read while this is drawn.
view MarkRead(id: Str, thread_id: Text?, inbox: Inbox) {
  task mark {
    run while inbox.unread > 0
    restart on inbox.arrived

    await Server.waiting.mark_read(id, thread_id, inbox.arrived)
  }
}

view PartLabel(mediation: Overview, part: Part) {
  match part {
    :private | :second => {
      <Icon name={icons.lock}/>
      if mediation.neighbor is none {
        {mediation.residents.get(Int(part))?.name else ""}
      } else {
        "Private"
      }
    }
    :shared => { <Icon name={icons.arrow_left_right}/> "Shared" }
    :terms => { <Icon name={icons.list_checks}/> "Terms" }
    :agreement => { <Icon name={icons.handshake}/> "Agreement" }
  }

  count = waiting_in(mediation.waiting, part)

  if count > 0 {
    <span class="count">{count}</span> <span class="sr-only">"waiting"</span>
  }
}

fn waiting_in(all: Waiting, part: Part) -> Int {
  match part {
    :private | :second => all.threads.get(Int(part)).map(it => it.drafts + it.inbox.unread) else 0
    :shared => all.shared.unread
    :terms => all.terms
    :agreement => 0
  }
}

pub fn first_to_see(mediation: Overview) -> Part {
  usual: Part = if mediation.closed_at is none { :private } else { :agreement }
  Part.all.first_where(part => waiting_in(mediation.waiting, part) > 0) else usual
}
