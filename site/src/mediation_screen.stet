// One mediation, as its mediator or one of its residents sees it.
import icons { Icon }
import widgets/tabs
import ../../src/agreement { AgreedTerm }
import ../../src/mediations { Overview }
import ../../src/relay
import ../../src/reports
import ../../src/terms
import ../../src/threads
import ../../src/waiting { Inbox, ThreadWaiting, Waiting }
import ./agreement_panel { AgreementPanel }
import ./crossed_panel { CrossedPanel }
import ./facts { Phase, is_mediator, phase_of }
import ./follow_up_panel { FollowUpPanel }
import ./layout { Shell }
import ./mediation_header { MediationHeader }
import ./presence
import ./report_form { ReportForm }
import ./terms_panel { TermsPanel }
import ./thread_panel { ThreadPanel }

pub type Part = private | shared | terms | agreement | follow_up

// A resident has one private tab, and the mediator has one for each resident. Those go in order of
// name, which can change, so each is known by its resident's id.
data Tab { part: Part, resident_id: Text? = none }

fn tabs_of(mediation: Overview) -> List<Tab> {
  mediation.waiting.threads.map(it => Tab { part: :private, resident_id: it.resident_id })
    + [Part.shared, :terms, :agreement].map(part => Tab { part })
    + if mediation.was_followed_up { [Tab { part: :follow_up }] } else { [] }
}

// This has no title of its own, so that the topic stays out of a shared browser's history.
view MediationScreen(
  id: Text,
  edit part: Part = :private,
  edit resident: Text? = none,
) at "/mediations/{id}" in Shell {
  live mediation = await Server.mediations.one(id)
  live my_threads = await Server.threads.list(id)
  live crossed = await Server.relay.crossed(id)
  live listed = await Server.terms.list(id)
  live agreed = await Server.agreement.terms(id)
  live reported = await Server.reports.list(id)
  live stranded_ids = await Server.mediations.stranded_ids()
  live is_stranded = @stranded_ids.has(id)

  // Whoever will read what a resident writes now.
  live mediator = if @is_stranded { "the next mediator" } else { @mediation.mediator }
  live all_tabs = tabs_of(@mediation)
  live private_tab = @all_tabs.first_where(
    it => it.resident_id is not none and it.resident_id == @resident
  ) else @all_tabs[0]
  live shown = if @all_tabs.has(Tab { part: @part }) { Tab { part: @part } } else { @private_tab }

  // The term as it was when its form was opened. The form is drawn whatever has happened since, so
  // that a note is neither lost nor moved to other words.
  var reporting_on: AgreedTerm? = none

  // An address that names nobody opens on the first resident, and then has to stay with them.
  task name_resident {
    run while is_mediator(@mediation) and @resident != @private_tab.resident_id

    @resident = @private_tab.resident_id
  }

  fn select(tab: Tab) {
    @part = tab.part
    if is_mediator(@mediation) and tab.part is :private { @resident = tab.resident_id }
  }

  fn mark_read(tab: Tab, arrived: Size) {
    if tab.part is :follow_up {
      await Server.waiting.mark_reports_read(id, arrived)
    } else {
      await Server.waiting.mark_read(id, tab.resident_id, arrived)
    }
  }

  fn start_reply() {
    @part = :private
    Window.focus("composer")
  }

  <MediationHeader
    mediation={@mediation}
    is_stranded={@is_stranded}
    agreed={@agreed}
    threads={@my_threads}
  />
  <tabs.Tabs
    id="parts"
    aria-label="Parts of this mediation"
    items={@all_tabs}
    selected={@shown}
    on.select={select(value)}
  >
    view label(item) { <TabLabel mediation={@mediation} tab={item}/> }
  </tabs.Tabs>
  <tabs.Panel id="parts">
    // The other parts are hidden and not removed, so that half a message survives a look at them.
    for item in @all_tabs key (item.part, item.resident_id) {
      <div class="panel" hidden={item != @shown}>
        match item.part {
          :private => if @my_threads.first_where(it => it.resident.id == item.resident_id)
              is some(thread) {
            <ThreadPanel
              key={thread.resident.id}
              mediation={@mediation}
              mediator={@mediator}
              thread={thread}
              unread={inbox_in(@mediation.waiting, item)?.unread else 0}
            />
          }
          :shared => <CrossedPanel
            mediation={@mediation}
            messages={@crossed}
            on.reply={start_reply()}
          />
          :terms => <TermsPanel mediation={@mediation} mediator={@mediator} listed={@listed}/>
          :agreement => <AgreementPanel
            mediation={@mediation}
            is_stranded={@is_stranded}
            agreed={@agreed}
          />
          :follow_up => <FollowUpPanel
            mediation={@mediation}
            mediator={@mediator}
            listed={@reported}
            on.report={@reporting_on = value}
          />
        }
      </div>
    }
  </tabs.Panel>
  if @reporting_on is some(term) {
    <ReportForm id={id} mediator={@mediator} term={term} on.close={@reporting_on = none}/>
  }
  if inbox_in(@mediation.waiting, @shown) is some(inbox) {
    <MarkRead
      key={(@shown.part, @shown.resident_id)}
      inbox={inbox}
      on.read={await mark_read(@shown, value)}
    />
  }
}

// Whatever is in an inbox counts as read while this is drawn, and someone is there to read it.
view MarkRead(inbox: Inbox, on.read: Size) {
  task mark {
    run while inbox.unread > 0 and presence.is_in_use
    restart on inbox.arrived

    await on.read(inbox.arrived)
  }
}

view TabLabel(mediation: Overview, tab: Tab) {
  match tab.part {
    :private => {
      <Icon name={icons.lock}/>
      if is_mediator(mediation) {
        {mediation.residents.first_where(it => it.id == tab.resident_id)?.name else ""}
      } else {
        "Private"
      }
    }
    :shared => { <Icon name={icons.arrow_left_right}/> "Shared" }
    :terms => { <Icon name={icons.list_checks}/> "Terms" }
    :agreement => { <Icon name={icons.handshake}/> "Agreement" }
    :follow_up => { <Icon name={icons.calendar_check}/> "Follow-up" }
  }

  count = waiting_in(mediation.waiting, tab)

  if count > 0 {
    <span class="count">{count}</span> <span class="sr-only">"waiting"</span>
  }
}

fn thread_in(all: Waiting, tab: Tab) -> ThreadWaiting? {
  all.threads.first_where(it => it.resident_id == tab.resident_id)
}

// What there is to read in a tab. Nothing in the terms or the agreement is counted as unread.
fn inbox_in(all: Waiting, tab: Tab) -> Inbox? {
  match tab.part {
    :private => thread_in(all, tab)?.inbox
    :shared => all.shared
    :follow_up => all.follow_up.inbox
    :terms | :agreement => none
  }
}

fn waiting_in(all: Waiting, tab: Tab) -> Int {
  match tab.part {
    :private => thread_in(all, tab).map(it => it.drafts + it.inbox.unread) else 0
    :shared => all.shared.unread
    :terms => all.terms
    :agreement => 0
    :follow_up => all.follow_up.inbox.unread + all.follow_up.to_report
  }
}

// Where a mediation opens if nothing is waiting.
table usual_part(phase: Phase) -> Part {
  :open              => :private
  :followed_up(_, _) => :follow_up
  :closed(_)         => :agreement
}

// The address of the first tab where something is waiting.
pub fn first_to_see(mediation: Overview) -> Href {
  usual = Tab { part: usual_part(phase_of(mediation)) }
  tab = tabs_of(mediation).first_where(it => waiting_in(mediation.waiting, it) > 0) else usual
  if is_mediator(mediation) and tab.resident_id is some(resident_id) {
    "/mediations/{mediation.id}?resident={resident_id}"
  } else {
    "/mediations/{mediation.id}?part={tab.part.name}"
  }
}
