// One mediation, as its mediator or one of its residents sees it.
import icons { Icon }
import locale
import widgets/tabs
import ../../src/mediations { Overview }
import ../../src/relay
import ../../src/threads
import ./crossed_panel { CrossedPanel }
import ./layout { Shell }
import ./thread_panel { ThreadPanel }

// A resident has one private thread, and the mediator has a second.
pub type Part = private | second | shared

const thread_parts = [Part.private, Part.second]

// This has no title of its own, so that the topic stays out of a shared browser's history.
view MediationScreen(id: Text, edit part: Part = :private) at "/mediations/{id}" in Shell {
  live mediation = await Server.mediations.one(id)
  live my_threads = await Server.threads.list(id)
  live crossed = await Server.relay.crossed(id)
  live parts = Part.all.filter(it => it is not :second or @mediation.neighbor is none)
  live shown = if @parts.has(@part) { @part } else { Part.private }

  <header>
    <hgroup><h1>{@mediation.topic}</h1><p>{who_is_in(@mediation)}</p></hgroup>
  </header>
  <tabs.Tabs
    id="parts"
    aria-label="Parts of this mediation"
    items={@parts}
    selected={@shown}
    on.select={@part = value}
  >
    view label(item) { <PartLabel mediation={@mediation} part={item}/> }
  </tabs.Tabs>
  <tabs.Panel id="parts">
    // A thread is hidden and not removed, so that half a message survives a look at another tab.
    for index, thread in @my_threads key thread.resident.id {
      <div class="panel" hidden={thread_parts.get(index) != @shown}>
        <ThreadPanel mediation={@mediation} thread={thread}/>
      </div>
    }
    <div class="panel" hidden={thread_parts.has(@shown)}>
      match @shown {
        :private | :second => {}
        :shared => <CrossedPanel
          mediation={@mediation}
          messages={@crossed}
          on.reply={
            @part = :private
            Window.focus("composer")
          }
        />
      }
    </div>
  </tabs.Panel>
}

view PartLabel(mediation: Overview, part: Part) {
  match part {
    :private | :second => {
      <Icon name={icons.lock}/>
      if mediation.neighbor is none {
        {mediation.residents.get(Int(part))?.name else ""}
      } else {
        "Private"
      }
    }
    :shared => { <Icon name={icons.arrow_left_right}/> "Shared" }
  }
}

pub fn who_is_in(mediation: Overview) -> Text {
  match mediation.neighbor {
    some(neighbor) => "With {neighbor}, through {mediation.mediator}"
    none => "Between {locale.list(mediation.residents.map(resident => resident.name))}"
  }
}
