// One mediation, as its mediator or one of its residents sees it.
import icons { Icon }
import locale
import widgets/tabs
import ../../src/mediations { Overview }
import ../../src/threads
import ./layout { Shell }
import ./thread_panel { ThreadPanel }

// A resident has one private thread, and the mediator has a second.
pub type Part = private | second

const thread_parts = [Part.private, Part.second]

// This has no title of its own, so that the topic stays out of a shared browser's history.
view MediationScreen(id: Text, edit part: Part = :private) at "/mediations/{id}" in Shell {
  live mediation = await Server.mediations.one(id)
  live my_threads = await Server.threads.list(id)
  live parts = Part.all.filter(it => it is not :second or @mediation.neighbor is none)
  live shown = if @parts.has(@part) { @part } else { Part.private }

  <header>
    <hgroup><h1>{@mediation.topic}</h1><p>{who_is_in(@mediation)}</p></hgroup>
  </header>
  <tabs.Tabs
    id="parts"
    aria-label="Parts of this mediation"
    items={@parts}
    selected={@shown}
    on.select={@part = value}
  >
    view label(item) {
      <Icon name={icons.lock}/>
      if @mediation.neighbor is none {
        {@mediation.residents.get(Int(item))?.name else ""}
      } else {
        "Private"
      }
    }
  </tabs.Tabs>

  // The threads are hidden and not removed, so that half a message survives a look at another tab.
  <tabs.Panel id="parts">
    for index, thread in @my_threads key thread.resident.id {
      <div class="panel" hidden={thread_parts.get(index) != @shown}>
        <ThreadPanel mediation={@mediation} thread={thread}/>
      </div>
    }
  </tabs.Panel>
}

pub fn who_is_in(mediation: Overview) -> Text {
  match mediation.neighbor {
    some(neighbor) => "With {neighbor}, through {mediation.mediator}"
    none => "Between {locale.list(mediation.residents.map(resident => resident.name))}"
  }
}
