// One mediation, as its mediator or one of its residents sees it.
import locale
import ../../src/mediations { Overview }
import ./layout { Shell }

// This has no title of its own, so that the topic stays out of a shared browser's history.
view MediationScreen(id: Text) at "/mediations/{id}" in Shell {
  live mediation = await Server.mediations.one(id)

  <header>
    <hgroup><h1>{@mediation.topic}</h1><p>{who_is_in(@mediation)}</p></hgroup>
  </header>
}

pub fn who_is_in(mediation: Overview) -> Text {
  match mediation.neighbor {
    some(neighbor) => "With {neighbor}, through {mediation.mediator}"
    none => "Between {locale.list(mediation.residents.map(resident => resident.name))}"
  }
}
