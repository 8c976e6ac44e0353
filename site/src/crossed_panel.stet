// The messages that have crossed over, which both residents can read.
import icons { Icon }
import ../../src/mediations { Overview }
import ../../src/relay { Crossed }
import ./facts { is_mediator, is_open }
import ./parts { Audience, Byline }

pub view CrossedPanel(mediation: Overview, messages: [Crossed], on.reply) {
  <Audience is_private={false}>
    "Both residents can read these. Each is in wording that its sender approved."
  </Audience>
  if messages.is_empty() { <p class="empty">"Nothing has crossed over yet."</p> }
  for message in messages {
    is_at_end = if is_mediator(mediation) {
      message.sender_id == mediation.residents.last()?.id
    } else {
      message.is_mine
    }
    <article class="message crossed" class.mine={is_at_end}>
      <Byline name={message.sender} is_mine={message.is_mine} at={message.delivered_at}/>
      <p class="words">{message.wording}</p>
    </article>
  }
  if not is_mediator(mediation) and is_open(mediation) {
    <div class="row">
      <button class="primary end" on.click={on.reply()}>
        <Icon name={icons.pen_line}/>"Write through the mediator"
      </button>
    </div>
  }
}
