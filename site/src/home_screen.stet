// The first screen, which lists the user's mediations.
import ../../src/mediations
import ./layout { Shell }

view HomeScreen() at "/" in Shell {
  live mine = await Server.mediations.mine()

  <h1>"Your mediations"</h1>
  if @mine.is_empty() { <p class="empty">"You have no mediations."</p> }
  <ul class="list">
    for mediation in @mine { <li>{mediation.topic}</li> }
  </ul>
}
