// The first screen, which lists the user's mediations.
import ../../src/mediations
import ./layout { Layout }

view HomeScreen() at "/" in Layout {
  live mine = await Server.mediations.mine()

  <header>
    <h1>"Your mediations"</h1>
    <button on.click={Server.sign_out("/")}>"Sign out"</button>
  </header>
  if @mine.is_empty() { <p class="empty">"You have no mediations."</p> }
  <ul class="list">
    for mediation in @mine { <li>{mediation.topic}</li> }
  </ul>
}
