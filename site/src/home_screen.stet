// The first screen.
import ../../src/systems
import ./layout { Layout }

view HomeScreen() at "/" in Layout {
  live listed = await Server.systems.list()

  <h1>"Systems"</h1>
  <ul class="list">
    for system in @listed { <li>{system.name}</li> }
  </ul>
  <button on.click={Server.sign_out("/")}>"Sign out"</button>
}
