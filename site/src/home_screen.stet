// The first screen.
import ../../src/systems
import ./layout { Shell }

view HomeScreen() at "/" in Shell {
  live listed = await Server.systems.list()

  <h1>"Systems"</h1>
  <ul class="list">
    for system in @listed { <li>{system.name}</li> }
  </ul>
}
