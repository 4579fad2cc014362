// The maintainers, and who they work for.
import ../../src/roster
import ./layout { Shell }

view RosterScreen() at "/" in Shell {
  live maintainers = await Server.roster.list()

  <title>"Maintainers"</title>
  <h1>"Maintainers"</h1>
  <ul class="list">
    for maintainer in @maintainers { <li>{maintainer.name}</li> }
  </ul>
}
