// The first screen.
import ../../src/teams
import ./layout { Shell }

view HomeScreen() at "/" in Shell {
  live league = await Server.teams.list()

  <h1>"The league"</h1>
  <ul class="list">
    for team in @league { <li>{team.name}</li> }
  </ul>
}
