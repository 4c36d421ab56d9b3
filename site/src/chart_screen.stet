// Where an administrator arranges the teams.
import ../../src/teams
import ./layout { Shell }

view ChartScreen() at "/chart" in Shell {
  live names = await Server.teams.list()

  <title>"Organization chart"</title>
  <h1>"Organization chart"</h1>
  if @names.is_empty() { <p class="empty">"There are no teams yet."</p> }
}
