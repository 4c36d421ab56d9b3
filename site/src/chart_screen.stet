// Where an administrator arranges the teams.
import icons { Icon }
import extra/tree_view
import extra/tree_view/movable
import extra/viewers/trees
import ../../src/people
import ../../src/teams { ChartTeam }
import ./layout { Field, Shell }
import ./team_panel { TeamPanel }

view ChartScreen(edit team: Text = "") at "/chart" in Shell {
  live chart = await Server.teams.list()
  live everyone = await Server.people.list()
  live chosen = @chart.get(@chart.find_where(it => it.unit.id == @team) else 0)

  <title>"Organization chart"</title>
  <header>
    <hgroup>
      <h1>"Organization chart"</h1>
      <p>
        "A survey takes a copy of the chart when it opens, so moving teams doesn't change its figures."
      </p>
    </hgroup>
    <a class="button" href="/chart/sheet"><Icon name={icons.file_up}/>"Load an HR sheet"</a>
  </header>
  if @chosen is some(chosen) {
    <div class="with-sidebar">
      <div class="card stack">
        <TeamTree chart={@chart} selected={chosen.unit.id} on.select={@team = value}/>
        <small class="muted">"Drag a team onto another to move it."</small>
      </div>
      <TeamPanel key={chosen.unit.id} team={chosen} chart={@chart} everyone={@everyone}/>
    </div>
  } else {
    <FirstTeamForm/>
  }
}

view TeamTree(chart: [ChartTeam], selected: Str, on.select: Text) {
  // The closed branches are kept, and not the open ones, so that a new team shows at once.
  var closed = List<Text>()
  live branches = Set.of(chart.flat_map(it => copy it.unit.above)).keys()
  live outline = trees.from_records(chart, item_for, it => it.unit.above.last())
  live tree = tree_view.tree(
    @outline,
    selected: selected,
    open: @branches.filter(id => not @closed.has(id)),
    selects_branches: true,
    on.select: on.select(value),
    on.open: @closed = @branches.filter(id => not value.has(id)),
  )

  <movable.Movable
    tree={@tree}
    label="Teams"
    into_leaves
    style.max-height="70vh"
    on.move={if value.parent is some(parent) { Server.teams.move(value.id, parent) }}
  />
}

fn item_for(team: ChartTeam) -> trees.Item {
  trees.Item {
    id: team.unit.id,
    label: team.unit.name,
    detail: team.headcount.with_noun("person", "people"),
  }
}

view FirstTeamForm() {
  <form class="card short-form" on.submit={_ = await Server.teams.add(none, form)}>
    <h2>"Start at the top"</h2>
    <p class="muted">"There are no teams yet. The first stands for the whole organization."</p>
    <Field label="Organization's name" name="name" required/>
    <button class="primary">"Start the chart"</button>
  </form>
}
