// A manager's results for one survey.
import browser { File }
import icons { Icon }
import extra/tree_view
import extra/viewers/trees
import ../../src/results { ResultTeam }
import ./heat_map { HeatMap }
import ./layout { Shell }
import ./results_sheet
import ./score_card { ScoreCard }
import ./survey_parts { describe }

view ResultsScreen(id: Text, edit team: Text = "") at "/results/{id}" in Shell {
  live found = await Server.results.one(id)
  live previous = await Server.results.previous(id)
  live chosen = @found.teams[@found.teams.find_where(it => it.id == @team) else 0]
  live has_several = @found.teams.size > 1

  <title>"Results of {@found.plan.title}"</title>
  <header>
    <hgroup><h1>{@found.plan.title}</h1><p>{describe(@found.plan, @found.stage)}</p></hgroup>
    <button
      on.click={Files.download(File([results_sheet.write(@found)], "{@found.plan.title}.csv"))}
    >
      <Icon name={icons.download}/>"Download CSV"
    </button>
  </header>
  <div class.with-sidebar={@has_several}>
    if @has_several {
      <div class="card stack">
        <h2>"Your teams"</h2>
        <BranchTree teams={@found.teams} selected={@chosen.id} on.select={@team = value}/>
      </div>
    }
    <ScoreCard found={@found} previous={@previous} team={@chosen}/>
  </div>
  if @has_several {
    <section><h2>"Compare teams"</h2><HeatMap found={@found}/></section>
  }
}

view BranchTree(teams: [ResultTeam], selected: Str, on.select: Text) {
  var open: List<Text>? = none
  live outline =
    trees.from_records(teams, it => trees.Item { id: it.id, label: it.name }, it => it.above.last())
  live tree = tree_view.tree(
    @outline,
    selected: selected,
    open: @open else teams.map(it => copy it.id),
    selects_branches: true,
    on.select: on.select(value),
    on.open: @open = value,
  )

  <tree_view.Rows tree={@tree} label="Your teams" style.max-height="60vh"/>
}
