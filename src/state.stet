// What the server saves, and the rules that it follows. Rows are held in memory, and each change is
// synced to a log on disk before the reply is sent.
import server/members
import server/private_rows { Private }
import server/saved_state
import server/store
import ./ballot_box
import ./chart { Team, Unit }
import ./report { TeamFigures }
import ./roles { Role }
import ./rules/admin_rules
import ./rules/report_rules
import ./rules/seat_rules
import ./rules/stage_invariants
import ./rules/stage_rules
import ./rules/tally_rules
import ./survey { Seat, Stage, Survey }
import ./tally { Tally }

// A form shows the message that follows each `where`.
pub type UserName = Text
  where not it.is_blank() and it.char_count() <= 100, "Enter a name of up to 100 characters."

pub data TeamIndexes { manager: store.Index<Text> }

pub TeamIndexes is store.Indexes<Text, Team> {
  fn add_keys(edit self, _id: Text, team: Team) {
    claim every person: Text {
      @manager.has(person) == ((old @manager).has(person) or team.managers.has(person))
    }

    for person in team.managers { @manager.add(person) }
  }
}

pub data PlacementIndexes { team: store.Index<Text> }

pub PlacementIndexes is store.Indexes<Text, Text> {
  fn add_keys(edit self, _person: Text, team: Text) { @team.add(team) }
}

pub data SurveyIndexes { deadline: store.Due }

pub SurveyIndexes is store.Indexes<Text, Survey> {
  fn add_keys(edit self, _id: Text, row: Survey) {
    if row.stage is :open(some(deadline)) { @deadline.add(deadline) }
  }
}

pub data SeatIndexes { replied_to: store.Index<Text> }

pub SeatIndexes is store.Indexes<(Text, Text), Seat> {
  fn add_keys(edit self, key: (Text, Text), seat: Seat) {
    if seat.has_replied { @replied_to.add(key.0) }
  }
}

pub type State {
  pub names: store.Table<Text, UserName> = store.Table(),                           // by person
  pub teams: store.Table<Text, Team, store.InMemory, TeamIndexes> = store.Table(),  // by id

  // Each person's team.
  pub placements: store.Table<Text, Text, store.InMemory, PlacementIndexes> = store.Table(),

  pub surveys: store.Table<Text, Survey, store.InMemory, SurveyIndexes> = store.Table(),  // by id

  // The chart as it was when each survey opened.
  pub charts: store.Table<Text, List<Unit>> = store.Table(),

  // By survey and person.
  pub seats: store.Table<(Text, Text), Seat, store.InMemory, SeatIndexes> = store.Table(),

  // By survey and team, with a tally for each question. A team's are of its own members alone.
  pub tallies: store.Table<(Text, Text), Private<List<Tally>>> = store.Table(),

  // What may be published of each closed survey.
  pub reports: store.Table<Text, Private<List<TeamFigures>>> = store.Table(),
}

pub State is store.Tables

pub fn State.outline(self) -> List<Unit> { outline_of(@teams) }

// A proof can tell that this gives the same outline after an edit to another table.
fn outline_of(teams: store.Table<Text, Team, store.InMemory, TeamIndexes>) -> List<Unit> {
  claim chart.is_outline(result)

  // Who sees a team goes by its place here, so that has to be its saved one.
  claim every unit in result {
    teams.row(unit.id) is some(team) and team.parent == unit.above.last()
  }

  chart.outline(teams.all().to_map())
}

pub fn State.member_count(self, team: Str) -> Int { @placements.count_by(it => it.team, team) }

pub fn State.teams_managed_by(self, person: Str) -> List<Text> {
  @teams.all_with_key(it => it.manager, person).keys()
}

pub fn State.stage_of(self, survey_id: Str) -> Stage? { @surveys.get(survey_id)?.stage }

// A draft has no chart yet.
pub fn State.chart_of(self, survey_id: Str) -> List<Unit> { @charts.get(survey_id) else [] }

pub const database = saved_state.Database<State>.new()

// Users sign in with an email address that they've shown is theirs. Their session is in a cookie.
pub const store_options: saved_state.Options = saved_state.Options {
  members: members.Options {
    token_transport: :cookie,
    names: :confirmed_emails,
    // So that an admin who leaves can be removed by another.
    top_role: Role.admin.rank(),
  },
}

pub State is saved_state.Stored {
  keeps_members = true
  keeps_jobs = true
  staff_role = Role.admin.rank()  // The lowest rank for an export that takes `Staff`.

  // Each `enforce` runs after every change, whichever mutation or job made it. If a rule is broken,
  // nothing is saved. One that has a `proved require` is also proved for every mutation and job.
  fn rules(before: State, after: State, edit tx: saved_state.Tx) {
    // A new table won't compile until it's listed here, as a reminder to give it rules.
    State {
      names: _,
      teams: _,
      placements: _,
      surveys: _,
      seats: _,
      charts: _,
      tallies: _,
      reports: _,
    } = after

    reader = private_rows.read_as(ballot_box.owner)
    admin_rules.enforce(before, after, edit tx)
    stage_rules.enforce(before, after, edit tx)
    seat_rules.enforce(before, after, edit tx)
    tally_rules.enforce(before, after, edit tx, reader)
    report_rules.enforce(before, after, edit tx, reader)

    // These are only proved: they never run, so no test can break them. The `if` lets off the tests
    // that break the other rules on purpose, and package.stet keeps any other code from skipping.
    if not tx.skips_proof {
      proved require seat_rules.nobody_is_asked_again(before, after)
      proved require report_rules.closings_are_counted(before, after)
      proved require report_rules.reports_keep_to_charts(before, after)
    }
  }

  // These run after every change too, and on all the stored rows when a new release starts.
  fn invariants(before: State, after: State, edit checks: saved_state.Checks) {
    State { teams, placements, .. } = after

    is_same_tree = teams.all_changes(before.teams, (_, _, _) => false)
    checks.guard_rule(
      "the teams form one tree",
      is_same_tree or chart.is_one_tree(teams.all().to_map()),
    )

    teams_exist = placements.all_new_values(before.placements, team => team, id => teams.has(id))
      and teams.all_changes(
        before.teams,
        (id, _, _) => teams.has(id) or after.member_count(id) == 0,
      )
    kept_teams = checks.keeps_rule("everyone's team exists", teams_exist)
    proved require kept_teams

    stage_invariants.enforce(before, after, edit checks)
  }
}
