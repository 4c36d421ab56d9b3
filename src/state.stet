// What the server saves, and the rules that it follows. Rows are held in memory, and each change is
// synced to a log on disk before the reply is sent.
import server/members
import server/private_rows { Private }
import server/saved_state
import server/store
import ./ballot_box
import ./chart { Team, Unit }
import ./report { TeamFigures }
import ./roles { Role }
import ./survey { Seat, Stage, Survey }
import ./survey_rows
import ./survey_rules
import ./tally { Tally }

// A form shows the message that follows each `where`.
pub type UserName = Text
  where not it.is_blank() and it.char_count() <= 100, "Enter a name of up to 100 characters."

pub data TeamIndexes { manager: store.Index<Text> }

pub TeamIndexes is store.Indexes<Text, Team> {
  fn add_keys(edit self, _id: Text, team: Team) {
    claim every person: Text {
      @manager.has(person) == ((old @manager).has(person) or team.managers.has(person))
    }

    for person in team.managers { @manager.add(person) }
  }
}

pub data PlacementIndexes { team: store.Index<Text> }

pub PlacementIndexes is store.Indexes<Text, Text> {
  fn add_keys(edit self, _person: Text, team: Text) { @team.add(team) }
}

pub data SurveyIndexes { deadline: store.Due }

pub SurveyIndexes is store.Indexes<Text, Survey> {
  fn add_keys(edit self, _id: Text, row: Survey) {
    if row.stage is :open(some(deadline)) { @deadline.add(deadline) }
  }
}

pub data SeatIndexes { replied_to: store.Index<Text> }

pub SeatIndexes is store.Indexes<(Text, Text), Seat> {
  fn add_keys(edit self, key: (Text, Text), seat: Seat) {
    if seat.has_replied { @replied_to.add(key.0) }
  }
}

pub type State {
  pub names: store.Table<Text, UserName> = store.Table(),                           // by person
  pub teams: store.Table<Text, Team, store.InMemory, TeamIndexes> = store.Table(),  // by id

  // Each person's team.
  pub placements: store.Table<Text, Text, store.InMemory, PlacementIndexes> = store.Table(),

  pub surveys: store.Table<Text, Survey, store.InMemory, SurveyIndexes> = store.Table(),  // by id

  // The chart as it was when each survey opened.
  pub charts: store.Table<Text, List<Unit>> = store.Table(),

  // By survey and person.
  pub seats: store.Table<(Text, Text), Seat, store.InMemory, SeatIndexes> = store.Table(),

  // By survey and team, with a tally for each question. A team's are of its own members alone.
  pub tallies: store.Table<(Text, Text), Private<List<Tally>>> = store.Table(),

  // What may be published of each closed survey.
  pub reports: store.Table<Text, Private<List<TeamFigures>>> = store.Table(),
}

pub State is store.Tables

pub fn State.outline(self) -> List<Unit> { outline_of(@teams) }

// A proof can tell that this gives the same outline after an edit to another table.
fn outline_of(teams: store.Table<Text, Team, store.InMemory, TeamIndexes>) -> List<Unit> {
  claim chart.is_outline(result)

  // Who sees a team goes by its place here, so that has to be its saved one.
  claim every unit in result {
    teams.row(unit.id) is some(team) and team.parent == unit.above.last()
  }

  chart.outline(teams.all().to_map())
}

pub fn State.member_count(self, team: Str) -> Int { @placements.count_by(it => it.team, team) }

pub fn State.teams_managed_by(self, person: Str) -> List<Text> {
  @teams.all_with_key(it => it.manager, person).keys()
}

pub fn State.stage_of(self, survey_id: Str) -> Stage? { @surveys.get(survey_id)?.stage }

// A draft has no chart yet.
pub fn State.chart_of(self, survey_id: Str) -> List<Unit> { @charts.get(survey_id) else [] }

pub const database = saved_state.Database<State>.new()

// Users sign in with an email address that they've shown is theirs. Their session is in a cookie.
pub const store_options: saved_state.Options = saved_state.Options {
  members: members.Options {
    token_transport: :cookie,
    names: :confirmed_emails,
    // So that an admin who leaves can be removed by another.
    top_role: Role.admin.rank(),
  },
}

pub State is saved_state.Stored {
  keeps_members = true
  keeps_jobs = true
  staff_role = Role.admin.rank()  // The lowest rank for an export that takes `Staff`.

  // This runs after every change, whichever mutation or job made it. If a rule is broken, nothing
  // is saved. A rule that has a `proved require` is also proved for every mutation.
  fn rules(before: State, after: State, edit tx: saved_state.Tx) {
    State { names, teams, placements, surveys: _, seats: _, charts: _, tallies: _, reports: _ } =
      after
    is_admin = tx.role >= Role.admin.rank()

    // A proof can't tell that the first administrator is added by a change of their own.
    is_same_names = names.all_changes(before.names, (_, _, _) => false)
    tx.guard_rule("only an administrator names people", is_admin or is_same_names)

    is_same_chart = teams.all_changes(before.teams, (_, _, _) => false)
      and placements.all_changes(before.placements, (_, _, _) => false)
    kept_chart = tx.keeps_rule("only an administrator changes the chart", is_admin or is_same_chart)
    proved require kept_chart

    kept_surveys = tx.keeps_rule(
      "only an administrator changes a survey",
      is_admin or survey_rules.needs_no_admin(before, after, tx.now),
    )
    proved require kept_surveys

    kept_order = tx.keeps_rule(
      "a survey never goes back, and is fixed once it's open",
      survey_rules.stages_go_forward(before, after)
        and survey_rules.charts_stay_fixed(before, after),
    )
    proved require kept_order

    kept_once = tx.keeps_rule(
      "each person replies once, for themselves, while the survey is open",
      survey_rules.each_replies_once(before, after, tx.user_id, tx.now),
    )
    proved require kept_once

    kept_copy = tx.keeps_rule(
      "a survey opens with the chart as it is then",
      survey_rules.charts_are_todays(before, after),
    )
    proved require kept_copy

    kept_size = tx.keeps_rule(
      "a survey only opens with a chart that's small enough to count",
      survey_rules.charts_can_be_counted(before, after),
    )
    proved require kept_size

    kept_seats = tx.keeps_rule(
      "people are only asked while a survey is open, and stay in their teams",
      survey_rules.seats_stay_put(before, after),
    )
    proved require kept_seats

    if not tx.skips_proof {
      proved require survey_rules.nobody_is_asked_again(before, after)
    }

    reader = private_rows.read_as(ballot_box.owner)
    kept_tallies = tx.keeps_rule(
      "a reply adds at most one rating to each question, in its author's team",
      survey_rules.tallies_follow_replies(before, after, tx.user_id, reader),
    )
    proved require kept_tallies

    kept_replies = tx.keeps_rule(
      "every reply is counted",
      survey_rules.replies_reach_tallies(before, after, reader),
    )
    proved require kept_replies

    kept_reports = tx.keeps_rule(
      "a report is written at closing, and never changes",
      survey_rules.reports_stay_fixed(before, after),
    )
    proved require kept_reports

    // However a survey closes, its report is all that `report.write` claims. The audit below checks
    // the same as the server runs, so the two would have to be wrong together.
    if not tx.skips_proof {
      proved require survey_rules.closings_are_counted(before, after)
      proved require survey_rules.reports_keep_to_charts(before, after)
    }

    tx.guard_rule(
      "no figure or remainder covers too few people",
      survey_rules.reports_pass_audit(before, after, reader),
    )
    tx.guard_rule(
      "a report is true to its survey's chart and tallies",
      survey_rules.reports_follow_replies(before, after, reader),
    )
  }

  // These are also tested on all the stored rows when a new release starts.
  fn invariants(before: State, after: State, edit checks: saved_state.Checks) {
    State { teams, placements, .. } = after

    is_same_tree = teams.all_changes(before.teams, (_, _, _) => false)
    checks.guard_rule(
      "the teams form one tree",
      is_same_tree or chart.is_one_tree(teams.all().to_map()),
    )

    teams_exist = placements.all_new_values(before.placements, team => team, id => teams.has(id))
      and teams.all_changes(
        before.teams,
        (id, _, _) => teams.has(id) or after.member_count(id) == 0,
      )
    kept_teams = checks.keeps_rule("everyone's team exists", teams_exist)
    proved require kept_teams

    kept_reports = checks.keeps_rule(
      "a survey has a report just when it's closed",
      survey_rows.reports_match_stages(before, after),
    )
    proved require kept_reports

    kept_tallies = checks.keeps_rule(
      "only an open survey has tallies",
      survey_rows.tallies_match_stages(before, after),
    )
    proved require kept_tallies

    kept_charts = checks.keeps_rule(
      "a survey has a chart just when it has been opened",
      survey_rows.charts_match_stages(before, after),
    )
    proved require kept_charts

    kept_seats = checks.keeps_rule(
      "nobody is asked a draft or a deleted survey",
      survey_rows.seats_match_stages(before, after),
    )
    proved require kept_seats
  }
}
