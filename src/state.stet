// What the server saves, and the rules that it follows. Rows are held in memory, and each change is
// synced to a log on disk before the reply is sent.
import server/members
import server/saved_state
import server/store
import ./chart { Team, Unit }
import ./roles { Role }
import ./survey { Survey }

// A form shows the message that follows each `where`.
pub type UserName = Text
  where not it.is_blank() and it.char_count() <= 100, "Enter a name of up to 100 characters."

pub data TeamIndexes { manager: store.Index<Text> }

pub TeamIndexes is store.Indexes<Text, Team> {
  fn add_keys(edit self, _id: Text, team: Team) {
    for person in team.managers { @manager.add(person) }
  }
}

pub data PlacementIndexes { team: store.Index<Text> }

pub PlacementIndexes is store.Indexes<Text, Text> {
  fn add_keys(edit self, _person: Text, team: Text) { @team.add(team) }
}

pub type State {
  pub names: store.Table<Text, UserName> = store.Table(),                           // by person
  pub teams: store.Table<Text, Team, store.InMemory, TeamIndexes> = store.Table(),  // by id

  // Each person's team.
  pub placements: store.Table<Text, Text, store.InMemory, PlacementIndexes> = store.Table(),

  pub surveys: store.Table<Text, Survey> = store.Table(),  // by id
}

pub State is store.Tables

pub fn State.outline(self) -> List<Unit> { chart.outline(@teams.all().to_map()) }

pub fn State.member_count(self, team: Str) -> Int { @placements.count_by(it => it.team, team) }

pub fn State.teams_managed_by(self, person: Str) -> List<Text> {
  @teams.all_with_key(it => it.manager, person).keys()
}

pub const database = saved_state.Database<State>.new()

// Users sign in with an email address that they've shown is theirs. Their session is in a cookie.
pub const store_options: saved_state.Options = saved_state.Options {
  members: members.Options {
    token_transport: :cookie,
    names: :confirmed_emails,
    // So that an admin who leaves can be removed by another.
    top_role: Role.admin.rank(),
  },
}

pub State is saved_state.Stored {
  keeps_members = true
  keeps_jobs = true
  staff_role = Role.admin.rank()  // The lowest rank for an export that takes `Staff`.

  // This runs after every change, whichever mutation or job made it. If a rule is broken, nothing
  // is saved. A rule that has a `proved require` is also proved for every mutation.
  fn rules(before: State, after: State, edit tx: saved_state.Tx) {
    State { names, teams, placements, surveys } = after
    is_admin = tx.role >= Role.admin.rank()

    is_same_chart = names.all_changes(before.names, (_, _, _) => false)
      and teams.all_changes(before.teams, (_, _, _) => false)
      and placements.all_changes(before.placements, (_, _, _) => false)
    kept_chart = tx.keeps_rule("only an administrator changes the chart", is_admin or is_same_chart)
    proved require kept_chart

    is_same_surveys = surveys.all_changes(before.surveys, (_, _, _) => false)
    kept_surveys =
      tx.keeps_rule("only an administrator changes a survey", is_admin or is_same_surveys)
    proved require kept_surveys
  }

  // These are also tested on all the stored rows when a new release starts.
  fn invariants(before: State, after: State, edit checks: saved_state.Checks) {
    State { teams, placements, .. } = after

    is_same_tree = teams.all_changes(before.teams, (_, _, _) => false)
    checks.guard_rule(
      "the teams form one tree",
      is_same_tree or chart.is_one_tree(teams.all().to_map()),
    )

    teams_exist = placements.all_new_values(before.placements, team => team, id => teams.has(id))
      and teams.all_changes(
        before.teams,
        (id, _, _) => teams.has(id) or after.member_count(id) == 0,
      )
    kept_teams = checks.keeps_rule("everyone's team exists", teams_exist)
    proved require kept_teams
  }
}
