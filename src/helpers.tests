// The helpers that several test files share. One that a single file uses stays in that file, and
// `play` and `race`, which run the server, are in main.tests.
//
// `Server.FILE.NAME(…)` makes the call that the page would. A client's `send` sends it and returns
// the result, or fails as it would on the page. `post_call` returns the whole reply.
import calls { ExportCall, Seen }
import test_tabs { BrowserTab, css }
import server/scenarios {
  Call, Checkpoint, TestClient, anonymous, as_user, becomes_true, checkpoint, last_as_reply, wait,
}
import ./account
import ./changes { Changes }
import ./chart { Team, TeamName }
import ./loading
import ./people { Invitee, Person }
import ./replies
import ./report { Figure }
import ./reset
import ./results
import ./roles { Role }
import ./roster { Organization }
import ./state { UserName }
import ./survey { Plan, Question }
import ./surveys { ListedSurvey, Turnout }
import ./tally { Rating }
import ./teams

// ## Accounts

// The settings in `play` add an admin, who is `signed_in("admin")`.
pub fn signed_in(name: Str) -> TestClient {
  signing_in = Server.account.sign_in("{name}@example.com", "a-password")
  as_user(name).with_login(anonymous().post_call(signing_in))
}

pub fn sign_in_by_form(tab: BrowserTab, name: Str, password: Str) {
  tab.type("Email", "{name}@example.com")
  tab.type("Password", password)
  tab.click("Sign in")
}

pub fn invitation(name: Str, email: Str, is_admin: Bool = false) -> ExportCall<()> {
  Server.people.invite([Invitee { name, email, is_admin }], none)
}

// Returns someone whom the admin has invited, and their account's id.
pub fn invited(name: Str, new_role: Role = :employee) -> (TestClient, Text) {
  (admin, since) = (signed_in("admin"), checkpoint())
  admin.send(invitation(name, "{name}@example.com", is_admin: new_role is :admin))
  accept_invitation(name, since)
  (signed_in(name), id_of(admin, name))
}

pub fn joined(name: Str) -> TestClient { invited(name).0 }

pub fn id_of(staff: TestClient, name: Str) -> Text {
  everyone = staff.send(Server.people.list())
  copy (everyone.first_where(it => it.email == "{name}@example.com") else panic("not listed")).id
}

pub fn accept_invitation(name: Str, since: Checkpoint) { choose_password(mailed_code(name, since)) }

// This sets the one that `signed_in` uses.
pub fn choose_password(code: Str) {
  anonymous().send(Server.reset.set_password(code, "a-password"))
}

// Returns the code in the newest mail to them, which starts with a link that ends in it.
pub fn mailed_code(name: Str, since: Checkpoint) -> Text {
  code_mailed_to("{name.lower_ascii()}@example.com", since)
}

pub fn code_mailed_to(address: Str, since: Checkpoint) -> Text {
  to_them: Text = "MAIL {address}"
  expect becomes_true(20s, () => not since.outgoing_calls(to_them).is_empty())
  line = copy last_as_reply(since.outgoing_calls(to_them)).body.lines()[0]
  Text(line.cut('#').1 else line)
}

// ## The chart

pub fn add_team(admin: TestClient, parent: Text?, name: Str) -> Text {
  admin.send(Server.teams.add(parent, name))
}

// Returns someone who has been invited and placed in a team.
pub fn hired(name: Str, team: Str) -> TestClient {
  (person, id) = invited(name)
  signed_in("admin").send(Server.teams.place([id], team))
  person
}

// Each line has a team's name, indented by its depth, and its headcount.
pub fn chart_lines(admin: TestClient) -> List<Text> {
  admin.send(Server.teams.list()).map(team => {
    "{"-".repeat(team.unit.above.size)}{team.unit.name} {team.headcount}"
  })
}

// Each pair is a team and its parent, which is "" for the top.
pub fn teams_of(pairs: [(TeamName, Text)]) -> Map<Text, Team> {
  Map.of(pairs, ((name, parent)) => {
    (Text(name), Team { name, parent: if parent == "" { none } else { parent } })
  })
}

// ## Surveys

pub const spring = Plan {
  title: "Spring",
  minimum: 3,
  questions: [
    Question { id: 1, text: "I like my work." },
    Question { id: 2, text: "I feel heard." },
  ],
}

pub const one_question = Plan { ..spring, questions: [Question { id: 1, text: "I like my work." }] }

pub fn asking(title: Str, wordings: [Text]) -> Plan {
  questions = List.filled_by(wordings.size, id => Question { id, text: wordings[id] })
  Plan { ..spring, title, questions }
}

// Returns the id of a survey that has just been opened.
pub fn opened(admin: TestClient, plan: Plan, deadline: Moment? = none) -> Text {
  id = admin.send(Server.surveys.add(plan))
  admin.send(Server.surveys.open(Seen.of(ListedSurvey { id, plan, stage: :draft }), deadline))
  id
}

// Someone's name, and their rating of each question.
pub type Ballot = (Text, List<Rating?>)

pub fn rate(name: Str, id: Str, ratings: [Rating?]) {
  signed_in(name).send(Server.replies.send(id, ratings))
}

pub fn send_ballots(id: Str, ballots: [Ballot]) {
  for (name, ratings) in ballots { rate(name, id, ratings) }
}

pub fn close_now(admin: TestClient, id: Str) { admin.send(Server.surveys.close(id)) }

// Opens a survey, sends these replies and closes it. Returns its id.
pub fn surveyed(admin: TestClient, plan: Plan, ballots: [Ballot]) -> Text {
  id = opened(admin, plan)
  send_ballots(id, ballots)
  close_now(admin, id)
  wait(1s)  // so that the next one closes later
  id
}

pub fn turnout(admin: TestClient, id: Str) -> Turnout { admin.send(Server.surveys.turnout(id)) }

// Each team's name in a manager's results, and its figure for the first question.
pub fn figures_seen_by(name: Str, id: Str) -> List<(Text, Figure)> {
  signed_in(name).send(Server.results.one(id)).teams.map(it => (copy it.name, it.figures[0]))
}

// The rows of "Compare teams".
pub fn table_rows(tab: BrowserTab) -> List<Text> { tab.texts(css("tbody tr:has(.heat)")) }

// ## A small company, built by hand

// "chief" manages Acme, and "boss" manages Tech. `staff` has the teams' members, by name.
pub data Acme {
  admin: TestClient,
  chief: TestClient,
  tech_boss: TestClient,
  team_ids: Map<Text, Text>,
  staff: Map<Text, TestClient>,
}

// A team's name, its parent's, and its own members'.
pub type StaffedTeam = (Text, Text, List<Text>)

const acme_teams: List<StaffedTeam> = [
  ("Acme", "", []),
  ("Sales", "Acme", ["sales1", "sales2", "sales3"]),
  ("Tech", "Acme", []),
  ("Lab", "Tech", ["lab1"]),
  ("Web", "Tech", ["web1", "web2", "web3"]),
]

// The two managers are in no team, unless one lists them.
pub fn Acme.new(teams: [StaffedTeam] = acme_teams) -> Acme {
  admin = signed_in("admin")
  var team_ids = Map<Text, Text>(), staff = Map<Text, TestClient>()
  for (name, parent, members) in teams {
    team_ids[name] = add_team(admin, team_ids.get(parent), name)
    for person in members { staff[person] = hired(person, team_ids[name]) }
  }

  (chief, tech_boss) =
    (staff.get("chief") else joined("chief"), staff.get("boss") else joined("boss"))
  acme = Acme { admin, chief, tech_boss, team_ids, staff }
  acme.set_manager("Acme", "chief", true)
  acme.set_manager("Tech", "boss", true)
  acme
}

pub fn Acme.set_manager(self, team: Str, name: Str, is_manager: Bool) {
  @admin.send(Server.teams.set_manager(@team_ids[team], id_of(@admin, name), is_manager))
}

// Everyone's reply to `spring`. Lab's one person skips the second question, so Web is a shield only
// for the first.
pub const acme_ballots: List<Ballot> = [
  ("sales1", [1, 2]), ("sales2", [2, 2]), ("sales3", [2, 3]), ("web1", [5, 4]), ("web2", [5, 4]),
  ("web3", [4, 5]), ("lab1", [1, none]),
]

// ## HR's sheet

pub const headings = "Name,Email,Team,Manages\n"

// This has a path in other letters, a quoted name, a slash in a name and a manager of two teams.
pub const acme_sheet = """
  Name,Email,Team,Manages
  Ann,ann@example.com,Acme,Acme
  Bo,bo@example.com,Acme / Tech,Acme / Tech
  Cy,cy@example.com,Acme / Tech / Web,Acme / Tech / Web
  Di,di@example.com,Acme / Tech / Web,
  Ed,ed@example.com,acme / tech / web,
  "Fox, Flo",flo@example.com,Acme / Sales,Acme / Sales; Acme / Sales / UI/UX
  Gus,gus@example.com,Acme / Sales / UI/UX,

  """

pub const on_acme_sheet: [Str] = ["ann", "bo", "cy", "di", "ed", "flo", "gus"]

// Gus's team goes with him, and Hal joins.
pub fn without_ed_and_gus() -> Text {
  kept =
    acme_sheet.lines().filter(line => not line.starts_with("Ed") and not line.starts_with("Gus"))
  kept.join("\n").replace("; Acme / Sales / UI/UX", "") + "\nHal,hal@example.com,Acme / Tech / Web,"
}

pub fn with_di_in_sales() -> Text {
  acme_sheet.replace("di@example.com,Acme / Tech / Web", "di@example.com,Acme / Sales")
}

pub const empty_organization = Organization { people: [], teams: Map() }

// Someone who has accepted their invitation, and whose id is their name.
pub fn employee(name: UserName, team: Text? = none) -> Person {
  Person {
    id: name,
    name,
    email: "{name.lower_ascii()}@example.com",
    role: :employee,
    team,
    is_invited: false,
    is_disabled: false,
    may_change: true,
  }
}

// One line for each change.
pub fn change_lines(found: Changes) -> List<Text> {
  found.disabled.map(it => "disable {it.who.name}")
    + found.withdrawn.map(it => "withdraw {it.who.name}")
    + found.removed_managers.map(it => "{it.who.name} stops managing {it.team.path}")
    + found.moved_teams.map(it => "drag {it.old_path} to {it.place.path}")
    + found.deleted_teams.map(it => "delete {it.path}")
    + found.moved.map(it => "move {it.who.name} to {it.to?.path else "no team"}")
    + found.renamed.map(it => "rename {it.old_name} to {it.who.name}")
    + found.enabled.map(it => "enable {it.name}")
    + found.invited.map(it => "invite {it.who.name} to {it.team?.path else "no team"}")
    + found.added_teams.map(it => "add {it.place.path}")
    + found.added_managers.map(it => "{it.who.name} manages {it.team.path}")
}

// Returns a line for each change, and their fingerprint.
pub fn previewed_by(admin: TestClient, file: Str) -> (List<Text>, Text) {
  :sound(found, fingerprint) = admin.send(Server.loading.preview(file)) else panic("it's faulty")
  (change_lines(found), fingerprint)
}

// Applies a sheet, checks that it would then change nothing, and returns what it did change.
pub fn load(admin: TestClient, file: Str) -> List<Text> {
  (lines, fingerprint) = previewed_by(admin, file)
  admin.send(Server.loading.apply(file, fingerprint))
  expect previewed_by(admin, file).0.is_empty()
  lines
}

pub fn applying(admin: TestClient, file: Str) -> Call {
  admin.new_call(Server.loading.apply(file, previewed_by(admin, file).1))
}

// Drops it on the screen that loads a sheet.
pub fn choose_file(tab: BrowserTab, file: [u8]) {
  tab.add_file("hr.csv", "text/csv", file)
  tab.drop_files(css(".drop-zone"), ["hr.csv"])
}

// Loads a sheet, and has these people accept their invitations. Returns the administrator.
pub fn with_sheet(file: Str, accepting: [Str]) -> TestClient {
  (admin, since) = (signed_in("admin"), checkpoint())
  _ = load(admin, file)
  for name in accepting { accept_invitation(name, since) }

  admin
}

// Everyone on the sheet accepts their invitation, apart from `still_invited`.
pub fn with_acme_sheet(still_invited: [Str] = []) -> TestClient {
  with_sheet(acme_sheet, on_acme_sheet.filter(name => not still_invited.has(name)))
}
