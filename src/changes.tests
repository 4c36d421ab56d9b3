import random
import server/scenarios { TestClient, checkpoint, wait }
import ./helpers {
  acme_sheet, change_lines, choose_password, code_mailed_to, employee, empty_organization, headings,
  invitation, load, signed_in, teams_of,
}
import ./loading
import ./main { play }
import ./roles { Role }
import ./sheet
import ./teams { ChartTeam }

fn changes_by(file: Str, today: Organization) -> Changes {
  between(today, roster.from_rows(sheet.rows(file), today))
}

test "a first sheet invites everyone, adds each team and appoints its managers" {
  found = changes_by(acme_sheet, empty_organization)
  expect (found.invited.size, found.added_teams.size, found.added_managers.size) == (7, 5, 5)
  expect change_lines(found).size == 17
    and change_lines(found).has("invite Ed to Acme / Tech / Web")
}

test "what becomes of someone depends on their role, their status and whether they're listed" {
  (role, is_invited, is_disabled, if_unlisted, if_listed) = each<(Role, Bool, Bool, Str, Str)>(
    (:employee, false, false, "disable Bo", ""),
    (:employee, false, true, "", "enable Bo"),
    (:employee, true, false, "withdraw Bo", ""),
    (:employee, true, true, "withdraw Bo", "enable Bo"),
    (:admin, false, false, "", ""),
    (:admin, true, false, "", ""),
  )
  bo = Person { ..employee("Bo"), role, is_invited, is_disabled }
  today = Organization { people: [employee("Ann", "Acme"), bo], teams: teams_of([("Acme", "")]) }
  file = "{headings}Ann,ann@example.com,Acme,\n"
  expect change_lines(changes_by(file, today)).join("; ") == if_unlisted
  expect change_lines(changes_by("{file}Bo,BO@example.com,,", today)).join("; ") == if_listed
}

test "a listed person gets just their row's name, team and managed teams" {
  var teams = teams_of([("Acme", ""), ("Web", "Acme")])
  teams["Web"].managers = ["Ann"]
  today = Organization { people: [employee("Ann", "Acme")], teams }
  expect change_lines(changes_by("{headings}ANN,ann@example.com,acme / web,acme; ACME", today)) == [
    "ANN stops managing Acme / Web",
    "move ANN to Acme / Web",
    "rename Ann to ANN",
    "ANN manages Acme",
  ]
}

// The changes to the teams, from a chart of the first paths to a sheet of the second. A saved
// team's id is its path.
fn team_changes(before: [Str], after: [Str]) -> List<Text> {
  var teams = Map<Text, Team>(), file = Text(headings)
  for path in before {
    (above, last) = path.cut_last('/')
    name = TeamName.of(last else above) else panic("that's a name")
    teams[path] = Team { name, parent: if last is none { none } else { above } }
  }

  for at, path in after {
    file.add("P,p{at}@example.com,{path.replace("/", " / ")},\n")
  }

  found = changes_by(file, Organization { people: [], teams })
  change_lines(Changes { ..found, invited: [] }).map(line => line.replace(" / ", "/"))
}

test "a team that's the only one of its name to go and to come has moved, with its spelling" {
  expect team_changes(["A", "A/B", "A/C", "A/B/Web"], ["a/b", "a/c/WEB"])
    == ["drag A/B/Web to A/C/Web"]

  // A namesake that stays doesn't count, and a team that's carried along isn't listed.
  expect team_changes(["A", "A/X", "A/B", "A/B/X", "A/B/Y"], ["A/X", "A/N/B/X", "A/N/B/Y"])
    == ["drag A/B to A/N/B", "add A/N"]
  expect team_changes(["A", "A/B", "A/B/C"], ["A/C/B"])
    == ["drag A/B/C to A/C", "drag A/B to A/C/B"]
}

test "a renamed team starts afresh, and so does one whose name is in doubt" {
  expect team_changes(["A", "A/B", "A/B/X"], ["A/N/X"])
    == ["drag A/B/X to A/N/X", "delete A/B", "add A/N"]
  expect team_changes(["A", "A/B", "A/X", "A/B/X"], ["A/B", "A/N/X"])
    == ["delete A/B/X", "delete A/X", "add A/N", "add A/N/X"]
  expect team_changes(["A", "A/B", "A/C", "A/X"], ["A/B/X", "A/C/X"])
    == ["delete A/X", "add A/B/X", "add A/C/X"]

  // The top team's name doesn't make a lower one the top.
  expect team_changes(["A"], ["A/N/A"]) == ["add A/N", "add A/N/A"]
}

// ## A plain model
// This loads generated sheets into the server, one after another. It's written from NOTES.md's
// rules, and only looks at the People and Chart screens' lists before and after each.

type ByHand = accept | disable | promote

data Cells { name: Text, email: Text, team: Text, manages: List<Text> = [] }

// With so few names, teams often move, and often have namesakes.
const team_names: [Str] = ["ops", "web", "lab", "art"]

fn random_sheet(edit rng: random.Rng) -> List<Cells> {
  var listed: List<Cells> = [Cells { name: "Boss", email: "boss@example.com", team: "Acme" }]
  for n in 0..4 {
    if rng.below(4) == 0 { continue }
    var names = List<Text>()
    for level in 0..rng.below(5) {
      names.push(if level == 0 { "Acme" } else { team_names[rng.below(4)] })
    }

    cells = ["p{n}", "p{n}@example.com", names.join(" / ")]
    is_in_capitals = rng.below(3) == 0
    spelled = cells.map(cell => if is_in_capitals { cell.upper_ascii() } else { copy cell })
    listed.push(Cells { name: spelled[0], email: spelled[1], team: spelled[2] })
  }

  paths = paths_in(listed)
  for edit row in listed {
    for _ in 0..rng.below(3) { row.manages.push(paths[rng.below(paths.size)]) }
  }

  listed
}

// Every team's path, in lower case.
fn paths_in(listed: [Cells]) -> List<Text> {
  var paths = Set<Text>()
  for row in listed {
    names = row.team.lower_ascii().split_text(" / ").map(it => Text(it))
    for size in 1..=names.size {
      if row.team != "" { _ = paths.add(names[..size].join(" / ")) }
    }
  }

  paths.keys()
}

data Lists { people: List<Person>, chart: List<ChartTeam> }

fn Lists.new(admin: TestClient) -> Lists {
  Lists { people: admin.send(Server.people.list()), chart: admin.send(Server.teams.list()) }
}

fn Lists.team(self, id: Text?) -> ChartTeam? { @chart.first_where(it => it.unit.id == id) }

fn Lists.person(self, id: Str) -> Person? { @people.first_where(it => it.id == id) }

fn Lists.path(self, id: Text?) -> Text {
  team = @team(id) else return "no team"
  team.unit.path().map(it => Text(@team(it)?.unit.name else panic("it's listed"))).join(" / ")
}

fn Lists.paths(self) -> List<Text> { @chart.map(it => @path(it.unit.id).lower_ascii()) }

fn Lists.managed_by(self, id: Str) -> List<Text> {
  @chart.filter(it => it.managers.has(id)).map(it => copy it.unit.id)
}

fn last_name(path: Str) -> Text { path.cut_last(' ').1 else path }

fn check_teams(listed: [Cells], before: Lists, after: Lists) {
  expect after.paths().sorted() == paths_in(listed).sorted()
  going = before.paths().filter(path => not after.paths().has(path))
  coming = after.paths().filter(path => not before.paths().has(path))
  for at, path in after.paths() {
    namesakes = going.filter(it => last_name(it) == last_name(path))
    has_moved = coming.has(path)
      and namesakes.size == 1
      and coming.count(it => last_name(it) == last_name(path)) == 1
    unit = after.chart[at].unit
    if before.paths().find(if has_moved { namesakes[0] } else { path }) is some(was) {
      expect (unit.id, unit.name) == (before.chart[was].unit.id, before.chart[was].unit.name)
    } else {
      first =
        listed.first_where(it => it.team.lower_ascii().starts_with(path)) else panic("it's listed")
      expect before.team(unit.id) is none
        and unit.name == last_name(first.team.first_bytes(path.size))
    }
  }
}

fn check_people(listed: [Cells], before: Lists, after: Lists) {
  for person in after.people {
    was = before.person(person.id)
    expect person.role == (was?.role else :employee)
      and person.is_invited == (was?.is_invited else true)
    managed = after.managed_by(person.id).map(id => after.path(id).lower_ascii())
    if listed.first_where(it => it.email.equals_no_case_ascii(person.email)) is some(row) {
      expect person.name == row.name and not person.is_disabled
      expect after.path(person.team)
        .equals_no_case_ascii(if row.team == "" { "no team" } else { row.team })
      expect managed.sorted() == Set.of(row.manages).keys().sorted()
    } else {
      expect person.name == was?.name and person.team is none and managed.is_empty()
      expect if person.role is :admin {
        person.is_disabled == was?.is_disabled
      } else {
        person.is_disabled and not person.is_invited
      }
    }
  }

  for row in listed {
    expect after.people.any(it => it.email.equals_no_case_ascii(row.email))
  }

  for person in before.people {
    is_kept = person.role is :admin
      or not person.is_invited
      or listed.any(it => it.email.equals_no_case_ascii(person.email))
    expect (after.person(person.id) is not none) == is_kept
  }
}

// All that differs, in the words of `change_lines`.
fn differences(before: Lists, after: Lists) -> List<Text> {
  var found = List<Text>()
  for team in before.chart {
    id = team.unit.id
    if after.team(id) is some(now) {
      if now.unit.above.last() != team.unit.above.last() {
        found.push("drag {before.path(id)} to {after.path(id)}")
      }
    } else {
      found.push("delete {before.path(id)}")
    }
  }

  for team in after.chart {
    if before.team(team.unit.id) is none { found.push("add {after.path(team.unit.id)}") }
  }

  for was in before.people {
    name = after.person(was.id)?.name else was.name
    if after.person(was.id) is none { found.push("withdraw {name}") }
    for id in before.managed_by(was.id) {
      if not after.managed_by(was.id).has(id) {
        found.push("{name} stops managing {before.path(id)}")
      }
    }
  }

  for now in after.people {
    for id in after.managed_by(now.id) {
      if not before.managed_by(now.id).has(id) { found.push("{now.name} manages {after.path(id)}") }
    }

    was = before.person(now.id) else {
      found.push("invite {now.name} to {after.path(now.team)}")
      continue
    }

    if was.name != now.name { found.push("rename {was.name} to {now.name}") }
    if was.is_disabled != now.is_disabled {
      found.push("{if now.is_disabled { "disable" } else { "enable" }} {now.name}")
    }

    if was.team != now.team and not now.is_disabled {
      found.push("move {now.name} to {after.path(now.team)}")
    }
  }

  found
}

fn do_by_hand(admin: TestClient, name: Str, step: ByHand) {
  everyone = admin.send(Server.people.list())
  person =
    everyone.first_where(it => it.email.equals_no_case_ascii("{name}@example.com")) else return
  match step {
    :accept if person.is_invited and not person.is_disabled => {
      wait(1m)  // for the mail that's on its way
      since = checkpoint()
      admin.send(invitation(person.name, person.email))
      choose_password(code_mailed_to(person.email, since))
    }
    :disable => admin.send(Server.people.set_disabled(person.id, true))
    :promote => admin.send(Server.people.set_role(person.id, :admin))
    else => {}
  }
}

test "a sheet makes the organization that it lists, by just the previewed changes" (seed: u64)
    with scenarios {
  set_time_limit(2m)
  play(() => {
    admin = signed_in("admin")
    var rng = random.new(seed)
    for _ in 0..8 {
      do_by_hand(admin, "p{rng.below(4)}", ByHand.all[rng.below(3)])
      do_by_hand(admin, "p{rng.below(4)}", :accept)
      (listed, before) = (random_sheet(edit rng), Lists(admin))
      blanks = " / ".repeat(rng.below(3))  // Blank levels at the end of a path mean nothing.
      file = headings
        + listed
          .map(it => "{it.name},{it.email},{it.team}{blanks},{it.manages.join("{blanks};")}\n")
          .join("")
      is_faulty = before.people.any(person => {
        person.role is :admin
          and person.is_disabled
          and listed.any(it => it.email.equals_no_case_ascii(person.email))
      })

      expect (admin.send(Server.loading.preview(file)) is :faulty(_)) == is_faulty
      expect Lists(admin) == before
      if is_faulty { continue }

      previewed = load(admin, file)
      after = Lists(admin)
      check_teams(listed, before, after)
      check_people(listed, before, after)
      expect previewed.sorted() == differences(before, after).sorted()
    }
  })
}
