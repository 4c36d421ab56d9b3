import ./chart { teams_of }
import ./roster { employee, nobody }
import ./sheet { headings, sheet_a }
import ./roles

// One line for each change.
pub fn lines(found: Changes) -> List<Text> {
  found.disabled.map(it => "disable {it.who.name}")
    + found.withdrawn.map(it => "withdraw {it.who.name}")
    + found.removed_managers.map(it => "{it.who.name} stops managing {it.team.path}")
    + found.moved_teams.map(it => "drag {it.old_path} to {it.place.path}")
    + found.deleted_teams.map(it => "delete {it.path}")
    + found.moved.map(it => "move {it.who.name} to {it.to?.path else "no team"}")
    + found.renamed.map(it => "rename {it.old_name} to {it.who.name}")
    + found.enabled.map(it => "enable {it.name}")
    + found.invited.map(it => "invite {it.who.name} to {it.team?.path else "no team"}")
    + found.added_teams.map(it => "add {it.place.path}")
    + found.added_managers.map(it => "{it.who.name} manages {it.team.path}")
}

fn changes_by(file: Str, today: Organization) -> Changes {
  between(today, roster.from_rows(sheet.rows(file), today))
}

test "a first sheet invites everyone, adds each team and appoints its managers" {
  found = changes_by(sheet_a, nobody)
  expect (found.invited.size, found.added_teams.size, found.added_managers.size) == (7, 5, 5)
  expect lines(found).size == 17 and lines(found).has("invite Ed to Acme / Tech / Web")
}

test "what becomes of someone depends on their role, their status and whether they're listed" {
  (role, is_invited, is_disabled, if_unlisted, if_listed) = each<(
    roles.Role,
    Bool,
    Bool,
    Str,
    Str,
  )>(
    (:employee, false, false, "disable Bo", ""),
    (:employee, false, true, "", "enable Bo"),
    (:employee, true, false, "withdraw Bo", ""),
    (:employee, true, true, "withdraw Bo", "enable Bo"),
    (:admin, false, false, "", ""),
    (:admin, true, false, "", ""),
  )
  bo = Person { ..employee("Bo"), role, is_invited, is_disabled }
  today = Organization { people: [employee("Ann", "Acme"), bo], teams: teams_of([("Acme", "")]) }
  file = "{headings}Ann,ann@example.com,Acme,\n"
  expect lines(changes_by(file, today)).join("; ") == if_unlisted
  expect lines(changes_by("{file}Bo,BO@example.com,,", today)).join("; ") == if_listed
}

test "a listed person gets just their row's name, team and managed teams" {
  var teams = teams_of([("Acme", ""), ("Web", "Acme")])
  teams["Web"].managers = ["Ann"]
  today = Organization { people: [employee("Ann", "Acme")], teams }
  expect lines(changes_by("{headings}ANN,ann@example.com,acme / web,acme; ACME", today)) == [
    "ANN stops managing Acme / Web",
    "move ANN to Acme / Web",
    "rename Ann to ANN",
    "ANN manages Acme",
  ]
}

// The changes to the teams, from a chart of the first paths to a sheet of the second. A saved
// team's id is its path.
fn reorganized(before: [Str], after: [Str]) -> List<Text> {
  var teams = Map<Text, Team>(), file = Text(headings)
  for path in before {
    (above, last) = path.cut_last('/')
    name = TeamName.of(last else above) else panic("that's a name")
    teams[path] = Team { name, parent: if last is none { none } else { above } }
  }

  for at, path in after {
    file.add("P,p{at}@example.com,{path.replace("/", " / ")},\n")
  }

  found = changes_by(file, Organization { people: [], teams })
  lines(Changes { ..found, invited: [] }).map(line => line.replace(" / ", "/"))
}

test "a team that's the only one of its name to go and to come has moved, with its spelling" {
  expect reorganized(["A", "A/B", "A/C", "A/B/Web"], ["a/b", "a/c/WEB"])
    == ["drag A/B/Web to A/C/Web"]

  // A namesake that stays doesn't count, and a team that's carried along isn't listed.
  expect reorganized(["A", "A/X", "A/B", "A/B/X", "A/B/Y"], ["A/X", "A/N/B/X", "A/N/B/Y"])
    == ["drag A/B to A/N/B", "add A/N"]
  expect reorganized(["A", "A/B", "A/B/C"], ["A/C/B"]) == ["drag A/B/C to A/C", "drag A/B to A/C/B"]
}

test "a renamed team starts afresh, and so does one whose name is in doubt" {
  expect reorganized(["A", "A/B", "A/B/X"], ["A/N/X"])
    == ["drag A/B/X to A/N/X", "delete A/B", "add A/N"]
  expect reorganized(["A", "A/B", "A/X", "A/B/X"], ["A/B", "A/N/X"])
    == ["delete A/B/X", "delete A/X", "add A/N", "add A/N/X"]
  expect reorganized(["A", "A/B", "A/C", "A/X"], ["A/B/X", "A/C/X"])
    == ["delete A/X", "add A/B/X", "add A/C/X"]

  // The top team's name doesn't make a lower one the top.
  expect reorganized(["A"], ["A/N/A"]) == ["add A/N", "add A/N/A"]
}
