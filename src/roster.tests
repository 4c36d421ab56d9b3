import server/account
import ./helpers { acme_sheet, employee, empty_organization, headings, teams_of }

fn faults_in(file: Str, today: Organization = empty_organization) -> List<Text> {
  _ = from_rows(sheet.rows(file), today) catch FaultyRows(refusal) {
    return refusal.faults.map(fault => "{fault.row}. {fault.reasons.join(" ")}")
  }

  []
}

test "the teams are those on the paths, each with its first spelling" {
  found = from_rows(sheet.rows(acme_sheet), empty_organization)
  expect found.teams.map(team => "{team.name} {team.parent else -1}")
    == ["Acme -1", "Tech 0", "Web 1", "Sales 0", "UI/UX 3"]
  expect found.people.map(person => person.team else -1) == [0, 1, 2, 2, 2, 3, 4]
  expect found.people[5].manages.keys() == [3, 4]
}

test "every faulty row is listed, with each of its reasons" {
  more = [
    "Nan,ANN@example.com,Acme,",
    "",
    "Hal,hal@example.com,Globex / Ops,",
    "Ivy,ivy@example.com,Acme,Acme / Tehc",
    "{"é".repeat(101)},jo@example.com,Acme,",
    "{"é".repeat(100)},kit@example.com,Acme / {"é".repeat(60)},",
    ",,Acme / / Web,",
    "Lu,lu@example,,Globex",
  ]
  expect faults_in(acme_sheet + more.join("\n")) == [
    "9. Email: ANN@example.com is already on row 2.",
    "11. Team: “Globex / Ops” doesn't start at the top team, Acme.",
    "12. Manages: “Acme / Tehc” is on nobody's Team path.",
    "13. Name: enter one of up to 100 characters.",
    "15. Name: enter one of up to 100 characters. Email: “” isn't an email address. Team: “Acme / / Web” has a team name that's blank or over 60 characters.",
    "16. Email: “lu@example” isn't an email address. Manages: “Globex” is on nobody's Team path.",
  ]
}

test "a faulty address on the first row is that row's fault, whatever the separator" {
  file = "{headings}Ann,ann,Acme,\nBo,bo@example.com,Acme,\n".replace(",", each(",", ";", "\t"))
  expect faults_in(file) == ["2. Email: “ann” isn't an email address."]
}

test "a row isn't blamed for managing a team that's only on a faulty row's path" {
  faulty = each(",bo@example.com,A / B,", "Bo,bo@example.com,A / B / {"x".repeat(61)},")
  faults = faults_in("{headings}Ann,ann@example.com,,a / b\n{faulty}")
  expect faults.size == 1 and faults[0].starts_with("3. ")
}

test "a path has up to 30 levels, and starts at the chart's top team" {
  deepest = "Acme" + " / Unit".repeat(29)
  expect faults_in("{headings}Ann,ann@example.com,{deepest},{deepest}").is_empty()
  expect faults_in("{headings}Ann,ann@example.com,{deepest} /  / ,{deepest} / ").is_empty()
  expect faults_in("{headings}Ann,ann@example.com,{deepest} / X,")
    == ["2. Team: “{deepest} / X” has over 30 levels."]

  today = Organization { people: [], teams: teams_of([("Web", "Globex"), ("Globex", "")]) }
  expect faults_in("{headings}Ann,ann@example.com,Acme,\nBo,bo@example.com,GLOBEX,", today)
    == ["2. Team: “Acme” doesn't start at the top team, Globex."]
}

test "a blank top level is a fault of that row alone" {
  expect faults_in("{headings}Ann,ann@example.com, / Web,\nBo,bo@example.com,Acme,")
    == ["2. Team: “/ Web” has a team name that's blank or over 60 characters."]
}

test "a disabled administrator can't be listed, but one with an unusual address can" {
  ivy = Person { ..employee("Ivy"), role: :admin, is_disabled: true }
  jo = Person { ..employee("Jo"), role: :admin, email: "jo@müller.de" }
  today = Organization { people: [ivy, jo], teams: Map() }
  expect faults_in("{acme_sheet}Ivy,IVY@example.com,,\nJo,JO@MÜLLER.de,,", today)
    == ["9. Email: IVY@example.com is a disabled administrator, who has to be enabled by hand."]
}

test "a sheet has to place someone, and may have 10,000 teams and no more" {
  expect faults_in(headings + each("", "Ann,ann@example.com,,")) fails e
    and e.message == "The sheet places nobody in a team."

  full = headings + List.filled_by(9_999, n => "P,p{n}@example.com,Acme / {n},\n").join("")
  expect faults_in(full).is_empty()
  expect faults_in("{full}Ann,ann@example.com,Acme / Web,") fails e
    and e.message == "The sheet has over 10,000 teams."
}

// Otherwise a sheet could pass its preview, and then fail with no row's number.
test "every address that passes is one that can have an account" {
  var addresses = ["{"a".repeat(64)}@b.co", "{"a".repeat(65)}@b.co", "a..b@c.de", ".a.@b.co"].list()
  for n in 50..70 {
    addresses.push("a@{"{"b".repeat(62)}.".repeat(3)}{"c".repeat(n)}")
  }

  for code in 0..128 {
    addresses.append(["a{Char(u8(code))}a@b.co", "a@b{Char(u8(code))}b.co"])
  }

  for address in addresses {
    expect Email.read(address) is none or account.is_email(address)
  }
}

// ## Paths that a spreadsheet joins from its level columns

table Level | cell: Str {
  blank     | ""
  one_word  | "Tech"
  two_words | "Big\u{a0}Data"
  slashed   | "UI/UX"
}

table Space | spelling: Str {
  plain     | " "
  double    | "  "
  hard      | "\u{a0}"
  narrow    | "\u{202f}"
  figure    | "\u{2007}"
}

data Step { before_slash: Space, after_slash: Space, level: Level }

type Steps = List<Step> where it.size <= 5

test "a path is its levels down to the last that's named, however they were joined" (
  top: Level,
  steps: Steps,
) {
  path = top.cell
    + steps
      .map(it => "{it.before_slash.spelling}/{it.after_slash.spelling}{it.level.cell}")
      .join("")
  var levels = [Text(top.cell)] + steps.map(it => Text(it.level.cell))
  while levels.last() == "" { _ = levels.pop() }

  // Bo's row sets the top team if Ann's doesn't.
  file = "{headings}Ann,ann@example.com,{path},{path};{path}\nBo,bo@example.com,{levels.first() else "Tech"},\n"
  if levels.has("") {
    expect faults_in(file)[0].starts_with("2. Team: ") and faults_in(file)[0].contains("blank")
  } else if levels.is_empty() {
    // The spreadsheet's formula may run on past the last person.
    found = from_rows(sheet.rows("{file},,{path},{path};{path}"), empty_organization)
    expect found.teams.map(it => Text(it.name)) == ["Tech"] and found.people.size == 2
    expect found.people[0].team is none and found.people[0].manages.is_empty()
  } else {
    (found, lowest) = (from_rows(sheet.rows(file), empty_organization), levels.size - 1)
    expect found.teams.map(it => Text(it.name)) == levels
    expect found.people[0].team == lowest and found.people[0].manages.keys() == [lowest]
  }
}
