// The "Everyone else" rows, as managers see them. report.tests has how they're worked out.
import test_tabs { BrowserTab, css, role }
import server/scenarios { TestClient, anonymous, checkpoint }
import ./helpers {
  Acme, add_team, choose_password, close_now, hired, mailed_code, signed_in, spring, surveyed,
  table_rows,
}
import ./main { play, play_from }
import ./reset
import ./results
import ./survey { Plan }
import ./surveys
import ./tally { Rating }
import ./teams

// Each manager is a member of their own team, and Cy manages Web.
fn six_teams() -> Acme {
  acme = Acme(teams: [
    ("Acme", "", ["chief"]), ("Sales", "Acme", []), ("Tech", "Acme", ["boss"]), ("Lab", "Tech", []),
    ("Ops", "Tech", []), ("Web", "Tech", ["cy"]),
  ])
  acme.set_manager("Web", "cy", true)
  acme
}

// A team, and what each of its members gives one question.
type Given = (Str, [Rating])

// Hires enough people to give these ratings, and returns the survey's id once it has closed.
// There's a list for each question, and anyone past the end of their team's ratings skips that one.
// Tech's first rating is its manager's.
fn hire_and_survey(acme: Acme, questions: [[Given]]) -> Text {
  var ballots = Map<Text, List<Rating?>>()
  for question, teams in questions {
    for (team, ratings) in teams {
      for n, rating in ratings {
        name: Text = if team == "Tech" and n == 0 { "boss" } else { "{team.lower_ascii()}{n}" }
        if name != "boss" and not ballots.has(name) { _ = hired(name, acme.team_ids[team]) }
        ballots.get_or_insert(name, List.filled(questions.size, none))[question] = rating
      }
    }
  }

  admin = signed_in("admin")  // Each hire signs in again, and only the last 20 sessions are kept.
  plan = Plan { ..spring, questions: spring.questions[..questions.size] }
  surveyed(admin, plan, ballots.map((name, ratings) => (copy name, copy ratings)))
}

fn downloaded(tab: BrowserTab) -> List<Text> {
  tab.click("Download CSV")
  (tab.downloads().last() else never).text()
    .lines()[1..]
    .map(it => it.replace("I like my work.,", ""))
}

const tech_ratings: [Given] = [("Tech", [2]), ("Lab", [1, 2]), ("Ops", [3]), ("Web", [4, 4, 5])]
const acme_ratings: List<Given> = tech_ratings + [("Sales", [3, 3, 4])]

// What the chief sees of those.
const acme_rows: List<Text> = [
  "Acme 3.1 (10)", "Sales 3.3 (3)", "Tech 3.0 (7)", "Lab Too few", "Ops Too few", "Web 4.3 (3)",
  "Everyone else in Tech 2.0 (4)", "Everyone else in Acme Nobody",
]

test "everyone else follows each branch, and isn't a team" with scenarios, test_tabs {
  play(() => {
    acme = six_teams()
    tab = acme.chief.open_tab("/results/{hire_and_survey(acme, [acme_ratings])}")
    expect table_rows(tab) == acme_rows
    expect tab.texts(role(:treeitem)) == ["Acme", "Sales", "Tech", "Lab", "Ops", "Web"]

    // Tech's is indented like Web, and Acme's like Sales.
    expect tab.count(css(".everyone-else")) == 2
    expect tab.texts(css(`td [style="--depth: 2;"]`))
      == ["Lab", "Ops", "Web", "Everyone else in Tech"]
    expect tab.texts(css(`td [style="--depth: 1;"]`)) == ["Sales", "Tech", "Everyone else in Acme"]
    expect tab.texts(css(".legend"))[0].contains("Everyone else: the replies in a team's branch")

    tab.visit("/")
    expect tab.texts(css(".heat")) == ["3.1"]
  })
}

test "each manager has their own branch's rows, in the spreadsheet too" with scenarios, test_tabs {
  play(() => {
    acme = six_teams()
    address = "/results/{hire_and_survey(acme, [acme_ratings])}"
    expect downloaded(acme.chief.open_tab(address)) == [
      "Acme,3.1,10,",
      "Acme / Sales,3.3,3,",
      "Acme / Tech,3.0,7,",
      "Acme / Tech / Lab,,,Too few replies",
      "Acme / Tech / Ops,,,Too few replies",
      "Acme / Tech / Web,4.3,3,",
      "Acme / Tech (everyone else),2.0,4,",
      "Acme (everyone else),,,Nobody",
    ]

    boss = acme.tech_boss.open_tab(address)
    expect table_rows(boss) == acme_rows[2..7]
    expect downloaded(boss)[3..] == ["Tech / Web,4.3,3,", "Tech (everyone else),2.0,4,"]

    cy = acme.staff["cy"].open_tab(address)
    expect cy.texts(css(".average")) == ["4.3"] and not cy.screen().contains("Everyone else")
    expect downloaded(cy) == ["Web,4.3,3,"]
  })
}

test "each question is pooled by itself" with scenarios, test_tabs {
  play(() => {
    acme = six_teams()
    both: List<Given> = [
      ("Lab", [1, 2, 2]),
      ("Ops", [3, 3, 4, 4]),
      ("Web", [4, 4, 5, 5, 5]),
      ("Sales", [3, 3, 4]),
    ]
    id = hire_and_survey(acme, [both + [("Tech", [2])], both])
    expect table_rows(acme.tech_boss.open_tab("/results/{id}")) == [
      "Tech 3.4 (13) 3.5 (12)",
      "Lab Shield 1.7 (3)",
      "Ops 3.5 (4) 3.5 (4)",
      "Web 4.6 (5) 4.6 (5)",
      "Everyone else in Tech 1.8 (4) Nobody",
    ]
  })
}

test "the row above doesn't pool a reply again" with scenarios, test_tabs {
  play(() => {
    acme = six_teams()
    id = hire_and_survey(acme, [tech_ratings + [("Sales", [1, 1]), ("Acme", [4, 5, 5])]])
    rows = table_rows(acme.chief.open_tab("/results/{id}"))
    expect rows[..2] == ["Acme 3.1 (12)", "Sales Too few"]
    expect rows[6..] == ["Everyone else in Tech 2.0 (4)", "Everyone else in Acme 3.2 (5)"]
  })
}

test "the average comes from the ratings, and not from rounded figures" with scenarios, test_tabs {
  play(() => {
    acme = six_teams()
    _ = hired("ops", acme.team_ids["Ops"])
    web = List.filled(39, Rating(4)) + [5, 5]
    id = hire_and_survey(acme, [
      [("Tech", [1]), ("Lab", [2, 2]), ("Sales", [3, 3, 4]), ("Web", web)],
    ])
    expect table_rows(acme.tech_boss.open_tab("/results/{id}")) == [
      "Tech 3.9 (44)",
      "Lab Too few",
      "Ops Too few",
      "Web 4.0 (41)",
      "Everyone else in Tech 1.7 (3)",
    ]
  })
}

// The last build without the row saved this. It has two surveys with `acme_ratings`: "Before" is
// closed, and "During" is open. Ann manages Acme there, and the accounts are made up.
const earlier_data = embed "../test/support/earlier_data/"

// A password that was saved outside the tests doesn't work in them.
fn with_new_password(name: Str) -> TestClient {
  since = checkpoint()
  anonymous().send(Server.reset.send_link("{name}@example.com"))
  choose_password(mailed_code(name, since))
  signed_in(name)
}

test "a survey that closed earlier has no such row, and one that was open gets it"
    with scenarios, test_tabs {
  paths = earlier_data.map(file => Text("data/{file.0}"))
  play_from(List.filled_by(paths.size, at => (paths[at][..], earlier_data[at].1)), () => {
    (admin, ann) = (with_new_password("admin"), with_new_password("ann"))
    close_now(admin, admin.send(Server.surveys.list())[0].id)

    tab = ann.open_tab("/")
    tab.click("Results of Before")
    expect table_rows(tab) == acme_rows[..6] and not tab.screen().contains("Everyone else")
    expect downloaded(tab).size == 6

    tab.visit("/")
    tab.click("Results of During")
    expect table_rows(tab) == acme_rows
    tab.click(role(:treeitem, "Tech"))
    expect tab.texts(css(".facts span")) == ["7 replies", "Acme: 3.1", "No change since Before"]
  })
}

test "a shield's row is withheld from every manager, and pooled in the row above"
    with scenarios, test_tabs {
  play(() => {
    acme = six_teams()
    address = "/results/{hire_and_survey(acme, [tech_ratings + [("Acme", [1])]])}"
    tech_rows = [
      "Tech Shield",
      "Lab Too few",
      "Ops Too few",
      "Web 4.3 (3)",
      "Everyone else in Tech Shield",
    ]
    expect table_rows(acme.chief.open_tab(address)).join("; ")
      == "Acme 2.8 (8); {tech_rows.join("; ")}; Everyone else in Acme 1.8 (5)"

    boss = acme.tech_boss.open_tab(address)
    expect table_rows(boss).join("; ") == tech_rows.join("; ")
    expect downloaded(boss)[4..] == ["Tech (everyone else),,,Shields a small group"]
  })
}

test "a branch's row comes before the next branch, and stays as it was when a team leaves"
    with scenarios, test_tabs {
  play(() => {
    var acme = six_teams()
    acme.team_ids["Zoo"] = add_team(acme.admin, acme.team_ids["Acme"], "Zoo")
    _ = add_team(acme.admin, acme.team_ids["Zoo"], "Nobody asked")
    id = hire_and_survey(acme, [tech_ratings + [("Zoo", [5, 5, 5])]])
    expect table_rows(acme.chief.open_tab("/results/{id}"))[4..] == [
      "Web 4.3 (3)",
      "Everyone else in Tech 2.0 (4)",
      "Zoo 5.0 (3)",
      "Everyone else in Acme Nobody",
    ]

    // Pooling just the teams that are left would set Ops's one reply apart.
    for team in ["Ops", "Web"] {
      acme.admin.send(Server.teams.move(acme.team_ids[team], acme.team_ids["Zoo"]))
    }

    expect table_rows(acme.tech_boss.open_tab("/results/{id}"))
      == ["Tech 3.0 (7)", "Lab Too few", "Everyone else in Tech 2.0 (4)"]

    acme.admin.send(Server.teams.move(acme.team_ids["Lab"], acme.team_ids["Zoo"]))
    expect downloaded(acme.tech_boss.open_tab("/results/{id}")) == ["Tech,3.0,7,"]
    expect acme.tech_boss.send(Server.results.one(id)).teams[0].everyone_else is none
  })
}

test "a row still says Nobody after one of the teams that covered everyone has left"
    with scenarios, test_tabs {
  play(() => {
    acme = Acme(teams: [
      ("Acme", "", []),
      ("Tech", "Acme", []),
      ("Ops", "Tech", []),
      ("Web", "Tech", []),
    ])
    address = "/results/{hire_and_survey(acme, [[("Web", [4, 4, 5]), ("Ops", [1, 1, 2])]])}"
    expect table_rows(acme.tech_boss.open_tab(address))
      == ["Tech 2.8 (6)", "Ops 1.3 (3)", "Web 4.3 (3)", "Everyone else in Tech Nobody"]

    acme.admin.send(Server.teams.move(acme.team_ids["Ops"], acme.team_ids["Acme"]))
    expect table_rows(acme.tech_boss.open_tab(address))
      == ["Tech 2.8 (6)", "Web 4.3 (3)", "Everyone else in Tech Nobody"]
  })
}
