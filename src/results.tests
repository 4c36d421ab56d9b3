import calls { Edit, Seen }
import test_tabs { BoundingBox, BrowserTab, css, role }
import server/scenarios { TestClient, anonymous, checkpoint, kill, start, stored_rows, wait }
import ./helpers {
  Acme, Ballot, acme_ballots, add_team, choose_password, close_now, headings, hired, id_of,
  mailed_code, opened, send_ballots, signed_in, spring, surveyed, turnout, with_sheet,
}
import ./main { play, play_from, race }
import ./replies
import ./report { Average }
import ./reset
import ./survey { Question }
import ./surveys
import ./tally { Rating }
import ./teams

fn teams_seen_by(manager: TestClient, id: Str) -> List<Text> {
  manager.send(Server.results.one(id)).teams.map(team => "{"-".repeat(team.above.size)}{team.name}")
}

test "results come only after closing, and only to the managers of each branch" with scenarios {
  play(() => {
    acme = Acme()
    id = opened(acme.admin, spring)
    send_ballots(id, acme_ballots)
    expect acme.chief.send(Server.results.one(id)) fails e and e.kind is :not_found

    close_now(acme.admin, id)
    expect teams_seen_by(acme.chief, id) == ["Acme", "-Sales", "-Tech", "--Lab", "--Web"]
    expect teams_seen_by(acme.tech_boss, id) == ["Tech", "-Lab", "-Web"]
    for other in [copy acme.admin, copy acme.staff["web1"]] {
      expect other.send(Server.results.one(id)) fails e and e.kind is :not_found
      expect other.send(Server.results.mine()).is_empty()
    }
  })
}

test "a shield is withheld from its own manager too" with scenarios {
  play(() => {
    acme = Acme()
    acme.set_manager("Web", "web1", true)
    found = acme.staff["web1"].send(Server.results.one(surveyed(acme.admin, spring, acme_ballots)))
    expect found.teams.size == 1 and found.teams[0].figures == [:shielding, :published(4.3, 3)]
  })
}

test "a reorganization changes no figure, and a former manager loses the branch" with scenarios {
  play(() => {
    acme = Acme()
    before = acme.chief.send(Server.results.one(surveyed(acme.admin, spring, acme_ballots)))
    id = opened(acme.admin, spring)
    acme.admin.send(Server.teams.move(acme.team_ids["Sales"], acme.team_ids["Tech"]))
    acme.admin.send(Server.teams.place([id_of(acme.admin, "lab1")], acme.team_ids["Sales"]))
    acme.admin.send(Server.teams.remove(acme.team_ids["Lab"]))
    send_ballots(id, acme_ballots)
    close_now(acme.admin, id)
    expect acme.chief.send(Server.results.one(before.id)) == before
    expect acme.chief.send(Server.results.one(id)).teams == before.teams
    expect teams_seen_by(acme.tech_boss, id) == ["Tech", "-Lab", "-Web"]

    acme.set_manager("Tech", "boss", false)
    expect acme.tech_boss.send(Server.results.one(id)) fails e and e.kind is :not_found
    for team in ["Sales", "Web"] { acme.set_manager(team, "boss", true) }
    expect teams_seen_by(acme.tech_boss, id) == ["Sales", "Web"]
  })
}

test "a team that moves out of a branch is no longer shown to that branch's managers"
    with scenarios {
  play(() => {
    acme = Acme()
    (earlier, id) = (surveyed(acme.admin, spring, acme_ballots), opened(acme.admin, spring))
    acme.admin.send(Server.teams.move(acme.team_ids["Web"], acme.team_ids["Sales"]))
    send_ballots(id, acme_ballots)
    close_now(acme.admin, id)

    // Web has never been under this manager.
    acme.set_manager("Tech", "lab1", true)
    for manager in [copy acme.tech_boss, copy acme.staff["lab1"]] {
      expect teams_seen_by(manager, id) == ["Tech", "-Lab"]
      expect teams_seen_by(manager, earlier) == ["Tech", "-Lab"]
      expect manager.send(Server.results.previous(id))?.teams.size == 2
    }

    expect teams_seen_by(acme.chief, id) == ["Acme", "-Sales", "-Tech", "--Lab", "--Web"]
  })
}

test "a deleted team follows the one that it was under, and a team that returns is shown again"
    with scenarios {
  play(() => {
    acme = Acme()
    (lab, web) = (acme.team_ids["Lab"], acme.team_ids["Web"])
    acme.admin.send(Server.teams.move(lab, web))
    id = surveyed(acme.admin, spring, acme_ballots)
    acme.admin.send(Server.teams.move(web, acme.team_ids["Sales"]))
    expect teams_seen_by(acme.tech_boss, id) == ["Tech"]
    acme.admin.send(Server.teams.move(lab, acme.team_ids["Tech"]))
    expect teams_seen_by(acme.tech_boss, id) == ["Tech", "-Lab"]

    acme.admin.send(Server.teams.place([id_of(acme.admin, "lab1")], web))
    acme.admin.send(Server.teams.remove(lab))
    expect teams_seen_by(acme.tech_boss, id) == ["Tech"]
    acme.admin.send(Server.teams.move(web, acme.team_ids["Tech"]))
    expect teams_seen_by(acme.tech_boss, id) == ["Tech", "-Web", "--Lab"]
  })
}

test "a survey closes at its deadline, even after a restart" with scenarios {
  play(() => {
    acme = Acme()
    id = opened(acme.admin, spring, Clock.now() + 1h)
    send_ballots(id, acme_ballots)
    acme.admin.send(Server.surveys.set_deadline(id, Clock.now() + 3h))
    kill()
    start([])
    wait(2h)
    expect acme.chief.send(Server.results.mine()).is_empty()
    wait(61m)
    expect acme.chief.send(Server.results.one(id)).teams[0].figures
      == [:published(2.9, 7), :published(3.3, 6)]
    expect acme.admin.send(Server.surveys.set_deadline(id, none)) fails e
      and e.message.contains("isn't open")
  })
}

test "a reply that races the closing is either counted or refused" with scenarios {
  set_time_limit(5m)
  play(() => {
    acme = Acme()
    id = opened(acme.admin, spring)
    for n in 1..=3 { acme.staff["web{n}"].send(Server.replies.send(id, [3, 3])) }
    ratings: [Rating] = [1, 2, 5]
    replying = [0, 1, 2].map(n => acme.staff["sales{n + 1}"].new_call(Server.replies.send(id, [
      3,
      ratings[n],
    ])))
    replies = race(replying + [acme.admin.new_call(Server.surveys.close(id))])

    counted = [0, 1, 2].filter(n => replies[n].status() == 200)
    refused = replies.count(reply => reply.contains("weren't counted"))
    expect counted.size + refused == 3
    average = Average.from_ratio(9 + counted.sum(n => ratings[n]), 6 - refused, :half_up) else never
    expect acme.chief.send(Server.results.one(id)).teams[0].figures
      == [:published(3.0, 6 - refused), :published(average, 6 - refused)]
  })
}

test "a survey closes whole, even if the server crashes or its disk fails" with scenarios {
  play(() => {
    acme = Acme()
    id = opened(acme.admin, spring)
    send_ballots(id, acme_ballots)
    expect stored_rows("tallies").size == 3
    (same_call, closing) =
      (acme.admin.with_header("idempotency-key", "k1"), Server.surveys.close(id))
    _ = simulate(() => same_call.post_call(closing))
    same_call.send(closing)
    expect acme.chief.send(Server.results.one(id)).teams[0].figures
      == [:published(2.9, 7), :published(3.3, 6)]
    expect stored_rows("tallies").is_empty()
  })
}

test "a reply is counted once, even if the server crashes or its disk fails" with scenarios {
  play(() => {
    acme = Acme()
    id = opened(acme.admin, spring)
    for name in ["web1", "web2"] { acme.staff[name].send(Server.replies.send(id, [5, 5])) }
    (same_call, replying) =
      (acme.staff["web3"].with_header("idempotency-key", "k1"), Server.replies.send(id, [2, 2]))
    _ = simulate(() => same_call.post_call(replying))
    same_call.send(replying)
    close_now(acme.admin, id)
    expect acme.chief.send(Server.results.one(id)).teams[0].figures[0] == :published(4.0, 3)
  })
}

test "surveys that close at one moment are listed newest first, and compared with an earlier one"
    with scenarios {
  play(() => {
    acme = Acme()
    (earlier, deadline) = (surveyed(acme.admin, spring, acme_ballots), Clock.now() + 1h)
    (first, second) = (opened(acme.admin, spring, deadline), opened(acme.admin, spring, deadline))
    _ = opened(acme.admin, spring, deadline + 24h * 365 * 5_000)
    wait(61m)
    listed = acme.tech_boss.send(Server.results.mine())
    expect listed.map(it => copy it.id) == [second, first, earlier]
    expect listed.all(it => it.teams.map(team => copy team.name) == ["Tech"])
    for id in [first, second] {
      expect acme.tech_boss.send(Server.results.previous(id))?.id == earlier
    }
  })
}

test "a deleted survey leaves nothing to see" with scenarios {
  play(() => {
    acme = Acme()
    id = surveyed(acme.admin, spring, acme_ballots)
    acme.admin.send(Server.surveys.remove(Seen.of(acme.admin.send(Server.surveys.one(id)))))
    expect acme.chief.send(Server.results.mine()).is_empty()
    expect acme.staff["web1"].send(Server.replies.mine()).is_empty()
    expect turnout(acme.admin, id).asked == 0
  })
}

// ## Through the page

test "the chief reads each team's figures, bars and reasons" with scenarios, test_tabs {
  play(() => {
    acme = Acme()
    _ = surveyed(acme.admin, spring, acme_ballots)
    tab = acme.chief.open_tab("/")
    expect tab.texts(css(".heat")) == ["2.9", "3.3"]
    tab.click("Results of Spring")
    expect tab.texts(css("tbody tr:has(.heat)")) == [
      "Acme 2.9 (7) 3.3 (6)",
      "Sales 1.7 (3) 2.3 (3)",
      "Tech 3.8 (4) 4.3 (3)",
      "Lab Too few Too few",
      "Web Shield 4.3 (3)",
      "Everyone else in Tech 3.8 (4) Nobody",
      "Everyone else in Acme Nobody Nobody",
    ]
    expect tab.texts(css(".heat.lowest b")) == ["1.7", "2.3"]

    tab.click(role(:treeitem, "Tech"))
    expect tab.texts(css(".average")) == ["3.8", "4.3"]
    expect tab.texts(css(".facts span")) == ["4 replies", "Acme: 2.9", "3 replies", "Acme: 3.3"]
    expect tab.attribute(css("li:first-child .fill"), "style") == "width: 70%;"
    expect tab.attribute(css("li:first-child .mark"), "style") == "left: 47.5%;"

    tab.click(role(:treeitem, "Web"))
    expect tab.texts(css(".scores .withheld"))
      == ["Withheld: subtracting it from a wider figure would uncover a small group."]
    expect tab.texts(css(".facts span")) == ["3 replies", "Tech: 4.3"]
    tab.click(role(:treeitem, "Lab"))
    expect tab.count(css("p", text: "Withheld: fewer than 3 people rated this.")) == 2
  })
}

test "nothing from outside a manager's branch reaches their browser" with scenarios, test_tabs {
  play(() => {
    acme = Acme()
    tab = acme.tech_boss.open_tab("/results/{surveyed(acme.admin, spring, acme_ballots)}")
    expect tab.texts(role(:treeitem)) == ["Tech", "Lab", "Web"]
    expect tab.texts(css(".facts span")) == ["4 replies", "3 replies"]
    for name in ["Acme", "Sales"] {
      expect not tab.received_text().contains(name)
        and not tab.received_text().contains(acme.team_ids[name])
    }
  })
}

test "what people tick is what's averaged" with scenarios, test_tabs {
  play(() => {
    acme = Acme()
    id = opened(acme.admin, spring)
    for (person, first, second) in [
      ("web1", "Strongly disagree", "Strongly agree"),
      ("web2", "Disagree", "Agree"),
      ("web3", "Disagree", "Neutral"),
    ] {
      tab = acme.staff[person].open_tab("/answer/{id}")
      tab.click(test_tabs.in_row("I like my work.", first))
      tab.click(test_tabs.in_row("I feel heard.", second))
      tab.click("Send my ratings")
      tab.click("Send")
    }

    close_now(acme.admin, id)
    expect acme.chief.open_tab("/").texts(css(".heat")) == ["1.7", "4.0"]
  })
}

test "a figure is compared with the last one for the same statement" with scenarios, test_tabs {
  play(() => {
    acme = Acme()
    _ = surveyed(acme.admin, Plan { ..spring, title: "Older" }, [])
    _ = surveyed(acme.admin, spring, acme_ballots)
    other = Question { id: 3, text: "I like the food." }
    _ = surveyed(acme.admin, Plan { title: "Unrelated", questions: [other] }, [])
    fall = Plan { ..spring, title: "Fall", questions: spring.questions.reversed() }
    id = surveyed(acme.admin, fall, acme_ballots)
    _ = surveyed(acme.admin, Plan { ..spring, title: "Newer" }, [])

    tab = acme.tech_boss.open_tab("/results/{id}")
    expect tab.texts(css(".facts span"))
      == ["4 replies", "▼ Down 0.5 since Spring", "3 replies", "▲ Up 0.5 since Spring"]
  })
}

test "the spreadsheet has the manager's branch, and withholds the same figures"
    with scenarios, test_tabs {
  play(() => {
    acme = Acme()
    tab = acme.tech_boss.open_tab("/results/{surveyed(acme.admin, spring, acme_ballots)}")
    tab.click("Download CSV")
    expect tab.downloads()[0].text().lines()[1..] == [
      "Tech,I like my work.,3.8,4,",
      "Tech,I feel heard.,4.3,3,",
      "Tech / Lab,I like my work.,,,Too few replies",
      "Tech / Lab,I feel heard.,,,Too few replies",
      "Tech / Web,I like my work.,,,Shields a small group",
      "Tech / Web,I feel heard.,4.3,3,",
      "Tech (everyone else),I like my work.,3.8,4,",
      "Tech (everyone else),I feel heard.,,,Nobody",
    ]
  })
}

test "the spreadsheet says that it's UTF-8, so that Excel keeps its accents"
    with scenarios, test_tabs {
  play(() => {
    acme = Acme()
    _ = acme.admin.send(Server.teams.rename(acme.team_ids["Tech"], Edit.of("Tech", "Zürich")))
    tab = acme.tech_boss.open_tab("/results/{surveyed(acme.admin, spring, acme_ballots)}")
    tab.click("Download CSV")
    sheet = copy tab.downloads()[0].body
    expect sheet.starts_with("\u{feff}Team,") and sheet.contains("Zürich / Web,")
  })
}

// ## Everyone else
// The numbered tests are the ticket's cases.

// Each manager is a member of their own team, and Cy manages Web.
fn six_teams() -> Acme {
  acme = Acme(teams: [
    ("Acme", "", ["chief"]), ("Sales", "Acme", []), ("Tech", "Acme", ["boss"]), ("Lab", "Tech", []),
    ("Ops", "Tech", []), ("Web", "Tech", ["cy"]),
  ])
  acme.set_manager("Web", "cy", true)
  acme
}

// A team, and what each of its members gives one question.
type Given = (Str, [Rating])

// Hires enough people to give these ratings, and returns the survey's id once it has closed.
// There's a list for each question, and anyone past the end of their team's ratings skips that one.
fn hire_and_survey(acme: Acme, questions: [[Given]]) -> Text {
  var ballots = Map<Text, List<Rating?>>()
  for question, teams in questions {
    for (team, ratings) in teams {
      for n, rating in ratings {
        name: Text = if team == "Tech" and n == 0 { "boss" } else { "{team.lower_ascii()}{n}" }
        if name != "boss" and not ballots.has(name) { _ = hired(name, acme.team_ids[team]) }
        ballots.get_or_insert(name, List.filled(questions.size, none))[question] = rating
      }
    }
  }

  admin = signed_in("admin")  // Each hire signs in again, and only the last 20 sessions are kept.
  plan = Plan { ..spring, questions: spring.questions[..questions.size] }
  surveyed(admin, plan, ballots.map((name, ratings) => (copy name, copy ratings)))
}

fn compared(tab: BrowserTab) -> List<Text> { tab.texts(css("tbody tr:has(.heat)")) }

fn downloaded(tab: BrowserTab) -> List<Text> {
  tab.click("Download CSV")
  (tab.downloads().last() else never).text()
    .lines()[1..]
    .map(it => it.replace("I like my work.,", ""))
}

const tech_in_case_1: [Given] = [("Tech", [2]), ("Lab", [1, 2]), ("Ops", [3]), ("Web", [4, 4, 5])]
const case_1: List<Given> = tech_in_case_1 + [("Sales", [3, 3, 4])]

const rows_of_case_1: List<Text> = [
  "Acme 3.1 (10)", "Sales 3.3 (3)", "Tech 3.0 (7)", "Lab Too few", "Ops Too few", "Web 4.3 (3)",
  "Everyone else in Tech 2.0 (4)", "Everyone else in Acme Nobody",
]

test "1. everyone else follows each branch, and isn't a team" with scenarios, test_tabs {
  play(() => {
    acme = six_teams()
    tab = acme.chief.open_tab("/results/{hire_and_survey(acme, [case_1])}")
    expect compared(tab) == rows_of_case_1
    expect tab.texts(role(:treeitem)) == ["Acme", "Sales", "Tech", "Lab", "Ops", "Web"]

    // Tech's is indented like Web, and Acme's like Sales.
    expect tab.count(css(".everyone-else")) == 2
    expect tab.texts(css(`td [style="--depth: 2;"]`))
      == ["Lab", "Ops", "Web", "Everyone else in Tech"]
    expect tab.texts(css(`td [style="--depth: 1;"]`)) == ["Sales", "Tech", "Everyone else in Acme"]
    expect tab.texts(css(".legend"))[0].contains("Everyone else: the replies in a team's branch")

    tab.visit("/")
    expect tab.texts(css(".heat")) == ["3.1"]
  })
}

test "2. each manager has their own branch's rows, in the spreadsheet too"
    with scenarios, test_tabs {
  play(() => {
    acme = six_teams()
    address = "/results/{hire_and_survey(acme, [case_1])}"
    expect downloaded(acme.chief.open_tab(address)) == [
      "Acme,3.1,10,",
      "Acme / Sales,3.3,3,",
      "Acme / Tech,3.0,7,",
      "Acme / Tech / Lab,,,Too few replies",
      "Acme / Tech / Ops,,,Too few replies",
      "Acme / Tech / Web,4.3,3,",
      "Acme / Tech (everyone else),2.0,4,",
      "Acme (everyone else),,,Nobody",
    ]

    bo = acme.tech_boss.open_tab(address)
    expect compared(bo) == rows_of_case_1[2..7]
    expect downloaded(bo)[3..] == ["Tech / Web,4.3,3,", "Tech (everyone else),2.0,4,"]

    cy = acme.staff["cy"].open_tab(address)
    expect cy.texts(css(".average")) == ["4.3"] and not cy.screen().contains("Everyone else")
    expect downloaded(cy) == ["Web,4.3,3,"]
  })
}

test "3. each question is pooled by itself" with scenarios, test_tabs {
  play(() => {
    acme = six_teams()
    both: List<Given> = [
      ("Lab", [1, 2, 2]),
      ("Ops", [3, 3, 4, 4]),
      ("Web", [4, 4, 5, 5, 5]),
      ("Sales", [3, 3, 4]),
    ]
    id = hire_and_survey(acme, [both + [("Tech", [2])], both])
    expect compared(acme.tech_boss.open_tab("/results/{id}")) == [
      "Tech 3.4 (13) 3.5 (12)",
      "Lab Shield 1.7 (3)",
      "Ops 3.5 (4) 3.5 (4)",
      "Web 4.6 (5) 4.6 (5)",
      "Everyone else in Tech 1.8 (4) Nobody",
    ]
  })
}

test "4. the row above doesn't pool a reply again" with scenarios, test_tabs {
  play(() => {
    acme = six_teams()
    id = hire_and_survey(acme, [tech_in_case_1 + [("Sales", [1, 1]), ("Acme", [4, 5, 5])]])
    rows = compared(acme.chief.open_tab("/results/{id}"))
    expect rows[..2] == ["Acme 3.1 (12)", "Sales Too few"]
    expect rows[6..] == ["Everyone else in Tech 2.0 (4)", "Everyone else in Acme 3.2 (5)"]
  })
}

test "5. the average comes from the ratings, and not from rounded figures"
    with scenarios, test_tabs {
  play(() => {
    acme = six_teams()
    _ = hired("ops", acme.team_ids["Ops"])
    web = List.filled(39, Rating(4)) + [5, 5]
    id = hire_and_survey(acme, [
      [("Tech", [1]), ("Lab", [2, 2]), ("Sales", [3, 3, 4]), ("Web", web)],
    ])
    expect compared(acme.tech_boss.open_tab("/results/{id}")) == [
      "Tech 3.9 (44)",
      "Lab Too few",
      "Ops Too few",
      "Web 4.0 (41)",
      "Everyone else in Tech 1.7 (3)",
    ]
  })
}

// The last build without the row saved this. It has two surveys with the ratings of case 1:
// "Before" is closed, and "During" is open. Its accounts are made up.
const earlier_data = embed "../test/support/earlier_data/"

// A password that was saved outside the tests doesn't work in them.
fn with_new_password(name: Str) -> TestClient {
  since = checkpoint()
  anonymous().send(Server.reset.send_link("{name}@example.com"))
  choose_password(mailed_code(name, since))
  signed_in(name)
}

test "6. a survey that closed earlier has no such row, and one that was open gets it"
    with scenarios, test_tabs {
  paths = earlier_data.map(file => Text("data/{file.0}"))
  play_from(List.filled_by(paths.size, at => (paths[at][..], earlier_data[at].1)), () => {
    (admin, ann) = (with_new_password("admin"), with_new_password("ann"))
    close_now(admin, admin.send(Server.surveys.list())[0].id)

    tab = ann.open_tab("/")
    tab.click("Results of Before")
    expect compared(tab) == rows_of_case_1[..6] and not tab.screen().contains("Everyone else")
    expect downloaded(tab).size == 6

    tab.visit("/")
    tab.click("Results of During")
    expect compared(tab) == rows_of_case_1
    tab.click(role(:treeitem, "Tech"))
    expect tab.texts(css(".facts span")) == ["7 replies", "Acme: 3.1", "No change since Before"]
  })
}

test "a shield's row is withheld from every manager, and pooled in the row above"
    with scenarios, test_tabs {
  play(() => {
    acme = six_teams()
    address = "/results/{hire_and_survey(acme, [tech_in_case_1 + [("Acme", [1])]])}"
    techs = [
      "Tech Shield",
      "Lab Too few",
      "Ops Too few",
      "Web 4.3 (3)",
      "Everyone else in Tech Shield",
    ]
    expect compared(acme.chief.open_tab(address)).join("; ")
      == "Acme 2.8 (8); {techs.join("; ")}; Everyone else in Acme 1.8 (5)"

    bo = acme.tech_boss.open_tab(address)
    expect compared(bo).join("; ") == techs.join("; ")
    expect downloaded(bo)[4..] == ["Tech (everyone else),,,Shields a small group"]
  })
}

test "a branch's row comes before the next branch, and stays as it was when a team leaves"
    with scenarios, test_tabs {
  play(() => {
    var acme = six_teams()
    acme.team_ids["Zoo"] = add_team(acme.admin, acme.team_ids["Acme"], "Zoo")
    _ = add_team(acme.admin, acme.team_ids["Zoo"], "Nobody asked")
    id = hire_and_survey(acme, [tech_in_case_1 + [("Zoo", [5, 5, 5])]])
    expect compared(acme.chief.open_tab("/results/{id}"))[4..] == [
      "Web 4.3 (3)",
      "Everyone else in Tech 2.0 (4)",
      "Zoo 5.0 (3)",
      "Everyone else in Acme Nobody",
    ]

    // Pooling just the teams that are left would set Ops's one reply apart.
    for team in ["Ops", "Web"] {
      acme.admin.send(Server.teams.move(acme.team_ids[team], acme.team_ids["Zoo"]))
    }

    expect compared(acme.tech_boss.open_tab("/results/{id}"))
      == ["Tech 3.0 (7)", "Lab Too few", "Everyone else in Tech 2.0 (4)"]

    acme.admin.send(Server.teams.move(acme.team_ids["Lab"], acme.team_ids["Zoo"]))
    expect downloaded(acme.tech_boss.open_tab("/results/{id}")) == ["Tech,3.0,7,"]
    expect acme.tech_boss.send(Server.results.one(id)).teams[0].everyone_else is none
  })
}

// ## Which questions are compared

fn asking(title: Str, wordings: [Str]) -> Plan {
  questions = List.filled_by(wordings.size, id => Question { id, text: wordings[id] })
  Plan { ..spring, title, questions }
}

// Ann manages Acme, which is just her, Bo and Cy. Returns the administrator.
fn one_team() -> TestClient {
  file = "{headings}Ann,ann@example.com,Acme,Acme\nBo,bo@example.com,Acme,\nCy,cy@example.com,Acme,"
  with_sheet(file, ["ann", "bo", "cy"])
}

fn from_all_three(ratings: [Rating?]) -> List<Ballot> {
  [("ann", ratings), ("bo", ratings), ("cy", ratings)]
}

// What Ann reads under the questions in a survey's results.
fn facts(id: Str) -> List<Text> {
  signed_in("ann").open_tab("/results/{id}").texts(css(".facts span"))
}

test "neither a space after a question nor its letter case loses the comparison with last time"
    with scenarios, test_tabs {
  play(() => {
    admin = one_team()
    _ = surveyed(admin, asking("Spring", ["I feel safe."]), from_all_three([2]))
    later = [
      ("Autumn", "I feel safe. "),
      ("Winter", "i feel SAFE."),
      ("Summer", "I feel safe at work."),
    ].map(((title, statement)) => surveyed(admin, asking(title, [statement]), from_all_three([4])))
    expect later.map(id => facts(id).join("; "))
      == ["3 replies; ▲ Up 2.0 since Spring", "3 replies; No change since Autumn", "3 replies"]
  })
}

// Spellings that have the same number are one question.
const spellings: [(Str, Int)] = [
  ("Our café is safe.", 1), (" Our café is safe.\t", 1), ("Our café is safe.\u{a0}", 1),
  ("OUR CAFÉ IS SAFE.", 1), ("Our cafe\u{301} is safe.", 1), ("Our cafe is safe.", 2),
  ("Our café  is safe.", 3), ("Our café is safe", 4),
]

test "two surveys' questions are compared just when one survey would refuse them as the same"
    with scenarios, test_tabs {
  set_time_limit(2m)
  (first, second) = (spellings[each(0..spellings.size)], spellings[each(0..spellings.size)])
  is_same = first.1 == second.1
  play(() => {
    admin = one_team()
    both = admin.post_call(Server.surveys.add(asking("Both", [first.0, second.0])))
    expect both.contains("Two of the questions are the same.") == is_same

    // Passing over Spring, or finding it and not its question, would each show.
    _ = surveyed(admin, asking("Older", [second.0]), from_all_three([1]))
    _ = surveyed(admin, asking("Spring", [first.0]), from_all_three([2]))
    autumn = surveyed(admin, asking("Autumn", [second.0]), from_all_three([4]))
    expect facts(autumn)
      == ["3 replies", if is_same { "▲ Up 2.0 since Spring" } else { "▲ Up 3.0 since Older" }]
  })
}

// ## Whole names in "Compare teams"

fn with_questions(count: Int, wording: Str = "I like my work.") -> Plan {
  Plan { ..spring, questions: List.filled_by(count, id => Question { id, text: "{id} {wording}" }) }
}

const name_cells = "tbody tr:has(.heat) > :first-child"

// Each name that's drawn is whole, and has one of its figures in full view beside it.
fn expect_whole_rows(tab: BrowserTab) {
  expect not tab.overflows_horizontally(css("html"))
  expect not tab.overflows_horizontally(css("{name_cells}, {name_cells} *"))
  window = tab.bounding_box(css(".heat-map"))
  figures = tab.bounding_boxes(css(".heat-map .heat"))
  names = tab.bounding_boxes(css("{name_cells} span"))
  below_headings = window.height - tab.bounding_box(css(".heat-map thead")).height
  for at, cell in tab.bounding_boxes(css(name_cells)) {
    expect is_inside(names[at], cell) and cell.x >= window.x and cell.height <= below_headings
    beside = BoundingBox {
      ..cell,
      x: cell.x + cell.width,
      width: window.x + window.width - cell.x - cell.width,
    }

    expect figures.any(figure => is_inside(figure, beside))
  }
}

// Boxes may be a part of a pixel out.
fn is_inside(inner: BoundingBox, outer: BoundingBox) -> Bool {
  inner.x > outer.x - 1.0
    and inner.y > outer.y - 1.0
    and inner.x + inner.width < outer.x + outer.width + 1.0
    and inner.y + inner.height < outer.y + outer.height + 1.0
}

test "teams whose names begin alike can be told apart, on a phone too" with scenarios, test_tabs {
  set_time_limit(2m)
  questions = each(2, 8, 20)
  play(() => {
    var file = "{headings}Ann,ann@example.com,,Acme\n", people = List<Text>()
    for team in [
      "Customer Success",
      "Customer Support",
      "Logistics / Warehouse / Day shift",
      "Logistics / Warehouse / Night shift",
    ] {
      for _ in 0..3 {
        people.push("p{people.size}")
        file.add(
          "P,p{people.size - 1}@example.com,Acme / Operations / Europe / Germany / {team},\n"
        )
      }
    }

    admin = with_sheet(file, ["ann"] + people[..6].map(it => it[..]))
    ballots = List.filled_by(6, at => {
      rating: Rating = if at < 3 { 1 } else { 5 }
      (copy people[at], List.filled(questions, some(rating)))
    })

    id = surveyed(admin, with_questions(questions), ballots)
    tab = signed_in("ann").open_tab("/results/{id}")
    for width in [390, 1280] {
      tab.resize(width, 1600)
      expect_whole_rows(tab)
      lefts = tab.bounding_boxes(css(".team-name")).map(name => name.x)
      expect lefts.map(left => ((left - lefts[0]) / (lefts[1] - lefts[0])).round())
        == [0, 1, 2, 3, 4, 4, 4, 5, 6, 6, 6, 5, 4, 3, 2, 1].map(depth => F64(depth))
      expect compared(tab)[4..6] == [
        "Customer Success{" 1.0 (3)".repeat(questions)}",
        "Customer Support{" 5.0 (3)".repeat(questions)}",
      ]
      expect tab.texts(css(name_cells))[10..]
        == ["Warehouse", "Logistics", "Germany", "Europe", "Operations", "Acme"].map(
          it => "Everyone else in {it}"
        )
    }
  })
}

// The last is the longest that a name can be, once it has a number.
fn numbered_name(number: Int) -> Text {
  endings = ["HR", "Customer Success and Support in the Middle East or Africa", "W".repeat(57)]
  "{number.zero_pad(3)}{endings[number % 3]}"
}

// Ann manages these teams, which each have someone in them. Returns her tab of a survey's results.
fn results_of_teams(top: Str, paths: [Text], plan: Plan) -> BrowserTab {
  rows = List.filled_by(paths.size, at => "P,p{at}@example.com,{paths[at]},\n")
  admin = with_sheet("{headings}Ann,ann@example.com,,{top}\n{rows.join("")}", ["ann"])
  id = surveyed(admin, plan, [])
  signed_in("ann").open_tab("/results/{id}")
}

test "every name is whole beside a figure, whatever the names, levels, questions and window"
    with scenarios, test_tabs {
  set_time_limit(5m)
  levels = each(2, 30)
  (questions, wording) = each((1, Text("Fine.")), (20, "W".repeat(190)))
  play(() => {
    names = List.filled_by(levels, at => numbered_name(at))
    tab = results_of_teams(names[0], [names.join(" / ")], with_questions(questions, wording))
    for width in [390, 1280] {
      tab.resize(width, 800)
      for sideways in [9000.0, -9000.0] {
        tab.scroll_by(css(".heat-map"), sideways, 0.0)
        expect_whole_rows(tab)
      }

      expect tab.texts(css(name_cells))
        == names + names[..levels - 1].reversed().map(it => "Everyone else in {it}")
    }
  })
}

// A long table only draws the rows near its window, and here their heights differ.
test "each row of a long table can be scrolled into view" with scenarios, test_tabs {
  set_time_limit(5m)
  play(() => {
    names = List.filled_by(300, at => numbered_name(at))
    tab = results_of_teams("Acme", names.map(it => "Acme / {it}"), with_questions(1))
    tab.resize(390, 2000)
    var seen = Set<Text>()
    for _ in 0..20 {
      expect_whole_rows(tab)
      (window, drawn) = (tab.bounding_box(css(".heat-map")), tab.texts(css(name_cells)))
      expect drawn.size < names.size
      for at, cell in tab.bounding_boxes(css(name_cells)) {
        if is_inside(cell, window) { _ = seen.add(drawn[at]) }
      }

      tab.scroll_by(css(".heat-map"), 0.0, 1400.0)
    }

    expect seen.keys() == ["Acme"] + names + ["Everyone else in Acme"]
  })
}
