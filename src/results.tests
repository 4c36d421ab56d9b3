import calls { Edit, Seen }
import test_tabs { css, role }
import server/scenarios { TestClient, kill, start, stored_rows, wait }
import ./account { signed_in }
import ./main { play, race }
import ./people { id_of, invited }
import ./replies
import ./report { Average }
import ./survey { Question }
import ./surveys { close_now, opened, spring }
import ./tally { Rating }
import ./teams { add_team, hired }

// Acme has Sales (3 people) and Tech, which has Lab (1) and Web (3). The managers are in no team.
pub data Acme {
  admin: TestClient,
  chief: TestClient,
  tech_boss: TestClient,
  team_ids: Map<Text, Text>,
  staff: Map<Text, TestClient>,
}

pub fn Acme.new() -> Acme {
  admin = signed_in("admin")
  var team_ids = Map<Text, Text>(), staff = Map<Text, TestClient>()
  for (name, parent, size) in [
    ("Acme", "", 0), ("Sales", "Acme", 3), ("Tech", "Acme", 0), ("Lab", "Tech", 1),
    ("Web", "Tech", 3),
  ] {
    team_ids[name] = add_team(admin, team_ids.get(parent), name)
    for n in 1..=size {
      person = "{name.lower_ascii()}{n}"
      staff[person] = hired(person, team_ids[name])
    }
  }

  acme = Acme { admin, chief: invited("chief").0, tech_boss: invited("boss").0, team_ids, staff }
  acme.set_manager("Acme", "chief", true)
  acme.set_manager("Tech", "boss", true)
  acme
}

pub fn Acme.set_manager(self, team: Str, name: Str, is_manager: Bool) {
  @admin.send(Server.teams.set_manager(@team_ids[team], id_of(@admin, name), is_manager))
}

// Lab's one person skips the second question, so Web is a shield only for the first.
pub fn Acme.reply_to(self, id: Str) {
  for (person, first, second) in [
    ("sales1", 1, 2), ("sales2", 2, 2), ("sales3", 2, 3), ("web1", 5, 4), ("web2", 5, 4),
    ("web3", 4, 5),
  ] {
    @staff[person].send(Server.replies.send(id, [first, second]))
  }

  @staff["lab1"].send(Server.replies.send(id, [1, none]))
}

// Returns the id of a survey that everyone has replied to, and that has closed.
pub fn Acme.surveyed(self) -> Text {
  id = opened(@admin, spring)
  @reply_to(id)
  close_now(@admin, id)
  id
}

fn seen_by(manager: TestClient, id: Str) -> List<Text> {
  manager.send(Server.results.one(id)).teams.map(team => "{"-".repeat(team.above.size)}{team.name}")
}

test "results come only after closing, and only to the managers of each branch" with scenarios {
  play(() => {
    acme = Acme()
    id = opened(acme.admin, spring)
    acme.reply_to(id)
    expect acme.chief.send(Server.results.one(id)) fails e and e.kind is :not_found

    close_now(acme.admin, id)
    expect seen_by(acme.chief, id) == ["Acme", "-Sales", "-Tech", "--Lab", "--Web"]
    expect seen_by(acme.tech_boss, id) == ["Tech", "-Lab", "-Web"]
    for other in [copy acme.admin, copy acme.staff["web1"]] {
      expect other.send(Server.results.one(id)) fails e and e.kind is :not_found
      expect other.send(Server.results.mine()).is_empty()
    }
  })
}

test "a shield is withheld from its own manager too" with scenarios {
  play(() => {
    acme = Acme()
    acme.set_manager("Web", "web1", true)
    found = acme.staff["web1"].send(Server.results.one(acme.surveyed()))
    expect found.teams.size == 1 and found.teams[0].figures == [:shielding, :published(4.3, 3)]
  })
}

test "a reorganization changes no figure, and a former manager loses the branch" with scenarios {
  play(() => {
    acme = Acme()
    before = acme.chief.send(Server.results.one(acme.surveyed()))
    id = opened(acme.admin, spring)
    acme.admin.send(Server.teams.move(acme.team_ids["Sales"], acme.team_ids["Tech"]))
    acme.admin.send(Server.teams.place([id_of(acme.admin, "lab1")], acme.team_ids["Sales"]))
    acme.admin.send(Server.teams.remove(acme.team_ids["Lab"]))
    acme.reply_to(id)
    close_now(acme.admin, id)
    expect acme.chief.send(Server.results.one(before.id)) == before
    expect acme.chief.send(Server.results.one(id)).teams == before.teams
    expect seen_by(acme.tech_boss, id) == ["Tech", "-Lab", "-Web"]

    acme.set_manager("Tech", "boss", false)
    expect acme.tech_boss.send(Server.results.one(id)) fails e and e.kind is :not_found
    for team in ["Sales", "Web"] { acme.set_manager(team, "boss", true) }
    expect seen_by(acme.tech_boss, id) == ["Sales", "Web"]
  })
}

test "a team that moves out of a branch is no longer shown to that branch's managers"
    with scenarios {
  play(() => {
    acme = Acme()
    (earlier, id) = (acme.surveyed(), opened(acme.admin, spring))
    acme.admin.send(Server.teams.move(acme.team_ids["Web"], acme.team_ids["Sales"]))
    acme.reply_to(id)
    close_now(acme.admin, id)

    // Web has never been under this manager.
    acme.set_manager("Tech", "lab1", true)
    for manager in [copy acme.tech_boss, copy acme.staff["lab1"]] {
      expect seen_by(manager, id) == ["Tech", "-Lab"]
      expect seen_by(manager, earlier) == ["Tech", "-Lab"]
      expect manager.send(Server.results.previous(id))?.teams.size == 2
    }

    expect seen_by(acme.chief, id) == ["Acme", "-Sales", "-Tech", "--Lab", "--Web"]
  })
}

test "a deleted team follows the one that it was under, and a team that returns is shown again"
    with scenarios {
  play(() => {
    acme = Acme()
    (lab, web) = (acme.team_ids["Lab"], acme.team_ids["Web"])
    acme.admin.send(Server.teams.move(lab, web))
    id = acme.surveyed()
    acme.admin.send(Server.teams.move(web, acme.team_ids["Sales"]))
    expect seen_by(acme.tech_boss, id) == ["Tech"]
    acme.admin.send(Server.teams.move(lab, acme.team_ids["Tech"]))
    expect seen_by(acme.tech_boss, id) == ["Tech", "-Lab"]

    acme.admin.send(Server.teams.place([id_of(acme.admin, "lab1")], web))
    acme.admin.send(Server.teams.remove(lab))
    expect seen_by(acme.tech_boss, id) == ["Tech"]
    acme.admin.send(Server.teams.move(web, acme.team_ids["Tech"]))
    expect seen_by(acme.tech_boss, id) == ["Tech", "-Web", "--Lab"]
  })
}

test "a survey closes at its deadline, even after a restart" with scenarios {
  play(() => {
    acme = Acme()
    id = opened(acme.admin, spring, Clock.now() + 1h)
    acme.reply_to(id)
    acme.admin.send(Server.surveys.set_deadline(id, Clock.now() + 3h))
    kill()
    start([])
    wait(2h)
    expect acme.chief.send(Server.results.mine()).is_empty()
    wait(61m)
    expect acme.chief.send(Server.results.one(id)).teams[0].figures
      == [:published(2.9, 7), :published(3.3, 6)]
    expect acme.admin.send(Server.surveys.set_deadline(id, none)) fails e
      and e.message.contains("isn't open")
  })
}

test "a reply that races the closing is either counted or refused" with scenarios {
  set_time_limit(5m)
  play(() => {
    acme = Acme()
    id = opened(acme.admin, spring)
    for n in 1..=3 { acme.staff["web{n}"].send(Server.replies.send(id, [3, 3])) }
    ratings: [Rating] = [1, 2, 5]
    replying = [0, 1, 2].map(n => acme.staff["sales{n + 1}"].new_call(Server.replies.send(id, [
      3,
      ratings[n],
    ])))
    replies = race(replying + [acme.admin.new_call(Server.surveys.close(id))])

    counted = [0, 1, 2].filter(n => replies[n].status() == 200)
    refused = replies.count(reply => reply.contains("weren't counted"))
    expect counted.size + refused == 3
    average = Average.from_ratio(9 + counted.sum(n => ratings[n]), 6 - refused, :half_up) else never
    expect acme.chief.send(Server.results.one(id)).teams[0].figures
      == [:published(3.0, 6 - refused), :published(average, 6 - refused)]
  })
}

test "a survey closes whole, even if the server crashes or its disk fails" with scenarios {
  play(() => {
    acme = Acme()
    id = opened(acme.admin, spring)
    acme.reply_to(id)
    expect stored_rows("tallies").size == 3
    (same_call, closing) =
      (acme.admin.with_header("idempotency-key", "k1"), Server.surveys.close(id))
    _ = simulate(() => same_call.post_call(closing))
    same_call.send(closing)
    expect acme.chief.send(Server.results.one(id)).teams[0].figures
      == [:published(2.9, 7), :published(3.3, 6)]
    expect stored_rows("tallies").is_empty()
  })
}

test "a reply is counted once, even if the server crashes or its disk fails" with scenarios {
  play(() => {
    acme = Acme()
    id = opened(acme.admin, spring)
    for name in ["web1", "web2"] { acme.staff[name].send(Server.replies.send(id, [5, 5])) }
    (same_call, replying) =
      (acme.staff["web3"].with_header("idempotency-key", "k1"), Server.replies.send(id, [2, 2]))
    _ = simulate(() => same_call.post_call(replying))
    same_call.send(replying)
    close_now(acme.admin, id)
    expect acme.chief.send(Server.results.one(id)).teams[0].figures[0] == :published(4.0, 3)
  })
}

test "surveys that close at one moment are listed newest first, and compared with an earlier one"
    with scenarios {
  play(() => {
    acme = Acme()
    (earlier, deadline) = (acme.surveyed(), Clock.now() + 1h)
    (first, second) = (opened(acme.admin, spring, deadline), opened(acme.admin, spring, deadline))
    _ = opened(acme.admin, spring, deadline + 24h * 365 * 5_000)
    wait(61m)
    listed = acme.tech_boss.send(Server.results.mine())
    expect listed.map(it => copy it.id) == [second, first, earlier]
    expect listed.all(it => it.teams.map(team => copy team.name) == ["Tech"])
    for id in [first, second] {
      expect acme.tech_boss.send(Server.results.previous(id))?.id == earlier
    }
  })
}

test "a deleted survey leaves nothing to see" with scenarios {
  play(() => {
    acme = Acme()
    id = acme.surveyed()
    acme.admin.send(Server.surveys.remove(Seen.of(acme.admin.send(Server.surveys.one(id)))))
    expect acme.chief.send(Server.results.mine()).is_empty()
    expect acme.staff["web1"].send(Server.replies.mine()).is_empty()
    expect acme.admin.send(Server.surveys.turnout(id)).asked == 0
  })
}

// ## Through the page

test "the chief reads each team's figures, bars and reasons" with scenarios, test_tabs {
  play(() => {
    acme = Acme()
    _ = acme.surveyed()
    tab = acme.chief.open_tab("/")
    expect tab.texts(css(".heat")) == ["2.9", "3.3"]
    tab.click("Results of Spring")
    expect tab.texts(css("tbody tr:has(.heat)")) == [
      "Acme 2.9 (7) 3.3 (6)",
      "Sales 1.7 (3) 2.3 (3)",
      "Tech 3.8 (4) 4.3 (3)",
      "Lab Too few Too few",
      "Web Shield 4.3 (3)",
      "Everyone else 3.8 (4) Nobody",
      "Everyone else Nobody Nobody",
    ]
    expect tab.texts(css(".heat.lowest b")) == ["1.7", "2.3"]

    tab.click(role(:treeitem, "Tech"))
    expect tab.texts(css(".average")) == ["3.8", "4.3"]
    expect tab.texts(css(".facts span")) == ["4 replies", "Acme: 2.9", "3 replies", "Acme: 3.3"]
    expect tab.attribute(css("li:first-child .fill"), "style") == "width: 70%;"
    expect tab.attribute(css("li:first-child .mark"), "style") == "left: 47.5%;"

    tab.click(role(:treeitem, "Web"))
    expect tab.texts(css(".scores .withheld"))
      == ["Withheld: subtracting it from a wider figure would uncover a small group."]
    expect tab.texts(css(".facts span")) == ["3 replies", "Tech: 4.3"]
    tab.click(role(:treeitem, "Lab"))
    expect tab.count(css("p", text: "Withheld: fewer than 3 people rated this.")) == 2
  })
}

test "nothing from outside a manager's branch reaches their browser" with scenarios, test_tabs {
  play(() => {
    acme = Acme()
    tab = acme.tech_boss.open_tab("/results/{acme.surveyed()}")
    expect tab.texts(role(:treeitem)) == ["Tech", "Lab", "Web"]
    expect tab.texts(css(".facts span")) == ["4 replies", "3 replies"]
    for name in ["Acme", "Sales"] {
      expect not tab.received_text().contains(name)
        and not tab.received_text().contains(acme.team_ids[name])
    }
  })
}

test "what people tick is what's averaged" with scenarios, test_tabs {
  play(() => {
    acme = Acme()
    id = opened(acme.admin, spring)
    for (person, first, second) in [
      ("web1", "Strongly disagree", "Strongly agree"),
      ("web2", "Disagree", "Agree"),
      ("web3", "Disagree", "Neutral"),
    ] {
      tab = acme.staff[person].open_tab("/answer/{id}")
      tab.click(test_tabs.in_row("I like my work.", first))
      tab.click(test_tabs.in_row("I feel heard.", second))
      tab.click("Send my ratings")
      tab.click("Send")
    }

    close_now(acme.admin, id)
    expect acme.chief.open_tab("/").texts(css(".heat")) == ["1.7", "4.0"]
  })
}

test "a figure is compared with the last one for the same statement" with scenarios, test_tabs {
  play(() => {
    acme = Acme()
    close_now(acme.admin, opened(acme.admin, Plan { ..spring, title: "Older" }))
    _ = acme.surveyed()
    other = Question { id: 3, text: "I like the food." }
    close_now(acme.admin, opened(acme.admin, Plan { title: "Unrelated", questions: [other] }))
    id = opened(acme.admin, Plan {
      ..spring,
      title: "Fall",
      questions: spring.questions.reversed(),
    })

    acme.reply_to(id)
    close_now(acme.admin, id)
    close_now(acme.admin, opened(acme.admin, Plan { ..spring, title: "Newer" }))

    tab = acme.tech_boss.open_tab("/results/{id}")
    expect tab.texts(css(".facts span"))
      == ["4 replies", "▼ Down 0.5 since Spring", "3 replies", "▲ Up 0.5 since Spring"]
  })
}

test "the spreadsheet has the manager's branch, and withholds the same figures"
    with scenarios, test_tabs {
  play(() => {
    acme = Acme()
    tab = acme.tech_boss.open_tab("/results/{acme.surveyed()}")
    tab.click("Download CSV")
    expect tab.downloads()[0].text().lines()[1..] == [
      "Tech,I like my work.,3.8,4,",
      "Tech,I feel heard.,4.3,3,",
      "Tech / Lab,I like my work.,,,Too few replies",
      "Tech / Lab,I feel heard.,,,Too few replies",
      "Tech / Web,I like my work.,,,Shields a small group",
      "Tech / Web,I feel heard.,4.3,3,",
      "Tech (everyone else),I like my work.,3.8,4,",
      "Tech (everyone else),I feel heard.,,,Nobody",
    ]
  })
}

test "the spreadsheet says that it's UTF-8, so that Excel keeps its accents"
    with scenarios, test_tabs {
  play(() => {
    acme = Acme()
    _ = acme.admin.send(Server.teams.rename(acme.team_ids["Tech"], Edit.of("Tech", "Zürich")))
    tab = acme.tech_boss.open_tab("/results/{acme.surveyed()}")
    tab.click("Download CSV")
    sheet = copy tab.downloads()[0].body
    expect sheet.starts_with("\u{feff}Team,") and sheet.contains("Zürich / Web,")
  })
}
