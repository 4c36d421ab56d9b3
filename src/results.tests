// Who gets which teams' results, and what they read there.
import calls { Edit, Seen }
import test_tabs { css, role }
import server/scenarios { TestClient }
import ./helpers {
  Acme, acme_ballots, add_team, close_now, figures_seen_by, hired, id_of, one_question, opened,
  send_ballots, signed_in, spring, surveyed, table_rows, turnout,
}
import ./main { play }
import ./replies
import ./surveys
import ./teams

fn teams_seen_by(manager: TestClient, id: Str) -> List<Text> {
  manager.send(Server.results.one(id)).teams.map(team => "{"-".repeat(team.above.size)}{team.name}")
}

test "results come only after closing, and only to the managers of each branch" with scenarios {
  play(() => {
    acme = Acme()
    id = opened(acme.admin, spring)
    send_ballots(id, acme_ballots)
    expect acme.chief.send(Server.results.one(id)) fails e and e.kind is :not_found

    close_now(acme.admin, id)
    expect teams_seen_by(acme.chief, id) == ["Acme", "-Sales", "-Tech", "--Lab", "--Web"]
    expect teams_seen_by(acme.tech_boss, id) == ["Tech", "-Lab", "-Web"]
    for other in [copy acme.admin, copy acme.staff["web1"]] {
      expect other.send(Server.results.one(id)) fails e and e.kind is :not_found
      expect other.send(Server.results.mine()).is_empty()
    }
  })
}

test "a shield is withheld from its own manager too" with scenarios {
  play(() => {
    acme = Acme()
    acme.set_manager("Web", "web1", true)
    found = acme.staff["web1"].send(Server.results.one(surveyed(acme.admin, spring, acme_ballots)))
    expect found.teams.size == 1 and found.teams[0].figures == [:shielding, :published(4.3, 3)]
  })
}

test "a reorganization changes no figure, and a former manager loses the branch" with scenarios {
  play(() => {
    acme = Acme()
    before = acme.chief.send(Server.results.one(surveyed(acme.admin, spring, acme_ballots)))
    id = opened(acme.admin, spring)
    acme.admin.send(Server.teams.move(acme.team_ids["Sales"], acme.team_ids["Tech"]))
    acme.admin.send(Server.teams.place([id_of(acme.admin, "lab1")], acme.team_ids["Sales"]))
    acme.admin.send(Server.teams.remove(acme.team_ids["Lab"]))
    send_ballots(id, acme_ballots)
    close_now(acme.admin, id)
    expect acme.chief.send(Server.results.one(before.id)) == before
    expect acme.chief.send(Server.results.one(id)).teams == before.teams
    expect teams_seen_by(acme.tech_boss, id) == ["Tech", "-Lab", "-Web"]

    acme.set_manager("Tech", "boss", false)
    expect acme.tech_boss.send(Server.results.one(id)) fails e and e.kind is :not_found
    for team in ["Sales", "Web"] { acme.set_manager(team, "boss", true) }
    expect teams_seen_by(acme.tech_boss, id) == ["Sales", "Web"]
  })
}

test "a team that moves out of a branch is no longer shown to that branch's managers"
    with scenarios {
  play(() => {
    acme = Acme()
    (earlier, id) = (surveyed(acme.admin, spring, acme_ballots), opened(acme.admin, spring))
    acme.admin.send(Server.teams.move(acme.team_ids["Web"], acme.team_ids["Sales"]))
    send_ballots(id, acme_ballots)
    close_now(acme.admin, id)

    // Web has never been under this manager.
    acme.set_manager("Tech", "lab1", true)
    for manager in [copy acme.tech_boss, copy acme.staff["lab1"]] {
      expect teams_seen_by(manager, id) == ["Tech", "-Lab"]
      expect teams_seen_by(manager, earlier) == ["Tech", "-Lab"]
      expect manager.send(Server.results.previous(id))?.teams.size == 2
    }

    expect teams_seen_by(acme.chief, id) == ["Acme", "-Sales", "-Tech", "--Lab", "--Web"]
  })
}

test "a deleted team follows the one that it was under, and a team that returns is shown again"
    with scenarios {
  play(() => {
    acme = Acme()
    (lab, web) = (acme.team_ids["Lab"], acme.team_ids["Web"])
    acme.admin.send(Server.teams.move(lab, web))
    id = surveyed(acme.admin, spring, acme_ballots)
    acme.admin.send(Server.teams.move(web, acme.team_ids["Sales"]))
    expect teams_seen_by(acme.tech_boss, id) == ["Tech"]
    acme.admin.send(Server.teams.move(lab, acme.team_ids["Tech"]))
    expect teams_seen_by(acme.tech_boss, id) == ["Tech", "-Lab"]

    acme.admin.send(Server.teams.place([id_of(acme.admin, "lab1")], web))
    acme.admin.send(Server.teams.remove(lab))
    expect teams_seen_by(acme.tech_boss, id) == ["Tech"]
    acme.admin.send(Server.teams.move(web, acme.team_ids["Tech"]))
    expect teams_seen_by(acme.tech_boss, id) == ["Tech", "-Web", "--Lab"]
  })
}

test "a deleted survey leaves nothing to see" with scenarios {
  play(() => {
    acme = Acme()
    id = surveyed(acme.admin, spring, acme_ballots)
    acme.admin.send(Server.surveys.remove(Seen.of(acme.admin.send(Server.surveys.one(id)))))
    expect acme.chief.send(Server.results.mine()).is_empty()
    expect acme.staff["web1"].send(Server.replies.mine()).is_empty()
    expect turnout(acme.admin, id).asked == 0
  })
}

// ## Through the page

test "the chief reads each team's figures, bars and reasons" with scenarios, test_tabs {
  play(() => {
    acme = Acme()
    _ = surveyed(acme.admin, spring, acme_ballots)
    tab = acme.chief.open_tab("/")
    expect tab.texts(css(".heat")) == ["2.9", "3.3"]
    tab.click("Results of Spring")
    expect table_rows(tab) == [
      "Acme 2.9 (7) 3.3 (6)",
      "Sales 1.7 (3) 2.3 (3)",
      "Tech 3.8 (4) 4.3 (3)",
      "Lab Too few Too few",
      "Web Shield 4.3 (3)",
      "Everyone else in Tech 3.8 (4) Nobody",
      "Everyone else in Acme Nobody Nobody",
    ]
    expect tab.texts(css(".heat.lowest b")) == ["1.7", "2.3"]

    tab.click(role(:treeitem, "Tech"))
    expect tab.texts(css(".average")) == ["3.8", "4.3"]
    expect tab.texts(css(".facts span")) == ["4 replies", "Acme: 2.9", "3 replies", "Acme: 3.3"]
    expect tab.attribute(css("li:first-child .fill"), "style") == "width: 70%;"
    expect tab.attribute(css("li:first-child .mark"), "style") == "left: 47.5%;"

    tab.click(role(:treeitem, "Web"))
    expect tab.texts(css(".scores .withheld"))
      == ["Withheld: subtracting it from a wider figure would uncover a small group."]
    expect tab.texts(css(".facts span")) == ["3 replies", "Tech: 4.3"]
    tab.click(role(:treeitem, "Lab"))
    expect tab.count(css("p", text: "Withheld: fewer than 3 people rated this.")) == 2
  })
}

test "nothing from outside a manager's branch reaches their browser" with scenarios, test_tabs {
  play(() => {
    acme = Acme()
    tab = acme.tech_boss.open_tab("/results/{surveyed(acme.admin, spring, acme_ballots)}")
    expect tab.texts(role(:treeitem)) == ["Tech", "Lab", "Web"]
    expect tab.texts(css(".facts span")) == ["4 replies", "3 replies"]
    for name in ["Acme", "Sales"] {
      expect not tab.received_text().contains(name)
        and not tab.received_text().contains(acme.team_ids[name])
    }
  })
}

test "a team in which nobody was asked is in no results, not even its own manager's"
    with scenarios, test_tabs {
  play(() => {
    admin = signed_in("admin")
    acme = add_team(admin, none, "Acme")
    (ann, bo, _) = (hired("ann", acme), hired("bo", acme), hired("cy", acme))
    for (team, name) in [(copy acme, "ann"), (add_team(admin, acme, "Lab"), "bo")] {
      admin.send(Server.teams.set_manager(team, id_of(admin, name), true))
    }

    id = surveyed(admin, one_question, [("ann", [3]), ("bo", [4]), ("cy", [4])])
    expect figures_seen_by("ann", id) == [("Acme", :published(3.7, 3))]
    expect ann.send(Server.results.one(id)).teams[0].everyone_else is none
    tab = ann.open_tab("/results/{id}")
    expect tab.texts(css(".average")) == ["3.7"] and not tab.screen().contains("Everyone else")

    home = bo.open_tab("/")
    expect home.is_visible("Hello, bo") and not home.is_visible("Results for your teams")
    expect bo.send(Server.results.mine()).is_empty()
    expect bo.send(Server.results.one(id)) fails e
      and e.message == "There are no results for you here."
  })
}

test "what people tick is what's averaged" with scenarios, test_tabs {
  play(() => {
    acme = Acme()
    id = opened(acme.admin, spring)
    for (person, first, second) in [
      ("web1", "Strongly disagree", "Strongly agree"),
      ("web2", "Disagree", "Agree"),
      ("web3", "Disagree", "Neutral"),
    ] {
      tab = acme.staff[person].open_tab("/answer/{id}")
      tab.click(test_tabs.in_row("I like my work.", first))
      tab.click(test_tabs.in_row("I feel heard.", second))
      tab.click("Send my ratings")
      tab.click("Send")
    }

    close_now(acme.admin, id)
    expect acme.chief.open_tab("/").texts(css(".heat")) == ["1.7", "4.0"]
  })
}

test "the spreadsheet has the manager's branch, and withholds the same figures"
    with scenarios, test_tabs {
  play(() => {
    acme = Acme()
    tab = acme.tech_boss.open_tab("/results/{surveyed(acme.admin, spring, acme_ballots)}")
    tab.click("Download CSV")
    expect tab.downloads()[0].text().lines()[1..] == [
      "Tech,I like my work.,3.8,4,",
      "Tech,I feel heard.,4.3,3,",
      "Tech / Lab,I like my work.,,,Too few replies",
      "Tech / Lab,I feel heard.,,,Too few replies",
      "Tech / Web,I like my work.,,,Shields a small group",
      "Tech / Web,I feel heard.,4.3,3,",
      "Tech (everyone else),I like my work.,3.8,4,",
      "Tech (everyone else),I feel heard.,,,Nobody",
    ]
  })
}

test "the spreadsheet says that it's UTF-8, so that Excel keeps its accents"
    with scenarios, test_tabs {
  play(() => {
    acme = Acme()
    _ = acme.admin.send(Server.teams.rename(acme.team_ids["Tech"], Edit.of("Tech", "Zürich")))
    tab = acme.tech_boss.open_tab("/results/{surveyed(acme.admin, spring, acme_ballots)}")
    tab.click("Download CSV")
    sheet = copy tab.downloads()[0].body
    expect sheet.starts_with("\u{feff}Team,") and sheet.contains("Zürich / Web,")
  })
}
