// Previewing and applying a sheet, through the server and the page.
import test_tabs { css, role }
import server/scenarios { TestClient, checkpoint, kill, start, wait }
import ./account
import ./helpers {
  Ballot, acme_sheet, applying, chart_lines, choose_file, choose_password, figures_seen_by,
  headings, id_of, invitation, invited, load, mailed_code, on_acme_sheet, one_question, opened,
  previewed_by, signed_in, surveyed, turnout, with_acme_sheet, with_di_in_sales, with_sheet,
  without_ed_and_gus,
}
import ./main { play, race }
import ./replies
import ./report { Figure }
import ./results
import ./surveys { Turnout }
import ./tally { Rating }

// This follows `acme_sheet`, with Gus still invited and Di disabled.
const every_kind_of_change = """
  Name,Email,Team,Manages
  Ann Lee,ann@example.com,Acme,Acme
  Bo,bo@example.com,,
  Cy,cy@example.com,Acme / Sales / Web,Acme / Sales / Web
  Di,di@example.com,Acme / Tech / Lab,Acme / Tech
  "Fox, Flo",flo@example.com,Acme / Sales,Acme / Sales
  Hal,hal@example.com,Acme / Sales / Web,
  """

test "a first sheet sets up everything, and saving it another way changes nothing" with scenarios {
  play(() => {
    (admin, since) = (signed_in("admin"), checkpoint())
    (lines, _) = previewed_by(admin, acme_sheet)
    wait(1m)
    expect chart_lines(admin).is_empty() and since.outgoing_calls("MAIL").is_empty()

    expect load(admin, acme_sheet) == lines
    wait(1m)
    for name in on_acme_sheet {
      expect since.outgoing_calls("MAIL {name}@example.com").size == 1
    }

    expect chart_lines(admin) == ["Acme 7", "-Sales 2", "--UI/UX 1", "-Tech 4", "--Web 3"]

    resaved = [
      "\u{feff}EMAIL,manages,Team,Name,Start date",
      "ann@example.com,Acme,Acme,Ann,2020-01-06",
      "BO@example.com,Acme / Tech,Acme / Tech,Bo,",
      ",,,,",
      "cy@example.com,Acme / Tech / Web,Acme / Tech / Web,Cy,",
      "di@example.com,,Acme / Tech / Web,Di,",
      "ed@example.com,,acme / tech / web,Ed,",
      `flo@example.com,Acme / Sales; Acme / Sales / UI/UX,Acme / Sales,"Fox, Flo",`,
      "gus@example.com,,Acme / Sales / UI/UX,Gus,",
    ]
    expect load(admin, resaved.join("\r\n")).is_empty()
    wait(1m)
    expect since.outgoing_calls("MAIL").size == 7
  })
}

// Only Web's three people reply.
const webs_ballots: List<Ballot> = [("cy", [2]), ("di", [3]), ("ed", [5])]
const webs_figure = Figure.published(3.3, 3)

test "a team that moves keeps its past results, and leaves its old managers'" with scenarios {
  play(() => {
    admin = with_acme_sheet()
    id = surveyed(admin, one_question, webs_ballots)
    moved = acme_sheet.replace("Tech / Web", "Sales / Web").replace("tech / web", "Sales / Web")
    expect load(admin, moved) == ["drag Acme / Tech / Web to Acme / Sales / Web"]
    expect figures_seen_by("cy", id) == [("Web", webs_figure)]
    expect figures_seen_by("bo", id) == [("Tech", webs_figure)]
    expect figures_seen_by("flo", id) == [("Sales", :too_few), ("UI/UX", :too_few)]

    // The page compares teams by their ids.
    (cy, next) = (signed_in("cy"), surveyed(admin, one_question, webs_ballots))
    earlier = cy.send(Server.results.previous(next))?.teams else []
    expect earlier.map(it => (copy it.id, it.figures[0]))
      == [(copy cy.send(Server.results.one(next)).teams[0].id, webs_figure)]
  })
}

test "a renamed team starts afresh" with scenarios {
  play(() => {
    admin = with_acme_sheet()
    id = surveyed(admin, one_question, webs_ballots)
    expect load(admin, acme_sheet.replace("Web", "Online").replace("web", "Online")) == [
      "Cy stops managing Acme / Tech / Web", "delete Acme / Tech / Web",
      "move Cy to Acme / Tech / Online", "move Di to Acme / Tech / Online",
      "move Ed to Acme / Tech / Online", "add Acme / Tech / Online",
      "Cy manages Acme / Tech / Online",
    ]
    expect figures_seen_by("cy", id) fails e and e.kind is :not_found
    expect figures_seen_by("bo", id) == [("Tech", webs_figure), ("Web", webs_figure)]
  })
}

test "an open survey loses only a withdrawn invitation, and asks nobody new" with scenarios {
  play(() => {
    admin = with_acme_sheet(still_invited: ["gus"])
    (id, ed) = (opened(admin, one_question), signed_in("ed"))
    before_reply = admin.send(Server.loading.preview(without_ed_and_gus()))
    ed.send(Server.replies.send(id, [4]))
    expect turnout(admin, id) is Turnout { replied: 1, asked: 7, .. }
    expect admin.send(Server.loading.preview(without_ed_and_gus())) == before_reply

    wait(1m)
    since = checkpoint()
    expect load(admin, without_ed_and_gus()) == [
      "disable Ed",
      "withdraw Gus",
      "Fox, Flo stops managing Acme / Sales / UI/UX",
      "delete Acme / Sales / UI/UX",
      "invite Hal to Acme / Tech / Web",
    ]
    wait(1m)
    expect since.outgoing_calls("MAIL").size == 1 and mailed_code("hal", since) != ""
    expect ed.send(Server.replies.mine()) fails e and e.kind is :signed_out
    expect turnout(admin, id) is Turnout { replied: 1, asked: 6, .. }
    admin.send(Server.surveys.ask_newcomers(id))
    expect turnout(admin, id) is Turnout { replied: 1, asked: 7, .. }

    lines = load(admin, acme_sheet)
    expect lines.has("enable Ed") and lines.has("move Ed to Acme / Tech / Web")
    expect signed_in("ed").send(Server.replies.send(id, [1])) fails e
      and e.message == "You've already replied to this survey."
  })
}

fn team_id(admin: TestClient, name: Str) -> Text {
  found = admin.send(Server.teams.list()).first_where(team => team.unit.name == name)
  found?.unit.id else panic("it's on the chart")
}

fn faulty_rows(admin: TestClient, file: Str) -> List<Int> {
  :faulty(faults) = admin.send(Server.loading.preview(file)) else return []
  faults.map(fault => fault.row)
}

test "an unlisted administrator only leaves the chart, and a manager can't load a sheet"
    with scenarios {
  play(() => {
    admin = with_acme_sheet()
    ((ivy, ivy_id), sales) = (invited("ivy", :admin), team_id(admin, "Sales"))
    admin.send(Server.teams.place([ivy_id], sales))
    admin.send(Server.teams.set_manager(sales, ivy_id, true))
    expect load(admin, acme_sheet) == ["ivy stops managing Acme / Sales", "move ivy to no team"]
    for session in [ivy, signed_in("ivy")] { expect session.send(Server.account.is_admin()) }

    // A sheet that was sound when it was previewed is checked again as it's applied.
    with_ivy = "{acme_sheet}Ivy,ivy@example.com,Acme,"
    (_, fingerprint) = previewed_by(admin, with_ivy)
    ann = signed_in("ann")
    expect ann.send(Server.loading.preview(with_ivy)) fails e and e.kind is :forbidden
    expect ann.send(Server.loading.apply(with_ivy, fingerprint)) fails e and e.kind is :forbidden
    admin.send(Server.people.set_disabled(ivy_id, true))
    expect faulty_rows(admin, with_ivy) == [9]
    expect admin.send(Server.loading.apply(with_ivy, fingerprint)) fails e and e.kind is :invalid
  })
}

fn faulty_sheet() -> Text {
  more = [
    "Nan,ANN@example.com,Acme,", "", "Hal,hal@example.com,Globex / Ops,",
    "Ivy,ivy@example.com,Acme,Acme / Tehc", "{"J".repeat(101)},jo@example.com,Acme,",
  ]
  acme_sheet + more.join("\n")
}

test "a faulty sheet is refused whole" with scenarios {
  play(() => {
    admin = with_acme_sheet()
    (since, before) = (checkpoint(), admin.send(Server.people.list()))
    expect faulty_rows(admin, faulty_sheet()) == [9, 11, 12, 13]
    expect admin.send(Server.loading.preview(headings))
      == :bad_file("The sheet places nobody in a team.")

    (_, fingerprint) = previewed_by(admin, acme_sheet)
    for file in [faulty_sheet(), Text(headings)] {
      expect admin.send(Server.loading.apply(file, fingerprint)) fails e and e.kind is :invalid
    }

    wait(1m)
    expect admin.send(Server.people.list()) == before and since.outgoing_calls("MAIL").is_empty()
    expect previewed_by(admin, acme_sheet).0.is_empty()
  })
}

test "a preview that's out of date can't be applied" with scenarios {
  play(() => {
    admin = with_acme_sheet()
    (lines, fingerprint) = previewed_by(admin, with_di_in_sales())
    expect lines == ["move Di to Acme / Sales"]

    // A change that leaves the preview as it was doesn't count.
    (ivy, _) = invited("ivy", :admin)
    expect previewed_by(admin, with_di_in_sales()).1 == fingerprint

    ivy.send(Server.teams.place([id_of(ivy, "ed")], team_id(ivy, "Sales")))
    before = admin.send(Server.people.list())
    expect admin.send(Server.loading.apply(with_di_in_sales(), fingerprint)) fails e
      and e.code == "preview_outdated"
    expect admin.send(Server.people.list()) == before
    expect load(admin, with_di_in_sales())
      == ["move Di to Acme / Sales", "move Ed to Acme / Tech / Web"]
  })
}

test "an invitation is withdrawn even if it's disabled, but never an administrator's"
    with scenarios {
  play(() => {
    (admin, since) = (with_acme_sheet(still_invited: ["gus"]), checkpoint())
    admin.send(invitation("Ivy", "ivy@example.com", is_admin: true))
    code = mailed_code("ivy", since)
    admin.send(Server.people.set_disabled(id_of(admin, "gus"), true))
    expect load(admin, without_ed_and_gus()).has("withdraw Gus")
    choose_password(code)
    expect signed_in("ivy").send(Server.account.is_admin())
  })
}

test "a server that can't send mail applies only a sheet that invites nobody" with scenarios {
  settings: [Str] = [
    "ADMIN_EMAIL=admin@example.com", "ADMIN_PASSWORD=a-password", "MAIL_FROM=app@example.com",
  ]
  scenarios.run(main.main, settings: settings, () => {
    admin = signed_in("admin")
    expect load(admin, acme_sheet) fails e and e.message == "This site can't send email yet."
    expect chart_lines(admin).is_empty()
    expect load(admin, "{headings}Ada,admin@example.com,Acme,").has("rename Admin to Ada")
  })
}

// ## Blank levels and hard spaces

test "a path that ends in blank levels, or has hard spaces, makes no stray team" with scenarios {
  play(() => {
    raters: [(Str, Str, Rating?)] = [
      ("cy", "Acme / Tech / ", 1),
      ("di", "Acme / Tech /", 1),
      ("ed", "Acme / Tech /  / ", 1),
      ("flo", "Acme / Tech / Web", 5),
      ("gus", "Acme / Tech / Web", 5),
      ("hal", "Acme\u{a0}/\u{a0}Tech\u{a0}/\u{a0}Web", 5),
    ]
    file = "{headings}Bo,bo@example.com,Acme / ,Acme / Tech / \n"
      + raters.map(((name, path, _)) => "{name},{name}@example.com,{path},\n").join("")
    admin = with_sheet(file, ["bo", "cy", "di", "ed", "flo", "gus", "hal"])
    expect chart_lines(admin) == ["Acme 7", "-Tech 6", "--Web 3"]

    ballots: List<Ballot> = raters.map(((name, _, rating)) => (Text(name), [rating]))
    id = surveyed(admin, one_question, ballots)
    expect figures_seen_by("bo", id) == [("Tech", :published(3.0, 6)), ("Web", :published(5.0, 3))]
    expect signed_in("bo").send(Server.results.one(id)).teams[0].everyone_else
      == some([:figure(:published(1.0, 3))])
    expect load(admin, file).is_empty()
  })
}

test "a path of blank levels is blank, but one before a named level is a fault" with scenarios {
  play(() => {
    admin = signed_in("admin")
    file = "{headings}Ann,ann@example.com, /  / ,\nBo,bo@example.com,Acme / UI/UX,\n"
    expect previewed_by(admin, file).0
      == ["invite Ann to no team", "invite Bo to Acme / UI/UX", "add Acme", "add Acme / UI/UX"]
    expect faulty_rows(admin, "{file}Cy,cy@example.com,Acme /  / Web,") == [4]
  })
}

// ## Other columns

test "another column's heading makes no difference to the preview" with scenarios {
  others: [Str] = [
    "Start\ndate",
    "Contract (full, part, temp, intern, agency, other)",
    "Contract (full|part|temp|intern|agency|other)",
    "Site (a;b;c;d;e;f;g)",
  ]
  separator = each(",", ";", "\t")
  play(() => {
    admin = signed_in("admin")
    (top, ann) =
      (headings.trim().replace(",", separator), "Ann,ann@example.com,Acme,".replace(",", separator))
    plain = admin.send(Server.loading.preview("{top}\n{ann}\n"))
    expect plain is :sound(_, _)
    for other in others {
      cell = if other.contains(separator) or other.has('\n') { "\"{other}\"" } else { other }
      for file in [
        "{top}{separator}{cell}\n{ann}{separator}x\n",
        "{cell}{separator}{top}\nx{separator}{ann}\n",
      ] {
        expect admin.send(Server.loading.preview(file)) == plain
      }
    }

    expect admin.send(Server.loading.preview("Name;Team;Manages;\"Start\ndate\"\nAnn;Acme;;2020\n"))
      == :bad_file("The sheet lacks the heading Email.")
  })
}

// ## At the same time

test "of two administrators who apply a sheet at once, one does" with scenarios {
  play(() => {
    admins = [signed_in("admin"), invited("ivy", :admin).0]
    since = checkpoint()
    statuses = race(admins.map(admin => applying(admin, acme_sheet))).map(reply => reply.status())
    expect statuses.sorted() == [200, 400]
    wait(1m)
    expect since.outgoing_calls("MAIL").size == 7 and chart_lines(admins[0]).size == 5
  })
}

test "a leaver who is made an administrator as a sheet is applied isn't disabled as one"
    with scenarios {
  play(() => {
    (admin, (ivy, _)) = (with_acme_sheet(), invited("ivy", :admin))
    promoting = ivy.new_call(Server.people.set_role(id_of(ivy, "ed"), :admin))
    (applied, ed_id) =
      (race([applying(admin, without_ed_and_gus()), promoting])[0], id_of(admin, "ed"))
    ed = admin.send(Server.people.list()).first_where(it => it.id == ed_id)
    expect ed?.is_disabled == (applied.status() == 200)
  })
}

test "a leaver's reply is counted just if it was accepted before the sheet" with scenarios {
  play(() => {
    admin = with_acme_sheet()
    id = opened(admin, one_question)
    replying = signed_in("ed").new_call(Server.replies.send(id, [4]))
    sent = race([applying(admin, without_ed_and_gus()), replying])
    expect sent[0].status() == 200
    counts = turnout(admin, id)
    expect counts.asked == 7 and counts.replied == if sent[1].status() == 200 { 1 } else { 0 }
  })
}

test "a crash leaves all of a sheet's changes or none" with scenarios {
  play(() => {
    admin = with_acme_sheet(still_invited: ["gus"])
    (lines, call) =
      (previewed_by(admin, every_kind_of_change).0, applying(admin, every_kind_of_change))
    reply = simulate(() => call.send())
    kill()
    start([])
    left = previewed_by(admin, every_kind_of_change).0
    expect left.is_empty() or (left == lines and reply.end is not :status(200))
  })
}

// ## Through the page

test "the first steps lead to a sheet, which is previewed and applied" with scenarios, test_tabs {
  play(() => {
    tab = signed_in("admin").open_tab("/")
    tab.click("load an HR sheet")
    choose_file(tab, acme_sheet)
    expect tab.texts(css(".stats dt")) == ["People invited", "Teams added", "Managers appointed"]
    expect tab.texts(css(".stats dd")) == ["7", "5", "5"]
    tab.click("Apply 17 changes")
    expect tab.texts(role(:treeitem))
      == ["Acme 7 people", "Sales 2 people", "UI/UX 1 person", "Tech 4 people", "Web 3 people"]

    tab.click("Load an HR sheet")
    choose_file(tab, acme_sheet)
    expect tab.is_visible("There are no changes. The app already matches this sheet.")
    expect tab.count(css("button.primary")) == 0
  })
}

test "a preview counts and names each kind of change, with losses of access first"
    with scenarios, test_tabs {
  play(() => {
    admin = with_acme_sheet(still_invited: ["gus"])
    admin.send(Server.people.set_disabled(id_of(admin, "di"), true))
    tab = admin.open_tab("/chart/sheet")
    choose_file(tab, every_kind_of_change)
    expect tab.texts(css(".stats div")) == [
      "People disabled 1", "Invitations withdrawn 1", "Managers removed 2", "Teams deleted 1",
      "Teams moved 1", "People left in no team 1", "People moved 1", "People renamed 1",
      "People enabled 1", "People invited 1", "Teams added 1", "Managers appointed 1",
    ]
    expect tab.texts(css("tbody tr")) == [
      "Disabled Ed ed@example.com Was in Acme / Tech / Web",
      "Invitation withdrawn Gus gus@example.com Was in Acme / Sales / UI/UX",
      "Manager removed Bo bo@example.com No longer manages Acme / Tech",
      "Manager removed Fox, Flo flo@example.com No longer manages Acme / Sales / UI/UX",
      "Team deleted Acme / Sales / UI/UX",
      "Team moved Acme / Tech / Web Becomes Acme / Sales / Web",
      "Left in no team Bo bo@example.com Was in Acme / Tech",
      "Moved Di di@example.com From no team to Acme / Tech / Lab",
      "Renamed Ann Lee ann@example.com Was Ann",
      "Enabled Di di@example.com",
      "Invited Hal hal@example.com Joins Acme / Sales / Web",
      "Team added Acme / Tech / Lab",
      "Manager appointed Di di@example.com Manages Acme / Tech",
    ]
  })
}

test "a preview of thousands comes in pages, and can be searched" with scenarios, test_tabs {
  play(() => {
    tab = with_acme_sheet().open_tab("/chart/sheet")
    choose_file(
      tab,
      without_ed_and_gus() + List.filled_by(2_000, n => "\nP,p{n}@example.com,,").join(""),
    )
    expect tab.texts(css(".stats dd")) == ["2", "1", "1", "2,001"]
    expect tab.count(css("tbody tr")) == 25 and tab.texts(css(".subject b"))[..2] == ["Ed", "Gus"]
    tab.type("Search", "p1999@")
    expect tab.texts(css(".subject small")) == ["p1999@example.com"]
  })
}

test "a refusal lists the faulty rows, or says what's wrong with the file"
    with scenarios, test_tabs {
  play(() => {
    tab = with_acme_sheet().open_tab("/chart/sheet")
    choose_file(tab, faulty_sheet())
    expect tab.texts(css("tbody tr")) == [
      "9 Email: ANN@example.com is already on row 2.",
      "11 Team: “Globex / Ops” doesn't start at the top team, Acme.",
      "12 Manages: “Acme / Tehc” is on nobody's Team path.",
      "13 Name: enter one of up to 100 characters.",
    ]
    expect tab.count(css("button.primary")) == 0

    choose_file(tab, headings)
    expect tab.is_visible("The sheet places nobody in a team.")
    choose_file(tab, concat([acme_sheet, "Zo", [u8(0xeb)], ",zoe@example.com,Acme,"]))
    expect tab.is_visible("The file can't be read. Save it as CSV in UTF-8.")
    expect signed_in("ann").open_tab("/chart/sheet").count(css(".drop-zone")) == 0
  })
}

test "a preview that has gone out of date is replaced when it's applied" with scenarios, test_tabs {
  play(() => {
    (admin, (ivy, _)) = (with_acme_sheet(), invited("ivy", :admin))
    tab = admin.open_tab("/chart/sheet")
    choose_file(tab, with_di_in_sales())
    ivy.send(Server.teams.place([id_of(ivy, "ed")], team_id(ivy, "Sales")))
    wait(5s)
    tab.click("Apply 1 change")
    expect tab.texts(css(".alert"))[0].starts_with("Nothing was applied")
    expect tab.texts(css(".subject b")) == ["Di", "Ed"]

    wait(1s)
    tab.click("Apply 2 changes")
    expect tab.is_visible("Applied hr.csv.")
      and previewed_by(admin, with_di_in_sales()).0.is_empty()
  })
}
