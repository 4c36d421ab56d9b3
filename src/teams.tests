import test_tabs { css, role }
import server/scenarios
import ./helpers { add_team, chart_lines, invited, joined, signed_in }
import ./main { play, race }
import ./people

test "a new chart is empty, and only an administrator sees it" with scenarios, test_tabs {
  play(() => {
    expect signed_in("admin").open_tab("/chart").is_visible("Start at the top")
    expect joined("ann").send(Server.teams.list()) fails e and e.kind is :forbidden
  })
}

test "a team takes its people with it when it moves" with scenarios {
  play(() => {
    (admin, (_, ann), (_, bo)) = (signed_in("admin"), invited("ann"), invited("bo"))
    acme = admin.send(Server.teams.add(none, "Acme"))
    web = admin.send(Server.teams.add(acme, "Web"))
    tech = admin.send(Server.teams.add(acme, "Tech"))
    admin.send(Server.teams.place([ann, bo], web))
    admin.send(Server.teams.place([bo], tech))
    expect chart_lines(admin) == ["Acme 2", "-Tech 1", "-Web 1"]

    admin.send(Server.teams.move(web, tech))
    expect chart_lines(admin) == ["Acme 2", "-Tech 2", "--Web 1"]
    admin.send(Server.teams.place([ann], none))
    admin.send(Server.teams.remove(web))
    expect chart_lines(admin) == ["Acme 1", "-Tech 1"]
  })
}

test "a change that would spoil the chart is refused, with the reason" with scenarios {
  play(() => {
    (admin, (_, ann)) = (signed_in("admin"), invited("ann"))
    acme = admin.send(Server.teams.add(none, "Acme"))
    web = admin.send(Server.teams.add(acme, "Web"))
    admin.send(Server.teams.place([ann], web))

    expect admin.send(Server.teams.add(none, "Other")) fails e and e.message.contains("top team")
    expect admin.send(Server.teams.add(acme, "WEB")) fails e and e.message.contains("that name")
    expect admin.send(Server.teams.add("gone", "Lab")) fails e and e.kind is :not_found
    expect admin.send(Server.teams.place([ann], "gone")) fails e and e.kind is :not_found
    for team in [acme, web] {
      expect admin.send(Server.teams.move(team, web)) fails e and e.message.contains("itself")
      expect admin.send(Server.teams.remove(team)) fails e and e.message.contains("out of it first")
    }
  })
}

test "moving or renaming a team can't give two neighbors one name, in any letter case"
    with scenarios {
  play(() => {
    admin = signed_in("admin")
    acme = add_team(admin, none, "Acme")
    (tech, sales) = (add_team(admin, acme, "Tech"), add_team(admin, acme, "Sales"))
    (_, ops) = (add_team(admin, tech, "Ops"), add_team(admin, sales, "OPS"))

    taken = "There's already a team of that name there."
    expect admin.send(Server.teams.move(ops, tech)) fails e and e.message == taken
    expect admin.send(Server.teams.rename(sales, Edit.of("Sales", "tech"))) fails e
      and e.message == taken
    expect admin.send(Server.teams.rename(sales, Edit.of("Sales", "SALES"))) == "SALES"
    expect chart_lines(admin) == ["Acme 0", "-SALES 0", "--OPS 0", "-Tech 0", "--Ops 0"]
  })
}

test "of two teams that are moved under each other at once, one moves" with scenarios {
  play(() => {
    admins = [signed_in("admin"), invited("ann", :admin).0]
    acme = add_team(admins[0], none, "Acme")
    ids = [add_team(admins[0], acme, "A"), add_team(admins[0], acme, "B")]
    replies = race([0, 1].map(i => admins[i].new_call(Server.teams.move(ids[i], ids[1 - i]))))
    expect replies.count(reply => reply.contains("can't go under itself")) == 1
    expect admins[0].send(Server.teams.list()).map(team => team.unit.above.size) == [0, 1, 2]
  })
}

test "someone who is disabled leaves the chart, and can't be put back" with scenarios {
  play(() => {
    (admin, (_, ann)) = (signed_in("admin"), invited("ann"))
    acme = admin.send(Server.teams.add(none, "Acme"))
    (placing, appointing) =
      (Server.teams.place([ann], acme), Server.teams.set_manager(acme, ann, true))
    admin.send(placing)
    admin.send(appointing)
    admin.send(Server.people.set_disabled(ann, true))
    expect chart_lines(admin) == ["Acme 0"]
      and admin.send(Server.teams.list())[0].managers.is_empty()
    for call in [placing, appointing] {
      expect admin.send(call) fails e and e.message.contains("disabled")
    }
  })
}

// ## Through the page

test "an administrator adds, renames, moves and deletes teams" with scenarios, test_tabs {
  play(() => {
    admin = signed_in("admin")
    tab = admin.open_tab("/chart")
    tab.type("Organization's name", "Acme")
    tab.click("Start the chart")
    for name in ["Tech", "Wbe"] {
      tab.type("New team under Acme", name)
      tab.click("Add team")
    }

    tab.click(css("[role=treeitem]", showing: "Wbe"))
    tab.click("Rename")
    tab.type("Name", "Web")
    tab.click("Save")
    tab.click("Move")
    tab.type("Move under", "Tech")
    tab.click("Move team")
    expect tab.is_visible("In Acme › Tech")
      and chart_lines(admin) == ["Acme 0", "-Tech 0", "--Web 0"]

    tab.click("Delete")
    tab.click("Delete team")
    expect tab.count(role(:treeitem)) == 2 and tab.is_visible("The whole organization")
  })
}

test "a team is moved in the tree by the keys" with scenarios, test_tabs {
  play(() => {
    admin = signed_in("admin")
    acme = add_team(admin, none, "Acme")
    for name in ["Tech", "Web"] { _ = add_team(admin, acme, name) }
    tab = admin.open_tab("/chart")
    tab.click(css("[role=treeitem]", showing: "Web"))
    tab.press("alt+shift+arrowright")
    expect chart_lines(admin) == ["Acme 0", "-Tech 0", "--Web 0"]
  })
}

test "an administrator picks a team's members and managers" with scenarios, test_tabs {
  play(() => {
    (admin, (_, ann), _) = (signed_in("admin"), invited("ann"), invited("bo"))
    acme = admin.send(Server.teams.add(none, "Acme"))
    tab = admin.open_tab("/chart?team={admin.send(Server.teams.add(acme, "Web"))}")
    for (field, name) in [("Managers", "ann"), ("Members", "bo")] {
      tab.type(role(:field, field), name)
      tab.click(css("[role=option]", showing: name))
    }

    expect tab.texts(role(:treeitem)) == ["Acme 1 person", "Web 1 person"]
    expect admin.send(Server.teams.list())[1].managers == [ann]
    for field in ["Managers", "Members"] { tab.press_in(role(:field, field), "backspace") }
    expect chart_lines(admin) == ["Acme 0", "-Web 0"]
    expect admin.send(Server.teams.list())[1].managers.is_empty()
  })
}
