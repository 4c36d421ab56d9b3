import calls { Edit, Seen }
import server/access_test { Customer }
import server/request_search
import server/scenarios { Reply, TestClient, anonymous, checkpoint, wait }
import server/two_worlds
import ./helpers {
  Acme, acme_ballots, acme_sheet, close_now, headings, hired, id_of, invitation, invited, joined,
  load, mailed_code, opened, signed_in, spring, surveyed, turnout, with_acme_sheet,
  with_di_in_sales, without_ed_and_gus,
}
import ./main { play }
import ./people
import ./replies
import ./reset
import ./results
import ./roles { Role }
import ./survey { Plan }
import ./surveys
import ./tally { Rating }
import ./teams

// This fails if an employee can see or change what's another's, or use what's only for
// administrators. It finds each export by itself.
test "each route keeps users apart" with scenarios {
  set_time_limit(5m)
  access_test.run(play_with_top_team, set_up_users, [:shared("/_calls/reset/*")])
}

test "no sequence of requests breaks a rule or panics" (seed: request_search.Seed) with scenarios {
  set_time_limit(5m)
  request_search.run(play_with_top_team, seed, set_up_search)
}

fn play_with_top_team(scene: fn()) {
  play(() => {
    admin = signed_in("admin")
    top = admin.send(Server.teams.add(none, "Acme"))
    admin.send(Server.teams.place([id_of(admin, "admin")], top))
    scene()
  })
}

// This is called for each of two users, on one server. If the test can't make an export work, it
// prints a line to add here, and a release waits for that.
fn set_up_users(name: Str) -> Customer {
  (user, signed_out, admin) = (joined(name), joined("old-{name}"), signed_in("admin"))
  expect signed_out.post("/_calls/sign_out", "").status() == 204
  (leaver, leaver_id) = invited("left-{name}", :admin)
  top = admin.send(Server.teams.list())[0].unit.id
  team = leaver.send(Server.teams.add(top, "Team {name}"))
  admin.send(Server.teams.set_manager(team, id_of(admin, name), true))
  for _ in 0..2 {
    answered = ask_alone(admin, name, team)
    user.send(Server.replies.send(answered, [4, 2]))
    close_now(admin, answered)
  }

  _ = ask_alone(admin, name, team)
  Customer {
    people: [user],
    staff: [copy admin],  // They may see every user's data.
    staff_only: ["/_calls/loading/*", "/_calls/people/*", "/_calls/surveys/*", "/_calls/teams/*"],
    refused: [(signed_out, "/_calls/account/my_name")],
    leavers: [(leaver, admin.new_call(Server.people.set_disabled(leaver_id, true)))],
  }
}

// Only `people` send a search's requests, so here the administrator is one. They make each change
// that `set_up_users` doesn't, and leave a draft and an invitation for the search to work on.
fn set_up_search(name: Str) -> Customer {
  var customer = set_up_users(name)
  admin = signed_in("admin")
  _ = admin.send(Server.surveys.add(spring))
  draft = admin.send(Server.surveys.add(spring))
  _ = admin.send(Server.surveys.change(draft, Edit.of(spring, Plan { ..spring, minimum: 4 })))
  admin.send(Server.surveys.remove(Seen.of(admin.send(Server.surveys.one(draft)))))

  spare = id_of(admin, "old-{name}")
  for role in [Role.admin, :employee] { admin.send(Server.people.set_role(spare, role)) }
  for is_disabled in [true, false] { admin.send(Server.people.set_disabled(spare, is_disabled)) }

  top = admin.send(Server.teams.list())[0].unit.id
  asking = customer.people[0].send(Server.replies.mine())[0].id
  admin.send(Server.teams.remove(admin.send(Server.teams.add(top, "Empty {name}"))))
  admin.send(Server.teams.place([spare], top))
  admin.send(Server.surveys.ask_newcomers(asking))
  admin.send(Server.surveys.set_deadline(asking, Clock.now() + 50h))

  since = checkpoint()
  admin.send(invitation("late-{name}", "late-{name}@example.com"))
  reach_withdraw_route(admin, invitee: "gone-{name}")
  reach_apply_route(admin)

  // The search reads no mail, so this shows it a code without using the code up.
  expect anonymous()
      .send(Server.reset.set_password(mailed_code("late-{name}", since), "short")) fails e
    and e.kind is :invalid

  customer.people.insert(0, admin)
  customer
}

// Opens a survey that no other employee is asked, and returns its id.
fn ask_alone(admin: TestClient, name: Str, team: Str) -> Text {
  admin.send(Server.teams.place([id_of(admin, name)], team))
  id = opened(admin, Plan { ..spring, title: "For {name}" }, Clock.now() + 100h)
  admin.send(Server.teams.place([id_of(admin, name)], none))
  id
}

// ## Reaching every route
// These tests can't make up an invitee's id or a sheet's fingerprint. If `stet test` lists either
// route as not tested, a leak there would go unnoticed, so the scene calls one of these to show
// how.

fn reach_withdraw_route(admin: TestClient, invitee: Str = "cy") {
  admin.send(invitation(invitee, "{invitee}@example.com"))
  admin.send(Server.people.withdraw(id_of(admin, invitee)))
}

// Loads a sheet of the organization as it is, with a newcomer in each team that would otherwise go.
fn reach_apply_route(admin: TestClient) {
  var file = Text(headings), paths = Map<Text?, Text>()
  listed = admin.send(Server.teams.list())
  for team in listed {
    above = paths.get(team.unit.above.last()).map(path => "{path} / ") else ""
    paths[team.unit.id] = "{above}{team.unit.name}"
    if team.headcount == 0 {
      file.add("New,{team.unit.id}@example.com,{paths[team.unit.id]},\n")
    }
  }

  for person in admin.send(Server.people.list()).filter(it => not it.is_disabled) {
    managed = listed.filter(it => it.managers.has(person.id)).map(it => copy paths[it.unit.id])
    file.add("{person.name},{person.email},{paths.get(person.team) else ""},{managed.join(";")}\n")
  }

  _ = load(admin, file)
}

// ## Secrets
// Each of these plays a scene twice, changing only a secret, and fails if any route then sends an
// outsider something different.

test "an administrator who manages everyone can't tell who replied, or what they said"
    with scenarios {
  set_time_limit(5m)
  two_worlds.run(play, worlds => {
    admin = signed_in("admin")
    team = admin.send(Server.teams.add(none, "Acme"))
    (ann, bo) = (hired("ann", team), hired("bo", team))
    admin.send(Server.teams.set_manager(team, id_of(admin, "admin"), true))
    (staying_open, closing) = (opened(admin, spring), opened(admin, spring))
    _ = worlds.secretly_either(
      owner: ann,
      outsiders: [copy admin],
      () => {
        _ = post_rating(ann, staying_open, 1)
        post_rating(ann, closing, 1)
      },
      () => {
        _ = post_rating(bo, staying_open, 5)
        post_rating(bo, closing, 5)
      },
    )
    close_now(admin, closing)

    // Dropping someone who hadn't replied, and not someone who had, would show in the turnout.
    for name in ["ann", "bo"] {
      expect admin.send(Server.people.withdraw(id_of(admin, name))) fails e and e.kind is :invalid
    }

    admin.send(Server.people.set_disabled(id_of(admin, "bo"), true))
    reach_withdraw_route(admin)
    reach_apply_route(admin)
  })
}

test "loading a sheet doesn't show who replied" with scenarios {
  set_time_limit(5m)
  two_worlds.run(play, worlds => {
    admin = with_acme_sheet(still_invited: ["gus"])
    (id, di, ed) = (opened(admin, spring), signed_in("di"), signed_in("ed"))
    _ = worlds.secretly_either(
      owner: di,
      outsiders: [copy admin],
      () => post_rating(di, id, 1),
      () => post_rating(ed, id, 5),
    )

    // Ed leaves, and then comes back as the teams are rearranged.
    for file in [without_ed_and_gus(), with_di_in_sales()] { _ = load(admin, file) }

    reach_withdraw_route(admin, invitee: "gus")
  })
}

test "holding someone back doesn't show who replied" with scenarios {
  set_time_limit(5m)
  two_worlds.run(play, worlds => {
    admin = with_acme_sheet(still_invited: ["gus"])
    (id, di, ed) = (opened(admin, spring), signed_in("di"), signed_in("ed"))
    _ = worlds.secretly_either(
      owner: ed,
      outsiders: [copy admin],
      () => post_rating(di, id, 1),
      () => post_rating(ed, id, 5),
    )

    _ = load(admin, acme_sheet.replace("di@", "diana@"))
    admin.send(Server.surveys.ask_newcomers(id))
    expect turnout(admin, id).held_back == 1
    reach_withdraw_route(admin, invitee: "gus")
  })
}

// Watching an average move would give away each reply as it came.
test "nobody can tell how an open survey is going, even once it has enough replies" with scenarios {
  set_time_limit(5m)
  two_worlds.run(play, worlds => {
    acme = Acme()
    id = opened(acme.admin, spring)
    _ = worlds.secretly_either(
      owner: acme.staff["web3"],
      outsiders: [copy acme.admin, copy acme.chief, copy acme.tech_boss, copy acme.staff["sales1"]],
      () => post_ratings(acme, id, [("web1", 1), ("web2", 1), ("web3", 1)]),
      () => post_ratings(acme, id, [("web1", 5), ("web2", 5), ("lab1", 5)]),
    )

    reach_apply_route(acme.admin)
    reach_withdraw_route(acme.admin)
  })
}

test "no manager can tell whether a low rating came from a small team or from its shield"
    with scenarios {
  set_time_limit(5m)
  two_worlds.run(play, worlds => {
    acme = Acme()
    acme.set_manager("Web", "web3", true)
    (web1, lab1, lab2) =
      (acme.staff["web1"], acme.staff["lab1"], hired("lab2", acme.team_ids["Lab"]))
    id = opened(acme.admin, spring)
    for name in ["web2", "web3", "sales1", "sales2", "sales3"] {
      _ = post_rating(acme.staff[name], id, 4)
    }

    _ = worlds.secretly_either(
      owner: lab1,
      outsiders: [copy acme.chief, copy acme.tech_boss, copy acme.staff["web3"]],
      () => {
        _ = post_rating(web1, id, 5)
        post_rating(lab1, id, 1)
      },
      () => {
        _ = post_rating(web1, id, 1)
        post_rating(lab2, id, 5)
      },
    )
    close_now(acme.admin, id)
  })
}

test "no manager can tell whether a low rating came from above a shield or from its everyone else"
    with scenarios {
  set_time_limit(5m)
  two_worlds.run(play, worlds => {
    var acme = Acme()
    for (name, team) in [("top", "Acme"), ("tech1", "Tech"), ("tech2", "Tech"), ("lab2", "Lab")] {
      acme.staff[name] = hired(name, acme.team_ids[team])
    }

    acme.admin = signed_in("admin")
    id = opened(acme.admin, spring)
    for name in ["web1", "web2", "web3", "tech1", "tech2"] {
      _ = post_rating(acme.staff[name], id, 4)
    }

    _ = worlds.secretly_either(
      owner: acme.staff["lab1"],
      outsiders: [copy acme.chief, copy acme.tech_boss],
      () => post_ratings(acme, id, [("top", 1), ("lab1", 5)]),
      () => post_ratings(acme, id, [("top", 5), ("lab2", 1)]),
    )
    close_now(acme.admin, id)
  })
}

test "a manager can't tell how another branch rated, or whether it replied" with scenarios {
  set_time_limit(5m)
  two_worlds.run(play, worlds => {
    acme = Acme()
    id = opened(acme.admin, spring)
    for name in ["web1", "web2", "web3"] { _ = post_rating(acme.staff[name], id, 4) }
    _ = worlds.secretly(owner: acme.staff["sales1"], outsiders: [copy acme.tech_boss], () => {
      for name in ["sales2", "sales3"] { _ = post_rating(acme.staff[name], id, 1) }
      post_rating(acme.staff["sales1"], id, 2)
    })

    close_now(acme.admin, id)
  })
}

test "the comparison with last time shows no other branch, and no figure that was withheld"
    with scenarios {
  set_time_limit(5m)
  two_worlds.run(play, worlds => {
    acme = Acme()
    earlier = opened(acme.admin, spring)
    for name in ["web2", "web3", "sales2", "sales3"] {
      _ = post_rating(acme.staff[name], earlier, 4)
    }

    _ = worlds.secretly_either(
      owner: acme.chief,
      outsiders: [copy acme.tech_boss],
      () => post_ratings(acme, earlier, [("sales1", 1), ("web1", 5), ("lab1", 1)]),
      () => post_ratings(acme, earlier, [("sales1", 5), ("web1", 1), ("lab1", 5)]),
    )
    close_now(acme.admin, earlier)
    expect compared_for(acme.tech_boss, surveyed(acme.admin, spring, acme_ballots))
      == ["Tech", "Lab", "Web"]
  })
}

test "a manager who takes over a team can't tell how it rated in a survey that opened before"
    with scenarios {
  set_time_limit(5m)
  moves_while_open = each(false, true)
  two_worlds.run(play, worlds => {
    acme = Acme()
    earlier = opened(acme.admin, spring)
    moving = Server.teams.move(acme.team_ids["Sales"], acme.team_ids["Tech"])
    if moves_while_open { acme.admin.send(moving) }
    _ = worlds.secretly_either(
      owner: acme.chief,
      outsiders: [copy acme.tech_boss],
      () => post_ratings(acme, earlier, [("sales1", 1), ("sales2", 1), ("sales3", 2)]),
      () => post_ratings(acme, earlier, [("sales1", 5), ("sales2", 5), ("sales3", 4)]),
    )
    close_now(acme.admin, earlier)
    if not moves_while_open { acme.admin.send(moving) }

    later = surveyed(acme.admin, spring, acme_ballots)
    expect acme.tech_boss.send(Server.results.one(later)).teams.any(team => team.name == "Sales")
    expect compared_for(acme.tech_boss, later) == ["Tech", "Lab", "Web"]
  })
}

test "a former manager can't tell how their old branch rated, even after being enabled again"
    with scenarios {
  set_time_limit(5m)
  two_worlds.run(play, worlds => {
    acme = Acme()
    (_, returner_id) = invited("returner")
    acme.set_manager("Tech", "returner", true)
    (earlier, later) = (opened(acme.admin, spring), opened(acme.admin, spring))
    for is_disabled in [true, false] {
      acme.admin.send(Server.people.set_disabled(returner_id, is_disabled))
    }

    _ = worlds.secretly_either(
      owner: acme.chief,
      outsiders: [copy acme.tech_boss, signed_in("returner")],
      () => post_webs_ratings(acme, [earlier, later], 1),
      () => post_webs_ratings(acme, [earlier, later], 5),
    )
    for id in [earlier, later] {
      close_now(acme.admin, id)
      wait(1s)
    }

    acme.set_manager("Tech", "boss", false)
    expect compared_for(acme.chief, later).has("Tech")
    expect compared_for(acme.tech_boss, later).is_empty()
  })
}

test "only an administrator can tell what someone's email address is" with scenarios {
  set_time_limit(5m)
  two_worlds.run(play, worlds => {
    (admin, (bo, _)) = (signed_in("admin"), invited("bo"))
    _ = admin.send(Server.teams.add(none, "Acme"))
    reach_apply_route(admin)
    _ = worlds.secretly_either(
      owner: admin,
      outsiders: [bo, anonymous()],
      () => admin.post_call(invitation("Ann", "ann@example.com")),
      () => admin.post_call(invitation("Ann", "amy@example.com")),
    )
  })
}

// Gives both questions this rating, and returns the whole reply, as `secretly` needs.
fn post_rating(person: TestClient, id: Str, rating: Rating) -> Reply {
  reply = person.post_call(Server.replies.send(id, [rating, rating]))
  expect reply.status() == 200
  reply
}

// Returns the last reply.
fn post_ratings(acme: Acme, id: Str, ratings: [(Str, Rating)]) -> Reply {
  copy ratings.map(((name, rating)) => post_rating(acme.staff[name], id, rating))[ratings.size - 1]
}

fn post_webs_ratings(acme: Acme, ids: [Text], rating: Rating) -> Reply {
  ratings: [(Str, Rating)] = [("web1", rating), ("web2", rating), ("web3", rating)]
  copy ids.map(id => post_ratings(acme, id, ratings))[0]
}

// The teams whose earlier figures are sent with this survey's.
fn compared_for(manager: TestClient, id: Str) -> List<Text> {
  earlier = manager.send(Server.results.previous(id)) else return []
  earlier.teams.map(team => copy team.name)
}
