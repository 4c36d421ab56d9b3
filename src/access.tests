import server/access_test { Customer }
import server/scenarios { TestClient, anonymous }
import server/two_worlds
import ./account { joined, signed_in }
import ./main { play }
import ./people { id_of, invitation, invited }
import ./survey { Plan }
import ./surveys { opened, spring }
import ./teams

// This fails if an employee can see or change what's another's, or use what's only for
// administrators. It finds each export by itself.
test "each route keeps users apart" with scenarios {
  set_time_limit(5m)
  access_test.run(play_with_top_team, set_up_users, [:shared("/_calls/reset/*")])
}

// This plays a scene twice, changing only a secret, and fails if any route then sends an outsider
// something different.
test "only an administrator can tell what someone's email address is" with scenarios {
  set_time_limit(5m)
  two_worlds.run(play, worlds => {
    (admin, (bo, _)) = (signed_in("admin"), invited("bo"))
    _ = worlds.secretly_either(
      owner: admin,
      outsiders: [bo, anonymous()],
      () => admin.post_call(invitation("Ann", "ann@example.com")),
      () => admin.post_call(invitation("Ann", "amy@example.com")),
    )
  })
}

fn play_with_top_team(scene: fn()) {
  play(() => {
    _ = signed_in("admin").send(Server.teams.add(none, "Acme"))
    scene()
  })
}

// This is called for each of two users, on one server. If the test can't make an export work, it
// prints a line to add here, and a release waits for that.
fn set_up_users(name: Str) -> Customer {
  (user, signed_out, admin) = (joined(name), joined("old-{name}"), signed_in("admin"))
  expect signed_out.post("/_calls/sign_out", "").status() == 204
  (leaver, leaver_id) = invited("left-{name}", :admin)
  top = admin.send(Server.teams.list())[0].unit.id
  team = leaver.send(Server.teams.add(top, "Team {name}"))
  _ = ask_alone(admin, name, team)
  Customer {
    people: [user],
    staff: [copy admin],  // They may see every user's data.
    staff_only: ["/_calls/people/*", "/_calls/surveys/*", "/_calls/teams/*"],
    refused: [(signed_out, "/_calls/account/my_name")],
    leavers: [(leaver, admin.new_call(Server.people.set_disabled(leaver_id, true)))],
  }
}

// Opens a survey that nobody else is asked, and returns its id.
fn ask_alone(admin: TestClient, name: Str, team: Str) -> Text {
  admin.send(Server.teams.place([id_of(admin, name)], team))
  id = opened(admin, Plan { ..spring, title: "For {name}" })
  admin.send(Server.teams.place([id_of(admin, name)], none))
  id
}
