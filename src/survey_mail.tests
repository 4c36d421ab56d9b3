import server/scenarios { checkpoint, last_as_reply, wait }
import ./helpers { add_team, hired, joined, opened, signed_in, spring }
import ./main { play }
import ./surveys

test "each person who is asked gets one link, and nobody else does" with scenarios {
  play(() => {
    admin = signed_in("admin")
    team = add_team(admin, none, "Acme")
    _ = (hired("ann", team), joined("cy"))
    since = checkpoint()
    id = opened(admin, spring)
    _ = hired("bo", team)
    admin.send(Server.surveys.ask_newcomers(id))
    wait(1m)

    for name in ["ann", "bo"] {
      newest = last_as_reply(since.outgoing_calls("MAIL {name}@example.com"))
      expect newest.contains("https://app.example/answer/{id}")
    }

    expect since.outgoing_calls("MAIL ann@example.com").size == 1
    expect since.outgoing_calls("MAIL cy@example.com").is_empty()
  })
}
