import calls { Edit, Seen }
import test_tabs { in_row }
import server/scenarios { TestClient, anonymous, kill, start, wait }
import ./helpers { add_team, hired, id_of, invitation, joined, opened, signed_in, spring, turnout }
import ./main { play, race }
import ./people
import ./surveys { Turnout }
import ./teams

// Returns the administrator, Ann, who is the only person in Acme, and an open survey's id.
fn ann_is_asked(deadline: Moment? = none) -> (TestClient, TestClient, Text) {
  admin = signed_in("admin")
  ann = hired("ann", add_team(admin, none, "Acme"))
  (copy admin, ann, opened(admin, spring, deadline))
}

test "of three replies that one person sends at once, one counts" with scenarios {
  play(() => {
    (admin, ann, id) = ann_is_asked()
    sent = race(List.filled_by(3, _ => ann.new_call(Server.replies.send(id, [4, none]))))
    expect sent.count(reply => reply.contains("already replied")) == 2
    expect turnout(admin, id) is Turnout { replied: 1, asked: 1, .. }
  })
}

test "a newcomer who is added as the survey closes is asked, or else that's refused"
    with scenarios {
  play(() => {
    (admin, _, id) = ann_is_asked()
    _ = hired("bo", admin.send(Server.teams.list())[0].unit.id)
    [asking, closing] = race([
      admin.new_call(Server.surveys.ask_newcomers(id)),
      admin.new_call(Server.surveys.close(id)),
    ]) else never
    expect closing.status() == 200 and (asking.status() == 200) != asking.contains("isn't open")
    counts = turnout(admin, id)
    expect counts.replied == 0 and counts.asked == if asking.status() == 200 { 2 } else { 1 }
  })
}

test "a reply is remembered after the server is killed" with scenarios {
  play(() => {
    (_, ann, id) = ann_is_asked()
    ann.send(Server.replies.send(id, [4, 2]))
    kill()
    start([])
    expect ann.send(Server.replies.send(id, [1, 1])) fails e
      and e.message.contains("already replied")
  })
}

test "a reply that's empty or doesn't fit is refused, and doesn't use up the person's turn"
    with scenarios {
  play(() => {
    (_, ann, id) = ann_is_asked()
    expect ann.send(Server.replies.send(id, [none, none])) fails e
      and e.message == "Rate at least one statement."
    expect ann.send(Server.replies.send(id, [1, 2, 3])) fails e
      and e.message.contains("don't match")
    for rating in [0, 6] {
      expect ann.post("/_calls/replies/send", `{"id":"` + id + `","ratings":[3,` + "{rating}]}")
        .contains("from 1 to 5")
    }

    ann.send(Server.replies.send(id, [1, 5]))
  })
}

test "nobody replies after the deadline" with scenarios {
  play(() => {
    (_, ann, id) = ann_is_asked(deadline: Clock.now() + 1h)
    wait(1h)
    expect ann.send(Server.replies.send(id, [3, 3])) fails e and e.message.contains("has closed")
  })
}

test "someone who wasn't asked can't see or answer a survey, until they're added" with scenarios {
  play(() => {
    (admin, ann, id) = ann_is_asked()
    replying = Server.replies.send(id, [3, 3])
    ann.send(replying)
    acme = admin.send(Server.teams.list())[0].unit.id
    (bo, stranger) = (hired("bo", add_team(admin, acme, "New team")), joined("cy"))
    expect anonymous().send(replying) fails e and e.kind is :signed_out
    expect bo.send(replying) fails e and e.kind is :not_found
    expect turnout(admin, id).newcomers == 1

    admin.send(Server.surveys.ask_newcomers(id))
    expect bo.send(Server.replies.one(id)).team == "Acme"
    expect turnout(admin, id) is Turnout { replied: 1, asked: 2, .. }
    expect stranger.send(Server.replies.one(id)) fails e and e.kind is :not_found
    expect stranger.send(Server.replies.mine()).is_empty()
  })
}

test "someone whose invitation is withdrawn is no longer waited for" with scenarios {
  play(() => {
    (admin, _, id) = ann_is_asked()
    admin.send(invitation("bo", "bo@example.com"))
    admin.send(Server.teams.place([id_of(admin, "bo")], admin.send(Server.teams.list())[0].unit.id))
    admin.send(Server.surveys.ask_newcomers(id))
    expect turnout(admin, id) is Turnout { replied: 0, asked: 2, .. }
    admin.send(Server.people.withdraw(id_of(admin, "bo")))
    expect turnout(admin, id) is Turnout { replied: 0, asked: 1, .. }
  })
}

test "an open survey can't be edited, opened again or deleted" with scenarios {
  play(() => {
    (admin, _, id) = ann_is_asked()
    seen = Seen.of(admin.send(Server.surveys.one(id)))
    expect admin.send(Server.surveys.change(id, Edit.of(spring, spring))) fails e
      and e.message.contains("already been opened")
    expect admin.send(Server.surveys.open(seen, none)) fails e
      and e.message.contains("already been opened")
    expect admin.send(Server.surveys.remove(seen)) fails e and e.message.contains("Close")
  })
}

// ## Through the page

test "an employee rates, clears and sends, whatever the network does" with scenarios, test_tabs {
  play(() => {
    (admin, ann, id) = ann_is_asked()
    tab = ann.open_tab("/")
    tab.click("Answer Spring")
    expect tab.is_disabled("Send my ratings")
    expect tab.screen()
      .contains("counts toward Acme. Managers only see averages of at least 3 people")
    tab.click(in_row("I like my work.", "Agree"))
    tab.click(in_row("I feel heard.", "Disagree"))
    tab.click(in_row("I like my work.", "Clear"))
    expect tab.is_visible("1 of 2 rated. You can leave any blank.")

    tab.set_network(each(:ok, :lost_request(1), :lost_reply(1), :repeat(5s)))
    tab.click("Send my ratings")
    tab.click("Send")
    wait(45s)
    expect tab.is_visible("Thank you") and not tab.screen().contains("already replied")
    expect turnout(admin, id) is Turnout { replied: 1, asked: 1, .. }
    tab.click("Back to your surveys")
    expect tab.is_visible("You replied") and not tab.is_visible("Answer Spring")
  })
}

test "ratings that haven't been sent aren't kept on the device" with scenarios, test_tabs {
  play(() => {
    (_, ann, id) = ann_is_asked()
    tab = ann.open_tab("/answer/{id}")
    tab.click(in_row("I like my work.", "Agree"))
    wait(5s)
    tab.reload()
    expect tab.is_visible("0 of 2 rated. You can leave any blank.")
  })
}

test "an employee can read where their protection ends" with scenarios, test_tabs {
  play(() => {
    tab = joined("ann").open_tab("/")
    tab.click("Privacy")
    expect tab.is_visible("What this can't hide")
    expect tab.screen().contains("two surveys") and tab.screen().contains("real people")
  })
}
