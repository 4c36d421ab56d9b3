// Closing a survey, at its deadline, in a race or through a crash.
import server/scenarios { kill, start, stored_rows, wait }
import ./helpers { Acme, acme_ballots, close_now, opened, send_ballots, spring }
import ./main { play, race }
import ./replies
import ./report { Average }
import ./results
import ./surveys
import ./tally { Rating }

test "a survey closes at its deadline, even after a restart" with scenarios {
  play(() => {
    acme = Acme()
    id = opened(acme.admin, spring, Clock.now() + 1h)
    send_ballots(id, acme_ballots)
    acme.admin.send(Server.surveys.set_deadline(id, Clock.now() + 3h))
    kill()
    start([])
    wait(2h)
    expect acme.chief.send(Server.results.mine()).is_empty()
    wait(61m)
    expect acme.chief.send(Server.results.one(id)).teams[0].figures
      == [:published(2.9, 7), :published(3.3, 6)]
    expect acme.admin.send(Server.surveys.set_deadline(id, none)) fails e
      and e.message.contains("isn't open")
  })
}

test "a reply that races the closing is either counted or refused" with scenarios {
  set_time_limit(5m)
  play(() => {
    acme = Acme()
    id = opened(acme.admin, spring)
    for n in 1..=3 { acme.staff["web{n}"].send(Server.replies.send(id, [3, 3])) }
    ratings: [Rating] = [1, 2, 5]
    replying = [0, 1, 2].map(n => acme.staff["sales{n + 1}"].new_call(Server.replies.send(id, [
      3,
      ratings[n],
    ])))
    replies = race(replying + [acme.admin.new_call(Server.surveys.close(id))])

    counted = [0, 1, 2].filter(n => replies[n].status() == 200)
    refused = replies.count(reply => reply.contains("weren't counted"))
    expect counted.size + refused == 3
    average = Average.from_ratio(9 + counted.sum(n => ratings[n]), 6 - refused, :half_up) else never
    expect acme.chief.send(Server.results.one(id)).teams[0].figures
      == [:published(3.0, 6 - refused), :published(average, 6 - refused)]
  })
}

test "a survey closes whole, even if the server crashes or its disk fails" with scenarios {
  play(() => {
    acme = Acme()
    id = opened(acme.admin, spring)
    send_ballots(id, acme_ballots)
    expect stored_rows("tallies").size == 3
    (same_call, closing) =
      (acme.admin.with_header("idempotency-key", "k1"), Server.surveys.close(id))
    _ = simulate(() => same_call.post_call(closing))
    same_call.send(closing)
    expect acme.chief.send(Server.results.one(id)).teams[0].figures
      == [:published(2.9, 7), :published(3.3, 6)]
    expect stored_rows("tallies").is_empty()
  })
}

test "a reply is counted once, even if the server crashes or its disk fails" with scenarios {
  play(() => {
    acme = Acme()
    id = opened(acme.admin, spring)
    for name in ["web1", "web2"] { acme.staff[name].send(Server.replies.send(id, [5, 5])) }
    (same_call, replying) =
      (acme.staff["web3"].with_header("idempotency-key", "k1"), Server.replies.send(id, [2, 2]))
    _ = simulate(() => same_call.post_call(replying))
    same_call.send(replying)
    close_now(acme.admin, id)
    expect acme.chief.send(Server.results.one(id)).teams[0].figures[0] == :published(4.0, 3)
  })
}
