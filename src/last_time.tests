// Which earlier survey, and which of its questions, a figure is compared with.
import test_tabs { css }
import server/scenarios { TestClient, wait }
import ./helpers {
  Acme, Ballot, acme_ballots, asking, headings, opened, signed_in, spring, surveyed, with_sheet,
}
import ./main { play }
import ./results
import ./survey { Plan, Question }
import ./surveys
import ./tally { Rating }

// Ann manages Acme, which is just her, Bo and Cy. Returns the administrator.
fn one_team() -> TestClient {
  file = "{headings}Ann,ann@example.com,Acme,Acme\nBo,bo@example.com,Acme,\nCy,cy@example.com,Acme,"
  with_sheet(file, ["ann", "bo", "cy"])
}

fn from_all_three(ratings: [Rating?]) -> List<Ballot> {
  [("ann", ratings), ("bo", ratings), ("cy", ratings)]
}

// What Ann reads under the questions in a survey's results.
fn facts(id: Str) -> List<Text> {
  signed_in("ann").open_tab("/results/{id}").texts(css(".facts span"))
}

test "surveys that close at one moment are listed newest first, and compared with an earlier one"
    with scenarios {
  play(() => {
    acme = Acme()
    (earlier, deadline) = (surveyed(acme.admin, spring, acme_ballots), Clock.now() + 1h)
    (first, second) = (opened(acme.admin, spring, deadline), opened(acme.admin, spring, deadline))
    _ = opened(acme.admin, spring, deadline + 24h * 365 * 5_000)
    wait(61m)
    listed = acme.tech_boss.send(Server.results.mine())
    expect listed.map(it => copy it.id) == [second, first, earlier]
    expect listed.all(it => it.teams.map(team => copy team.name) == ["Tech"])
    for id in [first, second] {
      expect acme.tech_boss.send(Server.results.previous(id))?.id == earlier
    }
  })
}

test "a figure is compared with the last one for the same statement" with scenarios, test_tabs {
  play(() => {
    acme = Acme()
    _ = surveyed(acme.admin, Plan { ..spring, title: "Older" }, [])
    _ = surveyed(acme.admin, spring, acme_ballots)
    other = Question { id: 3, text: "I like the food." }
    _ = surveyed(acme.admin, Plan { title: "Unrelated", questions: [other] }, [])
    fall = Plan { ..spring, title: "Fall", questions: spring.questions.reversed() }
    id = surveyed(acme.admin, fall, acme_ballots)
    _ = surveyed(acme.admin, Plan { ..spring, title: "Newer" }, [])

    tab = acme.tech_boss.open_tab("/results/{id}")
    expect tab.texts(css(".facts span"))
      == ["4 replies", "▼ Down 0.5 since Spring", "3 replies", "▲ Up 0.5 since Spring"]
  })
}

test "a short survey in between leaves the other questions with no comparison"
    with scenarios, test_tabs {
  play(() => {
    admin = one_team()
    both: List<Text> = ["I feel safe.", "I feel heard."]
    _ = surveyed(admin, asking("Spring", both), from_all_three([2, 2]))
    _ = surveyed(admin, asking("Pulse", both[..1]), from_all_three([3]))
    autumn = surveyed(admin, asking("Autumn", both), from_all_three([4, 4]))
    expect facts(autumn) == ["3 replies", "▲ Up 1.0 since Pulse", "3 replies"]
  })
}

// ## Which questions are the same

test "neither a space after a question nor its letter case loses the comparison with last time"
    with scenarios, test_tabs {
  play(() => {
    admin = one_team()
    _ = surveyed(admin, asking("Spring", ["I feel safe."]), from_all_three([2]))
    later = [
      ("Autumn", "I feel safe. "),
      ("Winter", "i feel SAFE."),
      ("Summer", "I feel safe at work."),
    ].map(((title, statement)) => surveyed(admin, asking(title, [statement]), from_all_three([4])))
    expect later.map(id => facts(id).join("; "))
      == ["3 replies; ▲ Up 2.0 since Spring", "3 replies; No change since Autumn", "3 replies"]
  })
}

// Spellings that have the same number are one question.
const spellings: [(Str, Int)] = [
  ("Our café is safe.", 1), (" Our café is safe.\t", 1), ("Our café is safe.\u{a0}", 1),
  ("OUR CAFÉ IS SAFE.", 1), ("Our cafe\u{301} is safe.", 1), ("Our cafe is safe.", 2),
  ("Our café  is safe.", 3), ("Our café is safe", 4),
]

test "two surveys' questions are compared just when one survey would refuse them as the same"
    with scenarios, test_tabs {
  set_time_limit(2m)
  (first, second) = (spellings[each(0..spellings.size)], spellings[each(0..spellings.size)])
  is_same = first.1 == second.1
  play(() => {
    admin = one_team()
    both = admin.post_call(Server.surveys.add(asking("Both", [first.0, second.0])))
    expect both.contains("Two of the questions are the same.") == is_same

    // Passing over Spring, or finding it and not its question, would each show.
    _ = surveyed(admin, asking("Older", [second.0]), from_all_three([1]))
    _ = surveyed(admin, asking("Spring", [first.0]), from_all_three([2]))
    autumn = surveyed(admin, asking("Autumn", [second.0]), from_all_three([4]))
    expect facts(autumn)
      == ["3 replies", if is_same { "▲ Up 2.0 since Spring" } else { "▲ Up 3.0 since Older" }]
  })
}
