import test_tabs { css }
import server/scenarios
import ./helpers { Acme, add_team, close_now, hired, opened, signed_in, spring }
import ./main { play }
import ./replies
import ./survey { Question }
import ./teams

test "a survey isn't opened with nobody to ask, too late, or unread" with scenarios {
  play(() => {
    admin = signed_in("admin")
    id = admin.send(Server.surveys.add(spring))
    seen = Seen.of(admin.send(Server.surveys.one(id)))
    expect admin.send(Server.surveys.open(seen, none)) fails e
      and e.message.contains("nobody to ask")
    ann = hired("ann", add_team(admin, none, "Acme"))
    expect admin.send(Server.surveys.open(seen, Clock.now() - 1ms)) fails e
      and e.message.contains("already passed")
    _ = admin.send(Server.surveys.change(id, Edit.of(spring, Plan { ..spring, minimum: 9 })))
    expect admin.send(Server.surveys.open(seen, none)) fails e and e.code == "changed_elsewhere"
    expect ann.send(Server.replies.one(id)) fails e and e.kind is :not_found
  })
}

test "a chart that's too deep can't be surveyed until it's made shallower" with scenarios {
  play(() => {
    admin = signed_in("admin")
    var lowest = add_team(admin, none, "Acme")
    _ = hired("ann", lowest)
    for level in 2..=31 { lowest = add_team(admin, lowest, "Level {level}") }
    expect opened(admin, spring) fails e and e.message.contains("10,000 teams and 30 levels")
    admin.send(Server.teams.remove(lowest))
    close_now(admin, opened(admin, spring))
  })
}

test "one administrator's edit doesn't undo another's, and nor does a late delete" with scenarios {
  play(() => {
    admin = signed_in("admin")
    id = admin.send(Server.surveys.add(spring))
    _ = admin.send(Server.surveys.change(id, Edit.of(spring, Plan { ..spring, minimum: 9 })))
    late_edit = Server.surveys.change(id, Edit.of(spring, Plan { ..spring, title: "May" }))
    expect admin.send(late_edit) fails e and e.code == "changed_elsewhere"
    expect admin.send(Server.surveys.remove(Seen.of(ListedSurvey {
      id,
      plan: spring,
      stage: :draft,
    }))) fails e and e.code == "changed_elsewhere"

    expect admin.send(Server.surveys.one(id)).plan.minimum == 9
  })
}

test "the server refuses a minimum below 3, and a repeated question" with scenarios {
  play(() => {
    admin = signed_in("admin")
    body = `{"plan":{"title":"A","intro":"","minimum":3,"questions":[{"id":1,"text":"B"}]}}`
    expect admin.post("/_calls/surveys/add", body).status() == 200
    expect admin.post("/_calls/surveys/add", body.replace("3", "2")).contains("minimum from 3")

    twice = Plan {
      ..spring,
      questions: [Question { id: 1, text: "a" }, Question { id: 2, text: "A" }],
    }

    expect admin.send(Server.surveys.add(twice)) fails e and e.message.contains("the same")
  })
}

// A Plan can't hold too much, so this writes the request's JSON itself. Each "é" takes two bytes.
fn draft_of_size(
  title: Size = 80,
  intro: Size = 1_000,
  questions: Size = 20,
  statement: Size = 200,
  minimum: Int = 1_000,
) -> Text {
  rows = List.filled_by(questions, id => {
    "\{\"id\":{id},\"text\":\"{id.zero_pad(2)}{"é".repeat(statement - 2)}\"}"
  })

  texts = "\"title\":\"{"é".repeat(title)}\",\"intro\":\"{"é".repeat(intro)}\""
  "\{\"plan\":\{{texts},\"minimum\":{minimum},\"questions\":[{rows.join(",")}]}}"
}

test "a draft is saved at each of its limits, and refused just past any" with scenarios {
  play(() => {
    admin = signed_in("admin")
    expect admin.post("/_calls/surveys/add", draft_of_size()).status() == 200
    for (body, reason) in [
      (draft_of_size(title: 81), "Enter a title of up to 80 characters."),
      (draft_of_size(intro: 1_001), "Keep the message to 1,000 characters."),
      (draft_of_size(questions: 21), "Ask from 1 to 20 questions."),
      (draft_of_size(statement: 201), "Enter a statement of up to 200 characters."),
      (draft_of_size(minimum: 1_001), "Choose a minimum from 3 to 1,000."),
    ] {
      refusal = admin.post("/_calls/surveys/add", body)
      expect refusal.status() == 400 and refusal.contains(reason)
    }

    [saved] = admin.send(Server.surveys.list()) else panic("just the first was saved")
    expect (saved.plan.title.char_count(), saved.plan.intro.char_count()) == (80, 1_000)
    expect saved.plan.questions.map(it => it.text.char_count()) == List.filled(20, 200)
    expect saved.plan.minimum == 1_000
  })
}

// ## Through the page

test "an administrator writes a draft, edits it and deletes it" with scenarios, test_tabs {
  play(() => {
    tab = signed_in("admin").open_tab("/surveys")
    tab.click("New survey")
    tab.type("Title", "Spring")
    tab.type("Question 1", "I like my work.")
    tab.click("Suggestions")
    tab.click("My workload is manageable.")
    tab.click("Add a question")
    tab.type("Question 3", "I feel heard.")
    tab.click("Save draft")
    expect tab.texts(css("ol li"))
      == ["I like my work.", "My workload is manageable.", "I feel heard."]
    expect tab.is_visible("Each figure needs at least 5 replies.")

    tab.click("Edit")
    tab.click("Remove question 2")
    tab.press_in(css("[aria-label=Questions] li:first-child button:not(.ghost)"), "space")
    tab.press("arrowdown")
    tab.press("space")
    tab.type("Minimum group size", "4")
    tab.click("Save draft")
    expect tab.texts(css("ol li")) == ["I feel heard.", "I like my work."]
    expect tab.is_visible("Each figure needs at least 4 replies.")

    tab.click("Delete")
    tab.click("Delete survey")
    expect tab.is_visible("There are no surveys yet.")
  })
}

test "a question isn't suggested if the draft would refuse it as a repeat"
    with scenarios, test_tabs {
  typed = each("My workload is manageable.", " my WORKLOAD is manageable. ")
  play(() => {
    tab = signed_in("admin").open_tab("/surveys")
    tab.click("New survey")
    tab.type("Question 1", typed)
    tab.click("Suggestions")
    expect tab.is_visible("I can raise a concern without fear.")
    expect not tab.texts(test_tabs.role(:menuitem)).has("My workload is manageable.")
  })
}

test "an administrator sees what will be withheld, opens a survey, follows it and closes it"
    with scenarios, test_tabs {
  play(() => {
    acme = Acme()
    id = acme.admin.send(Server.surveys.add(spring))
    tab = acme.admin.open_tab("/surveys/{id}")
    expect tab.screen().contains("3 of 5 teams will get figures")
    expect tab.texts(css(".forecast li"))
      == ["Tech › Lab 1 person Too small", "Tech › Web 3 people Shields a small group"]

    for day in ["2027-02-28", "2027-03-05"] {
      tab.type("Last day to reply (optional)", day)
      tab.click("Open to 7 people")
      tab.click("Open")
      expect tab.is_visible("That day has already passed.") == (day == "2027-02-28")
    }

    expect tab.screen().contains("Closes Mar 5, 2027, 11:59")
    acme.staff["web1"].send(Server.replies.send(id, [4, 4]))
    latecomer = hired("new", acme.team_ids["Web"])
    expect test_tabs.becomes_true(
      15s,
      () => tab.is_visible("1 person joined the chart after this opened."),
    )
    tab.click("Ask them too")
    expect tab.is_visible("1 of 8 asked")
    tab.type("New last day (blank for none)", "2027-03-09")
    tab.click("Set deadline")
    expect tab.screen().contains("Closes Mar 9, 2027")

    slow_tab = latecomer.open_tab("/answer/{id}")
    tab.click("Close now")
    tab.click("Close and publish")
    expect tab.screen().contains("Closed Mar 1, 2027")
    expect test_tabs.becomes_true(
      15s,
      () => slow_tab.is_visible("This survey closed before you replied."),
    )

    tab.click("Copy to a new draft")
    expect tab.value("Question 2") == "I feel heard." and not tab.address().contains(id)
  })
}

test "a new administrator is led through the first steps" with scenarios, test_tabs {
  play(() => {
    admin = signed_in("admin")
    _ = hired("ann", add_team(admin, none, "Acme"))
    tab = admin.open_tab("/")
    expect tab.texts(css(".steps li:has(.badge) a"))
      == ["Arrange the teams", "Invite people into them"]
    _ = opened(admin, spring)
    tab.reload()
    expect not tab.is_visible("Set up your first survey")
  })
}
