import test_tabs { css }
import server/scenarios { TestClient }
import ./account { signed_in }
import ./main { play }
import ./survey { Question }
import ./teams { add_team, hired }
import ./replies

pub const spring = Plan {
  title: "Spring",
  minimum: 3,
  questions: [
    Question { id: 1, text: "I like my work." },
    Question { id: 2, text: "I feel heard." },
  ],
}

// Returns the id of a survey that has just been opened.
pub fn opened(admin: TestClient, plan: Plan, deadline: Moment? = none) -> Text {
  id = admin.send(Server.surveys.add(plan))
  admin.send(Server.surveys.open(Seen.of(ListedSurvey { id, plan, stage: :draft }), deadline))
  id
}

pub fn close_now(admin: TestClient, id: Str) { admin.send(Server.surveys.close(id)) }

test "a survey isn't opened with nobody to ask, too late, or unread" with scenarios {
  play(() => {
    admin = signed_in("admin")
    id = admin.send(Server.surveys.add(spring))
    seen = Seen.of(admin.send(Server.surveys.one(id)))
    expect admin.send(Server.surveys.open(seen, none)) fails e
      and e.message.contains("nobody to ask")
    ann = hired("ann", add_team(admin, none, "Acme"))
    expect admin.send(Server.surveys.open(seen, Clock.now() - 1ms)) fails e
      and e.message.contains("already passed")
    _ = admin.send(Server.surveys.change(id, Edit.of(spring, Plan { ..spring, minimum: 9 })))
    expect admin.send(Server.surveys.open(seen, none)) fails e and e.code == "changed_elsewhere"
    expect ann.send(Server.replies.one(id)) fails e and e.kind is :not_found
  })
}

test "one administrator's edit doesn't undo another's, and nor does a late delete" with scenarios {
  play(() => {
    admin = signed_in("admin")
    id = admin.send(Server.surveys.add(spring))
    _ = admin.send(Server.surveys.change(id, Edit.of(spring, Plan { ..spring, minimum: 9 })))
    late_edit = Server.surveys.change(id, Edit.of(spring, Plan { ..spring, title: "May" }))
    expect admin.send(late_edit) fails e and e.code == "changed_elsewhere"
    expect admin.send(Server.surveys.remove(Seen.of(ListedSurvey {
      id,
      plan: spring,
      stage: :draft,
    }))) fails e and e.code == "changed_elsewhere"

    expect admin.send(Server.surveys.one(id)).plan.minimum == 9
  })
}

test "the server refuses a minimum below 3, and a repeated question" with scenarios {
  play(() => {
    admin = signed_in("admin")
    body = `{"plan":{"title":"A","intro":"","minimum":3,"questions":[{"id":1,"text":"B"}]}}`
    expect admin.post("/_calls/surveys/add", body).status() == 200
    expect admin.post("/_calls/surveys/add", body.replace("3", "2")).contains("minimum from 3")

    twice = Plan {
      ..spring,
      questions: [Question { id: 1, text: "a" }, Question { id: 2, text: "A" }],
    }

    expect admin.send(Server.surveys.add(twice)) fails e and e.message.contains("the same")
  })
}

// ## Through the page

test "an administrator writes a draft, edits it and deletes it" with scenarios, test_tabs {
  play(() => {
    tab = signed_in("admin").open_tab("/surveys")
    tab.click("New survey")
    tab.type("Title", "Spring")
    tab.type("Question 1", "I like my work.")
    tab.click("Suggestions")
    tab.click("My workload is manageable.")
    tab.click("Add a question")
    tab.type("Question 3", "I feel heard.")
    tab.click("Save draft")
    expect tab.texts(css("ol li"))
      == ["I like my work.", "My workload is manageable.", "I feel heard."]
    expect tab.is_visible("Each figure needs at least 5 replies.")

    tab.click("Edit")
    tab.click("Remove question 2")
    tab.press_in(css("[aria-label=Questions] li:first-child button:not(.ghost)"), "space")
    tab.press("arrowdown")
    tab.press("space")
    tab.type("Minimum group size", "4")
    tab.click("Save draft")
    expect tab.texts(css("ol li")) == ["I feel heard.", "I like my work."]
    expect tab.is_visible("Each figure needs at least 4 replies.")

    tab.click("Delete")
    tab.click("Delete survey")
    expect tab.is_visible("There are no surveys yet.")
  })
}
