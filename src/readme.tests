// README.md's example, step by step. Change the two together.
import test_tabs { in_row, open_tab }
import server/scenarios { checkpoint }
import ./helpers { choose_file, mailed_code, sign_in_by_form, table_rows }
import ./main { play }

const staff_csv = """
  Name,Email,Team,Manages
  Ann,ann@example.com,Acme,Acme
  Bo,bo@example.com,Acme,
  Cy,cy@example.com,Acme / Lab,
  Di,di@example.com,Acme / Web,
  Ed,ed@example.com,Acme / Web,
  Flo,flo@example.com,Acme / Web,
  """

const answers: [(Str, Str)] = [
  ("ann", "Agree"), ("bo", "Neutral"), ("cy", "Strongly disagree"), ("di", "Strongly agree"),
  ("ed", "Agree"), ("flo", "Agree"),
]

test "a first survey goes as README.md shows" with scenarios, test_tabs {
  set_time_limit(2m)
  do_ann_and_bo_reply = each(true, false)
  play(() => {
    (tab, since) = (open_tab("/"), checkpoint())
    sign_in_by_form(tab, "admin", "a-password")
    tab.click("load an HR sheet")
    choose_file(tab, staff_csv)
    for label in ["Apply 10 changes", "Surveys", "New survey"] { tab.click(label) }

    // The mail about the survey would come on top of these.
    codes = answers.map(((name, _)) => mailed_code(name, since))
    tab.type("Title", "Spring")
    tab.type("Question 1", "I feel heard.")
    tab.type("Minimum group size", "3")
    for label in ["Save draft", "Open to 6 people", "Open"] { tab.click(label) }

    for at, (name, answer) in answers {
      tab.visit("/reset#{codes[at]}")
      tab.type("Password", "a-password")
      for label in ["Set password", "Sign in with it"] { tab.click(label) }
      sign_in_by_form(tab, name, "a-password")
      if at < 2 and not do_ann_and_bo_reply { continue }
      tab.click("Answer Spring")
      tab.click(in_row("I feel heard.", answer))
      for label in ["Send my ratings", "Send"] { tab.click(label) }
    }

    for label in ["Your account", "Sign out"] { tab.click(label) }
    sign_in_by_form(tab, "admin", "a-password")
    for label in ["Surveys", "Spring Open 1 question", "Close now", "Close and publish"] {
      tab.click(label)
    }

    for label in ["Your account", "Sign out"] { tab.click(label) }
    sign_in_by_form(tab, "ann", "a-password")
    tab.click("Results of Spring")
    expect table_rows(tab)
      == if do_ann_and_bo_reply {
        ["Acme 3.5 (6)", "Lab Too few", "Web 4.3 (3)", "Everyone else in Acme 2.7 (3)"]
      } else {
        ["Acme 3.5 (4)", "Lab Too few", "Web Shield", "Everyone else in Acme 3.5 (4)"]
      }
  })
}
