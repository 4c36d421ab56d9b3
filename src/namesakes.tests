import calls { Edit }
import test_tabs { BrowserTab, css }
import server/scenarios { checkpoint, wait }
import ./helpers {
  accept_invitation, add_team, applying, close_now, figures_seen_by, headings, id_of, load,
  one_question, opened, rate, turnout, with_sheet,
}
import ./main { play, race }
import ./people { Invitee }
import ./surveys { Turnout }
import ./teams

const di_and_ed = """
  Name,Email,Team,Manages
  Ann,ann@example.com,,Acme
  Di,di@example.com,Acme / Web,
  Ed,ed@example.com,Acme / Web,

  """

// What an open survey's screen says about newcomers.
fn notices(tab: BrowserTab) -> List<Text> {
  tab.texts(css("article:has(.turnout) p:not(.turnout)"))
}

const one_is_held_back = "1 person is held back, because someone of the same name was asked and is now in no team. That may be the same person at a new address, who could then reply twice."

test "someone whose address changes in a sheet isn't asked again, whether or not they replied"
    with scenarios, test_tabs {
  has_replied = each(true, false)
  play(() => {
    admin = with_sheet(di_and_ed, ["ann", "di", "ed"])
    id = opened(admin, one_question)
    if has_replied { rate("di", id, [1]) }
    rate("ed", id, [5])
    _ = with_sheet(di_and_ed.replace("di@", "diana@"), ["diana"])

    since = checkpoint()
    admin.send(Server.surveys.ask_newcomers(id))
    expect rate("diana", id, [1]) fails e and e.kind is :not_found
    wait(1m)
    expect since.outgoing_calls("MAIL").is_empty()
    tab = admin.open_tab("/surveys/{id}")
    expect notices(tab) == [one_is_held_back] and not tab.is_visible("Ask them too")

    close_now(admin, id)
    expect figures_seen_by("ann", id) == [("Acme", :too_few), ("Web", :too_few)]
    next = opened(admin, one_question)
    for name in ["diana", "ed"] { rate(name, next, [3]) }
    expect turnout(admin, next).asked == 2
  })
}

test "a namesake who is invited by hand is held back too, and other newcomers are asked"
    with scenarios, test_tabs {
  play(() => {
    admin = with_sheet(di_and_ed, ["ann", "di", "ed"])
    (id, since) = (opened(admin, one_question), checkpoint())
    rate("di", id, [1])
    rate("ed", id, [5])
    admin.send(Server.people.set_disabled(id_of(admin, "di"), true))
    [acme, web] = admin.send(Server.teams.list()).map(team => copy team.unit.id) else never
    for (name, box, team) in [
      ("DI", "diana", add_team(admin, acme, "Sales")),
      ("Flo", "flo", web),
    ] {
      admin.send(Server.people.invite([Invitee { name, email: "{box}@example.com" }], team))
      accept_invitation(box, since)
    }

    tab = admin.open_tab("/surveys/{id}")
    expect notices(tab) == ["1 person joined the chart after this opened.", one_is_held_back]
    tab.click("Ask them too")
    expect notices(tab) == [one_is_held_back] and tab.is_visible("2 of 3 asked")
    expect rate("diana", id, [1]) fails e and e.kind is :not_found
    rate("flo", id, [4])
    close_now(admin, id)
    expect figures_seen_by("ann", id) == [("Acme", :published(3.3, 3)), ("Web", :published(3.3, 3))]
  })
}

test "neither a withdrawn invitation nor a namesake who is still in a team holds anyone back"
    with scenarios, test_tabs {
  play(() => {
    first = "{headings}Ed,ed@example.com,Acme / Web,\nGus,gsu@example.com,Acme / Web,\n"
    admin = with_sheet(first, ["ed"])
    id = opened(admin, one_question)
    second = first.replace("gsu@", "gus@") + "Ed,edward@example.com,Acme / Web,"
    _ = with_sheet(second, ["gus", "edward"])

    tab = admin.open_tab("/surveys/{id}")
    expect notices(tab) == ["2 people joined the chart after this opened."]
    tab.click("Ask them too")
    for name in ["gus", "edward"] { rate(name, id, [3]) }
    expect turnout(admin, id).asked == 3
  })
}

test "someone who is held back can be asked once they're renamed" with scenarios, test_tabs {
  play(() => {
    admin = with_sheet(di_and_ed, ["di", "ed"])
    id = opened(admin, one_question)
    _ = load(admin, di_and_ed.replace("di@", "diana@"))
    expect turnout(admin, id) == Turnout { asked: 2, replied: 0, newcomers: 0, held_back: 1 }

    _ = admin.send(Server.people.rename(id_of(admin, "diana"), Edit.of("Di", "Di Ng")))
    expect turnout(admin, id) == Turnout { asked: 2, replied: 0, newcomers: 1, held_back: 0 }
    admin.open_tab("/surveys/{id}").click("Ask them too")
    expect turnout(admin, id) == Turnout { asked: 3, replied: 0, newcomers: 0, held_back: 0 }
  })
}

test "asking newcomers just as a sheet changes an address doesn't ask its owner again"
    with scenarios {
  play(() => {
    admin = with_sheet(di_and_ed, ["di", "ed"])
    id = opened(admin, one_question)
    sent = race([
      applying(admin, di_and_ed.replace("di@", "diana@")),
      admin.new_call(Server.surveys.ask_newcomers(id)),
    ])
    expect sent.all(reply => reply.status() == 200)
    expect turnout(admin, id) == Turnout { asked: 2, replied: 0, newcomers: 0, held_back: 1 }
  })
}

test "a namesake is held back only from a survey that asked the other, while they're in no team"
    with scenarios {
  play(() => {
    zoe = "{di_and_ed}Zoë Ünal,zoe@example.com,Acme / Web,\n"
    admin = with_sheet(di_and_ed, ["di", "ed"])
    without_her = opened(admin, one_question)
    _ = with_sheet(zoe, ["zoe"])
    with_her = opened(admin, one_question)

    namesakes = "ZOË ÜNAL,z1@example.com,Acme,\nzoe\u{308} ünal,z2@example.com,Acme,"
    _ = load(admin, zoe.replace("zoe@example.com,Acme / Web", "zoe@example.com,") + namesakes)
    expect turnout(admin, with_her) is Turnout { newcomers: 0, held_back: 2, .. }
    expect turnout(admin, without_her) is Turnout { newcomers: 2, held_back: 0, .. }
    _ = load(admin, zoe + namesakes)
    expect turnout(admin, with_her) is Turnout { newcomers: 2, held_back: 0, .. }
  })
}
