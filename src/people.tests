import test_tabs { css, role }
import server/scenarios { checkpoint }
import ./helpers { accept_invitation, id_of, invitation, invited, signed_in }
import ./main { play, race }

test "an admin invites another, demotes them, and disables them" with scenarios, test_tabs {
  play(() => {
    (office, since) = (signed_in("admin").open_tab("/account"), checkpoint())
    office.click("People")
    office.click("Invite people")
    office.type("Their name", "ann")
    office.type("Their email", "ann@example.com")
    office.click("Invite")
    accept_invitation("ann", since)

    ann = signed_in("ann")
    for label in ["Change ann@example.com", "Make an administrator", "OK"] { office.click(label) }
    expect ann.send(Server.people.list()).size == 2
    for label in ["Change ann@example.com", "Remove as administrator"] { office.click(label) }
    expect ann.send(Server.people.list()) fails e and e.kind is :forbidden
    for label in ["Change ann@example.com", "Disable", "Disable"] { office.click(label) }
    expect ann.send(Server.people.list()) fails e and e.kind is :signed_out
  })
}

test "an employee can't invite anyone, or change an account" with scenarios {
  play(() => {
    ((ann, ann_id), (_, bo_id)) = (invited("ann"), invited("bo"))
    inviting = invitation("cy", "cy@example.com")
    expect ann.send(inviting) fails e and e.kind is :forbidden
    expect ann.send(Server.people.set_role(ann_id, :admin)) fails e and e.kind is :forbidden
    expect ann.send(Server.people.set_disabled(bo_id, true)) fails e and e.kind is :forbidden
  })
}

test "an admin can disable another, even the first, but not themselves" with scenarios {
  play(() => {
    ((ann, ann_id), first) = (invited("ann", :admin), signed_in("admin"))
    ann.send(Server.people.set_disabled(id_of(ann, "admin"), true))
    expect first.send(Server.people.list()) fails e and e.kind is :signed_out
    expect ann.send(Server.people.set_disabled(ann_id, true)) fails e and e.kind is :forbidden
  })
}

test "of two admins who demote or disable each other at once, one is left" with scenarios {
  play(() => {
    ((ann, ann_id), first) = (invited("ann", :admin), signed_in("admin"))
    is_demotion = each(false, true)
    pairs = [(copy ann, id_of(ann, "admin")), (copy first, ann_id)]
    replies = race(
      pairs.map(
        ((admin, other)) => admin.new_call(
          if is_demotion {
            Server.people.set_role(other, :employee)
          } else {
            Server.people.set_disabled(other, true)
          }
        )
      )
    )

    expect replies.count(reply => reply.status() == 200) == 1
    expect [ann, first].count(admin => admin.post_call(Server.people.list()).status() == 200) == 1
  })
}

test "a pasted list is invited into a team, all or none, and can then be moved"
    with scenarios, test_tabs {
  play(() => {
    admin = signed_in("admin")
    _ = admin.send(Server.teams.add(admin.send(Server.teams.add(none, "Acme")), "Web"))
    tab = admin.open_tab("/people")
    tab.click("Invite people")
    tab.click("Paste a list")
    tab.type("Their team", "Web")
    tab.type("One person on each line", "Di, di@example.com\nBoss, admin@example.com")
    tab.click("Invite")
    expect tab.is_visible("admin@example.com already has an account.")

    tab.type("One person on each line", "Cy Ng, cy@example.com\nBo Li, bo@example.com")
    tab.click("Invite")
    expect tab.texts(css(".person b")) == ["Admin", "Bo Li", "Cy Ng"]
    expect tab.texts(css("td .team")) == ["No team", "Web", "Web"]
    expect tab.texts(css("td .status")) == ["Active", "Invited", "Invited"]

    tab.click(test_tabs.in_row("Cy Ng", role(:checkbox)))
    tab.click("Move to a team")
    tab.click(role(:menuitem, "Acme"))
    expect tab.texts(css("td .team")) == ["No team", "Web", "Acme"]
  })
}

test "a list that gives two people one address is refused" with scenarios {
  play(() => {
    admin = signed_in("admin")
    ann = Invitee { name: "Ann", email: "ann@example.com" }
    bo = Invitee { name: "Bo", email: "Ann@Example.com" }
    expect admin.send(Server.people.invite([ann, bo], none)) fails e
      and e.message == "Ann@Example.com is in the list twice."
    expect admin.send(Server.people.list()).size == 1
  })
}

// The administrator has an account already, and Bo has been invited.
test "everyone in a list gets an account of their own, or else nothing changes" with scenarios {
  play(() => {
    admin = signed_in("admin")
    admin.send(invitation("Bo", "bo@example.com"))
    before = admin.send(Server.people.list())
    invitees = List.filled_by(each(2, 3), at => Invitee {
      name: "Person {at}",
      email: each("ann@example.com", "ANN@Example.com", "bo@example.com", "admin@example.com"),
    })

    is_accepted = admin.post_call(Server.people.invite(invitees, none)).status() == 200
    mailboxes = Set.of(invitees.map(it => it.email.lower_ascii()))
    after = admin.send(Server.people.list())
    if is_accepted {
      for invitee in invitees {
        expect after.any(
          it => it.name == invitee.name and it.email.equals_no_case_ascii(invitee.email)
        )
      }
    } else {
      expect after == before
    }

    expect is_accepted
      == (mailboxes.size == invitees.size and not mailboxes.has("admin@example.com"))
  })
}

test "an admin corrects a name" with scenarios, test_tabs {
  play(() => {
    tab = signed_in("admin").open_tab("/people")
    tab.click("Change admin@example.com")
    tab.click("Rename")
    tab.type("Full name", "Ada King")
    tab.click("Save")
    expect tab.texts(css(".person b")) == ["Ada King"]
  })
}
