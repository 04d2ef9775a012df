import test_tabs { css }
import server/scenarios { anonymous, checkpoint }
import ./account
import ./crew { hire, id_of, mailed_code, signed_in }
import ./main { play }
import ./reset

test "an admin invites someone as a senior, demotes them, and disables them"
    with scenarios, test_tabs {
  play(() => {
    (office, since) = (signed_in("admin").open_tab("/account"), checkpoint())
    office.click("People")
    office.type("Their name", "ann")
    office.type("Their email", "ann@example.com")
    office.type("Their role", "Senior operator")
    office.click("Invite")
    anonymous().send(Server.reset.set_password(mailed_code("ann", since), "a-password"))

    ann = signed_in("ann")
    expect ann.send(Server.people.list()).size == 2
    office.click("Change ann@example.com")
    office.click("Make apprentice")
    expect ann.send(Server.people.list()) fails e and e.kind is :forbidden
    office.click("Change ann@example.com")
    office.click("Disable")
    expect ann.send(Server.people.list()) fails e and e.kind is :signed_out
  })
}

test "a senior can't make another, or change their equals or an admin" with scenarios {
  play(() => {
    (ann, _) = (hire("ann", :senior), hire("bo", :senior))
    inviting = Server.people.invite("cy", "cy@example.com", :senior)
    expect ann.send(inviting) fails e and e.kind is :forbidden
    for person in ann.send(Server.people.list()) {
      expect ann.send(Server.people.set_disabled(person.id, true)) fails e and e.kind is :forbidden
    }
  })
}

test "an admin can disable another, even the first, but not themselves" with scenarios {
  play(() => {
    (ann, first) = (hire("ann", :admin), signed_in("admin"))
    ann.send(Server.people.set_disabled(id_of(ann.client, "admin"), true))
    expect first.send(Server.people.list()) fails e and e.kind is :signed_out
    expect ann.send(Server.people.set_disabled(ann.id, true)) fails e and e.kind is :forbidden
  })
}

test "a senior moves someone between crew and apprentice, but no higher" with scenarios {
  play(() => {
    (sam, bo) = (hire("sam", :senior), hire("bo", :crew))
    expect bo.send(Server.people.set_role(bo.id, :apprentice)) fails e and e.kind is :forbidden
    sam.send(Server.people.set_role(bo.id, :apprentice))
    expect sam.send(Server.people.set_role(bo.id, :senior)) fails e
      and e.message == "Only an admin can give that role."
    expect bo.send(Server.account.me()).role is :apprentice
  })
}

test "someone whose invitation is withdrawn leaves the list, and their link stops working"
    with scenarios, test_tabs {
  play(() => {
    (sam, since) = (hire("Sam", :senior).open_tab("/people"), checkpoint())
    sam.type("Their name", "Ed")
    sam.type("Their email", "ed@example.com")
    sam.click("Invite")
    code = mailed_code("Ed", since)
    for label in ["Change ed@example.com", "Withdraw the invitation"] { sam.click(label) }
    expect sam.texts(css("tbody td:first-child")) == ["Admin", "Sam"]

    ed = anonymous().open_tab("/reset#{code}")
    ed.type("Password", "a-password")
    ed.click("Set password")
    expect ed.is_visible("This link has been used or has expired.")
  })
}
