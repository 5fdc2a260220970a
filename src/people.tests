import test_tabs { css }
import server/scenarios { checkpoint }
import ./helpers/accounts { accept, id_of, invited, mailed_code, signed_in }
import ./main { play }
import ./people
import ./roles { Role }

test "a director invites another, demotes them, and disables them" with scenarios, test_tabs {
  play(() => {
    (office, since) = (signed_in("admin").open_tab("/account"), checkpoint())
    office.click("People")
    office.click("Invite someone")
    office.type("Their name", "ann")
    office.type("Their email", "ann@example.com")
    office.type("Their role", "Director")
    office.click("Invite")

    ann = accept("ann", mailed_code("ann", since))
    expect ann.send(Server.people.list()).size == 2
    office.click("More for ann@example.com")
    office.click("Make a caregiver")
    office.click("Change role")
    expect ann.send(Server.people.list()) fails e and e.kind is :forbidden
    office.click("More for ann@example.com")
    office.click("Disable")
    expect office.texts(css("tbody td"))[1..3] == ["Caregiver", "Disabled"]
    expect ann.send(Server.people.list()) fails e and e.kind is :signed_out
  })
}

test "a caregiver can't invite anyone, or change an account" with scenarios {
  play(() => {
    ((ann, _), _, _) = (invited("ann", :caregiver), invited("bo", :caregiver), invited("di"))
    for role in Role.all {
      expect ann.send(Server.people.invite("cy", "cy@example.com", role)) fails e
        and e.kind is :forbidden
    }

    for person in signed_in("admin").send(Server.people.list()) {
      expect ann.send(Server.people.set_disabled(person.id, true)) fails e and e.kind is :forbidden
    }
  })
}

test "a director can disable another, even the first, but not themselves" with scenarios {
  play(() => {
    ((ann, ann_id), first) = (invited("ann", :director), signed_in("admin"))
    ann.send(Server.people.set_disabled(id_of(ann, "admin"), true))
    expect first.send(Server.people.list()) fails e and e.kind is :signed_out
    expect ann.send(Server.people.set_disabled(ann_id, true)) fails e and e.kind is :forbidden
  })
}
