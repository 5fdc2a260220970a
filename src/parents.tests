import test_tabs { css }
import server/scenarios { checkpoint, wait }
import ./account
import ./child_report
import ./children
import ./helpers/accounts { accept, choose_password, code_in, mailed_code }
import ./helpers/cast { Cast, after_story }
import ./main { play }
import ./overview
import ./people
import ./roles { Role }

with scenarios

test "a director links, invites and removes a child's parents" with test_tabs {
  play(() => {
    Cast { director, mia, .. } = Cast()
    (tab, since) = (director.open_tab("/children/{mia}"), checkpoint())
    tab.type("Someone who has an account", "bo@")
    tab.click("Bo (bo@example.com)")
    tab.click("Add as a parent")
    tab.click("Invite a new parent")
    tab.type("Their name", "Cy")
    tab.type("Their email", "rosa@example.com")
    tab.click("Send invitation")
    expect tab.is_visible("They already have an account, so choose them from the list.")
    tab.type("Their email", "cy@example.com")
    tab.click("Send invitation")
    expect not mailed_code("cy", since).is_empty()
    expect tab.texts(css(".parents li p")) == ["Ann", "Bo", "Cy"]

    tab.click("Remove Bo")
    tab.click(css("dialog button", text: "Remove"))
    expect tab.texts(css(".parents li p")) == ["Ann", "Cy"]
  })
}

test "nobody is linked twice, or after their invitation is withdrawn" {
  play(() => {
    Cast { director, mia, ann_id, .. } = Cast()
    director.send(Server.parents.link(mia, ann_id))
    director.send(Server.parents.invite(mia, "Cy", "a-typo@example.com"))
    cy_id = copy director.send(Server.children.get(mia)).parents[1].id
    director.send(Server.people.withdraw(cy_id))
    expect director.send(Server.parents.link(mia, cy_id)) fails e
      and e.message.contains("no longer")
    expect director.send(Server.children.get(mia)).parents.map(parent => parent.name) == ["Ann"]
  })
}

test "someone who is invited from a child's screen can read that child's reports, and no other's" {
  play(() => {
    (cast, since) = (Cast(), checkpoint())
    cast.director.send(Server.parents.invite(cast.mia, "Cy", "cy@example.com"))
    cy = accept("cy", mailed_code("cy", since))
    expect cy.send(Server.child_report.get(cast.mia, none)).child_name == "Mia"
    expect cy.send(Server.child_report.get(cast.leo, none)) fails e and e.kind is :not_found
  })
}

test "an address that's invited as staff can't be invited as a parent" with test_tabs {
  (name, role) = each(("Di", Role.caregiver), ("Flo", Role.director))
  play(() => {
    (Cast { director, mia, .. }, since) = (Cast(), checkpoint())
    director.send(Server.people.invite(name, "{name.lower_ascii()}@example.com", role))
    code = mailed_code(name, since)
    (everyone, since_invited) = (director.send(Server.people.list()), checkpoint())

    tab = director.open_tab("/children/{mia}")
    tab.click("Invite a new parent")
    tab.type("Their name", "Mia's aunt")
    tab.type("Their email", "{name}@example.com")
    tab.click("Send invitation")
    expect tab.texts(css(".field-error"))
      == ["That address is already invited as a {role.name}. Choose them from the list."]
    wait(1m)
    expect since_invited.outgoing_calls("MAIL {name.lower_ascii()}@example.com").is_empty()
    expect director.send(Server.people.list()) == everyone
    expect tab.texts(css(".parents li p")) == ["Ann"]
    expect accept(name, code).send(Server.account.me()).role == role
  })
}

test "staff are shown with their role, in the list to choose from and as parents" with test_tabs {
  play(() => {
    Cast { director, mia, .. } = Cast()
    director.send(Server.people.invite("Di", "di@example.com", :caregiver))
    tab = director.open_tab("/children/{mia}")
    tab.type("Someone who has an account", "example")
    expect tab.texts(css("[role=option]")) == [
      "Director (admin@example.com) · Director",
      "Rosa (rosa@example.com) · Caregiver",
      "Bo (bo@example.com)",
      "Di (di@example.com) · Caregiver",
    ]
    tab.click("Di (di@example.com) · Caregiver")
    tab.click("Add as a parent")
    expect tab.texts(css(".parents li div > *"))
      == ["Ann", "ann@example.com", "Di", "di@example.com (invited)", "Caregiver"]
  })
}

test "on a phone, a long address doesn't push the role out of the list" with test_tabs {
  set_time_limit(2m)
  play(() => {
    Cast { director, mia, .. } = Cast()
    director.send(
      Server.people.invite("Diana Wright", "diana.thompson.wright@example.com", :director)
    )
    tab = director.open_tab("/children/{mia}")
    tab.resize(360, 740)
    tab.type("Someone who has an account", "diana")
    expect not tab.overflows_horizontally(css("[role=listbox], [role=option]"))
  })
}

test "someone who is invited for two children before accepting reads both reports" {
  play(() => {
    (Cast { director, mia, leo, .. }, since) = (Cast(), checkpoint())
    director.send(Server.parents.invite(mia, "Gus", "gus@example.com"))
    _ = mailed_code("gus", since)
    since_first = checkpoint()
    director.send(Server.parents.invite(leo, "Gus", "gus@example.com"))
    gus = accept("gus", mailed_code("gus", since_first))
    expect gus.send(Server.child_report.get(mia, none)).child_name == "Mia"
    expect gus.send(Server.child_report.get(leo, none)).child_name == "Leo"
    expect gus.send(Server.overview.get()) fails e and e.kind is :forbidden
  })
}

test "inviting a parent again replaces their link, and withdrawing it takes them off their child"
    with test_tabs {
  play(() => {
    (Cast { director, leo, bo_id, .. }, since) = (after_story(), checkpoint())
    director.send(Server.parents.unlink(leo, bo_id))
    director.send(Server.parents.invite(leo, "Gus", "gus@example.com"))
    first_code = mailed_code("gus", since)

    (tab, since_first) = (director.open_tab("/people"), checkpoint())
    tab.click("More for gus@example.com")
    tab.click("Invite again")
    second_code = mailed_code("gus", since_first)
    expect second_code != first_code
    expect choose_password(first_code) fails _
    expect director.send(Server.children.get(leo)).parents.map(parent => parent.name) == ["Gus"]

    tab.click("More for gus@example.com")
    tab.click("Withdraw invitation")
    expect choose_password(second_code) fails _
    expect tab.is_visible("ann@example.com") and not tab.is_visible("gus@example.com")
    tab.visit("/children/{leo}")
    expect tab.is_visible("Nobody at home can read Leo's reports yet.")
  })
}

// What may have happened to Gus's address before he's invited as Mia's parent.
type Earlier = invited_as(Role) | invited_for_leo | given(Role) | disabled | enabled | withdrawn
type History = List<Earlier> where it.size <= 4

fn attempt(cast: Cast, step: Earlier) {
  everyone = cast.director.send(Server.people.list())
  id = everyone.first_where(it => it.email == "gus@example.com")?.id else "nobody"
  _ = cast.director.post_call(match step {
    :invited_as(role) => Server.people.invite("Gus", "gus@example.com", role)
    :invited_for_leo => Server.parents.invite(cast.leo, "Gus", "gus@example.com")
    :given(role) => Server.people.set_role(id, role)
    :disabled => Server.people.set_disabled(id, true)
    :enabled => Server.people.set_disabled(id, false)
    :withdrawn => Server.people.withdraw(id)
  })
}

test "whatever came before, a parent's link opens only their own children's reports" (
  first_role: Role?,
  history: History,
  has_capitals: Bool,
) {
  set_time_limit(2m)
  is_from_people = each(false, true)
  play(() => {
    cast = Cast()
    if first_role is some(role) { attempt(cast, :invited_as(role)) }
    for step in history { attempt(cast, step) }
    wait(1m)
    (everyone, since) = (cast.director.send(Server.people.list()), checkpoint())
    address = if has_capitals { "Gus@Example.com" } else { "gus@example.com" }
    reply = cast.director.post_call(
      if is_from_people {
        Server.people.invite("Gus", address, :parent)
      } else {
        Server.parents.invite(cast.mia, "Gus", address)
      }
    )

    wait(1m)
    mails = since.outgoing_calls("MAIL")
    if reply.status() != 200 {
      expect everyone.any(it => it.name == "Gus" and (it.is_disabled or it.role != :parent))
      expect mails.is_empty() and cast.director.send(Server.people.list()) == everyone
      return
    }

    gus = accept("gus", code_in(mails))
    expect gus.send(Server.overview.get()) fails e and e.kind is :forbidden
    for child in cast.director.send(Server.children.list()) {
      is_read = gus.post_call(Server.child_report.get(child.id, none)).status() == 200
      expect is_read == child.parents.any(it => it.name == "Gus")
    }
  })
}
