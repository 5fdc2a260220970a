import calls { Edit, Seen }
import server/access_test { Customer }
import server/scenarios { TestClient, anonymous }
import server/two_worlds
import ../share/care { CareDetail, nap_until }
import ../share/hours { at, visit, Visit }
import ./account
import ./attendance { Departure, Leaver }
import ./child_care
import ./children
import ./daycare
import ./entries { NewEntry }
import ./exceptions { Wording }
import ./helpers/accounts { invited, signed_in }
import ./helpers/actions { adding, care_log, give, page_for, tick }
import ./helpers/cast { Cast, ordinary_day, today }
import ./main { play }
import ./messages
import ./parents
import ./people
import ./report { Message }
import ./room_day
import ./rooms
import ./state { Name }
import ./ticks

with scenarios

// This fails if a family can see or change what's another's, or use what's only for staff. It finds
// each export by itself.
test "each route keeps users apart" {
  set_time_limit(10m)
  access_test.run(play, set_up_family, [
    :shared("/_calls/reset/*"),
    :shared("/_calls/daycare/get"),
    :shared("/_calls/rooms/list"),
  ])
}

// What a lower role may use is listed after `except`, so that a new route is refused too.
const only_for_directors = """
  /_calls/people/* /_calls/rooms/* /_calls/daycare/* /_calls/children/* /_calls/parents/*
  except /_calls/rooms/list /_calls/daycare/get
  """

const only_for_staff = """
  /_calls/attendance/* /_calls/child_care/* /_calls/daily_reports/* /_calls/entries/*
  /_calls/exceptions/* /_calls/messages/* /_calls/overview/* /_calls/room_day/*
  """

// This is called for each of two families, on one server.
fn set_up_family(name: Str) -> Customer {
  ((parent, parent_id), director) = (invited(name), signed_in("admin"))
  (signed_out, _) = invited("old-{name}")
  expect signed_out.post("/_calls/sign_out", "").status() == 204
  (caregiver, _) = invited("caregiver-{name}", :caregiver)
  (leaver, leaver_id) = invited("left-{name}", :caregiver)
  child_id = child_with_a_report(director, name)
  director.send(Server.parents.link(child_id, parent_id))
  tick(parent, child_id)
  Customer {
    people: [parent],
    staff: [copy director, copy caregiver],
    staff_only: [only_for_directors, only_for_staff],
    refused: [(signed_out, "/_calls/account/me"), (caregiver, only_for_directors)],
    leavers: [(leaver, director.new_call(Server.people.set_disabled(leaver_id, true)))],
  }
}

fn child_with_a_report(director: TestClient, name: Str) -> Text {
  room_id = director.send(Server.rooms.add("Room {name.size}"))
  child_id = director.send(Server.children.enroll("{name} junior", room_id))
  _ = director.send(Server.attendance.correct(child_id, today, Edit.of(List<Visit>(), [
    visit(room_id, "07:00", "08:50"),
  ])))
  nap = NewEntry { kind: :nap, time: at("08:00"), until: at("08:45"), text: "{name} slept" }
  nap_id = director.send(Server.entries.add(room_id, today, nap))
  director.send(Server.exceptions.add(today, nap_id, child_id, Wording {
    text: "{name} woke",
    until: at("08:15"),
  }))

  details: List<CareDetail> = [
    :diaper(:wet), :diaper(:soiled), :diaper(:dry), :bottle(90), nap_until(none), :medicine,
    :injury,
  ]
  for detail in details {
    _ = director.send(adding(child_id, "08:30", detail, "{name}'s care"))
  }

  child_id
}

// ## Secrets
// Each of these plays a scene twice, changing only a secret, and fails if any route then sends an
// outsider something different.

test "a parent can't tell what another's email address is" {
  set_time_limit(10m)
  two_worlds.run(play, worlds => {
    cast = ordinary_day()
    _ = worlds.secretly_either(
      owner: cast.director,
      outsiders: [cast.ann, anonymous()],
      () => cast.director.post_call(Server.people.invite("Cy", "cy@example.com", :parent)),
      () => cast.director.post_call(Server.people.invite("Cy", "si@example.com", :parent)),
    )
    pry(cast)
  })
}

test "a parent can't tell another child's hours or exceptions, or what happened after pickup" {
  set_time_limit(10m)
  two_worlds.run(play, worlds => {
    cast = ordinary_day()
    lunch = copy cast.log()[2].entry.id
    _ = worlds.secretly_either(
      owner: cast.rosa,
      outsiders: [cast.ann, anonymous()],
      () => finish_leos_day(cast, lunch, "14:00", "Ate well"),
      () => finish_leos_day(cast, lunch, "15:00", "Felt sick"),
    )
    pry(cast)
  })
}

fn finish_leos_day(cast: Cast, lunch: Str, left: Str, text: Str) -> scenarios.Reply {
  cast.set_hours(cast.leo, "09:30", left)
  _ = cast.record(:meal, "13:30", text)
  cast.rosa.post_call(Server.exceptions.add(today, lunch, cast.leo, Wording { text, until: none }))
}

test "a parent can't tell anything of another child's care" {
  set_time_limit(10m)
  two_worlds.run(play, worlds => {
    cast = ordinary_day()
    cast.set_hours(cast.mia, "08:00", "15:00")
    _ = worlds.secretly(owner: cast.rosa, outsiders: [cast.ann, anonymous()], () => {
      give(cast, cast.leo, "12:30", nap_until(at("13:00")))
      cast.rosa.post_call(adding(cast.leo, "10:00", :medicine, "Ear drops"))
    })

    give(cast, cast.mia, "10:00", :diaper(:wet))
    pry(cast)
  })
}

test "a parent can't tell whether anyone else has ticked a report, even their own child's" {
  set_time_limit(10m)
  two_worlds.run(play, worlds => {
    (cast, (cy, cy_id)) = (ordinary_day(), invited("Cy"))
    cast.director.send(Server.parents.link(cast.mia, cy_id))
    shown = Seen.of(page_for(cy, cast.mia).report)
    _ = worlds.secretly(owner: cy, outsiders: [cast.ann, anonymous()], () => {
      tick(cast.bo, cast.leo)
      cy.post_call(Server.ticks.mark_read(cast.mia, today, shown))
    })

    pry(cast)
  })
}

// Has the outsiders make the calls whose arguments the tests above can't make up.
fn pry(cast: Cast) {
  _ = cast.ann.send(Server.account.rename(Edit.of(Name("Ann"), Name("Annie"))))
  tick(cast.ann, cast.mia)
  expect tick(cast.ann, cast.leo) fails e and e.kind is :not_found
  day = cast.rosa.send(Server.room_day.get(cast.acorns, today))
  (leo, painting) = (day.roster[0], day.log[1].entry)
  tower = painting.exceptions[0]
  visits: List<Visit> = leo.hours
  leaver = Leaver { child_id: cast.leo, hours: leo.hours }
  settings = cast.rosa.send(Server.daycare.get())
  give(cast, cast.leo, "09:45", :bottle(90))
  bottle = copy care_log(cast, cast.leo)[0].record
  for (outsider, refusal) in [(copy cast.ann, 403), (anonymous(), 401)] {
    replies = [
      outsider.post_call(Server.attendance.sign_in(Seen.of(leo), cast.oaks)),
      outsider.post_call(Server.attendance.sign_out(Seen.of(leo))),
      outsider.post_call(
        Server.attendance.everyone_left(cast.acorns, today, [leaver], Departure {})
      ),
      outsider.post_call(Server.attendance.correct(cast.leo, today, Edit.of(visits, []))),
      outsider.post_call(Server.daycare.update(Edit.of(settings, settings))),
      outsider.post_call(
        Server.entries.update(today, painting.id, Edit.of(painting.details, painting.details))
      ),
      outsider.post_call(Server.room_day.get(cast.acorns, today)),
      outsider.post_call(Server.entries.end_nap(today, day.log[3].entry.id)),
      outsider.post_call(
        Server.messages.save(cast.leo, today, Edit.of(Message(""), Message("Hi")))
      ),
      outsider.post_call(Server.entries.delete(Seen.of(painting))),
      outsider.post_call(
        Server.exceptions.update(
          today,
          painting.id,
          cast.leo,
          Edit.of(tower.wording, tower.wording),
        )
      ),
      outsider.post_call(Server.exceptions.remove(Seen.of(tower))),
      outsider.post_call(Server.child_care.list(cast.leo, today)),
      outsider.post_call(adding(cast.leo, "10:00", :diaper(:dry))),
      outsider.post_call(
        Server.child_care.update(cast.leo, today, bottle.id, Edit.of(bottle.typed, bottle.typed))
      ),
      outsider.post_call(Server.child_care.delete(Seen.of(bottle))),
    ]

    expect replies.all(reply => reply.status() == refusal)
  }
}
