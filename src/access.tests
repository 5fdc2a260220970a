import server/access_test { Customer }
import server/scenarios { anonymous }
import server/two_worlds
import ./account { signed_in }
import ./main { play }
import ./people { invited }

// This fails if a user can see or change what's another's, or use what's only for staff. It finds
// each export by itself.
test "each route keeps users apart" with scenarios {
  set_time_limit(5m)
  access_test.run(play, set_up_users, [
    :shared("/_calls/reset/*"),
    :shared("/_calls/daycare/get"),
    :shared("/_calls/rooms/list"),
  ])
}

// The test above lets a `:shared` route send anything. This one plays a scene twice, changing only
// a secret, and fails if any route then sends an outsider something different.
test "a parent can't tell what another's email address is" with scenarios {
  set_time_limit(5m)
  two_worlds.run(play, worlds => {
    (admin, (bo, _)) = (signed_in("admin"), invited("bo"))
    _ = worlds.secretly_either(
      owner: admin,
      outsiders: [bo, anonymous()],
      () => admin.post_call(Server.people.invite("Ann", "ann@example.com", :parent)),
      () => admin.post_call(Server.people.invite("Ann", "amy@example.com", :parent)),
    )
  })
}

// What a lower role may use is listed after `except`, so that a new route is refused too.
const only_for_directors = """
  /_calls/people/* /_calls/rooms/* /_calls/daycare/* /_calls/children/* /_calls/parents/*
  except /_calls/rooms/list /_calls/daycare/get
  """

// This is called for each of two families, on one server.
fn set_up_users(name: Str) -> Customer {
  ((parent, _), (signed_out, _), director) =
    (invited(name), invited("old-{name}"), signed_in("admin"))
  expect signed_out.post("/_calls/sign_out", "").status() == 204
  (caregiver, _) = invited("caregiver-{name}", :caregiver)
  (leaver, leaver_id) = invited("left-{name}", :caregiver)
  Customer {
    people: [parent],
    staff: [copy director, copy caregiver],
    staff_only: [
      only_for_directors,
      "/_calls/attendance/*",
      "/_calls/daily_reports/*",
      "/_calls/entries/*",
      "/_calls/exceptions/*",
      "/_calls/overview/*",
      "/_calls/room_day/*",
    ],
    refused: [(signed_out, "/_calls/account/me"), (caregiver, only_for_directors)],
    leavers: [(leaver, director.new_call(Server.people.set_disabled(leaver_id, true)))],
  }
}
