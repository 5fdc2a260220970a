// Signing out or moving a whole room at once.
import calls { Edit }
import tasks
import time { Date }
import server/scenarios { TestClient, wait }
import ../share/hours { at, visit, Hours, Visit }
import ./attendance { Departure, Leaver }
import ./cast { Cast, today, yesterday }
import ./child_care { give }
import ./child_report
import ./children { Details }
import ./entries { NewEntry }
import ./main { play }
import ./parents
import ./people { invited }
import ./report { texts_of }
import ./room_day
import ./ticks { tick }

with scenarios

// Cy is Kai's parent.
data Closing { cast: Cast, kai: Text, cy: TestClient }

// It's 18:00. Mia, Leo and Kai have been in Acorns since 8:00, and Ann and Cy have ticked today.
fn closing_time() -> Closing {
  (cast, (cy, cy_id)) = (Cast(), invited("Cy"))
  kai = enroll(cast, "Kai")
  cast.director.send(Server.parents.link(kai, cy_id))
  wait(2h)
  for child_id in [copy cast.mia, copy cast.leo, copy kai] { cast.set_hours(child_id, "08:00", "") }
  _ = cast.record(:meal, "11:30", "Lunch")
  nap = NewEntry { kind: :nap, time: at("12:30"), until: at("14:30"), text: "Slept" }
  _ = cast.rosa.send(Server.entries.add(cast.acorns, today, nap))
  _ = cast.record(:activity, "17:00", "Story")
  music = NewEntry { kind: :activity, time: at("17:00"), until: none, text: "Music" }
  _ = cast.rosa.send(Server.entries.add(cast.oaks, today, music))
  tick(cast.ann, cast.mia)
  tick(cy, kai)
  Closing { cast, kai, cy }
}

fn enroll(cast: Cast, name: Str) -> Text {
  cast.director.send(Server.children.enroll(name, cast.acorns))
}

// The hours of Acorns' children, in order of name.
fn all_hours(cast: Cast, date: Date = today) -> List<Hours> {
  everyone(cast, date).map(child => child.hours)
}

// Acorns' children as they are now, in order of name.
fn everyone(cast: Cast, date: Date = today) -> List<Leaver> {
  roster = cast.rosa.send(Server.room_day.get(cast.acorns, date)).roster
  roster.map(child => Leaver { child_id: child.child_id, hours: child.hours })
}

fn leaving(
  cast: Cast,
  checked: List<Leaver>,
  departure: Departure = Departure {},
  date: Date = today,
) -> calls.ExportCall<()> {
  Server.attendance.everyone_left(cast.acorns, date, checked, departure)
}

test "a room that goes home during its nap has the nap cut short" {
  play(() => {
    cast = closing_time().cast
    cast.rosa.send(leaving(cast, everyone(cast), Departure { time: at("13:15") }))
    page = cast.ann.send(Server.child_report.get(cast.mia, today))
    expect texts_of(page.report.lines) == ["Lunch", "Slept"]
    expect page.report.lines[1] is :entry(nap)
      and (nap.time, nap.note.until) == (at("12:30"), some(at("13:15")))
    expect page.totals.minutes_slept == 45
  })
}

// Mia comes last, so Kai and Leo have already been signed out when she's refused.
test "each mistake is refused with its reason, and then nobody's hours change" {
  play(() => {
    cast = closing_time().cast
    cast.set_hours(cast.mia, "09:00", "")
    give(cast, cast.mia, "17:45", :medicine, "Drops")
    (was, all) = (all_hours(cast), everyone(cast))
    mistakes: List<(List<Leaver>, Departure, Text)> = [
      ([], Departure {}, "Check at least one child."),
      (all, Departure { to_room_id: cast.acorns }, "Choose home or another room."),
      (all, Departure { to_room_id: "attic" }, "There's no such room."),
      (all, Departure { time: at("18:01") }, "That time hasn't come yet."),
      (all, Departure { time: at("08:59") }, "Mia can't leave before arriving."),
      (all, Departure { to_room_id: cast.oaks, time: at("08:59") }, "Mia can't leave before"),
      (all, Departure { time: at("09:00") }, "Mia can't leave in the minute that they arrived."),
      (all, Departure { time: at("17:44") }, "would leave out Mia's medicine at 17:45."),
      (all + all, Departure { to_room_id: cast.oaks }, "Kai isn't signed in to this room."),
    ]

    for (checked, departure, reason) in mistakes {
      expect cast.rosa.send(leaving(cast, checked, departure)) fails e
        and e.message.contains(reason)
    }

    expect cast.rosa.send(
      Server.attendance.everyone_left(cast.oaks, today, all, Departure {})
    ) fails e and e.message == "Kai isn't signed in to this room."
    expect cast.ann.send(leaving(cast, all)) fails e and e.kind is :forbidden
    expect all_hours(cast) == was
  })
}

test "a form that's sent after midnight with no time is refused" {
  play(() => {
    cast = closing_time().cast
    (was, all) = (all_hours(cast), everyone(cast))
    wait(6h)
    expect cast.rosa.send(leaving(cast, all)) fails e and e.message.contains("isn't today's")
    expect all_hours(cast) == was
  })
}

test "a move in the minute that a child arrived replaces their visit" {
  play(() => {
    Closing { cast, kai, .. } = closing_time()
    cast.set_hours(kai, "17:00", "")
    to_oaks = Departure { to_room_id: cast.oaks, time: at("17:00") }
    cast.rosa.send(leaving(cast, everyone(cast), to_oaks))
    in_oaks = visit(cast.oaks, "17:00", "")
    moved: List<Visit> = [visit(cast.acorns, "08:00", "17:00"), in_oaks]
    expect all_hours(cast) == [[in_oaks], moved, moved]
  })
}

test "a child who is no longer enrolled can go home, or be moved on an earlier day but not today" {
  play(() => {
    cast = closing_time().cast
    cast.set_hours(cast.mia, "08:00", "", date: yesterday)
    was = cast.director.send(Server.children.get(cast.mia)).details
    change = Edit.of(was, Details { ..was, is_enrolled: false })
    _ = cast.director.send(Server.children.update(cast.mia, change))
    to_oaks = Departure { to_room_id: cast.oaks, time: at("17:00") }
    expect cast.rosa.send(leaving(cast, everyone(cast), to_oaks)) fails e
      and e.message == "Mia is no longer enrolled."
    cast.rosa.send(leaving(cast, everyone(cast)))
    expect all_hours(cast)[2] == [visit(cast.acorns, "08:00", "18:00")]

    cast.rosa.send(leaving(cast, [copy everyone(cast, yesterday)[2]], to_oaks, yesterday))
    expect all_hours(cast, yesterday)[2]
      == [visit(cast.acorns, "08:00", "17:00"), visit(cast.oaks, "17:00", "")]
  })
}

test "of two caregivers who save at once, one is told and changes nothing" {
  play(() => {
    cast = closing_time().cast
    all = everyone(cast)
    to_oaks = Departure { to_room_id: cast.oaks, time: at("17:00") }
    attempts = [
      (copy cast.rosa, leaving(cast, all[..2], Departure { time: at("17:30") })),
      (copy cast.director, leaving(cast, all[1..], to_oaks)),
    ]

    stayed: List<Visit> = [visit(cast.acorns, "08:00", "")]
    home: List<Visit> = [visit(cast.acorns, "08:00", "17:30")]
    moved: List<Visit> = [visit(cast.acorns, "08:00", "17:00"), visit(cast.oaks, "17:00", "")]
    simulate(only: [], () => {
      replies = tasks.map_index(2, i => attempts[i].0.post_call(attempts[i].1))
      expect replies.count(reply => reply.status() == 200) == 1
      expect replies.count(reply => reply.contains("Leo's hours have changed.")) == 1
      expect all_hours(cast)
        == if replies[0].status() == 200 { [home, home, stayed] } else { [stayed, moved, moved] }
    })
  })
}

test "a room is moved once, even if the server crashes or its disk fails" {
  set_time_limit(2m)
  play(() => {
    cast = closing_time().cast
    same_call = cast.rosa.with_header("idempotency-key", "acorns-joins-oaks")
    moving = leaving(cast, everyone(cast), Departure { to_room_id: cast.oaks, time: at("17:00") })
    _ = simulate(() => same_call.post_call(moving))
    same_call.send(moving)
    moved: List<Visit> = [visit(cast.acorns, "08:00", "17:00"), visit(cast.oaks, "17:00", "")]
    expect all_hours(cast) == [moved, moved, moved]
  })
}
