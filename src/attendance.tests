import tasks
import server/scenarios { wait }
import ../share/hours { visit }
import ./helpers/actions { page_for, unenroll }
import ./helpers/cast { Cast, today }
import ./main { play }
import ./room_day

with scenarios

fn seen_with(cast: Cast, visits: Hours) -> Seen<Attendance> {
  Seen.of(Attendance { child_id: cast.mia, name: "Mia", date: today, hours: visits })
}

test "of two caregivers who sign a child in to different rooms at once, one is told" {
  play(() => {
    cast = Cast()
    attempts = [(copy cast.rosa, copy cast.acorns), (copy cast.director, copy cast.oaks)]
    simulate(only: [], () => {
      replies = tasks.map_index(2, i => {
        attempts[i].0.post_call(Server.attendance.sign_in(seen_with(cast, []), attempts[i].1))
      })

      expect replies.count(reply => reply.status() == 200) == 1
      expect replies.count(reply => reply.contains("Someone else has just changed")) == 1
    })
  })
}

test "a child is signed in once, even if the server crashes or its disk fails" {
  set_time_limit(2m)
  play(() => {
    cast = Cast()
    same_call = cast.rosa.with_header("idempotency-key", "mia-arrives")
    signing_in = Server.attendance.sign_in(seen_with(cast, []), cast.acorns)
    _ = simulate(() => same_call.post_call(signing_in))
    same_call.send(signing_in)
    expect page_for(cast.ann, cast.mia).report.hours.size == 1
  })
}

test "a child isn't signed out before they're in, in twice, or out by a double tap" {
  play(() => {
    cast = Cast()
    expect cast.rosa.send(Server.attendance.sign_out(seen_with(cast, []))) fails e
      and e.message == "Mia isn't signed in."
    cast.rosa.send(Server.attendance.sign_in(seen_with(cast, []), cast.acorns))
    here = seen_with(cast, [visit(cast.acorns, "16:00", "")])
    expect cast.rosa.send(Server.attendance.sign_in(here, cast.acorns)) fails e
      and e.message == "Mia is already signed in."
    expect cast.rosa.send(Server.attendance.sign_out(here)) fails e
      and e.message.contains("only just arrived")
    wait(1m)
    cast.rosa.send(Server.attendance.sign_out(here))
  })
}

test "a screen that was left open overnight can't sign anyone in to yesterday" {
  play(() => {
    cast = Cast()
    wait(8h)
    expect cast.rosa.send(Server.attendance.sign_in(seen_with(cast, []), cast.acorns)) fails e
      and e.message.contains("isn't today's")
  })
}

test "a child who has left the daycare isn't listed, and can't be signed in" {
  play(() => {
    cast = Cast()
    unenroll(cast, cast.mia)
    expect cast.rosa.send(Server.attendance.sign_in(seen_with(cast, []), cast.acorns)) fails e
      and e.message == "Mia is no longer enrolled."
    day = cast.rosa.send(Server.room_day.get(cast.acorns, today))
    expect (day.roster + day.others).map(child => child.name) == ["Leo"]
  })
}

test "impossible hours are refused, each with its reason" {
  play(() => {
    Cast { rosa, mia, acorns, oaks, .. } = Cast()
    mistakes: List<(Date, List<Visit>, Text)> = [
      (today, [visit(acorns, "10:00", "09:00")], "can't leave before arriving"),
      (today, [visit(acorns, "10:00", "10:00")], "in the minute that they arrived"),
      (today, [visit(acorns, "08:00", "10:00"), visit(oaks, "09:00", "")], "overlap"),
      (today, [visit(acorns, "08:00", ""), visit(acorns, "09:00", "")], "overlap"),
      (today, [visit(acorns, "16:05", "")], "hasn't come yet"),
      (today, [visit(acorns, "08:00", "16:05")], "hasn't come yet"),
      (today.with_day(2), [visit(acorns, "08:00", "")], "hasn't come yet"),
      (today, [visit("attic", "08:00", "")], "no such room"),
    ]

    for (date, visits, reason) in mistakes {
      expect rosa.send(Server.attendance.correct(mia, date, Edit.of(List<Visit>(), visits))) fails e
        and e.message.contains(reason)
    }
  })
}

test "a correction is put in order, and can't undo another that it hasn't seen" {
  play(() => {
    Cast { rosa, director, mia, acorns, .. } = Cast()
    typed: List<Visit> = [visit(acorns, "13:00", ""), visit(acorns, "08:00", "10:00")]
    correction = Server.attendance.correct(mia, today, Edit.of(List<Visit>(), typed))
    expect rosa.send(correction) == typed.reversed()
    stale =
      Server.attendance.correct(mia, today, Edit.of(List<Visit>(), [visit(acorns, "09:00", "")]))
    expect director.send(stale) fails e and e.code == "changed_elsewhere"
  })
}
