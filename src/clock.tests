import calls { Seen }
import server/scenarios { wait }
import ../share/hours { at, visit }
import ./attendance { Attendance }
import ./child_report
import ./entries { NewEntry }
import ./family
import ./helpers/cast { Cast }
import ./main { play }
import ./report { texts_of, NoteText, Report }

test "an evening in Los Angeles is still that day, though it's the next in UTC" {
  clock = in_zone("America/Los_Angeles", time.parse("2027-03-02T01:30:59Z") else never)
  expect "{clock.date}" == "2027-03-01" and clock.time == at("17:30")
}

// ## When the clocks change
// In 2027, New York's go from 02:00 to 03:00 on March 14, and from 02:00 to 01:00 on November 7.

const new_york = "America/New_York"

fn moment(text: Str) -> Moment { time.parse(text) else panic("that isn't a moment") }

fn reading(zone_name: Str, when: Str) -> Text {
  clock = in_zone(zone_name, moment(when))
  "{clock.date} {clock.time.hour.zero_pad(2)}:{clock.time.minute.zero_pad(2)}"
}

test reading {
  new_york, "2027-03-14T05:00:00Z"           => "2027-03-14 00:00"
  new_york, "2027-03-14T06:59:59Z"           => "2027-03-14 01:59"
  new_york, "2027-03-14T07:00:00Z"           => "2027-03-14 03:00"
  new_york, "2027-03-15T03:59:59Z"           => "2027-03-14 23:59"
  new_york, "2027-03-15T04:00:00Z"           => "2027-03-15 00:00"
  new_york, "2027-11-07T04:00:00Z"           => "2027-11-07 00:00"
  new_york, "2027-11-07T05:30:00Z"           => "2027-11-07 01:30"
  new_york, "2027-11-07T06:00:00Z"           => "2027-11-07 01:59"
  new_york, "2027-11-07T06:30:00Z"           => "2027-11-07 01:59"
  new_york, "2027-11-07T07:00:00Z"           => "2027-11-07 02:00"
  new_york, "2027-11-08T04:59:59Z"           => "2027-11-07 23:59"
  new_york, "2027-11-08T05:00:00Z"           => "2027-11-08 00:00"
  "America/Santiago", "2027-04-04T03:30:00Z" => "2027-04-03 23:59"
  "America/Santiago", "2027-09-05T04:00:00Z" => "2027-09-05 01:00"
}

test "the clock never runs backwards, at any zone's next two changes" {
  set_time_limit(2m)
  for name in tzdata.names() {
    zone = tzdata.load(name) else never
    var change = moment("2027-01-01T00:00:00Z")
    for _ in 0..2 {
      change = zone.next_change(change) else break
      moments = [change - 1ms, change, change + 29m, change + 59m, change + 1h, change + 2h]
      readings = moments.map(now => in_zone(name, now)).map(clock => (clock.date, clock.time))
      expect readings == readings.sorted()
    }
  }
}

fn wait_until(when: Str) { wait(moment(when) - Clock.now()) }

fn Cast.mia_now(self) -> Seen<Attendance> {
  page = @rosa.send(Server.child_report.get(@mia, none))
  Seen.of(Attendance { child_id: @mia, name: "Mia", date: page.date, hours: page.report.hours })
}

fn Cast.record_now(self, text: NoteText) {
  _ = @rosa.send(Server.entries.add(@acorns, @mia_now().value.date, NewEntry {
    time: none,
    until: none,
    text,
  }))
}

// Mia comes 30 minutes before the clocks change, and leaves 10 minutes after.
fn Cast.visit_across(self, change: Str) -> Report {
  wait(moment(change) - 40m - Clock.now())
  @record_now("Before she came")
  wait(10m)
  @rosa.send(Server.attendance.sign_in(@mia_now(), @acorns))
  wait(15m)
  @record_now("While she was here")
  wait(25m)
  @rosa.send(Server.attendance.sign_out(@mia_now()))
  wait(30m)
  @record_now("After she left")
  @ann.send(Server.child_report.get(@mia, none)).report
}

test "a visit spans the clocks going forward, and that day ends after 23 hours" with scenarios {
  play(() => {
    cast = Cast(new_york)
    shown = cast.visit_across("2027-03-14T07:00:00Z")
    expect shown.hours == [visit(cast.acorns, "01:30", "03:10")]
    expect texts_of(shown.lines) == ["While she was here"]

    wait_until("2027-03-15T03:59:00Z")
    cast.rosa.send(Server.attendance.sign_in(cast.mia_now(), cast.acorns))
    wait(1m)
    expect cast.mia_now().value.hours.is_empty()
    home = cast.ann.send(Server.family.get())
    expect "{home.today}" == "2027-03-15"
    expect home.children[0].days.map(day => "{day.date}") == ["2027-03-14"]
  })
}

test "a visit spans the clocks going back, and that day ends after 25 hours" with scenarios {
  play(() => {
    wait_until("2027-11-07T04:00:00Z")
    cast = Cast(new_york)
    shown = cast.visit_across("2027-11-07T06:00:00Z")
    expect shown.hours == [visit(cast.acorns, "01:30", "01:59")]
    expect texts_of(shown.lines) == ["While she was here"]

    wait_until("2027-11-08T04:59:00Z")
    expect cast.ann.send(Server.child_report.get(cast.mia, none)).report == shown
    wait(1m)
    expect cast.mia_now().value.hours.is_empty()
  })
}
