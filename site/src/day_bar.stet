// A picture of one child's day in a room: a bar for each visit, and a dot for each entry in
// their report. A ring marks an exception.
import locale
import time
import ../../share/hours { ClockTime }
import ../../src/attendance { Attendance }
import ../../src/room_day { RoomDay }
import ./audience { Occasion }
import ./room_facts { is_today }

// The whole hours that the bars run between.
data Scale { first_hour: Int, last_hour: Int }

// This is a usual day, stretched to fit anyone who came earlier or stayed later.
fn Scale.new(day: RoomDay) -> Scale {
  var scale = Scale { first_hour: 7, last_hour: 18 }
  for child in day.roster {
    for visit in child.hours {
      scale.first_hour = min(scale.first_hour, visit.arrived.hour)
      scale.last_hour = max(scale.last_hour, end_of(visit, day).hour + 1)
    }
  }

  scale
}

fn Scale.percent(self, at: ClockTime) -> F64 {
  minutes = (at.hour - @first_hour) * 60 + at.minute
  F64(minutes * 100) / F64((@last_hour - @first_hour) * 60)
}

const last_minute: ClockTime = time.TimeOfDay { hour: 23, minute: 59, second: 0, ms: 0 }

fn end_of(visit: hours.Visit, day: RoomDay) -> ClockTime {
  visit.left else if is_today(day) { day.now.time } else { last_minute }
}

// The words beside it say the same, so a screen reader skips this.
pub view DayBar(child: Attendance, day: RoomDay) {
  live scale = Scale(day)

  <div class="track" aria-hidden="true">
    for i, visit in child.hours if visit.room_id == day.room_id key i {
      (from, to) = (@scale.percent(visit.arrived), @scale.percent(end_of(visit, day)))
      <span
        class="stay"
        style.left="{from.round_to(1)}%"
        style.width="{(to - from).round_to(1)}%"
      ></span>
    }
    for entry in day.log.map(logged => logged.entry) if Occasion(entry).reaches(child, day) {
      <span
        class="dot kind-{entry.details.kind.name}"
        class.ring={entry.exceptions.any(it => it.child_id == child.child_id)}
        style.left="{@scale.percent(entry.details.time).round_to(1)}%"
      ></span>
    }
  </div>
}

pub view HourLabels(day: RoomDay) {
  live scale = Scale(day)

  <div class="hour-labels" aria-hidden="true">
    for hour in @scale.first_hour + 1..@scale.last_hour if hour % 3 == 0 {
      at = time.TimeOfDay.of(hour, 0, 0) else continue
      <small style.left="{@scale.percent(at).round_to(1)}%">{locale.time(at)}</small>
    }
  </div>
}
