// A parent's own children, and which of their reports are waiting to be read.
import time { Date }
import server/backend { Now, User }
import ../share/hours { Hours }
import ./access { ChildFile }
import ./report { Line }
import ./state { State }
import ./ticks { ReadStatus }

pub data DaySummary {
  key date: Date,
  hours: Hours,
  line_count: Int,
  latest: Line?,
  status: ReadStatus,
}

// `days` has the recent days on which the child came, latest first.
pub data OwnChild { key id: Text, name: Text, room_id: Text, days: List<DaySummary> }

pub data Family { today: Date, children: List<OwnChild> }

const recent_days = 14

export query get(user: User, db: State, now: Now) -> Family {
  today = db.clock_at(now).date
  dates = (today.plus_days(1 - recent_days) else today).through(today).reversed()
  children = access.own_child_ids(db, user).map(id => {
    own_child(db, access.child_file(db, user, id), dates, user.id)
  })

  Family { today, children }
}

fn own_child(db: State, file: ChildFile, dates: [Date], parent_id: Str) -> OwnChild {
  days = dates.map(date => summarize(db, file, date, parent_id))
  OwnChild {
    id: file.id,
    name: file.child.name,
    room_id: file.child.room_id,
    days: days.filter(day => not day.hours.is_empty()),
  }
}

pub fn summarize(db: State, file: ChildFile, date: Date, parent_id: Str) -> DaySummary {
  current = file.report(db, date)
  DaySummary {
    date,
    hours: current.hours,
    line_count: current.lines.size,
    latest: current.lines.last(),
    status: ticks.status(db, file, date, parent_id),
  }
}
