// A parent's own children, and which of their reports are waiting to be read.
import time { Date }
import server/backend { Now, User }
import ../share/care { CareKind }
import ../share/hours { Hours }
import ./access { ChildFile }
import ./records
import ./report { Line, Report }
import ./state { State }
import ./ticks { ReadStatus }

pub data DaySummary {
  key date: Date,
  hours: Hours,
  line_count: Int,
  latest: Line?,
  serious_kinds: List<CareKind>,
  status: ReadStatus,
}

// `days` has the recent days on which the child came, latest first.
pub data OwnChild { key id: Text, name: Text, room_id: Text, days: List<DaySummary> }

pub data Family { today: Date, children: List<OwnChild> }

const recent_days = 14

export query get(user: User, db: State, now: Now) -> Family {
  // It lists the user's own children and no others, and sums up each day from its true report.
  claim succeeds and every child in result.children { records.is_parent(db, user.id, child.id) }
  claim succeeds and every id: Text {
    if records.is_parent(db, user.id, id) {
      any child in result.children { child.id == id }
    }
  }

  claim succeeds and every child in result.children {
    every day in child.days { is_true_summary(day, db, child.id, user.id) }
  }

  claim succeeds
    and every child in result.children { misses_no_day(child, db, recent_dates(result.today)) }

  // The proof in privacy.stet compares the screen a child at a time.
  spec files = access.own_files(db, user)
  claim succeeds and result.children.size == files.size and every i in 0..files.size {
    identical(result.children[i], own_child(db, files[i], recent_dates(result.today), user.id))
  }

  today = db.clock_at(now).date
  dates = recent_dates(today)
  children = access.own_files(db, user).map(file => own_child(db, file, dates, user.id))
  Family { today, children }
}

pub fn recent_dates(today: Date) -> List<Date> {
  (today.plus_days(1 - recent_days) else today).through(today).reversed()
}

pub fn own_child(db: State, file: ChildFile, dates: [Date], parent_id: Str) -> OwnChild {
  claim result.id == file.id
    and every day in result.days { is_true_summary(day, db, file.id, parent_id) }

  claim misses_no_day(result, db, dates)

  days = dates.map(date => summarize(db, file, date, parent_id))
  OwnChild {
    id: file.id,
    name: file.child.name,
    room_id: file.child.room_id,
    days: days.filter(day => not day.hours.is_empty()),
  }
}

pub fn summarize(db: State, file: ChildFile, date: Date, parent_id: Str) -> DaySummary {
  claim result.date == date and is_true_summary(result, db, file.id, parent_id)
  claim result.hours == records.saved_day(db, file.id, date).hours

  current = file.report(db, date)
  DaySummary {
    date,
    hours: current.hours,
    line_count: current.lines.size,
    latest: current.lines.last(),
    serious_kinds: current.serious_kinds(),
    status: ticks.status(db, file, date, parent_id),
  }
}

spec fn is_true_summary(summary: DaySummary, db: State, child_id: Text, parent_id: Text) -> Bool {
  opaque

  any whole: Report {
    records.is_true_report(whole, db, child_id, summary.date)
      and summary.hours == whole.hours
      and summary.line_count == whole.lines.size
      and summary.latest == whole.lines.last()
      and report.are_serious_kinds(summary.serious_kinds, whole.lines)
      and summary.status == ticks.status_of(whole, db, child_id, summary.date, parent_id)
  }
}

// None of these dates is left out if the child came on it.
spec fn misses_no_day(child: OwnChild, db: State, dates: [Date]) -> Bool {
  every date in dates {
    if records.saved_day(db, child.id, date).hours.size > 0 {
      any day in child.days { day.date == date }
    }
  }
}
