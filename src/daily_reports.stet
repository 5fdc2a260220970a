// Every child's report on one day, so that staff can see which have been read at home.
import time { Date }
import server/backend { Now, Staff }
import ../share/hours { Hours }
import ./access { ChildFile }
import ./account
import ./state { State }
import ./ticks { ReadStatus }

pub data ParentStatus { key id: Text, name: Text, status: ReadStatus }

pub data ReportSummary {
  child_id: Text,
  child_name: Text,
  hours: Hours,
  entry_count: Int,
  exception_count: Int,
  parents: List<ParentStatus>,
}

pub data DailyReports { date: Date, today: Date, reports: List<ReportSummary> }

export query get(staff: Staff, db: State, now: Now, date: Date?) -> DailyReports {
  today = db.clock_at(now).date
  day = date else today
  everyone = access.all_files(db, staff).map(file => summarize(db, file, day))
  DailyReports { date: day, today, reports: everyone.filter(child => not child.hours.is_empty()) }
}

fn summarize(db: State, file: ChildFile, date: Date) -> ReportSummary {
  current = file.report(db, date)
  ReportSummary {
    child_id: file.id,
    child_name: file.child.name,
    hours: current.hours,
    entry_count: current.lines.count(line => line is :entry(_)),
    exception_count: current.lines.count(line => line is :entry(shown) and shown.is_exception),
    parents: file.child.parent_ids.map(id => ParentStatus {
      id,
      name: account.name_of(db, id),
      status: ticks.status(db, file, date, id),
    }),
  }
}
