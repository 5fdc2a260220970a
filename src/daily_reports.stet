// Every child's report on one day, so that staff can see which have been read at home.
import time { Date }
import server/backend { Now, Staff }
import ../share/care { CareKind }
import ../share/hours { Hours }
import ./access { ChildFile }
import ./account
import ./records
import ./report
import ./state { State }
import ./ticks { ReadStatus }

pub data ParentStatus { key id: Text, name: Text, status: ReadStatus }

pub data ReportSummary {
  child_id: Text,
  child_name: Text,
  hours: Hours,
  entry_count: Int,
  exception_count: Int,
  parents: List<ParentStatus>,

  // This is empty once one of the parents has ticked the report as it now stands.
  unread_serious_kinds: List<CareKind>,
}

pub data DailyReports { date: Date, today: Date, reports: List<ReportSummary> }

export query get(staff: Staff, db: State, now: Now, date: Date?) -> DailyReports {
  today = db.clock_at(now).date
  day = date else today
  everyone = access.all_files(db, staff).map(file => summarize(db, file, day))
  DailyReports { date: day, today, reports: everyone.filter(child => not child.hours.is_empty()) }
}

fn summarize(db: State, file: ChildFile, date: Date) -> ReportSummary {
  spec whole = file.report(db, date)
  spec is_read = any id in file.child.parent_ids {
    records.saved_tick(db, file.id, date, id) == whole
  }

  claim if is_read {
    result.unread_serious_kinds.size == 0
  } else {
    report.are_serious_kinds(result.unread_serious_kinds, whole.lines)
  }

  current = file.report(db, date)
  parents = file.child.parent_ids.map(id => ParentStatus {
    id,
    name: account.name_of(db, id),
    status: ticks.status(db, file, date, id),
  })

  ReportSummary {
    child_id: file.id,
    child_name: file.child.name,
    hours: current.hours,
    entry_count: current.lines.count(line => line is :entry(_)),
    exception_count: current.lines.count(line => line is :entry(shown) and shown.is_exception),
    unread_serious_kinds: if parents.any(parent => parent.status is :read) {
      []
    } else {
      current.serious_kinds()
    },
    parents,
  }
}
