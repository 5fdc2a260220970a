// What claims mean by the saved records. These read the tables directly, and on purpose don't ask
// access.stet, or a wrong key there would change the claims along with the code.
import time { Date }
import server/private_rows
import ./report { ChildDay, Report, tells_of, was_there_for }
import ./state { State }

pub spec fn is_parent(db: State, user_id: Text, child_id: Text) -> Bool {
  db.children.row(child_id) is some(child) and child.parent_ids.has(user_id)
}

pub spec fn saved_day(db: State, child_id: Text, date: Date) -> ChildDay {
  db.child_days.row((child_id, date))?.read(private_rows.read_as(child_id)) else ChildDay {}
}

// Rules 1 and 2: `shown` has one line for each of that date's entries that this child was there
// for, with any exception in its place, and no other line.
pub spec fn is_true_report(shown: Report, db: State, child_id: Text, date: Date) -> Bool {
  day = saved_day(db, child_id, date)
  has_nothing_extra = every line in shown.lines {
    any key: (Date, Text) {
      key.0 == date
        and db.entries.row(key) is some(entry)
        and was_there_for(day, entry)
        and tells_of(line, day, entry)
    }
  }

  has_nothing_missing = every id: Text {
    if db.entries.row((date, id)) is some(entry) and was_there_for(day, entry) {
      any line in shown.lines { tells_of(line, day, entry) }
    }
  }

  is_in_order = every i in 1..shown.lines.size { shown.lines[i - 1].time <= shown.lines[i].time }
  has_no_repeats = shown.lines.size
    == db.entries.all().under(date).values().count(entry => was_there_for(day, entry))

  shown.hours == day.hours
    and shown.message == day.message
    and has_nothing_extra
    and has_nothing_missing
    and has_no_repeats
    and is_in_order
}
