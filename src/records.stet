// What claims mean by the saved records. These read the tables directly, and on purpose don't ask
// access.stet, or a wrong key there would change the claims along with the code.
import time { Date }
import server/private_rows { Private }
import ./clock { WallClock }
import ./report { ChildDay, Report, is_reported, tells_of }
import ./state { State }

pub spec fn is_parent(db: State, user_id: Text, child_id: Text) -> Bool {
  db.children.row(child_id) is some(child) and child.parent_ids.has(user_id)
}

// Apart from this one pair, the same people are the parents of the same children.
pub spec fn agree_but_for_parent(
  before: State,
  after: State,
  parent_id: Text,
  child_id: Text,
) -> Bool {
  every pair: (Text, Text) {
    pair == (parent_id, child_id)
      or is_parent(before, pair.0, pair.1) == is_parent(after, pair.0, pair.1)
  }
}

pub spec fn saved_day(db: State, child_id: Text, date: Date) -> ChildDay {
  db.child_days.row((child_id, date))?.read(private_rows.read_as(child_id)) else ChildDay {}
}

pub spec fn saved_tick(db: State, child_id: Text, date: Date, parent_id: Text) -> Report? {
  db.ticks.row((child_id, date, parent_id))?.read(private_rows.read_as(child_id))?.report
}

// Rules 1 and 2: `shown` has one line for each of that date's entries that this child was there
// for, with any exception in its place, unless an own nap displaces it. It has one for each piece
// of their care that's within their hours, and no other line.
pub spec fn is_true_report(shown: Report, db: State, child_id: Text, date: Date) -> Bool {
  is_report_of(shown, saved_day(db, child_id, date), db, date)
}

// This takes only the entries from `db`.
pub spec fn is_report_of(shown: Report, day: ChildDay, db: State, date: Date) -> Bool {
  has_nothing_extra = every line in shown.lines {
    if line is :entry(told) {
      any key: (Date, Text) {
        key.0 == date
          and db.entries.row(key) is some(entry)
          and is_reported(day, entry)
          and tells_of(told, day, entry)
      }
    }
  }

  has_nothing_missing = every id: Text {
    if db.entries.row((date, id)) is some(entry) and is_reported(day, entry) {
      any line in shown.lines { line is :entry(told) and tells_of(told, day, entry) }
    }
  }

  has_no_repeats = shown.lines.count(line => line is :entry(_))
    == db.entries.all().under(date).values().count(entry => is_reported(day, entry))

  shown.hours == day.hours
    and report.has_right_message(shown, day)
    and has_nothing_extra
    and has_nothing_missing
    and has_no_repeats
    and report.has_right_care(shown.lines, day)
    and report.is_in_order(shown.lines)
}

// Rule 7: between them, this and the next say that the clock has reached every time that's saved.
pub spec fn are_entries_past(db: State, now: WallClock) -> Bool {
  every key: (Date, Text) {
    if db.entries.row(key) is some(entry) {
      now.has_reached(key.0, entry.time)
        and if entry.note.until is some(until) { now.has_reached(key.0, until) }
    }
  }
}

pub spec fn are_days_past(db: State, now: WallClock) -> Bool {
  every key: (Text, Date) { is_day_past(saved_day(db, key.0, key.1), key.1, now) }
}

pub spec fn is_day_past(day: ChildDay, date: Date, now: WallClock) -> Bool {
  is_care_past = every _, given in day.care { now.has_reached_care(date, given) }
  is_care_past and now.has_reached_all(date, day.hours) and every _, note in day.exceptions {
    if note.until is some(until) { now.has_reached(date, until) }
  }
}

// ## What a change leaves alone
// Each of these says that nothing in the store is different, apart from the one thing that it
// names.

pub spec fn only_hours_differ(before: State, after: State, child_id: Text, date: Date) -> Bool {
  (was, day) = (saved_day(before, child_id, date), saved_day(after, child_id, date))
  only_day_differs(before, after, child_id, date)
    and identical(day, ChildDay { ..was, hours: day.hours })
}

// The same for several children at once.
pub spec fn only_their_hours_differ(
  before: State,
  after: State,
  child_ids: [Text],
  date: Date,
) -> Bool {
  identical(after, State { ..before, child_days: after.child_days }) and every key: (Text, Date) {
    (was, row) = (before.child_days.row(key), after.child_days.row(key))
    identical(was, row)
      or (key.1 == date and child_ids.has(key.0) and has_new_hours(key.0, was, row))
  }
}

spec fn has_new_hours(
  child_id: Text,
  before: Private<ChildDay>?,
  after: Private<ChildDay>?,
) -> Bool {
  reader = private_rows.read_as(child_id)
  before?.read(reader) is some(was)
    and after?.read(reader) is some(day)
    and identical(day, ChildDay { ..was, hours: day.hours })
}

pub spec fn only_message_differs(before: State, after: State, child_id: Text, date: Date) -> Bool {
  (was, day) = (saved_day(before, child_id, date), saved_day(after, child_id, date))
  only_day_differs(before, after, child_id, date)
    and identical(day, ChildDay { ..was, message: day.message })
}

pub spec fn only_exception_differs(
  before: State,
  after: State,
  child_id: Text,
  date: Date,
  entry_id: Text,
) -> Bool {
  (was, day) = (saved_day(before, child_id, date), saved_day(after, child_id, date))
  only_day_differs(before, after, child_id, date) and agree_but_for_exception(was, day, entry_id)
}

pub spec fn only_care_differs(
  before: State,
  after: State,
  child_id: Text,
  date: Date,
  id: Text,
) -> Bool {
  (was, day) = (saved_day(before, child_id, date), saved_day(after, child_id, date))
  only_day_differs(before, after, child_id, date)
    and identical(day, ChildDay { ..was, care: day.care })
    and every other: Text { other == id or day.care.get(other) == was.care.get(other) }
}

pub spec fn only_entry_differs(before: State, after: State, date: Date, id: Text) -> Bool {
  identical(after, State { ..before, entries: after.entries })
    and after.entries.differs_only_at(before.entries, (date, id))
}

// They may be any children's, but are all to this one entry.
pub spec fn only_exceptions_are_gone(
  before: State,
  after: State,
  date: Date,
  entry_id: Text,
) -> Bool {
  identical(after, State { ..before, child_days: after.child_days }) and every key: (Text, Date) {
    (was, row) = (before.child_days.row(key), after.child_days.row(key))
    identical(was, row) or (key.1 == date and has_lost_exception(key.0, was, row, entry_id))
  }
}

spec fn has_lost_exception(
  child_id: Text,
  before: Private<ChildDay>?,
  after: Private<ChildDay>?,
  entry_id: Text,
) -> Bool {
  reader = private_rows.read_as(child_id)
  before?.read(reader) is some(was)
    and after?.read(reader) is some(day)
    and agree_but_for_exception(was, day, entry_id)
    and not day.exceptions.has(entry_id)
}

pub spec fn only_tick_differs(before: State, after: State, key: (Text, Date, Text)) -> Bool {
  identical(after, State { ..before, ticks: after.ticks })
    and after.ticks.differs_only_at(before.ticks, key)
}

spec fn only_day_differs(before: State, after: State, child_id: Text, date: Date) -> Bool {
  identical(after, State { ..before, child_days: after.child_days })
    and after.child_days.differs_only_at(before.child_days, (child_id, date))
}

spec fn agree_but_for_exception(was: ChildDay, day: ChildDay, entry_id: Text) -> Bool {
  identical(day, ChildDay { ..was, exceptions: day.exceptions }) and every id: Text {
    id == entry_id or day.exceptions.get(id) == was.exceptions.get(id)
  }
}
