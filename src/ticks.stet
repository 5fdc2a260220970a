// A parent ticks a report as read. The tick keeps the report as it was then, so a later change to
// it shows without anything having to clear the tick.
import calls { Seen }
import time { Date }
import server/backend { Tx, User }
import server/private_rows { Private }
import ./access { ChildFile }
import ./records
import ./report { Report }
import ./state { State, Tick }

pub type ReadStatus = unread | read | changed

pub fn status(db: State, file: ChildFile, date: Date, parent_id: Str) -> ReadStatus {
  claim (result == :read) == (file.report_as_ticked(db, date, parent_id) == file.report(db, date))
  claim result == status_of(file.report(db, date), db, file.id, date, parent_id)

  ticked = file.report_as_ticked(db, date, parent_id) else return :unread
  if ticked == file.report(db, date) { :read } else { :changed }
}

// Rule 5: a report counts as read only while this parent's own saved tick is for just those words.
pub spec fn status_of(
  shown: Report,
  db: State,
  child_id: Text,
  date: Date,
  parent_id: Text,
) -> ReadStatus {
  match records.saved_tick(db, child_id, date, parent_id) {
    none => :unread
    some(ticked) if ticked == shown => :read
    some(_) => :changed
  }
}

export mutation mark_read(
  user: User,
  edit db: State,
  edit tx: Tx,
  child_id: Text,
  date: Date,
  seen: Seen<Report>,
) {
  // Nobody is recorded as having read words that they weren't shown.
  claim if succeeds {
    db.ticks.get((child_id, date, tx.user_id)) == Private(child_id, Tick { report: seen.value })
  }

  claim records.only_tick_differs(old db, db, (child_id, date, tx.user_id))

  file = access.own_child_file(db, user, tx, child_id)
  current = file.report(db, date)
  seen.check_unchanged(current, "This report has just changed. Please look it over again.")
  if current.hours.is_empty() { fail calls.invalid("There's no report for that day.") }
  db.ticks.put((child_id, date, tx.user_id), Private(child_id, Tick { report: current }))
}

export mutation mark_unread(user: User, edit db: State, edit tx: Tx, child_id: Text, date: Date) {
  claim records.only_tick_differs(old db, db, (child_id, date, tx.user_id))
  claim if succeeds { db.ticks.row((child_id, date, tx.user_id)) is none }

  _ = access.own_child_file(db, user, tx, child_id)
  db.ticks.remove((child_id, date, tx.user_id))
}
