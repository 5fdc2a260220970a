// A message home is for what belongs to no entry, such as asking for spare clothes.
import calls { Edit }
import time { Date }
import server/backend { Staff }
import ./access
import ./records { saved_day }
import ./report { Message }
import ./state { State }

// Saving a blank message removes it. One whose hours have been removed can still be changed, since
// it would go home if the child were signed in again.
export mutation save(
  staff: Staff,
  edit db: State,
  child_id: Text,
  date: Date,
  change: Edit<Message>,
) -> Message {
  claim records.only_message_differs(old db, db, child_id, date)
  claim if succeeds {
    saved_day(db, child_id, date).message == change.over(saved_day(old db, child_id, date).message)
  }

  file = access.staff_file(db, staff, child_id)
  var day = file.day(db, date)
  if day.hours.is_empty() and day.message.is_blank() {
    fail calls.invalid("{file.child.name} has no report for that day.")
  }

  message = change.over(day.message)
  day.message = message
  db.put_day(child_id, date, day)
  message
}
