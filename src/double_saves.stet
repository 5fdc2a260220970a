// Proves rule 12: of two saves of Everyone left for one room and day, only one can have any given
// child. The store takes changes one at a time, so this is a double tap, or two caregivers at once.
// Nothing calls this code.
import time { Date }
import server/backend { Staff, Tx }
import ./attendance { Departure, Leaver }
import ./state { State }

pub fn everyone_left_twice(
  staff: (Staff, Staff),
  edit db: State,
  edit first_tx: Tx,
  edit second_tx: Tx,
  room_id: Text,
  date: Date,
  first: (List<Leaver>, Departure),
  second: (List<Leaver>, Departure),
) {
  claim if succeeds {
    every one in first.0 {
      every other in second.0 { one.child_id != other.child_id }
    }
  }

  attendance.everyone_left(staff.0, edit db, edit first_tx, room_id, date, first.0, first.1)
  attendance.everyone_left(staff.1, edit db, edit second_tx, room_id, date, second.0, second.1)
}
