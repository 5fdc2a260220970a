// The whole daycare at a glance, for staff.
import time { Date }
import server/backend { Now, Staff }
import ../share/hours
import ./access
import ./attendance { Attendance }
import ./entries { Details }
import ./state { State }

// `here` has the names of the children who are in the room now.
pub data RoomSummary {
  key id: Text,
  name: Text,
  here: List<Text>,
  entry_count: Int,
  latest: Details?,
}

// `unfinished` has the earlier days on which a child was never signed out, latest first.
pub data Overview {
  today: Date,
  rooms: List<RoomSummary>,
  unfinished: List<Attendance>,
  has_zone: Bool,
  has_children: Bool,
}

const most_reminders = 10

export query get(staff: Staff, db: State, now: Now) -> Overview {
  today = db.clock_at(now).date
  children = access.all_files(db, staff).map(file => Attendance(db, file, today))
  unfinished =
    db.child_days.all_by(it => it.unfinished).before(today).reversed().limit(most_reminders).keys()
  Overview {
    today,
    rooms: db.rooms.all().keys().map(id => summarize(db, staff, id, today, children)),
    unfinished: unfinished.map(
      ((id, date)) => Attendance(db, access.staff_file(db, staff, id), date)
    ),
    has_zone: db.daycare.zone is not none,
    has_children: not children.is_empty(),
  }
}

fn summarize(db: State, staff: Staff, id: Str, today: Date, children: [Attendance]) -> RoomSummary {
  written = access.room_entries(db, staff, id, today)
  here = children.filter(child => hours.is_signed_in_to(child.hours, id))
  RoomSummary {
    id,
    name: access.room(db, id).name,
    here: here.map(child => child.name),
    entry_count: written.size,
    latest: written.last().map(entry => Details(entry)),
  }
}
