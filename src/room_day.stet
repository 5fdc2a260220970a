// One room on one day, as its caregivers see it.
import time { Date }
import server/backend { Now, Staff }
import ../share/care { Care, CareKind, Nap }
import ../share/hours { ClockTime }
import ./access
import ./account
import ./attendance { Attendance }
import ./clock { WallClock }
import ./entries { RoomEntry }
import ./report
import ./state { State }

pub data LoggedEntry { entry: RoomEntry, author: Text }

pub data LatestCare { kind: CareKind, time: ClockTime }

// This has only the care that's in a child's report, as it's shown there.
pub data CareSummary { latest: List<LatestCare>, naps: List<Nap> }

fn CareSummary.new(shown: [Care]) -> CareSummary {
  latest = [CareKind.diaper, :bottle, :medicine].filter_map(kind => {
    times = shown.filter(given => given.detail.kind() == kind).map(given => given.time)
    times.max().map(at => LatestCare { kind, time: at })
  })

  CareSummary { latest, naps: shown.filter_map(given => given.nap()) }
}

// `roster` has the room's own children and any who visited it that day. `others` has the rest of
// those who are enrolled.
pub data RoomDay {
  room_id: Text,
  room_name: Text,
  date: Date,
  now: WallClock,
  roster: List<Attendance> = [],
  others: List<Attendance> = [],
  log: List<LoggedEntry> = [],
  care: Map<Text, CareSummary> = Map(),  // by child, for those who have any
}

// With no date, this gives the daycare's today.
export query get(staff: Staff, db: State, now: Now, room_id: Text, date: Date?) -> RoomDay {
  clock = db.clock_at(now)
  var day = RoomDay {
    room_id,
    room_name: access.room(db, room_id).name,
    date: date else clock.date,
    now: clock,
  }

  files = access.all_files(db, staff)
  for file in files {
    saved = file.day(db, day.date)
    if not saved.care.is_empty() { day.care[file.id] = CareSummary(report.shown_care(saved)) }

    child = Attendance(db, file, day.date)
    belongs_here = file.child.is_enrolled and file.child.room_id == room_id
    if belongs_here or hours.came_to(child.hours, room_id) {
      day.roster.push(child)
    } else if file.child.is_enrolled {
      day.others.push(child)
    }
  }

  day.log = access.room_entries(db, staff, room_id, day.date).map(entry => LoggedEntry {
    entry: RoomEntry(db, files, day.date, entry),
    author: account.name_of(db, entry.note.author_id),
  })

  day
}
