// The daycare's name and time zone.
import calls { Edit }
import time { Date }
import tzdata
import server/backend { Staff, Tx, User }
import ./access
import ./clock { WallClock }
import ./records
import ./report { Note }
import ./state { Daycare, Name, State }

pub data Settings { name: Name, zone: Text? }

fn Settings.new(saved: Daycare) -> Settings { Settings { name: saved.name, zone: saved.zone } }

export query get(_: User, db: State) -> Settings { Settings(db.daycare) }

export query zone_names(staff: Staff) -> List<Text> {
  access.check_director(staff.role)
  tzdata.names()
}

export mutation update(
  staff: Staff,
  edit db: State,
  edit tx: Tx,
  change: Edit<Settings>,
) -> Settings {
  access.check_director(tx.role)
  Settings { name, zone } = change.over(Settings(db.daycare))
  if tzdata.load(zone else "") is none {
    fail calls.invalid("Choose a time zone from the list.", field: "zone")
  }

  was = db.clock_at(tx.now)
  db.daycare = Daycare { name, zone }
  now = db.clock_at(tx.now)
  is_put_back = not now.has_reached(was.date, was.time)
  if is_put_back and (has_later_entry(db, now) or has_later_day(db, staff, now)) {
    fail calls.invalid(too_early_there, field: "zone")
  }

  Settings(db.daycare)
}

const too_early_there = "Some recorded times haven't come yet in that zone. Correct them first, or change it in the morning before anyone arrives."

fn has_later_entry(db: State, now: WallClock) -> Bool {
  claim result == not records.are_entries_past(db, now)

  for key in db.entries.all().keys() {
    if key.0 < now.date { continue }
    entry = db.entries.get(key) else panic("a table has its own keys")
    if not now.has_reached(key.0, entry.time) or ends_later(entry.note, key.0, now) { return true }
  }

  false
}

fn has_later_day(db: State, staff: Staff, now: WallClock) -> Bool {
  claim if succeeds { result == not records.are_days_past(db, now) }

  keys = db.child_days.all().keys()
  for i, key in keys {
    invariant every done in keys[..i] {
      records.is_day_past(records.saved_day(db, done.0, done.1), done.1, now)
    }

    (child_id, date) = key
    if date < now.date { continue }
    day = access.staff_file(db, staff, child_id).day(db, date)
    if not now.has_reached_all(date, day.hours) { return true }
    if day.exceptions.any((_, note) => ends_later(note, date, now)) { return true }
    if day.care.any((_, given) => not now.has_reached_care(date, given)) { return true }
  }

  false
}

fn ends_later(note: Note, date: Date, now: WallClock) -> Bool {
  note.until is some(until) and not now.has_reached(date, until)
}
