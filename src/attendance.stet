// Caregivers sign children in and out, and correct their hours.
import calls { Edit, Seen }
import time { Date }
import server/backend { Staff, Tx }
import ../share/hours { ClockTime, Hours, Visit }
import ./access { ChildFile }
import ./clock { WallClock }
import ./records { saved_day }
import ./report { ChildDay, was_in_room }
import ./state { State }

// A child's hours on one day, as a caregiver is shown them.
pub data Attendance { key child_id: Text, name: Text, date: Date, hours: Hours }

pub fn Attendance.new(db: State, file: ChildFile, date: Date) -> Attendance {
  Attendance { child_id: file.id, name: file.child.name, date, hours: file.day(db, date).hours }
}

export query hours_of(staff: Staff, db: State, child_id: Text, date: Date) -> List<Visit> {
  access.staff_file(db, staff, child_id).day(db, date).hours
}

// A child who is in another room is signed out of that one at the same time.
export mutation sign_in(
  staff: Staff,
  edit db: State,
  edit tx: Tx,
  seen: Seen<Attendance>,
  room_id: Text,
) {
  claim records.only_hours_differ(old db, db, seen.value.child_id, seen.value.date)
  claim if succeeds {
    has_gone_to(room_id, old db, db, seen.value.child_id, db.clock_at(tx.now))
  }

  now = db.clock_at(tx.now)
  file = access.staff_file(db, staff, seen.value.child_id)
  var visits = current_visits(db, file, now, seen)
  check_enrolled(file)
  if hours.open_visit(visits)?.room_id == room_id {
    fail calls.invalid("{file.child.name} is already signed in.")
  }

  end_open_visit(edit visits, now.time)
  visits.push(Visit { room_id, arrived: now.time })
  save_hours(edit db, file, now.date, visits, now)
}

export mutation sign_out(staff: Staff, edit db: State, edit tx: Tx, seen: Seen<Attendance>) {
  claim records.only_hours_differ(old db, db, seen.value.child_id, seen.value.date)
  claim if succeeds {
    has_gone_to(none, old db, db, seen.value.child_id, db.clock_at(tx.now))
  }

  now = db.clock_at(tx.now)
  file = access.staff_file(db, staff, seen.value.child_id)
  var visits = current_visits(db, file, now, seen)
  visit = hours.open_visit(visits) else fail calls.invalid("{file.child.name} isn't signed in.")

  // Sign out appears where Sign in was, so a double tap would otherwise empty the child's day.
  if visit.arrived == now.time {
    fail calls.invalid(
      "{file.child.name} has only just arrived. If that's a mistake, correct their hours."
    )
  }

  end_open_visit(edit visits, now.time)
  save_hours(edit db, file, now.date, visits, now)
}

// A child who is checked in the Everyone left form, with the hours that it listed them with.
pub data Leaver { child_id: Text, hours: Hours }

// With no room they went home, and with no time it's now.
pub data Departure { to_room_id: Text? = none, time: ClockTime? = none }

// If any one child is refused, the store saves none of them.
export mutation everyone_left(
  staff: Staff,
  edit db: State,
  edit tx: Tx,
  room_id: Text,
  date: Date,
  checked: List<Leaver>,
  departure: Departure,
) {
  // Rule 11: nobody else's day changes, and nor does any other day.
  claim records.only_their_hours_differ(old db, db, checked.map(it => it.child_id), date)

  spec began = (old db).clock_at((old tx).now)
  claim if succeeds {
    checked.size > 0
      and departure.to_room_id != room_id
      and (departure.time is not none or date == began.date)
  }

  claim if succeeds {
    every leaver in checked {
      saved_day(old db, leaver.child_id, date).hours == leaver.hours
        and has_left(
          room_id,
          departure.to_room_id,
          departure.time else began.time,
          saved_day(old db, leaver.child_id, date).hours,
          saved_day(db, leaver.child_id, date).hours,
        )
    }
  }

  claim if succeeds {
    every leaver in checked {
      has_sound_hours(saved_day(db, leaver.child_id, date), date, began)
    }
  }

  if checked.is_empty() { fail calls.invalid("Check at least one child.") }
  if departure.to_room_id == room_id { fail calls.invalid("Choose home or another room.") }
  now = db.clock_at(tx.now)
  at = departure.time else now.time_on(date)
  for i, leaver in checked {
    invariant every done in checked[..i] { saved_day(db, done.child_id, date).hours == done.hours }

    file = access.staff_file(db, staff, leaver.child_id)
    if file.day(db, date).hours != leaver.hours {
      fail calls.invalid("{file.child.name}'s hours have changed.").with_code("hours_changed")
    }
  }

  for i, leaver in checked {
    invariant records.only_their_hours_differ(old db, db, checked[..i].map(it => it.child_id), date)
    invariant every done in checked[..i] {
      has_left(
        room_id,
        departure.to_room_id,
        at,
        saved_day(old db, done.child_id, date).hours,
        saved_day(db, done.child_id, date).hours,
      )
    }

    invariant every done in checked[..i] {
      has_sound_hours(saved_day(db, done.child_id, date), date, now)
    }

    file = access.staff_file(db, staff, leaver.child_id)
    leave_room(edit db, file, room_id, departure.to_room_id, WallClock { date, time: at }, now)
  }
}

// Proves rule 12: of two saves for one room and day, only one can have any given child. The store
// takes changes one at a time, so this is a double tap, or two caregivers at once. Nothing calls
// it.
pub fn everyone_left_twice(
  staff: (Staff, Staff),
  edit db: State,
  edit first_tx: Tx,
  edit second_tx: Tx,
  room_id: Text,
  date: Date,
  first: (List<Leaver>, Departure),
  second: (List<Leaver>, Departure),
) {
  claim if succeeds {
    every one in first.0 {
      every other in second.0 { one.child_id != other.child_id }
    }
  }

  everyone_left(staff.0, edit db, edit first_tx, room_id, date, first.0, first.1)
  everyone_left(staff.1, edit db, edit second_tx, room_id, date, second.0, second.1)
}

fn leave_room(
  edit db: State,
  file: ChildFile,
  room_id: Text,
  to_room_id: Text?,
  when: WallClock,
  now: WallClock,
) {
  claim records.only_hours_differ(old db, db, file.id, when.date)
  claim records.only_their_hours_differ(old db, db, [file.id], when.date)
  claim if succeeds {
    is_still_in(room_id, saved_day(old db, file.id, when.date).hours)
      and has_sound_hours(saved_day(db, file.id, when.date), when.date, now)
  }

  claim if succeeds and to_room_id != room_id {
    has_left(
      room_id,
      to_room_id,
      when.time,
      saved_day(old db, file.id, when.date).hours,
      saved_day(db, file.id, when.date).hours,
    )
  }

  var visits: List<Visit> = file.day(db, when.date).hours
  if hours.open_visit(visits)?.room_id != room_id {
    fail calls.invalid("{file.child.name} isn't signed in to this room.")
  }

  if to_room_id is some(next_room_id) {
    // On an earlier day this is a correction, which a child who has left can still have.
    if when.date == now.date { check_enrolled(file) }
    end_open_visit(edit visits, when.time)
    visits.push(Visit { room_id: next_room_id, arrived: when.time })
  } else {
    // This keeps a visit that began in that same minute, so that it's refused and not dropped.
    visits[visits.size - 1].left = when.time
  }

  save_hours(edit db, file, when.date, visits, now)
  proof hours.all_end_before_the_last(saved_day(db, file.id, when.date).hours)
}

export mutation correct(
  staff: Staff,
  edit db: State,
  edit tx: Tx,
  child_id: Text,
  date: Date,
  change: Edit<List<Visit>>,
) -> List<Visit> {
  claim records.only_hours_differ(old db, db, child_id, date)
  claim if succeeds {
    is_permutation(
      saved_day(db, child_id, date).hours,
      change.over(saved_day(old db, child_id, date).hours),
    )
  }

  claim if succeeds { saved_day(db, child_id, date).covers_serious_care() }

  file = access.staff_file(db, staff, child_id)
  var visits = change.over(file.day(db, date).hours)
  visits.sort_by(visit => visit.arrived)
  save_hours(edit db, file, date, visits, db.clock_at(tx.now))
  visits
}

// Gives today's visits, unless the caregiver's screen showed another day or other hours.
fn current_visits(
  db: State,
  file: ChildFile,
  now: WallClock,
  seen: Seen<Attendance>,
) -> List<Visit> {
  _ = now.time_on(seen.value.date)
  current = Attendance(db, file, now.date)
  seen.check_unchanged(current, "Someone else has just changed {file.child.name}'s hours.")
  current.hours
}

fn check_enrolled(file: ChildFile) {
  if not file.child.is_enrolled {
    fail calls.invalid("{file.child.name} is no longer enrolled.")
  }
}

// A visit that began in this same minute was to the wrong room, so it's dropped.
fn end_open_visit(edit visits: List<Visit>, now: ClockTime) {
  claim every visit in visits { visit.left is not none }
  claim agree_before(now, old visits, visits)

  visits.retain(visit => visit.left is not none or visit.arrived != now)
  for edit visit in visits {
    if visit.left is none { visit.left = now }
  }
}

fn save_hours(
  edit db: State,
  file: ChildFile,
  date: Date,
  take visits: List<Visit>,
  now: WallClock,
) {
  claim records.only_hours_differ(old db, db, file.id, date)
  claim if succeeds {
    identical(saved_day(db, file.id, date).hours, old visits)
      and now.has_reached_all(date, old visits)
      and every visit in old visits { visit.covers(visit.room_id, visit.arrived) }
  }

  for visit in visits { _ = access.room(db, visit.room_id) }
  if visits.any(visit => visit.is_backwards()) {
    fail calls.invalid("{file.child.name} can't leave before arriving.")
  }

  if visits.any(visit => visit.left == visit.arrived) {
    fail calls.invalid(
      "{file.child.name} can't leave in the minute that they arrived. Correct that visit, or remove it."
    )
  }

  if not now.has_reached_all(date, visits) { fail calls.invalid("That time hasn't come yet.") }

  var day = file.day(db, date)
  day.hours = Hours.of(visits)
    else fail calls.invalid("Those times overlap. Each visit has to end before the next begins.")
  check_serious_care(day, file.child.name)
  db.put_day(file.id, date, day)
}

fn check_serious_care(day: ChildDay, name: Str) {
  claim succeeds == day.covers_serious_care()

  lost = day.care.values()
    .filter(given => given.detail.kind().is_serious() and not given.is_within(day.hours))
  if lost.is_empty() { return }
  which =
    lost.map(given => "{given.detail.name} at {given.time.hour}:{given.time.minute.zero_pad(2)}")

  // Only the page knows how its reader writes a time, so it rewrites those in `timed`.
  fail calls.invalid(`Those hours would leave out {name}'s {timed}.`)
    .with_value("name", name)
    .with_value("timed", which.join(" and "))
}

// From this minute on, the child is in just that room, or in none. Where they were before it hasn't
// changed.
spec fn has_gone_to(
  place: Text?,
  before: State,
  after: State,
  child_id: Text,
  now: WallClock,
) -> Bool {
  (was, day) = (saved_day(before, child_id, now.date), saved_day(after, child_id, now.date))
  agree_before(now.time, was.hours, day.hours) and stays_in(place, now.time, day.hours)
}

// The child was still signed in to this room, and no longer is. From `at` on they're in just
// `place`, or in none, and where they were before it hasn't changed.
spec fn has_left(
  room_id: Text,
  place: Text?,
  at: ClockTime,
  was: [Visit],
  visits: [Visit],
) -> Bool {
  is_still_in(room_id, was)
    and not is_still_in(room_id, visits)
    and agree_before(at, was, visits)
    and stays_in(place, at, visits)
}

// What `State.rules` asks of a day whose hours have changed.
spec fn has_sound_hours(day: ChildDay, date: Date, now: WallClock) -> Bool {
  day.covers_serious_care()
    and now.has_reached_all(date, day.hours)
    and every visit in day.hours { visit.covers(visit.room_id, visit.arrived) }
}

spec fn is_still_in(room_id: Text, visits: [Visit]) -> Bool {
  any visit in visits { visit.room_id == room_id and visit.left is none }
}

spec fn stays_in(place: Text?, from: ClockTime, visits: [Visit]) -> Bool {
  every room_id: Text {
    every at: ClockTime {
      if from <= at { was_in_room(visits, room_id, at) == (place == room_id) }
    }
  }
}

spec fn agree_before(now: ClockTime, one: [Visit], other: [Visit]) -> Bool {
  every room_id: Text {
    every at: ClockTime {
      if at < now {
        was_in_room(one, room_id, at) == was_in_room(other, room_id, at)
      }
    }
  }
}
