// Caregivers sign children in and out, and correct their hours.
import calls { Edit, Seen }
import time { Date }
import server/backend { Staff, Tx }
import ../share/hours { ClockTime, Hours, Visit }
import ../share/left_out
import ./access { ChildFile }
import ./clock { WallClock }
import ./records { saved_day }
import ./report { ChildDay, was_in_room }
import ./state { State }

part everyone_left

// A child's hours on one day, as a caregiver is shown them.
pub data Attendance { key child_id: Text, name: Text, date: Date, hours: Hours }

pub fn Attendance.new(db: State, file: ChildFile, date: Date) -> Attendance {
  Attendance { child_id: file.id, name: file.child.name, date, hours: file.day(db, date).hours }
}

// The hours form asks this for itself, since the row or the reminder that opened it may have gone.
export query hours_of(staff: Staff, db: State, child_id: Text, date: Date) -> List<Visit> {
  access.staff_file(db, staff, child_id).day(db, date).hours
}

// A child who is in another room is signed out of that one at the same time.
export mutation sign_in(
  staff: Staff,
  edit db: State,
  edit tx: Tx,
  seen: Seen<Attendance>,
  room_id: Text,
) {
  claim records.only_hours_differ(old db, db, seen.value.child_id, seen.value.date)
  claim if succeeds {
    has_gone_to(room_id, old db, db, seen.value.child_id, db.clock_at(tx.now))
  }

  now = db.clock_at(tx.now)
  file = access.staff_file(db, staff, seen.value.child_id)
  var visits = current_visits(db, file, now, seen)
  check_enrolled(file)
  if hours.is_signed_in_to(visits, room_id) {
    fail calls.invalid("{file.child.name} is already signed in.")
  }

  end_open_visit(edit visits, now.time)
  visits.push(Visit { room_id, arrived: now.time })
  save_hours(edit db, file, now.date, visits, now)
}

export mutation sign_out(staff: Staff, edit db: State, edit tx: Tx, seen: Seen<Attendance>) {
  claim records.only_hours_differ(old db, db, seen.value.child_id, seen.value.date)
  claim if succeeds {
    has_gone_to(none, old db, db, seen.value.child_id, db.clock_at(tx.now))
  }

  now = db.clock_at(tx.now)
  file = access.staff_file(db, staff, seen.value.child_id)
  var visits = current_visits(db, file, now, seen)
  visit = hours.open_visit(visits) else fail calls.invalid("{file.child.name} isn't signed in.")

  // Sign out appears where Sign in was, so a double tap would otherwise empty the child's day.
  if visit.arrived == now.time {
    fail calls.invalid(
      "{file.child.name} has only just arrived. If that's a mistake, correct their hours."
    )
  }

  end_open_visit(edit visits, now.time)
  save_hours(edit db, file, now.date, visits, now)
}

export mutation correct(
  staff: Staff,
  edit db: State,
  edit tx: Tx,
  child_id: Text,
  date: Date,
  change: Edit<List<Visit>>,
) -> List<Visit> {
  claim records.only_hours_differ(old db, db, child_id, date)
  claim if succeeds {
    is_permutation(
      saved_day(db, child_id, date).hours,
      change.over(saved_day(old db, child_id, date).hours),
    )
  }

  claim if succeeds { saved_day(db, child_id, date).covers_serious_care() }

  file = access.staff_file(db, staff, child_id)
  var visits = change.over(file.day(db, date).hours)
  visits.sort_by(visit => visit.arrived)
  save_hours(edit db, file, date, visits, db.clock_at(tx.now))
  visits
}

// ## The steps of a change to hours

// Gives today's visits, unless the caregiver's screen showed another day or other hours.
fn current_visits(
  db: State,
  file: ChildFile,
  now: WallClock,
  seen: Seen<Attendance>,
) -> List<Visit> {
  _ = now.time_on(seen.value.date)
  current = Attendance(db, file, now.date)
  seen.check_unchanged(current, "Someone else has just changed {file.child.name}'s hours.")
  current.hours
}

fn check_enrolled(file: ChildFile) {
  if not file.child.is_enrolled {
    fail calls.invalid("{file.child.name} is no longer enrolled.")
  }
}

// A visit that began in this same minute was to the wrong room, so it's dropped.
fn end_open_visit(edit visits: List<Visit>, now: ClockTime) {
  claim every visit in visits { visit.left is not none }
  claim agree_before(now, old visits, visits)

  visits.retain(visit => visit.left is not none or visit.arrived != now)
  for edit visit in visits {
    if visit.left is none { visit.left = now }
  }
}

fn save_hours(
  edit db: State,
  file: ChildFile,
  date: Date,
  take visits: List<Visit>,
  now: WallClock,
) {
  claim records.only_hours_differ(old db, db, file.id, date)
  claim if succeeds {
    identical(saved_day(db, file.id, date).hours, old visits)
      and now.has_reached_all(date, old visits)
      and every visit in old visits { visit.covers(visit.room_id, visit.arrived) }
  }

  for visit in visits { _ = access.room(db, visit.room_id) }
  if visits.any(visit => visit.is_backwards()) {
    fail calls.invalid("{file.child.name} can't leave before arriving.")
  }

  if visits.any(visit => visit.left == visit.arrived) {
    fail calls.invalid(
      "{file.child.name} can't leave in the minute that they arrived. Correct that visit, or remove it."
    )
  }

  if not now.has_reached_all(date, visits) { fail calls.invalid("That time hasn't come yet.") }

  var day = file.day(db, date)
  day.hours = Hours.of(visits)
    else fail calls.invalid("Those times overlap. Each visit has to end before the next begins.")
  check_serious_care(day, file.child.name)
  db.put_day(file.id, date, day)
}

fn check_serious_care(day: ChildDay, name: Str) {
  claim succeeds == day.covers_serious_care()

  lost = day.care.values()
    .filter(given => given.detail.kind().is_serious() and not given.is_within(day.hours))
  if not lost.is_empty() { fail left_out.refusal(name, lost) }
}

// ## What the claims mean

// From this minute on, the child is in just that room, or in none. Where they were before it hasn't
// changed.
spec fn has_gone_to(
  place: Text?,
  before: State,
  after: State,
  child_id: Text,
  now: WallClock,
) -> Bool {
  (was, day) = (saved_day(before, child_id, now.date), saved_day(after, child_id, now.date))
  agree_before(now.time, was.hours, day.hours) and stays_in(place, now.time, day.hours)
}

spec fn stays_in(place: Text?, from: ClockTime, visits: [Visit]) -> Bool {
  every room_id: Text {
    every at: ClockTime {
      if from <= at { was_in_room(visits, room_id, at) == (place == room_id) }
    }
  }
}

spec fn agree_before(now: ClockTime, one: [Visit], other: [Visit]) -> Bool {
  every room_id: Text {
    every at: ClockTime {
      if at < now {
        was_in_room(one, room_id, at) == was_in_room(other, room_id, at)
      }
    }
  }
}
