// Caregivers sign out or move a whole room at once. This is a part, and not a module, so that its
// address is under attendance/ with the other changes to hours.
part of attendance

// A child who is checked in the Everyone left form, with the hours that it listed them with.
pub data Leaver { child_id: Text, hours: Hours }

// With no room they went home, and with no time it's now.
pub data Departure { to_room_id: Text? = none, time: ClockTime? = none }

// If any one child is refused, the store saves none of them.
export mutation everyone_left(
  staff: Staff,
  edit db: State,
  edit tx: Tx,
  room_id: Text,
  date: Date,
  checked: List<Leaver>,
  departure: Departure,
) {
  // Rule 11: nobody else's day changes, and nor does any other day.
  claim records.only_their_hours_differ(old db, db, checked.map(it => it.child_id), date)

  spec began = (old db).clock_at((old tx).now)
  claim if succeeds {
    checked.size > 0
      and departure.to_room_id != room_id
      and (departure.time is not none or date == began.date)
  }

  claim if succeeds {
    every leaver in checked {
      saved_day(old db, leaver.child_id, date).hours == leaver.hours
        and has_left(
          room_id,
          departure.to_room_id,
          departure.time else began.time,
          saved_day(old db, leaver.child_id, date).hours,
          saved_day(db, leaver.child_id, date).hours,
        )
    }
  }

  claim if succeeds {
    every leaver in checked {
      has_sound_hours(saved_day(db, leaver.child_id, date), date, began)
    }
  }

  if checked.is_empty() { fail calls.invalid("Check at least one child.") }
  if departure.to_room_id == room_id { fail calls.invalid("Choose home or another room.") }
  now = db.clock_at(tx.now)
  at = departure.time else now.time_on(date)
  for i, leaver in checked {
    invariant every done in checked[..i] { saved_day(db, done.child_id, date).hours == done.hours }

    file = access.staff_file(db, staff, leaver.child_id)
    if file.day(db, date).hours != leaver.hours {
      fail calls.invalid("{file.child.name}'s hours have changed.").with_code("hours_changed")
    }
  }

  for i, leaver in checked {
    invariant records.only_their_hours_differ(old db, db, checked[..i].map(it => it.child_id), date)
    invariant every done in checked[..i] {
      has_left(
        room_id,
        departure.to_room_id,
        at,
        saved_day(old db, done.child_id, date).hours,
        saved_day(db, done.child_id, date).hours,
      )
    }

    invariant every done in checked[..i] {
      has_sound_hours(saved_day(db, done.child_id, date), date, now)
    }

    file = access.staff_file(db, staff, leaver.child_id)
    leave_room(edit db, file, room_id, departure.to_room_id, WallClock { date, time: at }, now)
  }
}

fn leave_room(
  edit db: State,
  file: ChildFile,
  room_id: Text,
  to_room_id: Text?,
  when: WallClock,
  now: WallClock,
) {
  // Each of these says something that the other doesn't. The first, which any change to one child's
  // hours claims, has that the table was edited and not replaced. The second has that the day was
  // already saved, and is in the words of the loop above, whose proof is slow without it.
  claim records.only_hours_differ(old db, db, file.id, when.date)
  claim records.only_their_hours_differ(old db, db, [file.id], when.date)
  claim if succeeds {
    is_still_in(room_id, saved_day(old db, file.id, when.date).hours)
      and has_sound_hours(saved_day(db, file.id, when.date), when.date, now)
  }

  claim if succeeds and to_room_id != room_id {
    has_left(
      room_id,
      to_room_id,
      when.time,
      saved_day(old db, file.id, when.date).hours,
      saved_day(db, file.id, when.date).hours,
    )
  }

  var visits: List<Visit> = file.day(db, when.date).hours
  if not hours.is_signed_in_to(visits, room_id) {
    fail calls.invalid("{file.child.name} isn't signed in to this room.")
  }

  if to_room_id is some(next_room_id) {
    // On an earlier day this is a correction, which a child who has left can still have.
    if when.date == now.date { check_enrolled(file) }
    end_open_visit(edit visits, when.time)
    visits.push(Visit { room_id: next_room_id, arrived: when.time })
  } else {
    // This keeps a visit that began in that same minute, so that it's refused and not dropped.
    visits[visits.size - 1].left = when.time
  }

  save_hours(edit db, file, when.date, visits, now)
  proof hours.all_end_before_the_last(saved_day(db, file.id, when.date).hours)
}

// ## What the claims mean

// The child was still signed in to this room, and no longer is. From `at` on they're in just
// `place`, or in none, and where they were before it hasn't changed.
spec fn has_left(
  room_id: Text,
  place: Text?,
  at: ClockTime,
  was: [Visit],
  visits: [Visit],
) -> Bool {
  is_still_in(room_id, was)
    and not is_still_in(room_id, visits)
    and agree_before(at, was, visits)
    and stays_in(place, at, visits)
}

// What `State.rules` asks of a day whose hours have changed.
spec fn has_sound_hours(day: ChildDay, date: Date, now: WallClock) -> Bool {
  day.covers_serious_care()
    and now.has_reached_all(date, day.hours)
    and every visit in day.hours { visit.covers(visit.room_id, visit.arrived) }
}

spec fn is_still_in(room_id: Text, visits: [Visit]) -> Bool {
  any visit in visits { visit.room_id == room_id and visit.left is none }
}
