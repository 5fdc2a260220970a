// These tests break each rule in `State.rules` on purpose. The mutations never do, so nothing else
// would notice if a rule were weakened or removed.
import ../share/care { Care, CareDetail, care_at, nap_until }
import ../share/hours { at, visit }
import ./helpers/cast { today }
import ./report { Note }

fn sample_state() -> State {
  var sample = State {}
  sample.rooms.insert("acorns", Room { name: "Acorns" })
  sample.children.insert("mia", Child { name: "Mia", room_id: "acorns", parent_ids: ["ann", "cy"] })
  sample.children.insert("leo", Child { name: "Leo", room_id: "acorns", parent_ids: ["bo"] })
  sample
}

// Returns whether the rules let Ann make this edit at noon, if she has this role.
fn is_allowed(role: Role, make_edit: fn(edit State)) -> Bool {
  is_allowed_in(sample_state(), role, make_edit)
}

fn is_allowed_in(before: State, role: Role, make_edit: fn(edit State)) -> Bool {
  var after = copy before, tx = saved_state.fake_tx("ann", today.at(at("12:00")), role.rank())
  make_edit(edit after)
  saved_state.run_rules(before, after, edit tx)
  tx.broken_rule is none
}

test "only a director can set someone else's name" (role: Role) {
  expect is_allowed(role, db => db.names.put("ann", "Ann"))
  expect is_allowed(role, db => db.names.put("bo", "Bo")) == (role is :director)
}

test "only a director sets up the daycare" (role: Role) {
  leo = Child { name: "Leo", room_id: "acorns", parent_ids: ["ann"] }
  expect is_allowed(role, db => db.children.put("leo", leo)) == (role is :director)
  expect is_allowed(role, db => { db.daycare.zone = "Asia/Tokyo" }) == (role is :director)
  expect is_allowed(role, db => db.rooms.put("oaks", Room { name: "Oaks" })) == (role is :director)
}

fn day_from(arrived: Str, left: Str) -> ChildDay {
  ChildDay { hours: [visit("acorns", arrived, left)] }
}

fn add_nap(edit db: State, start: Str, until: Str) {
  note = Note { text: "Slept", until: at(until), author_id: "ann" }
  db.entries.put((today, "1"), Entry {
    id: "1",
    room_id: "acorns",
    kind: :nap,
    time: at(start),
    note,
  })
}

test "only staff write the day's records" (role: Role) {
  expect is_allowed(role, db => add_nap(edit db, "11:00", "12:00")) == (role is not :parent)
  expect is_allowed(role, db => db.put_day("mia", today, day_from("09:00", "")))
    == (role is not :parent)
}

fn add_tick(edit db: State, child_id: Str, parent_id: Str, owner: Str) {
  db.ticks.put((child_id, today, parent_id), Private(owner, Tick {
    report: Report { hours: [], lines: [] },
  }))
}

test "a parent ticks only for themselves and their child" (role: Role) {
  expect is_allowed(role, db => add_tick(edit db, "mia", "ann", "mia"))
  expect not is_allowed(role, db => add_tick(edit db, "mia", "cy", "mia"))
  expect not is_allowed(role, db => add_tick(edit db, "leo", "ann", "leo"))
}

test "a child's rows open only with that child's file" {
  expect not is_allowed(:parent, db => add_tick(edit db, "mia", "ann", "leo"))
  expect not is_allowed(
    :director,
    db => db.child_days.put(("mia", today), Private("leo", ChildDay {})),
  )
}

test "a visit lasts at least a minute" {
  expect is_allowed(:caregiver, db => db.put_day("mia", today, day_from("09:00", "09:01")))
  expect not is_allowed(:caregiver, db => db.put_day("mia", today, day_from("09:00", "09:00")))
}

test "nothing is recorded ahead of time" {
  expect not is_allowed(:director, db => add_nap(edit db, "11:00", "12:01"))
  expect not is_allowed(:director, db => add_nap(edit db, "12:01", "12:00"))
  expect is_allowed(:director, db => db.put_day("mia", today, day_from("09:00", "12:00")))
  expect not is_allowed(:director, db => db.put_day("mia", today, day_from("09:00", "12:01")))
  expect not is_allowed(
    :director,
    db => db.put_day("mia", today.with_day(2), day_from("09:00", "")),
  )
}

fn day_waking_at(until: Str) -> ChildDay {
  var day = day_from("09:00", "")
  day.exceptions["1"] = Note { text: "Woke early", until: at(until), author_id: "ann" }
  day
}

test "an exception doesn't end ahead of time" {
  expect is_allowed(:caregiver, db => db.put_day("mia", today, day_waking_at("12:00")))
  expect not is_allowed(:caregiver, db => db.put_day("mia", today, day_waking_at("12:01")))
}

test "an exception that's already ahead of the clock doesn't block its day" {
  var before = sample_state()
  before.put_day("mia", today, day_waking_at("14:00"))
  with_message = ChildDay { ..day_waking_at("14:00"), message: "Bring socks" }
  expect is_allowed_in(before, :caregiver, db => db.put_day("mia", today, with_message))
  expect not is_allowed_in(
    before,
    :caregiver,
    db => db.put_day("mia", today, day_waking_at("13:00")),
  )
}

// Mia has exceptions to the entries "1" and "2".
fn state_with_exceptions() -> (State, ChildDay) {
  var db = sample_state(), day = day_from("09:00", "")
  note = Note { text: "Skipped it", author_id: "ann" }
  for id in ["1", "2"] {
    db.entries.put((today, id), Entry {
      id,
      room_id: "acorns",
      kind: :meal,
      time: at("10:00"),
      note,
    })

    day.exceptions[id] = note
  }

  db.put_day("mia", today, day)
  (db, day)
}

test "an exception is removed only by itself or with its entry" {
  (before, was) = state_with_exceptions()
  var removed = was
  note = removed.exceptions.swap_remove("1") else never
  expect is_allowed_in(before, :caregiver, db => db.put_day("mia", today, removed))
  expect is_allowed_in(before, :caregiver, db => {
    db.entries.remove((today, "1"))
    db.put_day("mia", today, removed)
  })

  expect not is_allowed_in(before, :caregiver, db => {
    add_nap(edit db, "11:00", "12:00")
    db.put_day("mia", today, removed)
  })

  var swapped = removed
  swapped.exceptions["3"] = note
  mistakes = [
    ChildDay { ..was, exceptions: Map() },
    ChildDay { ..removed, message: "Bring socks" },
    ChildDay { ..removed, hours: [] },
    ChildDay { ..removed, care: day_with([care_at("10:00", :bottle(90))]).care },
    swapped,
  ]

  for day in mistakes {
    expect not is_allowed_in(before, :caregiver, db => db.put_day("mia", today, day))
  }
}

test "an entry is saved under its own id" {
  (before, _) = state_with_exceptions()
  expect not is_allowed_in(before, :caregiver, db => {
    _ = db.entries.update((today, "1"), entry => { entry.id = "3" })
  })
}

test "setting up leaves the day's records alone" {
  expect not is_allowed(:director, db => {
    db.daycare.zone = "Asia/Tokyo"
    db.put_day("mia", today, day_from("09:00", ""))
  })
}

// The child has been there since 9:00, and each id is a position in `given`.
fn day_with(given: [Care]) -> ChildDay {
  var day = day_from("09:00", "")
  for i, one in given { day.care["{i}"] = one }
  day
}

test "care keeps its kind, and is removed only by itself" {
  (bottle, dose) = (care_at("10:00", :bottle(90)), care_at("10:30", :medicine, "Drops"))
  var before = sample_state()
  before.put_day("mia", today, day_with([bottle, dose]))
  removed = day_with([bottle])
  for day in [copy removed, day_with([care_at("11:00", :bottle(60)), dose])] {
    expect is_allowed_in(before, :caregiver, db => db.put_day("mia", today, day))
  }

  mistakes = [
    day_with([]),
    day_with([bottle, Care { ..dose, detail: :injury }]),
    day_with([care_at("11:00", :bottle(60))]),
    ChildDay { ..removed, message: "Bring socks" },
    ChildDay { ..removed, hours: [] },
    ChildDay { ..removed, exceptions: day_waking_at("11:00").exceptions },
  ]

  for day in mistakes {
    expect not is_allowed_in(before, :caregiver, db => db.put_day("mia", today, day))
  }
}

test "medicine and injuries stay within the child's hours" {
  details: List<CareDetail> = [:diaper(:wet), :bottle(90), nap_until(none), :medicine, :injury]
  for detail in details {
    was = day_with([care_at("10:30", detail, "Words")])
    var before = sample_state()
    before.put_day("mia", today, was)
    later = ChildDay { ..was, hours: [visit("acorns", "10:31", "")] }
    expect is_allowed_in(before, :caregiver, db => db.put_day("mia", today, later))
      == (detail is :diaper(_) | :bottle(_) | :nap(_))
  }

  too_early = day_with([care_at("08:59", :medicine, "Drops")])
  expect not is_allowed(:caregiver, db => db.put_day("mia", today, too_early))
}

test "care isn't recorded ahead of time" {
  for (time, is_past) in [("12:00", true), ("12:01", false)] {
    for given in [care_at(time, :diaper(:wet)), care_at("11:00", nap_until(at(time)))] {
      expect is_allowed(:caregiver, db => db.put_day("mia", today, day_with([given]))) == is_past
    }
  }
}
