// What each of the rules in `State.rules` asks of a change. These read only the rows that changed.
part of state

// Whether `rule` is true of each child's day that changed. It's given the date, and the day as it
// was and as it is now. A day that has no row is empty.
fn all_changed_days(
  before: State,
  after: State,
  rule: fn(Date, ChildDay, ChildDay) -> Bool,
) -> Bool {
  after.child_days.all_changes(before.child_days, (key, old_row, new_row) => {
    reader = private_rows.read_as(key.0)
    rule(key.1, old_row?.read(reader) else ChildDay {}, new_row?.read(reader) else ChildDay {})
  })
}

// ## Who changes what

fn sets_only_own_name(before: State, after: State, user_id: Str) -> Bool {
  after.names.all_changes(before.names, (member_id, _, _) => member_id == user_id)
}

fn changes_only_own_ticks(before: State, after: State, user_id: Str) -> Bool {
  after.ticks.all_changes(before.ticks, (key, _, _) => {
    key.2 == user_id and after.children.get(key.0) is some(child) and child.parent_ids.has(key.2)
  })
}

fn is_setup_unchanged(before: State, after: State) -> Bool {
  after.daycare == before.daycare
    and after.rooms.all_changes(before.rooms, (_, _, _) => false)
    and after.children.all_changes(before.children, (_, _, _) => false)
}

fn are_records_unchanged(before: State, after: State) -> Bool {
  are_entries_unchanged(before, after)
    and after.child_days.all_changes(before.child_days, (_, _, _) => false)
}

fn are_entries_unchanged(before: State, after: State) -> Bool {
  after.entries.all_changes(before.entries, (_, _, _) => false)
}

// ## Nothing is lost

// A lost exception would tell a parent that their child ate the lunch that they skipped.
fn loses_no_exception(before: State, after: State) -> Bool {
  all_changed_days(before, after, (date, was, day) => {
    was.exceptions.all((entry_id, _) => {
      day.exceptions.has(entry_id)
        or not after.entries.has((date, entry_id))
        or (are_entries_unchanged(before, after) and only_removes_exception(entry_id, was, day))
    })
  })
}

fn only_removes_exception(entry_id: Str, was: ChildDay, day: ChildDay) -> Bool {
  day.hours == was.hours
    and day.message == was.message
    and day.care == was.care
    and was.exceptions.all((id, _) => id == entry_id or day.exceptions.has(id))
    and day.exceptions.all((id, note) => was.exceptions.get(id) == note)
}

fn loses_no_care(before: State, after: State) -> Bool {
  all_changed_days(before, after, (_, was, day) => {
    was.care.all((id, given) => match day.care.get(id) {
      some(kept) => kept.detail.kind() == given.detail.kind()
      none => are_entries_unchanged(before, after) and only_removes_care(id, was, day)
    })
  })
}

fn only_removes_care(id: Str, was: ChildDay, day: ChildDay) -> Bool {
  day.hours == was.hours
    and day.message == was.message
    and day.exceptions == was.exceptions
    and was.care.all((other, _) => other == id or day.care.has(other))
    and day.care.all((other, given) => was.care.get(other) == given)
}

// Every day begins with no care, so this keeps it true of them all.
fn keeps_serious_care_covered(before: State, after: State) -> Bool {
  all_changed_days(
    before,
    after,
    (_, was, day) => day.covers_serious_care() or not was.covers_serious_care(),
  )
}

// ## Each row is under the right key

// Exceptions are found by that id, so an entry that was given another would lose them too.
fn entries_have_own_ids(before: State, after: State) -> Bool {
  after.entries.all_changes(before.entries, (key, _, entry) => entry is none or entry?.id == key.1)
}

fn rows_have_right_owners(before: State, after: State) -> Bool {
  after.child_days.all_changes(before.child_days, (key, _, day) => day?.owner == key.0)
    and after.ticks.all_changes(
      before.ticks,
      (key, _, tick) => tick is none or tick?.owner == key.0,
    )
}

// ## Times

// Visits don't overlap, so this also limits how many a day can have.
fn visits_take_time(before: State, after: State) -> Bool {
  all_changed_days(before, after, (_, was, day) => {
    day.hours == was.hours or day.hours.all(visit => visit.covers(visit.room_id, visit.arrived))
  })
}

fn records_nothing_ahead(before: State, after: State, now: Moment) -> Bool {
  are_new_hours_past(before, after, now)
    and are_new_entries_past(before, after, now)
    and are_new_exceptions_past(before, after, now)
    and is_new_care_past(before, after, now)
}

fn are_new_hours_past(before: State, after: State, now: Moment) -> Bool {
  all_changed_days(before, after, (date, was, day) => {
    day.hours == was.hours or before.clock_at(now).has_reached_all(date, day.hours)
  })
}

fn are_new_entries_past(before: State, after: State, now: Moment) -> Bool {
  after.entries.all_changes(before.entries, (key, _, new_entry) => {
    entry = new_entry else return true
    wall_clock = before.clock_at(now)
    wall_clock.has_reached(key.0, entry.time)
      and wall_clock.has_reached(key.0, entry.note.until else entry.time)
  })
}

// An end that's already saved isn't tested again, since the server's own clock can be set back.
fn are_new_exceptions_past(before: State, after: State, now: Moment) -> Bool {
  all_changed_days(before, after, (date, was, day) => {
    day.exceptions.all((entry_id, note) => {
      until = note.until else return true
      was.exceptions.get(entry_id)?.until == until or before.clock_at(now).has_reached(date, until)
    })
  })
}

fn is_new_care_past(before: State, after: State, now: Moment) -> Bool {
  all_changed_days(before, after, (date, was, day) => {
    day.care.all((id, given) => {
      was.care.get(id) == given or before.clock_at(now).has_reached_care(date, given)
    })
  })
}
