// What the server saves, and the rules that it follows. Rows are held in memory, and each change is
// synced to a log on disk before the reply is sent.
import time { Date }
import server/members
import server/private_rows { Private }
import server/saved_state
import server/store
import ../share/hours
import ./clock { WallClock }
import ./records
import ./report { ChildDay, Entry, Report }
import ./roles { Role }

// A form shows the message that follows each `where`.
pub type Name = Text
  where not it.is_blank() and it.char_count() <= 100, "Enter a name of up to 100 characters."

pub data Daycare { name: Name = "Our daycare", zone: Text? = none }

pub data Room { name: Name }

// `room_id` is the room that the child usually goes to.
pub data Child { name: Name, room_id: Text, parent_ids: List<Text> = [], is_enrolled: Bool = true }

pub data ChildIndexes { parent: store.Index<Text> }

pub ChildIndexes is store.Indexes<Text, Child> {
  fn add_keys(edit self, _id: Text, child: Child) {
    claim every id: Text {
      @parent.has(id) == ((old @parent).has(id) or child.parent_ids.has(id))
    }

    for parent_id in child.parent_ids { @parent.add(parent_id) }
  }
}

// `unfinished` has the days on which a child hasn't been signed out.
pub data DayIndexes { unfinished: store.Index<Date> }

pub DayIndexes is store.Indexes<(Text, Date), Private<ChildDay>> {
  fn add_keys(edit self, key: (Text, Date), day: Private<ChildDay>) {
    if hours.open_visit(day.read_for_index(@unfinished).hours) is not none {
      @unfinished.add(key.1)
    }
  }
}

// The report as it was when a parent ticked it as read.
pub data Tick { report: Report }

pub type State {
  pub daycare: Daycare = Daycare {},

  // By user id. Show these to others, and not email addresses.
  pub names: store.Table<Text, Name> = store.Table(),
  pub rooms: store.Table<Text, Room> = store.Table(),                                    // by id
  pub children: store.Table<Text, Child, store.InMemory, ChildIndexes> = store.Table(),  // by id

  // By date and id.
  pub entries: store.Table<(Date, Text), Entry> = store.Table(),

  // By child and date. Each row's owner is the child.
  pub child_days: store.Table<(Text, Date), Private<ChildDay>, store.InMemory, DayIndexes> =
    store.Table(),

  // By child, date and parent. Each row's owner is the child.
  pub ticks: store.Table<(Text, Date, Text), Private<Tick>> = store.Table(),
}

pub State is store.Tables

pub fn State.clock_at(self, now: Moment) -> WallClock { clock.in_zone(@daycare.zone, now) }

pub fn State.put_day(edit self, child_id: Str, date: Date, take day: ChildDay) {
  @child_days.put((child_id, date), Private(child_id, day))
}

pub const database = saved_state.Database<State>.new()

// Users sign in with an email address that they've shown is theirs. Their session is in a cookie.
pub const store_options: saved_state.Options = saved_state.Options {
  members: members.Options {
    token_transport: :cookie,
    names: :confirmed_emails,
    // This lets one director remove another who has left.
    top_role: Role.director.rank(),
  },
}

pub State is saved_state.Stored {
  keeps_members = true
  keeps_jobs = true
  staff_role = Role.caregiver.rank()  // The lowest rank for an export that takes `Staff`.

  // This runs after every change, whichever mutation made it. If a rule is broken, nothing is
  // saved. A `proved require` line also has `stet prove` show that no mutation can break it.
  fn rules(before: State, after: State, edit tx: saved_state.Tx) {
    State { daycare, names, rooms, children, entries, child_days, ticks } = after
    is_director = roles.is_director(tx.role)

    only_own_name = names.all_changes(before.names, (member_id, _, _) => member_id == tx.user_id)
    kept_names =
      tx.keeps_rule("only a director can set someone else's name", is_director or only_own_name)
    proved require kept_names

    is_setup_unchanged = daycare == before.daycare
      and rooms.all_changes(before.rooms, (_, _, _) => false)
      and children.all_changes(before.children, (_, _, _) => false)
    kept_setup =
      tx.keeps_rule("only a director sets up the daycare", is_director or is_setup_unchanged)
    proved require kept_setup

    are_entries_unchanged = entries.all_changes(before.entries, (_, _, _) => false)
    are_records_unchanged =
      are_entries_unchanged and child_days.all_changes(before.child_days, (_, _, _) => false)
    kept_records = tx.keeps_rule(
      "only staff write the day's records",
      roles.is_staff(tx.role) or are_records_unchanged,
    )
    proved require kept_records

    kept_apart = tx.keeps_rule(
      "setting up leaves the day's records alone",
      is_setup_unchanged or are_records_unchanged,
    )
    proved require kept_apart

    // A lost exception would tell a parent that their child ate the lunch that they skipped.
    none_is_lost = child_days.all_changes(before.child_days, (key, old_day, new_day) => {
      reader = private_rows.read_as(key.0)
      was = old_day?.read(reader) else return true
      day = new_day?.read(reader) else ChildDay {}
      was.exceptions.all((entry_id, _) => {
        day.exceptions.has(entry_id)
          or not entries.has((key.1, entry_id))
          or (are_entries_unchanged and only_removes(entry_id, was, day))
      })
    })

    kept_exceptions =
      tx.keeps_rule("an exception is removed only by itself or with its entry", none_is_lost)
    proved require kept_exceptions

    no_care_is_lost = child_days.all_changes(before.child_days, (key, old_day, new_day) => {
      reader = private_rows.read_as(key.0)
      was = old_day?.read(reader) else return true
      day = new_day?.read(reader) else ChildDay {}
      was.care.all((id, given) => match day.care.get(id) {
        some(kept) => kept.detail.kind() == given.detail.kind()
        none => are_entries_unchanged and only_removes_care(id, was, day)
      })
    })

    kept_care = tx.keeps_rule("care keeps its kind, and is removed only by itself", no_care_is_lost)
    proved require kept_care

    // Every day begins with no care, so this keeps it true of them all.
    stays_covered = child_days.all_changes(before.child_days, (key, old_day, new_day) => {
      reader = private_rows.read_as(key.0)
      day = new_day?.read(reader) else return true
      day.covers_serious_care() or old_day?.read(reader)?.covers_serious_care() == false
    })

    kept_covered =
      tx.keeps_rule("medicine and injuries stay within the child's hours", stays_covered)
    proved require kept_covered

    // Exceptions are found by that id, so an entry that was given another would lose them too.
    has_own_id =
      entries.all_changes(before.entries, (key, _, entry) => entry is none or entry?.id == key.1)
    kept_ids = tx.keeps_rule("an entry is saved under its own id", has_own_id)
    proved require kept_ids

    only_own_ticks = ticks.all_changes(before.ticks, (key, _, _) => {
      key.2 == tx.user_id and children.get(key.0) is some(child) and child.parent_ids.has(key.2)
    })

    kept_ticks = tx.keeps_rule("a parent ticks only for themselves and their child", only_own_ticks)
    proved require kept_ticks

    has_right_owner = child_days.all_changes(
      before.child_days,
      (key, _, day) => day?.owner == key.0,
    ) and ticks.all_changes(before.ticks, (key, _, tick) => tick is none or tick?.owner == key.0)
    kept_owners = tx.keeps_rule("a child's rows open only with that child's file", has_right_owner)
    proved require kept_owners

    // Visits don't overlap, so this also limits how many a day can have.
    all_take_time = child_days.all_changes(before.child_days, (key, old_day, new_day) => {
      reader = private_rows.read_as(key.0)
      visits = new_day?.read(reader)?.hours else return true
      old_day?.read(reader)?.hours == visits
        or visits.all(visit => visit.covers(visit.room_id, visit.arrived))
    })

    kept_visits = tx.keeps_rule("a visit lasts at least a minute", all_take_time)
    proved require kept_visits

    are_hours_past = child_days.all_changes(before.child_days, (key, old_day, new_day) => {
      reader = private_rows.read_as(key.0)
      visits = new_day?.read(reader)?.hours else return true
      old_day?.read(reader)?.hours == visits
        or before.clock_at(tx.now).has_reached_all(key.1, visits)
    })

    are_entries_past = entries.all_changes(before.entries, (key, _, new_entry) => {
      entry = new_entry else return true
      now = before.clock_at(tx.now)
      now.has_reached(key.0, entry.time)
        and now.has_reached(key.0, entry.note.until else entry.time)
    })

    // An end that's already saved isn't tested again, since the server's own clock can be set back.
    are_exceptions_past = child_days.all_changes(before.child_days, (key, old_day, new_day) => {
      reader = private_rows.read_as(key.0)
      day = new_day?.read(reader) else return true
      was = old_day?.read(reader) else ChildDay {}
      day.exceptions.all((entry_id, note) => {
        until = note.until else return true
        was.exceptions.get(entry_id)?.until == until
          or before.clock_at(tx.now).has_reached(key.1, until)
      })
    })

    is_care_past = child_days.all_changes(before.child_days, (key, old_day, new_day) => {
      reader = private_rows.read_as(key.0)
      day = new_day?.read(reader) else return true
      was = old_day?.read(reader) else ChildDay {}
      day.care.all((id, given) => {
        was.care.get(id) == given or before.clock_at(tx.now).has_reached_care(key.1, given)
      })
    })

    kept_past = tx.keeps_rule(
      "nothing is recorded ahead of time",
      are_hours_past and are_entries_past and are_exceptions_past and is_care_past,
    )
    proved require kept_past

    // Nor is the clock put back behind a record, or that part of the day would happen twice.
    if not tx.skips_proof and daycare.zone != before.daycare.zone {
      (was, now) = (before.clock_at(tx.now), after.clock_at(tx.now))
      proved require now.has_reached(was.date, was.time)
        or (records.are_entries_past(after, now) and records.are_days_past(after, now))
    }
  }
}

fn only_removes(entry_id: Str, was: ChildDay, day: ChildDay) -> Bool {
  day.hours == was.hours
    and day.message == was.message
    and day.care == was.care
    and was.exceptions.all((id, _) => id == entry_id or day.exceptions.has(id))
    and day.exceptions.all((id, note) => was.exceptions.get(id) == note)
}

fn only_removes_care(id: Str, was: ChildDay, day: ChildDay) -> Bool {
  day.hours == was.hours
    and day.message == was.message
    and day.exceptions == was.exceptions
    and was.care.all((other, _) => other == id or day.care.has(other))
    and day.care.all((other, given) => was.care.get(other) == given)
}
