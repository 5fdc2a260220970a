// What the server saves, and the rules that it follows. Rows are held in memory, and each change is
// synced to a log on disk before the reply is sent.
import time { Date }
import server/members
import server/private_rows { Private }
import server/saved_state
import server/store
import ../share/hours
import ./clock { WallClock }
import ./records
import ./report { ChildDay, Entry, Report }
import ./roles { Role }

part state_rules

// A form shows the message that follows each `where`.
pub type Name = Text
  where not it.is_blank() and it.char_count() <= 100, "Enter a name of up to 100 characters."

pub data Daycare { name: Name = "Our daycare", zone: Text? = none }

pub data Room { name: Name }

// `room_id` is the room that the child usually goes to.
pub data Child { name: Name, room_id: Text, parent_ids: List<Text> = [], is_enrolled: Bool = true }

pub data ChildIndexes { parent: store.Index<Text> }

pub ChildIndexes is store.Indexes<Text, Child> {
  fn add_keys(edit self, _id: Text, child: Child) {
    claim every id: Text {
      @parent.has(id) == ((old @parent).has(id) or child.parent_ids.has(id))
    }

    for parent_id in child.parent_ids { @parent.add(parent_id) }
  }
}

// `unfinished` has the days on which a child hasn't been signed out.
pub data DayIndexes { unfinished: store.Index<Date> }

pub DayIndexes is store.Indexes<(Text, Date), Private<ChildDay>> {
  fn add_keys(edit self, key: (Text, Date), day: Private<ChildDay>) {
    if hours.open_visit(day.read_for_index(@unfinished).hours) is not none {
      @unfinished.add(key.1)
    }
  }
}

// The report as it was when a parent ticked it as read.
pub data Tick { report: Report }

pub type State {
  pub daycare: Daycare = Daycare {},

  // By user id. Show these to others, and not email addresses.
  pub names: store.Table<Text, Name> = store.Table(),
  pub rooms: store.Table<Text, Room> = store.Table(),                                    // by id
  pub children: store.Table<Text, Child, store.InMemory, ChildIndexes> = store.Table(),  // by id

  // By date and id.
  pub entries: store.Table<(Date, Text), Entry> = store.Table(),

  // By child and date. Each row's owner is the child.
  pub child_days: store.Table<(Text, Date), Private<ChildDay>, store.InMemory, DayIndexes> =
    store.Table(),

  // By child, date and parent. Each row's owner is the child.
  pub ticks: store.Table<(Text, Date, Text), Private<Tick>> = store.Table(),
}

pub State is store.Tables

pub fn State.clock_at(self, now: Moment) -> WallClock { clock.in_zone(@daycare.zone, now) }

pub fn State.put_day(edit self, child_id: Str, date: Date, take day: ChildDay) {
  @child_days.put((child_id, date), Private(child_id, day))
}

pub const database = saved_state.Database<State>.new()

// Users sign in with an email address that they've shown is theirs. Their session is in a cookie.
pub const store_options: saved_state.Options = saved_state.Options {
  members: members.Options {
    token_transport: :cookie,
    names: :confirmed_emails,
    // This lets one director remove another who has left.
    top_role: Role.director.rank(),
  },
}

pub State is saved_state.Stored {
  keeps_members = true
  keeps_jobs = true
  staff_role = Role.caregiver.rank()  // The lowest rank for an export that takes `Staff`.

  // This runs after every change, whichever mutation made it. If a rule is broken, nothing is
  // saved. A `proved require` line also has `stet prove` show that no mutation can break it.
  fn rules(before: State, after: State, edit tx: saved_state.Tx) {
    // A new table won't compile until it's listed here, as a reminder to give it a rule.
    State { daycare: _, names: _, rooms: _, children: _, entries: _, child_days: _, ticks: _ } =
      after
    (is_director, is_staff) = (roles.is_director(tx.role), roles.is_staff(tx.role))
    (same_setup, same_records) =
      (is_setup_unchanged(before, after), are_records_unchanged(before, after))

    kept_names = tx.keeps_rule(
      "only a director can set someone else's name",
      is_director or sets_only_own_name(before, after, tx.user_id),
    )
    proved require kept_names

    kept_setup = tx.keeps_rule("only a director sets up the daycare", is_director or same_setup)
    proved require kept_setup

    kept_records = tx.keeps_rule("only staff write the day's records", is_staff or same_records)
    proved require kept_records

    kept_apart =
      tx.keeps_rule("setting up leaves the day's records alone", same_setup or same_records)
    proved require kept_apart

    kept_exceptions = tx.keeps_rule(
      "an exception is removed only by itself or with its entry",
      loses_no_exception(before, after),
    )
    proved require kept_exceptions

    kept_care = tx.keeps_rule(
      "care keeps its kind, and is removed only by itself",
      loses_no_care(before, after),
    )
    proved require kept_care

    kept_covered = tx.keeps_rule(
      "medicine and injuries stay within the child's hours",
      keeps_serious_care_covered(before, after),
    )
    proved require kept_covered

    kept_ids =
      tx.keeps_rule("an entry is saved under its own id", entries_have_own_ids(before, after))
    proved require kept_ids

    kept_ticks = tx.keeps_rule(
      "a parent ticks only for themselves and their child",
      changes_only_own_ticks(before, after, tx.user_id),
    )
    proved require kept_ticks

    kept_owners = tx.keeps_rule(
      "a child's rows open only with that child's file",
      rows_have_right_owners(before, after),
    )
    proved require kept_owners

    kept_visits = tx.keeps_rule("a visit lasts at least a minute", visits_take_time(before, after))
    proved require kept_visits

    kept_past = tx.keeps_rule(
      "nothing is recorded ahead of time",
      records_nothing_ahead(before, after, tx.now),
    )
    proved require kept_past

    // Nor is the clock put back behind a record, or that part of the day would happen twice.
    if not tx.skips_proof and after.daycare.zone != before.daycare.zone {
      (was, now) = (before.clock_at(tx.now), after.clock_at(tx.now))
      proved require now.has_reached(was.date, was.time)
        or (records.are_entries_past(after, now) and records.are_days_past(after, now))
    }
  }
}
