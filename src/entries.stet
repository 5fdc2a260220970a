// Caregivers record meals, naps and activities once, for a whole room.
import calls { Edit, Seen }
import time { Date }
import server/backend { Staff, Tx }
import ../share/hours { ClockTime }
import ./access { ChildFile }
import ./exceptions { Exception }
import ./records
import ./report { Entry, Kind, Note, NoteText }
import ./state { State }

// With no `time`, it's happening now.
pub data NewEntry { kind: Kind = :meal, time: ClockTime?, until: ClockTime?, text: NoteText }

pub data Details { kind: Kind, time: ClockTime, until: ClockTime?, text: NoteText }

// An entry, with all that a caregiver should have seen before they delete it.
pub data RoomEntry { key id: Text, date: Date, details: Details, exceptions: List<Exception> }

pub fn Details.new(entry: Entry) -> Details {
  Details { kind: entry.kind, time: entry.time, until: entry.note.until, text: entry.note.text }
}

pub fn RoomEntry.new(db: State, files: [ChildFile], date: Date, entry: Entry) -> RoomEntry {
  RoomEntry {
    id: entry.id,
    date,
    details: Details(entry),
    exceptions: exceptions.to_entry(db, files, date, entry.id),
  }
}

export mutation add(
  _: Staff,
  edit db: State,
  edit tx: Tx,
  room_id: Text,
  date: Date,
  entry: NewEntry,
) -> Text {
  claim if succeeds { records.only_entry_differs(old db, db, date, result) }
  claim if succeeds {
    until = if entry.kind is :nap { entry.until } else { none }
    db.entries.row((date, result)) == Entry {
      id: result,
      room_id,
      kind: entry.kind,
      time: entry.time else db.clock_at(tx.now).time,
      note: Note { text: entry.text, until, author_id: tx.user_id },
    }
  }

  _ = access.room(db, room_id)
  at = entry.time else db.clock_at(tx.now).time_on(date)
  id = tx.new_id()
  _ = save(edit db, tx, date, id, room_id, Details {
    kind: entry.kind,
    time: at,
    until: entry.until,
    text: entry.text,
  })

  id
}

export mutation update(
  staff: Staff,
  edit db: State,
  edit tx: Tx,
  date: Date,
  id: Text,
  change: Edit<Details>,
) -> Details {
  claim records.only_entry_differs(old db, db, date, id)
  claim if succeeds {
    (old db).entries.row((date, id)) is some(was)
      and db.entries.row((date, id)) is some(saved)
      and is_edited_to(change.over(Details(was)), tx.user_id, was, saved)
  }

  entry = access.entry(db, staff, date, id)
  details = change.over(Details(entry))

  // Saving the form as it was mustn't change who wrote the entry.
  if details == Details(entry) { return details }
  save(edit db, tx, date, id, entry.room_id, details)
}

export mutation end_nap(staff: Staff, edit db: State, edit tx: Tx, date: Date, id: Text) {
  claim records.only_entry_differs(old db, db, date, id)
  claim if succeeds {
    (old db).entries.row((date, id)) is some(was)
      and db.entries.row((date, id)) is some(saved)
      and is_edited_to(
        Details { ..Details(was), until: db.clock_at(tx.now).time },
        tx.user_id,
        was,
        saved,
      )
  }

  entry = access.entry(db, staff, date, id)
  if entry.kind is not :nap or entry.note.until is not none {
    fail calls.invalid("That isn't a nap that's still going on.")
  }

  until = db.clock_at(tx.now).time_on(date)
  _ = save(edit db, tx, date, id, entry.room_id, Details { ..Details(entry), until })
}

export mutation delete(staff: Staff, edit db: State, seen: Seen<RoomEntry>) {
  spec key = (seen.value.date, seen.value.id)
  claim if succeeds { db.entries.row(key) is none }
  claim if succeeds {
    every child_id: Text {
      if db.children.row(child_id) is not none {
        not records.saved_day(db, child_id, key.0).exceptions.has(key.1)
      }
    }
  }

  claim db.entries.differs_only_at((old db).entries, key)
  claim records.only_exceptions_are_gone(State { ..old db, entries: db.entries }, db, key.0, key.1)

  RoomEntry { id, date, .. } = seen.value
  files = access.all_files(db, staff)
  seen.check_unchanged(RoomEntry(db, files, date, access.entry(db, staff, date, id)))
  db.entries.remove((date, id))
  exceptions.forget_all(edit db, files, date, id)
}

fn save(edit db: State, tx: Tx, date: Date, id: Str, room_id: Str, details: Details) -> Details {
  until = if details.kind is :nap { details.until } else { none }
  db.clock_at(tx.now).check_times(date, details.time, until)
  note = Note { text: details.text, until, author_id: tx.user_id }
  entry = Entry { id, room_id, kind: details.kind, time: details.time, note }
  db.entries.put((date, id), entry)
  Details(entry)
}

// An entry that's changed is signed by whoever changed it. Only a nap keeps the end that was typed.
spec fn is_edited_to(typed: Details, author_id: Text, was: Entry, saved: Entry) -> Bool {
  if typed == Details(was) { return saved == was }
  until = if typed.kind is :nap { typed.until } else { none }
  note = Note { text: typed.text, until, author_id }
  saved == Entry { ..was, kind: typed.kind, time: typed.time, note }
}
