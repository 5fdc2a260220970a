// An exception is what one child's parents read in place of a room's entry.
import calls { Edit, Seen }
import time { Date }
import server/backend { Staff, Tx }
import ../share/hours { ClockTime }
import ./access { ChildFile }
import ./records { saved_day }
import ./report { ChildDay, Entry, Note, NoteText }
import ./state { State }

pub data Wording { text: NoteText, until: ClockTime? }

pub data Exception { key child_id: Text, name: Text, date: Date, entry_id: Text, wording: Wording }

fn find(db: State, file: ChildFile, date: Date, entry_id: Str) -> Exception? {
  day = file.day(db, date)
  Note { text, until, .. } = try day.exceptions.get(entry_id)
  Exception {
    child_id: file.id,
    name: file.child.name,
    date,
    entry_id,
    wording: Wording { text, until },
  }
}

pub fn to_entry(db: State, files: [ChildFile], date: Date, entry_id: Str) -> List<Exception> {
  files.filter_map(file => find(db, file, date, entry_id))
}

export mutation add(
  staff: Staff,
  edit db: State,
  edit tx: Tx,
  date: Date,
  entry_id: Text,
  child_id: Text,
  wording: Wording,
) {
  claim records.only_exception_differs(old db, db, child_id, date, entry_id)
  claim if succeeds {
    not saved_day(old db, child_id, date).exceptions.has(entry_id)
      and is_saved(wording, tx.user_id, db, child_id, date, entry_id)
  }

  (entry, file) = (access.entry(db, staff, date, entry_id), access.staff_file(db, staff, child_id))
  if report.line_for(file.day(db, date), entry) is none {
    fail calls.invalid("{file.child.name} wasn't signed in to this room at that time.")
  }

  if find(db, file, date, entry_id) is not none {
    fail calls.invalid("{file.child.name} already has an exception to this entry.")
  }

  _ = save(edit db, tx, file, date, entry, wording)
}

export mutation update(
  staff: Staff,
  edit db: State,
  edit tx: Tx,
  date: Date,
  entry_id: Text,
  child_id: Text,
  change: Edit<Wording>,
) -> Wording {
  claim records.only_exception_differs(old db, db, child_id, date, entry_id)
  claim if succeeds {
    saved_day(old db, child_id, date).exceptions.get(entry_id) is some(Note { text, until, .. })
      and if change.over(Wording { text, until }) == Wording { text, until } {
        identical(db, old db)
      } else {
        is_saved(change.over(Wording { text, until }), tx.user_id, db, child_id, date, entry_id)
      }
  }

  (entry, file) = (access.entry(db, staff, date, entry_id), access.staff_file(db, staff, child_id))
  current =
    find(db, file, date, entry_id) else fail calls.not_found("That exception has been removed.")
  wording = change.over(current.wording)
  if wording == current.wording { return wording }
  save(edit db, tx, file, date, entry, wording)
}

export mutation remove(staff: Staff, edit db: State, seen: Seen<Exception>) {
  spec asked = seen.value
  claim records.only_exception_differs(old db, db, asked.child_id, asked.date, asked.entry_id)
  claim if succeeds {
    not saved_day(db, asked.child_id, asked.date).exceptions.has(asked.entry_id)
  }

  Exception { child_id, date, entry_id, .. } = seen.value
  file = access.staff_file(db, staff, child_id)
  current = find(db, file, date, entry_id) else return
  seen.check_unchanged(current)
  forget(edit db, file, date, entry_id)
}

// Removes every child's exception to an entry.
pub fn forget_all(edit db: State, files: [ChildFile], date: Date, entry_id: Str) {
  claim records.only_exceptions_are_gone(old db, db, date, entry_id)
  claim every file in files { not saved_day(db, file.id, date).exceptions.has(entry_id) }

  for i, file in files {
    // The children so far have lost this exception.
    invariant every done in files[..i] { not saved_day(db, done.id, date).exceptions.has(entry_id) }

    // Nobody has lost anything else.
    invariant records.only_exceptions_are_gone(old db, db, date, entry_id)

    forget(edit db, file, date, entry_id)
  }
}

fn forget(edit db: State, file: ChildFile, date: Date, entry_id: Str) {
  claim records.only_exceptions_are_gone(old db, db, date, entry_id)
  claim records.only_exception_differs(old db, db, file.id, date, entry_id)
  claim not saved_day(db, file.id, date).exceptions.has(entry_id)

  var day = file.day(db, date)
  if day.exceptions.swap_remove(entry_id) is not none { db.put_day(file.id, date, day) }
}

fn save(
  edit db: State,
  tx: Tx,
  file: ChildFile,
  date: Date,
  entry: Entry,
  wording: Wording,
) -> Wording {
  claim records.only_exception_differs(old db, db, file.id, date, entry.id)
  claim if succeeds and db.entries.row((date, entry.id)) == entry {
    is_saved(wording, tx.user_id, db, file.id, date, entry.id)
  }

  until = if entry.kind is :nap { wording.until } else { none }
  db.clock_at(tx.now).check_times(date, entry.time, until)
  var day = file.day(db, date)
  day.exceptions[entry.id] = Note { text: wording.text, until, author_id: tx.user_id }
  db.put_day(file.id, date, day)
  Wording { ..wording, until }
}

// Only an exception to a nap keeps the end that was typed.
spec fn is_saved(
  typed: Wording,
  author_id: Text,
  db: State,
  child_id: Text,
  date: Date,
  entry_id: Text,
) -> Bool {
  until = if db.entries.row((date, entry_id))?.kind == :nap { typed.until } else { none }
  saved_day(db, child_id, date).exceptions.get(entry_id)
    == Note { text: typed.text, until, author_id }
}
