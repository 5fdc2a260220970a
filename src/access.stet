// Who may see and do what. Queries and mutations get their rows from these functions, and don't
// test the user themselves.
import calls
import text_search
import time { Date }
import server/backend { Staff, Tx, User }
import server/private_rows { Reader }
import ./records
import ./report { ChildDay, Entry, Message, Report }
import ./roles
import ./state { Child, Room, State }

pub fn check_director(rank: Int) {
  if not roles.is_director(rank) { fail calls.forbidden("Only a director can do that.") }
}

pub fn room(db: State, id: Str) -> Room {
  db.rooms.get(id) else fail calls.not_found("There's no such room.")
}

// Only staff get entries as they were written. Parents get what `report.assemble` makes of them.
pub fn entry(db: State, _: Staff, date: Date, id: Str) -> Entry {
  found = db.entries.get((date, id)) else fail calls.not_found("That entry has been deleted.")
  if found.id != id { panic("an entry is saved under its own id") }
  found
}

// Earliest first.
pub fn room_entries(db: State, _: Staff, room_id: Str, date: Date) -> List<Entry> {
  db.entries.all().under(date).values().filter(it => it.room_id == room_id).sorted_by(it => it.time)
}

// A stranger is told the same as someone who asks for a child who doesn't exist.
const no_such_child = "We can't find that child."

pub fn child_to_manage(db: State, rank: Int, id: Str) -> Child {
  check_director(rank)
  db.children.get(id) else fail calls.not_found(no_such_child)
}

// The right to read what's recorded about one child. Only `child_file` can make one.
pub type ChildFile { pub readonly id: Text, pub readonly child: Child, reader: Reader }
  // A file opens no other child's rows.
  claim @reader.owner == @id

pub fn child_file(db: State, user: User, id: Str) -> ChildFile {
  // Staff and the child's own parents get the file, and nobody else does.
  claim succeeds
    == (db.children.get(id) is some(found)
      and (roles.is_staff(user.role) or found.parent_ids.has(user.id)))

  claim if succeeds { result.id == id }

  child = db.children.get(id) else fail calls.not_found(no_such_child)
  if not roles.is_staff(user.role) and not child.parent_ids.has(user.id) {
    fail calls.not_found(no_such_child)
  }

  ChildFile { id, child, reader: private_rows.read_as(id) }
}

pub fn staff_file(db: State, staff: Staff, id: Str) -> ChildFile {
  child_file(db, User.of_staff(staff), id)
}

// Staff can read any report, but only a parent can say that it was read at home.
pub fn own_child_file(db: State, user: User, tx: Tx, id: Str) -> ChildFile {
  file = child_file(db, user, id)
  if not file.has_parent(tx.user_id) {
    fail calls.forbidden("Only a child's parents can tick their report.")
  }

  file
}

pub fn own_child_ids(db: State, user: User) -> List<Text> {
  db.children.all_with_key(it => it.parent, user.id).keys()
}

pub fn own_files(db: State, user: User) -> List<ChildFile> {
  claim succeeds and every file in result { records.is_parent(db, user.id, file.id) }
  claim succeeds and every id: Text {
    if records.is_parent(db, user.id, id) {
      any file in result { file.id == id }
    }
  }

  own_child_ids(db, user).map(id => child_file(db, user, id))
}

// Every child's file, in order of name.
pub fn all_files(db: State, staff: Staff) -> List<ChildFile> {
  claim if succeeds {
    every id: Text {
      if db.children.row(id) is not none {
        any file in result { file.id == id }
      }
    }
  }

  var files = db.children.all().keys().map(id => staff_file(db, staff, id))
  files.sort_by(file => text_search.fold(file.child.name))
  files
}

pub fn ChildFile.day(self, db: State, date: Date) -> ChildDay {
  stored = db.child_days.get((@id, date)) else return ChildDay {}
  stored.read(@reader) else panic("a day is owned by the child in its key")
}

pub fn ChildFile.report(self, db: State, date: Date) -> Report {
  claim records.is_true_report(result, db, @id, date)

  // The proofs in privacy.stet need to know that it depends on no other rows.
  claim identical(
    result,
    report.assemble(records.saved_day(db, @id, date), db.entries.all().under(date).values()),
  )

  (day, entries) = (@day(db, date), db.entries.all().under(date).values())
  prove every found in entries {
    any key: (Date, Text) { key.0 == date and db.entries.row(key) == found }
  }

  prove every id: Text {
    if db.entries.row((date, id)) is some(saved) { entries.has(saved) }
  }

  report.assemble(day, entries)
}

// Staff get the saved message even if the day has no report. Parents get only the report's.
pub fn ChildFile.message_to_edit(self, db: State, user: User, date: Date) -> Message? {
  if roles.is_staff(user.role) { @day(db, date).message } else { none }
}

pub fn ChildFile.report_as_ticked(self, db: State, date: Date, parent_id: Str) -> Report? {
  stored = try db.ticks.get((@id, date, parent_id))
  stored.read(@reader)?.report
}

pub fn ChildFile.has_parent(self, user_id: Str) -> Bool { @child.parent_ids.has(user_id) }
