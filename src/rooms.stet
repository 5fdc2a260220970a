// The daycare's rooms. Everyone may know their names, and a director sets them up.
import calls { Edit }
import unicode
import server/backend { Staff, Tx, User }
import ../share/hours
import ./access
import ./state { Name, State }

pub data Room { key id: Text, name: Name }

export query list(_: User, db: State) -> List<Room> {
  db.rooms.all().map(row => Room { id: row.key(), name: row.value().name })
}

export mutation add(_: Staff, edit db: State, edit tx: Tx, name: Name) -> Text {
  access.check_director(tx.role)
  id = tx.new_id()
  check_name_is_free(db, id, name)
  db.rooms.insert(id, state.Room { name })
  id
}

export mutation rename(
  _: Staff,
  edit db: State,
  edit tx: Tx,
  id: Text,
  change: Edit<Name>,
) -> Name {
  access.check_director(tx.role)
  name = change.over(access.room(db, id).name)
  check_name_is_free(db, id, name)
  db.rooms.put(id, state.Room { name })
  name
}

// This is for a room that was added by mistake. One that has been used stays, since reports name
// it.
export mutation remove(staff: Staff, edit db: State, edit tx: Tx, id: Text) {
  access.check_director(tx.role)
  name = access.room(db, id).name
  if is_in_use(db, staff, id) {
    fail calls.invalid("{name} has children or past reports, so it can only be renamed.")
  }

  db.rooms.remove(id)
}

fn is_in_use(db: State, staff: Staff, id: Str) -> Bool {
  for row in db.children.all() {
    if row.value().room_id == id { return true }
  }

  for row in db.entries.all() {
    if row.value().room_id == id { return true }
  }

  db.child_days.all().keys().any(((child_id, date)) => {
    hours.came_to(access.staff_file(db, staff, child_id).day(db, date).hours, id)
  })
}

fn check_name_is_free(db: State, id: Str, name: Str) {
  for row in db.rooms.all() {
    if row.key() != id and unicode.name_key(row.value().name) == unicode.name_key(name) {
      fail calls.invalid("There's already a room with that name.")
    }
  }
}
