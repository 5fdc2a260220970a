// The daycare's rooms. Everyone may know their names, and a director sets them up.
import calls { Edit }
import unicode
import server/backend { Staff, Tx, User }
import ./access
import ./state { Name, State }

pub data Room { key id: Text, name: Name }

export query list(_: User, db: State) -> List<Room> {
  db.rooms.all().map(row => Room { id: row.key(), name: row.value().name })
}

export mutation add(_: Staff, edit db: State, edit tx: Tx, name: Name) -> Text {
  access.check_director(tx.role)
  id = tx.new_id()
  check_name_is_free(db, id, name)
  db.rooms.insert(id, state.Room { name })
  id
}

export mutation rename(
  _: Staff,
  edit db: State,
  edit tx: Tx,
  id: Text,
  change: Edit<Name>,
) -> Name {
  access.check_director(tx.role)
  name = change.over(access.room(db, id).name)
  check_name_is_free(db, id, name)
  db.rooms.put(id, state.Room { name })
  name
}

fn check_name_is_free(db: State, id: Str, name: Str) {
  for row in db.rooms.all() {
    if row.key() != id and unicode.name_key(row.value().name) == unicode.name_key(name) {
      fail calls.invalid("There's already a room with that name.")
    }
  }
}
