// A director's register of children.
import calls { Edit }
import server/backend { Staff, Tx }
import ./access
import ./account
import ./state { Child, Name, State }

pub data Details { name: Name, room_id: Text, is_enrolled: Bool }
pub data Parent { key id: Text, name: Text }
pub data Profile { key id: Text, details: Details, room_name: Text, parents: List<Parent> }

fn Details.new(child: Child) -> Details {
  Details { name: child.name, room_id: child.room_id, is_enrolled: child.is_enrolled }
}

fn profile(db: State, id: Str, child: Child) -> Profile {
  Profile {
    id,
    details: Details(child),
    room_name: access.room(db, child.room_id).name,
    parents: child.parent_ids.map(it => Parent { id: it, name: account.name_of(db, it) }),
  }
}

export query list(staff: Staff, db: State) -> List<Profile> {
  access.check_director(staff.role)
  db.children.all().to_list().map(((id, child)) => profile(db, id, child))
}

export query get(staff: Staff, db: State, id: Text) -> Profile {
  profile(db, id, access.child_to_manage(db, staff.role, id))
}

export mutation enroll(_: Staff, edit db: State, edit tx: Tx, name: Name, room_id: Text) -> Text {
  access.check_director(tx.role)
  _ = access.room(db, room_id)
  id = tx.new_id()
  db.children.insert(id, Child { name, room_id })
  id
}

export mutation update(
  _: Staff,
  edit db: State,
  edit tx: Tx,
  id: Text,
  change: Edit<Details>,
) -> Details {
  // Renaming or moving a child, or their leaving, doesn't change who reads anyone's reports.
  claim every key: Text {
    db.children.row(key)?.parent_ids == (old db).children.row(key)?.parent_ids
  }

  child = access.child_to_manage(db, tx.role, id)
  Details { name, room_id, is_enrolled } = change.over(Details(child))
  _ = access.room(db, room_id)
  updated = Child { ..child, name, room_id, is_enrolled }
  db.children.put(id, updated)
  Details(updated)
}
