// Who may see and do what. Queries and mutations get their rows from these functions, and don't
// test the user themselves.
import calls
import ./roles
import ./state { Child, Room, State }

pub fn check_director(rank: Int) {
  if not roles.is_director(rank) { fail calls.forbidden("Only a director can do that.") }
}

pub fn room(db: State, id: Str) -> Room {
  db.rooms.get(id) else fail calls.not_found("There's no such room.")
}

// A stranger is told the same as someone who asks for a child who doesn't exist.
const no_such_child = "We can't find that child."

pub fn child_to_manage(db: State, rank: Int, id: Str) -> Child {
  check_director(rank)
  db.children.get(id) else fail calls.not_found(no_such_child)
}
