// A director says who each child's parents are, and so who can read that child's reports.
import calls
import server/backend { After, Staff, Tx }
import server/members
import server/password_reset
import ./access
import ./account_mail
import ./records
import ./roles
import ./state { database, Name, State }

// Any account will do, since a caregiver can be a parent too.
export mutation link(_: Staff, edit db: State, edit tx: Tx, child_id: Text, parent_id: Text) {
  claim if succeeds { records.is_parent(db, parent_id, child_id) }
  claim records.agree_but_for_parent(old db, db, parent_id, child_id)

  add_parent(edit db, tx, child_id, parent_id)
}

fn add_parent(edit db: State, tx: Tx, child_id: Str, parent_id: Str) {
  var child = access.child_to_manage(db, tx.role, child_id)
  if tx.members.get(parent_id) is none {
    fail calls.invalid("That person no longer has an account.")
  }

  if not child.parent_ids.has(parent_id) { child.parent_ids.push(parent_id) }
  db.children.put(child_id, child)
}

export mutation unlink(_: Staff, edit db: State, edit tx: Tx, child_id: Text, parent_id: Text) {
  claim if succeeds { not records.is_parent(db, parent_id, child_id) }
  claim records.agree_but_for_parent(old db, db, parent_id, child_id)

  remove_parent(edit db, tx, child_id, parent_id)
}

pub fn remove_parent(edit db: State, tx: Tx, child_id: Str, parent_id: Str) {
  var child = access.child_to_manage(db, tx.role, child_id)
  child.parent_ids.retain(id => id != parent_id)
  db.children.put(child_id, child)
}

// Invites someone who has no account yet, and links them in the same change.
export mutation invite(
  staff: Staff,
  child_id: Text,
  name: Name,
  email: Text,
) -> After<Invitation, ()> {
  access.check_director(staff.role)
  account_mail.check_can_send()
  After(Invitation { child_id, name, email })
}

data Invitation { child_id: Text, name: Name, email: Text }

Invitation is backend.Change {
  fn save(self, staff: Staff, edit db: State, edit tx: Tx) {
    claim if succeeds {
      any id: Text {
        records.is_parent(db, id, @child_id)
          and records.agree_but_for_parent(old db, db, id, @child_id)
      }
    }

    if tx.members.by_name(@email) is some(existing) and not existing.invited {
      fail calls.invalid(
        "They already have an account, so choose them from the list.",
        field: "email",
      )
    }

    member = password_reset.invite(edit tx, @email, members.as_staff(staff), database)

    // Someone who is invited again keeps their role. Failing here also takes back the new link.
    if roles.is_staff(member.role) {
      role = roles.with_rank(member.role)
      fail calls.invalid(
        "That address is already invited as a {role.name}. Choose them from the list.",
        field: "email",
      )
    }

    db.names.put(member.id, @name)
    add_parent(edit db, tx, @child_id, member.id)
  }
}
