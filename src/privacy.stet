// Proves that what a parent is shown doesn't depend on another child's hours or exceptions. Each
// function asks the real code twice, and replaces that child's day in between. Nothing calls them.
import time { Date }
import server/backend { Now, User }
import ./access
import ./child_report
import ./family
import ./report { ChildDay }
import ./roles { Role }
import ./state { State }

// Any child's hours and exceptions, on any date.
pub data Secret { child_id: Text, date: Date, day: ChildDay }

type Outcome<T, E> = replied(T) | refused(E)

// A refusal could give something away too, so it's compared as well.
fn outcome<T, E>(ask: fn() -> T fails E) -> Outcome<T, E> {
  :replied(ask() catch refusal { return :refused(refusal) })
}

// This doesn't ask access.stet, or a mistake there would change the rule along with the code.
fn is_other_family(db: State, user: User, child_id: Str) -> Bool {
  is_own = db.children.get(child_id) is some(child) and child.parent_ids.has(user.id)
  user.role == Role.parent.rank() and not is_own
}

pub fn report_hides_other_children(
  edit db: State,
  user: User,
  now: Now,
  child_id: Text,
  date: Date?,
  secret: Secret,
) -> ProofOnly<Bool> fails nothing {
  claim result

  if not is_other_family(db, user, secret.child_id) { return proof_only(true) }
  before = outcome(() => child_report.get(user, db, now, child_id, date))
  db.put_day(secret.child_id, secret.date, secret.day)
  after = outcome(() => child_report.get(user, db, now, child_id, date))
  proof_only(identical(before, after))
}

// A parent's first screen is a list of these summaries.
pub fn summary_hides_other_children(
  edit db: State,
  user: User,
  child_id: Text,
  date: Date,
  secret: Secret,
) -> ProofOnly<Bool> fails nothing {
  claim result

  if not is_other_family(db, user, secret.child_id) { return proof_only(true) }
  before = outcome(() => family.summarize(db, access.child_file(db, user, child_id), date, user.id))
  db.put_day(secret.child_id, secret.date, secret.day)
  after = outcome(() => family.summarize(db, access.child_file(db, user, child_id), date, user.id))
  proof_only(identical(before, after))
}
