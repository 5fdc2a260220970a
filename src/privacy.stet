// Proves that what a parent is sent doesn't depend on another child's day, or on anyone else's
// ticks. Each proof makes the same real call on two stores that differ only in those. Nothing calls
// this code.
import calls { Seen }
import time { Date }
import server/backend { Now, Tx, User }
import server/private_rows { Private }
import ./access { ChildFile }
import ./account
import ./child_report
import ./daycare
import ./family
import ./records
import ./report { ChildDay, Report }
import ./roles { Role }
import ./rooms
import ./state { State, Tick }
import ./ticks

// The two stores agree on all that this parent's replies may depend on. Any number of other rows
// may be added, changed or gone.
spec fn differ_only_in_secrets(one: State, other: State, user: User) -> Bool {
  user.role == Role.parent.rank()
    and identical(one.daycare, other.daycare)
    and identical(one.names, other.names)
    and identical(one.rooms, other.rooms)
    and identical(one.children, other.children)
    and identical(one.entries, other.entries)
    and every id: Text {
      if records.is_parent(one, user.id, id) { agree_on_child(one, other, id, user.id) }
    }
}

spec fn agree_on_child(one: State, other: State, child_id: Text, parent_id: Text) -> Bool {
  every date: Date {
    (day, tick) = ((child_id, date), (child_id, date, parent_id))
    identical(one.child_days.row(day), other.child_days.row(day))
      and identical(one.ticks.row(tick), other.ticks.row(tick))
  }
}

// If that condition were too strict, the proofs below would say nothing. This shows that it leaves
// out another child's day, and a tick by any other parent, even of the same child.
pub fn days_and_ticks_are_secrets(
  edit db: State,
  user: User,
  child_id: Text,
  date: Date,
  day: ChildDay,
  parent_id: Text,
  tick: Tick,
) {
  claim if user.role == Role.parent.rank() { differ_only_in_secrets(old db, db, user) }

  is_own = db.children.get(child_id) is some(child) and child.parent_ids.has(user.id)
  if not is_own { db.put_day(child_id, date, day) }
  if parent_id != user.id {
    db.ticks.put((child_id, date, parent_id), Private(child_id, tick))
  }
}

type Outcome<T, E> = replied(T) | refused(E)

// A refusal could give something away too, so it's compared as well.
fn outcome<T, E>(ask: fn() -> T fails E) -> Outcome<T, E> {
  :replied(ask() catch refusal { return :refused(refusal) })
}

pub fn report_keeps_secrets(
  one: State,
  other: State,
  user: User,
  now: Now,
  child_id: Text,
  date: Date?,
) -> ProofOnly<Bool> fails nothing {
  proved require differ_only_in_secrets(one, other, user)
  claim result

  first = outcome(() => child_report.get(user, one, now, child_id, date))
  second = outcome(() => child_report.get(user, other, now, child_id, date))
  proof_only(identical(first, second))
}

pub fn first_screen_keeps_secrets(one: State, other: State, user: User, now: Now) -> ProofOnly<Bool>
    fails nothing {
  proved require differ_only_in_secrets(one, other, user)
  claim result

  first = family.get(user, one, now) catch _ { return proof_only(false) }
  second = family.get(user, other, now) catch _ { return proof_only(false) }
  spec files = access.own_files(one, user)
  spec dates = family.recent_dates(first.today)
  prove every i in 0..files.size { identical(first.children[i], second.children[i]) } by {
    card_keeps_secrets(one, other, files[i], dates, user.id)
  }

  proof_only(identical(first, second))
}

proof fn card_keeps_secrets(
  one: State,
  other: State,
  file: ChildFile,
  dates: [Date],
  parent_id: Text,
) {
  require identical(one.entries, other.entries) and agree_on_child(one, other, file.id, parent_id)
  claim if family.own_child(one, file, dates, parent_id) returns first {
    if family.own_child(other, file, dates, parent_id) returns second { identical(first, second) }
  }

  prove every date in dates {
    if family.summarize(one, file, date, parent_id) returns first {
      if family.summarize(other, file, date, parent_id) returns second { identical(first, second) }
    }
  }
}

pub fn other_queries_keep_secrets(one: State, other: State, user: User) -> ProofOnly<Bool>
    fails nothing {
  proved require differ_only_in_secrets(one, other, user)
  claim result

  first = outcome(() => (account.me(user, one), daycare.get(user, one), rooms.list(user, one)))
  second =
    outcome(() => (account.me(user, other), daycare.get(user, other), rooms.list(user, other)))
  proof_only(identical(first, second))
}

// A tick is refused if the report has changed, which mustn't let anyone test a guess at another's.
pub fn ticking_keeps_secrets(
  edit one: State,
  edit other: State,
  edit tx: Tx,
  user: User,
  child_id: Text,
  date: Date,
  guess: Seen<Report>,
) -> ProofOnly<Bool> fails nothing {
  proved require differ_only_in_secrets(one, other, user)
  claim result

  first = outcome(() => ticks.mark_read(user, edit one, edit tx, child_id, date, guess))
  second = outcome(() => ticks.mark_read(user, edit other, edit tx, child_id, date, guess))
  proof_only(identical(first, second))
}

pub fn unticking_keeps_secrets(
  edit one: State,
  edit other: State,
  edit tx: Tx,
  user: User,
  child_id: Text,
  date: Date,
) -> ProofOnly<Bool> fails nothing {
  proved require differ_only_in_secrets(one, other, user)
  claim result

  first = outcome(() => ticks.mark_unread(user, edit one, edit tx, child_id, date))
  second = outcome(() => ticks.mark_unread(user, edit other, edit tx, child_id, date))
  proof_only(identical(first, second))
}
