// Caregivers add, correct and delete one child's own care.
import calls { Edit, Seen }
import time { Date }
import unicode
import server/backend { Staff, Tx }
import ../share/care { Care, CareDetail, CareWords, Nap }
import ../share/hours { ClockTime }
import ./access { ChildFile }
import ./account
import ./records { saved_day }
import ./report { ChildDay }
import ./state { State }

// With no `time`, it's happening now.
pub data NewCare { detail: CareDetail, time: ClockTime?, words: CareWords = "" }

pub data TypedCare { detail: CareDetail, time: ClockTime, words: CareWords }

pub fn TypedCare.new(saved: Care) -> TypedCare {
  TypedCare { detail: saved.detail, time: saved.time, words: saved.words }
}

// Care as staff see it, which is as it was typed.
pub data CareRecord { key id: Text, child_id: Text, date: Date, typed: TypedCare }

fn CareRecord.new(child_id: Str, date: Date, id: Str, saved: Care) -> CareRecord {
  CareRecord { id, child_id, date, typed: TypedCare(saved) }
}

pub data LoggedCare { record: CareRecord, author: Text, is_left_out: Bool }

// Earliest first.
export query list(staff: Staff, db: State, child_id: Text, date: Date) -> List<LoggedCare> {
  day = access.staff_file(db, staff, child_id).day(db, date)
  log = day.care.map((id, saved) => LoggedCare {
    record: CareRecord(child_id, date, id, saved),
    author: account.name_of(db, saved.author_id),
    is_left_out: not saved.is_within(day.hours),
  })

  log.sorted_by(logged => logged.record.typed.time)
}

// `doses` is the medicine that the caregiver's screen showed. It only matters when adding more.
export mutation add(
  staff: Staff,
  edit db: State,
  edit tx: Tx,
  child_id: Text,
  date: Date,
  doses: Seen<List<CareRecord>>,
  new: NewCare,
) -> Text {
  spec was = saved_day(old db, child_id, date)
  claim if succeeds {
    records.only_care_differs(old db, db, child_id, date, result) and not was.care.has(result)
  }

  claim if succeeds {
    at = new.time else db.clock_at(tx.now).time
    saved = Care { detail: new.detail, time: at, words: new.words, author_id: tx.user_id }
    saved_day(db, child_id, date).care.get(result) == saved and fits(saved, result, was)
  }

  // Nobody records a dose without having been shown each of the day's others.
  claim if succeeds and new.detail is :medicine { has_every_dose(doses.value, was) }

  file = access.staff_file(db, staff, child_id)
  day = file.day(db, date)
  if new.detail is :medicine { check_doses_were_shown(file, date, day, doses) }
  at = new.time else db.clock_at(tx.now).time_on(date)
  id = tx.new_id()
  if day.care.has(id) { panic("a new id hasn't been used") }
  save(edit db, tx, file, date, id, TypedCare { detail: new.detail, time: at, words: new.words })
  id
}

// A screen that still showed a deleted dose has missed nothing.
fn check_doses_were_shown(
  file: ChildFile,
  date: Date,
  day: ChildDay,
  seen: Seen<List<CareRecord>>,
) {
  claim if succeeds { has_every_dose(seen.value, day) }

  given = day.care.map((id, saved) => CareRecord(file.id, date, id, saved))
  doses = given.filter(record => record.typed.detail is :medicine)
  if doses.all(dose => seen.value.has(dose)) { return }
  seen.check_unchanged(
    doses,
    "{file.child.name} has had medicine that your screen didn't show. Check the doses before you add another.",
  )
}

export mutation update(
  staff: Staff,
  edit db: State,
  edit tx: Tx,
  child_id: Text,
  date: Date,
  id: Text,
  change: Edit<TypedCare>,
) -> TypedCare {
  claim records.only_care_differs(old db, db, child_id, date, id)
  claim if succeeds {
    saved_day(old db, child_id, date).care.get(id) is some(was)
      and saved_day(db, child_id, date).care.get(id)
        == corrected(was, change.over(TypedCare(was)), tx.user_id)
  }

  claim if succeeds and saved_day(db, child_id, date).care.get(id) is some(saved) {
    identical(db, old db) or fits(saved, id, saved_day(old db, child_id, date))
  }

  file = access.staff_file(db, staff, child_id)
  day = file.day(db, date)
  current = day.care.get(id) else fail calls.not_found("That record has been deleted.")
  typed = change.over(TypedCare(current))
  if typed.detail.kind() != current.detail.kind() {
    fail calls.invalid("The kind of care can't be changed. Delete this, and add another.")
  }

  // Saving the form as it was mustn't change who signed it.
  if typed != TypedCare(current) { save(edit db, tx, file, date, id, typed) }
  typed
}

export mutation delete(staff: Staff, edit db: State, seen: Seen<CareRecord>) {
  spec asked = seen.value
  claim records.only_care_differs(old db, db, asked.child_id, asked.date, asked.id)
  claim if succeeds {
    not saved_day(db, asked.child_id, asked.date).care.has(asked.id)
  }

  CareRecord { id, child_id, date, .. } = seen.value
  var day = access.staff_file(db, staff, child_id).day(db, date)
  current = day.care.get(id) else return
  seen.check_unchanged(CareRecord(child_id, date, id, current))

  // Unlike `swap_remove`, this keeps the rest in the order that they were added.
  day.care.retain((other, _) => other != id)
  db.put_day(child_id, date, day)
}

fn save(edit db: State, tx: Tx, file: ChildFile, date: Date, id: Str, typed: TypedCare) {
  spec was = saved_day(old db, file.id, date)
  spec saved = Care {
    detail: typed.detail,
    time: typed.time,
    words: typed.words,
    author_id: tx.user_id,
  }

  claim records.only_care_differs(old db, db, file.id, date, id)
  claim if succeeds { saved_day(db, file.id, date).care.get(id) == saved }
  claim if succeeds { fits(saved, id, was) }

  given = Care { detail: typed.detail, time: typed.time, words: typed.words, author_id: tx.user_id }
  var day = file.day(db, date)
  check_words(given)
  db.clock_at(tx.now).check_times(date, given.time, given.detail.until())

  // Care that's left out can be corrected where it is.
  if day.care.get(id)?.time != given.time and not given.is_within(day.hours) {
    fail calls.invalid("{file.child.name} wasn't signed in at that time.")
  }

  if day.care.any((other_id, other) => other_id != id and are_overlapping_naps(given, other)) {
    fail calls.invalid("That overlaps another of {file.child.name}'s own naps.")
  }

  day.care[id] = given
  db.put_day(file.id, date, day)
}

fn check_words(given: Care) {
  if not unicode.trim(given.words).is_empty() { return }
  if given.detail is :medicine { fail calls.invalid("Give the medicine's name and dose.") }
  if given.detail is :injury { fail calls.invalid("Say what the injury was.") }
}

fn are_overlapping_naps(one: Care, other: Care) -> Bool {
  one.nap() is some(first) and other.nap() is some(second) and first.overlaps(second)
}

// Care that's changed is signed by whoever changed it.
pub spec fn corrected(was: Care, typed: TypedCare, author_id: Text) -> Care {
  edited = Care { ..was, detail: typed.detail, time: typed.time, words: typed.words }
  if edited == was { was } else { Care { ..edited, author_id } }
}

// A new time is within the child's hours, and a nap shares no minute with their others, as typed.
spec fn fits(given: Care, id: Text, day: ChildDay) -> Bool {
  (day.care.get(id)?.time == given.time or care.was_there_for_care(day.hours, given))
    and every other_id, other in day.care {
      if other_id != id and given.detail is :nap(end) and other.detail is :nap(other_end) {
        not care.share_a_minute(
          Nap { start: given.time, until: end.until },
          Nap { start: other.time, until: other_end.until },
        )
      }
    }
}

spec fn has_every_dose(seen: [CareRecord], day: ChildDay) -> Bool {
  every id, dose in day.care {
    if dose.detail is :medicine {
      any shown in seen {
        shown.id == id and shown.typed.time == dose.time and shown.typed.words == dose.words
      }
    }
  }
}
