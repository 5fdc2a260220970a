// Proves rule 4, that a correction reaches the report. Each `pub fn` makes a caregiver's real call
// and then a reader's, and claims what the reader is sent. Nothing calls them.
import calls { Edit, Seen }
import time { Date }
import server/backend { Now, Staff, Tx, User }
import ../share/care
import ../share/hours { Visit }
import ./attendance
import ./child_care { TypedCare }
import ./child_report
import ./entries { Details }
import ./exceptions { Exception, Wording }
import ./records { saved_day }
import ./report { ChildDay, Entry, Note, Report, is_reported, was_there_for }
import ./state { State }

pub fn report_after_correcting_hours(
  edit db: State,
  edit tx: Tx,
  staff: Staff,
  reader: User,
  now: Now,
  child_id: Text,
  date: Date,
  change: Edit<List<Visit>>,
) -> Report {
  // It has the hours that were typed, and is made from those with the entries, exceptions and
  // message that were there before.
  spec was = saved_day(old db, child_id, date)
  claim if succeeds { is_permutation(result.hours, change.over(was.hours)) }
  claim if succeeds {
    records.is_report_of(result, ChildDay { ..was, hours: result.hours }, old db, date)
  }

  // Rule 9: whatever was typed, it has all of the day's medicine and injuries.
  claim if succeeds { report.has_all_serious_care(result.lines, was) }

  _ = attendance.correct(staff, edit db, edit tx, child_id, date, change)
  child_report.get(reader, db, now, child_id, date).report
}

pub fn report_after_correcting_entry(
  edit db: State,
  edit tx: Tx,
  staff: Staff,
  reader: User,
  now: Now,
  child_id: Text,
  date: Date,
  id: Text,
  change: Edit<Details>,
) -> Report {
  // A child who was there at the new time gets the new words, unless they had an exception or an
  // own nap displaces it.
  spec day = saved_day(old db, child_id, date)
  claim if succeeds and (old db).entries.row((date, id)) is some(was) {
    typed = change.over(Details(was))
    words = day.exceptions.get(id)?.text else typed.text
    note = Note { ..was.note, until: typed.until }
    if is_reported(day, Entry { ..was, kind: typed.kind, time: typed.time, note }) {
      any shown in result.lines {
        shown is :entry(line)
          and line.time == typed.time
          and line.kind == typed.kind
          and line.note.text == words
      }
    }
  }

  // No line is left from before the correction.
  claim if succeeds { records.is_report_of(result, day, db, date) }

  _ = entries.update(staff, edit db, edit tx, date, id, change)

  // The saved entry has other words and another author, but those don't decide who gets it.
  prove if (old db).entries.row((date, id)) is some(was)
      and db.entries.row((date, id)) is some(saved) {
    typed = change.over(Details(was))
    note = Note { ..was.note, until: typed.until }
    if is_reported(day, Entry { ..was, kind: typed.kind, time: typed.time, note }) {
      is_reported(day, saved)
    }
  }

  child_report.get(reader, db, now, child_id, date).report
}

pub fn report_after_correcting_exception(
  edit db: State,
  edit tx: Tx,
  staff: Staff,
  reader: User,
  now: Now,
  child_id: Text,
  date: Date,
  entry_id: Text,
  change: Edit<Wording>,
) -> Report {
  spec day = saved_day(old db, child_id, date)
  claim if succeeds
      and db.entries.row((date, entry_id)) is some(entry)
      and was_there_for(day, entry) {
    day.exceptions.get(entry_id) is some(was) and any shown in result.lines {
      shown is :entry(line)
        and line.is_exception
        and line.time == entry.time
        and line.note.text == change.over(Wording { text: was.text, until: was.until }).text
    }
  }

  _ = exceptions.update(staff, edit db, edit tx, date, entry_id, child_id, change)
  child_report.get(reader, db, now, child_id, date).report
}

pub fn report_after_removing_exception(
  edit db: State,
  staff: Staff,
  reader: User,
  now: Now,
  seen: Seen<Exception>,
) -> Report {
  // The room's words are back, unless an own nap now displaces them.
  spec gone = seen.value
  claim if succeeds
      and db.entries.row((gone.date, gone.entry_id)) is some(entry)
      and entry.id == gone.entry_id
      and was_there_for(saved_day(old db, gone.child_id, gone.date), entry)
      and not report.is_displaced(saved_day(db, gone.child_id, gone.date), entry) {
    any shown in result.lines {
      shown is :entry(line)
        and not line.is_exception
        and line.time == entry.time
        and line.note.text == entry.note.text
    }
  }

  exceptions.remove(staff, edit db, seen)
  child_report.get(reader, db, now, seen.value.child_id, seen.value.date).report
}

pub fn report_after_correcting_care(
  edit db: State,
  edit tx: Tx,
  staff: Staff,
  reader: User,
  now: Now,
  child_id: Text,
  date: Date,
  id: Text,
  change: Edit<TypedCare>,
) -> Report {
  // If its time is within the child's hours, it's there as it was typed.
  spec day = saved_day(old db, child_id, date)
  claim if succeeds and day.care.get(id) is some(was) {
    typed = child_care.corrected(was, change.over(TypedCare(was)), tx.user_id)
    if care.was_there_for_care(day.hours, typed) {
      any line in result.lines {
        line is :care(shown) and care.tells_of_care(shown, day.hours, typed)
      }
    }
  }

  _ = child_care.update(staff, edit db, edit tx, child_id, date, id, change)
  child_report.get(reader, db, now, child_id, date).report
}
