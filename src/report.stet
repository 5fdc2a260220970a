// How a child's report is assembled from what was written for the rooms. Reports are worked out
// each time that they're read, so a correction needs no further step to reach them.
import ../share/hours { ClockTime, Hours, Visit }

pub type Kind = meal | nap | activity

pub type NoteText = Text
  where not it.is_blank() and it.char_count() <= 1_000,
    "Say what happened, in up to 1,000 characters."

pub type Message = Text where it.char_count() <= 1_000, "Keep the message to 1,000 characters."

// What a caregiver wrote, for a room or for one child. `until` is when a nap ended.
pub data Note { text: NoteText, until: ClockTime? = none, author_id: Text }

pub data Entry { id: Text, room_id: Text, kind: Kind, time: ClockTime, note: Note }

// All that's recorded about one child on one day. Each exception is under its entry's id.
pub data ChildDay { hours: Hours = [], exceptions: Map<Text, Note> = Map(), message: Message = "" }

pub data Line { kind: Kind, time: ClockTime, note: Note, is_exception: Bool }

pub data Report { hours: Hours, lines: List<Line>, message: Message = "" }

// `entries` are those of every room on that day.
pub fn assemble(day: ChildDay, entries: [Entry]) -> Report {
  claim result.hours == day.hours and has_right_message(result, day)

  // Nothing at all goes home about a day that the child missed.
  claim if day.hours.is_empty() { result == Report { hours: [], lines: [] } }

  // There's a line for each entry that the child was there for, and no other, in order of time.
  claim every line in result.lines {
    any entry in entries { was_there_for(day, entry) and tells_of(line, day, entry) }
  }

  claim every entry in entries {
    if was_there_for(day, entry) {
      any line in result.lines { tells_of(line, day, entry) }
    }
  }

  claim result.lines.size == entries.count(entry => was_there_for(day, entry))
  claim every i in 1..result.lines.size { result.lines[i - 1].time <= result.lines[i].time }

  var lines = List<Line>()
  for entry in entries {
    if line_for(day, entry) is some(line) { lines.push(line) }
  }

  lines.sort_by(line => line.time)
  message: Message = if day.hours.is_empty() or day.message.is_blank() { "" } else { day.message }
  Report { hours: day.hours, lines, message }
}

// What the child's parents read for this entry, or none if the child wasn't there.
pub fn line_for(day: ChildDay, entry: Entry) -> Line? {
  claim (result is not none) == was_there_for(day, entry)
  claim if result is some(line) { tells_of(line, day, entry) }

  // Nobody is told that their child slept on after being picked up.
  claim if result?.note.until is some(until) {
    every at: ClockTime {
      if entry.time <= at and at < until {
        any visit in day.hours { visit.covers(entry.room_id, at) }
      }
    }
  }

  // Nor that a nap took no time, or ended before it began.
  claim if result is some(line) and line.note.until is some(until) { line.time < until }

  if not day.hours.any(visit => visit.covers(entry.room_id, entry.time)) { return none }
  exception = day.exceptions.get(entry.id)
  var note = exception else entry.note
  note.until = end_of_nap(entry, note.until, day.hours)
  Line { kind: entry.kind, time: entry.time, note, is_exception: exception is not none }
}

// An exception can outlast an edit to its entry's kind or time, so its end may no longer fit.
fn end_of_nap(entry: Entry, written: ClockTime?, visits: Hours) -> ClockTime? {
  until = try written
  if entry.kind is not :nap or until <= entry.time { return none }
  hours.cut_short(visits, entry.room_id, entry.time, until)
}

// ## What the claims mean
// These are written from the spec, and on purpose share no code with the functions above.

pub spec fn was_there_for(day: ChildDay, entry: Entry) -> Bool {
  was_in_room(day.hours, entry.room_id, entry.time)
}

pub spec fn was_in_room(visits: [Visit], room_id: Text, at: ClockTime) -> Bool {
  any visit in visits {
    visit.room_id == room_id
      and visit.arrived <= at
      and not (visit.left is some(left) and left <= at)
  }
}

pub spec fn has_right_message(shown: Report, day: ChildDay) -> Bool {
  shown.message == if day.hours.size > 0 and not day.message.is_blank() { day.message } else { "" }
}

// This settles every field of the line.
pub spec fn tells_of(line: Line, day: ChildDay, entry: Entry) -> Bool {
  source = day.exceptions.get(entry.id) else entry.note
  line.kind == entry.kind
    and line.time == entry.time
    and line.is_exception == day.exceptions.has(entry.id)
    and line.note.text == source.text
    and line.note.author_id == source.author_id
    and has_right_end(line, day, entry, source)
}

// A nap ends when the caregiver said, or at the first minute that the child wasn't in the room if
// that's sooner. Nothing else has an end.
spec fn has_right_end(line: Line, day: ChildDay, entry: Entry, source: Note) -> Bool {
  if entry.kind is :nap and source.until is some(woke) and entry.time < woke {
    line.note.until is some(end)
      and entry.time < end
      and (end == woke or (end < woke and not was_in_room(day.hours, entry.room_id, end)))
      and every at: ClockTime {
        if entry.time <= at and at < end { was_in_room(day.hours, entry.room_id, at) }
      }
  } else {
    line.note.until is none
  }
}

// Nothing that was written for the room reaches a child who was away or has an exception.
pub proof fn room_note_makes_no_difference(day: ChildDay, entry: Entry, other_note: Note) {
  require day.exceptions.has(entry.id) or not was_there_for(day, entry)
  claim line_for(day, entry) == line_for(day, Entry { ..entry, note: other_note })
}
