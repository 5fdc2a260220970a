// How a child's report is assembled from their own care and what was written for the rooms. Reports
// are worked out each time that they're read, so a correction needs no further step to reach them.
import server/store
import ../share/care {
  Care, CareKind, Nap, NapEnd, share_a_minute, tells_of_care, was_there_for_care,
}
import ../share/hours { ClockTime, Hours, Visit }

pub type Kind = meal | nap | activity

pub type NoteText = Text
  where not it.is_blank() and it.char_count() <= 1_000,
    "Say what happened, in up to 1,000 characters."

pub type Message = Text where it.char_count() <= 1_000, "Keep the message to 1,000 characters."

// What a caregiver wrote, for a room or for one child. `until` is when a nap ended.
pub data Note { text: NoteText, until: ClockTime? = none, author_id: Text }

pub data Entry { id: Text, room_id: Text, kind: Kind, time: ClockTime, note: Note }

// All that's recorded about one child on one day. Each exception is under its entry's id. Care is
// under ids of its own, in the order that it was added.
pub data ChildDay {
  hours: Hours = [],
  exceptions: Map<Text, Note> = Map(),
  message: Message = "",
  care: Map<Text, Care> = Map(),
}

pub fn ChildDay.covers_serious_care(self) -> Bool {
  claim result == every _, given in @care {
    if given.detail is :medicine | :injury { was_there_for_care(@hours, given) }
  }

  @care.all((_, given) => not given.detail.kind().is_serious() or given.is_within(@hours))
}

pub data EntryLine { kind: Kind, time: ClockTime, note: Note, is_exception: Bool }

pub type Line = entry(EntryLine) | care(Care)

pub fn Line.time(self) -> ClockTime {
  // The sort and the claims about it both call this, so only these would notice a mistake in it.
  claim if self is :entry(line) { result == line.time }
  claim if self is :care(given) { result == given.time }

  match self {
    :entry(line) => line.time
    :care(given) => given.time
  }
}

pub fn Line.author_id(self) -> Text {
  match self {
    :entry(line) => line.note.author_id
    :care(given) => given.author_id
  }
}

pub data Report { hours: Hours, lines: List<Line>, message: Message = "" }

// Which of medicine and injuries the report tells of.
pub fn Report.serious_kinds(self) -> List<CareKind> {
  claim are_serious_kinds(result, @lines)

  [CareKind.medicine, :injury].filter(
    kind => @lines.any(line => line is :care(given) and given.detail.kind() == kind)
  )
}

pub Report is store.Row {
  version = 2

  fn upgrade(take old: ReportV1) -> Report {
    Report {
      hours: old.hours,
      lines: old.lines.map(line => Line.entry(line)),
      message: old.message,
    }
  }
}

// A report as a tick kept it before there was any care.
data ReportV1 { hours: Hours, lines: List<EntryLine>, message: Message = "" }

pub ReportV1 is store.Row

// `entries` are those of every room on that day.
pub fn assemble(day: ChildDay, entries: [Entry]) -> Report {
  claim result.hours == day.hours and has_right_message(result, day)

  // Nothing at all goes home about a day that the child missed.
  claim if day.hours.is_empty() { result == Report { hours: [], lines: [] } }

  // There's a line for each entry and each piece of care that belongs, and no other, in order.
  claim has_right_entries(result.lines, day, entries)
  claim has_right_care(result.lines, day)
  claim is_in_order(result.lines)

  (for_room, own) = (entry_lines(day, entries), care_lines(day))
  var lines = for_room + own
  prove has_right_entries(lines, day, entries)
  prove has_right_care(lines, day)
  lines.sort_by(line => (line.time(), line is :care(_)))
  message: Message = if day.hours.is_empty() or day.message.is_blank() { "" } else { day.message }
  Report { hours: day.hours, lines, message }
}

// The care that's in the day's report, in the order that it was added.
pub fn shown_care(day: ChildDay) -> List<Care> {
  day.care.values().filter_map(typed => typed.as_shown(day.hours))
}

fn care_lines(day: ChildDay) -> List<Line> {
  claim has_right_care(result, day)
  claim every line in result { line is :care(_) }

  var lines = List<Line>()
  for typed in day.care.values() {
    if typed.as_shown(day.hours) is some(shown) { lines.push(:care(shown)) }
  }

  lines
}

fn entry_lines(day: ChildDay, entries: [Entry]) -> List<Line> {
  claim has_right_entries(result, day, entries)
  claim every line in result { line is :entry(_) }

  naps = shown_care(day).filter_map(given => given.nap())
  prove every entry in entries {
    if line_for(day, entry) is some(line) { line.gives_way_to(naps) == is_displaced(day, entry) }
  }

  var lines = List<Line>()
  for entry in entries {
    if line_for(day, entry) is some(line) and not line.gives_way_to(naps) {
      lines.push(:entry(line))
    }
  }

  lines
}

fn EntryLine.gives_way_to(self, naps: [Nap]) -> Bool {
  @kind is :nap
    and not @is_exception
    and naps.any(own => own.overlaps(Nap { start: @time, until: @note.until }))
}

// What the child's parents read for this entry, unless an own nap takes its place. It's none if the
// child wasn't there.
pub fn line_for(day: ChildDay, entry: Entry) -> EntryLine? {
  claim (result is not none) == was_there_for(day, entry)
  claim if result is some(line) { tells_of(line, day, entry) }

  // Nobody is told that their child slept on after being picked up.
  claim if result?.note.until is some(until) {
    every at: ClockTime {
      if entry.time <= at and at < until {
        any visit in day.hours { visit.covers(entry.room_id, at) }
      }
    }
  }

  // Nor that a nap took no time, or ended before it began.
  claim if result is some(line) and line.note.until is some(until) { line.time < until }

  if not day.hours.any(visit => visit.covers(entry.room_id, entry.time)) { return none }
  exception = day.exceptions.get(entry.id)
  var note = exception else entry.note
  note.until = end_of_nap(entry, note.until, day.hours)
  EntryLine { kind: entry.kind, time: entry.time, note, is_exception: exception is not none }
}

// An exception can outlast an edit to its entry's kind or time, so its end may no longer fit.
fn end_of_nap(entry: Entry, written: ClockTime?, visits: Hours) -> ClockTime? {
  until = try written
  if entry.kind is not :nap or until <= entry.time { return none }
  hours.cut_short(visits, entry.room_id, entry.time, until)
}

// ## What the claims mean
// These are written from the spec, and on purpose share no code with the functions above, apart
// from `line_for` and `Care.as_shown`, whose own claims settle what they return.

spec fn has_right_entries(lines: [Line], day: ChildDay, entries: [Entry]) -> Bool {
  has_nothing_extra = every line in lines {
    if line is :entry(shown) {
      any entry in entries { is_reported(day, entry) and tells_of(shown, day, entry) }
    }
  }

  has_nothing_missing = every entry in entries {
    if is_reported(day, entry) {
      any line in lines { line is :entry(shown) and tells_of(shown, day, entry) }
    }
  }

  has_no_repeats =
    lines.count(line => line is :entry(_)) == entries.count(entry => is_reported(day, entry))
  has_nothing_extra and has_nothing_missing and has_no_repeats
}

pub spec fn has_right_care(lines: [Line], day: ChildDay) -> Bool {
  has_nothing_extra = every line in lines {
    if line is :care(shown) {
      any typed in day.care.values() {
        was_there_for_care(day.hours, typed) and tells_of_care(shown, day.hours, typed)
      }
    }
  }

  has_nothing_missing = every typed in day.care.values() {
    if was_there_for_care(day.hours, typed) {
      any line in lines {
        line is :care(shown) and tells_of_care(shown, day.hours, typed)
      }
    }
  }

  has_no_repeats = lines.count(line => line is :care(_))
    == day.care.values().count(typed => was_there_for_care(day.hours, typed))
  has_nothing_extra and has_nothing_missing and has_no_repeats
}

// Rule 9, from a parent's side.
pub spec fn has_all_serious_care(lines: [Line], day: ChildDay) -> Bool {
  every _, given in day.care {
    if given.detail is :medicine | :injury { lines.has(:care(given)) }
  }
}

// Within a minute, care follows the room's lines.
pub spec fn is_in_order(lines: [Line]) -> Bool {
  every i in 1..lines.size {
    (earlier, later) = (lines[i - 1], lines[i])
    earlier.time() <= later.time()
      and if earlier is :care(given) and later is :entry(line) { given.time < line.time }
  }
}

pub spec fn are_serious_kinds(kinds: [CareKind], lines: [Line]) -> Bool {
  has_medicine = any line in lines { line is :care(given) and given.detail is :medicine }
  has_injury = any line in lines { line is :care(given) and given.detail is :injury }
  kinds.has(:medicine) == has_medicine
    and kinds.has(:injury) == has_injury
    and every kind in kinds { kind is :medicine | :injury }
}

pub spec fn is_reported(day: ChildDay, entry: Entry) -> Bool {
  was_there_for(day, entry) and not is_displaced(day, entry)
}

// Both naps are compared as the report would show them.
pub spec fn is_displaced(day: ChildDay, entry: Entry) -> Bool {
  entry.kind is :nap
    and not day.exceptions.has(entry.id)
    and line_for(day, entry) is some(line)
    and any typed in day.care.values() {
      typed.as_shown(day.hours) is some(own)
        and own.detail is :nap(NapEnd { until })
        and share_a_minute(
          Nap { start: own.time, until },
          Nap { start: line.time, until: line.note.until },
        )
    }
}

pub spec fn was_there_for(day: ChildDay, entry: Entry) -> Bool {
  was_in_room(day.hours, entry.room_id, entry.time)
}

pub spec fn was_in_room(visits: [Visit], room_id: Text, at: ClockTime) -> Bool {
  any visit in visits {
    visit.room_id == room_id
      and visit.arrived <= at
      and not (visit.left is some(left) and left <= at)
  }
}

pub spec fn has_right_message(shown: Report, day: ChildDay) -> Bool {
  shown.message == if day.hours.size > 0 and not day.message.is_blank() { day.message } else { "" }
}

// This settles every field of the line.
pub spec fn tells_of(line: EntryLine, day: ChildDay, entry: Entry) -> Bool {
  source = day.exceptions.get(entry.id) else entry.note
  line.kind == entry.kind
    and line.time == entry.time
    and line.is_exception == day.exceptions.has(entry.id)
    and line.note.text == source.text
    and line.note.author_id == source.author_id
    and has_right_end(line, day, entry, source)
}

// A nap ends when the caregiver said, or at the first minute that the child wasn't in the room if
// that's sooner. Nothing else has an end.
spec fn has_right_end(line: EntryLine, day: ChildDay, entry: Entry, source: Note) -> Bool {
  if entry.kind is :nap and source.until is some(woke) and entry.time < woke {
    line.note.until is some(end)
      and entry.time < end
      and (end == woke or (end < woke and not was_in_room(day.hours, entry.room_id, end)))
      and every at: ClockTime {
        if entry.time <= at and at < end { was_in_room(day.hours, entry.room_id, at) }
      }
  } else {
    line.note.until is none
  }
}

// Nothing that was written for the room reaches a child who was away or has an exception.
pub proof fn room_note_makes_no_difference(day: ChildDay, entry: Entry, other_note: Note) {
  require day.exceptions.has(entry.id) or not was_there_for(day, entry)
  claim line_for(day, entry) == line_for(day, Entry { ..entry, note: other_note })
}
