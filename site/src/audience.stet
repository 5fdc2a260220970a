// Who will read a room's entry, and whom it talks about.
import unicode
import ../../share/care { Nap }
import ../../share/hours { ClockTime }
import ../../src/attendance { Attendance }
import ../../src/entries { RoomEntry }
import ../../src/exceptions { Exception }
import ../../src/report { Kind }
import ../../src/room_day { RoomDay }
import ./wording

pub fn present_at(day: RoomDay, at: ClockTime) -> List<Attendance> {
  day.roster.filter(child => child.hours.any(visit => visit.covers(day.room_id, at)))
}

// What decides whose reports have an entry, whether it's saved or is still being typed.
pub data Occasion {
  kind: Kind,
  time: ClockTime,
  until: ClockTime?,
  exceptions: List<Exception> = [],
}

pub fn Occasion.new(entry: RoomEntry) -> Occasion {
  details = entry.details
  Occasion {
    kind: details.kind,
    time: details.time,
    until: details.until,
    exceptions: entry.exceptions,
  }
}

// Whether the child's report has the entry, or an exception to it.
pub fn Occasion.reaches(self, child: Attendance, day: RoomDay) -> Bool {
  if not child.hours.any(visit => visit.covers(day.room_id, @time)) { return false }
  if @kind is not :nap or @exceptions.any(it => it.child_id == child.child_id) { return true }
  summary = day.care.get(child.child_id) else return true
  until = @until.map(end => hours.cut_short(child.hours, day.room_id, @time, end))
  not summary.naps.any(own => own.overlaps(Nap { start: @time, until }))
}

pub fn Occasion.readers(self, day: RoomDay) -> List<Attendance> {
  day.roster.filter(child => @reaches(child, day))
}

// Gives the first names that are words of `text`. Capitals count, so "will" doesn't name Will.
pub fn named_in(text: Str, names: [Text]) -> List<Text> {
  words = spaced_words(text)
  var found = List<Text>()
  for name in names.map(it => wording.first_name(it)) {
    wanted = spaced_words(name)
    if not wanted.is_blank() and words.contains(wanted) and not found.has(name) { found.push(name) }
  }

  found
}

// Keeps just the words, with a space on each side, so "D’Arcy!" becomes " D Arcy ".
fn spaced_words(text: Str) -> Text {
  words =
    unicode.split_where(text, c => not unicode.is_word_char(c) or unicode.is_default_ignorable(c))
  " {words.filter(word => not word.is_empty()).join(" ")} "
}

expect named_in("Leo’s tower fell, and Zoë (of course) laughed.", ["Leo Park", "Mia", "Zoë"])
  == ["Leo", "Zoë"]

expect named_in("We will read about Leopards.", ["Leo", "Will"]).is_empty()
expect named_in("❤️Mia sang.", ["Mia Chen", "Mia Roth"]) == ["Mia"]
expect named_in("", ["* Leo"]).is_empty()

test "a name is found between any two characters that aren't letters" (before: Char, after: Char) {
  if unicode.is_word_char(before) or unicode.is_word_char(after) { return }
  names: List<Text> = ["Leo", "Zoë", "D'Arcy", "Mary-Jane", "Юля"]
  for name in names {
    expect named_in("So{before}{name}{after}too", names) == [name]
  }
}
