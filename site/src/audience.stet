// Who will read a room's entry, and whom it talks about.
import unicode
import ../../share/hours { ClockTime }
import ../../src/attendance { Attendance }
import ../../src/room_day { RoomDay }
import ./wording

pub fn present_at(day: RoomDay, at: ClockTime) -> List<Attendance> {
  day.roster.filter(child => child.hours.any(visit => visit.covers(day.room_id, at)))
}

const punctuation = ascii_set(" \t\r\n.,;:!?()\"'/")

// Gives the first names that are words of `text`. Capitals count, so "will" doesn't name Will.
pub fn named_in(text: Str, names: [Text]) -> List<Text> {
  spaced = text.replace("’", " ").bytes.map(byte => if punctuation.has(byte) { ' ' } else { byte })
  words = spaced.words().list()
  names.map(name => wording.first_name(name)).filter(name => words.has(name.bytes))
}

expect named_in("Leo’s tower fell, and Zoë (of course) laughed.", ["Leo Park", "Mia", "Zoë"])
  == ["Leo", "Zoë"]

expect named_in("We will read about Leopards.", ["Leo", "Will"]).is_empty()

test "a name is found between any two characters that aren't letters" (before: Char, after: Char) {
  if unicode.is_word_char(before) or unicode.is_word_char(after) { return }
  names: List<Text> = ["Leo", "Zoë", "D'Arcy", "Mary-Jane", "Юля"]
  for name in names {
    expect named_in("So{before}{name}{after}too", names) == [name]
  }
}
