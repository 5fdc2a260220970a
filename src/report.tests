import ../share/care { care_at, nap_until }
import ../share/hours { at, visit }

fn note(text: NoteText, until: ClockTime? = none) -> Note {
  Note { text, until, author_id: "rosa" }
}

fn entry(
  kind: Kind,
  time: Str,
  text: NoteText,
  until: ClockTime? = none,
  room_id: Str = "acorns",
) -> Entry {
  Entry { id: text, room_id, kind, time: at(time), note: note(text, until) }
}

// These weren't written in the order that they happened.
fn busy_day() -> List<Entry> {
  [
    entry(:meal, "11:30", "Pasta"),
    entry(:meal, "08:30", "Porridge"),
    entry(:nap, "12:30", "Slept", until: at("14:30")),
    entry(:activity, "10:00", "Painting"),
    entry(:activity, "10:00", "Drums", room_id: "oaks"),
  ]
}

pub fn texts_of(lines: [Line]) -> List<Text> {
  lines.map(line => match line {
    :entry(shown) => Text(shown.note.text)
    :care(given) => Text(given.words)
  })
}

fn texts(day: ChildDay) -> List<Text> { texts_of(assemble(day, busy_day()).lines) }

fn nap_end(day: ChildDay) -> ClockTime? {
  for line in assemble(day, busy_day()).lines {
    if line is :entry(shown) and shown.kind is :nap { return shown.note.until }
  }

  none
}

test "a report has what happened while the child was there, in order" {
  expect texts(ChildDay {}).is_empty()
  expect texts(ChildDay { hours: [visit("acorns", "08:30", "")] })
    == ["Porridge", "Painting", "Pasta", "Slept"]
  expect texts(ChildDay { hours: [visit("acorns", "08:31", "12:30")] }) == ["Painting", "Pasta"]
}

test "a child who goes to the dentist misses only what's in between" {
  hours = [visit("acorns", "08:00", "09:45"), visit("acorns", "11:00", "12:00")]
  expect texts(ChildDay { hours }) == ["Porridge", "Pasta"]
}

test "a child who changes rooms as two entries begin gets only the new room's" {
  hours = [visit("acorns", "08:00", "10:00"), visit("oaks", "10:00", "")]
  expect texts(ChildDay { hours }) == ["Porridge", "Drums"]
}

test "an exception takes its entry's place, and doesn't show without it" {
  var day = ChildDay { hours: [visit("acorns", "09:00", "12:00")] }
  day.exceptions["Pasta"] = note("Skipped lunch")
  day.exceptions["Porridge"] = note("Had toast")
  expect texts(day) == ["Painting", "Skipped lunch"]
}

test "a nap ends no later than the child's visit" {
  expect nap_end(ChildDay { hours: [visit("acorns", "09:00", each("", "17:00"))] }) == at("14:30")
  expect nap_end(ChildDay { hours: [visit("acorns", "09:00", "13:00")] }) == at("13:00")
}

test "a nap goes on through visits that touch, but not through a gap or another room" {
  first = visit("acorns", "09:00", "13:00")
  second = visit("acorns", "13:00", "13:30")
  expect nap_end(ChildDay { hours: [first, second] }) == at("13:30")
  expect nap_end(ChildDay { hours: [first, second, visit("acorns", "13:30", "")] }) == at("14:30")
  expect nap_end(ChildDay { hours: [first, visit("acorns", "13:01", "")] }) == at("13:00")
  expect nap_end(ChildDay { hours: [first, visit("oaks", "13:00", "")] }) == at("13:00")
}

test "an exception to a nap has its own end, or none" {
  var day = ChildDay { hours: [visit("acorns", "09:00", "")] }
  day.exceptions["Slept"] = note("Woke early", until: at("13:10"))
  expect nap_end(day) == at("13:10")
  day.exceptions["Slept"] = note("Stayed awake")
  expect nap_end(day) is none
  day.exceptions["Slept"] = note("Written before the nap was moved", until: at("12:15"))
  expect nap_end(day) is none
}

test "within a minute, care follows the room's lines in the order that it was added" {
  var day = ChildDay { hours: [visit("acorns", "09:00", "12:00")] }
  day.care["c"] = care_at("11:30", :medicine, "First")
  day.care["b"] = care_at("11:30", :diaper(:wet), "Second")
  day.care["a"] = care_at("11:29", :bottle(90), "Earlier")
  day.care["d"] = care_at("08:59", :bottle(90), "Left out")
  expect texts(day) == ["Painting", "Earlier", "Pasta", "First", "Second"]
}

fn day_with_own_nap(visits: Hours, start: Str, until: ClockTime?) -> ChildDay {
  var day = ChildDay { hours: visits }
  day.care["own"] = care_at(start, nap_until(until), "Own")
  day
}

test "an own nap takes the place of a room's nap that it overlaps, but not of a meal or an exception" {
  visits: Hours = [visit("acorns", "11:00", "")]
  expect texts(day_with_own_nap(visits, "14:29", none)) == ["Pasta", "Own"]
  expect texts(day_with_own_nap(visits, "14:30", none)) == ["Pasta", "Slept", "Own"]
  expect texts(day_with_own_nap(visits, "12:00", none)) == ["Pasta", "Own", "Slept"]

  var day = day_with_own_nap(visits, "11:00", at("12:31"))
  expect texts(day) == ["Own", "Pasta"]
  day.exceptions["Slept"] = note("Woke early", until: at("13:10"))
  expect texts(day) == ["Own", "Pasta", "Woke early"]
}

test "an own nap and a room's are compared as the report would show them" {
  // The room's nap is cut at the move.
  moved: Hours = [visit("acorns", "12:00", "13:00"), visit("oaks", "13:00", "")]
  expect texts(day_with_own_nap(moved, "13:00", at("14:00"))) == ["Slept", "Own"]

  // The own nap is cut at the gap, or is left out since it began in it.
  away: Hours = [visit("acorns", "12:00", "12:10"), visit("acorns", "12:20", "")]
  expect texts(day_with_own_nap(away, "12:05", at("14:00"))) == ["Own", "Slept"]
  expect texts(day_with_own_nap(away, "12:15", at("14:00"))) == ["Slept"]
}
