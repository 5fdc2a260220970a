// Reads a time such as "09:30".
pub fn at(text: Str) -> ClockTime { time.TimeOfDay.parse(text) else panic("that isn't a time") }

// `left` is "" for a child who is still there.
pub fn visit(room_id: Str, arrived: Str, left: Str) -> Visit {
  Visit { room_id, arrived: at(arrived), left: if left.is_empty() { none } else { at(left) } }
}

test "a visit covers its room from the minute of arrival up to the minute of leaving" {
  morning = visit("acorns", "08:30", "12:00")
  expect morning.covers("acorns", at(each("08:30", "09:00", "11:59")))
  expect not morning.covers("acorns", at(each("08:29", "12:00", "15:00")))
  expect not morning.covers("oaks", at("09:00"))
}

test "a visit that has no sign-out covers the rest of the day" {
  expect visit("acorns", "08:30", "").covers("acorns", at("23:59"))
}

test "visits may touch, but can't overlap, run backwards or follow one that's open" {
  morning = visit("acorns", "08:00", "10:00")
  expect are_in_order([])
  expect are_in_order([morning, visit("oaks", "10:00", "")])
  expect are_in_order([visit("acorns", "08:00", "08:00"), morning])
  expect not are_in_order([morning, visit("oaks", "09:59", "")])
  expect not are_in_order([visit("acorns", "10:00", "09:59")])
  expect not are_in_order([visit("acorns", "07:00", ""), morning])
}

test "a child came to each room that they visited, and is signed in to one that they haven't left" {
  visits = [visit("acorns", "08:00", "10:00"), visit("oaks", "10:00", "")]
  expect ["acorns", "oaks", "attic"].map(id => came_to(visits, id)) == [true, true, false]
  expect ["acorns", "oaks", "attic"].map(id => is_signed_in_to(visits, id)) == [false, true, false]
  expect not is_signed_in_to(visits[..1], "acorns") and not is_signed_in_to([], "acorns")
}
