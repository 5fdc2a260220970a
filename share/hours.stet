// When and where a child was signed in on one day.
import time

// A time on the daycare's wall clock, to the minute.
pub type ClockTime = time.TimeOfDay where it.second == 0 and it.ms == 0, "Enter hours and minutes."

// One stay in one room. `left` is none until the child is signed out.
pub data Visit { room_id: Text, arrived: ClockTime, left: ClockTime? = none }

// A child's visits on one day, earliest first.
pub type Hours = List<Visit> where are_in_order(it)

// The minute of arrival counts, and the minute of leaving doesn't.
pub fn Visit.covers(self, room_id: Str, at: ClockTime) -> Bool {
  claim result
    == (@room_id == room_id and @arrived <= at and not (@left is some(left) and left <= at))

  if @room_id != room_id or at < @arrived { return false }
  if @left is some(left) { at < left } else { true }
}

pub fn Visit.is_backwards(self) -> Bool { @left is some(left) and left < @arrived }

fn Visit.ends_before(self, next: Visit) -> Bool { @left is some(left) and left <= next.arrived }

pub fn are_in_order(visits: [Visit]) -> Bool {
  claim result == every i in 0..visits.size {
    not visits[i].is_backwards() and (i == 0 or visits[i - 1].ends_before(visits[i]))
  }

  for i, visit in visits {
    if visit.is_backwards() { return false }
    if i > 0 and not visits[i - 1].ends_before(visit) { return false }
  }

  true
}

// The visit that the child hasn't been signed out of.
pub fn open_visit(visits: [Visit]) -> Visit? { visits.last_where(visit => visit.left is none) }

pub fn is_signed_in_to(visits: [Visit], room_id: Str) -> Bool {
  open_visit(visits)?.room_id == room_id
}

pub fn came_to(visits: [Visit], room_id: Str) -> Bool {
  visits.any(visit => visit.room_id == room_id)
}

// When a nap is shown to end. With no `room_id`, it goes on through a move to another room.
pub fn cut_short(visits: Hours, room_id: Text?, start: ClockTime, until: ClockTime) -> ClockTime {
  if end_of_stay(visits, room_id, start) is some(left) and left < until { left } else { until }
}

// The first minute from `start` on that the child wasn't there, or none if they never left. A
// sign-out that's taken back at once leaves two visits that touch, and they count as one stay.
fn end_of_stay(visits: Hours, room_id: Text?, start: ClockTime) -> ClockTime? {
  claim if result is some(end) { start <= end and not was_in(visits, room_id, end) }
  claim every at: ClockTime {
    if start <= at and not (result is some(end) and end <= at) { was_in(visits, room_id, at) }
  }

  var end = start
  for i, visit in visits {
    invariant start <= end and not was_in(visits[..i], room_id, end)
    invariant every at: ClockTime {
      if start <= at and at < end { was_in(visits, room_id, at) }
    }

    if visit.covers(room_id else visit.room_id, end) { end = try visit.left }
  }

  end
}

// With no `room_id`, any room will do.
pub spec fn was_in(visits: [Visit], room_id: Text?, at: ClockTime) -> Bool {
  any visit in visits {
    (room_id is none or room_id == visit.room_id)
      and visit.arrived <= at
      and not (visit.left is some(left) and left <= at)
  }
}

// A child is never in two places at once.
pub proof fn never_in_two_places(hours: Hours, earlier: Int, later: Int, at: ClockTime) {
  require 0 <= earlier < later < hours.size
  claim not (hours[earlier].covers(hours[earlier].room_id, at)
    and hours[later].covers(hours[later].room_id, at))
}

pub proof fn all_end_before_the_last(hours: Hours) {
  claim every i in 0..hours.size - 1 {
    hours[i].left is some(left) and left <= hours[hours.size - 1].arrived
  }
}

// This doesn't ask `is_backwards`, or a mistake there would change the rule along with the code.
pub proof fn never_leaves_before_arriving(hours: Hours) {
  claim every visit in hours {
    if visit.left is some(left) { visit.arrived <= left }
  }
}
