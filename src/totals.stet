// The figures that a report opens with. They're worked out from its lines, and a tick doesn't keep
// them.
import time { TimeOfDay }
import ../share/care { NapEnd }
import ../share/hours { ClockTime }
import ./report { Line }

pub data Totals { diapers: Int, bottles: Int, ml: Int, minutes_slept: Int }

const minutes_in_a_day = 24 * 60

pub fn Totals.new(lines: [Line]) -> Totals {
  claim agree(result, lines)

  Totals {
    diapers: lines.count(line => line is :care(given) and given.detail.kind() is :diaper),
    bottles: lines.count(line => line is :care(given) and given.detail.kind() is :bottle),
    ml: lines.sum(line => if line is :care(given) and given.detail is :bottle(ml) {
      Int(ml)
    } else {
      0
    }),
    minutes_slept: minutes_slept(lines),
  }
}

// In minutes since midnight.
data Sleep { from: Int, to: Int }

// An own nap can overlap an exception, and a room's naps can overlap each other.
fn minutes_slept(lines: [Line]) -> Int {
  claim result == range_list(0, 1_440).count(minute => is_asleep(lines, minute))

  sleeps = lines.filter_map(line => sleep_in(line))
  var total = 0
  for minute in 0..minutes_in_a_day {
    // Each earlier minute has counted once, however many naps cover it.
    invariant total == range_list(0, minute).count(earlier => is_asleep(lines, earlier))

    prove sleeps.any(sleep => sleep.from <= minute < sleep.to) == is_asleep(lines, minute)
    if sleeps.any(sleep => sleep.from <= minute < sleep.to) { total += 1 }
  }

  total
}

fn sleep_in(line: Line) -> Sleep? {
  until = match line {
    :entry(shown) => if shown.kind is :nap { shown.note.until } else { none }
    :care(given) => given.detail.until()
  }

  Sleep { from: minute_of(line.time()), to: minute_of(try until) }
}

fn minute_of(at: ClockTime) -> Int { at.hour * 60 + at.minute }

// Rule 10. On purpose, this shares no code with the functions above.
pub spec fn agree(totals: Totals, lines: [Line]) -> Bool {
  totals.diapers == lines.count(line => line is :care(given) and given.detail is :diaper(_))
    and totals.bottles == lines.count(line => line is :care(given) and given.detail is :bottle(_))
    and totals.ml == lines.sum(line => ml_in(line))
    and totals.minutes_slept == range_list(0, 1_440).count(minute => is_asleep(lines, minute))
}

spec fn ml_in(line: Line) -> Int {
  if line is :care(given) and given.detail is :bottle(ml) { ml } else { 0 }
}

spec fn is_asleep(lines: [Line], minute: Int) -> Bool {
  any line in lines {
    match line {
      :entry(shown) =>
        shown.kind is :nap and shown.note.until is some(end) and is_between(minute, shown.time, end)
      :care(given) =>
        given.detail is :nap(NapEnd { until: some(end) }) and is_between(minute, given.time, end)
    }
  }
}

spec fn is_between(minute: Int, start: TimeOfDay, end: TimeOfDay) -> Bool {
  start.hour * 60 + start.minute <= minute < end.hour * 60 + end.minute
}
