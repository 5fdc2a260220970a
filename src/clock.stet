// The daycare's own date and time, whatever zone the server or a phone is in.
import calls
import time
import tzdata
import ../share/care { Care, NapEnd }
import ../share/hours { ClockTime, Visit }

pub data WallClock { date: time.Date, time: ClockTime }

// The clock is in UTC until a director chooses a zone.
pub fn in_zone(zone_name: Text?, now: Moment) -> WallClock {
  zone = tzdata.load(zone_name else "UTC") else panic("a zone is checked before it's saved")
  var local = zone.to_local(now)

  // When the clocks go back, this one waits for them to catch up. If it repeated that hour, a child
  // could be refused their sign-out, or be given an entry from after they had left.
  if zone.to_moment(local) is :ambiguous(first, _) and first < now {
    change = zone.next_change(first) else panic("a time only repeats after a change")
    local = zone.to_local(change - 1ms)
  }

  WallClock { date: local.date, time: time.TimeOfDay { ..local.time, second: 0, ms: 0 } }
}

// The time now, for someone whose screen shows `date`. It may have been open since yesterday.
pub fn WallClock.time_on(self, date: time.Date) -> ClockTime {
  if date != @date {
    fail calls.invalid("That page isn't today's. Go to today, and try again.")
  }

  @time
}

pub fn WallClock.has_reached(self, date: time.Date, at: ClockTime) -> Bool {
  claim result == (date < @date or (date == @date and at <= @time))

  (date, at) <= (@date, @time)
}

pub fn WallClock.has_reached_all(self, date: time.Date, visits: [Visit]) -> Bool {
  // The rules and the code both call this, so only this claim would notice a mistake in it.
  claim result == every visit in visits {
    @has_reached(date, visit.arrived)
      and not (visit.left is some(left) and not @has_reached(date, left))
  }

  visits.all(
    visit => @has_reached(date, visit.arrived) and @has_reached(date, visit.left else visit.arrived)
  )
}

pub fn WallClock.has_reached_care(self, date: time.Date, given: Care) -> Bool {
  claim result
    == (@has_reached(date, given.time)
      and if given.detail is :nap(NapEnd { until: some(until) }) { @has_reached(date, until) })

  @has_reached(date, given.time) and @has_reached(date, given.detail.until() else given.time)
}

// Refuses the times of an entry, an exception or care, unless they're past and in order.
pub fn WallClock.check_times(self, date: time.Date, start: ClockTime, until: ClockTime?) {
  if not @has_reached(date, start) or not @has_reached(date, until else start) {
    fail calls.invalid("That time hasn't come yet.")
  }

  if until is some(end) and end <= start { fail calls.invalid("A nap has to end after it begins.") }
}
