// One child's own care, and how it fits their hours.
import ./hours { ClockTime, Hours, Visit, was_in }

pub type CareKind = diaper | bottle | nap | medicine | injury

// These need words, are never left out of a report, and are pointed out to parents.
pub fn CareKind.is_serious(self) -> Bool { self is :medicine | :injury }

pub type Diaper = wet | soiled | dry
pub type Milliliters = Int where 1 <= it <= 500, "Enter 1 to 500 ml."
pub type CareWords = Text where it.char_count() <= 1_000, "Keep it to 1,000 characters."

// This is a record because a form can't edit a case that holds a bare optional.
pub data NapEnd { until: ClockTime? = none }

// A kind of care, with what only that kind has.
pub type CareDetail = diaper(Diaper) | bottle(Milliliters) | nap(NapEnd) | medicine | injury

pub fn CareDetail.kind(self) -> CareKind {
  claim result.name == @name

  match self {
    :diaper(_) => :diaper
    :bottle(_) => :bottle
    :nap(_) => :nap
    :medicine => :medicine
    :injury => :injury
  }
}

pub fn CareDetail.until(self) -> ClockTime? {
  if self is :nap(end) { end.until } else { none }
}

pub data Care { detail: CareDetail, time: ClockTime, words: CareWords, author_id: Text }

pub fn Care.nap(self) -> Nap? {
  :nap(end) = @detail else return none
  Nap { start: @time, until: end.until }
}

// A diaper can be changed on the way out, but a nap can't begin then.
pub fn Care.is_within(self, visits: [Visit]) -> Bool {
  claim result == was_there_for_care(visits, self)

  visits.any(visit => {
    visit.covers(visit.room_id, @time) or (visit.left == @time and @detail is not :nap(_))
  })
}

// What the child's parents read, or none if it's left out of the report.
pub fn Care.as_shown(self, visits: Hours) -> Care? {
  claim (result is not none) == was_there_for_care(visits, self)
  claim if result is some(shown) { tells_of_care(shown, visits, self) }

  if not @is_within(visits) { return none }
  until = @detail.until() else return self
  Care { ..self, detail: :nap(NapEnd { until: hours.cut_short(visits, none, @time, until) }) }
}

// The times of any nap, whether it's a room's or a child's own.
pub data Nap { start: ClockTime, until: ClockTime? }

pub fn Nap.overlaps(self, other: Nap) -> Bool {
  claim result == share_a_minute(self, other)

  @covers(other.start) or other.covers(@start)
}

fn Nap.covers(self, at: ClockTime) -> Bool {
  at == @start or (@start < at and @until is some(until) and at < until)
}

// ## What the claims mean
// These are written from the rules, and on purpose share no code with the functions above.

pub spec fn was_there_for_care(visits: [Visit], given: Care) -> Bool {
  was_in(visits, none, given.time)
    or (given.detail is not :nap(_) and any visit in visits { visit.left == given.time })
}

// Care is shown as it was typed, except that a nap ends at the first minute that the child was in
// no room, if that's sooner.
pub spec fn tells_of_care(shown: Care, visits: [Visit], typed: Care) -> Bool {
  if typed.detail is :nap(NapEnd { until: some(woke) }) and typed.time < woke {
    shown == Care { ..typed, detail: shown.detail }
      and shown.detail is :nap(NapEnd { until: some(end) })
      and typed.time < end
      and (end == woke or (end < woke and not was_in(visits, none, end)))
      and every at: ClockTime {
        if typed.time <= at and at < end { was_in(visits, none, at) }
      }
  } else {
    shown == typed
  }
}

pub spec fn share_a_minute(one: Nap, other: Nap) -> Bool {
  any at: ClockTime { is_during(at, one) and is_during(at, other) }
}

// A nap covers its start but not its end. With no end, that's just its first minute.
spec fn is_during(at: ClockTime, nap: Nap) -> Bool {
  at == nap.start or (nap.until is some(end) and nap.start <= at and at < end)
}
