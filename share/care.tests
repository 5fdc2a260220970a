import ./hours { at, visit }

pub fn care_at(time: Str, detail: CareDetail, words: CareWords = "") -> Care {
  Care { detail, time: at(time), words, author_id: "rosa" }
}

pub fn nap_until(until: ClockTime?) -> CareDetail { :nap(NapEnd { until }) }

fn nap(start: Str, until: Str) -> Nap {
  Nap { start: at(start), until: if until.is_empty() { none } else { at(until) } }
}

test "care fits a visit to any room, and all but a nap fit the minute of leaving" {
  visits = [visit("acorns", "08:00", "10:00"), visit("oaks", "11:00", "17:00")]
  details: List<CareDetail> = [:diaper(:wet), :bottle(90), nap_until(none), :medicine, :injury]
  for detail in details {
    for time in ["08:00", "09:59", "11:00"] { expect care_at(time, detail).is_within(visits) }
    for time in ["07:59", "10:01", "17:01"] { expect not care_at(time, detail).is_within(visits) }
    for time in ["10:00", "17:00"] {
      expect care_at(time, detail).is_within(visits) == (detail != nap_until(none))
    }
  }
}

test "an own nap goes on through a move, and is cut at the first minute in no room" {
  typed = care_at("12:50", nap_until(at("14:20")))
  first = visit("acorns", "12:35", "14:00")
  expect typed.as_shown([first])?.nap() == nap("12:50", "14:00")
  expect typed.as_shown([first, visit("oaks", "14:00", each("", "17:00"))]) == typed
  expect typed.as_shown([first, visit("oaks", "14:00", "14:10")])?.nap() == nap("12:50", "14:10")
  expect typed.as_shown([first, visit("acorns", "14:01", "")])?.nap() == nap("12:50", "14:00")
  expect typed.as_shown([visit("acorns", "12:51", "")]) is none
  expect care_at("12:50", nap_until(none)).as_shown([first])?.nap() == nap("12:50", "")
}

test "a nap covers its start but not its end, and with no end just its first minute" {
  long = nap("12:30", "14:30")
  expect long.overlaps(nap(each("12:30", "14:29"), each("", "15:00")))
  expect long.overlaps(nap("12:00", each("12:31", "15:00")))
  expect not long.overlaps(nap("14:30", each("", "15:00")))
  expect not long.overlaps(nap("12:29", each("", "12:30")))
  expect nap("12:30", "").overlaps(nap("12:30", ""))
}
