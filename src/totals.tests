import ../share/care { care_at, nap_until }
import ../share/hours { at }
import ./report { EntryLine, Note }

fn room_nap(start: Str, until: ClockTime?) -> Line {
  note = Note { text: "Slept", until, author_id: "rosa" }
  :entry(EntryLine { kind: :nap, time: at(start), note, is_exception: false })
}

expect Totals([]) == Totals { diapers: 0, bottles: 0, ml: 0, minutes_slept: 0 }

test "sleep counts each minute once, and none for a nap without an end" {
  lines: List<Line> = [
    room_nap("00:00", at("00:01")),
    room_nap("09:00", none),
    :care(care_at("10:00", nap_until(none))),
    room_nap("12:00", at("14:00")),
    room_nap("12:30", at("13:00")),
    room_nap("13:50", at("14:10")),
    :care(care_at("23:57", nap_until(at("23:59")))),
  ]

  expect Totals(lines).minutes_slept == 1 + 130 + 2
}
