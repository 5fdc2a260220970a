import tasks
import test_tabs { BrowserTab, css }
import server/scenarios { TestClient, wait }
import ../share/care { nap_until }
import ../share/hours { at, visit }
import ./exceptions { Wording }
import ./helpers/actions { adding, ann_reads, care_log, correct, give, page_for, status_for, tick }
import ./helpers/cast { Cast, after_story, evening, today, yesterday }
import ./main { play }

with scenarios

fn headings(parent: TestClient, child_id: Str) -> List<Text> {
  parent.open_tab("/reports/{child_id}").texts(css(".when"))
}

fn totals_for(parent: TestClient, child_id: Str) -> List<Text> {
  parent.open_tab("/reports/{child_id}").texts(css(".totals li"))
}

test "a parent reads their child's care among the room's lines, and other reports stay read"
    with test_tabs {
  play(() => {
    cast = evening()
    tick(cast.bo, cast.leo)
    give(cast, cast.mia, "17:00", :diaper(:soiled), "On the way out")
    give(cast, cast.mia, "09:10", :diaper(:wet))
    give(cast, cast.mia, "10:00", :bottle(120))
    give(cast, cast.mia, "11:30", :bottle(90))
    tab = cast.ann.open_tab("/reports/{cast.mia}")
    expect tab.texts(css(".timeline p")) == [
      "Came to Acorns at 8:00 AM", "Diaper 9:10 AM", "Wet", "Bottle 10:00 AM", "120 ml",
      "Meal 11:30 AM", "Lunch", "Bottle 11:30 AM", "90 ml", "Nap 12:30 PM – 2:30 PM (2h)", "Slept",
      "Diaper 5:00 PM", "Soiled", "On the way out", "Left Acorns at 5:00 PM",
    ]
    expect tab.texts(css(".totals li")) == ["2 diapers", "2 bottles, 210 ml", "2h of sleep"]
    expect totals_for(cast.bo, cast.leo) == ["2h of sleep"]
    expect status_for(cast.bo, cast.leo) == :read
  })
}

test "care that doesn't fit is refused, each with its reason" {
  play(() => {
    cast = evening()
    mistakes: List<(Text, CareDetail, CareWords, Text)> = [
      ("07:59", :diaper(:wet), "", "Mia wasn't signed in at that time."),
      ("17:01", :diaper(:wet), "", "Mia wasn't signed in at that time."),
      ("17:00", nap_until(none), "", "Mia wasn't signed in at that time."),
      ("16:00", nap_until(at("16:00")), "", "A nap has to end after it begins."),
      ("16:00", nap_until(at("18:01")), "", "That time hasn't come yet."),
      ("10:00", :medicine, "   ", "Give the medicine's name and dose."),
      ("10:00", :injury, "\u{a0}\u{3000}", "Say what the injury was."),
    ]

    for (time, detail, words, reason) in mistakes {
      expect give(cast, cast.mia, time, detail, words) fails e and e.message == reason
    }

    expect cast.ann.post_call(adding(cast.mia, "10:00", :diaper(:wet))).status() == 403
    expect care_log(cast, cast.mia).is_empty()
  })
}

test "a bottle is 1 to 500 whole ml, with up to 1,000 characters of words" {
  play(() => {
    cast = evening()
    cases: List<(Text, Int, Int)> = [
      ("0", 0, 400), ("1", 0, 200), ("1.5", 0, 400), ("500", 1_000, 200), ("501", 0, 400),
      ("90", 1_001, 400),
    ]
    for (ml, length, status) in cases {
      new = `{"time":"10:00","detail":{"bottle":` + ml + `},"words":"` + "é".repeat(length) + `"}`
      body = `{"child_id":"` + cast.mia + `","date":"2027-03-01","doses":[],"new":` + new + "}"
      expect cast.rosa.post("/_calls/child_care/add", body).status() == status
    }
  })
}

test "care with no time is for now, but only from today's screen" {
  play(() => {
    cast = Cast()
    for date in [yesterday, today] { cast.set_hours(cast.mia, "08:00", "", date) }
    (doses, new) = (Seen.of(List<CareRecord>()), NewCare { detail: :diaper(:dry), time: none })
    _ = cast.rosa.send(Server.child_care.add(cast.mia, today, doses, new))
    expect care_log(cast, cast.mia)[0].record.typed.time == at("16:00")
    expect cast.rosa.send(Server.child_care.add(cast.mia, yesterday, doses, new)) fails e
      and e.message.contains("isn't today's")
    expect give(cast, cast.mia, "16:01", :diaper(:dry)) fails e
      and e.message.contains("hasn't come yet")
  })
}

test "an own nap is cut at pickup, and goes on if corrected hours cover it" with test_tabs {
  play(() => {
    cast = evening()
    cast.set_hours(cast.leo, "12:35", "14:00")
    give(cast, cast.leo, "12:50", nap_until(at("14:20")))
    expect headings(cast.bo, cast.leo) == ["Nap 12:50 PM – 2:00 PM (1h 10m)"]
    expect totals_for(cast.bo, cast.leo) == ["1h 10m of sleep"]
    cast.set_visits(cast.leo, [
      visit(cast.acorns, "12:35", "14:00"),
      visit(cast.oaks, "14:00", "17:00"),
    ])
    expect headings(cast.bo, cast.leo) == ["Nap 12:50 PM – 2:20 PM (1h 30m)"]
    expect totals_for(cast.bo, cast.leo) == ["1h 30m of sleep"]
  })
}

test "an own nap displaces the room's for just that child, and can't overlap another"
    with test_tabs {
  play(() => {
    cast = evening()
    give(cast, cast.mia, "13:45", nap_until(at("14:40")))
    expect headings(cast.ann, cast.mia) == ["Meal 11:30 AM", "Nap 1:45 PM – 2:40 PM (55m)"]
    expect totals_for(cast.ann, cast.mia) == ["55m of sleep"]
    expect headings(cast.bo, cast.leo) == ["Meal 11:30 AM", "Nap 12:30 PM – 2:30 PM (2h)"]
    expect give(cast, cast.mia, "14:39", nap_until(none)) fails e
      and e.message == "That overlaps another of Mia's own naps."
    correct(cast.rosa, care_log(cast, cast.mia)[0].record, typed => { typed.time = at("14:30") })
    expect headings(cast.ann, cast.mia)
      == ["Meal 11:30 AM", "Nap 12:30 PM – 2:30 PM (2h)", "Nap 2:30 PM – 2:40 PM (10m)"]
    expect totals_for(cast.ann, cast.mia) == ["2h 10m of sleep"]
  })
}

test "own naps are compared as they were typed, even where one is cut or left out" {
  play(() => {
    cast = evening()
    give(cast, cast.mia, "09:00", nap_until(at("11:00")))
    cast.set_visits(cast.mia, [
      visit(cast.acorns, each("08:00", "09:01"), "09:30"),
      visit(cast.acorns, "10:00", "17:00"),
    ])
    expect give(cast, cast.mia, "10:59", nap_until(none)) fails e and e.message.contains("overlaps")
    give(cast, cast.mia, "11:00", nap_until(none))
    first = copy care_log(cast, cast.mia)[0].record
    expect correct(cast.rosa, first, typed => { typed.detail = nap_until(at("11:01")) }) fails e
      and e.message.contains("overlaps")
  })
}

test "an own nap doesn't displace an exception" with test_tabs {
  play(() => {
    cast = evening()
    woke = Wording { text: "Woke early", until: at("13:15") }
    cast.rosa.send(Server.exceptions.add(today, cast.log()[1].entry.id, cast.mia, woke))
    give(cast, cast.mia, "13:00", nap_until(at("14:00")))
    expect headings(cast.ann, cast.mia)
      == ["Meal 11:30 AM", "Nap 12:30 PM – 1:15 PM (45m)", "Nap 1:00 PM – 2:00 PM (1h)"]
    expect totals_for(cast.ann, cast.mia) == ["1h 30m of sleep"]
  })
}

test "care in the minute of a move or of leaving is drawn just once" with test_tabs {
  play(() => {
    cast = evening()
    cast.set_visits(cast.mia, [
      visit(cast.oaks, "08:00", "11:30"),
      visit(cast.acorns, "11:30", "12:00"),
      visit(cast.oaks, "15:00", "16:00"),
    ])
    give(cast, cast.mia, "11:30", :injury, "Bumped her head")
    give(cast, cast.mia, "12:00", :medicine, "Ibuprofen, 5 ml")
    expect cast.ann.open_tab("/reports/{cast.mia}").texts(css(".milestone, .when")) == [
      "Came to Oaks at 8:00 AM", "Left Oaks at 11:30 AM", "Came to Acorns at 11:30 AM",
      "Meal 11:30 AM", "Injury 11:30 AM", "Medicine 12:00 PM", "Left Acorns at 12:00 PM",
      "Came to Oaks at 3:00 PM", "Left Oaks at 4:00 PM",
    ]
  })
}

test "care that's just like a line that was read is still pointed out as new" {
  play(() => {
    cast = evening()
    give(cast, cast.mia, "09:00", :bottle(60))
    tick(cast.ann, cast.mia)
    give(cast, cast.mia, "09:00", :bottle(60))
    page = page_for(cast.ann, cast.mia)
    expect page.status == :changed and page.new_lines == [1]
  })
}

test "a correction signs care, but keeps its kind and its place, as deleting other care does" {
  play(() => {
    cast = evening()
    for words in ["A", "B", "C", "D"] { give(cast, cast.mia, "09:00", :injury, words) }
    log = care_log(cast, cast.mia).map(logged => logged.record)
    expect correct(cast.rosa, log[0], typed => { typed.detail = :medicine }) fails e
      and e.message.contains("can't be changed")
    correct(cast.director, log[1], typed => { typed.words = "Bee" })
    correct(cast.director, log[2], _ => {})
    cast.rosa.send(Server.child_care.delete(Seen.of(log[0])))
    expect care_log(cast, cast.mia).map(logged => logged.author) == ["Director", "Rosa", "Rosa"]
    expect ann_reads(cast) == ["Bee", "C", "D", "Lunch", "Slept"]
    expect page_for(cast.ann, cast.mia).authors == ["Director", "Rosa"]

    // These come from a screen that's out of date.
    expect cast.rosa.send(Server.child_care.delete(Seen.of(log[1]))) fails e
      and e.code == "changed_elsewhere"
    expect correct(cast.rosa, log[1], typed => { typed.words = "Be" }) fails e
      and e.code == "changed_elsewhere"
    expect correct(cast.rosa, log[0], typed => { typed.words = "Ay" }) fails e
      and e.kind is :not_found
  })
}

test "of two caregivers who add the same dose at once, one is refused" {
  play(() => {
    cast = evening()
    writers = [copy cast.rosa, copy cast.director]
    simulate(only: [], () => {
      replies =
        tasks.map_index(2, i => writers[i].post_call(adding(cast.mia, "15:00", :medicine, "Drops")))
      expect replies.count(reply => reply.status() == 200) == 1
      expect replies.count(reply => reply.contains("that your screen didn't show")) == 1
      expect care_log(cast, cast.mia).size == 1
    })
  })
}

test "medicine is refused until each dose has been shown as it now stands, and other care isn't" {
  play(() => {
    cast = evening()
    give(cast, cast.mia, "15:00", :medicine, "Drops")
    give(cast, cast.mia, "15:00", :injury, "Scratch")
    give(cast, cast.leo, "15:00", :medicine, "Drops")
    first = copy care_log(cast, cast.mia)[0].record
    expect add_dose(cast, [first]) == 200
    expect add_dose(cast, [first, first]) == 400

    second = copy care_log(cast, cast.mia)[2].record
    correct(cast.rosa, second, typed => { typed.words = "Ten drops" })
    expect add_dose(cast, [first, second]) == 400
    cast.rosa.send(Server.child_care.delete(Seen.of(care_log(cast, cast.mia)[2].record)))
    expect add_dose(cast, [first, second]) == 200
  })
}

fn add_dose(cast: Cast, shown: List<CareRecord>) -> Int {
  dose = NewCare { detail: :medicine, time: at("15:00"), words: "Drops" }
  cast.rosa.post_call(Server.child_care.add(cast.mia, today, Seen.of(shown), dose)).status()
}

test "corrected hours can leave out a diaper, but not medicine" with test_tabs {
  play(() => {
    cast = evening()
    give(cast, cast.mia, "09:10", :diaper(:wet))
    give(cast, cast.mia, "10:30", :medicine, "Drops")
    cast.set_hours(cast.mia, "10:30", "17:00")
    expect headings(cast.ann, cast.mia)
      == ["Medicine 10:30 AM", "Meal 11:30 AM", "Nap 12:30 PM – 2:30 PM (2h)"]
    expect care_log(cast, cast.mia).map(logged => logged.is_left_out) == [true, false]
    expect totals_for(cast.ann, cast.mia) == ["2h of sleep"]

    refusal = "Those hours would leave out Mia's medicine at 10:30."
    expect cast.set_hours(cast.mia, "10:31", "17:00") fails e and e.message == refusal
    expect cast.set_visits(cast.mia, []) fails e and e.message == refusal
    cast.set_hours(cast.mia, "08:00", "10:30")
    expect headings(cast.ann, cast.mia) == ["Diaper 9:10 AM", "Medicine 10:30 AM"]
    expect totals_for(cast.ann, cast.mia) == ["1 diaper"]

    give(cast, cast.mia, "09:05", :injury, "Scratch")
    expect cast.set_hours(cast.mia, "08:00", "09:00") fails e
      and e.message == "Those hours would leave out Mia's medicine at 10:30 and injury at 9:05."
  })
}

test "care that's left out can be corrected where it is, but only moved to within the hours" {
  play(() => {
    cast = evening()
    give(cast, cast.mia, "09:10", :diaper(:wet))
    cast.set_hours(cast.mia, "10:30", "17:00")
    correct(cast.rosa, care_log(cast, cast.mia)[0].record, typed => {
      typed.detail = :diaper(:dry)
    })

    diaper = copy care_log(cast, cast.mia)[0]
    expect diaper.is_left_out and diaper.record.typed.detail == :diaper(:dry)
    expect correct(cast.rosa, diaper.record, typed => { typed.time = at("10:29") }) fails e
      and e.message == "Mia wasn't signed in at that time."
    correct(cast.rosa, diaper.record, typed => { typed.time = at("10:30") })
    expect not care_log(cast, cast.mia)[0].is_left_out
  })
}

// ## The forms

fn choose(tab: BrowserTab, label: Str) { tab.click(css("dialog label", text: label)) }

test "a diaper takes three taps from the room's list" with test_tabs {
  play(() => {
    cast = Cast()
    cast.set_hours(cast.mia, "08:00", "")
    tab = cast.rosa.open_tab("/rooms/{cast.acorns}")
    tab.resize(360, 740)
    tab.click("Care for Mia")
    expect not tab.overflows_horizontally(css("dialog[open]"))
    choose(tab, "Soiled")
    tab.click("Add diaper")
    expect not tab.is_visible("Add diaper")
    expect cast.ann.open_tab("/reports/{cast.mia}").texts(css(".when, .written"))
      == ["Diaper 4:00 PM", "Soiled"]
  })
}

test "on an earlier day, an entry and care each need a time, and go in just that day's report"
    with test_tabs {
  set_time_limit(2m)
  play(() => {
    cast = after_story()
    cast.set_hours(cast.mia, "08:00", "17:00", date: yesterday)
    tab = cast.rosa.open_tab("/rooms/{cast.acorns}?date={yesterday}")
    tab.type("What happened", "Pears")
    tab.click("Add for the room")
    expect tab.texts(css(".field-error")) == ["This is required."]
    tab.type("Time", "15:00")
    tab.click("Add for the room")

    // Measuring also moves this test to Chromium. The simulated browser can't add a diaper, since
    // it wants each of the required radio buttons checked.
    tab.click("Care for Mia")
    expect not tab.overflows_horizontally(css("dialog[open]"))
    choose(tab, "Wet")
    tab.click("Add diaper")
    expect tab.texts(css(".field-error")) == ["This is required."]
    tab.type("Time", "15:00")
    tab.click("Add diaper")

    ann = cast.ann.open_tab("/reports/{cast.mia}?date={yesterday}")
    expect ann.texts(css(".when, .written")) == ["Meal 3:00 PM", "Pears", "Diaper 3:00 PM", "Wet"]
    ann.click("Today")
    expect ann.texts(css(".written")) == ["Lunch", "Slept", "Story"]
  })
}

test "from the room's list, a nap is begun, given its end and deleted" with test_tabs {
  set_time_limit(2m)
  play(() => {
    cast = Cast()
    cast.set_hours(cast.mia, "08:00", "")
    tab = cast.rosa.open_tab("/rooms/{cast.acorns}")
    tab.click("Care for Mia")
    choose(tab, "Nap")
    tab.click("Add nap")
    wait(50m)
    tab.click("Care for Mia")
    tab.click("More for the nap at 4:00 PM")
    tab.click("Add its end, or correct it")
    tab.type("Until, if it's over", "16:45")
    tab.click("Save")
    expect tab.texts(css(".care-log .when")) == ["Nap 4:00 PM – 4:45 PM (45m)"]

    // It can still be reached there once the day has no hours.
    cast.set_visits(cast.mia, [])
    tab.reload()
    tab.click("Care for Mia")
    tab.click("More for the nap at 4:00 PM")
    for _ in 0..2 { tab.click("Delete") }
    expect care_log(cast, cast.mia).is_empty()
  })
}

test "on a report, staff add and correct care and see what's left out, and a parent can't"
    with test_tabs {
  play(() => {
    cast = evening()
    tab = cast.rosa.open_tab("/reports/{cast.mia}")
    tab.click("Add care")
    tab.type("Time, if not now", "10:00")
    tab.click("Add diaper")
    expect tab.count(css(".field-error")) == 1 and care_log(cast, cast.mia).is_empty()
    choose(tab, "Bottle")
    for ml in ["0", "501"] {
      tab.type("Amount in ml", ml)
      tab.click("Add bottle")
      expect tab.is_visible("Enter 1 to 500 ml.")
    }

    tab.type("Amount in ml", "120")
    tab.click("Add bottle")
    expect tab.texts(css(".care-log p, .care-log small")) == ["Bottle 10:00 AM", "120 ml", "Rosa"]
    ann = cast.ann.open_tab("/reports/{cast.mia}")
    expect ann.is_visible("1 bottle, 120 ml") and not ann.is_visible("Add care")

    cast.set_visits(cast.mia, [])
    wait(5s)
    tab.click("More for the bottle at 10:00 AM")
    tab.click("Correct")
    tab.type("Amount in ml", "130")
    tab.click("Save")
    expect tab.texts(css(".care-log .written, .care-log .warning"))
      == ["130 ml", "Left out of the report, since they weren't signed in then."]
    expect ann.count(css(".when, .totals")) == 0
  })
}

fn begin_dose(staff: TestClient, child_id: Str, words: Str) -> BrowserTab {
  tab = staff.open_tab("/reports/{child_id}")
  tab.click("Add care")
  choose(tab, "Medicine")
  tab.type("Time, if not now", "15:00")
  tab.type("Name and dose", words)
  tab
}

test "the second of two caregivers to add a dose sees the first, keeps their words, and can save again"
    with test_tabs {
  play(() => {
    cast = evening()
    first = begin_dose(cast.rosa, cast.mia, "Ibuprofen, 5 ml")
    second = begin_dose(cast.director, cast.mia, "5 ml of ibuprofen")
    expect second.is_visible("No doses on this day yet")

    // The first dose reaches the second screen either after its press, or just before.
    if each(true, false) {
      second.set_network(:late_request(2s))
      second.click("Add medicine")
      first.click("Add medicine")
      second.set_network(:ok)
    } else {
      first.click("Add medicine")
      wait(2s)
      second.click("Add medicine")
    }

    wait(10s)
    expect care_log(cast, cast.mia).size == 1 and second.count(css(".form-error")) == 1
    expect second.texts(css(".doses p")) == ["3:00 PM · Ibuprofen, 5 ml · Rosa"]
    expect second.value("Name and dose") == "5 ml of ibuprofen"
    second.click("Add medicine")
    expect care_log(cast, cast.mia).map(logged => logged.author) == ["Rosa", "Director"]
  })
}

test "a dose that the form listed from the start doesn't stop the next" with test_tabs {
  play(() => {
    cast = evening()
    give(cast, cast.mia, "09:00", :medicine, "Drops")

    // From here, the doses are only fetched as the form opens.
    tab = cast.rosa.open_tab("/rooms/{cast.acorns}")
    tab.set_network(each(:ok, :late_reply(300ms)), only: "/_calls/child_care/list")
    tab.click("Care for Mia")
    wait(2s)
    choose(tab, "Medicine")
    tab.type("Time, if not now", "15:00")
    tab.type("Name and dose", "More drops")
    expect tab.texts(css(".doses p")) == ["9:00 AM · Drops · Rosa"]
    tab.click("Add medicine")
    wait(2s)
    expect care_log(cast, cast.mia).size == 2
  })
}

test "someone else's dose doesn't stop an injury" with test_tabs {
  play(() => {
    cast = evening()
    tab = begin_dose(cast.director, cast.mia, "Scratch")
    give(cast, cast.mia, "09:00", :medicine, "Drops")
    wait(2s)
    choose(tab, "Injury")
    tab.click("Add injury")
    expect care_log(cast, cast.mia).size == 2
  })
}
