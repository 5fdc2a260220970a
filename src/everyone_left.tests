// Signing out or moving a whole room at once.
import tasks
import test_tabs { BrowserTab, becomes_true, css, role }
import time { Date }
import server/scenarios { TestClient, wait }
import ../share/hours { at, visit, Hours, Visit }
import ./attendance { Departure, Leaver }
import ./entries { NewEntry }
import ./helpers/accounts { invited }
import ./helpers/actions {
  ann_reads, enroll, everyone, give, leaving, page_for, reads, status_for, tick, unenroll,
}
import ./helpers/cast { Cast, after_story, today, yesterday }
import ./helpers/screens { hours_shown }
import ./main { play }
import ./overview
import ./parents

with scenarios

// Cy is Kai's parent.
data Closing { cast: Cast, kai: Text, cy: TestClient }

// It's `after_story` with Kai in Acorns too, and music in Oaks. Ann and Cy have ticked today.
fn closing_time() -> Closing {
  (cast, (cy, cy_id)) = (after_story(), invited("Cy"))
  kai = enroll(cast, "Kai")
  cast.director.send(Server.parents.link(kai, cy_id))
  cast.set_hours(kai, "08:00", "")
  music = NewEntry { kind: :activity, time: at("17:00"), until: none, text: "Music" }
  _ = cast.rosa.send(Server.entries.add(cast.oaks, today, music))
  tick(cast.ann, cast.mia)
  tick(cy, kai)
  Closing { cast, kai, cy }
}

// The hours of Acorns' children, in order of name.
fn all_hours(cast: Cast, date: Date = today) -> List<Hours> {
  everyone(cast, date).map(child => child.hours)
}

test "a room that goes home during its nap has the nap cut short" {
  play(() => {
    cast = closing_time().cast
    cast.rosa.send(leaving(cast, everyone(cast), Departure { time: at("13:15") }))
    page = page_for(cast.ann, cast.mia)
    expect ann_reads(cast) == ["Lunch", "Slept"]
    expect page.report.lines[1] is :entry(nap)
      and (nap.time, nap.note.until) == (at("12:30"), some(at("13:15")))
    expect page.totals.minutes_slept == 45
  })
}

// Mia comes last, so Kai and Leo have already been signed out when she's refused.
test "each mistake is refused with its reason, and then nobody's hours change" {
  play(() => {
    cast = closing_time().cast
    cast.set_hours(cast.mia, "09:00", "")
    give(cast, cast.mia, "17:45", :medicine, "Drops")
    (was, all) = (all_hours(cast), everyone(cast))
    mistakes: List<(List<Leaver>, Departure, Text)> = [
      ([], Departure {}, "Check at least one child."),
      (all, Departure { to_room_id: cast.acorns }, "Choose home or another room."),
      (all, Departure { to_room_id: "attic" }, "There's no such room."),
      (all, Departure { time: at("18:01") }, "That time hasn't come yet."),
      (all, Departure { time: at("08:59") }, "Mia can't leave before arriving."),
      (all, Departure { to_room_id: cast.oaks, time: at("08:59") }, "Mia can't leave before"),
      (all, Departure { time: at("09:00") }, "Mia can't leave in the minute that they arrived."),
      (all, Departure { time: at("17:44") }, "would leave out Mia's medicine at 17:45."),
      (all + all, Departure { to_room_id: cast.oaks }, "Kai isn't signed in to this room."),
    ]

    for (checked, departure, reason) in mistakes {
      expect cast.rosa.send(leaving(cast, checked, departure)) fails e
        and e.message.contains(reason)
    }

    expect cast.rosa.send(
      Server.attendance.everyone_left(cast.oaks, today, all, Departure {})
    ) fails e and e.message == "Kai isn't signed in to this room."
    expect cast.ann.send(leaving(cast, all)) fails e and e.kind is :forbidden
    expect all_hours(cast) == was
  })
}

test "a form that's sent after midnight with no time is refused" {
  play(() => {
    cast = closing_time().cast
    (was, all) = (all_hours(cast), everyone(cast))
    wait(6h)
    expect cast.rosa.send(leaving(cast, all)) fails e and e.message.contains("isn't today's")
    expect all_hours(cast) == was
  })
}

test "a move in the minute that a child arrived replaces their visit" {
  play(() => {
    Closing { cast, kai, .. } = closing_time()
    cast.set_hours(kai, "17:00", "")
    to_oaks = Departure { to_room_id: cast.oaks, time: at("17:00") }
    cast.rosa.send(leaving(cast, everyone(cast), to_oaks))
    in_oaks = visit(cast.oaks, "17:00", "")
    moved: List<Visit> = [visit(cast.acorns, "08:00", "17:00"), in_oaks]
    expect all_hours(cast) == [[in_oaks], moved, moved]
  })
}

test "a child who is no longer enrolled can go home, or be moved on an earlier day but not today" {
  play(() => {
    cast = closing_time().cast
    cast.set_hours(cast.mia, "08:00", "", date: yesterday)
    unenroll(cast, cast.mia)
    to_oaks = Departure { to_room_id: cast.oaks, time: at("17:00") }
    expect cast.rosa.send(leaving(cast, everyone(cast), to_oaks)) fails e
      and e.message == "Mia is no longer enrolled."
    cast.rosa.send(leaving(cast, everyone(cast)))
    expect all_hours(cast)[2] == [visit(cast.acorns, "08:00", "18:00")]

    cast.rosa.send(leaving(cast, [copy everyone(cast, yesterday)[2]], to_oaks, yesterday))
    expect all_hours(cast, yesterday)[2]
      == [visit(cast.acorns, "08:00", "17:00"), visit(cast.oaks, "17:00", "")]
  })
}

test "of two caregivers who save at once, one is told and changes nothing" {
  play(() => {
    cast = closing_time().cast
    all = everyone(cast)
    to_oaks = Departure { to_room_id: cast.oaks, time: at("17:00") }
    attempts = [
      (copy cast.rosa, leaving(cast, all[..2], Departure { time: at("17:30") })),
      (copy cast.director, leaving(cast, all[1..], to_oaks)),
    ]

    stayed: List<Visit> = [visit(cast.acorns, "08:00", "")]
    home: List<Visit> = [visit(cast.acorns, "08:00", "17:30")]
    moved: List<Visit> = [visit(cast.acorns, "08:00", "17:00"), visit(cast.oaks, "17:00", "")]
    simulate(only: [], () => {
      replies = tasks.map_index(2, i => attempts[i].0.post_call(attempts[i].1))
      expect replies.count(reply => reply.status() == 200) == 1
      expect replies.count(reply => reply.contains("Leo's hours have changed.")) == 1
      expect all_hours(cast)
        == if replies[0].status() == 200 { [home, home, stayed] } else { [stayed, moved, moved] }
    })
  })
}

test "a room is moved once, even if the server crashes or its disk fails" {
  set_time_limit(2m)
  play(() => {
    cast = closing_time().cast
    same_call = cast.rosa.with_header("idempotency-key", "acorns-joins-oaks")
    moving = leaving(cast, everyone(cast), Departure { to_room_id: cast.oaks, time: at("17:00") })
    _ = simulate(() => same_call.post_call(moving))
    same_call.send(moving)
    moved: List<Visit> = [visit(cast.acorns, "08:00", "17:00"), visit(cast.oaks, "17:00", "")]
    expect all_hours(cast) == [moved, moved, moved]
  })
}

// ## The form

fn open_form(cast: Cast, date: Date = today) -> BrowserTab {
  tab = cast.rosa.open_tab("/rooms/{cast.acorns}?date={date}")
  tab.click("Everyone left")
  tab
}

// Each child in the form, with their check.
fn checklist(tab: BrowserTab) -> List<Text> {
  tab.texts(css(".leavers strong")).map(name => {
    if tab.is_checked(role(:checkbox, name)) { "[x] {name}" } else { "[ ] {name}" }
  })
}

fn toggle(tab: BrowserTab, name: Str) { tab.click(css(".leavers strong", text: name)) }

test "everyone goes home now, at a double tap" with test_tabs {
  play(() => {
    cast = closing_time().cast
    tab = open_form(cast)
    expect checklist(tab) == ["[x] Kai", "[x] Leo", "[x] Mia"]
    expect tab.texts(css("dialog option")) == ["Home", "Oaks"]
    tab.double_click("Save")
    expect hours_shown(tab) == List.filled(3, "8:00 AM – 6:00 PM")
    expect tab.is_visible("3 children were signed out.") and tab.is_visible("0 here now")
    expect not tab.is_visible("Everyone left") and tab.count(css("dialog[open], .form-error")) == 0
    expect status_for(cast.ann, cast.mia) == :changed
  })
}

test "everyone but one child moves to another room, at an earlier time" with test_tabs {
  play(() => {
    Closing { cast, kai, cy } = closing_time()
    tab = open_form(cast)
    toggle(tab, "Kai")
    tab.type("Where to", "Oaks")
    tab.type("Time, if not now", "17:00")
    tab.click("Save")
    moved = "8:00 AM – 5:00 PM · Since 5:00 PM in Oaks"
    expect hours_shown(tab) == ["Since 8:00 AM", moved, moved]
    expect tab.is_visible("2 children were moved to Oaks.")
    expect ann_reads(cast) == ["Lunch", "Slept", "Music"]
    expect reads(cy, kai) == ["Lunch", "Slept", "Story"] and status_for(cy, kai) == :read

    // The next form starts afresh.
    tab.click("Everyone left")
    expect checklist(tab) == ["[x] Kai"]
    tab.click("Save")
    expect hours_shown(tab)[0] == "8:00 AM – 6:00 PM" and tab.is_visible("1 child was signed out.")
  })
}

test "only children who are still in the room are listed, and only their last visit ends"
    with test_tabs {
  play(() => {
    cast = closing_time().cast
    (acorns, oaks) = (cast.acorns, cast.oaks)
    cast.set_visits(cast.leo, [visit(oaks, "08:00", "09:00"), visit(acorns, "09:00", "")])
    cast.set_hours(enroll(cast, "Zoë"), "08:00", "12:00")
    cast.set_visits(enroll(cast, "Sam"), [
      visit(acorns, "08:00", "15:00"),
      visit(oaks, "15:00", ""),
    ])
    tab = open_form(cast)
    expect checklist(tab) == ["[x] Kai", "[x] Leo", "[x] Mia"]
    tab.type("Time, if not now", "17:30")
    tab.click("Save")
    expect hours_shown(tab) == [
      "8:00 AM – 5:30 PM",
      "8:00 AM – 9:00 AM in Oaks · 9:00 AM – 5:30 PM",
      "8:00 AM – 5:30 PM",
      "8:00 AM – 3:00 PM · Since 3:00 PM in Oaks",
      "8:00 AM – 12:00 PM",
    ]
  })
}

test "on an earlier day the time has to be typed, and today is left alone" with test_tabs {
  play(() => {
    cast = closing_time().cast
    for id in [copy cast.mia, copy cast.leo] { cast.set_hours(id, "08:00", "", date: yesterday) }
    (todays, yesterdays) = (all_hours(cast), all_hours(cast, yesterday))
    expect cast.rosa.send(Server.overview.get()).unfinished.size == 2
    expect cast.rosa.send(leaving(cast, everyone(cast, yesterday)[1..], date: yesterday)) fails e
      and e.kind is :invalid
    tab = open_form(cast, yesterday)
    expect checklist(tab) == ["[x] Leo", "[x] Mia"]
    tab.click("Save")
    expect tab.count(css(".field-error")) == 1 and all_hours(cast, yesterday) == yesterdays

    tab.type("Time", "17:30")
    tab.click("Save")
    expect hours_shown(tab) == ["Not signed in", "8:00 AM – 5:30 PM", "8:00 AM – 5:30 PM"]
    expect cast.rosa.send(Server.overview.get()).unfinished.is_empty() and all_hours(cast) == todays
  })
}

test "saving with nobody checked is refused" with test_tabs {
  play(() => {
    cast = closing_time().cast
    (was, tab) = (all_hours(cast), open_form(cast))
    for name in ["Kai", "Leo", "Mia"] { toggle(tab, name) }
    tab.click("Save")
    expect tab.is_visible("Check at least one child.") and all_hours(cast) == was
  })
}

test "on a phone the form fits, and a double tap that opens it unchecks nobody" with test_tabs {
  set_time_limit(2m)
  play(() => {
    cast = closing_time().cast
    cast.set_hours(enroll(cast, "W".repeat(100)), "08:00", "")
    tab = cast.rosa.open_tab("/rooms/{cast.acorns}")
    tab.resize(360, 740)
    tab.double_click("Everyone left")
    expect not tab.overflows_horizontally(css("dialog[open]"))
    expect tab.bounding_boxes(css(".leavers label")).all(row => row.height >= 44.0)
    expect tab.count(css(".leavers :checked")) == 4
  })
}

// ## While the form is open

fn changed_for(names: Str) -> Text {
  "Nothing was saved, because hours have changed for {names}. Check the list, and save again."
}

test "a child who was signed out meanwhile stops the save, whether or not the screen had heard"
    with test_tabs {
  has_heard = each(true, false)
  play(() => {
    cast = closing_time().cast
    (tab, other) = (open_form(cast), cast.director.open_tab("/rooms/{cast.acorns}"))
    tab.type("Where to", "Oaks")
    tab.type("Time, if not now", "17:00")
    if not has_heard { tab.set_network(:offline) }
    other.click("Sign out Leo")
    wait(5s)
    expect hours_shown(tab)[1] == if has_heard { "8:00 AM – 6:00 PM" } else { "Since 8:00 AM" }
    was = all_hours(cast)

    // The second tap mustn't save past a warning that there was no time to read.
    tab.double_click("Save")
    tab.set_network(:ok)
    wait(10s)
    expect tab.is_visible(changed_for("Leo")) and all_hours(cast) == was
    expect checklist(tab) == ["[x] Kai", "[x] Mia"]
    expect tab.value("Where to") == cast.oaks and tab.value("Time, if not now") == "17:00"

    tab.click("Save")
    moved = "8:00 AM – 5:00 PM · Since 5:00 PM in Oaks"
    expect hours_shown(tab) == [moved, "8:00 AM – 6:00 PM", moved]
  })
}

test "a child who is signed in meanwhile is left alone, unless they're checked" with test_tabs {
  checks_her = each(false, true)
  play(() => {
    cast = closing_time().cast
    _ = enroll(cast, "Zoë")
    tab = open_form(cast)
    cast.director.open_tab("/rooms/{cast.acorns}").click("Sign in Zoë")
    wait(1m)
    expect checklist(tab) == ["[x] Kai", "[x] Leo", "[x] Mia", "[ ] Zoë"]
    if checks_her { toggle(tab, "Zoë") } else { tab.type("Time, if not now", "17:30") }
    tab.click("Save")
    if checks_her {
      expect tab.is_visible("4 children were signed out.") and tab.is_visible("0 here now")
    } else {
      expect tab.is_visible("3 children were signed out.")
      expect hours_shown(tab) == List<Text>.filled(3, "8:00 AM – 5:30 PM") + ["Since 6:00 PM"]
    }
  })
}

test "only checked children whose hours changed are named, and the checks are kept" with test_tabs {
  play(() => {
    Closing { cast, kai, .. } = closing_time()
    tab = open_form(cast)
    toggle(tab, "Kai")
    for id in [copy kai, copy cast.leo, copy cast.mia] { cast.set_hours(id, "08:30", "") }
    cast.set_hours(enroll(cast, "Ada"), "17:00", "")
    wait(5s)

    // Checking a child again doesn't hide their change.
    for _ in 0..2 { toggle(tab, "Mia") }
    tab.click("Save")
    expect tab.is_visible(changed_for("Leo and Mia"))
    expect checklist(tab) == ["[ ] Ada", "[ ] Kai", "[x] Leo", "[x] Mia"]

    // Neither an unchecked child's hours nor a checked child's care stops it.
    cast.set_hours(kai, "09:00", "")
    give(cast, cast.mia, "17:00", :diaper(:wet))
    wait(5s)
    tab.click("Save")
    expect hours_shown(tab)
      == ["Since 5:00 PM", "Since 9:00 AM", "8:30 AM – 6:00 PM", "8:30 AM – 6:00 PM"]
  })
}

test "a caregiver who is second to save is told, though the button has gone" with test_tabs {
  play(() => {
    cast = closing_time().cast
    tab = open_form(cast)
    cast.director.send(leaving(cast, everyone(cast), Departure { to_room_id: cast.oaks }))
    wait(1m)
    tab.click("Save")
    expect tab.is_visible(changed_for("Kai, Leo, and Mia"))
    expect tab.is_visible("Nobody is still signed in to Acorns.")
    expect hours_shown(tab) == List.filled(3, "8:00 AM – 6:00 PM · Since 6:00 PM in Oaks")
  })
}

test "a save whose reply is lost moves everyone once" with test_tabs {
  play(() => {
    cast = closing_time().cast
    tab = open_form(cast)
    tab.type("Where to", "Oaks")
    tab.set_network(:lost_reply(1))
    tab.click("Save")
    expect becomes_true(30s, () => tab.is_visible("3 children were moved to Oaks."))
    expect hours_shown(tab) == List.filled(3, "8:00 AM – 6:00 PM · Since 6:00 PM in Oaks")
  })
}

test "a form that was canceled or reloaded leaves nothing in the next one" with test_tabs {
  is_canceled = each(true, false)
  play(() => {
    tab = open_form(closing_time().cast)
    toggle(tab, "Kai")
    tab.type("Where to", "Oaks")
    tab.type("Time, if not now", "17:00")
    if is_canceled { tab.click("Cancel") } else { tab.reload() }
    tab.click("Everyone left")
    expect checklist(tab) == ["[x] Kai", "[x] Leo", "[x] Mia"]
    expect tab.value("Where to") == "" and tab.value("Time, if not now") == ""
  })
}
