// The form in which a caregiver corrects a child's hours.
import test_tabs { BrowserTab, css }
import time { Date }
import server/scenarios { wait }
import ../share/hours { at, visit, Visit }
import ./attendance { Departure, Leaver }
import ./cast { Cast, after_story, today }
import ./child_report
import ./main { play }
import ./report { texts_of }
import ./room_day { open_hours }

with scenarios, test_tabs

fn open_form(cast: Cast) -> BrowserTab {
  tab = cast.rosa.open_tab("/rooms/{cast.acorns}")
  open_hours(tab, "Mia")
  tab
}

// `row` counts from 0.
fn in_visit(row: Int, part: Str) -> Text { css(".visit:nth-of-type({row + 1}) {part}") }
fn arrived_field(row: Int) -> Text { in_visit(row, "input[required]") }
fn left_field(row: Int) -> Text { in_visit(row, "input:not([required])") }

fn visits_shown(tab: BrowserTab) -> List<Visit> {
  List.filled_by(tab.count(css(".visit")), row => {
    room_id = tab.value(in_visit(row, "select"))
    visit(room_id, tab.value(arrived_field(row)), tab.value(left_field(row)))
  })
}

fn saved_hours(cast: Cast, date: Date = today) -> List<Visit> {
  cast.ann.send(Server.child_report.get(cast.mia, date)).report.hours
}

fn ann_reads(cast: Cast) -> List<Text> {
  texts_of(cast.ann.send(Server.child_report.get(cast.mia, today)).report.lines)
}

// ## Someone else changes the hours while the form is open

// Has the director take Acorns home at 16:00, or to another room.
fn acorns_leaves(cast: Cast, to_room_id: Text?, date: Date = today) {
  roster = cast.director.send(Server.room_day.get(cast.acorns, date)).roster
  leavers = roster
    .filter(child => not child.hours.is_empty())
    .map(child => Leaver { child_id: child.child_id, hours: child.hours })
  departure = Departure { to_room_id, time: at("16:00") }
  cast.director.send(Server.attendance.everyone_left(cast.acorns, date, leavers, departure))
  wait(5s)
}

test "a corrected arrival is kept along with someone else's sign-out" {
  has_heard = each(true, false)
  play(() => {
    cast = after_story()
    tab = open_form(cast)
    tab.type("Arrived", "08:30")
    if not has_heard { tab.set_network(:offline) }
    acorns_leaves(cast, none)

    // The second tap mustn't save past a warning that there was no time to read.
    tab.double_click("Save hours")
    tab.set_network(:ok)
    wait(10s)
    expect saved_hours(cast) == [visit(cast.acorns, "08:00", "16:00")]
    expect visits_shown(tab) == [visit(cast.acorns, "08:30", "16:00")]
    expect tab.has_text(css(".form-error"), "along with your change")

    tab.click("Save hours")
    expect saved_hours(cast) == [visit(cast.acorns, "08:30", "16:00")]
    expect ann_reads(cast) == ["Lunch", "Slept"] and not tab.is_visible("Save hours")
  })
}

test "after someone else's move, the form starts again and says what had been typed" {
  play(() => {
    cast = after_story()
    tab = open_form(cast)
    tab.type("Arrived", "08:30")
    acorns_leaves(cast, cast.oaks)
    tab.click("Save hours")
    moved: List<Visit> = [visit(cast.acorns, "08:00", "16:00"), visit(cast.oaks, "16:00", "")]
    expect visits_shown(tab) == moved and saved_hours(cast) == moved
    expect tab.is_visible("You had typed: Since 8:30 AM in Acorns.")

    tab.click("Save hours")
    expect saved_hours(cast) == moved and not tab.is_visible("Save hours")
  })
}
