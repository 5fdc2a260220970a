// The form in which a caregiver corrects a child's hours.
import test_tabs { BrowserTab, css, open_blank_tab }
import time { Date }
import server/scenarios { wait }
import ../share/hours { at, visit, Visit }
import ./attendance { Departure }
import ./helpers/actions { ann_reads, everyone, give, leaving, page_for }
import ./helpers/cast { Cast, after_story, today, yesterday }
import ./helpers/screens { hours_shown, on_touch_screen, open_hours, sign_in_by_form, tap_spot }
import ./main { play }

with scenarios, test_tabs

fn open_form(cast: Cast) -> BrowserTab {
  tab = cast.rosa.open_tab("/rooms/{cast.acorns}")
  open_hours(tab, "Mia")
  tab
}

// `row` counts from 0.
fn in_visit(row: Int, part: Str) -> Text { css(".visit:nth-of-type({row + 1}) {part}") }
fn arrived_field(row: Int) -> Text { in_visit(row, "input[required]") }
fn left_field(row: Int) -> Text { in_visit(row, "input:not([required])") }

fn visits_shown(tab: BrowserTab) -> List<Visit> {
  List.filled_by(tab.count(css(".visit")), row => {
    room_id = tab.value(in_visit(row, "select"))
    visit(room_id, tab.value(arrived_field(row)), tab.value(left_field(row)))
  })
}

fn saved_hours(cast: Cast, date: Date = today) -> List<Visit> {
  page_for(cast.ann, cast.mia, date).report.hours
}

// ## Someone else changes the hours while the form is open

// Has the director take Acorns home at 16:00, or to another room.
fn acorns_leaves(cast: Cast, to_room_id: Text?, date: Date = today) {
  came = everyone(cast, date).filter(child => not child.hours.is_empty())
  cast.director.send(leaving(cast, came, Departure { to_room_id, time: at("16:00") }, date))
  wait(5s)
}

test "a corrected arrival is kept along with someone else's sign-out" {
  has_heard = each(true, false)
  play(() => {
    cast = after_story()
    tab = open_form(cast)
    tab.type("Arrived", "08:30")
    if not has_heard { tab.set_network(:offline) }
    acorns_leaves(cast, none)

    // The second tap mustn't save past a warning that there was no time to read.
    tab.double_click("Save hours")
    tab.set_network(:ok)
    wait(10s)
    expect saved_hours(cast) == [visit(cast.acorns, "08:00", "16:00")]
    expect visits_shown(tab) == [visit(cast.acorns, "08:30", "16:00")]
    expect tab.has_text(css(".form-error"), "along with your change")

    tab.click("Save hours")
    expect saved_hours(cast) == [visit(cast.acorns, "08:30", "16:00")]
    expect ann_reads(cast) == ["Lunch", "Slept"] and not tab.is_visible("Save hours")
  })
}

test "after someone else's move, the form starts again and says what had been typed" {
  play(() => {
    cast = after_story()
    tab = open_form(cast)
    tab.type("Arrived", "08:30")
    acorns_leaves(cast, cast.oaks)
    tab.click("Save hours")
    moved: List<Visit> = [visit(cast.acorns, "08:00", "16:00"), visit(cast.oaks, "16:00", "")]
    expect visits_shown(tab) == moved and saved_hours(cast) == moved
    expect tab.is_visible("You had typed: Since 8:30 AM in Acorns.")
    expect not tab.is_visible("Dismiss")

    tab.click("Save hours")
    expect saved_hours(cast) == moved and not tab.is_visible("Save hours")
  })
}

test "a visit that keeps one of its minutes is the same visit, and one that keeps none is another" {
  arrived = each("08:59", "09:00")
  play(() => {
    cast = after_story()
    cast.set_hours(cast.mia, "08:00", "09:00")
    tab = open_form(cast)
    tab.type("Room", "Oaks")
    cast.set_hours(cast.mia, arrived, "11:00")
    wait(5s)
    tab.click("Save hours")
    expect saved_hours(cast) == [visit(cast.acorns, arrived, "11:00")]
    if arrived == "08:59" {
      wait(1s)
      tab.click("Save hours")
      expect saved_hours(cast) == [visit(cast.oaks, "08:59", "11:00")]
    } else {
      expect visits_shown(tab) == [visit(cast.acorns, "09:00", "11:00")]
      expect tab.is_visible("You had typed: 8:00 AM – 9:00 AM in Oaks.")
    }
  })
}

test "a form with no visits left starts again from someone else's sign-out, and keeps it" {
  play(() => {
    cast = after_story()
    tab = open_form(cast)
    tab.click("Remove visit")
    acorns_leaves(cast, none)
    tab.click("Save hours")
    sent_home: List<Visit> = [visit(cast.acorns, "08:00", "16:00")]
    expect visits_shown(tab) == sent_home and tab.is_visible("You had removed every visit.")
    wait(1s)
    tab.click("Save hours")
    expect saved_hours(cast) == sent_home and not tab.is_visible("Save hours")
  })
}

test "a form that was touched but not changed is stopped, and quotes nothing" {
  play(() => {
    cast = after_story()
    tab = open_form(cast)
    tab.click("Arrived")
    acorns_leaves(cast, none)
    tab.click("Save hours")
    expect tab.is_visible(
      "Nothing was saved, because someone else has changed Mia's hours. The form now has them."
    )
    expect visits_shown(tab) == [visit(cast.acorns, "08:00", "16:00")]
    expect not tab.has_text(css("dialog"), "You had")
  })
}

test "the form starts again if both people changed one field, even to the same time" {
  play(() => {
    cast = after_story()
    tab = open_form(cast)
    tab.type("Arrived", "08:30")
    tab.type("Left", "16:00")
    acorns_leaves(cast, none)
    tab.click("Save hours")
    expect tab.has_text(css(".form-error"), "The form has started again from them.")
    expect visits_shown(tab) == [visit(cast.acorns, "08:00", "16:00")]
    expect tab.is_visible("You had typed: 8:30 AM – 4:00 PM in Acorns.")
  })
}

test "the form outlasts the reminder that it was opened from" {
  play(() => {
    cast = Cast()
    cast.set_hours(cast.mia, "08:00", "", date: yesterday)
    tab = cast.rosa.open_tab("/")
    tab.click("Correct hours")
    tab.type("Arrived", "08:30")
    acorns_leaves(cast, none, date: yesterday)
    tab.click("Save hours")
    both: List<Visit> = [visit(cast.acorns, "08:30", "16:00")]
    expect visits_shown(tab) == both
    wait(1s)
    tab.click("Save hours")
    expect saved_hours(cast, yesterday) == both
  })
}

test "on an earlier day, a typed visit with no end isn't quoted as a missed sign-out" {
  play(() => {
    cast = Cast()
    cast.set_hours(cast.mia, "08:00", "", date: yesterday)
    tab = cast.rosa.open_tab("/")
    tab.click("Correct hours")
    tab.type("Arrived", "08:30")
    acorns_leaves(cast, cast.oaks, date: yesterday)
    tab.click("Save hours")
    expect tab.is_visible("You had typed: Since 8:30 AM in Acorns.")
  })
}

test "the form stays open when its child is moved into the room" {
  play(() => {
    cast = after_story()
    tab = cast.rosa.open_tab("/rooms/{cast.oaks}")
    tab.click("Children from other rooms")
    open_hours(tab, "Mia")
    tab.type("Arrived", "08:30")
    acorns_leaves(cast, cast.oaks)
    tab.click("Save hours")
    expect visits_shown(tab)
      == [visit(cast.acorns, "08:00", "16:00"), visit(cast.oaks, "16:00", "")]
    expect tab.is_visible("You had typed: Since 8:30 AM in Acorns.")
  })
}

test "a form that hasn't been touched follows someone else's change" {
  play(() => {
    cast = after_story()
    tab = open_form(cast)
    acorns_leaves(cast, none)
    expect visits_shown(tab) == [visit(cast.acorns, "08:00", "16:00")]
    tab.type("Arrived", "08:30")
    tab.click("Save hours")
    expect saved_hours(cast) == [visit(cast.acorns, "08:30", "16:00")]
  })
}

test "a sign-out that comes while Left is half typed isn't saved over" {
  set_time_limit(2m)
  play(() => {
    cast = after_story()
    tab = open_form(cast)
    tab.resize(390, 664)
    for key in ["0", "5"] { tab.press_in("Left", key) }
    acorns_leaves(cast, none)
    for key in ["3", "0", "p", "enter"] { tab.press(key) }
    sent_home: List<Visit> = [visit(cast.acorns, "08:00", "16:00")]
    expect saved_hours(cast) == sent_home and visits_shown(tab) == sent_home
    expect tab.is_visible("You had typed: 8:00 AM – 5:30 PM in Acorns.")
  })
}

test "each further change stops the save again" {
  play(() => {
    cast = after_story()
    tab = open_form(cast)
    tab.type("Arrived", "08:30")
    for left in ["16:00", "15:00"] {
      cast.set_hours(cast.mia, "08:00", left)
      wait(5s)
      tab.click("Save hours")
      expect visits_shown(tab) == [visit(cast.acorns, "08:30", left)]
      expect saved_hours(cast) == [visit(cast.acorns, "08:00", left)]
    }

    cast.set_visits(cast.mia, [])
    wait(5s)
    tab.click("Save hours")
    expect tab.is_visible("Mia wasn't here on this day.") and saved_hours(cast).is_empty()
    expect tab.is_visible("You had typed: 8:30 AM – 3:00 PM in Acorns.")
  })
}

test "a correction whose reply is lost is saved, and isn't taken for someone else's" {
  play(() => {
    cast = after_story()
    tab = open_form(cast)
    tab.type("Arrived", "08:30")
    tab.set_network(:lost_reply(1))
    tab.click("Save hours")
    wait(30s)
    expect saved_hours(cast) == [visit(cast.acorns, "08:30", "")]
    expect not tab.is_visible("Save hours") and tab.count(css(".form-error")) == 0
  })
}

type Row = Int where 0 <= it < 3
type Step = arrival(Row) | leaving(Row) | room(Row) | removal(Row) | addition
type Steps = List<Step> where 1 <= it.size <= 2

fn three_visits(cast: Cast) -> List<Visit> {
  [
    visit(cast.acorns, "08:00", "09:00"),
    visit(cast.acorns, "10:00", "11:00"),
    visit(cast.acorns, "12:00", ""),
  ]
}

// What the steps make of `visits`, for someone whose times all have these minutes. This knows which
// visit each step was for, which the page has to work out.
fn after_steps(cast: Cast, visits: [Visit], steps: [Step], minutes: Str) -> List<Visit> {
  var changed = List<Visit>()
  if steps.has(:addition) { changed.push(visit(cast.acorns, "06:{minutes}", "07:00")) }
  for row, was in visits {
    if steps.has(:removal(row)) { continue }
    changed.push(Visit {
      room_id: if steps.has(:room(row)) { copy cast.oaks } else { copy was.room_id },
      arrived: if steps.has(:arrival(row)) { at(new_time(row, 0, minutes)) } else { was.arrived },
      left: if steps.has(:leaving(row)) { at(new_time(row, 1, minutes)) } else { was.left },
    })
  }

  changed
}

fn new_time(row: Int, hours_later: Int, minutes: Str) -> Text {
  "{(8 + 2 * row + hours_later).zero_pad(2)}:{minutes}"
}

fn take_steps(tab: BrowserTab, steps: [Step], minutes: Str) {
  for row in reverse 0..3 {
    if steps.has(:arrival(row)) { tab.type(arrived_field(row), new_time(row, 0, minutes)) }
    if steps.has(:leaving(row)) { tab.type(left_field(row), new_time(row, 1, minutes)) }
    if steps.has(:room(row)) { tab.type(in_visit(row, "select"), "Oaks") }
    if steps.has(:removal(row)) { tab.click(in_visit(row, "button")) }
    wait(1s)
  }

  if steps.has(:addition) {
    tab.click("Add a visit")
    row = tab.count(css(".visit")) - 1
    tab.type(arrived_field(row), "06:{minutes}")
    tab.type(left_field(row), "07:00")
  }
}

test "whatever two people change, the stopped form shows the other's change, and keeps it" (
  mine: Steps,
  theirs: Steps,
) {
  set_time_limit(2m)
  play(() => {
    cast = Cast()
    cast.set_visits(cast.mia, three_visits(cast))
    tab = open_form(cast)
    take_steps(tab, mine, "10")
    their_hours = after_steps(cast, three_visits(cast), theirs, "20")
    cast.set_visits(cast.mia, their_hours)
    wait(5s)
    tab.click("Save hours")
    expect saved_hours(cast) == their_hours

    starts_again = mine.any(step => theirs.has(step))
      or (mine + theirs).any(step => step is :removal(_) | :addition)
    right = if starts_again { their_hours } else { after_steps(cast, their_hours, mine, "10") }
    expect visits_shown(tab) == right
    expect tab.has_text(css("dialog"), "You had typed") == starts_again
    wait(1s)
    tab.click("Save hours")
    expect saved_hours(cast) == right and not tab.is_visible("Save hours")
  })
}

// ## Removing a visit

test "a double tap on Remove visit removes one, and two taps a second apart remove two" {
  set_time_limit(2m)
  pause = each(200ms, 1s)
  play(() => {
    cast = after_story()
    (first, last) = (visit(cast.acorns, "08:00", "09:00"), visit(cast.acorns, "10:00", "15:00"))
    cast.set_visits(cast.mia, [first, visit(cast.oaks, "09:00", "10:00"), last])
    tab = on_touch_screen("rosa", (390, 664), "/rooms/{cast.acorns}")
    open_hours(tab, "Mia")
    wait(1s)
    spot = tab.bounding_box(in_visit(1, "button"))
    tap_spot(tab, spot)
    wait(pause)
    tap_spot(tab, spot)
    wait(1s)
    tab.tap("Save hours")
    if pause == 200ms {
      expect saved_hours(cast) == [first, last] and ann_reads(cast) == ["Lunch", "Slept"]
    } else {
      expect saved_hours(cast) == [first]
    }
  })
}

// Whatever the first tap brings under the finger, such as Save or the page behind, gets no press.
test "a double tap removes just its own visit, on any screen and in any row" {
  set_time_limit(4m)
  size = each((390, 664), (360, 640), (844, 390), (1180, 820))
  play(() => {
    cast = Cast()
    tab = on_touch_screen("rosa", size, "/rooms/{cast.acorns}")
    for count in 1..=4 {
      visits = List.filled_by(count, i => visit(cast.acorns, "1{i}:00", "1{i}:30"))
      cast.set_visits(cast.mia, visits)
      for row in 0..count {
        wait(1s)
        open_hours(tab, "Mia")
        wait(1s)
        tab.hover(in_visit(row, "button"))
        spot = tab.bounding_box(in_visit(row, "button"))
        tap_spot(tab, spot)
        wait(if row % 2 == 0 { 450ms } else { 100ms })
        tap_spot(tab, spot)
        wait(1s)
        expect tab.is_visible("Save hours")
        expect visits_shown(tab) == visits.filter(it => it != visits[row])
        tab.click("Cancel")
      }
    }
  })
}

// ## Hours that would leave out medicine or an injury

// Tries to end Mia's day at `left` with Everyone left and then with her hours, and gives the
// refusals.
fn refusals(tab: BrowserTab, left: Str) -> List<Text> {
  tab.click("Everyone left")
  tab.type("Time, if not now", left)
  tab.click("Save")
  for_the_room = tab.texts(css(".form-error"))
  tab.click("Cancel")
  wait(1s)
  open_hours(tab, "Mia")
  tab.type("Left", left)
  tab.click("Save hours")
  for_the_room + tab.texts(css(".form-error"))
}

test "a refusal writes the time of a dose as the rest of the page does" {
  play(() => {
    cast = after_story()
    give(cast, cast.mia, "17:45", :medicine, "Drops")
    tab = cast.rosa.open_tab("/rooms/{cast.acorns}")
    expect refusals(tab, "17:30")
      == List.filled(2, "Those hours would leave out Mia's medicine at 5:45 PM.")
    wait(5s)
    expect hours_shown(tab) == ["Since 8:00 AM", "Since 8:00 AM"]
  })
}

test "in any language, each time in a refusal reads as it does in the child's care" {
  set_time_limit(2m)
  language = each("en-US", "en-GB", "fi", "ko")
  play(() => {
    cast = after_story()
    for time in ["09:05", "12:00", "12:00"] { give(cast, cast.mia, time, :injury, "Scratch") }
    give(cast, cast.mia, "17:45", :medicine, "Drops")
    tab = open_blank_tab()
    tab.set_language(language)
    tab.visit("/reports/{cast.mia}")
    sign_in_by_form(tab, "rosa", "a-password")
    which = tab.texts(css(".care-log .when")).reversed().map(heading => {
      heading.replace("Injury", "injury at").replace("Medicine", "medicine at")
    })

    tab.visit("/rooms/{cast.acorns}")
    expect which.size == 4
    expect refusals(tab, "09:00")
      == List.filled(2, Text("Those hours would leave out Mia's {which.join(" and ")}."))
  })
}
