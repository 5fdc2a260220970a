// A room's children, with buttons to sign each one in or out, and to record their care.
import avatar { Avatar }
import calls
import icons { Icon }
import locale
import widgets/menus
import ../../share/hours
import ../../src/attendance { Attendance }
import ../../src/room_day { LatestCare, RoomDay }
import ../../src/rooms { Room }
import ./care_forms { CareDay }
import ./care_log { CareDialog }
import ./day_bar { DayBar, HourLabels }
import ./everyone_left { EveryoneLeft }
import ./hours_dialog { HoursDialog }
import ./room_facts { is_today }
import ./timeline
import ./wording

pub view Roster(day: RoomDay, all_rooms: [Room]) {
  live here = day.roster.count(child => hours.is_signed_in_to(child.hours, day.room_id))
  live came = day.roster.count(child => hours.came_to(child.hours, day.room_id))
  var correcting: Attendance? = none

  <section class="stack">
    <header class="row">
      <h2>"Children"</h2>
      <span class="badge end headcount">
        if is_today(day) { "{@here} here now" } else { "{@came} came" }
      </span>
      <EveryoneLeft day={day} all_rooms={all_rooms}/>
    </header>
    if day.roster.is_empty() {
      <p class="empty">"No children are enrolled in this room yet."</p>
    }
    if @came > 0 { <HourLabels day={day}/> }
    <ul class="roster">
      for child in day.roster {
        <ChildRow child={child} day={day} all_rooms={all_rooms} on.correct={@correcting = child}/>
      }
    </ul>
    if @came > 0 and not day.log.is_empty() {
      <small class="muted">
        "Each dot is an entry in that child's report. A ring is an exception."
      </small>
    }
    if not day.others.is_empty() {
      <details>
        <summary>"Children from other rooms"</summary>
        <ul>
          for child in day.others {
            <ChildRow
              child={child}
              day={day}
              all_rooms={all_rooms}
              on.correct={@correcting = child}
            />
          }
        </ul>
      </details>
    }
  </section>
  if @correcting is some(child) {
    <HoursDialog
      child={child}
      room_id={day.room_id}
      all_rooms={all_rooms}
      on.close={@correcting = none}
    />
  }
}

view ChildRow(child: Attendance, day: RoomDay, all_rooms: [Room], on.correct) {
  var is_caring = false

  <li tabindex="-1" class.here={is_today(day) and hours.is_signed_in_to(child.hours, day.room_id)}>
    <span class="face"><Avatar name={child.name}/></span>
    <div class="who">
      <strong>{child.name}</strong>
      <small class="muted">
        if child.hours.is_empty() {
          "Not signed in"
        } else {
          {wording.hours_text(child.hours, is_today(day), day.room_id, all_rooms)}
        }
      </small>
    </div>
    if is_today(day) { <DoorButton child={child} room_id={day.room_id}/> }
    <ChildMenu child={child} day={day} on.correct={on.correct()}/>
    if hours.came_to(child.hours, day.room_id) { <DayBar child={child} day={day}/> }
    if not child.hours.is_empty() or day.care.has(child.child_id) {
      <div class="row care">
        <LatestTimes latest={day.care.get(child.child_id)?.latest else []}/>
        <button
          aria-label="Care for {child.name}"
          aria-haspopup="dialog"
          on.click={@is_caring = true}
        >
          <Icon name={icons.plus}/>"Care"
        </button>
      </div>
    }
    if @is_caring {
      <CareDialog
        day={CareDay {
          child_id: child.child_id,
          name: child.name,
          date: day.date,
          is_today: is_today(day),
        }}
        on.close={@is_caring = false}
      />
    }
  </li>
}

view LatestTimes(latest: [LatestCare]) {
  <div class="row latest-care">
    for last in latest key last.kind.name {
      look = timeline.care_look(last.kind)
      <span class="badge tinted kind-{look.name}">"{look.label} {locale.time(last.time)}"</span>
    }
  </div>
}

// A child who has gone home has no button here, so that a double tap can't sign them back in.
view DoorButton(child: Attendance, room_id: Str) {
  live decision = calls.deciding_on(child)

  match hours.open_visit(child.hours) {
    some(visit) if visit.room_id == room_id => {
      <button
        aria-label="Sign out {child.name}"
        on.click={await Server.attendance.sign_out(@decision.seen)}
      >
        "Sign out"
      </button>
    }
    some(_) => {
      <button
        aria-label="Move here: {child.name}"
        on.click={await Server.attendance.sign_in(@decision.seen, room_id)}
      >
        "Move here"
      </button>
    }
    none => if child.hours.is_empty() {
      <button
        class="arrive"
        aria-label="Sign in {child.name}"
        on.click={await Server.attendance.sign_in(@decision.seen, room_id)}
      >
        "Sign in"
      </button>
    }
  }
}

view ChildMenu(child: Attendance, day: RoomDay, on.correct) {
  live decision = calls.deciding_on(child)
  live has_gone_home = not child.hours.is_empty() and hours.open_visit(child.hours) is none

  <menus.Menu class="ghost icon" aria-label="More for {child.name}">
    view label() { <Icon name={icons.ellipsis_vertical}/> }
    if @has_gone_home and is_today(day) {
      <menus.MenuItem on.click={await Server.attendance.sign_in(@decision.seen, day.room_id)}>
        "Sign back in"
      </menus.MenuItem>
    }
    <menus.MenuItem on.click={on.correct()}>"Correct hours"</menus.MenuItem>
    <menus.MenuLink href="/reports/{child.child_id}?date={child.date}">
      "Report and message home"
    </menus.MenuLink>
  </menus.Menu>
}
