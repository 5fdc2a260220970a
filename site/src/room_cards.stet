// The staff's first screen, with a card for each room and whatever needs their attention.
import avatar { Avatar }
import icons { Icon }
import ../../share/hours
import ../../src/attendance { Attendance }
import ../../src/overview { Overview, RoomSummary }
import ../../src/rooms { Room }
import ./hours_dialog { HoursDialog }
import ./timeline { TimelineItem }
import ./wording

pub view RoomCards(is_director: Bool, all_rooms: [Room]) {
  live answer = Server.overview.get()
  var correcting: Attendance? = none

  summary = @answer else return

  <title>"Rooms"</title>
  <main class="flow">
    <hgroup>
      <h1>"Rooms"</h1>
      <p>{wording.day_title(summary.today, summary.today)}</p>
    </hgroup>
    if is_director and not (summary.has_zone and summary.has_children) {
      <FirstSteps summary={summary}/>
    } else if summary.rooms.is_empty() {
      <p class="empty">"The director hasn't added any rooms yet."</p>
    }
    <div class="cards">
      for room in summary.rooms { <RoomCard room={room}/> }
    </div>
    if not summary.unfinished.is_empty() {
      <section>
        <hgroup>
          <h2>"Never signed out"</h2>
          <p>"Until you say when they left, their report runs to the end of that day."</p>
        </hgroup>
        <ul class="list unfinished">
          for child in summary.unfinished key "{child.child_id} {child.date}" {
            <Reminder child={child} all_rooms={all_rooms} on.correct={@correcting = child}/>
          }
        </ul>
      </section>
    }
  </main>
  if @correcting is some(child) and hours.open_visit(child.hours) is some(visit) {
    <HoursDialog
      child={child}
      room_id={visit.room_id}
      all_rooms={all_rooms}
      on.close={@correcting = none}
    />
  }
}

view RoomCard(room: RoomSummary) {
  <article class="card stack room">
    <header class="row">
      <h2><a href="/rooms/{room.id}">{room.name}</a></h2>
      <span class="badge end" class.success={not room.here.is_empty()}>
        "{room.here.size} here now"
      </span>
    </header>
    if not room.here.is_empty() {
      <ul class="row faces">
        for i, name in room.here key i {
          <li><Avatar name={name}/><small>{wording.first_name(name)}</small></li>
        }
      </ul>
    }
    if room.latest is some(entry) {
      <ol class="timeline latest">
        <TimelineItem look={timeline.entry_look(entry.kind)} start={entry.time} until={entry.until}>
          view corner() { <small class="muted">"Latest of {room.entry_count}"</small> }
          <p class="written">{entry.text}</p>
        </TimelineItem>
      </ol>
    } else {
      <p class="muted">"Nothing has been written today."</p>
    }
  </article>
}

view Reminder(child: Attendance, all_rooms: [Room], on.correct) {
  visit = hours.open_visit(child.hours) else return

  <li>
    <Avatar name={child.name}/>
    <div>
      <strong>{child.name}</strong>
      <small>
        "{wording.short_day(child.date)}, in {wording.room_name(all_rooms, visit.room_id)}"
      </small>
    </div>
    <button on.click={on.correct()}>"Correct hours"</button>
  </li>
}

view FirstSteps(summary: Overview) {
  <div class="card stack">
    <h2>"Welcome! Three steps, and you're open"</h2>
    <Step is_done={summary.has_zone} href="/settings">
      "Name the daycare and choose its time zone"
    </Step>
    <Step is_done={not summary.rooms.is_empty()} href="/settings">"Add your rooms"</Step>
    <Step is_done={summary.has_children} href="/children">
      "Enroll the children and invite their parents"
    </Step>
    <p class="muted">"Invite your caregivers under People whenever you're ready."</p>
  </div>
}

view Step(is_done: Bool, children: view(), ...a) {
  <p class="step" class.success={is_done}>
    if is_done {
      <Icon name={icons.circle_check}/> <span class="sr-only">"Done: "</span>
    } else {
      <Icon name={icons.circle}/>
    }
    <a ...>children()</a>
  </p>
}
