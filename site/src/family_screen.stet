// A parent's first screen, with a card for each of their children.
import avatar { Avatar }
import locale
import time { Date }
import ../../src/family { DaySummary, Family, OwnChild }
import ../../src/rooms { Room }
import ./layout { Shell }
import ./read_tick { ReadBadge }
import ./timeline { LineItem, SeriousMarks }
import ./wording

// A parent gets this at "/". This address is for staff who are parents too.
view FamilyScreen() at "/family" in Shell {
  live own = await Server.family.get()
  live all_rooms = await Server.rooms.list()

  <FamilyCards own={@own} all_rooms={@all_rooms}/>
}

pub view FamilyCards(own: Family, all_rooms: [Room]) {
  <title>"My family"</title>
  <main class="flow narrow">
    <hgroup>
      <h1>"How was their day?"</h1>
      <p>{locale.date(own.today, :full)}</p>
    </hgroup>
    if own.children.is_empty() {
      <p class="empty">
        "Your child will appear here once the director has added you as their parent."
      </p>
    }
    for child in own.children {
      <ChildCard child={child} today={own.today} all_rooms={all_rooms}/>
    }
  </main>
}

view ChildCard(child: OwnChild, today: Date, all_rooms: [Room]) {
  live current = child.days.first_where(day => day.date == today)
  live earlier = child.days.filter(day => day.date < today)

  <article class="card stack">
    <header class="row">
      <Avatar class="portrait" name={child.name}/>
      <hgroup>
        <h2><a href="/reports/{child.id}">{child.name}</a></h2>
        <p>
          if @current is some(day) {
            {wording.hours_text(day.hours, true, child.room_id, all_rooms)}
          } else {
            "Not signed in today"
          }
        </p>
      </hgroup>
      if @current is some(day) { <ReadBadge status={day.status}/> }
    </header>
    if @current is some(day) { <TodaySoFar child={child} day={day}/> }
    if not @earlier.is_empty() { <EarlierDays child_id={child.id} days={@earlier}/> }
  </article>
}

view TodaySoFar(child: OwnChild, day: DaySummary) {
  if not day.serious_kinds.is_empty() {
    <div class="row"><SeriousMarks kinds={day.serious_kinds}/></div>
  }
  if day.latest is some(line) {
    <ol class="timeline latest">
      <LineItem line={line}>
        view corner() { <small class="muted">"Latest of {day.line_count}"</small> }
      </LineItem>
    </ol>
  }
  <a class="button" class.primary={day.status is not :read} href="/reports/{child.id}">
    "Read {wording.first_name(child.name)}'s day"
  </a>
}

view EarlierDays(child_id: Str, days: [DaySummary]) {
  <ul class="list earlier" aria-label="Earlier days">
    for day in days {
      <li>
        <p class="row">
          <a href="/reports/{child_id}?date={day.date}">{wording.short_day(day.date)}</a>
          <SeriousMarks kinds={day.serious_kinds}/>
        </p>
        <ReadBadge status={day.status}/>
      </li>
    }
  </ul>
}
