// One child's day, as their parents read it.
import icons { Icon }
import locale
import time { Date }
import ../../share/hours { ClockTime, Visit }
import ../../src/account
import ../../src/child_report { ReportPage }
import ../../src/report { Line }
import ../../src/rooms { Room }
import ../../src/totals { Totals }
import ./care_forms { CareDay }
import ./care_log { CareSection }
import ./day_picker { DayHeader }
import ./layout { Shell }
import ./message_home { MessageHome }
import ./read_tick { ReadTick }
import ./timeline { KindIcon, LineItem, Look, Milestone }
import ./wording

view ReportScreen(child_id: Text, edit date: Date? = none) at "/reports/{child_id}" in Shell {
  live page = await Server.child_report.get(child_id, @date)
  live all_rooms = await Server.rooms.list()
  live me = await Server.account.me()
  live name = wording.first_name(@page.child_name)

  <title>"{@name}'s day"</title>
  <main class="flow narrow">
    <DayHeader title="{@name}'s day" date={@page.date} today={@page.today} on.pick={@date = value}/>
    if @page.report.hours.is_empty() {
      <p class="empty">
        if @page.date >= @page.today {
          "{@name} hasn't been signed in yet."
        } else {
          "{@name} wasn't here on this day."
        }
      </p>
      <MessageHome child_id={child_id} page={@page}/>
    } else {
      if @page.status == :changed {
        <p class="alert warning">"This report has changed since you read it."</p>
      }
      <DayTotals totals={@page.totals}/>
      <MessageHome child_id={child_id} page={@page}/>
      <DayStory page={@page} all_rooms={@all_rooms}/>
      if @page.status is some(status) {
        <ReadTick
          key={"{@page.date}"}
          child_id={child_id}
          date={@page.date}
          report={@page.report}
          status={status}
        />
      }
    }
    if @me.role is not :parent {
      <CareSection
        key={"{@page.date}"}
        day={CareDay {
          child_id,
          name: @page.child_name,
          date: @page.date,
          is_today: @page.date == @page.today,
        }}
        has_hours={not @page.report.hours.is_empty()}
      />
    }
  </main>
}

view DayTotals(totals: Totals) {
  if totals.diapers > 0 or totals.bottles > 0 or totals.minutes_slept > 0 {
    <ul class="row totals" aria-label="Totals">
      if totals.diapers > 0 {
        <Total look={:diaper}>{totals.diapers.with_noun("diaper", "diapers")}</Total>
      }
      if totals.bottles > 0 {
        <Total look={:bottle}>
          "{totals.bottles.with_noun("bottle", "bottles")}, {totals.ml.with_commas()} ml"
        </Total>
      }
      if totals.minutes_slept > 0 {
        <Total look={:nap}>"{locale.duration(1m * totals.minutes_slept)} of sleep"</Total>
      }
    </ul>
  }
}

view Total(look: Look, children: view()) {
  <li class="row tinted kind-{look.name}"><KindIcon look={look}/>children()</li>
}

view DayStory(page: ReportPage, all_rooms: [Room]) {
  <article class="card stack">
    <ol class="timeline">
      for i, visit in page.report.hours key i {
        <VisitStory
          page={page}
          visit={visit}
          next_arrival={page.report.hours.get(i + 1)?.arrived}
          room_name={wording.room_name(all_rooms, visit.room_id)}
        />
      }
    </ol>
    if not page.authors.is_empty() {
      <p class="signature">"From {locale.list(page.authors)}"</p>
    }
  </article>
}

// A line goes under the last visit that had begun by its time. So each is drawn just once, even if
// it's care in the minute of leaving or of a move.
fn is_under(line: Line, visit: Visit, next_arrival: ClockTime?) -> Bool {
  at = match line {
    :entry(entry) => entry.time
    :care(given) => given.time
  }

  visit.arrived <= at and not (next_arrival is some(next) and next <= at)
}

view VisitStory(page: ReportPage, visit: Visit, next_arrival: ClockTime?, room_name: Str) {
  live name = wording.first_name(page.child_name)

  <Milestone icon={icons.sun}>"Came to {room_name} at {locale.time(visit.arrived)}"</Milestone>
  for i, line in page.report.lines if is_under(line, visit, next_arrival) key i {
    <LineItem line={line}>
      view corner() {
        if page.new_lines.has(i) { <span class="badge warning">"New"</span> }
        if line is :entry(entry) and entry.is_exception {
          <span class="badge personal">"About {@name}"</span>
        }
      }
    </LineItem>
  }
  match visit.left {
    some(left) => <Milestone icon={icons.door_open}>
      "Left {room_name} at {locale.time(left)}"
    </Milestone>
    none if page.date == page.today => <Milestone icon={icons.ellipsis}>
      "Still here, so there may be more to come"
    </Milestone>
    none => <Milestone icon={icons.triangle_alert}>
      "No sign-out was recorded, so some of this may be from after {@name} left"
    </Milestone>
  }
}
