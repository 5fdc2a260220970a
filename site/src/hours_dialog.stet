// Where a caregiver corrects one child's hours on one day.
import calls { Edit }
import editing { Draft }
import locale
import notices
import widgets/dialog
import ../../share/hours { Visit }
import ../../src/attendance { Attendance }
import ../../src/rooms { Room }
import ./hours_correction { Correction }
import ./refusals
import ./visit_rows { VisitRows }
import ./wording

// `child` is as the form was opened with. Draw this outside their row, which someone else's change
// can take away. A visit that's added starts out in the room `room_id`.
pub view HoursDialog(child: Attendance, room_id: Str, all_rooms: [Room], on.close) {
  // `start` only fills the draft. A save is checked against the draft's own `was`.
  live start = starting_hours(child)
  var draft = Draft<Correction>.blank()
    .preset((edit new) => visit_rows.start_from(edit new, @start.visits, room_id))
  var dropped: List<Visit>? = none

  fn save(typed: Correction) {
    change = Edit.of(typed.was, typed.visits())
    _ = await Server.attendance.correct(child.child_id, child.date, change) catch e {
      if e.code != "changed_elsewhere" { fail refusals.with_readers_times(e) }
      (caught_up, outcome) =
        typed.catch_up(await Server.attendance.hours_of(child.child_id, child.date))
      @draft.set(caught_up)
      if outcome is :started_again { @dropped = typed.visits() }
      fail calls.invalid(
        "Nothing was saved, because someone else has changed {child.name}'s hours. {outcome.words}"
      )
    }

    on.close()
  }

  <dialog.Dialog aria-label="{child.name}'s hours" on.close={on.close()}>
    <form
      edits={edit @draft}
      key={"{child.child_id} {child.date}"}
      on.keydown={@start.stop_following()}
      on.pointerdown={@start.stop_following()}
      on.submit={await save(form)}
    >
      <hgroup>
        <h2>"{child.name}'s hours"</h2>
        <p>"{locale.date(child.date, :full)}. Their report will follow these times."</p>
      </hgroup>
      <VisitRows draft={edit @draft} name={child.name} room_id={room_id} all_rooms={all_rooms}/>
      <DroppedTyping dropped={@dropped} all_rooms={all_rooms}/>
      <footer>
        <button class="primary">"Save hours"</button>
        <button type="button" on.click={on.close()}>"Cancel"</button>
      </footer>
    </form>
  </dialog.Dialog>
}

// The form follows the saved hours until it's touched, and not just until its first edit. A field
// with half a time in it isn't an edit yet, and wouldn't show someone else's change.
helper starting_hours(child: Attendance) {
  pub var visits: List<Visit> = child.hours
  var is_following = true
  live answer = Server.attendance.hours_of(child.child_id, child.date)

  task follow {
    run while @is_following and @answer is some(latest)

    @visits = latest
  }

  pub fn stop_following() { @is_following = false }
}

// Says what had been typed, once the form has had to start again.
view DroppedTyping(dropped: List<Visit>?, all_rooms: [Room]) {
  // Stet quotes it too, in a notice that covers Save on a phone. Notices from before the form
  // opened are about something else.
  var earlier_notices = notices.all.map(notice => notice.id)

  task dismiss_stets_quote {
    run while dropped is not none
    restart on notices.all

    for notice in notices.all {
      if notice.kind is :text_removed and not @earlier_notices.has(notice.id) {
        notice.choose(:dismiss)
      }
    }
  }

  if dropped is some(visits) {
    <p class="alert warning" role="status">
      if visits.is_empty() {
        "You had removed every visit."
      } else {
        "You had typed: {wording.typed_hours_text(visits, all_rooms)}."
      }
    </p>
  }
}
