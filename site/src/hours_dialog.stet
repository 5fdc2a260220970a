// Where a caregiver corrects one child's hours on one day.
import calls { Edit }
import editing { Draft }
import icons { Icon }
import locale
import notices
import widgets/dialog
import ../../share/hours { Visit }
import ../../src/attendance { Attendance }
import ../../src/rooms { Room }
import ./form_parts { Field, RoomOptions }
import ./hours_correction { Correction }
import ./wording

// `child` is as the form was opened with. Draw this outside their row, which someone else's change
// can take away. A visit that's added starts out in the room `room_id`.
pub view HoursDialog(child: Attendance, room_id: Str, all_rooms: [Room], on.close) {
  live saved = Server.attendance.hours_of(child.child_id, child.date)

  // The form follows the saved hours only until it's touched. A field with half a time in it
  // wouldn't show someone else's change, though the draft has no edit yet.
  var held: List<Visit>? = none
  live start: List<Visit> = @held else @saved else child.hours
  var draft = Draft<Correction>.blank().preset((edit new) => {
    new.set(Correction.of(@start))
    if @start.is_empty() { add_visit(edit new, -1, room_id) }
  })

  var last_id = -1
  var dropped: List<Visit>? = none

  fn save(typed: Correction) {
    change = Edit.of(typed.was, typed.visits())
    _ = await Server.attendance.correct(child.child_id, child.date, change) catch e {
      if e.code != "changed_elsewhere" { fail wording.with_readers_times(e) }
      outcome = catch_up(typed, await Server.attendance.hours_of(child.child_id, child.date))
      fail calls.invalid(
        "Nothing was saved, because someone else has changed {child.name}'s hours. {outcome}"
      )
    }

    on.close()
  }

  // Puts the latest hours in the form, and says what became of the person's own change.
  fn catch_up(typed: Correction, latest: List<Visit>) -> Text {
    both = typed.moved_onto(latest)
    @draft.set(both else Correction.of(latest))
    if typed.visits() == typed.was { return "The form now has them." }
    if both is not none {
      return "The form now has them, along with your change. Save again to keep both."
    }

    @dropped = typed.visits()
    "The form has started again from them."
  }

  // Stet quotes what was dropped too, in a notice that covers Save on a phone.
  var earlier_notices = notices.all.map(notice => notice.id)
  task dismiss_quote {
    run while @dropped is not none
    restart on notices.all

    for notice in notices.all {
      if notice.kind is :text_removed and not @earlier_notices.has(notice.id) {
        notice.choose(:dismiss)
      }
    }
  }

  <dialog.Dialog aria-label="{child.name}'s hours" on.close={on.close()}>
    <form
      edits={edit @draft}
      key={"{child.child_id} {child.date}"}
      on.keydown={@held = @start}
      on.pointerdown={@held = @start}
      on.submit={await save(form)}
    >
      <hgroup>
        <h2>"{child.name}'s hours"</h2>
        <p>"{locale.date(child.date, :full)}. Their report will follow these times."</p>
      </hgroup>
      for i, row in @draft.rows {
        <VisitFields
          visit={edit @draft.rows[i].visit}
          all_rooms={all_rooms}
          on.remove={_ = @draft.rows.remove(i)}
        />
      }
      if @draft.rows.is_empty() { <p class="empty">"{child.name} wasn't here on this day."</p> }
      <div>
        <button
          type="button"
          class="ghost"
          on.click={
            @last_id -= 1
            add_visit(edit @draft, @last_id, room_id)
          }
        >
          <Icon name={icons.plus}/>
          "Add a visit"
        </button>
      </div>
      if @dropped is some(visits) {
        <p class="alert warning" role="status">
          if visits.is_empty() {
            "You had removed every visit."
          } else {
            "You had typed: {wording.hours_text(visits, true, "", all_rooms)}."
          }
        </p>
      }
      <footer>
        <button class="primary">"Save hours"</button>
        <button type="button" on.click={on.close()}>"Cancel"</button>
      </footer>
    </form>
  </dialog.Dialog>
}

fn add_visit(edit draft: Draft<Correction>, id: Int, room_id: Str) {
  edit row = draft.rows.add()
  row.id.set(id)
  row.visit.room_id.set(room_id)
}

view VisitFields(edit visit: Draft<Visit>, all_rooms: [Room], on.remove) {
  <div class="visit">
    <Field label="Arrived" type="time" value={edit @visit.arrived} required/>
    <Field label="Left" type="time" value={edit @visit.left}/>
    <select aria-label="Room" value={edit @visit.room_id}>
      <RoomOptions all_rooms={all_rooms}/>
    </select>
    <button type="button" class="ghost" on.click={on.remove()}>
      <Icon name={icons.trash_2}/>"Remove visit"
    </button>
  </div>
}
