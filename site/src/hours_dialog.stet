// Where a caregiver corrects one child's hours on one day.
import editing { Draft }
import icons { Icon }
import locale
import widgets/dialog
import ../../share/hours { Visit }
import ../../src/attendance { Attendance }
import ../../src/rooms { Room }
import ./form_parts { Field, RoomOptions }

// A visit that's added starts out in the room `room_id`.
pub view HoursDialog(child: Attendance, room_id: Str, all_rooms: [Room], on.close) {
  live saved: List<Visit> = child.hours
  var draft =
    Draft.of(@saved).preset((edit new) => if @saved.is_empty() { new.add().room_id.set(room_id) })

  <dialog.Dialog aria-label="{child.name}'s hours" on.close={on.close()}>
    <form
      edits={edit @draft}
      key={"{child.child_id} {child.date}"}
      on.submit={
        await Server.attendance.correct(child.child_id, child.date, form)
        on.close()
      }
    >
      <hgroup>
        <h2>"{child.name}'s hours"</h2>
        <p>"{locale.date(child.date, :full)}. Their report will follow these times."</p>
      </hgroup>
      for i, _ in @draft key i {
        <VisitFields visit={edit @draft[i]} all_rooms={all_rooms} on.remove={_ = @draft.remove(i)}/>
      }
      if @draft.is_empty() { <p class="empty">"{child.name} wasn't here on this day."</p> }
      <div>
        <button type="button" class="ghost" on.click={@draft.add().room_id.set(room_id)}>
          <Icon name={icons.plus}/>
          "Add a visit"
        </button>
      </div>
      <footer>
        <button class="primary">"Save hours"</button>
        <button type="button" on.click={on.close()}>"Cancel"</button>
      </footer>
    </form>
  </dialog.Dialog>
}

view VisitFields(edit visit: Draft<Visit>, all_rooms: [Room], on.remove) {
  <div class="visit">
    <Field label="Arrived" type="time" value={edit @visit.arrived} required/>
    <Field label="Left" type="time" value={edit @visit.left}/>
    <select aria-label="Room" value={edit @visit.room_id}>
      <RoomOptions all_rooms={all_rooms}/>
    </select>
    <button type="button" class="ghost" on.click={on.remove()}>
      <Icon name={icons.trash_2}/>"Remove visit"
    </button>
  </div>
}
