// The visits in the hours form, with the buttons that add and remove them.
import editing { Draft }
import icons { Icon }
import ../../share/hours { Visit }
import ../../src/rooms { Room }
import ./form_parts { Field, RoomOptions }
import ./hours_correction { Correction }

// A saved visit's row has its position for an id, so blank rows count down from here. No id is used
// twice, or a double tap could remove two rows.
const first_blank_id = -1

// A child who has no hours gets a blank visit to fill in.
pub fn start_from(edit draft: Draft<Correction>, saved: [Visit], room_id: Str) {
  draft.set(Correction.of(saved))
  if saved.is_empty() { add_blank(edit draft, first_blank_id, room_id) }
}

fn add_blank(edit draft: Draft<Correction>, id: Int, room_id: Str) {
  edit row = draft.rows.add()
  row.id.set(id)
  row.visit.room_id.set(room_id)
}

// A visit that's added starts out in the room `room_id`.
pub view VisitRows(edit draft: Draft<Correction>, name: Str, room_id: Str, all_rooms: [Room]) {
  var last_id = first_blank_id

  fn add() {
    @last_id -= 1
    add_blank(edit @draft, @last_id, room_id)
  }

  for i, row in @draft.rows {
    <VisitFields
      visit={edit @draft.rows[i].visit}
      all_rooms={all_rooms}
      on.remove={_ = @draft.rows.remove(i)}
    />
  }
  if @draft.rows.is_empty() { <p class="empty">"{name} wasn't here on this day."</p> }
  <div>
    <button type="button" class="ghost" on.click={add()}>
      <Icon name={icons.plus}/>"Add a visit"
    </button>
  </div>
}

view VisitFields(edit visit: Draft<Visit>, all_rooms: [Room], on.remove) {
  <div class="visit">
    <Field label="Arrived" type="time" value={edit @visit.arrived} required/>
    <Field label="Left" type="time" value={edit @visit.left}/>
    <select aria-label="Room" value={edit @visit.room_id}>
      <RoomOptions all_rooms={all_rooms}/>
    </select>
    <button type="button" class="ghost" on.click={on.remove()}>
      <Icon name={icons.trash_2}/>"Remove visit"
    </button>
  </div>
}
