// Pieces that several forms share.
import editing { Draft }
import ../../share/hours { ClockTime }
import ../../src/rooms { Room }

// An input and its label. If what's typed is refused, Stet puts the reason after the label, inside
// the div.
pub view Field(label: Str, ...input) {<div><label>{label} <input .../></label></div>}

// A blank time means now, so on an earlier day it has to be typed.
pub view TimeOrNowField(edit time: Draft<ClockTime?>, is_today: Bool) {
  <Field
    label={if is_today { "Time, if not now" } else { "Time" }}
    type="time"
    value={edit @time}
    required={not is_today}
  />
}

pub view RoomOptions(all_rooms: [Room]) {
  for room in all_rooms { <option value={room.id}>{room.name}</option> }
}
