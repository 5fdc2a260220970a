// Pieces that several forms share.
import ../../src/rooms { Room }

// An input and its label. If what's typed is refused, Stet puts the reason after the label, inside
// the div.
pub view Field(label: Str, ...input) {<div><label>{label} <input .../></label></div>}

pub view RoomOptions(all_rooms: [Room]) {
  for room in all_rooms { <option value={room.id}>{room.name}</option> }
}
