// What the parts of a room's screen ask about its day. A method of `RoomDay` would stay on the
// server.
import ../../src/room_day { RoomDay }

pub fn is_today(day: RoomDay) -> Bool { day.date == day.now.date }
