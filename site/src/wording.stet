// How names, roles, times, days and rooms are put into words.
import locale
import time { Date }
import ../../share/hours { Visit }
import ../../src/roles { Role }
import ../../src/rooms { Room }

pub fn first_name(name: Str) -> Text { name.trim().cut(' ').0 }

pub table role_label(role: Role) -> Str {
  :parent    => "Parent"
  :caregiver => "Caregiver"
  :director  => "Director"
}

pub fn day_title(date: Date, today: Date) -> Text {
  in_full = locale.date(date, :full)
  match time.days_between(date, today) {
    0 => "Today, {in_full}"
    1 => "Yesterday, {in_full}"
    else => in_full
  }
}

pub fn short_day(date: Date) -> Text {
  "{locale.date(date, :weekday)}, {locale.date(date, :month_and_day)}"
}

pub fn visit_times(visit: Visit, is_today: Bool) -> Text {
  arrived = locale.time(visit.arrived)
  match visit.left {
    some(left) => "{arrived} – {locale.time(left)}"
    none if is_today => "Since {arrived}"
    none => "From {arrived}, not signed out"
  }
}

// A visit's room is named unless it's `usual_room_id`.
pub fn hours_text(visits: [Visit], is_today: Bool, usual_room_id: Str?, all_rooms: [Room]) -> Text {
  texts = visits.map(visit => {
    times = visit_times(visit, is_today)
    if visit.room_id == usual_room_id {
      times
    } else {
      "{times} in {room_name(all_rooms, visit.room_id)}"
    }
  })

  texts.join(" · ")
}

// Quotes hours that were never saved. A visit with no end isn't a missed sign-out, so on any day it
// reads as today's would. Every room is named, since the room may be what was changed.
pub fn typed_hours_text(visits: [Visit], all_rooms: [Room]) -> Text {
  hours_text(visits, is_today: true, usual_room_id: none, all_rooms)
}

// A room that has just been added may not have reached the page yet.
pub fn room_name(all_rooms: [Room], id: Str) -> Text {
  all_rooms.first_where(room => room.id == id)?.name else "another room"
}
