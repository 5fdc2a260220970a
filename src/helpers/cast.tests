// The small daycare that most scenes start from, and the days that they start on.
import calls { Edit }
import time
import server/scenarios { TestClient, wait }
import ../../share/hours { at, visit, Visit }
import ../attendance
import ../children
import ../daycare { Settings }
import ../entries { NewEntry }
import ../exceptions { Wording }
import ../parents
import ../report { Kind, NoteText }
import ../room_day { LoggedEntry }
import ../rooms
import ./accounts { invited, signed_in }

// A scene starts just after 09:00 UTC on this Monday, which is 16:00 at the daycare.
pub const today = time.Date { year: 2027, month: 3, day: 1 }
pub const yesterday = time.Date { year: 2027, month: 2, day: 28 }

// Rosa is a caregiver. Ann is Mia's parent, and Bo is Leo's. Both children go to Acorns, and Oaks
// is empty. The rooms and the children are given by their ids.
pub data Cast {
  director: TestClient,
  rosa: TestClient,
  ann: TestClient,
  bo: TestClient,
  rosa_id: Text,
  ann_id: Text,
  bo_id: Text,
  acorns: Text,
  oaks: Text,
  mia: Text,
  leo: Text,
}

pub fn Cast.new(zone: Str = "Asia/Bangkok") -> Cast {
  director = signed_in("admin")
  settings = Settings { name: "Little Oaks", zone }
  _ = director.send(Server.daycare.update(Edit.of(director.send(Server.daycare.get()), settings)))
  acorns = director.send(Server.rooms.add("Acorns"))
  oaks = director.send(Server.rooms.add("Oaks"))
  mia = director.send(Server.children.enroll("Mia", acorns))
  leo = director.send(Server.children.enroll("Leo", acorns))
  ((rosa, rosa_id), (ann, ann_id), (bo, bo_id)) =
    (invited("Rosa", :caregiver), invited("Ann"), invited("Bo"))
  director.send(Server.parents.link(mia, ann_id))
  director.send(Server.parents.link(leo, bo_id))
  Cast { director, rosa, ann, bo, rosa_id, ann_id, bo_id, acorns, oaks, mia, leo }
}

// Has Rosa write an entry for Acorns, and returns its id.
pub fn Cast.record(self, kind: Kind, start: Str, text: NoteText, date: time.Date = today) -> Text {
  @rosa.send(Server.entries.add(@acorns, date, NewEntry {
    kind,
    time: at(start),
    until: none,
    text,
  }))
}

pub fn Cast.log(self) -> List<LoggedEntry> { @rosa.send(Server.room_day.get(@acorns, today)).log }

// Has Rosa replace a child's hours with one visit to Acorns. `left` is "" if they're still there.
pub fn Cast.set_hours(self, child_id: Str, arrived: Str, left: Str, date: time.Date = today) {
  @set_visits(child_id, [visit(@acorns, arrived, left)], date)
}

pub fn Cast.set_visits(self, child_id: Str, visits: List<Visit>, date: time.Date = today) {
  roster = @rosa.send(Server.room_day.get(@acorns, date)).roster
  was: List<Visit> = roster.first_where(child => child.child_id == child_id)?.hours else []
  _ = @rosa.send(Server.attendance.correct(child_id, date, Edit.of(was, visits)))
}

pub fn Cast.add_exception(self, entry_id: Str, child_id: Str, text: NoteText) {
  @rosa.send(Server.exceptions.add(today, entry_id, child_id, Wording { text, until: none }))
}

// ## Days to start from

// It's 16:00. Mia came for the morning and skipped lunch. Leo came late, stayed on, and didn't
// paint.
pub fn ordinary_day() -> Cast {
  cast = Cast()
  cast.set_hours(cast.mia, "08:00", "12:15")
  cast.set_hours(cast.leo, "09:30", "")
  _ = cast.record(:meal, "08:30", "Porridge")
  cast.add_exception(cast.record(:meal, "11:30", "Pasta"), cast.mia, "Skipped lunch")
  cast.add_exception(cast.record(:activity, "10:00", "Painting"), cast.leo, "Built a tower")
  _ = cast.record(:nap, "12:30", "Slept")
  _ = cast.record(:meal, "11:00", "Soup", date: yesterday)
  cast
}

// It's 18:00. Both children came from 8:00 to 17:00, and Acorns had lunch and a two-hour nap.
pub fn evening() -> Cast {
  cast = Cast()
  wait(2h)
  for child_id in [copy cast.mia, copy cast.leo] { cast.set_hours(child_id, "08:00", "17:00") }
  _ = cast.record(:meal, "11:30", "Lunch")
  nap = NewEntry { kind: :nap, time: at("12:30"), until: at("14:30"), text: "Slept" }
  _ = cast.rosa.send(Server.entries.add(cast.acorns, today, nap))
  cast
}

// The same, but both children are still signed in, and Acorns has had a story at 17:00.
pub fn after_story() -> Cast {
  cast = evening()
  for child_id in [copy cast.mia, copy cast.leo] { cast.set_hours(child_id, "08:00", "") }
  _ = cast.record(:activity, "17:00", "Story")
  cast
}
