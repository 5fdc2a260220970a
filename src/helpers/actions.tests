// What people do and read by calling the server directly, with no page.
import calls { Edit, Seen }
import time { Date }
import server/scenarios { TestClient }
import ../../share/care { CareDetail, CareWords }
import ../../share/hours { at }
import ../attendance { Departure, Leaver }
import ../child_care { CareRecord, LoggedCare, NewCare, TypedCare }
import ../child_report { ReportPage }
import ../children { Details }
import ../report { texts_of }
import ../room_day
import ../ticks { ReadStatus }
import ./cast { Cast, today }

// ## Children and their hours

// Has the director enroll a child in Acorns, and returns their id.
pub fn enroll(cast: Cast, name: Str) -> Text {
  cast.director.send(Server.children.enroll(name, cast.acorns))
}

pub fn unenroll(cast: Cast, child_id: Str) {
  was = cast.director.send(Server.children.get(child_id)).details
  _ = cast.director.send(Server.children.update(child_id, Edit.of(was, Details {
    ..was,
    is_enrolled: false,
  })))
}

// Acorns' children as they are now, in order of name.
pub fn everyone(cast: Cast, date: Date = today) -> List<Leaver> {
  roster = cast.rosa.send(Server.room_day.get(cast.acorns, date)).roster
  roster.map(child => Leaver { child_id: child.child_id, hours: child.hours })
}

pub fn leaving(
  cast: Cast,
  checked: List<Leaver>,
  departure: Departure = Departure {},
  date: Date = today,
) -> calls.ExportCall<()> {
  Server.attendance.everyone_left(cast.acorns, date, checked, departure)
}

// ## Care

// This comes from a screen that shows no doses.
pub fn adding(
  child_id: Str,
  time: Str,
  detail: CareDetail,
  words: CareWords = "",
) -> calls.ExportCall<Text> {
  Server.child_care.add(child_id, today, Seen.of(List<CareRecord>()), NewCare {
    detail,
    time: at(time),
    words,
  })
}

pub fn give(cast: Cast, child_id: Str, time: Str, detail: CareDetail, words: CareWords = "") {
  _ = cast.rosa.send(adding(child_id, time, detail, words))
}

pub fn care_log(cast: Cast, child_id: Str) -> List<LoggedCare> {
  cast.rosa.send(Server.child_care.list(child_id, today))
}

pub fn correct(staff: TestClient, record: CareRecord, retype: fn(edit TypedCare)) {
  var typed = record.typed
  retype(edit typed)
  _ = staff.send(
    Server.child_care.update(record.child_id, today, record.id, Edit.of(record.typed, typed))
  )
}

// ## Reports

pub fn page_for(reader: TestClient, child_id: Str, date: Date = today) -> ReportPage {
  reader.send(Server.child_report.get(child_id, date))
}

// The words of each line in today's report.
pub fn reads(reader: TestClient, child_id: Str) -> List<Text> {
  texts_of(page_for(reader, child_id).report.lines)
}

pub fn ann_reads(cast: Cast) -> List<Text> { reads(cast.ann, cast.mia) }

pub fn status_for(reader: TestClient, child_id: Str) -> ReadStatus? {
  page_for(reader, child_id).status
}

pub fn tick(parent: TestClient, child_id: Str, date: Date = today) {
  shown = page_for(parent, child_id, date).report
  parent.send(Server.ticks.mark_read(child_id, date, Seen.of(shown)))
}
