// What people do and read by calling the server directly, with no page.
import calls { Edit, Seen }
import time { Date }
import server/scenarios { TestClient }
import ../../share/care { CareDetail, CareWords }
import ../../share/hours { at }
import ../child_care { CareRecord, LoggedCare, NewCare, TypedCare }
import ../child_report
import ../ticks
import ./cast { Cast, today }

// ## Care

// This comes from a screen that shows no doses.
pub fn adding(
  child_id: Str,
  time: Str,
  detail: CareDetail,
  words: CareWords = "",
) -> calls.ExportCall<Text> {
  Server.child_care.add(child_id, today, Seen.of(List<CareRecord>()), NewCare {
    detail,
    time: at(time),
    words,
  })
}

pub fn give(cast: Cast, child_id: Str, time: Str, detail: CareDetail, words: CareWords = "") {
  _ = cast.rosa.send(adding(child_id, time, detail, words))
}

pub fn care_log(cast: Cast, child_id: Str) -> List<LoggedCare> {
  cast.rosa.send(Server.child_care.list(child_id, today))
}

pub fn correct(staff: TestClient, record: CareRecord, retype: fn(edit TypedCare)) {
  var typed = record.typed
  retype(edit typed)
  _ = staff.send(
    Server.child_care.update(record.child_id, today, record.id, Edit.of(record.typed, typed))
  )
}

// ## Reports

pub fn tick(parent: TestClient, child_id: Str, date: Date = today) {
  shown = parent.send(Server.child_report.get(child_id, date)).report
  parent.send(Server.ticks.mark_read(child_id, date, Seen.of(shown)))
}
