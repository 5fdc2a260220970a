// One child's report, for their parents and for staff.
import time { Date }
import server/backend { Now, User }
import ./access
import ./account
import ./records
import ./report { Line, Message, Report }
import ./roles
import ./state { State }
import ./ticks { ReadStatus }
import ./totals { Totals }

pub data ReportPage {
  child_name: Text,
  date: Date,
  today: Date,
  report: Report,
  totals: Totals,
  authors: List<Text>,
  status: ReadStatus?,        // This is none for anyone but a parent of the child.
  new_lines: List<Int>,       // The positions of the lines that the user's tick didn't have.
  message_to_edit: Message?,  // This is none for anyone but staff.
}

// With no date, this gives the daycare's today.
export query get(user: User, db: State, now: Now, child_id: Text, date: Date?) -> ReportPage {
  // Staff and the child's own parents get an answer, and nobody else does.
  claim succeeds
    == (records.is_parent(db, user.id, child_id)
      or (roles.is_staff(user.role) and db.children.row(child_id) is not none))

  // It's for the child and the date that were asked for, and follows what's saved now.
  claim if succeeds { result.date == (date else db.clock_at(now).date) }
  claim if succeeds {
    records.is_true_report(result.report, db, child_id, result.date)
  }

  // `State.rules` keeps this condition true of every day.
  claim if succeeds {
    saved = records.saved_day(db, child_id, result.date)
    if saved.covers_serious_care() { report.has_all_serious_care(result.report.lines, saved) }
  }

  claim if succeeds { totals.agree(result.totals, result.report.lines) }

  claim if succeeds {
    result.status
      == if records.is_parent(db, user.id, child_id) {
        some(ticks.status_of(result.report, db, child_id, result.date, user.id))
      } else {
        none
      }
  }

  // The copy that a tick keeps may have lines that have since been corrected away. None is sent.
  claim if succeeds {
    every position in result.new_lines { 0 <= position < result.report.lines.size }
  }

  claim if succeeds {
    saved = records.saved_day(db, child_id, result.date).message
    result.message_to_edit == if roles.is_staff(user.role) { some(saved) } else { none }
  }

  file = access.child_file(db, user, child_id)
  today = db.clock_at(now).date
  day = date else today
  current = file.report(db, day)
  ticked = file.report_as_ticked(db, day, user.id) else current
  ReportPage {
    child_name: file.child.name,
    date: day,
    today,
    report: current,
    totals: Totals(current.lines),
    authors: authors(db, current),
    status: if file.has_parent(user.id) { ticks.status(db, file, day, user.id) } else { none },
    new_lines: new_positions(current.lines, ticked.lines),
    message_to_edit: file.message_to_edit(db, user, day),
  }
}

// A ticked line accounts for just one like it, so a second dose that matches the first is still
// new.
fn new_positions(lines: [Line], ticked: [Line]) -> List<Int> {
  claim every position in result { 0 <= position < lines.size }

  var positions = List<Int>(), unmatched = ticked.reversed()
  for i, line in lines {
    match unmatched.find_last_where(it => it == line) {
      some(found) => _ = unmatched.remove(found)
      none => positions.push(i)
    }
  }

  positions
}

fn authors(db: State, current: Report) -> List<Text> {
  var ids = List<Text>()
  for line in current.lines {
    if not ids.has(line.author_id()) { ids.push(line.author_id()) }
  }

  ids.map(id => account.name_of(db, id))
}
