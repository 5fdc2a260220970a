// What the hours form holds, and how it catches up with someone else's change. Stet's forms match
// two people's rows by their keys, and a saved visit has none.
import ../../share/hours { Visit }

// `id` is the visit's position in the hours that the form started from. An added one's is negative.
pub data VisitRow { key id: Int, visit: Visit }

// `was` has the saved hours that the form has shown, which are all that it may replace.
pub data Correction { was: List<Visit>, rows: List<VisitRow> }

pub fn Correction.of(saved: [Visit]) -> Correction {
  claim result.was == saved and result.visits() == saved

  Correction {
    was: saved,
    rows: List.filled_by(saved.size, i => VisitRow { id: i, visit: saved[i] }),
  }
}

pub fn Correction.visits(self) -> List<Visit> { @rows.map(row => row.visit) }

// What became of the person's own change, when someone else's stopped the save.
pub table Outcome | words: Str {
  nothing_typed   | "The form now has them."
  combined        | "The form now has them, along with your change. Save again to keep both."
  started_again   | "The form has started again from them."
}

// Gives what the form should hold, now that the saved hours are `latest`.
pub fn Correction.catch_up(self, latest: [Visit]) -> (Correction, Outcome) {
  if @visits() == @was { return (Correction.of(latest), :nothing_typed) }
  both = @moved_onto(latest) else return (Correction.of(latest), :started_again)
  (both, :combined)
}

// Makes the same changes to `latest`. It's none if both people changed one field, or either added
// or removed a visit.
fn Correction.moved_onto(self, latest: [Visit]) -> Correction? {
  // Rule 14: neither person's change is lost, and nothing else changes.
  claim if result is some(moved) {
    moved.was == latest
      and moved.rows.size == latest.size == @was.size == @rows.size
      and every i in 0..latest.size {
        has_both_changes(@was[i], @rows[i].visit, latest[i], moved.rows[i].visit)
      }
  }

  if @rows.size != @was.size or latest.size != @was.size { return none }
  var rows = List<VisitRow>()
  for i, row in @rows {
    (was, mine, theirs) = (@was[i], row.visit, latest[i])
    if row.id != i or not is_same_visit(was, theirs) { return none }
    rows.push(VisitRow {
      id: i,
      visit: Visit {
        room_id: try merged(was.room_id, mine.room_id, theirs.room_id),
        arrived: try merged(was.arrived, mine.arrived, theirs.arrived),
        left: try merged(was.left, mine.left, theirs.left),
      },
    })
  }

  Correction { was: latest, rows }
}

// One that has none of its old minutes is taken for another visit, which has replaced it.
fn is_same_visit(was: Visit, now: Visit) -> Bool {
  start = max(was.arrived, now.arrived)
  was.covers(was.room_id, start) and now.covers(now.room_id, start)
}

fn merged<T: Equal + Copy + Owned>(was: T, mine: T, theirs: T) -> T? {
  if mine == was { some(theirs) } else if theirs == was { some(mine) } else { none }
}

spec fn has_both_changes(was: Visit, mine: Visit, theirs: Visit, kept: Visit) -> Bool {
  keeps_both(was.room_id, mine.room_id, theirs.room_id, kept.room_id)
    and keeps_both(was.arrived, mine.arrived, theirs.arrived, kept.arrived)
    and keeps_both(was.left, mine.left, theirs.left, kept.left)
}

spec fn keeps_both<T: Equal>(was: T, mine: T, theirs: T, kept: T) -> Bool {
  (mine == was or kept == mine)
    and (theirs == was or kept == theirs)
    and (kept == mine or kept == theirs)
}
