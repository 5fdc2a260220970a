// Takes the same steps on the real server and on a plain model of NOTES.md. After each step, they
// have to agree on whether it was accepted, and on every report and tick.
import calls { Edit, Seen }
import time { Date }
import server/scenarios { kill, start, wait }
import ../share/hours { ClockTime, Visit }
import ./attendance { Attendance }
import ./cast { Cast, today, yesterday }
import ./child_report
import ./entries { Details, NewEntry, RoomEntry }
import ./exceptions { Exception, Wording }
import ./main { play }
import ./messages
import ./report { Kind, Message, NoteText }
import ./room_day
import ./ticks { ReadStatus, tick }

with scenarios

// ## Steps
// There are few of each thing, so that steps often meet.

type Writer = rosa | director
type Child = mia | leo
type Room = acorns | oaks
type Hour = Int where 12 <= it <= 17  // It's just after 16:00, so 17:00 hasn't come.
type Position = Int where 0 <= it <= 3
data Stay { room: Room = :acorns, from: Hour, to: Hour? = none }
type Stays = List<Stay> where it.size <= 2

type Action =
  | sign_in(Room)
  | sign_out
  | correct_hours(Stays)
  | add_entry(Room, Kind, Hour, Hour?)
  | edit_entry(Kind, Hour, Hour?)
  | end_nap
  | delete_entry
  | add_exception(Hour?)
  | edit_exception(Hour?)
  | remove_exception
  | write_message
  | tick
  | untick
  | restart

// `entry` counts that day's entries in the order that they were written.
data Step {
  action: Action,
  child: Child = :mia,
  entry: Position = 0,
  is_yesterday: Bool = false,
  writer: Writer = :rosa,
}

type Steps = List<Step> where it.size <= 20

fn Step.date(self) -> Date {
  if @is_yesterday { yesterday } else { today }
}

fn on_the_hour(hour: Hour) -> ClockTime { hours.at("{hour}:00") }
fn end_time(hour: Hour?) -> ClockTime? { on_the_hour(try hour) }

fn child_id(cast: Cast, child: Child) -> Text {
  if child is :mia { cast.mia } else { cast.leo }
}

fn room_id(cast: Cast, room: Room) -> Text {
  if room is :acorns { cast.acorns } else { cast.oaks }
}

fn visits_of(cast: Cast, stays: [Stay]) -> List<Visit> {
  stays.map(stay => Visit {
    room_id: room_id(cast, stay.room),
    arrived: on_the_hour(stay.from),
    left: end_time(stay.to),
  })
}

// ## The model
// On purpose, this calls none of the server's code.

data Words { text: NoteText, until: ClockTime?, writer: Writer }

data ModelEntry {
  id: Text,
  date: Date,
  room_id: Text,
  kind: Kind,
  time: ClockTime,
  words: Words,
  exceptions: Map<Child, Words> = Map(),
}

data ModelLine { kind: Kind, time: ClockTime, words: Words, is_exception: Bool }
data ModelReport { visits: List<Visit>, lines: List<ModelLine>, message: Text }

data Model {
  entries: List<ModelEntry> = [],
  visits: Map<(Child, Date), List<Visit>> = Map(),
  messages: Map<(Child, Date), Text> = Map(),
  ticks: Map<(Child, Date), ModelReport> = Map(),
}

fn Model.report(self, child: Child, date: Date) -> ModelReport {
  visits: List<Visit> = @visits.get((child, date)) else []
  if visits.is_empty() { return ModelReport { visits, lines: [], message: "" } }
  var lines = List<ModelLine>()
  for visit in visits {
    left = visit.left else hours.at("23:59")
    for entry in @entries.sorted_by(it => it.time) {
      if entry.date != date or entry.room_id != visit.room_id { continue }
      if entry.time < visit.arrived or entry.time >= left { continue }
      var words = entry.exceptions.get(child) else entry.words
      words.until = match words.until {
        some(end) if entry.kind is :nap and end > entry.time => cut_short(entry, end, visits)
        else => none
      }

      lines.push(ModelLine {
        kind: entry.kind,
        time: entry.time,
        words,
        is_exception: entry.exceptions.has(child),
      })
    }
  }

  ModelReport { visits, lines, message: @messages.get((child, date)) else "" }
}

// A sign-out doesn't end a nap if the child was back in the room in the same minute.
fn cut_short(nap: ModelEntry, woke: ClockTime, visits: [Visit]) -> ClockTime {
  here = visits.filter(visit => visit.room_id == nap.room_id)
  departures =
    here.filter_map(visit => visit.left).filter(at => not here.any(it => it.arrived == at))
  departures.first_where(at => nap.time < at and at < woke) else woke
}

fn Model.status(self, child: Child, date: Date) -> ReadStatus {
  ticked = @ticks.get((child, date)) else return :unread
  if ticked == @report(child, date) { :read } else { :changed }
}

fn Model.entry_id(self, step: Step) -> Text {
  @entries.filter(entry => entry.date == step.date()).get(step.entry)?.id else "missing"
}

// A step as it's taken, with words that no other step has.
data Turn { step: Step, text: NoteText, now: ClockTime }

fn Turn.has_come(self, at: ClockTime) -> Bool { @step.is_yesterday or at <= @now }

// Returns none if those times should be refused.
fn Turn.words(self, kind: Kind, begins: ClockTime, typed_end: ClockTime?) -> Words? {
  until = if kind is :nap { typed_end } else { none }
  if not @has_come(begins) { return none }
  if until is some(end) and (end <= begins or not @has_come(end)) { return none }
  Words { text: @text, until, writer: @step.writer }
}

// Returns false, and changes nothing, if the step should be refused.
fn Model.apply(edit self, cast: Cast, turn: Turn, new_id: Str) -> Bool {
  (child, date) = (turn.step.child, turn.step.date())
  current = @report(child, date)
  match turn.step.action {
    :sign_in(room) => return @move(turn, room_id(cast, room))
    :sign_out => return @move(turn, none)
    :correct_hours(stays) => return @correct_hours(turn, visits_of(cast, stays))
    :add_entry(room, kind, hour, until) => {
      words = turn.words(kind, on_the_hour(hour), end_time(until)) else return false
      @entries.push(ModelEntry {
        id: new_id,
        date,
        room_id: room_id(cast, room),
        kind,
        time: on_the_hour(hour),
        words,
      })
    }
    :write_message if current.visits.is_empty() and not @messages.has((child, date)) => return false
    :write_message => @messages[(child, date)] = turn.text
    :tick if current.visits.is_empty() => return false
    :tick => @ticks[(child, date)] = current
    :untick => _ = @ticks.swap_remove((child, date))
    :restart => {}
    else => return @change_entry(turn)
  }

  true
}

// With no room, the child goes home.
fn Model.move(edit self, turn: Turn, to_room: Text?) -> Bool {
  var visits = @report(turn.step.child, today).visits
  open = visits.find_where(visit => visit.left is none)
  from_room: Text? = if open is some(i) { visits[i].room_id } else { none }
  if turn.step.is_yesterday or from_room == to_room { return false }
  if open is some(i) { visits[i].left = turn.now }
  if to_room is some(id) { visits.push(Visit { room_id: id, arrived: turn.now }) }
  @visits[(turn.step.child, today)] = visits
  true
}

fn Model.correct_hours(edit self, turn: Turn, typed: [Visit]) -> Bool {
  visits = typed.sorted_by(visit => visit.arrived)
  for i, visit in visits {
    last_seen = visit.left else visit.arrived
    if visit.left is some(left) and left <= visit.arrived { return false }
    if not turn.has_come(last_seen) { return false }
    if visits.get(i + 1) is some(next) and (visit.left is none or next.arrived < last_seen) {
      return false
    }
  }

  @visits[(turn.step.child, turn.step.date())] = visits
  true
}

fn Model.change_entry(edit self, turn: Turn) -> Bool {
  (id, child) = (@entry_id(turn.step), turn.step.child)
  index = @entries.find_where(it => it.id == id) else return false
  var entry = @entries[index]
  match turn.step.action {
    :delete_entry => {
      _ = @entries.remove(index)
      return true
    }
    :edit_entry(kind, hour, until) => {
      words = turn.words(kind, on_the_hour(hour), end_time(until)) else return false
      entry = ModelEntry { ..entry, kind, time: on_the_hour(hour), words }
    }
    :end_nap => {
      if turn.step.is_yesterday or entry.kind is not :nap or entry.words.until is not none {
        return false
      }

      entry.words = Words { ..entry.words, until: turn.now, writer: turn.step.writer }
    }
    :add_exception(until) => {
      // Each entry has its own words, so a child who reads them was there and has no exception.
      if not @report(child, entry.date).lines.any(line => line.words.text == entry.words.text) {
        return false
      }

      entry.exceptions[child] =
        turn.words(entry.kind, entry.time, end_time(until)) else return false
    }
    :edit_exception(until) => {
      if not entry.exceptions.has(child) { return false }
      entry.exceptions[child] =
        turn.words(entry.kind, entry.time, end_time(until)) else return false
    }
    :remove_exception => if entry.exceptions.swap_remove(child) is none { return false }
    else => panic("that isn't a change to an entry")
  }

  @entries[index] = entry
  true
}

// ## The server

// The screen has no such entry or exception to act on.
type NotShown {}

// Sends what a screen that's up to date would. It returns the id of any entry that it adds.
fn send(cast: Cast, turn: Turn, entry_id: Text) -> Text {
  (step, date, id) = (turn.step, turn.step.date(), child_id(cast, turn.step.child))
  staff = if step.writer is :rosa { cast.rosa } else { cast.director }
  parent = if step.child is :mia { cast.ann } else { cast.bo }
  page = staff.send(Server.child_report.get(id, date))
  attended =
    Seen.of(Attendance { child_id: id, name: page.child_name, date, hours: page.report.hours })
  match step.action {
    :sign_in(room) => staff.send(Server.attendance.sign_in(attended, room_id(cast, room)))
    :sign_out => staff.send(Server.attendance.sign_out(attended))
    :correct_hours(stays) => {
      was: List<Visit> = page.report.hours
      _ = staff.send(Server.attendance.correct(id, date, Edit.of(was, visits_of(cast, stays))))
    }
    :add_entry(room, kind, hour, until) => {
      entry = NewEntry { kind, time: on_the_hour(hour), until: end_time(until), text: turn.text }
      return staff.send(Server.entries.add(room_id(cast, room), date, entry))
    }
    :edit_entry(kind, hour, until) => {
      typed = Details { kind, time: on_the_hour(hour), until: end_time(until), text: turn.text }
      change = Edit.of(shown_entry(cast, date, entry_id).details, typed)
      _ = staff.send(Server.entries.update(date, entry_id, change))
    }
    :end_nap => staff.send(Server.entries.end_nap(date, entry_id))
    :delete_entry => staff.send(Server.entries.delete(Seen.of(shown_entry(cast, date, entry_id))))
    :add_exception(until) => {
      typed = Wording { text: turn.text, until: end_time(until) }
      staff.send(Server.exceptions.add(date, entry_id, id, typed))
    }
    :edit_exception(until) => {
      typed = Wording { text: turn.text, until: end_time(until) }
      change = Edit.of(shown_exception(cast, date, entry_id, id).wording, typed)
      _ = staff.send(Server.exceptions.update(date, entry_id, id, change))
    }
    :remove_exception =>
      staff.send(Server.exceptions.remove(Seen.of(shown_exception(cast, date, entry_id, id))))
    :write_message => {
      change = Edit.of(page.message_to_edit else panic("staff get the message"), Message(turn.text))
      _ = staff.send(Server.messages.save(id, date, change))
    }
    :tick => tick(parent, id, date)
    :untick => parent.send(Server.ticks.mark_unread(id, date))
    :restart => {
      kill()
      start([])
    }
  }

  ""
}

fn shown_entry(cast: Cast, date: Date, id: Str) -> RoomEntry {
  log = Room.all.flat_map(
    room => cast.rosa.send(Server.room_day.get(room_id(cast, room), date)).log
  )
  log.first_where(logged => logged.entry.id == id)?.entry else fail NotShown {}
}

fn shown_exception(cast: Cast, date: Date, entry_id: Str, id: Str) -> Exception {
  shown_entry(cast, date, entry_id).exceptions.first_where(it => it.child_id == id)
    else fail NotShown {}
}

// ## Comparing them

fn expect_same_report(cast: Cast, model: Model, child: Child, date: Date) {
  parent = if child is :mia { cast.ann } else { cast.bo }
  page = parent.send(Server.child_report.get(child_id(cast, child), date))
  lines = page.report.lines.map(shown => {
    :entry(line) = shown else panic("no step adds care")
    writer: Writer = if line.note.author_id == cast.rosa_id { :rosa } else { :director }
    words = Words { text: line.note.text, until: line.note.until, writer }
    ModelLine { kind: line.kind, time: line.time, words, is_exception: line.is_exception }
  })

  expect ModelReport { visits: page.report.hours, lines, message: page.report.message }
    == model.report(child, date)
  expect page.status == model.status(child, date)
}

// Returns how many of the steps were refused.
fn compare(cast: Cast, steps: [Step]) -> Int {
  var model = Model {}, refusals = 0
  for i, step in steps {
    wait(1m)
    turn = Turn { step, text: "Words {i}", now: hours.at("16:{(i + 1).zero_pad(2)}") }
    reply: Text? = send(cast, turn, model.entry_id(step)) catch e {
      if e is calls.CallError(refusal) { expect refusal.kind is :invalid | :not_found }
      none
    }

    should_accept = model.apply(cast, turn, reply else "")
    expect (reply is not none) == should_accept
    if not should_accept { refusals += 1 }
    for child in Child.all {
      for date in [yesterday, today] { expect_same_report(cast, model, child, date) }
    }
  }

  refusals
}

// Gives each child something of every kind to lose.
fn full_day() -> List<Step> {
  var steps: List<Step> = [
    Step { action: :add_entry(:acorns, :meal, 12, none) },
    Step { action: :add_entry(:acorns, :nap, 13, none) },
    Step { action: :add_entry(:oaks, :activity, 14, none) },
    Step { action: :add_entry(:acorns, :nap, 13, 17), is_yesterday: true },
  ]

  for child in Child.all {
    steps.extend([
      Step { action: :correct_hours([Stay { from: 12 }]), child },
      Step { action: :add_exception(none), child },
      Step { action: :add_exception(15), child, entry: 1, writer: :director },
      Step { action: :write_message, child },
      Step { action: :tick, child },
      Step { action: :correct_hours([Stay { from: 12, to: 16 }]), child, is_yesterday: true },
    ])
  }

  steps
}

test "each kind of change leaves the rest of a full day alone" {
  set_time_limit(2m)
  changes: List<Step> = [
    Step { action: :edit_entry(:meal, 13, none), writer: :director },
    Step { action: :end_nap, entry: 1 },
    Step { action: :edit_exception(16), entry: 1 },
    Step { action: :write_message },
    Step { action: :sign_in(:oaks) },
    Step { action: :sign_out },
    Step { action: :correct_hours([]) },
    Step { action: :write_message },
    Step { action: :correct_hours([Stay { room: :oaks, from: 14 }, Stay { from: 12, to: 14 }]) },
    Step { action: :add_entry(:acorns, :activity, 12, none) },
    Step { action: :add_exception(none), entry: 3 },
    Step { action: :remove_exception, entry: 1 },
    Step { action: :delete_entry },
    Step { action: :tick },
    Step { action: :untick, child: :leo },
    Step { action: :restart },
  ]

  play(() => { expect compare(Cast(), full_day() + changes) == 0 })
}

test "the server agrees with the model, whatever is done to a full day" (steps: Steps) {
  set_time_limit(10m)
  play(() => { _ = compare(Cast(), full_day() + steps) })
}
