// Takes the same steps on the real server and on a plain model of its rules. After each step, they
// have to agree on whether it was accepted, and on every report, total and tick.
import calls { Edit, Seen }
import time { Date }
import server/scenarios { kill, start, wait }
import ../share/care { CareDetail, CareKind, nap_until }
import ../share/hours { ClockTime, Visit }
import ./attendance { Attendance, Departure, Leaver }
import ./child_care { NewCare, TypedCare }
import ./child_report
import ./entries { Details, NewEntry, RoomEntry }
import ./exceptions { Exception, Wording }
import ./helpers/actions { tick }
import ./helpers/cast { Cast, today, yesterday }
import ./main { play }
import ./messages
import ./report { Kind, Line, Message, NoteText }
import ./room_day
import ./ticks { ReadStatus }
import ./totals { Totals }

with scenarios

// ## Steps
// There are few of each thing, so that steps often meet.

type Writer = rosa | director
type Child = mia | leo
type Room = acorns | oaks
type Hour = Int where 12 <= it <= 17  // It's just after 16:00, so 17:00 hasn't come.
type Position = Int where 0 <= it <= 4
data Stay { room: Room = :acorns, from: Hour, to: Hour? = none }
type Stays = List<Stay> where it.size <= 2

// With no `to` they go home, and with no `hour` it's now.
data Exodus {
  from: Room = :acorns,
  unchecked: List<Child> = [],
  to: Room? = none,
  hour: Hour? = none,
}

fn Exodus.checked(self) -> List<Child> { Child.all.filter(child => not @unchecked.has(child)) }

type Action =
  | sign_in(Room)
  | sign_out
  | everyone_left(Exodus)
  | correct_hours(Stays)
  | add_entry(Room, Kind, Hour, Hour?)
  | edit_entry(Kind, Hour, Hour?)
  | end_nap
  | delete_entry
  | add_exception(Hour?)
  | edit_exception(Hour?)
  | remove_exception
  | add_care(CareKind, Hour?, Hour?)
  | correct_care(Hour, Hour?)
  | delete_care
  | write_message
  | tick
  | untick
  | restart

// `entry` counts that day's entries, or that child's care, in the order that they were written.
data Step {
  action: Action,
  child: Child = :mia,
  entry: Position = 0,
  is_yesterday: Bool = false,
  writer: Writer = :rosa,
}

type Steps = List<Step> where it.size <= 20

fn Step.date(self) -> Date {
  if @is_yesterday { yesterday } else { today }
}

fn on_the_hour(hour: Hour) -> ClockTime { hours.at("{hour}:00") }
fn end_time(hour: Hour?) -> ClockTime? { on_the_hour(try hour) }

fn child_id(cast: Cast, child: Child) -> Text {
  if child is :mia { cast.mia } else { cast.leo }
}

fn room_id(cast: Cast, room: Room) -> Text {
  if room is :acorns { cast.acorns } else { cast.oaks }
}

fn visits_of(cast: Cast, stays: [Stay]) -> List<Visit> {
  stays.map(stay => Visit {
    room_id: room_id(cast, stay.room),
    arrived: on_the_hour(stay.from),
    left: end_time(stay.to),
  })
}

fn detail_of(kind: CareKind, until: ClockTime?) -> CareDetail {
  match kind {
    :diaper => :diaper(:wet)
    :bottle => :bottle(90)
    :nap => nap_until(until)
    :medicine => :medicine
    :injury => :injury
  }
}

// ## The model
// On purpose, this calls none of the server's code.

data Words { text: NoteText, until: ClockTime?, writer: Writer }

data ModelEntry {
  id: Text,
  date: Date,
  room_id: Text,
  kind: Kind,
  time: ClockTime,
  words: Words,
  exceptions: Map<Child, Words> = Map(),
}

data ModelCare { id: Text, child: Child, date: Date, kind: CareKind, time: ClockTime, words: Words }

type Source = room | exception | own
data ModelLine { kind: Text, time: ClockTime, words: Words, source: Source }
data ModelReport { visits: List<Visit>, lines: List<ModelLine>, message: Text }

data Model {
  entries: List<ModelEntry> = [],
  care: List<ModelCare> = [],
  visits: Map<(Child, Date), List<Visit>> = Map(),
  messages: Map<(Child, Date), Text> = Map(),
  ticks: Map<(Child, Date), ModelReport> = Map(),
}

fn Model.report(self, child: Child, date: Date) -> ModelReport {
  visits: List<Visit> = @visits.get((child, date)) else []
  if visits.is_empty() { return ModelReport { visits, lines: [], message: "" } }
  var lines = List<ModelLine>()
  for visit in visits {
    left = visit.left else hours.at("23:59")
    for entry in @entries.sorted_by(it => it.time) {
      if entry.date != date or entry.room_id != visit.room_id { continue }
      if entry.time < visit.arrived or entry.time >= left { continue }
      var words = entry.exceptions.get(child) else entry.words
      words.until = match words.until {
        some(end) if entry.kind is :nap and end > entry.time => cut_short(entry, end, visits)
        else => none
      }

      lines.push(ModelLine {
        kind: entry.kind.name,
        time: entry.time,
        words,
        source: if entry.exceptions.has(child) { :exception } else { :room },
      })
    }
  }

  for given in @care_for(child, date) {
    if not may_be_given(given.kind, given.time, visits) { continue }
    var words = given.words
    if words.until is some(woke) {
      words.until =
        minutes_of(given.time, woke).first_where(at => not is_signed_in(at, visits)) else woke
    }

    if given.kind is :nap {
      lines.retain(line => {
        line.source is not :room
          or line.kind != "nap"
          or not overlap(line.time, line.words, given.time, words)
      })
    }

    lines.insert(lines.count(line => line.time <= given.time), ModelLine {
      kind: given.kind.name,
      time: given.time,
      words,
      source: :own,
    })
  }

  ModelReport { visits, lines, message: @messages.get((child, date)) else "" }
}

fn Model.care_for(self, child: Child, date: Date) -> List<ModelCare> {
  @care.filter(given => given.child == child and given.date == date)
}

fn is_signed_in(at: ClockTime, visits: [Visit]) -> Bool {
  visits.any(visit => visit.arrived <= at and at < (visit.left else hours.at("23:59")))
}

fn may_be_given(kind: CareKind, at: ClockTime, visits: [Visit]) -> Bool {
  is_signed_in(at, visits) or (kind is not :nap and visits.any(visit => visit.left == at))
}

fn minutes_of(begins: ClockTime, until: ClockTime?) -> List<ClockTime> {
  var minutes: List<ClockTime> = [begins], next = begins.plus(1m)
  while next < (until else begins) {
    minutes.push(next)
    next = next.plus(1m)
  }

  minutes
}

fn overlap(begins: ClockTime, words: Words, other_begins: ClockTime, other: Words) -> Bool {
  others = minutes_of(other_begins, other.until)
  minutes_of(begins, words.until).any(at => others.has(at))
}

fn ModelReport.totals(self) -> Totals {
  naps = @lines.filter(line => line.kind == "nap" and line.words.until is not none)
  asleep = Set.of(naps.flat_map(nap => minutes_of(nap.time, nap.words.until)))
  bottles = @lines.count(line => line.kind == "bottle")
  Totals {
    diapers: @lines.count(line => line.kind == "diaper"),
    bottles,
    ml: bottles * 90,
    minutes_slept: asleep.size,
  }
}

// A sign-out doesn't end a nap if the child was back in the room in the same minute.
fn cut_short(nap: ModelEntry, woke: ClockTime, visits: [Visit]) -> ClockTime {
  here = visits.filter(visit => visit.room_id == nap.room_id)
  departures =
    here.filter_map(visit => visit.left).filter(at => not here.any(it => it.arrived == at))
  departures.first_where(at => nap.time < at and at < woke) else woke
}

fn Model.status(self, child: Child, date: Date) -> ReadStatus {
  ticked = @ticks.get((child, date)) else return :unread
  if ticked == @report(child, date) { :read } else { :changed }
}

fn Model.entry_id(self, step: Step) -> Text {
  @entries.filter(entry => entry.date == step.date()).get(step.entry)?.id else "missing"
}

fn Model.care_id(self, step: Step) -> Text {
  @care_for(step.child, step.date()).get(step.entry)?.id else "missing"
}

// A step as it's taken, with words that no other step has.
data Turn { step: Step, text: NoteText, now: ClockTime }

fn Turn.has_come(self, at: ClockTime) -> Bool { @step.is_yesterday or at <= @now }

// Returns none if those times should be refused.
fn Turn.words(self, kind: Kind, begins: ClockTime, typed_end: ClockTime?) -> Words? {
  until = if kind is :nap { typed_end } else { none }
  if not @has_come(begins) { return none }
  if until is some(end) and (end <= begins or not @has_come(end)) { return none }
  Words { text: @text, until, writer: @step.writer }
}

// Returns false, and changes nothing, if the step should be refused.
fn Model.apply(edit self, cast: Cast, turn: Turn, new_id: Str) -> Bool {
  (child, date) = (turn.step.child, turn.step.date())
  current = @report(child, date)
  match turn.step.action {
    :sign_in(room) => return @move(turn, room_id(cast, room))
    :sign_out => return @move(turn, none)
    :everyone_left(exodus) => return @move_everyone(cast, turn, exodus)
    :correct_hours(stays) => return @correct_hours(turn, visits_of(cast, stays))
    :add_entry(room, kind, hour, until) => {
      words = turn.words(kind, on_the_hour(hour), end_time(until)) else return false
      @entries.push(ModelEntry {
        id: new_id,
        date,
        room_id: room_id(cast, room),
        kind,
        time: on_the_hour(hour),
        words,
      })
    }
    :add_care(kind, hour, until) => {
      if hour is none and turn.step.is_yesterday { return false }
      return @save_care(turn, new_id, kind, end_time(hour) else turn.now, end_time(until))
    }
    :correct_care(hour, until) => {
      was = copy @care_for(child, date).get(turn.step.entry) else return false
      return @save_care(turn, was.id, was.kind, on_the_hour(hour), end_time(until))
    }
    :delete_care => {
      id = @care_id(turn.step)
      _ = @care.remove(@care.find_where(given => given.id == id) else return false)
    }
    :write_message if current.visits.is_empty() and not @messages.has((child, date)) => return false
    :write_message => @messages[(child, date)] = turn.text
    :tick if current.visits.is_empty() => return false
    :tick => @ticks[(child, date)] = current
    :untick => _ = @ticks.swap_remove((child, date))
    :restart => {}
    else => return @change_entry(turn)
  }

  true
}

fn Model.save_care(
  edit self,
  turn: Turn,
  id: Str,
  kind: CareKind,
  at: ClockTime,
  until: ClockTime?,
) -> Bool {
  (child, date) = (turn.step.child, turn.step.date())
  words = turn.words(if kind is :nap { :nap } else { :activity }, at, until) else return false
  is_moved = not @care.any(given => given.id == id and given.time == at)
  if is_moved and not may_be_given(kind, at, @report(child, date).visits) { return false }
  other_naps = @care_for(child, date).filter(given => given.kind is :nap and given.id != id)
  if kind is :nap and other_naps.any(nap => overlap(nap.time, nap.words, at, words)) {
    return false
  }

  saved = ModelCare { id, child, date, kind, time: at, words }
  match @care.find_where(given => given.id == id) {
    some(i) => @care[i] = saved
    none => @care.push(saved)
  }

  true
}

// With no room, the child goes home.
fn Model.move(edit self, turn: Turn, to_room: Text?) -> Bool {
  var visits = @report(turn.step.child, today).visits
  open = visits.find_where(visit => visit.left is none)
  from_room: Text? = if open is some(i) { visits[i].room_id } else { none }
  if turn.step.is_yesterday or from_room == to_room { return false }
  if open is some(i) { visits[i].left = turn.now }
  if to_room is some(id) { visits.push(Visit { room_id: id, arrived: turn.now }) }
  @visits[(turn.step.child, today)] = visits
  true
}

// It's as if each checked child's hours were corrected by hand, for all of them or for none.
fn Model.move_everyone(edit self, cast: Cast, turn: Turn, exodus: Exodus) -> Bool {
  if exodus.checked().is_empty() or exodus.to == exodus.from { return false }
  if exodus.hour is none and turn.step.is_yesterday { return false }
  at = end_time(exodus.hour) else turn.now
  var after = self
  for child in exodus.checked() {
    var visits = @report(child, turn.step.date()).visits
    last = visits.pop() else return false
    if last.left is not none or last.room_id != room_id(cast, exodus.from) { return false }
    is_replaced = exodus.to is not none and last.arrived == at
    if not is_replaced { visits.push(Visit { ..last, left: at }) }
    if exodus.to is some(room) {
      visits.push(Visit { room_id: room_id(cast, room), arrived: at })
    }

    theirs = Turn { ..turn, step: Step { ..turn.step, child } }
    if not after.correct_hours(theirs, visits) { return false }
  }

  self = after
  true
}

fn Model.correct_hours(edit self, turn: Turn, typed: [Visit]) -> Bool {
  visits = typed.sorted_by(visit => visit.arrived)
  for i, visit in visits {
    last_seen = visit.left else visit.arrived
    if visit.left is some(left) and left <= visit.arrived { return false }
    if not turn.has_come(last_seen) { return false }
    if visits.get(i + 1) is some(next) and (visit.left is none or next.arrived < last_seen) {
      return false
    }
  }

  for given in @care_for(turn.step.child, turn.step.date()) {
    if given.kind is :medicine | :injury and not may_be_given(given.kind, given.time, visits) {
      return false
    }
  }

  @visits[(turn.step.child, turn.step.date())] = visits
  true
}

fn Model.change_entry(edit self, turn: Turn) -> Bool {
  (id, child) = (@entry_id(turn.step), turn.step.child)
  index = @entries.find_where(it => it.id == id) else return false
  var entry = @entries[index]
  match turn.step.action {
    :delete_entry => {
      _ = @entries.remove(index)
      return true
    }
    :edit_entry(kind, hour, until) => {
      words = turn.words(kind, on_the_hour(hour), end_time(until)) else return false
      entry = ModelEntry { ..entry, kind, time: on_the_hour(hour), words }
    }
    :end_nap => {
      if turn.step.is_yesterday or entry.kind is not :nap or entry.words.until is not none {
        return false
      }

      entry.words = Words { ..entry.words, until: turn.now, writer: turn.step.writer }
    }
    :add_exception(until) => {
      here = @report(child, entry.date).visits.filter(visit => visit.room_id == entry.room_id)
      if entry.exceptions.has(child) or not is_signed_in(entry.time, here) { return false }
      entry.exceptions[child] =
        turn.words(entry.kind, entry.time, end_time(until)) else return false
    }
    :edit_exception(until) => {
      if not entry.exceptions.has(child) { return false }
      entry.exceptions[child] =
        turn.words(entry.kind, entry.time, end_time(until)) else return false
    }
    :remove_exception => if entry.exceptions.swap_remove(child) is none { return false }
    else => panic("that isn't a change to an entry")
  }

  @entries[index] = entry
  true
}

// ## The server

// The screen has no such entry, exception or care to act on.
type NotShown {}

// Sends what a screen that's up to date would. It returns the id of any entry or care that it adds.
fn send(cast: Cast, turn: Turn, entry_id: Text, care_id: Text) -> Text {
  (step, date, id) = (turn.step, turn.step.date(), child_id(cast, turn.step.child))
  staff = if step.writer is :rosa { cast.rosa } else { cast.director }
  parent = if step.child is :mia { cast.ann } else { cast.bo }
  page = staff.send(Server.child_report.get(id, date))
  attended =
    Seen.of(Attendance { child_id: id, name: page.child_name, date, hours: page.report.hours })
  shown_care = staff.send(Server.child_care.list(id, date)).map(logged => logged.record)
  match step.action {
    :sign_in(room) => staff.send(Server.attendance.sign_in(attended, room_id(cast, room)))
    :sign_out => staff.send(Server.attendance.sign_out(attended))
    :everyone_left(exodus) => {
      checked = exodus.checked().map(child => {
        shown = staff.send(Server.child_report.get(child_id(cast, child), date))
        Leaver { child_id: child_id(cast, child), hours: shown.report.hours }
      })

      departure = Departure {
        to_room_id: exodus.to.map(room => room_id(cast, room)),
        time: end_time(exodus.hour),
      }

      staff.send(
        Server.attendance.everyone_left(room_id(cast, exodus.from), date, checked, departure)
      )
    }
    :correct_hours(stays) => {
      was: List<Visit> = page.report.hours
      _ = staff.send(Server.attendance.correct(id, date, Edit.of(was, visits_of(cast, stays))))
    }
    :add_entry(room, kind, hour, until) => {
      entry = NewEntry { kind, time: on_the_hour(hour), until: end_time(until), text: turn.text }
      return staff.send(Server.entries.add(room_id(cast, room), date, entry))
    }
    :edit_entry(kind, hour, until) => {
      typed = Details { kind, time: on_the_hour(hour), until: end_time(until), text: turn.text }
      change = Edit.of(shown_entry(cast, date, entry_id).details, typed)
      _ = staff.send(Server.entries.update(date, entry_id, change))
    }
    :end_nap => staff.send(Server.entries.end_nap(date, entry_id))
    :delete_entry => staff.send(Server.entries.delete(Seen.of(shown_entry(cast, date, entry_id))))
    :add_exception(until) => {
      typed = Wording { text: turn.text, until: end_time(until) }
      staff.send(Server.exceptions.add(date, entry_id, id, typed))
    }
    :edit_exception(until) => {
      typed = Wording { text: turn.text, until: end_time(until) }
      change = Edit.of(shown_exception(cast, date, entry_id, id).wording, typed)
      _ = staff.send(Server.exceptions.update(date, entry_id, id, change))
    }
    :remove_exception =>
      staff.send(Server.exceptions.remove(Seen.of(shown_exception(cast, date, entry_id, id))))
    :add_care(kind, hour, until) => {
      doses = Seen.of(shown_care.filter(record => record.typed.detail is :medicine))
      new = NewCare {
        detail: detail_of(kind, end_time(until)),
        time: end_time(hour),
        words: turn.text,
      }

      return staff.send(Server.child_care.add(id, date, doses, new))
    }
    :correct_care(hour, until) => {
      was = shown_care.first_where(record => record.id == care_id)?.typed else fail NotShown {}
      detail = detail_of(was.detail.kind(), end_time(until))
      change = Edit.of(was, TypedCare { detail, time: on_the_hour(hour), words: turn.text })
      _ = staff.send(Server.child_care.update(id, date, care_id, change))
    }
    :delete_care => {
      record = shown_care.first_where(it => it.id == care_id) else fail NotShown {}
      staff.send(Server.child_care.delete(Seen.of(record)))
    }
    :write_message => {
      change = Edit.of(page.message_to_edit else panic("staff get the message"), Message(turn.text))
      _ = staff.send(Server.messages.save(id, date, change))
    }
    :tick => tick(parent, id, date)
    :untick => parent.send(Server.ticks.mark_unread(id, date))
    :restart => {
      kill()
      start([])
    }
  }

  ""
}

fn shown_entry(cast: Cast, date: Date, id: Str) -> RoomEntry {
  log = Room.all.flat_map(
    room => cast.rosa.send(Server.room_day.get(room_id(cast, room), date)).log
  )
  log.first_where(logged => logged.entry.id == id)?.entry else fail NotShown {}
}

fn shown_exception(cast: Cast, date: Date, entry_id: Str, id: Str) -> Exception {
  shown_entry(cast, date, entry_id).exceptions.first_where(it => it.child_id == id)
    else fail NotShown {}
}

// ## Comparing them

fn as_model_line(cast: Cast, line: Line) -> ModelLine {
  writer: Writer = if line.author_id() == cast.rosa_id { :rosa } else { :director }
  match line {
    :entry(shown) => ModelLine {
      kind: shown.kind.name,
      time: shown.time,
      words: Words { text: shown.note.text, until: shown.note.until, writer },
      source: if shown.is_exception { :exception } else { :room },
    }
    :care(given) => ModelLine {
      kind: given.detail.name,
      time: given.time,
      words: Words { text: given.words, until: given.detail.until(), writer },
      source: :own,
    }
  }
}

fn expect_same_report(cast: Cast, model: Model, child: Child, date: Date) {
  parent = if child is :mia { cast.ann } else { cast.bo }
  page = parent.send(Server.child_report.get(child_id(cast, child), date))
  lines = page.report.lines.map(line => as_model_line(cast, line))
  expected = model.report(child, date)
  expect ModelReport { visits: page.report.hours, lines, message: page.report.message } == expected
  expect page.totals == expected.totals()
  expect page.status == model.status(child, date)
}

// Returns how many of the steps were refused.
fn compare(cast: Cast, steps: [Step]) -> Int {
  var model = Model {}, refusals = 0
  for i, step in steps {
    wait(1m)
    turn = Turn { step, text: "Words {i}", now: hours.at("16:{(i + 1).zero_pad(2)}") }
    reply: Text? = send(cast, turn, model.entry_id(step), model.care_id(step)) catch e {
      if e is calls.CallError(refusal) { expect refusal.kind is :invalid | :not_found }
      none
    }

    should_accept = model.apply(cast, turn, reply else "")
    expect (reply is not none) == should_accept
    if not should_accept { refusals += 1 }
    for child in Child.all {
      for date in [yesterday, today] { expect_same_report(cast, model, child, date) }
    }
  }

  refusals
}

// Gives each child something of every kind to lose.
fn full_day() -> List<Step> {
  var steps: List<Step> = [
    Step { action: :add_entry(:acorns, :meal, 12, none) },
    Step { action: :add_entry(:acorns, :nap, 13, none) },
    Step { action: :add_entry(:oaks, :activity, 14, none) },
    Step { action: :add_entry(:acorns, :nap, 13, 17), is_yesterday: true },
  ]

  for child in Child.all {
    steps.extend([
      Step { action: :correct_hours([Stay { from: 12 }]), child },
      Step { action: :add_exception(none), child },
      Step { action: :add_exception(15), child, entry: 1, writer: :director },
      Step { action: :write_message, child },
      Step { action: :tick, child },
      Step { action: :correct_hours([Stay { from: 12, to: 16 }]), child, is_yesterday: true },
    ])
  }

  steps
}

test "each kind of change leaves the rest of a full day alone" {
  set_time_limit(2m)
  changes: List<Step> = [
    Step { action: :edit_entry(:meal, 13, none), writer: :director },
    Step { action: :end_nap, entry: 1 },
    Step { action: :edit_exception(16), entry: 1 },
    Step { action: :write_message },
    Step { action: :sign_in(:oaks) },
    Step { action: :sign_out },
    Step { action: :correct_hours([]) },
    Step { action: :write_message },
    Step { action: :correct_hours([Stay { room: :oaks, from: 14 }, Stay { from: 12, to: 14 }]) },
    Step { action: :add_entry(:acorns, :activity, 12, none) },
    Step { action: :add_exception(none), entry: 3 },
    Step { action: :remove_exception, entry: 1 },
    Step { action: :delete_entry },
    Step { action: :tick },
    Step { action: :untick, child: :leo },
    Step { action: :restart },
  ]

  play(() => { expect compare(Cast(), full_day() + changes) == 0 })
}

test "the server agrees with the model, whatever is done to a full day" (steps: Steps) {
  set_time_limit(10m)
  play(() => { _ = compare(Cast(), full_day() + steps) })
}

// Leo has no medicine, so that his hours can still be corrected to anything.
fn day_of_care() -> List<Step> {
  var steps = full_day()
  for child in Child.all {
    steps.extend([
      Step { action: :add_care(:nap, 13, 14), child },
      Step { action: :add_care(:bottle, 12, none), child, writer: :director },
      Step { action: :add_care(:diaper, 14, none), child },
    ])
  }

  steps.extend([
    Step { action: :add_care(:medicine, 14, none) },
    Step { action: :edit_entry(:nap, 13, 15), entry: 1 },
    Step { action: :remove_exception, child: :leo, entry: 1 },
  ])

  steps
}

test "each kind of change leaves the rest of a day of care alone" {
  set_time_limit(2m)
  changes: List<Step> = [
    Step { action: :add_care(:injury, none, none) },
    Step { action: :sign_in(:oaks) },
    Step { action: :sign_out },
    Step { action: :tick },
    Step { action: :correct_care(14, none), entry: 1 },
    Step { action: :delete_care, entry: 4 },
    Step { action: :correct_care(12, 16) },
    Step {
      action: :correct_hours([Stay { from: 12, to: 13 }, Stay { room: :oaks, from: 13, to: 14 }]),
    },
    Step { action: :delete_care },
    Step { action: :correct_hours([]), child: :leo },
    Step { action: :correct_care(13, none), child: :leo },
    Step { action: :correct_hours([Stay { from: 13 }]), child: :leo },
    Step { action: :add_exception(14), child: :leo, entry: 1 },
    Step { action: :write_message },
    Step { action: :delete_entry, entry: 1 },
    Step { action: :add_care(:medicine, 16, none), is_yesterday: true },
    Step { action: :restart },
  ]

  play(() => { expect compare(Cast(), day_of_care() + changes) == 0 })
}

test "a whole room leaves, on either day, and the rest of a day of care is left alone" {
  set_time_limit(2m)
  changes: List<Step> = [
    Step { action: :correct_hours([Stay { from: 12 }]), is_yesterday: true },
    Step { action: :everyone_left(Exodus { to: :oaks, hour: 14 }) },
    Step { action: :everyone_left(Exodus { unchecked: [:leo], hour: 13 }), is_yesterday: true },
    Step {
      action: :everyone_left(Exodus { from: :oaks, unchecked: [:mia], to: :acorns, hour: 14 }),
    },
    Step { action: :everyone_left(Exodus { from: :oaks, unchecked: [:leo], to: :acorns }) },
    Step { action: :tick },
    Step { action: :everyone_left(Exodus {}), writer: :director },
    Step { action: :restart },
  ]

  play(() => { expect compare(Cast(), day_of_care() + changes) == 0 })
}

test "the server agrees with the model, whatever is done to a day of care" (steps: Steps) {
  set_time_limit(10m)
  play(() => { _ = compare(Cast(), day_of_care() + steps) })
}
