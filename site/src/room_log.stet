// What has been written for a room on one day, latest first.
import calls
import icons { Icon }
import locale
import widgets/dialog
import widgets/menus
import ../../src/entries { RoomEntry }
import ../../src/exceptions { Exception }
import ../../src/room_day { LoggedEntry, RoomDay }
import ./audience { Occasion }
import ./entry_forms { EntryDialog, NewEntryForm }
import ./exception_dialogs { ExceptionDialog, NewExceptionDialog }
import ./room_facts { is_today }
import ./timeline { TimelineItem }

pub view RoomLog(day: RoomDay) {
  <section class="stack">
    <h2>"Write once, for the room"</h2>
    <NewEntryForm day={day}/>
    if day.log.is_empty() {
      <p class="empty">"Nothing has been written for this day yet."</p>
    }
    <ol class="timeline">
      for logged in day.log.reversed() key logged.entry.id { <LogItem logged={logged} day={day}/> }
    </ol>
  </section>
}

view LogItem(logged: LoggedEntry, day: RoomDay) {
  live entry = logged.entry
  live details = @entry.details
  live title: Text = "the {@details.kind.name} at {locale.time(@details.time)}"
  live decision = calls.deciding_on(@entry)
  var is_editing = false

  fn delete() {
    detail = "It will be taken out of every report, along with any exceptions to it."
    if await dialog.confirm("Delete {@title}?", detail, accept: "Delete", is_destructive: true) {
      await Server.entries.delete(@decision.seen)
    }
  }

  <TimelineItem
    look={timeline.entry_look(@details.kind)}
    start={@details.time}
    until={@details.until}
  >
    view corner() {
      if @details.kind is :nap and @details.until is none and is_today(day) {
        <button class="small" on.click={await Server.entries.end_nap(day.date, @entry.id)}>
          "They're awake"
        </button>
      }
      <menus.Menu class="ghost icon" aria-label="More for {@title}">
        view label() { <Icon name={icons.ellipsis_vertical}/> }
        <menus.MenuItem on.click={@is_editing = true}>"Edit"</menus.MenuItem>
        <menus.MenuItem on.click={await delete()}>"Delete"</menus.MenuItem>
      </menus.Menu>
    }
    <p class="written">{@details.text}</p>
    <Readers logged={logged} day={day} title={@title}/>
    if @is_editing {
      <EntryDialog entry={@entry} day={day} on.close={@is_editing = false}/>
    }
  </TimelineItem>
}

// Who gets an entry, and who gets something else in its place.
view Readers(logged: LoggedEntry, day: RoomDay, title: Str) {
  live entry = logged.entry
  live present = audience.present_at(day, @entry.details.time)
  live candidates =
    @present.filter(child => not @entry.exceptions.any(it => it.child_id == child.child_id))
  var is_adding = false

  for exception in @entry.exceptions {
    <ExceptionButton
      entry={@entry}
      exception={exception}
      is_reported={@present.any(child => child.child_id == exception.child_id)}
    />
  }
  <div class="row">
    <small class="muted reach">
      "In {Occasion(@entry).readers(day).size.with_noun("report", "reports")} · {logged.author}"
    </small>
    if not @candidates.is_empty() {
      <button
        class="link small"
        aria-label="Add an exception to {title}"
        on.click={@is_adding = true}
      >
        "Add an exception"
      </button>
    }
  </div>
  if @is_adding {
    <NewExceptionDialog entry={@entry} candidates={@candidates} on.close={@is_adding = false}/>
  }
}

view ExceptionButton(entry: RoomEntry, exception: Exception, is_reported: Bool) {
  live decision = calls.deciding_on(exception)
  var is_editing = false

  <button class="plain exception" aria-haspopup="dialog" on.click={@is_editing = true}>
    <span><strong>"{exception.name}: "</strong>{exception.wording.text}</span>
    if entry.details.kind is :nap and exception.wording.until is some(until) {
      <small class="muted">"Until {locale.time(until)}"</small>
    }
    if not is_reported {
      <small class="warning">"Not in their report, since they weren't signed in then."</small>
    }
  </button>
  if @is_editing {
    <ExceptionDialog
      entry={entry}
      exception={exception}
      on.remove={await Server.exceptions.remove(@decision.seen)}
      on.close={@is_editing = false}
    />
  }
}
