// What has been written for a room on one day, latest first.
import calls
import icons { Icon }
import locale
import widgets/dialog
import widgets/menus
import ../../src/entries
import ../../src/room_day { LoggedEntry, RoomDay }
import ./audience
import ./entry_forms { EntryDialog, NewEntryForm }
import ./timeline { TimelineItem }

pub view RoomLog(day: RoomDay) {
  <section class="stack">
    <h2>"Write once, for the room"</h2>
    <NewEntryForm day={day}/>
    if day.log.is_empty() {
      <p class="empty">"Nothing has been written for this day yet."</p>
    }
    <ol class="timeline">
      for logged in day.log.reversed() key logged.entry.id { <LogItem logged={logged} day={day}/> }
    </ol>
  </section>
}

view LogItem(logged: LoggedEntry, day: RoomDay) {
  live entry = logged.entry
  live details = @entry.details
  live title: Text = "the {@details.kind.name} at {locale.time(@details.time)}"
  live present = audience.present_at(day, @details.time)
  live decision = calls.deciding_on(@entry)
  var is_editing = false

  fn delete() {
    detail = "It will be taken out of every report."
    if await dialog.confirm("Delete {@title}?", detail, accept: "Delete", is_destructive: true) {
      await Server.entries.delete(@decision.seen)
    }
  }

  <TimelineItem kind={@details.kind} start={@details.time} until={@details.until}>
    view corner() {
      if @details.kind is :nap and @details.until is none and day.date == day.now.date {
        <button class="small" on.click={await Server.entries.end_nap(day.date, @entry.id)}>
          "They're awake"
        </button>
      }
      <menus.Menu class="ghost icon" aria-label="More for {@title}">
        view label() { <Icon name={icons.ellipsis_vertical}/> }
        <menus.MenuItem on.click={@is_editing = true}>"Edit"</menus.MenuItem>
        <menus.MenuItem on.click={await delete()}>"Delete"</menus.MenuItem>
      </menus.Menu>
    }
    <p class="written">{@details.text}</p>
    <small class="muted reach">
      "In {@present.size.with_noun("report", "reports")} · {logged.author}"
    </small>
    if @is_editing {
      <EntryDialog entry={@entry} day={day} on.close={@is_editing = false}/>
    }
  </TimelineItem>
}
