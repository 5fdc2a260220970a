// One child's care as staff see it, from a room's list and on the child's report.
import calls
import icons { Icon }
import locale
import widgets/dialog
import widgets/menus
import ../../src/child_care { LoggedCare }
import ./care_forms { CareDay, CorrectCareDialog, NewCareForm }
import ./timeline { CareItem }

pub view CareDialog(day: CareDay, on.close) {
  live log = Server.child_care.list(day.child_id, day.date)

  <dialog.Dialog class="care-dialog" aria-label="{day.name}'s care" on.close={on.close()}>
    <NewCareForm day={day} log={@log} on.close={on.close()}/>
    if @log is some(log) and not log.is_empty() {
      <section class="stack so-far">
        <h3>"So far"</h3>
        <CareLog log={log}/>
      </section>
    }
  </dialog.Dialog>
}

pub view CareSection(day: CareDay, has_hours: Bool) {
  live log = Server.child_care.list(day.child_id, day.date)
  var is_adding = false

  if has_hours or @log?.is_empty() == false {
    <section class="stack">
      <header class="row">
        <h2>"Care, as staff recorded it"</h2>
        if has_hours {
          <button class="end" on.click={@is_adding = true}>
            <Icon name={icons.plus}/>"Add care"
          </button>
        }
      </header>
      if @log is some(log) { <CareLog log={log}/> }
    </section>
  }
  if @is_adding { <CareDialog day={day} on.close={@is_adding = false}/> }
}

view CareLog(log: [LoggedCare]) {
  if log.is_empty() {
    <p class="empty">"No care has been recorded for this day."</p>
  }
  <ol class="timeline care-log">
    for logged in log.reversed() key logged.record.id { <LogItem logged={logged}/> }
  </ol>
}

view LogItem(logged: LoggedCare) {
  live typed = logged.record.typed
  live title: Text = "the {@typed.detail.name} at {locale.time(@typed.time)}"
  live decision = calls.deciding_on(logged.record)
  var is_correcting = false

  fn delete() {
    detail = "It will be taken out of the report."
    if await dialog.confirm("Delete {@title}?", detail, accept: "Delete", is_destructive: true) {
      await Server.child_care.delete(@decision.seen)
    }
  }

  <CareItem detail={@typed.detail} start={@typed.time} words={@typed.words}>
    view corner() {
      <menus.Menu class="ghost icon" aria-label="More for {@title}">
        view label() { <Icon name={icons.ellipsis_vertical}/> }
        <menus.MenuItem on.click={@is_correcting = true}>
          if @typed.detail is :nap(end) and end.until is none {
            "Add its end, or correct it"
          } else {
            "Correct"
          }
        </menus.MenuItem>
        <menus.MenuItem on.click={await delete()}>"Delete"</menus.MenuItem>
      </menus.Menu>
    }
    if logged.is_left_out {
      <small class="warning">"Left out of the report, since they weren't signed in then."</small>
    }
    <small class="muted">{logged.author}</small>
    if @is_correcting {
      <CorrectCareDialog record={logged.record} on.close={@is_correcting = false}/>
    }
  </CareItem>
}
