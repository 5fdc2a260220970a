// A caregiver's message to one family, at the top of a report.
import editing { Draft }
import icons { Icon }
import widgets/dialog
import ../../src/child_report { ReportPage }
import ../../src/messages
import ../../src/report { Message }

pub view MessageHome(child_id: Str, page: ReportPage) {
  live message = page.message_to_edit else page.report.message
  live has_message = not @message.is_blank()
  live has_report = not page.report.hours.is_empty()
  var is_writing = false

  if @has_message {
    <aside class="stack message">
      <strong class="row"><Icon name={icons.mail}/>"A message for home"</strong>
      <p class="written">{@message}</p>
      if not @has_report {
        <small class="warning">
          "This only goes home if {page.child_name} is signed in on this day."
        </small>
      }
    </aside>
  }
  if page.message_to_edit is not none and (@has_report or @has_message) {
    <div>
      <button on.click={@is_writing = true}>
        if @has_message { "Edit the message" } else { "Write a message home" }
      </button>
    </div>
  }
  if @is_writing {
    <MessageDialog child_id={child_id} page={page} saved={@message} on.close={@is_writing = false}/>
  }
}

view MessageDialog(child_id: Str, page: ReportPage, saved: Message, on.close) {
  var draft = Draft.of(saved)

  <dialog.Dialog aria-label="A message for home" on.close={on.close()}>
    <form
      edits={edit @draft}
      key={"{child_id} {page.date}"}
      on.submit={
        await Server.messages.save(child_id, page.date, form)
        on.close()
      }
    >
      <hgroup>
        <h2>"A message for home"</h2>
        <p>"It goes at the top of {page.child_name}'s report, and no other family sees it."</p>
      </hgroup>
      <div><textarea aria-label="Message" rows="3" value={edit @draft} autofocus></textarea></div>
      <footer>
        <button class="primary">"Save"</button>
        <button type="button" on.click={on.close()}>"Cancel"</button>
      </footer>
    </form>
  </dialog.Dialog>
}
