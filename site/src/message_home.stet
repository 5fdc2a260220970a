// A caregiver's message to one family, at the top of a report.
import editing { Draft }
import icons { Icon }
import widgets/dialog
import ../../src/child_report { ReportPage }
import ../../src/messages

pub view MessageHome(child_id: Str, page: ReportPage, may_write: Bool) {
  live has_message = not page.report.message.is_blank()
  var is_writing = false

  if @has_message {
    <aside class="stack message">
      <strong class="row"><Icon name={icons.mail}/>"A message for home"</strong>
      <p class="written">{page.report.message}</p>
    </aside>
  }
  if may_write {
    <div>
      <button on.click={@is_writing = true}>
        if @has_message { "Edit the message" } else { "Write a message home" }
      </button>
    </div>
  }
  if @is_writing {
    <MessageDialog child_id={child_id} page={page} on.close={@is_writing = false}/>
  }
}

view MessageDialog(child_id: Str, page: ReportPage, on.close) {
  var draft = Draft.of(page.report.message)

  <dialog.Dialog aria-label="A message for home" on.close={on.close()}>
    <form
      edits={edit @draft}
      key={"{child_id} {page.date}"}
      on.submit={
        await Server.messages.save(child_id, page.date, form)
        on.close()
      }
    >
      <hgroup>
        <h2>"A message for home"</h2>
        <p>"It goes at the top of {page.child_name}'s report, and no other family sees it."</p>
      </hgroup>
      <div><textarea aria-label="Message" rows="3" value={edit @draft} autofocus></textarea></div>
      <footer>
        <button class="primary">"Save"</button>
        <button type="button" on.click={on.close()}>"Cancel"</button>
      </footer>
    </form>
  </dialog.Dialog>
}
