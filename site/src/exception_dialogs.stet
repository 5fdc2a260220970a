// The dialogs that add an exception for one child, and edit or remove one.
import calls
import editing { Draft }
import widgets/dialog
import ../../src/attendance { Attendance }
import ../../src/entries { RoomEntry }
import ../../src/exceptions { Exception }
import ../../src/report { Kind }
import ./form_parts { Field }

table example(kind: Kind) -> Str {
  :meal     => "Wasn't hungry, and had just a few bites."
  :nap      => "Stayed awake, and looked at books."
  :activity => "Chose to build with blocks instead."
}

pub view NewExceptionDialog(entry: RoomEntry, candidates: [Attendance], on.close) {
  <dialog.Dialog aria-label="New exception" on.close={on.close()}>
    <form
      on.submit={
        await Server.exceptions.add(entry.date, entry.id, form)
        on.close()
      }
    >
      <Heading title="An exception for one child" entry={entry}/>
      <fieldset name="child_id" class="row">
        <legend>"Who is it for?"</legend>
        for child in candidates {
          <label>
            <input type="radio" name="child_id" value={child.child_id} required/>{child.name}
          </label>
        }
      </fieldset>
      <label>
        "What their parents will read"
        <textarea
          name="text"
          placeholder={example(entry.details.kind)}
          rows="2"
          required
        ></textarea>
      </label>
      <div hidden={entry.details.kind is not :nap}>
        <Field label="Slept until" name="until" type="time"/>
      </div>
      <footer>
        <button class="primary">"Add exception"</button>
        <button type="button" on.click={on.close()}>"Cancel"</button>
      </footer>
    </form>
  </dialog.Dialog>
}

pub view ExceptionDialog(entry: RoomEntry, exception: Exception, on.remove, on.close) {
  var draft = Draft.of(exception.wording)

  <dialog.Dialog aria-label="{exception.name}'s exception" on.close={on.close()}>
    <form
      edits={edit @draft}
      key={"{entry.id} {exception.child_id}"}
      on.submit={
        await Server.exceptions.update(entry.date, entry.id, exception.child_id, form)
        on.close()
      }
    >
      <Heading title="{exception.name}'s exception" entry={entry}/>
      <label>
        "What their parents will read"
        <textarea value={edit @draft.text} rows="2" required></textarea>
      </label>
      if entry.details.kind is :nap {
        <Field label="Slept until" type="time" value={edit @draft.until}/>
      }
      <footer>
        <button class="primary">"Save"</button>
        <button type="button" on.click={on.close()}>"Cancel"</button>
        <button type="button" class="ghost end" on.click={await on.remove()}>"Remove"</button>
      </footer>
    </form>
  </dialog.Dialog>
}

view Heading(title: Str, entry: RoomEntry) {
  <hgroup>
    <h2>{title}</h2>
    <p>"It takes the place of “{entry.details.text}”"</p>
  </hgroup>
}
