// The forms that write an entry for a whole room, and edit one.
import editing { Draft }
import form_state
import locale
import widgets/dialog
import ../../src/entries { NewEntry, RoomEntry }
import ../../src/report { Kind, NoteText }
import ../../src/room_day { RoomDay }
import ./audience { Occasion }
import ./form_parts { Field, TimeOrNowField }
import ./room_facts { is_today }
import ./timeline { KindIcon }
import ./wording

const new_entry_id = "new-entry"

pub live is_new_entry_begun = form_state.is_dirty(new_entry_id)

pub view NewEntryForm(day: RoomDay) {
  var draft = Draft<NewEntry>.blank()
  live kind = @draft.kind.value() else :meal

  <form
    id={new_entry_id}
    class="card"
    aria-label="New entry"
    edits={edit @draft}
    key={"{day.room_id} {day.date}"}
    on.submit={
      _ = await Server.entries.add(day.room_id, day.date, form)
      form.reset()
    }
  >
    <KindChoice kind={edit @draft.kind}/>
    <NoteField text={edit @draft.text} kind={@kind} day={day}/>
    <div class="row times">
      <TimeOrNowField time={edit @draft.time} is_today={is_today(day)}/>
      if @kind is :nap {
        <Field label="Until, if it's over" type="time" value={edit @draft.until}/>
      }
      <button class="primary end">"Add for the room"</button>
    </div>
    if is_today(day) or @draft.time.value() is not none {
      <Recipients
        day={day}
        occasion={Occasion {
          kind: @kind,
          time: @draft.time.value() else day.now.time,
          until: @draft.until.value(),
        }}
      />
    }
  </form>
}

pub view EntryDialog(entry: RoomEntry, day: RoomDay, on.close) {
  var draft = Draft.of(entry.details)
  live kind = @draft.kind.value() else entry.details.kind

  <dialog.Dialog aria-label="Edit the entry" on.close={on.close()}>
    <form
      edits={edit @draft}
      key={entry.id}
      on.submit={
        await Server.entries.update(entry.date, entry.id, form)
        on.close()
      }
    >
      <h2>"Edit the entry"</h2>
      <KindChoice kind={edit @draft.kind}/>
      <NoteField text={edit @draft.text} kind={@kind} day={day}/>
      <div class="row times">
        <Field label="Time" type="time" value={edit @draft.time} required/>
        if @kind is :nap {
          <Field label="Until" type="time" value={edit @draft.until}/>
        }
      </div>
      if @draft.time.value() is some(at) {
        <Recipients
          day={day}
          occasion={Occasion {
            kind: @kind,
            time: at,
            until: @draft.until.value(),
            exceptions: copy entry.exceptions,
          }}
        />
      }
      <footer>
        <button class="primary">"Save"</button>
        <button type="button" on.click={on.close()}>"Cancel"</button>
      </footer>
    </form>
  </dialog.Dialog>
}

view KindChoice(edit kind: Draft<Kind>) {
  <div class="kinds" role="radiogroup" aria-label="Kind of entry">
    for choice in Kind.all {
      look = timeline.entry_look(choice)
      <label class="kind-{look.name}">
        <input class="sr-only" type="radio" value={choice} checked={edit @kind}/>
        <KindIcon look={look}/>
        {look.label}
      </label>
    }
  </div>
}

table example(kind: Kind) -> Str {
  :meal     => "Lunch was pasta with peas, and sliced pears."
  :nap      => "Settled down with a story and soft music."
  :activity => "Made leaf prints in the garden."
}

view NoteField(edit text: Draft<NoteText>, kind: Kind, day: RoomDay) {
  live named = audience.named_in(@text.text(), (day.roster + day.others).map(child => child.name))

  <div>
    <textarea
      aria-label="What happened"
      placeholder={example(kind)}
      rows="2"
      value={edit @text}
      required
    ></textarea>
  </div>
  if not @named.is_empty() {
    <p class="alert warning" role="status">
      "This names {locale.list(@named)}, and other families will read it. For one child, add an exception."
    </p>
  }
}

view Recipients(day: RoomDay, occasion: Occasion) {
  live names = occasion.readers(day).map(child => wording.first_name(child.name))

  <small class="recipients" class.muted={not @names.is_empty()} class.warning={@names.is_empty()}>
    if audience.present_at(day, occasion.time).is_empty() {
      "Nobody is signed in at {locale.time(occasion.time)}, so no report will have this yet."
    } else if @names.is_empty() {
      "Each child has their own nap then, so no report will have this."
    } else {
      "Goes to the reports of {locale.list(@names)}."
    }
  </small>
}
