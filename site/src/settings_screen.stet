// Where a director sets up the daycare.
import editing { Draft }
import locale
import text_search
import widgets/combobox
import widgets/toasts
import ../../src/daycare { Settings }
import ../../src/rooms { Room }
import ./form_parts { Field }
import ./layout { Shell }

view SettingsScreen() at "/settings" in Shell {
  live place = await Server.daycare.get()
  live zone_names = await Server.daycare.zone_names()
  live all_rooms = await Server.rooms.list()

  <title>"Settings"</title>
  <main class="flow narrow">
    <h1>"Settings"</h1>
    <DaycareForm saved={@place} zone_names={@zone_names}/>
    <section>
      <h2>"Rooms"</h2>
      if @all_rooms.is_empty() {
        <p class="empty">"Add a room for each group of children."</p>
      }
      <ul class="list rooms">
        for room in @all_rooms { <RoomRow room={room}/> }
      </ul>
      <NewRoomForm/>
    </section>
  </main>
}

view DaycareForm(saved: Settings, zone_names: [Text]) {
  var draft =
    Draft.of(saved).preset((edit new) => if saved.zone is none { new.zone.set(locale.zone_name()) })
  var search = ""
  live zones = zone_names.map(zone_option).filter(zone => text_search.contains(zone.label, @search))

  <form
    edits={edit @draft}
    key={1}
    on.submit={
      await Server.daycare.update(form)
      toasts.show("Saved", kind: :success)
    }
  >
    <Field label="Name of the daycare" value={edit @draft.name} required/>
    <label>
      "Time zone"
      <combobox.SelectField
        aria-label="Time zone"
        value={edit @draft.zone}
        options={@zones}
        saved={saved.zone.map(zone_option)}
        on.search={@search = value}
      />
      <small>"Every time is shown as it was on the daycare's own clock."</small>
    </label>
    <footer><button class="primary">"Save"</button></footer>
  </form>
}

fn zone_option(name: Text) -> combobox.Option {
  combobox.Option { value: name, label: name.replace("_", " ") }
}

view RoomRow(room: Room) {
  var is_renaming = false

  <li tabindex="-1">
    if @is_renaming {
      <RenameForm room={room} on.close={@is_renaming = false}/>
    } else {
      <p>{room.name}</p>
      <button class="ghost" aria-label="Rename {room.name}" on.click={@is_renaming = true}>
        "Rename"
      </button>
      <button
        class="ghost"
        aria-label="Remove {room.name}"
        on.click={await Server.rooms.remove(room.id)}
      >
        "Remove"
      </button>
    }
  </li>
}

view RenameForm(room: Room, on.close) {
  var draft = Draft.of(room.name)

  <form
    class="row"
    edits={edit @draft}
    key={room.id}
    on.submit={
      await Server.rooms.rename(room.id, form)
      on.close()
    }
  >
    <div><input aria-label="Name of the room" value={edit @draft} required autofocus/></div>
    <button>"Rename"</button>
    <button type="button" class="ghost" on.click={on.close()}>"Cancel"</button>
  </form>
}

view NewRoomForm() {
  <form
    class="row"
    on.submit={
      _ = await Server.rooms.add(form)
      form.reset()
    }
  >
    <div><input name="name" aria-label="New room" placeholder="New room" required/></div>
    <button>"Add room"</button>
  </form>
}
