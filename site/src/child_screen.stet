// Where a director edits one child's details.
import editing { Draft }
import widgets/toasts
import ../../src/children { Profile }
import ../../src/people
import ../../src/rooms { Room }
import ./child_parents { ParentsSection }
import ./form_parts { Field, RoomOptions }
import ./layout { Shell }

view ChildScreen(id: Text) at "/children/{id}" in Shell {
  live child = await Server.children.get(id)
  live all_rooms = await Server.rooms.list()
  live everyone = await Server.people.list()

  <title>{@child.details.name}</title>
  <main class="flow narrow">
    <header><h1>{@child.details.name}</h1></header>
    <DetailsForm child={@child} all_rooms={@all_rooms}/>
    <ParentsSection child={@child} everyone={@everyone}/>
  </main>
}

view DetailsForm(child: Profile, all_rooms: [Room]) {
  var draft = Draft.of(child.details)

  <form
    edits={edit @draft}
    key={child.id}
    on.submit={
      await Server.children.update(child.id, form)
      toasts.show("Saved", kind: :success)
    }
  >
    <Field label="Name" value={edit @draft.name} required/>
    <label>
      "Room"
      <select value={edit @draft.room_id}><RoomOptions all_rooms={all_rooms}/></select>
    </label>
    <label>
      <input type="checkbox" role="switch" checked={edit @draft.is_enrolled}/>"Enrolled"
    </label>
    <small class="muted">
      "A child who has left can't be signed in, but their parents can still read their reports."
    </small>
    <footer><button class="primary">"Save"</button></footer>
  </form>
}
