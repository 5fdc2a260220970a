// A director's register of children.
import fields
import icons { Icon }
import router
import extra/data_table { DataTable }
import widgets/dialog
import ../../src/children { Profile }
import ../../src/rooms { Room }
import ./form_parts { Field, RoomOptions }
import ./layout { Shell }

data ChildRow { id: Text, name: Text, room: Text, parents: Text, status: Text }

ChildRow is fields.Fields

fn child_row(child: Profile) -> ChildRow {
  ChildRow {
    id: child.id,
    name: child.details.name,
    room: child.room_name,
    parents: child.parents.map(parent => parent.name).join(", "),
    status: if child.details.is_enrolled { "Enrolled" } else { "Left" },
  }
}

view ChildrenScreen() at "/children" in Shell {
  live profiles = await Server.children.list()
  live all_rooms = await Server.rooms.list()
  var is_enrolling = false

  <title>"Children"</title>
  <main class="flow">
    <header>
      <h1>"Children"</h1>
      if @all_rooms.is_empty() {
        <a class="button" href="/settings">"Add a room first"</a>
      } else {
        <button class="primary" on.click={@is_enrolling = true}>
          <Icon name={icons.plus}/>"Enroll a child"
        </button>
      }
    </header>
    <ChildTable rows={@profiles.map(child_row)}/>
  </main>
  if @is_enrolling {
    <EnrollDialog all_rooms={@all_rooms} on.close={@is_enrolling = false}/>
  }
}

view ChildTable(rows: List<ChildRow>) {
  live columns = [
    data_table.column("name", "Child"),
    data_table.column("room", "Room", filter: true),
    data_table.column("parents", "Parents"),
    data_table.column("status", "Status", filter: true),
  ]
  live table = data_table.table(rows, row => row.id, @columns, default_sort: "name")

  <DataTable table={@table} label="Register" empty="No children are enrolled yet.">
    view cell(row, field) {
      match field {
        "name" => <a class="row-link" href="/children/{row.id}">{row.name}</a>
        "parents" if row.parents.is_empty() => <span class="badge warning">"None yet"</span>
        else => "{@table.cell_text(row, field)}"
      }
    }
  </DataTable>
}

view EnrollDialog(all_rooms: [Room], on.close) {
  <dialog.Dialog aria-label="New child" on.close={on.close()}>
    <form
      on.submit={
        id = await Server.children.enroll(form)
        router.push("/children/{id}")
      }
    >
      <h2>"New child"</h2>
      <Field label="Name" name="name" required autofocus autocomplete="off"/>
      <label>
        "Room"
        <select name="room_id"><RoomOptions all_rooms={all_rooms}/></select>
      </label>
      <footer>
        <button class="primary">"Enroll"</button>
        <button type="button" on.click={on.close()}>"Cancel"</button>
      </footer>
    </form>
  </dialog.Dialog>
}
