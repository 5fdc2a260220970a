// Where a director sets up the daycare.
import ../../src/rooms
import ./layout { Shell }

view SettingsScreen() at "/settings" in Shell {
  live all_rooms = await Server.rooms.list()

  <title>"Settings"</title>
  <main class="flow narrow">
    <h1>"Settings"</h1>
    <section>
      <h2>"Rooms"</h2>
      if @all_rooms.is_empty() {
        <p class="empty">"Add a room for each group of children."</p>
      }
      <ul class="list rooms">
        for room in @all_rooms { <li><p>{room.name}</p></li> }
      </ul>
      <NewRoomForm/>
    </section>
  </main>
}

view NewRoomForm() {
  <form
    class="row"
    on.submit={
      _ = await Server.rooms.add(form)
      form.reset()
    }
  >
    <div><input name="name" aria-label="New room" placeholder="New room" required/></div>
    <button>"Add room"</button>
  </form>
}
