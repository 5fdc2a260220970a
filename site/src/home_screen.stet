// The first screen.
import ../../src/rooms
import ./layout { Shell }

view HomeScreen() at "/" in Shell {
  live all_rooms = await Server.rooms.list()

  <main class="flow">
    <h1>"Rooms"</h1>
    <ul class="list">
      for room in @all_rooms { <li><a href="/rooms/{room.id}">{room.name}</a></li> }
    </ul>
  </main>
}
