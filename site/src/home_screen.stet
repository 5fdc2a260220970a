// The first screen.
import ../../src/account
import ../../src/family
import ../../src/rooms
import ./family_screen { FamilyCards }
import ./layout { Shell }

view HomeScreen() at "/" in Shell {
  live me = await Server.account.me()
  live own = await Server.family.get()
  live all_rooms = await Server.rooms.list()

  if @me.role is :parent {
    <FamilyCards own={@own} all_rooms={@all_rooms}/>
    return
  }
  <main class="flow">
    <h1>"Rooms"</h1>
    <ul class="list">
      for room in @all_rooms { <li><a href="/rooms/{room.id}">{room.name}</a></li> }
    </ul>
  </main>
}
