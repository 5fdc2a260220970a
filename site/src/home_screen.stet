// The first screen. Parents get their children, and staff get the rooms.
import ../../src/account
import ../../src/family
import ../../src/rooms
import ./family_screen { FamilyCards }
import ./layout { Shell }
import ./room_cards { RoomCards }

view HomeScreen() at "/" in Shell {
  live me = await Server.account.me()
  live own = await Server.family.get()
  live all_rooms = await Server.rooms.list()

  if @me.role is :parent {
    <FamilyCards own={@own} all_rooms={@all_rooms}/>
  } else {
    <RoomCards is_director={@me.role is :director} all_rooms={@all_rooms}/>
  }
}
