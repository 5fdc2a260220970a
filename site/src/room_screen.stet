// Where caregivers spend their day.
import time { Date }
import ../../src/room_day
import ../../src/rooms
import ./day_picker { DayHeader }
import ./entry_forms
import ./layout { Shell }
import ./room_halves { RoomHalves }
import ./room_log { RoomLog }
import ./roster { Roster }

view RoomScreen(id: Text, edit date: Date? = none) at "/rooms/{id}" in Shell {
  live day = await Server.room_day.get(id, @date)
  live all_rooms = await Server.rooms.list()

  <title>{@day.room_name}</title>
  <main class="flow">
    <DayHeader
      title={@day.room_name}
      date={@day.date}
      today={@day.now.date}
      on.pick={@date = value}
    />
    <RoomHalves is_entry_begun={entry_forms.is_new_entry_begun}>
      view roster() {
        <Roster key={"{@day.date}"} day={@day} all_rooms={@all_rooms}/>
      }
      view entries() { <RoomLog day={@day}/> }
    </RoomHalves>
  </main>
}
