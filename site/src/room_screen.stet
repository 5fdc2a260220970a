// Where caregivers spend their day.
import time { Date }
import ../../src/room_day
import ../../src/rooms
import ./day_picker { DayPicker }
import ./layout { Shell }
import ./room_log { RoomLog }
import ./roster { Roster }
import ./wording

view RoomScreen(id: Text, edit date: Date? = none) at "/rooms/{id}" in Shell {
  live day = await Server.room_day.get(id, @date)
  live all_rooms = await Server.rooms.list()
  var is_writing = false

  <title>{@day.room_name}</title>
  <main class="flow">
    <header>
      <hgroup>
        <h1>{@day.room_name}</h1>
        <p>{wording.day_title(@day.date, @day.now.date)}</p>
      </hgroup>
      <DayPicker date={@day.date} today={@day.now.date} on.pick={@date = value}/>
    </header>
    <div class="segmented">
      <button aria-pressed={not @is_writing} on.click={@is_writing = false}>"Who's here"</button>
      <button aria-pressed={@is_writing} on.click={@is_writing = true}>"Entries"</button>
    </div>
    <div class="halves">
      <div class.chosen={not @is_writing}>
        <Roster key={"{@day.date}"} day={@day} all_rooms={@all_rooms}/>
      </div>
      <div class.chosen={@is_writing}><RoomLog day={@day}/></div>
    </div>
  </main>
}
