// Where caregivers spend their day.
import form_state
import time { Date }
import ../../src/room_day
import ../../src/rooms
import ./day_picker { DayHeader }
import ./layout { Shell }
import ./room_log { RoomLog }
import ./roster { Roster }

view RoomScreen(id: Text, edit date: Date? = none) at "/rooms/{id}" in Shell {
  live day = await Server.room_day.get(id, @date)
  live all_rooms = await Server.rooms.list()
  var is_writing = false

  // A narrow window shows the half that was last used, but narrowing never hides a half-typed
  // entry.
  live is_entry_begun = form_state.is_dirty("new-entry")

  task keep_entry_in_view {
    run while @is_entry_begun

    loop {
      had_both_halves = not Window.matches_media("(max-width: 52rem)")
      await Window.wait_for(["resize"])
      if had_both_halves { @is_writing = true }
    }
  }

  <title>{@day.room_name}</title>
  <main class="flow">
    <DayHeader
      title={@day.room_name}
      date={@day.date}
      today={@day.now.date}
      on.pick={@date = value}
    />
    <div class="segmented">
      <button aria-pressed={not @is_writing} on.click={@is_writing = false}>"Who's here"</button>
      <button aria-pressed={@is_writing} on.click={@is_writing = true}>"Entries"</button>
    </div>
    <div class="halves">
      <div
        class.chosen={not @is_writing}
        on.focusin={if not @is_entry_begun { @is_writing = false }}
      >
        <Roster key={"{@day.date}"} day={@day} all_rooms={@all_rooms}/>
      </div>
      <div class.chosen={@is_writing} on.focusin={@is_writing = true}><RoomLog day={@day}/></div>
    </div>
  </main>
}
