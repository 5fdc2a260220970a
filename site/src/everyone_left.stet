// Where a caregiver signs out or moves a whole room at once.
import calls
import editing { Draft }
import locale
import widgets/dialog
import widgets/toasts
import ../../share/hours
import ../../src/attendance { Attendance, Departure, Leaver }
import ../../src/room_day { RoomDay }
import ../../src/rooms { Room }
import ./form_parts { RoomOptions, TimeOrNowField }
import ./refusals
import ./room_facts { is_today }
import ./wording

fn still_in(day: RoomDay) -> List<Attendance> {
  day.roster.filter(child => hours.is_signed_in_to(child.hours, day.room_id))
}

// The form outlasts its button, so that it can say why it didn't save if someone else was first.
pub view EveryoneLeft(day: RoomDay, all_rooms: [Room]) {
  var is_open = false

  if not still_in(day).is_empty() {
    <button aria-haspopup="dialog" on.click={@is_open = true}>"Everyone left"</button>
  }
  if @is_open {
    <dialog.Dialog aria-label="Everyone left {day.room_name}" on.close={@is_open = false}>
      <DepartureForm day={day} all_rooms={all_rooms} on.close={@is_open = false}/>
    </dialog.Dialog>
  }
}

view DepartureForm(day: RoomDay, all_rooms: [Room], on.close) {
  // These don't follow `day`, so that the server is sent the hours that the form was opened with.
  var listed = still_in(day)
  var going = Map.of(still_in(day), child => (child.child_id, child.hours))

  var draft = Draft<Departure>.blank()
  live newcomers =
    still_in(day).filter(child => not @listed.any(it => it.child_id == child.child_id))

  fn set_checked(child: Attendance, is_checked: Bool) {
    if is_checked {
      @going[child.child_id] = child.hours
    } else {
      _ = @going.swap_remove(child.child_id)
    }
  }

  // Lists the children who are now in the room, and returns the checked ones whose hours differ.
  fn catch_up(latest: RoomDay) -> List<Text> {
    changed = (latest.roster + latest.others).filter(child => {
      @going.get(child.child_id) is some(was) and was != child.hours
    })

    @listed = still_in(latest)
    kept = @listed.filter(child => @going.has(child.child_id))
    @going = Map.of(kept, child => (child.child_id, child.hours))
    changed.map(child => child.name)
  }

  fn save(departure: Departure) {
    leavers = @going.map((child_id, shown) => Leaver { child_id, hours: shown })
    await Server.attendance.everyone_left(day.room_id, day.date, leavers, departure) catch e {
      if e.code != "hours_changed" { fail refusals.with_readers_times(e) }

      // The screen may not have had the change yet.
      names = catch_up(await Server.room_day.get(day.room_id, day.date))
      if names.is_empty() { fail e }
      fail calls.invalid(
        "Nothing was saved, because hours have changed for {locale.list(names)}. Check the list, and save again."
      )
    }

    toasts.show(outcome(leavers.size, departure, all_rooms), kind: :success)
    await on.close()
  }

  <form edits={edit @draft} key={"{day.room_id} {day.date}"} on.submit={await save(form)}>
    <hgroup>
      <h2>"Everyone left {day.room_name}"</h2>
      <p>{wording.day_title(day.date, day.now.date)}</p>
    </hgroup>
    <div class="leavers" role="group" aria-label="Who left">
      for child in @listed + @newcomers {
        <label>
          <input
            type="checkbox"
            aria-label={child.name}
            checked={@going.has(child.child_id)}
            on.change={set_checked(child, checked)}
          />
          <strong>{child.name}</strong>
          if hours.open_visit(child.hours) is some(visit) {
            <small class="muted">"Since {locale.time(visit.arrived)}"</small>
          }
        </label>
      }
      if @listed.is_empty() and @newcomers.is_empty() {
        <p class="empty">"Nobody is still signed in to {day.room_name}."</p>
      }
    </div>
    <div class="departure">
      <label>
        "Where to"
        <select value={edit @draft.to_room_id}>
          <option value="">"Home"</option>
          <RoomOptions all_rooms={all_rooms.filter(room => room.id != day.room_id)}/>
        </select>
      </label>
      <TimeOrNowField time={edit @draft.time} is_today={is_today(day)}/>
    </div>
    <footer>
      <button class="primary">"Save"</button>
      <button type="button" on.click={on.close()}>"Cancel"</button>
    </footer>
  </form>
}

fn outcome(count: Int, departure: Departure, all_rooms: [Room]) -> Text {
  who = count.with_noun("child was", "children were")
  match departure.to_room_id {
    some(id) => "{who} moved to {wording.room_name(all_rooms, id)}."
    none => "{who} signed out."
  }
}
