// Moves a screen from one day to another.
import icons { Icon }
import time { Date }

// Today is picked as none, so that a screen that's left open moves on to the next day by itself.
pub view DayPicker(date: Date, today: Date, on.pick: Date?) {
  fn pick(chosen: Date?) {
    day = chosen else return
    on.pick(if day < today { day } else { none })
  }

  <div class="row day-picker">
    if date != today { <button on.click={pick(today)}>"Today"</button> }
    <button class="icon" aria-label="Previous day" on.click={pick(date.plus_days(-1))}>
      <Icon name={icons.chevron_left}/>
    </button>
    <input type="date" aria-label="Date" value={date} max="{today}" on.change={pick(value)}/>
    <button
      class="icon"
      aria-label="Next day"
      disabled={date >= today}
      on.click={pick(date.plus_days(1))}
    >
      <Icon name={icons.chevron_right}/>
    </button>
  </div>
}
