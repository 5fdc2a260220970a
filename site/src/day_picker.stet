// Moves a screen from one day to another.
import icons { Icon }
import time { Date }
import ./wording

// A screen's title, with its day and the controls that change it.
pub view DayHeader(title: Str, date: Date, today: Date, on.pick: Date?) {
  <header>
    <hgroup>
      <h1>{title}</h1>
      <p>{wording.day_title(date, today)}</p>
    </hgroup>
    <DayPicker date={date} today={today} on.pick={on.pick(value)}/>
  </header>
}

// Today is picked as none, so that a screen that's left open moves on to the next day by itself.
view DayPicker(date: Date, today: Date, on.pick: Date?) {
  fn pick(chosen: Date?) {
    day = chosen else return
    on.pick(if day < today { day } else { none })
  }

  <div class="row day-picker">
    if date != today {
      <button class="today" on.click={pick(today)}>"Today"</button>
    }
    <button class="icon" aria-label="Previous day" on.click={pick(date.plus_days(-1))}>
      <Icon name={icons.chevron_left}/>
    </button>
    <input type="date" aria-label="Date" value={date} max="{today}" on.change={pick(value)}/>
    <button
      class="icon"
      aria-label="Next day"
      disabled={date >= today}
      on.click={pick(date.plus_days(1))}
    >
      <Icon name={icons.chevron_right}/>
    </button>
  </div>
}
