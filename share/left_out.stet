// The refusal of hours that would leave out medicine or an injury. Only the page knows how its
// reader writes a time, so the server writes each as 9:05 or 17:45, and the page rewrites them.
import calls { CallError, Template }
import time
import ./care { Care }

// The placeholder for the part of the message that has the times.
const timed = "timed"

pub fn refusal(name: Str, lost: [Care]) -> CallError {
  which = lost.map(given => "{given.detail.name} at {write_time(given.time)}")
  calls.invalid("Those hours would leave out \{name}'s \{{timed}}.")
    .with_value("name", name)
    .with_value(timed, which.join(" and "))
}

// Gives that refusal's message with each time as `reword` has it, and any other's as it was.
pub fn with_times_reworded(take template: Template, reword: fn(time.TimeOfDay) -> Text) -> Text {
  for edit value in template.values {
    if value.0 != timed { continue }
    words = value.1.split(' ')
      .list()
      .map(word => if read_time(word) is some(at) { reword(at) } else { Text(word) })
    value.1 = words.join(" ")
  }

  template.filled()
}

fn write_time(at: time.TimeOfDay) -> Text { "{at.hour}:{at.minute.zero_pad(2)}" }

fn read_time(word: Str) -> time.TimeOfDay? { time.TimeOfDay.parse(word.pad_start(5, '0')) }
