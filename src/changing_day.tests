// The arrows that move a screen from one day to another.
import test_tabs
import server/scenarios { wait }
import ./cast { Cast, after_story }
import ./main { on_touch_screen, play, tap_spot }

with scenarios, test_tabs

// Each screen that has the arrows, and someone who reads it.
fn screens(cast: Cast) -> List<(Text, Text)> {
  [("ann", "/reports/{cast.mia}"), ("rosa", "/rooms/{cast.acorns}"), ("rosa", "/reports")]
}

test "taps on the spot where an arrow was keep moving a day at a time" {
  set_time_limit(4m)
  size = each((390, 664), (360, 640))
  play(() => {
    for (name, address) in screens(after_story()) {
      tab = on_touch_screen(name, size, address)
      (back, forward) = (tab.bounding_box("Previous day"), tab.bounding_box("Next day"))
      for (spot, taps, date) in [(back, 4, "2027-02-25"), (forward, 2, "2027-02-27")] {
        for _ in 0..taps {
          wait(1s)
          tap_spot(tab, spot)
        }

        expect tab.value("Date") == date
      }
    }
  })
}
