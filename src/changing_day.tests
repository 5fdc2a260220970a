// The arrows that move a screen from one day to another.
import test_tabs { BoundingBox, BrowserTab, css }
import server/scenarios { wait }
import ./helpers/cast { Cast, after_story }
import ./helpers/screens { on_touch_screen, tap_spot }
import ./main { play }

with scenarios, test_tabs

// Each screen that has the arrows, and someone who reads it.
fn screens(cast: Cast) -> List<(Text, Text)> {
  [("ann", "/reports/{cast.mia}"), ("rosa", "/rooms/{cast.acorns}"), ("rosa", "/reports")]
}

test "taps on the spot where an arrow was keep moving a day at a time" {
  set_time_limit(4m)
  size = each((390, 664), (360, 640))
  play(() => {
    for (name, address) in screens(after_story()) {
      tab = on_touch_screen(name, size, address)
      (back, forward) = (tab.bounding_box("Previous day"), tab.bounding_box("Next day"))
      for (spot, taps, date) in [(back, 4, "2027-02-25"), (forward, 2, "2027-02-27")] {
        for _ in 0..taps {
          wait(1s)
          tap_spot(tab, spot)
        }

        expect tab.value("Date") == date
      }
    }
  })
}

fn arrows(tab: BrowserTab) -> List<BoundingBox> {
  [tab.bounding_box("Previous day"), tab.bounding_box("Next day")]
}

// These days have long and short names, and only today has anything on it.
test "both arrows stay where they are on any day, at any width" {
  set_time_limit(4m)
  screen = each(0..3)
  play(() => {
    (name, address) = screens(after_story())[screen]
    tab = on_touch_screen(name, (390, 664), address)
    for width in [320, 360, 480, 560, 640, 700, 820, 1180] {
      tab.resize(width, 664)
      for_today = arrows(tab)
      for date in ["2027-02-28", "2026-09-30", "2026-05-01"] {
        tab.type("Date", date)
        expect arrows(tab) == for_today and not tab.overflows_horizontally(css("html"))
      }

      wait(1s)
      tab.tap("Today")
    }
  })
}
