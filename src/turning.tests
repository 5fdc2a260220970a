// Turning or resizing the screen while a form is open.
import test_tabs { BrowserTab, css }
import server/scenarios { wait }
import ./cast { after_story, today }
import ./child_report
import ./main { on_touch_screen, play }
import ./report { texts_of }

with scenarios, test_tabs

fn is_in_view(tab: BrowserTab, target: Str, size: (Int, Int)) -> Bool {
  if not tab.is_visible(target) { return false }
  box = tab.bounding_box(target)
  0.0 <= box.x
    and box.x + box.width <= F64(size.0)
    and 0.0 <= box.y
    and box.y + box.height <= F64(size.1)
}

test "an exception and an injury stay in view when a tablet is turned upright" {
  set_time_limit(2m)
  play(() => {
    cast = after_story()
    tab = on_touch_screen("rosa", (1180, 820), "/rooms/{cast.acorns}")
    tab.tap("Add an exception to the meal at 11:30 AM")
    wait(1s)
    tab.tap("Mia")
    tab.type("What their parents will read", "Skipped lunch")
    tab.resize(820, 1180)
    expect is_in_view(tab, css("dialog[open]"), (820, 1180)) and tab.is_checked("Mia")
    expect tab.value("What their parents will read") == "Skipped lunch"
    tab.tap("Add exception")
    expect texts_of(cast.ann.send(Server.child_report.get(cast.mia, today)).report.lines)
      == ["Skipped lunch", "Slept", "Story"]

    wait(1s)
    tab.tap("Entries")
    tab.resize(1180, 820)
    tab.tap("Care for Mia")
    wait(1s)
    tab.tap(css("dialog label", text: "Injury"))
    tab.type("What happened, and what was done", "Grazed her knee")
    tab.resize(820, 1180)
    expect is_in_view(tab, css("dialog[open]"), (820, 1180))
    expect tab.value("What happened, and what was done") == "Grazed her knee"
    tab.tap("Cancel")
    wait(1s)
    tab.tap("Who's here")
    tab.tap("Sign out Leo")
    expect tab.is_visible("1 here now")
  })
}
