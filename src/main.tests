// Scenes run the real main on a simulated network, disk and clock.
import test_tabs { BoundingBox, BrowserTab, css, open_blank_tab }
import server/scenarios
import ./account { sign_in_by_form }
import ./child_care { give }
import ./child_report { ordinary_day }

// Starts the server and runs a scene.
pub fn play(scene: fn()) {
  settings: [Str] = [
    "ADMIN_EMAIL=admin@example.com",
    "ADMIN_PASSWORD=a-password",
    "SMTP={scenarios.mail_relay_address("smtp")}",
    "MAIL_FROM=app@example.com",
    "SITE_URL=https://app.example",
  ]

  scenarios.run(main, settings: settings, scene)
}

// Signs someone in on a touch screen of this size.
pub fn on_touch_screen(name: Str, size: (Int, Int), address: Str) -> BrowserTab {
  tab = open_blank_tab(browser: "{name} {address}")
  tab.add_touch_screen()
  tab.resize(size.0, size.1)
  tab.visit("/")
  sign_in_by_form(tab, name, "a-password")
  tab.visit(address)
  tab
}

// Taps the middle of a part of the window, whatever is there by now.
pub fn tap_spot(tab: BrowserTab, spot: BoundingBox) {
  top = css(if tab.count(css("dialog[open]")) > 0 { "dialog[open]" } else { "html" })
  corner = tab.bounding_box(top)
  (x, y) = (spot.x + spot.width / 2.0, spot.y + spot.height / 2.0)
  tab.finger_down(top, x - corner.x, y - corner.y)
  tab.finger_up()
}

test "no screen is wider than a phone" with scenarios, test_tabs {
  set_time_limit(2m)
  play(() => {
    cast = ordinary_day()
    give(cast, cast.mia, "10:00", :bottle(120))
    give(cast, cast.mia, "10:30", :medicine, "Drops".repeat(200))
    give(cast, cast.mia, "10:30", :injury, "Scratch")
    tab = cast.director.open_tab("/")
    tab.resize(360, 740)
    paths: List<Text> = [
      "/",
      "/rooms/{cast.acorns}",
      "/reports",
      "/reports/{cast.mia}",
      "/reports/{cast.mia}?date=2027-02-28",
      "/children",
      "/children/{cast.mia}",
      "/people",
      "/settings",
    ]
    for path in paths {
      tab.visit(path)
      expect not tab.overflows_horizontally(css("html"))
    }
  })
}

test "pressing things at random doesn't break the page" with scenarios, test_tabs {
  set_time_limit(2m)
  play(() => {
    cast = ordinary_day()
    cast.rosa.open_tab("/rooms/{cast.acorns}").run_random_steps(80)
    cast.ann.open_tab("/").run_random_steps(40)
  })
}
