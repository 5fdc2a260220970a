// Scenes run the real main on a simulated network, disk and clock. Their other helpers are in
// helpers/.
import test_tabs { css }
import server/scenarios
import ./helpers/actions { give }
import ./helpers/cast { ordinary_day }

// Starts the server and runs a scene.
pub fn play(scene: fn()) {
  settings: [Str] = [
    "ADMIN_EMAIL=admin@example.com",
    "ADMIN_PASSWORD=a-password",
    "SMTP={scenarios.mail_relay_address("smtp")}",
    "MAIL_FROM=app@example.com",
    "SITE_URL=https://app.example",
  ]

  scenarios.run(main, settings: settings, scene)
}

test "no screen is wider than a phone" with scenarios, test_tabs {
  set_time_limit(2m)
  play(() => {
    cast = ordinary_day()
    give(cast, cast.mia, "10:00", :bottle(120))
    give(cast, cast.mia, "10:30", :medicine, "Drops".repeat(200))
    give(cast, cast.mia, "10:30", :injury, "Scratch")
    tab = cast.director.open_tab("/")
    tab.resize(360, 740)
    paths: List<Text> = [
      "/",
      "/rooms/{cast.acorns}",
      "/reports",
      "/reports/{cast.mia}",
      "/reports/{cast.mia}?date=2027-02-28",
      "/children",
      "/children/{cast.mia}",
      "/people",
      "/settings",
    ]
    for path in paths {
      tab.visit(path)
      expect not tab.overflows_horizontally(css("html"))
    }
  })
}

test "pressing things at random doesn't break the page" with scenarios, test_tabs {
  set_time_limit(2m)
  play(() => {
    cast = ordinary_day()
    cast.rosa.open_tab("/rooms/{cast.acorns}").run_random_steps(80)
    cast.ann.open_tab("/").run_random_steps(40)
  })
}
