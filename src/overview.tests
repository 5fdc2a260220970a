import test_tabs { css }
import server/scenarios
import ./helpers/accounts { signed_in }
import ./helpers/cast { Cast, ordinary_day, yesterday }
import ./main { play }
import ./rooms

with scenarios, test_tabs

test "each room's card has who is there now, and today's latest entry" {
  play(() => {
    tab = ordinary_day().rosa.open_tab("/")
    expect tab.texts(css(".room h2")) == ["Acorns", "Oaks"]
    expect tab.texts(css(".room .badge")) == ["1 here now", "0 here now"]
    expect tab.texts(css(".faces small")) == ["Leo"]
    expect tab.texts(css(".written")) == ["Slept"] and tab.is_visible("Latest of 4")
  })
}

test "caregivers are reminded of a missed sign-out until one of them corrects it" {
  play(() => {
    cast = ordinary_day()
    cast.set_hours(cast.mia, "08:00", "", date: yesterday)
    tab = cast.rosa.open_tab("/")
    expect tab.texts(css(".unfinished div > *")) == ["Mia", "Sunday, Feb 28, in Acorns"]
    tab.click("Correct hours")
    tab.type("Left", "17:00")
    tab.click("Save hours")
    expect tab.count(css(".unfinished")) == 0
  })
}

test "the reminders are for the ten latest missed sign-outs" {
  play(() => {
    cast = Cast()
    for day in 18..=28 {
      cast.set_hours(cast.mia, "08:00", "", date: yesterday.with_day(day))
    }

    reminders = cast.rosa.send(Server.overview.get()).unfinished
    expect reminders.map(missed => Int(missed.date.day)) == [28, 27, 26, 25, 24, 23, 22, 21, 20, 19]
  })
}

test "the director of a new daycare is shown what's left to set up" {
  play(() => {
    director = signed_in("admin")
    _ = director.send(Server.rooms.add("Acorns"))
    tab = director.open_tab("/")
    expect tab.count(css(".step")) == 3 and tab.texts(css(".step.success a")) == ["Add your rooms"]
  })
}
