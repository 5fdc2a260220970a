import test_tabs { css, open_blank_tab }
import server/scenarios { wait }
import ../share/care { nap_until }
import ../share/hours { at }
import ./helpers/accounts { signed_in }
import ./helpers/actions { give }
import ./helpers/cast { Cast, ordinary_day }
import ./helpers/screens { sign_in_by_form }
import ./main { play }

test "a director names the daycare, and is offered their own time zone" with scenarios, test_tabs {
  play(() => {
    director = signed_in("admin")
    tab = open_blank_tab()
    tab.set_time_zone("Asia/Tokyo")
    tab.visit("/settings")
    sign_in_by_form(tab, "admin", "a-password")
    tab.type("Name of the daycare", "Little Oaks")
    tab.click("Save")
    expect director.send(Server.daycare.get())
      == Settings { name: "Little Oaks", zone: "Asia/Tokyo" }

    tab.type("Time zone", "new york")
    tab.click("America/New York")
    tab.click("Save")
    expect director.send(Server.daycare.get()).zone == "America/New_York"
  })
}

test "a time zone that doesn't exist is refused" with scenarios {
  play(() => {
    change = Edit.of(Settings(Daycare {}), Settings { name: "Red Dust", zone: "Mars/Olympus" })
    expect signed_in("admin").send(Server.daycare.update(change)) fails e
      and e.message == "Choose a time zone from the list."
  })
}

fn Cast.choose_zone(self, zone: Str) -> scenarios.Reply {
  was = @director.send(Server.daycare.get())
  @director.post_call(Server.daycare.update(Edit.of(was, Settings { ..was, zone })))
}

test "a new time zone doesn't send an entry to a child who has left, or keep one from leaving"
    with scenarios, test_tabs {
  play(() => {
    cast = ordinary_day()
    expect cast.choose_zone("Europe/London").contains("haven't come yet in that zone")
    rosa = cast.rosa.open_tab("/rooms/{cast.acorns}")
    rosa.type("What happened", "Pears")
    rosa.click("Add for the room")
    expect not cast.ann.open_tab("/reports/{cast.mia}").is_visible("Pears")
    expect cast.bo.open_tab("/reports/{cast.leo}").is_visible("Pears")
    rosa.click("Sign out Leo")
    expect rosa.texts(css(".headcount")) == ["0 here now"]
  })
}

test "the clock can be put forward at any time, and back as far as the latest record"
    with scenarios {
  play(() => {
    cast = Cast()
    cast.set_hours(cast.mia, "08:00", "09:01")
    expect cast.choose_zone("Asia/Tokyo").status() == 200
    expect cast.choose_zone("Europe/London").status() == 400
    wait(1m)
    expect cast.choose_zone("Europe/London").status() == 200
  })
}

test "the clock isn't put back behind care, or the end of an own nap" with scenarios {
  play(() => {
    cast = Cast()
    cast.set_hours(cast.mia, "08:00", "")
    if each(true, false) {
      give(cast, cast.mia, "09:01", :diaper(:wet))
    } else {
      give(cast, cast.mia, "08:30", nap_until(at("09:01")))
    }

    expect cast.choose_zone("Europe/London").status() == 400
    wait(1m)
    expect cast.choose_zone("Europe/London").status() == 200
  })
}
